package variants

// #cgo LDFLAGS: ${SRCDIR}/native/libvariants.a
// #include <stdlib.h>
// #include "native/variants.h"
import "C"

import (
	_ "embed"
	"encoding/json"
	"fmt"
	"runtime"
	"sync/atomic"
	"unsafe"
)

// Go's build cache doesn't look at an archive in LDFLAGS. This makes it notice a new one.
//
//go:embed native/libvariants.a
var _ string

// DefaultMemoryLimit is the most bytes that one call may use, until SetMemoryLimit is called.
const DefaultMemoryLimit = 1 << 30

var memoryLimit atomic.Uint64

func init() { memoryLimit.Store(DefaultMemoryLimit) }

// SetMemoryLimit sets the most bytes that one call may use, or no limit if it's 0. Each option
// multiplies the variants, so a few lines from a seller could otherwise fill the machine's memory.
// So could exclusions that are very tangled, even if they leave few variants (see README.md).
// Load may use more, in proportion to its listing, so that whatever was stored can be loaded.
func SetMemoryLimit(bytes uint64) { memoryLimit.Store(bytes) }

// Each call gets a new heap, so one that's stopped can't damage the product that it was reading.
// The library keeps pointers to a heap, which is why it's in C's memory.
type heap = C.variants_Heap

type status = C.variants_TryStatus

func newHeap() *heap {
	h := (*heap)(C.calloc(1, C.sizeof_variants_Heap))
	if h == nil {
		panic("variants: out of memory")
	}
	h.limit = C.size_t(memoryLimit.Load())
	return h
}

func freeHeap(h *heap) {
	C.variants_free_heap(h)
	C.free(unsafe.Pointer(h))
}

// A version is one state of a product, with the heap that holds it. It's never changed.
type version struct {
	heap    *heap
	product C.variants_Product
	holders atomic.Int64 // its Product, until it's replaced, and each call that's reading it
}

// hold needs the version to be new, or to have another holder until it returns.
func (v *version) hold() { v.holders.Add(1) }

func (v *version) release() {
	if v.holders.Add(-1) == 0 {
		freeHeap(v.heap)
	}
}

// run makes a call, and says why if it was stopped.
func run(call func() status) error {
	// The reason belongs to the thread.
	runtime.LockOSThread()
	defer runtime.UnlockOSThread()

	switch call() {
	case C.variants_RETURNED:
		return nil
	case C.variants_OUT_OF_MEMORY:
		return &Error{TooLarge, "the call ran out of memory (see SetMemoryLimit)"}
	default:
		return &Error{Internal, C.GoString(C.variants_stopped())}
	}
}

// marshal is only given this package's types, which all have a JSON form.
func marshal(value any) []byte {
	data, err := json.Marshal(value)
	if err != nil {
		panic(err)
	}
	return data
}

func encode(value any) C.variants_Bytes {
	data := marshal(value)
	return C.variants_Bytes{data: (*C.uint8_t)(unsafe.SliceData(data)), size: C.size_t(len(data))}
}

func borrow(text *C.variants_Text) []byte {
	return unsafe.Slice((*byte)(unsafe.Pointer(text.data)), text.size)
}

func decode(text *C.variants_Text, into any) error {
	if err := json.Unmarshal(borrow(text), into); err != nil {
		return &Error{Internal, fmt.Sprint("can't read the library's answer: ", err)}
	}
	return nil
}

func refusal(union unsafe.Pointer) error {
	refused := (*C.variants_Refusal)(union)
	return &Error{Code(borrow(&refused.code)), string(borrow(&refused.message))}
}

// build gives a call a heap, which is kept only if the call leaves a product in it.
func build(call func(*version) error) (*version, error) {
	v := &version{heap: newHeap()}
	v.hold()
	if err := call(v); err != nil {
		v.release()
		return nil, err
	}
	return v, nil
}

func buildOrRefuse(call func(*heap, *C.variants_ProductOrRefusal) status) (*version, error) {
	return build(func(v *version) error {
		var result C.variants_ProductOrRefusal
		if err := run(func() status { return call(v.heap, &result) }); err != nil {
			return err
		}
		if result.kind != C.variants_ProductOrRefusal_ok {
			return refusal(unsafe.Pointer(&result.anon0))
		}
		v.product = *(*C.variants_Product)(unsafe.Pointer(&result.anon0))
		return nil
	})
}

func create() (*version, error) {
	return build(func(v *version) error {
		return run(func() status { return C.variants_try_create(v.heap, &v.product) })
	})
}

// Loading takes up to about 25 bytes for each byte of JSON, which can be more than the edits that
// made the listing took. The limit itself is left for working out the combinations, as they did.
const loadBytesPerByte = 64

func load(listing Listing) (*version, error) {
	stored := encode(listing)
	return buildOrRefuse(func(h *heap, result *C.variants_ProductOrRefusal) status {
		if h.limit != 0 {
			h.limit += min(loadBytesPerByte*stored.size, ^h.limit) // without wrapping
		}
		return C.variants_try_load(h, stored, result)
	})
}

func (v *version) withStock(levels []StockLevel) (*version, error) {
	return buildOrRefuse(func(h *heap, result *C.variants_ProductOrRefusal) status {
		return C.variants_try_with_stock(h, &v.product, encode(list(levels)), result)
	})
}

func (v *version) apply(change Change, report *Report) (*version, error) {
	return buildAndReport(report, func(h *heap, result *C.variants_ChangedOrRefusal) status {
		return C.variants_try_apply(h, &v.product, encode(change), result)
	})
}

func (v *version) importFeed(levels []StockLevel, skipped *[]Skipped) (*version, error) {
	return buildAndReport(skipped, func(h *heap, result *C.variants_ChangedOrRefusal) status {
		return C.variants_try_import_feed(h, &v.product, encode(list(levels)), result)
	})
}

func buildAndReport(report any, call func(*heap, *C.variants_ChangedOrRefusal) status) (*version, error) {
	return build(func(next *version) error {
		var result C.variants_ChangedOrRefusal
		if err := run(func() status { return call(next.heap, &result) }); err != nil {
			return err
		}
		if result.kind != C.variants_ChangedOrRefusal_ok {
			return refusal(unsafe.Pointer(&result.anon0))
		}

		changed := (*C.variants_Changed)(unsafe.Pointer(&result.anon0))
		next.product = changed.product
		if err := decode(&changed.report, report); err != nil {
			return err
		}
		return run(func() status { return C.variants_try_drop_Text(next.heap, &changed.report) })
	})
}

// ask makes a call that only reads, and decodes its answer.
func ask[T any](call func(*heap, *C.variants_TextOrRefusal) status) (answer T, err error) {
	h := newHeap()
	defer freeHeap(h)

	var result C.variants_TextOrRefusal
	if err = run(func() status { return call(h, &result) }); err != nil {
		return answer, err
	}
	if result.kind != C.variants_TextOrRefusal_ok {
		return answer, refusal(unsafe.Pointer(&result.anon0))
	}
	err = decode((*C.variants_Text)(unsafe.Pointer(&result.anon0)), &answer)
	return answer, err
}

func (v *version) preview(change Change) (Report, error) {
	return ask[Report](func(h *heap, result *C.variants_TextOrRefusal) status {
		return C.variants_try_preview(h, &v.product, encode(change), result)
	})
}

func (v *version) available(selection []Choice) ([]Offer, error) {
	return ask[[]Offer](func(h *heap, result *C.variants_TextOrRefusal) status {
		return C.variants_try_available(h, &v.product, encode(list(selection)), result)
	})
}

func (v *version) nearest(selection []Choice) (*Nearest, error) {
	return ask[*Nearest](func(h *heap, result *C.variants_TextOrRefusal) status {
		return C.variants_try_nearest(h, &v.product, encode(list(selection)), result)
	})
}

func (v *version) trace(id ID) (Trace, error) {
	return ask[Trace](func(h *heap, result *C.variants_TextOrRefusal) status {
		return C.variants_try_trace_id(h, &v.product, C.int64_t(id), result)
	})
}

func (v *version) readLink(selection []Choice) (Link, error) {
	type positions struct {
		Selection []Choice `json:"selection"`
		Dropped   []int    `json:"dropped"`
	}
	answer, err := ask[positions](func(h *heap, result *C.variants_TextOrRefusal) status {
		return C.variants_try_read_link(h, &v.product, encode(list(selection)), result)
	})
	if err != nil {
		return Link{}, err
	}

	link := Link{answer.Selection, []Choice{}}
	for _, at := range answer.Dropped {
		link.Dropped = append(link.Dropped, selection[at])
	}
	return link, nil
}

func (v *version) save() (listing Listing, err error) {
	h := newHeap()
	defer freeHeap(h)

	var text C.variants_Text
	if err = run(func() status { return C.variants_try_save(h, &v.product, &text) }); err == nil {
		err = decode(&text, &listing)
	}
	return listing, err
}

// list keeps a nil slice from being written as null.
func list[T any](items []T) []T {
	if items == nil {
		return []T{}
	}
	return items
}

// lists does that for the inner slices too.
func lists[T any](outer [][]T) [][]T {
	written := make([][]T, len(outer))
	for i, inner := range outer {
		written[i] = list(inner)
	}
	return written
}
