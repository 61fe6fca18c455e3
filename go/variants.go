// Package variants keeps a product's options and their valid combinations, and preserves each
// variant's identifier as the seller edits them.
package variants

import (
	"runtime"
	"sync"
)

// ID identifies a variant within its product. It's never 0, and is never given out twice.
type ID int64

// Choice is one value of one option. Names are matched without regard to case or outer spaces.
// They need their accents, except in ReadLink. Accents are the acute, grave, circumflex, tilde,
// diaeresis and cedilla, however they're encoded. Other marks always count.
type Choice struct {
	Option string `json:"option"`
	Value  string `json:"value"`
}

// Option has its values in display order.
type Option struct {
	Name   string   `json:"name"`
	Values []string `json:"values,omitempty"`
}

// Variant has a choice for each option, in display order.
type Variant struct {
	ID      ID       `json:"id"`
	Choices []Choice `json:"choices,omitempty"`
	Stock   int64    `json:"stock"`
}

// Listing is all of a product's state. Store the whole of it, since NextID is what keeps a retired
// identifier from being reused, and Records is what old identifiers and names are found by.
type Listing struct {
	Options  []Option   `json:"options,omitempty"`
	Excluded [][]Choice `json:"excluded,omitempty"`
	Variants []Variant  `json:"variants,omitempty"`
	NextID   ID         `json:"next_id"`
	Records  Records    `json:"records,omitzero"`
}

// StockLevel says how many units of a variant there are.
type StockLevel struct {
	Variant ID    `json:"variant"`
	Stock   int64 `json:"stock"`
}

// Product comes from New or Load. Any number of goroutines may use it at once, and each call that
// changes it is atomic. Close it when you're done, since Go's collector doesn't see how large it is.
type Product struct {
	// Copying or storing a product takes longer the more records it has. Those calls wait for each
	// other here, so that shoppers only wait for the finished version to be swapped in.
	changing sync.RWMutex

	// No call into the library may be made under this one. A writer would wait for it, and every
	// later reader for that writer.
	mutex   sync.RWMutex
	current *version // written only under both locks, and nil once it's closed
	cleanup runtime.Cleanup
}

// New returns a product with no options, and so one variant, whose ID is 1.
func New() (*Product, error) { return open(create()) }

// Load checks a listing, and returns its product.
func Load(listing Listing) (*Product, error) { return open(load(listing)) }

// Listing returns the product's state, for storage and feeds.
func (p *Product) Listing() (Listing, error) {
	p.changing.RLock()
	defer p.changing.RUnlock()
	return read(p, (*version).save)
}

// SetStock sets all of the levels or none. It copies the product, so pass a feed's levels together.
func (p *Product) SetStock(levels ...StockLevel) error {
	return p.update(func(v *version) (*version, error) { return v.withStock(levels) })
}

// Close frees the product, once any calls that are reading it end. Later calls fail with Closed.
func (p *Product) Close() {
	p.changing.Lock()
	defer p.changing.Unlock()
	p.replace(nil)
}

func open(first *version, err error) (*Product, error) {
	if err != nil {
		return nil, err
	}
	p := &Product{}
	p.replace(first)
	return p, nil
}

// replace needs p.changing to be locked, unless p is new.
func (p *Product) replace(next *version) {
	p.mutex.Lock()
	last := p.current
	p.current = next
	p.mutex.Unlock()

	if last != nil {
		p.cleanup.Stop()
		last.release()
	}
	if next != nil {
		p.cleanup = runtime.AddCleanup(p, (*version).release, next)
	}
}

func errClosed() error { return &Error{Closed, "the product is closed"} }

func (p *Product) holdCurrent() *version {
	p.mutex.RLock()
	defer p.mutex.RUnlock()
	if p.current != nil {
		p.current.hold()
	}
	return p.current
}

// read gives a call the current version, which it keeps even if that's replaced meanwhile.
func read[T any](p *Product, call func(*version) (T, error)) (T, error) {
	v := p.holdCurrent()
	if v == nil {
		var zero T
		return zero, errClosed()
	}
	defer v.release()
	return call(v)
}

func (p *Product) update(call func(*version) (*version, error)) error {
	p.changing.Lock()
	defer p.changing.Unlock()
	if p.current == nil {
		return errClosed()
	}
	next, err := call(p.current)
	if err == nil {
		p.replace(next)
	}
	return err
}
