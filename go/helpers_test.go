// The checks, edits and products that several files use. This has no build tag, so any test can.

package variants

import (
	"encoding/json"
	"errors"
	"fmt"
	"reflect"
	"testing"
)

func must[T any](value T, err error) T {
	if err != nil {
		panic(err)
	}
	return value
}

func equal[T any](t *testing.T, got, want T) {
	t.Helper()
	if !reflect.DeepEqual(got, want) {
		t.Errorf("got %+v, want %+v", got, want)
	}
}

func fails(t *testing.T, err error, want Code) {
	t.Helper()
	if !errors.Is(err, want) {
		t.Errorf("got the error %v, want %s", err, want)
	}
}

// refuses expects the same code from Preview and from Apply.
func refuses(t *testing.T, p *Product, want Code, change Change) {
	t.Helper()
	_, err := p.Preview(change)
	fails(t, err, want)
	_, err = p.Apply(change)
	fails(t, err, want)
}

func limitMemory(t *testing.T, bytes uint64) {
	SetMemoryLimit(bytes)
	t.Cleanup(func() { SetMemoryLimit(DefaultMemoryLimit) })
}

func color(name string) Choice { return Choice{"Cor", name} }

func voltage(name string) Choice { return Choice{"Voltagem", name} }

func inColor(id ID, name string, stock int64) *Variant {
	return &Variant{id, []Choice{color(name)}, stock}
}

func numbered(count int) []string {
	names := make([]string, count)
	for i := range names {
		names[i] = fmt.Sprint(i)
	}
	return names
}

func edits(steps ...Edit) Change { return Change{Edits: steps} }

func addColors(names ...string) Edit { return AddOption("Cor", names, names[0]) }

func addVoltage(exceptions ...Exception) Edit {
	return AddOption("Voltagem", []string{"127V", "220V"}, "127V", exceptions...)
}

// addOptions adds options named 0, 1 and so on, with these numbers of values.
func addOptions(sizes ...int) (change Change) {
	for i, name := range numbered(len(sizes)) {
		change.Edits = append(change.Edits, AddOption(name, numbered(sizes[i]), "0"))
	}
	return change
}

func resolving(resolutions ...Resolution) Change { return Change{Resolutions: resolutions} }

func transferring(value, into string, from, to ID) Change {
	return Change{Edits: []Edit{MergeValues("Cor", value, into)}, Resolutions: []Resolution{{from, to, Transfer}}}
}

func newProduct(t *testing.T) *Product {
	p := must(New())
	t.Cleanup(p.Close)
	return p
}

func fanListing() Listing {
	return Listing{
		Options: []Option{{"Cor", []string{"Branco", "Preto", "Azul"}}},
		Variants: []Variant{
			{1, []Choice{color("Branco")}, 5},
			{2, []Choice{color("Preto")}, 3},
			{3, []Choice{color("Azul")}, 0},
		},
		NextID: 4,
	}
}

func fan(t *testing.T) *Product {
	p := must(Load(fanListing()))
	t.Cleanup(p.Close)
	return p
}

// wideProduct has 40,000 combinations.
func wideProduct(t *testing.T) *Product {
	p := newProduct(t)
	must(p.Apply(edits(
		AddOption("A", numbered(20), "0"),
		AddOption("B", numbered(20), "0"),
		AddOption("C", numbered(100), "0"),
	)))
	return p
}

func loadJSON(stored []byte) *Product {
	var listing Listing
	if err := json.Unmarshal(stored, &listing); err != nil {
		panic(err)
	}
	return must(Load(listing))
}

// shopAround makes each of the calls that a shopper may be waiting on.
func shopAround(p *Product) {
	must(p.Available())
	must(p.Nearest())
	must(p.ReadLink(color("Preto")))
	must(p.Trace(1))
}
