package variants

import (
	"errors"
	"math"
	"reflect"
	"testing"
)

func must[T any](value T, err error) T {
	if err != nil {
		panic(err)
	}
	return value
}

func equal[T any](t *testing.T, got, want T) {
	t.Helper()
	if !reflect.DeepEqual(got, want) {
		t.Errorf("got %+v, want %+v", got, want)
	}
}

func fails(t *testing.T, err error, want Code) {
	t.Helper()
	if !errors.Is(err, want) {
		t.Errorf("got the error %v, want %s", err, want)
	}
}

// refuses expects the same code from Preview and from Apply.
func refuses(t *testing.T, p *Product, want Code, change Change) {
	t.Helper()
	_, err := p.Preview(change)
	fails(t, err, want)
	_, err = p.Apply(change)
	fails(t, err, want)
}

func color(name string) Choice { return Choice{"Cor", name} }

func fanListing() Listing {
	return Listing{
		Options: []Option{{"Cor", []string{"Branco", "Preto", "Azul"}}},
		Variants: []Variant{
			{1, []Choice{color("Branco")}, 5},
			{2, []Choice{color("Preto")}, 3},
			{3, []Choice{color("Azul")}, 0},
		},
		NextID: 4,
	}
}

func fan(t *testing.T) *Product {
	p := must(Load(fanListing()))
	t.Cleanup(p.Close)
	return p
}

func TestNewProductHasOneVariant(t *testing.T) {
	p := must(New())
	defer p.Close()
	equal(t, must(p.Listing()).Variants, []Variant{{1, []Choice{}, 0}})
}

func TestLoadChecksTheListing(t *testing.T) {
	equal(t, must(fan(t).Listing()).Variants, fanListing().Variants)

	listing := fanListing()
	listing.NextID = 3
	_, err := Load(listing)
	fails(t, err, BadListing)

	listing.Options[0].Values[0] = "Marrom M\xe9dio" // Latin-1
	_, err = Load(listing)
	fails(t, err, BadName)
}

func TestSetStockIsAllOrNothing(t *testing.T) {
	p := fan(t)
	fails(t, p.SetStock(StockLevel{1, 9}, StockLevel{7, 1}), UnknownVariant)
	fails(t, p.SetStock(StockLevel{1, 9}, StockLevel{2, -1}), NegativeStock)
	equal(t, p.SetStock(), nil)
	equal(t, must(p.Listing()).Variants, fanListing().Variants)

	equal(t, p.SetStock(StockLevel{3, math.MaxInt64}), nil)
	equal(t, must(p.Listing()).Variants[2].Stock, math.MaxInt64)
}

func TestClosedProduct(t *testing.T) {
	p := fan(t)
	p.Close()
	_, err := p.Listing()
	fails(t, err, Closed)
	fails(t, p.SetStock(), Closed)
}
