package variants

import (
	"math"
	"testing"
)

func TestNewProductHasOneVariant(t *testing.T) {
	equal(t, must(newProduct(t).Listing()).Variants, []Variant{{1, []Choice{}, 0}})
}

func TestLoadChecksTheListing(t *testing.T) {
	equal(t, must(fan(t).Listing()).Variants, fanListing().Variants)

	listing := fanListing()
	listing.NextID = 3
	_, err := Load(listing)
	fails(t, err, BadListing)

	listing.Options[0].Values[0] = "Marrom M\xe9dio" // Latin-1
	_, err = Load(listing)
	fails(t, err, BadName)
}

func TestSetStockIsAllOrNothing(t *testing.T) {
	p := fan(t)
	fails(t, p.SetStock(StockLevel{1, 9}, StockLevel{7, 1}), UnknownVariant)
	fails(t, p.SetStock(StockLevel{1, 9}, StockLevel{2, -1}), NegativeStock)
	equal(t, p.SetStock(), nil)
	equal(t, must(p.Listing()).Variants, fanListing().Variants)

	equal(t, p.SetStock(StockLevel{3, math.MaxInt64}), nil)
	equal(t, must(p.Listing()).Variants[2].Stock, math.MaxInt64)
}

func TestClosedProduct(t *testing.T) {
	p := fan(t)
	p.Close()
	_, err := p.Listing()
	fails(t, err, Closed)
	fails(t, p.SetStock(), Closed)
}
