package variants

import (
	"flag"
	"testing"
)

var lastOptionSize = flag.Int("thousands", 20, "thousands of combinations in the large listing (even)")

// A feed excludes half of the combinations, one by one.
func TestLargeListing(t *testing.T) {
	p, change := newProduct(t), addOptions(10, 10, 10, *lastOptionSize)
	var all []Variant
	t.Log("add options", timeOf(func() { all = must(p.Apply(change)).Appear }))

	var excluded [][]Choice
	levels := []StockLevel{{1, 1}}
	for _, variant := range all {
		if variant.ID%2 == 0 {
			excluded = append(excluded, variant.Choices)
		} else {
			levels = append(levels, StockLevel{variant.ID, 1})
		}
	}
	t.Log("exclude", timeOf(func() {
		equal(t, len(must(p.Apply(edits(Exclude(excluded...)))).Retire), len(excluded))
	}))
	t.Log("set stock", timeOf(func() { equal(t, p.SetStock(levels...), nil) }))
	t.Log("available", timeOf(func() {
		equal(t, len(must(p.Available(Choice{"0", "9"}))[3].Values), *lastOptionSize/2)
	}))
	t.Log("nearest", timeOf(func() { equal(t, must(p.Nearest(Choice{"3", "3"})).Differs, []Choice{{"3", "2"}}) }))
	t.Log("store and load", timeOf(func() { must(Load(must(p.Listing()))).Close() }))

	removal := edits(RemoveOption("0"))
	t.Log("preview", timeOf(func() {
		for _, collision := range must(p.Preview(removal)).Collide {
			for _, other := range collision.Variants[1:] {
				removal.Resolutions = append(removal.Resolutions, Resolution{other.ID, collision.Variants[0].ID, Transfer})
			}
		}
	}))
	t.Log("remove an option", timeOf(func() { must(p.Apply(removal)) }))

	listing := must(p.Listing())
	equal(t, len(listing.Variants), len(levels)/10)
	equal(t, len(listing.Excluded), len(excluded)/10)
	for _, variant := range listing.Variants {
		equal(t, variant.Stock, 10)
	}
}
