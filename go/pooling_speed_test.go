//go:build !race

// The race detector slows Go's side so much that it would hide the library's time.

package variants

import (
	"fmt"
	"testing"
	"time"
)

// withTriples also has a free option, Cor, and gives each exclusion once for each color.
func withTriples(t *testing.T, listing Listing) Listing {
	var triples [][]Choice
	for _, pair := range listing.Excluded {
		triples = append(triples, []Choice{pair[0], pair[1], color("0")}, []Choice{pair[0], pair[1], color("1")})
	}
	p := loadQuickly(t, listing)
	must(p.Apply(edits(AddOption("Cor", numbered(2), "0"), Allow(listing.Excluded...), Exclude(triples...))))
	return must(p.Listing())
}

// withSharedRules also has many colors, and all but one are excluded with each value of option 0.
func withSharedRules(t *testing.T, listing Listing) Listing {
	var pairs [][]Choice
	for _, name := range numbered(200)[1:] {
		pairs = append(pairs, []Choice{color(name)})
		for _, value := range listing.Options[1].Values {
			pairs = append(pairs, []Choice{{"0", value}, color(name)})
		}
	}
	p := loadQuickly(t, listing)
	must(p.Apply(edits(AddOption("Cor", numbered(200), "0"), Exclude(pairs...))))
	return must(p.Listing())
}

// Merging two values or removing an option should cost about as much as storing the exclusions
// that it finds and leaves, whichever option it is, and however they're shaped and shown.
func TestSpeedOfPoolingExclusions(t *testing.T) {
	for _, listing := range []Listing{
		tiedListing(10_000, atRandom(1), 3),
		tiedListing(5000, atRandom(2), 4, 3, 5),
		tiedListing(1000, atRandom(3), 20, 15, 10, 8),
		tiedListing(100, atRandom(4), 6, 6, 6, 6, 6, 6, 6),
		withTriples(t, tiedListing(5000, atRandom(5), 3)),
		withSharedRules(t, tiedListing(10_000, atRandom(6), 3)),
	} {
		var reversed []string
		for _, option := range listing.Options {
			reversed = append([]string{option.Name}, reversed...)
		}
		for _, shown := range []Listing{listing, editQuickly(t, listing, ReorderOptions(reversed...))} {
			for _, option := range []string{"Modelo", "0"} {
				expectQuickPooling(t, shown, MergeValues(option, "0", "1"))
				expectQuickPooling(t, shown, RemoveOption(option))
			}
		}
	}
}

func expectQuickPooling(t *testing.T, listing Listing, edit Edit) {
	t.Helper()
	name := fmt.Sprintf("%s among %d exclusions", edit.encoded, len(listing.Excluded))
	inTime(t, name, 3, func() (took, limit time.Duration) {
		var p *Product
		storage := timeOf(func() { p = must(Load(listing)) })
		defer p.Close()
		took = timeOf(func() { must(p.Apply(edits(edit))) })
		storage += timeOf(func() { must(Load(must(p.Listing()))).Close() })
		return took, 4*storage + 50*time.Millisecond
	})
}
