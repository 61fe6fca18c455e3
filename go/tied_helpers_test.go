// Helpers for listings in which the model decides the other options.

package variants

import (
	"fmt"
	"math/rand/v2"
	"testing"
	"time"
)

// A picker says which of an option's values a model has.
type picker func(model, size int) int

func inTurn(model, size int) int { return model % size }

func atRandom(seed uint64) picker {
	rng := rand.New(rand.NewPCG(seed, 0))
	return func(_, size int) int { return rng.IntN(size) }
}

// tiedListing has Modelo, and then options named 0, 1 and so on, with these numbers of values. Each
// model has one value of each, and is excluded in a pair with each of the rest.
func tiedListing(models int, pick picker, sizes ...int) Listing {
	listing := Listing{Options: []Option{{"Modelo", numbered(models)}}, NextID: ID(models + 1)}
	for i, size := range sizes {
		listing.Options = append(listing.Options, Option{fmt.Sprint(i), numbered(size)})
	}
	for m, name := range numbered(models) {
		model := Choice{"Modelo", name}
		variant := Variant{ID: ID(m + 1), Choices: []Choice{model}}
		for _, option := range listing.Options[1:] {
			own := pick(m, len(option.Values))
			for i, value := range option.Values {
				if choice := (Choice{option.Name, value}); i == own {
					variant.Choices = append(variant.Choices, choice)
				} else {
					listing.Excluded = append(listing.Excluded, []Choice{model, choice})
				}
			}
		}
		listing.Variants = append(listing.Variants, variant)
	}
	return listing
}

func modelLast(others int) Edit { return ReorderOptions(append(numbered(others), "Modelo")...) }

func loadQuickly(t *testing.T, listing Listing) (p *Product) {
	t.Helper()
	inTime(t, "loading", 2, func() (took, limit time.Duration) {
		took = timeOf(func() { p = must(Load(listing)) })
		t.Cleanup(p.Close)
		return took, 5 * time.Second
	})
	return p
}

// editQuickly makes an edit that has to keep every variant and add none, and returns what's stored.
func editQuickly(t *testing.T, before Listing, edit Edit) (after Listing) {
	t.Helper()
	inTime(t, edit.encoded, 2, func() (took, limit time.Duration) {
		p := must(Load(before))
		defer p.Close()
		var report Report
		took = timeOf(func() { report = must(p.Apply(edits(edit))) })
		equal(t, len(report.Survive), len(before.Variants))
		equal(t, len(report.Appear)+len(report.Retire)+len(report.Collide), 0)
		after = must(p.Listing())
		return took, 5 * time.Second
	})
	return after
}
