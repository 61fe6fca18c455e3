//go:build !race

// These listings are too large to go through under the race detector.

package variants

import (
	"fmt"
	"math/rand/v2"
	"slices"
	"testing"
	"time"
)

// A picker says which of an option's values a model has.
type picker func(model, size int) int

func inTurn(model, size int) int { return model % size }

func atRandom(seed uint64) picker {
	rng := rand.New(rand.NewPCG(seed, 0))
	return func(_, size int) int { return rng.IntN(size) }
}

// tiedListing has Modelo, and then options named 0, 1 and so on, with these numbers of values. Each
// model has one value of each, and is excluded in a pair with each of the rest.
func tiedListing(models int, pick picker, sizes ...int) Listing {
	listing := Listing{Options: []Option{{"Modelo", numbered(models)}}, NextID: ID(models + 1)}
	for i, size := range sizes {
		listing.Options = append(listing.Options, Option{fmt.Sprint(i), numbered(size)})
	}
	for m, name := range numbered(models) {
		model := Choice{"Modelo", name}
		variant := Variant{ID: ID(m + 1), Choices: []Choice{model}}
		for _, option := range listing.Options[1:] {
			own := pick(m, len(option.Values))
			for i, value := range option.Values {
				if choice := (Choice{option.Name, value}); i == own {
					variant.Choices = append(variant.Choices, choice)
				} else {
					listing.Excluded = append(listing.Excluded, []Choice{model, choice})
				}
			}
		}
		listing.Variants = append(listing.Variants, variant)
	}
	return listing
}

func loadQuickly(t *testing.T, listing Listing) (p *Product) {
	t.Helper()
	inTime(t, "loading", 2, func() (took, limit time.Duration) {
		took = timeOf(func() { p = must(Load(listing)) })
		t.Cleanup(p.Close)
		return took, 5 * time.Second
	})
	return p
}

// editQuickly makes an edit that has to keep every variant and add none, and returns what's stored.
func editQuickly(t *testing.T, before Listing, edit Edit) (after Listing) {
	t.Helper()
	inTime(t, edit.encoded, 2, func() (took, limit time.Duration) {
		p := must(Load(before))
		defer p.Close()
		var report Report
		took = timeOf(func() { report = must(p.Apply(edits(edit))) })
		equal(t, len(report.Survive), len(before.Variants))
		equal(t, len(report.Appear)+len(report.Retire)+len(report.Collide), 0)
		after = must(p.Listing())
		return took, 5 * time.Second
	})
	return after
}

func modelLast(others int) Edit { return ReorderOptions(append(numbered(others), "Modelo")...) }

func TestSizeOfTenModelsShownLast(t *testing.T) {
	p := loadQuickly(t, tiedListing(10, inTurn, slices.Repeat([]int{10}, 7)...))
	reversed := numbered(10)
	slices.Reverse(reversed)
	survive := must(p.Apply(edits(modelLast(7), ReorderValues("Modelo", reversed...)))).Survive
	appear := must(p.Apply(edits(AddValue("0", "10")))).Appear
	equal(t, []int{len(survive), len(appear)}, []int{10, 10})
	for i, variant := range append(survive, appear...) {
		equal(t, variant.ID, ID(i+1))
		equal(t, variant.Choices[7], Choice{"Modelo", fmt.Sprint(i % 10)})
	}
}

func TestSpeedOf500ModelsShownLast(t *testing.T) {
	for _, pick := range []picker{inTurn, atRandom(1)} {
		moved := editQuickly(t, tiedListing(500, pick, 30, 25, 15, 10, 8), modelLast(5))
		renamed := editQuickly(t, moved, RenameValue("Modelo", "0", "Turbo"))
		equal(t, must(loadQuickly(t, renamed).Listing()), renamed)
	}
}

func TestSpeedOfRemoving500Models(t *testing.T) {
	removal := RemoveOption("Modelo")
	equal(t, len(editQuickly(t, tiedListing(500, inTurn, 30, 25, 15, 10, 8), removal).Excluded), 2270)
	editQuickly(t, tiedListing(500, atRandom(1), 30, 25, 15, 10, 8), removal)
}

func TestSpeedOfMergingTheVoltagesOfManyModels(t *testing.T) {
	merged := editQuickly(t, tiedListing(100_000, inTurn, 3), MergeValues("0", "0", "1"))
	equal(t, len(merged.Excluded), 100_000)
}

func TestSpeedOfRemovingTheBrandOfManyModels(t *testing.T) {
	equal(t, len(editQuickly(t, tiedListing(20_000, inTurn, 20), RemoveOption("0")).Excluded), 0)
}
