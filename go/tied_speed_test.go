//go:build !race

// These listings are too large to go through under the race detector.

package variants

import (
	"fmt"
	"slices"
	"testing"
)

func TestSizeOfTenModelsShownLast(t *testing.T) {
	p := loadQuickly(t, tiedListing(10, inTurn, slices.Repeat([]int{10}, 7)...))
	reversed := numbered(10)
	slices.Reverse(reversed)
	survive := must(p.Apply(edits(modelLast(7), ReorderValues("Modelo", reversed...)))).Survive
	appear := must(p.Apply(edits(AddValue("0", "10")))).Appear
	equal(t, []int{len(survive), len(appear)}, []int{10, 10})
	for i, variant := range append(survive, appear...) {
		equal(t, variant.ID, ID(i+1))
		equal(t, variant.Choices[7], Choice{"Modelo", fmt.Sprint(i % 10)})
	}
}

func TestSpeedOf500ModelsShownLast(t *testing.T) {
	for _, pick := range []picker{inTurn, atRandom(1)} {
		moved := editQuickly(t, tiedListing(500, pick, 30, 25, 15, 10, 8), modelLast(5))
		renamed := editQuickly(t, moved, RenameValue("Modelo", "0", "Turbo"))
		equal(t, must(loadQuickly(t, renamed).Listing()), renamed)
	}
}

func TestSpeedOfRemoving500Models(t *testing.T) {
	removal := RemoveOption("Modelo")
	equal(t, len(editQuickly(t, tiedListing(500, inTurn, 30, 25, 15, 10, 8), removal).Excluded), 2270)
	editQuickly(t, tiedListing(500, atRandom(1), 30, 25, 15, 10, 8), removal)
}

func TestSpeedOfMergingTheVoltagesOfManyModels(t *testing.T) {
	merged := editQuickly(t, tiedListing(100_000, inTurn, 3), MergeValues("0", "0", "1"))
	equal(t, len(merged.Excluded), 100_000)
}

func TestSpeedOfRemovingTheBrandOfManyModels(t *testing.T) {
	equal(t, len(editQuickly(t, tiedListing(20_000, inTurn, 20), RemoveOption("0")).Excluded), 0)
}
