//go:build !race

// The race detector slows Go's side so much that it would hide the library's time.

package variants

import (
	"fmt"
	"math/rand/v2"
	"testing"
)

func TestSpeedOfAnExcludeForEachCombination(t *testing.T) {
	p := wideProduct(t)
	var change Change
	for _, variant := range must(p.Listing()).Variants[:10000] {
		change.Edits = append(change.Edits, Exclude(variant.Choices))
	}
	expectQuick(t, p, change)
}

// An edit that adds or removes no option, and removes or merges no value, should cost only what it
// names. That holds however such edits are mixed, and however many variants and exclusions there are.
func TestSpeedOfManySmallEdits(t *testing.T) {
	p := wideProduct(t)
	var combinations [][]Choice
	for _, variant := range must(p.Listing()).Variants {
		combinations = append(combinations, variant.Choices)
	}
	excluded, allowed := combinations[:30000], combinations[30000:]
	must(p.Apply(edits(Exclude(excluded...))))

	kinds := []func(row int) []Edit{
		func(row int) []Edit { return []Edit{Exclude(allowed[row+1])} },
		func(row int) []Edit { return []Edit{Allow(excluded[row])} },
		func(row int) []Edit {
			// It's of the first option, so that working out the combinations can skip it at once.
			name := fmt.Sprint("new ", row)
			return []Edit{AddValue("A", name), Exclude([]Choice{{"A", name}})}
		},
		func(int) []Edit { return []Edit{RenameValue("A", "0", "0"), RenameOption("B", "B")} },
		func(int) []Edit { return []Edit{ReorderOptions("A", "C", "B"), ReorderValues("B", numbered(20)...)} },
	}

	// Each pair of kinds takes turns at random, and so each kind is also tried alone.
	rng := rand.New(rand.NewPCG(1, 0))
	for a := range kinds {
		for b := range a + 1 {
			var change Change
			for row := range 5000 {
				change.Edits = append(change.Edits, kinds[[]int{a, b}[rng.IntN(2)]](row)...)
			}
			t.Run(fmt.Sprint(a, "+", b), func(t *testing.T) { expectQuick(t, p, change) })
		}
	}
}
