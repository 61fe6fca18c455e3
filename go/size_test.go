//go:build !race

// These listings are too large to go through under the race detector.

package variants

import (
	"slices"
	"testing"
)

func TestSizeThatIsAcceptedCanBeEdited(t *testing.T) {
	p := newProduct(t)
	for _, edit := range addOptions(10, 10, 10, 10, 10, 10).Edits {
		if _, err := p.Apply(edits(edit)); err != nil {
			break
		}
	}
	_, err := p.Apply(edits(RenameOption("0", "Cor")))
	equal(t, err, nil)
}

func TestSizeAtTheLimit(t *testing.T) {
	p := newProduct(t)
	refuses(t, p, TooManyVariants, addOptions(11, 9091)) // 100,001
	refuses(t, p, TooManyVariants, addOptions(slices.Repeat([]int{10}, 9)...))
	refuses(t, p, TooManyVariants, addOptions(slices.Repeat([]int{2}, 64)...))
	equal(t, len(must(p.Apply(addOptions(10, 10, 10, 10, 10))).Appear), 99_999)

	eleventh := []Choice{{"4", "10"}}
	refuses(t, p, TooManyVariants, edits(AddValue("4", "10")))
	report := must(p.Apply(edits(AddValue("4", "10"), Exclude(eleventh))))
	equal(t, len(report.Survive)+len(report.Appear), 100_000)
	refuses(t, p, TooManyVariants, edits(Allow(eleventh)))
}

func TestSizeFarOverByEachKindOfEdit(t *testing.T) {
	limitMemory(t, 16<<20)
	var addValues Change
	var others [][]Choice
	for _, option := range numbered(9) {
		for _, value := range numbered(10)[1:] {
			addValues.Edits = append(addValues.Edits, AddValue(option, value))
			others = append(others, []Choice{{option, value}})
		}
	}

	p := newProduct(t)
	must(p.Apply(addOptions(slices.Repeat([]int{1}, 9)...)))
	refuses(t, p, TooManyVariants, addValues)
	must(p.Apply(edits(append(addValues.Edits, Exclude(others...))...)))
	refuses(t, p, TooManyVariants, edits(Allow(others...)))
}

func TestSizeIsJudgedAtTheEnd(t *testing.T) {
	change := addOptions(slices.Repeat([]int{10}, 9)...)
	for _, name := range numbered(8) {
		change.Edits = append(change.Edits, RemoveOption(name))
	}
	equal(t, len(must(newProduct(t).Apply(change)).Appear), 9)
}

func TestSizeOfAnOlderListingMayStay(t *testing.T) {
	listing := Listing{NextID: 110_001}
	for i, name := range numbered(5) {
		listing.Options = append(listing.Options, Option{name, numbered([]int{11, 10, 10, 10, 10}[i])})
	}
	for n := range 110_000 {
		variant, rest := Variant{ID: ID(n + 1)}, n
		for _, option := range listing.Options {
			variant.Choices = append(variant.Choices, Choice{option.Name, option.Values[rest%len(option.Values)]})
			rest /= len(option.Values)
		}
		listing.Variants = append(listing.Variants, variant)
	}

	p := must(Load(listing))
	defer p.Close()
	equal(t, len(must(p.Apply(edits(RenameOption("0", "Cor")))).Survive), 110_000)
	refuses(t, p, TooManyVariants, edits(AddValue("Cor", "Verde")))
	equal(t, len(must(p.Apply(edits(AddValue("Cor", "Verde"), RemoveValue("Cor", "0")))).Appear), 10_000)
}
