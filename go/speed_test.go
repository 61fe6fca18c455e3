//go:build !race

// The race detector slows Go's side so much that it would hide the library's time.

package variants

import (
	"testing"
	"time"
)

// wideProduct has 40,000 combinations.
func wideProduct(t *testing.T) *Product {
	p := must(New())
	t.Cleanup(p.Close)
	must(p.Apply(edits(
		AddOption("A", numbered(20), "0"),
		AddOption("B", numbered(20), "0"),
		AddOption("C", numbered(100), "0"),
	)))
	return p
}

// expectQuick compares a change with an empty one, which also has to report every variant. It tries
// again if it's too slow, in case the machine was busy.
func expectQuick(t *testing.T, p *Product, change Change) {
	t.Helper()
	timeOf := func(change Change) time.Duration {
		start := time.Now()
		must(p.Preview(change))
		return time.Since(start)
	}

	var slow, empty time.Duration
	for range 3 {
		if slow, empty = timeOf(change), timeOf(Change{}); slow < 5*empty {
			return
		}
	}
	t.Errorf("%d edits took %v, and no edits took %v", len(change.Edits), slow, empty)
}

func TestSpeedOfAnExcludeForEachCombination(t *testing.T) {
	p := wideProduct(t)
	var change Change
	for _, variant := range must(p.Listing()).Variants[:10000] {
		change.Edits = append(change.Edits, Exclude(variant.Choices))
	}
	expectQuick(t, p, change)
}
