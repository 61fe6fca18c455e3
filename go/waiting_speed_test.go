//go:build !race

// This listing is too large to go through under the race detector.

package variants

import (
	"testing"
	"time"
)

func TestSpeedOfShoppersDuringAPreview(t *testing.T) {
	p := newProduct(t)
	must(p.Apply(addOptions(10, 10, 10, 10, 10)))

	// It returns a shopper's longest wait, and how long the preview took.
	timeWith := func(arrive func()) (longest, preview time.Duration) {
		done := make(chan bool, 2)
		go func() {
			preview = timeOf(func() { must(p.Preview(edits(RemoveOption("4")))) })
			done <- true
		}()
		time.AfterFunc(20*time.Millisecond, func() {
			arrive()
			done <- true
		})
		for len(done) < 2 {
			longest = max(longest, timeOf(func() { shopAround(p) }))
		}
		<-done
		<-done
		return longest, preview
	}

	for name, arrive := range map[string]func(){
		"a stock level": func() { equal(t, p.SetStock(StockLevel{1, 1}), nil) },
		"a feed":        func() { must(p.ImportFeed(StockLevel{1, 2})) },
		"a change":      func() { must(p.Apply(edits(RenameOption("0", "0")))) },
	} {
		inTime(t, "shopping as "+name+" arrives", 3, func() (took, limit time.Duration) {
			longest, preview := timeWith(arrive)
			return longest, preview / 3
		})
	}
}
