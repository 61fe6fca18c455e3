//go:build !race

// These listings are too large to go through under the race detector.

package variants

import (
	"encoding/json"
	"fmt"
	"testing"
	"time"
)

func TestSizeOfARemovedOptionsRecords(t *testing.T) {
	p := newProduct(t)
	within(t, "adding", 10*time.Second, func() { must(p.Apply(addOptions(10, 10, 10, 10, 10))) })
	within(t, "removing", 10*time.Second, func() { must(p.Apply(edits(RemoveOption("4")))) })

	var listing Listing
	within(t, "storing", 10*time.Second, func() { listing = must(p.Listing()) })
	stored := must(json.Marshal(listing))
	within(t, "loading", 10*time.Second, func() { p = loadJSON(stored) })
	defer p.Close()

	// README.md gives this size.
	if size := len(must(json.Marshal(listing.Records))); size > 60*90_000 {
		t.Errorf("the records take %d bytes", size)
	}

	var feed []StockLevel
	statuses := map[Status]int{}
	for id := ID(1); id <= 100_000; id++ {
		statuses[must(p.Trace(id)).Status]++
		feed = append(feed, StockLevel{id, 1})
	}
	equal(t, statuses, map[Status]int{Current: 10_000, Merged: 90_000})

	var skipped []Skipped
	within(t, "importing", 10*time.Second, func() { skipped = must(p.ImportFeed(feed...)) })
	reasons, levels := map[Reason]int{}, map[int64]int{}
	for _, line := range skipped {
		reasons[line.Reason]++
	}
	for _, variant := range must(p.Listing()).Variants {
		levels[variant.Stock]++
	}
	equal(t, reasons, map[Reason]int{SkipNotTransferred: 90_000})
	equal(t, levels, map[int64]int{1: 10_000})

	// The records leave room for as many variants as before.
	within(t, "adding again", 10*time.Second, func() {
		equal(t, len(must(p.Apply(edits(AddOption("4", numbered(10), "0")))).Appear), 90_000)
	})
}

func TestSpeedOfShoppersWithManyRecords(t *testing.T) {
	p := newProduct(t)
	must(p.Apply(addOptions(2, 10_000)))
	change := edits(RemoveOption("1"), RenameOption("0", "o0"), RenameValue("o0", "0", "v0"))
	for i := range 10_000 {
		option, value := fmt.Sprint("o", i+1), fmt.Sprint("v", i+1)
		change.Edits = append(change.Edits,
			RenameOption(fmt.Sprint("o", i), option), RenameValue(option, fmt.Sprint("v", i), value))
	}
	must(p.Apply(change))
	equal(t, p.SetStock(StockLevel{1, 1}), nil)
	equal(t, must(p.ReadLink(Choice{"0", "0"})).Selection, []Choice{{"o10000", "v10000"}})

	listing := must(p.Listing())
	listing.Records = Records{}
	bare := must(Load(listing))
	defer bare.Close()

	browse := func(p *Product) {
		for range 500 {
			must(p.Available())
			must(p.Nearest())
		}
	}
	inTime(t, "shopping with records", 5, func() (took, limit time.Duration) {
		return timeOf(func() { browse(p) }), 3 * timeOf(func() { browse(bare) })
	})
}
