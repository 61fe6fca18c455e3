package variants

import (
	"encoding/json"
	"testing"
)

// A shop is a product that a test takes through the steps of a case. If it reloads, its listing is
// stored as JSON and loaded again after every step.
type shop struct {
	*Product
	t       *testing.T
	reloads bool
}

// inShop sets up a new product and plays a case on it, first without reloads and then with them.
func inShop(t *testing.T, setUp, play func(*shop)) {
	for _, reloads := range []bool{false, true} {
		s := &shop{must(New()), t, reloads}
		setUp(s)
		play(s)
		s.Close()
	}
}

func (s *shop) endStep() {
	if s.reloads {
		stored := must(json.Marshal(must(s.Listing())))
		s.Close()
		s.Product = loadJSON(stored)
	}
}

func (s *shop) apply(change Change) {
	must(s.Apply(change))
	s.endStep()
}

func (s *shop) stocks(levels ...StockLevel) {
	s.t.Helper()
	equal(s.t, s.SetStock(levels...), nil)
	s.endStep()
}

func (s *shop) imports(feed []StockLevel, skipped ...Skipped) {
	s.t.Helper()
	equal(s.t, must(s.ImportFeed(feed...)), list(skipped))
	s.endStep()
}

func (s *shop) traces(id ID, status Status, variant *Variant, had ...Choice) {
	s.t.Helper()
	equal(s.t, must(s.Trace(id)), Trace{status, variant, list(had)})
}

func (s *shop) has(id ID, stock int64) {
	s.t.Helper()
	equal(s.t, must(s.Trace(id)).Variant.Stock, stock)
}

func (s *shop) reads(link, selection []Choice, dropped ...Choice) {
	s.t.Helper()
	equal(s.t, must(s.ReadLink(link...)), Link{list(selection), list(dropped)})
}

func (s *shop) readsColor(given, today string) {
	s.t.Helper()
	s.reads([]Choice{color(given)}, []Choice{color(today)})
}

func (s *shop) dropsColor(given string) {
	s.t.Helper()
	s.reads([]Choice{color(given)}, nil, color(given))
}
