package variants

import (
	"testing"
	"time"
)

// duringAPreview makes the calls in turn, each with a second's start, while a preview is held open.
// They all have to end before it does, and it has to answer for the product that it began with.
func duringAPreview(t *testing.T, calls ...func(*Product)) {
	p := fan(t)
	want := must(p.Preview(Change{}))
	var pending []chan bool
	got := must(read(p, func(v *version) (Report, error) {
		for _, call := range calls {
			done := make(chan bool)
			pending = append(pending, done)
			go func() {
				defer close(done)
				call(p)
			}()
			endsWithin(time.Second, done)
		}
		for i, done := range pending {
			if !endsWithin(10*time.Second, done) {
				t.Errorf("call %d of %d is still waiting", i+1, len(calls))
			}
		}
		return v.preview(Change{})
	}))
	equal(t, got, want)
	for _, done := range pending {
		<-done
	}
}

func endsWithin(limit time.Duration, done chan bool) bool {
	select {
	case <-done:
		return true
	case <-time.After(limit):
		return false
	}
}

func TestNothingWaitsForAPreview(t *testing.T) {
	calls := map[string]func(*Product){
		"SetStock":   func(p *Product) { equal(t, p.SetStock(StockLevel{1, 9}), nil) },
		"ImportFeed": func(p *Product) { must(p.ImportFeed(StockLevel{2, 8})) },
		"Apply":      func(p *Product) { must(p.Apply(edits(RenameOption("Cor", "COR")))) },
		"Preview":    func(p *Product) { must(p.Preview(Change{})) },
		"Listing":    func(p *Product) { must(p.Listing()) },
		"a refusal":  func(p *Product) { fails(t, p.SetStock(StockLevel{7, 1}), UnknownVariant) },
	}
	for a, first := range calls {
		for b, second := range calls {
			if !t.Run(a+"+"+b, func(t *testing.T) { duringAPreview(t, first, second, shopAround) }) {
				return
			}
		}
	}
}

func TestClosingDuringAPreview(t *testing.T) {
	duringAPreview(t, (*Product).Close, func(p *Product) {
		_, err := p.Available()
		fails(t, err, Closed)
	})
}

func TestReplacedVersionIsFreedByItsLastReader(t *testing.T) {
	p := fan(t)
	replaced := must(read(p, func(v *version) (*version, error) {
		shopAround(p)
		equal(t, p.SetStock(), nil)
		equal(t, v.holders.Load(), 1)
		return v, nil
	}))
	equal(t, replaced.holders.Load(), 0)
}
