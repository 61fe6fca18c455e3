package variants

import (
	"fmt"
	"sync"
	"testing"
	"time"
)

func TestShopper(t *testing.T) {
	p := fan(t)
	must(p.Apply(edits(addVoltage(Exception{2, "220V"}))))

	equal(t, must(p.Available(voltage("220V"))),
		[]Offer{{"Cor", []string{"Preto"}}, {"Voltagem", []string{"127V", "220V"}}})
	equal(t, must(p.Nearest(voltage("220V"), color("Branco"))),
		&Nearest{Variant{2, []Choice{color("Preto"), voltage("220V")}, 3}, []Choice{color("Preto")}})

	_, err := p.Available(color("Verde"))
	fails(t, err, UnknownValue)

	equal(t, p.SetStock(StockLevel{1, 0}, StockLevel{2, 0}), nil)
	equal(t, must(p.Nearest()), nil)
}

func TestSellersFeedsAndShoppersAtOnce(t *testing.T) {
	const workers, rounds = 3, 40
	p := fan(t)
	var group sync.WaitGroup
	repeat := func(work func(round int)) {
		group.Add(1)
		go func() {
			defer group.Done()
			for round := range rounds {
				work(round)
			}
		}()
	}

	for worker := range workers {
		repeat(func(round int) {
			report := must(p.Apply(edits(AddValue("Cor", fmt.Sprint(worker, "-", round)))))
			equal(t, len(report.Appear), 1)
		})
		repeat(func(round int) { equal(t, p.SetStock(StockLevel{ID(worker + 1), int64(round + 1)}), nil) })
		repeat(func(int) { must(Load(must(p.Listing()))).Close() })
		repeat(func(int) {
			for _, value := range must(p.Available())[0].Values {
				equal(t, must(p.Nearest(color(value))).Differs, []Choice{})
			}
		})
	}
	group.Wait()

	// No edit or stock level was lost to another, and Load checks that no identifier is shared.
	listing := must(p.Listing())
	must(Load(listing)).Close()
	equal(t, len(listing.Variants), 3+workers*rounds)
	for _, variant := range listing.Variants[:workers] {
		equal(t, variant.Stock, rounds)
	}
}

func TestShoppersDoNotWaitForAChange(t *testing.T) {
	p := fan(t)
	err := p.update(func(v *version) (*version, error) {
		next, err := v.withStock([]StockLevel{{1, 9}})
		answer := make(chan *Nearest, 1)
		go func() { answer <- must(p.Nearest()) }()
		select {
		case nearest := <-answer:
			equal(t, nearest.Variant.Stock, 5)
		case <-time.After(30 * time.Second):
			t.Error("the shopper is still waiting")
		}
		return next, err
	})
	equal(t, err, nil)
	equal(t, must(p.Nearest()).Variant.Stock, 9)
}
