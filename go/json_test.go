package variants

import (
	"encoding/json"
	"testing"
)

func readBack(t *testing.T, saved []byte) (change Change) {
	t.Helper()
	if err := json.Unmarshal(saved, &change); err != nil {
		t.Fatal(err)
	}
	return change
}

func TestSavedChangeIsApplied(t *testing.T) {
	p := fan(t)
	equal(t, p.SetStock(StockLevel{2, 4}, StockLevel{3, 3}), nil)
	change := Change{
		Edits:      []Edit{addVoltage(), RemoveValue("Cor", "Azul")},
		Agreements: []Agreement{{3, 3}},
	}
	want := Report{
		Survive: []Variant{
			{1, []Choice{color("Branco"), voltage("127V")}, 5},
			{2, []Choice{color("Preto"), voltage("127V")}, 4},
		},
		Appear: []Variant{
			{4, []Choice{color("Branco"), voltage("220V")}, 0},
			{5, []Choice{color("Preto"), voltage("220V")}, 0},
		},
		Retire:  []Retirement{{Variant{3, []Choice{color("Azul")}, 3}, 0, 3, false}},
		Collide: []Collision{},
	}
	equal(t, must(p.Preview(change)), want)

	report, err := p.Apply(readBack(t, must(json.Marshal(change))))
	equal(t, err, nil)
	equal(t, report, want)
}

func TestNilCombinationIsEmpty(t *testing.T) {
	_, err := fan(t).Apply(edits(Exclude(nil)))
	fails(t, err, NothingLeft)
	_, err = fan(t).Apply(edits(Allow(nil)))
	fails(t, err, NotExcluded)
}
