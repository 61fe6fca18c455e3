package variants

import (
	"encoding/json"
	"errors"
	"maps"
	"math"
	"math/rand/v2"
	"testing"
)

func readBack(t *testing.T, saved []byte) (change Change) {
	t.Helper()
	if err := json.Unmarshal(saved, &change); err != nil {
		t.Fatal(err)
	}
	return change
}

func TestSavedChangeIsApplied(t *testing.T) {
	p := fan(t)
	equal(t, p.SetStock(StockLevel{2, 4}, StockLevel{3, 3}), nil)
	change := Change{
		Edits:      []Edit{addVoltage(), RemoveValue("Cor", "Azul")},
		Agreements: []Agreement{{3, 3}},
	}
	want := Report{
		Survive: []Variant{
			{1, []Choice{color("Branco"), voltage("127V")}, 5},
			{2, []Choice{color("Preto"), voltage("127V")}, 4},
		},
		Appear: []Variant{
			{4, []Choice{color("Branco"), voltage("220V")}, 0},
			{5, []Choice{color("Preto"), voltage("220V")}, 0},
		},
		Retire:  []Retirement{{Variant{3, []Choice{color("Azul")}, 3}, 0, 3, false}},
		Collide: []Collision{},
	}
	equal(t, must(p.Preview(change)), want)

	report, err := p.Apply(readBack(t, must(json.Marshal(change))))
	equal(t, err, nil)
	equal(t, report, want)
}

func TestNilCombinationIsEmpty(t *testing.T) {
	_, err := fan(t).Apply(edits(Exclude(nil)))
	fails(t, err, NothingLeft)
	_, err = fan(t).Apply(edits(Allow(nil)))
	fails(t, err, NotExcluded)
}

func pick[T any](rng *rand.Rand, items ...T) T { return items[rng.IntN(len(items))] }

// few returns nil, an empty slice, or one or two items.
func few[T any](rng *rand.Rand, item func() T) []T {
	return pick(rng, nil, []T{}, []T{item()}, []T{item(), item()})
}

// someID may be too large for a float64 to hold.
func someID(rng *rand.Rand) ID {
	return pick[ID](rng, 1, 2, 3, 0, 1<<53+1, math.MaxInt64, math.MinInt64)
}

// oneOfEachEdit often has the fan's names, and sometimes has names that JSON has to escape.
func oneOfEachEdit(rng *rand.Rand) []Edit {
	odd := func() string { return pick(rng, "Verde", "", `"\<&>`, "Pás 🌀", "a\u2028\x00", "M\xe9dio") }
	option := func() string { return pick(rng, "Cor", "Cor", odd()) }
	value := func() string { return pick(rng, "Branco", "Preto", "Azul", odd()) }
	exception := func() Exception { return Exception{someID(rng), value()} }
	combination := func() []Choice { return few(rng, func() Choice { return Choice{option(), value()} }) }
	return []Edit{
		AddOption(odd(), few(rng, value), value(), few(rng, exception)...),
		RemoveOption(option()),
		RenameOption(option(), odd()),
		ReorderOptions(few(rng, option)...),
		AddValue(option(), odd()),
		RemoveValue(option(), value()),
		RenameValue(option(), value(), odd()),
		ReorderValues(option(), few(rng, value)...),
		MergeValues(option(), value(), value()),
		Exclude(few(rng, combination)...),
		Allow(few(rng, combination)...),
	}
}

func TestAnyChangeReadsBackTheSame(t *testing.T) {
	p, rng := fan(t), rand.New(rand.NewPCG(1, 0))
	for range 2000 {
		change := Change{
			few(rng, func() Edit { return pick(rng, oneOfEachEdit(rng)...) }),
			few(rng, func() Resolution { return Resolution{someID(rng), someID(rng), pick(rng, Transfer, WriteOff)} }),
			few(rng, func() Agreement { return Agreement{someID(rng), int64(someID(rng))} }),
		}
		saved := pick(rng, must(json.Marshal(change)), must(json.MarshalIndent(change, "", "\t")))
		equal(t, readBack(t, saved), change)

		// Whatever else is wrong with it, the library can read it.
		if _, err := p.Preview(readBack(t, saved)); errors.Is(err, Malformed) || t.Failed() {
			t.Fatalf("%s: %v", saved, err)
		}
	}
}

func TestZeroEditReadsBackTheSame(t *testing.T) {
	change := readBack(t, must(json.Marshal(edits(Edit{}))))
	equal(t, change, edits(Edit{}))
	_, err := fan(t).Apply(change)
	fails(t, err, Malformed)
}

func TestEditOfUnknownKindOrShapeIsAnError(t *testing.T) {
	damaged := []any{
		nil, 7, "exclude", []any{}, fields{}, fields{"paint": fields{"option": "Cor"}},
		json.RawMessage(`{"remove_option":{"option":"Tom","option":"Cor"}}`),
		json.RawMessage(`{"exclude":{"combinations":[]},"exclude":{"combinations":[]}}`),
		json.RawMessage(`{"exclude":{"combinations":[]},"allow":{"combinations":[]}}`),
		json.RawMessage(`{"exclude":{"combinations":[[{"option":"Cor"}]]}}`),
	}
	for _, edit := range oneOfEachEdit(rand.New(rand.NewPCG(1, 0))) {
		var written map[string]map[string]json.RawMessage
		equal(t, json.Unmarshal(must(json.Marshal(edit)), &written), nil)
		for kind, whole := range written {
			with := func(name, value string) any {
				changed := maps.Clone(whole)
				if changed[name] = json.RawMessage(value); value == "" {
					delete(changed, name)
				}
				return fields{kind: changed}
			}
			damaged = append(damaged, fields{kind: nil}, fields{kind: []any{whole}}, with("extra", "1"))
			for name := range whole {
				damaged = append(damaged, with(name, "null"), with(name, "7"), with(name, "[7]"))
				if name != "exceptions" { // the only part of an edit that's optional
					damaged = append(damaged, with(name, ""))
				}
			}
		}
	}

	// It's read over a valid edit, so that it can't pass by leaving that as it was.
	p := fan(t)
	for _, edit := range damaged {
		saved, change := must(json.Marshal(fields{"edits": []any{edit}})), edits(addVoltage())
		if json.Unmarshal(saved, &change) == nil {
			if _, err := p.Apply(change); !errors.Is(err, Malformed) {
				t.Fatalf("%s: got the error %v", saved, err)
			}
		}
	}
}
