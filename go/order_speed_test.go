//go:build !race

// The race detector slows Go's side so much that it would hide the library's time.

package variants

import (
	"fmt"
	"math/rand/v2"
	"slices"
	"testing"
	"time"
)

type design struct {
	options  []Option
	excluded [][]Choice
}

func (d *design) add(size int) Option {
	d.options = append(d.options, Option{fmt.Sprint(len(d.options)), numbered(size)})
	return d.options[len(d.options)-1]
}

// addDecided adds an option whose value is decided by another's.
func (d *design) addDecided(by Option, size int, pick picker) Option {
	option := d.add(size)
	for m, model := range by.Values {
		own := pick(m, size)
		for i, value := range option.Values {
			if i != own {
				d.excluded = append(d.excluded, []Choice{{by.Name, model}, {option.Name, value}})
			}
		}
	}
	return option
}

// excludeAtRandom excludes this share of the pairs of values, but none of two values named 0.
func (d *design) excludeAtRandom(rng *rand.Rand, options []Option, share float64) {
	for i, a := range options {
		for _, b := range options[:i] {
			for pair := 1; pair < len(a.Values)*len(b.Values); pair++ {
				if rng.Float64() < share {
					x, y := a.Values[pair%len(a.Values)], b.Values[pair/len(a.Values)]
					d.excluded = append(d.excluded, []Choice{{a.Name, x}, {b.Name, y}})
				}
			}
		}
	}
}

// someDesign has a first option that decides at least six others, and may be the narrowest or the
// widest. It also has some of the things that could hide which option that is.
func someDesign(rng *rand.Rand) (d design) {
	// Model 0 has the value 0 of each option, so there's always a variant.
	pick := func(model, size int) int { return min(model, 1) * rng.IntN(size) }
	model := d.add([]int{3, 10, 30, 200}[rng.IntN(4)])
	for range 6 + rng.IntN(8) {
		d.addDecided(model, 2+rng.IntN(20), pick)
	}
	if rng.IntN(2) == 0 { // Some are decided through another, which has more exclusions.
		brand := d.addDecided(model, 40, pick)
		for range rng.IntN(16) {
			d.addDecided(brand, 20, pick)
		}
	}
	for range rng.IntN(6) { // Some are decided through a chain.
		d.addDecided(d.options[len(d.options)-1], 10, pick)
	}
	for range rng.IntN(3) { // Some aren't decided at all.
		d.add(2)
	}
	for range rng.IntN(3) { // A few models come in two values.
		at := rng.IntN(len(d.excluded))
		d.excluded = slices.Delete(d.excluded, at, at+1)
	}
	if rng.IntN(2) == 0 { // Some models are ruled out by their other values.
		d.excludeAtRandom(rng, d.options[1:5], 0.1)
	}
	if len(model.Values) < 100 && rng.IntN(2) == 0 { // A few options have exclusions of their own.
		d.excludeAtRandom(rng, []Option{d.add(6), d.add(6), d.add(6), d.add(6)}, 0.6)
	}
	if rng.IntN(2) == 0 { // Many more values are excluded outright.
		for i, option := range d.options {
			d.options[i].Values = numbered(len(option.Values) + 50)
			for _, value := range d.options[i].Values[len(option.Values):] {
				d.excluded = append(d.excluded, []Choice{{option.Name, value}})
			}
		}
	}
	return d
}

// build makes, stores and loads the listing, and checks that its variants appear in display order.
func (d design) build(t *testing.T) (variants int, took time.Duration) {
	var change Change
	for _, option := range d.options {
		change.Edits = append(change.Edits, AddOption(option.Name, option.Values, "0"))
	}
	change.Edits = append(change.Edits, Exclude(d.excluded...))

	p := newProduct(t)
	var report Report
	took = timeOf(func() {
		report = must(p.Apply(change))
		must(Load(must(p.Listing()))).Close()
	})

	positions := make([][]int, len(report.Appear))
	for i, variant := range report.Appear {
		for at, choice := range variant.Choices {
			positions[i] = append(positions[i], slices.Index(d.options[at].Values, choice.Value))
		}
	}
	equal(t, slices.IsSortedFunc(positions, slices.Compare), true)
	return len(report.Survive) + len(report.Appear), took
}

func shuffle[T any](rng *rand.Rand, items []T) {
	rng.Shuffle(len(items), func(i, j int) { items[i], items[j] = items[j], items[i] })
}

func TestSpeedIsAboutTheSameInAnyDisplayOrder(t *testing.T) {
	limitMemory(t, 128<<20)
	for seed := range uint64(24) {
		t.Run(fmt.Sprint(seed), func(t *testing.T) {
			rng := rand.New(rand.NewPCG(seed, 0))
			d := someDesign(rng)
			want, first := d.build(t)

			shuffle(rng, d.options)
			for _, option := range d.options {
				shuffle(rng, option.Values)
			}

			inTime(t, "building it in another order", 3, func() (took, limit time.Duration) {
				got, took := d.build(t)
				equal(t, got, want)
				return took, 3*first + 20*time.Millisecond
			})
		})
	}
}

func TestSizeOfAModelWithoutTiesShownLast(t *testing.T) {
	limitMemory(t, 128<<20)
	tied := tiedListing(2000, atRandom(1), slices.Repeat([]int{10}, 7)...)
	p := loadQuickly(t, editQuickly(t, tied, modelLast(7)))
	change := edits(AddValue("Modelo", "Novo"))
	inTime(t, "refusing", 2, func() (took, limit time.Duration) {
		return timeOf(func() { refuses(t, p, TooManyVariants, change) }), 5 * time.Second
	})
}
