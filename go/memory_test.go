package variants

import (
	"math"
	"math/rand/v2"
	"slices"
	"sort"
	"strings"
	"testing"
)

func TestListingNearTheLimitLoadsAgain(t *testing.T) {
	limitMemory(t, 4<<20)
	p := newProduct(t)
	must(p.Apply(edits(AddOption("Modelo", numbered(7000), "0"))))

	loaded, err := Load(must(p.Listing()))
	if err != nil {
		t.Fatal(err)
	}
	loaded.Close()
}

func TestLoadWithNoLimitOrTheLargest(t *testing.T) {
	for _, limit := range []uint64{0, math.MaxUint64} {
		limitMemory(t, limit)
		must(Load(fanListing())).Close()
	}
}

func TestRunawayListingIsStopped(t *testing.T) {
	limitMemory(t, 16<<20)
	listing := Listing{NextID: 1}
	for _, name := range numbered(30) {
		listing.Options = append(listing.Options, Option{name, numbered(10)})
	}
	_, err := Load(listing)
	fails(t, err, TooLarge)
}

// someChanges builds up to 300 combinations, from one wide option or many narrow ones, with short
// names or long. Then it excludes none, some or nearly all of them, a few in each change.
func someChanges(rng *rand.Rand) (changes []Change) {
	padding := strings.Repeat("<ã>", []int{0, 0, 1, 30}[rng.IntN(4)])
	widest := []int{2, 8, 300}[rng.IntN(3)]
	combinations := [][]Choice{{}}
	for _, option := range numbered(1 + rng.IntN(10)) {
		values := numbered(1 + rng.IntN(min(widest, 300/len(combinations))))
		var longer [][]Choice
		for i := range values {
			values[i] += padding
			for _, start := range combinations {
				longer = append(longer, append([]Choice{{option, values[i]}}, start...))
			}
		}
		combinations = longer
		changes = append(changes, edits(AddOption(option, values, values[0])))
	}

	excluded := combinations[:(len(combinations)-1)*rng.IntN(3)/2]
	for some := range slices.Chunk(excluded, 100) {
		changes = append(changes, edits(Exclude(some...)))
	}
	return changes
}

func storedAfter(changes []Change) (Listing, error) {
	p := must(New())
	defer p.Close()
	for _, change := range changes {
		if _, err := p.Apply(change); err != nil {
			return Listing{}, err
		}
	}
	return p.Listing()
}

func TestAnyLimitThatStoresAListingLoadsIt(t *testing.T) {
	const page = 4096
	for seed := range uint64(20) {
		changes := someChanges(rand.New(rand.NewPCG(seed, 0)))
		pages := 1 + sort.Search(4096, func(below int) bool {
			limitMemory(t, uint64(below+1)*page)
			_, err := storedAfter(changes)
			return err == nil
		})

		limitMemory(t, uint64(pages)*page)
		if loaded, err := Load(must(storedAfter(changes))); err != nil {
			t.Errorf("seed %d, with a limit of %d: %v", seed, pages*page, err)
		} else {
			loaded.Close()
		}
	}
}
