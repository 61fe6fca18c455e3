//go:build !race

// The race detector slows Go's side so much that it would hide the library's time.

package variants

import (
	"fmt"
	"testing"
	"time"
)

// respelled returns one of 279,936 names that differ only in accents.
func respelled(n int) (name string) {
	for range 7 {
		name += []string{"a", "á", "à", "â", "ã", "ä"}[n%6]
		n /= 6
	}
	return name
}

func TestSpeedOfManyAccentedNames(t *testing.T) {
	p := wideProduct(t)
	var added, corrected Change
	for i := range 5000 {
		name := fmt.Sprint("Limão ", i)
		added.Edits = append(added.Edits, AddValue("A", name), Exclude([]Choice{{"A", name}}))
	}
	expectQuick(t, p, added)

	must(p.Apply(edits(RenameOption("A", respelled(0)), RenameValue("B", "0", respelled(0)))))
	for i := range 15_000 {
		from, to := respelled(i), respelled(i+1)
		corrected.Edits = append(corrected.Edits, RenameOption(from, to), RenameValue("B", from, to))
	}
	expectQuick(t, p, corrected)
}

func TestSpeedOfLinksWithManyFormerNames(t *testing.T) {
	few, many := newProduct(t), newProduct(t)
	change := edits(AddOption("Opção 0", []string{"Limão 0"}, "Limão 0"))
	for i := range 20_000 {
		option, value := fmt.Sprint("Opção ", i+1), fmt.Sprint("Limão ", i+1)
		change.Edits = append(change.Edits,
			RenameOption(fmt.Sprint("Opção ", i), option), RenameValue(option, fmt.Sprint("Limão ", i), value))
	}
	must(few.Apply(edits(change.Edits[:3]...)))
	must(many.Apply(change))

	link := []Choice{{"Tensão", "220V"}, {"Opcao 0", "Café"}, {"Opcao 0", "Limao 0"}}
	readLinks := func(p *Product) {
		for range 2000 {
			equal(t, must(p.ReadLink(link...)).Dropped, link[:2])
		}
	}
	inTime(t, "reading links with many former names", 5, func() (took, limit time.Duration) {
		return timeOf(func() { readLinks(many) }), 3 * timeOf(func() { readLinks(few) })
	})
}

func TestSizeOfAStoredListingOfTwins(t *testing.T) {
	listing := Listing{Options: []Option{{Name: "Cor"}}, NextID: 100_001}
	for i := range 100_000 {
		listing.Options[0].Values = append(listing.Options[0].Values, respelled(i))
		listing.Variants = append(listing.Variants, Variant{ID(i + 1), []Choice{color(respelled(i))}, 0})
	}

	var p *Product
	within(t, "loading", 10*time.Second, func() { p = must(Load(listing)) })
	defer p.Close()
	within(t, "reading a link", 10*time.Second, func() {
		link := []Choice{color(respelled(100_000)), color(respelled(99_999))}
		equal(t, must(p.ReadLink(link...)), Link{link[1:], link[:1]})
	})
}
