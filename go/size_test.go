//go:build !race

// These listings are too large to go through under the race detector.

package variants

import "testing"

// addOptions adds options named 0, 1 and so on, with these numbers of values.
func addOptions(sizes ...int) (change Change) {
	for i, name := range numbered(len(sizes)) {
		change.Edits = append(change.Edits, AddOption(name, numbered(sizes[i]), "0"))
	}
	return change
}

func newProduct(t *testing.T) *Product {
	p := must(New())
	t.Cleanup(p.Close)
	return p
}

func TestSizeThatIsAcceptedCanBeEdited(t *testing.T) {
	p := newProduct(t)
	for _, edit := range addOptions(10, 10, 10, 10, 10, 10).Edits {
		if _, err := p.Apply(edits(edit)); err != nil {
			break
		}
	}
	_, err := p.Apply(edits(RenameOption("0", "Cor")))
	equal(t, err, nil)
}
