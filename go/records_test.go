package variants

import "testing"

// A shop has the fan in Branco (1), Preto (2), Grafite (3) and Azul (4).
type shop struct {
	*Product
	t *testing.T
}

func inShop(t *testing.T, play func(*shop)) {
	s := &shop{must(New()), t}
	defer func() { s.Close() }()
	s.apply(edits(AddOption("Cor", []string{"Branco", "Preto", "Grafite", "Azul"}, "Branco")))
	equal(t, s.SetStock(StockLevel{1, 5}, StockLevel{2, 4}, StockLevel{3, 3}), nil)
	play(s)
}

func (s *shop) apply(change Change) { must(s.Apply(change)) }

func (s *shop) traces(id ID, status Status, variant *Variant, had ...Choice) {
	s.t.Helper()
	equal(s.t, must(s.Trace(id)), Trace{status, variant, list(had)})
}

func inColor(id ID, name string, stock int64) *Variant {
	return &Variant{id, []Choice{color(name)}, stock}
}

func transferring(value, into string, from, to ID) Change {
	return Change{Edits: []Edit{MergeValues("Cor", value, into)}, Resolutions: []Resolution{{from, to, Transfer}}}
}

func theMerge() Change { return transferring("Grafite", "Preto", 3, 2) }

func TestMergedTwice(t *testing.T) {
	inShop(t, func(s *shop) {
		must(s.Preview(theMerge()))
		_, err := s.Apply(Change{Edits: theMerge().Edits})
		fails(t, err, UnresolvedCollision)
		s.traces(3, Current, inColor(3, "Grafite", 3))

		s.apply(theMerge())
		s.apply(edits(RenameValue("Cor", "Preto", "Ônix")))
		s.traces(3, Merged, inColor(2, "Ônix", 7), color("Grafite"))

		s.apply(transferring("Ônix", "Branco", 2, 1))
		s.traces(2, Merged, inColor(1, "Branco", 12), color("Ônix"))
		s.traces(3, Merged, inColor(1, "Branco", 12), color("Grafite"))

		for _, id := range []ID{0, 5} {
			_, err = s.Trace(id)
			fails(t, err, UnknownVariant)
		}
	})
}

func TestWithdrawnAndAddedAgain(t *testing.T) {
	inShop(t, func(s *shop) {
		s.apply(theMerge())
		s.apply(Change{Edits: []Edit{RemoveValue("Cor", "Preto")}, Agreements: []Agreement{{2, 7}}})
		s.apply(edits(AddValue("Cor", "Preto")))
		s.traces(5, Current, inColor(5, "Preto", 0))
		s.traces(2, Withdrawn, nil, color("Preto"))
		s.traces(3, Withdrawn, nil, color("Grafite"))
	})
}
