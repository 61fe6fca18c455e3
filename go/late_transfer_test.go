package variants

import "testing"

// fanMergedWhileSoldOut has had Grafite (3) merged into Preto (2), which was sold out, so 3 has
// survived as Preto with no resolution.
func fanMergedWhileSoldOut(s *shop) {
	s.apply(edits(addColors("Branco", "Preto", "Grafite")))
	s.stocks(StockLevel{1, 5}, StockLevel{3, 3})
	s.apply(edits(MergeValues("Cor", "Grafite", "Preto")))
}

func TestLateTransferLetsARestockArrive(t *testing.T) {
	inShop(t, fanMergedWhileSoldOut, func(s *shop) {
		late := resolving(Resolution{2, 3, Transfer})
		unchanged := must(s.Preview(Change{}))
		equal(t, unchanged.Survive, []Variant{*inColor(1, "Branco", 5), *inColor(3, "Preto", 3)})

		equal(t, must(s.Preview(late)), unchanged)
		s.imports([]StockLevel{{2, 50}, {3, 3}}, Skipped{2, 50, SkipNotTransferred})

		equal(t, must(s.Apply(late)), unchanged)
		s.endStep()
		s.imports([]StockLevel{{2, 50}, {3, 0}})
		s.has(3, 50)

		s.apply(late)
		s.has(3, 50)
	})
}

func TestOtherResolutionsOfARetiredIdentifierAreRefused(t *testing.T) {
	inShop(t, fanMergedWhileSoldOut, func(s *shop) {
		late := Resolution{2, 3, Transfer}
		refuses(t, s.Product, UnknownVariant, resolving(Resolution{2, 1, Transfer}))
		refuses(t, s.Product, UnknownVariant, resolving(Resolution{2, 3, WriteOff}))
		refuses(t, s.Product, RepeatedVariant, resolving(late, late))
		refuses(t, s.Product, UnknownValue, Change{Edits: []Edit{RemoveValue("Cor", "Verde")}, Resolutions: []Resolution{late}})
		s.imports([]StockLevel{{2, 50}, {3, 3}}, Skipped{2, 50, SkipNotTransferred})

		s.apply(Change{Edits: []Edit{RemoveValue("Cor", "Preto")}, Agreements: []Agreement{{3, 3}}})
		refuses(t, s.Product, UnknownVariant, resolving(late))
	})
}

func TestLateTransferWithAnotherCollapse(t *testing.T) {
	merge := []Edit{MergeValues("Cor", "Preto", "Branco")}
	feed := []StockLevel{{1, 1}, {2, 2}, {3, 4}}
	inShop(t, fanMergedWhileSoldOut, func(s *shop) {
		// It names 3, but says nothing of the new collision.
		_, err := s.Apply(Change{Edits: merge, Resolutions: []Resolution{{2, 3, Transfer}}})
		fails(t, err, UnresolvedCollision)

		s.apply(Change{Edits: merge, Resolutions: []Resolution{{2, 3, Transfer}, {3, 1, Transfer}}})
		s.has(1, 8)
		s.imports(feed)
		s.has(1, 7)
	})

	inShop(t, fanMergedWhileSoldOut, func(s *shop) {
		s.apply(Change{merge, []Resolution{{2, 3, Transfer}, {3, 1, WriteOff}}, []Agreement{{3, 3}}})
		s.imports(feed, Skipped{2, 2, SkipNotTransferred}, Skipped{3, 4, SkipNotTransferred})
		s.has(1, 1)

		s.apply(resolving(Resolution{3, 1, Transfer}))
		s.imports(feed, Skipped{2, 2, SkipNotTransferred})
		s.has(1, 5)
	})
}

func TestLateTransferIntoAVariantThatTheChangeRemoves(t *testing.T) {
	inShop(t, fanMergedWhileSoldOut, func(s *shop) {
		s.apply(Change{[]Edit{RemoveValue("Cor", "Preto")}, []Resolution{{2, 3, Transfer}}, []Agreement{{3, 3}}})
		s.imports([]StockLevel{{1, 1}, {2, 2}}, Skipped{2, 2, SkipWithdrawn})
	})
}
