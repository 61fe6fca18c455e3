// Cases in which several rules meet.

package variants

import "testing"

// fanInColors has Branco (1), Preto (2) and Azul (3).
func fanInColors(s *shop) {
	s.apply(edits(addColors("Branco", "Preto", "Azul")))
	s.stocks(StockLevel{1, 5}, StockLevel{2, 4}, StockLevel{3, 3})
}

// fanWithVoltages has those three at 127V, and the same colors at 220V (4 to 6), with no stock.
func fanWithVoltages(s *shop) {
	fanInColors(s)
	s.apply(edits(addVoltage()))
}

func idsOf(variants []Variant) (ids []ID) {
	for _, variant := range variants {
		ids = append(ids, variant.ID)
	}
	return ids
}

func TestLateTransfersAfterRemovingAnOption(t *testing.T) {
	inShop(t, fanWithVoltages, func(s *shop) {
		s.apply(edits(RemoveOption("Voltagem")))
		feed := []StockLevel{{1, 5}, {4, 2}, {2, 4}, {5, 1}}
		s.imports(feed, Skipped{4, 2, SkipNotTransferred}, Skipped{5, 1, SkipNotTransferred})

		s.apply(resolving(Resolution{4, 1, Transfer}, Resolution{5, 2, Transfer}))
		s.imports(append(feed, StockLevel{6, 9}), Skipped{6, 9, SkipNotTransferred})
		s.has(1, 7)
		s.has(2, 5)
		s.has(3, 3)
	})
}

func TestLateTransferTakesNoAgreementAndNeedsARecord(t *testing.T) {
	inShop(t, fanWithVoltages, func(s *shop) {
		s.apply(edits(RemoveOption("Voltagem")))
		late := Resolution{4, 1, Transfer}
		refuses(t, s.Product, UnknownVariant, Change{Resolutions: []Resolution{late}, Agreements: []Agreement{{4, 0}}})

		listing := must(s.Listing())
		listing.Records = Records{}
		bare := must(Load(listing))
		defer bare.Close()
		equal(t, must(bare.Trace(4)).Status, Unrecorded)
		refuses(t, bare, UnknownVariant, resolving(late))
	})
}

func TestRenameKeepsAnExclusionThatAMergeLifts(t *testing.T) {
	inShop(t, fanWithVoltages, func(s *shop) {
		s.apply(edits(Exclude([]Choice{color("Azul"), voltage("220V")})))
		renamed := must(s.Preview(edits(RenameValue("Cor", "Azul", "Marinho"))))
		equal(t, idsOf(renamed.Survive), []ID{1, 2, 3, 4, 5})
		equal(t, renamed.Appear, []Variant{})

		merged := must(s.Apply(edits(AddValue("Cor", "Marinho"), MergeValues("Cor", "Azul", "Marinho"))))
		s.endStep()
		equal(t, idsOf(merged.Survive), []ID{1, 2, 3, 4, 5})
		equal(t, merged.Appear, []Variant{{7, []Choice{color("Marinho"), voltage("220V")}, 0}})
		equal(t, must(s.Listing()).Excluded, [][]Choice{})
		s.traces(6, Withdrawn, nil, color("Azul"), voltage("220V"))
	})
}

func TestFeedInBatchesLosesTransferredUnits(t *testing.T) {
	inShop(t, fanInColors, func(s *shop) {
		s.apply(transferring("Azul", "Preto", 3, 2))
		s.has(2, 7)
		s.imports([]StockLevel{{2, 4}})
		s.has(2, 4)
		s.imports([]StockLevel{{3, 3}}, Skipped{3, 3, SkipSurvivorMissing})
		s.has(2, 4)
		s.imports([]StockLevel{{2, 4}, {3, 3}})
		s.has(2, 7)
	})
}

func TestMergeAndRemovalInOneChange(t *testing.T) {
	inShop(t, fanInColors, func(s *shop) {
		steps := []Edit{MergeValues("Cor", "Azul", "Preto"), RemoveValue("Cor", "Preto")}
		preview := must(s.Preview(edits(steps...)))
		equal(t, preview.Collide, []Collision{})
		equal(t, preview.Retire, []Retirement{{*inColor(2, "Preto", 4), 0, 4, true}, {*inColor(3, "Azul", 3), 0, 3, true}})
		refuses(t, s.Product, BadResolution, Change{Edits: steps, Resolutions: []Resolution{{3, 2, Transfer}}})

		s.apply(Change{Edits: steps, Agreements: []Agreement{{2, 4}, {3, 3}}})
		s.traces(2, Withdrawn, nil, color("Preto"))
		s.traces(3, Withdrawn, nil, color("Azul"))
		s.dropsColor("Azul")
	})
}

func TestBadAgreementIsReportedBeforeACollision(t *testing.T) {
	inShop(t, fanInColors, func(s *shop) {
		merge := []Edit{MergeValues("Cor", "Azul", "Preto")}
		refuses(t, s.Product, BadAgreement, Change{Edits: merge, Agreements: []Agreement{{1, 5}}})
		_, err := s.Apply(edits(merge...))
		fails(t, err, UnresolvedCollision)
	})
}

func TestTieForNearestGoesByDisplayOrderAndThenAge(t *testing.T) {
	inShop(t, fanInColors, func(s *shop) {
		s.stocks(StockLevel{2, 0})
		nearestWith := func(order ...string) ID {
			s.apply(edits(ReorderValues("Cor", order...)))
			return must(s.Nearest(color("Preto"))).Variant.ID
		}
		equal(t, nearestWith("Branco", "Preto", "Azul"), 1)
		equal(t, nearestWith("Azul", "Preto", "Branco"), 1)
		equal(t, nearestWith("Branco", "Azul", "Preto"), 3)
	})
}

func TestInnerSpacesCount(t *testing.T) {
	inShop(t, fanWithVoltages, func(s *shop) {
		link := []Choice{voltage("220 V"), color("Preto")}
		s.reads(link, []Choice{color("Preto")}, voltage("220 V"))

		equal(t, idsOf(must(s.Apply(edits(AddValue("Voltagem", "220 V")))).Appear), []ID{7, 8, 9})
		s.endStep()
		s.apply(edits(MergeValues("Voltagem", "220 V", "220V")))
		equal(t, idsOf(must(s.Listing()).Variants), []ID{1, 2, 3, 4, 5, 6})
		s.reads(link, []Choice{voltage("220V"), color("Preto")})
	})
}
