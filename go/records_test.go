package variants

import (
	"encoding/json"
	"math"
	"testing"
)

// fanWithGrafite has Branco (1), Preto (2), Grafite (3) and Azul (4).
func fanWithGrafite(s *shop) {
	s.apply(edits(addColors("Branco", "Preto", "Grafite", "Azul")))
	s.stocks(StockLevel{1, 5}, StockLevel{2, 4}, StockLevel{3, 3})
}

func theMerge() Change { return transferring("Grafite", "Preto", 3, 2) }

func TestMergedTwice(t *testing.T) {
	inShop(t, fanWithGrafite, func(s *shop) {
		must(s.Preview(theMerge()))
		_, err := s.Apply(Change{Edits: theMerge().Edits})
		fails(t, err, UnresolvedCollision)
		s.traces(3, Current, inColor(3, "Grafite", 3))

		s.apply(theMerge())
		s.apply(edits(RenameValue("Cor", "Preto", "Ônix")))
		s.traces(3, Merged, inColor(2, "Ônix", 7), color("Grafite"))

		s.apply(transferring("Ônix", "Branco", 2, 1))
		s.traces(2, Merged, inColor(1, "Branco", 12), color("Ônix"))
		s.traces(3, Merged, inColor(1, "Branco", 12), color("Grafite"))

		s.imports([]StockLevel{{1, 1}, {2, 2}, {3, 4}})
		s.has(1, 7)

		for _, id := range []ID{0, 5} {
			_, err = s.Trace(id)
			fails(t, err, UnknownVariant)
		}

		looped := must(s.Listing())
		retired := looped.Records.Retired
		retired[0].Survivor, retired[1].Survivor = retired[1].ID, retired[0].ID
		_, err = Load(looped)
		fails(t, err, BadListing)
	})
}

func TestWithdrawnAndAddedAgain(t *testing.T) {
	inShop(t, fanWithGrafite, func(s *shop) {
		s.apply(theMerge())
		s.apply(Change{Edits: []Edit{RemoveValue("Cor", "Preto")}, Agreements: []Agreement{{2, 7}}})
		s.apply(edits(AddValue("Cor", "Preto")))
		s.traces(5, Current, inColor(5, "Preto", 0))
		s.traces(2, Withdrawn, nil, color("Preto"))
		s.traces(3, Withdrawn, nil, color("Grafite"))

		s.imports([]StockLevel{{3, 1}, {2, 6}, {5, 2}}, Skipped{2, 6, SkipWithdrawn}, Skipped{3, 1, SkipWithdrawn})
		s.has(5, 2)

		s.reads([]Choice{color("Preto")}, []Choice{color("Preto")})
		s.reads([]Choice{color("Grafite")}, nil, color("Grafite"))
	})
}

func TestFeedsAfterTheMerge(t *testing.T) {
	inShop(t, fanWithGrafite, func(s *shop) {
		s.apply(theMerge())
		s.imports(nil)
		s.imports([]StockLevel{{3, 2}}, Skipped{3, 2, SkipSurvivorMissing})
		s.has(2, 7)
		for range 2 {
			s.imports([]StockLevel{{3, 9}, {2, 6}, {99, 1}, {3, 2}}, Skipped{99, 1, SkipUnknown})
			s.has(2, 8)
			s.has(1, 5)
		}

		_, err := s.ImportFeed(StockLevel{1, 8}, StockLevel{99, -1})
		fails(t, err, NegativeStock)
		_, err = s.ImportFeed(StockLevel{1, 8}, StockLevel{2, math.MaxInt64}, StockLevel{3, 1})
		fails(t, err, TooMuchStock)
		fails(t, s.SetStock(StockLevel{3, 1}), UnknownVariant)
		s.has(1, 5)
	})
}

func TestMergedWithoutATransfer(t *testing.T) {
	feed := []StockLevel{{2, 6}, {3, 3}, {4, 10}}
	change := Change{
		Edits:       []Edit{MergeValues("Cor", "Grafite", "Preto"), MergeValues("Cor", "Azul", "Preto")},
		Resolutions: []Resolution{{3, 2, WriteOff}},
		Agreements:  []Agreement{{3, 3}},
	}
	inShop(t, fanWithGrafite, func(s *shop) {
		s.apply(change)
		s.traces(3, Merged, inColor(2, "Preto", 4), color("Grafite"))
		s.traces(4, Merged, inColor(2, "Preto", 4), color("Azul"))
		s.imports(feed, Skipped{3, 3, SkipNotTransferred}, Skipped{4, 10, SkipNotTransferred})
		s.has(2, 6)
	})

	change.Resolutions = append(change.Resolutions, Resolution{4, 2, Transfer})
	inShop(t, fanWithGrafite, func(s *shop) {
		s.apply(change)
		s.imports(feed, Skipped{3, 3, SkipNotTransferred})
		s.has(2, 16)
	})
}

// Whichever comes first, the feed's units all end up with the survivor.
func TestFeedAndAMergeAtOnce(t *testing.T) {
	for range 100 {
		inShop(t, fanWithGrafite, func(s *shop) {
			skipped := make(chan []Skipped)
			go func() { skipped <- must(s.ImportFeed(StockLevel{2, 10}, StockLevel{3, 20})) }()
			must(s.Apply(theMerge()))
			equal(t, must(s.Trace(3)).Variant.ID, 2)
			equal(t, <-skipped, []Skipped{})
			s.has(2, 30)
		})
	}
}

func TestListingFromBeforeRecords(t *testing.T) {
	const stored = `{"options":[{"name":"Cor","values":["Branco","Preto","Azul"]}],"variants":[` +
		`{"id":1,"choices":[{"option":"Cor","value":"Branco"}],"stock":5},` +
		`{"id":2,"choices":[{"option":"Cor","value":"Preto"}],"stock":7},` +
		`{"id":4,"choices":[{"option":"Cor","value":"Azul"}],"stock":0}],"next_id":5}`
	s := &shop{loadJSON([]byte(stored)), t, false}
	defer s.Close()
	s.traces(3, Unrecorded, nil)
	s.imports([]StockLevel{{3, 1}}, Skipped{3, 1, SkipUnrecorded})
	equal(t, string(must(json.Marshal(must(s.Listing())))), stored)
}

func TestLinkAfterRenamesAndAMerge(t *testing.T) {
	inShop(t, fanWithGrafite, func(s *shop) {
		s.apply(edits(addVoltage()))
		s.apply(edits(RenameValue("Voltagem", "127V", "110V")))
		s.apply(edits(RenameOption("Voltagem", "Tensão")))
		s.apply(edits(MergeValues("Cor", "Azul", "Branco")))

		link := []Choice{{"voltagem", "127v"}, color("Azul"), {"Tamanho", "G"}, color("Preto")}
		today := []Choice{{"Tensão", "110V"}, color("Branco")}
		s.reads(link, today, link[2], link[3])
		equal(t, must(s.Nearest(today...)).Variant.ID, 1)

		_, err := s.Available(link[0])
		fails(t, err, UnknownOption)
		_, err = s.Nearest(link[1])
		fails(t, err, UnknownValue)

		s.apply(edits(RemoveOption("Tensão")))
		s.reads(link, today[1:], link[0], link[2], link[3])
	})
}

func TestLinkToANameThatIsUsedAgain(t *testing.T) {
	inShop(t, fanWithGrafite, func(s *shop) {
		link := []Choice{color("Preto")}
		s.apply(edits(RenameValue("Cor", "Preto", "Ônix")))
		s.reads(link, []Choice{color("Ônix")})
		s.apply(edits(AddValue("Cor", "Preto")))
		s.reads(link, link)
		s.apply(edits(RenameValue("Cor", "Preto", "Fosco")))
		s.reads(link, []Choice{color("Fosco")})
		s.apply(edits(RemoveValue("Cor", "Fosco")))
		s.reads(link, nil, link...)
	})
}

func TestLinkDropsAnyNameAsItWasGiven(t *testing.T) {
	odd := []Choice{{"Tens\xe3o", "127V"}, color("M\xe9dio"), {"", ""}, color(" \x00<&> ")}
	equal(t, must(fan(t).ReadLink(append(odd, Choice{" COR", "azul "})...)), Link{[]Choice{color("Azul")}, odd})
	equal(t, must(fan(t).ReadLink()), Link{[]Choice{}, []Choice{}})
}
