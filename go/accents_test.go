package variants

import "testing"

// fanWithAccents has Branco, Limão and Café at 127V (1 to 3), and the same at 220V (4 to 6).
func fanWithAccents(s *shop) {
	s.apply(edits(addColors("Branco", "Limão", "Café")))
	s.apply(edits(AddOption("Tensão", []string{"127V", "220V"}, "127V")))
	s.stocks(StockLevel{2, 4}, StockLevel{5, 1})
}

func TestLinkWithoutItsAccents(t *testing.T) {
	inShop(t, fanWithAccents, func(s *shop) {
		today := []Choice{{"Tensão", "220V"}, color("Limão")}
		s.reads([]Choice{{"tensao", "220v"}, {"COR", "LIMAO"}}, today)
		equal(t, must(s.Nearest(today...)).Variant.ID, 5)
		s.reads([]Choice{color("Cafe"), color("Branco")}, []Choice{color("Café")}, color("Branco"))

		s.reads([]Choice{{"Côr", "Cafè"}}, []Choice{color("Café")})
		s.readsColor("Brânco", "Branco")
		s.readsColor("Bra\u0302nco", "Branco")
		s.dropsColor("Brånco")
		s.dropsColor("Limo")
	})
}

func TestLinkToFormerNamesWithOtherAccents(t *testing.T) {
	inShop(t, fanWithAccents, func(s *shop) {
		s.apply(edits(RenameOption("Tensão", "Voltagem"), MergeValues("Cor", "Café", "Branco")))
		s.reads([]Choice{{"Tensao", "127V"}, color("Cafe")}, []Choice{voltage("127V"), color("Branco")})
		s.apply(edits(AddValue("Cor", "Cafe")))
		s.readsColor("Café", "Branco")
		s.readsColor("Cafe", "Cafe")
		s.readsColor("Cafè", "Cafe")
	})

	inShop(t, fanWithAccents, func(s *shop) {
		s.apply(edits(RenameValue("Cor", "Limão", "Verde")))
		s.apply(edits(AddValue("Cor", "Limao")))
		s.apply(edits(RenameValue("Cor", "Limao", "Lima")))
		s.readsColor("Limão", "Verde")
		s.readsColor("Limao", "Lima")
		s.dropsColor("Limâo")
		s.apply(edits(MergeValues("Cor", "Lima", "Verde")))
		s.readsColor("Limâo", "Verde")
	})
}

func TestNameThatDiffersOnlyInAccentsIsADuplicate(t *testing.T) {
	inShop(t, fanWithAccents, func(s *shop) {
		refuses(t, s.Product, DuplicateName, edits(AddValue("Cor", "LIMAO")))
		refuses(t, s.Product, DuplicateName, edits(RenameValue("Cor", "Branco", "Cafè")))
		refuses(t, s.Product, DuplicateName, edits(AddOption("Tensao", []string{"Alta"}, "Alta")))
		refuses(t, s.Product, DuplicateName, edits(RenameOption("Cor", "Tensao")))
		refuses(t, s.Product, DuplicateName, edits(AddOption("Grade", []string{"Aço", "Aco"}, "Aço")))
		s.apply(edits(AddOption("Grade", []string{"Aço", "Cafe"}, "Aço")))
	})
}

func TestCorrectingAndFreeingAName(t *testing.T) {
	inShop(t, fanWithAccents, func(s *shop) {
		s.apply(edits(RenameValue("Cor", "Café", "Cafe")))
		s.traces(3, Current, &Variant{3, []Choice{color("Cafe"), {"Tensão", "127V"}}, 0})
		s.traces(6, Current, &Variant{6, []Choice{color("Cafe"), {"Tensão", "220V"}}, 0})

		rename, add := RenameValue("Cor", "Limão", "Verde"), AddValue("Cor", "Limao")
		refuses(t, s.Product, DuplicateName, edits(add, rename))
		s.apply(edits(rename, add))
	})
}

func TestOtherCallsStillNeedAccents(t *testing.T) {
	inShop(t, fanWithAccents, func(s *shop) {
		_, err := s.Available(color("Limao"))
		fails(t, err, UnknownValue)
		_, err = s.Nearest(color("Limao"))
		fails(t, err, UnknownValue)
		refuses(t, s.Product, UnknownValue, edits(RemoveValue("Cor", "Cafe")))
		refuses(t, s.Product, UnknownOption, edits(AddValue("Tensao", "380V")))
	})
}

func TestStoredTwinsLoadAndCanBeMerged(t *testing.T) {
	listing := Listing{
		Options:  []Option{{"Cor", []string{"Limão", "Limao"}}},
		Excluded: [][]Choice{},
		Variants: []Variant{*inColor(1, "Limão", 2), *inColor(2, "Limao", 4)},
		NextID:   3,
	}
	s := &shop{must(Load(listing)), t, true}
	defer func() { s.Close() }()
	equal(t, must(s.Listing()), listing)
	s.readsColor("Limao", "Limao")
	s.dropsColor("Limâo")

	s.apply(transferring("Limao", "Limão", 2, 1))
	s.readsColor("Limao", "Limão")
	s.readsColor("Limâo", "Limão")
	s.has(1, 6)
}
