package variants

import "testing"

// inAccentShop plays a case with and without reloads, like inShop. Variants 1 to 3 are Branco, Limão
// and Café at 127V, and 4 to 6 are the same at 220V.
func inAccentShop(t *testing.T, play func(*shop)) {
	for _, reloads := range []bool{false, true} {
		s := &shop{must(New()), t, reloads}
		s.apply(edits(AddOption("Cor", []string{"Branco", "Limão", "Café"}, "Branco")))
		s.apply(edits(AddOption("Tensão", []string{"127V", "220V"}, "127V")))
		equal(t, s.SetStock(StockLevel{2, 4}, StockLevel{5, 1}), nil)
		s.endStep()
		play(s)
		s.Close()
	}
}

func (s *shop) readsColor(given, today string) {
	s.t.Helper()
	s.reads([]Choice{color(given)}, []Choice{color(today)})
}

func (s *shop) dropsColor(given string) {
	s.t.Helper()
	s.reads([]Choice{color(given)}, nil, color(given))
}

func (s *shop) refuses(code Code, steps ...Edit) {
	s.t.Helper()
	s.refusesChange(code, edits(steps...))
}

func (s *shop) refusesChange(code Code, change Change) {
	s.t.Helper()
	_, err := s.Preview(change)
	fails(s.t, err, code)
	_, err = s.Apply(change)
	fails(s.t, err, code)
}

func TestLinkWithoutItsAccents(t *testing.T) {
	inAccentShop(t, func(s *shop) {
		today := []Choice{{"Tensão", "220V"}, color("Limão")}
		s.reads([]Choice{{"tensao", "220v"}, {"COR", "LIMAO"}}, today)
		equal(t, must(s.Nearest(today...)).Variant.ID, 5)
		s.reads([]Choice{color("Cafe"), color("Branco")}, []Choice{color("Café")}, color("Branco"))

		s.reads([]Choice{{"Côr", "Cafè"}}, []Choice{color("Café")})
		s.readsColor("Brânco", "Branco")
		s.readsColor("Bra\u0302nco", "Branco")
		s.dropsColor("Brånco")
		s.dropsColor("Limo")
	})
}

func TestLinkToFormerNamesWithOtherAccents(t *testing.T) {
	inAccentShop(t, func(s *shop) {
		s.apply(edits(RenameOption("Tensão", "Voltagem"), MergeValues("Cor", "Café", "Branco")))
		s.reads([]Choice{{"Tensao", "127V"}, color("Cafe")}, []Choice{voltage("127V"), color("Branco")})
		s.apply(edits(AddValue("Cor", "Cafe")))
		s.readsColor("Café", "Branco")
		s.readsColor("Cafe", "Cafe")
		s.readsColor("Cafè", "Cafe")
	})

	inAccentShop(t, func(s *shop) {
		s.apply(edits(RenameValue("Cor", "Limão", "Verde")))
		s.apply(edits(AddValue("Cor", "Limao")))
		s.apply(edits(RenameValue("Cor", "Limao", "Lima")))
		s.readsColor("Limão", "Verde")
		s.readsColor("Limao", "Lima")
		s.dropsColor("Limâo")
		s.apply(edits(MergeValues("Cor", "Lima", "Verde")))
		s.readsColor("Limâo", "Verde")
	})
}

func TestNameThatDiffersOnlyInAccentsIsADuplicate(t *testing.T) {
	inAccentShop(t, func(s *shop) {
		s.refuses(DuplicateName, AddValue("Cor", "LIMAO"))
		s.refuses(DuplicateName, RenameValue("Cor", "Branco", "Cafè"))
		s.refuses(DuplicateName, AddOption("Tensao", []string{"Alta"}, "Alta"))
		s.refuses(DuplicateName, RenameOption("Cor", "Tensao"))
		s.refuses(DuplicateName, AddOption("Grade", []string{"Aço", "Aco"}, "Aço"))
		s.apply(edits(AddOption("Grade", []string{"Aço", "Cafe"}, "Aço")))
	})
}

func TestCorrectingAndFreeingAName(t *testing.T) {
	inAccentShop(t, func(s *shop) {
		s.apply(edits(RenameValue("Cor", "Café", "Cafe")))
		s.traces(3, Current, &Variant{3, []Choice{color("Cafe"), {"Tensão", "127V"}}, 0})
		s.traces(6, Current, &Variant{6, []Choice{color("Cafe"), {"Tensão", "220V"}}, 0})

		rename, add := RenameValue("Cor", "Limão", "Verde"), AddValue("Cor", "Limao")
		s.refuses(DuplicateName, add, rename)
		s.apply(edits(rename, add))
	})
}

func TestOtherCallsStillNeedAccents(t *testing.T) {
	inAccentShop(t, func(s *shop) {
		_, err := s.Available(color("Limao"))
		fails(t, err, UnknownValue)
		_, err = s.Nearest(color("Limao"))
		fails(t, err, UnknownValue)
		s.refuses(UnknownValue, RemoveValue("Cor", "Cafe"))
		s.refuses(UnknownOption, AddValue("Tensao", "380V"))
	})
}

func TestStoredTwinsLoadAndCanBeMerged(t *testing.T) {
	listing := Listing{
		Options:  []Option{{"Cor", []string{"Limão", "Limao"}}},
		Excluded: [][]Choice{},
		Variants: []Variant{*inColor(1, "Limão", 2), *inColor(2, "Limao", 4)},
		NextID:   3,
	}
	s := &shop{must(Load(listing)), t, true}
	defer func() { s.Close() }()
	equal(t, must(s.Listing()), listing)
	s.readsColor("Limao", "Limao")
	s.dropsColor("Limâo")

	s.apply(transferring("Limao", "Limão", 2, 1))
	s.readsColor("Limao", "Limão")
	s.readsColor("Limâo", "Limão")
	s.has(1, 6)
}
