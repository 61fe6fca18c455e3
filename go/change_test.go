package variants

import (
	"slices"
	"testing"
)

func TestEveryKindOfEdit(t *testing.T) {
	p := fan(t)
	must(p.Apply(edits(
		addVoltage(Exception{2, "220V"}),
		AddOption("Pás", []string{"3"}, "3"),
		RemoveOption("pás"),
		AddValue("Cor", "Verde"),
		RemoveValue("Cor", "Verde"),
		MergeValues("Cor", "Azul", "Branco"),
		Exclude([]Choice{color("Branco"), voltage("220V")}, []Choice{color("Preto"), voltage("127V")}),
		Allow([]Choice{voltage("127V"), color("Preto")}),
		RenameValue("Cor", "Preto", `Ônix "fosco" <&>`),
		RenameOption("Cor", "Acabamento"),
		ReorderOptions("Voltagem", "Acabamento"),
		ReorderValues("Voltagem", "220V", "127V"),
	)))

	white, black := Choice{"Acabamento", "Branco"}, Choice{"Acabamento", `Ônix "fosco" <&>`}
	equal(t, must(p.Listing()), Listing{
		Options: []Option{
			{"Voltagem", []string{"220V", "127V"}},
			{"Acabamento", []string{white.Value, black.Value}},
		},
		Excluded: [][]Choice{{voltage("220V"), white}},
		Variants: []Variant{
			{1, []Choice{voltage("127V"), white}, 5},
			{2, []Choice{voltage("220V"), black}, 3},
			{4, []Choice{voltage("127V"), black}, 0},
		},
		NextID: 5,
		Records: Records{
			Retired:       []Retiree{{3, []int{0}, 1, false}},
			Choices:       []Choice{color("Azul")},
			FormerOptions: []Former[string]{{"Cor", "Acabamento"}},
			FormerValues:  []Former[Choice]{{"Azul", white}, {"Preto", black}},
		},
	})
}

func TestCollisionWaitsForTheSeller(t *testing.T) {
	for handling, writtenOff := range map[StockHandling]int64{Transfer: 0, WriteOff: 3} {
		p, before := fan(t), fanListing().Variants
		change := edits(MergeValues("Cor", "Preto", "Branco"))
		equal(t, must(p.Preview(change)).Collide, []Collision{{[]Choice{color("Branco")}, before[:2], 0}})
		_, err := p.Apply(change)
		fails(t, err, UnresolvedCollision)
		equal(t, must(p.Listing()).Variants, before)

		change.Resolutions = []Resolution{{2, 1, handling}}
		if handling == WriteOff {
			change.Agreements = []Agreement{{2, 3}}
		}
		preview := must(p.Preview(change))
		equal(t, must(p.Apply(change)), preview)
		equal(t, preview.Collide[0].Kept, 1)
		equal(t, preview.Retire, []Retirement{{before[1], 1, writtenOff, false}})
		equal(t, must(p.Listing()).Variants[0].Stock, 8-writtenOff)
	}
}

func TestWriteOffWaitsForTheSeller(t *testing.T) {
	p := fan(t)
	change := edits(RemoveValue("Cor", "Preto"))
	equal(t, must(p.Preview(change)).Retire, []Retirement{{fanListing().Variants[1], 0, 3, true}})

	change.Agreements = []Agreement{{2, 3}}
	equal(t, p.SetStock(StockLevel{2, 300}), nil)
	_, err := p.Apply(change)
	equal[error](t, err, &Error{
		UnagreedWriteOff, "variant 2 has a stock of 300, which is more than the seller agreed to write off",
	})

	equal(t, p.SetStock(StockLevel{2, 2}), nil)
	equal(t, must(p.Apply(change)).Retire, []Retirement{{Variant{2, []Choice{color("Preto")}, 2}, 0, 2, false}})
}

// Either the stock comes first and stops the removal, or the removal does and the stock is refused.
func TestStockAndARemovalAtOnce(t *testing.T) {
	for range 200 {
		p, stocked := fan(t), make(chan error)
		go func() { stocked <- p.SetStock(StockLevel{2, 300}) }()
		_, err := p.Apply(Change{Edits: []Edit{RemoveValue("Cor", "Preto")}, Agreements: []Agreement{{2, 3}}})
		if err == nil {
			fails(t, <-stocked, UnknownVariant)
		} else {
			fails(t, err, UnagreedWriteOff)
			equal(t, <-stocked, nil)
		}
	}
}

func TestRefusedChangeLeavesNothingBehind(t *testing.T) {
	merge := []Edit{MergeValues("Cor", "Preto", "Branco")}
	for code, change := range map[Code]Change{
		BadName:          edits(AddValue("Cor", " ")),
		DuplicateName:    edits(RenameValue("Cor", "Preto", "BRANCO")),
		UnknownOption:    edits(RenameOption("Cor", "Tom"), AddValue("Cor", "Verde")),
		UnknownValue:     edits(RemoveValue("Cor", "Verde")),
		RepeatedOption:   edits(Exclude([]Choice{color("Azul"), color("Preto")})),
		LastValue:        edits(AddOption("Pás", nil, "3")),
		BadOrder:         edits(ReorderOptions()),
		MergeIntoItself:  edits(MergeValues("Cor", "Azul", "azul")),
		NotExcluded:      edits(Allow([]Choice{color("Azul")})),
		NothingLeft:      edits(Exclude([]Choice{})),
		RepeatedVariant:  edits(addVoltage(Exception{1, "127V"}, Exception{1, "220V"})),
		BadResolution:    {merge, []Resolution{{2, 3, Transfer}}, nil},
		UnagreedWriteOff: {merge, []Resolution{{2, 1, WriteOff}}, []Agreement{{2, 2}}},
		BadAgreement:     {merge, []Resolution{{2, 1, Transfer}}, []Agreement{{2, 3}}},
		Malformed:        {merge, []Resolution{{Variant: 2, Into: 1}}, nil},
	} {
		p := fan(t)
		_, err := p.Apply(change)
		fails(t, err, code)
		equal(t, must(p.Listing()), must(fan(t).Listing()))
	}
}

func TestRunawayEditIsStopped(t *testing.T) {
	limitMemory(t, 16<<20)
	change := addOptions(slices.Repeat([]int{10}, 30)...)
	p := fan(t)
	_, err := p.Apply(change)
	fails(t, err, TooManyVariants)
	_, err = p.Apply(edits(change.Edits[:4]...)) // 30,000 variants
	fails(t, err, TooLarge)
	equal(t, len(must(p.Apply(edits(addVoltage()))).Appear), 3)
}
