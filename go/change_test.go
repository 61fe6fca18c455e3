package variants

import (
	"fmt"
	"testing"
)

func edits(steps ...Edit) Change { return Change{Edits: steps} }

func voltage(name string) Choice { return Choice{"Voltagem", name} }

func addVoltage(exceptions ...Exception) Edit {
	return AddOption("Voltagem", []string{"127V", "220V"}, "127V", exceptions...)
}

func numbered(count int) []string {
	names := make([]string, count)
	for i := range names {
		names[i] = fmt.Sprint(i)
	}
	return names
}

func TestEveryKindOfEdit(t *testing.T) {
	p := fan(t)
	must(p.Apply(edits(
		addVoltage(Exception{2, "220V"}),
		AddOption("Pás", []string{"3"}, "3"),
		RemoveOption("pás"),
		AddValue("Cor", "Verde"),
		RemoveValue("Cor", "Verde"),
		MergeValues("Cor", "Azul", "Branco"),
		Exclude([]Choice{color("Branco"), voltage("220V")}, []Choice{color("Preto"), voltage("127V")}),
		Allow([]Choice{voltage("127V"), color("Preto")}),
		RenameValue("Cor", "Preto", `Ônix "fosco" <&>`),
		RenameOption("Cor", "Acabamento"),
		ReorderOptions("Voltagem", "Acabamento"),
		ReorderValues("Voltagem", "220V", "127V"),
	)))

	white, black := Choice{"Acabamento", "Branco"}, Choice{"Acabamento", `Ônix "fosco" <&>`}
	equal(t, must(p.Listing()), Listing{
		Options: []Option{
			{"Voltagem", []string{"220V", "127V"}},
			{"Acabamento", []string{white.Value, black.Value}},
		},
		Excluded: [][]Choice{{voltage("220V"), white}},
		Variants: []Variant{
			{1, []Choice{voltage("127V"), white}, 5},
			{2, []Choice{voltage("220V"), black}, 3},
			{4, []Choice{voltage("127V"), black}, 0},
		},
		NextID: 5,
	})
}

func TestCollisionWaitsForTheSeller(t *testing.T) {
	for handling, writtenOff := range map[StockHandling]int64{Transfer: 0, WriteOff: 3} {
		p, before := fan(t), fanListing().Variants
		change := edits(MergeValues("Cor", "Preto", "Branco"))
		equal(t, must(p.Preview(change)).Collide, []Collision{{[]Choice{color("Branco")}, before[:2], 0}})
		_, err := p.Apply(change)
		fails(t, err, UnresolvedCollision)
		equal(t, must(p.Listing()).Variants, before)

		change.Resolutions = []Resolution{{2, 1, handling}}
		preview := must(p.Preview(change))
		equal(t, must(p.Apply(change)), preview)
		equal(t, preview.Collide[0].Kept, 1)
		equal(t, preview.Retire, []Retirement{{before[1], 1, writtenOff}})
		equal(t, must(p.Listing()).Variants[0].Stock, 8-writtenOff)
	}
}

func TestRefusedChangeLeavesNothingBehind(t *testing.T) {
	merge := []Edit{MergeValues("Cor", "Preto", "Branco")}
	for code, change := range map[Code]Change{
		BadName:         edits(AddValue("Cor", " ")),
		DuplicateName:   edits(RenameValue("Cor", "Preto", "BRANCO")),
		UnknownOption:   edits(RenameOption("Cor", "Tom"), AddValue("Cor", "Verde")),
		UnknownValue:    edits(RemoveValue("Cor", "Verde")),
		RepeatedOption:  edits(Exclude([]Choice{color("Azul"), color("Preto")})),
		LastValue:       edits(AddOption("Pás", nil, "3")),
		BadOrder:        edits(ReorderOptions()),
		MergeIntoItself: edits(MergeValues("Cor", "Azul", "azul")),
		NotExcluded:     edits(Allow([]Choice{color("Azul")})),
		NothingLeft:     edits(Exclude([]Choice{})),
		RepeatedVariant: edits(addVoltage(Exception{1, "127V"}, Exception{1, "220V"})),
		BadResolution:   {merge, []Resolution{{2, 3, Transfer}}},
		Malformed:       {merge, []Resolution{{Variant: 2, Into: 1}}},
	} {
		p := fan(t)
		_, err := p.Apply(change)
		fails(t, err, code)
		equal(t, must(p.Listing()), must(fan(t).Listing()))
	}
}

func TestRunawayEditIsStopped(t *testing.T) {
	SetMemoryLimit(16 << 20)
	defer SetMemoryLimit(DefaultMemoryLimit)

	var change Change
	for _, name := range numbered(30) {
		change.Edits = append(change.Edits, AddOption(name, numbered(10), "0"))
	}
	p := fan(t)
	_, err := p.Apply(change)
	fails(t, err, TooLarge)
	equal(t, len(must(p.Apply(edits(addVoltage()))).Appear), 3)
}
