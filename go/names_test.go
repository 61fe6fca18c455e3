package variants

import (
	"errors"
	"testing"
	"unicode"
)

// Go's own tables say which characters these are.
func eachInvisible(try func(character string, isSpace bool)) {
	for r := range rune(unicode.MaxRune + 1) {
		if unicode.In(r, unicode.Cc, unicode.Cf) {
			try(string(r), unicode.IsSpace(r))
		}
	}
}

func TestNoEditMakesANameWithAnInvisibleCharacter(t *testing.T) {
	p := fan(t)
	eachInvisible(func(character string, isSpace bool) {
		for name, isBad := range map[string]bool{
			character:                 true,
			"Ver" + character + "de":  true,
			" " + character + "Verde": !isSpace,
			"Verde" + character:       !isSpace,
		} {
			for _, edit := range []Edit{
				AddOption(name, []string{"3"}, "3"),
				AddOption("Pás", []string{"3", name}, "3"),
				RenameOption("Cor", name),
				AddValue("Cor", name),
				RenameValue("Cor", "Azul", name),
			} {
				if _, err := p.Preview(edits(edit)); isBad && !errors.Is(err, BadName) || !isBad && err != nil {
					t.Fatalf("%+q: got the error %v", edit, err)
				}
			}
		}
	})
}

func TestStoredNameWithAnInvisibleCharacterCanBeUsedAndMended(t *testing.T) {
	eachInvisible(func(character string, _ bool) {
		option, value := "C"+character+"or", "Az"+character+"ul"
		lookalike := Choice{option, value}
		listing := Listing{
			Options:  []Option{{option, []string{"Azul", value}}},
			Excluded: [][]Choice{},
			Variants: []Variant{{1, []Choice{{option, "Azul"}}, 0}, {2, []Choice{lookalike}, 4}},
			NextID:   3,
		}
		p := must(Load(listing))
		defer p.Close()
		equal(t, must(p.Listing()), listing)
		equal(t, must(p.Nearest(lookalike)).Variant, listing.Variants[1])

		for _, edit := range []Edit{
			AddValue(option, "Verde"),
			RenameValue(option, value, "Celeste"),
			ReorderValues(option, value, "Azul"),
			MergeValues(option, "Azul", value),
			RemoveValue(option, value),
			Exclude([]Choice{lookalike}),
		} {
			must(p.Preview(edits(edit)))
		}
		mended := must(p.Apply(edits(MergeValues(option, value, "Azul"), RenameOption(option, "Cor"))))
		equal(t, mended.Survive, []Variant{{2, []Choice{color("Azul")}, 4}})
	})
}
