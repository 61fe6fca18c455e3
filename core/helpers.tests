import random
import ./combinations { Combination }
import ./edits {
  AddOption, Edit, MergeValues, OptionValue, RemoveOption, RenameOption, RenameValue, Rules,
}
import ./exclusions { Exclusions }
import ./listing { Listing, NamedOption }
import ./matrix { Resolution }
import ./options { Choice, Options }
import ./product { Change, Product, StockLevel }
import ./report { NamedVariant }

// Reads choices such as "Cor=Azul Voltagem=127V".
pub fn choices(text: Str) -> List<Choice> {
  text.words().map(word => {
    (option, value) = word.cut('=')
    Choice { option, value: value else panic("a choice has an =") }
  })
}

pub fn fan_options() -> Options {
  var options = Options()
  options.add("Cor", ["Branco", "Preto", "Azul"])
  options.add("Voltagem", ["127V", "220V"])
  options
}

// The options, and the values of each, are named 0, 1 and so on.
pub fn options_of(sizes: [Int]) -> Options {
  var options = Options()
  for at, size in sizes {
    options.add("{at}", List.filled_by(size, value => "{value}"))
  }

  options
}

// Takes the number of each option and of its value.
pub fn numbered_rule(options: Options, picks: [(Int, Int)]) -> Combination {
  picks.map(((option, value)) => options.list[option].values[value].id).sorted()
}

// Draws fewer than `limit` rules, of which few name less than two options. Each names the option at
// `always`, and has this `percent` chance of naming each other one.
pub fn some_exclusions(
  edit rng: random.Rng,
  options: Options,
  limit: Int,
  percent: Int = 50,
  always: Int? = none,
) -> Exclusions {
  var excluded = Exclusions()
  for _ in 0..rng.below(limit) {
    picks = List.filled_by(options.list.size, at => (at, rng.below(options.list[at].values.size)))
    rule = picks.filter(((at, _)) => at == always or rng.below(100) < percent)
    if rule.size > 1 or rng.below(10) == 0 { excluded.add(numbered_rule(options, rule)) }
  }

  excluded
}

pub fn spell(named: [Choice]) -> Text {
  named.map(choice => "{choice.option}={choice.value}").join(" ")
}

// The existing variants get the first value.
pub fn add_option(option: Str, values: [Text]) -> Edit {
  :add_option(AddOption { option, values, existing: values[0] })
}

pub fn remove_option(option: Str) -> Edit { :remove_option(RemoveOption { option }) }
pub fn add_value(option: Str, value: Str) -> Edit { :add_value(OptionValue { option, value }) }
pub fn remove(option: Str, value: Str) -> Edit { :remove_value(OptionValue { option, value }) }

pub fn rename(option: Str, value: Str, to: Str) -> Edit {
  :rename_value(RenameValue { option, value, to })
}

pub fn rename_option(option: Str, to: Str) -> Edit { :rename_option(RenameOption { option, to }) }

pub fn merge(option: Str, value: Str, into: Str) -> Edit {
  :merge_values(MergeValues { option, value, into })
}

pub fn exclude(rule: Str) -> Edit { :exclude(Rules { combinations: [choices(rule)] }) }
pub fn allow(rule: Str) -> Edit { :allow(Rules { combinations: [choices(rule)] }) }

pub fn spell_variant(variant: NamedVariant) -> Text {
  "{variant.id} {spell(variant.choices)} x{variant.stock}"
}

pub fn edited(product: Product, edits: [Edit]) -> Product {
  product.apply(Change { edits }).product
}

// Gives the first level to variant 1, the second to variant 2 and so on.
pub fn stocked(product: Product, levels: [Int]) -> Product {
  product.with_stock(List.filled_by(levels.size, i => StockLevel {
    variant: i + 1,
    stock: levels[i],
  }))
}

// Variants 1 to 3 are Branco, Preto and Azul, and there's no other option.
pub fn fan_in_colors(levels: [Int]) -> Product {
  stocked(edited(Product(), [add_option("Cor", ["Branco", "Preto", "Azul"])]), levels)
}

// Variants 1 to 3 are Branco, Preto and Azul at 127V, and 4 to 6 are the same at 220V.
pub fn fan(levels: [Int]) -> Product {
  stocked(edited(fan_in_colors([]), [add_option("Voltagem", ["127V", "220V"])]), levels)
}

// Variants 1 to 4 are Branco, Preto, Grafite and Azul.
pub fn fan_with_grafite() -> Product {
  colors = add_option("Cor", ["Branco", "Preto", "Grafite", "Azul"])
  stocked(edited(Product(), [colors]), [5, 4, 3, 0])
}

// Variants 1 to 3 are Branco, Limão and Café at 127V, and 4 to 6 are the same at 220V.
pub fn fan_with_accents() -> Product {
  colors = edited(Product(), [add_option("Cor", ["Branco", "Limão", "Café"])])
  stocked(edited(colors, [add_option("Tensão", ["127V", "220V"])]), [0, 4, 0, 0, 1])
}

// It was stored when names could differ only in accents.
pub fn listing_with_twins() -> Listing {
  Listing {
    options: [
      NamedOption { name: "Cor", values: ["Limão", "Limao"] },
      NamedOption { name: "Côr", values: ["Café"] },
    ],
    variants: [
      NamedVariant { id: 1, choices: choices("Cor=Limão Côr=Café"), stock: 0 },
      NamedVariant { id: 2, choices: choices("Cor=Limao Côr=Café"), stock: 4 },
    ],
    next_id: 3,
  }
}

// Loads one option, whose names no edit has to accept. Each variant has a stock of 1.
pub fn stored_with(option: Str, values: [Text]) -> Product {
  variants = List.filled_by(values.size, at => NamedVariant {
    id: at + 1,
    choices: [Choice { option, value: values[at] }],
    stock: 1,
  })

  Listing {
    options: [NamedOption { name: option, values }],
    variants,
    next_id: values.size + 1,
  }.load()
}

pub fn transfer(variant: Int, into: Int) -> Resolution {
  Resolution { variant, into, stock: :transfer }
}

pub fn write_off(variant: Int, into: Int) -> Resolution {
  Resolution { variant, into, stock: :write_off }
}

// Each way to lose the stock of `fan_in_colors`'s Azul.
pub fn losing_blue() -> Change {
  each(
    Change { edits: [remove("Cor", "Azul")] },
    Change { edits: [exclude("Cor=Azul")] },
    Change { edits: [merge("Cor", "Azul", "Preto")], resolutions: [write_off(3, 2)] },
  )
}

pub fn the_merge() -> Change {
  Change { edits: [merge("Cor", "Grafite", "Preto")], resolutions: [transfer(3, 2)] }
}

pub fn merged_fan() -> Product { fan_with_grafite().apply(the_merge()).product }

pub const spaces: List<Text> = ["", " ", "\u{A0}", "\u{2003}", "\u{3000}"]

// Returns one or more accents, in any of their encodings, with spaces around and among them.
pub fn some_lone_accents(edit rng: random.Rng) -> Text {
  accents = "\u{300}\u{301}\u{302}\u{303}\u{308}\u{327}\u{340}\u{341}\u{344}".char_list()
  var name = copy spaces[rng.below(spaces.size)]
  for _ in 0..=rng.below(3) {
    name.add("{accents[rng.below(accents.size)]}{spaces[rng.below(spaces.size)]}")
  }

  name
}
