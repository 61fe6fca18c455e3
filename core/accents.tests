import random
import ./edits { Edit }
import ./helpers {
  add_option, add_value, choices, edited, fan_with_accents, listing_with_twins, merge, remove,
  rename, rename_option, some_lone_accents, spell_variant, stored_with, transfer,
}
import ./listing { Listing }
import ./product { Change, Product }
import ./shopper
import ./options { Choice }

fn are_alike(a: Str, b: Str) -> Bool { without_accents(key_for(a)) == without_accents(key_for(b)) }

fn expect_duplicate(product: Product, edits: [Edit]) {
  expect product.preview(Change { edits }) fails :duplicate_name(_)
  expect product.apply(Change { edits }) fails :duplicate_name(_)
}

fn variants_of(product: Product) -> List<Text> { Listing.of(product).variants.map(spell_variant) }

test "the six accents are ignored, however they're encoded" {
  expect are_alike("áàâãäç ÁÀÂÃÄÇ ñýş ёά", "aaaaac aaaaac nys еα")
  expect are_alike("a\u{301}\u{300}\u{302}\u{303}\u{308}\u{327}\u{340}\u{341}\u{344}", "a")
  expect are_alike("ǻ ậ ǖ", "å ạ ū")
  expect are_alike("\u{301} Azul \u{303}", "Azul")
}

test "other marks still count" {
  (marked, bare) = each(
    ("å", "a"),
    ("ǻ", "a"),
    ("ā", "a"),
    ("ą", "a"),
    ("č", "c"),
    ("ő", "o"),
    ("ø", "o"),
    ("ș", "s"),
    ("й", "и"),
    ("が", "か"),
    ("º", "o"),
    ("a´", "a"),
    ("a~", "a"),
  )

  expect not are_alike(marked, bare)
}

test "a new name that differs only in accents is a duplicate" {
  step = each(
    add_value("Cor", "LIMAO"),
    add_value("Cor", "Bra\u{302}nco"),
    rename("Cor", "Branco", "Cafè"),
    add_option("Tensao", ["Alta"]),
    rename_option("Cor", "Tensao"),
    add_option("Grade", ["Aço", "Aco"]),
  )

  expect_duplicate(fan_with_accents(), [step])
}

test "it's no duplicate in another option, or with another mark" {
  step = each(
    add_option("Grade", ["Aço", "Cafe"]),
    add_value("Cor", "Brånco"),
    add_value("Cor", "Tensao"),
  )
  expect not fan_with_accents().apply(Change { edits: [step] }).report.appear.is_empty()
}

test "a name's own accents can be corrected" {
  fan = edited(fan_with_accents(), [
    rename("Cor", "Café", "Cafe"),
    rename_option("Tensão", "Tensao"),
  ])
  expect variants_of(fan)[2] == "3 Cor=Cafe Tensao=127V x0"
  expect variants_of(fan)[5] == "6 Cor=Cafe Tensao=220V x0"

  back = edited(fan, [rename("Cor", "Cafe", "Café"), rename_option("Tensao", "Tensão")])
  expect variants_of(back) == variants_of(fan_with_accents())
}

test "a name is free with any accents once it's out of use" {
  freed = each(rename("Cor", "Limão", "Verde"), merge("Cor", "Limão", "Branco"))
  expect variants_of(edited(fan_with_accents(), [freed, add_value("Cor", "Limao")]))
    .has("7 Cor=Limao Tensão=127V x0")
  expect_duplicate(fan_with_accents(), [add_value("Cor", "Limao"), freed])
}

test "shoppers and edits still need the accents of a name that exists" {
  fan = fan_with_accents()
  expect shopper.available(fan, choices("Cor=Limao")) fails :unknown_value("Cor", "Limao")
  expect shopper.nearest(fan, choices("Cor=Limao")) fails :unknown_value("Cor", "Limao")
  expect edited(fan, [remove("Cor", "Cafe")]) fails :unknown_value("Cor", "Cafe")
  expect edited(fan, [add_value("Tensao", "380V")]) fails :unknown_option("Tensao")
}

test "stored twins load, and can be chosen, edited and mended" {
  twins = listing_with_twins().load()
  expect Listing.of(twins) == listing_with_twins()
  expect shopper.nearest(twins, choices("Cor=Limao"))?.differs == []

  recased = edited(twins, [
    rename("Cor", "Limao", "LIMAO"),
    rename_option("Côr", "CÔR"),
    add_value("Cor", "Azul"),
  ])
  expect variants_of(recased)[1] == "2 Cor=LIMAO CÔR=Café x4"

  mended = edited(twins, [merge("Cor", "Limao", "Limão"), rename_option("Côr", "Grade")])
  expect variants_of(mended) == ["2 Cor=Limão Grade=Café x4"]
}

test "stored twins don't let an edit make more" {
  edits: List<Edit> = each(
    [add_value("Cor", "Limâo")],
    [rename("Cor", "Limao", "Limâo")],
    [rename_option("Côr", "Cór")],
    [remove("Cor", "Limao"), add_value("Cor", "Limao")],
    [remove("Cor", "Limão"), add_value("Cor", "Limão")],
  )

  expect_duplicate(listing_with_twins().load(), edits)
}

test "a new name can't be only accents and spaces" {
  step = each(add_value("Cor", "\u{301}"), rename_option("Cor", "\u{303} \u{301}"))
  expect edited(fan_with_accents(), [step]) fails :bad_name(_)
  expect variants_of(edited(fan_with_accents(), [add_value("Cor", "~")]))
    .has("7 Cor=~ Tensão=127V x0")
}

test "each edit that gives a name needs something in it besides accents and spaces" (seed: u32) {
  var rng = random.new(seed)
  besides = each("", "a", "~", "´", "\u{30A}")
  name = some_lone_accents(edit rng) + besides
  for step in [
    add_option(name, ["3"]),
    add_option("Pás", ["3", name]),
    rename_option("Cor", name),
    add_value("Cor", name),
    rename("Cor", "Branco", name),
  ] {
    if besides == "" {
      expect edited(fan_with_accents(), [step]) fails :bad_name(_)
    } else {
      _ = edited(fan_with_accents(), [step])
    }
  }
}

test "a stored name of only accents loads, and can be shopped and edited by it" (seed: u32) {
  var rng = random.new(seed)
  own = Choice { option: some_lone_accents(edit rng), value: some_lone_accents(edit rng) }
  fan = stored_with(own.option, ["Branco", own.value])
  expect shopper.nearest(fan, [own])?.variant.id == 2

  merged = fan.apply(Change {
    edits: [merge(own.option, own.value, "Branco")],
    resolutions: [transfer(2, 1)],
  }).product

  expect Listing.of(Listing.of(merged).load()) == Listing.of(merged)
}
