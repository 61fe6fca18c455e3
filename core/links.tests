import random
import ./edits { Edit }
import ./helpers {
  add_option, add_value, choices, edited, exclude, fan_with_accents, fan_with_grafite,
  listing_with_twins, merge, merged_fan, remove, remove_option, rename, rename_option,
  some_lone_accents, spaces, spell, stocked, stored_with,
}
import ./listing { Listing }
import ./product { Product }
import ./shopper

// Returns what's kept, and then what's dropped.
fn linked(product: Product, text: Str) -> Text {
  link = read_link(product.options, choices(text))
  "{spell(link.selection)} / {spell(link.dropped.map(at => choices(text)[at]))}".trim()
}

// Makes the edits in one change, or stores the listing after each. There's no stock to resolve.
fn after(edits: [Edit], start: Product = fan_with_grafite()) -> Product {
  var product = stocked(start, start.matrix.variants.map(_ => 0))
  if each(true, false) { return edited(product, edits) }
  for step in edits { product = Listing.of(edited(product, [step])).load() }
  product
}

test "a link follows renames and merges, and keeps one choice of each option" {
  product = edited(fan_with_grafite(), [
    add_option("Voltagem", ["127V", "220V"]),
    rename("Voltagem", "127V", "110V"),
    rename_option("Voltagem", "Tensão"),
    merge("Cor", "Azul", "Branco"),
  ])

  link = "voltagem=127v Cor=Azul Tamanho=G Cor=Preto"
  expect linked(product, link) == "Tensão=110V Cor=Branco / Tamanho=G Cor=Preto"
  expect shopper.nearest(product, read_link(product.options, choices(link)).selection)?.variant.id
    == 1
  expect linked(edited(product, [remove_option("Tensão")]), link)
    == "Cor=Branco / voltagem=127v Tamanho=G Cor=Preto"
}

test "a choice that's dropped doesn't use up its option" {
  expect linked(merged_fan(), "Cor=Verde Cor=Grafite cor=preto")
    == "Cor=Preto / Cor=Verde cor=preto"
}

test "a value's name means whatever had it last" {
  edits = [
    rename("Cor", "Preto", "Ônix"),
    add_value("Cor", "Preto"),
    rename("Cor", "Preto", "Fosco"),
    remove("Cor", "Fosco"),
  ]

  (done, answer) =
    each((1, "Cor=Ônix /"), (2, "Cor=Preto /"), (3, "Cor=Fosco /"), (4, "/ Cor=Preto"))
  expect linked(after(edits[..done]), "Cor=Preto") == answer
}

test "an option's name means whatever had it last, and its values' former names stay with it" {
  edits = [
    rename("Cor", "Preto", "Ônix"),
    rename_option("Cor", "Tom"),
    add_option("Cor", ["Ônix"]),
    rename_option("Cor", "Luz"),
    remove_option("Luz"),
  ]

  (done, answer) = each(
    (2, "Tom=Ônix / Cor=Ônix Tom=Preto"),
    (3, "Cor=Ônix Tom=Ônix / Cor=Preto"),
    (4, "Luz=Ônix Tom=Ônix / Cor=Preto"),
    (5, "Tom=Ônix / Cor=Preto Cor=Ônix"),
  )

  expect linked(after(edits[..done]), "Cor=Preto Cor=Ônix Tom=Preto") == answer
}

test "a former name goes with what it leads to, even if that name comes back" {
  edits = [merge("Cor", "Grafite", "Preto"), remove("Cor", "Preto"), add_value("Cor", "Preto")]
  expect linked(after(edits), "Cor=Grafite Cor=Preto") == "Cor=Preto / Cor=Grafite"

  again = [rename("Cor", "Preto", "Ônix"), remove_option("Cor"), add_option("Cor", ["Ônix"])]
  expect linked(after(again), "Cor=Preto") == "/ Cor=Preto"
}

test "a former name follows later merges, and an exclusion doesn't drop it" {
  edits = [rename("Cor", "Azul", "Anil"), merge("Cor", "Anil", "Preto"), exclude("Cor=Preto")]
  expect linked(after(edits), "Cor=Azul") == "Cor=Preto /"
}

test "a link that has lost its accents finds its variant" {
  fan = fan_with_accents()
  link = "tensao=220v COR=LIMAO"
  expect linked(fan, link) == "Tensão=220V Cor=Limão /"
  expect shopper.nearest(fan, read_link(fan.options, choices(link)).selection)?.variant.id == 5
  expect linked(fan, "Cor=Cafe Cor=Branco") == "Cor=Café / Cor=Branco"
}

test "a link may have other accents, but not other marks or letters" {
  fan = fan_with_accents()
  expect linked(fan, "Côr=Cafè") == "Cor=Café /"
  expect linked(fan, each("Cor=Brânco", "Cor=Bra\u{302}nco")) == "Cor=Branco /"
  expect linked(fan, "Cor=Brånco Cor=Limo") == "/ Cor=Brånco Cor=Limo"
}

test "a former name as it's spelled comes before a current one with other accents" {
  edits = [
    rename_option("Tensão", "Voltagem"),
    merge("Cor", "Café", "Branco"),
    add_value("Cor", "Cafe"),
  ]
  expect linked(after(edits[..2], fan_with_accents()), "Tensao=127V Cor=Cafe")
    == "Voltagem=127V Cor=Branco /"

  fan = after(edits, fan_with_accents())
  expect linked(fan, "Cor=Café") == "Cor=Branco /"
  expect linked(fan, each("Cor=Cafe", "Cor=Cafè")) == "Cor=Cafe /"
}

test "former names that fit have to agree" {
  edits = [
    rename("Cor", "Limão", "Verde"),
    add_value("Cor", "Limao"),
    rename("Cor", "Limao", "Lima"),
    merge("Cor", "Lima", "Verde"),
  ]
  fan = after(edits[..3], fan_with_accents())
  expect linked(fan, "Cor=Limão") == "Cor=Verde /"
  expect linked(fan, "Cor=Limao") == "Cor=Lima /"
  expect linked(fan, "Cor=Limâo") == "/ Cor=Limâo"
  expect linked(after(edits, fan_with_accents()), "Cor=Limâo") == "Cor=Verde /"
}

test "an option's name is tried in the same order, and without regard to the value" {
  edits = [
    rename_option("Tensão", "Voltagem"),
    add_option("Tensao", ["Alta"]),
    rename_option("Tensao", "Rede"),
    remove_option("Rede"),
  ]
  (done, answer) = each(
    (2, "Tensao=Alta Voltagem=220V / Tensâo=127V Tensão=Alta"),
    (3, "Voltagem=220V / Tensâo=127V Tensâo=Alta Tensão=Alta"),
    (4, "Voltagem=127V / Tensâo=Alta Tensão=Alta Tensão=220V"),
  )

  expect linked(
    after(edits[..done], fan_with_accents()),
    "Tensâo=127V Tensâo=Alta Tensão=Alta Tensão=220V",
  ) == answer
}

test "a name that was removed gets a second try" {
  fan = after([remove("Cor", "Limão"), add_value("Cor", "Limao")], fan_with_accents())
  expect linked(fan, "Cor=Limão") == "Cor=Limao /"
}

test "a link doesn't guess between stored twins" {
  twins = listing_with_twins().load()
  expect linked(twins, "Cor=Limao Côr=Cafe") == "Cor=Limao Côr=Café /"
  expect linked(twins, "Cór=Limão Cor=Limâo Cor=Limão") == "Cor=Limão / Cór=Limão Cor=Limâo"
  expect linked(after([merge("Cor", "Limao", "Limão")], twins), "Cor=Limâo") == "Cor=Limão /"
}

test "a blank link doesn't lead to a stored name that's only an accent" {
  fan = stored_with("Cor", ["Branco", "\u{301}"])
  expect read_link(fan.options, [Choice { option: "Cor", value: each("", " ") }]).dropped == [0]
  expect linked(fan, "Cor=\u{301}") == "Cor=\u{301} /"
  expect linked(edited(fan, [rename("Cor", "\u{301}", "Azul")]), "Cor=\u{301}") == "Cor=Azul /"
}

test "a blank name drops its choice, whatever names a listing has or had" (seed: u32) {
  var rng = random.new(seed)
  own = Choice { option: some_lone_accents(edit rng), value: some_lone_accents(edit rng) }
  edits: List<Edit> = each(
    [],
    [rename(own.option, own.value, "Azul"), rename_option(own.option, "Cor")],
    [merge(own.option, own.value, "Branco")],
  )

  options = after(edits, stored_with(own.option, ["Branco", own.value])).options
  blank = spaces[rng.below(spaces.size)]
  link = [Choice { ..own, option: blank }, Choice { ..own, value: blank }, own]
  expect read_link(options, link).dropped == [0, 1]
}
