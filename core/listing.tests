import ./helpers { add_option, choices, edited, exclude, fan, merge, spell_variant }
import ./shopper

// Variant 6, the newest, is retired.
fn stored() -> Listing {
  Listing.of(edited(fan([1, 2, 3]), [exclude("Voltagem=220V Cor=Azul")]))
}

test "a listing loads as it was stored, whatever the order of its variants" {
  expect Listing.of(stored().load()) == stored()
  expect Listing.of(Listing { ..stored(), variants: stored().variants.reversed() }.load())
    == stored()
  expect Listing.of(Listing.of(Product()).load()) == Listing.of(Product())
}

test "a stored lookalike loads, and can be chosen or merged" {
  marked = "\u{FEFF}Azul"
  listing = Listing {
    options: [NamedOption { name: "Cor", values: ["Azul", marked] }],
    variants: [
      NamedVariant { id: 1, choices: choices("Cor=Azul"), stock: 0 },
      NamedVariant { id: 2, choices: choices("Cor={marked}"), stock: 4 },
    ],
    next_id: 3,
  }

  expect Listing.of(listing.load()) == listing
  expect shopper.available(listing.load(), choices("Cor={marked}"))[0].values == [marked]
  merged = edited(listing.load(), [merge("Cor", marked, "Azul")])
  expect Listing.of(merged).variants.map(spell_variant) == ["2 Cor=Azul x4"]
}

test "a retired identifier isn't reused after a reload" {
  grown = Listing.of(edited(stored().load(), [add_option("Pás", ["3", "6"])]))
  expect spell_variant(grown.variants[5]) == "7 Cor=Branco Voltagem=127V Pás=6 x0"
}

test "a listing with a bad identifier or stock is refused" {
  var listing = stored()
  listing.variants[1].id = each(0, -1, 7)
  expect listing.load() fails :bad_listing(_)
  listing.variants[1].id = 1
  expect listing.load() fails :repeated_variant(1)
  listing.variants[0].stock = -1
  expect listing.load() fails :negative_stock(1)
}

expect Listing { next_id: 0 }.load() fails :bad_listing("next_id is below 1")

test "a listing needs exactly one variant for each valid combination" {
  var listing = stored()
  listing.variants[1].choices =
    choices(each("Cor=Branco Voltagem=127V", "Cor=Azul Voltagem=220V", "Cor=Preto"))
  expect listing.load() fails :bad_listing(_)
  _ = listing.variants.remove(1)
  expect listing.load() fails :bad_listing("5 combinations have only 4 variants")
  expect Listing { excluded: [[]], next_id: 1 }.load() fails :nothing_left
}
