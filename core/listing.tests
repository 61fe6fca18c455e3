import ./helpers {
  add_option, choices, edited, exclude, fan, merge, merged_fan, rename_option, spell_variant,
  transfer,
}
import ./links { read_link }
import ./product { Change }
import ./shopper
import ./tracing { trace_id }

// Variant 6, the newest, is retired.
fn stored() -> Listing {
  Listing.of(edited(fan([1, 2, 3]), [exclude("Voltagem=220V Cor=Azul")]))
}

test "a listing loads as it was stored, whatever the order of its variants" {
  expect Listing.of(stored().load()) == stored()
  expect Listing.of(Listing { ..stored(), variants: stored().variants.reversed() }.load())
    == stored()
  expect Listing.of(Listing.of(Product()).load()) == Listing.of(Product())
}

test "a stored lookalike loads, and can be chosen or merged" {
  marked = "\u{FEFF}Azul"
  listing = Listing {
    options: [NamedOption { name: "Cor", values: ["Azul", marked] }],
    variants: [
      NamedVariant { id: 1, choices: choices("Cor=Azul"), stock: 0 },
      NamedVariant { id: 2, choices: choices("Cor={marked}"), stock: 4 },
    ],
    next_id: 3,
  }

  expect Listing.of(listing.load()) == listing
  expect shopper.available(listing.load(), choices("Cor={marked}"))[0].values == [marked]
  merged = Listing.of(edited(listing.load(), [merge("Cor", marked, "Azul")])).load()
  expect read_link(merged.options, choices("Cor={marked}")).selection == choices("Cor=Azul")
  expect Listing.of(merged).variants.map(spell_variant) == ["2 Cor=Azul x4"]
}

test "a retired identifier isn't reused after a reload" {
  grown = Listing.of(edited(stored().load(), [add_option("Pás", ["3", "6"])]))
  expect spell_variant(grown.variants[5]) == "7 Cor=Branco Voltagem=127V Pás=6 x0"
}

test "a listing with a bad identifier or stock is refused" {
  var listing = stored()
  listing.variants[1].id = each(0, -1, 7)
  expect listing.load() fails :bad_listing(_)
  listing.variants[1].id = 1
  expect listing.load() fails :repeated_variant(1)
  listing.variants[0].stock = -1
  expect listing.load() fails :negative_stock(1)
}

expect Listing { next_id: 0 }.load() fails :bad_listing("next_id is below 1")

test "a listing needs exactly one variant for each valid combination" {
  var listing = stored()
  listing.variants[1].choices =
    choices(each("Cor=Branco Voltagem=127V", "Cor=Azul Voltagem=220V", "Cor=Preto"))
  expect listing.load() fails :bad_listing(_)
  _ = listing.variants.remove(1)
  expect listing.load() fails :bad_listing("5 combinations have only 4 variants")
  expect Listing { excluded: [[]], next_id: 1 }.load() fails :nothing_left
}

test "a listing from before there were records loads with none" {
  older = Listing { ..Listing.of(merged_fan()), records: none }
  expect trace_id(older.load(), 3).status == :unrecorded
  expect Listing.of(older.load()) == older
}

// Variants 3 and 2 lead to 1, and 4 is current.
fn merged_twice() -> Listing {
  change = Change { edits: [merge("Cor", "Preto", "Branco")], resolutions: [transfer(2, 1)] }
  Listing.of(merged_fan().apply(change).product)
}

test "records that can't be true are refused" {
  var records = merged_twice().records else panic("two variants have retired")
  expect records.retired.map(retiree => (retiree.id, retiree.survivor else 0)) == [(3, 1), (2, 1)]
  expect Listing.of(merged_twice().load()) == merged_twice()

  match each(0..7) {
    0 => {
      records.retired[0].survivor = 2
      records.retired[1].survivor = 3
    }
    1 => records.retired[0].survivor = each(3, 0, 5)
    2 => records.retired[0].id = each(4, 2, 0, -1, 5)
    3 => records.retired[0].survivor = none
    4 => records.retired[0].had.push(each(-1, 0, 1, 2))
    5 => records.choices[0].option = each(" ", "\u{FFFD}")
    else => records.choices[0].value = ""
  }

  expect Listing { ..merged_twice(), records }.load() fails :bad_listing(_)
}

test "former names that can't be true are refused" {
  listing = Listing.of(edited(merged_fan(), [rename_option("Cor", "Tom")]))
  var records = listing.records else panic("two names are out of use")
  expect records.former_options == [Former { name: "Cor", now: "Tom" }]
  expect records.former_values == [Former { name: "Grafite", now: choices("Tom=Preto")[0] }]
  expect Listing.of(listing.load()) == listing

  match each(0..4) {
    0 => records.former_options.push(Former { name: each(" ", "TOM", "cor"), now: "Tom" })
    1 => records.former_options[0].now = each("Cor", "Luz")
    2 => records.former_values.push(Former {
      name: each(" ", "AZUL", "grafite"),
      now: choices("Tom=Branco")[0],
    })
    else => records.former_values[0].now = choices(each("Tom=Grafite", "Tom=Verde", "Cor=Preto"))[0]
  }

  expect Listing { ..listing, records }.load() fails :bad_listing(_)
}
