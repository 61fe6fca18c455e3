import ./edits { Edit, RemoveOption }
import ./helpers {
  add_option, add_value, choices, edited, exclude, fan_with_grafite, merge, merged_fan, remove,
  rename, rename_option, spell, stocked,
}
import ./listing { Listing }
import ./product { Product }
import ./shopper

// Returns what's kept, and then what's dropped.
fn linked(product: Product, text: Str) -> Text {
  link = read_link(product.options, choices(text))
  "{spell(link.selection)} / {spell(link.dropped.map(at => choices(text)[at]))}".trim()
}

// Makes the edits in one change, or stores the listing after each. There's no stock to resolve.
fn after(edits: [Edit]) -> Product {
  var product = stocked(fan_with_grafite(), [0, 0, 0, 0])
  if each(true, false) { return edited(product, edits) }
  for step in edits { product = Listing.of(edited(product, [step])).load() }
  product
}

fn remove_option(option: Str) -> Edit { :remove_option(RemoveOption { option }) }

test "a link follows renames and merges, and keeps one choice of each option" {
  product = edited(fan_with_grafite(), [
    add_option("Voltagem", ["127V", "220V"]),
    rename("Voltagem", "127V", "110V"),
    rename_option("Voltagem", "Tensão"),
    merge("Cor", "Azul", "Branco"),
  ])

  link = "voltagem=127v Cor=Azul Tamanho=G Cor=Preto"
  expect linked(product, link) == "Tensão=110V Cor=Branco / Tamanho=G Cor=Preto"
  expect shopper.nearest(product, read_link(product.options, choices(link)).selection)?.variant.id
    == 1
  expect linked(edited(product, [remove_option("Tensão")]), link)
    == "Cor=Branco / voltagem=127v Tamanho=G Cor=Preto"
}

test "a choice that's dropped doesn't use up its option" {
  expect linked(merged_fan(), "Cor=Verde Cor=Grafite cor=preto")
    == "Cor=Preto / Cor=Verde cor=preto"
}

test "a value's name means whatever had it last" {
  edits = [
    rename("Cor", "Preto", "Ônix"),
    add_value("Cor", "Preto"),
    rename("Cor", "Preto", "Fosco"),
    remove("Cor", "Fosco"),
  ]

  (done, answer) =
    each((1, "Cor=Ônix /"), (2, "Cor=Preto /"), (3, "Cor=Fosco /"), (4, "/ Cor=Preto"))
  expect linked(after(edits[..done]), "Cor=Preto") == answer
}

test "an option's name means whatever had it last, and its values' former names stay with it" {
  edits = [
    rename("Cor", "Preto", "Ônix"),
    rename_option("Cor", "Tom"),
    add_option("Cor", ["Ônix"]),
    rename_option("Cor", "Luz"),
    remove_option("Luz"),
  ]

  (done, answer) = each(
    (2, "Tom=Ônix / Cor=Ônix Tom=Preto"),
    (3, "Cor=Ônix Tom=Ônix / Cor=Preto"),
    (4, "Luz=Ônix Tom=Ônix / Cor=Preto"),
    (5, "Tom=Ônix / Cor=Preto Cor=Ônix"),
  )

  expect linked(after(edits[..done]), "Cor=Preto Cor=Ônix Tom=Preto") == answer
}

test "a former name goes with what it leads to, even if that name comes back" {
  edits = [merge("Cor", "Grafite", "Preto"), remove("Cor", "Preto"), add_value("Cor", "Preto")]
  expect linked(after(edits), "Cor=Grafite Cor=Preto") == "Cor=Preto / Cor=Grafite"

  again = [rename("Cor", "Preto", "Ônix"), remove_option("Cor"), add_option("Cor", ["Ônix"])]
  expect linked(after(again), "Cor=Preto") == "/ Cor=Preto"
}

test "a former name follows later merges, and an exclusion doesn't drop it" {
  edits = [rename("Cor", "Azul", "Anil"), merge("Cor", "Anil", "Preto"), exclude("Cor=Preto")]
  expect linked(after(edits), "Cor=Azul") == "Cor=Preto /"
}
