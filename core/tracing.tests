import ./agreements { Agreement }
import ./helpers {
  add_option, add_value, allow, edited, exclude, fan_with_grafite, merge, merged_fan, remove,
  rename, spell, spell_variant, the_merge, transfer, write_off,
}
import ./product { Change }

fn traced(product: Product, id: Int) -> Text {
  Trace { status, variant, had } = trace_id(product, id)
  "{status.name} [{spell(had)}] {variant.map(spell_variant) else "nowhere"}"
}

test "a merged identifier follows later renames and merges" {
  _ = fan_with_grafite().preview(the_merge())
  expect traced(fan_with_grafite(), 3) == "current [] 3 Cor=Grafite x3"

  var product = edited(merged_fan(), [rename("Cor", "Preto", "Ônix")])
  expect traced(product, 3) == "merged [Cor=Grafite] 2 Cor=Ônix x7"

  product = product.apply(Change {
    edits: [merge("Cor", "Ônix", "Branco")],
    resolutions: [transfer(2, 1)],
  }).product

  expect traced(product, 2) == "merged [Cor=Ônix] 1 Cor=Branco x12"
  expect traced(product, 3) == "merged [Cor=Grafite] 1 Cor=Branco x12"
}

test "an identifier that was never given out is refused" {
  id = each(0, 5, -1, Int.min_value(), Int.max_value())
  expect trace_id(merged_fan(), id) fails Problem.unknown_variant(id)
}

test "a withdrawn identifier leads nowhere, even if its combination comes back" {
  (away, back) = each(
    (remove("Cor", "Preto"), add_value("Cor", "Preto")),
    (exclude("Cor=Preto"), allow("Cor=Preto")),
  )

  change = Change { edits: [away], agreements: [Agreement { variant: 2, units: 7 }] }
  product = edited(merged_fan().apply(change).product, [back])
  expect traced(product, 5) == "current [] 5 Cor=Preto x0"
  expect traced(product, 2) == "withdrawn [Cor=Preto] nowhere"
  expect traced(product, 3) == "withdrawn [Cor=Grafite] nowhere"
}

test "a variant is merged even if its stock is written off, or it needs no resolution" {
  product = fan_with_grafite()
    .apply(Change {
      edits: [merge("Cor", "Grafite", "Preto"), merge("Cor", "Azul", "Preto")],
      resolutions: [write_off(3, 2)],
      agreements: [Agreement { variant: 3, units: 3 }],
    }).product

  expect traced(product, 3) == "merged [Cor=Grafite] 2 Cor=Preto x4"
  expect traced(product, 4) == "merged [Cor=Azul] 2 Cor=Preto x4"
}

test "a retired variant has its choices from before the whole change" {
  product = edited(fan_with_grafite(), [rename("Cor", "Azul", "Anil"), remove("Cor", "Anil")])
  expect traced(product, 4) == "withdrawn [Cor=Azul] nowhere"

  first = edited(Product(), [add_option("Cor", ["Azul", "Preto"]), remove("Cor", "Azul")])
  expect traced(first, 1) == "withdrawn [] nowhere"
}
