import ./edits { ReorderOptions, ReorderValues }
import ./helpers {
  add_option, add_value, allow, edited, exclude, fan, fan_in_colors, losing_blue, merge, remove,
  remove_option, rename, rename_option, spell, spell_variant, stocked, transfer, write_off,
}

test "a fan sold in three colors gets a choice of voltage" {
  in_colors = fan_in_colors([5, 0, 2])
  change = Change { edits: [add_option("V", ["127", "220"]), exclude("Cor=Azul V=220")] }
  report = in_colors.preview(change)

  expect report.survive.map(spell_variant)
    == ["1 Cor=Branco V=127 x5", "2 Cor=Preto V=127 x0", "3 Cor=Azul V=127 x2"]
  expect report.appear.map(spell_variant) == ["4 Cor=Branco V=220 x0", "5 Cor=Preto V=220 x0"]
  expect report.retire.is_empty() and report.collide.is_empty()
  expect in_colors.apply(change).report == report
}

test "renaming and reordering change no variant, even when two values swap names" {
  before = fan([1, 2, 3, 4, 5, 6])
  applied = before.apply(Change {
    edits: [
      rename("Cor", "Branco", "?"),
      rename("Cor", "Preto", "Branco"),
      rename("Cor", "?", "Preto"),
      rename_option("Voltagem", "Tensão"),
      :reorder_options(ReorderOptions { order: ["Tensão", "Cor"] }),
      :reorder_values(ReorderValues { option: "Tensão", order: ["220V", "127V"] }),
    ],
  })

  expect applied.product.matrix == before.matrix
  expect spell_variant(applied.report.survive[0]) == "1 Tensão=127V Cor=Preto x1"
}

test "a merge of two stocked variants is refused until the seller resolves it" {
  product = fan([0, 2, 3, 0, 0, 7])
  var change = Change { edits: [merge("Cor", "Azul", "Preto")] }
  expect product.apply(change) fails :collision([3])

  report = product.preview(change)
  expect report.collide.map(c => (spell(c.choices), c.variants.map(v => v.id), c.kept else 0))
    == [("Cor=Preto Voltagem=127V", [2, 3], 0), ("Cor=Preto Voltagem=220V", [5, 6], 6)]
  expect report.survive.map(variant => variant.id) == [1, 4, 6]
  expect report.retire.map(gone => spell_variant(gone.variant)) == ["5 Cor=Preto Voltagem=220V x0"]

  change.resolutions.push(transfer(2, 3))
  expect spell_variant(product.apply(change).report.survive[1]) == "3 Cor=Preto Voltagem=127V x5"
}

test "stock that arrives after the preview still stops the change" {
  change = Change {
    edits: [remove_option("Cor")],
    resolutions: [write_off(2, 1)],
    agreements: [Agreement { variant: 2, units: 1 }],
  }

  expect fan([1, 1, 0]).apply(change).product.matrix.variants.size == 2
  expect fan([1, 1, 1]).apply(change) fails :collision([3])
}

test "the report says what stock a removal writes off" {
  report = fan([0, 8]).preview(Change { edits: [remove("Cor", "Preto")] })
  expect report.retire.map(gone => (gone.variant.id, gone.written_off)) == [(2, 8), (5, 0)]
  expect report.retire.all(gone => gone.into is none)
}

test "stock that arrives after the preview isn't written off" {
  change = losing_blue()
  expect fan_in_colors([5, 4, 0]).preview(change).retire[0].written_off == 0
  expect fan_in_colors([5, 4, 300]).apply(change) fails :unagreed_write_off(3, 300)
}

test "an exclusion covers later options, and lifting it makes new variants" {
  product = edited(fan([]), [exclude("Cor=Azul Voltagem=220V"), add_option("Pás", ["3", "6"])])
  expect product.matrix.variants.size == 10
  report = product.preview(Change { edits: [allow("Voltagem=220V Cor=Azul")] })
  expect report.appear.map(variant => variant.id) == [12, 13]
}

fn with_color(value: Str) -> Product { edited(fan_in_colors([]), [add_value("Cor", value)]) }

test "an invisible character can't make a second Azul, or a name of its own" {
  expect with_color(each("\u{FEFF}Azul", "\u{200B}", "\u{0}")) fails :bad_name(_)
  expect with_color("Verde\r\n").options.list[0].values[3].name == "Verde"
}

test "a listing can't be left with nothing" {
  expect edited(fan([]), [exclude("")]) fails :nothing_left
  expect edited(fan([]), [exclude("Voltagem=127V"), exclude("Voltagem=220V")]) fails :nothing_left
}

test "stock is set only on variants that exist, and can't be negative" {
  expect fan([1, -1]) fails :negative_stock(2)
  expect stocked(edited(fan([]), [exclude("Cor=Preto")]), [1, 1]) fails :unknown_variant(2)
}
