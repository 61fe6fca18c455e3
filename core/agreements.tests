import ./helpers { fan_in_colors, losing_blue, merge, remove, transfer }
import ./product { Change, Product }

const three_blue = Agreement { variant: 3, units: 3 }

fn fan(blue: Int = 3) -> Product { fan_in_colors([5, 4, blue]) }

fn stock_after(product: Product, change: Change) -> List<(Int, Int)> {
  product.apply(change).product.matrix.variants.map(variant => (variant.id, Int(variant.stock)))
}

fn write_offs(product: Product, change: Change) -> List<(Int, Int, Bool)> {
  product.preview(change).retire
    .map(gone => { (gone.variant.id, gone.written_off, gone.needs_agreement) })
}

test "a write-off needs an agreement, unless there's no stock" {
  change = losing_blue()
  expect write_offs(fan(), change) == [(3, 3, true)]
  expect fan().apply(change) fails :unagreed_write_off(3, 3)
  expect write_offs(fan(0), change) == [(3, 0, false)]
  expect stock_after(fan(0), change) == [(1, 5), (2, 4)]
}

test "an agreement covers that much stock, or less" {
  change = Change { ..losing_blue(), agreements: [three_blue] }
  blue = each(3, 2, 0)
  expect write_offs(fan(blue), change) == [(3, blue, false)]
  expect stock_after(fan(blue), change) == [(1, 5), (2, 4)]
}

test "an agreement doesn't cover stock that has grown" {
  change = Change { ..losing_blue(), agreements: [three_blue] }
  blue = each(4, 300)
  expect write_offs(fan(blue), change) == [(3, blue, true)]
  expect fan(blue).apply(change) fails Problem.unagreed_write_off(3, blue)
}

test "a collision is reported first, and then the lowest identifier that lacks an agreement" {
  expect fan().apply(Change {
    edits: [remove("Cor", "Branco"), merge("Cor", "Azul", "Preto")],
  }) fails :collision([3])

  expect fan().apply(Change {
    edits: [remove("Cor", "Azul"), remove("Cor", "Preto")],
  }) fails :unagreed_write_off(2, 4)
}

test "an agreement may be for either side of a collision, and doesn't resolve it" {
  change = Change {
    edits: [merge("Cor", "Azul", "Preto")],
    agreements: [Agreement { variant: each(2, 3), units: 9 }],
  }

  expect write_offs(fan(), change).is_empty()
  expect fan().apply(change) fails :collision([3])
}

test "a transfer needs no agreement, and can't have one" {
  var change = Change { edits: [merge("Cor", "Azul", "Preto")], resolutions: [transfer(3, 2)] }

  expect stock_after(fan(), change) == [(1, 5), (2, 7)]
  change.agreements = [three_blue]
  product = fan(each(3, 0))
  expect product.preview(change) fails :bad_agreement(3)
  expect product.apply(change) fails :bad_agreement(3)
}

fn expect_refused(agreements: [Agreement], problem: Problem) {
  change = Change { edits: [remove("Cor", "Azul")], agreements }
  expect fan().preview(change) fails problem
  expect fan().apply(change) fails problem
}

test "an agreement has to be the only one for a variant that goes, and can't be negative" {
  expect_refused([three_blue, Agreement { variant: 2, units: 4 }], :bad_agreement(2))
  expect_refused([three_blue, Agreement { variant: 9, units: 1 }], :unknown_variant(9))
  expect_refused([three_blue, three_blue], :repeated_variant(3))
  expect_refused([Agreement { variant: 3, units: -1 }], :bad_agreement(3))
}
