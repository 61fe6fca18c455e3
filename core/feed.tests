import ./agreements { Agreement }
import ./helpers {
  add_value, edited, fan_with_grafite, merge, merged_fan, remove, transfer, write_off,
}
import ./listing { Listing }
import ./product { Change }

fn feed_of(levels: [(Int, Int)]) -> List<StockLevel> {
  levels.map(((variant, stock)) => StockLevel { variant, stock })
}

// Returns each variant's stock, and then what's skipped.
fn fed(product: Product, levels: [(Int, Int)]) -> Text {
  imported = import_feed(product, feed_of(levels))
  stock = imported.product.matrix.variants.map(variant => "{variant.id}:{variant.stock}")
  skipped = imported.skipped.map(line => "{line.variant}:{line.stock} {line.reason.name}")
  ([stock.join(" ")] + skipped).join(", ")
}

test "a merged identifier's last level is added to its survivor's" {
  levels = [(3, 9), (2, 6), (99, 1), (3, 2)]
  expect fed(merged_fan(), levels) == "1:5 2:8 4:0, 99:1 unknown"

  again = import_feed(merged_fan(), feed_of(levels)).product
  expect fed(again, levels) == "1:5 2:8 4:0, 99:1 unknown"
  expect fed(merged_fan(), [(3, 2)]) == "1:5 2:7 4:0, 3:2 survivor_missing"
  expect fed(merged_fan(), []) == "1:5 2:7 4:0"
}

test "a level is added only if every collapse on its way was a transfer" {
  edits = [merge("Cor", "Preto", "Branco")]
  levels = [(1, 1), (2, 2), (3, 4)]
  both = merged_fan().apply(Change { edits, resolutions: [transfer(2, 1)] }).product
  expect fed(both, levels) == "1:7 4:0"

  first = merged_fan()
    .apply(Change {
      edits,
      resolutions: [write_off(2, 1)],
      agreements: [Agreement { variant: 2, units: 7 }],
    }).product

  expect fed(first, levels) == "1:1 4:0, 2:2 not_transferred, 3:4 not_transferred"

  unresolved = edited(fan_with_grafite(), [merge("Cor", "Azul", "Preto")])
  last = unresolved.apply(Change { edits, resolutions: [transfer(2, 1)] }).product
  expect fed(last, [(1, 1), (2, 2), (4, 4)]) == "1:3 3:3, 4:4 not_transferred"
  expect fed(last, [(4, 4)]) == "1:9 3:3, 4:4 not_transferred"
}

test "a variant with no stock is transferred only if a resolution says so" {
  var change = Change {
    edits: [merge("Cor", "Grafite", "Preto"), merge("Cor", "Azul", "Preto")],
    resolutions: [write_off(3, 2)],
    agreements: [Agreement { variant: 3, units: 3 }],
  }

  levels = [(2, 6), (3, 3), (4, 10)]
  expect fed(fan_with_grafite().apply(change).product, levels)
    == "1:5 2:6, 3:3 not_transferred, 4:10 not_transferred"
  change.resolutions.push(transfer(4, 2))
  expect fed(fan_with_grafite().apply(change).product, levels) == "1:5 2:16, 3:3 not_transferred"
}

test "withdrawn and unrecorded identifiers are skipped, lowest first" {
  removal = Change {
    edits: [remove("Cor", "Preto")],
    agreements: [Agreement { variant: 2, units: 7 }],
  }

  product = edited(merged_fan().apply(removal).product, [add_value("Cor", "Preto")])
  expect fed(product, [(3, 1), (2, 6), (5, 2)]) == "1:5 4:0 5:2, 2:6 withdrawn, 3:1 withdrawn"

  older = Listing { ..Listing.of(merged_fan()), records: none }.load()
  expect fed(older, [(5, 1), (3, 1), (0, 2), (-1, 3)])
    == "1:5 2:7 4:0, -1:3 unknown, 0:2 unknown, 3:1 unrecorded, 5:1 unknown"
}

test "a negative level or a sum that overflows refuses the feed" {
  most = Int.max_value()
  expect fed(merged_fan(), [(1, 8), (99, -1)]) fails :negative_stock(99)
  expect fed(merged_fan(), [(1, -1), (1, 8)]) fails :negative_stock(1)
  expect fed(merged_fan(), [(1, 8), (2, most), (3, 1)]) fails :too_much_stock(2)
  expect fed(merged_fan(), [(1, most), (2, most), (3, 1), (2, most - 1), (9, most)])
    == "1:{most} 2:{most} 4:0, 9:{most} unknown"
}
