// A warehouse's stock levels, some of which may be for identifiers that have retired.

import json { Json }
import ./matrix { Stock, VariantId }
import ./problem { Problem }
import ./product { Product, StockLevel }

pub type Reason = unknown | unrecorded | withdrawn | not_transferred | survivor_missing
pub data Skipped is Json { variant: VariantId, stock: Int, reason: Reason }

// `skipped` has the lowest identifier first.
pub data Imported { product: Product, skipped: List<Skipped> }

type Destination = counted(VariantId) | skipped(Reason)

// If an identifier is given twice, its later level counts.
pub fn import_feed(product: Product, feed: [StockLevel]) -> Imported {
  levels = levels_of(feed)
  var totals = Map<VariantId, Stock>(), skipped = List<Skipped>()
  for id in levels.keys().sorted() {
    match destination(product, id, levels) {
      :counted(variant) => totals[variant] = (totals.get(variant) else 0).checked_add(levels[id])
        else fail Problem.too_much_stock(variant)
      :skipped(reason) => skipped.push(Skipped { variant: id, stock: levels[id], reason })
    }
  }

  restocked = product.with_stock(totals.map((variant, stock) => StockLevel { variant, stock }))
  Imported { product: restocked, skipped }
}

fn levels_of(feed: [StockLevel]) -> Map<VariantId, Stock> {
  var levels = Map<VariantId, Stock>()
  for level in feed {
    levels[level.variant] = Stock.of(level.stock) else fail Problem.negative_stock(level.variant)
  }

  levels
}

fn destination(product: Product, id: VariantId, levels: Map<VariantId, Stock>) -> Destination {
  if not 1 <= id < product.matrix.next_id { return :skipped(:unknown) }
  if product.matrix.has(id) { return :counted(id) }

  retiree = product.history.retirees.get(id) else return :skipped(:unrecorded)
  survivor = retiree.survivor else return :skipped(:withdrawn)
  if not retiree.is_transferred { return :skipped(:not_transferred) }
  if levels.has(survivor) { :counted(survivor) } else { :skipped(:survivor_missing) }
}
