// A warehouse's stock levels, some of which may be for identifiers that have retired.

import json { Json }
import ./matrix { Stock, VariantId }
import ./problem { Problem }
import ./product { Product, StockLevel, latest_level }

pub type Reason = unknown | unrecorded | withdrawn | not_transferred | survivor_missing
pub data Skipped is Json { variant: VariantId, stock: Int, reason: Reason }

// `skipped` has the lowest identifier first.
pub data Imported { product: Product, skipped: List<Skipped> }

type Destination = counted(VariantId) | skipped(Reason)

// If an identifier is given twice, its later level counts.
pub fn import_feed(product: Product, feed: [StockLevel]) -> Imported {
  claim succeeds
    == ((every level in feed { level.stock >= 0 }) and every variant in product.matrix.variants {
      units_for(variant.id, product, feed, ids_in(feed)) <= Int.max_value()
    })

  // Nothing changes but the stock of the current variants that are in the feed.
  claim if succeeds {
    identical(result.product.options, product.options)
      and identical(result.product.excluded, product.excluded)
      and identical(result.product.history, product.history)
      and result.product.matrix.next_id == product.matrix.next_id
      and result.product.matrix.variants.size == product.matrix.variants.size
      and every at, before in product.matrix.variants {
        after = result.product.matrix.variants[at]
        after.id == before.id
          and after.values == before.values
          and after.stock
            == if is_given(before.id, feed) {
              units_for(before.id, product, feed, ids_in(feed))
            } else {
              before.stock
            }
      }
  }

  // Each identifier that isn't counted is reported once, lowest first, with its level.
  claim if succeeds {
    result.skipped.map(line => line.variant)
        == ids_in(feed).filter(id => not is_counted(id, product, feed))
      and every line in result.skipped { line.stock == latest_level(feed, line.variant, 0) }
  }

  levels = levels_of(feed)
  ids = ids_in(feed)
  var totals = Map<VariantId, Stock>(), skipped = List<Skipped>()
  for done, id in ids {
    invariant every variant: VariantId {
      (totals.get(variant) else 0) == units_for(variant, product, feed, ids[..done])
    }

    invariant every variant, _ in totals {
      product.matrix.is_current(variant) and levels.has(variant)
    }

    invariant every earlier in ids[..done] {
      if product.matrix.is_current(earlier) { totals.has(earlier) }
    }

    match destination(product, id, levels) {
      :counted(variant) => {
        total = totals.get(variant) else 0
        totals[variant] = total.checked_add(levels[id]) else fail Problem.too_much_stock(variant)
      }
      :skipped(reason) => skipped.push(Skipped { variant: id, stock: levels[id], reason })
    }
  }

  sums = totals.map((variant, stock) => StockLevel { variant, stock })
  prove every id: VariantId { is_given(id, sums) == totals.has(id) }
  Imported { product: product.with_stock(sums), skipped }
}

spec fn is_given(id: VariantId, feed: [StockLevel]) -> Bool {
  any level in feed { level.variant == id }
}

spec fn is_counted(id: VariantId, product: Product, feed: [StockLevel]) -> Bool {
  product.counts_for(id) is some(variant) and is_given(variant, feed)
}

// Adds up the levels of those `ids` that are counted for this variant.
spec fn units_for(
  variant: VariantId,
  product: Product,
  feed: [StockLevel],
  ids: [VariantId],
) -> Int {
  ids.sum(id => if product.counts_for(id) == variant and is_given(variant, feed) {
    latest_level(feed, id, 0)
  } else {
    0
  })
}

// Returns each identifier once, lowest first.
fn ids_in(feed: [StockLevel]) -> List<VariantId> {
  claim every id: VariantId { result.has(id) == is_given(id, feed) }
  claim every j in 0..result.size {
    every i in 0..j { result[i] < result[j] }
  }

  Set.of(feed.map(level => level.variant)).keys().sorted()
}

fn levels_of(feed: [StockLevel]) -> Map<VariantId, Stock> {
  claim succeeds == every level in feed { level.stock >= 0 }
  claim if succeeds {
    every id: VariantId { result.has(id) == is_given(id, feed) }
  }

  claim if succeeds {
    every id, stock in result { stock == latest_level(feed, id, 0) }
  }

  var levels = Map<VariantId, Stock>()
  for level in feed {
    levels[level.variant] = Stock.of(level.stock) else fail Problem.negative_stock(level.variant)
  }

  levels
}

fn destination(product: Product, id: VariantId, levels: Map<VariantId, Stock>) -> Destination {
  claim match result {
    :counted(variant) =>
      product.counts_for(id) == variant and (variant == id or levels.has(variant))
    :skipped(_) => not (product.counts_for(id) is some(variant) and levels.has(variant))
  }

  if not 1 <= id < product.matrix.next_id { return :skipped(:unknown) }
  if product.matrix.has(id) { return :counted(id) }

  retiree = product.history.retirees.get(id) else return :skipped(:unrecorded)
  survivor = retiree.survivor else return :skipped(:withdrawn)
  if not retiree.is_transferred { return :skipped(:not_transferred) }
  if levels.has(survivor) { :counted(survivor) } else { :skipped(:survivor_missing) }
}
