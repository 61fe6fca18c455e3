// Rules about several calls, on the functions that Go calls.

import json
import ./core/goods { are_goods, choices_are_goods, goods_of }
import ./core/history { is_retired, late_transfer_is_left_out }
import ./core/listing { Listing }
import ./core/matrix { Resolution, VariantId }
import ./core/product { Change, Product }
import ./variants { load, save }

// Storing a product as JSON and loading it keeps each identifier with its stock and its names, and
// keeps `next_id`.
pub proof fn storage_keeps_the_variants(product: Product) {
  claim if load(save(product)) returns loaded {
    loaded.matrix.next_id == product.matrix.next_id
      and loaded.matrix.variants.size == product.matrix.variants.size
      and every at, before in product.matrix.variants {
        loaded.matrix.variants[at].id == before.id
          and loaded.matrix.variants[at].stock == before.stock
          and are_goods(
            loaded.options,
            loaded.matrix.variants[at].values,
            goods_of(product.options, before.values),
          )
      }
  }

  if load(save(product)) returns loaded {
    listing = Listing.of(product)

    // The JSON reads back as the same listing, whose variants are in order.
    prove json.decode_saved<Listing>(save(product)) == listing
    prove every j, later in listing.variants {
      every i in 0..j { listing.variants[i].id < later.id }
    }

    prove listing.shows(product) and listing.shows(loaded)
    prove every at, before in product.matrix.variants {
      are_goods(
        loaded.options,
        loaded.matrix.variants[at].values,
        goods_of(product.options, before.values),
      )
    } by {
      choices_are_goods(
        listing.variants[at].choices,
        product.options,
        before.values,
        loaded.options,
        loaded.matrix.variants[at].values,
      )
    }
  }
}

// A change that's accepted does what its preview said.
pub proof fn preview_is_true(product: Product, change: Change) {
  claim if product.apply(change) returns applied { product.preview(change) == applied.report }
}

// Storing and loading keeps the record of each retired identifier. With the variants, those are all
// that tracing and feeds go by.
pub proof fn storage_keeps_the_history(product: Product) {
  claim if load(save(product)) returns loaded {
    loaded.history.choices == product.history.choices and every id: VariantId {
      loaded.history.retirees.get(id) == product.history.retirees.get(id)
    }
  }

  if load(save(product)) returns loaded {
    prove json.decode_saved<Listing>(save(product)) == Listing.of(product)
    prove loaded.history.retirees.values() == product.history.retirees.values()
  }
}

// Whatever a change does, an identifier goes on leading to the same goods. One that leads nowhere
// never leads anywhere again.
pub proof fn old_identifiers_follow_their_goods(product: Product, change: Change, id: VariantId) {
  require id < product.matrix.next_id
  claim if product.apply(change) returns applied {
    (if product.leads_to(id) is none { applied.product.leads_to(id) is none })
      and every before in product.matrix.variants {
        if product.leads_to(id) == before.id {
          applied.product.has_goods(
            applied.product.leads_to(id),
            product.goods_after(before, change.edits),
          )
        }
      }
  }

  if product.apply(change) returns applied and product.leads_to(id) is some(from) {
    // The identifier goes wherever its current variant does. Without this, the search is long.
    prove product.matrix.is_current(from) and not product.history.retirees.has(from)
    prove is_retired(from, applied.report.retire) == not applied.product.matrix.is_current(from)
    prove id == from or not is_retired(id, applied.report.retire)
    prove applied.product.leads_to(id) == applied.product.leads_to(from)
  }
}

// A change records each variant that it retires, and forgets no record.
pub proof fn nothing_is_forgotten(product: Product, change: Change, id: VariantId) {
  claim if product.apply(change) returns applied {
    applied.product.history.retirees.has(id)
      == (product.history.retirees.has(id)
        or (product.matrix.is_current(id) and not applied.product.matrix.is_current(id)))
  }
}

// A feed starts to count an identifier just when the seller transfers it into the variant that it
// leads to. The variant that gets its units changes only by a transfer that names that variant.
pub proof fn units_move_only_by_transfer(
  product: Product,
  change: Change,
  id: VariantId,
  to: VariantId,
) {
  require id < product.matrix.next_id
  claim if product.apply(change) returns applied {
    (applied.product.counts_for(id) == to)
      == (product.leads_to(id) is some(from)
        and (product.counts_for(id) == from
          or change.resolutions.has(Resolution { variant: id, into: from, stock: :transfer }))
        and ((from == to and applied.product.matrix.is_current(to))
          or change.resolutions.has(Resolution { variant: from, into: to, stock: :transfer })))
  }

  if product.apply(change) returns applied and product.leads_to(id) is some(from) {
    // A variant that's current has no late transfer, so any resolution retires it.
    prove product.matrix.is_current(from) and not product.history.retirees.has(from)
    prove every word in change.resolutions {
      if word.variant == from { not applied.product.matrix.is_current(from) }
    }

    prove is_retired(from, applied.report.retire) == not applied.product.matrix.is_current(from)

    // It goes where its resolution says. Without this, the search is long.
    prove every word in change.resolutions {
      if word.variant == from { applied.product.leads_to(from) == word.into }
    }

    prove (applied.product.counts_for(from) == to)
      == ((from == to and applied.product.matrix.is_current(to))
        or change.resolutions.has(Resolution { variant: from, into: to, stock: :transfer }))
    prove id == from or not is_retired(id, applied.report.retire)
  }
}

// No merged identifier is cut off from its feed for good. Any change that's accepted may transfer
// it too, and then has the same report, and leaves the same variants and stock.
pub proof fn a_transfer_is_never_too_late(
  product: Product,
  change: Change,
  late: Resolution,
  longer: Change,
) {
  require late.stock is :transfer,
    not product.matrix.is_current(late.variant),
    product.leads_to(late.variant) == late.into
  require every word in change.resolutions { word.variant != late.variant }
  require longer.edits == change.edits,
    longer.agreements == change.agreements,
    longer.resolutions == change.resolutions + [late]
  claim if product.apply(longer) fails _ { not (product.apply(change) returns _) }
  claim if product.apply(change) returns plain and product.apply(longer) returns applied {
    applied.report == plain.report and applied.product.matrix == plain.product.matrix
  }

  late_transfer_is_left_out(product.history, change.resolutions, late, longer.resolutions)
}
