// One product, and the changes that its seller makes. Each change returns a new product, so one
// that's refused partway leaves nothing behind.

import json { Json }
import ./agreements { Agreed, Agreement, are_unambiguous, may_write_off }
import ./combinations { Combination }
import ./edits {
  Draft, Edit, all_placed, is_cosmetic, is_withdrawal, keeps_exclusions, may_add_variants,
}
import ./enumeration { combinations_within, valid_combinations }
import ./exclusions { Exclusions }
import ./goods { Goods, after_edits, are_goods, goods_of, is_place_of, places_are_goods }
import ./history { History, is_retired }
import ./labels { Labels }
import ./matrix {
  Matrix, Plan, Resolution, Stock, Variant, VariantId, may_become, follows, goes_as_resolved,
  has_stock_from, has_unchanged_stock, is_handled, is_named, survivors_lose_nothing, total_stock,
}
import ./options { Options }
import ./problem { Problem }
import ./report { Report, Retirement }
import ./routes { Route }

// A change may not grow a listing past this. One that was stored with more still loads.
const max_variants = 100_000

pub type Product {
  pub readonly options: Options,
  pub readonly excluded: Exclusions,
  pub readonly matrix: Matrix,
  pub readonly history: History,
}
  claim @excluded.fit(@options)
  claim @history.fits(@matrix)

  // There's a variant for every combination that isn't excluded, and for no other.
  claim every variant in @matrix.variants { @excluded.allow(@options, variant.values) }
  claim every values: Combination {
    if @excluded.allow(@options, values) {
      any variant in @matrix.variants { variant.values == values }
    }
  }

// The edits are made in order, and collisions are judged once, after the last. A resolution is
// either for one of those, or a late transfer for an earlier change's collapse.
pub data Change is Json {
  edits: List<Edit> = [],
  resolutions: List<Resolution> = [],
  agreements: List<Agreement> = [],
}

// A valid change, worked out. It may still lack resolutions or agreements.
data Proposal { draft: Draft, plan: Plan, agreed: Agreed }

pub data Applied { product: Product, report: Report }
pub data StockLevel is Json { variant: VariantId, stock: Int }

pub fn Product.new() -> Product {
  Product { options: Options(), excluded: Exclusions(), matrix: Matrix(), history: History() }
}

// Fails unless the variants are exactly the combinations that aren't excluded.
pub fn Product.restore(
  take options: Options,
  take excluded: Exclusions,
  take matrix: Matrix,
  take history: History,
) -> Product {
  proved require excluded.fit(options) and history.fits(matrix)
  claim if succeeds {
    identical(result.options, options)
      and identical(result.excluded, excluded)
      and result.matrix == matrix
      and identical(result.history, history)
  }

  route = Route.of(excluded, options, matrix.variants.size)
  valid = Set.of(valid_combinations(excluded, options, route))
  if valid.is_empty() { fail Problem.nothing_left }
  if matrix.variants.first_where(variant => not valid.has(variant.values)) is some(stray) {
    fail Problem.bad_listing("variant {stray.id} is excluded, or lacks a choice")
  }

  if matrix.variants.size != valid.size {
    fail Problem.bad_listing("{valid.size} combinations have only {matrix.variants.size} variants")
  }

  proof pigeonhole(matrix.variants, variant => variant.values, valid.keys())
  Product { options, excluded, matrix, history }
}

pub fn Product.preview(self, change: Change) -> Report {
  claim if succeeds { result.marks_unagreed(change.agreements) }

  Proposal { draft, plan, agreed } = @propose(change)
  @report(draft, plan, agreed)
}

// What the edits make of one of this product's variants, or none if they withdraw it.
pub spec fn Product.goods_after(self, variant: Variant, edits: [Edit]) -> Goods? {
  after_edits(goods_of(@options, variant.values), variant.id, edits)
}

pub spec fn Product.collide(self, a: Variant, b: Variant, edits: [Edit]) -> Bool {
  a.id != b.id
    and @goods_after(a, edits) is not none
    and @goods_after(a, edits) == @goods_after(b, edits)
}

// `id` is the variant with these goods, or none if there are none.
pub spec fn Product.has_goods(self, id: VariantId?, goods: Goods?) -> Bool {
  expected = goods else return id is none
  any variant in @matrix.variants {
    id == variant.id and are_goods(@options, variant.values, expected)
  }
}

// The seller has agreed to lose the stock of each variant that's withdrawn or resolved as a
// write-off.
spec fn Product.has_every_agreement(self, change: Change) -> Bool {
  every variant in @matrix.variants {
    if @goods_after(variant, change.edits) is none
        or is_handled(variant.id, :write_off, change.resolutions) {
      may_write_off(variant.stock, variant.id, change.agreements)
    }
  }
}

// The current variant that an identifier leads to.
pub spec fn Product.leads_to(self, id: VariantId) -> VariantId? {
  if @matrix.is_current(id) { id } else { @history.retirees.get(id)?.survivor }
}

// The same, if every collapse on the way was a transfer, at the time or later.
pub spec fn Product.counts_for(self, id: VariantId) -> VariantId? {
  if @history.retirees.get(id) is some(retiree) and not retiree.is_transferred {
    none
  } else {
    @leads_to(id)
  }
}

pub fn Product.apply(self, change: Change) -> Applied {
  spec for_collisions = change.resolutions.filter(word => not @history.is_late_transfer(word))

  // --- Identifiers ---

  // An identifier is never put on other goods, whatever edits the change has.
  claim if succeeds {
    every before in @matrix.variants {
      every after in result.product.matrix.variants {
        if after.id == before.id {
          is_place_of(result.product.options, after.values, @goods_after(before, change.edits))
        }
      }
    }
  }

  // A variant keeps its identifier, unless it's withdrawn or another becomes the same goods.
  claim if succeeds {
    every before in @matrix.variants {
      if @goods_after(before, change.edits) is not none
          and every other in @matrix.variants { not @collide(before, other, change.edits) } {
        any after in result.product.matrix.variants { after.id == before.id }
      }
    }
  }

  // Renaming and reordering leave each variant as it was, and add none.
  claim if succeeds and every step in change.edits { is_cosmetic(step) } {
    result.product.matrix.next_id == @matrix.next_id
      and every before in @matrix.variants { result.product.matrix.variants.has(before) }
  }

  // A retired identifier never comes back.
  claim if succeeds { result.product.matrix.next_id >= @matrix.next_id }
  claim if succeeds {
    every after in result.product.matrix.variants {
      after.id >= @matrix.next_id or any before in @matrix.variants { before.id == after.id }
    }
  }

  // --- Collisions ---

  // Two stocked variants never become the same goods without the seller's word.
  claim if succeeds {
    every a in @matrix.variants {
      every b in @matrix.variants {
        if a.stock > 0 and b.stock > 0 and @collide(a, b, change.edits) {
          any word in change.resolutions { word.variant == a.id or word.variant == b.id }
        }
      }
    }
  }

  // A variant goes only to an existing one with its goods, and if it has stock, only to the one
  // that the seller chose.
  claim if succeeds {
    every before in @matrix.variants {
      if @goods_after(before, change.edits) is some(goods) {
        any kept in result.product.matrix.variants {
          are_goods(result.product.options, kept.values, goods)
            and kept.id < @matrix.next_id
            and may_become(before, kept.id, change.resolutions)
        }
      }
    }
  }

  // A resolution is accepted only as a transfer from a merged identifier into the variant that it
  // leads to, or for two variants that collide.
  claim if succeeds {
    every word in change.resolutions {
      (word.stock is :transfer
          and not @matrix.is_current(word.variant)
          and @leads_to(word.variant) == word.into)
        or any a in @matrix.variants {
          any b in @matrix.variants {
            a.id == word.variant and b.id == word.into and @collide(a, b, change.edits)
          }
        }
    }
  }

  // Each resolution of a collision is carried out.
  claim if succeeds { follows(for_collisions, result.product.matrix.variants) }

  // Only collisions and write-offs stop a change that has a preview. The seller's word ends both.
  claim if @preview(change) returns _
      and @has_every_agreement(change)
      and every a in @matrix.variants {
        every b in @matrix.variants {
          if a.stock > 0 and @collide(a, b, change.edits) { is_named(a.id, for_collisions) }
        }
      } {
    succeeds
  }

  // --- Stock ---

  // Unless the seller withdraws or resolves something, no stocked variant goes or changes its
  // stock.
  claim if succeeds
      and for_collisions.is_empty()
      and every step in change.edits { not is_withdrawal(step) } {
    every before in @matrix.variants {
      if before.stock > 0 { has_unchanged_stock(result.product.matrix.variants, before) }
    }
  }

  // Stock moves only as the resolutions say.
  claim if succeeds {
    has_stock_from(result.product.matrix.variants, @matrix.variants, for_collisions)
  }

  // Every unit is still in stock, or the report says that it's written off.
  claim if succeeds {
    total_stock(result.product.matrix.variants) + result.report.retire.sum(gone => gone.written_off)
      == total_stock(@matrix.variants)
  }

  // However a variant's stock would be lost, the seller has agreed to lose that much of it.
  claim if succeeds {
    every before in @matrix.variants {
      (any after in result.product.matrix.variants {
        after.id == before.id and after.stock >= before.stock
      })
        or is_handled(before.id, :transfer, change.resolutions)
        or may_write_off(before.stock, before.id, change.agreements)
    }
  }

  // No agreement is negative, and no variant has two.
  claim if succeeds { are_unambiguous(change.agreements) }

  // --- Options and exclusions ---

  // No edit makes two options, or two values of an option, that differ only in accents.
  claim if succeeds { result.product.options.adds_no_twins(@options) }

  // Renaming, reordering and adding leave the exclusions alone.
  claim if succeeds and every step in change.edits { keeps_exclusions(step) } {
    identical(result.product.excluded, @excluded)
  }

  // A new exclusion is recorded.
  claim if succeeds and change.edits.last() is some(:exclude(rules)) {
    result.product.excluded.include(rules.combinations, result.product.options)
  }

  // Whatever edits it has, a change doesn't grow a listing past 100,000 variants.
  claim if succeeds {
    result.product.matrix.variants.size <= max(100_000, @matrix.variants.size)
  }

  // --- The report and the records ---

  // The report has the variants that are on sale.
  claim if succeeds {
    result.report.lists(result.product.matrix.variants, result.product.options)
  }

  // A feed that follows it never creates a variant that it has, or updates one that it hasn't.
  claim if succeeds {
    (every added in result.report.appear { added.id >= @matrix.next_id })
      and (every kept in result.report.survive { kept.id < @matrix.next_id })
      and result.report.survive.size + result.report.appear.size
        == result.product.matrix.variants.size
  }

  // It retires just the old variants that are gone.
  claim if succeeds {
    every before in @matrix.variants {
      (any gone in result.report.retire { gone.variant.shows(before, @options) })
        == every after in result.product.matrix.variants { after.id != before.id }
    }
  }

  // Each retirement is of an old variant, so a feed never takes down one that's on sale.
  claim if succeeds {
    every gone in result.report.retire {
      gone.variant.is_among(@matrix.variants, @options)
        and every after in result.product.matrix.variants { after.id != gone.variant.id }
    }
  }

  // A retirement's `into` is the variant with the goods that the edits make of it, if any.
  claim if succeeds {
    every gone in result.report.retire {
      any before in @matrix.variants {
        before.id == gone.variant.id
          and result.product.has_goods(gone.into, @goods_after(before, change.edits))
      }
    }
  }

  // That's also the one that its resolution names.
  claim if succeeds {
    every gone in result.report.retire {
      goes_as_resolved(gone.variant.id, gone.into, change.resolutions)
    }
  }

  // The history gains those retirements, and the change's late transfers.
  claim if succeeds {
    result.product.history.continues(@history, result.report.retire, change.resolutions)
  }

  Proposal { draft, plan, agreed } = @propose(change)
  proof unfold Product.plan
  proof collisions_share_places(self, draft, change.edits)
  prove every word in for_collisions { change.resolutions.has(word) }
  prove every word in change.resolutions {
    @history.is_late_transfer(word) or for_collisions.has(word)
  }

  if not plan.unresolved.is_empty() {
    spec id = plan.unresolved[0]
    prove not is_named(id, for_collisions)

    fail Problem.collision(plan.unresolved)
  }

  if plan.retired.first_where(gone => not agreed.covers(gone)) is some(gone) {
    prove not may_write_off(gone.variant.stock, gone.variant.id, change.agreements)
    prove not @has_every_agreement(change)
    fail Problem.unagreed_write_off(gone.variant.id, gone.variant.stock)
  }

  proof survivors_lose_nothing(@matrix, plan.after.variants, for_collisions)

  prove every at, before in @matrix.variants {
    if for_collisions.is_empty() and before.stock > 0 and draft.places[at] is not none {
      has_unchanged_stock(plan.after.variants, before)
    }
  }

  prove if every step in change.edits { is_cosmetic(step) } {
    every before in @matrix.variants { plan.after.variants.has(before) }
  } by {
    prove for_collisions.is_empty()
  }

  prove every kept in plan.after.variants {
    (kept.id < @matrix.next_id) == draft.places.has(kept.values)
  }

  // An old identifier is at the place where the draft has it. Without this, the search is long.
  prove every at, before in @matrix.variants {
    every after in plan.after.variants {
      if after.id == before.id {
        draft.places[at] == after.values
          and is_place_of(draft.options, after.values, @goods_after(before, change.edits))
      }
    }
  }

  prove every gone in plan.retired { not @history.retirees.has(gone.variant.id) }
  prove every gone in plan.retired {
    goes_as_resolved(gone.variant.id, gone.into, change.resolutions)
  }

  report = @report(draft, plan, agreed)

  // A large change is near the memory limit here, so make room for its records.
  drop(take draft.places)
  drop(take plan.retired)
  matrix = take plan.after

  history = @history_after(report.retire, change.resolutions, matrix)
  product = Product { options: draft.options, excluded: draft.excluded, matrix, history }

  Applied { product, report }
}

// If a variant is given twice, the later level wins.
pub fn Product.with_stock(self, levels: [StockLevel]) -> Product {
  claim succeeds == every level in levels {
    level.stock >= 0 and any variant in @matrix.variants { variant.id == level.variant }
  }

  claim if succeeds {
    identical(result.options, @options)
      and identical(result.excluded, @excluded)
      and identical(result.history, @history)
      and is_restocked(@matrix, result.matrix, levels)
  }

  var matrix = @matrix
  for level in levels {
    stock = Stock.of(level.stock) else fail Problem.negative_stock(level.variant)
    matrix.set_stock(level.variant, stock)
  }

  Product { options: @options, excluded: @excluded, matrix, history: @history }
}

// Nothing has changed but the stock of the variants that `levels` names.
spec fn is_restocked(before: Matrix, after: Matrix, levels: [StockLevel]) -> Bool {
  after.next_id == before.next_id
    and after.variants.size == before.variants.size
    and every at, variant in before.variants {
      after.variants[at].id == variant.id
        and after.variants[at].values == variant.values
        and after.variants[at].stock == latest_level(levels, variant.id, variant.stock)
    }
}

pub spec fn latest_level(levels: [StockLevel], id: VariantId, otherwise: Int) -> Int {
  claim (any level in levels { level.variant == id and level.stock == result })
    or (result == otherwise and every level in levels { level.variant != id })

  last = levels.last() else return otherwise
  if last.variant == id {
    last.stock
  } else {
    latest_level(levels[..levels.size - 1], id, otherwise)
  }
}

// The draft has each variant where the edits should take it.
spec fn Product.is_drafted(self, draft: Draft, edits: [Edit]) -> Bool {
  draft.places.size == @matrix.variants.size and every at, variant in @matrix.variants {
    is_place_of(draft.options, draft.places[at], @goods_after(variant, edits))
  }
}

proof fn collisions_share_places(product: Product, draft: Draft, edits: [Edit]) {
  require draft.is_sound(), product.is_drafted(draft, edits)
  claim every i, a in product.matrix.variants {
    every j, b in product.matrix.variants {
      product.collide(a, b, edits)
        == (i != j and draft.places[i] is not none and draft.places[i] == draft.places[j])
    }
  } by {
    if draft.places[i] is some(first)
        and draft.places[j] is some(second)
        and product.goods_after(a, edits) is some(a_goods)
        and product.goods_after(b, edits) is some(b_goods) {
      places_are_goods(draft.options, first, second, a_goods, b_goods)
    }
  }
}

fn Product.propose(self, change: Change) -> Proposal {
  draft = @draft(change.edits)
  for_collisions = @history.without_late_transfers(change.resolutions)
  plan = @plan(change.edits, for_collisions, draft)
  agreed = Agreed.of(change.agreements, for_collisions, @matrix, draft.places, plan)
  Proposal { draft, plan, agreed }
}

fn Product.draft(self, edits: [Edit]) -> Draft {
  claim if succeeds { result.is_sound() and @is_drafted(result, edits) }
  claim if succeeds { result.options.adds_no_twins(@options) }

  claim if succeeds and every step in edits { is_cosmetic(step) } {
    every at, variant in @matrix.variants { result.places[at] == variant.values }
  }

  claim if succeeds and every step in edits { not is_withdrawal(step) } {
    all_placed(result.places)
  }

  claim if succeeds and every step in edits { is_cosmetic(step) } {
    every values: Combination {
      if result.options.is_full(values) { @options.is_full(values) }
    }
  }

  claim if succeeds and every step in edits { keeps_exclusions(step) } {
    identical(result.excluded, @excluded)
  }

  claim if succeeds and edits.last() is some(:exclude(rules)) {
    result.excluded.include(rules.combinations, result.options)
  }

  places = @matrix.variants.map(variant => some(variant.values))
  var draft = Draft { options: @options, excluded: @excluded, places }
  for done, step in edits {
    // Each variant is at the goods that the edits so far make of it.
    invariant every at, variant in @matrix.variants {
      is_place_of(draft.options, draft.settled().places[at], @goods_after(variant, edits[..done]))
    }

    draft.apply(step, @matrix)
  }

  draft.settle()
  draft
}

fn Product.plan(self, edits: [Edit], resolutions: [Resolution], draft: Draft) -> Plan {
  proved require draft.is_sound()
  claim if succeeds {
    result.after.variants.size <= max(max_variants, @matrix.variants.size)
  }

  limit = max(max_variants, @matrix.variants.size)
  valid = combinations_within(limit, draft.excluded, draft.options, edits.any(may_add_variants))

  // An exclusion with no choices, as a broken feed might send, would retire the whole listing.
  if valid.is_empty() { fail Problem.nothing_left }
  plan = @matrix.plan(draft.places, valid, resolutions)
  proof pigeonhole(plan.after.variants, variant => variant.values, valid)
  plan
}

fn Product.report(self, draft: Draft, plan: Plan, agreed: Agreed) -> Report {
  Report.of(@matrix, draft.places, plan, agreed, Labels.of(@options), Labels.of(draft.options))
}

// `after` has the variants that a change leaves, and `retire` has the others.
fn Product.history_after(
  self,
  retire: [Retirement],
  resolutions: [Resolution],
  after: Matrix,
) -> History {
  proved require after.next_id >= @matrix.next_id
  proved require every variant in after.variants {
    variant.id >= @matrix.next_id or @matrix.is_current(variant.id)
  }

  proved require every variant in @matrix.variants {
    after.is_current(variant.id) or is_retired(variant.id, retire)
  }

  proved require every gone in retire {
    @matrix.is_current(gone.variant.id)
      and not after.is_current(gone.variant.id)
      and if gone.into is some(into) { after.is_current(into) }
  }

  claim result.continues(@history, retire, resolutions) and result.fits(after)

  var history = @history
  history.record(retire, resolutions)
  history
}
