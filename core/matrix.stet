// A product's variants, and what becomes of their identifiers and stock when they're rearranged.

import ./combinations { Combination }
import ./problem { Problem }

pub type VariantId = Int
pub type Stock = Int where it >= 0

pub data Variant { id: VariantId, values: Combination, stock: Stock }

// The variants are in order of their identifiers, which is also oldest first.
pub type Matrix { pub readonly variants: List<Variant>, pub readonly next_id: VariantId }
  claim is_in_order(@variants) and are_distinct(@variants)
  claim every variant in @variants { variant.id < @next_id }

  // Go writes 0 for no variant, as in a collision that the seller has yet to resolve.
  claim @next_id >= 1 and every variant in @variants { variant.id >= 1 }

spec fn is_in_order(variants: [Variant]) -> Bool {
  every j in 0..variants.size {
    every i in 0..j { variants[i].id < variants[j].id }
  }
}

spec fn are_distinct(variants: [Variant]) -> Bool {
  every j in 0..variants.size {
    every i in 0..j { variants[i].values != variants[j].values }
  }
}

// The seller's word that `variant` may collapse into `into`, which keeps its identifier.
pub data Resolution { variant: VariantId, into: VariantId, stock: StockHandling }
pub type StockHandling = transfer | write_off

// `into` is the variant that this one collapsed into, if any.
pub data Retired { variant: Variant, into: VariantId?, written_off: Stock }

// `unresolved` has each stocked variant that would collapse without the seller's word. The plan
// can only be carried out if there are none.
pub data Plan { after: Matrix, retired: List<Retired>, unresolved: List<VariantId> }

// A product without options has one variant.
pub fn Matrix.new() -> Matrix {
  claim result.variants == [Variant { id: 1, values: [], stock: 0 }]

  Matrix { variants: [Variant { id: 1, values: [], stock: 0 }], next_id: 2 }
}

// Takes up variants that already have identifiers, in any order.
pub fn Matrix.restore(stored: [Variant], next_id: VariantId) -> Matrix {
  claim if succeeds {
    result.next_id == next_id and result.variants == stored.sorted_by(each => each.id)
  }

  if next_id < 1 { fail Problem.bad_listing("next_id is below 1") }

  var variants = List<Variant>(), taken = Set<Combination>()
  for variant in stored.sorted_by(each => each.id) {
    id = variant.id
    if not 1 <= id < next_id {
      fail Problem.bad_listing("{id} isn't from 1 to below next_id")
    }

    if variants.last() is some(last) and last.id >= id { fail Problem.repeated_variant(id) }
    if not taken.add(variant.values) {
      fail Problem.bad_listing("variant {id} has the same choices as another")
    }

    variants.push(variant)
  }

  Matrix { variants, next_id }
}

pub spec fn Matrix.is_current(self, id: VariantId) -> Bool {
  any variant in @variants { variant.id == id }
}

pub fn Matrix.has(self, id: VariantId) -> Bool {
  claim result == @is_current(id)

  _ = @position(id) catch _ { return false }
  true
}

pub fn Matrix.position(self, id: VariantId) -> Size {
  claim succeeds == any variant in @variants { variant.id == id }
  claim if succeeds { result < @variants.size and @variants[result].id == id }

  at = @variants.partition_point(variant => variant.id < id)
  if at == @variants.size or @variants[at].id != id { fail Problem.unknown_variant(id) }
  at
}

pub fn Matrix.set_stock(edit self, id: VariantId, stock: Stock) {
  claim succeeds == any variant in old @variants { variant.id == id }
  claim @next_id == old @next_id and @variants.size == old @variants.size
  claim every at, before in old @variants {
    @variants[at] == if before.id == id { Variant { ..before, stock } } else { before }
  }

  @variants[@position(id)].stock = stock
}

// Moves each variant to the combination at the same position in `places`, or retires it if that's
// none. Each of the `valid` combinations that's left empty gets a new variant.
pub fn Matrix.plan(
  self,
  places: [Combination?],
  valid: [Combination],
  resolutions: [Resolution],
) -> Plan {
  require places.size == @variants.size

  // An identifier stays with its variant, or else has never been used.
  claim if succeeds { result.after.next_id >= @next_id }
  claim if succeeds {
    every variant in result.after.variants {
      variant.id >= @next_id or has_moved(@variants, places, variant)
    }
  }

  // Each valid combination has a variant, and no new variant has any other.
  claim if succeeds {
    every values in valid {
      any variant in result.after.variants { variant.values == values }
    }
  }

  claim if succeeds {
    every variant in result.after.variants { variant.id < @next_id or valid.has(variant.values) }
  }

  // No identifier is given out unless a combination is left empty.
  claim if succeeds and every values in valid { places.has(values) } {
    result.after.next_id == @next_id
  }

  // A variant that has a place to itself keeps its identifier.
  claim if succeeds {
    every at, variant in @variants {
      if is_alone(places, at) {
        any kept in result.after.variants { kept.id == variant.id and places[at] == kept.values }
      }
    }
  }

  // A variant that has a place goes only to the one that keeps that place, and if it has stock,
  // only by a resolution that names them both.
  claim if succeeds and result.unresolved.is_empty() {
    every at, variant in @variants {
      if places[at] is some(place) {
        any kept in result.after.variants {
          kept.values == place and kept.id < @next_id and may_become(variant, kept.id, resolutions)
        }
      }
    }
  }

  // Only a stocked variant that shares a place, and that no resolution names, is unresolved.
  claim if succeeds {
    every id in result.unresolved {
      not is_named(id, resolutions) and is_stocked_rival(id, @variants, places)
    }
  }

  // Each resolution fits a collision and is carried out, and no other stock moves.
  claim if succeeds { follows(resolutions, result.after.variants) }
  claim if succeeds {
    every word in resolutions { fits_a_collision(word, @variants, places) }
  }

  claim if succeeds {
    has_stock_from(result.after.variants, @variants, resolutions)
  }

  // The retired variants are just those that are gone.
  claim if succeeds {
    every variant in @variants {
      (any gone in result.retired { gone.variant == variant })
        or any kept in result.after.variants { kept.id == variant.id }
    }
  }

  claim if succeeds {
    every gone in result.retired {
      @variants.has(gone.variant)
        and every kept in result.after.variants { kept.id != gone.variant.id }
    }
  }

  // Each goes into the variant that keeps its place, which is the one that its resolution names.
  claim if succeeds {
    every gone in result.retired { goes_as_resolved(gone.variant.id, gone.into, resolutions) }
  }

  claim if succeeds {
    every gone in result.retired {
      any at, variant in @variants {
        variant == gone.variant and is_keeper(gone.into, places[at], result.after.variants)
      }
    }
  }

  // Its stock is written off unless it's transferred, and that takes a withdrawal or a resolution.
  claim if succeeds {
    every gone in result.retired { loses_its_stock(gone, resolutions) }
  }

  claim if succeeds and result.unresolved.is_empty() {
    every gone in result.retired {
      gone.written_off == 0
        or is_handled(gone.variant.id, :write_off, resolutions)
        or any at, variant in @variants { variant == gone.variant and places[at] is none }
    }
  }

  // Every unit is still in stock, or is written off.
  claim if succeeds {
    total_stock(result.after.variants) + result.retired.sum(gone => gone.written_off)
      == total_stock(@variants)
  }

  keepers = @keepers(places, resolutions)
  stock = @stock_after(resolutions)
  resolved = Set.of(resolutions.map(resolution => resolution.variant))

  var variants = List<Variant>(), retired = List<Retired>(), unresolved = List<VariantId>()
  for at, variant in @variants {
    invariant every kept in variants {
      keepers.get(kept.values) == kept.id
        and has_moved(@variants, places, kept)
        and kept.id < @next_id
        and (at == @variants.size or kept.id < @variants[at].id)
    }

    invariant every i in 0..at {
      if places[i] is some(values) {
        if keepers.get(values) == @variants[i].id {
          any kept in variants {
            kept.id == @variants[i].id and kept.values == values and kept.stock == stock[i]
          }
        } else {
          @variants[i].stock == 0 or resolved.has(@variants[i].id) or not unresolved.is_empty()
        }
      }
    }

    invariant every i in 0..at {
      if places[i] is some(values) { keepers.has(values) }
    }

    // Each variant so far is either retired or kept.
    invariant every done in @variants[..at] {
      (any gone in retired { gone.variant == done }) or any kept in variants { kept.id == done.id }
    }

    // None is both.
    invariant every gone in retired {
      @variants[..at].has(gone.variant) and every kept in variants { kept.id != gone.variant.id }
    }

    invariant every gone in retired {
      any i in 0..at {
        @variants[i] == gone.variant
          and if places[i] is some(place) {
            gone.into is not none and gone.into == keepers.get(place)
          } else {
            gone.into is none
          }
      }
    }

    invariant every gone in retired { loses_its_stock(gone, resolutions) }
    invariant total_stock(variants) + retired.sum(gone => gone.written_off) == stock[..at].sum()

    values = places[at] else {
      retired.push(Retired { variant, into: none, written_off: stock[at] })
      continue
    }

    keeper = keepers[values]
    if keeper == variant.id {
      variants.push(Variant { id: variant.id, values, stock: stock[at] })
    } else {
      retired.push(Retired { variant, into: keeper, written_off: stock[at] })
      if variant.stock > 0 and not resolved.has(variant.id) { unresolved.push(variant.id) }
    }
  }

  prove every place, id in keepers {
    any kept in variants { kept.id == id and kept.values == place }
  }

  prove every at, variant in @variants {
    if places[at] is some(place) and unresolved.is_empty() {
      keepers.get(place) is some(id) and may_become(variant, id, resolutions)
    }
  }

  spec survivors = variants
  var after = Matrix { variants, next_id: @next_id }
  after.fill(valid)
  prove if every values in valid { places.has(values) } {
    after.variants.size == survivors.size
  } by {
    prove every values in valid {
      any kept in survivors { kept.values == values }
    }
  }

  Plan { after, retired, unresolved }
}

spec fn has_moved(before: [Variant], places: [Combination?], variant: Variant) -> Bool {
  any at in 0..min(before.size, places.size) {
    before[at].id == variant.id and places[at] == variant.values
  }
}

// `into` is the variant at this place, or none if there's no place.
pub spec fn is_keeper(into: VariantId?, place: Combination?, variants: [Variant]) -> Bool {
  values = place else return into is none
  any kept in variants { into == kept.id and kept.values == values }
}

spec fn is_alone(places: [Combination?], at: Int) -> Bool {
  0 <= at < places.size
    and places[at] is not none
    and every other in 0..places.size { other == at or places[other] != places[at] }
}

pub spec fn may_become(variant: Variant, kept: VariantId, resolutions: [Resolution]) -> Bool {
  kept == variant.id
    or variant.stock == 0
    or any word in resolutions { word.variant == variant.id and word.into == kept }
}

pub spec fn goes_as_resolved(id: VariantId, into: VariantId?, resolutions: [Resolution]) -> Bool {
  every word in resolutions {
    if word.variant == id { into == word.into }
  }
}

pub spec fn is_named(id: VariantId, resolutions: [Resolution]) -> Bool {
  any word in resolutions { word.variant == id or word.into == id }
}

pub spec fn is_handled(id: VariantId, stock: StockHandling, resolutions: [Resolution]) -> Bool {
  any word in resolutions { word.variant == id and word.stock == stock }
}

// A variant that retires loses all of its stock, unless that's transferred.
pub spec fn loses_its_stock(gone: Retired, resolutions: [Resolution]) -> Bool {
  gone.written_off
    == if is_handled(gone.variant.id, :transfer, resolutions) { 0 } else { gone.variant.stock }
}

spec fn is_stocked_rival(id: VariantId, variants: [Variant], places: [Combination?]) -> Bool {
  any at in 0..min(variants.size, places.size) {
    any other in 0..min(variants.size, places.size) {
      variants[at].id == id
        and variants[at].stock > 0
        and other != at
        and places[at] is not none
        and places[other] == places[at]
    }
  }
}

spec fn fits_a_collision(word: Resolution, variants: [Variant], places: [Combination?]) -> Bool {
  any i in 0..min(variants.size, places.size) {
    any j in 0..min(variants.size, places.size) {
      variants[i].id == word.variant
        and variants[j].id == word.into
        and i != j
        and places[i] is not none
        and places[i] == places[j]
    }
  }
}

// Each resolution's `into` is still there, and its `variant` is gone.
pub spec fn follows(resolutions: [Resolution], after: [Variant]) -> Bool {
  every word in resolutions {
    (any kept in after { kept.id == word.into }) and every kept in after { kept.id != word.variant }
  }
}

// Each variant has the stock that it had, if any, and what the resolutions transfer to it.
pub spec fn has_stock_from(after: [Variant], before: [Variant], resolutions: [Resolution]) -> Bool {
  every kept in after {
    kept.stock == stock_of(before, kept.id) + transferred(before, resolutions, kept.id)
  }
}

pub proof fn survivors_lose_nothing(before: Matrix, after: [Variant], resolutions: [Resolution]) {
  require has_stock_from(after, before.variants, resolutions)
  claim every variant in before.variants {
    every kept in after {
      if kept.id == variant.id { kept.stock >= variant.stock }
    }
  }
}

spec fn stock_of(variants: [Variant], id: VariantId) -> Int {
  variants.first_where(variant => variant.id == id)?.stock else 0
}

spec fn transferred(variants: [Variant], resolutions: [Resolution], into: VariantId) -> Int {
  claim result >= 0

  resolutions.sum(word => {
    if word.into == into and word.stock is :transfer { stock_of(variants, word.variant) } else { 0 }
  })
}

pub spec fn has_unchanged_stock(variants: [Variant], variant: Variant) -> Bool {
  any kept in variants { kept.id == variant.id and kept.stock == variant.stock }
}

pub spec fn total_stock(variants: [Variant]) -> Int { variants.sum(variant => variant.stock) }

// Says which variant keeps each combination: the one that the seller chose, or else the oldest
// with stock, or else the oldest.
fn Matrix.keepers(
  self,
  places: [Combination?],
  resolutions: [Resolution],
) -> Map<Combination, VariantId> {
  claim if succeeds { are_at_their_places(result, @variants, places) }
  claim if succeeds { are_independent(resolutions) }
  claim if succeeds {
    every word in resolutions { is_carried_out(word, result, @variants, places) }
  }

  var keepers = Map<Combination, VariantId>(), is_stocked = Set<Combination>()
  for at, variant in @variants {
    invariant are_at_their_places(keepers, @variants, places)

    place = places[at] else continue
    if not keepers.has(place) or (variant.stock > 0 and not is_stocked.has(place)) {
      keepers[place] = variant.id
    }

    if variant.stock > 0 { is_stocked.add(place) }
  }

  for resolution in resolutions {
    if places[@position(resolution.into)] is some(place) { keepers[place] = resolution.into }
  }

  var seen = Set<VariantId>()
  for at, Resolution { variant, into, .. } in resolutions {
    invariant every word in resolutions[..at] {
      seen.has(word.variant) and is_carried_out(word, keepers, @variants, places)
    }

    invariant every j in 0..at {
      every i in 0..j { resolutions[i].variant != resolutions[j].variant }
    }

    if not seen.add(variant) { fail Problem.repeated_variant(variant) }
    place = places[@position(variant)] else fail Problem.bad_resolution(variant, into)
    if variant == into or keepers.get(place) != into { fail Problem.bad_resolution(variant, into) }
  }

  keepers
}

// No variant goes twice, and none that goes is another's survivor.
spec fn are_independent(resolutions: [Resolution]) -> Bool {
  every i, a in resolutions {
    every j, b in resolutions { a.variant != b.into and (i == j or a.variant != b.variant) }
  }
}

spec fn is_carried_out(
  word: Resolution,
  keepers: Map<Combination, VariantId>,
  variants: [Variant],
  places: [Combination?],
) -> Bool {
  word.variant != word.into and any at in 0..min(variants.size, places.size) {
    variants[at].id == word.variant
      and places[at] is some(place)
      and keepers.get(place) == word.into
  }
}

spec fn are_at_their_places(
  keepers: Map<Combination, VariantId>,
  variants: [Variant],
  places: [Combination?],
) -> Bool {
  every place, id in keepers {
    any at in 0..min(variants.size, places.size) { variants[at].id == id and places[at] == place }
  }
}

// Returns each variant's stock, once the transfers are made.
fn Matrix.stock_after(self, resolutions: [Resolution]) -> List<Stock> {
  claim if succeeds {
    result.size == @variants.size and result.sum() == total_stock(@variants)
  }

  claim if succeeds and resolutions.is_empty() {
    every at, variant in @variants { result[at] == variant.stock }
  }

  claim if succeeds and are_independent(resolutions) {
    has_transfers(result, @variants, resolutions)
  }

  var stock = @variants.map(variant => variant.stock)
  for at, resolution in resolutions {
    invariant if are_independent(resolutions) { has_transfers(stock, @variants, resolutions[..at]) }

    if resolution.stock is :write_off { continue }
    source = @position(resolution.variant)
    target = @position(resolution.into)
    units = stock[source]
    stock[source] = 0
    stock[target] =
      stock[target].checked_add(units) else fail Problem.too_much_stock(resolution.into)
  }

  stock
}

spec fn has_transfers(stock: [Stock], variants: [Variant], resolutions: [Resolution]) -> Bool {
  stock.size == variants.size and every at, variant in variants {
    stock[at]
      == if is_handled(variant.id, :transfer, resolutions) {
        0
      } else {
        variant.stock + transferred(variants, resolutions, variant.id)
      }
  }
}

fn Matrix.fill(edit self, valid: [Combination]) {
  spec size = old @variants.size

  claim @next_id >= old @next_id and @variants.size >= size and @variants[..size] == old @variants
  claim every added in @variants[size..] {
    added.id >= old @next_id and added.stock == 0 and valid.has(added.values)
  }

  claim if succeeds {
    every values in valid {
      any variant in @variants { variant.values == values }
    }
  }

  claim total_stock(@variants) == total_stock(old @variants)
  claim @next_id - old @next_id <= @variants.size - size

  var taken = Set.of(@variants.map(variant => variant.values))
  for values in valid {
    invariant every held in taken {
      any variant in @variants { variant.values == held }
    }

    invariant every variant in @variants { variant.id < @next_id and taken.has(variant.values) }

    if not taken.add(values) { continue }
    id = @next_id
    @next_id = id.checked_add(1) else fail Problem.out_of_ids
    @variants.push(Variant { id, values, stock: 0 })
  }
}
