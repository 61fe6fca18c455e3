// How much stock the seller has agreed to lose in one change.

import ./combinations { Combination }
import ./matrix { Matrix, Plan, Resolution, Retired, VariantId }
import ./problem { Problem }

// The seller's word that up to this many units of `variant` may be written off.
pub data Agreement { variant: VariantId, units: Int }

pub spec fn may_write_off(units: Int, id: VariantId, agreements: [Agreement]) -> Bool {
  units == 0 or any word in agreements { word.variant == id and units <= word.units }
}

// None is negative, and no variant has two.
pub spec fn are_unambiguous(agreements: [Agreement]) -> Bool {
  every j, word in agreements {
    word.units >= 0 and every i in 0..j { agreements[i].variant != word.variant }
  }
}

// A change's agreements, once they've been checked.
pub type Agreed { units: Map<VariantId, Int>, pub readonly agreements: ProofOnly<List<Agreement>> }
  claim every word in @agreements { @units.get(word.variant) == word.units }
  claim every id, units in @units { @agreements.has(Agreement { variant: id, units }) }

// `plan` is what came of moving the variants of `before` to `places`, with these resolutions.
pub fn Agreed.of(
  agreements: [Agreement],
  resolutions: [Resolution],
  before: Matrix,
  places: [Combination?],
  plan: Plan,
) -> Agreed {
  claim if succeeds {
    result.agreements == agreements and are_unambiguous(agreements)
  }

  transferred =
    Set.of(resolutions.filter(word => word.stock is :transfer).map(word => word.variant))
  retired = Set.of(plan.retired.map(gone => gone.variant.id))

  // The seller has yet to say which variant survives at these, so any of them may still go.
  undecided = Set.of(plan.unresolved.map(id => places[before.position(id)]))

  var agreed = Map<VariantId, Int>()
  for Agreement { variant, units } in agreements {
    place = places[before.position(variant)]
    if agreed.has(variant) { fail Problem.repeated_variant(variant) }

    survives = not retired.has(variant) and not undecided.has(place)
    if units < 0 or survives or transferred.has(variant) { fail Problem.bad_agreement(variant) }
    agreed[variant] = units
  }

  Agreed { units: agreed, agreements: proof_only(agreements) }
}

pub fn Agreed.covers(self, gone: Retired) -> Bool {
  claim result == may_write_off(gone.written_off, gone.variant.id, @agreements)

  gone.written_off == 0 or (@units.get(gone.variant.id) is some(most) and gone.written_off <= most)
}
