// What a change does to a product's variants, in the seller's own names.

import json { Json }
import ./agreements { Agreed, Agreement, may_write_off }
import ./combinations { Combination }
import ./labels { Labels }
import ./matrix { Matrix, Plan, Retired, Variant, VariantId }
import ./options { Choice, Options }

pub data NamedVariant { id: VariantId, choices: List<Choice> = [], stock: Int }

// Each existing variant is in exactly one of `survive`, `retire` and an unresolved collision.
pub data Report is Json {
  survive: List<NamedVariant> = [],
  appear: List<NamedVariant> = [],
  retire: List<Retirement> = [],
  collide: List<Collision> = [],
}

// `variant` is as it was before the change. `needs_agreement` marks a write-off whose agreement is
// missing or too small.
pub data Retirement {
  variant: NamedVariant,
  into: VariantId?,
  written_off: Int,
  needs_agreement: Bool,
}

// The `variants`, as they were before the change, would all become `choices`. `kept` is the one
// that survives, or none while the seller has yet to resolve it.
pub data Collision { choices: List<Choice>, variants: List<NamedVariant>, kept: VariantId? }

// It has the variant's identifier and stock, and the names of its values.
pub spec fn NamedVariant.shows(self, variant: Variant, options: Options) -> Bool {
  @id == variant.id and @stock == variant.stock and options.spells(@choices, variant.values)
}

pub spec fn NamedVariant.is_among(self, variants: [Variant], options: Options) -> Bool {
  any variant in variants { @shows(variant, options) }
}

pub fn named(variant: Variant, labels: Labels) -> NamedVariant {
  claim result.shows(variant, labels.options)

  NamedVariant { id: variant.id, choices: labels.choices(variant.values), stock: variant.stock }
}

// Between them, `survive` and `appear` have just these variants.
pub spec fn Report.lists(self, variants: [Variant], options: Options) -> Bool {
  (every listed in @survive { listed.is_among(variants, options) })
    and (every listed in @appear { listed.is_among(variants, options) })
    and every variant in variants {
      (any listed in @survive { listed.id == variant.id })
        or any listed in @appear { listed.id == variant.id }
    }
}

// Each variant is listed once, and survives just if an old one has moved to its place.
spec fn Report.divides(self, variants: [Variant], places: [Combination?]) -> Bool {
  @survive.size + @appear.size == variants.size
    and (every listed in @survive {
      any variant in variants { variant.id == listed.id and places.has(variant.values) }
    })
    and every listed in @appear {
      any variant in variants { variant.id == listed.id and not places.has(variant.values) }
    }
}

// A retirement is marked just if it writes off more than the seller has agreed to.
pub spec fn Report.marks_unagreed(self, agreements: [Agreement]) -> Bool {
  every gone in @retire {
    gone.needs_agreement == not may_write_off(gone.written_off, gone.variant.id, agreements)
  }
}

spec fn are_reported(retired: [Retired], retire: [Retirement], options: Options) -> Bool {
  retire.size == retired.size and every at, gone in retired {
    retire[at].variant.shows(gone.variant, options) and retire[at].into == gone.into
  }
}

// `plan` is what came of moving the variants of `before` to `places`.
pub fn Report.of(
  before: Matrix,
  places: [Combination?],
  plan: Plan,
  agreed: Agreed,
  old_labels: Labels,
  labels: Labels,
) -> Report {
  claim if plan.unresolved.is_empty() {
    result.retire.sum(gone => gone.written_off) == plan.retired.sum(gone => gone.written_off)
  }

  claim if plan.unresolved.is_empty() { result.lists(plan.after.variants, labels.options) }
  claim if plan.unresolved.is_empty() { result.divides(plan.after.variants, places) }
  claim if plan.unresolved.is_empty() {
    are_reported(plan.retired, result.retire, old_labels.options)
  }

  claim result.marks_unagreed(agreed.agreements)

  var arrivals = Map<Combination, List<Size>>()
  for at, place in places {
    invariant every values: Combination { arrivals.has(values) == places[..at].has(values) }

    if place is some(values) { arrivals.get_or_insert(values, []).push(at) }
  }

  unresolved = Set.of(plan.unresolved)
  var report = Report {}, undecided = Set<VariantId>()
  for done, variant in plan.after.variants {
    invariant if plan.unresolved.is_empty() {
      undecided.is_empty()
        and report.lists(plan.after.variants[..done], labels.options)
        and report.divides(plan.after.variants[..done], places)
    }

    positions = arrivals.get(variant.values) else {
      report.appear.push(named(variant, labels))
      continue
    }

    ids = positions.map(at => before.variants[at].id)
    is_settled = not ids.any(id => unresolved.has(id))
    if is_settled { report.survive.push(named(variant, labels)) } else { undecided.extend(ids) }
    if positions.size > 1 {
      report.collide.push(Collision {
        choices: labels.choices(variant.values),
        variants: positions.map(at => named(before.variants[at], old_labels)),
        kept: if is_settled { variant.id } else { none },
      })
    }
  }

  for retired in plan.retired {
    if undecided.has(retired.variant.id) { continue }
    report.retire.push(Retirement {
      variant: named(retired.variant, old_labels),
      into: retired.into,
      written_off: retired.written_off,
      needs_agreement: not agreed.covers(retired),
    })
  }

  report
}
