// Finds the variant for an identifier on an old order.

import json { Json }
import ./labels { Labels }
import ./matrix { VariantId }
import ./options { Choice }
import ./problem { Problem }
import ./product { Product }
import ./report { NamedVariant, named }

pub type Status = current | merged | withdrawn | unrecorded

// `variant` is the one that the identifier leads to, as it is today. `had` has the choices that a
// merged or withdrawn one had just before it retired.
pub data Trace is Json { status: Status, variant: NamedVariant?, had: List<Choice> = [] }

pub fn trace_id(product: Product, id: VariantId) -> Trace {
  claim succeeds == (1 <= id < product.matrix.next_id)
  claim if succeeds { result.variant?.id == product.leads_to(id) }
  claim if succeeds and result.variant is some(found) {
    found.is_among(product.matrix.variants, product.options)
  }

  claim if succeeds {
    match result.status {
      :current => product.matrix.is_current(id)
      :merged => product.history.retirees.has(id) and result.variant is not none
      :withdrawn => product.history.retirees.has(id) and result.variant is none
      :unrecorded => not product.history.retirees.has(id) and result.variant is none
    }
  }

  if not 1 <= id < product.matrix.next_id { fail Problem.unknown_variant(id) }
  if product.matrix.has(id) {
    return Trace { status: :current, variant: today(product, id) }
  }

  retiree = product.history.retirees.get(id)
    else return Trace { status: :unrecorded, variant: none }
  had = product.history.had(retiree)
  survivor = retiree.survivor else return Trace { status: :withdrawn, variant: none, had }
  Trace { status: :merged, variant: today(product, survivor), had }
}

fn today(product: Product, id: VariantId) -> NamedVariant {
  named(product.matrix.variants[product.matrix.position(id)], Labels.of(product.options))
}
