// What a shopper can still buy, given the choices that they've made so far.

import json { Json }
import ./matrix { Variant }
import ./options { Choice, Option, Options, Value, ValueId }
import ./product { Product }
import ./report { NamedVariant, named }

// The values of one option that a shopper may pick, in display order.
pub data Offer is Json { option: Text, values: List<Text> }

// `differs` has the variant's own choice for each option where it isn't what the shopper asked for.
pub data Nearest is Json { variant: NamedVariant, differs: List<Choice> }

// Returns an offer for each option. Picking a value of an option that's already chosen replaces
// that choice, so those offers say what the shopper can switch to.
pub fn available(product: Product, selection: [Choice]) -> List<Offer> {
  offers(product.options.list, product.matrix.variants, product.options.ids_of(selection))
}

// Whether there's a variant in stock for a shopper who picks this value next.
spec fn leads_to_stock(
  option: Option,
  value: Value,
  variants: [Variant],
  chosen: [ValueId],
) -> Bool {
  any variant in variants {
    variant.stock > 0 and variant.values.has(value.id) and every id in chosen {
      variant.values.has(id) or any replaced in option.values { replaced.id == id }
    }
  }
}

fn offers(options: [Option], variants: [Variant], chosen: [ValueId]) -> List<Offer> {
  claim result.size == options.size
  claim every at, option in options { result[at].option == option.name }

  // Every choice that's offered leads to stock.
  claim every at, option in options {
    every name in result[at].values {
      any value in option.values {
        value.name == name and leads_to_stock(option, value, variants, chosen)
      }
    }
  }

  // No choice that leads to stock is hidden.
  claim every at, option in options {
    every value in option.values {
      if leads_to_stock(option, value, variants, chosen) { result[at].values.has(value.name) }
    }
  }

  options.map(option => {
    values = available_values(option, variants, chosen)
    Offer { option: option.name, values: values.map(value => value.name) }
  })
}

spec fn is_candidate(variant: Variant, wanted: [ValueId]) -> Bool {
  variant.stock > 0 and every id in wanted { variant.values.has(id) }
}

fn available_values(option: Option, variants: [Variant], chosen: [ValueId]) -> List<Value> {
  claim every value in result {
    option.values.has(value) and leads_to_stock(option, value, variants, chosen)
  }

  claim every value in option.values {
    if leads_to_stock(option, value, variants, chosen) { result.has(value) }
  }

  others = chosen.filter(id => not option.has(id))
  var reachable = Set<ValueId>()
  for at, variant in variants {
    invariant every id in reachable {
      any seen in variants { is_candidate(seen, others) and seen.values.has(id) }
    }

    invariant every seen in variants[..at] {
      if is_candidate(seen, others) {
        every id in seen.values { reachable.has(id) }
      }
    }

    if variant.stock > 0 and others.all(id => variant.values.has(id)) {
      reachable.extend(variant.values)
    }
  }

  option.values.filter(value => reachable.has(value.id))
}

// Returns none if nothing is in stock.
pub fn nearest(product: Product, selection: [Choice]) -> Nearest? {
  chosen = product.options.ids_of(selection)
  variant = try nearest_variant(product.options, product.matrix.variants, chosen)

  changed = product.options.list.filter(option => {
    chosen.any(id => option.has(id) and not variant.values.has(id))
  })

  labels = product.options.labels()
  differs = variant.values.filter(id => changed.any(option => option.has(id)))
  Nearest { variant: named(variant, labels), differs: labels.choices(differs) }
}

// The nearest variant changes the fewest choices. Ties go to the one that keeps the choices listed
// first, then to the closest values in display order (M before XL, for a shopper who wanted S), and
// then to the oldest.
fn nearest_variant(options: Options, variants: [Variant], chosen: [ValueId]) -> Variant? {
  claim (result is none) == every variant in variants { variant.stock == 0 }
  claim if result is some(best) { best.stock > 0 and variants.has(best) }
  claim if result is some(best) {
    every other in variants {
      if other.stock > 0 {
        chosen.count(id => other.values.has(id)) <= chosen.count(id => best.values.has(id))
      }
    }
  }

  in_stock = variants.filter(variant => variant.stock > 0)
  most = choices_kept(try in_stock.max_by(variant => choices_kept(variant, chosen)), chosen)
  tied = in_stock.filter(variant => choices_kept(variant, chosen) == most)

  steps = steps_from(options, chosen)
  tied.min_by(variant => {
    (chosen.map(id => not variant.values.has(id)), variant.values.sum(id => steps[id]))
  })
}

fn choices_kept(variant: Variant, chosen: [ValueId]) -> Int {
  chosen.count(id => variant.values.has(id))
}

// Says how far each value is from its option's chosen one, or 0 if there's no choice yet.
fn steps_from(options: Options, chosen: [ValueId]) -> Map<ValueId, Int> {
  var steps = Map<ValueId, Int>()
  for option in options.list {
    wanted = option.values.find_where(value => chosen.has(value.id))
    for at, value in option.values { steps[value.id] = (at - (wanted else at)).abs() }
  }

  steps
}
