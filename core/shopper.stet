// What a shopper can still buy, given the choices that they've made so far.

part proofs/shopper

import json { Json }
import ./labels { Labels }
import ./matrix { Variant }
import ./names { key_of }
import ./option { Option, Value, ValueId }
import ./options { Choice, Options, meaning, meanings_differ }
import ./product { Product }
import ./report { NamedVariant, named }

// The values of one option that a shopper may pick, in display order.
pub data Offer is Json { option: Text, values: List<Text> }

// `differs` has the variant's own choice for each option where it isn't what the shopper asked for.
pub data Nearest is Json { variant: NamedVariant, differs: List<Choice> }

// Returns an offer for each option. Picking a value of an option that's already chosen replaces
// that choice, so those offers say what the shopper can switch to.
pub fn available(product: Product, selection: [Choice]) -> List<Offer> {
  spec options = product.options.list
  claim succeeds == product.options.is_selection(selection)
  claim if succeeds {
    result.size == options.size and every at, option in options { result[at].option == option.name }
  }

  // Every choice that's offered leads to stock.
  claim if succeeds {
    every offer in result {
      every value in offer.values { can_buy(product, selection, offer.option, value) }
    }
  }

  // No choice that leads to stock is hidden.
  claim if succeeds {
    every at, option in options {
      every value in option.values {
        if can_buy(product, selection, option.name, value.name) {
          result[at].values.has(value.name)
        }
      }
    }
  }

  chosen = product.options.ids_of(selection)
  prove every at, option in options {
    every value in option.values {
      can_buy(product, selection, option.name, value.name)
        == leads_to_stock(option, value, product.matrix.variants, chosen)
    }
  } by {
    names_lead_to_stock(product, selection, chosen, at, value)
  }

  offers(product.options.list, product.matrix.variants, chosen)
}

// Whether a variant in stock has this value, and the shopper's choices for the other options.
spec fn can_buy(product: Product, selection: [Choice], option: Str, value: Str) -> Bool {
  any variant in product.matrix.variants {
    variant.stock > 0 and has(product, variant, option, value) and every choice in selection {
      key_of(choice.option) == key_of(option) or has(product, variant, choice.option, choice.value)
    }
  }
}

spec fn has(product: Product, variant: Variant, option: Str, value: Str) -> Bool {
  any id in variant.values { product.options.meaning_of(id) == meaning(option, value) }
}

// The same as `can_buy`, in ValueIds.
spec fn leads_to_stock(
  option: Option,
  value: Value,
  variants: [Variant],
  chosen: [ValueId],
) -> Bool {
  any variant in variants {
    variant.stock > 0 and variant.values.has(value.id) and every id in chosen {
      variant.values.has(id) or any replaced in option.values { replaced.id == id }
    }
  }
}

fn offers(options: [Option], variants: [Variant], chosen: [ValueId]) -> List<Offer> {
  claim result.size == options.size
  claim every at, option in options { result[at].option == option.name }

  // Every choice that's offered leads to stock.
  claim every at, option in options {
    every name in result[at].values {
      any value in option.values {
        value.name == name and leads_to_stock(option, value, variants, chosen)
      }
    }
  }

  // No choice that leads to stock is hidden.
  claim every at, option in options {
    every value in option.values {
      if leads_to_stock(option, value, variants, chosen) { result[at].values.has(value.name) }
    }
  }

  options.map(option => {
    values = available_values(option, variants, chosen)
    Offer { option: option.name, values: values.map(value => value.name) }
  })
}

spec fn is_candidate(variant: Variant, wanted: [ValueId]) -> Bool {
  variant.stock > 0 and every id in wanted { variant.values.has(id) }
}

fn available_values(option: Option, variants: [Variant], chosen: [ValueId]) -> List<Value> {
  claim every value in result {
    option.values.has(value) and leads_to_stock(option, value, variants, chosen)
  }

  claim every value in option.values {
    if leads_to_stock(option, value, variants, chosen) { result.has(value) }
  }

  others = chosen.filter(id => not option.has(id))
  var reachable = Set<ValueId>()
  for at, variant in variants {
    invariant every id in reachable {
      any seen in variants { is_candidate(seen, others) and seen.values.has(id) }
    }

    invariant every seen in variants[..at] {
      if is_candidate(seen, others) {
        every id in seen.values { reachable.has(id) }
      }
    }

    if variant.stock > 0 and others.all(id => variant.values.has(id)) {
      reachable.extend(variant.values)
    }
  }

  option.values.filter(value => reachable.has(value.id))
}

// Returns none if nothing is in stock.
pub fn nearest(product: Product, selection: [Choice]) -> Nearest? {
  spec variants = product.matrix.variants
  claim succeeds == product.options.is_selection(selection)
  claim if succeeds {
    (result is none) == every variant in variants { variant.stock == 0 }
  }

  // It's in stock, and no other in stock keeps more of the choices.
  claim if succeeds and result is some(found) {
    found.variant.stock > 0
      and found.variant.is_among(variants, product.options)
      and every other in variants {
        if other.stock > 0 {
          selection.count(asked => has(product, other, asked.option, asked.value))
            <= selection.count(asked => is_listed(asked, found.variant.choices))
        }
      }
  }

  // A shopper is never given another value, such as another voltage, without being told which.
  claim if succeeds and result is some(found) {
    every given in found.variant.choices {
      if goes_against(given, selection) { is_listed(given, found.differs) }
    }
  }

  claim if succeeds and result is some(found) {
    every asked in selection {
      is_listed(asked, found.variant.choices) or goes_against(asked, found.differs)
    }
  }

  // Nor are they warned of anything else.
  claim if succeeds and result is some(found) {
    every given in found.differs {
      is_listed(given, found.variant.choices) and goes_against(given, selection)
    }
  }

  chosen = product.options.ids_of(selection)
  variant = try nearest_variant(product.options, product.matrix.variants, chosen)

  labels = Labels.of(product.options)
  differs = unasked(variant.values, chosen, labels)
  found = Nearest { variant: named(variant, labels), differs: labels.choices(differs) }
  proof kept_by_name(product, selection, chosen, variant, found.variant.choices)
  proof differs_by_name(product.options, selection, chosen, variant.values, differs, found)
  found
}

// Returns the values that take the place of a chosen one.
fn unasked(values: [ValueId], chosen: [ValueId], labels: Labels) -> List<ValueId> {
  claim are_unasked(result, values, chosen, labels.options)

  values.filter(id => chosen.any(asked => asked != id and labels.same_option(asked, id)))
}

spec fn is_listed(choice: Choice, choices: [Choice]) -> Bool {
  any other in choices {
    meaning(other.option, other.value) == meaning(choice.option, choice.value)
  }
}

// One of the choices has another value of this option.
spec fn goes_against(choice: Choice, choices: [Choice]) -> Bool {
  any other in choices {
    key_of(other.option) == key_of(choice.option) and key_of(other.value) != key_of(choice.value)
  }
}

// The nearest variant changes the fewest choices. Ties go to the one that keeps the choices listed
// first, then to the closest values in display order (M before XL, for a shopper who wanted S), and
// then to the oldest.
fn nearest_variant(options: Options, variants: [Variant], chosen: [ValueId]) -> Variant? {
  claim (result is none) == every variant in variants { variant.stock == 0 }
  claim if result is some(best) { best.stock > 0 and variants.has(best) }
  claim if result is some(best) {
    every other in variants {
      if other.stock > 0 {
        chosen.count(id => other.values.has(id)) <= chosen.count(id => best.values.has(id))
      }
    }
  }

  in_stock = variants.filter(variant => variant.stock > 0)
  most = choices_kept(try in_stock.max_by(variant => choices_kept(variant, chosen)), chosen)
  tied = in_stock.filter(variant => choices_kept(variant, chosen) == most)

  steps = steps_from(options, chosen)
  tied.min_by(variant => {
    (chosen.map(id => not variant.values.has(id)), variant.values.sum(id => steps[id]))
  })
}

fn choices_kept(variant: Variant, chosen: [ValueId]) -> Int {
  chosen.count(id => variant.values.has(id))
}

// Says how far each value is from its option's chosen one, or 0 if there's no choice yet.
fn steps_from(options: Options, chosen: [ValueId]) -> Map<ValueId, Int> {
  var steps = Map<ValueId, Int>()
  for option in options.list {
    wanted = option.values.find_where(value => chosen.has(value.id))
    for at, value in option.values { steps[value.id] = (at - (wanted else at)).abs() }
  }

  steps
}
