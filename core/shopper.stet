// What a shopper can still buy, given the choices that they've made so far.

import json { Json }
import ./matrix { Variant }
import ./options { Choice, Option, Options, Value, ValueId }
import ./product { Product }
import ./report { NamedVariant, named }

// The values of one option that a shopper may pick, in display order.
pub data Offer is Json { option: Text, values: List<Text> }

// `differs` has the variant's own choice for each option where it isn't what the shopper asked for.
pub data Nearest is Json { variant: NamedVariant, differs: List<Choice> }

// Returns an offer for each option. Picking a value of an option that's already chosen replaces
// that choice, so those offers say what the shopper can switch to.
pub fn available(product: Product, selection: [Choice]) -> List<Offer> {
  chosen = product.options.ids_of(selection)
  product.options.list.map(option => {
    values = available_values(option, product.matrix.variants, chosen)
    Offer { option: option.name, values: values.map(value => value.name) }
  })
}

fn available_values(option: Option, variants: [Variant], chosen: [ValueId]) -> List<Value> {
  others = chosen.filter(id => not option.has(id))
  var reachable = Set<ValueId>()
  for variant in variants {
    if variant.stock > 0 and others.all(id => variant.values.has(id)) {
      reachable.extend(variant.values)
    }
  }

  option.values.filter(value => reachable.has(value.id))
}

// Returns none if nothing is in stock.
pub fn nearest(product: Product, selection: [Choice]) -> Nearest? {
  chosen = product.options.ids_of(selection)
  variant = try nearest_variant(product.options, product.matrix.variants, chosen)

  changed = product.options.list.filter(option => {
    chosen.any(id => option.has(id) and not variant.values.has(id))
  })

  labels = product.options.labels()
  differs = variant.values.filter(id => changed.any(option => option.has(id)))
  Nearest { variant: named(variant, labels), differs: labels.choices(differs) }
}

// The nearest variant changes the fewest choices. Ties go to the one that keeps the choices listed
// first, then to the closest values in display order (M before XL, for a shopper who wanted S), and
// then to the oldest.
fn nearest_variant(options: Options, variants: [Variant], chosen: [ValueId]) -> Variant? {
  in_stock = variants.filter(variant => variant.stock > 0)
  fewest = try in_stock.map(variant => misses(variant, chosen)).min()
  tied = in_stock.filter(variant => misses(variant, chosen) == fewest)

  steps = steps_from(options, chosen)
  tied.min_by(variant => {
    (chosen.map(id => not variant.values.has(id)), variant.values.sum(id => steps[id]))
  })
}

fn misses(variant: Variant, chosen: [ValueId]) -> Int {
  chosen.count(id => not variant.values.has(id))
}

// Says how far each value is from its option's chosen one, or 0 if there's no choice yet.
fn steps_from(options: Options, chosen: [ValueId]) -> Map<ValueId, Int> {
  var steps = Map<ValueId, Int>()
  for option in options.list {
    wanted = option.values.find_where(value => chosen.has(value.id))
    for at, value in option.values { steps[value.id] = (at - (wanted else at)).abs() }
  }

  steps
}
