// Why answers that are right in ValueIds are right in the names that a shopper sees.

part of shopper

proof fn has_by_name(product: Product, variant: Variant, id: ValueId, option: Str, value: Str) {
  require product.options.meaning_of(id) == meaning(option, value)
  claim has(product, variant, option, value) == variant.values.has(id)

  meanings_differ(product.options)
}

proof fn has_chosen_by_name(product: Product, selection: [Choice], chosen: [ValueId]) {
  require product.options.are_named(chosen, selection)
  claim every variant in product.matrix.variants {
    every at, choice in selection {
      has(product, variant, choice.option, choice.value) == variant.values.has(chosen[at])
    }
  } by {
    has_by_name(product, variant, chosen[at], choice.option, choice.value)
  }
}

proof fn names_lead_to_stock(
  product: Product,
  selection: [Choice],
  chosen: [ValueId],
  at: Int,
  value: Value,
) {
  spec option = product.options.list[at]

  require product.options.are_named(chosen, selection),
    0 <= at < product.options.list.size,
    option.values.has(value)

  claim can_buy(product, selection, option.name, value.name)
    == leads_to_stock(option, value, product.matrix.variants, chosen)

  has_chosen_by_name(product, selection, chosen)
  prove every variant in product.matrix.variants {
    has(product, variant, option.name, value.name) == variant.values.has(value.id)
  } by {
    has_by_name(product, variant, value.id, option.name, value.name)
  }

  prove every i, choice in selection {
    (key_of(choice.option) == key_of(option.name))
      == any replaced in option.values { replaced.id == chosen[i] }
  }

  prove every variant in product.matrix.variants {
    (every choice in selection {
      key_of(choice.option) == key_of(option.name)
        or has(product, variant, choice.option, choice.value)
    })
      == every id in chosen {
        variant.values.has(id) or any replaced in option.values { replaced.id == id }
      }
  }
}

proof fn kept_by_name(
  product: Product,
  selection: [Choice],
  chosen: [ValueId],
  best: Variant,
  shown: [Choice],
) {
  require product.options.are_named(chosen, selection), product.options.spells(shown, best.values)
  claim selection.count(asked => is_listed(asked, shown)) == chosen.count(id => best.values.has(id))
  claim every other in product.matrix.variants {
    selection.count(asked => has(product, other, asked.option, asked.value))
      == chosen.count(id => other.values.has(id))
  }

  has_chosen_by_name(product, selection, chosen)
  prove every at, asked in selection { is_listed(asked, shown) == best.values.has(chosen[at]) } by {
    has_by_name(product, best, chosen[at], asked.option, asked.value)
  }
}

spec fn are_unasked(
  differs: [ValueId],
  values: [ValueId],
  chosen: [ValueId],
  options: Options,
) -> Bool {
  every id: ValueId {
    differs.has(id)
      == (values.has(id) and any asked in chosen {
        asked != id and options.option_of(asked) == options.option_of(id)
      })
  }
}

proof fn differs_by_name(
  options: Options,
  selection: [Choice],
  chosen: [ValueId],
  values: [ValueId],
  differs: [ValueId],
  found: Nearest,
) {
  require options.are_named(chosen, selection),
    options.is_full(values),
    are_unasked(differs, values, chosen, options)
  require options.spells(found.variant.choices, values), options.spells(found.differs, differs)
  claim every given in found.variant.choices {
    if goes_against(given, selection) { is_listed(given, found.differs) }
  }

  claim every asked in selection {
    is_listed(asked, found.variant.choices) or goes_against(asked, found.differs)
  }

  claim every given in found.differs {
    is_listed(given, found.variant.choices) and goes_against(given, selection)
  }

  meanings_differ(options)
  prove every asked in chosen {
    any own in values { options.option_of(own) == options.option_of(asked) }
  }

  prove every id in differs { values.has(id) }
}
