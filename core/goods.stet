// What each edit means for a variant, in the names that its seller sees. It's all for claims, and
// it's written from the edits' descriptions, so it shares no code with them.

import ./combinations { Combination, is_ascending }
import ./edits { AddOption, Edit }
import ./matrix { VariantId }
import ./names { NameKey, key_of }
import ./option { ValueId }
import ./options { Choice, Options, meanings_differ }

// What a variant is, such as a blue fan for 220V: a value's name for each option's name.
pub type Goods = SpecMap<NameKey, NameKey>

// Returns what a variant is after an edit, or none if the edit withdraws it.
pub spec fn after_edit(goods: Goods, id: VariantId, step: Edit) -> Goods? {
  match step {
    :add_option(e) => goods.with_entry(key_of(e.option), first_value(e, id))
    :remove_option(e) => goods.without(key_of(e.option))
    :rename_option(e) => {
      value = goods.get(key_of(e.option)) else return goods
      goods.without(key_of(e.option)).with_entry(key_of(e.to), value)
    }
    :rename_value(e) => replaced(goods, e.option, e.value, e.to)
    :merge_values(e) => replaced(goods, e.option, e.value, e.into)
    :remove_value(e) => if has(goods, e.option, e.value) { none } else { goods }
    :exclude(e) => if any rule in e.combinations { has_all(goods, rule) } { none } else { goods }
    :reorder_options(_) | :reorder_values(_) | :add_value(_) | :allow(_) => goods
  }
}

pub spec fn after_edits(goods: Goods, id: VariantId, edits: [Edit]) -> Goods? {
  last = edits.last() else return goods
  after_edit(try after_edits(goods, id, edits[..edits.size - 1]), id, last)
}

pub spec fn first_value(added: AddOption, id: VariantId) -> NameKey {
  own = added.exceptions.first_where(exception => exception.variant == id)
    else return key_of(added.existing)
  key_of(own.value)
}

pub spec fn has(goods: Goods, option: Str, value: Str) -> Bool {
  goods.get(key_of(option)) == key_of(value)
}

pub spec fn has_all(goods: Goods, choices: [Choice]) -> Bool {
  every choice in choices { has(goods, choice.option, choice.value) }
}

pub spec fn replaced(goods: Goods, option: Str, value: Str, to: Str) -> Goods {
  if has(goods, option, value) { goods.with_entry(key_of(option), key_of(to)) } else { goods }
}

// The values' names are those of the goods, with none missing and none left over.
pub spec fn are_goods(options: Options, values: [ValueId], goods: Goods) -> Bool {
  (every id in values {
    options.meaning_of(id) is some(name) and goods.get(name.option) == name.value
  })
    and every option: NameKey {
      if goods.has(option) {
        any id in values { options.option_of(id) == option }
      }
    }
}

pub spec fn goods_of(options: Options, values: [ValueId]) -> Goods {
  opaque

  claim every option, _ in result {
    any id in values { options.option_of(id) == option }
  }

  claim if options.is_combination(values) { are_goods(options, values, result) }

  last = values.last() else return Goods()
  others = goods_of(options, values[..values.size - 1])
  name = options.meaning_of(last) else return others
  others.with_entry(name.option, name.value)
}

// The place has these goods, or is none for a variant that has been withdrawn.
pub spec fn is_place_of(options: Options, place: Combination?, goods: Goods?) -> Bool {
  expected = goods else return place is none
  place is some(values) and are_goods(options, values, expected)
}

// So two variants are at the same combination exactly when the seller sees the same names.
pub proof fn places_are_goods(
  options: Options,
  a: Combination,
  b: Combination,
  a_goods: Goods,
  b_goods: Goods,
) {
  require is_ascending(a),
    is_ascending(b),
    are_goods(options, a, a_goods),
    are_goods(options, b, b_goods)
  claim (a == b) == (a_goods == b_goods)

  meanings_differ(options)
  prove if a_goods == b_goods { a == b } by { same_members_sorted(a, b, (x, y) => x < y) }
}

// The same choices name the same goods, even in products whose ValueIds differ.
pub proof fn choices_are_goods(
  choices: [Choice],
  first: Options,
  a: Combination,
  second: Options,
  b: Combination,
) {
  require first.is_combination(a), first.spells(choices, a), second.spells(choices, b)
  claim are_goods(second, b, goods_of(first, a))

  prove every id in b {
    any other in a { first.meaning_of(other) == second.meaning_of(id) }
  }

  prove every other in a {
    any id in b { first.meaning_of(other) == second.meaning_of(id) }
  }
}
