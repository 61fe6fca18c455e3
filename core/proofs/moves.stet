// Why each edit takes every variant where core/goods.stet says that it should.

part of edits

// A place has a value exactly when its goods have that value's name.
proof fn goods_have(
  options: Options,
  values: [ValueId],
  goods: Goods,
  id: ValueId,
  option: Str,
  value: Str,
) {
  require are_goods(options, values, goods), options.meaning_of(id) == meaning(option, value)
  claim values.has(id) == has(goods, option, value)

  meanings_differ(options)
}

spec fn has_renamed_option(before: Options, after: Options, e: RenameOption) -> Bool {
  every id: ValueId {
    if before.meaning_of(id) is some(was) and was.option == key_of(e.option) {
      after.meaning_of(id) == Meaning { option: key_of(e.to), value: was.value }
    } else {
      after.meaning_of(id) == before.meaning_of(id) and after.option_of(id) != key_of(e.to)
    }
  }
}

proof fn renamed_option_moves(
  before: Options,
  after: Options,
  place: Combination?,
  variant: VariantId,
  e: RenameOption,
) {
  require has_renamed_option(before, after, e)
  claim is_moved(before, place, after, place, variant, :rename_option(e))
}

spec fn has_renamed_value(before: Options, after: Options, e: RenameValue) -> Bool {
  every id: ValueId {
    after.meaning_of(id)
      == if before.meaning_of(id) == meaning(e.option, e.value) {
        meaning(e.option, e.to)
      } else {
        before.meaning_of(id)
      }
  }
}

proof fn new_option_moves(
  before: Options,
  after: Options,
  values: Combination,
  added: ValueId,
  longer: Combination,
  variant: VariantId,
  e: AddOption,
) {
  require has_new_option(before, after, key_of(e.option)), is_union(longer, values, [added])
  require after.meaning_of(added)
    == Meaning { option: key_of(e.option), value: first_value(e, variant) }
  claim is_moved(before, values, after, longer, variant, :add_option(e))

  prove longer.has(added) and covers(values, longer)
  prove every id in longer { id == added or values.has(id) }
}

proof fn removed_option_moves(
  before: Options,
  after: Options,
  values: Combination,
  shorter: Combination,
  variant: VariantId,
  e: RemoveOption,
) {
  require every id: ValueId {
    if before.option_of(id) == key_of(e.option) {
      not shorter.has(id)
    } else {
      shorter.has(id) == values.has(id) and after.meaning_of(id) == before.meaning_of(id)
    }
  }

  claim is_moved(before, values, after, shorter, variant, :remove_option(e))

  prove every id in shorter { values.has(id) and before.option_of(id) != key_of(e.option) }
  prove every id in values { shorter.has(id) or before.option_of(id) == key_of(e.option) }
}

proof fn removed_value_moves(
  before: Options,
  after: Options,
  values: Combination,
  gone: ValueId,
  variant: VariantId,
  e: OptionValue,
) {
  require before.meaning_of(gone) == meaning(e.option, e.value)
  require every id: ValueId { id == gone or after.meaning_of(id) == before.meaning_of(id) }
  claim is_moved(
    before,
    values,
    after,
    if values.has(gone) { none } else { values },
    variant,
    :remove_value(e),
  )
}

proof fn merge_moves(
  before: Options,
  after: Options,
  values: Combination,
  moved: Combination,
  source: ValueId,
  target: ValueId,
  variant: VariantId,
  e: MergeValues,
) {
  require before.meaning_of(source) == meaning(e.option, e.value)
  require before.meaning_of(target) == meaning(e.option, e.into)
  require source != target, is_replaced(moved, values, source, target)
  require every id: ValueId {
    id == source or after.meaning_of(id) == before.meaning_of(id)
  }

  claim is_moved(before, values, after, moved, variant, :merge_values(e))

  meanings_differ(before)
  prove every id in moved {
    id != source and (values.has(id) or (id == target and values.has(source)))
  }

  prove every id in values {
    moved.has(if id == source { target } else { id })
  }

  prove every goods: Goods {
    if are_goods(before, values, goods) {
      are_goods(after, moved, replaced(goods, e.option, e.value, e.into))
    }
  } by {
    goods_have(before, values, goods, source, e.option, e.value)
  }
}

proof fn exclusion_moves(
  options: Options,
  values: Combination,
  added: [Combination],
  variant: VariantId,
  e: Rules,
) {
  require added.size == e.combinations.size
  require every at, rule in added { options.spells(e.combinations[at], rule) }
  claim is_moved(
    options,
    values,
    options,
    if any rule in added { covers(rule, values) } { none } else { values },
    variant,
    :exclude(e),
  )

  prove every goods: Goods {
    every at, rule in added {
      if are_goods(options, values, goods) {
        covers(rule, values) == has_all(goods, e.combinations[at])
      }
    }
  } by {
    goods_have_all(options, values, goods, rule, e.combinations[at])
  }
}

proof fn goods_have_all(
  options: Options,
  values: [ValueId],
  goods: Goods,
  rule: [ValueId],
  choices: [Choice],
) {
  require are_goods(options, values, goods), options.spells(choices, rule)
  claim covers(rule, values) == has_all(goods, choices)

  prove every id in rule {
    every choice in choices {
      if options.meaning_of(id) == meaning(choice.option, choice.value) {
        values.has(id) == has(goods, choice.option, choice.value)
      }
    }
  } by {
    goods_have(options, values, goods, id, choice.option, choice.value)
  }
}
