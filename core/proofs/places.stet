// Why each edit leaves every variant at a combination that's allowed.

part of edits

// Values may have been renamed or added, but the options are the same ones.
spec fn has_same_shape(before: Options, after: Options) -> Bool {
  (every a: ValueId {
    if before.meaning_of(a) is not none {
      after.meaning_of(a) is not none and every b: ValueId {
        if before.meaning_of(b) is not none {
          (after.option_of(a) == after.option_of(b)) == (before.option_of(a) == before.option_of(b))
        }
      }
    }
  })
    and every a: ValueId {
      after.meaning_of(a) is none or any b: ValueId {
        before.meaning_of(b) is not none and after.option_of(a) == after.option_of(b)
      }
    }
}

proof fn same_shape_is_sound(before: Draft, after: Draft) {
  require before.is_sound(), has_same_shape(before.options, after.options)
  require identical(after.excluded, before.excluded), after.places == before.places
  claim after.is_sound()
}

proof fn same_shape_goes_back(before: Options, after: Options, values: [ValueId]) {
  require has_same_shape(before, after), after.is_full(values)
  require every id: ValueId {
    (before.meaning_of(id) is none) == (after.meaning_of(id) is none)
  }

  claim before.is_full(values)
}

spec fn has_new_option(before: Options, after: Options, option: NameKey) -> Bool {
  every id: ValueId {
    before.option_of(id) != option
      and (after.meaning_of(id) == before.meaning_of(id)
        or (before.meaning_of(id) is none and after.option_of(id) == option))
  }
}

proof fn new_option_keeps_place(
  before: Options,
  after: Options,
  option: NameKey,
  excluded: Exclusions,
  values: [ValueId],
  added: ValueId,
  longer: [ValueId],
) {
  require has_new_option(before, after, option),
    excluded.fit(before),
    excluded.allow(before, values)
  require after.option_of(added) == option, is_union(longer, values, [added])
  claim excluded.allow(after, longer)

  prove longer.has(added) and covers(values, longer)
  prove every id in longer { id == added or values.has(id) }
  prove every rule in excluded.rules { not rule.has(added) }
}

proof fn removed_option_keeps_place(
  before: Draft,
  after: Draft,
  option: NameKey,
  ids: [ValueId],
  values: [ValueId],
  shorter: [ValueId],
) {
  require ids.size > 0, before.excluded.allow(before.options, values)
  require every id: ValueId {
    ids.has(id) == (before.options.option_of(id) == option)
      and after.options.meaning_of(id)
        == if ids.has(id) { none } else { before.options.meaning_of(id) }
  }

  require every rule in after.excluded.rules {
    is_left_by_pooling(rule, before.excluded, ids, none, before.options)
  }

  require is_ascending(shorter),
    every id: ValueId { shorter.has(id) == (values.has(id) and not ids.has(id)) }
  claim after.excluded.allow(after.options, shorter)

  prove covers(shorter, values)
  prove every id in values { ids.has(id) or shorter.has(id) }
  prove after.options.is_combination(shorter)
  prove after.options.is_full(shorter)

  value = values.first_where(id => ids.has(id)) else return
  prove every rule in after.excluded.rules { not covers(rule, shorter) } by {
    pooling_spares(rule, before.excluded, ids, none, before.options, values, value)
  }
}

proof fn removed_value_keeps_combinations(before: Options, after: Options, gone: ValueId) {
  require every id: ValueId {
    after.meaning_of(id) == if id == gone { none } else { before.meaning_of(id) }
  }

  claim every ids: Combination {
    if not ids.has(gone) {
      (if before.is_combination(ids) { after.is_combination(ids) })
        and if before.is_full(ids) { after.is_full(ids) }
    }
  }
}

spec fn is_replaced(moved: [ValueId], values: [ValueId], source: ValueId, target: ValueId) -> Bool {
  is_ascending(moved) and every id: ValueId {
    moved.has(id) == (id != source and (values.has(id) or (id == target and values.has(source))))
  }
}

proof fn merge_keeps_place(
  before: Draft,
  after: Draft,
  source: ValueId,
  target: ValueId,
  values: [ValueId],
  moved: [ValueId],
) {
  require before.excluded.allow(before.options, values), is_replaced(moved, values, source, target)
  require source != target, are_alternatives([source, target], before.options)
  require every id: ValueId {
    after.options.meaning_of(id) == if id == source { none } else { before.options.meaning_of(id) }
  }

  require every rule in after.excluded.rules {
    is_left_by_pooling(rule, before.excluded, [source, target], target, before.options)
  }

  claim after.excluded.allow(after.options, moved)

  prove before.options.option_of(source) == before.options.option_of(target)
  prove every id in moved {
    id != source and (values.has(id) or (id == target and values.has(source)))
  }

  prove every id in values {
    moved.has(if id == source { target } else { id })
  }

  prove after.options.is_combination(moved)
  prove every id: ValueId {
    after.options.meaning_of(id) is none
      or any own in moved { after.options.option_of(own) == after.options.option_of(id) }
  } by {
    if values.first_where(own => before.options.option_of(own) == before.options.option_of(id))
        is some(own) {
      kept = if own == source { target } else { own }
      prove moved.has(kept) and after.options.option_of(kept) == before.options.option_of(id)
    }
  }

  prove every rule in after.excluded.rules { not covers(rule, moved) } by {
    if values.has(source) or values.has(target) {
      value = if values.has(source) { source } else { target }
      pooling_spares(rule, before.excluded, [source, target], target, before.options, values, value)
    } else {
      prove covers(moved, values) and not moved.has(target)
    }
  }
}

// A rule that pooling leaves doesn't exclude a variant that had one of the pooled values.
proof fn pooling_spares(
  rule: [ValueId],
  before: Exclusions,
  ids: [ValueId],
  into: ValueId?,
  options: Options,
  values: [ValueId],
  value: ValueId,
) {
  require is_left_by_pooling(rule, before, ids, into, options),
    into is none or any id in ids { id == into }
  require ids.has(value), values.has(value), not before.excludes(values)
  claim any id in rule { id != into and not values.has(id) }
}
