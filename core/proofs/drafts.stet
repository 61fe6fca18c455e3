// For each kind of edit, a lemma that takes what its code did to a draft's ValueIds. It shows that
// the draft is still sound, and that each variant has the right names. The reasons for one variant
// are in places.stet and moves.stet.

part of edits

spec fn is_extended(from: Combination?, to: Combination?, added: ValueId) -> Bool {
  values = from else return to is none
  to is some(longer) and is_union(longer, values, [added])
}

spec fn are_first_values(
  ids: [ValueId],
  options: Options,
  e: AddOption,
  variants: [Variant],
) -> Bool {
  every at, id in ids {
    options.option_of(id) == key_of(e.option)
      and (at >= variants.size
        or options.meaning_of(id)
          == Meaning { option: key_of(e.option), value: first_value(e, variants[at].id) })
  }
}

proof fn option_added(
  before: Draft,
  after: Draft,
  e: AddOption,
  ids: [ValueId],
  variants: [Variant],
) {
  require before.is_sound(), identical(after.excluded, before.excluded)
  require has_new_option(before.options, after.options, key_of(e.option))
  require are_first_values(ids, after.options, e, variants)
  require after.places.size == before.places.size, ids.size == before.places.size
  require every at, place in before.places { is_extended(place, after.places[at], ids[at]) }
  claim after.is_sound() and after.has_moved(before, :add_option(e), variants)

  prove every at, place in after.places {
    after.allows(place)
      and (at >= variants.size
        or is_moved(
          before.options,
          before.places[at],
          after.options,
          place,
          variants[at].id,
          :add_option(e),
        ))
  } by {
    if before.places[at] is some(values) and place is some(longer) {
      new_option_keeps_place(
        before.options,
        after.options,
        key_of(e.option),
        before.excluded,
        values,
        ids[at],
        longer,
      )
      if at < variants.size {
        new_option_moves(before.options, after.options, values, ids[at], longer, variants[at].id, e)
      }
    }
  }
}

proof fn option_removed(before: Draft, after: Draft, e: RemoveOption, ids: [ValueId]) {
  require before.is_sound(), ids.size > 0, after.places.size == before.places.size
  require every id: ValueId {
    ids.has(id) == (before.options.option_of(id) == key_of(e.option))
      and after.options.meaning_of(id)
        == if ids.has(id) { none } else { before.options.meaning_of(id) }
  }

  require every rule in after.excluded.rules {
    is_left_by_pooling(rule, before.excluded, ids, none, before.options)
  }

  require every at, place in before.places { is_shortened(place, after.places[at], ids) }
  claim after.is_sound() and after.has_moved_all(before, :remove_option(e))

  prove every at, place in after.places {
    every id: VariantId {
      after.allows(place)
        and is_moved(before.options, before.places[at], after.options, place, id, :remove_option(e))
    }
  } by {
    if before.places[at] is some(values) and place is some(shorter) {
      removed_option_keeps_place(before, after, key_of(e.option), ids, values, shorter)
      removed_option_moves(before.options, after.options, values, shorter, id, e)
    }
  }
}

spec fn is_shortened(from: Combination?, to: Combination?, gone: [ValueId]) -> Bool {
  values = from else return to is none
  to is some(shorter)
    and is_ascending(shorter)
    and every id: ValueId { shorter.has(id) == (values.has(id) and not gone.has(id)) }
}

proof fn value_removed(before: Draft, after: Draft, e: OptionValue, gone: ValueId) {
  require before.is_sound(), after.places.size == before.places.size
  require before.options.meaning_of(gone) == meaning(e.option, e.value)
  require every id: ValueId {
    after.options.meaning_of(id) == if id == gone { none } else { before.options.meaning_of(id) }
  }

  require every rule in after.excluded.rules {
    before.excluded.rules.has(rule) and not rule.has(gone)
  }

  require every at, place in before.places {
    after.places[at] == if place is some(values) and values.has(gone) { none } else { place }
  }

  claim after.is_sound() and after.has_moved_all(before, :remove_value(e))

  removed_value_keeps_combinations(before.options, after.options, gone)
  prove every at, place in before.places {
    every id: VariantId {
      is_moved(before.options, place, after.options, after.places[at], id, :remove_value(e))
    }
  } by {
    if place is some(values) {
      removed_value_moves(before.options, after.options, values, gone, id, e)
    }
  }
}

spec fn is_redirected(
  from: Combination?,
  to: Combination?,
  source: ValueId,
  target: ValueId,
) -> Bool {
  values = from else return to is none
  to is some(moved) and is_replaced(moved, values, source, target)
}

proof fn values_merged(
  before: Draft,
  after: Draft,
  e: MergeValues,
  source: ValueId,
  target: ValueId,
) {
  require before.is_sound(), after.places.size == before.places.size, source != target
  require before.options.meaning_of(source) == meaning(e.option, e.value)
  require before.options.meaning_of(target) == meaning(e.option, e.into)
  require every id: ValueId {
    after.options.meaning_of(id) == if id == source { none } else { before.options.meaning_of(id) }
  }

  require every rule in after.excluded.rules {
    is_left_by_pooling(rule, before.excluded, [source, target], target, before.options)
  }

  require every at, place in before.places {
    is_redirected(place, after.places[at], source, target)
  }

  claim after.is_sound() and after.has_moved_all(before, :merge_values(e))

  removed_value_keeps_combinations(before.options, after.options, source)
  prove after.excluded.fit(after.options)
  prove every at, place in after.places {
    every id: VariantId {
      after.allows(place)
        and is_moved(before.options, before.places[at], after.options, place, id, :merge_values(e))
    }
  } by {
    if before.places[at] is some(values) and place is some(moved) {
      merge_keeps_place(before, after, source, target, values, moved)
      merge_moves(before.options, after.options, values, moved, source, target, id, e)
    }
  }
}

spec fn unless_covered(place: Combination?, rules: [Combination]) -> Combination? {
  if place is some(values) and any rule in rules { covers(rule, values) } { none } else { place }
}

proof fn rules_added(before: Draft, after: Draft, e: Rules, added: [Combination]) {
  require before.is_sound(), identical(after.options, before.options)
  require after.places.size == before.places.size, added.size == e.combinations.size
  require every at, rule in added {
    before.options.is_combination(rule) and before.options.spells(e.combinations[at], rule)
  }

  require every rule in after.excluded.rules { before.excluded.rules.has(rule) or added.has(rule) }
  require every at, place in before.places { after.places[at] == unless_covered(place, added) }
  claim after.is_sound() and after.has_moved_all(before, :exclude(e))

  prove every at, place in before.places {
    every id: VariantId {
      is_moved(before.options, place, after.options, after.places[at], id, :exclude(e))
    }
  } by {
    if place is some(values) { exclusion_moves(before.options, values, added, id, e) }
  }
}

proof fn option_renamed(before: Draft, after: Draft, e: RenameOption) {
  require after.places == before.places, has_renamed_option(before.options, after.options, e)
  claim after.has_moved_all(before, :rename_option(e))

  prove every place in before.places {
    every id: VariantId {
      is_moved(before.options, place, after.options, place, id, :rename_option(e))
    }
  } by {
    renamed_option_moves(before.options, after.options, place, id, e)
  }
}

proof fn value_renamed(before: Draft, after: Draft, e: RenameValue) {
  require after.places == before.places, has_renamed_value(before.options, after.options, e)
  claim after.has_moved_all(before, :rename_value(e))
}

proof fn names_kept(before: Draft, after: Draft, step: Edit) {
  require step is :reorder_options(_) | :reorder_values(_) | :add_value(_) | :allow(_)
  require after.places == before.places,
    every id: ValueId {
      before.options.meaning_of(id) is none
        or after.options.meaning_of(id) == before.options.meaning_of(id)
    }

  claim after.has_moved_all(before, step)
}
