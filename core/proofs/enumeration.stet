// Terms and lemmas for the proof that just the valid combinations are listed.

part of enumeration

// It has one value of each of these options, and no other.
spec fn is_start(values: [ValueId], options: [Option]) -> Bool {
  is_ascending(values)
    and (every id in values {
      any option in options { option.has(id) }
    })
    and every option in options {
      (any id in values { option.has(id) }) and every a in values {
        every b in values {
          if option.has(a) and option.has(b) { a == b }
        }
      }
    }
}

spec fn share_no_values(list: [Option]) -> Bool {
  every j, b in list {
    every i, a in list {
      i == j or every id: ValueId { not (a.has(id) and b.has(id)) }
    }
  }
}

proof fn order_keeps_options(options: Options, order: [Size], list: [Option]) {
  require is_order(order, options.list.size), list.size == order.size
  require every at, position in order { identical(list[at], options.list[position]) }
  claim has_same_items(list, options.list) and share_no_values(list)
}

proof fn starts_extend(
  list: [Option],
  at: Int,
  start: [ValueId],
  added: ValueId,
  longer: [ValueId],
) {
  require 0 <= at < list.size,
    share_no_values(list),
    is_start(start, list[..at]),
    list[at].has(added)
  require adds(longer, start, added)
  claim is_start(longer, list[..at + 1])

  prove longer.has(added) and covers(start, longer)
  prove every id in longer { id == added or start.has(id) }
}

proof fn extensions_lead_on(
  index: RuleIndex,
  starts: [Combination],
  found: [Combination],
  option: Option,
  values: [ValueId],
) {
  require every start in starts { index.has_extensions(found, start, option.values) }
  require not index.has_rule_in(values)
  require any start in starts { covers(start, values) }
  require any value in option.values { values.has(value.id) }
  claim any longer in found { covers(longer, values) }

  start = starts.first_where(each => covers(each, values)) else return
  value = option.values.first_where(each => values.has(each.id)) else return
  prove every rule: Combination {
    if every id in rule { id == value.id or start.has(id) } { covers(rule, values) }
  }

  prove any longer in found { adds(longer, start, value.id) }
}

proof fn full_has_a_value(options: Options, values: [ValueId], option: Option) {
  require options.is_full(values), any own in options.list { identical(own, option) }
  claim any value in option.values { values.has(value.id) }

  prove options.meaning_of(option.values[0].id) is not none
  prove options.option_of(option.values[0].id) == key_of(option.name)
  prove every id in values {
    if options.option_of(id) == key_of(option.name) { option.has(id) }
  }
}

proof fn last_start_is_full(options: Options, list: [Option], start: [ValueId]) {
  require has_same_items(list, options.list), is_start(start, list)
  claim options.is_full(start)

  prove is_start(start, options.list)
}

proof fn full_is_widest(options: Options, a: [ValueId], b: [ValueId]) {
  require options.is_full(a), options.is_full(b), covers(a, b)
  claim a == b

  same_members_sorted(a, b, (x, y) => x < y)
}
