// Terms and lemmas for the proofs about pooling rules.

part of exclusions

proof fn union_is_a_rest(
  both: [ValueId],
  a: [ValueId],
  b: [ValueId],
  value: ValueId,
  options: Options,
) {
  require is_union(both, a, b),
    agree(a, b, options),
    is_rest(a, value, options),
    is_rest(b, value, options)
  claim is_rest(both, value, options)

  prove every id in both { a.has(id) or b.has(id) }
}

// It's a combination that leaves out this value's option.
spec fn is_rest(rest: [ValueId], value: ValueId, options: Options) -> Bool {
  options.is_combination(rest)
    and every id in rest { options.option_of(id) != options.option_of(value) }
}

spec fn Exclusions.excludes_with(self, rest: [ValueId], value: ValueId) -> Bool {
  any rule in @rules {
    every id in rule { id == value or rest.has(id) }
  }
}

proof fn intersection_has_rests(
  rule: Combination,
  first: RuleIndex,
  second: [Combination],
  value: ValueId,
  options: Options,
) {
  require is_in_intersection(rule, first, second, options)
  require every a: Combination {
    if first.has(a) { is_rest(a, value, options) }
  }

  require every b in second { is_rest(b, value, options) }
  claim is_rest(rule, value, options)

  prove every a: Combination {
    every b in second {
      if first.has(a) and is_union(rule, a, b) and agree(a, b, options) {
        is_rest(rule, value, options)
      }
    }
  } by {
    union_is_a_rest(rule, a, b, value, options)
  }
}
