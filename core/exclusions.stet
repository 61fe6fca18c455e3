// The combinations that a seller doesn't sell.
//
// A rule is a combination that may leave options out, and it excludes every combination that has
// all of its values. So "blue and 220V" also covers sizes that are added later.

part proofs/exclusions

import ./combinations { Combination, covers, is_union, union }
import ./options { Choice, Labels, Options, ValueId }
import ./rule_index { RuleIndex, agree, is_joined }

pub type Exclusions { pub readonly rules: Set<Combination> = Set() }

pub spec fn Exclusions.excludes(self, values: [ValueId]) -> Bool {
  any rule in @rules { covers(rule, values) }
}

// Each rule is a combination of these options' values.
pub spec fn Exclusions.fit(self, options: Options) -> Bool {
  every rule in @rules { options.is_combination(rule) }
}

// There's a rule for each of these lists of choices.
pub spec fn Exclusions.include(self, named: [List<Choice>], options: Options) -> Bool {
  every choices in named {
    any rule in @rules { options.spells(choices, rule) }
  }
}

// And there's no other rule.
pub spec fn Exclusions.are_named(self, named: [List<Choice>], options: Options) -> Bool {
  @include(named, options) and every rule in @rules {
    any choices in named { options.spells(choices, rule) }
  }
}

// It has one value of each option, and isn't excluded.
pub spec fn Exclusions.allow(self, options: Options, values: [ValueId]) -> Bool {
  options.is_full(values) and not @excludes(values)
}

pub fn Exclusions.new() -> Exclusions { Exclusions {} }

pub fn Exclusions.add(edit self, rule: Combination) { @rules.add(rule) }

// Returns false, and lifts nothing, if one of them isn't a rule.
pub fn Exclusions.lift(edit self, rules: [Combination]) -> Bool {
  if not rules.all(rule => @rules.has(rule)) { return false }
  for rule in rules { _ = @rules.swap_remove(rule) }
  true
}

// Drops the rules about a value that's gone.
pub fn Exclusions.forget(edit self, value: ValueId) { @rules.retain(rule => not rule.has(value)) }

// Rewrites the rules for when `values`, all of one option, become `merged`, or become nothing
// because the option is removed. A combination stays excluded only if it was excluded for every one
// of them, so no variant is lost to another value's rule, and none appears.
pub fn Exclusions.merge(edit self, values: [ValueId], merged: ValueId?, labels: Labels) {
  spec options = labels.options
  proved require @fit(options) and are_alternatives(values, options)
  proved require merged is none or any id in values { id == merged }
  claim every rule in @rules { is_merged(rule, old self, values, merged, options) }

  common = @common_rests(values, labels)
  gone = Set.of(values)
  @rules.retain(rule => not rule.any(id => gone.has(id)))
  for rest in common {
    invariant every rule in @rules { is_merged(rule, old self, values, merged, options) }

    rule = if merged is some(id) { union(rest, [id]) } else { rest }
    prove is_rest(rest, values[0], options) and every id in rest { not values.has(id) }
    prove every id: ValueId { rule.has(id) == (id == merged or rest.has(id)) }
    prove options.is_combination(rule)
    prove is_pooled(rule, old self, values, merged)
    @rules.add(rule)
  }
}

// Returns combinations of the other options that are excluded along with each of the `values`.
fn Exclusions.common_rests(self, values: [ValueId], labels: Labels) -> List<Combination> {
  spec options = labels.options
  proved require @fit(options) and are_alternatives(values, options)
  claim every rest in result {
    is_rest(rest, values[0], options) and every value in values { @excludes_with(rest, value) }
  }

  var rests_by_value = Map.of(values, value => (value, List<Combination>()))
  for rule in @rules {
    invariant every id: ValueId { rests_by_value.has(id) == values.has(id) }
    invariant every value, rests in rests_by_value {
      every rest in rests {
        is_rest(rest, values[0], options) and @excludes_with(rest, value)
      }
    }

    value = rule.first_where(id => rests_by_value.has(id)) else continue
    rests_by_value[value].push(rule.filter(id => id != value))
  }

  var common = RuleIndex.of([[]])  // The empty rule excludes everything.
  for value, rests in rests_by_value {
    invariant every rest: Combination {
      if common.has(rest) {
        is_rest(rest, values[0], options)
          and every done in values { _rest.has(done) or @excludes_with(rest, done) }
      }
    }

    spec before = common
    common.intersect(rests, labels)
    prove every rest: Combination {
      if common.has(rest) { is_rest(rest, values[0], options) }
    } by {
      joined_rest_is_a_rest(rest, before, rests, values[0], options)
    }
  }

  common.rules()
}

// It's an old rule that has none of the `values`, or one that's pooled from the others.
pub spec fn is_merged(
  rule: [ValueId],
  before: Exclusions,
  values: [ValueId],
  merged: ValueId?,
  options: Options,
) -> Bool {
  options.is_combination(rule)
    and (every id in rule { id == merged or not values.has(id) })
    and (((any own in before.rules { own == rule }) and every id in rule { not values.has(id) })
      or is_pooled(rule, before, values, merged))
}

// They're one or more values of one option.
pub spec fn are_alternatives(values: [ValueId], options: Options) -> Bool {
  values.size > 0
    and options.meaning_of(values[0]) is not none
    and every id in values { options.option_of(id) == options.option_of(values[0]) }
}

// The rule excludes only what was excluded for each of the values.
pub spec fn is_pooled(
  rule: [ValueId],
  before: Exclusions,
  values: [ValueId],
  merged: ValueId?,
) -> Bool {
  (merged is none or any id in rule { id == merged }) and every value in values {
    any own in before.rules {
      every id in own { id == value or (id != merged and rule.has(id)) }
    }
  }
}
