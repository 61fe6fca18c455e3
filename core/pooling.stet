// Pools the rules of values that become one, because they're merged or their option is removed.
//
// A combination stays excluded only if it was excluded for every one of those values, so no variant
// is lost to another value's rule, and none appears. A rule's "rest" is the rule without its value
// of their option.

part of exclusions

// Rewrites the rules for when `values`, all of one option, become `into`, or become nothing because
// the option is removed.
pub fn Exclusions.pool(edit self, values: [ValueId], into: ValueId?, labels: Labels) {
  spec options = labels.options
  proved require @fit(options) and are_alternatives(values, options)
  proved require into is none or any id in values { id == into }
  claim every rule in @rules { is_left_by_pooling(rule, old self, values, into, options) }

  common = @common_rests(values, labels)
  gone = Set.of(values)
  @rules.retain(rule => not rule.any(id => gone.has(id)))
  for rest in common {
    invariant every rule in @rules { is_left_by_pooling(rule, old self, values, into, options) }

    rule = if into is some(id) { union(rest, [id]) } else { rest }
    prove is_rest(rest, values[0], options) and every id in rest { not values.has(id) }
    prove every id: ValueId { rule.has(id) == (id == into or rest.has(id)) }
    prove options.is_combination(rule)
    prove is_pooled(rule, old self, values, into)
    @rules.add(rule)
  }
}

// Returns combinations of the other options that are excluded along with each of the `values`.
fn Exclusions.common_rests(self, values: [ValueId], labels: Labels) -> List<Combination> {
  spec options = labels.options
  proved require @fit(options) and are_alternatives(values, options)
  claim every rest in result {
    is_rest(rest, values[0], options) and every value in values { @excludes_with(rest, value) }
  }

  var rests_by_value = Map.of(values, value => (value, List<Combination>()))
  for rule in @rules {
    invariant every id: ValueId { rests_by_value.has(id) == values.has(id) }
    invariant every value, rests in rests_by_value {
      every rest in rests {
        is_rest(rest, values[0], options) and @excludes_with(rest, value)
      }
    }

    value = rule.first_where(id => rests_by_value.has(id)) else continue
    rests_by_value[value].push(rule.filter(id => id != value))
  }

  var common = RuleIndex.of([[]])  // The empty rule excludes everything.
  for value, rests in rests_by_value {
    invariant every rest: Combination {
      if common.has(rest) {
        is_rest(rest, values[0], options)
          and every done in values { _rest.has(done) or @excludes_with(rest, done) }
      }
    }

    spec before = common
    common.intersect(rests, labels)
    prove every rest: Combination {
      if common.has(rest) { is_rest(rest, values[0], options) }
    } by {
      intersection_has_rests(rest, before, rests, values[0], options)
    }
  }

  common.rules()
}

// They're one or more values of one option.
pub spec fn are_alternatives(values: [ValueId], options: Options) -> Bool {
  values.size > 0
    and options.meaning_of(values[0]) is not none
    and every id in values { options.option_of(id) == options.option_of(values[0]) }
}

// It's an old rule that has none of the `values`, or one that's pooled from the others.
pub spec fn is_left_by_pooling(
  rule: [ValueId],
  before: Exclusions,
  values: [ValueId],
  into: ValueId?,
  options: Options,
) -> Bool {
  options.is_combination(rule)
    and (every id in rule { id == into or not values.has(id) })
    and (((any own in before.rules { own == rule }) and every id in rule { not values.has(id) })
      or is_pooled(rule, before, values, into))
}

// The rule excludes only what was excluded for each of the values.
pub spec fn is_pooled(
  rule: [ValueId],
  before: Exclusions,
  values: [ValueId],
  into: ValueId?,
) -> Bool {
  (into is none or any id in rule { id == into }) and every value in values {
    any own in before.rules {
      every id in own { id == value or (id != into and rule.has(id)) }
    }
  }
}
