// The combinations that a seller doesn't sell.
//
// A rule is a combination that may leave options out, and it excludes every combination that has
// all of its values. So "blue and 220V" also covers sizes that are added later.

part pooling, proofs/pooling

import ./combinations { Combination, covers, is_union, union }
import ./labels { Labels }
import ./option { ValueId }
import ./options { Choice, Options }
import ./rule_index { RuleIndex, agree, is_in_intersection }

pub type Exclusions { pub readonly rules: Set<Combination> = Set() }

pub spec fn Exclusions.excludes(self, values: [ValueId]) -> Bool {
  any rule in @rules { covers(rule, values) }
}

// Each rule is a combination of these options' values.
pub spec fn Exclusions.fit(self, options: Options) -> Bool {
  every rule in @rules { options.is_combination(rule) }
}

// There's a rule for each of these lists of choices.
pub spec fn Exclusions.include(self, named: [List<Choice>], options: Options) -> Bool {
  every choices in named {
    any rule in @rules { options.spells(choices, rule) }
  }
}

// And there's no other rule.
pub spec fn Exclusions.are_named(self, named: [List<Choice>], options: Options) -> Bool {
  @include(named, options) and every rule in @rules {
    any choices in named { options.spells(choices, rule) }
  }
}

// It has one value of each option, and isn't excluded.
pub spec fn Exclusions.allow(self, options: Options, values: [ValueId]) -> Bool {
  options.is_full(values) and not @excludes(values)
}

pub fn Exclusions.new() -> Exclusions { Exclusions {} }

pub fn Exclusions.add(edit self, rule: Combination) { @rules.add(rule) }

// Returns false, and lifts nothing, if one of them isn't a rule.
pub fn Exclusions.lift(edit self, rules: [Combination]) -> Bool {
  if not rules.all(rule => @rules.has(rule)) { return false }
  for rule in rules { _ = @rules.swap_remove(rule) }
  true
}

// Drops the rules about a value that's gone.
pub fn Exclusions.forget(edit self, value: ValueId) { @rules.retain(rule => not rule.has(value)) }
