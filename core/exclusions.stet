// The combinations that a seller doesn't sell.
//
// A rule is a combination that may leave options out, and it excludes every combination that has
// all of its values. So "blue and 220V" also covers sizes that are added later.

import ./options { Combination, Labels, Options, ValueId }

pub type Exclusions { pub readonly rules: Set<Combination> = Set() }

pub fn Exclusions.new() -> Exclusions { Exclusions {} }

pub fn Exclusions.add(edit self, rule: Combination) { @rules.add(rule) }

// Returns false, and lifts nothing, if one of them isn't a rule.
pub fn Exclusions.lift(edit self, rules: [Combination]) -> Bool {
  lifted = Set.of(rules)
  if not @rules.has_all(lifted) { return false }
  @rules.retain(rule => not lifted.has(rule))
  true
}

// Drops the rules about a value that's gone.
pub fn Exclusions.forget(edit self, value: ValueId) { @rules.retain(rule => not rule.has(value)) }

// Rewrites the rules for when `values`, all of one option, become `merged`, or become nothing
// because the option is removed. A combination stays excluded only if it was excluded for every one
// of them, so no variant is lost to another value's rule, and none appears.
pub fn Exclusions.merge(edit self, values: [ValueId], merged: ValueId?, labels: Labels) {
  var rests_by_value = Map.of(values, value => (value, List<Combination>()))
  for rule in @rules {
    value = rule.first_where(id => rests_by_value.has(id)) else continue
    rests_by_value[value].push(rule.filter(id => id != value))
  }

  var common: List<Combination> = [[]]  // The empty rule excludes everything.
  for _, rests in rests_by_value { common = intersect(common, rests, labels) }

  @rules.retain(rule => not rule.any(id => rests_by_value.has(id)))
  for rest in common {
    @rules.add(if merged is some(id) { union(rest, [id]) } else { rest })
  }
}

// Returns rules for what both lists exclude, of which none is covered by another.
fn intersect(first: [Combination], second: [Combination], labels: Labels) -> List<Combination> {
  index = RuleIndex.of(second)
  var both = first.flat_map(a => index.overlapping(a, labels).map(b => union(a, b)))
  both.sort_by(rule => rule.size)

  var needed = RuleIndex.of([])
  both.retain(rule => {
    is_needed = not needed.excludes(rule)
    if is_needed { needed.add(rule) }
    is_needed
  })

  both
}

pub fn union(a: [ValueId], b: [ValueId]) -> Combination {
  var ids = copy a
  ids.extend(b)
  ids.sort()
  ids.dedup()
  ids
}

// Returns each full combination that isn't excluded, in display order.
pub fn Exclusions.valid_combinations(self, options: Options) -> List<Combination> {
  index = RuleIndex.of(@rules.keys())
  var valid: List<Combination> = if index.excludes([]) { [] } else { [[]] }
  for option in options.list {
    var longer = List<Combination>()
    for start in valid {
      for value in option.values {
        combination = union(start, [value.id])
        if not index.excludes(combination) { longer.push(combination) }
      }
    }

    valid = longer
  }

  valid
}

// A trie of rules. A feed may list excluded combinations by the thousand, which is too many to
// compare with each variant. The root is the first node.
pub type RuleIndex { nodes: List<Node> }

type Node { children: Map<ValueId, Size> = Map(), rule: Combination? = none }

pub fn RuleIndex.of(rules: [Combination]) -> RuleIndex {
  var index = RuleIndex { nodes: [Node {}] }
  for rule in rules { index.add(rule) }
  index
}

fn RuleIndex.add(edit self, rule: Combination) {
  var at: Size = 0
  for id in rule {
    unused = @nodes.size
    at = @nodes[at].children.get_or_insert(id, unused)
    if at == unused { @nodes.push(Node {}) }
  }

  @nodes[at].rule = rule
}

pub fn RuleIndex.excludes(self, combination: Combination) -> Bool {
  var reached: List<Size> = [0]
  for id in combination {
    for i in 0..reached.size {
      if @nodes[reached[i]].children.get(id) is some(child) { reached.push(child) }
    }
  }

  reached.any(at => @nodes[at].rule is not none)
}

// Returns the rules that agree with this one on every option that both name.
fn RuleIndex.overlapping(self, rule: Combination, labels: Labels) -> List<Combination> {
  var found = List<Combination>(), pending: List<Size> = [0]
  while pending.pop() is some(at) {
    if @nodes[at].rule is some(other) { found.push(other) }
    for id, child in @nodes[at].children {
      if rule.all(own => own == id or not labels.same_option(own, id)) { pending.push(child) }
    }
  }

  found
}
