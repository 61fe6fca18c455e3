// The combinations that a seller doesn't sell.
//
// A rule is a combination that may leave options out, and it excludes every combination that has
// all of its values. So "blue and 220V" also covers sizes that are added later.

part proofs/exclusions

import ./combinations { Combination, covers, is_ascending, is_union, union }
import ./options {
  Choice, Labels, Option, Options, Value, ValueId, has_same_items, is_order, key_of,
}
import ./routes { Route }

pub type Exclusions { pub readonly rules: Set<Combination> = Set() }

pub spec fn Exclusions.excludes(self, values: [ValueId]) -> Bool {
  any rule in @rules { covers(rule, values) }
}

// Each rule is a combination of these options' values.
pub spec fn Exclusions.fit(self, options: Options) -> Bool {
  every rule in @rules { options.is_combination(rule) }
}

// There's a rule for each of these lists of choices.
pub spec fn Exclusions.include(self, named: [List<Choice>], options: Options) -> Bool {
  every choices in named {
    any rule in @rules { options.spells(choices, rule) }
  }
}

// And there's no other rule.
pub spec fn Exclusions.are_named(self, named: [List<Choice>], options: Options) -> Bool {
  @include(named, options) and every rule in @rules {
    any choices in named { options.spells(choices, rule) }
  }
}

// It has one value of each option, and isn't excluded.
pub spec fn Exclusions.allow(self, options: Options, values: [ValueId]) -> Bool {
  options.is_full(values) and not @excludes(values)
}

pub fn Exclusions.new() -> Exclusions { Exclusions {} }

pub fn Exclusions.add(edit self, rule: Combination) { @rules.add(rule) }

// Returns false, and lifts nothing, if one of them isn't a rule.
pub fn Exclusions.lift(edit self, rules: [Combination]) -> Bool {
  if not rules.all(rule => @rules.has(rule)) { return false }
  for rule in rules { _ = @rules.swap_remove(rule) }
  true
}

// Drops the rules about a value that's gone.
pub fn Exclusions.forget(edit self, value: ValueId) { @rules.retain(rule => not rule.has(value)) }

// Rewrites the rules for when `values`, all of one option, become `merged`, or become nothing
// because the option is removed. A combination stays excluded only if it was excluded for every one
// of them, so no variant is lost to another value's rule, and none appears.
pub fn Exclusions.merge(edit self, values: [ValueId], merged: ValueId?, labels: Labels) {
  spec options = labels.options
  proved require @fit(options) and are_alternatives(values, options)
  proved require merged is none or any id in values { id == merged }
  claim every rule in @rules { is_merged(rule, old self, values, merged, options) }

  common = @common_rests(values, labels)
  gone = Set.of(values)
  @rules.retain(rule => not rule.any(id => gone.has(id)))
  for rest in common {
    invariant every rule in @rules { is_merged(rule, old self, values, merged, options) }

    rule = if merged is some(id) { union(rest, [id]) } else { rest }
    prove is_rest(rest, values[0], options) and every id in rest { not values.has(id) }
    prove every id: ValueId { rule.has(id) == (id == merged or rest.has(id)) }
    prove options.is_combination(rule)
    prove is_pooled(rule, old self, values, merged)
    @rules.add(rule)
  }
}

// Returns combinations of the other options that are excluded along with each of the `values`.
fn Exclusions.common_rests(self, values: [ValueId], labels: Labels) -> List<Combination> {
  spec options = labels.options
  proved require @fit(options) and are_alternatives(values, options)
  claim every rest in result {
    is_rest(rest, values[0], options) and every value in values { @excludes_with(rest, value) }
  }

  var rests_by_value = Map.of(values, value => (value, List<Combination>()))
  for rule in @rules {
    invariant every id: ValueId { rests_by_value.has(id) == values.has(id) }
    invariant every value, rests in rests_by_value {
      every rest in rests {
        is_rest(rest, values[0], options) and @excludes_with(rest, value)
      }
    }

    value = rule.first_where(id => rests_by_value.has(id)) else continue
    rests_by_value[value].push(rule.filter(id => id != value))
  }

  var common = RuleIndex.of([[]])  // The empty rule excludes everything.
  for value, rests in rests_by_value {
    invariant every rest: Combination {
      if common.has(rest) {
        is_rest(rest, values[0], options)
          and every done in values { _rest.has(done) or @excludes_with(rest, done) }
      }
    }

    spec before = common
    common.intersect(rests, labels)
    prove every rest: Combination {
      if common.has(rest) { is_rest(rest, values[0], options) }
    } by {
      joined_rest_is_a_rest(rest, before, rests, values[0], options)
    }
  }

  common.rules()
}

// It's an old rule that has none of the `values`, or one that's pooled from the others.
pub spec fn is_merged(
  rule: [ValueId],
  before: Exclusions,
  values: [ValueId],
  merged: ValueId?,
  options: Options,
) -> Bool {
  options.is_combination(rule)
    and (every id in rule { id == merged or not values.has(id) })
    and (((any own in before.rules { own == rule }) and every id in rule { not values.has(id) })
      or is_pooled(rule, before, values, merged))
}

// They're one or more values of one option.
pub spec fn are_alternatives(values: [ValueId], options: Options) -> Bool {
  values.size > 0
    and options.meaning_of(values[0]) is not none
    and every id in values { options.option_of(id) == options.option_of(values[0]) }
}

// The rule excludes only what was excluded for each of the values.
pub spec fn is_pooled(
  rule: [ValueId],
  before: Exclusions,
  values: [ValueId],
  merged: ValueId?,
) -> Bool {
  (merged is none or any id in rule { id == merged }) and every value in values {
    any own in before.rules {
      every id in own { id == value or (id != merged and rule.has(id)) }
    }
  }
}

// Narrows the rules to what the `others` exclude too. If none covered another, none does
// afterwards.
//
// A rule that the other side already covers stands as it is, and only the rest are paired. That's
// usually very few, so each of an option's values costs little, however many rules have built up.
fn RuleIndex.intersect(edit self, others: [Combination], labels: Labels) {
  claim every rule: Combination {
    if @has(rule) { is_joined(rule, old self, others, labels.options) }
  }

  var both = others.filter(rule => @excludes(rule))
  partners = RuleIndex.of(others.filter(rule => not @excludes(rule)))
  forks = partners.forks(labels)
  for a in @remove_uncovered(RuleIndex.of(others)) {
    invariant every rule in both { is_joined(rule, old self, others, labels.options) }

    for b in partners.overlapping(a, forks, labels) { both.push(union(a, b)) }
  }

  both.sort_by(rule => rule.size)
  for rule in both {
    if not @excludes(rule) { @add(rule) }
  }
}

// Returns each full combination that isn't excluded, in display order.
pub fn Exclusions.valid_combinations(self, options: Options, route: Route) -> List<Combination> {
  proved require route.is_for(self, options)
  claim if @fit(options) {
    every values in result { @allow(options, values) }
  }

  claim every values: Combination {
    if @allow(options, values) { result.has(values) }
  }

  Route { index, order, .. } = route
  spec list = order.map(position => options.list[position])
  proof order_keeps_options(options, order, list)

  var valid: List<Combination> = if index.excludes([]) { [] } else { [[]] }
  for at, position in order {
    invariant every start in valid { is_start(start, list[..at]) }
    invariant if @fit(options) {
      every start in valid { not @excludes(start) }
    }

    invariant every values: Combination {
      if @allow(options, values) {
        any start in valid { covers(start, values) }
      }
    }

    option = options.list[position]
    longer = index.extended(valid, index.possible_values(option))
    prove every next in longer { index.is_extension(next, valid, option.values) }
    prove every start in valid { index.has_extensions(longer, start, option.values) }
    prove every start in valid {
      every value in option.values {
        every next in longer {
          if adds(next, start, value.id) { is_start(next, list[..at + 1]) }
        }
      }
    } by {
      starts_extend(list, at, start, value.id, next)
    }

    prove every values: Combination {
      if @allow(options, values) {
        any next in longer { covers(next, values) }
      }
    } by {
      full_has_a_value(options, values, option)
      prove not index.has_rule_in(values)
      extensions_lead_on(index, valid, longer, option, values)
    }

    valid = longer
  }

  prove every start in valid { options.is_full(start) } by {
    last_start_is_full(options, list, start)
  }

  prove every values: Combination {
    if @allow(options, values) { valid.has(values) }
  } by {
    prove every start in valid {
      if covers(start, values) { start == values }
    } by {
      full_is_widest(options, start, values)
    }
  }

  if not order.is_sorted() { options.sort_as_displayed(edit valid) }
  valid
}

// A trie of rules. A feed may list excluded combinations by the thousand, which is too many to
// compare with each variant. The root is the first node, and `paths` has the way to each node.
pub type RuleIndex { nodes: List<Node>, paths: ProofOnly<List<Combination>> }
  claim is_trie(@nodes, @paths)

type Node { children: Map<ValueId, Size> = Map(), rule: Combination? = none }

spec fn is_trie(nodes: [Node], paths: [Combination]) -> Bool {
  nodes.size == paths.size
    and nodes.size > 0
    and paths[0].is_empty()
    and (every at, node in nodes {
      (node.rule is none or node.rule == paths[at]) and every id, child in node.children {
        child < paths.size and paths[child] == paths[at] + [id]
      }
    })
    and every at in 1..nodes.size {
      any node in nodes {
        any _, child in node.children { child == at }
      }
    }
}

pub spec fn RuleIndex.has(self, rule: [ValueId]) -> Bool {
  opaque
  any node in @nodes { node.rule is some(own) and own == rule }
}

pub spec fn RuleIndex.has_rule_in(self, values: [ValueId]) -> Bool {
  any rule: Combination { @has(rule) and covers(rule, values) }
}

pub fn RuleIndex.of(rules: [Combination]) -> RuleIndex {
  claim every rule: Combination { result.has(rule) == rules.has(rule) }

  var index = RuleIndex { nodes: [Node {}], paths: proof_only([[]]) }
  for rule in rules { index.add(rule) }

  index
}

fn RuleIndex.add(edit self, rule: Combination) {
  claim every other: Combination { @has(other) == (other == rule or (old self).has(other)) }

  var at: Size = 0
  for done, id in rule {
    // The walk follows the rule's values, so the rule ends up at the node whose path it is.
    invariant at < @nodes.size and is_trie(@nodes, @paths) and @paths[at] == rule[..done]
    invariant every other: Combination { @has(other) == (old self).has(other) }

    at = @child(at, id)
  }

  @nodes[at].rule = rule
}

// Returns a node's child, which it adds if it's new.
fn RuleIndex.child(edit self, at: Size, id: ValueId) -> Size {
  proved require at < @nodes.size
  claim result < @nodes.size and @paths[result] == (old @paths)[at] + [id]
  claim every rule: Combination { @has(rule) == (old self).has(rule) }

  if @nodes[at].children.get(id) is some(child) { return child }
  added = @nodes.size
  @nodes[at].children[id] = added
  @nodes.push(Node {})
  @paths = proof_only(@paths + [@paths[at] + [id]])
  added
}

pub fn RuleIndex.excludes(self, combination: Combination) -> Bool {
  claim if result {
    any rule: Combination { @has(rule) and covers(rule, combination) }
  }

  claim every rule: Combination {
    if @has(rule)
        and is_ascending(rule)
        and is_ascending(combination)
        and covers(rule, combination) {
      result
    }
  }

  var reached: List<Size> = [0]
  for done, id in combination {
    invariant every at in reached { at < @paths.size and covers(@paths[at], combination) }
    invariant every at, path in @paths {
      if is_ascending(combination) and is_ascending(path) and covers(path, combination[..done]) {
        reached.has(at)
      }
    }

    spec before = reached
    for i in 0..reached.size {
      invariant every at in before[..i] {
        if @nodes[at].children.get(id) is some(child) { reached.has(child) }
      }

      if @nodes[reached[i]].children.get(id) is some(child) { reached.push(child) }
    }
  }

  reached.any(at => @nodes[at].rule is not none)
}

// Returns the values that aren't excluded outright.
pub fn RuleIndex.possible_values(self, option: Option) -> List<Value> {
  claim every value in result { option.values.has(value) }
  claim every value in option.values { result.has(value) or @has_rule_in([value.id]) }

  option.values.filter(value => not @excludes([value.id]))
}

// Returns each of the `starts` with each of an option's `values`, unless that's excluded.
pub fn RuleIndex.extended(self, starts: [Combination], values: [Value]) -> List<Combination> {
  claim every longer in result { @is_extension(longer, starts, values) }
  claim every start in starts { @has_extensions(result, start, values) }

  var longer = List<Combination>()
  for at, start in starts {
    for i, value in values {
      invariant every done in longer { @is_extension(done, starts, values) }
      invariant every done in starts[..at] { @has_extensions(longer, done, values) }
      invariant @has_extensions(longer, start, values[..i])

      combination = union(start, [value.id])
      if not @excludes(combination) { longer.push(combination) }
    }
  }

  longer
}

fn RuleIndex.rules(self) -> List<Combination> {
  claim every rule in result { @has(rule) }

  @nodes.filter_map(node => node.rule)
}

// Removes and returns the rules that none of the `others` covers.
fn RuleIndex.remove_uncovered(edit self, others: RuleIndex) -> List<Combination> {
  claim every rule in result { (old self).has(rule) }
  claim every rule: Combination {
    if @has(rule) { (old self).has(rule) and others.has_rule_in(rule) }
  }

  uncovered = @uncovered_nodes(others)
  removed = uncovered.filter_map(at => @nodes[at].rule)
  for done, at in uncovered {
    invariant is_trie(@nodes, @paths) and @nodes.size == old @nodes.size
    invariant every i, node in @nodes {
      node.rule is none or (node.rule == (old @nodes)[i].rule and not uncovered[..done].has(i))
    }

    @nodes[at].rule = none
  }

  removed
}

// Returns the nodes whose paths none of the `others` covers, without looking below the rest.
fn RuleIndex.uncovered_nodes(self, others: RuleIndex) -> List<Size> {
  claim every at, path in @paths { result.has(at) or others.has_rule_in(path) } by {
    covered_below_the_edge(self, others, result, at)
  }

  if others.excludes([]) { return [] }
  var found: List<Size> = [0], paths: List<Combination> = [[]], done: Size = 0
  while done < found.size {
    invariant done <= found.size and found.has(0) and @are_paths(paths, found)
    invariant every at in found[..done] {
      every _, child in @nodes[at].children {
        found.has(child) or others.has_rule_in(@paths[child])
      }
    }

    children = @nodes[found[done]].children
    for id, child in children {
      invariant every other, node in children {
        _rest.has(other) or found.has(node) or others.has_rule_in(@paths[node])
      }

      path = paths[done] + [id]
      if others.excludes(path) { continue }
      found.push(child)
      paths.push(path)
    }

    done += 1
  }

  found
}

// The values that lead on from a node, with a list for each option.
type Fork = List<List<ValueId>>

fn RuleIndex.forks(self, labels: Labels) -> List<Fork> {
  @nodes.map(node => node.children.keys().group_by(id => labels.position(id)).values())
}

// Returns the rules that agree with this one on every option that both name.
fn RuleIndex.overlapping(
  self,
  rule: Combination,
  forks: [Fork],
  labels: Labels,
) -> List<Combination> {
  claim every other in result { @has(other) and agree(rule, other, labels.options) }

  var found = List<Combination>(), pending: List<Size> = [0]
  while pending.pop() is some(at) {
    invariant every other in found { @has(other) and agree(rule, other, labels.options) }
    invariant every next in pending {
      next < @paths.size and agree(rule, @paths[next], labels.options)
    }

    if @nodes[at].rule is some(other) { found.push(other) }

    // Of an option that the rule names, only its own value has to be tried.
    var tried = copy rule
    for ids in forks[at] {
      if not rule.any(own => labels.same_option(own, ids[0])) { tried.extend(ids) }
    }

    for id in tried {
      invariant every next in pending {
        next < @paths.size and agree(rule, @paths[next], labels.options)
      }

      child = @nodes[at].children.get(id) else continue
      if rule.all(own => own == id or not labels.same_option(own, id)) { pending.push(child) }
    }
  }

  found
}
