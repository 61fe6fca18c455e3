// A trie of rules. A feed may list excluded combinations by the thousand, which is too many to
// compare with each variant.

part proofs/rule_index

import ./combinations { Combination, covers, is_ascending, is_union, union }
import ./labels { Labels }
import ./option { Option, Value, ValueId }
import ./options { Options }

// The root is the first node, and `paths` has the way to each node.
pub type RuleIndex { nodes: List<Node>, paths: ProofOnly<List<Combination>> }
  claim is_trie(@nodes, @paths)

type Node { children: Map<ValueId, Size> = Map(), rule: Combination? = none }

spec fn is_trie(nodes: [Node], paths: [Combination]) -> Bool {
  nodes.size == paths.size
    and nodes.size > 0
    and paths[0].is_empty()
    and (every at, node in nodes {
      (node.rule is none or node.rule == paths[at]) and every id, child in node.children {
        child < paths.size and paths[child] == paths[at] + [id]
      }
    })
    and every at in 1..nodes.size {
      any node in nodes {
        any _, child in node.children { child == at }
      }
    }
}

pub spec fn RuleIndex.has(self, rule: [ValueId]) -> Bool {
  opaque
  any node in @nodes { node.rule is some(own) and own == rule }
}

pub spec fn RuleIndex.has_rule_in(self, values: [ValueId]) -> Bool {
  any rule: Combination { @has(rule) and covers(rule, values) }
}

pub fn RuleIndex.of(rules: [Combination]) -> RuleIndex {
  claim every rule: Combination { result.has(rule) == rules.has(rule) }

  var index = RuleIndex { nodes: [Node {}], paths: proof_only([[]]) }
  for rule in rules { index.add(rule) }

  index
}

fn RuleIndex.add(edit self, rule: Combination) {
  claim every other: Combination { @has(other) == (other == rule or (old self).has(other)) }

  var at: Size = 0
  for done, id in rule {
    // The walk follows the rule's values, so the rule ends up at the node whose path it is.
    invariant at < @nodes.size and is_trie(@nodes, @paths) and @paths[at] == rule[..done]
    invariant every other: Combination { @has(other) == (old self).has(other) }

    at = @child(at, id)
  }

  @nodes[at].rule = rule
}

// Returns a node's child, which it adds if it's new.
fn RuleIndex.child(edit self, at: Size, id: ValueId) -> Size {
  proved require at < @nodes.size
  claim result < @nodes.size and @paths[result] == (old @paths)[at] + [id]
  claim every rule: Combination { @has(rule) == (old self).has(rule) }

  if @nodes[at].children.get(id) is some(child) { return child }
  added = @nodes.size
  @nodes[at].children[id] = added
  @nodes.push(Node {})
  @paths = proof_only(@paths + [@paths[at] + [id]])
  added
}

pub fn RuleIndex.rules(self) -> List<Combination> {
  claim every rule in result { @has(rule) }

  @nodes.filter_map(node => node.rule)
}

pub fn RuleIndex.excludes(self, combination: Combination) -> Bool {
  claim if result {
    any rule: Combination { @has(rule) and covers(rule, combination) }
  }

  claim every rule: Combination {
    if @has(rule)
        and is_ascending(rule)
        and is_ascending(combination)
        and covers(rule, combination) {
      result
    }
  }

  var reached: List<Size> = [0]
  for done, id in combination {
    invariant every at in reached { at < @paths.size and covers(@paths[at], combination) }
    invariant every at, path in @paths {
      if is_ascending(combination) and is_ascending(path) and covers(path, combination[..done]) {
        reached.has(at)
      }
    }

    spec before = reached
    for i in 0..reached.size {
      invariant every at in before[..i] {
        if @nodes[at].children.get(id) is some(child) { reached.has(child) }
      }

      if @nodes[reached[i]].children.get(id) is some(child) { reached.push(child) }
    }
  }

  reached.any(at => @nodes[at].rule is not none)
}

// Returns the values that aren't excluded outright.
pub fn RuleIndex.possible_values(self, option: Option) -> List<Value> {
  claim every value in result { option.values.has(value) }
  claim every value in option.values { result.has(value) or @has_rule_in([value.id]) }

  option.values.filter(value => not @excludes([value.id]))
}

// Returns each of the `starts` with each of an option's `values`, unless that's excluded.
pub fn RuleIndex.extended(self, starts: [Combination], values: [Value]) -> List<Combination> {
  claim every longer in result { @is_extension(longer, starts, values) }
  claim every start in starts { @has_extensions(result, start, values) }

  var longer = List<Combination>()
  for at, start in starts {
    for i, value in values {
      invariant every done in longer { @is_extension(done, starts, values) }
      invariant every done in starts[..at] { @has_extensions(longer, done, values) }
      invariant @has_extensions(longer, start, values[..i])

      combination = union(start, [value.id])
      if not @excludes(combination) { longer.push(combination) }
    }
  }

  longer
}

// Narrows the rules to what the `others` exclude too. If none covered another, none does
// afterwards.
//
// A rule that the other side already covers stands as it is, and only the rest are paired. That's
// usually very few, so each of an option's values costs little, however many rules have built up.
pub fn RuleIndex.intersect(edit self, others: [Combination], labels: Labels) {
  claim every rule: Combination {
    if @has(rule) { is_in_intersection(rule, old self, others, labels.options) }
  }

  var both = others.filter(rule => @excludes(rule))
  partners = RuleIndex.of(others.filter(rule => not @excludes(rule)))
  forks = partners.forks(labels)
  for a in @remove_uncovered(RuleIndex.of(others)) {
    invariant every rule in both { is_in_intersection(rule, old self, others, labels.options) }

    for b in partners.overlapping(a, forks, labels) { both.push(union(a, b)) }
  }

  both.sort_by(rule => rule.size)
  for rule in both {
    if not @excludes(rule) { @add(rule) }
  }
}

// Removes and returns the rules that none of the `others` covers.
fn RuleIndex.remove_uncovered(edit self, others: RuleIndex) -> List<Combination> {
  claim every rule in result { (old self).has(rule) }
  claim every rule: Combination {
    if @has(rule) { (old self).has(rule) and others.has_rule_in(rule) }
  }

  uncovered = @uncovered_nodes(others)
  removed = uncovered.filter_map(at => @nodes[at].rule)
  for done, at in uncovered {
    invariant is_trie(@nodes, @paths) and @nodes.size == old @nodes.size
    invariant every i, node in @nodes {
      node.rule is none or (node.rule == (old @nodes)[i].rule and not uncovered[..done].has(i))
    }

    @nodes[at].rule = none
  }

  removed
}

// Returns the nodes whose paths none of the `others` covers, without looking below the rest.
fn RuleIndex.uncovered_nodes(self, others: RuleIndex) -> List<Size> {
  claim every at, path in @paths { result.has(at) or others.has_rule_in(path) } by {
    covered_below_the_edge(self, others, result, at)
  }

  if others.excludes([]) { return [] }
  var found: List<Size> = [0], paths: List<Combination> = [[]], done: Size = 0
  while done < found.size {
    invariant done <= found.size and found.has(0) and @are_paths(paths, found)
    invariant every at in found[..done] {
      every _, child in @nodes[at].children {
        found.has(child) or others.has_rule_in(@paths[child])
      }
    }

    children = @nodes[found[done]].children
    for id, child in children {
      invariant every other, node in children {
        _rest.has(other) or found.has(node) or others.has_rule_in(@paths[node])
      }

      path = paths[done] + [id]
      if others.excludes(path) { continue }
      found.push(child)
      paths.push(path)
    }

    done += 1
  }

  found
}

// The values that lead on from a node, with a list for each option.
type Fork = List<List<ValueId>>

fn RuleIndex.forks(self, labels: Labels) -> List<Fork> {
  @nodes.map(node => node.children.keys().group_by(id => labels.position(id)).values())
}

// Returns the rules that agree with this one on every option that both name.
fn RuleIndex.overlapping(
  self,
  rule: Combination,
  forks: [Fork],
  labels: Labels,
) -> List<Combination> {
  claim every other in result { @has(other) and agree(rule, other, labels.options) }

  var found = List<Combination>(), pending: List<Size> = [0]
  while pending.pop() is some(at) {
    invariant every other in found { @has(other) and agree(rule, other, labels.options) }
    invariant every next in pending {
      next < @paths.size and agree(rule, @paths[next], labels.options)
    }

    if @nodes[at].rule is some(other) { found.push(other) }

    // Of an option that the rule names, only its own value has to be tried.
    var tried = copy rule
    for ids in forks[at] {
      if not rule.any(own => labels.same_option(own, ids[0])) { tried.extend(ids) }
    }

    for id in tried {
      invariant every next in pending {
        next < @paths.size and agree(rule, @paths[next], labels.options)
      }

      child = @nodes[at].children.get(id) else continue
      if rule.all(own => own == id or not labels.same_option(own, id)) { pending.push(child) }
    }
  }

  found
}
