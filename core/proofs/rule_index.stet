// Terms and a lemma for the proofs about the trie.

part of rule_index

pub spec fn adds(longer: [ValueId], start: [ValueId], added: ValueId) -> Bool {
  is_ascending(longer) and every id: ValueId { longer.has(id) == (id == added or start.has(id)) }
}

pub spec fn RuleIndex.is_extension(
  self,
  longer: [ValueId],
  starts: [Combination],
  values: [Value],
) -> Bool {
  (any start in starts {
    any value in values { adds(longer, start, value.id) }
  })
    and every rule: Combination {
      if @has(rule) and is_ascending(rule) { not covers(rule, longer) }
    }
}

pub spec fn RuleIndex.has_extensions(
  self,
  found: [Combination],
  start: [ValueId],
  values: [Value],
) -> Bool {
  every value in values {
    (any longer in found { adds(longer, start, value.id) }) or any rule: Combination {
      @has(rule) and every id in rule { id == value.id or start.has(id) }
    }
  }
}

// Where both name an option, they have the same value of it.
pub spec fn agree(a: [ValueId], b: [ValueId], options: Options) -> Bool {
  every x in a {
    every y in b { x == y or options.option_of(x) != options.option_of(y) }
  }
}

// Both sides exclude it, and it's a rule of one of them, or the union of one of each.
pub spec fn is_in_intersection(
  rule: Combination,
  first: RuleIndex,
  second: [Combination],
  options: Options,
) -> Bool {
  first.has_rule_in(rule)
    and (any b in second { covers(b, rule) })
    and (first.has(rule) or second.has(rule) or any a: Combination {
      first.has(a) and any b in second { is_union(rule, a, b) and agree(a, b, options) }
    })
}

spec fn RuleIndex.are_paths(self, paths: [Combination], nodes: [Size]) -> Bool {
  paths.size == nodes.size and every i, at in nodes { at < @paths.size and paths[i] == @paths[at] }
}

// If a walk from the root only stops at nodes that are covered, then so is each one that it misses.
proof fn covered_below_the_edge(index: RuleIndex, others: RuleIndex, found: [Size], at: Size) {
  decreases index.paths[at].size
  require at < index.paths.size, found.has(0) or others.has_rule_in(index.paths[0])
  require every parent in found {
    parent < index.nodes.size and every _, child in index.nodes[parent].children {
      found.has(child) or others.has_rule_in(index.paths[child])
    }
  }

  claim found.has(at) or others.has_rule_in(index.paths[at])

  prove every parent, node in index.nodes {
    every _, child in node.children {
      if child == at { found.has(at) or others.has_rule_in(index.paths[at]) }
    }
  } by {
    covered_below_the_edge(index, others, found, parent)
  }
}
