// Sets of values, which is what variants and exclusions are both made of.

import ./option { ValueId }

// Values of different options. They're sorted, so that equal combinations are equal lists.
pub type Combination = List<ValueId>

pub spec fn is_ascending(ids: [ValueId]) -> Bool {
  every j in 0..ids.size {
    every i in 0..j { ids[i] < ids[j] }
  }
}

pub spec fn covers(rule: [ValueId], values: [ValueId]) -> Bool {
  every id in rule { values.has(id) }
}

pub spec fn is_union(both: [ValueId], a: [ValueId], b: [ValueId]) -> Bool {
  is_ascending(both) and every id: ValueId { both.has(id) == (a.has(id) or b.has(id)) }
}

pub fn union(a: [ValueId], b: [ValueId]) -> Combination {
  claim is_union(result, a, b)

  var ids = a + b
  ids.sort()
  ids.dedup()
  ids
}
