// Chooses the order in which to go through the options, when listing the valid combinations.
//
// A rule only stops a partial combination once all of its options are chosen. So if the option that
// decides the others came last, every combination of those would be listed first. A guess at a
// better order could be just as bad, so each one gets a trial, which takes little memory.

import ./combinations { Combination }
import ./exclusions { Exclusions }
import ./option { Value, ValueId }
import ./options { Options }
import ./orders { is_order }
import ./rule_index { RuleIndex }

// `order` has the options' positions. If it passed a trial, `count` is how many valid combinations
// there are, or one more than the limit.
pub data Route { index: RuleIndex, order: List<Size>, count: Size? }

pub spec fn Route.is_for(self, excluded: Exclusions, options: Options) -> Bool {
  is_order(@order, options.list.size)
    and every rule: Combination { @index.has(rule) == excluded.rules.has(rule) }
}

// The trials go only by what's stored, so an order that a change finds can be found again on
// loading.
pub fn Route.of(excluded: Exclusions, options: Options, limit: Size) -> Route {
  claim result.is_for(excluded, options)

  index = RuleIndex.of(excluded.rules.keys())
  displayed = List.filled_by(options.list.size, at => Size(at))
  rules = excluded.rules.size
  if rules == 0 or all_combinations(options) <= F64(rules + limit) {
    return Route { index, order: displayed, count: none }
  }

  // No order is much quicker than one that meets each rule about once.
  values = options.list.map(option => index.possible_values(option))
  if trial(displayed, values, index, limit, Allowance.rejections(rules)) is some(count) {
    return Route { index, order: displayed, count }
  }

  // Each value of an option that decides the others leads to at most one dead end. Allowing not
  // many more keeps failed trials short, and a route's memory in proportion to the stored listing.
  ties = ties_of(excluded, values)
  for first in most_tied_first(ties) {
    order = order_from(first, ties, options.list.size)
    allowance = Allowance.dead_ends(values[first].size + rules / options.list.size)
    if trial(order, values, index, limit, allowance) is some(count) {
      return Route { index, order, count }
    }
  }

  // Older versions always used this order, so a listing that they stored may need it.
  Route { index, order: displayed, count: none }
}

// It includes the excluded ones, so it may be too large for an Int.
fn all_combinations(options: Options) -> F64 {
  var count = 1.0
  for option in options.list { count *= F64(option.values.size) }
  count
}

// A rejection is a partial combination that's excluded, and a dead end is one that's excluded with
// every value of the next option.
data Tally { found: Size = 0, rejections: Size = 0, dead_ends: Size = 0 }

// How much work a trial may waste. Each valid combination that it finds allows it one more.
type Allowance = rejections(Int) | dead_ends(Int)

fn Tally.exceeds(self, allowance: Allowance) -> Bool {
  match allowance {
    :rejections(most) => @rejections > most + @found
    :dead_ends(most) => @dead_ends > most + @found
  }
}

// Counts the valid combinations of each option's `values`, depth first. Returns none as soon as it
// exceeds its allowance.
fn trial(
  order: [Size],
  values: [List<Value>],
  index: RuleIndex,
  limit: Size,
  allowance: Allowance,
) -> Size? {
  var tally = Tally {}, pending: List<Combination> = [[]]
  while tally.found <= limit and pending.pop() is some(start) {
    if start.size == order.size {
      tally.found += 1
      continue
    }

    tried = values[order[start.size]]
    longer = index.extended([start], tried)
    tally.rejections += tried.size - longer.size
    if longer.is_empty() { tally.dead_ends += 1 }
    if tally.exceeds(allowance) { return none }
    pending.append(longer)
  }

  tally.found
}

// The options that some rules name, and the share of their combinations that those rules exclude.
data Tie { options: List<Size>, share: F64 }

// Leaves out the rules that name any value but these.
fn ties_of(excluded: Exclusions, values: [List<Value>]) -> List<Tie> {
  var positions = Map<ValueId, Size>(), counts = Map<List<Size>, Int>()
  for at, own in values {
    for value in own { positions[value.id] = at }
  }

  for rule in excluded.rules {
    tied = rule.filter_map(id => positions.get(id))
    if tied.size == rule.size { counts.increment(tied.sorted()) }
  }

  // They're sorted because a reload changes the order of the rules, and so how sums are rounded.
  counts.keys().sorted().map(tied => {
    var share = F64(counts[tied])
    for at in tied { share /= F64(values[at].size) }
    Tie { options: tied, share }
  })
}

// Leaves out the options that aren't tied to any other.
fn most_tied_first(ties: [Tie]) -> List<Size> {
  var totals = Map<Size, F64>()
  for tie in ties {
    for at in tie.options { totals.get_or_insert(at, 0.0) += tie.share }
  }

  totals.keys().sorted_by(at => -totals[at])
}

// Each option after the first is the one that excludes the most along with those before it.
fn order_from(first: Size, ties: [Tie], size: Size) -> List<Size> {
  claim is_order(result, size)

  var order = List.filled_by(size, at => Size(at))
  order.swap(0, first)
  for done in 1..size { order.swap(done, done + most_excluding(order[done..], ties)) }

  order
}

// Returns a position in `left`, which has the options that are yet to be chosen.
fn most_excluding(left: [Size], ties: [Tie]) -> Size {
  var shares = Map.of(left, at => (at, 0.0))
  for tie in ties {
    if tie.options.filter(at => shares.has(at)) is [last] { shares[last] += tie.share }
  }

  left.find_min_by(at => (-shares[at], at)) else panic("an option is left")
}
