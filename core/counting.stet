// Counts the combinations that aren't excluded, even where there are far too many to list.
//
// It chooses a value of each option in turn, depth first, and stops once it's over the limit.
// Choices that leave the same parts of the rules to be matched have the same number of endings, so
// those are only counted once. That also keeps it from trying every path into a dead end.
//
// A route's trial counts them too, and `combinations_within` says when each is used.

import ./exclusions { Exclusions }
import ./option { ValueId }
import ./options { Options }

// What's left to match of a rule: a value of the option at this position, and then any more of it.
data Tail { option: Size, value: ValueId, next: TailId? }
type TailId = Size

// Rules that end alike share their tails. `starting` has the rules that begin at each option.
data Tails { all: List<Tail>, starting: List<List<TailId>> }

// The options before `at` have been chosen, and `begun` has the rules that match them so far.
data Branch { at: Size, begun: List<TailId> }

// `ways` is how many values of the previous option lead to the branch.
type Step = enter(branch: Branch, ways: Int) | leave(branch: Branch, ways: Int, found_before: Int)

pub fn leaves_more_than(limit: Size, excluded: Exclusions, options: Options) -> Bool {
  tails = Tails.of(excluded, options) else return false
  var found = 0, endings = Map<Branch, Int>()
  var steps: List<Step> = [:enter(Branch { at: 0, begun: [] }, 1)]
  while found <= limit and steps.pop() is some(step) {
    match take step {
      :enter(branch, ways) => if branch.at == options.list.size {
        found += ways
      } else if endings.get(branch) is some(count) {
        found += ways * count
      } else {
        branches = tails.branches(branch, options)
        steps.push(:leave(branch, ways, found))
        for next, next_ways in branches { steps.push(:enter(next, next_ways)) }
      }
      :leave(branch, ways, found_before) => {
        count = found - found_before
        endings[branch] = count
        found = found_before + ways * count
      }
    }
  }

  found > limit
}

// Returns none if a rule is empty, and so excludes everything.
fn Tails.of(excluded: Exclusions, options: Options) -> Tails? {
  var positions = Map<ValueId, Size>()
  for at, option in options.list {
    for value in option.values { positions[value.id] = at }
  }

  var ids = Map<Tail, TailId>(), starting = List.filled(options.list.size, List<TailId>())
  for rule in excluded.rules {
    values = rule.sorted_by(value => positions[value])
    var next: TailId? = none
    for value in reverse values {
      unused = ids.size
      next = ids.get_or_insert(Tail { option: positions[value], value, next }, unused)
    }

    whole = try next
    starting[positions[values[0]]].push(whole)
  }

  Tails { all: ids.keys(), starting }
}

// Returns where the next option's values lead, and how many of them lead to each branch.
fn Tails.branches(self, from: Branch, options: Options) -> Map<Branch, Int> {
  var waiting = List<TailId>(), matched = Map<ValueId, List<TailId>>(), excluded = Set<ValueId>()
  for id in from.begun + @starting[from.at] {
    Tail { option, value, next } = @all[id]
    if option > from.at {
      waiting.push(id)
    } else if next is some(rest) {
      matched.get_or_insert(value, []).push(rest)
    } else {
      excluded.add(value)
    }
  }

  var branches = Map<Branch, Int>()
  for value in options.list[from.at].values {
    if excluded.has(value.id) { continue }
    var begun = waiting + (matched.get(value.id) else [])
    begun.sort()
    begun.dedup()
    branches.increment(Branch { at: from.at + 1, begun })
  }

  branches
}
