import random
import ./enumeration { valid_combinations }
import ./helpers { numbered_rule, options_of, some_exclusions }

// Tries every combination against every rule.
fn plainly_valid(excluded: Exclusions, options: Options) -> List<Combination> {
  var all: List<Combination> = [[]]
  for option in options.list {
    all = all.flat_map(start => option.values.map(value => (start + [value.id]).sorted()))
  }

  all.filter(values => not excluded.rules.any(rule => rule.all(id => values.has(id))))
}

// Value n of `decider` is left only with value n of `decided`, modulo its size.
fn Exclusions.tie(edit self, options: Options, decider: Int, decided: Int) {
  size = options.list[decided].values.size
  for a in 0..options.list[decider].values.size {
    for b in 0..size {
      if b != a % size { @add(numbered_rule(options, [(decider, a), (decided, b)])) }
    }
  }
}

test "any route gives the valid combinations in display order, and a trial counts them" (
  seed: u32,
) {
  var rng = random.new(seed)
  sizes = List.filled_by(rng.below(6), _ => 1 + rng.below(4))
  var options = options_of(sizes)
  excluded = some_exclusions(edit rng, options, limit: 30)

  var names = options.list.map(option => option.name)
  for at, name in names {
    var values = options.list[at].values.map(value => value.name)
    rng.shuffle(edit values)
    options.reorder_values(name, values)
  }

  rng.shuffle(edit names)
  options.reorder(names)

  valid = plainly_valid(excluded, options)
  limit = rng.below(2 * valid.size + 1)
  var route = Route.of(excluded, options, limit)
  expect route.count is none or route.count == min(valid.size, limit + 1)
  expect valid_combinations(excluded, options, route) == valid

  rng.shuffle(edit route.order)
  expect valid_combinations(excluded, options, route) == valid
}

test "the option that decides the others is gone through first, and a free one last" {
  options = options_of([2, 10, 10, 10, 10, each(3, 10, 40)])
  var excluded = Exclusions()
  for decided in 1..5 { excluded.tie(options, 5, decided) }
  expect Route.of(excluded, options, 1000).order == [5, 1, 2, 3, 4, 0]
}

test "an order that only looks better than the display order isn't taken" {
  options = options_of([2, 2] + List.filled(12, 10))
  var excluded = Exclusions()

  // Option 0 is tied least to option 1, which is all that rules out its second value.
  for value in 0..2 { excluded.add(numbered_rule(options, [(0, 1), (1, value)])) }
  for option in 2..14 {
    for value in 1..10 {
      excluded.add(numbered_rule(options, [(0, 0), (option, value)]))
    }

    for value in 8..10 {
      excluded.add(numbered_rule(options, [(0, 1), (option, value)]))
    }
  }

  route = Route.of(excluded, options, 1000)
  expect route.order[..3].has(1)
  expect valid_combinations(excluded, options, route).size == 2
}
