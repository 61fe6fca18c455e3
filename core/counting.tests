import random
import ./enumeration { valid_combinations }
import ./helpers { numbered_rule, options_of, some_exclusions }
import ./routes { Route }

fn Exclusions.add_numbered(edit self, options: Options, picks: [(Int, Int)]) {
  @add(numbered_rule(options, picks))
}

fn expect_count(count: Size, excluded: Exclusions, options: Options) {
  expect not leaves_more_than(count, excluded, options)
  expect count == 0 or leaves_more_than(count - 1, excluded, options)
}

test "the count is the number of valid combinations, in any display order" (seed: u32) {
  var rng = random.new(seed)
  sizes = List.filled_by(rng.below(7), _ => 1 + rng.below(4))
  var options = options_of(sizes)
  excluded = some_exclusions(edit rng, options, limit: 20)

  var order = options.list.map(option => option.name)
  rng.shuffle(edit order)
  options.reorder(order)

  count = valid_combinations(excluded, options, Route.of(excluded, options, 100_000)).size
  expect_count(count, excluded, options)
  limit = rng.below(2 * count + 1)
  expect leaves_more_than(limit, excluded, options) == (count > limit)
}

test "a count that wouldn't fit in 64 bits is still over the limit" {
  expect leaves_more_than(100_000, Exclusions(), options_of(List.filled(each(19, 64, 1000), 10)))
}

test "a vast dead end isn't searched, whichever value leads into it" {
  options = options_of(List.filled(30, 10))
  alive = each(0, 5, 9)
  var excluded = Exclusions()
  for first in 0..10 {
    if first == alive { continue }
    for last in 0..10 { excluded.add_numbered(options, [(0, first), (29, last)]) }
  }

  expect leaves_more_than(100_000, excluded, options)

  for last in 0..10 { excluded.add_numbered(options, [(29, last)]) }
  expect_count(0, excluded, options)
}

test "options that are tied to the last one make few combinations" {
  options = options_of(List.filled(30, 10))
  var excluded = Exclusions()
  for option in 0..29 {
    for value in 0..10 {
      for last in 0..10 {
        if value != last {
          excluded.add_numbered(options, [(option, value), (29, last)])
        }
      }
    }
  }

  expect_count(10, excluded, options)
}

test "exclusions that make every choice matter don't hide a listing that's far too large" {
  options = options_of(List.filled(30, 10))
  var excluded = Exclusions()
  for option in 0..15 {
    for value in 0..10 {
      excluded.add_numbered(options, [(option, value), (option + 15, value)])
    }
  }

  expect leaves_more_than(100_000, excluded, options)
}
