// Lists the combinations that aren't excluded, unless there are too many.

part proofs/enumeration

import ./combinations { Combination, covers, is_ascending }
import ./counting { leaves_more_than }
import ./exclusions { Exclusions }
import ./names { key_of }
import ./option { Option, ValueId }
import ./options { Options }
import ./orders { has_same_items, is_order }
import ./problem { Problem }
import ./routes { Route }
import ./rule_index { RuleIndex, adds }

// Returns the valid combinations that a change leaves, or fails if they're over the limit.
pub fn combinations_within(
  limit: Size,
  excluded: Exclusions,
  options: Options,
  may_have_grown: Bool,
) -> List<Combination> {
  proved require excluded.fit(options)
  claim if succeeds {
    result.size <= limit and every values in result { excluded.allow(options, values) }
  }

  claim if succeeds {
    every values: Combination {
      if excluded.allow(options, values) { result.has(values) }
    }
  }

  // They're counted first, since listing a runaway change's combinations would fill the memory.
  // There are two ways to count, and neither is enough alone:
  // - A route's trial counts them as it goes, in little memory. But it gives up on exclusions that
  //   no order suits, and isn't run when there's no order to choose.
  // - `leaves_more_than` never gives up. But it keeps to the display order and remembers each
  //   branch, so it can fill the memory if the option that decides the others is shown last.
  route = Route.of(excluded, options, limit)
  is_too_many = if route.count is some(count) {
    count > limit
  } else {
    may_have_grown and leaves_more_than(limit, excluded, options)
  }

  if is_too_many { fail Problem.too_many_variants(limit) }

  valid = valid_combinations(excluded, options, route)
  if valid.size > limit { fail Problem.too_many_variants(limit) }
  valid
}

// Returns each full combination that isn't excluded, in display order.
pub fn valid_combinations(
  excluded: Exclusions,
  options: Options,
  route: Route,
) -> List<Combination> {
  proved require route.is_for(excluded, options)
  claim if excluded.fit(options) {
    every values in result { excluded.allow(options, values) }
  }

  claim every values: Combination {
    if excluded.allow(options, values) { result.has(values) }
  }

  Route { index, order, .. } = route
  spec list = order.map(position => options.list[position])
  proof order_keeps_options(options, order, list)

  var valid: List<Combination> = if index.excludes([]) { [] } else { [[]] }
  for at, position in order {
    invariant every start in valid { is_start(start, list[..at]) }
    invariant if excluded.fit(options) {
      every start in valid { not excluded.excludes(start) }
    }

    invariant every values: Combination {
      if excluded.allow(options, values) {
        any start in valid { covers(start, values) }
      }
    }

    option = options.list[position]
    longer = index.extended(valid, index.possible_values(option))
    prove every next in longer { index.is_extension(next, valid, option.values) }
    prove every start in valid { index.has_extensions(longer, start, option.values) }
    prove every start in valid {
      every value in option.values {
        every next in longer {
          if adds(next, start, value.id) { is_start(next, list[..at + 1]) }
        }
      }
    } by {
      starts_extend(list, at, start, value.id, next)
    }

    prove every values: Combination {
      if excluded.allow(options, values) {
        any next in longer { covers(next, values) }
      }
    } by {
      full_has_a_value(options, values, option)
      prove not index.has_rule_in(values)
      extensions_lead_on(index, valid, longer, option, values)
    }

    valid = longer
  }

  prove every start in valid { options.is_full(start) } by {
    last_start_is_full(options, list, start)
  }

  prove every values: Combination {
    if excluded.allow(options, values) { valid.has(values) }
  } by {
    prove every start in valid {
      if covers(start, values) { start == values }
    } by {
      full_is_widest(options, start, values)
    }
  }

  if not order.is_sorted() { options.sort_as_displayed(edit valid) }
  valid
}
