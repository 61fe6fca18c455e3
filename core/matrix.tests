import ./helpers { transfer, write_off }
import ./option { ValueId }

fn place(n: Int) -> Combination { [ValueId(n)] }

// Variant n is at place(n).
fn stocked(levels: [Stock]) -> Matrix {
  variants =
    List.filled_by(levels.size, i => Variant { id: i + 1, values: place(i + 1), stock: levels[i] })
  Matrix { variants, next_id: levels.size + 1 }
}

fn collapse(levels: [Stock], resolutions: [Resolution] = []) -> Plan {
  stocked(levels).plan(List<Combination?>.filled(levels.size, place(9)), [place(9)], resolutions)
}

fn stock_by_id(plan: Plan) -> List<(Int, Int)> {
  plan.after.variants.map(v => (v.id, Int(v.stock)))
}

test "a variant keeps its identifier as it moves, and a retired identifier isn't reused" {
  plan = stocked([4, 5]).plan([place(7), none], [place(2), place(7)], [])
  expect plan.after.variants == [
    Variant { id: 1, values: place(7), stock: 4 },
    Variant { id: 3, values: place(2), stock: 0 },
  ]
  expect plan.retired
    == [Retired { variant: stocked([4, 5]).variants[1], into: none, written_off: 5 }]
  expect plan.unresolved.is_empty()
}

test "a collision keeps the only stocked variant, or else the oldest" {
  expect stock_by_id(collapse([0, 6, 0])) == [(2, 6)] and collapse([0, 6, 0]).unresolved.is_empty()
  expect stock_by_id(collapse([0, 0])) == [(1, 0)] and collapse([0, 0]).unresolved.is_empty()
  expect collapse([0, 6, 0]).retired.map(retired => retired.into) == [2, 2]
}

test "each stocked variant that collapses needs a resolution of its own" {
  expect collapse([1, 2, 3]).unresolved == [2, 3]
  expect collapse([1, 2, 3], [transfer(1, 3)]).unresolved == [2]
  expect collapse([0, 0, 3], [transfer(1, 2)]).unresolved == [3]

  plan = collapse([1, 2, 3], [transfer(1, 3), write_off(2, 3)])
  expect plan.unresolved.is_empty() and stock_by_id(plan) == [(3, 4)]
  expect plan.retired.map(retired => Int(retired.written_off)) == [0, 2]
}

test "resolutions have to fit the collisions, and each other" {
  expect collapse([1, 2], [transfer(1, 1)]) fails :bad_resolution(1, 1)
  expect collapse([1, 2], [transfer(1, 2), transfer(2, 1)]) fails :bad_resolution(1, 2)
  expect collapse([1, 2, 3], [transfer(1, 2), transfer(2, 3)]) fails :bad_resolution(1, 2)
  expect collapse([1, 2], [transfer(1, 2), transfer(1, 2)]) fails :repeated_variant(1)
  expect collapse([1, 2], [transfer(1, 5)]) fails :unknown_variant(5)
  expect stocked([1, 2]).plan([place(1), place(2)], [], [transfer(1, 2)]) fails :bad_resolution(
    1,
    2,
  )
  expect stocked([1, 2]).plan([none, none], [], [transfer(1, 2)]) fails :bad_resolution(1, 2)
}

test "numbers that would overflow are refused" {
  expect collapse([Int.max_value(), 1], [transfer(2, 1)]) fails :too_much_stock(1)
  full = Matrix { variants: [], next_id: Int.max_value() }
  expect full.plan([], [place(1)], []) fails :out_of_ids
}
