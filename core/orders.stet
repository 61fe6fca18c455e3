// Orders in which to show or go through a list, given as its positions.

import ./problem { Problem }

// It has each position exactly once.
pub spec fn is_order(order: [Size], size: Int) -> Bool {
  order.size == size
    and (every j, b in order {
      b < size and every i, a in order { i == j or a != b }
    })
    and every at in 0..size { order.has(at) }
}

pub fn check_order(order: [Size], size: Size) {
  claim if succeeds { is_order(order, size) }

  var is_listed = List.filled(size, false)
  for i, at in order {
    invariant every j in 0..i {
      order[j] < size and is_listed[order[j]] and every k in 0..j { order[k] != order[j] }
    }

    invariant every k in 0..size {
      if is_listed[k] { order.has(k) }
    }

    if is_listed[at] { fail Problem.bad_order }
    is_listed[at] = true
  }

  if order.size != size or is_listed.has(false) { fail Problem.bad_order }
}

pub spec fn has_same_items<T: Exact>(a: [T], b: [T]) -> Bool {
  (every x in a {
    any y in b { identical(x, y) }
  })
    and every y in b {
      any x in a { identical(x, y) }
    }
}
