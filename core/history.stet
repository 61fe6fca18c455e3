// What has become of the variants that accepted changes retired.

import ./matrix { Matrix, Resolution, VariantId, is_handled }
import ./names { is_name, key_for }
import ./options { Choice }
import ./problem { Problem }
import ./report { Retirement }

// `survivor` is the current variant that this one leads to, or none if it's withdrawn. Each change
// keeps that up to date, so there's never a chain of merges to follow. `is_transferred` says that
// every collapse on the way was resolved as a transfer, at the time or later.
//
// `had` has the positions of its last choices in the history's `choices`.
pub data Retiree {
  id: VariantId,
  had: List<Int> = [],
  survivor: VariantId?,
  is_transferred: Bool = false,
}

// The retirees share their `choices`, since a few names would otherwise be most of their size.
pub type History {
  pub readonly retirees: Map<VariantId, Retiree> = Map(),
  pub readonly choices: List<Choice> = [],
}
  claim every id, retiree in @retirees { retiree.id == id }

// Each retiree was given out and is gone, and any survivor is current.
pub spec fn History.fits(self, matrix: Matrix) -> Bool {
  every id, retiree in @retirees {
    1 <= id < matrix.next_id
      and not matrix.is_current(id)
      and if retiree.survivor is some(survivor) { matrix.is_current(survivor) }
  }
}

pub fn History.new() -> History { History {} }

// Takes up stored records, and fails if they can't be true of `matrix`.
pub fn History.restore(stored: [Retiree], choices: [Choice], matrix: Matrix) -> History {
  claim if succeeds {
    result.fits(matrix) and result.choices == choices and result.retirees.values() == stored
  }

  check_choices(stored, choices)

  var retirees = Map<VariantId, Retiree>()
  for retiree in stored {
    id = retiree.id
    if not 1 <= id < matrix.next_id { fail Problem.bad_listing("retired {id} was never given out") }
    if matrix.has(id) { fail Problem.bad_listing("{id} is both current and retired") }
    if retirees.has(id) { fail Problem.bad_listing("{id} is retired twice") }

    // This also rules out a loop.
    if retiree.survivor is some(survivor) and not matrix.has(survivor) {
      fail Problem.bad_listing("{id} leads to {survivor}, which isn't a current variant")
    }

    if retiree.is_transferred and retiree.survivor is none {
      fail Problem.bad_listing("{id} is both withdrawn and transferred")
    }

    retirees[id] = retiree
  }

  History { retirees, choices }
}

fn check_choices(retirees: [Retiree], choices: [Choice]) {
  if not choices.all(choice => is_name(choice.option) and is_name(choice.value)) {
    fail Problem.bad_listing("a retired variant's choice has a bad name")
  }

  options = choices.map(choice => key_for(choice.option))
  for Retiree { id, had, .. } in retirees {
    if had.any(at => not 0 <= at < choices.size) {
      fail Problem.bad_listing("retired {id} had a choice that isn't recorded")
    }

    if Set.of(had.map(at => options[at][..])).size != had.size {
      fail Problem.bad_listing("retired {id} had two values of one option")
    }
  }
}

pub fn History.had(self, retiree: Retiree) -> List<Choice> { retiree.had.map(at => @choices[at]) }

// It transfers a merged identifier into the variant that it leads to.
pub fn History.is_late_transfer(self, word: Resolution) -> Bool {
  word.stock is :transfer and @retirees.get(word.variant)?.survivor == word.into
}

// Returns the resolutions that aren't late transfers, and so have to fit the change's collisions.
pub fn History.without_late_transfers(self, resolutions: [Resolution]) -> List<Resolution> {
  claim succeeds == every j, b in resolutions {
    every i in 0..j { resolutions[i] != b or not @is_late_transfer(b) }
  }

  claim if succeeds {
    result == resolutions.filter(word => not @is_late_transfer(word))
  }

  var late = Set<Resolution>()
  for word in resolutions {
    if @is_late_transfer(word) and not late.add(word) {
      fail Problem.repeated_variant(word.variant)
    }
  }

  resolutions.filter(word => not @is_late_transfer(word))
}

pub proof fn late_transfer_is_left_out(
  history: History,
  given: List<Resolution>,
  late: Resolution,
  longer: List<Resolution>,
) {
  require history.is_late_transfer(late), not given.has(late), longer == given + [late]
  claim if history.without_late_transfers(given) returns kept {
    history.without_late_transfers(longer) returns same and same == kept
  }
}

// An identifier's record, with any late transfer that the resolutions have for it.
spec fn History.amended(self, id: VariantId, resolutions: [Resolution]) -> Retiree? {
  retiree = try @retirees.get(id)
  is_late = any word in resolutions { word.variant == id and @is_late_transfer(word) }
  Retiree { ..retiree, is_transferred: retiree.is_transferred or is_late }
}

fn History.amend(edit self, resolutions: [Resolution]) {
  claim every id: VariantId { @retirees.get(id) == (old self).amended(id, resolutions) }

  for done, word in resolutions {
    invariant every id: VariantId {
      @retirees.get(id) == (old self).amended(id, resolutions[..done])
    }

    if @is_late_transfer(word) { @retirees[word.variant].is_transferred = true }
  }
}

pub spec fn is_retired(id: VariantId, retire: [Retirement]) -> Bool {
  any gone in retire { gone.variant.id == id }
}

spec fn is_retiree_of(retiree: Retiree, retire: [Retirement], resolutions: [Resolution]) -> Bool {
  retiree.is_transferred == is_handled(retiree.id, :transfer, resolutions) and any gone in retire {
    gone.variant.id == retiree.id and gone.into == retiree.survivor
  }
}

// The history has these retirements and late transfers too, and each earlier retiree has gone where
// its survivor did.
pub spec fn History.continues(
  self,
  before: History,
  retire: [Retirement],
  resolutions: [Resolution],
) -> Bool {
  every id: VariantId {
    if is_retired(id, retire) {
      @retirees.get(id) is some(retiree) and is_retiree_of(retiree, retire, resolutions)
    } else if before.amended(id, resolutions) is some(earlier)
        and earlier.survivor is some(survivor)
        and is_retired(survivor, retire) {
      @retirees.get(survivor) is some(next) and @retirees.get(id) == moved_on(earlier, next)
    } else {
      @retirees.get(id) == before.amended(id, resolutions)
    }
  }
}

spec fn moved_on(retiree: Retiree, next: Retiree) -> Retiree {
  Retiree {
    ..retiree,
    survivor: next.survivor,
    is_transferred: retiree.is_transferred and next.is_transferred,
  }
}

// Takes the retirements of a change that's been accepted.
pub fn History.record(edit self, retire: [Retirement], resolutions: [Resolution]) {
  claim @continues(old self, retire, resolutions)

  @amend(resolutions)
  if retire.is_empty() { return }

  spec amended = @retirees
  added = retirees_of(retire, resolutions, edit @choices)
  for _, edit retiree in @retirees {
    invariant every id: VariantId {
      @retirees.get(id)
        == if not _rest.has(id)
            and amended.get(id) is some(earlier)
            and earlier.survivor is some(survivor)
            and added.get(survivor) is some(next) {
              some(moved_on(earlier, next))
            } else {
              amended.get(id)
            }
    }

    if retiree.survivor is some(id) and added.get(id) is some(next) {
      retiree.survivor = next.survivor
      retiree.is_transferred = retiree.is_transferred and next.is_transferred
    }
  }

  spec moved = @retirees
  for id, retiree in added {
    invariant every other: VariantId {
      @retirees.get(other)
        == if added.has(other) and not _rest.has(other) {
          added.get(other)
        } else {
          moved.get(other)
        }
    }

    @retirees[id] = retiree
  }
}

// Adds each of their choices to `choices`, unless it's there with the same spelling.
fn retirees_of(
  retire: [Retirement],
  resolutions: [Resolution],
  edit choices: List<Choice>,
) -> Map<VariantId, Retiree> {
  claim every gone in retire { result.has(gone.variant.id) }
  claim every id, retiree in result {
    retiree.id == id and is_retiree_of(retiree, retire, resolutions)
  }

  transferred =
    Set.of(resolutions.filter(word => word.stock is :transfer).map(word => word.variant))
  var positions = Map.of_pairs(List.filled_by(choices.size, at => (choices[at], Int(at))))
  var retirees = Map<VariantId, Retiree>()
  for gone in retire {
    id = gone.variant.id
    had = gone.variant.choices.map(choice => {
      at = positions.get_or_insert(choice, choices.size)
      if at == choices.size { choices.push(choice) }
      at
    })

    retirees[id] = Retiree { id, had, survivor: gone.into, is_transferred: transferred.has(id) }
  }

  retirees
}
