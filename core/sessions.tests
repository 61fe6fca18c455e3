// Long runs of random changes, compared with the model after each one.

import random
import ./edits {
  AddOption, Edit, Exception, OptionValue, RemoveOption, RenameOption, RenameValue, ReorderOptions,
  ReorderValues, Rules,
}
import ./helpers { merge }
import ./listing { Listing }
import ./matrix { Resolution }
import ./model { Model, Picks, Row, has_all, with_pick, without }
import ./options { Choice }
import ./product { Change, Product, StockLevel }
import ./report { NamedVariant, Report }
import ./shopper
import ./typing { is_among, option_names, read_choices, read_edit, retyped, value_names }

fn picks_of(choices: [Choice]) -> Picks { Map.of(choices, choice => (choice.option, choice.value)) }

fn choices_of(picks: Picks) -> List<Choice> {
  picks.map((option, value) => Choice { option, value })
}

fn row_of(variant: NamedVariant) -> Row {
  Row { id: variant.id, picks: picks_of(variant.choices), stock: variant.stock }
}

fn shuffled<T: Owned>(edit rng: random.Rng, take items: List<T>) -> List<T> {
  rng.shuffle(edit items)
  items
}

fn all_retyped(edit rng: random.Rng, names: [Text]) -> List<Text> {
  shuffled(edit rng, copy names).map(name => retyped(edit rng, name))
}

fn retyped_choices(edit rng: random.Rng, choices: [Choice]) -> List<Choice> {
  shuffled(edit rng, copy choices).map(choice => Choice {
    option: retyped(edit rng, choice.option),
    value: retyped(edit rng, choice.value),
  })
}

fn some_choices(edit rng: random.Rng, model: Model) -> List<Choice> {
  choices = model.options
    .filter(_ => rng.below(3) > 0)
    .map(option => Choice { option: option.name, value: shuffled(edit rng, option.values)[0] })
  retyped_choices(edit rng, choices)
}

// Returns a valid edit, or none if the kind that it drew isn't possible. Few names are used, so
// they're often used again.
fn some_edit(edit rng: random.Rng, model: Model) -> Edit? {
  names = all_retyped(edit rng, model.options.map(option => option.name))
  new_name = all_retyped(edit rng, option_names).filter(name => not is_among(name, names))[0]
  kind = rng.below(16)
  if kind < 3 {
    if names.size == 3 { return none }
    values = all_retyped(edit rng, value_names).first_items(3).map(name => name)
    exceptions = model.rows
      .filter(_ => rng.below(4) == 0)
      .map(row => Exception { variant: row.id, value: all_retyped(edit rng, values)[0] })
    existing = all_retyped(edit rng, values)[0]
    return :add_option(AddOption { option: new_name, values, existing, exceptions })
  }

  chosen = try rng.choice(model.options)
  option = retyped(edit rng, chosen.name)
  values = all_retyped(edit rng, chosen.values)
  value = values[0]
  unused = all_retyped(edit rng, value_names).filter(name => not is_among(name, values)).get(0)
  is_respelling = rng.below(4) == 0
  match kind {
    3 => :remove_option(RemoveOption { option })
    4 => :rename_option(RenameOption {
      option,
      to: if is_respelling { retyped(edit rng, option) } else { new_name },
    })
    5 => :reorder_options(ReorderOptions { order: names })
    6 | 7 => :add_value(OptionValue { option, value: try unused })
    8 => :remove_value(OptionValue { option, value: try values.get(1) })
    9 => :rename_value(RenameValue {
      option,
      value,
      to: if is_respelling { retyped(edit rng, value) } else { try unused },
    })
    10 => :reorder_values(ReorderValues { option, order: values })
    11 => merge(option, value, try values.get(1))
    12 => {
      rule = choices_of(try rng.choice(model.rules))
      :allow(Rules { combinations: [retyped_choices(edit rng, rule)] })
    }
    else => :exclude(Rules {
      combinations: [some_choices(edit rng, model), some_choices(edit rng, model)],
    })
  }
}

// Resolves most collisions, and sometimes only part of one.
fn some_resolutions(edit rng: random.Rng, rows: [Row]) -> List<Resolution> {
  ranked = shuffled(edit rng, copy rows)
  rows.filter_map(row => {
    into = (try ranked.first_where(other => other.picks == row.picks)).id
    if into == row.id or rng.below(8) == 0 { return none }
    Resolution {
      variant: row.id,
      into,
      stock: if rng.below(2) == 0 { :transfer } else { :write_off },
    }
  })
}

// `moved` has the rows after the edits, before their collisions were settled.
fn check_report(report: Report, before: Model, moved: [Row], after: Model) {
  expect report.survive.map(row_of) == after.rows.filter(row => row.id < before.next_id)
  expect report.appear.map(row_of) == after.rows.filter(row => row.id >= before.next_id)
  expect report.retire.map(gone => row_of(gone.variant))
    == before.rows.filter(row => not after.rows.any(kept => kept.id == row.id))
  expect before.rows.sum(row => row.stock)
    == after.rows.sum(row => row.stock) + report.retire.sum(gone => gone.written_off)

  for gone in report.retire {
    place = moved.first_where(row => row.id == gone.variant.id)?.picks
    expect gone.into == after.rows.first_where(row => row.picks == place)?.id
  }

  collisions = after.rows
    .map(
      row => (
        row.picks,
        some(row.id),
        moved.filter(other => other.picks == row.picks).map(other => other.id),
      )
    )
    .filter(collision => collision.2.size > 1)
  expect report.collide.map(c => (picks_of(c.choices), c.kept, c.variants.map(v => v.id)))
    == collisions
}

fn check_shopper(product: Product, model: Model, typed: [Choice]) {
  selection = read_choices(model, typed)
  wanted = picks_of(selection)
  in_stock = model.rows.filter(row => row.stock > 0)
  offers = model.options.map(option => {
    values = option.values.filter(
      value => in_stock.any(row => has_all(row.picks, with_pick(wanted, option.name, value)))
    )
    shopper.Offer { option: option.name, values }
  })

  expect shopper.available(product, typed) == offers

  best = in_stock.min_by(row => {
    missed = selection.map(choice => row.picks[choice.option] != choice.value)
    steps = model.options.filter(option => wanted.has(option.name)).sum(option => {
      had = option.values.find(row.picks[option.name]) else panic("it's a value")
      (had - (option.values.find(wanted[option.name]) else panic("it's a value"))).abs()
    })

    (missed.count(is_missed => is_missed), missed, steps, row.id)
  })

  found = shopper.nearest(product, typed)
  expect found.map(nearest => row_of(nearest.variant)) == best
  if found is some(nearest) {
    expect nearest.differs
      == nearest.variant.choices.filter(c => wanted.has(c.option) and wanted[c.option] != c.value)
  }
}

fn try_a_change(edit rng: random.Rng, edit product: Product, edit model: Model) {
  var next = model, change = Change {}
  for _ in 0..1 + rng.below(3) {
    step = some_edit(edit rng, next) else continue
    next.change(read_edit(next, step))
    change.edits.push(step)
  }

  moved = next.rows
  if rng.below(3) > 0 { change.resolutions = some_resolutions(edit rng, moved) }

  if next.valid().is_empty() {
    expect product.apply(change) fails :nothing_left
  } else if next.settle(change.resolutions) {
    applied = product.apply(change)
    expect product.preview(change) == applied.report
    check_report(applied.report, model, moved, next)
    product = applied.product
    model = next
  } else {
    expect product.apply(change) fails :collision(_)
    report = product.preview(change)
    undecided = report.collide.filter(c => c.kept is none).flat_map(c => c.variants)
    listed = report.survive + report.retire.map(gone => gone.variant) + undecided
    expect not undecided.is_empty()
    expect listed.map(variant => variant.id).sorted() == model.rows.map(row => row.id)
  }
}

test "a product agrees with the model through a long session" (seed: u32) {
  set_time_limit(120s)
  var rng = random.new(seed), product = Product(), model = Model {}
  for _ in 0..40 {
    try_a_change(edit rng, edit product, edit model)

    for edit row in model.rows {
      if rng.below(3) > 0 { continue }
      row.stock = rng.below(3)
      product = product.with_stock([StockLevel { variant: row.id, stock: row.stock }])
    }

    listing = Listing.of(product)
    expect listing.options == model.options and listing.next_id == model.next_id
    expect listing.variants.map(row_of) == model.rows
    expect listing.excluded.size == model.rules.size
    expect listing.excluded.all(rule => model.rules.has(picks_of(rule)))

    check_shopper(product, model, some_choices(edit rng, model))
    if rng.below(4) == 0 { product = listing.load() }
  }
}
