// Long runs of random calls, some of them wrong, compared with the model after each one.

import random
import ./agreements { Agreement }
import ./edits {
  AddOption, Edit, Exception, OptionValue, RemoveOption, RenameOption, RenameValue, ReorderOptions,
  ReorderValues, Rules,
}
import ./feed { import_feed }
import ./helpers { add_option, merge }
import ./links { Link, read_link }
import ./listing { Listing, NamedOption }
import ./matrix { Resolution }
import ./model {
  Model, Picks, Row, agreement_faults, has_all, is_agreed, is_transferred, picks_of, with_pick,
}
import ./options { Choice }
import ./past { Gone, Past, Step }
import ./problem { Problem }
import ./product { Change, Product, StockLevel }
import ./report { NamedVariant, Report }
import ./shopper
import ./tracing { trace_id }
import ./typing {
  is_among, mistyped, option_names, read_choices, read_edit, resembles, value_names,
}

fn choices_of(picks: Picks) -> List<Choice> {
  picks.map((option, value) => Choice { option, value })
}

fn row_of(variant: NamedVariant) -> Row {
  Row { id: variant.id, picks: picks_of(variant.choices), stock: variant.stock }
}

fn shuffled<T: Owned>(edit rng: random.Rng, take items: List<T>) -> List<T> {
  rng.shuffle(edit items)
  items
}

// Now and then, leaves the last item out or gives the first twice.
fn miscopied<T: Copy + Owned>(edit rng: random.Rng, items: [T]) -> List<T> {
  var copied = shuffled(edit rng, copy items)
  slip = rng.below(30)
  if slip == 0 { _ = copied.pop() }
  if slip == 1 and items.size > 0 { copied.push(items[0]) }
  copied
}

fn typed_one(edit rng: random.Rng, names: [Text]) -> Text {
  mistyped(edit rng, names[rng.below(names.size)])
}

fn typed_all(edit rng: random.Rng, names: [Text]) -> List<Text> {
  miscopied(edit rng, names).map(name => mistyped(edit rng, name))
}

// Now and then, it's a name that's in use, or differs from one only in accents.
fn typed_new(edit rng: random.Rng, pool: [Text], in_use: [Text]) -> Text {
  unused = pool.filter(name => not resembles(name, in_use))
  typed_one(edit rng, if unused.is_empty() or rng.below(5) == 0 { pool } else { unused })
}

fn typed_choices(edit rng: random.Rng, choices: [Choice]) -> List<Choice> {
  miscopied(edit rng, choices).map(choice => Choice {
    option: mistyped(edit rng, choice.option),
    value: mistyped(edit rng, choice.value),
  })
}

// Now and then, it's any identifier, including ones that are retired or not yet given.
fn typed_id(edit rng: random.Rng, id: Int, model: Model) -> Int {
  if rng.below(40) == 0 { rng.below(model.next_id + 1) } else { id }
}

fn some_choices(edit rng: random.Rng, model: Model) -> List<Choice> {
  choices = model.options
    .filter(_ => rng.below(3) > 0)
    .map(option => Choice { option: option.name, value: shuffled(edit rng, option.values)[0] })
  typed_choices(edit rng, choices)
}

fn some_option(edit rng: random.Rng, model: Model) -> AddOption {
  var values = List<Text>()
  for name in shuffled(edit rng, value_names) {
    if not resembles(name, values) or rng.below(20) == 0 { values.push(name) }
  }

  values.truncate(1 + rng.below(3))
  exceptions = miscopied(edit rng, model.rows.filter(_ => rng.below(4) == 0)).map(row => Exception {
    variant: typed_id(edit rng, row.id, model),
    value: typed_one(edit rng, values),
  })

  AddOption {
    option: typed_new(edit rng, option_names, model.options.map(option => option.name)),
    values: typed_all(edit rng, values),
    existing: typed_one(edit rng, values),
    exceptions,
  }
}

// Returns an edit that's usually valid, or none if the kind that it drew isn't possible. Few names
// are used, so they're often used again.
fn some_edit(edit rng: random.Rng, model: Model) -> Edit? {
  names = model.options.map(option => option.name)
  kind = rng.below(16)
  if kind < 3 {
    return if names.size == 3 { none } else { :add_option(some_option(edit rng, model)) }
  }

  NamedOption { name, values } = try rng.choice(model.options)
  option = mistyped(edit rng, name)
  value = typed_one(edit rng, values)
  match kind {
    3 => :remove_option(RemoveOption { option })
    4 => :rename_option(RenameOption { option, to: typed_new(edit rng, option_names, names) })
    5 => :reorder_options(ReorderOptions { order: typed_all(edit rng, names) })
    6 | 7 => :add_value(OptionValue { option, value: typed_new(edit rng, value_names, values) })
    8 => :remove_value(OptionValue { option, value })
    9 => :rename_value(RenameValue { option, value, to: typed_new(edit rng, value_names, values) })
    10 => :reorder_values(ReorderValues { option, order: typed_all(edit rng, values) })
    11 | 12 => {
      others = values.filter(other => not is_among(value, [other]))
      merge(
        option,
        value,
        typed_one(edit rng, if others.is_empty() or rng.below(5) == 0 { values } else { others }),
      )
    }
    13 => {
      rule = choices_of(try rng.choice(model.rules))
      :allow(Rules { combinations: [typed_choices(edit rng, rule)] })
    }
    else => :exclude(Rules {
      combinations: [some_choices(edit rng, model), some_choices(edit rng, model)],
    })
  }
}

// Resolves most collisions, and sometimes only part of one. Some resolutions fit no collision, and
// some contradict others.
fn some_resolutions(edit rng: random.Rng, model: Model) -> List<Resolution> {
  ranked = shuffled(edit rng, model.rows)
  resolutions = model.rows.filter_map(row => {
    rivals = ranked.filter(other => other.picks == row.picks)
    into = rivals[if rng.below(20) == 0 { rivals.size - 1 } else { 0 }].id
    if (into == row.id and rng.below(100) > 0) or rng.below(8) == 0 { return none }
    Resolution {
      variant: typed_id(edit rng, row.id, model),
      into: typed_id(edit rng, into, model),
      stock: if rng.below(2) == 0 { :transfer } else { :write_off },
    }
  })

  miscopied(edit rng, resolutions)
}

// Speaks for a few identifiers that have retired. Most are late transfers, but some are write-offs,
// go into another variant, are for one that's withdrawn or are given twice.
fn some_late_resolutions(edit rng: random.Rng, model: Model, past: Past) -> List<Resolution> {
  retired = shuffled(edit rng, copy past.gone.last_items(30))
    .filter(gone => past.end(gone.id) is not none or rng.below(40) == 0)

  miscopied(edit rng, retired.first_items(3)).map(gone => Resolution {
    variant: gone.id,
    into: (if rng.below(10) == 0 { gone.into } else { past.end(gone.id) }).map(
      id => typed_id(edit rng, id, model)
    ) else model.rows[0].id,
    stock: if rng.below(30) == 0 { :write_off } else { :transfer },
  })
}

// Like `Model.faults`, for resolutions that may include late transfers.
fn resolution_faults(
  resolutions: [Resolution],
  model: Model,
  past: Past,
  ids: [Int],
) -> List<Text> {
  late = resolutions.filter(word => past.is_late_transfer(word)).map(word => word.variant)
  var faults = model.faults(resolutions.filter(word => not past.is_late_transfer(word)), ids)
  if Set.of(late).size < late.size { faults.push("repeated_variant") }
  faults
}

// Half of the time, agrees to lose just what the `lost` rows have. Otherwise some agreements are
// larger, smaller or missing, and some are for other variants.
fn some_agreements(edit rng: random.Rng, lost: [Row], model: Model) -> List<Agreement> {
  if rng.below(2) == 0 {
    return lost.map(row => Agreement { variant: row.id, units: row.stock })
  }

  var rows = lost.filter(row => rng.below(if row.stock == 0 { 2 } else { 10 }) > 0)
  if rng.below(20) == 0 { rows.push(shuffled(edit rng, model.rows)[0]) }
  miscopied(edit rng, rows).map(row => Agreement {
    variant: typed_id(edit rng, row.id, model),
    units: row.stock + if rng.below(20) == 0 { -1 } else { rng.below(2) },
  })
}

fn code_of(call: fn() fails Problem) -> Text {
  call() catch problem { return problem.name }
  "accepted"
}

// The calls may give any one of the `codes`, since nothing says which fault is reported first.
fn expect_refusal(product: Product, change: Change, codes: [Text]) -> Text {
  code = code_of(() => { _ = product.apply(change) })
  expect codes.has(code) and code_of(() => { _ = product.preview(change) }) == code
  code
}

// What the model makes of a change's edits and resolutions.
data Prediction {
  before: Model,
  moved: List<Row>,  // The rows after the edits, before their collisions are settled.
  after: Model,
  unresolved: List<Int>,  // The stocked variants that still need a resolution.
  undecided: List<Int>,   // Those, and the variants that they collide with.
  survivors: List<Int>,
  lost: List<Row>,  // The old rows that neither survive nor are transferred.
}

// `edited` is `before` with the change's edits made.
fn predict(before: Model, edited: Model, resolutions: [Resolution], past: Past) -> Prediction {
  moved = edited.rows
  var after = edited
  unresolved = after.settle(resolutions.filter(word => not past.is_late_transfer(word)))
  undecided = moved
    .filter(row => moved.any(rival => rival.picks == row.picks and unresolved.has(rival.id)))
    .map(row => row.id)
  survivors =
    before.ids().filter(id => after.rows.any(row => row.id == id) and not undecided.has(id))
  lost =
    before.rows.filter(row => not survivors.has(row.id) and not is_transferred(row.id, resolutions))
  Prediction { before, moved, after, unresolved, undecided, survivors, lost }
}

// Returns the variant that has this one's place after the change, or none if it's withdrawn.
fn Prediction.heir(self, id: Int) -> Int? {
  place = @moved.first_where(row => row.id == id)?.picks
  @after.rows.first_where(row => row.picks == place)?.id
}

fn check_report(report: Report, change: Change, predicted: Prediction) {
  Prediction { before, moved, after, undecided, .. } = predicted
  decided = after.rows.filter(row => not undecided.has(row.id))
  expect report.survive.map(row_of) == decided.filter(row => row.id < before.next_id)
  expect report.appear.map(row_of) == decided.filter(row => row.id >= before.next_id)
  expect report.retire.map(gone => row_of(gone.variant))
    == before.rows.filter(row => not undecided.has(row.id) and not decided.any(r => r.id == row.id))
  expect before.rows.filter(row => not undecided.has(row.id)).sum(row => row.stock)
    == decided.sum(row => row.stock) + report.retire.sum(gone => gone.written_off)

  for gone in report.retire {
    expect gone.into == predicted.heir(gone.variant.id)

    is_lost = not is_transferred(gone.variant.id, change.resolutions)
    expect gone.written_off == if is_lost { gone.variant.stock } else { 0 }
    expect gone.needs_agreement
      == (is_lost and not is_agreed(row_of(gone.variant), change.agreements))
  }

  collisions = after.rows
    .map(row => {
      ids = moved.filter(other => other.picks == row.picks).map(other => other.id)
      kept: Int? = if undecided.has(row.id) { none } else { row.id }
      (row.picks, kept, before.rows.filter(rival => ids.has(rival.id)))
    })
    .filter(collision => collision.2.size > 1)
  expect report.collide.map(c => (picks_of(c.choices), c.kept, c.variants.map(row_of)))
    == collisions

  // Whatever becomes of the exclusions, only adding or allowing puts new goods on the listing.
  expect report.appear.is_empty()
    or change.edits.any(step => step is :add_option(_) | :add_value(_) | :allow(_))
}

fn check_shopper(product: Product, model: Model, typed: [Choice]) {
  selection = read_choices(model, typed) catch refused {
    expect code_of(() => { _ = shopper.available(product, typed) }) == refused.code
    expect code_of(() => { _ = shopper.nearest(product, typed) }) == refused.code
    return
  }

  wanted = picks_of(selection)
  in_stock = model.rows.filter(row => row.stock > 0)
  offers = model.options.map(option => {
    values = option.values.filter(
      value => in_stock.any(row => has_all(row.picks, with_pick(wanted, option.name, value)))
    )
    shopper.Offer { option: option.name, values }
  })

  expect shopper.available(product, typed) == offers

  best = in_stock.min_by(row => {
    missed = selection.map(choice => row.picks[choice.option] != choice.value)
    steps = model.options.filter(option => wanted.has(option.name)).sum(option => {
      had = option.values.find(row.picks[option.name]) else panic("it's a value")
      (had - (option.values.find(wanted[option.name]) else panic("it's a value"))).abs()
    })

    (missed.count(is_missed => is_missed), missed, steps, row.id)
  })

  found = shopper.nearest(product, typed)
  expect found.map(nearest => row_of(nearest.variant)) == best
  if found is some(nearest) {
    expect nearest.differs
      == nearest.variant.choices.filter(c => wanted.has(c.option) and wanted[c.option] != c.value)
  }
}

// Previews a valid change, and tries to apply it. Returns the code of the refusal, or "accepted".
fn check_apply(edit product: Product, change: Change, predicted: Prediction) -> Text {
  report = product.preview(change)
  check_report(report, change, predicted)

  if not predicted.unresolved.is_empty() {
    expect product.apply(change) fails Problem.collision(predicted.unresolved)
    return "collision"
  }

  unagreed = predicted.lost.filter(row => not is_agreed(row, change.agreements))
  if unagreed.min_by(row => row.id) is some(row) {
    expect product.apply(change) fails Problem.unagreed_write_off(row.id, row.stock)
    return "unagreed_write_off"
  }

  applied = product.apply(change)
  expect applied.report == report
  product = applied.product
  "accepted"
}

fn Past.record(edit self, steps: [Step], resolutions: [Resolution], predicted: Prediction) {
  @steps.extend(steps)
  for word in resolutions {
    if @is_late_transfer(word) { @late[word.variant] = @way(word.variant).size }
  }

  Prediction { before, survivors, .. } = predicted
  for row in before.rows.filter(row => not survivors.has(row.id)) {
    @gone.push(Gone {
      id: row.id,
      had: before.options.map(option => Choice {
        option: option.name,
        value: row.picks[option.name],
      }),
      into: predicted.heir(row.id),
      is_transfer: is_transferred(row.id, resolutions),
    })
  }
}

// What has been drawn of a change is already wrong, and should be refused with one of these codes.
data Faults { codes: List<Text> }

fn stop_at(codes: [Text]) {
  if not codes.is_empty() { fail Faults { codes } }
}

// Returns the model with the edits made, and the steps that made them.
fn Change.draw_edits(edit self, edit rng: random.Rng, model: Model) -> (Model, List<Step>) {
  var edited = model, steps = List<Step>()
  for _ in 0..1 + rng.below(3) {
    step = some_edit(edit rng, edited) else continue
    @edits.push(step)
    made = read_edit(edited, step, model.ids()) catch refused {
      fail Faults { codes: [refused.code] }
    }

    steps.push(Step { before: edited.options, made })
    edited.change(made)
  }

  if edited.valid().is_empty() { fail Faults { codes: ["nothing_left"] } }
  (edited, steps)
}

// If the late ones are wrong, `product` has to refuse them, and the seller tries again without
// them.
fn Change.draw_resolutions(
  edit self,
  edit rng: random.Rng,
  model: Model,
  edited: Model,
  past: Past,
  product: Product,
) {
  if rng.below(3) > 0 { @resolutions = some_resolutions(edit rng, edited) }
  if rng.below(4) == 0 {
    resolutions = @resolutions + some_late_resolutions(edit rng, model, past)
    longer = Change { ..self, resolutions: shuffled(edit rng, resolutions) }
    codes = resolution_faults(resolutions, edited, past, model.ids())
    if codes.is_empty() { self = longer } else { _ = expect_refusal(product, longer, codes) }
  }

  stop_at(resolution_faults(@resolutions, edited, past, model.ids()))
}

fn Change.draw_agreements(edit self, edit rng: random.Rng, predicted: Prediction) {
  Prediction { before, survivors, lost, .. } = predicted
  @agreements = some_agreements(edit rng, lost, before)
  stop_at(agreement_faults(@agreements, @resolutions, before.ids(), survivors))
}

// Returns the code of the refusal, or "accepted".
fn try_a_change(
  edit rng: random.Rng,
  edit product: Product,
  edit model: Model,
  edit past: Past,
) -> Text {
  var change = Change {}
  {
    (edited, steps) = change.draw_edits(edit rng, model)
    change.draw_resolutions(edit rng, model, edited, past, product)
    predicted = predict(model, edited, change.resolutions, past)
    change.draw_agreements(edit rng, predicted)

    ending = check_apply(edit product, change, predicted)
    if ending == "accepted" {
      past.record(steps, change.resolutions, predicted)
      model = predicted.after
    }

    ending
  } catch Faults(faults) {
    expect_refusal(product, change, faults.codes)
  }
}

fn try_stock_levels(edit rng: random.Rng, edit product: Product, edit model: Model) {
  levels = miscopied(edit rng, model.rows.filter(_ => rng.below(3) == 0)).map(row => StockLevel {
    variant: typed_id(edit rng, row.id, model),
    stock: if rng.below(60) == 0 { -1 } else { rng.below(3) },
  })

  var faults = List<Text>()
  for level in levels {
    if level.stock < 0 { faults.push("negative_stock") }
    if not model.rows.any(row => row.id == level.variant) { faults.push("unknown_variant") }
  }

  if not faults.is_empty() {
    expect faults.has(code_of(() => { _ = product.with_stock(levels) }))
    return
  }

  product = product.with_stock(levels)
  for edit row in model.rows {
    row.stock = levels.last_where(level => level.variant == row.id)?.stock else row.stock
  }
}

// Returns the reason for each identifier that's skipped.
fn try_a_feed(
  edit rng: random.Rng,
  edit product: Product,
  edit model: Model,
  past: Past,
) -> List<Text> {
  ids = model.rows.map(row => row.id)
    + past.gone.last_items(30).map(gone => gone.id)
    + [0, model.next_id]
  levels = shuffled(edit rng, (ids + ids).filter(_ => rng.below(4) == 0))
    .map(variant => StockLevel {
      variant,
      stock: if rng.below(200) == 0 { -1 } else { rng.below(3) },
    })

  if levels.any(level => level.stock < 0) {
    expect import_feed(product, levels) fails :negative_stock(_)
    return []
  }

  imported = import_feed(product, levels)
  expect imported.skipped.map(line => (line.variant, line.stock, copy line.reason.name))
    == past.feed(edit model.rows, levels)
  product = imported.product
  imported.skipped.map(line => copy line.reason.name)
}

fn check_trace(product: Product, model: Model, past: Past, id: Int) {
  if id is 0 or id == model.next_id {
    expect trace_id(product, id) fails Problem.unknown_variant(id)
    return
  }

  traced = trace_id(product, id)
  own = past.way(id).first()
  end = past.end(id)
  expect traced.status
    == if own is none { :current } else if end is none { :withdrawn } else { :merged }
  expect traced.variant.map(row_of) == model.rows.first_where(row => row.id == end)
  expect traced.had == (own?.had else [])
}

fn check_link(edit rng: random.Rng, product: Product, model: Model, past: Past) {
  // No edit gives the extra spellings, so they always need a second try.
  typed = List.filled_by(4, _ => Choice {
    option: typed_one(edit rng, option_names + ["Çor", "Nº de pas"]),
    value: typed_one(edit rng, value_names + ["Máca"]),
  })

  var link = Link {}
  for at, choice in typed {
    if past.choice_today(model.options, choice) is some(today)
        and not link.selection.any(kept => kept.option == today.option) {
      link.selection.push(today)
    } else {
      link.dropped.push(at)
    }
  }

  expect read_link(product.options, typed) == link
  _ = shopper.available(product, link.selection)
}

// A listing from when names could differ only in accents.
fn model_with_twins() -> Model {
  var model = Model {}
  model.change(add_option("Tensão", ["Maçã", "Maça", "Cor"]))
  model.change(add_option("Tensao", ["Maca", "Maçã"]))
  _ = model.settle([])
  model
}

fn product_of(model: Model) -> Product {
  variants = model.rows.map(row => NamedVariant {
    id: row.id,
    choices: choices_of(row.picks),
    stock: row.stock,
  })

  Listing { options: model.options, variants, next_id: model.next_id }.load()
}

// Returns how each change ended, and why feeds had identifiers skipped.
fn run_session(seed: u32) -> (List<Text>, Set<Text>) {
  var rng = random.new(seed), product = Product(), model = Model {}, endings = List<Text>()
  var past = Past {}, reasons = Set<Text>()
  if rng.below(3) == 0 {
    model = model_with_twins()
    product = product_of(model)
  }

  for _ in 0..80 {
    endings.push(try_a_change(edit rng, edit product, edit model, edit past))
    try_stock_levels(edit rng, edit product, edit model)
    if rng.below(3) == 0 {
      reasons.extend(try_a_feed(edit rng, edit product, edit model, past))
    }

    listing = Listing.of(product)
    expect listing.options == model.options and listing.next_id == model.next_id
    expect listing.variants.map(row_of) == model.rows
    expect listing.excluded.size == model.rules.size
    expect listing.excluded.all(rule => model.rules.has(picks_of(rule)))

    check_shopper(product, model, some_choices(edit rng, model))

    check_link(edit rng, product, model, past)
    for _ in 0..4 {
      check_trace(product, model, past, rng.below(model.next_id + 1))
    }

    // A product that's never reloaded keeps the ValueIds that its edits left, so try both.
    loaded = listing.load()
    expect Listing.of(loaded) == listing
    if rng.below(4) == 0 { product = loaded }
  }

  for id in 0..=model.next_id { check_trace(product, model, past, id) }
  (endings, reasons)
}

test "a product agrees with the model through a long session" (seed: u32) {
  set_time_limit(120s)
  _ = run_session(seed)
}

test "the sessions reach each way of refusing a change, and still accept most" {
  set_time_limit(120s)
  sessions = List.filled_by(120, seed => run_session(u32(seed)))
  endings = sessions.flat_map(session => session.0)
  codes = """
    bad_agreement bad_name bad_order bad_resolution collision duplicate_name last_value
    merge_into_itself not_excluded nothing_left repeated_option repeated_variant unagreed_write_off
    unknown_option unknown_value unknown_variant
    """

  expect codes.words().filter(code => not endings.has(code)).is_empty()
  expect endings.count(ending => ending == "accepted") > endings.size / 2
  for reason in "unknown withdrawn not_transferred survivor_missing".words() {
    expect sessions.any(session => session.1.has(reason))
  }
}
