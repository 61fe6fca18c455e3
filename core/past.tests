// The model's memory. It keeps every collapse and every edit, and goes through them for each
// answer.

import ./edits { Edit }
import ./listing { NamedOption }
import ./matrix { Resolution }
import ./model { Row }
import ./options { Choice }
import ./product { StockLevel }
import ./typing { is_among, resembles }

// `into` is the variant that it collapsed into at the time.
pub data Gone { id: Int, had: List<Choice>, into: Int?, is_transfer: Bool }

// `before` has the options that the edit found.
pub data Step { before: List<NamedOption>, made: Edit }

// `late` has how many collapses each identifier had been through at its last late transfer.
pub data Past { gone: List<Gone> = [], steps: List<Step> = [], late: Map<Int, Size> = Map() }

// Returns the variants that retired on the way from this identifier, starting with its own.
pub fn Past.way(self, id: Int) -> List<Gone> {
  gone = @gone.first_where(gone => gone.id == id) else return []
  [gone] + if gone.into is some(next) { @way(next) } else { [] }
}

// Returns none if it's withdrawn.
pub fn Past.end(self, id: Int) -> Int? { (@way(id).last() else return id).into }

pub fn Past.is_late_transfer(self, word: Resolution) -> Bool {
  word.stock is :transfer and not @way(word.variant).is_empty() and @end(word.variant) == word.into
}

// Returns each skipped identifier with its level and reason. No level may be negative.
pub fn Past.feed(self, edit rows: List<Row>, levels: [StockLevel]) -> List<(Int, Int, Text)> {
  ids = Set.of(levels.map(level => level.variant))
  for edit row in rows {
    if ids.has(row.id) { row.stock = 0 }
  }

  var skipped = List<(Int, Int, Text)>()
  for id in ids.keys().sorted() {
    level = (levels.last_where(level => level.variant == id) else panic("it's given")).stock
    end = @end(id) else {
      skipped.push((id, level, "withdrawn"))
      continue
    }

    at = rows.find_where(row => row.id == end) else {
      skipped.push((id, level, "unknown"))
      continue
    }

    if not @way(id)[(@late.get(id) else 0)..].all(gone => gone.is_transfer) {
      skipped.push((id, level, "not_transferred"))
    } else if not ids.has(end) {
      skipped.push((id, level, "survivor_missing"))
    } else {
      rows[at].stock += level
    }
  }

  skipped
}

// Follows an option through the edits from `time` on.
fn Past.option_today(self, time: Int, name: Str) -> Text? {
  var option = copy name
  for step in @steps[time..] {
    if step.made is :remove_option(e) and e.option == option { return none }
    if step.made is :rename_option(e) and e.option == option { option = e.to }
  }

  option
}

// The same for a value, whose option has to be one that's still there.
fn Past.value_today(self, time: Int, then: Choice) -> Choice? {
  var choice = then
  for step in @steps[time..] {
    match step.made {
      :rename_option(e) if e.option == choice.option => choice.option = e.to
      :rename_value(e) if choice == Choice { option: e.option, value: e.value } =>
        choice.value = e.to
      :merge_values(e) if choice == Choice { option: e.option, value: e.value } =>
        choice.value = e.into
      :remove_value(e) if choice == Choice { option: e.option, value: e.value } => return none
      else => {}
    }
  }

  choice
}

// The options as each edit found them, and then as they are today.
fn Past.times(self, today: [NamedOption]) -> List<[NamedOption]> {
  @steps.map(step => step.before[..]) + [today]
}

// Looks back from today for the option that had the name last.
fn Past.option_as_spelled(self, today: [NamedOption], typed: Str) -> Text? {
  times = @times(today)
  last = try times.find_last_where(options => is_among(typed, options.map(o => o.name)))
  holder = try times[last].first_where(option => is_among(typed, [option.name]))
  @option_today(last, holder.name)
}

// Returns each time at which today's option was there, and how it was then, latest first.
fn Past.life(self, today: [NamedOption], name: Str) -> List<(Int, NamedOption)> {
  var life = List<(Int, NamedOption)>()
  for time, options in reverse @times(today) {
    life.push(
      (time, options.first_where(option => @option_today(time, option.name) == name) else break)
    )
  }

  life
}

// Looks back through an option's life for the value that had the name last.
fn Past.value_as_spelled(self, life: [(Int, NamedOption)], typed: Str) -> Text? {
  for (time, option) in life {
    if option.values.first_where(value => is_among(typed, [value])) is some(value) {
      return @value_today(time, Choice { option: option.name, value })?.value
    }
  }

  none
}

// `ever` has each name that has been used, and `as_spelled` says where one leads.
fn tried_twice(typed: Str, current: [Text], ever: [Text], as_spelled: fn(Str) -> Text?) -> Text? {
  if as_spelled(typed) is some(found) { return found }
  names = if resembles(typed, current) { current } else { ever }
  ends = Set.of(
    Set.of(names)
      .keys()
      .filter(name => resembles(typed, [name]))
      .filter_map(name => as_spelled(name))
  )
  if ends.size == 1 { ends.keys()[0] } else { none }
}

pub fn Past.choice_today(self, today: [NamedOption], typed: Choice) -> Choice? {
  option = try tried_twice(
    typed.option,
    today.map(option => option.name),
    @times(today).flat_map(options => options.map(option => option.name)),
    name => @option_as_spelled(today, name),
  )

  life = @life(today, option)
  value = try tried_twice(
    typed.value,
    life[0].1.values,
    life.flat_map(then => then.1.values),
    name => @value_as_spelled(life, name),
  )
  Choice { option, value }
}
