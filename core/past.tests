// The model's memory. It keeps every collapse and every edit, and goes through them for each
// answer.

import ./edits { Edit }
import ./listing { NamedOption }
import ./model { Row }
import ./options { Choice }
import ./product { StockLevel }
import ./typing { is_among }

// `into` is the variant that it collapsed into at the time.
pub data Gone { id: Int, had: List<Choice>, into: Int?, is_transfer: Bool }

// `before` has the options that the edit found.
pub data Step { before: List<NamedOption>, made: Edit }

pub data Past { gone: List<Gone> = [], steps: List<Step> = [] }

// Returns the variants that retired on the way from this identifier, starting with its own.
pub fn Past.way(self, id: Int) -> List<Gone> {
  gone = @gone.first_where(gone => gone.id == id) else return []
  [gone] + if gone.into is some(next) { @way(next) } else { [] }
}

// Returns none if it's withdrawn.
pub fn Past.end(self, id: Int) -> Int? { (@way(id).last() else return id).into }

// Returns each skipped identifier with its level and reason. No level may be negative.
pub fn Past.feed(self, edit rows: List<Row>, levels: [StockLevel]) -> List<(Int, Int, Text)> {
  ids = Set.of(levels.map(level => level.variant))
  for edit row in rows {
    if ids.has(row.id) { row.stock = 0 }
  }

  var skipped = List<(Int, Int, Text)>()
  for id in ids.keys().sorted() {
    level = (levels.last_where(level => level.variant == id) else panic("it's given")).stock
    end = @end(id) else {
      skipped.push((id, level, "withdrawn"))
      continue
    }

    at = rows.find_where(row => row.id == end) else {
      skipped.push((id, level, "unknown"))
      continue
    }

    if not @way(id).all(gone => gone.is_transfer) {
      skipped.push((id, level, "not_transferred"))
    } else if not ids.has(end) {
      skipped.push((id, level, "survivor_missing"))
    } else {
      rows[at].stock += level
    }
  }

  skipped
}

// Follows an option through the edits from `time` on.
fn Past.option_today(self, time: Int, name: Str) -> Text? {
  var option = copy name
  for step in @steps[time..] {
    if step.made is :remove_option(e) and e.option == option { return none }
    if step.made is :rename_option(e) and e.option == option { option = e.to }
  }

  option
}

// The same for a value, whose option has to be one that's still there.
fn Past.value_today(self, time: Int, then: Choice) -> Choice? {
  var choice = then
  for step in @steps[time..] {
    match step.made {
      :rename_option(e) if e.option == choice.option => choice.option = e.to
      :rename_value(e) if choice == Choice { option: e.option, value: e.value } =>
        choice.value = e.to
      :merge_values(e) if choice == Choice { option: e.option, value: e.value } =>
        choice.value = e.into
      :remove_value(e) if choice == Choice { option: e.option, value: e.value } => return none
      else => {}
    }
  }

  choice
}

// Looks back from today for what had each name last.
pub fn Past.choice_today(self, today: [NamedOption], typed: Choice) -> Choice? {
  times = @steps.map(step => step.before[..]) + [today]
  last = try times.find_last_where(options => is_among(typed.option, options.map(o => o.name)))
  holder = try times[last].first_where(option => is_among(typed.option, [option.name]))
  name = try @option_today(last, holder.name)

  for time, options in reverse times {
    option = try options.first_where(option => @option_today(time, option.name) == name)
    if option.values.first_where(value => is_among(typed.value, [value])) is some(value) {
      return @value_today(time, Choice { option: option.name, value })
    }
  }

  none
}
