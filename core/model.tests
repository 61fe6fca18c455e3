// A slow, plain model of a listing, which works on names alone and calls none of the library.

import ./agreements { Agreement }
import ./edits { Edit }
import ./listing { NamedOption }
import ./matrix { Resolution }
import ./options { Choice }

// From an option's name to a value's.
pub type Picks = Map<Text, Text>

pub data Row { id: Int, picks: Picks, stock: Int }

pub data Model {
  options: List<NamedOption> = [],
  rules: List<Picks> = [],
  rows: List<Row> = [Row { id: 1, picks: Map(), stock: 0 }],
  next_id: Int = 2,
}

pub fn picks_of(choices: [Choice]) -> Picks {
  Map.of(choices, choice => (choice.option, choice.value))
}

pub fn has_all(picks: Picks, wanted: Picks) -> Bool {
  wanted.all((option, value) => picks.get(option) == value)
}

pub fn with_pick(take picks: Picks, option: Str, value: Str) -> Picks {
  picks[option] = value
  picks
}

pub fn without(picks: Picks, option: Str) -> Picks { picks.filter((name, _) => name != option) }

pub fn Model.all_picks(self, partial_too: Bool) -> List<Picks> {
  var all: List<Picks> = [Map()]
  for option in @options {
    longer = all.flat_map(picks => option.values.map(value => with_pick(picks, option.name, value)))
    all = if partial_too { all + longer } else { longer }
  }

  all
}

pub fn Model.ids(self) -> List<Int> { @rows.map(row => row.id) }

pub fn Model.valid(self) -> List<Picks> {
  @all_picks(false).filter(picks => not @rules.any(rule => has_all(picks, rule)))
}

fn Model.option(self, name: Str) -> edit NamedOption {
  @options.first_where(option => option.name == name) else panic("the steps name real options")
}

// Takes an edit that's valid. Rows may share their picks until `settle`.
pub fn Model.change(edit self, step: Edit) {
  match step {
    :add_option(e) => {
      @options.push(NamedOption { name: e.option, values: e.values })
      for edit row in @rows {
        own = e.exceptions.first_where(exception => exception.variant == row.id)
        row.picks[e.option] = own?.value else e.existing
      }
    }
    :remove_option(e) => {
      @pool_rules(e.option, copy @option(e.option).values, none)
      @options.retain(option => option.name != e.option)
      for edit row in @rows { row.picks = without(row.picks, e.option) }
    }
    :rename_option(e) => {
      @option(e.option).name = e.to
      @rewrite(
        picks => Map.of_pairs(
          picks.map((o, v) => (copy (if o == e.option { e.to } else { o }), copy v))
        )
      )
    }
    :reorder_options(e) => @options = e.order.map(name => @option(name))
    :add_value(e) => @option(e.option).values.push(e.value)
    :remove_value(e) => {
      @option(e.option).values.retain(value => value != e.value)
      @rows.retain(row => row.picks[e.option] != e.value)
      @rules.retain(rule => rule.get(e.option) != e.value)
    }
    :rename_value(e) => {
      for edit value in @option(e.option).values {
        if value == e.value { value = e.to }
      }

      @replace_value(e.option, e.value, e.to)
    }
    :reorder_values(e) => @option(e.option).values = e.order
    :merge_values(e) => {
      @pool_rules(e.option, [e.value, e.into], e.into)
      @option(e.option).values.retain(value => value != e.value)
      @replace_value(e.option, e.value, e.into)
    }
    :exclude(e) => for choices in e.combinations {
      rule = picks_of(choices)
      @rules.push_unique(rule)
      @rows.retain(row => not has_all(row.picks, rule))
    }
    :allow(e) => for choices in e.combinations { @rules.retain(rule => rule != picks_of(choices)) }
  }
}

fn Model.rewrite(edit self, f: fn(Picks) -> Picks) {
  for edit row in @rows { row.picks = f(row.picks) }
  for edit rule in @rules { rule = f(rule) }
}

fn Model.replace_value(edit self, option: Str, value: Str, to: Str) {
  @rewrite(picks => if picks.get(option) == value { with_pick(picks, option, to) } else { picks })
}

// Tries every possible rule, to find the widest that each of the values had.
fn Model.pool_rules(edit self, option: Str, values: [Text], into: Str?) {
  common = @all_picks(true).filter(picks => {
    not picks.has(option) and values.all(value => {
      @rules.any(rule => rule.has(option) and has_all(with_pick(picks, option, value), rule))
    })
  })

  @rules.retain(rule => not values.any(value => rule.get(option) == value))
  for picks in common {
    if common.any(wider => wider != picks and has_all(picks, wider)) { continue }
    @rules.push_unique(if into is some(value) { with_pick(picks, option, value) } else { picks })
  }
}

// Returns the code of each fault in the resolutions. `ids` has the variants that there were before
// the change.
pub fn Model.faults(self, resolutions: [Resolution], ids: [Int]) -> List<Text> {
  var faults = List<Text>()
  for Resolution { variant, into, .. } in resolutions {
    if not ids.has(variant) or not ids.has(into) { faults.push("unknown_variant") }
    if resolutions.count(other => other.variant == variant) > 1 { faults.push("repeated_variant") }

    place = @rows.first_where(row => row.id == variant)?.picks
    rivals = @rows.filter(row => row.picks == place).map(row => row.id)
    is_contradicted = resolutions.any(other => other.into != into and rivals.has(other.into))
    if ids.has(variant)
        and ids.has(into)
        and (variant == into or not rivals.has(into) or is_contradicted) {
      faults.push("bad_resolution")
    }
  }

  faults
}

// Returns the code of each fault in the agreements. `ids` has the variants that there were before
// the change.
pub fn agreement_faults(
  agreements: [Agreement],
  resolutions: [Resolution],
  ids: [Int],
  survivors: [Int],
) -> List<Text> {
  var faults = List<Text>()
  for Agreement { variant, units } in agreements {
    if not ids.has(variant) { faults.push("unknown_variant") }
    if agreements.count(other => other.variant == variant) > 1 { faults.push("repeated_variant") }
    if units < 0 or survivors.has(variant) or is_transferred(variant, resolutions) {
      faults.push("bad_agreement")
    }
  }

  faults
}

pub fn is_transferred(id: Int, resolutions: [Resolution]) -> Bool {
  resolutions.any(resolution => resolution.variant == id and resolution.stock is :transfer)
}

pub fn is_agreed(row: Row, agreements: [Agreement]) -> Bool {
  row.stock == 0 or agreements.any(word => word.variant == row.id and word.units >= row.stock)
}

// Leaves one row for each valid combination. Returns the stocked variants that still need a
// resolution.
pub fn Model.settle(edit self, resolutions: [Resolution]) -> List<Int> {
  var settled = List<Row>(), unresolved = List<Int>()
  for picks in @valid() {
    rivals = @rows.filter(row => row.picks == picks)
    chosen = rivals.first_where(row => resolutions.any(resolution => resolution.into == row.id))
    var keeper = chosen else rivals.first_where(row => row.stock > 0) else rivals.first() else {
      settled.push(Row { id: @next_id, picks, stock: 0 })
      @next_id += 1
      continue
    }

    for row in rivals {
      if row.id == keeper.id or row.stock == 0 { continue }
      word = resolutions.first_where(resolution => resolution.variant == row.id) else {
        unresolved.push(row.id)
        continue
      }

      if word.stock is :transfer { keeper.stock += row.stock }
    }

    settled.push(keeper)
  }

  @rows = settled.sorted_by(row => row.id)
  unresolved.sorted()
}
