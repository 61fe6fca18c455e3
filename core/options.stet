// A product's options, such as color and voltage, and their values.
//
// Callers speak in names, and everything else in the library speaks in ValueIds. Names and display
// order are kept only in Options, so changing them can't touch a variant.

part proofs/twins

import json { Json }
import ./accents { are_twins, bare_of }
import ./combinations { Combination, is_ascending }
import ./names { NameKey, key_for, key_of }
import ./namespace { Namespace }
import ./option { Option, OptionId, ValueId }
import ./orders { check_order }
import ./problem { Problem }

// One value of one option, by name.
pub data Choice is Json { option: Text, value: Text }

// A Choice as the seller means it, however it's spelled.
pub data Meaning { option: NameKey, value: NameKey }

pub spec fn meaning(option: Str, value: Str) -> Meaning {
  Meaning { option: key_of(option), value: key_of(value) }
}

pub type Options {
  pub readonly list: List<Option> = [],
  pub readonly names: Namespace<OptionId> = Namespace(),
  values_made: Int = 0,
}
  claim every option in @list {
    not option.values.is_empty() and every value in option.values { Int(value.id) < @values_made }
  }
  claim every j, b in @list {
    every i, a in @list { i == j or are_apart(a, b) }
  }
  claim every option in @list { Int(option.id) < @values_made }
  claim every option in @list { @names.current.get(option.key) == option.id }

spec fn are_apart(a: Option, b: Option) -> Bool {
  a.id != b.id and a.key != b.key and every x in a.values {
    every y in b.values { x.id != y.id }
  }
}

// The names that the seller sees for a value, or none if there's no such value.
pub spec fn Options.meaning_of(self, id: ValueId) -> Meaning? {
  opaque

  claim every option in @list {
    every value in option.values {
      if value.id == id { result == meaning(option.name, value.name) }
    }
  }

  claim result is none or any option in @list {
    any value in option.values { value.id == id }
  }

  option = try @list.first_where(option => option.values.any(value => value.id == id))
  meaning(option.name, (try option.values.first_where(value => value.id == id)).name)
}

pub spec fn Options.option_of(self, id: ValueId) -> NameKey? { @meaning_of(id)?.option }

pub spec fn Options.has_option(self, key: NameKey) -> Bool {
  any id: ValueId { @option_of(id) == key }
}

pub spec fn Options.are_twin_options(self, a: NameKey, b: NameKey) -> Bool {
  @has_option(a) and @has_option(b) and are_twins(a, b)
}

pub spec fn Options.are_twin_values(self, a: ValueId, b: ValueId) -> Bool {
  @meaning_of(a) is some(x)
    and @meaning_of(b) is some(y)
    and x.option == y.option
    and are_twins(x.value, y.value)
}

// Any twins were there before, under the same names.
pub spec fn Options.adds_no_twins(self, before: Options) -> Bool {
  opaque
  (every a: NameKey {
    every b: NameKey {
      if @are_twin_options(a, b) { before.are_twin_options(a, b) }
    }
  })
    and every a: ValueId {
      every b: ValueId {
        if @are_twin_values(a, b) {
          before.are_twin_values(a, b) and @meaning_of(a)?.value == before.meaning_of(a)?.value
        }
      }
    }
}

// No two values have the same names.
pub proof fn meanings_differ(options: Options) {
  claim every a: ValueId {
    every b: ValueId {
      if options.meaning_of(a) is not none and options.meaning_of(a) == options.meaning_of(b) {
        a == b
      }
    }
  }
}

pub fn Options.new() -> Options { Options {} }

// Returns an option's position in `list`.
pub fn Options.find(self, name: Str) -> Size {
  claim if succeeds {
    result < @list.size and key_of(@list[result].name) == key_of(name)
  }

  claim succeeds == @has_option(key_of(name))

  key = key_for(name)
  at = @list.find_where(option => option.key == key) else fail Problem.unknown_option(name)
  prove @option_of(@list[at].values[0].id) == key
  at
}

// Returns the position of the option that a current or former name means today, if need be with
// other accents.
pub fn Options.follow(self, name: Str) -> Size? {
  claim if result is some(at) { at < @list.size }
  claim every at, option in @list {
    if key_of(option.name) == key_of(name) { result == at }
  }

  id = try @names.follow(name)
  @list.find_where(option => option.id == id) else panic("each name leads to an option")
}

pub fn Options.id_of(self, option: Str, value: Str) -> ValueId {
  claim if succeeds { @meaning_of(result) == meaning(option, value) }
  claim if fails {
    every id: ValueId { @meaning_of(id) != meaning(option, value) }
  }

  @list[@find(option)].id_of(value)
}

// Returns the value that each choice names, in the order given.
pub fn Options.ids_of(self, choices: [Choice]) -> List<ValueId> {
  claim if succeeds { @are_named(result, choices) }
  claim if @is_selection(choices) { succeeds }

  var ids = List<ValueId>(), is_chosen = List.filled(@list.size, false)
  for done, choice in choices {
    invariant every at, option in @list {
      is_chosen[at] or every earlier in choices[..done] { key_of(earlier.option) != option.key }
    }

    invariant every at, option in @list {
      if is_chosen[at] {
        any earlier in choices[..done] { key_of(earlier.option) == option.key }
      }
    }

    at = @find(choice.option)
    if is_chosen[at] { fail Problem.repeated_option(choice.option) }
    is_chosen[at] = true
    ids.push(@list[at].id_of(choice.value))
  }

  ids
}

// Each choice names a value, and they're all of different options.
pub spec fn Options.is_selection(self, choices: [Choice]) -> Bool {
  every j, choice in choices {
    (any id: ValueId { @meaning_of(id) == meaning(choice.option, choice.value) })
      and every i in 0..j { key_of(choices[i].option) != key_of(choice.option) }
  }
}

// Each choice names the value at the same position, and they're all of different options.
pub spec fn Options.are_named(self, ids: [ValueId], choices: [Choice]) -> Bool {
  ids.size == choices.size and every j, choice in choices {
    @meaning_of(ids[j]) == meaning(choice.option, choice.value)
      and every i in 0..j { key_of(choices[i].option) != key_of(choice.option) }
  }
}

pub fn Options.combination_of(self, choices: [Choice]) -> Combination {
  claim if succeeds { @is_combination(result) and @spells(choices, result) }

  @ids_of(choices).sorted()
}

// They're sorted values that exist, and no two are of the same option.
pub spec fn Options.is_combination(self, ids: [ValueId]) -> Bool {
  is_ascending(ids) and every a in ids {
    @meaning_of(a) is not none and every b in ids { a == b or @option_of(a) != @option_of(b) }
  }
}

// It's a combination with a value of every option.
pub spec fn Options.is_full(self, ids: [ValueId]) -> Bool {
  @is_combination(ids) and every id: ValueId {
    @meaning_of(id) is none or any own in ids { @option_of(own) == @option_of(id) }
  }
}

// The choices name just these values, in any order.
pub spec fn Options.spells(self, choices: [Choice], ids: [ValueId]) -> Bool {
  choices.size == ids.size
    and (every choice in choices {
      any id in ids { @meaning_of(id) == meaning(choice.option, choice.value) }
    })
    and every id in ids {
      any choice in choices { @meaning_of(id) == meaning(choice.option, choice.value) }
    }
}

pub fn Options.add(edit self, name: Str, values: [Text]) {
  claim if succeeds { @adds_no_twins(old self) }
  claim if succeeds { @has_added(old self, key_of(name)) }

  var option = Option(OptionId(@values_made), @names.new_name(name))
  if values.is_empty() { fail Problem.last_value(name) }

  for at, value in values {
    invariant option.values.size == at and option.key == key_of(name) and @has_next_ids(option)
    invariant every a in option.values {
      every b in option.values { not are_twins(key_of(a.name), key_of(b.name)) }
    }

    option.add(ValueId(@values_made + at), option.value_names.new_name(value))
  }

  @push(option)
}

// Takes up a stored option, whose names may have twins.
pub fn Options.restore(edit self, name: Str, values: [Text]) {
  claim if succeeds { @has_added(old self, key_of(name)) }

  var option = Option(OptionId(@values_made), @names.stored_name(name))
  if values.is_empty() { fail Problem.last_value(name) }

  for at, value in values {
    invariant option.values.size == at and option.key == key_of(name) and @has_next_ids(option)

    option.add(ValueId(@values_made + at), option.value_names.stored_name(value))
  }

  @push(option)
}

// There's a new option with this key, and the others are as they were.
spec fn Options.has_added(self, before: Options, key: NameKey) -> Bool {
  every id: ValueId {
    before.option_of(id) != key
      and (@meaning_of(id) == before.meaning_of(id)
        or (before.meaning_of(id) is none and @option_of(id) == key))
  }
}

// A new option's values are numbered on from `values_made`, and it has the first one's number.
spec fn Options.has_next_ids(self, option: Option) -> Bool {
  Int(option.id) == @values_made and every value in option.values {
    @values_made <= Int(value.id) < @values_made + option.values.size
  }
}

fn Options.push(edit self, take option: Option) {
  proved require @has_next_ids(option)
  proved require not option.values.is_empty() and not @names.current.has(option.key)

  @values_made += option.values.size
  @names.add(option.key, option.id)
  @list.push(option)
}

pub fn Options.remove(edit self, name: Str) -> Option {
  claim if succeeds {
    not result.values.is_empty() and every id: ValueId {
      result.has(id) == ((old self).option_of(id) == key_of(name))
        and @meaning_of(id) == if result.has(id) { none } else { (old self).meaning_of(id) }
    }
  }

  claim if succeeds { @adds_no_twins(old self) } by { nothing_new_has_no_twins(old self, self) }

  removed = @list.remove(@find(name))
  @names.remove(removed.key, removed.name)
  removed
}

pub fn Options.rename(edit self, name: Str, new_name: Str) {
  claim if succeeds {
    every id: ValueId {
      if (old self).meaning_of(id) is some(was) and was.option == key_of(name) {
        @meaning_of(id) == Meaning { option: key_of(new_name), value: was.value }
      } else {
        @meaning_of(id) == (old self).meaning_of(id) and @option_of(id) != key_of(new_name)
      }
    }
  }

  claim if succeeds { (old self).has_option(key_of(name)) }
  claim if succeeds { (old self).may_rename_option(key_of(name), key_of(new_name)) }
  claim if succeeds { @adds_no_twins(old self) } by {
    renamed_option_has_no_twins(old self, self, key_of(name), key_of(new_name))
  }

  at = @find(name)
  renamed = @names.new_name(new_name, own: @list[at].key)
  @names.rename(@list[at].key, @list[at].name, renamed.key)
  @list[at].set_name(renamed)
}

pub fn Options.reorder(edit self, names: [Text]) {
  claim every id: ValueId { @meaning_of(id) == (old self).meaning_of(id) }
  claim if succeeds { @adds_no_twins(old self) } by { nothing_new_has_no_twins(old self, self) }

  order = names.map(name => @find(name))
  check_order(order, @list.size)

  // Sorting moves the options, where a new list would copy all of their values.
  positions = Map.of_pairs(List.filled_by(order.size, to => (@list[order[to]].key, to)))
  @list.sort_by(option => positions[option.key])
}

pub fn Options.add_value(edit self, option: Str, name: Str) {
  claim if succeeds { (old self).has_option(key_of(option)) }

  claim if succeeds {
    every id: ValueId {
      @meaning_of(id) == (old self).meaning_of(id)
        or ((old self).meaning_of(id) is none and @meaning_of(id) == meaning(option, name))
    }
  }

  claim if succeeds { @adds_no_twins(old self) }

  at = @find(option)
  added = @list[at].value_names.new_name(name)
  @list[at].add(ValueId(@values_made), added)
  @values_made += 1
}

// `heir` is the value that it's merged into, if any.
pub fn Options.remove_value(
  edit self,
  option_name: Str,
  name: Str,
  heir: ValueId? = none,
) -> ValueId {
  claim if succeeds {
    (old self).meaning_of(result) == meaning(option_name, name) and every id: ValueId {
      @meaning_of(id) == if id == result { none } else { (old self).meaning_of(id) }
    }
  }

  claim if succeeds { @adds_no_twins(old self) } by { nothing_new_has_no_twins(old self, self) }

  edit option = @list[@find(option_name)]
  id = option.id_of(name)
  if option.values.size == 1 { fail Problem.last_value(option.name) }

  option.remove(id, heir)
  id
}

pub fn Options.rename_value(edit self, option: Str, name: Str, new_name: Str) {
  claim if succeeds {
    every id: ValueId {
      @meaning_of(id)
        == if (old self).meaning_of(id) == meaning(option, name) {
          meaning(option, new_name)
        } else {
          (old self).meaning_of(id)
        }
    }
  }

  claim if succeeds {
    (old self).may_rename_value(meaning(option, name), key_of(new_name))
  }

  claim if succeeds { @adds_no_twins(old self) } by {
    renamed_value_has_no_twins(old self, self, meaning(option, name), key_of(new_name))
  }

  @list[@find(option)].rename(name, new_name)
}

pub fn Options.reorder_values(edit self, option: Str, names: [Text]) {
  claim every id: ValueId { @meaning_of(id) == (old self).meaning_of(id) }
  claim if succeeds { @adds_no_twins(old self) }

  @list[@find(option)].reorder(names)
}

// Takes up a stored former name. Returns false if it's no name, is current or is already recorded,
// or if there's no option `now`.
pub fn Options.restore_former(edit self, name: Str, now: Str) -> Bool {
  id = @list[@find(now) catch _ { return false }].id
  @names.restore_former(name, id)
}

// The same for a former name of a value.
pub fn Options.restore_former_value(edit self, name: Str, now: Choice) -> Bool {
  at = @find(now.option) catch _ { return false }
  @list[at].restore_former(name, now.value)
}

// Takes combinations that have a value of each option.
pub fn Options.sort_as_displayed(self, edit combinations: List<Combination>) {
  claim every values: Combination { combinations.has(values) == (old combinations).has(values) }

  var ranks = Map<ValueId, Size>()
  for option in @list {
    for value in option.values { ranks[value.id] = ranks.size }
  }

  combinations.sort_by(values => values.map(id => ranks[id]).sorted())
}
