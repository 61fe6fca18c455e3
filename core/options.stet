// A product's options, such as color and voltage, and their values.
//
// Callers speak in names, and everything else in the library speaks in ValueIds. Names and display
// order are kept only here, so changing them can't touch a variant.

import json { Json }
import unicode
import ./problem { Problem }

// Unique among all of a product's options. It never leaves the library.
pub type ValueId = distinct Int

// Values of different options. They're sorted, so that equal combinations are equal lists.
pub type Combination = List<ValueId>

// One value of one option, by name.
pub data Choice is Json { option: Text, value: Text }

pub data Value { id: ValueId, name: Text }

pub type Option {
  pub readonly name: Text,
  pub readonly values: List<Value> = [],
  key: Text,
  ids_by_key: Map<Text, ValueId> = Map(),
}

pub type Options { pub readonly list: List<Option> = [], values_made: Int = 0 }

pub fn Options.new() -> Options { Options {} }

// Returns the key that a new name will be compared by.
fn key_for_new(name: Str) -> Text {
  // Go turns each byte that isn't UTF-8 into U+FFFD, so the names in a Latin-1 feed would be saved
  // with their accented letters lost.
  if unicode.trim(name).is_empty() or name.contains("\u{FFFD}") { fail Problem.bad_name(name) }
  unicode.name_key(name)
}

pub fn Option.id_of(self, name: Str) -> ValueId {
  @ids_by_key.get(unicode.name_key(name)) else fail Problem.unknown_value(@name, name)
}

pub fn Option.has(self, id: ValueId) -> Bool { @values.any(value => value.id == id) }

// Returns an option's position in `list`.
pub fn Options.find(self, name: Str) -> Size {
  key = unicode.name_key(name)
  @list.find_where(option => option.key == key) else fail Problem.unknown_option(name)
}

pub fn Options.id_of(self, option: Str, value: Str) -> ValueId { @list[@find(option)].id_of(value) }

// Returns the value that each choice names, in the order given.
pub fn Options.ids_of(self, choices: [Choice]) -> List<ValueId> {
  var ids = List<ValueId>(), is_chosen = List.filled(@list.size, false)
  for choice in choices {
    at = @find(choice.option)
    if is_chosen[at] { fail Problem.repeated_option(choice.option) }
    is_chosen[at] = true
    ids.push(@list[at].id_of(choice.value))
  }

  ids
}

pub fn Options.combination_of(self, choices: [Choice]) -> Combination { @ids_of(choices).sorted() }

pub fn Options.add(edit self, name: Str, values: [Text]) {
  key = key_for_new(name)
  if @list.any(option => option.key == key) { fail Problem.duplicate_name(name) }
  if values.is_empty() { fail Problem.last_value(name) }

  @list.push(Option { name: unicode.trim(name), key })
  for value in values { @add_value(name, value) }
}

pub fn Options.remove(edit self, name: Str) -> Option { @list.remove(@find(name)) }

pub fn Options.rename(edit self, name: Str, new_name: Str) {
  at = @find(name)
  key = key_for_new(new_name)
  if key != @list[at].key and @list.any(option => option.key == key) {
    fail Problem.duplicate_name(new_name)
  }

  @list[at].name = unicode.trim(new_name)
  @list[at].key = key
}

pub fn Options.reorder(edit self, names: [Text]) {
  order = names.map(name => @find(name))
  if order.size != @list.size or Set.of(order).size != order.size { fail Problem.bad_order }
  @list = order.map(at => @list[at])
}

pub fn Options.add_value(edit self, option_name: Str, name: Str) {
  edit option = @list[@find(option_name)]
  key = key_for_new(name)
  if option.ids_by_key.has(key) { fail Problem.duplicate_name(name) }

  id = ValueId(@values_made)
  @values_made += 1
  option.values.push(Value { id, name: unicode.trim(name) })
  option.ids_by_key[key] = id
}

pub fn Options.remove_value(edit self, option_name: Str, name: Str) -> ValueId {
  edit option = @list[@find(option_name)]
  id = option.id_of(name)
  if option.values.size == 1 { fail Problem.last_value(option.name) }

  option.values.retain(value => value.id != id)
  option.ids_by_key.retain((_, other) => other != id)
  id
}

pub fn Options.rename_value(edit self, option_name: Str, name: Str, new_name: Str) {
  edit option = @list[@find(option_name)]
  id = option.id_of(name)
  key = key_for_new(new_name)
  if option.ids_by_key.get(key) is some(owner) and owner != id {
    fail Problem.duplicate_name(new_name)
  }

  option.ids_by_key.retain((_, other) => other != id)
  option.ids_by_key[key] = id
  for edit value in option.values {
    if value.id == id { value.name = unicode.trim(new_name) }
  }
}

pub fn Options.reorder_values(edit self, option_name: Str, names: [Text]) {
  edit option = @list[@find(option_name)]
  order = names.map(name => option.id_of(name))
  if order.size != option.values.size or Set.of(order).size != order.size { fail Problem.bad_order }

  by_id = Map.of(option.values, value => (value.id, value))
  option.values = order.map(id => by_id[id])
}

// Turns values back into names. Make one for a whole job, since it has every value.
pub type Labels { places: Map<ValueId, (Size, Choice)> }

pub fn Options.labels(self) -> Labels {
  var places = Map<ValueId, (Size, Choice)>()
  for at, option in @list {
    for value in option.values {
      places[value.id] = (at, Choice { option: option.name, value: value.name })
    }
  }

  Labels { places }
}

pub fn Labels.same_option(self, a: ValueId, b: ValueId) -> Bool { @places[a].0 == @places[b].0 }

// Returns the choices in the order that their options are displayed.
pub fn Labels.choices(self, ids: [ValueId]) -> List<Choice> {
  ids.sorted_by(id => @places[id].0).map(id => @places[id].1)
}
