// One option, such as color, and its values.

import ./accents { are_twins }
import ./names { Name, NameKey, key_for, key_of }
import ./namespace { Namespace }
import ./orders { check_order, has_same_items }
import ./problem { Problem }

// Unique among all of a product's options. It never leaves the library.
pub type ValueId = distinct Int

// Unique among a product's options, and kept through renames. It never leaves the library either.
pub type OptionId = distinct Int

pub data Value { id: ValueId, name: Text }

pub type Option {
  pub readonly id: OptionId,
  pub readonly name: Text,
  pub readonly key: NameKey,
  pub readonly values: List<Value> = [],
  pub readonly value_names: Namespace<ValueId> = Namespace(),
}
  claim @key == key_of(@name)
  claim every j, b in @values {
    every i, a in @values { i == j or a.id != b.id }
  }
  claim every value in @values { @value_names.current.get(key_of(value.name)) == value.id }
  claim every key, id in @value_names.current {
    any value in @values { value.id == id and key_of(value.name) == key }
  }

pub fn Option.new(id: OptionId, take name: Name) -> Option {
  Option { id, name: name.shown, key: name.key }
}

pub fn Option.set_name(edit self, take name: Name) {
  @name = name.shown
  @key = name.key
}

pub fn Option.id_of(self, name: Str) -> ValueId {
  @value_names.current.get(key_for(name)) else fail Problem.unknown_value(@name, name)
}

pub fn Option.has(self, id: ValueId) -> Bool { @values.any(value => value.id == id) }

// Returns the value that a current or former name means today, if need be with other accents.
pub fn Option.follow(self, name: Str) -> Value? {
  claim if result is some(found) { @values.has(found) }
  claim every value in @values {
    if key_of(value.name) == key_of(name) { result == value }
  }

  id = try @value_names.follow(name)
  @values.first_where(value => value.id == id) else panic("each name leads to a value")
}

pub fn Option.add(edit self, id: ValueId, take name: Name) {
  proved require not @has(id) and not @value_names.current.has(name.key)
  claim @name == old @name and @values == old @values + [Value { id, name: name.shown }]

  @value_names.add(name.key, id)
  @values.push(Value { id, name: name.shown })
}

// The value's names pass to `heir`, or else go with it.
pub fn Option.remove(edit self, id: ValueId, heir: ValueId?) {
  claim @name == old @name and @values == (old @values).filter(value => value.id != id)

  name = (@values.first_where(value => value.id == id) else panic("it's a value")).name
  @value_names.remove(key_for(name), name, heir)
  @values.retain(value => value.id != id)
}

pub fn Option.rename(edit self, name: Str, new_name: Str) {
  claim @name == old @name and @values.size == old @values.size
  claim if fails { @values == old @values }
  claim if succeeds {
    every at, before in old @values {
      @values[at].id == before.id
        and key_of(@values[at].name)
          == if key_of(before.name) == key_of(name) {
            key_of(new_name)
          } else {
            key_of(before.name)
          }
    }
  }

  claim if succeeds and key_of(new_name) != key_of(name) {
    every value in old @values {
      key_of(value.name) == key_of(name) or not are_twins(key_of(value.name), key_of(new_name))
    }
  }

  id = @id_of(name)
  own = key_for(name)
  renamed = @value_names.new_name(new_name, own)
  at = @values.find_where(value => value.id == id) else panic("each key is a value's")
  @value_names.rename(own, @values[at].name, renamed.key)
  @values[at].name = renamed.shown
}

pub fn Option.reorder(edit self, names: [Text]) {
  claim @name == old @name and has_same_items(@values, old @values)

  positions = Map.of_pairs(List.filled_by(@values.size, at => (@values[at].id, at)))
  order = names.map(name => Size(positions[@id_of(name)]))
  check_order(order, @values.size)
  @values = order.map(at => @values[at])
}

// Takes up a stored former name of the value `now`. Returns false if it can't be one.
pub fn Option.restore_former(edit self, name: Str, now: Str) -> Bool {
  id = @id_of(now) catch _ { return false }
  @value_names.restore_former(name, id)
}
