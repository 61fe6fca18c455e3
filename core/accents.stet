// Finds the names that differ only in accents, such as Limão and Limao.

import unicode
import ./names { NameKey, key_for }

// The grave, acute, circumflex, tilde, diaeresis and cedilla, which NFD makes separate characters.
fn is_accent(c: Char) -> Bool {
  c is '\u{300}' | '\u{301}' | '\u{302}' | '\u{303}' | '\u{308}' | '\u{327}'
}

fn without_accents(key: NameKey) -> NameKey {
  if key.is_ascii() { return key }

  var bare = ""
  for c in unicode.nfd(key).chars {
    if not is_accent(c) { bare.push_char(c) }
  }

  key_for(bare)
}

// It has accents, and nothing else but spaces.
pub fn is_only_accents(key: NameKey) -> Bool {
  not key.is_empty() and without_accents(key).is_empty()
}

// Returns the key of the same name with no accents.
fn bare_for(key: NameKey) -> NameKey {
  claim result == bare_of(key)

  without_accents(key)
}

// The same for claims, as `key_of` is for `key_for`.
pub spec fn bare_of(key: NameKey) -> NameKey {
  opaque
  if key.size > Size.max_items() { "" } else { stripped(key) else "" }
}

// To a proof, this is none if the call doesn't return.
fn stripped(key: NameKey) -> NameKey? { without_accents(key) }

// They're different names, but only by their accents.
pub spec fn are_twins(a: NameKey, b: NameKey) -> Bool { a != b and bare_of(a) == bare_of(b) }

// Keys by what they are without accents, so that finding a name's other spellings doesn't go
// through them all. One that has no accents takes no room.
pub type Spellings { accented: Map<NameKey, Set<NameKey>> = Map() }

pub fn Spellings.new() -> Spellings { Spellings {} }

// `alike` will find this name.
pub spec fn Spellings.has(self, key: NameKey) -> Bool {
  opaque
  key == bare_of(key) or (@accented.get(bare_of(key)) is some(keys) and keys.has(key))
}

pub fn Spellings.add(edit self, key: NameKey) {
  claim every other: NameKey { @has(other) == (other == key or (old self).has(other)) }

  bare = bare_for(key)
  if bare != key { @accented.get_or_insert(bare, Set()).add(key) }
}

pub fn Spellings.remove(edit self, key: NameKey) {
  claim every other: NameKey {
    if other != key and (old self).has(other) { @has(other) }
  }

  bare = bare_for(key)
  edit keys = @accented.get(bare) else return
  keys.swap_remove(key)
  if keys.is_empty() { @accented.swap_remove(bare) }
}

// Returns the name with no accents, and each way of accenting it that has been added.
pub fn Spellings.alike(self, key: NameKey) -> List<NameKey> {
  claim every other: NameKey {
    if @has(other) and bare_of(other) == bare_of(key) { result.has(other) }
  }

  bare = bare_for(key)
  var keys = @accented.get(bare)?.keys() else []
  keys.push(bare)
  keys
}
