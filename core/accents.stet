// Finds the names that differ only in accents, such as Limão and Limao.

import unicode
import ./names { NameKey, key_for }

// The grave, acute, circumflex, tilde, diaeresis and cedilla, which NFD makes separate characters.
fn is_accent(c: Char) -> Bool {
  c is '\u{300}' | '\u{301}' | '\u{302}' | '\u{303}' | '\u{308}' | '\u{327}'
}

fn without_accents(key: NameKey) -> NameKey {
  if key.is_ascii() { return key }

  var bare = ""
  for c in unicode.nfd(key).chars {
    if not is_accent(c) { bare.push_char(c) }
  }

  key_for(bare)
}

// It has accents, and nothing else but spaces.
pub fn is_only_accents(key: NameKey) -> Bool {
  not key.is_empty() and without_accents(key).is_empty()
}

// Returns the key of the same name with no accents.
fn bare_for(key: NameKey) -> NameKey {
  claim result == bare_of(key)

  without_accents(key)
}

// The same for claims, as `key_of` is for `key_for`.
pub spec fn bare_of(key: NameKey) -> NameKey {
  opaque
  if key.size > Size.max_items() { "" } else { stripped(key) else "" }
}

// To a proof, this is none if the call doesn't return.
fn stripped(key: NameKey) -> NameKey? { without_accents(key) }

// They're different names, but only by their accents.
pub spec fn are_twins(a: NameKey, b: NameKey) -> Bool { a != b and bare_of(a) == bare_of(b) }

// Keys by what they are without accents. One that has none takes no room.
type Index { accented: Map<NameKey, Set<NameKey>> = Map() }

spec fn Index.has(self, key: NameKey) -> Bool {
  key == bare_of(key) or (@accented.get(bare_of(key)) is some(keys) and keys.has(key))
}

fn Index.add(edit self, key: NameKey) {
  claim every other: NameKey { @has(other) == (other == key or (old self).has(other)) }

  bare = bare_for(key)
  if bare != key { @accented.get_or_insert(bare, Set()).add(key) }
}

fn Index.remove(edit self, key: NameKey) {
  claim every other: NameKey {
    if other != key and (old self).has(other) { @has(other) }
  }

  bare = bare_for(key)
  edit keys = @accented.get(bare) else return
  keys.swap_remove(key)
  if keys.is_empty() { @accented.swap_remove(bare) }
}

// Returns the name with no accents, and each way of accenting it that has been added.
fn Index.alike(self, key: NameKey) -> List<NameKey> {
  claim every other: NameKey {
    if @has(other) and bare_of(other) == bare_of(key) { result.has(other) }
  }

  bare = bare_for(key)
  var keys = @accented.get(bare)?.keys() else []
  keys.push(bare)
  keys
}

// How the names of a product's options, or of an option's values, have been accented, so that
// nothing has to go through them all. It only suggests names, and the caller looks each one up.
pub type Spellings { current: Index = Index {}, former: Index = Index {} }

pub fn Spellings.new() -> Spellings { Spellings {} }

// `of` will find this name.
pub spec fn Spellings.has(self, key: NameKey) -> Bool {
  opaque
  @current.has(key)
}

pub fn Spellings.add(edit self, key: NameKey) {
  claim every other: NameKey { @has(other) == (other == key or (old self).has(other)) }

  @current.add(key)
}

pub fn Spellings.retire(edit self, key: NameKey) {
  claim every other: NameKey {
    if other != key and (old self).has(other) { @has(other) }
  }

  @current.remove(key)
  @former.add(key)
}

// Has each current name that's this one with any accents or none.
pub fn Spellings.of(self, key: NameKey) -> List<NameKey> {
  claim every other: NameKey {
    if @has(other) and bare_of(other) == bare_of(key) { result.has(other) }
  }

  @current.alike(key)
}

// Returns what a link's name leads to, given what each name does as a current or a former one. If
// that's nothing, it tries the other spellings, and returns none sooner than choose between two.
pub fn Spellings.follow<T: Plain + Equal>(
  self,
  key: NameKey,
  current: fn(NameKey) -> T?,
  former: fn(NameKey) -> T?,
) -> T? {
  if (current(key) else former(key)) is some(exact) { return exact }

  // A blank name would fit a stored one that has only accents.
  if key.is_empty() { return none }

  var fits = @current.alike(key).filter_map(current)
  if fits.is_empty() { fits = @former.alike(key).filter_map(former) }

  first = try fits.first()
  if fits.all(fit => fit == first) { first } else { none }
}
