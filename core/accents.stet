// Finds the names that differ only in accents, such as Limão and Limao.

import unicode
import ./options { NameKey, key_for }

// The grave, acute, circumflex, tilde, diaeresis and cedilla, which NFD makes separate characters.
fn is_accent(c: Char) -> Bool {
  c is '\u{300}' | '\u{301}' | '\u{302}' | '\u{303}' | '\u{308}' | '\u{327}'
}

// Returns the key of the same name with no accents.
fn without_accents(key: NameKey) -> NameKey {
  if key.is_ascii() { return key }

  var bare = ""
  for c in unicode.nfd(key).chars {
    if not is_accent(c) { bare.push_char(c) }
  }

  key_for(bare)
}

// The ways that names have been accented, so that nothing has to go through every name. A name
// with no accents takes no room. None is ever forgotten, so look each one up to see what it is now.
pub type Spellings { accented: Map<NameKey, Set<NameKey>> = Map() }

pub fn Spellings.new() -> Spellings { Spellings {} }

pub fn Spellings.add(edit self, key: NameKey) {
  bare = without_accents(key)
  if bare != key { @accented.get_or_insert(bare, Set()).add(key) }
}

// Returns the name with no accents, and each way of accenting it that has been added.
pub fn Spellings.of(self, key: NameKey) -> List<NameKey> {
  bare = without_accents(key)
  var keys = @accented.get(bare)?.keys() else []
  keys.push(bare)
  keys
}

// Returns what a link's name leads to, given what each name does as a current or a former one. If
// that's nothing, it tries the other spellings, and returns none sooner than choose between two.
pub fn Spellings.follow<T: Plain + Equal>(
  self,
  key: NameKey,
  current: fn(NameKey) -> T?,
  former: fn(NameKey) -> T?,
) -> T? {
  if (current(key) else former(key)) is some(exact) { return exact }

  keys = @of(key)
  var fits = keys.filter_map(current)
  if fits.is_empty() { fits = keys.filter_map(former) }

  first = try fits.first()
  if fits.all(fit => fit == first) { first } else { none }
}
