// What makes a name valid, and what makes two names the same.

import unicode
import ./accents { is_only_accents }
import ./problem { Problem }

// What a name is compared by. Names that have the same key are the same name.
pub type NameKey = Text

pub fn key_for(name: Str) -> NameKey {
  claim result == key_of(name)

  unicode.name_key(unicode.trim(name))
}

// The same for claims, which need a key for every text, even one that's too long to fit in memory.
pub spec fn key_of(name: Str) -> NameKey {
  opaque
  if name.size > Size.max_items() { "" } else { folded(unicode.trim(name)) else "" }
}

// To a proof, this is none if the call doesn't return.
fn folded(name: Str) -> NameKey? { unicode.name_key(name) }

// Go turns each byte that isn't UTF-8 into U+FFFD, so the names in a Latin-1 feed would be saved
// with their accented letters lost.
pub fn is_name(name: Str) -> Bool {
  not unicode.trim(name).is_empty() and not name.contains("\u{FFFD}")
}

// A name that an option or a value is about to get.
pub type Name { pub readonly shown: Text, pub readonly key: NameKey }
  claim @key == key_of(@shown)

pub fn Name.of(typed: Str) -> Name {
  claim if succeeds { result.key == key_of(typed) }

  if not is_name(typed) { fail Problem.bad_name(typed) }
  Name { shown: unicode.trim(typed), key: key_for(typed) }
}

// Refuses a control or format character, which could make two names look alike, and accents with
// nothing to go on. It's only for the names that edits give, since a stored listing still has to
// load.
pub fn check_visible(name: Str) {
  if unicode.trim(name).chars.any(c => unicode.category(c) is :control | :format)
      or is_only_accents(key_for(name)) {
    fail Problem.bad_name(name)
  }
}
