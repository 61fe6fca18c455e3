// The names of a product's options, or of one option's values, and what each leads to.
//
// Former names are kept for old links. Each leads straight to a current option or value, and gives
// way when that's removed or something takes the name again.
//
// Names that differ only in accents are twins. No edit makes any, but a stored listing may have
// some, so they're still different names.

import ./accents { Spellings, bare_of }
import ./names { Name, NameKey, is_name, key_for, key_of }
import ./problem { Problem }

// A name that's out of use, and what it leads to.
pub data Former<Target> { name: Text, now: Target }

// The spellings only suggest keys to look up, so `former_spellings` may have some that are gone.
pub type Namespace<Id: Plain + Equal> {
  pub readonly current: Map<NameKey, Id> = Map(),
  pub readonly former: Map<NameKey, Former<Id>> = Map(),
  current_spellings: Spellings = Spellings(),
  former_spellings: Spellings = Spellings(),
}
  claim every key, _ in @current { @current_spellings.has(key) }

pub fn Namespace.new() -> Namespace<Id> { Namespace {} }

// Checks a name that an edit gives, which no other current name may match with any accents or none.
// For a rename, `own` is the name that it replaces.
pub fn Namespace.new_name(self, typed: Str, own: NameKey? = none) -> Name {
  claim if succeeds { result.key == key_of(typed) }
  claim if succeeds and result.key != own {
    every other, _ in @current { other == own or bare_of(other) != bare_of(result.key) }
  }

  name = Name.of(typed)
  if name.key != own
      and @current_spellings.alike(name.key).any(alike => alike != own and @current.has(alike)) {
    fail Problem.duplicate_name(typed)
  }

  name
}

// Checks a name from a stored listing, which may be another's twin.
pub fn Namespace.stored_name(self, typed: Str) -> Name {
  claim if succeeds { result.key == key_of(typed) and not @current.has(result.key) }

  name = Name.of(typed)
  if @current.has(name.key) { fail Problem.duplicate_name(typed) }
  name
}

// Returns what a link's name leads to, as a current name or else a former one. If that's nothing,
// it tries the other spellings, and returns none sooner than choose between two.
pub fn Namespace.follow(self, name: Str) -> Id? {
  claim if @current.has(key_of(name)) { result == @current.get(key_of(name)) }

  key = key_for(name)
  if (@current.get(key) else @former.get(key)?.now) is some(exact) { return exact }

  // A blank name would fit a stored one that has only accents.
  if key.is_empty() { return none }

  var fits: List<Id> = @current_spellings.alike(key).filter_map(alike => @current.get(alike))
  if fits.is_empty() {
    fits = @former_spellings.alike(key).filter_map(alike => @former.get(alike)?.now)
  }

  first = try fits.first()
  if fits.all(fit => fit == first) { first } else { none }
}

pub fn Namespace.add(edit self, key: NameKey, id: Id) {
  claim every other: NameKey {
    @current.get(other) == if other == key { some(id) } else { (old @current).get(other) }
  }

  @former.swap_remove(key)
  @current_spellings.add(key)
  @current[key] = id
}

// `shown` is how the current name `key` is spelled in the listing.
pub fn Namespace.rename(edit self, key: NameKey, shown: Str, new_key: NameKey) {
  claim every other: NameKey {
    @current.get(other)
      == if other == new_key {
        (old @current).get(key)
      } else if other == key {
        none
      } else {
        (old @current).get(other)
      }
  }

  id = @release(key)
  @remember(key, Former { name: shown, now: id })
  @add(new_key, id)
}

// The name and the former ones that lead to it pass to `heir`, or else are forgotten.
pub fn Namespace.remove(edit self, key: NameKey, shown: Str, heir: Id? = none) {
  claim every other: NameKey {
    @current.get(other) == if other == key { none } else { (old @current).get(other) }
  }

  id = @release(key)
  if heir is some(now) {
    for _, edit former in @former {
      if former.now == id { former.now = now }
    }

    @remember(key, Former { name: shown, now })
  } else {
    @former.retain((_, former) => former.now != id)
  }
}

// Takes up a stored former name. Returns false if it's no name, is current or is already recorded.
pub fn Namespace.restore_former(edit self, name: Str, now: Id) -> Bool {
  key = key_for(name)
  if not is_name(name) or @current.has(key) or @former.has(key) { return false }
  @remember(key, Former { name, now })
  true
}

// Takes a current name out of use, and returns what had it.
fn Namespace.release(edit self, key: NameKey) -> Id {
  id = @current.swap_remove(key) else panic("it's a current name")
  @current_spellings.remove(key)
  id
}

fn Namespace.remember(edit self, key: NameKey, take former: Former<Id>) {
  @former_spellings.add(key)
  @former[key] = former
}
