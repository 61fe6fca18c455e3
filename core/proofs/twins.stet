// Why no edit makes two names that differ only in accents.

part of options

proof fn nothing_new_has_no_twins(before: Options, after: Options) {
  require every id: ValueId {
    after.meaning_of(id) is none or after.meaning_of(id) == before.meaning_of(id)
  }

  claim after.adds_no_twins(before)
}

// The option keeps its name, or gets one that no other has with any accents.
spec fn Options.may_rename_option(self, from: NameKey, to: NameKey) -> Bool {
  from == to or every id: ValueId {
    if @option_of(id) is some(other) and other != from { bare_of(other) != bare_of(to) }
  }
}

proof fn renamed_option_has_no_twins(before: Options, after: Options, from: NameKey, to: NameKey) {
  require before.may_rename_option(from, to)
  require every id: ValueId {
    if before.meaning_of(id) is some(was) and was.option == from {
      after.meaning_of(id) == Meaning { option: to, value: was.value }
    } else {
      after.meaning_of(id) == before.meaning_of(id) and after.option_of(id) != to
    }
  }

  claim after.adds_no_twins(before)
}

// The same for a value, among those of its option.
spec fn Options.may_rename_value(self, from: Meaning, to: NameKey) -> Bool {
  from.value == to or every id: ValueId {
    if @meaning_of(id) is some(other) and other.option == from.option and other != from {
      not are_twins(other.value, to)
    }
  }
}

proof fn renamed_value_has_no_twins(before: Options, after: Options, from: Meaning, to: NameKey) {
  require before.may_rename_value(from, to)
  require every id: ValueId {
    after.meaning_of(id)
      == if before.meaning_of(id) == from {
        Meaning { option: from.option, value: to }
      } else {
        before.meaning_of(id)
      }
  }

  claim after.adds_no_twins(before)
}
