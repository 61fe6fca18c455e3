// Names as people type them, and the model's own way of reading or refusing them. It calls none of
// the library, and knows only the letters and spaces that are used here.

import random
import ./edits {
  AddOption, Edit, Exception, MergeValues, OptionValue, RemoveOption, RenameOption, RenameValue,
  ReorderOptions, ReorderValues, Rules,
}
import ./listing { NamedOption }
import ./model { Model, picks_of }
import ./options { Choice }

// Some differ only by an accent, some by a ring, which isn't one, and one is in both lists.
pub const option_names: List<Text> = ["Cor", "Tensão", "Tensao", "Tensáo", "Tensåo", "Nº de pás"]
pub const value_names: List<Text> = ["Maçã", "Maça", "Maca", "Maçå", "127 V", "Cor"]

const accents: List<(Text, Text)> = [("ã", "Ã"), ("á", "Á"), ("ç", "Ç"), ("å", "Å")]

const marks: List<(Text, Text)> = [
  ("ã", "a\u{303}"),
  ("á", "a\u{301}"),
  ("ç", "c\u{327}"),
  ("å", "a\u{30A}"),
]

fn shown(typed: Str) -> Text { typed.replace("\u{A0}", " ").trim() }

fn plain(typed: Str) -> Text {
  var name = shown(typed).lower_ascii()
  for (letter, other) in accents + marks { name = name.replace(other, letter) }
  name
}

pub fn is_among(typed: Str, names: [Text]) -> Bool {
  names.any(name => plain(name) == plain(typed))
}

fn unaccented(typed: Str) -> Text {
  plain(typed).replace("ã", "a").replace("á", "a").replace("ç", "c")
}

// Like `is_among`, without regard to accents.
pub fn resembles(typed: Str, names: [Text]) -> Bool {
  names.any(name => unaccented(name) == unaccented(typed))
}

// Returns some way of typing the same name.
fn retyped(edit rng: random.Rng, name: Str) -> Text {
  if rng.below(3) == 0 { return name }
  var typed = plain(name)
  for (letter, capital) in accents {
    if rng.below(3) == 0 { typed = typed.replace(letter, capital) }
  }

  for (letter, marked) in marks {
    if rng.below(2) == 0 { typed = typed.replace(letter, marked) }
  }

  if rng.below(2) == 0 { typed = typed.upper_ascii() }
  spaces: List<Text> = ["", "", " ", "\t", "\u{A0}"]
  spaces[rng.below(5)] + typed + spaces[rng.below(5)]
}

// Like `retyped`, but now and then returns another name, or one that's no name at all.
pub fn mistyped(edit rng: random.Rng, name: Str) -> Text {
  if rng.below(40) > 0 { return retyped(edit rng, name) }
  wrong = option_names
    + value_names
    + ["", " \u{A0}", "Ma\u{FFFD}a", "\u{FEFF}Cor", "127\tV", "\u{303} \u{301}"]
  retyped(edit rng, wrong[rng.below(wrong.size)])
}

fn is_lone_accents(typed: Str) -> Bool {
  shown(typed) != "" and shown(typed).chars.all(c => c is '\u{301}' | '\u{303}' | ' ')
}

// The model's answer to a call that the library has to refuse.
pub data Refused { code: Text }

fn refuse_if(is_wrong: Bool, code: Str) {
  if is_wrong { fail Refused { code } }
}

// `own` is the name of what's being renamed. Typing that again makes no new name.
fn new_name(typed: Str, in_use: [Text], own: [Text] = []) -> Text {
  refuse_if(shown(typed) == "" or typed.contains("\u{FFFD}"), "bad_name")
  others = in_use.filter(name => not own.has(name))
  refuse_if(resembles(typed, others) and not is_among(typed, own), "duplicate_name")
  shown(typed)
}

fn option_named(model: Model, typed: Str) -> NamedOption {
  model.options.first_where(option => plain(option.name) == plain(typed))
    else fail Refused { code: "unknown_option" }
}

fn value_named(values: [Text], typed: Str) -> Text {
  values.first_where(value => plain(value) == plain(typed))
    else fail Refused { code: "unknown_value" }
}

fn new_order(order: [Text], names: [Text]) -> List<Text> {
  refuse_if(order.sorted() != names.sorted(), "bad_order")
  copy order
}

pub fn read_choices(model: Model, typed: [Choice]) -> List<Choice> {
  var choices = List<Choice>()
  for choice in typed {
    option = option_named(model, choice.option)
    refuse_if(choices.any(earlier => earlier.option == option.name), "repeated_option")
    choices.push(Choice { option: option.name, value: value_named(option.values, choice.value) })
  }

  choices
}

// Returns the edit with each name as the listing has it, or will have it. `ids` has the variants
// that there were before the change.
pub fn read_edit(model: Model, typed: Edit, ids: [Int]) -> Edit {
  new_names: List<Text> = match typed {
    :add_option(e) => e.values + [e.option]
    :rename_option(RenameOption { to, .. }) | :rename_value(RenameValue { to, .. }) => [to]
    :add_value(e) => [e.value]
    else => []
  }

  refuse_if(new_names.any(name => shown(name).chars.any(c => c is '\u{FEFF}' | '\t')), "bad_name")
  refuse_if(new_names.any(name => is_lone_accents(name)), "bad_name")

  names = model.options.map(option => option.name)
  match typed {
    :add_option(e) => :add_option(read_new_option(names, e, ids))
    :remove_option(e) => :remove_option(RemoveOption { option: option_named(model, e.option).name })
    :rename_option(e) => {
      option = option_named(model, e.option).name
      to = new_name(e.to, names, own: [option])
      :rename_option(RenameOption { option, to })
    }
    :reorder_options(e) => {
      order = e.order.map(name => option_named(model, name).name)
      :reorder_options(ReorderOptions { order: new_order(order, names) })
    }
    :add_value(e) => {
      NamedOption { name: option, values } = option_named(model, e.option)
      :add_value(OptionValue { option, value: new_name(e.value, values) })
    }
    :remove_value(e) => {
      NamedOption { name: option, values } = option_named(model, e.option)
      value = value_named(values, e.value)
      refuse_if(values == [value], "last_value")
      :remove_value(OptionValue { option, value })
    }
    :rename_value(e) => {
      NamedOption { name: option, values } = option_named(model, e.option)
      value = value_named(values, e.value)
      to = new_name(e.to, values, own: [value])
      :rename_value(RenameValue { option, value, to })
    }
    :reorder_values(e) => {
      NamedOption { name: option, values } = option_named(model, e.option)
      order = e.order.map(name => value_named(values, name))
      :reorder_values(ReorderValues { option, order: new_order(order, values) })
    }
    :merge_values(e) => {
      NamedOption { name: option, values } = option_named(model, e.option)
      value = value_named(values, e.value)
      into = value_named(values, e.into)
      refuse_if(value == into, "merge_into_itself")
      :merge_values(MergeValues { option, value, into })
    }
    :exclude(e) => :exclude(read_rules(model, e))
    :allow(e) => {
      rules = read_rules(model, e)
      refuse_if(rules.combinations.any(rule => not model.rules.has(picks_of(rule))), "not_excluded")
      :allow(rules)
    }
  }
}

fn read_new_option(names: [Text], typed: AddOption, ids: [Int]) -> AddOption {
  option = new_name(typed.option, names)
  refuse_if(typed.values.is_empty(), "last_value")
  var values = List<Text>(), exceptions = List<Exception>()
  for value in typed.values { values.push(new_name(value, values)) }

  existing = value_named(values, typed.existing)
  for Exception { variant, value } in typed.exceptions {
    refuse_if(not ids.has(variant), "unknown_variant")
    refuse_if(exceptions.any(earlier => earlier.variant == variant), "repeated_variant")
    exceptions.push(Exception { variant, value: value_named(values, value) })
  }

  AddOption { option, values, existing, exceptions }
}

fn read_rules(model: Model, typed: Rules) -> Rules {
  Rules { combinations: typed.combinations.map(choices => read_choices(model, choices)) }
}
