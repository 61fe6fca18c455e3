// Names as people type them, and the model's own way of reading them. It calls none of the library,
// and knows only the letters and spaces that are used here.

import random
import ./edits {
  AddOption, Edit, Exception, MergeValues, OptionValue, RemoveOption, RenameOption, RenameValue,
  ReorderOptions, ReorderValues, Rules,
}
import ./listing { NamedOption }
import ./model { Model }
import ./options { Choice }

// Some differ only by an accent, and one is in both lists.
pub const option_names: List<Text> = ["Cor", "Tensão", "Tensao", "Nº de pás"]
pub const value_names: List<Text> = ["Maçã", "Maça", "127 V", "Cor"]

const accents: List<(Text, Text)> = [("ã", "Ã"), ("á", "Á"), ("ç", "Ç")]
const marks: List<(Text, Text)> = [("ã", "a\u{303}"), ("á", "a\u{301}"), ("ç", "c\u{327}")]

fn shown(typed: Str) -> Text { typed.replace("\u{A0}", " ").trim() }

fn plain(typed: Str) -> Text {
  var name = shown(typed).lower_ascii()
  for (letter, other) in accents + marks { name = name.replace(other, letter) }
  name
}

pub fn is_among(typed: Str, names: [Text]) -> Bool {
  names.any(name => plain(name) == plain(typed))
}

// Returns some way of typing the same name.
pub fn retyped(edit rng: random.Rng, name: Str) -> Text {
  if rng.below(3) == 0 { return name }
  var typed = plain(name)
  for (letter, capital) in accents {
    if rng.below(3) == 0 { typed = typed.replace(letter, capital) }
  }

  for (letter, marked) in marks {
    if rng.below(2) == 0 { typed = typed.replace(letter, marked) }
  }

  if rng.below(2) == 0 { typed = typed.upper_ascii() }
  spaces: List<Text> = ["", "", " ", "\t", "\u{A0}"]
  spaces[rng.below(5)] + typed + spaces[rng.below(5)]
}

fn option_named(model: Model, typed: Str) -> NamedOption {
  model.options.first_where(option => plain(option.name) == plain(typed))
    else panic("the steps name real options")
}

fn value_named(values: [Text], typed: Str) -> Text {
  values.first_where(value => plain(value) == plain(typed)) else panic("the steps name real values")
}

pub fn read_choices(model: Model, typed: [Choice]) -> List<Choice> {
  typed.map(choice => {
    option = option_named(model, choice.option)
    Choice { option: option.name, value: value_named(option.values, choice.value) }
  })
}

// Returns the edit with each name as the listing has it, or will have it.
pub fn read_edit(model: Model, typed: Edit) -> Edit {
  match typed {
    :add_option(e) => {
      values = e.values.map(value => shown(value))
      :add_option(AddOption {
        option: shown(e.option),
        values,
        existing: value_named(values, e.existing),
        exceptions: e.exceptions.map(own => Exception {
          ..own,
          value: value_named(values, own.value),
        }),
      })
    }
    :remove_option(e) => :remove_option(RemoveOption { option: option_named(model, e.option).name })
    :rename_option(e) =>
      :rename_option(RenameOption { option: option_named(model, e.option).name, to: shown(e.to) })
    :reorder_options(e) => :reorder_options(ReorderOptions {
      order: e.order.map(name => option_named(model, name).name),
    })
    :add_value(e) =>
      :add_value(OptionValue { option: option_named(model, e.option).name, value: shown(e.value) })
    :remove_value(e) => {
      NamedOption { name: option, values } = option_named(model, e.option)
      :remove_value(OptionValue { option, value: value_named(values, e.value) })
    }
    :rename_value(e) => {
      NamedOption { name: option, values } = option_named(model, e.option)
      :rename_value(RenameValue { option, value: value_named(values, e.value), to: shown(e.to) })
    }
    :reorder_values(e) => {
      NamedOption { name: option, values } = option_named(model, e.option)
      :reorder_values(ReorderValues {
        option,
        order: e.order.map(name => value_named(values, name)),
      })
    }
    :merge_values(e) => {
      NamedOption { name: option, values } = option_named(model, e.option)
      value = value_named(values, e.value)
      :merge_values(MergeValues { option, value, into: value_named(values, e.into) })
    }
    :exclude(e) => :exclude(read_rules(model, e))
    :allow(e) => :allow(read_rules(model, e))
  }
}

fn read_rules(model: Model, typed: Rules) -> Rules {
  Rules { combinations: typed.combinations.map(choices => read_choices(model, choices)) }
}
