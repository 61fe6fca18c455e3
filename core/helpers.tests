import ./edits { AddOption, Edit, MergeValues, Rules }
import ./options { Choice, Options }

// Reads choices such as "Cor=Azul Voltagem=127V".
pub fn choices(text: Str) -> List<Choice> {
  text.words().map(word => {
    (option, value) = word.cut('=')
    Choice { option, value: value else panic("a choice has an =") }
  })
}

pub fn fan_options() -> Options {
  var fan = Options()
  fan.add("Cor", ["Branco", "Preto", "Azul"])
  fan.add("Voltagem", ["127V", "220V"])
  fan
}

pub fn spell(named: [Choice]) -> Text {
  named.map(choice => "{choice.option}={choice.value}").join(" ")
}

// The existing variants get the first value.
pub fn add_option(option: Str, values: [Text]) -> Edit {
  :add_option(AddOption { option, values, existing: values[0] })
}

pub fn merge(option: Str, value: Str, into: Str) -> Edit {
  :merge_values(MergeValues { option, value, into })
}

pub fn exclude(rule: Str) -> Edit { :exclude(Rules { combinations: [choices(rule)] }) }
pub fn allow(rule: Str) -> Edit { :allow(Rules { combinations: [choices(rule)] }) }
