// Turns values back into names.

import ./option { ValueId }
import ./options { Choice, Options, meaning }

// `position` is that of the value's option.
data Label { position: Size, choice: Choice }

// Make one for a whole job, since it has every value.
pub type Labels { by_id: Map<ValueId, Label>, pub readonly options: ProofOnly<Options> }
  claim every id, label in @by_id {
    label.position < @options.list.size
      and @options.list[label.position].has(id)
      and @options.meaning_of(id) == meaning(label.choice.option, label.choice.value)
  }

pub fn Labels.of(options: Options) -> Labels {
  claim identical(result.options, options)

  var by_id = Map<ValueId, Label>()
  for position, option in options.list {
    for value in option.values {
      choice = Choice { option: option.name, value: value.name }
      by_id[value.id] = Label { position, choice }
    }
  }

  Labels { by_id, options: proof_only(options) }
}

// Returns the position of a value's option.
pub fn Labels.position(self, id: ValueId) -> Size { @by_id[id].position }

pub fn Labels.same_option(self, a: ValueId, b: ValueId) -> Bool {
  claim result == (@options.option_of(a) == @options.option_of(b))

  @position(a) == @position(b)
}

// Returns the choices in the order that their options are displayed.
pub fn Labels.choices(self, ids: [ValueId]) -> List<Choice> {
  claim @options.spells(result, ids)

  ids.sorted_by(id => @position(id)).map(id => @by_id[id].choice)
}
