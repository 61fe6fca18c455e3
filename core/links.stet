// Puts the selection of an advertised link into today's names.

import json { Json }
import ./names { key_of }
import ./options { Choice, Options, meaning }

// `dropped` has positions in the link. Go looks them up in its own copy, since a name that isn't
// UTF-8 doesn't arrive here as it was given.
pub data Link is Json { selection: List<Choice> = [], dropped: List<Size> = [] }

pub fn read_link(options: Options, choices: [Choice]) -> Link {
  // The shoppers' calls accept it.
  claim options.is_selection(result.selection)
  claim result.selection.size + result.dropped.size == choices.size

  // Its names are spelled as in the listing.
  claim every kept in result.selection {
    any option in options.list {
      option.name == kept.option and any value in option.values { value.name == kept.value }
    }
  }

  // A link that they already accept keeps its meaning, whatever had its names before.
  claim if options.is_selection(choices) {
    result.dropped.is_empty() and every at, choice in choices {
      meaning(result.selection[at].option, result.selection[at].value)
        == meaning(choice.option, choice.value)
    }
  }

  var link = Link {}, is_chosen = List.filled(options.list.size, false)
  for position, choice in choices {
    invariant every at, option in options.list {
      is_chosen[at] == any kept in link.selection { key_of(kept.option) == key_of(option.name) }
    }

    invariant if options.is_selection(choices) {
      link.dropped.is_empty()
        and link.selection.size == position
        and every at, kept in link.selection {
          meaning(kept.option, kept.value) == meaning(choices[at].option, choices[at].value)
        }
    }

    if options.follow(choice.option) is some(at)
        and not is_chosen[at]
        and options.list[at].follow(choice.value) is some(value) {
      prove options.meaning_of(value.id) == meaning(options.list[at].name, value.name)
      is_chosen[at] = true
      link.selection.push(Choice { option: options.list[at].name, value: value.name })
    } else {
      link.dropped.push(position)
    }
  }

  link
}
