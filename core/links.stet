// Puts the selection of an advertised link into today's names.

import json { Json }
import ./options { Choice, Options }

// `dropped` has positions in the link. Go looks them up in its own copy, since a name that isn't
// UTF-8 doesn't arrive here as it was given.
pub data Link is Json { selection: List<Choice> = [], dropped: List<Size> = [] }

pub fn read_link(options: Options, choices: [Choice]) -> Link {
  var link = Link {}, is_chosen = List.filled(options.list.size, false)
  for position, choice in choices {
    if options.follow(choice.option) is some(at)
        and not is_chosen[at]
        and options.list[at].follow(choice.value) is some(value) {
      is_chosen[at] = true
      link.selection.push(Choice { option: options.list[at].name, value: value.name })
    } else {
      link.dropped.push(position)
    }
  }

  link
}
