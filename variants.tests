import json
import unicode
import ./core/listing { NamedOption }
import ./core/report { NamedVariant }

const add_colors =
  `{"edits":[{"add_option":{"option":"Cor","values":["Azul","Preto"],"existing":"Azul"}}]}`

test "a product is changed, stocked, stored and shopped in JSON" {
  in_colors = apply(create(), add_colors).product
  product = load(save(with_stock(in_colors, `[{"variant":2,"stock":3}]`)))
  black = `{"option":"Cor","value":"Preto"}`

  expect available(product, "[]") == `[{"option":"Cor","values":["Preto"]}]`
  expect nearest(product, `[{"option":"Cor","value":"Azul"}]`)
    == "\{\"variant\":\{\"id\":2,\"choices\":[{black}],\"stock\":3},\"differs\":[{black}]}"
  expect nearest(in_colors, "[]") == "null"
  expect preview(create(), add_colors) == apply(create(), add_colors).report
}

test "a refusal has a code and a message" {
  expect available(create(), `[{"option":"Cor","value":"Azul"}]`) fails Refusal {
    code: "unknown_option",
    message: `there's no option "Cor"`,
  }
}

test "a misspelled or missing field is refused" {
  change = each(`{"edit":[]}`, `{"resolutions":[{"variant":1,"into":2}]}`, "", "[")
  expect preview(create(), change) fails Refusal { code: "malformed", .. }
  expect load(`{"variants":[{"id":1,"stock":0}]}`) fails Refusal { code: "malformed", .. }
}

fn is_never_a_name(name: Str) -> Bool {
  name.chars.all(c => c.is_space()) or name.contains("\u{FFFD}")
}

fn has_unseen_character(name: Str) -> Bool {
  unicode.trim(name).chars.any(c => unicode.category(c).label is "Cc" | "Cf")
}

fn has_only_accents(name: Str) -> Bool {
  accents = "\u{300}\u{301}\u{302}\u{303}\u{308}\u{327}\u{340}\u{341}\u{344}"
  name.chars.all(c => c.is_space() or accents.chars.has(c))
}

test "whatever names were once accepted still load, and can be chosen" (option: Text, value: Text) {
  choice = Choice { option: unicode.trim(option), value: unicode.trim(value) }
  stored = json.encode(Listing {
    options: [NamedOption { name: choice.option, values: [choice.value] }],
    variants: [NamedVariant { id: 1, choices: [choice], stock: 1 }],
    next_id: 2,
  })

  if is_never_a_name(option) or is_never_a_name(value) {
    expect load(stored) fails Refusal { code: "bad_name", .. }
    return
  }

  expect save(load(stored)) == stored
  expect json.decode<shopper.Nearest>(nearest(load(stored), json.encode([choice]))).differs
    .is_empty()
}

test "whatever names are accepted can be stored, loaded and chosen" (option: Text, value: Text) {
  quoted = (json.encode(option), json.encode(value))
  added = "\{\"option\":{quoted.0},\"values\":[{quoted.1}],\"existing\":{quoted.1}}"
  change = "\{\"edits\":[\{\"add_option\":{added}}]}"
  if [option, value].any(
    name => is_never_a_name(name) or has_unseen_character(name) or has_only_accents(name)
  ) {
    expect apply(create(), change) fails Refusal { code: "bad_name", .. }
    return
  }

  stored = save(with_stock(apply(create(), change).product, `[{"variant":1,"stock":1}]`))
  expect save(load(stored)) == stored

  found = nearest(load(stored), json.encode([Choice { option, value }]))
  expect json.decode<shopper.Nearest>(found).differs.is_empty()
}

test "the last identifier and the most stock survive storage, and no identifier follows it" {
  last = Int.max_value() - 1
  stored =
    save(load("\{\"variants\":[\{\"id\":{last},\"stock\":{last + 1}}],\"next_id\":{last + 1}}"))
  listing = json.decode_saved<Listing>(stored)
  expect listing.variants[0].id == last and listing.variants[0].stock == last + 1
  expect apply(load(stored), add_colors) fails Refusal { code: "out_of_ids", .. }
}
