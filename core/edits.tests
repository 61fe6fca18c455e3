import ./helpers { add_option, allow, exclude, merge, remove, remove_option, spell }

// Returns where the edits take the variants of a fan in three colors, whose identifiers are 1 to 3.
fn places_after(steps: [Edit]) -> List<Text> {
  var options = Options()
  options.add("Cor", ["Branco", "Preto", "Azul"])
  colors = options.list[0].values.map(value => List.filled(1, value.id))
  matrix = Matrix().plan([colors[0]], colors, []).after

  var draft = Draft { options, excluded: Exclusions(), places: colors.map(color => some(color)) }
  for step in steps { draft.apply(step, matrix) }
  draft.settle()
  labels = Labels.of(draft.options)
  draft.places.map(place => place.map(values => spell(labels.choices(values))) else "retired")
}

fn add_voltage(existing: Str, exceptions: [Exception] = []) -> Edit {
  :add_option(AddOption { option: "V", values: ["127", "220"], existing, exceptions })
}

test "the seller says which value of a new option each variant has" {
  black_is_127 = Exception { variant: 2, value: "127" }
  expect places_after([add_voltage("220", [black_is_127])])
    == ["Cor=Branco V=220", "Cor=Preto V=127", "Cor=Azul V=220"]
  expect places_after([add_voltage("12")]) fails :unknown_value("V", "12")
  expect places_after([add_voltage("220", [black_is_127, black_is_127])]) fails :repeated_variant(2)
  expect places_after([
    add_voltage("220", [Exception { variant: 4, value: "127" }]),
  ]) fails :unknown_variant(4)
}

test "merging values or removing an option brings variants together" {
  expect places_after([merge("Cor", "Branco", "Azul")]) == ["Cor=Azul", "Cor=Preto", "Cor=Azul"]
  expect places_after([add_voltage("127"), remove_option("Cor")]) == ["V=127", "V=127", "V=127"]
  expect places_after([merge("Cor", "Azul", "azul")]) fails :merge_into_itself("Azul")
}

test "removing a value or excluding a combination retires its variants" {
  expect places_after([remove("Cor", "Preto")]) == ["Cor=Branco", "retired", "Cor=Azul"]
  expect places_after([
    add_option("V", ["127", "220"]),
    exclude("V=127 Cor=Azul"),
    exclude("V=220"),
  ]) == ["Cor=Branco V=127", "Cor=Preto V=127", "retired"]
}

test "a later edit doesn't bring an excluded variant back" {
  later = each(merge("Cor", "Azul", "Preto"), allow("Cor=Azul"))
  expect places_after([exclude("Cor=Azul"), later]) == ["Cor=Branco", "Cor=Preto", "retired"]
}

expect places_after([allow("Cor=Azul")]) fails :not_excluded
