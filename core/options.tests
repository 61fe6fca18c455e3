import ./helpers { choices, fan_options }
import ./labels { Labels }

test "names match whatever their case, outer spaces or way of writing an accent" {
  var fan = fan_options()
  fan.add(" Tensão ", ["Média"])
  id = fan.id_of("TENSA\u{303}O", " me\u{301}dia")
  expect Labels.of(fan).choices([id]) == choices("Tensão=Média")
  expect fan.id_of("Tensão", "Media") fails :unknown_value("Tensão", "Media")
  expect fan.id_of("Tensao", "Média") fails :unknown_option("Tensao")
}

test "a name can't be blank, garbled or in use" {
  var fan = fan_options()
  expect fan.add_value("Cor", each("", " \u{A0}", "M\u{FFFD}dia")) fails :bad_name(_)
  expect fan.add_value("Cor", "AZUL") fails :duplicate_name("AZUL")
  expect fan.rename_value("Cor", "Preto", "azul") fails :duplicate_name("azul")
  expect fan.rename("Cor", "voltagem") fails :duplicate_name("voltagem")
  expect fan.add("cor", ["Verde"]) fails :duplicate_name("cor")
  expect fan.add("Pás", ["3", "3"]) fails :duplicate_name("3")
}

test "a stored option may have twins, but is otherwise checked like a new one" {
  var fan = fan_options()
  fan.restore("Côr", ["Limão", "Limao"])
  expect fan.restore("cor", ["Verde"]) fails :duplicate_name("cor")
  expect fan.restore("Pás", ["Aço", "AÇO"]) fails :duplicate_name("AÇO")
  expect fan.restore("Pás", [" "]) fails :bad_name(" ")
  expect fan.restore("Pás", []) fails :last_value("Pás")
}

test "an option always has a value" {
  var fan = fan_options()
  expect fan.add("Pás", []) fails :last_value("Pás")
  _ = fan.remove_value("Voltagem", "127V")
  expect fan.remove_value("Voltagem", "220V") fails :last_value("Voltagem")
}

test "a combination is the same after renaming and reordering" {
  var fan = fan_options()
  before = fan.combination_of(choices("Voltagem=127V Cor=Azul"))
  fan.rename("Voltagem", "Tensão")
  fan.rename("Cor", "COR")
  fan.rename_value("Tensão", "127V", "110V")
  fan.reorder(["Tensão", "Cor"])
  fan.reorder_values("Cor", ["Azul", "Branco", "Preto"])

  expect fan.combination_of(choices("Cor=Azul Tensão=110V")) == before
  expect Labels.of(fan).choices(before) == choices("Tensão=110V COR=Azul")
  expect fan.list[1].values.map(value => value.name) == ["Azul", "Branco", "Preto"]
  expect fan.id_of("Tensão", "127V") fails :unknown_value(_, _)
}

test "a new order has every name once" {
  var fan = fan_options()
  expect fan.reorder(["Cor"]) fails :bad_order
  expect fan.reorder(["Cor", "cor"]) fails :bad_order
  expect fan.reorder_values("Voltagem", ["220V"]) fails :bad_order
  expect fan.reorder_values("Voltagem", ["220V", "220v"]) fails :bad_order
}

test "a value that's removed and added again is a new one" {
  var fan = fan_options()
  removed = fan.remove_value("Cor", "Azul")
  fan.add_value("Cor", "Azul")
  expect fan.id_of("Cor", "Azul") != removed
}

expect fan_options().ids_of(choices("Cor=Azul cor=Preto")) fails :repeated_option("cor")
