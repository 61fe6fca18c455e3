import ./helpers { add_option, choices, edited, fan, spell, spell_variant, stocked }

fn offered(product: Product, selection: Str) -> List<Text> {
  available(product, choices(selection)).map(offer => offer.values.join(" "))
}

fn suggested(product: Product, selection: Str) -> Text {
  found = nearest(product, choices(selection)) else return "nothing"
  "{spell_variant(found.variant)} [{spell(found.differs)}]"
}

// In stock: Branco at both voltages, and Preto at 220V.
fn shop() -> Product { fan([1, 0, 0, 4, 5, 0]) }

test "only values that lead to stock are offered" {
  expect offered(shop(), "") == ["Branco Preto", "127V 220V"]
  expect offered(shop(), "Cor=Preto") == ["Branco Preto", "220V"]
  expect offered(shop(), "Voltagem=127V") == ["Branco", "127V 220V"]
  expect offered(fan([]), "") == ["", ""]
}

test "a selection that's sold out is offered the ways out of it" {
  expect offered(shop(), "Cor=Preto Voltagem=127V") == ["Branco", "220V"]
  expect offered(shop(), "Cor=Azul") == ["Branco Preto", ""]
}

test "a selection has to name values of different options" {
  expect offered(shop(), "Cor=Verde") fails :unknown_value("Cor", "Verde")
  expect suggested(fan([]), "Cor=Azul Cor=Preto") fails :repeated_option("Cor")
}

test "the nearest variant is a match if there's one in stock" {
  expect suggested(shop(), "Cor=Preto") == "5 Cor=Preto Voltagem=220V x5 []"
  expect suggested(shop(), "") == "1 Cor=Branco Voltagem=127V x1 []"
  expect suggested(stocked(Product(), [2]), "") == "1  x2 []"
  expect suggested(fan([]), "Cor=Preto") == "nothing"
}

test "a tie keeps the choice that's listed first" {
  expect suggested(shop(), "Voltagem=127V Cor=Preto")
    == "1 Cor=Branco Voltagem=127V x1 [Cor=Branco]"
  expect suggested(shop(), "Cor=Preto Voltagem=127V")
    == "5 Cor=Preto Voltagem=220V x5 [Voltagem=220V]"
}

test "a sold-out size is replaced by the closest one" {
  shirt = stocked(edited(Product(), [add_option("Tamanho", ["PP", "P", "M", "G", "GG"])]), [
    1, 0, 0, 1, 1,
  ])
  expect suggested(shirt, "Tamanho=M") == "4 Tamanho=G x1 [Tamanho=G]"
  expect suggested(shirt, "Tamanho=P") == "1 Tamanho=PP x1 [Tamanho=PP]"
}
