const add_colors =
  `{"edits":[{"add_option":{"option":"Cor","values":["Azul","Preto"],"existing":"Azul"}}]}`

test "a product is changed, stocked, stored and shopped in JSON" {
  in_colors = apply(create(), add_colors).product
  product = load(save(with_stock(in_colors, `[{"variant":2,"stock":3}]`)))
  black = `{"option":"Cor","value":"Preto"}`

  expect available(product, "[]") == `[{"option":"Cor","values":["Preto"]}]`
  expect nearest(product, `[{"option":"Cor","value":"Azul"}]`)
    == "\{\"variant\":\{\"id\":2,\"choices\":[{black}],\"stock\":3},\"differs\":[{black}]}"
  expect nearest(in_colors, "[]") == "null"
  expect preview(create(), add_colors) == apply(create(), add_colors).report
}

test "a refusal has a code and a message" {
  expect available(create(), `[{"option":"Cor","value":"Azul"}]`) fails Refusal {
    code: "unknown_option",
    message: `there's no option "Cor"`,
  }
}

test "a misspelled or missing field is refused" {
  change = each(`{"edit":[]}`, `{"resolutions":[{"variant":1,"into":2}]}`, "", "[")
  expect preview(create(), change) fails Refusal { code: "malformed", .. }
  expect load(`{"variants":[{"id":1,"stock":0}]}`) fails Refusal { code: "malformed", .. }
}
