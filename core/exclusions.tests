import random
import ./enumeration { valid_combinations }
import ./helpers { choices, fan_options, options_of, some_exclusions, spell }
import ./routes { Route }

fn Exclusions.valid(self, options: Options) -> List<Combination> {
  valid_combinations(self, options, Route.of(self, options, 100))
}

fn excluding(fan: Options, rules: [Text]) -> Exclusions {
  var excluded = Exclusions()
  for rule in rules { excluded.add(fan.combination_of(choices(rule))) }
  excluded
}

fn spell_all(fan: Options, combinations: [Combination]) -> List<Text> {
  combinations.map(combination => spell(Labels.of(fan).choices(combination)))
}

test "a rule excludes each combination that has all of its values" {
  fan = fan_options()
  excluded = excluding(fan, ["Cor=Preto", "Voltagem=220V Cor=Azul"])
  expect spell_all(fan, excluded.valid(fan))
    == ["Cor=Branco Voltagem=127V", "Cor=Branco Voltagem=220V", "Cor=Azul Voltagem=127V"]
}

test "with no options there's one combination, unless everything is excluded" {
  expect Exclusions().valid(Options()) == [[]]
  expect excluding(Options(), [""]).valid(Options()).is_empty()
}

test "a rule is lifted only as it was written" {
  fan = fan_options()
  var excluded = excluding(fan, ["Cor=Preto"])
  expect not excluded.lift([fan.combination_of(choices("Cor=Preto Voltagem=127V"))])
  expect excluded.lift([fan.combination_of(choices("Cor=Preto"))])
  expect excluded.valid(fan).size == 6
}

test "a merged value is excluded only where both were" {
  var fan = fan_options()
  fan.add("Pás", ["3", "6"])
  var excluded = excluding(fan, ["Cor=Azul Voltagem=220V", "Cor=Preto Pás=6", "Cor=Branco Pás=3"])
  black = fan.id_of("Cor", "Preto")
  excluded.pool([fan.id_of("Cor", "Azul"), black], black, Labels.of(fan))
  expect spell_all(fan, excluded.rules.keys())
    == ["Cor=Branco Pás=3", "Cor=Preto Voltagem=220V Pás=6"]
}

test "without an option, what's left excluded is what was excluded for all of its values" {
  fan = fan_options()
  rules: List<Text> = [
    "Cor=Azul Voltagem=127V",
    "Cor=Azul Voltagem=220V",
    "Cor=Preto Voltagem=220V",
  ]
  var excluded = excluding(fan, rules)
  excluded.pool(fan.list[1].values.map(value => value.id), none, Labels.of(fan))
  expect spell_all(fan, excluded.rules.keys()) == ["Cor=Azul"]
}

test "pooling leaves no rule that another one covers" {
  var fan = fan_options()
  fan.add("Pás", ["3", "6"])
  var excluded = excluding(fan, [
    "Cor=Azul Pás=3",
    "Cor=Azul Voltagem=220V",
    "Cor=Preto Pás=3",
    "Cor=Preto Voltagem=220V",
  ])
  black = fan.id_of("Cor", "Preto")
  excluded.pool([fan.id_of("Cor", "Azul"), black], black, Labels.of(fan))
  expect spell_all(fan, excluded.rules.keys()).sorted()
    == ["Cor=Preto Pás=3", "Cor=Preto Voltagem=220V"]
}

fn has_all(values: [ValueId], rule: [ValueId]) -> Bool { rule.all(id => values.has(id)) }

// The sessions have at most three options and few rules, which seldom need pairing.
test "pooling leaves just the widest rules that each of the values had" (seed: u32) {
  var rng = random.new(seed)
  sizes = List.filled_by(5, _ => 2 + rng.below(3))
  options = options_of(sizes)
  pooled = rng.below(5)
  var excluded = some_exclusions(edit rng, options, limit: 50, percent: 40, always: pooled)

  var rests: List<Combination> = [[]]
  for at, option in options.list {
    if at == pooled { continue }
    rests += rests.flat_map(rest => option.values.map(value => rest + [value.id]))
  }

  values = options.list[pooled].values.map(value => value.id)
  common =
    rests.filter(rest => values.all(id => excluded.rules.any(rule => has_all(rest + [id], rule))))
  widest = common.filter(rest => common.all(other => other == rest or not has_all(rest, other)))

  excluded.pool(values, none, Labels.of(options))
  expect excluded.rules == Set.of(widest)
}
