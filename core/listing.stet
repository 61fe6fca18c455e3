// A whole product in the seller's own names, for the service to store and to put in its feeds.

import json { Json }
import ./exclusions { Exclusions }
import ./history { History, Retiree }
import ./labels { Labels }
import ./matrix { Matrix, Stock, Variant, VariantId }
import ./namespace { Former }
import ./options { Choice, Options }
import ./problem { Problem }
import ./product { Product }
import ./report { NamedVariant, named }

// `next_id` has to be stored too, since it's all that keeps a retired identifier from being reused.
pub data Listing {
  options: List<NamedOption> = [],
  excluded: List<List<Choice>> = [],
  variants: List<NamedVariant> = [],
  next_id: VariantId,
  records: Records? = none,
}

pub Listing is Json { is_saved = true }

pub data NamedOption { name: Text, values: List<Text> = [] }

// What accepted changes did. A listing leaves them out until there are any, as older ones do.
pub data Records {
  retired: List<Retiree> = [],
  choices: List<Choice> = [],
  former_options: List<Former<Text>> = [],
  former_values: List<Former<Choice>> = [],
}

// The listing has the product's variants in the same order, and its exclusions and `next_id`.
pub spec fn Listing.shows(self, product: Product) -> Bool {
  @next_id == product.matrix.next_id
    and @variants.size == product.matrix.variants.size
    and (every at, variant in product.matrix.variants {
      @variants[at].shows(variant, product.options)
    })
    and product.excluded.are_named(@excluded, product.options)
}

pub spec fn Listing.records_all(self, history: History) -> Bool {
  records = @records else Records {}
  records.retired == history.retirees.values() and records.choices == history.choices
}

pub fn Listing.of(product: Product) -> Listing {
  claim result.shows(product) and result.records_all(product.history)

  labels = Labels.of(product.options)
  options = product.options.list.map(option => {
    NamedOption { name: option.name, values: option.values.map(value => value.name) }
  })

  // They're sorted because the order of merged rules depends on ValueIds, which a reload changes.
  var excluded = product.excluded.rules.keys().map(rule => labels.choices(rule))
  excluded.sort_by(rule => rule.map(choice => (choice.option, choice.value)))

  variants = product.matrix.variants.map(variant => named(variant, labels))
  Listing {
    options,
    excluded,
    variants,
    next_id: product.matrix.next_id,
    records: records_of(product, labels),
  }
}

fn records_of(product: Product, labels: Labels) -> Records? {
  options = product.options
  names = Map.of(options.list, option => (option.id, option.name))
  records = Records {
    retired: product.history.retirees.values(),
    choices: product.history.choices,
    former_options: options.names.former.map((_, former) => Former {
      name: former.name,
      now: names[former.now],
    }),
    former_values: options.list.flat_map(
      option => option.value_names.former.map((_, former) => Former {
        name: former.name,
        now: labels.choices([former.now])[0],
      })
    ),
  }

  if records == Records {} { none } else { records }
}

// Checks everything, since a listing may have been damaged or put together by the service.
pub fn Listing.load(self) -> Product {
  claim if succeeds {
    result.matrix.next_id == @next_id
      and result.matrix.variants.size == @variants.size
      and every stored in @variants {
        any variant in result.matrix.variants { stored.shows(variant, result.options) }
      }
  }

  claim if succeeds and every j in 0..@variants.size {
    every i in 0..j { @variants[i].id < @variants[j].id }
  } {
    @shows(result)
  }

  claim if succeeds { @records_all(result.history) }

  records = @records else Records {}
  var options = Options(), excluded = Exclusions()
  for option in @options { options.restore(option.name, option.values) }
  restore_former_names(edit options, records)
  for at, rule in @excluded {
    invariant excluded.fit(options) and excluded.are_named(@excluded[..at], options)

    excluded.add(options.combination_of(rule))
  }

  var variants = List<Variant>()
  for at, variant in @variants {
    invariant variants.size == at and every i in 0..at { @variants[i].shows(variants[i], options) }

    stock = Stock.of(variant.stock) else fail Problem.negative_stock(variant.id)
    variants.push(Variant {
      id: variant.id,
      values: options.combination_of(variant.choices),
      stock,
    })
  }

  matrix = Matrix.restore(variants, @next_id)
  history = History.restore(records.retired, records.choices, matrix)
  Product.restore(options, excluded, matrix, history)
}

fn restore_former_names(edit options: Options, records: Records) {
  for Former { name, now } in records.former_options {
    if not options.restore_former(name, now) {
      fail Problem.bad_listing("\"{name}\" can't be a former name of the option \"{now}\"")
    }
  }

  for Former { name, now } in records.former_values {
    if not options.restore_former_value(name, now) {
      fail Problem.bad_listing("\"{name}\" can't be a former name of the value \"{now.value}\"")
    }
  }
}
