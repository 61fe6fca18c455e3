// A product's options and variants, for a service in Go. See go/variants.go for the calls.
//
// A Product is a handle, and no call changes one. Everything else crosses as JSON, so that the Go
// side needs no code for each type. The claims here say that each call gives core's answer, so that
// what's proved there holds of the JSON too.

import json
import ./core/feed
import ./core/links
import ./core/listing { Listing }
import ./core/options { Choice }
import ./core/problem { Problem }
import ./core/product { Change, Product, StockLevel }
import ./core/shopper
import ./core/tracing

// `code` is for programs, and `message` for people.
pub data Refusal { code: Text, message: Text }

// A new product, and the call's answer.
pub data Changed { product: Product, report: Text }

export fn create() -> Product { Product() }

// Takes a Listing.
export fn load(stored: [u8]) -> Product fails Refusal {
  claim if succeeds { identical(result, json.decode_saved<Listing>(stored).load()) }

  refusing(() => json.decode_saved<Listing>(stored).load())
}

// Returns a Listing.
export fn save(product: Product) -> Text { json.encode(Listing.of(product)) }

// Takes a Change, and returns a Report.
export fn preview(product: Product, change: [u8]) -> Text fails Refusal {
  claim if succeeds {
    json.spells(result, product.preview(json.decode_strict<Change>(change)))
  }

  refusing(() => json.encode(product.preview(json.decode_strict<Change>(change))))
}

// Takes a Change, and reports a Report.
export fn apply(product: Product, change: [u8]) -> Changed fails Refusal {
  claim if json.decode_strict<Change>(change) returns given and product.apply(given) returns _ {
    succeeds
  }

  claim if succeeds {
    product.apply(json.decode_strict<Change>(change)) returns applied
      and identical(result.product, applied.product)
      and json.spells(result.report, applied.report)
  }

  applied = refusing(() => product.apply(json.decode_strict<Change>(change)))
  Changed { product: applied.product, report: json.encode(applied.report) }
}

// Takes a list of StockLevels.
export fn with_stock(product: Product, levels: [u8]) -> Product fails Refusal {
  claim if json.decode_strict<List<StockLevel>>(levels) returns given
      and product.with_stock(given) returns _ {
    succeeds
  }

  claim if succeeds {
    identical(result, product.with_stock(json.decode_strict<List<StockLevel>>(levels)))
  }

  refusing(() => product.with_stock(json.decode_strict<List<StockLevel>>(levels)))
}

// Takes a list of Choices, and returns a list of Offers.
export fn available(product: Product, selection: [u8]) -> Text fails Refusal {
  claim if json.decode_strict<List<Choice>>(selection) returns choices {
    succeeds == product.options.is_selection(choices)
  }

  claim if succeeds {
    json.spells(result, shopper.available(product, json.decode_strict<List<Choice>>(selection)))
  }

  refusing(
    () => json.encode(shopper.available(product, json.decode_strict<List<Choice>>(selection)))
  )
}

// Takes a list of Choices, and returns a Nearest or null.
export fn nearest(product: Product, selection: [u8]) -> Text fails Refusal {
  claim if json.decode_strict<List<Choice>>(selection) returns choices {
    succeeds == product.options.is_selection(choices)
  }

  claim if succeeds {
    json.spells(result, shopper.nearest(product, json.decode_strict<List<Choice>>(selection)))
  }

  refusing(() => json.encode(shopper.nearest(product, json.decode_strict<List<Choice>>(selection))))
}

// Returns a Trace.
export fn trace_id(product: Product, id: Int) -> Text fails Refusal {
  claim succeeds == (1 <= id < product.matrix.next_id)
  claim if succeeds { json.spells(result, tracing.trace_id(product, id)) }

  refusing(() => json.encode(tracing.trace_id(product, id)))
}

// Takes a list of StockLevels, and reports a list of Skipped.
export fn import_feed(product: Product, levels: [u8]) -> Changed fails Refusal {
  claim if json.decode_strict<List<StockLevel>>(levels) returns given
      and feed.import_feed(product, given) returns _ {
    succeeds
  }

  claim if succeeds {
    feed.import_feed(product, json.decode_strict<List<StockLevel>>(levels)) returns imported
      and identical(result.product, imported.product)
      and json.spells(result.report, imported.skipped)
  }

  imported = refusing(() => feed.import_feed(product, json.decode_strict<List<StockLevel>>(levels)))
  Changed { product: imported.product, report: json.encode(imported.skipped) }
}

// Takes a list of Choices, and returns a Link.
export fn read_link(product: Product, selection: [u8]) -> Text fails Refusal {
  claim if json.decode_strict<List<Choice>>(selection) returns choices {
    succeeds and json.spells(result, links.read_link(product.options, choices))
  }

  refusing(
    () => json.encode(links.read_link(product.options, json.decode_strict<List<Choice>>(selection)))
  )
}

fn refusing<T: Owned>(call: fn() -> T fails Problem | json.Error) -> T fails Refusal {
  call() catch e {
    match e {
      Problem(problem) => fail Refusal { code: problem.name, message: "{problem}" }
      json.Error(error) => fail Refusal { code: "malformed", message: "{error}" }
    }
  }
}
