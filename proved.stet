// Rules about several calls, on the functions that Go calls.

import json
import ./core/goods { are_goods, choices_are_goods, goods_of }
import ./core/listing { Listing }
import ./core/product { Change, Product }
import ./variants { load, save }

// Storing a product as JSON and loading it keeps each identifier with its stock and its names, and
// keeps `next_id`.
pub proof fn storage_keeps_the_variants(product: Product) {
  claim if load(save(product)) returns loaded {
    loaded.matrix.next_id == product.matrix.next_id
      and loaded.matrix.variants.size == product.matrix.variants.size
      and every at, before in product.matrix.variants {
        loaded.matrix.variants[at].id == before.id
          and loaded.matrix.variants[at].stock == before.stock
          and are_goods(
            loaded.options,
            loaded.matrix.variants[at].values,
            goods_of(product.options, before.values),
          )
      }
  }

  if load(save(product)) returns loaded {
    listing = Listing.of(product)

    // The JSON reads back as the same listing, whose variants are in order.
    prove json.decode_saved<Listing>(save(product)) == listing
    prove every j, later in listing.variants {
      every i in 0..j { listing.variants[i].id < later.id }
    }

    prove listing.shows(product) and listing.shows(loaded)
    prove every at, before in product.matrix.variants {
      are_goods(
        loaded.options,
        loaded.matrix.variants[at].values,
        goods_of(product.options, before.values),
      )
    } by {
      choices_are_goods(
        listing.variants[at].choices,
        product.options,
        before.values,
        loaded.options,
        loaded.matrix.variants[at].values,
      )
    }
  }
}

// A change that's accepted does what its preview said.
pub proof fn preview_is_true(product: Product, change: Change) {
  claim if product.apply(change) returns applied { product.preview(change) == applied.report }
}
