// Rules about several calls, on the functions that Go calls.

import ./core/product { Product }
import ./variants { load, save }

// Storing a product as JSON and loading it keeps each identifier with its stock, and `next_id`.
pub proof fn storage_keeps_the_variants(product: Product) {
  claim if load(save(product)) returns loaded {
    loaded.matrix.next_id == product.matrix.next_id
      and loaded.matrix.variants.size == product.matrix.variants.size
      and every at, before in product.matrix.variants {
        loaded.matrix.variants[at].id == before.id
          and loaded.matrix.variants[at].stock == before.stock
      }
  }
}
