// Remembers some of the products that have been tried, since most come up several times.
must only panic explicitly

import ./train { Product }

const max_slots = 4096  // More would cost more time to clear than they'd save.

// Each slot holds the last product that hashed to it, or 0.
pub type Recent { slots: List<u32> } where 1 <= slots.size <= max_slots

pub spec fn Recent.has(self, product: Product) -> Bool { @slots.has(product) }

pub fn Recent.new(slots: Size) -> Recent {
  claim every product: Product { not result.has(product) }

  Recent { slots: List.filled(slots.clamp(1, max_slots), u32(0)) }
}

// Removes the products that it remembers, and remembers the others. It may forget one, but it never
// removes one that it hasn't seen.
pub fn Recent.drop_repeats(edit self, edit products: List<Product>) {
  claim every product: Product {
    if (old products).has(product) or @has(product) {
      products.has(product) or (old self).has(product)
    }
  }

  var kept: Size = 0
  for at in 0..products.size {
    // Each product so far has been kept, unless an earlier call saw it.
    invariant every seen: Product {
      if (old products)[..at].has(seen) or @has(seen) {
        products[..kept].has(seen) or (old self).has(seen)
      }
    }

    product = products[at]
    slot = (Int(product *% 0x9e37_79b1) * @slots.size) >> 32

    // This has no branch, as it would be hard to predict.
    products[kept] = product
    kept += Int(@slots[slot] != product)
    @slots[slot] = product
  }

  products.truncate(kept)
}
