// Finds the best train in a box.
must only panic explicitly

import masks
import ./screen { Band, block_size }
import ./stock { Stock }
import ./train { Product, Ratio, Side, Teeth, Train, max_pairs }

// Returns none if the box has too few gears for one pair.
pub fn best_train(gears: [Teeth], wanted: Ratio) -> Train? {
  claim if result is some(found) {
    every size: Teeth {
      (found.drivers.gears() + found.driven.gears()).count(gear => gear == size)
        <= gears.count(gear => gear == size)
    }
  }

  stock = Stock(gears)
  var search = Search { stock, wanted, leader: none, band: Band.everything() }
  var sides: List<Side> = [Side.empty()]
  for pairs in 0..max_pairs {
    invariant sides.all(side => side.size == pairs)

    sides = stock.longer_sides(sides)
    search.sweep(sides)
  }

  search.leader
}

type Search { stock: Stock, wanted: Ratio, leader: Train?, band: Band }
  claim if @leader is some(train) { @stock.can_build(train) }

// Tries each of these sides as the drivers, with each as the driven gears.
//
// The sides are in order of product, so for one set of drivers the trains run from too fast,
// through promising, to too slow. Driven gears that are too fast stay so for the larger drivers
// that follow. That leaves about one block to screen for each set of drivers.
simd fn Search.sweep(edit self, sides: [Side]) {
  var products = sides.map(side => side.product())
  products.grow_by(block_size, u32.max_value())  // A block may run past the last side.

  var start: Size = 0
  for index, drivers in sides {
    var at = start
    while at < sides.size {
      verdicts = @band.screen(products[index], products[at..at + block_size])
      var promising = u64(verdicts.promising())
      while promising != 0 {
        driven = sides.get(at + masks.first_set_bit(promising)) else break
        @consider(Train { drivers, driven })
        promising = masks.clear_first_set_bit(promising)
      }

      if verdicts.too_fast != 0 { start = at + verdicts.too_fast.count_ones() }
      if verdicts.too_slow != 0 { break }
      at += block_size
    }
  }
}

// Makes the train the leader if it's better by exact arithmetic, and the box has its gears.
fn Search.consider(edit self, train: Train) {
  if @leader is some(leader) and not train.beats(leader, @wanted) { return }
  if not @stock.can_build(train) { return }
  @leader = train
  @band = Band.around(@wanted, train.drivers.product(), train.driven.product())
}
