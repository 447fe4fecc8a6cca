// Searches by listing every side that the box can build, in order of product.
must only panic explicitly

import masks
import ./contest { Contest }
import ./screen { Band, block_size }
import ./train { Side, Train, max_pairs }

// Enters every train that could win.
pub fn sweep(edit contest: Contest) {
  var sides: List<Side> = [Side.empty()]
  for pairs in 0..max_pairs {
    invariant sides.all(side => side.size == pairs)

    sides = contest.stock.longer_sides(sides)
    sweep_sides(edit contest, sides)
    if contest.is_settled_by(pairs + 1) { return }
  }
}

// Tries each of these sides as the drivers, with each as the driven gears.
//
// The sides are in order of product, so for one set of drivers the trains run from too fast,
// through promising, to too slow. Driven gears that are too fast stay so for the larger drivers
// that follow. That leaves about one block to screen for each set of drivers.
simd fn sweep_sides(edit contest: Contest, sides: [Side]) {
  var products = sides.map(side => side.product())
  products.grow_by(block_size, u32.max_value())  // A block may run past the last side.

  var band = band_of(contest), start: Size = 0
  for index, drivers in sides {
    var at = start
    while at < sides.size {
      verdicts = band.screen(products[index], products[at..at + block_size])
      var promising = u64(verdicts.promising())
      while promising != 0 {
        driven = sides.get(at + masks.first_set_bit(promising)) else break
        if contest.enter(Train { drivers, driven }) { band = band_of(contest) }
        promising = masks.clear_first_set_bit(promising)
      }

      if verdicts.too_fast != 0 { start = at + verdicts.too_fast.count_ones() }
      if verdicts.too_slow != 0 { break }
      at += block_size
    }
  }
}

fn band_of(contest: Contest) -> Band {
  leader = contest.leader else return Band.everything()
  Band.around(contest.wanted, leader.drivers.product(), leader.driven.product())
}
