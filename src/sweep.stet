// Searches by listing every side that the box can build, in order of product. A large box has too
// many sides to hold at once, so they're listed a window of products at a time.
must only panic explicitly

import masks
import ./contest { Contest }
import ./screen { Band, block_size }
import ./stock { Stock }
import ./train { Side, Train, max_pairs }
import ./window { Window }

// A side takes 8 bytes, and the sweep holds two lists of them, and a third while it sorts.
const max_listed = 1 << 24

// Enters every train that could win.
pub fn sweep(edit contest: Contest, most_listed: Size = max_listed) {
  var shorter: List<Side> = [Side.empty()]
  for pairs in 1..=max_pairs {
    invariant contest.stock.is_listed(shorter, pairs - 1, Window.everything())

    sweep_windows(edit contest, shorter, windows_for(contest.stock, shorter, most_listed))
    if pairs == max_pairs or contest.is_settled_by(pairs) { return }
    shorter = contest.stock.longer_sides(shorter, Window.everything())
  }
}

// Splits all the products into windows, so that adding a gear to these sides makes no more than
// `most_listed` in each. A window of just one product may have more.
fn windows_for(stock: Stock, shorter: [Side], most_listed: Size) -> List<Window> {
  var windows = List<Window>(), window = Window.everything()
  loop {
    width = window.high - window.low
    if width > 0 and stock.count_longer_sides(shorter, window) > most_listed {
      window.high = window.low + width / 2
      continue
    }

    windows.push(window)
    if window.high == u32.max_value() { return windows }

    // Larger products lie further apart, so try twice the width next.
    high = min(Int(window.high) + 2 * (Int(width) + 1), u32.max_value())
    window = Window { low: window.high + 1, high: u32(high) }
  }
}

// Tries the trains whose sides each have one gear more than one of these.
fn sweep_windows(edit contest: Contest, shorter: [Side], windows: [Window]) {
  proved require every side in shorter { side.size < max_pairs }

  for own in windows {
    drivers = contest.stock.longer_sides(shorter, own)
    for other in windows {
      in_reach = band_of(contest).driven_for(own).overlap(other)
      if in_reach.is_empty() { continue }
      if other == own {
        sweep_sides(edit contest, drivers, drivers)
      } else {
        sweep_sides(edit contest, drivers, contest.stock.longer_sides(shorter, in_reach))
      }
    }
  }
}

// Tries each of the first sides as the drivers, with each of the second as the driven gears.
//
// The sides are in order of product, so for one set of drivers the trains run from too fast,
// through promising, to too slow. Driven gears that are too fast stay so for the larger drivers
// that follow. That leaves about one block to screen for each set of drivers.
simd fn sweep_sides(edit contest: Contest, all_drivers: [Side], all_driven: [Side]) {
  var products = all_driven.map(side => side.product())
  products.grow_by(block_size, u32.max_value())  // A block may run past the last side.

  var band = band_of(contest), start: Size = 0
  for drivers in all_drivers {
    var at = start
    while at < all_driven.size {
      verdicts = band.screen(drivers.product(), products[at..at + block_size])
      var promising = u64(verdicts.promising())
      while promising != 0 {
        driven = all_driven.get(at + masks.first_set_bit(promising)) else break
        if contest.enter(Train { drivers, driven }) { band = band_of(contest) }
        promising = masks.clear_first_set_bit(promising)
      }

      if verdicts.too_fast != 0 { start = at + verdicts.too_fast.count_ones() }
      if verdicts.too_slow != 0 { break }
      at += block_size
    }
  }
}

fn band_of(contest: Contest) -> Band {
  leader = contest.leader else return Band.everything()
  Band.around(contest.wanted, leader.drivers.product(), leader.driven.product())
}
