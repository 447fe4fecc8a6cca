// Tries one list of sides against another.
//
// Picture a grid of trains, with a row for each side of drivers and a column for each driven side,
// both in order of product. Along a row, the trains go from too fast, through promising, to too
// slow. A column that's too fast in one row stays so in the rows below, whose drivers are larger.
// So each row is screened from where the last stopped being too fast, which takes about a block.
must only panic explicitly

import masks
import ./contest { Contest }
import ./screen { Band, block_size }
import ./stock { are_rising, is_by_product }
import ./ties { enter_by_runs, run_at }
import ./train { Pairs, Product, Side, Train }

// Tries each of the first sides as the drivers, with each of the second as the driven gears.
pub simd fn sweep_sides(edit contest: Contest, all_drivers: [Side], all_driven: [Side]) {
  proved require is_by_product(all_drivers) and is_by_product(all_driven)
  proved require any pairs: Pairs {
    are_rising(all_drivers, pairs) and are_rising(all_driven, pairs)
  }

  claim contest.follows(old contest)
  claim every train: Train {
    if all_drivers.has(train.drivers) and all_driven.has(train.driven) {
      not contest.has_challenger(train)
    }
  }

  var products = all_driven.map(side => side.product())
  products.grow_by(block_size, u32.max_value())  // A block may run past the last side.

  var band = band_of(contest), row: Size = 0, first_column: Size = 0
  while row < all_drivers.size and first_column < all_driven.size {
    invariant contest.follows(old contest) and keeps_challengers(band, contest)

    // No challenger is left above this row, or before the first column.
    invariant every i, drivers in all_drivers {
      every j, driven in all_driven {
        if contest.has_challenger(Train { drivers, driven }) { i >= row and j >= first_column }
      }
    }

    promising = screen_row(band, all_drivers[row].product(), products, first_column)
    first_column = promising.start
    if promising.is_empty() {
      row += 1
      continue
    }

    // The rows that share this one's product have the same promising columns, so they're all tried
    // now. Finding them takes time, which is why it's left until there's something to try.
    rows = run_at(all_drivers, row)
    columns = all_driven[promising.start..promising.end]
    if enter_by_runs(edit contest, rows, columns) { band = band_of(contest) }
    row += rows.size
  }
}

// The columns from `start` up to `end`, which isn't included.
data Columns { start: Size, end: Size }

inline fn Columns.is_empty(self) -> Bool { @start >= @end }

// Returns the promising columns of the row whose drivers have this product, from the first column
// on. `products` has each column's product, and then a block of padding.
inline fn screen_row(band: Band, drivers: Product, products: [Product], first: Size) -> Columns {
  require products.size >= block_size
  proved require every j in 0..products.size {
    every i in 0..j { products[i] <= products[j] }
  }

  claim result.start <= max(first, products.size) and result.end <= products.size - block_size

  // The columns before them are too fast, in this row and in every later one.
  claim every column, driven in products {
    every larger: Product {
      if first <= column < result.start and larger >= drivers { not band.admits(larger, driven) }
    }
  }

  // The columns after them are too slow.
  claim every column, driven in products[..products.size - block_size] {
    if column >= result.end { not band.admits(drivers, driven) }
  }

  count = products.size - block_size
  var start = first, at = first
  while at < count {
    verdicts = band.screen(drivers, products[at..at + block_size])
    if verdicts.too_fast != 0 { start = at + verdicts.too_fast.count_ones() }
    if verdicts.too_slow != 0 {
      return Columns { start, end: min(at + masks.first_set_bit(verdicts.too_slow), count) }
    }

    at += block_size
  }

  Columns { start, end: count }
}

spec fn keeps_challengers(band: Band, contest: Contest) -> Bool {
  every train: Train {
    if contest.has_challenger(train) {
      band.admits(train.drivers.product(), train.driven.product())
    }
  }
}

pub fn band_of(contest: Contest) -> Band {
  claim keeps_challengers(result, contest)

  leader = contest.leader else return Band.everything()
  Band.around(contest.wanted, leader.drivers.product(), leader.driven.product())
}
