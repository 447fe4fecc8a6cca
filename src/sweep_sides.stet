// The sweep's innermost job, which is to try one list of sides against another.
must only panic explicitly

import masks
import ./contest { Contest }
import ./screen { Band, block_size }
import ./stock { are_rising, is_by_product }
import ./ties { enter_runs, run_at }
import ./train { Pairs, Side, Train }

// Tries each of the first sides as the drivers, with each of the second as the driven gears.
//
// The sides are in order of product, so for one set of drivers the trains run from too fast,
// through promising, to too slow. Driven gears that are too fast stay so for the larger drivers
// that follow. That leaves about one block to screen for each set of drivers. Sides that share a
// product keep the same time, so each run of them is taken as one.
pub simd fn sweep_sides(edit contest: Contest, all_drivers: [Side], all_driven: [Side]) {
  proved require is_by_product(all_drivers) and is_by_product(all_driven)
  proved require any pairs: Pairs {
    are_rising(all_drivers, pairs) and are_rising(all_driven, pairs)
  }

  claim contest.follows(old contest)
  claim every train: Train {
    if all_drivers.has(train.drivers) and all_driven.has(train.driven) {
      not contest.has_challenger(train)
    }
  }

  var products = all_driven.map(side => side.product())
  products.grow_by(block_size, u32.max_value())  // A block may run past the last side.
  prove every j in 0..products.size {
    every i in 0..j { products[i] <= products[j] }
  }

  // Finding a run of drivers takes time, so it's only done once one of their trains is promising.
  var band = band_of(contest), start: Size = 0, next_row: Size = 0
  for row, drivers in all_drivers {
    invariant are_beyond(contest, all_drivers, all_driven, start, max(row, next_row), 0, 0)

    if row < next_row { continue }
    spec run_end = row + run_at(all_drivers, row).size
    var at = start
    while at < all_driven.size {
      invariant contest.follows(old contest) and keeps_challengers(band, contest)
      invariant are_beyond(contest, all_drivers, all_driven, start, row, run_end, at)
      invariant next_row <= run_end

      prove products[at..at + block_size].is_sorted()
      verdicts = band.screen(drivers.product(), products[at..at + block_size])
      if verdicts.too_fast != 0 { start = at + verdicts.too_fast.count_ones() }

      spec before = contest
      var promising = u64(verdicts.promising()), untried = at
      while promising != 0 {
        invariant contest.follows(before) and keeps_challengers(band, contest)
        invariant untried >= at and next_row <= run_end
        invariant are_beyond(contest, all_drivers, all_driven, start, row, run_end, untried)
        invariant every i in row..run_end {
          every j in at..min(at + block_size, all_driven.size) {
            if contest.has_challenger(Train { drivers: all_drivers[i], driven: all_driven[j] }) {
              has_bit(promising, j - at)
            }
          }
        }

        column = at + masks.first_set_bit(promising)
        if column >= all_driven.size { break }
        if column >= untried {
          prove are_beyond(contest, all_drivers, all_driven, start, row, run_end, column)
          rows = run_at(all_drivers, row)
          columns = run_at(all_driven, column)
          if enter_runs(edit contest, rows, columns) { band = band_of(contest) }
          (next_row, untried) = (row + rows.size, column + columns.size)

          // The two runs cover these rows and columns, so no challenger is left in them.
          prove every i in row..run_end { rows.has(all_drivers[i]) }
          prove every j in column..untried { columns.has(all_driven[j]) }
        }

        promising = masks.clear_first_set_bit(promising)
      }

      if verdicts.too_slow != 0 { break }
      at = max(at + block_size, untried)
    }
  }
}

// Picture a row for each side of drivers, and a column for each driven side. This says that no
// challenger is in a column before `start` or a row before `row`, and that none in the rows from
// there to `run_end` is before this column.
spec fn are_beyond(
  contest: Contest,
  all_drivers: [Side],
  all_driven: [Side],
  start: Int,
  row: Int,
  run_end: Int,
  column: Int,
) -> Bool {
  every i, drivers in all_drivers {
    every j, driven in all_driven {
      if contest.has_challenger(Train { drivers, driven }) {
        j >= start and i >= row and (i >= run_end or j >= column)
      }
    }
  }
}

spec fn keeps_challengers(band: Band, contest: Contest) -> Bool {
  every train: Train {
    if contest.has_challenger(train) {
      band.admits(train.drivers.product(), train.driven.product())
    }
  }
}

pub fn band_of(contest: Contest) -> Band {
  claim keeps_challengers(result, contest)

  leader = contest.leader else return Band.everything()
  Band.around(contest.wanted, leader.drivers.product(), leader.driven.product())
}
