// Searches by listing every side that the box can build, in order of product. A large box has too
// many sides to hold at once, so they're listed a window of products at a time.
//
// A train can be made to mesh just when both of its sides have the same mix of pitches, so each mix
// is swept by itself. That lists about as many sides in all, however the box is divided.
must only panic explicitly

import masks
import ./contest { Contest }
import ./mixes { Mix, has_a_mix, is_in_mix, is_one, is_three, is_two, no_train_is_missed }
import ./screen { Band, block_size }
import ./stock { Origin, Stock, are_rising, is_by_product }
import ./ties { enter_runs, run_at }
import ./train { Pairs, Side, Train, max_pairs, max_teeth }
import ./window { Window }

// A side takes 8 bytes, and the sweep holds two lists of them, and a third while it sorts.
const max_listed = 1 << 24

// Enters every train that could win.
pub fn sweep(edit contest: Contest, most_listed: Size = max_listed) {
  claim contest.follows(old contest)
  claim every train: Train { not contest.has_challenger(train) }
  claim every Stock.longer_sides returned sides {
    sides.size <= max(most_listed, max_teeth * max_teeth)
  }

  count = contest.drawers.all.size
  prove every train: Train {
    if contest.has_challenger(train) { has_a_mix(contest.drawers, train) }
  } by {
    no_train_is_missed(contest.drawers, train)
  }

  for pairs in 1..=max_pairs {
    invariant contest.follows(old contest)
    invariant every train: Train {
      if contest.has_challenger(train) { train.drivers.size >= pairs }
    }

    spec before = contest
    for first in 0..count {
      invariant contest.follows(before)
      invariant every mix: Mix, train: Train {
        if is_left(contest, pairs, mix, train) { mix.first >= first }
      }

      match Pairs(pairs) {
        1 => sweep_ones(edit contest, first, most_listed)
        2 => sweep_twos(edit contest, first, most_listed)
        3 => sweep_threes(edit contest, first, most_listed)
      }
    }

    if contest.is_settled_by(pairs) { return }
  }
}

// Whether this is a challenger of this many pairs, in a mix that's to be swept.
spec fn is_left(contest: Contest, pairs: Int, mix: Mix, train: Train) -> Bool {
  contest.has_challenger(train)
    and train.drivers.size == pairs
    and mix.is_swept(contest.drawers.all.size, pairs)
    and is_in_mix(contest.drawers, mix, train)
}

fn stock_in(contest: Contest, drawer: Size) -> read Stock {
  require drawer < contest.drawers.all.size

  contest.drawers.all[drawer].stock
}

fn origin_if(is_own: Bool) -> Origin {
  if is_own { :own } else { :foreign }
}

fn ones_in(contest: Contest, first: Size) -> List<Side> {
  require first < contest.drawers.all.size
  claim are_rising(result, 1) and result.size <= max_teeth
  claim every side: Side {
    if is_one(contest.drawers, first, side) { result.has(side) }
  }

  claim every Stock.longer_sides returned sides { sides.size <= max_teeth }

  stock_in(contest, first).longer_sides([Side.empty()], :own, Window.everything())
}

fn twos_in(contest: Contest, first: Size, second: Size) -> List<Side> {
  require first <= second < contest.drawers.all.size
  claim are_rising(result, 2) and result.size <= max_teeth * max_teeth
  claim every side: Side {
    if is_two(contest.drawers, first, second, side) { result.has(side) }
  }

  claim every Stock.longer_sides returned sides { sides.size <= max_teeth * max_teeth }

  (ones, origin) = (ones_in(contest, first), origin_if(second == first))
  proof stock_in(contest, second).count_is_limited(ones, origin, Window.everything())
  stock_in(contest, second).longer_sides(ones, origin, Window.everything())
}

proof fn ones_make_twos(contest: Contest, ones: [Side], first: Size, second: Size) {
  require second < contest.drawers.all.size
  require every side: Side {
    if is_one(contest.drawers, first, side) { ones.has(side) }
  }

  claim every side: Side {
    if is_two(contest.drawers, first, second, side) {
      stock_in(contest, second).makes(ones, origin_if(second == first), side)
    }
  }
}

proof fn twos_make_threes(contest: Contest, twos: [Side], first: Size, second: Size, third: Size) {
  require third < contest.drawers.all.size
  require every side: Side {
    if is_two(contest.drawers, first, second, side) { twos.has(side) }
  }

  claim every side: Side {
    if is_three(contest.drawers, first, second, third, side) {
      stock_in(contest, third).makes(twos, origin_if(third == second), side)
    }
  }
}

// Tries the trains that have just one pair, from this drawer.
fn sweep_ones(edit contest: Contest, first: Size, most_listed: Size) {
  require first < contest.drawers.all.size
  claim contest.follows(old contest)
  claim every mix: Mix, train: Train {
    if is_left(contest, 1, mix, train) { mix.first != first }
  }

  claim every Stock.longer_sides returned sides { sides.size <= max(most_listed, 1) }

  sweep_windows(edit contest, [Side.empty()], first, :own, most_listed)
}

// Tries the trains that have one pair from this drawer, and one from the same or a later one.
fn sweep_twos(edit contest: Contest, first: Size, most_listed: Size) {
  require first < contest.drawers.all.size
  claim contest.follows(old contest)
  claim every mix: Mix, train: Train {
    if is_left(contest, 2, mix, train) { mix.first != first }
  }

  claim every Stock.longer_sides returned sides { sides.size <= max(most_listed, max_teeth) }

  ones = ones_in(contest, first)
  for second in first..contest.drawers.all.size {
    invariant every mix: Mix, train: Train {
      if is_left(contest, 2, mix, train) and mix.first == first { mix.second >= second }
    }

    proof ones_make_twos(contest, ones, first, second)
    sweep_windows(edit contest, ones, second, origin_if(second == first), most_listed)
  }
}

// Tries the trains that have three pairs, the first from this drawer. So that each mix comes up
// once, a drawer that's used twice goes first, and three different ones go in order.
fn sweep_threes(edit contest: Contest, first: Size, most_listed: Size) {
  require first < contest.drawers.all.size
  claim contest.follows(old contest)
  claim every mix: Mix, train: Train {
    if is_left(contest, 3, mix, train) { mix.first != first }
  }

  claim every Stock.longer_sides returned sides {
    sides.size <= max(most_listed, max_teeth * max_teeth)
  }

  count = contest.drawers.all.size
  for second in first..count {
    invariant contest.follows(old contest)
    invariant every mix: Mix, train: Train {
      if is_left(contest, 3, mix, train) and mix.first == first { mix.second >= second }
    }

    twos = twos_in(contest, first, second)
    start = if second == first { 0 } else { second + 1 }
    for third in start..count {
      invariant every mix: Mix, train: Train {
        if is_left(contest, 3, mix, train) and mix.first == first and mix.second == second {
          mix.third >= third
        }
      }

      proof twos_make_threes(contest, twos, first, second, third)
      sweep_windows(edit contest, twos, third, origin_if(third == second), most_listed)
    }
  }
}

spec fn cover_all(windows: [Window]) -> Bool {
  every product: u32 {
    any window in windows { window.has(product) }
  }
}

spec fn fits(
  stock: Stock,
  shorter: [Side],
  origin: Origin,
  window: Window,
  most_listed: Int,
) -> Bool {
  stock.count_longer_sides(shorter, origin, window) <= max(most_listed, shorter.size)
}

// Splits all the products into windows, so that adding a gear to these sides makes no more than
// `most_listed` in each. A window of just one product may have more.
fn windows_for(stock: Stock, shorter: [Side], origin: Origin, most_listed: Size) -> List<Window> {
  claim cover_all(result)
  claim every window in result { fits(stock, shorter, origin, window, most_listed) }

  var windows = List<Window>(), window = Window.everything()
  loop {
    invariant every product: u32 {
      if product < window.low {
        any done in windows { done.has(product) }
      }
    }

    decreases (u32.max_value() - window.low, window.high)

    width = window.high - window.low
    if width > 0 and stock.count_longer_sides(shorter, origin, window) > most_listed {
      window.high = window.low + width / 2
      continue
    }

    proof stock.count_is_limited(shorter, origin, window)
    windows.push(window)
    if window.high == u32.max_value() { return windows }

    // Larger products lie further apart, so try twice the width next.
    high = min(Int(window.high) + 2 * (Int(width) + 1), u32.max_value())
    window = Window { low: window.high + 1, high: u32(high) }
  }
}

// Whether this is a challenger, and each of its sides is one of these with a gear from the drawer.
spec fn extends(
  contest: Contest,
  shorter: [Side],
  drawer: Size,
  origin: Origin,
  train: Train,
) -> Bool {
  contest.has_challenger(train)
    and drawer < contest.drawers.all.size
    and stock_in(contest, drawer).makes(shorter, origin, train.drivers)
    and stock_in(contest, drawer).makes(shorter, origin, train.driven)
}

// Tries the trains whose sides are each one of these, with one more gear from the drawer.
fn sweep_windows(
  edit contest: Contest,
  shorter: [Side],
  drawer: Size,
  origin: Origin,
  most_listed: Size,
) {
  require drawer < contest.drawers.all.size
  proved require any gears in 0..max_pairs { are_rising(shorter, gears) }
  claim contest.follows(old contest)
  claim every train: Train { not extends(contest, shorter, drawer, origin, train) }
  claim every Stock.longer_sides returned sides { sides.size <= max(most_listed, shorter.size) }

  windows = windows_for(stock_in(contest, drawer), shorter, origin, most_listed)
  for own_at, own in windows {
    invariant contest.follows(old contest)
    invariant every train: Train {
      if extends(contest, shorter, drawer, origin, train) {
        every done in windows[..own_at] { not done.has(train.drivers.product()) }
      }
    }

    spec before = contest
    drivers = stock_in(contest, drawer).longer_sides(shorter, origin, own)
    for other_at, other in windows {
      invariant contest.follows(before)
      invariant every train: Train {
        if extends(contest, shorter, drawer, origin, train) and own.has(train.drivers.product()) {
          every done in windows[..other_at] { not done.has(train.driven.product()) }
        }
      }

      in_reach = band_of(contest).driven_for(own).overlap(other)

      // No challenger is out of reach.
      prove every train: Train {
        if contest.has_challenger(train)
            and own.has(train.drivers.product())
            and other.has(train.driven.product()) {
          in_reach.has(train.driven.product())
        }
      }

      if in_reach.is_empty() { continue }
      if other == own {
        sweep_sides(edit contest, drivers, drivers)
      } else {
        proof stock_in(contest, drawer).count_shrinks(shorter, origin, other, in_reach)
        sweep_sides(
          edit contest,
          drivers,
          stock_in(contest, drawer).longer_sides(shorter, origin, in_reach),
        )
      }
    }
  }
}

// Tries each of the first sides as the drivers, with each of the second as the driven gears.
//
// The sides are in order of product, so for one set of drivers the trains run from too fast,
// through promising, to too slow. Driven gears that are too fast stay so for the larger drivers
// that follow. That leaves about one block to screen for each set of drivers. Sides that share a
// product keep the same time, so each run of them is taken as one.
simd fn sweep_sides(edit contest: Contest, all_drivers: [Side], all_driven: [Side]) {
  proved require is_by_product(all_drivers) and is_by_product(all_driven)
  proved require any pairs: Pairs {
    are_rising(all_drivers, pairs) and are_rising(all_driven, pairs)
  }

  claim contest.follows(old contest)
  claim every train: Train {
    if all_drivers.has(train.drivers) and all_driven.has(train.driven) {
      not contest.has_challenger(train)
    }
  }

  var products = all_driven.map(side => side.product())
  products.grow_by(block_size, u32.max_value())  // A block may run past the last side.
  prove every j in 0..products.size {
    every i in 0..j { products[i] <= products[j] }
  }

  // Finding a run of drivers takes time, so it's only done once one of their trains is promising.
  var band = band_of(contest), start: Size = 0, next_row: Size = 0
  for row, drivers in all_drivers {
    invariant are_beyond(contest, all_drivers, all_driven, start, max(row, next_row), 0, 0)

    if row < next_row { continue }
    spec run_end = row + run_at(all_drivers, row).size
    var at = start
    while at < all_driven.size {
      invariant contest.follows(old contest) and keeps_challengers(band, contest)
      invariant are_beyond(contest, all_drivers, all_driven, start, row, run_end, at)
      invariant next_row <= run_end

      prove products[at..at + block_size].is_sorted()
      verdicts = band.screen(drivers.product(), products[at..at + block_size])
      if verdicts.too_fast != 0 { start = at + verdicts.too_fast.count_ones() }

      spec before = contest
      var promising = u64(verdicts.promising()), untried = at
      while promising != 0 {
        invariant contest.follows(before) and keeps_challengers(band, contest)
        invariant untried >= at and next_row <= run_end
        invariant are_beyond(contest, all_drivers, all_driven, start, row, run_end, untried)
        invariant every i in row..run_end {
          every j in at..min(at + block_size, all_driven.size) {
            if contest.has_challenger(Train { drivers: all_drivers[i], driven: all_driven[j] }) {
              has_bit(promising, j - at)
            }
          }
        }

        column = at + masks.first_set_bit(promising)
        if column >= all_driven.size { break }
        if column >= untried {
          prove are_beyond(contest, all_drivers, all_driven, start, row, run_end, column)
          rows = run_at(all_drivers, row)
          columns = run_at(all_driven, column)
          if enter_runs(edit contest, rows, columns) { band = band_of(contest) }
          (next_row, untried) = (row + rows.size, column + columns.size)

          // The two runs cover these rows and columns, so no challenger is left in them.
          prove every i in row..run_end { rows.has(all_drivers[i]) }
          prove every j in column..untried { columns.has(all_driven[j]) }
        }

        promising = masks.clear_first_set_bit(promising)
      }

      if verdicts.too_slow != 0 { break }
      at = max(at + block_size, untried)
    }
  }
}

// Picture a row for each side of drivers, and a column for each driven side. This says that no
// challenger is in a column before `start` or a row before `row`, and that none in the rows from
// there to `run_end` is before this column.
spec fn are_beyond(
  contest: Contest,
  all_drivers: [Side],
  all_driven: [Side],
  start: Int,
  row: Int,
  run_end: Int,
  column: Int,
) -> Bool {
  every i, drivers in all_drivers {
    every j, driven in all_driven {
      if contest.has_challenger(Train { drivers, driven }) {
        j >= start and i >= row and (i >= run_end or j >= column)
      }
    }
  }
}

spec fn keeps_challengers(band: Band, contest: Contest) -> Bool {
  every train: Train {
    if contest.has_challenger(train) {
      band.admits(train.drivers.product(), train.driven.product())
    }
  }
}

fn band_of(contest: Contest) -> Band {
  claim keeps_challengers(result, contest)

  leader = contest.leader else return Band.everything()
  Band.around(contest.wanted, leader.drivers.product(), leader.driven.product())
}
