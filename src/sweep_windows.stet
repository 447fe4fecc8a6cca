// Sweeps one mix of pitches. A large box has too many sides to hold at once, so they're listed a
// window of products at a time.
must only panic explicitly

import ./contest { Contest }
import ./stock { Origin, Stock, are_rising }
import ./sweep_sides { band_of, sweep_sides }
import ./train { Side, Train, max_pairs }
import ./window { Window }

// A side takes 8 bytes, and the sweep holds two lists of them, and a third while it sorts.
pub const max_listed = 1 << 24

spec fn cover_all(windows: [Window]) -> Bool {
  every product: u32 {
    any window in windows { window.has(product) }
  }
}

spec fn fits(
  stock: Stock,
  shorter: [Side],
  origin: Origin,
  window: Window,
  most_listed: Int,
) -> Bool {
  stock.count_longer_sides(shorter, origin, window) <= max(most_listed, shorter.size)
}

// Splits all the products into windows, so that adding a gear to these sides makes no more than
// `most_listed` in each. A window of just one product may have more.
fn windows_for(stock: Stock, shorter: [Side], origin: Origin, most_listed: Size) -> List<Window> {
  claim cover_all(result)
  claim every window in result { fits(stock, shorter, origin, window, most_listed) }

  var windows = List<Window>(), window = Window.everything()
  loop {
    invariant every product: u32 {
      if product < window.low {
        any done in windows { done.has(product) }
      }
    }

    decreases (u32.max_value() - window.low, window.high)

    width = window.high - window.low
    if width > 0 and stock.count_longer_sides(shorter, origin, window) > most_listed {
      window.high = window.low + width / 2
      continue
    }

    proof stock.count_is_limited(shorter, origin, window)
    windows.push(window)
    if window.high == u32.max_value() { return windows }

    // Larger products lie further apart, so try twice the width next.
    high = min(Int(window.high) + 2 * (Int(width) + 1), u32.max_value())
    window = Window { low: window.high + 1, high: u32(high) }
  }
}

// Whether this is a challenger, and each of its sides is one of these with a gear from the drawer.
pub spec fn extends(
  contest: Contest,
  shorter: [Side],
  drawer: Size,
  origin: Origin,
  train: Train,
) -> Bool {
  contest.has_challenger(train)
    and drawer < contest.drawers.all.size
    and contest.stock_in(drawer).makes(shorter, origin, train.drivers)
    and contest.stock_in(drawer).makes(shorter, origin, train.driven)
}

// Tries the trains whose sides are each one of these, with one more gear from the drawer.
pub fn sweep_windows(
  edit contest: Contest,
  shorter: [Side],
  drawer: Size,
  origin: Origin,
  most_listed: Size,
) {
  require drawer < contest.drawers.all.size
  proved require any gears in 0..max_pairs { are_rising(shorter, gears) }
  claim contest.follows(old contest)
  claim every train: Train { not extends(contest, shorter, drawer, origin, train) }
  claim every Stock.longer_sides returned sides { sides.size <= max(most_listed, shorter.size) }

  windows = windows_for(contest.stock_in(drawer), shorter, origin, most_listed)
  for own_at, own in windows {
    invariant contest.follows(old contest)
    invariant every train: Train {
      if extends(contest, shorter, drawer, origin, train) {
        every done in windows[..own_at] { not done.has(train.drivers.product()) }
      }
    }

    spec before = contest
    drivers = contest.stock_in(drawer).longer_sides(shorter, origin, own)
    for other_at, other in windows {
      invariant contest.follows(before)
      invariant every train: Train {
        if extends(contest, shorter, drawer, origin, train) and own.has(train.drivers.product()) {
          every done in windows[..other_at] { not done.has(train.driven.product()) }
        }
      }

      in_reach = band_of(contest).driven_for(own).overlap(other)

      // No challenger is out of reach.
      prove every train: Train {
        if contest.has_challenger(train)
            and own.has(train.drivers.product())
            and other.has(train.driven.product()) {
          in_reach.has(train.driven.product())
        }
      }

      if in_reach.is_empty() { continue }
      if other == own {
        sweep_sides(edit contest, drivers, drivers)
      } else {
        proof contest.stock_in(drawer).count_shrinks(shorter, origin, other, in_reach)
        sweep_sides(
          edit contest,
          drivers,
          contest.stock_in(drawer).longer_sides(shorter, origin, in_reach),
        )
      }
    }
  }
}
