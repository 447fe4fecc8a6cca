// Tooth counts without their pitches, and the sides that can be made from them.
must only panic explicitly

import ./train { Pairs, Product, Side, Teeth, Train, max_pairs, max_teeth }
import ./window { Window }

// The tooth counts of one drawer, or of all the drawers pooled. It knows nothing of what meshes.
pub type Stock {
  pub readonly copies: List<Size>,  // how many gears it has of each size, by their teeth
  pub readonly sizes: List<Teeth>,  // each size that it has, once, smallest first
  ranks: List<u16>,                 // for each number up to the largest size, how many are smaller
} where sizes.size <= max_teeth
  claim @copies.size == max_teeth + 1
  claim every size: Teeth { @sizes.has(size) == (@copies[size] > 0) }
  claim is_strictly_rising(@sizes)
  claim are_ranks(@ranks, @sizes)

// Unlike a side that's rising, these can't have a size twice.
pub spec fn is_strictly_rising(sizes: [Teeth]) -> Bool {
  every j in 0..sizes.size {
    every i in 0..j { sizes[i] < sizes[j] }
  }
}

spec fn are_ranks(ranks: [u16], sizes: [Teeth]) -> Bool {
  (every size in sizes { size < ranks.size }) and every number, rank in ranks {
    every at, size in sizes { (at < rank) == (size < number) }
  }
}

pub fn Stock.new(gears: [Teeth]) -> Stock {
  claim every size: Teeth { result.copies[size] == gears.count(gear => gear == size) }

  var copies = List.filled(max_teeth + 1, Size(0)), largest: Teeth = 1
  for listed in gears {
    invariant every size: Teeth {
      if copies[size] > 0 { size <= largest }
    }

    copies[listed] += 1
    largest = max(largest, listed)
  }

  var sizes = List<Teeth>()
  sizes.reserve(min(gears.size, largest))
  for size in 1..largest + 1 {
    invariant is_strictly_rising(sizes) and sizes.all(smaller => smaller < size)
    invariant every other: Teeth { sizes.has(other) == (other < size and copies[other] > 0) }

    if copies[size] > 0 { sizes.push(Teeth(size)) }
  }

  ranks = ranks_of(sizes)
  Stock { copies, sizes, ranks }
}

fn ranks_of(sizes: [Teeth]) -> List<u16> {
  require sizes.size <= max_teeth
  proved require is_strictly_rising(sizes)
  claim are_ranks(result, sizes)

  var ranks = List<u16>()
  for rank, size in sizes { ranks.grow_to(size + 1, u16(rank)) }

  ranks
}

// Returns the sizes that are in the window, smallest first.
pub inline fn Stock.sizes_in(self, window: Window) -> [Teeth] {
  claim every size in result { window.has(size) }
  claim every size: Teeth {
    if window.has(size) and @copies[size] > 0 { result.has(size) }
  }

  claim is_strictly_rising(result)

  end = min(@rank(Int(window.high) + 1), @sizes.size)
  @sizes[min(@rank(window.low), end)..end]
}

inline fn Stock.rank(self, number: Size) -> Size {
  if number < @ranks.size { @ranks[number] } else { @sizes.size }
}

// Returns whether it has enough of each size for both sides at once. The pairs may still not mesh.
pub fn Stock.has_train(self, train: Train) -> Bool {
  claim result == every size: Teeth { train.copies_of(size) <= @copies[size] }

  train.drivers.gears().all(size => train.copies_of(size) <= @copies[size])
    and train.driven.gears().all(size => train.copies_of(size) <= @copies[size])
}

pub fn Stock.has_side(self, side: Side) -> Bool {
  claim result == every size: Teeth { side.copies_of(size) <= @copies[size] }

  side.gears().all(size => side.copies_of(size) <= @copies[size])
}

pub proof fn Stock.has_both_sides(self, train: Train) {
  require @has_train(train)
  claim @has_side(train.drivers) and every gear in train.drivers.gears() { @sizes.has(gear) }
  claim @has_side(train.driven) and every gear in train.driven.gears() { @sizes.has(gear) }
}

pub proof fn Stock.teeth_are_at_least(self, side: Side) {
  require @has_side(side), @sizes.size > 0
  claim side.gears().sum() >= side.size * @sizes[0]
}

// Returns the product of this many of the largest gears, or none if the stock has too few.
pub fn Stock.largest_product(self, gears: Pairs) -> Product? {
  claim every other: Side {
    if other.size >= gears and other.is_rising() and @has_side(other) {
      result is some(most) and (other.size > gears or other.product() <= most)
    }
  }

  var side = Side.empty()

  for at, size in reverse @sizes {
    invariant side.size < gears and @are_largest(side, if at == 0 { 0 } else { @sizes[at - 1] })

    spec before = side
    for taken in 0..@copies[size] {
      invariant side.size < gears and side.size == before.size + taken and @are_largest(side, size)

      side = side.plus(size)
      if side.size == gears {
        prove every other: Side {
          if other.size == gears and other.is_rising() and @has_side(other) {
            other.product() <= side.product()
          }
        } by {
          product_is_no_more(other, side)
        }

        return side.product()
      }
    }

    prove every other: Side {
      if other.is_rising() and @has_side(other) { from_top(other, side.size) < size }
    } by {
      prove other.copies_of(size) <= @copies[size]
      prove from_top(other, before.size) <= size
    }
  }

  none
}

// Whether no side in the stock has larger gears than these, which are listed largest first, or any
// further gear that's above `next`.
spec fn Stock.are_largest(self, taken: Side, next: Int) -> Bool {
  every other: Side {
    if other.is_rising() and @has_side(other) {
      from_top(other, taken.size) <= next
        and every place, gear in taken.gears() { from_top(other, place) <= gear }
    }
  }
}

// The gear that's this many places before the last, or 0 if there's none.
spec fn from_top(side: Side, place: Int) -> Int {
  if 0 <= place < side.size { side.gears()[side.size - 1 - place] } else { 0 }
}

proof fn product_is_no_more(other: Side, taken: Side) {
  require other.size == taken.size
  require every place, gear in taken.gears() { from_top(other, place) <= gear }
  claim other.product() <= taken.product()

  gears = taken.gears()
  if gears.size >= 2 {
    prove from_top(other, 0) * from_top(other, 1) <= gears[0] * gears[1]
  }

  if gears.size == 3 {
    prove from_top(other, 0) * from_top(other, 1) * from_top(other, 2)
      <= gears[0] * gears[1] * gears[2]
  }
}

// Whether a search of this window has to come up with this side.
pub spec fn Stock.offers(self, side: Side, window: Window) -> Bool {
  side.is_rising() and @has_side(side) and window.has(side.product())
}

pub spec fn are_rising(sides: [Side], gears: Int) -> Bool {
  every side in sides { side.size == gears and side.is_rising() }
}

// Whether these sides all have this many gears, and include each one in the window that does.
pub spec fn Stock.is_listed(self, sides: [Side], gears: Int, window: Window) -> Bool {
  are_rising(sides, gears) and every side: Side {
    if side.size == gears and @offers(side, window) { sides.has(side) }
  }
}

pub spec fn is_by_product(sides: [Side]) -> Bool {
  every j in 0..sides.size {
    every i in 0..j { sides[i].product() <= sides[j].product() }
  }
}

// Where some sides' gears came from: this stock, or those of other pitches.
pub type Origin = own | foreign

// Whether this side is one of the shorter ones, with one more gear from this stock.
pub spec fn Stock.makes(self, shorter: [Side], origin: Origin, side: Side) -> Bool {
  side.size > 0 and side.is_rising() and match origin {
    :own => @has_side(side) and shorter.has(side.rest())
    :foreign => any at, gear in side.gears() { @copies[gear] > 0 and shorter.has(side.without(at)) }
  }
}

// Returns each way to add one gear to one of these sides and get a product in the window, smallest
// product first.
pub fn Stock.longer_sides(self, sides: [Side], origin: Origin, window: Window) -> List<Side> {
  proved require every side in sides { side.size < max_pairs }
  claim every size in 0..max_pairs {
    if are_rising(sides, size) { are_rising(result, size + 1) }
  }

  claim every wanted: Side {
    if @makes(sides, origin, wanted) and window.has(wanted.product()) { result.has(wanted) }
  }

  claim is_by_product(result)
  claim result.size <= @count_longer_sides(sides, origin, window)

  var longer = List<Side>()
  for at, side in sides {
    invariant longer.size <= sides[..at].sum(done => @next_sizes(done, origin, window).size)

    invariant every wanted: Side {
      if @makes(sides[..at], origin, wanted) and window.has(wanted.product()) { longer.has(wanted) }
    }

    @add_longer(side, origin, window, edit longer)
  }

  longer.sort_by_int(side => side.product())
  longer
}

inline fn Stock.add_longer(
  self,
  side: Side,
  origin: Origin,
  window: Window,
  edit longer: List<Side>,
) {
  proved require side.size < max_pairs
  claim longer.size <= old longer.size + @next_sizes(side, origin, window).size
  claim if side.is_rising() and are_rising(old longer, side.size + 1) {
    are_rising(longer, side.size + 1)
  }

  claim every kept in old longer { longer.has(kept) }
  claim every wanted: Side {
    if @makes([side], origin, wanted) and window.has(wanted.product()) { longer.has(wanted) }
  }

  sizes = @next_sizes(side, origin, window)
  for at, size in sizes {
    invariant every done in sizes[..at] {
      match origin {
        :own => side.copies_of(done) >= @copies[done] or longer.has(side.plus(done))
        :foreign => longer.has(side.including(done))
      }
    }

    match origin {
      :own => if side.copies_of(size) < @copies[size] { longer.push(side.plus(size)) }
      :foreign => longer.push(side.including(size))
    }
  }

  prove every wanted: Side {
    if @makes([side], origin, wanted) and window.has(wanted.product()) { longer.has(wanted) }
  } by {
    if origin is :own {
      wanted.splits()
      prove sizes.has(wanted.last())
    } else {
      prove every at, gear in wanted.gears() {
        if @copies[gear] > 0 and wanted.without(at) == side { longer.has(wanted) }
      } by {
        wanted.splits_at(at)
        prove sizes.has(gear)
      }
    }
  }
}

// Returns a limit on how many sides `longer_sides` would list, without listing them.
pub fn Stock.count_longer_sides(self, sides: [Side], origin: Origin, window: Window) -> i128 {
  claim result == sides.sum(side => @next_sizes(side, origin, window).size)

  var count: i128 = 0
  for side in sides { count += @next_sizes(side, origin, window).size }
  count
}

pub proof fn Stock.count_is_limited(self, sides: [Side], origin: Origin, window: Window) {
  claim @count_longer_sides(sides, origin, window) <= sides.size * max_teeth
  claim if window.low == window.high { @count_longer_sides(sides, origin, window) <= sides.size }

  if window.low == window.high {
    prove every side in sides { @next_sizes(side, origin, window).size <= 1 } by {
      sizes = @next_sizes(side, origin, window)
      prove if sizes.size > 1 { side.product() * sizes[0] == side.product() * sizes[1] }
    }
  }
}

pub proof fn Stock.count_shrinks(
  self,
  sides: [Side],
  origin: Origin,
  outer: Window,
  inner: Window,
) {
  require outer.low <= inner.low, inner.high <= outer.high
  claim @count_longer_sides(sides, origin, inner) <= @count_longer_sides(sides, origin, outer)

  prove every side in sides {
    @next_sizes(side, origin, inner).size <= @next_sizes(side, origin, outer).size
  } by {
    prove every a: Size, b: Size {
      if a <= b { min(@rank(a), @sizes.size) <= @rank(b) }
    }
  }
}

// A stock's own gears are added in rising order, so that no choice of them comes up twice.
inline fn Stock.next_sizes(self, side: Side, origin: Origin, window: Window) -> [Teeth] {
  claim every size in result { origin is :foreign or side.last() <= size }
  claim every size: Teeth {
    if (origin is :foreign or side.last() <= size)
        and @copies[size] > 0
        and window.has(side.product() * size) {
      result.has(size)
    }
  }

  least = if origin is :own { side.gears().last() else 1 } else { 1 }
  @sizes_in(window.divided_by(side.product()).overlap(Window { low: least, high: max_teeth }))
}
