// The gears in the scrap box, and what can be built from them.
must only panic explicitly

import ./train { Pairs, Product, Side, Teeth, Train, max_pairs, max_teeth }
import ./window { Window }

pub type Stock {
  pub readonly copies: List<Size>,  // how many gears the box has of each size, by their teeth
  pub readonly sizes: List<Teeth>,  // each size that it has, once, smallest first
  ranks: List<u16>,                 // for each number up to the largest size, how many are smaller
} where sizes.size <= max_teeth
  claim @copies.size == max_teeth + 1

pub fn Stock.new(gears: [Teeth]) -> Stock {
  claim every size: Teeth { result.copies[size] == gears.count(gear => gear == size) }

  var copies = List.filled(max_teeth + 1, Size(0)), largest: Teeth = 1
  for listed in gears {
    copies[listed] += 1
    largest = max(largest, listed)
  }

  var sizes = List<Teeth>()
  sizes.reserve(min(gears.size, largest))
  for size in 1..=largest {
    if copies[size] > 0 { sizes.push(Teeth(size)) }
  }

  var ranks = List<u16>()
  for rank, size in sizes { ranks.grow_to(size + 1, u16(rank)) }

  Stock { copies, sizes, ranks }
}

// Returns the sizes that are in the window, smallest first.
pub inline fn Stock.sizes_in(self, window: Window) -> [Teeth] {
  end = min(@rank(Int(window.high) + 1), @sizes.size)
  @sizes[min(@rank(window.low), end)..end]
}

inline fn Stock.rank(self, number: Size) -> Size {
  if number < @ranks.size { @ranks[number] } else { @sizes.size }
}

pub fn Stock.can_build(self, train: Train) -> Bool {
  claim result == every size: Teeth { train.copies_of(size) <= @copies[size] }

  train.drivers.gears().all(size => train.copies_of(size) <= @copies[size])
    and train.driven.gears().all(size => train.copies_of(size) <= @copies[size])
}

pub fn Stock.has(self, side: Side) -> Bool {
  side.gears().all(size => side.copies_of(size) <= @copies[size])
}

// Returns the product of this many of the largest gears, or none if the box has too few.
pub fn Stock.largest_product(self, gears: Pairs) -> Product? {
  var side = Side.empty()
  for size in reverse @sizes {
    for _ in 0..@copies[size] {
      side = side.plus(size)
      if side.size == gears { return side.product() }
    }
  }

  none
}

// Returns each way to add one gear to one of these sides and get a product in the window, smallest
// product first.
pub fn Stock.longer_sides(self, sides: [Side], window: Window) -> List<Side> {
  proved require every side in sides { side.size < max_pairs }
  claim every size in 0..max_pairs {
    if sides.all(side => side.size == size) { result.all(side => side.size == size + 1) }
  }

  var longer = List<Side>()
  for side in sides {
    for size in @next_sizes(side, window) {
      if side.copies_of(size) < @copies[size] { longer.push(side.plus(size)) }
    }
  }

  longer.sort_by_int(side => side.product())
  longer
}

// Returns a limit on how many sides `longer_sides` would list, without listing them.
pub fn Stock.count_longer_sides(self, sides: [Side], window: Window) -> i128 {
  var count: i128 = 0
  for side in sides { count += @next_sizes(side, window).size }
  count
}

// A side's gears stay in rising order, so that no choice of gears comes up twice.
inline fn Stock.next_sizes(self, side: Side, window: Window) -> [Teeth] {
  no_smaller = Window { low: side.gears().last() else 1, high: max_teeth }
  @sizes_in(window.divided_by(side.product()).overlap(no_smaller))
}
