// Splits tooth products into the box's gears, so that sides can be found without listing them all.
must only panic explicitly

import masks
import ./budget { Budget }
import ./stock { Stock }
import ./train { Pairs, Side, Teeth, max_teeth, power }
import ./window { Window }

const lanes = 16

pub type Factors {
  pub readonly sizes: List<Teeth>,  // each size once, smallest first
  blocks: List<Block>,
} where sizes.size <= blocks.size * lanes

// Some sizes, laid out for vector instructions. A reciprocal is (2^32 - 1) / size, rounded down.
data Block { sizes: [u32; lanes], reciprocals: [u32; lanes] }

pub fn Factors.new(take sizes: List<Teeth>) -> Factors {
  require sizes.size <= max_teeth

  empty = Block { sizes: [1; lanes], reciprocals: [u32.max_value(); lanes] }
  var blocks = List.filled(sizes.size.ceil_div(lanes), empty)
  for rank, size in sizes {
    edit block = blocks[rank / lanes]
    block.sizes[rank % lanes] = size
    block.reciprocals[rank % lanes] = u32.max_value() / size
  }

  Factors { sizes, blocks }
}

// Replaces `found` with each side of this many gears that the box can build, and whose product is
// in the window.
pub simd fn Factors.find_sides(
  self,
  stock: Stock,
  pairs: Pairs,
  window: Window,
  edit found: List<Side>,
  edit budget: Budget,
) {
  found.clear()
  all = @sizes.size
  match pairs {
    1 => for a in stock.sizes_in(window) { keep(stock, [a], edit found, edit budget) }
    2 => @each_largest(window, 2, all, edit budget, (b, _, rest, edit left) => {
      for a in stock.sizes_in(rest.up_to(b)) { keep(stock, [a, b], edit found, edit left) }
    })
    3 => @each_largest(window, 3, all, edit budget, (c, below, pair, edit outer) => {
      @each_largest(pair, 2, below, edit outer, (b, _, rest, edit left) => {
        for a in stock.sizes_in(rest.up_to(b)) { keep(stock, [a, b, c], edit found, edit left) }
      })
    })
  }
}

inline fn keep(stock: Stock, gears: [Teeth], edit found: List<Side>, edit budget: Budget) {
  budget.spend(1)
  side = Side.of(gears)
  if stock.has(side) { found.push(side) }
}

// Visits each of the first `count` sizes that could be the largest of this many gears whose product
// is in the window. Passes on how many sizes are no larger, and the window for the other gears.
inline fn Factors.each_largest<E>(
  self,
  window: Window,
  gears: Pairs,
  count: Size,
  edit budget: Budget,
  visit: fn(Teeth, Size, Window, edit Budget) fails E,
) {
  if window.low > window.high { return }
  var end = count
  while end > 0 and power(@sizes[end - 1], gears) >= window.low {
    budget.spend(1)
    start = (end - 1) / lanes * lanes
    var divisors = u64(@blocks[start / lanes].with_multiple_in(window))
    while divisors != 0 {
      rank = start + masks.first_set_bit(divisors)
      if rank >= end { break }
      budget.spend(1)
      size = @sizes[rank]
      visit(size, rank + 1, window.divided_by(size), edit budget)
      divisors = masks.clear_first_set_bit(divisors)
    }

    end = start
  }
}

// Returns a bit for each size that has a multiple in the window.
inline fn Block.with_multiple_in(self, window: Window) -> u16 {
  require window.low <= window.high

  width = window.high - window.low
  masks.bitmask_x16(lane => remainder(window.high, @sizes[lane], @reciprocals[lane]) <= width)
}

// Vectors can't divide, so this multiplies. The quotient that it gets is right or one too small, so
// only the last subtraction can wrap, which it does if the remainder is already right.
inline fn remainder(number: u32, size: u32, reciprocal: u32) -> u32 {
  claim if size > 0 and reciprocal == u32.max_value() / size { result == number % size }

  quotient = u32((u64(number) * reciprocal) >> 32)
  proof if size > 0 and reciprocal == u32.max_value() / size {
    estimate_is_close(number, size, reciprocal, quotient)
  }

  left = number -% quotient *% size
  min(left, left -% size)
}

proof fn estimate_is_close(number: Int, size: Int, reciprocal: Int, quotient: Int) {
  require 0 <= number < 1 << 32, 0 < size, reciprocal == ((1 << 32) - 1) / size
  require quotient == number * reciprocal / (1 << 32)
  claim 0 <= number - quotient * size < 2 * size

  prove number * ((1 << 32) - size) <= number * reciprocal * size <= number * (1 << 32)
}
