// Splits tooth products into a stock's gears, so that sides can be found without listing them all.
must only panic explicitly

import masks
import ./budget { Budget }
import ./stock { Stock, are_rising, is_strictly_rising }
import ./train { Pairs, Side, Teeth, max_pairs, max_teeth, power }
import ./window { Window }

const lanes = 16

pub type Factors {
  pub readonly sizes: List<Teeth>,  // each size once, smallest first
  blocks: List<Block>,
} where sizes.size <= blocks.size * lanes
  claim is_strictly_rising(@sizes)
  claim every rank, size in @sizes { @blocks[rank / lanes].holds(rank % lanes, size) }

// Some sizes, laid out for vector instructions. A reciprocal is (2^32 - 1) / size, rounded down.
data Block { sizes: [u32; lanes], reciprocals: [u32; lanes] }

spec fn Block.holds(self, lane: Int, size: Teeth) -> Bool {
  require 0 <= lane < lanes

  @sizes[lane] == size and @reciprocals[lane] == u32.max_value() / size
}

pub fn Factors.new(take sizes: List<Teeth>) -> Factors {
  require sizes.size <= max_teeth
  proved require is_strictly_rising(sizes)
  claim result.sizes == old sizes

  empty = Block { sizes: [1; lanes], reciprocals: [u32.max_value(); lanes] }
  var blocks = List.filled(sizes.size.ceil_div(lanes), empty)
  for rank, size in sizes {
    edit block = blocks[rank / lanes]
    block.sizes[rank % lanes] = size
    block.reciprocals[rank % lanes] = u32.max_value() / size
  }

  Factors { sizes, blocks }
}

// Replaces `found` with each side of this many gears that the stock has, and whose product is in
// the window.
pub simd fn Factors.find_sides(
  self,
  stock: Stock,
  pairs: Pairs,
  window: Window,
  edit found: List<Side>,
  edit budget: Budget,
) {
  proved require @sizes == stock.sizes
  claim if succeeds { stock.is_listed(found, pairs, window) }

  found.clear()
  match pairs {
    1 => add_ones(stock, Side.empty(), window, edit found, edit budget)
    2 => @add_twos(stock, Side.empty(), window, @sizes.size, edit found, edit budget)
    3 => @add_threes(stock, window, edit found, edit budget)
  }

  prove every side: Side {
    if side.size == pairs and stock.offers(side, window) { found.has(side) }
  } by {
    gears = side.gears()
    prove every gear in gears { stock.sizes.has(gear) }
    if pairs == 1 { prove side == Side.empty().after(gears[0]) }
    if pairs == 2 { prove side == Side.empty().after(gears[1]).after(gears[0]) }
    if pairs == 3 {
      prove side == Side.empty().after(gears[2]).after(gears[1]).after(gears[0])
    }
  }
}

// Whether this side has been found, if the stock has its gears.
spec fn is_kept(stock: Stock, side: Side, found: [Side]) -> Bool {
  not stock.has_side(side) or found.has(side)
}

// Whether these gears are in rising order, and none is smaller than this.
spec fn rises_from(larger: Side, least: Int) -> Bool {
  larger.is_rising() and every gear in larger.gears() { gear >= least }
}

// Adds each side that has a gear in the window, and then these larger ones.
inline fn add_ones(
  stock: Stock,
  larger: Side,
  window: Window,
  edit found: List<Side>,
  edit budget: Budget,
) {
  require larger.size < max_pairs
  proved require rises_from(larger, window.high) and are_rising(found, larger.size + 1)
  claim are_rising(found, larger.size + 1)
  claim every side in old found { found.has(side) }
  claim every a: Teeth {
    if succeeds and window.has(a) { is_kept(stock, larger.after(a), found) }
  }

  sizes = stock.sizes_in(window)
  for at, size in sizes {
    invariant every a in sizes[..at] { is_kept(stock, larger.after(a), found) }

    budget.spend(1)
    side = larger.after(size)
    if stock.has_side(side) { found.push(side) }
  }
}

// Adds each side that has two of the first `count` sizes, with a product in the window, and then
// these larger gears.
inline fn Factors.add_twos(
  self,
  stock: Stock,
  larger: Side,
  window: Window,
  count: Size,
  edit found: List<Side>,
  edit budget: Budget,
) {
  require larger.size + 2 <= max_pairs, count <= @sizes.size
  proved require every size in @sizes[..count] { rises_from(larger, size) }
  proved require are_rising(found, larger.size + 2)
  claim are_rising(found, larger.size + 2)
  claim every side in old found { found.has(side) }
  claim every b in @sizes[..count] {
    every a: Teeth {
      if succeeds and a <= b and window.has(a * b) {
        is_kept(stock, larger.after(b).after(a), found)
      }
    }
  }

  var scan = Scan { start: count, end: count }

  while @next_largest(window, 2, edit scan, edit budget) is some(rank) {
    invariant scan.is_within(count) and are_rising(found, larger.size + 2)
    invariant every at in 0..count {
      every a: Teeth {
        if not scan.has_left(at) and a <= @sizes[at] and window.has(a * @sizes[at]) {
          is_kept(stock, larger.after(@sizes[at]).after(a), found)
        }
      }
    }

    decreases (scan.start, scan.divisors)

    size = @sizes[rank]
    rest = window.divided_by(size).up_to(size)
    add_ones(stock, larger.after(size), rest, edit found, edit budget)
  }
}

inline fn Factors.add_threes(
  self,
  stock: Stock,
  window: Window,
  edit found: List<Side>,
  edit budget: Budget,
) {
  proved require @sizes == stock.sizes and are_rising(found, 3)
  claim are_rising(found, 3)
  claim every c in @sizes {
    if succeeds { has_threes(stock, c, window, found) }
  }

  var scan = Scan { start: @sizes.size, end: @sizes.size }
  prove every c: Teeth, b: Teeth, a: Teeth {
    if a <= b <= c and window.has(a * b * c) { may_be_largest(c, 3, window) }
  }

  while @next_largest(window, 3, edit scan, edit budget) is some(rank) {
    invariant every at, c in @sizes { scan.has_left(at) or has_threes(stock, c, window, found) }
    decreases (scan.start, scan.divisors)

    size = @sizes[rank]
    largest = Side.empty().after(size)
    @add_twos(stock, largest, window.divided_by(size), rank + 1, edit found, edit budget)
    prove every b: Teeth, a: Teeth {
      if a <= b <= size and window.has(a * b * size) and stock.has_side(largest.after(b).after(a)) {
        found.has(largest.after(b).after(a))
      }
    } by {
      prove stock.copies[b] > 0
      prove @sizes[..rank + 1].has(b)
    }

    prove has_threes(stock, size, window, found)
  }
}

// Whether each side of three gears in the window has been found, if its largest is `c`.
spec fn has_threes(stock: Stock, c: Teeth, window: Window, found: [Side]) -> Bool {
  every b: Teeth, a: Teeth {
    if a <= b <= c and window.has(a * b * c) {
      is_kept(stock, Side.empty().after(c).after(b).after(a), found)
    }
  }
}

// A search for a side's largest gear, which goes down through the blocks. It's in the block that
// has the ranks from `start` to `end`, and has a bit for each of those that's still to come.
data Scan { start: Size, end: Size, divisors: u64 = 0 }

spec fn Scan.is_within(self, count: Int) -> Bool { @start <= @end <= min(@start + lanes, count) }

spec fn Scan.has_left(self, rank: Int) -> Bool {
  rank < @start or (rank < min(@end, @start + lanes) and has_bit(@divisors, rank - @start))
}

spec fn may_be_largest(size: Teeth, gears: Pairs, window: Window) -> Bool {
  power(size, gears) >= window.low and not window.divided_by(size).is_empty()
}

// Returns the rank of the next size that could be the largest of this many gears whose product is
// in the window.
inline fn Factors.next_largest(
  self,
  window: Window,
  gears: Pairs,
  edit scan: Scan,
  edit budget: Budget,
) -> Size? {
  proved require scan.is_within(@sizes.size)
  claim scan.is_within(old scan.end)
  claim if succeeds and result is some(found) { found < old scan.end }
  claim if succeeds and result is not none {
    (scan.start, scan.divisors) < (old scan.start, old scan.divisors)
  }

  claim every at, size in @sizes {
    if succeeds and (old scan).has_left(at) and may_be_largest(size, gears, window) {
      result is some(found) and (found == at or scan.has_left(at))
    }
  }

  loop {
    invariant scan.is_within(old scan.end) and (scan == old scan or scan.start < old scan.start)
    invariant every at, size in @sizes {
      if (old scan).has_left(at) and may_be_largest(size, gears, window) { scan.has_left(at) }
    }

    if scan.divisors != 0 {
      rank = scan.start + masks.first_set_bit(scan.divisors)
      if rank < scan.end {
        budget.spend(1)
        scan.divisors = masks.clear_first_set_bit(scan.divisors)
        return rank
      }
    }

    end = scan.start
    if end == 0 or window.is_empty() { return none }
    prove every size in @sizes[..end] { power(size, gears) <= power(@sizes[end - 1], gears) }

    if power(@sizes[end - 1], gears) < window.low { return none }
    budget.spend(1)
    block = (end - 1) / lanes
    divisors = u64(@blocks[block].with_multiple_in(window))
    scan = Scan { start: block * lanes, end, divisors }
  }
}

// Returns a bit for each size that has a multiple in the window.
inline fn Block.with_multiple_in(self, window: Window) -> u16 {
  require window.low <= window.high
  claim every lane in 0..lanes {
    every size: Teeth {
      if @holds(lane, size) and not window.divided_by(size).is_empty() { has_bit(result, lane) }
    }
  }

  width = window.high - window.low
  masks.bitmask_x16(lane => remainder(window.high, @sizes[lane], @reciprocals[lane]) <= width)
}

// Vectors can't divide, so this multiplies. The quotient that it gets is right or one too small, so
// only the last subtraction can wrap, which it does if the remainder is already right.
inline fn remainder(number: u32, size: u32, reciprocal: u32) -> u32 {
  claim if size > 0 and reciprocal == u32.max_value() / size { result == number % size }

  quotient = u32((u64(number) * reciprocal) >> 32)
  proof if size > 0 and reciprocal == u32.max_value() / size {
    estimate_is_close(number, size, reciprocal, quotient)
  }

  left = number -% quotient *% size
  min(left, left -% size)
}

proof fn estimate_is_close(number: Int, size: Int, reciprocal: Int, quotient: Int) {
  require 0 <= number < 1 << 32, 0 < size, reciprocal == ((1 << 32) - 1) / size
  require quotient == number * reciprocal / (1 << 32)
  claim 0 <= number - quotient * size < 2 * size

  prove number * ((1 << 32) - size) <= number * reciprocal * size <= number * (1 << 32)
}
