// The screen that rules out a side together with every train that it could be part of.
//
// A train's small side is the one that needs the smaller product for the wanted ratio, and the
// other is its large side. The train can only win if large / small lies between two bounds, which a
// good leader brings so close that there's seldom a whole number between small * low and
// small * high. Cross-multiplying shows whether there is. With a denominator of 2^32, the large
// product doesn't affect the low 32 bits, so one wrapping multiplication in a vector lane stands
// for every large product at once.
must not panic

import masks
import ./train { Product, Ratio, Teeth, exact_gap, max_teeth, order_is_transitive }
import ./window { Window }

const lanes = 16
pub const block_size = 4 * lanes

// A ratio of two products, in units of 2^-60. No such ratio is as much as 2^32.
const point = 60
const one: i128 = 1 << point
const most: i128 = 1 << (point + 32)
type Fixed = i128 where 0 <= it <= most

// A numerator or a denominator, before it's rounded.
type Wide = i128 where 0 <= it < 1 << 96

fn round_down(over: Wide, under: Wide) -> Fixed {
  claim result * under <= over * one
  claim result == most or over * one < (result + 1) * under

  if under == 0 or over / under >= 1 << 32 { return most }

  // This is long division, as over * 2^60 may not fit in an i128.
  left = (over % under) << 30
  ((over / under) << 60) + ((left / under) << 30) + ((left % under) << 30) / under
}

fn round_up(over: Wide, under: Wide) -> Fixed {
  claim result == most or over * one < result * under

  min(round_down(over, under) + 1, most)
}

// The small side is the drivers if the ornament should turn no faster than the motor.
pub fn drivers_are_small(wanted: Ratio) -> Bool { wanted.motor >= wanted.ornament }

// The wanted value of large / small, and the bounds on it for a train that could win or tie.
pub type Aim { low: Fixed, center: Fixed, high: Fixed }

pub spec fn Aim.admits(self, small: Int, large: Int) -> Bool {
  small * @low <= large * one and large * one <= small * @high
}

// The aim to use until there's a leader.
pub fn Aim.everything(wanted: Ratio) -> Aim {
  claim every small: Product, large: Product { result.admits(small, large) }

  center = round_down(max(wanted.motor, wanted.ornament), min(wanted.motor, wanted.ornament))
  Aim { low: 0, center, high: most }
}

// Returns the aim for a leader with these products.
pub fn Aim.around(self, wanted: Ratio, leader_drivers: Product, leader_driven: Product) -> Aim {
  // It admits every train that keeps time at least as well as the leader.
  claim every drivers: Product, driven: Product {
    if exact_gap(wanted, drivers, driven) * leader_drivers
        <= exact_gap(wanted, leader_drivers, leader_driven) * drivers {
      if drivers_are_small(wanted) {
        result.admits(drivers, driven)
      } else {
        result.admits(driven, drivers)
      }
    }
  }

  gap = wanted.gap(leader_drivers, leader_driven)
  middle = i128(leader_drivers) * wanted.motor
  under = i128(leader_drivers) * wanted.ornament
  (fastest, slowest) = (max(middle - gap, 0), middle + gap)

  // Such a train's driven / drivers lies between fastest / under and slowest / under.
  prove every drivers: Product, driven: Product {
    if exact_gap(wanted, drivers, driven) * leader_drivers <= gap * drivers {
      fastest * drivers <= driven * under and driven * under <= slowest * drivers
    }
  }

  if drivers_are_small(wanted) {
    @between((fastest, under), (slowest, under))
  } else {
    @between((under, slowest), (under, fastest))
  }
}

// Each bound is a numerator and a denominator. The upper one's denominator is 0 if there's no
// limit.
fn Aim.between(self, low: (Wide, Wide), high: (Wide, Wide)) -> Aim {
  proved require low.1 > 0
  claim every small: Product, large: Product {
    if low.0 * small <= large * low.1 and large * high.1 <= high.0 * small {
      result.admits(small, large)
    }
  }

  aim = Aim { ..self, low: round_down(low.0, low.1), high: round_up(high.0, high.1) }
  prove every small: Product, large: Product {
    if low.0 * small <= large * low.1 and large * high.1 <= high.0 * small {
      aim.admits(small, large)
    }
  } by {
    if low.0 * small <= large * low.1 and large * high.1 <= high.0 * small {
      order_is_transitive(aim.low, one, low.0, low.1, large, small)
      if aim.high < most {
        order_is_transitive(large, small, high.0, high.1, aim.high, one)
      }
    }
  }

  aim
}

// Returns the large products, up to a limit, that could win or tie with this small one.
pub inline fn Aim.window(self, small: Product, most_large: Product) -> Window {
  claim every large: Product {
    (result.low <= large <= result.high) == (@admits(small, large) and large <= most_large)
  }

  low = (small * @low + (one - 1)) >> point
  high = min((small * @high) >> point, most_large)
  if low > high { Window { low: 1, high: 0 } } else { Window { low: u32(low), high: u32(high) } }
}

// Returns about the number in the window that would keep the best time with this small product.
pub fn Aim.ideal(self, small: Product, window: Window) -> u32 {
  u32(min(max((small * @center) >> point, window.low), window.high))
}

// No small product above this can win or tie, if no large one is above `most_large`.
pub fn Aim.most_small(self, most_large: Product) -> u32 {
  claim every small: Product, large: Product {
    if @admits(small, large) and large <= most_large { small <= result }
  }

  if @low == 0 { return u32.max_value() }
  u32(min((i128(most_large) << point) / @low, u32.max_value()))
}

// The product of a side's gears apart from its largest, or else the padding that ends a list of
// them.
pub type Rest = u32 where 1 <= it <= padding
pub const padding = max_teeth * max_teeth + 1

// The small sides that share a largest gear. The bounds times its teeth are kept in units of 2^-32,
// as the upper one's fractional part and how far apart they are.
pub type Row { gear: Teeth, step: u32, spread: u32 }

// Whether the low 32 bits of the cross product are small enough for some large product to match.
spec fn Row.admits(self, rest: Int) -> Bool { rest * @step % (1 << 32) <= rest * @spread }

pub inline fn Aim.row(self, gear: Teeth) -> Row {
  claim every rest: Rest, large: Product {
    if @admits(rest * gear, large) { result.admits(rest) }
  }

  low = (gear * @low) >> (point - 32)
  high = ((gear * @high) >> (point - 32)) + 1
  row = Row { gear, step: u32.wrap(high), spread: u32(min((high - low).abs(), u32.max_value())) }
  prove every rest: Rest, large: Product {
    if @admits(rest * gear, large) { row.admits(rest) }
  } by {
    if @admits(rest * gear, large) { low_bits_are_small(rest, large, low, high) }
  }

  row
}

// If a multiple of 2^32 lies between two numbers, the upper one is no further above a multiple than
// it is above the lower one.
proof fn low_bits_are_small(rest: Int, large: Int, low: Int, high: Int) {
  require rest > 0, large > 0, rest * low <= large * (1 << 32) <= rest * high
  claim low <= high
  claim rest * (high % (1 << 32)) % (1 << 32) <= rest * (high - low)
}

// Screens the small sides that have this row's gear, and whose other gears have these products.
// Replaces `promising` with the whole products of those that pass, leaving out any whose rest is
// above `most_rest`.
pub simd fn Row.screen(self, rests: [Rest], most_rest: u32, edit promising: List<Product>) {
  proved require are_padded(rests) and most_rest < padding
  claim @has_passed(rests, most_rest, promising)

  promising.clear()
  var first: Size = 0
  while first < rests.size {
    invariant first <= rests.size and @has_passed(rests[..first], most_rest, promising)

    batch = rests[first..min(first + 64 * block_size, rests.size)]
    count = @screen_batch(batch, most_rest, edit promising)
    if count < 64 { return }

    first += batch.size
  }
}

// Whether they're in rising order, and end with a block of padding.
pub spec fn are_padded(rests: [Rest]) -> Bool {
  are_in_order(rests) and rests.size >= block_size and rests[rests.size - block_size] == padding
}

pub spec fn are_in_order(rests: [Rest]) -> Bool {
  every j in 0..rests.size {
    every i in 0..j { rests[i] <= rests[j] }
  }
}

// Whether `promising` has each side that the row admits, of those with these rests up to a limit.
pub spec fn Row.has_passed(self, rests: [Rest], most_rest: u32, promising: [Product]) -> Bool {
  every rest in rests {
    if rest <= most_rest and @admits(rest) { promising.has(rest * @gear) }
  }
}

// Screens the whole blocks that start no higher than `most_rest`, and returns how many there were.
inline fn Row.screen_batch(
  self,
  batch: [Rest],
  most_rest: u32,
  edit promising: List<Product>,
) -> Int {
  require batch.size <= 64 * block_size
  proved require are_in_order(batch)
  claim 0 <= result * block_size <= batch.size
  claim (result + 1) * block_size > batch.size or batch[result * block_size] > most_rest
  claim @has_passed(batch[..result * block_size], most_rest, promising)
  claim every product in old promising { promising.has(product) }

  // Few blocks have a side that passes. Finding those first avoids a branch that's hard to predict.
  var blocks: u64 = 0, count = 0
  while (count + 1) * block_size <= batch.size and batch[count * block_size] <= most_rest {
    invariant count * block_size <= batch.size
    invariant every k in count..64 { not has_bit(blocks, k) }

    // Each block so far that has a side to pass on is marked.
    invariant every at in 0..count * block_size {
      if batch[at] <= most_rest and @admits(batch[at]) { has_bit(blocks, at / block_size) }
    }

    block = batch[count * block_size..][..block_size]
    blocks |= u64(@passes_any(block, most_rest)) << count
    count += 1
  }

  while blocks != 0 {
    invariant every k in count..64 { not has_bit(blocks, k) }
    invariant every at in 0..count * block_size {
      if batch[at] <= most_rest and @admits(batch[at]) {
        has_bit(blocks, at / block_size) or promising.has(batch[at] * @gear)
      }
    }

    block = batch[masks.first_set_bit(blocks) * block_size..][..block_size]
    @screen_block(block, most_rest, edit promising)
    blocks = masks.clear_first_set_bit(blocks)
  }

  count
}

inline fn Row.screen_block(self, block: [Rest], most_rest: u32, edit promising: List<Product>) {
  require block.size == block_size
  proved require are_in_order(block)
  claim @has_passed(block, most_rest, promising)
  claim every product in old promising { promising.has(product) }

  var passed = @passed(block, most_rest)
  while passed != 0 {
    invariant every at in 0..block_size {
      if block[at] <= most_rest and @admits(block[at]) {
        has_bit(passed, at) or promising.has(block[at] * @gear)
      }
    }

    rest = block[masks.first_set_bit(passed)]
    if rest > most_rest { return }
    promising.push(rest * @gear)
    passed = masks.clear_first_set_bit(passed)
  }
}

inline fn Row.tolerance(self, block: [Rest], most_rest: u32) -> u32 {
  require block.size == block_size

  u32(min(u64(@spread) * min(block[block_size - 1], most_rest), u32.max_value()))
}

inline fn Row.passes_any(self, block: [Rest], most_rest: u32) -> Bool {
  require block.size == block_size
  claim every at in 0..block_size {
    if block[at] <= min(block[block_size - 1], most_rest) and @admits(block[at]) { result }
  }

  var least = [u32.max_value(); lanes]
  for start in 0..block_size by lanes {
    invariant every at in 0..start { least[at % lanes] <= block[at] *% @step }

    for lane in 0..lanes {
      invariant every at in 0..start + lane { least[at % lanes] <= block[at] *% @step }

      least[lane] = min(least[lane], block[start + lane] *% @step)
    }
  }

  tolerance = @tolerance(block, most_rest)
  masks.bitmask_x16(lane => least[lane] <= tolerance) != 0
}

inline fn Row.passed(self, block: [Rest], most_rest: u32) -> u64 {
  require block.size == block_size
  claim every at in 0..block_size {
    if block[at] <= min(block[block_size - 1], most_rest) and @admits(block[at]) {
      has_bit(result, at)
    }
  }

  tolerance = @tolerance(block, most_rest)
  var passed: u64 = 0
  for start in 0..block_size by lanes {
    passed |= u64(masks.bitmask_x16(lane => block[start + lane] *% @step <= tolerance)) << start
  }

  passed
}
