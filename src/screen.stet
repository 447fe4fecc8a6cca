// The quick screen, which rules out a block of trains at once.
//
// A train can only win if its ratio lies within the leader's error of the wanted ratio. Both ends
// of that band are rounded outward to fractions of u32s, so that a vector lane can cross-multiply
// them with a train's products. The rounding only ever lets extra trains through.
must not panic

import masks
import ./train { Product, Ratio, exact_gap, order_is_transitive }
import ./window { Window }

pub const block_size = 16

// One end of the band, as the fraction over / under.
data Bound { over: u32, under: u32 }

// A numerator or a denominator of one end of the band, before it's rounded.
type Wide = i128 where 0 <= it < 1 << 96

fn round_down(over: Wide, under: Wide) -> Bound {
  claim result.over * under <= over * result.under

  step = max(over, under) / u32.max_value() + 1
  Bound { over: u32(over / step), under: u32((under + step - 1) / step) }
}

inline fn is_below(over: u32, under: u32, limit: Bound) -> Bool {
  u64(over) * limit.under < u64(under) * limit.over
}

// A train's ratio is driven / drivers, and its speed is drivers / driven.
pub type Band { least_ratio: Bound, least_speed: Bound }

// The band to use until there's a leader.
pub fn Band.everything() -> Band {
  claim every drivers: Product, driven: Product { result.admits(drivers, driven) }

  zero = Bound { over: 0, under: 1 }
  Band { least_ratio: zero, least_speed: zero }
}

// The band for a leader with these products.
pub fn Band.around(wanted: Ratio, leader_drivers: Product, leader_driven: Product) -> Band {
  // It admits every train that keeps time at least as well as the leader.
  claim every drivers: Product, driven: Product {
    if exact_gap(wanted, drivers, driven) * leader_drivers
        <= exact_gap(wanted, leader_drivers, leader_driven) * drivers {
      result.admits(drivers, driven)
    }
  }

  gap = wanted.gap(leader_drivers, leader_driven)
  center = i128(leader_drivers) * wanted.motor
  under = i128(leader_drivers) * wanted.ornament
  low = max(center - gap, 0)
  high = center + gap
  band = Band { least_ratio: round_down(low, under), least_speed: round_down(under, high) }

  // Such a train lies between low / under and high / under, and so between their rounded forms.
  prove every drivers: Product, driven: Product {
    if exact_gap(wanted, drivers, driven) * leader_drivers <= gap * drivers {
      band.admits(drivers, driven)
    }
  } by {
    if exact_gap(wanted, drivers, driven) * leader_drivers <= gap * drivers {
      // It isn't too fast, since least_ratio <= low / under <= driven / drivers.
      order_is_transitive(
        band.least_ratio.over, band.least_ratio.under, low, under, driven, drivers,
      )

      // It isn't too slow, since least_speed <= under / high <= drivers / driven.
      order_is_transitive(
        band.least_speed.over, band.least_speed.under, under, high, drivers, driven,
      )
    }
  }

  band
}

pub spec fn Band.admits(self, drivers: Product, driven: Product) -> Bool {
  not is_below(driven, drivers, @least_ratio) and not is_below(drivers, driven, @least_speed)
}

// Returns the driven products that could pass with drivers whose product is in this window.
pub fn Band.driven_for(self, drivers: Window) -> Window {
  claim every product: Product, driven: Product {
    if drivers.has(product) and @admits(product, driven) { result.has(driven) }
  }

  Window {
    low: scaled(drivers.low, @least_ratio.over, max(@least_ratio.under, 1)),
    high: scaled(drivers.high, @least_speed.under, @least_speed.over),
  }
}

// Returns number * over / under, rounded down, or the largest u32 if that's less.
fn scaled(number: u32, over: u32, under: u32) -> u32 {
  claim result * under <= number * over
  claim result == u32.max_value() or number * over < (result + 1) * under

  if under == 0 { return u32.max_value() }
  u32(min(u64(number) * over / under, u32.max_value()))
}

// Each mask has a bit for each train of a block.
pub data Verdicts { too_fast: u16, too_slow: u16 }

// The trains that pass. The sweep only needs to know where they start and end.
fn Verdicts.promising(self) -> u16 { ~(@too_fast | @too_slow) }

// Screens the trains that pair these drivers with each of a block of driven sides. This becomes
// vector code where it's inlined into a `simd fn`.
pub inline fn Band.screen(self, drivers: Product, block: [Product]) -> Verdicts {
  require block.size == block_size
  claim every lane in 0..block_size {
    has_bit(result.promising(), lane) == @admits(drivers, block[lane])
  }

  // If the block is in order, its verdicts also rule out the trains that the sweep skips.
  spec too_fast = result.too_fast.count_ones()
  claim if block.is_sorted() and too_fast > 0 {
    every more: Product, less: Product {
      if more >= drivers and less <= block[too_fast - 1] { not @admits(more, less) }
    }
  }

  claim if block.is_sorted() and result.too_slow != 0 {
    every more: Product {
      if more >= block[block_size - 1] { not @admits(drivers, more) }
    }
  }

  verdicts = Verdicts {
    too_fast: masks.bitmask_x16(lane => is_below(block[lane], drivers, @least_ratio)),
    too_slow: masks.bitmask_x16(lane => is_below(drivers, block[lane], @least_speed)),
  }

  spec count = verdicts.too_fast.count_ones()
  proof has_a_high_bit(verdicts.too_fast)
  prove if block.is_sorted() and count > 0 { is_below(block[count - 1], drivers, @least_ratio) }

  verdicts
}

proof fn has_a_high_bit(mask: u16) {
  claim (mask == 0) == (mask.count_ones() == 0)
  claim mask == 0 or any lane in 0..16 { lane + 1 >= mask.count_ones() and has_bit(mask, lane) }
}
