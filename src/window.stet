// Ranges of tooth products.
must not panic

import ./train { Product }

// The tooth products from `low` to `high`, both included. It's empty if `low` is the greater.
pub data Window { low: u32, high: u32 }

pub spec fn Window.has(self, number: Int) -> Bool { @low <= number <= @high }

pub fn Window.everything() -> Window { Window { low: 0, high: u32.max_value() } }

pub inline fn Window.is_empty(self) -> Bool { @low > @high }

pub fn Window.overlap(self, other: Window) -> Window {
  Window { low: max(@low, other.low), high: min(@high, other.high) }
}

pub inline fn Window.up_to(self, most: u32) -> Window {
  Window { low: @low, high: min(@high, most) }
}

// Returns the numbers whose product with this factor is in the window.
pub inline fn Window.divided_by(self, factor: Product) -> Window {
  claim every number: u32 { result.has(number) == @has(number * factor) }

  Window { low: @low.ceil_div(factor), high: @high / factor }
}
