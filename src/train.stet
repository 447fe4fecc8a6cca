// Gear trains, and the exact arithmetic that ranks them.
//
// A train's timing depends only on two products: the ornament turns once for every
// (product of the driven gears' teeth) / (product of the drivers' teeth) turns of the motor.
must not panic

pub const max_pairs = 3

// The largest number whose cube fits in a u32, which is what a vector lane multiplies.
pub const max_teeth = 1625

pub type Teeth = u16 where 1 <= it <= max_teeth
pub type Pairs = Int where 1 <= it <= max_pairs
pub type Product = u32 where it >= 1
pub type Turns = Int where it >= 1

// Returns the product of this many gears of one size.
pub inline fn power(size: Teeth, gears: Pairs) -> Product {
  match gears {
    1 => size
    2 => u32(size) * size
    3 => u32(size) * size * size
  }
}

// The wanted ratio: the motor should make `motor` turns while the ornament makes `ornament`.
pub data Ratio { motor: Turns, ornament: Turns }

// All the drivers of a train, or all its driven gears. Unused slots hold 1, which leaves the
// product alone.
pub type Side { slots: [Teeth; max_pairs], pub readonly size: SideSize }
  claim every i in Int(@size)..max_pairs { @slots[i] == 1 }

type SideSize = u8 where it <= max_pairs

pub fn Side.empty() -> Side { Side { slots: [1; max_pairs], size: 0 } }

pub inline fn Side.of(gears: [Teeth]) -> Side {
  require gears.size <= max_pairs

  var slots: [Teeth; max_pairs] = [1; max_pairs]
  for at, gear in gears { slots[at] = gear }
  Side { slots, size: SideSize(gears.size) }
}

// Returns the side that has this gear, and then these.
pub inline fn Side.after(self, gear: Teeth) -> Side {
  require @size < max_pairs
  claim result.gears() == [gear] + @gears()

  Side { slots: [gear, @slots[0], @slots[1]], size: @size + 1 }
}

pub fn Side.gears(self) -> [Teeth] { @slots[..@size] }

pub fn Side.plus(self, gear: Teeth) -> Side {
  require @size < max_pairs
  claim result.gears() == @gears() + [gear]
  claim result.product() == @product() * gear

  var slots = @slots
  slots[@size] = gear
  Side { slots, size: @size + 1 }
}

// Returns this side with one more gear, which is moved down past any larger ones.
pub fn Side.including(self, gear: Teeth) -> Side {
  require @size < max_pairs
  claim result.size == @size + 1 and result.product() == @product() * gear
  claim if @is_rising() { result.is_rising() }

  if @size == 0 or gear <= @slots[0] { return @after(gear) }
  if @size == 2 and gear < @slots[1] { return Side.of([@slots[0], gear, @slots[1]]) }
  @plus(gear)
}

// Whether no gear is smaller than the one before. Equal sizes are allowed.
pub spec fn Side.is_rising(self) -> Bool {
  (@size < 2 or @slots[0] <= @slots[1]) and (@size < 3 or @slots[1] <= @slots[2])
}

// The last gear, which is the largest if they're in rising order.
pub spec fn Side.last(self) -> Teeth { @slots[max(Int(@size) - 1, 0)] }

// The side without its last gear.
pub spec fn Side.rest(self) -> Side {
  var slots = @slots
  slots[max(Int(@size) - 1, 0)] = 1
  Side { slots, size: SideSize(max(Int(@size) - 1, 0)) }
}

pub proof fn Side.splits(self) {
  require @size > 0
  claim @rest().size == @size - 1 and @rest().plus(@last()) == self
  claim @product() == @rest().product() * @last()
  claim every size: Teeth {
    @copies_of(size) == @rest().copies_of(size) + Int(size == @last())
  }

  claim if @is_rising() { @rest().is_rising() and @rest().last() <= @last() }
}

// The side without the gear at this place.
pub spec fn Side.without(self, at: Int) -> Side {
  require 0 <= at < @size

  Side {
    slots: [@slots[if at <= 0 { 1 } else { 0 }], @slots[if at <= 1 { 2 } else { 1 }], 1],
    size: SideSize(max(Int(@size) - 1, 0)),
  }
}

pub proof fn Side.splits_at(self, at: Int) {
  require @is_rising(), 0 <= at < @size
  claim @without(at).including(@gears()[at]) == self
  claim @product() == @without(at).product() * @gears()[at]
}

pub fn Side.copies_of(self, size: Teeth) -> Int { @gears().count(gear => gear == size) }

pub spec fn product_of(gears: [Teeth]) -> Int {
  if gears.size == 0 { 1 } else { product_of(gears[..gears.size - 1]) * gears[gears.size - 1] }
}

pub fn Side.product(self) -> Product {
  claim result == product_of(@gears())

  u32(@slots[0]) * @slots[1] * @slots[2]
}

// A side's product is greatest if its gears share their teeth equally.
pub proof fn equal_shares_are_greatest(side: Side, share: Teeth) {
  require side.size > 0, side.gears().sum() <= side.size * share
  claim side.product() <= power(share, side.size)

  if side.size == 2 { square_is_greatest(side.slots[0], side.slots[1], 2 * share) }
  if side.size == 3 {
    cube_is_greatest(side.slots[0], side.slots[1], side.slots[2], share)
  }
}

proof fn square_is_greatest(a: Int, b: Int, total: Int) {
  require a > 0, b > 0, a + b <= total
  claim 4 * a * b <= total * total
}

proof fn cube_is_greatest(a: Int, b: Int, c: Int, share: Int) {
  require a > 0, b > 0, c > 0, a + b + c <= 3 * share
  claim a * b * c <= share * share * share

  others = 3 * share - c
  square_is_greatest(a, b, others)
  prove 4 * a * b * c <= others * others * c

  // What's left to compare differs by a square times a positive number.
  prove 4 * share * share * share - others * others * c
    == (share - c) * (share - c) * (4 * share - c)
}

// The side that has these gears in rising order.
pub spec fn Side.sorted(gears: [Teeth]) -> Side {
  require 1 <= gears.size <= max_pairs
  claim result.size == gears.size and result.is_rising() and result.product() == product_of(gears)
  claim every size: Teeth { result.copies_of(size) == gears.count(gear => gear == size) }

  if gears.size == 1 { return Side.of(gears) }
  (a, b) = if gears[0] <= gears[1] { (gears[0], gears[1]) } else { (gears[1], gears[0]) }
  if gears.size == 2 { return Side.of([a, b]) }
  c = gears[2]
  if c < a { Side.of([c, a, b]) } else if c < b { Side.of([a, c, b]) } else { Side.of([a, b, c]) }
}

// Returns each order of a rising side's gears, as a dictionary would list them. If some of the
// gears are equal, an order comes up again later.
pub fn Side.orders(self) -> List<Side> {
  proved require @size >= 1 and @is_rising()
  claim every order in result { order.size == @size and Side.sorted(order.gears()) == self }

  // No order is missing, or first comes up after a greater one.
  claim every order: Side {
    if order.size == @size and Side.sorted(order.gears()) == self {
      result.has(order) and every at, listed in result {
        listed.gears() <= order.gears() or result[..at].has(order)
      }
    }
  }

  (a, b, c) = (@slots[0], @slots[1], @slots[2])
  if @size < 2 { return [self] }
  if @size == 2 { return [self, Side.of([b, a])] }
  orders: List<Side> = [
    self,
    Side.of([a, c, b]),
    Side.of([b, a, c]),
    Side.of([b, c, a]),
    Side.of([c, a, b]),
    Side.of([c, b, a]),
  ]

  prove every order: Side {
    if order.size == 3 and Side.sorted(order.gears()) == self { orders.has(order) }
  } by {
    (x, y, z) = (order.slots[0], order.slots[1], order.slots[2])
    prove order == Side.of([x, y, z])
    prove order == orders[0]
      or order == orders[1]
      or order == orders[2]
      or order == orders[3]
      or order == orders[4]
      or order == orders[5]
  }

  orders
}

// A train's tooth counts, which are all that its timing depends on. It doesn't say which driver
// turns which driven gear: the searches keep each side in rising order, and `Drawers.arrange` pairs
// them up later.
pub data Train { drivers: Side, driven: Side }

// Whether it has one to three drivers, and a driven gear for each.
pub spec fn Train.is_whole(self) -> Bool {
  1 <= @drivers.size <= 3 and @driven.size == @drivers.size
}

// The searches only try each choice of gears in this order.
pub spec fn Train.is_rising(self) -> Bool { @drivers.is_rising() and @driven.is_rising() }

pub fn Train.copies_of(self, size: Teeth) -> Int {
  @drivers.copies_of(size) + @driven.copies_of(size)
}

// A train's timing error is `Gap / (drivers' product * wanted.ornament)` turns of the motor. A Gap
// times a Product still fits in an i128.
pub type Gap = i128 where 0 <= it < 1 << 95

pub spec fn exact_gap(wanted: Ratio, drivers: Int, driven: Int) -> Int {
  (driven * wanted.ornament - drivers * wanted.motor).abs()
}

// Cross-multiplies a train's ratio with the wanted one.
pub fn Ratio.gap(self, drivers: Product, driven: Product) -> Gap {
  claim result == exact_gap(self, drivers, driven)

  (i128(driven) * @ornament - i128(drivers) * @motor).abs()
}

// Compares two timing errors as fractions, with no limit on the size of the numbers.
pub spec fn is_closer(a: Train, b: Train, wanted: Ratio) -> Bool {
  a_drivers = product_of(a.drivers.gears())
  b_drivers = product_of(b.drivers.gears())
  exact_gap(wanted, a_drivers, product_of(a.driven.gears())) * b_drivers
    < exact_gap(wanted, b_drivers, product_of(b.driven.gears())) * a_drivers
}

pub proof fn same_ratio_is_no_closer(a: Train, b: Train, wanted: Ratio) {
  require a.driven.product() * b.drivers.product() == a.drivers.product() * b.driven.product()
  claim not is_closer(a, b, wanted)
}

// If a / b <= c / d and c / d <= e / f, then a / b <= e / f.
pub proof fn order_is_transitive(a: Int, b: Int, c: Int, d: Int, e: Int, f: Int) {
  require b >= 0, d > 0, f >= 0, a * d <= c * b, c * f <= e * d
  claim a * f <= e * b
}

// The README's order of ties: fewer pairs, then fewer teeth in all, then smaller drivers, then
// smaller driven gears.
pub spec fn is_simpler(a: Train, b: Train) -> Bool {
  if a.drivers.size != b.drivers.size { return a.drivers.size < b.drivers.size }
  if teeth_of(a) != teeth_of(b) { return teeth_of(a) < teeth_of(b) }
  if a.drivers.gears() != b.drivers.gears() { return a.drivers.gears() < b.drivers.gears() }
  a.driven.gears() < b.driven.gears()
}

pub spec fn teeth_of(train: Train) -> Int {
  train.drivers.gears().sum() + train.driven.gears().sum()
}

// Whether the first train should be shown in preference to the second.
pub spec fn is_better(a: Train, b: Train, wanted: Ratio) -> Bool {
  opaque
  is_closer(a, b, wanted) or (not is_closer(b, a, wanted) and is_simpler(a, b))
}

// No two different trains are level, so the order of the search can't affect the winner.
pub proof fn one_is_better(a: Train, b: Train, wanted: Ratio) {
  claim a == b or is_better(a, b, wanted) or is_better(b, a, wanted)
  claim not (is_better(a, b, wanted) and is_better(b, a, wanted))
}

pub proof fn better_is_transitive(a: Train, b: Train, c: Train, wanted: Ratio) {
  require is_better(a, b, wanted), is_better(b, c, wanted)
  claim is_better(a, c, wanted)

  errors_are_ordered(a, b, c, wanted)
  errors_are_ordered(b, c, a, wanted)
  errors_are_ordered(c, a, b, wanted)
  prove if is_simpler(a, b) and is_simpler(b, c) { is_simpler(a, c) }
}

proof fn errors_are_ordered(a: Train, b: Train, c: Train, wanted: Ratio) {
  claim is_closer(b, a, wanted) or is_closer(c, b, wanted) or not is_closer(c, a, wanted)

  if not is_closer(b, a, wanted) and not is_closer(c, b, wanted) {
    order_is_transitive(
      exact_gap(wanted, a.drivers.product(), a.driven.product()),
      a.drivers.product(),
      exact_gap(wanted, b.drivers.product(), b.driven.product()),
      b.drivers.product(),
      exact_gap(wanted, c.drivers.product(), c.driven.product()),
      c.drivers.product(),
    )
  }
}

// Returns whether this train should win over the other. The smaller timing error always does.
pub fn Train.beats(self, other: Train, wanted: Ratio) -> Bool {
  claim result == is_better(self, other, wanted)

  own = wanted.gap(@drivers.product(), @driven.product()) * other.drivers.product()
  others = wanted.gap(other.drivers.product(), other.driven.product()) * @drivers.product()
  if own != others { own < others } else { @wins_tie(other) }
}

fn Train.wins_tie(self, other: Train) -> Bool {
  claim result == is_simpler(self, other)

  (@drivers.size, @total_teeth(), @drivers.gears(), @driven.gears())
    < (other.drivers.size, other.total_teeth(), other.drivers.gears(), other.driven.gears())
}

// The order of ties between trains that only differ in one side.
pub fn Side.is_simpler_than(self, other: Side) -> Bool {
  (@total_teeth(), @gears()) < (other.total_teeth(), other.gears())
}

pub proof fn simpler_sides_are_no_worse(a: Train, b: Train, wanted: Ratio) {
  require a.drivers.product() == b.drivers.product(), a.driven.product() == b.driven.product()
  require a.drivers.size == b.drivers.size
  require not b.drivers.is_simpler_than(a.drivers), not b.driven.is_simpler_than(a.driven)
  claim a == b or is_better(a, b, wanted)
}

pub fn Train.total_teeth(self) -> Int {
  claim result == teeth_of(self)

  @drivers.total_teeth() + @driven.total_teeth()
}

fn Side.total_teeth(self) -> Int {
  claim result == @gears().sum()

  Int(@slots[0]) + @slots[1] + @slots[2] - (max_pairs - @size)
}
