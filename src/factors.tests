import sim
import ./budget { OverBudget }
import ./helpers { Sizes, SmallBoxSize, any_box }

fn sides_in(gears: [Teeth], pairs: Pairs, window: Window, steps: Size = 1 << 40) -> List<Side> {
  stock = Stock(gears)
  var found = List<Side>(), budget = Budget(steps)
  Factors(stock.sizes).find_sides(stock, pairs, window, edit found, edit budget)
  found
}

fn gears_of(sides: [Side]) -> List<List<Teeth>> { sides.map(side => copy side.gears()).sorted() }

test "a product is split in each way that the stock has the gears for" {
  gears: List<Teeth> = [2, 2, 3, 4, 6, 9, 18]
  window = Window { low: 36, high: 36 }
  expect sides_in(gears, 1, window).is_empty()
  expect gears_of(sides_in(gears, 2, window)) == [[2, 18], [4, 9]]
  expect gears_of(sides_in(gears, 3, window)) == [[2, 2, 9], [2, 3, 6]]
}

test "the largest product is split" {
  window = Window { low: 1625 * 1625 * 1625, high: u32.max_value() }
  expect gears_of(sides_in([1624, 1625, 1625, 1625], 3, window)) == [[1625, 1625, 1625]]
}

test "splitting stops when the budget runs out" {
  window = Window { low: 1, high: 1000 }
  expect sides_in([2, 3, 4, 5, 6], 3, window, steps: 5) fails OverBudget {}
}

type Width = Int where 0 <= it <= 32

test "a window has the listed sides whose products are in it" (
  size: SmallBoxSize,
  kinds: (Sizes, Sizes),
  pairs: Pairs,
  bits: Width,
) {
  gears = any_box(3 * size + 3, kinds)
  var listed: List<Side> = [Side.empty()]
  for _ in 0..pairs {
    listed = Stock(gears).longer_sides(listed, :own, Window.everything())
  }

  middle = Int(sim.one_of(listed).product())
  window = Window {
    low: u32(max(middle + 1 - Sim.below((1 << bits) + 1), 0)),
    high: u32(min(middle - 1 + Sim.below((1 << bits) + 1), u32.max_value())),
  }

  trace((gears, window))
  expect gears_of(sides_in(gears, pairs, window))
    == gears_of(listed.filter(side => window.low <= side.product() <= window.high))
}
