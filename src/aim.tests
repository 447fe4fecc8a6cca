import sim
import ./helpers { Nudge }

const no_limit: Product = u32.max_value()

fn aim_for(wanted: Ratio, drivers: Product, driven: Product) -> Aim {
  Aim.everything(wanted).around(wanted, drivers, driven)
}

// Returns those of the rests from `first` to `last` that pass the screen.
fn passing(row: Row, first: u32, last: u32) -> List<u32> {
  var promising = List<Product>(), rests = List.filled_by(last - first + 1, at => Rest(first + at))
  rests.grow_by(block_size, padding)
  row.screen(rests, last, edit promising)
  promising.map(product => product / row.gear)
}

test "the window has the products within the leader's error, ties included" {
  aim = aim_for(Ratio { motor: 2, ornament: 1 }, 100, 202)
  expect aim.window(100, no_limit) == Window { low: 198, high: 202 }
  expect aim.window(100, 199) == Window { low: 198, high: 199 }
  expect aim.ideal(100, Window { low: 198, high: 202 }) == 200
  expect aim.most_small(198) == 100
}

test "when the drivers are the large side, the window is still set by the error in time" {
  aim = aim_for(Ratio { motor: 1, ornament: 2 }, 100, 60)
  expect aim.window(60, no_limit) == Window { low: 100, high: 150 }
}

test "the screen only passes the sides that a whole number can go with" {
  aim = aim_for(Ratio { motor: 100, ornament: 21 }, 21, 100)
  expect passing(aim.row(5), 1, 64) == [21, 42, 63]
  expect passing(aim.row(3), 1, 10_000) == List.filled_by(10_000 / 7, at => u32(7 * (at + 1)))
}

test "the screen passes every side until there's a leader" (gear: Teeth, wanted: Ratio) {
  expect passing(Aim.everything(wanted).row(gear), 1, 100).size == 100
}

test "the leader itself passes the screen and the window, however close it is" (
  gears: (Teeth, Teeth, Teeth),
  large: Product,
  nudge: Nudge,
  is_reversed: Bool,
) {
  rest = u32(gears.0) * gears.1
  small = rest * gears.2
  (drivers, driven) = if is_reversed { (large, small) } else { (small, large) }
  shift = 1 + Sim.below(30)
  wanted = Ratio { motor: (Int(driven) << shift) + nudge, ornament: Int(drivers) << shift }
  if drivers_are_small(wanted) == is_reversed { return }

  aim = aim_for(wanted, drivers, driven)
  window = aim.window(small, large)
  expect window.low <= large <= window.high
  expect small <= aim.most_small(large)
  expect passing(aim.row(gears.2), rest, rest) == [rest]
}
