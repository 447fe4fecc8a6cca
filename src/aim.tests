import sim

const no_limit: Product = u32.max_value()

fn aim_for(wanted: Ratio, drivers: Product, driven: Product) -> Aim {
  Aim.everything(wanted).around(wanted, drivers, driven)
}

fn block_from(first: Int) -> List<u32> { List.filled_by(block_size, lane => u32(first + lane)) }

test "the window has the products within the leader's error, ties included" {
  aim = aim_for(Ratio { motor: 2, ornament: 1 }, 100, 202)
  expect aim.window(100, no_limit) == Window { low: 198, high: 202 }
  expect aim.window(100, 199) == Window { low: 198, high: 199 }
  expect aim.ideal(100, Window { low: 198, high: 202 }) == 200
  expect aim.most_small(198) == 100
}

test "when the drivers are the large side, the window is still set by the error in time" {
  aim = aim_for(Ratio { motor: 1, ornament: 2 }, 100, 60)
  expect aim.window(60, no_limit) == Window { low: 100, high: 150 }
}

test "the screen only passes the sides that a whole number can go with" {
  aim = aim_for(Ratio { motor: 100, ornament: 21 }, 21, 100)
  expect aim.row(5).screen(block_from(1), 64) == (1 << 20) | (1 << 41) | (1 << 62)
  expect aim.row(3).screen(block_from(1), 64).count_ones() == 9
}

test "the screen passes every side until there's a leader" (gear: Teeth, wanted: Ratio) {
  expect Aim.everything(wanted).row(gear).screen(block_from(1), 64) == u64.max_value()
}

type Nudge = Int where -1 <= it <= 1

test "the leader itself passes the screen and the window, however close it is" (
  gears: (Teeth, Teeth, Teeth),
  large: Product,
  nudge: Nudge,
  is_reversed: Bool,
) {
  rest = u32(gears.0) * gears.1
  small = rest * gears.2
  (drivers, driven) = if is_reversed { (large, small) } else { (small, large) }
  shift = 1 + Sim.below(30)
  wanted = Ratio { motor: (Int(driven) << shift) + nudge, ornament: Int(drivers) << shift }
  if drivers_are_small(wanted) == is_reversed { return }

  aim = aim_for(wanted, drivers, driven)
  window = aim.window(small, large)
  expect window.low <= large <= window.high
  expect small <= aim.most_small(large)
  expect aim.row(gears.2).screen(block_from(rest), rest) & 1 == 1
}
