// These compare the sieve with the sweep, on boxes that are too large for search.tests' model.
import sim
import ./drawers { Drawers }
import ./helpers {
  LargeBoxSize, Nudge, Sizes, any_box, in_pitches, one_drawer, round_sizes, train_of,
}
import ./sweep { sweep }
import ./train { Ratio }

fn expect_same_as_sweep(teeth: [Teeth], wanted: Ratio) {
  for drawers in [one_drawer(teeth), Drawers(in_pitches(teeth, 2 + Sim.below(4)))] {
    var sieved = Contest(drawers, wanted), swept = Contest(drawers, wanted)
    sieve(edit sieved, 1 << 40)
    sweep(edit swept)
    expect sieved.leader == swept.leader
  }
}

type Shift = Int where 0 <= it <= 30

fn any_product(gears: [Teeth], pairs: Pairs) -> Int {
  var product = 1
  for _ in 0..pairs { product *= sim.one_of(gears) }
  product
}

test "a ratio at or near a train's gets the sweep's train" (
  size: LargeBoxSize,
  kinds: (Sizes, Sizes),
  pairs: Pairs,
  shift: Shift,
  nudge: Nudge,
) {
  gears = any_box(size, kinds)
  expect_same_as_sweep(gears, Ratio {
    motor: max((any_product(gears, pairs) << shift) + nudge, 1),
    ornament: any_product(gears, pairs) << shift,
  })
}

test "a simple ratio, which many trains tie for, gets the sweep's train" (
  size: LargeBoxSize,
  kinds: (Sizes, Sizes),
) {
  wanted = Ratio { motor: 1 + Sim.below(600), ornament: 1 + Sim.below(60) }
  expect_same_as_sweep(any_box(size, kinds), wanted)
}

test "round sizes, whose sides share products, get the sweep's train" (
  size: LargeBoxSize,
  shift: Shift,
  nudge: Nudge,
) {
  gears = List.filled_by(size, _ => sim.one_of(round_sizes))
  expect_same_as_sweep(gears, Ratio {
    motor: max((any_product(gears, 3) << shift) + nudge, 1),
    ornament: any_product(gears, 3) << shift,
  })
}

test "a ratio far out of reach of large gears gets the sweep's train" {
  gears: List<Teeth> = [1616, 1616, 1616, 1621, 1617, 1619, 1620, 1618]
  expect_same_as_sweep(gears, Ratio { motor: 1, ornament: 2_185_574_715 })
  expect_same_as_sweep(gears, Ratio { motor: 2_189_637_120, ornament: 1 })
}

// Returns the sieve's train on a box with two of each of these sizes, and fails if it's slow.
fn quick_train(smallest: Teeth, largest: Teeth, wanted: Ratio, steps: Size) -> Train? {
  sizes = List.filled_by(largest - smallest + 1, at => Teeth(smallest + at))
  var contest = Contest(one_drawer(sizes + sizes), wanted)
  sieve(edit contest, steps)
  contest.leader
}

test "a ratio that's a hair from a simple one takes few steps, though most sides tie" {
  wanted = Ratio { motor: 3_000_000_000_001, ornament: 1_000_000_000_000 }
  expect quick_train(8, 100, wanted, 1000) == train_of([8], [24])
}

test "a large box takes few steps, whether the ratio is exact, inexact or out of reach" {
  expect quick_train(8, 500, Ratio { motor: 6720, ornament: 1 }, 10_000) is not none
  expect quick_train(8, 500, Ratio { motor: 29_530_589, ornament: 500_000 }, 100_000) is not none
  expect quick_train(8, 500, Ratio { motor: 403_200, ornament: 1 }, 1000)
    == train_of([8, 8, 9], [499, 500, 500])
}
