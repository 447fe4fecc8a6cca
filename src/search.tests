import big { Integer }
import sim
import ./helpers {
  Nudge, PitchCount, Sizes, SmallBoxSize, any_box, in_pitches, marked, one_drawer, pair,
  round_sizes, train_of, unmarked, unmarked_pairs,
}
import ./train { Teeth }

// The model tries every way to pick pairs that mesh out of the box, with unbounded fractions.
data Answer { drivers: List<Int>, driven: List<Int> }

// Adds each way to go on from these pairs with the gears that are left, smallest driver first.
fn add_trains(pairs: [Pair], left: [Gear], edit all: List<List<Pair>>) {
  for i, driver in left {
    if pairs.last() is some(last) and driver.teeth < last.driver { continue }
    others = left[..i] + left[i + 1..]
    for j, driven in others {
      if driver.pitch != driven.pitch { continue }
      longer = pairs + [pair(driver.teeth, driven.teeth, driver.pitch)]
      all.push(longer)
      if longer.size < 3 { add_trains(longer, others[..j] + others[j + 1..], edit all) }
    }
  }
}

fn multiplied(numbers: [Int]) -> Int {
  var product = 1
  for number in numbers { product *= number }
  product
}

// Returns |driven / drivers - wanted| as a numerator and a denominator.
fn timing_error(answer: Answer, wanted: Ratio) -> (Integer, Integer) {
  drivers = Integer.from_int(multiplied(answer.drivers))
  driven = Integer.from_int(multiplied(answer.driven))
  difference = driven.mul_int(wanted.ornament).sub(drivers.mul_int(wanted.motor))
  (difference.abs(), drivers.mul_int(wanted.ornament))
}

fn plainly_beats(a: Answer, b: Answer, wanted: Ratio) -> Bool {
  (a_over, a_under) = timing_error(a, wanted)
  (b_over, b_under) = timing_error(b, wanted)
  order = a_over.mul(b_under).compare(b_over.mul(a_under))
  if order != 0 { return order < 0 }
  (a.drivers.size, a.drivers.sum() + a.driven.sum(), a.drivers, a.driven)
    < (b.drivers.size, b.drivers.sum() + b.driven.sum(), b.drivers, b.driven)
}

fn answer_of(pairs: [Pair]) -> Answer {
  Answer {
    drivers: pairs.map(pair => Int(pair.driver)).sorted(),
    driven: pairs.map(pair => Int(pair.driven)).sorted(),
  }
}

fn plain_search(gears: [Gear], wanted: Ratio) -> List<Pair>? {
  var all = List<List<Pair>>()
  add_trains([], gears, edit all)
  by_teeth = all.group_by(pairs => answer_of(pairs))
  var best = answer_of(try all.first())
  for answer, _ in by_teeth {
    if plainly_beats(answer, best, wanted) { best = answer }
  }

  copy (try by_teeth.get(best)).min_by(pairs => {
    (pairs.map(pair => pair.driven), pairs.map(pair => copy pair.pitch))
  })
}

fn winner_of(contest: Contest) -> List<Pair>? { contest.drawers.arrange(try contest.leader) }

const ample_steps = 1 << 40

fn best_within(gears: [Gear], wanted: Ratio, steps: Size) -> List<Pair>? {
  var contest = Contest(Drawers(gears), wanted)
  search(edit contest, steps)
  winner_of(contest)
}

fn expect_plain_answer(gears: [Gear], wanted: Ratio) {
  trace((gears, wanted))
  expected = plain_search(gears, wanted)
  expect best_train(gears, wanted) == expected

  // A small box would seldom get far in the sieve, so try each search by itself too.
  expect best_within(gears, wanted, 0) == expected
  expect best_within(gears, wanted, ample_steps) == expected

  // Nor would it need more than one window in the sweep.
  var contest = Contest(Drawers(gears), wanted)
  sweep(edit contest, most_listed: 1 + Sim.below(20))
  expect winner_of(contest) == expected
}

test "any ratio gets the plain search's train" (
  size: SmallBoxSize,
  kinds: (Sizes, Sizes),
  wanted: Ratio,
  pitches: PitchCount,
) {
  teeth = any_box(size, kinds)
  expect_plain_answer(unmarked(teeth), wanted)
  expect_plain_answer(in_pitches(teeth, pitches), wanted)
}

test "a ratio at or a hair from a train's gets the plain search's train" (
  kinds: (Sizes, Sizes),
  nudge: Nudge,
  pitches: PitchCount,
) {
  gears = any_box(9, kinds)
  teeth = gears.map(gear => Int(gear))
  pairs = 1 + Sim.below(3)
  wanted = Ratio {
    motor: (multiplied(teeth[..pairs]) << 30) + nudge,
    ornament: multiplied(teeth[3..3 + pairs]) << 30,
  }

  expect_plain_answer(unmarked(gears), wanted)
  expect_plain_answer(in_pitches(gears, pitches), wanted)
}

test "pitches that share their sizes get the plain search's arrangement" (pitches: PitchCount) {
  gears = in_pitches(List.filled_by(9, _ => Teeth(2 + Sim.below(3))), pitches)
  expect_plain_answer(gears, Ratio { motor: 1 + Sim.below(16), ornament: 1 + Sim.below(8) })
}

test "round sizes, whose sides share products, get the plain search's train" (
  nudge: Nudge,
  pitches: PitchCount,
) {
  teeth = List.filled_by(9, _ => sim.one_of(round_sizes[..8]))
  wanted = Ratio { motor: ((1 + Sim.below(36)) << 30) + nudge, ornament: (1 + Sim.below(36)) << 30 }
  expect_plain_answer(in_pitches(teeth, pitches), wanted)
}

test "the sieve can hand over to the sweep at any step" (
  kinds: (Sizes, Sizes),
  wanted: Ratio,
  steps: u8,
  pitches: PitchCount,
) {
  teeth = any_box(9, kinds)
  for gears in [unmarked(teeth), in_pitches(teeth, pitches)] {
    expect best_within(gears, wanted, steps) == best_within(gears, wanted, 0)
  }
}

type TieBoxSize = Int where 6 <= it <= 9

test "the sweep still breaks ties when it's handed an exact train" (size: TieBoxSize) {
  gears = any_box(size, (:tiny, :usual))
  teeth = gears.map(gear => Int(gear))
  wanted = Ratio { motor: multiplied(teeth[..3]), ornament: multiplied(teeth[3..6]) }
  var contest = Contest(one_drawer(gears), wanted)
  _ = contest.enter(train_of(gears[3..6].sorted(), gears[..3].sorted()))
  sweep(edit contest)
  expect winner_of(contest) == plain_search(unmarked(gears), wanted)
}

test "an exact train that the sieve has found can lose a tie to one that it hasn't reached" {
  gears: List<Teeth> = [12, 16, 17, 20, 34, 69, 72, 80, 127]
  var contest = Contest(one_drawer(gears), Ratio { motor: 2921, ornament: 640 })
  expect contest.enter(train_of([12, 34, 80], [17, 69, 127]))
  sweep(edit contest)
  expect contest.leader == train_of([16, 20, 72], [12, 69, 127])
}

test "the order of the box doesn't matter" (
  kinds: (Sizes, Sizes),
  wanted: Ratio,
  pitches: PitchCount,
) {
  teeth = any_box(9, kinds)
  for gears in [unmarked(teeth), in_pitches(teeth, pitches)] {
    expect best_train(gears, wanted) == best_train(gears.reversed(), wanted)
  }
}

test "a box needs two gears that mesh" {
  wanted = Ratio { motor: 1, ornament: 1 }
  expect best_train([], wanted) is none
  expect best_train(unmarked([20]), wanted) is none
  expect best_train(unmarked([20]) + marked("m1", [20]), wanted) is none
  expect best_train(unmarked([20, 20]), wanted) == unmarked_pairs([20], [20])
}

test "a perfect train is passed over if it needs one copy too many" {
  wanted = Ratio { motor: 36, ornament: 1 }
  expect best_train(unmarked([10, 10, 60, 60, 11]), wanted) == unmarked_pairs([10, 10], [60, 60])
  expect best_train(unmarked([10, 60, 60, 11]), wanted) == unmarked_pairs([10, 11], [60, 60])
}

test "a lead too small for a float decides the winner" {
  gears = unmarked([100, 199, 201])
  expect best_train(gears, Ratio { motor: (1 << 62) + 1, ornament: 1 << 61 })
    == unmarked_pairs([100], [201])
  expect best_train(gears, Ratio { motor: (1 << 62) - 1, ornament: 1 << 61 })
    == unmarked_pairs([100], [199])
}

test "a ratio out of reach gets the most extreme train" {
  gears = unmarked([1625, 1, 1625, 1, 1625, 1, 40])
  expect best_train(gears, Ratio { motor: Int.max_value(), ornament: 1 })
    == unmarked_pairs([1, 1, 1], [1625, 1625, 1625])
  expect best_train(gears, Ratio { motor: 1, ornament: Int.max_value() })
    == unmarked_pairs([1625, 1625, 1625], [1, 1, 1])
}
