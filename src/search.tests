import big { Integer }
import sim
import ./helpers { BoxSize, Sizes, any_box, train_of }

// The model tries every way to pick gears out of the box one by one, with unbounded fractions.
data Answer { drivers: List<Int>, driven: List<Int> }

fn picks(from: [Int], count: Int) -> List<List<Int>> {
  if count == 0 { return [[]] }
  var all = List<List<Int>>()
  for at, first in from {
    for rest in picks(from[at + 1..], count - 1) { all.push([first] + rest) }
  }

  all
}

fn multiplied(numbers: [Int]) -> Int {
  var product = 1
  for number in numbers { product *= number }
  product
}

// Returns |driven / drivers - wanted| as a numerator and a denominator.
fn timing_error(answer: Answer, wanted: Ratio) -> (Integer, Integer) {
  drivers = Integer.from_int(multiplied(answer.drivers))
  driven = Integer.from_int(multiplied(answer.driven))
  difference = driven.mul_int(wanted.ornament).sub(drivers.mul_int(wanted.motor))
  (difference.abs(), drivers.mul_int(wanted.ornament))
}

fn plainly_beats(a: Answer, b: Answer, wanted: Ratio) -> Bool {
  (a_over, a_under) = timing_error(a, wanted)
  (b_over, b_under) = timing_error(b, wanted)
  order = a_over.mul(b_under).compare(b_over.mul(a_under))
  if order != 0 { return order < 0 }
  (a.drivers.size, a.drivers.sum() + a.driven.sum(), a.drivers, a.driven)
    < (b.drivers.size, b.drivers.sum() + b.driven.sum(), b.drivers, b.driven)
}

fn plain_search(gears: [Teeth], wanted: Ratio) -> Answer? {
  positions = List.filled_by(gears.size, at => Int(at))
  var best: Answer? = none
  for pairs in 1..=3 {
    for drivers in picks(positions, pairs) {
      for driven in picks(positions.filter(at => not drivers.has(at)), pairs) {
        answer = Answer {
          drivers: drivers.map(at => Int(gears[at])).sorted(),
          driven: driven.map(at => Int(gears[at])).sorted(),
        }

        if best is some(leader) and not plainly_beats(answer, leader, wanted) { continue }
        best = answer
      }
    }
  }

  best
}

fn answer_of(best: Train?) -> Answer? {
  best.map(train => Answer {
    drivers: train.drivers.gears().map(gear => Int(gear)),
    driven: train.driven.gears().map(gear => Int(gear)),
  })
}

const ample_steps = 1 << 40

fn best_within(gears: [Teeth], wanted: Ratio, steps: Size) -> Train? {
  var contest = Contest(Stock(gears), wanted)
  search(edit contest, steps)
  contest.leader
}

fn expect_plain_answer(gears: [Teeth], wanted: Ratio) {
  trace((gears, wanted))
  expected = plain_search(gears, wanted)
  expect answer_of(best_train(gears, wanted)) == expected

  // A small box would seldom get far in the sieve, so try each search by itself too.
  expect answer_of(best_within(gears, wanted, 0)) == expected
  expect answer_of(best_within(gears, wanted, ample_steps)) == expected

  // Nor would it need more than one window in the sweep.
  var contest = Contest(Stock(gears), wanted)
  sweep(edit contest, most_listed: 1 + Sim.below(20))
  expect answer_of(contest.leader) == expected
}

test "any ratio gets the plain search's train" (
  size: BoxSize,
  kinds: (Sizes, Sizes),
  wanted: Ratio,
) {
  expect_plain_answer(any_box(size, kinds), wanted)
}

type Nudge = Int where -1 <= it <= 1

test "a ratio at or a hair from a train's gets the plain search's train" (
  kinds: (Sizes, Sizes),
  nudge: Nudge,
) {
  gears = any_box(9, kinds)
  teeth = gears.map(gear => Int(gear))
  pairs = 1 + Sim.below(3)
  wanted = Ratio {
    motor: (multiplied(teeth[..pairs]) << 30) + nudge,
    ornament: multiplied(teeth[3..3 + pairs]) << 30,
  }

  expect_plain_answer(gears, wanted)
}

test "the sieve can hand over to the sweep at any step" (
  kinds: (Sizes, Sizes),
  wanted: Ratio,
  steps: u8,
) {
  gears = any_box(9, kinds)
  expect best_within(gears, wanted, steps) == best_within(gears, wanted, 0)
}

type TieBoxSize = Int where 6 <= it <= 9

test "the sweep still breaks ties when it's handed an exact train" (size: TieBoxSize) {
  gears = any_box(size, (:tiny, :usual))
  teeth = gears.map(gear => Int(gear))
  wanted = Ratio { motor: multiplied(teeth[..3]), ornament: multiplied(teeth[3..6]) }
  var contest = Contest(Stock(gears), wanted)
  _ = contest.enter(train_of(gears[3..6].sorted(), gears[..3].sorted()))
  sweep(edit contest)
  expect answer_of(contest.leader) == plain_search(gears, wanted)
}

test "an exact train that the sieve has found can lose a tie to one that it hasn't reached" {
  gears: List<Teeth> = [12, 16, 17, 20, 34, 69, 72, 80, 127]
  var contest = Contest(Stock(gears), Ratio { motor: 2921, ornament: 640 })
  expect contest.enter(train_of([12, 34, 80], [17, 69, 127]))
  sweep(edit contest)
  expect contest.leader == train_of([16, 20, 72], [12, 69, 127])
}

test "the order of the box doesn't matter" (kinds: (Sizes, Sizes), wanted: Ratio) {
  gears = any_box(9, kinds)
  expect best_train(gears, wanted) == best_train(gears.reversed(), wanted)
}

test "a box needs two gears" {
  wanted = Ratio { motor: 1, ornament: 1 }
  expect best_train([], wanted) is none
  expect best_train([20], wanted) is none
  expect best_train([20, 20], wanted) == train_of([20], [20])
}

test "a perfect train is passed over if it needs one copy too many" {
  wanted = Ratio { motor: 36, ornament: 1 }
  expect best_train([10, 10, 60, 60, 11], wanted) == train_of([10, 10], [60, 60])
  expect best_train([10, 60, 60, 11], wanted) == train_of([10, 11], [60, 60])
}

test "a lead too small for a float decides the winner" {
  gears: List<Teeth> = [100, 199, 201]
  expect best_train(gears, Ratio { motor: (1 << 62) + 1, ornament: 1 << 61 })
    == train_of([100], [201])
  expect best_train(gears, Ratio { motor: (1 << 62) - 1, ornament: 1 << 61 })
    == train_of([100], [199])
}

test "a ratio out of reach gets the most extreme train" {
  gears: List<Teeth> = [1625, 1, 1625, 1, 1625, 1, 40]
  expect best_train(gears, Ratio { motor: Int.max_value(), ornament: 1 })
    == train_of([1, 1, 1], [1625, 1625, 1625])
  expect best_train(gears, Ratio { motor: 1, ornament: Int.max_value() })
    == train_of([1625, 1625, 1625], [1, 1, 1])
}
