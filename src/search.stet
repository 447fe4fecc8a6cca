// Finds the best train in a box.
must only panic explicitly

import ./contest { Contest }
import ./sieve { sieve }
import ./stock { Stock }
import ./sweep { sweep }
import ./train { Ratio, Side, Teeth, Train, exact_gap, is_better, one_is_better, product_of }

// Whether these make one to three pairs, and the box has a gear for each of them.
spec fn is_in_box(gears: [Teeth], drivers: [Teeth], driven: [Teeth]) -> Bool {
  1 <= drivers.size <= 3 and driven.size == drivers.size and every size: Teeth {
    (drivers + driven).count(gear => gear == size) <= gears.count(gear => gear == size)
  }
}

// Whether the box has this train, and it's written as the report shows one, smallest gears first.
spec fn is_candidate(gears: [Teeth], train: Train) -> Bool {
  is_in_box(gears, train.drivers.gears(), train.driven.gears()) and train.is_rising()
}

// Returns none if the box has too few gears for one pair.
pub fn best_train(gears: [Teeth], wanted: Ratio) -> Train? {
  claim if result is some(found) {
    every size: Teeth {
      (found.drivers.gears() + found.driven.gears()).count(gear => gear == size)
        <= gears.count(gear => gear == size)
    }
  }

  // A box of two or more gears gets a train of one to three pairs.
  claim (result is not none) == (gears.size >= 2)
  claim if result is some(found) { is_candidate(gears, found) }

  // No train in the box keeps better time, in whatever order its gears are.
  claim every drivers: List<Teeth>, driven: List<Teeth> {
    if result is some(found) and is_in_box(gears, drivers, driven) {
      exact_gap(wanted, found.drivers.product(), found.driven.product()) * product_of(drivers)
        <= exact_gap(wanted, product_of(drivers), product_of(driven)) * found.drivers.product()
    }
  }

  // It wins every tie too, whichever search found it.
  claim every other: Train {
    if result is some(found) and is_candidate(gears, other) {
      other == found or is_better(found, other, wanted)
    }
  }

  claim never panics
  claim terminates

  // This limits the sweep's lists. The sieve's are only limited by its steps.
  claim every Stock.longer_sides returned sides { sides.size <= 1 << 24 }

  var contest = Contest(Stock(gears), wanted)

  // The sweep takes about the same time on any box with this many sizes. A budget of one step for
  // every two of its sides adds about a fifth to that, if the sieve gives up.
  sizes = contest.stock.sizes.size
  search(edit contest, sizes * sizes * sizes / 12)
  prove every train: Train {
    is_candidate(gears, train)
      == (train.is_whole() and train.is_rising() and contest.stock.can_build(train))
  }

  prove every other: Train {
    if is_candidate(gears, other) {
      contest.leader is some(found) and (other == found or is_better(found, other, wanted))
    }
  } by {
    prove not contest.has_challenger(other)
    if contest.leader is some(leader) { one_is_better(leader, other, wanted) }
  }

  proof if contest.leader is some(leader) { needs_two_gears(gears, leader) }
  proof if gears.size >= 2 {
    prove is_candidate(gears, sorted_train(gears[..1], gears[1..2]))
  }

  prove every drivers: List<Teeth>, driven: List<Teeth> {
    if contest.leader is some(found) and is_in_box(gears, drivers, driven) {
      exact_gap(wanted, found.drivers.product(), found.driven.product()) * product_of(drivers)
        <= exact_gap(wanted, product_of(drivers), product_of(driven)) * found.drivers.product()
    }
  } by {
    prove is_candidate(gears, sorted_train(drivers, driven))
  }

  contest.leader
}

spec fn sorted_train(drivers: [Teeth], driven: [Teeth]) -> Train {
  require 1 <= drivers.size <= 3, 1 <= driven.size <= 3

  Train { drivers: Side.sorted(drivers), driven: Side.sorted(driven) }
}

proof fn needs_two_gears(gears: [Teeth], train: Train) {
  require is_candidate(gears, train)
  claim gears.size >= 2

  (a, b) = (train.drivers.gears()[0], train.driven.gears()[0])
  prove gears.count(gear => gear == a) >= 1 + Int(a == b)
}

// The same box gives the same train, in whatever order it's listed.
pub proof fn order_is_ignored(gears: [Teeth], shuffled: [Teeth], wanted: Ratio) {
  require is_permutation(gears, shuffled)
  claim best_train(gears, wanted) == best_train(shuffled, wanted)

  if best_train(gears, wanted) is some(first) and best_train(shuffled, wanted) is some(second) {
    prove is_candidate(gears, second) and is_candidate(shuffled, first)
    one_is_better(first, second, wanted)
  }
}

// The sieve is usually far quicker than the sweep, but not if the box's products lie far apart
// around the ones that are wanted. So it only gets so many steps, and then the sweep takes over.
fn search(edit contest: Contest, steps: Size) {
  proved require contest.leader is none
  claim contest.follows(old contest)
  claim every train: Train { not contest.has_challenger(train) }

  sieve(edit contest, steps) catch _ { sweep(edit contest) }
}
