// Finds the best train in a box.
must only panic explicitly

import ./contest { Contest }
import ./drawers { Drawers }
import ./gear { Gear, Pitch, count_of_pitch }
import ./pairs { Pair, is_in_box, rank_of, rising_drivers_stay, sorted_teeth, teeth_in }
import ./sieve { sieve }
import ./stock { Stock }
import ./sweep { sweep }
import ./train { Ratio, Train, is_better, is_closer, max_teeth, one_is_better }

// Whether the box has these pairs, and they're listed as the report shows them.
spec fn is_candidate(gears: [Gear], pairs: [Pair]) -> Bool {
  is_in_box(gears, pairs) and teeth_in(pairs).drivers.is_rising()
}

// Returns none if no two gears in the box mesh.
pub fn best_train(gears: [Gear], wanted: Ratio) -> List<Pair>? {
  // A box with two gears of one pitch gets a train.
  claim (result is not none) == any pitch: Pitch { count_of_pitch(gears, pitch) >= 2 }

  // It has one to three pairs, and the box has each gear, in that pitch and that many times.
  claim if result is some(found) { is_candidate(gears, found) }

  // No train in the box keeps better time, in whatever order its pairs are.
  claim every other: List<Pair> {
    if result is some(found) and is_in_box(gears, other) {
      not is_closer(teeth_in(other), teeth_in(found), wanted)
    }
  }

  // Its tooth counts win every tie too, whichever search found them.
  claim every other: List<Pair> {
    if result is some(found) and is_in_box(gears, other) {
      sorted_teeth(other) == sorted_teeth(found)
        or is_better(sorted_teeth(found), sorted_teeth(other), wanted)
    }
  }

  // Of the ways to arrange them, it's the first.
  claim every other: List<Pair> {
    if result is some(found)
        and is_candidate(gears, other)
        and sorted_teeth(other) == sorted_teeth(found) {
      rank_of(found) <= rank_of(other)
    }
  }

  claim never panics
  claim terminates

  // This limits the sweep's lists. The sieve's are only limited by its steps.
  claim every Stock.longer_sides returned sides { sides.size <= 1 << 24 }

  var contest = Contest(Drawers(gears), wanted)

  search(edit contest, steps_for(contest.drawers))
  prove every pairs: List<Pair> { contest.drawers.holds(pairs) == is_in_box(gears, pairs) } by {
    contest.drawers.holds_the_box(gears, pairs)
  }

  prove every other: List<Pair> {
    if is_in_box(gears, other) {
      contest.leader is some(winner)
        and (sorted_teeth(other) == winner or is_better(winner, sorted_teeth(other), wanted))
    }
  } by {
    prove contest.drawers.can_mesh(sorted_teeth(other))
    if contest.leader is some(winner) { one_is_better(winner, sorted_teeth(other), wanted) }
  }

  proof contest.drawers.can_mesh_a_train()
  leader = try contest.leader
  best = contest.drawers.arrange(leader)
  prove best is some(found) and sorted_teeth(found) == leader
  prove every other: List<Pair> {
    if is_candidate(gears, other) and sorted_teeth(other) == leader {
      contest.drawers.is_way(leader, other)
    }
  } by {
    rising_drivers_stay(other)
  }

  best
}

// The sweep takes about the same time on any box with this many sizes, counting those of each
// pitch. A budget of one step for every two of its sides adds about a fifth to that, if the sieve
// gives up. A step may look in every drawer, so they share the budget. It's never more than one
// drawer of every size would get, as it also limits the sieve's lists.
fn steps_for(drawers: Drawers) -> Size {
  if drawers.all.is_empty() { return 0 }
  var sizes: i128 = 0
  for drawer in drawers.all { sizes += drawer.stock.sizes.size }
  in_all = Size(min(sizes, max_teeth))
  in_each = Size(min(sizes / drawers.all.size, max_teeth))
  in_all * in_all * in_each / 12
}

// The same box gives the same train, in whatever order it's listed.
pub proof fn order_is_ignored(gears: [Gear], shuffled: [Gear], wanted: Ratio) {
  require is_permutation(gears, shuffled)
  claim best_train(gears, wanted) == best_train(shuffled, wanted)

  if best_train(gears, wanted) is some(first) and best_train(shuffled, wanted) is some(second) {
    prove is_candidate(gears, second) and is_candidate(shuffled, first)
    one_is_better(sorted_teeth(first), sorted_teeth(second), wanted)
  }
}

// The sieve is usually far quicker than the sweep, but not if the box's products lie far apart
// around the ones that are wanted. So it only gets so many steps, and then the sweep takes over.
fn search(edit contest: Contest, steps: Size) {
  proved require contest.leader is none
  claim contest.follows(old contest)
  claim every train: Train { not contest.has_challenger(train) }

  sieve(edit contest, steps) catch _ { sweep(edit contest) }
}
