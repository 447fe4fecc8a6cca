// Finds the best train in a box.
must only panic explicitly

import ./contest { Contest }
import ./sieve { sieve }
import ./stock { Stock }
import ./sweep { sweep }
import ./train { Ratio, Teeth, Train }

// Returns none if the box has too few gears for one pair.
pub fn best_train(gears: [Teeth], wanted: Ratio) -> Train? {
  claim if result is some(found) {
    every size: Teeth {
      (found.drivers.gears() + found.driven.gears()).count(gear => gear == size)
        <= gears.count(gear => gear == size)
    }
  }

  // The sweep's lists are all that could fill the memory.
  claim every Stock.longer_sides returned sides { sides.size <= 1 << 24 }

  var contest = Contest(Stock(gears), wanted)

  // The sweep takes about the same time on any box with this many sizes. A budget of one step for
  // every two of its sides adds about a fifth to that, if the sieve gives up.
  sizes = contest.stock.sizes.size
  search(edit contest, sizes * sizes * sizes / 12)
  contest.leader
}

// The sieve is usually far quicker than the sweep, but not if the box's products lie far apart
// around the ones that are wanted. So it only gets so many steps, and then the sweep takes over.
fn search(edit contest: Contest, steps: Size) {
  proved require contest.leader is none
  claim contest.follows(old contest)
  claim every train: Train { not contest.has_challenger(train) }

  sieve(edit contest, steps) catch _ { sweep(edit contest) }
}
