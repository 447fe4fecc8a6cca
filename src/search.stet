// Finds the best train in a box.
must only panic explicitly

import ./contest { Contest }
import ./stock { Stock }
import ./sweep { sweep }
import ./train { Ratio, Teeth, Train }

// Returns none if the box has too few gears for one pair.
pub fn best_train(gears: [Teeth], wanted: Ratio) -> Train? {
  claim if result is some(found) {
    every size: Teeth {
      (found.drivers.gears() + found.driven.gears()).count(gear => gear == size)
        <= gears.count(gear => gear == size)
    }
  }

  var contest = Contest(Stock(gears), wanted)
  sweep(edit contest)
  contest.leader
}
