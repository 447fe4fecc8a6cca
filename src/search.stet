// Finds the best train in a box.
must only panic explicitly

import ./stock { Stock }
import ./train { Ratio, Side, Teeth, Train, max_pairs }

// Returns none if the box has too few gears for one pair.
pub fn best_train(gears: [Teeth], wanted: Ratio) -> Train? {
  claim if result is some(found) {
    every size: Teeth { found.copies_of(size) <= gears.count(gear => gear == size) }
  }

  stock = Stock(gears)
  var best: Train? = none, sides: List<Side> = [Side.empty()]
  for _ in 0..max_pairs {
    sides = stock.longer_sides(sides)
    for drivers in sides {
      for driven in sides {
        train = Train { drivers, driven }
        if best is some(leader) and not train.beats(leader, wanted) { continue }
        if stock.can_build(train) { best = train }
      }
    }
  }

  best
}
