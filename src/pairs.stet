// Pairs of gears that mesh, which are what the report shows, and how they relate to a Train.
must only panic explicitly

import ./gear { Gear, Pitch, count_of_gear }
import ./train { Side, Teeth, Train, max_pairs }

// Both gears have the one pitch, so a pair always meshes.
pub data Pair { driver: Teeth, driven: Teeth, pitch: Pitch }

pub fn Pair.copies_of(self, gear: Gear) -> Int {
  if gear.pitch != @pitch { return 0 }
  Int(@driver == gear.teeth) + Int(@driven == gear.teeth)
}

// The tooth counts of these pairs, with each side in the pairs' order.
pub fn teeth_in(pairs: [Pair]) -> Train {
  require pairs.size <= max_pairs
  claim result.drivers.size == pairs.size and result.driven.size == pairs.size
  claim every at, pair in pairs {
    result.drivers.gears()[at] == pair.driver and result.driven.gears()[at] == pair.driven
  }

  var drivers = Side.empty(), driven = Side.empty()
  for pair in pairs {
    drivers = drivers.plus(pair.driver)
    driven = driven.plus(pair.driven)
  }

  Train { drivers, driven }
}

// The same, with each side in rising order. That's how the searches and the tie rules see a train.
pub spec fn sorted_teeth(pairs: [Pair]) -> Train {
  require 1 <= pairs.size <= max_pairs

  teeth = teeth_in(pairs)
  Train { drivers: Side.sorted(teeth.drivers.gears()), driven: Side.sorted(teeth.driven.gears()) }
}

// Of the ways to arrange the same tooth counts, the one for which this is least is shown.
pub spec fn rank_of(pairs: [Pair]) -> (List<Teeth>, List<Pitch>) {
  (pairs.map(pair => pair.driven), pairs.map(pair => pair.pitch))
}

// How many of this gear the pairs use.
pub spec fn copies_in(pairs: [Pair], gear: Gear) -> Int { pairs.sum(pair => pair.copies_of(gear)) }

// Whether these are one to three pairs, and the box has a gear for each place in them.
pub spec fn is_in_box(gears: [Gear], pairs: [Pair]) -> Bool {
  1 <= pairs.size <= 3 and every gear: Gear { copies_in(pairs, gear) <= count_of_gear(gears, gear) }
}

pub proof fn rising_drivers_stay(pairs: [Pair]) {
  require 1 <= pairs.size <= max_pairs, teeth_in(pairs).drivers.is_rising()
  claim sorted_teeth(pairs).drivers == teeth_in(pairs).drivers
}

pub proof fn teeth_are_counted(pairs: [Pair], size: Teeth) {
  require 1 <= pairs.size <= max_pairs
  claim sorted_teeth(pairs).copies_of(size)
    == pairs.sum(pair => Int(pair.driver == size) + Int(pair.driven == size))

  teeth = teeth_in(pairs)
  prove teeth.drivers.gears() == pairs.map(pair => pair.driver)
  prove teeth.driven.gears() == pairs.map(pair => pair.driven)
}
