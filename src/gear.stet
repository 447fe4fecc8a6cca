// Gears that have pitches, and the pairs that they make.
must not panic

import ./train { Side, Teeth, Train, max_pairs }

// A pitch's name, in lower case. An unmarked gear's is empty, which sorts before the others.
pub type Pitch = Text

pub data Gear { teeth: Teeth, pitch: Pitch }

// Both gears have the one pitch, so a pair always meshes.
pub data Pair { driver: Teeth, driven: Teeth, pitch: Pitch }

pub fn Pair.copies_of(self, gear: Gear) -> Int {
  if gear.pitch != @pitch { return 0 }
  Int(@driver == gear.teeth) + Int(@driven == gear.teeth)
}

// The tooth counts of these pairs, in the same order.
pub fn teeth_in(pairs: [Pair]) -> Train {
  require pairs.size <= max_pairs

  var drivers = Side.empty(), driven = Side.empty()
  for pair in pairs {
    drivers = drivers.plus(pair.driver)
    driven = driven.plus(pair.driven)
  }

  Train { drivers, driven }
}

// The same, with each side in rising order. That's how the searches and the tie rules see a train.
pub spec fn sorted_teeth(pairs: [Pair]) -> Train {
  require 1 <= pairs.size <= max_pairs

  teeth = teeth_in(pairs)
  Train { drivers: Side.sorted(teeth.drivers.gears()), driven: Side.sorted(teeth.driven.gears()) }
}

// Of the ways to arrange the same tooth counts, the one for which this is least is shown.
pub spec fn rank_of(pairs: [Pair]) -> (List<Teeth>, List<Pitch>) {
  (pairs.map(pair => pair.driven), pairs.map(pair => pair.pitch))
}

// Whether these are one to three pairs, and the box has a gear for each place in them.
pub spec fn is_in_box(gears: [Gear], pairs: [Pair]) -> Bool {
  1 <= pairs.size <= 3 and every gear: Gear {
    pairs.sum(pair => pair.copies_of(gear)) <= gears.count(owned => owned == gear)
  }
}
