// Gears that have pitches, and the pairs that they make.
must not panic

import ./train { Side, Teeth, Train, max_pairs }

// A pitch's name, in lower case. An unmarked gear's is empty, which sorts before the others.
pub type Pitch = Text

pub data Gear { teeth: Teeth, pitch: Pitch }

// Both gears have the one pitch, so a pair always meshes.
pub data Pair { driver: Teeth, driven: Teeth, pitch: Pitch }

pub fn Pair.copies_of(self, gear: Gear) -> Int {
  if gear.pitch != @pitch { return 0 }
  Int(@driver == gear.teeth) + Int(@driven == gear.teeth)
}

// The tooth counts of these pairs, in the same order.
pub fn teeth_in(pairs: [Pair]) -> Train {
  require pairs.size <= max_pairs

  var drivers = Side.empty(), driven = Side.empty()
  for pair in pairs {
    drivers = drivers.plus(pair.driver)
    driven = driven.plus(pair.driven)
  }

  Train { drivers, driven }
}
