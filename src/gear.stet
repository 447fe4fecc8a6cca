// Gears that have pitches, and how a box of them is counted and grouped.
must only panic explicitly

import ./train { Teeth }

// A pitch's name, in lower case. An unmarked gear's is empty, which sorts before the others.
pub type Pitch = Text

pub data Gear { teeth: Teeth, pitch: Pitch }

// How many of this gear the box has, with the same teeth and pitch.
pub spec fn count_of_gear(gears: [Gear], gear: Gear) -> Int { gears.count(owned => owned == gear) }

pub spec fn count_of_pitch(gears: [Gear], pitch: Pitch) -> Int {
  gears.count(gear => gear.pitch == pitch)
}

pub fn pitches_in(by_pitch: Map<Pitch, List<Teeth>>) -> List<Pitch> {
  claim every pitch: Pitch { result.has(pitch) == by_pitch.has(pitch) }
  claim every j in 0..result.size {
    every i in 0..j { result[i] < result[j] }
  }

  by_pitch.keys().sorted()
}

pub fn teeth_by_pitch(gears: [Gear]) -> Map<Pitch, List<Teeth>> {
  claim every pitch: Pitch {
    count_of_pitch(gears, pitch) == if result.get(pitch) is some(teeth) { teeth.size } else { 0 }
  }

  claim every gear: Gear {
    count_of_gear(gears, gear)
      == if result.get(gear.pitch) is some(teeth) {
        teeth.count(size => size == gear.teeth)
      } else {
        0
      }
  }

  var by_pitch = Map<Pitch, List<Teeth>>()
  for gear in gears { by_pitch.get_or_insert(gear.pitch, []).push(gear.teeth) }
  by_pitch
}
