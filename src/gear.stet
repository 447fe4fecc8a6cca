// Gears that have pitches, and the pairs that they make.
must only panic explicitly

import ./train { Side, Teeth, Train, max_pairs }

// A pitch's name, in lower case. An unmarked gear's is empty, which sorts before the others.
pub type Pitch = Text

pub data Gear { teeth: Teeth, pitch: Pitch }

pub spec fn count_of_pitch(gears: [Gear], pitch: Pitch) -> Int {
  gears.count(gear => gear.pitch == pitch)
}

// Returns each gear that's the only one of its pitch, in order of pitch.
pub fn alone_in(gears: [Gear]) -> List<Gear> {
  claim every gear: Gear {
    result.has(gear) == (gears.has(gear) and count_of_pitch(gears, gear.pitch) == 1)
  }

  claim every j in 0..result.size {
    every i in 0..j { result[i].pitch < result[j].pitch }
  }

  by_pitch = teeth_by_pitch(gears)
  var alone = List<Gear>()
  for pitch in by_pitch.keys().sorted() {
    if by_pitch.get(pitch) is some([teeth]) { alone.push(Gear { teeth, pitch }) }
  }

  alone
}

pub fn teeth_by_pitch(gears: [Gear]) -> Map<Pitch, List<Teeth>> {
  var by_pitch = Map<Pitch, List<Teeth>>()
  for gear in gears { by_pitch.get_or_insert(gear.pitch, []).push(gear.teeth) }
  by_pitch
}

// Both gears have the one pitch, so a pair always meshes.
pub data Pair { driver: Teeth, driven: Teeth, pitch: Pitch }

pub fn Pair.copies_of(self, gear: Gear) -> Int {
  if gear.pitch != @pitch { return 0 }
  Int(@driver == gear.teeth) + Int(@driven == gear.teeth)
}

// The tooth counts of these pairs, in the same order.
pub fn teeth_in(pairs: [Pair]) -> Train {
  require pairs.size <= max_pairs

  var drivers = Side.empty(), driven = Side.empty()
  for pair in pairs {
    drivers = drivers.plus(pair.driver)
    driven = driven.plus(pair.driven)
  }

  Train { drivers, driven }
}

// The same, with each side in rising order. That's how the searches and the tie rules see a train.
pub spec fn sorted_teeth(pairs: [Pair]) -> Train {
  require 1 <= pairs.size <= max_pairs

  teeth = teeth_in(pairs)
  Train { drivers: Side.sorted(teeth.drivers.gears()), driven: Side.sorted(teeth.driven.gears()) }
}

// Of the ways to arrange the same tooth counts, the one for which this is least is shown.
pub spec fn rank_of(pairs: [Pair]) -> (List<Teeth>, List<Pitch>) {
  (pairs.map(pair => pair.driven), pairs.map(pair => pair.pitch))
}

// Whether these are one to three pairs, and the box has a gear for each place in them.
pub spec fn is_in_box(gears: [Gear], pairs: [Pair]) -> Bool {
  1 <= pairs.size <= 3 and every gear: Gear {
    pairs.sum(pair => pair.copies_of(gear)) <= gears.count(owned => owned == gear)
  }
}
