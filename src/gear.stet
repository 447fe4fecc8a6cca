// Gears that have pitches, and the pairs that they make.
must only panic explicitly

import ./train { Side, Teeth, Train, max_pairs }

// A pitch's name, in lower case. An unmarked gear's is empty, which sorts before the others.
pub type Pitch = Text

pub data Gear { teeth: Teeth, pitch: Pitch }

pub spec fn count_of_pitch(gears: [Gear], pitch: Pitch) -> Int {
  gears.count(gear => gear.pitch == pitch)
}

// Returns each gear that's the only one of its pitch, in order of pitch.
pub fn alone_in(gears: [Gear]) -> List<Gear> {
  claim every gear: Gear {
    result.has(gear) == (gears.has(gear) and count_of_pitch(gears, gear.pitch) == 1)
  }

  claim every j in 0..result.size {
    every i in 0..j { result[i].pitch < result[j].pitch }
  }

  by_pitch = teeth_by_pitch(gears)
  pitches = pitches_in(by_pitch)
  var alone = List<Gear>()
  for at, pitch in pitches {
    invariant every gear: Gear {
      alone.has(gear) == (pitches[..at].has(gear.pitch) and is_only(by_pitch, gear))
    }

    invariant every j in 0..alone.size {
      every i in 0..j { alone[i].pitch < alone[j].pitch }
    }

    if by_pitch.get(pitch) is some([teeth]) { alone.push(Gear { teeth, pitch }) }
  }

  alone
}

spec fn is_only(by_pitch: Map<Pitch, List<Teeth>>, gear: Gear) -> Bool {
  by_pitch.get(gear.pitch) is some(teeth) and teeth.size == 1 and teeth[0] == gear.teeth
}

pub fn pitches_in(by_pitch: Map<Pitch, List<Teeth>>) -> List<Pitch> {
  claim every pitch: Pitch { result.has(pitch) == by_pitch.has(pitch) }
  claim every j in 0..result.size {
    every i in 0..j { result[i] < result[j] }
  }

  by_pitch.keys().sorted()
}

pub fn teeth_by_pitch(gears: [Gear]) -> Map<Pitch, List<Teeth>> {
  claim every pitch: Pitch {
    count_of_pitch(gears, pitch) == if result.get(pitch) is some(teeth) { teeth.size } else { 0 }
  }

  claim every gear: Gear {
    gears.count(owned => owned == gear)
      == if result.get(gear.pitch) is some(teeth) {
        teeth.count(size => size == gear.teeth)
      } else {
        0
      }
  }

  var by_pitch = Map<Pitch, List<Teeth>>()
  for gear in gears { by_pitch.get_or_insert(gear.pitch, []).push(gear.teeth) }
  by_pitch
}

// Both gears have the one pitch, so a pair always meshes.
pub data Pair { driver: Teeth, driven: Teeth, pitch: Pitch }

pub fn Pair.copies_of(self, gear: Gear) -> Int {
  if gear.pitch != @pitch { return 0 }
  Int(@driver == gear.teeth) + Int(@driven == gear.teeth)
}

// The tooth counts of these pairs, in the same order.
pub fn teeth_in(pairs: [Pair]) -> Train {
  require pairs.size <= max_pairs
  claim result.drivers.size == pairs.size and result.driven.size == pairs.size
  claim every at, pair in pairs {
    result.drivers.gears()[at] == pair.driver and result.driven.gears()[at] == pair.driven
  }

  var drivers = Side.empty(), driven = Side.empty()
  for pair in pairs {
    drivers = drivers.plus(pair.driver)
    driven = driven.plus(pair.driven)
  }

  Train { drivers, driven }
}

// The same, with each side in rising order. That's how the searches and the tie rules see a train.
pub spec fn sorted_teeth(pairs: [Pair]) -> Train {
  require 1 <= pairs.size <= max_pairs

  teeth = teeth_in(pairs)
  Train { drivers: Side.sorted(teeth.drivers.gears()), driven: Side.sorted(teeth.driven.gears()) }
}

// Of the ways to arrange the same tooth counts, the one for which this is least is shown.
pub spec fn rank_of(pairs: [Pair]) -> (List<Teeth>, List<Pitch>) {
  (pairs.map(pair => pair.driven), pairs.map(pair => pair.pitch))
}

// Whether these are one to three pairs, and the box has a gear for each place in them.
pub spec fn is_in_box(gears: [Gear], pairs: [Pair]) -> Bool {
  1 <= pairs.size <= 3 and every gear: Gear {
    pairs.sum(pair => pair.copies_of(gear)) <= gears.count(owned => owned == gear)
  }
}

pub spec fn copies_in(pairs: [Pair], gear: Gear) -> Int { pairs.sum(pair => pair.copies_of(gear)) }

pub proof fn rising_drivers_stay(pairs: [Pair]) {
  require 1 <= pairs.size <= max_pairs, teeth_in(pairs).drivers.is_rising()
  claim sorted_teeth(pairs).drivers == teeth_in(pairs).drivers
}

pub proof fn teeth_are_counted(pairs: [Pair], size: Teeth) {
  require 1 <= pairs.size <= max_pairs
  claim sorted_teeth(pairs).copies_of(size)
    == pairs.sum(pair => Int(pair.driver == size) + Int(pair.driven == size))

  teeth = teeth_in(pairs)
  prove teeth.drivers.gears() == pairs.map(pair => pair.driver)
  prove teeth.driven.gears() == pairs.map(pair => pair.driven)
}

// Whether they have the same gears, on the same sides.
pub spec fn are_alike(a: [Pair], b: [Pair]) -> Bool {
  1 <= a.size <= max_pairs
    and b.size == a.size
    and sorted_teeth(a) == sorted_teeth(b)
    and every gear: Gear { copies_in(a, gear) == copies_in(b, gear) }
}

pub proof fn two_can_swap(a: Pair, b: Pair) { claim are_alike([a, b], [b, a]) }

pub proof fn three_can_swap(a: Pair, b: Pair, c: Pair) {
  claim are_alike([a, b, c], [b, a, c]) and are_alike([a, b, c], [a, c, b])
}

// The same pairs, smallest driver first.
pub spec fn by_driver(pairs: [Pair]) -> [Pair] {
  require 1 <= pairs.size <= max_pairs
  claim are_alike(pairs, result) and teeth_in(result).drivers == sorted_teeth(pairs).drivers

  if pairs.size == 1 { return pairs }
  (a, b) = if pairs[0].driver <= pairs[1].driver {
    (pairs[0], pairs[1])
  } else {
    (pairs[1], pairs[0])
  }

  if pairs.size == 2 { return [a, b] }
  c = pairs[2]
  if c.driver < a.driver { [c, a, b] } else if c.driver < b.driver { [a, c, b] } else { [a, b, c] }
}
