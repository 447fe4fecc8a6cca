// Finds the gears that have nothing to mesh with, for the report's Alone lines.
must only panic explicitly

import ./gear { Gear, Pitch, count_of_pitch, pitches_in, teeth_by_pitch }
import ./train { Teeth }

// Returns each gear that's the only one of its pitch, in order of pitch.
pub fn alone_in(gears: [Gear]) -> List<Gear> {
  claim every gear: Gear {
    result.has(gear) == (gears.has(gear) and count_of_pitch(gears, gear.pitch) == 1)
  }

  claim every j in 0..result.size {
    every i in 0..j { result[i].pitch < result[j].pitch }
  }

  by_pitch = teeth_by_pitch(gears)
  pitches = pitches_in(by_pitch)
  var alone = List<Gear>()
  for at, pitch in pitches {
    invariant every gear: Gear {
      alone.has(gear) == (pitches[..at].has(gear.pitch) and is_only(by_pitch, gear))
    }

    invariant every j in 0..alone.size {
      every i in 0..j { alone[i].pitch < alone[j].pitch }
    }

    if by_pitch.get(pitch) is some([teeth]) { alone.push(Gear { teeth, pitch }) }
  }

  alone
}

spec fn is_only(by_pitch: Map<Pitch, List<Teeth>>, gear: Gear) -> Bool {
  by_pitch.get(gear.pitch) is some(teeth) and teeth.size == 1 and teeth[0] == gear.teeth
}
