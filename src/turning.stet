// Which way the ornament turns, and what to do if that's the wrong way.
must only panic explicitly

import ./gear { Gear, Pitch, count_of_gear }
import ./pairs { Pair, copies_in }
import ./train { Teeth, max_pairs }

// How the ornament turns, compared with the motor as it runs now.
pub type Way = same | opposite

// A gear to set between the two of `pairs[place]`, and so of that pair's pitch.
pub data Idler { teeth: Teeth, place: Size }

pub type Reversal = not_needed | by_idler(Idler) | by_motor

// Whether its idler, if it has one, goes in one of these pairs.
pub fn Reversal.fits(self, pairs: [Pair]) -> Bool {
  if self is :by_idler(idler) { idler.place < pairs.size } else { true }
}

// Follows the turning from the motor to the ornament. It's reversed wherever two gears touch.
pub spec fn way_after(pairs: [Pair], reversal: Reversal) -> Way {
  if pairs.is_empty() {
    return if reversal is :by_motor { :opposite } else { :same }
  }

  last = pairs.size - 1
  driver = way_after(pairs[..last], reversal)
  has_idler = reversal is :by_idler(idler) and idler.place == last
  if has_idler { driver.reversed().reversed() } else { driver.reversed() }
}

spec fn Way.reversed(self) -> Way {
  if self is :same { :opposite } else { :same }
}

// Whether the box has a copy of this gear that the pairs don't use.
spec fn is_spare(gears: [Gear], pairs: [Pair], gear: Gear) -> Bool {
  copies_in(pairs, gear) < count_of_gear(gears, gear)
}

// Returns what has to be done for these pairs to turn the ornament this way, if one was asked for.
pub fn reversal_for(gears: [Gear], pairs: [Pair], way: Way?) -> Reversal {
  require pairs.size <= max_pairs

  // Doing it turns the ornament as asked, and nothing is called for unless it's needed.
  claim if way is some(wanted) { way_after(pairs, result) == wanted }
  claim (result is :not_needed) == (way is none or way == way_after(pairs, :not_needed))

  // The box has the idler, in its pair's pitch, besides all of the train's gears.
  claim result.fits(pairs)
  claim if result is :by_idler(Idler { teeth, place }) {
    is_spare(gears, pairs, Gear { teeth, pitch: pairs[place].pitch })
  }

  // If any gear would do, there's an idler. It's the smallest, and in the first pair for that size.
  claim every place, pair in pairs {
    every teeth: Teeth {
      if result is not :not_needed and is_spare(gears, pairs, Gear { teeth, pitch: pair.pitch }) {
        result is :by_idler(chosen) and (chosen.teeth, chosen.place) <= (teeth, place)
      }
    }
  }

  asked = way else return :not_needed
  as_built: Way = if pairs.size % 2 == 0 { :same } else { :opposite }

  // An idler in any pair reverses the ornament, and so does reversing the motor.
  prove every reversal: Reversal {
    if reversal.fits(pairs) {
      (way_after(pairs, reversal) == as_built) == (reversal is :not_needed)
    }
  }

  if asked == as_built { return :not_needed }
  if smallest_idler(gears, pairs) is some(idler) { :by_idler(idler) } else { :by_motor }
}

fn smallest_idler(gears: [Gear], pairs: [Pair]) -> Idler? {
  require pairs.size <= max_pairs

  var best: Idler? = none
  for place, pair in pairs {
    teeth = smallest_spare(gears, pairs, pair.pitch) else continue
    if best is some(earlier) and earlier.teeth <= teeth { continue }
    best = Idler { teeth, place }
  }

  best
}

// Returns the smallest gear of this pitch that the pairs leave in the box.
fn smallest_spare(gears: [Gear], pairs: [Pair], pitch: Pitch) -> Teeth? {
  require pairs.size <= max_pairs
  claim if result is some(teeth) { is_spare(gears, pairs, Gear { teeth, pitch }) }
  claim every teeth: Teeth {
    if is_spare(gears, pairs, Gear { teeth, pitch }) { result is some(least) and least <= teeth }
  }

  // Only the train's own gears are passed over, so the box is counted seven times at most.
  meshing = gears.filter(gear => gear.pitch == pitch).sorted_by(gear => gear.teeth)
  prove every gear: Gear {
    meshing.has(gear) == (gears.has(gear) and gear.pitch == pitch)
  }

  prove every gear: Gear {
    if is_spare(gears, pairs, gear) { gears.has(gear) }
  }

  for at, gear in meshing {
    invariant every passed in meshing[..at] { not is_spare(gears, pairs, passed) }

    if pairs.sum(pair => pair.copies_of(gear)) < gears.count(owned => owned == gear) {
      return gear.teeth
    }
  }

  none
}
