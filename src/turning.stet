// Which way the ornament turns, and what to do if that's the wrong way.
must only panic explicitly

import ./gear { Gear, Pair, Pitch }
import ./train { Teeth, max_pairs }

// How the ornament turns, compared with the motor as it runs now.
pub type Way = same | opposite

// A gear to set between the two of `pairs[place]`, and so of that pair's pitch.
pub data Idler { teeth: Teeth, place: Size }

pub type Reversal = not_needed | by_idler(Idler) | by_motor

// Whether its idler, if it has one, goes in one of these pairs.
pub fn Reversal.fits(self, pairs: [Pair]) -> Bool {
  if self is :by_idler(idler) { idler.place < pairs.size } else { true }
}

// Returns what has to be done for these pairs to turn the ornament this way, if one was asked for.
pub fn reversal_for(gears: [Gear], pairs: [Pair], way: Way?) -> Reversal {
  require pairs.size <= max_pairs

  asked = way else return :not_needed
  as_built: Way = if pairs.size % 2 == 0 { :same } else { :opposite }
  if asked == as_built { return :not_needed }
  if smallest_idler(gears, pairs) is some(idler) { :by_idler(idler) } else { :by_motor }
}

fn smallest_idler(gears: [Gear], pairs: [Pair]) -> Idler? {
  require pairs.size <= max_pairs

  var best: Idler? = none
  for place, pair in pairs {
    teeth = smallest_spare(gears, pairs, pair.pitch) else continue
    if best is some(earlier) and earlier.teeth <= teeth { continue }
    best = Idler { teeth, place }
  }

  best
}

// Returns the smallest gear of this pitch that the pairs leave in the box.
fn smallest_spare(gears: [Gear], pairs: [Pair], pitch: Pitch) -> Teeth? {
  require pairs.size <= max_pairs

  // Only the train's own gears are passed over, so the box is counted seven times at most.
  for teeth in gears.filter(gear => gear.pitch == pitch).map(gear => gear.teeth).sorted() {
    gear = Gear { teeth, pitch }
    if pairs.sum(pair => pair.copies_of(gear)) < gears.count(owned => owned == gear) {
      return teeth
    }
  }

  none
}
