// Shows that a train's pairs can be put in any order, as the proofs of drawers and mixes need.
must only panic explicitly

import ./gear { Gear }
import ./pairs { Pair, copies_in, sorted_teeth, teeth_in }
import ./train { max_pairs }

// Whether they have the same gears, on the same sides.
pub spec fn are_alike(a: [Pair], b: [Pair]) -> Bool {
  1 <= a.size <= max_pairs
    and b.size == a.size
    and sorted_teeth(a) == sorted_teeth(b)
    and every gear: Gear { copies_in(a, gear) == copies_in(b, gear) }
}

pub proof fn two_can_swap(a: Pair, b: Pair) { claim are_alike([a, b], [b, a]) }

pub proof fn three_can_swap(a: Pair, b: Pair, c: Pair) {
  claim are_alike([a, b, c], [b, a, c]) and are_alike([a, b, c], [a, c, b])
}

// The same pairs, smallest driver first.
pub spec fn by_driver(pairs: [Pair]) -> [Pair] {
  require 1 <= pairs.size <= max_pairs
  claim are_alike(pairs, result) and teeth_in(result).drivers == sorted_teeth(pairs).drivers

  if pairs.size == 1 { return pairs }
  (a, b) = if pairs[0].driver <= pairs[1].driver {
    (pairs[0], pairs[1])
  } else {
    (pairs[1], pairs[0])
  }

  if pairs.size == 2 { return [a, b] }
  c = pairs[2]
  if c.driver < a.driver { [c, a, b] } else if c.driver < b.driver { [a, c, b] } else { [a, b, c] }
}
