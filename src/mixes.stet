// Shows that a train which meshes has both sides in one of the mixes of pitches that the sweep
// tries. A mix is the places of one to three drawers, and a side in it has one gear from each.
must only panic explicitly

import ./drawers { Drawers }
import ./gear { Gear }
import ./pairs { Pair, copies_in, sorted_teeth }
import ./swaps { three_can_swap, two_can_swap }
import ./train { Side, Teeth, Train }

// Whether one drawer has this whole side.
pub spec fn is_from(drawers: Drawers, place: Int, side: Side) -> Bool {
  0 <= place < drawers.all.size and side.is_rising() and drawers.all[place].stock.has_side(side)
}

pub spec fn is_one(drawers: Drawers, first: Int, side: Side) -> Bool {
  side.size == 1 and is_from(drawers, first, side)
}

pub spec fn is_two(drawers: Drawers, first: Int, second: Int, side: Side) -> Bool {
  if side.size != 2 or not side.is_rising() { return false }
  if first == second { return is_from(drawers, first, side) }
  any at, gear in side.gears() {
    drawers.copies_at(second, gear) > 0 and is_one(drawers, first, side.without(at))
  }
}

pub spec fn is_three(drawers: Drawers, first: Int, second: Int, third: Int, side: Side) -> Bool {
  if side.size != 3 or not side.is_rising() { return false }
  if second == third { return first == second and is_from(drawers, first, side) }
  any at, gear in side.gears() {
    drawers.copies_at(third, gear) > 0 and is_two(drawers, first, second, side.without(at))
  }
}

// Whether both of the train's sides are in this mix. Places past its number of pairs are ignored.
pub spec fn is_in_mix(drawers: Drawers, mix: Mix, train: Train) -> Bool {
  opaque
  has_side(drawers, mix, train.drivers) and has_side(drawers, mix, train.driven)
}

pub data Mix { first: Size, second: Size, third: Size }

pub spec fn has_side(drawers: Drawers, mix: Mix, side: Side) -> Bool {
  is_one(drawers, mix.first, side)
    or is_two(drawers, mix.first, mix.second, side)
    or is_three(drawers, mix.first, mix.second, mix.third, side)
}

// Whether the sweep tries this mix, for trains of this many pairs.
pub spec fn Mix.is_swept(self, count: Int, pairs: Int) -> Bool {
  @first < count
    and (pairs < 2 or @first <= @second < count)
    and (pairs < 3 or (@third < count and (@first == @second or @second < @third)))
}

pub spec fn has_a_mix(drawers: Drawers, train: Train) -> Bool {
  any mix: Mix {
    mix.is_swept(drawers.all.size, train.drivers.size) and is_in_mix(drawers, mix, train)
  }
}

// The order of a train's pairs doesn't matter, so they're swapped until they're in a mix's order.
pub proof fn no_train_is_missed(drawers: Drawers, train: Train) {
  require drawers.can_mesh(train)
  claim has_a_mix(drawers, train)

  prove every pairs: List<Pair> {
    if drawers.holds(pairs) { has_a_mix(drawers, sorted_teeth(pairs)) }
  } by {
    if pairs.size == 1 {
      prove pairs == [pairs[0]]
      one_is_mixed(drawers, pairs[0])
    } else if pairs.size == 2 {
      (a, b) = (pairs[0], pairs[1])
      prove pairs == [a, b]
      two_can_swap(a, b)
      if drawers.place_of(a.pitch) <= drawers.place_of(b.pitch) {
        two_are_mixed(drawers, a, b)
      } else {
        two_are_mixed(drawers, b, a)
      }
    } else {
      (a, b, c) = (pairs[0], pairs[1], pairs[2])
      prove pairs == [a, b, c]
      three_can_swap(a, b, c)
      if drawers.place_of(a.pitch) <= drawers.place_of(b.pitch) {
        third_finds_its_place(drawers, a, b, c)
      } else {
        third_finds_its_place(drawers, b, a, c)
      }
    }
  }
}

proof fn third_finds_its_place(drawers: Drawers, a: Pair, b: Pair, c: Pair) {
  require drawers.holds([a, b, c]), drawers.place_of(a.pitch) <= drawers.place_of(b.pitch)
  claim has_a_mix(drawers, sorted_teeth([a, b, c]))

  (i, j, k) = (drawers.place_of(a.pitch), drawers.place_of(b.pitch), drawers.place_of(c.pitch))
  three_can_swap(a, b, c)
  if i == j or j < k {
    three_are_mixed(drawers, a, b, c)
  } else if j == k {
    three_can_swap(b, a, c)
    three_are_mixed(drawers, b, c, a)
  } else if i <= k {
    three_are_mixed(drawers, a, c, b)
  } else {
    three_can_swap(a, c, b)
    three_are_mixed(drawers, c, a, b)
  }
}

proof fn one_is_mixed(drawers: Drawers, a: Pair) {
  require drawers.holds([a])
  claim has_a_mix(drawers, sorted_teeth([a]))

  drawers.holds_each_pair([a], 0)
  mix = Mix { first: Size(drawers.place_of(a.pitch)), second: 0, third: 0 }
  prove is_in_mix(drawers, mix, sorted_teeth([a]))
}

proof fn two_are_mixed(drawers: Drawers, a: Pair, b: Pair) {
  require drawers.holds([a, b]), drawers.place_of(a.pitch) <= drawers.place_of(b.pitch)
  claim has_a_mix(drawers, sorted_teeth([a, b]))

  (i, j) = (drawers.place_of(a.pitch), drawers.place_of(b.pitch))
  drawers.holds_each_pair([a, b], 0)
  drawers.holds_each_pair([a, b], 1)
  prove copies_in([a, b], Gear { teeth: b.driver, pitch: b.pitch })
    <= drawers.copies_at(j, b.driver)
  prove copies_in([a, b], Gear { teeth: b.driven, pitch: b.pitch })
    <= drawers.copies_at(j, b.driven)
  two_make_a_side(drawers, i, j, a.driver, b.driver)
  two_make_a_side(drawers, i, j, a.driven, b.driven)
  prove is_in_mix(drawers, Mix { first: Size(i), second: Size(j), third: 0 }, sorted_teeth([a, b]))
}

proof fn three_are_mixed(drawers: Drawers, a: Pair, b: Pair, c: Pair) {
  spec i = drawers.place_of(a.pitch)
  spec j = drawers.place_of(b.pitch)
  spec k = drawers.place_of(c.pitch)

  require drawers.holds([a, b, c]), i == j or i < j < k

  claim has_a_mix(drawers, sorted_teeth([a, b, c]))

  pairs = [a, b, c]
  drawers.holds_each_pair(pairs, 0)
  drawers.holds_each_pair(pairs, 1)
  drawers.holds_each_pair(pairs, 2)
  prove copies_in(pairs, Gear { teeth: b.driver, pitch: b.pitch }) <= drawers.copies_at(j, b.driver)
  prove copies_in(pairs, Gear { teeth: b.driven, pitch: b.pitch }) <= drawers.copies_at(j, b.driven)
  prove copies_in(pairs, Gear { teeth: c.driver, pitch: c.pitch }) <= drawers.copies_at(k, c.driver)
  prove copies_in(pairs, Gear { teeth: c.driven, pitch: c.pitch }) <= drawers.copies_at(k, c.driven)
  three_make_a_side(drawers, i, j, k, a.driver, b.driver, c.driver)
  three_make_a_side(drawers, i, j, k, a.driven, b.driven, c.driven)
  mix = Mix { first: Size(i), second: Size(j), third: Size(k) }
  prove is_in_mix(drawers, mix, sorted_teeth(pairs))
}

proof fn two_make_a_side(drawers: Drawers, i: Int, j: Int, a: Teeth, b: Teeth) {
  require drawers.copies_at(i, a) > 0, drawers.copies_at(j, b) > Int(i == j and a == b)
  claim is_two(drawers, i, j, Side.sorted([a, b]))

  prove Side.sorted([a, b]).without(Int(a <= b)) == Side.of([a])
}

proof fn three_make_a_side(drawers: Drawers, i: Int, j: Int, k: Int, a: Teeth, b: Teeth, c: Teeth) {
  require i == j or i < j < k
  require drawers.copies_at(i, a) > 0, drawers.copies_at(j, b) > Int(i == j and a == b)
  require drawers.copies_at(k, c) > Int(i == k and a == c) + Int(j == k and b == c)
  claim is_three(drawers, i, j, k, Side.sorted([a, b, c]))

  two_make_a_side(drawers, i, j, a, b)
  (side, at) = (Side.sorted([a, b, c]), Int(a <= c) + Int(b <= c))
  prove side.gears()[at] == c and side.without(at) == Side.sorted([a, b])
}
