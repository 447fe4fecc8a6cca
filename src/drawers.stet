// The box sorted by pitch, and the ways in which a train's tooth counts can be made to mesh.
//
// The drawers *hold* pairs, which have their pitches, and *can mesh* a train, which has none yet.
// Those are terms for claims, and the function that works each one out starts with `check_`.
must only panic explicitly

import ./gear { Gear, Pitch, count_of_gear, count_of_pitch, pitches_in, teeth_by_pitch }
import ./pairs { Pair, copies_in, is_in_box, rank_of, sorted_teeth, teeth_are_counted, teeth_in }
import ./stock { Stock }
import ./swaps { by_driver }
import ./train { Side, Teeth, Train }

// All the gears of one pitch, which are kept in two forms. The searches use `stock`, which says at
// once how many there are of a size. `teeth` is the plain list that it was made from, so that
// `pooled` only has to join the drawers' lists, and a proof can pick two gears from one.
pub type Drawer { pub readonly pitch: Pitch, pub readonly stock: Stock, teeth: List<Teeth> }
  claim @teeth.size >= 2
  claim every size: Teeth { @stock.copies[size] == @teeth.count(gear => gear == size) }

// They're in order of pitch. A gear that's the only one of its pitch is no use, and is left out.
pub type Drawers { pub readonly all: List<Drawer> }
  claim are_by_pitch(@all)

spec fn are_by_pitch(drawers: [Drawer]) -> Bool {
  every j in 0..drawers.size {
    every i in 0..j { drawers[i].pitch < drawers[j].pitch }
  }
}

// Whether these are one to three pairs, and the drawers have a gear for each place in them.
pub spec fn Drawers.holds(self, pairs: [Pair]) -> Bool {
  1 <= pairs.size <= 3 and every gear: Gear { copies_in(pairs, gear) <= @copies_of(gear) }
}

// Whether the drawers hold pairs that have this train's tooth counts.
pub spec fn Drawers.can_mesh(self, train: Train) -> Bool {
  opaque
  any pairs: List<Pair> { @holds(pairs) and sorted_teeth(pairs) == train }
}

// The place of this pitch's drawer, or the number of drawers if it has none.
pub spec fn Drawers.place_of(self, pitch: Pitch) -> Int {
  claim 0 <= result <= @all.size
  claim every at, drawer in @all { (drawer.pitch == pitch) == (at == result) }

  @all.find_where(drawer => drawer.pitch == pitch) else @all.size
}

// How many gears of this size the drawer at this place has, if there is one.
pub spec fn Drawers.copies_at(self, place: Int, size: Teeth) -> Int {
  if 0 <= place < @all.size { @all[place].stock.copies[size] } else { 0 }
}

// Whether the drawers have just this box's gears, apart from those that are alone.
pub spec fn Drawers.are_filled_from(self, gears: [Gear]) -> Bool {
  every gear: Gear {
    @copies_of(gear)
      == if count_of_pitch(gears, gear.pitch) >= 2 { count_of_gear(gears, gear) } else { 0 }
  }
}

pub fn Drawers.new(gears: [Gear]) -> Drawers {
  claim result.are_filled_from(gears)
  claim result.all.is_empty() == every pitch: Pitch { count_of_pitch(gears, pitch) < 2 }

  by_pitch = teeth_by_pitch(gears)
  pitches = pitches_in(by_pitch)
  var all = List<Drawer>()
  for at, pitch in pitches {
    invariant are_by_pitch(all)
    invariant every drawer in all {
      pitches[..at].has(drawer.pitch) and by_pitch.get(drawer.pitch) == drawer.teeth
    }

    invariant every done in pitches[..at] {
      count_of_pitch(gears, done) < 2 or any drawer in all { drawer.pitch == done }
    }

    prove every drawer in all { drawer.pitch < pitch }
    if by_pitch.get(pitch) is some(teeth) and teeth.size >= 2 {
      all.push(Drawer { pitch, stock: Stock(teeth), teeth })
    }
  }

  prove if all.size > 0 { count_of_pitch(gears, all[0].pitch) >= 2 }
  Drawers { all }
}

// Leaving out the gears that are alone loses no train.
pub proof fn Drawers.holds_the_box(self, gears: [Gear], pairs: [Pair]) {
  require @are_filled_from(gears)
  claim @holds(pairs) == is_in_box(gears, pairs)

  prove every pair in pairs {
    if is_in_box(gears, pairs) { count_of_pitch(gears, pair.pitch) >= 2 }
  } by {
    driver = Gear { teeth: pair.driver, pitch: pair.pitch }
    driven = Gear { teeth: pair.driven, pitch: pair.pitch }
    prove count_of_gear(gears, driver) >= 1 + Int(driver == driven)
    prove count_of_gear(gears, driven) >= 1
  }
}

// There's a train just when there's a drawer.
pub proof fn Drawers.can_mesh_a_train(self) {
  claim (@all.size > 0) == any train: Train { @can_mesh(train) }

  prove every pairs: List<Pair> {
    if @holds(pairs) { @all.size > 0 }
  } by {
    @holds_each_pair(pairs, 0)
  }

  if @all.first() is some(drawer) {
    own = [Pair { driver: drawer.teeth[0], driven: drawer.teeth[1], pitch: drawer.pitch }]
    prove @can_mesh(sorted_teeth(own))
  }
}

// How many gears of this size are in the drawers at these places, which needn't all differ.
spec fn Drawers.copies_among(self, places: (Int, Int, Int), end: Int, size: Teeth) -> Int {
  (i, j, k) = places
  (if i < end { @copies_at(i, size) } else { 0 })
    + (if j < end and j != i { @copies_at(j, size) } else { 0 })
    + (if k < end and k != i and k != j { @copies_at(k, size) } else { 0 })
}

// Returns all of their gears together, as if any two could mesh.
pub fn Drawers.pooled(self) -> Stock {
  claim every train: Train {
    if @can_mesh(train) { result.has_train(train) }
  }

  var teeth = List<Teeth>()
  for at, drawer in @all {
    invariant every places: (Int, Int, Int), size: Teeth {
      @copies_among(places, at, size) <= teeth.count(gear => gear == size)
    }

    teeth.extend(drawer.teeth)
  }

  stock = Stock(teeth)
  prove every pairs: List<Pair>, size: Teeth {
    if @holds(pairs) { sorted_teeth(pairs).copies_of(size) <= stock.copies[size] }
  } by {
    @uses_three_drawers(pairs, size)
  }

  stock
}

spec fn Drawers.places_of(self, pairs: [Pair]) -> (Int, Int, Int) {
  require pairs.size > 0

  (
    @place_of(pairs[0].pitch),
    @place_of(pairs[pairs.size / 2].pitch),
    @place_of(pairs[pairs.size - 1].pitch),
  )
}

// The first, middle and last pair are all that there are, so their drawers have every gear.
proof fn Drawers.uses_three_drawers(self, pairs: [Pair], size: Teeth) {
  require @holds(pairs)
  claim sorted_teeth(pairs).copies_of(size) <= @copies_among(@places_of(pairs), @all.size, size)

  first = Gear { teeth: size, pitch: pairs[0].pitch }
  middle = Gear { teeth: size, pitch: pairs[pairs.size / 2].pitch }
  last = Gear { teeth: size, pitch: pairs[pairs.size - 1].pitch }
  prove copies_in(pairs, first) <= @copies_of(first)
  prove copies_in(pairs, middle) <= @copies_of(middle)
  prove copies_in(pairs, last) <= @copies_of(last)
  teeth_are_counted(pairs, size)
  prove pairs.sum(pair => Int(pair.driver == size) + Int(pair.driven == size))
    == copies_in(pairs, first)
      + (if middle != first { copies_in(pairs, middle) } else { 0 })
      + (if last != first and last != middle { copies_in(pairs, last) } else { 0 })
}

pub fn Drawers.copies_of(self, gear: Gear) -> Size {
  claim result == @copies_at(@place_of(gear.pitch), gear.teeth)

  drawer = @all.first_where(drawer => drawer.pitch == gear.pitch) else return 0
  drawer.stock.copies[gear.teeth]
}

// Returns whether there are gears for all of these pairs at once.
fn Drawers.check_holds(self, pairs: [Pair]) -> Bool {
  require 1 <= pairs.size <= 3
  claim result == @holds(pairs)

  pairs.all(pair => {
    @holds_enough(pairs, Gear { teeth: pair.driver, pitch: pair.pitch })
      and @holds_enough(pairs, Gear { teeth: pair.driven, pitch: pair.pitch })
  })
}

fn Drawers.holds_enough(self, pairs: [Pair], gear: Gear) -> Bool {
  require pairs.size <= 3

  pairs.sum(pair => pair.copies_of(gear)) <= @copies_of(gear)
}

// Returns whether the box has this train's tooth counts in pairs that mesh.
pub fn Drawers.check_can_mesh(self, train: Train) -> Bool {
  proved require train.is_whole() and train.is_rising()
  claim result == @can_mesh(train)

  // With one drawer any two gears mesh, so counting them is enough, and saves making up pairs.
  [only] = @all else return @arrange(train) is not none
  proof @one_pitch_meshes(train)
  only.stock.has_train(train)
}

proof fn Drawers.one_pitch_meshes(self, train: Train) {
  require @all.size == 1, train.is_whole(), train.is_rising()
  claim @all[0].stock.has_train(train) == @can_mesh(train)

  prove every pairs: List<Pair>, size: Teeth {
    if @holds(pairs) {
      sorted_teeth(pairs).copies_of(size) <= @all[0].stock.copies[size]
    }
  } by {
    @uses_three_drawers(pairs, size)
  }

  pairs = range_list(0, train.drivers.size).map(at => Pair {
    driver: train.drivers.gears()[at],
    driven: train.driven.gears()[at],
    pitch: @all[0].pitch,
  })

  prove teeth_in(pairs) == train and sorted_teeth(pairs) == train
  prove if @all[0].stock.has_train(train) { @holds(pairs) }
}

// Whether the drawers hold these pairs, and they show this train with its drivers in order.
pub spec fn Drawers.is_way(self, train: Train, pairs: [Pair]) -> Bool {
  @holds(pairs) and sorted_teeth(pairs) == train and teeth_in(pairs).drivers == train.drivers
}

// Returns pairs that mesh and have this train's tooth counts, if the box has any. The drivers keep
// their order. Of several ways, it picks the smallest driven gears first, and then the first
// pitches.
pub fn Drawers.arrange(self, train: Train) -> List<Pair>? {
  proved require train.is_whole() and train.is_rising()
  claim (result is not none) == @can_mesh(train)
  claim if result is some(found) { @is_way(train, found) }
  claim every other: List<Pair> {
    if result is some(found) and @is_way(train, other) { rank_of(found) <= rank_of(other) }
  }

  orders = train.driven.orders()
  for at, driven in orders {
    invariant every other: List<Pair> {
      if @is_way(train, other) { not orders[..at].has(teeth_in(other).driven) }
    }

    if @choose_pitches(train.drivers, driven) is some(pairs) { return pairs }
  }

  prove every pairs: List<Pair> {
    if @holds(pairs) { sorted_teeth(pairs) != train }
  } by {
    prove not @is_way(train, by_driver(pairs))
  }

  none
}

// Whether the drawers hold these pairs, and they have just these gears in this order.
spec fn Drawers.is_match(self, drivers: Side, driven: Side, pairs: [Pair]) -> Bool {
  @holds(pairs) and teeth_in(pairs) == Train { drivers, driven }
}

// Returns the pairs that match these gears one to one, in the first pitches that the box allows.
fn Drawers.choose_pitches(self, drivers: Side, driven: Side) -> List<Pair>? {
  require drivers.size >= 1, driven.size == drivers.size
  claim if result is some(found) { @is_match(drivers, driven, found) }
  claim every other: List<Pair> {
    if @is_match(drivers, driven, other) { result is some(found) and is_no_later(found, other) }
  }

  // Each pair is first looked for by itself, so that a hopeless one doesn't start the loops.
  firsts = @pairs_at(drivers, driven, 0)
  if firsts.is_empty() { return none }
  if drivers.size == 1 { return [firsts[0]] }
  seconds = @pairs_at(drivers, driven, 1)
  thirds = if drivers.size == 3 { @pairs_at(drivers, driven, 2) } else { [] }
  if drivers.size == 3 and thirds.is_empty() { return none }

  // A pair may have to give up its first pitch, if a later pair needs the same gear.
  for i, first in firsts {
    invariant every other: List<Pair> {
      if @is_match(drivers, driven, other) { not firsts[..i].has(other[0]) }
    }

    for j, second in seconds {
      invariant every other: List<Pair> {
        if @is_match(drivers, driven, other) and other[0] == first {
          not seconds[..j].has(other[1])
        }
      }

      if not @check_holds([first, second]) { continue }
      if drivers.size == 2 { return [first, second] }
      for k, third in thirds {
        invariant every other: List<Pair> {
          if @is_match(drivers, driven, other) and other[0] == first and other[1] == second {
            not thirds[..k].has(other[2])
          }
        }

        if @check_holds([first, second, third]) { return [first, second, third] }
      }
    }
  }

  none
}

// Compares pitches pair by pair.
spec fn is_no_later(a: [Pair], b: [Pair]) -> Bool {
  if a.size < 1 or b.size < 1 { return true }
  if a[0].pitch != b[0].pitch or a.size < 2 or b.size < 2 { return a[0].pitch <= b[0].pitch }
  if a[1].pitch != b[1].pitch or a.size < 3 or b.size < 3 { return a[1].pitch <= b[1].pitch }
  a[2].pitch <= b[2].pitch
}

// Returns a pair for each pitch that has both of the gears at this place, in order of pitch.
fn Drawers.pairs_at(self, drivers: Side, driven: Side, at: Size) -> List<Pair> {
  require at < drivers.size, at < driven.size
  claim every pair in result {
    pair.driver == drivers.gears()[at] and pair.driven == driven.gears()[at] and @holds([pair])
  }

  claim every other: List<Pair> {
    if @is_match(drivers, driven, other) { result.has(other[at]) }
  }

  claim every j in 0..result.size {
    every i in 0..j { result[i].pitch < result[j].pitch }
  }

  (a, b) = (drivers.gears()[at], driven.gears()[at])
  var pairs = List<Pair>()
  for place, drawer in @all {
    invariant every pair in pairs {
      pair.driver == a and pair.driven == b and @holds_pair(pair) and @place_of(pair.pitch) < place
    }

    invariant every pitch: Pitch {
      pair = Pair { driver: a, driven: b, pitch }
      if @holds_pair(pair) and @place_of(pitch) < place { pairs.has(pair) }
    }

    if drawer.stock.copies[a] > 0 and drawer.stock.copies[b] > Int(a == b) {
      pairs.push(Pair { driver: a, driven: b, pitch: drawer.pitch })
    }
  }

  prove every other: List<Pair> {
    if @is_match(drivers, driven, other) { pairs.has(other[at]) }
  } by {
    @holds_each_pair(other, at)
  }

  pairs
}

// Whether they hold this pair by itself, put in terms of its own drawer's counts.
pub spec fn Drawers.holds_pair(self, pair: Pair) -> Bool {
  place = @place_of(pair.pitch)
  @copies_at(place, pair.driver) > 0
    and @copies_at(place, pair.driven) > Int(pair.driver == pair.driven)
}

pub proof fn Drawers.holds_each_pair(self, pairs: [Pair], at: Int) {
  require @holds(pairs), 0 <= at < pairs.size
  claim @holds_pair(pairs[at])

  driver = Gear { teeth: pairs[at].driver, pitch: pairs[at].pitch }
  driven = Gear { teeth: pairs[at].driven, pitch: pairs[at].pitch }
  prove 0 < copies_in(pairs, driver) <= @copies_of(driver)
  prove Int(driver == driven) < copies_in(pairs, driven) <= @copies_of(driven)
}
