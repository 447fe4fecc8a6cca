// The box sorted by pitch, and the ways in which a train's tooth counts can be made to mesh.
must only panic explicitly

import ./gear { Gear, Pair, Pitch, teeth_by_pitch }
import ./stock { Stock }
import ./train { Side, Teeth, Train }

// All the gears of one pitch.
pub type Drawer { pub readonly pitch: Pitch, pub readonly stock: Stock, teeth: List<Teeth> }

// They're in order of pitch. A gear that's the only one of its pitch is no use, and is left out.
pub type Drawers { pub readonly all: List<Drawer> }

pub fn Drawers.new(gears: [Gear]) -> Drawers {
  by_pitch = teeth_by_pitch(gears)
  var all = List<Drawer>()
  for pitch in by_pitch.keys().sorted() {
    if by_pitch.get(pitch) is some(teeth) and teeth.size >= 2 {
      all.push(Drawer { pitch, stock: Stock(teeth), teeth })
    }
  }

  Drawers { all }
}

// Returns all of their gears together, as if any two could mesh.
pub fn Drawers.pooled(self) -> Stock {
  var teeth = List<Teeth>()
  for drawer in @all { teeth.extend(drawer.teeth) }
  Stock(teeth)
}

fn Drawers.copies_of(self, gear: Gear) -> Size {
  drawer = @all.first_where(drawer => drawer.pitch == gear.pitch) else return 0
  drawer.stock.copies[gear.teeth]
}

// Returns whether there are gears for all of these pairs at once.
fn Drawers.has(self, pairs: [Pair]) -> Bool {
  pairs.all(pair => {
    @has_enough(pairs, Gear { teeth: pair.driver, pitch: pair.pitch })
      and @has_enough(pairs, Gear { teeth: pair.driven, pitch: pair.pitch })
  })
}

fn Drawers.has_enough(self, pairs: [Pair], gear: Gear) -> Bool {
  pairs.sum(pair => pair.copies_of(gear)) <= @copies_of(gear)
}

// Returns whether the box has this train's tooth counts in pairs that mesh.
pub fn Drawers.can_build(self, train: Train) -> Bool {
  if @all is [only] { only.stock.can_build(train) } else { @arrange(train) is not none }
}

// Returns pairs that mesh and have this train's tooth counts, if the box has any. The drivers keep
// their order. Of several ways, it picks the smallest driven gears first, and then the first
// pitches.
pub fn Drawers.arrange(self, train: Train) -> List<Pair>? {
  for driven in train.driven.orders() {
    if @choose_pitches(train.drivers, driven) is some(pairs) { return pairs }
  }

  none
}

// Returns the pairs that match these gears one to one, in the first pitches that the box allows.
fn Drawers.choose_pitches(self, drivers: Side, driven: Side) -> List<Pair>? {
  require drivers.size >= 1, driven.size == drivers.size

  // Each pair is first looked for by itself, so that a hopeless one doesn't start the loops.
  var choices = List<List<Pair>>()
  for at, driver in drivers.gears() {
    pairs = @pairs_of(driver, driven.gears()[at])
    if pairs.is_empty() { return none }
    choices.push(pairs)
  }

  for first in choices[0] {
    if choices.size == 1 { return [first] }
    for second in choices[1] {
      if not @has([first, second]) { continue }
      if choices.size == 2 { return [first, second] }
      for third in choices[2] {
        if @has([first, second, third]) { return [first, second, third] }
      }
    }
  }

  none
}

// Returns a pair for each pitch that has both of these gears, in order of pitch.
fn Drawers.pairs_of(self, driver: Teeth, driven: Teeth) -> List<Pair> {
  var pairs = List<Pair>()
  for drawer in @all {
    if drawer.stock.copies[driver] > 0 and drawer.stock.copies[driven] > Int(driver == driven) {
      pairs.push(Pair { driver, driven, pitch: drawer.pitch })
    }
  }

  pairs
}
