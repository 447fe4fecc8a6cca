import sim
import ./drawers { Drawers }
import ./gear { Gear }
import ./pairs { Pair }
import ./train { Side, Teeth, Train }

pub fn train_of(drivers: [Teeth], driven: [Teeth]) -> Train {
  Train { drivers: Side.of(drivers), driven: Side.of(driven) }
}

// How many gears a generated box has. A plain search can try every train in a small one.
pub type SmallBoxSize = Int where 0 <= it <= 9
pub type MediumBoxSize = Int where 10 <= it <= 20
pub type LargeBoxSize = Int where 10 <= it <= 32

// Leaves a ratio as it is, or moves it a hair either way.
pub type Nudge = Int where -1 <= it <= 1

pub type Positive = Int where it >= 1

// Small sizes make copies and ties common, and large ones strain the arithmetic.
pub table Sizes | smallest: Int | largest: Int {
  tiny          | 1             | 6
  usual         | 8             | 120
  huge          | 1615          | 1625
  all_sizes     | 1             | 1625
}

pub fn any_box(size: Size, kinds: (Sizes, Sizes)) -> List<Teeth> {
  List.filled_by(size, _ => {
    kind = sim.one_of([kinds.0, kinds.1])
    Teeth(kind.smallest + Sim.below(kind.largest - kind.smallest + 1))
  })
}

pub const round_sizes: List<Teeth> = [1, 2, 3, 4, 6, 8, 9, 12, 16, 18, 24, 27, 32, 36, 48, 54]

pub fn marked(pitch: Str, teeth: [Teeth]) -> List<Gear> {
  teeth.map(size => Gear { teeth: size, pitch })
}

pub fn pair(driver: Teeth, driven: Teeth, pitch: Str = "") -> Pair {
  Pair { driver, driven, pitch }
}

pub fn unmarked(teeth: [Teeth]) -> List<Gear> { marked("", teeth) }

pub fn one_drawer(teeth: [Teeth]) -> Drawers { Drawers(unmarked(teeth)) }

pub fn unmarked_pairs(drivers: [Teeth], driven: [Teeth]) -> List<Pair> {
  List.filled_by(drivers.size, at => pair(drivers[at], driven[at]))
}

pub const pitches: List<Text> = ["m1", "", "m0.50", "48dp", "m0.5"]
pub type PitchCount = Int where 1 <= it <= 5

// Gives each gear one of this many pitches.
pub fn in_pitches(teeth: [Teeth], count: PitchCount) -> List<Gear> {
  teeth.map(size => Gear { teeth: size, pitch: pitches[Sim.below(count)] })
}
