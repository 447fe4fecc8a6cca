import sim
import ./drawers { Drawers }
import ./helpers { MediumBoxSize, PitchCount, Sizes, any_box, in_pitches, one_drawer }
import ./train { Ratio }

type Listed = Int where 20 <= it <= 200

test "small windows give the same train as one large one" (
  size: MediumBoxSize,
  kinds: (Sizes, Sizes),
  most_listed: Listed,
  pitches: PitchCount,
) {
  teeth = any_box(size, kinds)
  wanted = Ratio { motor: 1 + Sim.below(2000), ornament: 1 + Sim.below(2000) }
  for drawers in [one_drawer(teeth), Drawers(in_pitches(teeth, pitches))] {
    var split = Contest(drawers, wanted), whole = Contest(drawers, wanted)
    sweep(edit split, most_listed)
    sweep(edit whole)
    expect split.leader == whole.leader
  }
}
