import sim
import ./drawers { Drawers }
import ./helpers { MediumBoxSize, PitchCount, Sizes, any_box, in_pitches, one_drawer }
import ./train { Ratio }

type Listed = Int where 20 <= it <= 200

test "small windows give the same train as one large one" (
  size: MediumBoxSize,
  kinds: (Sizes, Sizes),
  most_listed: Listed,
  pitches: PitchCount,
) {
  teeth = any_box(size, kinds)
  wanted = Ratio { motor: 1 + Sim.below(2000), ornament: 1 + Sim.below(2000) }
  for drawers in [one_drawer(teeth), Drawers(in_pitches(teeth, pitches))] {
    var split = Contest(drawers, wanted), whole = Contest(drawers, wanted)
    sweep(edit split, most_listed)
    sweep(edit whole)
    expect split.leader == whole.leader
  }
}

test "the windows have each side once, and only a single product overfills one" (
  size: MediumBoxSize,
  kinds: (Sizes, Sizes),
) {
  stock = Stock(any_box(size, kinds))
  singles = stock.longer_sides([Side.empty()], :own, Window.everything())
  most_listed = Sim.below(20)
  var all = List<Side>()
  for window in windows_for(stock, singles, :own, most_listed) {
    sides = stock.longer_sides(singles, :own, window)
    expect sides.size <= most_listed or window.low == window.high
    all.append(sides)
  }

  expect all == stock.longer_sides(singles, :own, Window.everything())
  expect windows_for(stock, singles, :own, max_listed) == [Window.everything()]
}
