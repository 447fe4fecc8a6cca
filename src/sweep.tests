import sim
import ./helpers { Sizes, any_box, one_drawer }
import ./train { Ratio }

type BoxSize = Int where 10 <= it <= 20
type Listed = Int where 20 <= it <= 200

test "small windows give the same train as one large one" (
  size: BoxSize,
  kinds: (Sizes, Sizes),
  most_listed: Listed,
) {
  drawers = one_drawer(any_box(size, kinds))
  wanted = Ratio { motor: 1 + Sim.below(2000), ornament: 1 + Sim.below(2000) }
  var split = Contest(drawers, wanted), whole = Contest(drawers, wanted)
  sweep(edit split, most_listed)
  sweep(edit whole)
  expect split.leader == whole.leader
}

test "the windows have each side once, and only a single product overfills one" (
  size: BoxSize,
  kinds: (Sizes, Sizes),
) {
  stock = Stock(any_box(size, kinds))
  singles = stock.longer_sides([Side.empty()], Window.everything())
  most_listed = Sim.below(20)
  var all = List<Side>()
  for window in windows_for(stock, singles, most_listed) {
    sides = stock.longer_sides(singles, window)
    expect sides.size <= most_listed or window.low == window.high
    all.append(sides)
  }

  expect all == stock.longer_sides(singles, Window.everything())
  expect windows_for(stock, singles, max_listed) == [Window.everything()]
}
