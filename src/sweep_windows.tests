import sim
import ./helpers { MediumBoxSize, Sizes, any_box }

test "the windows have each side once, and only a single product overfills one" (
  size: MediumBoxSize,
  kinds: (Sizes, Sizes),
) {
  stock = Stock(any_box(size, kinds))
  singles = stock.longer_sides([Side.empty()], :own, Window.everything())
  most_listed = Sim.below(20)
  var all = List<Side>()
  for window in windows_for(stock, singles, :own, most_listed) {
    sides = stock.longer_sides(singles, :own, window)
    expect sides.size <= most_listed or window.low == window.high
    all.append(sides)
  }

  expect all == stock.longer_sides(singles, :own, Window.everything())
  expect windows_for(stock, singles, :own, max_listed) == [Window.everything()]
}
