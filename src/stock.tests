import ./helpers { train_of }

test "a train can't use more copies than the stock has, counting both of its sides" {
  stock = Stock([20, 30, 20, 40])
  expect stock.has_train(train_of([20], [20]))
  expect stock.has_train(train_of([20, 20], [30, 40]))
  expect not stock.has_train(train_of([30], [30]))
  expect not stock.has_train(train_of([20, 20], [20, 40]))
  expect not stock.has_train(train_of([20], [50]))
}

fn sides_of(gears: [Teeth], size: Int) -> List<List<Teeth>> {
  var sides: List<Side> = [Side.empty()]
  for _ in 0..size {
    sides = Stock(gears).longer_sides(sides, :own, Window.everything())
  }

  sides.map(side => copy side.gears())
}

test "each choice of gears comes up once, in order of product" {
  gears: List<Teeth> = [9, 2, 1625, 2, 1]
  expect sides_of(gears, 1) == [[1], [2], [9], [1625]]
  expect sides_of(gears, 2) == [[1, 2], [2, 2], [1, 9], [2, 9], [1, 1625], [2, 1625], [9, 1625]]
  expect sides_of([7, 7, 7, 7, 3], 3) == [[3, 7, 7], [7, 7, 7]]
  expect sides_of([7, 8], 3).is_empty()
}

test "a side of another pitch can take any size, and stays in rising order" {
  sides = Stock([2, 5, 7, 9]).longer_sides([Side.of([5, 8])], :foreign, Window.everything())
  expect sides.map(side => copy side.gears()) == [[2, 5, 8], [5, 5, 8], [5, 7, 8], [5, 8, 9]]
}

test "the largest product only uses the copies that the stock has" {
  stock = Stock([7, 100, 3, 100])
  expect stock.largest_product(2) == 10_000
  expect stock.largest_product(3) == 70_000
  expect Stock([7, 7]).largest_product(3) is none
}

test "the sizes in a window include both of its ends" {
  stock = Stock([7, 100, 3, 100])
  expect stock.sizes_in(Window { low: 3, high: 7 }) == [3, 7]
  expect stock.sizes_in(Window { low: 4, high: u32.max_value() }) == [7, 100]
  expect stock.sizes_in(Window { low: 100, high: 3 }).is_empty()
}
