import ./train { Ratio }

// Screens a row whose columns have the products from 1 to 250. The leader is 1% off a ratio of 2.
fn promising_for(drivers: Product, first: Size) -> Columns {
  var products = List.filled_by(250, column => Product(column + 1))
  products.grow_by(block_size, u32.max_value())
  screen_row(Band.around(Ratio { motor: 2, ornament: 1 }, 100, 202), drivers, products, first)
}

test "a row's promising columns are those within the leader's error, wherever the blocks fall" {
  expect promising_for(100, each(0..=197)) == Columns { start: 197, end: 202 }
}

test "the padding is never promising" {
  expect promising_for(125, each(0..block_size)) == Columns { start: 247, end: 250 }
  expect promising_for(each(200, u32.max_value()), each(0..block_size)).is_empty()
}
