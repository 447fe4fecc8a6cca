import ./helpers { train_of }

fn expect_order(winner: Train, loser: Train, wanted: Ratio) {
  expect winner.beats(loser, wanted)
  expect not loser.beats(winner, wanted)
}

const double = Ratio { motor: 2, ornament: 1 }

test "the error in time decides, and not the cross-multiplied gap" {
  // 21/10 has a gap of 1 and 203/100 has one of 3, but the second is closer to 2.
  expect_order(train_of([100], [203]), train_of([10], [21]), double)
}

test "the error in the period decides, and not the error in speed" {
  // As speeds, 1/3.1 is closer to 1/2 than 1/1 is.
  expect_order(train_of([10], [10]), train_of([10], [31]), double)
}

test "a tie goes to fewer pairs, then fewer teeth, then smaller drivers, then smaller driven gears" {
  expect_order(train_of([50], [100]), train_of([3, 4], [4, 6]), double)
  expect_order(train_of([10], [20]), train_of([11], [22]), double)
  expect_order(train_of([10], [19]), train_of([10], [21]), double)
  expect_order(train_of([5, 6], [6, 10]), train_of([3, 10], [6, 10]), double)
  expect_order(train_of([2, 6], [4, 6]), train_of([3, 4], [3, 8]), double)
  expect_order(train_of([1, 18], [2, 8]), train_of([1, 18], [4, 6]), Ratio {
    motor: 10,
    ornament: 9,
  })
}

test "the largest numbers are ranked exactly" {
  most = Int.max_value()
  slowest = train_of([1, 1, 1], [1625, 1625, 1625])
  level = train_of([1625, 1625, 1625], [1625, 1625, 1625])
  fastest = train_of([1625, 1625, 1625], [1, 1, 1])
  expect_order(slowest, fastest, Ratio { motor: most, ornament: 1 })
  expect_order(fastest, level, Ratio { motor: 1, ornament: most })
}
