// The claims say that the screen lets enough through. These tests show that it keeps the rest out.

fn block_from(first: Int) -> List<Product> {
  List.filled_by(block_size, lane => Product(first + lane))
}

test "the screen keeps the trains within the leader's error, ties included" {
  band = Band.around(Ratio { motor: 2, ornament: 1 }, 100, 202)
  verdicts = band.screen(100, block_from(192))
  expect verdicts == Verdicts { too_fast: 0b0000_0000_0011_1111, too_slow: 0b1111_1000_0000_0000 }
  expect verdicts.promising() == 0b0000_0111_1100_0000
}

test "rounding the largest numbers barely widens the band" {
  wanted = Ratio { motor: Int.max_value(), ornament: Int.max_value() - 1 }
  band = Band.around(wanted, 4_000_000_000, 4_000_000_000)
  expect band.screen(1_000_000_000, block_from(999_999_992)).promising() == 1 << 8
}

test "nothing is too fast while the leader's error is more than the whole period" {
  band = Band.around(Ratio { motor: 1, ornament: 1 }, 4, 12)
  expect band.screen(4, block_from(1)) == Verdicts { too_fast: 0, too_slow: 0xf000 }
}

test "a window of drivers only reaches the driven products within the leader's error" {
  band = Band.around(Ratio { motor: 2, ornament: 1 }, 100, 202)
  expect band.driven_for(Window { low: 100, high: 200 }) == Window { low: 198, high: 404 }
  expect Band.everything().driven_for(Window { low: 100, high: 200 }) == Window.everything()
}
