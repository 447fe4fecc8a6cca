import ./helpers { marked, pair, train_of }

test "gears are sorted by pitch, unmarked first, and one that's alone is left out" {
  gears = marked("m1", [8, 9]) + marked("lego", [8]) + marked("48dp", [8, 8]) + marked("", [7, 9])
  expect Drawers(gears).all.map(drawer => copy drawer.pitch) == ["", "48dp", "m1"]
}

test "only gears of one pitch make a pair" {
  drawers = Drawers(marked("a", [10, 30]) + marked("", [20, 40]))
  expect drawers.arrange(train_of([10], [30])) == [pair(10, 30, "a")]
  expect drawers.arrange(train_of([40], [20])) == [pair(40, 20)]
  expect drawers.arrange(train_of([10], [20])) is none
  expect drawers.arrange(train_of([10, 30], [20, 40])) is none
}

test "a copy in another pitch isn't a copy" {
  drawers = Drawers(marked("a", [10, 30, 40]) + marked("b", [10, 50]))
  expect drawers.arrange(train_of([10], [10])) is none
  expect drawers.arrange(train_of([10, 10], [30, 40])) is none
  expect drawers.arrange(train_of([10, 10], [30, 50])) == [pair(10, 30, "a"), pair(10, 50, "b")]
}

test "the smallest driven gear that meshes goes first, even if its pitch is later" {
  drawers = Drawers(marked("a", [8, 10, 40]) + marked("b", [8, 30]) + marked("c", [10, 30]))
  expect drawers.arrange(train_of([8, 10], [30, 40])) == [pair(8, 30, "b"), pair(10, 40, "a")]
}

test "a pair gives up its first pitch if a later pair needs the gear" {
  drawers = Drawers(marked("a", [10, 20, 30]) + marked("b", [10, 20]) + marked("c", [11, 12]))
  expect drawers.arrange(train_of([10, 11, 30], [10, 12, 20]))
    == [pair(10, 20, "b"), pair(11, 12, "c"), pair(30, 10, "a")]
}
