import ./helpers { marked, one_drawer, train_of }

test "a train only takes the lead if it's better and can be built" {
  var contest = Contest(one_drawer([10, 19, 20, 25]), Ratio { motor: 2, ornament: 1 })
  expect contest.enter(train_of([10], [19]))
  expect not contest.enter(train_of([10], [25]))
  expect not contest.enter(train_of([20], [40]))
  expect contest.leader == train_of([10], [19])
  expect not contest.has_exact_leader()

  expect contest.enter(train_of([10], [20]))
  expect contest.has_exact_leader()
}

test "a train only takes the lead if it meshes" {
  drawers = Drawers(marked("a", [10, 19]) + marked("b", [20, 25]))
  var contest = Contest(drawers, Ratio { motor: 2, ornament: 1 })
  expect not contest.enter(train_of([10], [20]))
  expect contest.enter(train_of([10, 20], [19, 25]))
}
