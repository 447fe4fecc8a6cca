import ./helpers { one_drawer, train_of }
import ./train { Ratio, Teeth }

fn sides_of(gears: [(Teeth, Teeth)]) -> List<Side> { gears.map(((a, b)) => Side.of([a, b])) }

test "a run lasts as long as the product does" {
  sides = sides_of([(2, 5), (2, 6), (3, 4), (1, 12), (2, 7)])
  expect [0, 1, 2, 3, 4].map(start => run_at(sides, start).size) == [1, 3, 2, 1, 1]
}

test "the simplest side has the fewest teeth, and then the smallest gear" {
  expect simplest(sides_of([(2, 18), (6, 6), (4, 9)])) == Side.of([6, 6])
  expect simplest([Side.of([2, 2, 9]), Side.of([1, 6, 6])]) == Side.of([1, 6, 6])
}

test "runs are only passed over if their simplest train can't beat the leader" {
  (drivers, driven) = (sides_of([(2, 12), (4, 6)]), sides_of([(3, 20), (6, 10)]))
  var contest = Contest(one_drawer([2, 3, 4, 6, 6, 10, 12, 20]), Ratio { motor: 5, ornament: 2 })
  expect not all_lose(contest, drivers, driven)
  expect contest.enter(train_of([2, 12], [6, 10]))
  expect not all_lose(contest, drivers, driven)
  expect contest.enter(train_of([4, 6], [6, 10]))
  expect all_lose(contest, drivers, driven)
}

test "another train can win if the box lacks the gears for the simplest" {
  (drivers, driven) = (sides_of([(2, 12), (4, 6)]), sides_of([(3, 20), (6, 10)]))
  var contest = Contest(one_drawer([2, 3, 4, 6, 10, 12, 20]), Ratio { motor: 5, ornament: 2 })
  expect contest.enter(train_of([2, 12], [3, 20]))
  expect enter_runs(edit contest, drivers, driven)
  expect contest.leader == train_of([2, 12], [6, 10])
}
