// Trains whose sides have the same two products keep the same time, so no screen can tell them
// apart. With round tooth counts, hundreds of sides can share a product. This judges all of their
// trains at once, so that the work grows with the number of sides and not with its square.
must only panic explicitly

import ./contest { Contest }
import ./stock { are_rising }
import ./train { Pairs, Side, Train, better_is_transitive, is_better, simpler_sides_are_no_worse }

// A run is one or more sides that share a product.
pub spec fn is_run(sides: [Side]) -> Bool {
  sides.size > 0 and every side in sides { side.product() == sides[0].product() }
}

// Returns the sides from this place on, for as long as they have the same product.
pub inline fn run_at(sides: [Side], start: Size) -> [Side] {
  require start < sides.size
  claim is_run(result) and start + result.size <= sides.size
  claim result == sides[start..start + result.size]

  product = sides[start].product()
  var end = start + 1
  while end < sides.size and sides[end].product() == product { end += 1 }
  sides[start..end]
}

// Enters each train that could win, of those with drivers from this run and any of these driven
// sides, which it takes a run at a time. Returns whether the leader changed.
pub inline fn enter_by_runs(edit contest: Contest, run: [Side], all_driven: [Side]) -> Bool {
  proved require is_run(run)
  proved require any pairs: Pairs { are_rising(run, pairs) and are_rising(all_driven, pairs) }
  claim contest.follows(old contest)
  claim every train: Train {
    if run.has(train.drivers) and all_driven.has(train.driven) { not contest.has_challenger(train) }
  }

  var has_new_leader = false, done: Size = 0
  while done < all_driven.size {
    driven = run_at(all_driven, done)
    if enter_runs(edit contest, run, driven) { has_new_leader = true }
    done += driven.size
  }

  has_new_leader
}

// Enters each train that could win, of those with a side from each run. Returns whether the leader
// changed.
inline fn enter_runs(edit contest: Contest, all_drivers: [Side], all_driven: [Side]) -> Bool {
  proved require is_run(all_drivers) and is_run(all_driven)
  proved require any pairs: Pairs {
    are_rising(all_drivers, pairs) and are_rising(all_driven, pairs)
  }

  claim contest.follows(old contest)
  claim every train: Train {
    if all_drivers.has(train.drivers) and all_driven.has(train.driven) {
      not contest.has_challenger(train)
    }
  }

  // Unless the sizes are round, most runs have just one side.
  if all_drivers is [drivers] and all_driven is [driven] {
    return contest.enter(Train { drivers, driven })
  }

  if all_lose(contest, all_drivers, all_driven) { return false }

  // The box may lack the gears for the simplest train, so each one is tried.
  var has_new_leader = false
  for drivers in all_drivers {
    for driven in all_driven {
      if contest.enter(Train { drivers, driven }) { has_new_leader = true }
    }
  }

  has_new_leader
}

// The train of the two simplest sides wins every tie among these. So if it loses, they all do.
fn all_lose(contest: Contest, all_drivers: [Side], all_driven: [Side]) -> Bool {
  proved require is_run(all_drivers) and is_run(all_driven)
  proved require any pairs: Pairs {
    are_rising(all_drivers, pairs) and are_rising(all_driven, pairs)
  }

  claim every train: Train {
    if result and all_drivers.has(train.drivers) and all_driven.has(train.driven) {
      not contest.has_challenger(train)
    }
  }

  leader = contest.leader else return false
  best = Train { drivers: simplest(all_drivers), driven: simplest(all_driven) }
  prove every train: Train {
    if all_drivers.has(train.drivers)
        and all_driven.has(train.driven)
        and is_better(train, leader, contest.wanted) {
      is_better(best, leader, contest.wanted)
    }
  } by {
    simpler_sides_are_no_worse(best, train, contest.wanted)
    if train != best { better_is_transitive(best, train, leader, contest.wanted) }
  }

  not best.beats(leader, contest.wanted)
}

fn simplest(sides: [Side]) -> Side {
  require sides.size > 0
  claim sides.has(result) and every side in sides { not side.is_simpler_than(result) }

  var best = sides[0]
  for side in sides[1..] {
    if side.is_simpler_than(best) { best = side }
  }

  best
}
