// Searches by listing every side that the box can build, in order of product. This file picks each
// mix of pitches, sweep_windows.stet lists the mix's sides, and sweep_sides.stet tries them.
//
// A train can be made to mesh just when both of its sides have the same mix of pitches, so each mix
// is swept by itself. That lists about as many sides in all, however the box is divided.
must only panic explicitly

import ./contest { Contest }
import ./mixes { Mix, has_a_mix, is_in_mix, is_one, is_three, is_two, no_train_is_missed }
import ./stock { Origin, Stock, are_rising }
import ./sweep_windows { max_listed, sweep_windows }
import ./train { Pairs, Side, Train, max_pairs, max_teeth }
import ./window { Window }

// Enters every train that could win.
pub fn sweep(edit contest: Contest, most_listed: Size = max_listed) {
  claim contest.follows(old contest)
  claim every train: Train { not contest.has_challenger(train) }
  claim every Stock.longer_sides returned sides {
    sides.size <= max(most_listed, max_teeth * max_teeth)
  }

  count = contest.drawers.all.size
  prove every train: Train {
    if contest.has_challenger(train) { has_a_mix(contest.drawers, train) }
  } by {
    no_train_is_missed(contest.drawers, train)
  }

  for pairs in 1..=max_pairs {
    invariant contest.follows(old contest)
    invariant every train: Train {
      if contest.has_challenger(train) { train.drivers.size >= pairs }
    }

    spec before = contest
    for first in 0..count {
      invariant contest.follows(before)
      invariant every mix: Mix, train: Train {
        if is_left(contest, pairs, mix, train) { mix.first >= first }
      }

      match Pairs(pairs) {
        1 => sweep_ones(edit contest, first, most_listed)
        2 => sweep_twos(edit contest, first, most_listed)
        3 => sweep_threes(edit contest, first, most_listed)
      }
    }

    if contest.is_settled_by(pairs) { return }
  }
}

// Whether this is a challenger of this many pairs, in a mix that's to be swept.
spec fn is_left(contest: Contest, pairs: Int, mix: Mix, train: Train) -> Bool {
  contest.has_challenger(train)
    and train.drivers.size == pairs
    and mix.is_swept(contest.drawers.all.size, pairs)
    and is_in_mix(contest.drawers, mix, train)
}

fn origin_if(is_own: Bool) -> Origin {
  if is_own { :own } else { :foreign }
}

fn ones_in(contest: Contest, first: Size) -> List<Side> {
  require first < contest.drawers.all.size
  claim are_rising(result, 1) and result.size <= max_teeth
  claim every side: Side {
    if is_one(contest.drawers, first, side) { result.has(side) }
  }

  claim every Stock.longer_sides returned sides { sides.size <= max_teeth }

  contest.stock_in(first).longer_sides([Side.empty()], :own, Window.everything())
}

fn twos_in(contest: Contest, first: Size, second: Size) -> List<Side> {
  require first <= second < contest.drawers.all.size
  claim are_rising(result, 2) and result.size <= max_teeth * max_teeth
  claim every side: Side {
    if is_two(contest.drawers, first, second, side) { result.has(side) }
  }

  claim every Stock.longer_sides returned sides { sides.size <= max_teeth * max_teeth }

  (ones, origin) = (ones_in(contest, first), origin_if(second == first))
  proof contest.stock_in(second).count_is_limited(ones, origin, Window.everything())
  contest.stock_in(second).longer_sides(ones, origin, Window.everything())
}

proof fn ones_make_twos(contest: Contest, ones: [Side], first: Size, second: Size) {
  require second < contest.drawers.all.size
  require every side: Side {
    if is_one(contest.drawers, first, side) { ones.has(side) }
  }

  claim every side: Side {
    if is_two(contest.drawers, first, second, side) {
      contest.stock_in(second).makes(ones, origin_if(second == first), side)
    }
  }
}

proof fn twos_make_threes(contest: Contest, twos: [Side], first: Size, second: Size, third: Size) {
  require third < contest.drawers.all.size
  require every side: Side {
    if is_two(contest.drawers, first, second, side) { twos.has(side) }
  }

  claim every side: Side {
    if is_three(contest.drawers, first, second, third, side) {
      contest.stock_in(third).makes(twos, origin_if(third == second), side)
    }
  }
}

// Tries the trains that have just one pair, from this drawer.
fn sweep_ones(edit contest: Contest, first: Size, most_listed: Size) {
  require first < contest.drawers.all.size
  claim contest.follows(old contest)
  claim every mix: Mix, train: Train {
    if is_left(contest, 1, mix, train) { mix.first != first }
  }

  claim every Stock.longer_sides returned sides { sides.size <= max(most_listed, 1) }

  sweep_windows(edit contest, [Side.empty()], first, :own, most_listed)
}

// Tries the trains that have one pair from this drawer, and one from the same or a later one.
fn sweep_twos(edit contest: Contest, first: Size, most_listed: Size) {
  require first < contest.drawers.all.size
  claim contest.follows(old contest)
  claim every mix: Mix, train: Train {
    if is_left(contest, 2, mix, train) { mix.first != first }
  }

  claim every Stock.longer_sides returned sides { sides.size <= max(most_listed, max_teeth) }

  ones = ones_in(contest, first)
  for second in first..contest.drawers.all.size {
    invariant every mix: Mix, train: Train {
      if is_left(contest, 2, mix, train) and mix.first == first { mix.second >= second }
    }

    proof ones_make_twos(contest, ones, first, second)
    sweep_windows(edit contest, ones, second, origin_if(second == first), most_listed)
  }
}

// Tries the trains that have three pairs, the first from this drawer. So that each mix comes up
// once, a drawer that's used twice goes first, and three different ones go in order.
fn sweep_threes(edit contest: Contest, first: Size, most_listed: Size) {
  require first < contest.drawers.all.size
  claim contest.follows(old contest)
  claim every mix: Mix, train: Train {
    if is_left(contest, 3, mix, train) { mix.first != first }
  }

  claim every Stock.longer_sides returned sides {
    sides.size <= max(most_listed, max_teeth * max_teeth)
  }

  count = contest.drawers.all.size
  for second in first..count {
    invariant contest.follows(old contest)
    invariant every mix: Mix, train: Train {
      if is_left(contest, 3, mix, train) and mix.first == first { mix.second >= second }
    }

    twos = twos_in(contest, first, second)
    start = if second == first { 0 } else { second + 1 }
    for third in start..count {
      invariant every mix: Mix, train: Train {
        if is_left(contest, 3, mix, train) and mix.first == first and mix.second == second {
          mix.third >= third
        }
      }

      proof twos_make_threes(contest, twos, first, second, third)
      sweep_windows(edit contest, twos, third, origin_if(third == second), most_listed)
    }
  }
}
