// Searches by screening each train's small side, and splitting the few large products that could go
// with it into gears. That's quick if the box's products lie close together, as in a large box.
// It draws on the pooled stock, and leaves it to the contest to turn away trains that don't mesh.
must only panic explicitly

import ./aim { Aim, Rest, are_in_order, are_padded, block_size, drivers_are_small, padding }
import ./budget { Budget }
import ./contest { Contest }
import ./factors { Factors }
import ./recent { Recent }
import ./rests { pair_products }
import ./stock { are_rising, is_strictly_rising }
import ./train {
  Pairs, Product, Side, Teeth, Train, equal_shares_are_greatest, is_closer, is_simpler, max_pairs,
  max_teeth, power, same_ratio_is_no_closer,
}
import ./window { Window }

// Enters every train that could win, unless that takes more than this many steps.
pub fn sieve(edit contest: Contest, steps: Size) {
  proved require contest.leader is none
  claim contest.follows(old contest)
  claim every train: Train {
    if succeeds { not contest.has_challenger(train) }
  }

  var search = Search {
    factors: Factors(contest.pooled.sizes),
    budget: Budget(steps),
    aim: Aim.everything(contest.wanted),
  }

  for pairs in 1..=max_pairs {
    invariant contest.follows(old contest) and search.is_aimed(contest) and search.pairs <= pairs
    invariant every train: Train {
      if contest.has_challenger(train) { train.drivers.size >= pairs }
    }

    search.pairs = pairs
    search.most_large = contest.pooled.largest_product(pairs) else return
    search.most_small = search.aim.most_small(search.most_large)
    search.screen_sides(edit contest)
    if contest.is_settled_by(pairs) { return }
  }
}

type Search {
  factors: Factors,
  budget: Budget,
  aim: Aim,
  pairs: Pairs = 1,
  most_large: Product = 1,  // No train of this many pairs can win with a greater large product,
  most_small: u32 = 1,      // or with a greater small one.
  smalls: List<Side> = [],  // These two are only scratch space.
  larges: List<Side> = [],
}

spec fn small_side(contest: Contest, train: Train) -> Side {
  if drivers_are_small(contest.wanted) { train.drivers } else { train.driven }
}

spec fn large_side(contest: Contest, train: Train) -> Side {
  if drivers_are_small(contest.wanted) { train.driven } else { train.drivers }
}

// Whether this is a challenger with as many pairs as the search has reached.
spec fn Search.seeks(self, contest: Contest, train: Train) -> Bool {
  contest.has_challenger(train) and train.drivers.size == @pairs
}

// Whether the search goes with this contest, and its aim admits every challenger.
spec fn Search.is_aimed(self, contest: Contest) -> Bool {
  @factors.sizes == contest.pooled.sizes
    and (if contest.leader is some(leader) { leader.drivers.size <= @pairs })
    and every train: Train {
      if contest.has_challenger(train) {
        @aim.admits(small_side(contest, train).product(), large_side(contest, train).product())
      }
    }
}

// Whether it's aimed, and its limits on the products also admit each train that it seeks.
spec fn Search.is_sound(self, contest: Contest) -> Bool {
  @is_aimed(contest) and every train: Train {
    if @seeks(contest, train) {
      small_side(contest, train).product() <= @most_small
        and large_side(contest, train).product() <= @most_large
    }
  }
}

// Screens the small sides in rows, one for each size that could be a side's largest gear. The rest
// of a side only matters for its product, so sides that share that are screened as one.
fn Search.screen_sides(edit self, edit contest: Contest) {
  proved require @is_sound(contest)
  claim contest.follows(old contest) and @pairs == old @pairs
  claim if succeeds {
    @is_aimed(contest) and every train: Train { not @seeks(contest, train) }
  }

  var rests = @rests()
  rests.grow_by(block_size, padding)  // A block may run past the last product.
  prove are_padded(rests)
  prove every train: Train {
    if @seeks(contest, train) { rests.has(small_side(contest, train).rest().product()) }
  } by {
    // A challenger's gears are all in the box, so its rest was listed.
    prove @could_be_small(small_side(contest, train)) by { contest.pooled.has_both_sides(train) }
  }

  var recent = Recent(rests.size), promising = List<Product>()
  for rank in 0..@factors.sizes.size {
    invariant contest.follows(old contest) and @pairs == old @pairs and @is_sound(contest)
    invariant every train: Train {
      side = small_side(contest, train)
      if @seeks(contest, train) {
        @factors.sizes[rank..].has(side.last()) and not recent.has(side.product())
      }
    }

    gear = @factors.sizes[rank]
    prove every train: Train {
      if @seeks(contest, train) {
        rests[0] <= small_side(contest, train).rest().product() <= @most_small / gear
      }
    } by {
      @rest_is_limited(small_side(contest, train), gear)
    }

    if rests[0] > @most_small / gear { break }
    @aim.row(gear).screen(rests, @most_rest(gear), edit promising)
    prove every train: Train {
      if @seeks(contest, train) and small_side(contest, train).last() == gear {
        promising.has(small_side(contest, train).product())
      }
    } by {
      small_side(contest, train).splits()
      @rest_is_limited(small_side(contest, train), gear)
    }

    recent.drop_repeats(edit promising)
    spec before = contest
    for at, small in promising {
      invariant contest.follows(before) and @pairs == old @pairs and @is_sound(contest)
      invariant every train: Train {
        if @seeks(contest, train) {
          not promising[..at].has(small_side(contest, train).product())
        }
      }

      if small <= @most_small { @try_small(edit contest, small) }
    }
  }
}

// Returns the greatest product that the rest of a small side can have, if this is its largest gear.
inline fn Search.most_rest(self, gear: Teeth) -> u32 {
  claim result < padding

  min(power(gear, @pairs), @most_small) / gear
}

proof fn Search.rest_is_limited(self, side: Side, gear: Teeth) {
  require side.size == @pairs, side.is_rising(), side.product() <= @most_small, gear <= side.last()
  claim side.rest().product() <= @most_small / gear
  claim side.rest().product() <= @most_rest(side.last())

  prove side.product() <= power(side.last(), @pairs)
}

// Returns each product that the rest of a small side may have, once, smallest first.
fn Search.rests(edit self) -> List<Rest> {
  claim if succeeds { are_in_order(result) }
  claim every side: Side {
    if succeeds and @could_be_small(side) { result.has(side.rest().product()) }
  }

  match @pairs {
    1 => [1]
    2 => @factors.sizes.map(size => Rest(size))
    3 => {
      var most: u32 = 0
      for at, size in @factors.sizes {
        invariant every done in @factors.sizes[..at] { @most_rest(done) <= most }

        most = max(most, @most_rest(size))
      }

      prove every side: Side {
        if @could_be_small(side) {
          side.rest().product() == side.gears()[0] * side.gears()[1]
            and side.rest().product() <= most
        }
      } by {
        @rest_is_limited(side, side.last())
      }

      @budget.spend(most / 256)  // This takes a bit for each number, however few the sizes.
      pair_products(@factors.sizes, most)
    }
  }
}

spec fn Search.could_be_small(self, side: Side) -> Bool {
  side.size == @pairs
    and side.is_rising()
    and side.product() <= @most_small
    and every gear in side.gears() { @factors.sizes.has(gear) }
}

const max_tries = 17  // The last has a reach of 2^32, which covers any window.

// Enters each train that could win and whose small side has this product.
//
// While the leader is poor, a great many sides could beat it. So this looks outward from the ideal
// large product, and the first sides that it finds narrow the window for the rest.
fn Search.try_small(edit self, edit contest: Contest, small: Product) {
  proved require @is_sound(contest)
  claim contest.follows(old contest) and @pairs == old @pairs
  claim if succeeds { @is_sound(contest) }
  claim every train: Train {
    if succeeds and @seeks(contest, train) { small_side(contest, train).product() != small }
  }

  var window = @aim.window(small, @most_large)
  if window.is_empty() { return }

  // If the wanted ratio is very near a simple one, most small sides end here.
  if window.low == window.high and @loses_tie(contest, small, window.low) { return }

  middle = Int(@aim.ideal(small, window))
  for tries in 0..max_tries {
    invariant every train: Train {
      if @seeks(contest, train) and small_side(contest, train).product() == small {
        tries < max_tries and window.has(large_side(contest, train).product())
      }
    }

    reach = 1 << (2 * tries)
    near = Window {
      low: u32(max(middle - reach, window.low)),
      high: u32(min(middle + reach, window.high)),
    }

    if not @try_window(edit contest, small, near) or near == window { return }
    window = @aim.window(small, @most_large)
    if window.is_empty() or (near.low <= window.low and window.high <= near.high) { return }
  }
}

// Enters each train that has this small product, and a large one in the window. Returns false if it
// finds that the box has no side with the small product.
inline fn Search.try_window(
  edit self,
  edit contest: Contest,
  small: Product,
  near: Window,
) -> Bool {
  proved require @is_sound(contest)
  claim contest.follows(old contest) and @pairs == old @pairs
  claim if succeeds { @is_sound(contest) }
  claim every train: Train {
    if succeeds and @seeks(contest, train) and small_side(contest, train).product() == small {
      result and not near.has(large_side(contest, train).product())
    }
  }

  prove every train: Train {
    if contest.has_challenger(train) {
      contest.pooled.has_side(train.drivers) and contest.pooled.has_side(train.driven)
    }
  }

  @budget.spend(1)
  @factors.find_sides(contest.pooled, @pairs, near, edit @larges, edit @budget)
  if @larges.is_empty() { return true }

  only_small = Window { low: small, high: small }
  @factors.find_sides(contest.pooled, @pairs, only_small, edit @smalls, edit @budget)
  if @smalls.is_empty() { return false }
  if @enter_all(edit contest) { @follow_leader(contest) }
  true
}

// Enters each of `smalls` with each of `larges`. Returns whether the leader changed.
fn Search.enter_all(edit self, edit contest: Contest) -> Bool {
  proved require are_rising(@smalls, @pairs) and are_rising(@larges, @pairs)
  claim contest.follows(old contest)
  claim if succeeds {
    if result { @has_leader(contest) } else { contest == old contest }
  }

  claim if succeeds { has_entered(contest, @smalls, @larges) }

  var has_new_leader = false
  for small in @smalls {
    @budget.spend(@larges.size)
    spec before = contest
    for column, large in @larges {
      invariant contest.follows(before) and has_entered(contest, [small], @larges[..column])
      invariant if has_new_leader { @has_leader(contest) } else { contest == old contest }

      (drivers, driven) = if drivers_are_small(contest.wanted) {
        (small, large)
      } else {
        (large, small)
      }

      if contest.enter(Train { drivers, driven }) { has_new_leader = true }
    }
  }

  has_new_leader
}

// Whether the leader has as many pairs as the search has reached.
spec fn Search.has_leader(self, contest: Contest) -> Bool {
  contest.leader is some(leader) and leader.drivers.size == @pairs
}

spec fn has_entered(contest: Contest, smalls: [Side], larges: [Side]) -> Bool {
  every train: Train {
    if smalls.has(small_side(contest, train)) and larges.has(large_side(contest, train)) {
      not contest.has_challenger(train)
    }
  }
}

// Narrows the search to the trains that could beat a new leader.
fn Search.follow_leader(edit self, contest: Contest) {
  proved require @is_sound(contest) and @has_leader(contest)
  claim @is_sound(contest)

  leader = contest.leader else return
  @aim = @aim.around(contest.wanted, leader.drivers.product(), leader.driven.product())
  if contest.has_exact_leader() {
    prove every train: Train {
      if contest.has_challenger(train) { is_simpler(train, leader) }
    }

    @most_large = min(@most_to_win_tie(contest, leader), @most_large)
  }

  @most_small = @aim.most_small(@most_large)
}

// Returns true only if trains with these products would tie with the leader, and lose the tie.
fn Search.loses_tie(self, contest: Contest, small: u32, large: u32) -> Bool {
  proved require @is_aimed(contest)
  claim every train: Train {
    if result and @seeks(contest, train) {
      small_side(contest, train).product() != small or large_side(contest, train).product() != large
    }
  }

  leader = contest.leader else return false
  (drivers, driven) = if drivers_are_small(contest.wanted) {
    (small, large)
  } else {
    (large, small)
  }

  if u64(driven) * leader.drivers.product() != u64(drivers) * leader.driven.product() {
    return false
  }

  prove every train: Train {
    if train.drivers.product() == drivers and train.driven.product() == driven {
      not is_closer(train, leader, contest.wanted)
    }
  } by {
    same_ratio_is_no_closer(train, leader, contest.wanted)
  }

  leader.drivers.size < @pairs or large > @most_to_win_tie(contest, leader)
}

// A train with as many pairs as the leader can't win a tie if its large product is above this. It
// would need no more teeth, and a side's product is greatest if its gears share theirs equally.
fn Search.most_to_win_tie(self, contest: Contest, leader: Train) -> Product {
  proved require contest.leader == leader and leader.drivers.size == @pairs
  claim every train: Train {
    if @seeks(contest, train) and is_simpler(train, leader) {
      large_side(contest, train).product() <= result
    }
  }

  smallest = contest.pooled.sizes.first() else panic("the leader's gears are in the box")
  proof contest.pooled.teeth_are_at_least(leader.drivers)
  teeth = min((leader.total_teeth() - @pairs * smallest).ceil_div(@pairs), max_teeth)
  share = Teeth.of(teeth) else panic("the leader has this many pairs")
  prove every train: Train {
    if @seeks(contest, train) and is_simpler(train, leader) {
      large_side(contest, train).product() <= power(share, @pairs)
    }
  } by {
    contest.pooled.has_both_sides(train)
    contest.pooled.teeth_are_at_least(small_side(contest, train))
    equal_shares_are_greatest(large_side(contest, train), share)
  }

  power(share, @pairs)
}
