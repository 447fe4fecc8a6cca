// The best train so far. However a search finds its trains, they only win by being entered here.
must only panic explicitly

import ./drawers { Drawers }
import ./stock { Stock }
import ./train { Ratio, Train, better_is_transitive, is_better }

pub type Contest {
  pub readonly drawers: Drawers,
  pub readonly pooled: Stock,  // all the drawers' gears, without their pitches
  pub readonly wanted: Ratio,
  pub readonly leader: Train?,
}
  claim if @leader is some(train) { @is_eligible(train) }
  claim if @leader is some(train) { train.is_whole() and train.is_rising() }

// Whether the box has this train's gears, in pairs that mesh. The pooled stock has every such
// train, but that's spelled out for the sieve's proofs, which know nothing of the drawers.
pub spec fn Contest.is_eligible(self, train: Train) -> Bool {
  @pooled.has_train(train) and @drawers.can_mesh(train)
}

// Whether this train is eligible, and better than the leader. A search has found the winner
// once there's no such train.
pub spec fn Contest.has_challenger(self, train: Train) -> Bool {
  opaque
  train.is_whole()
    and train.is_rising()
    and @is_eligible(train)
    and if @leader is some(leader) { is_better(train, leader, @wanted) }
}

// Whether this is the same contest as an earlier one, with a leader that's at least as good.
pub spec fn Contest.follows(self, earlier: Contest) -> Bool {
  @drawers == earlier.drawers
    and @pooled == earlier.pooled
    and @wanted == earlier.wanted
    and every train: Train {
      if @has_challenger(train) { earlier.has_challenger(train) }
    }
}

pub fn Contest.new(take drawers: Drawers, wanted: Ratio) -> Contest {
  Contest { pooled: drawers.pooled(), drawers, wanted, leader: none }
}

// Returns the tooth counts of the drawer at this place.
pub fn Contest.stock_in(self, drawer: Size) -> read Stock {
  require drawer < @drawers.all.size

  @drawers.all[drawer].stock
}

// Makes the train the leader if it's better by exact arithmetic, and the box has its gears in
// pairs that mesh. Returns whether it did.
pub fn Contest.enter(edit self, train: Train) -> Bool {
  proved require train.is_whole() and train.is_rising()
  claim if result { @leader == train } else { self == old self }
  claim if old @leader is some(before) { not result or is_better(train, before, @wanted) }
  claim if @is_eligible(train) {
    @leader is some(leader) and not is_better(train, leader, @wanted)
  }

  claim @follows(old self) and not @has_challenger(train)

  if @leader is some(leader) and not train.beats(leader, @wanted) { return false }

  // The drawers alone would give the same answer, but may have to look through every pitch for each
  // order of the gears. The pooled stock rules out a train that lacks a copy in a few lookups.
  if not @pooled.has_train(train) or not @drawers.check_can_mesh(train) { return false }
  proof if @leader is some(before) {
    prove every other: Train {
      if is_better(other, train, @wanted) { is_better(other, before, @wanted) }
    } by {
      better_is_transitive(other, train, before, @wanted)
    }
  }

  @leader = train
  true
}

pub fn Contest.has_exact_leader(self) -> Bool {
  @leader is some(train) and @wanted.gap(train.drivers.product(), train.driven.product()) == 0
}

// Returns whether the leader is exact and has at most this many pairs. A train with more could then
// only tie, and would lose the tie.
pub fn Contest.is_settled_by(self, pairs: Int) -> Bool {
  claim every train: Train {
    if result and @has_challenger(train) { train.drivers.size <= pairs }
  }

  @has_exact_leader() and @leader is some(leader) and leader.drivers.size <= pairs
}
