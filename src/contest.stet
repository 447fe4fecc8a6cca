// The best train so far. However a search finds its trains, they only win by being entered here.
must only panic explicitly

import ./stock { Stock }
import ./train { Ratio, Train }

pub type Contest {
  pub readonly stock: Stock,
  pub readonly wanted: Ratio,
  pub readonly leader: Train?,
}
  claim if @leader is some(train) { @stock.can_build(train) }

pub fn Contest.new(take stock: Stock, wanted: Ratio) -> Contest {
  Contest { stock, wanted, leader: none }
}

// Makes the train the leader if it's better by exact arithmetic, and the box has its gears. Returns
// whether it did.
pub fn Contest.enter(edit self, train: Train) -> Bool {
  if @leader is some(leader) and not train.beats(leader, @wanted) { return false }
  if not @stock.can_build(train) { return false }
  @leader = train
  true
}

pub fn Contest.has_exact_leader(self) -> Bool {
  @leader is some(train) and @wanted.gap(train.drivers.product(), train.driven.product()) == 0
}

// Returns whether the leader is exact and has at most this many pairs. A train with more could then
// only tie, and would lose the tie.
pub fn Contest.is_settled_by(self, pairs: Int) -> Bool {
  @has_exact_leader() and @leader is some(train) and train.drivers.size <= pairs
}
