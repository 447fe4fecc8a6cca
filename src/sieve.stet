// Searches by screening each train's small side, and splitting the few large products that could go
// with it into gears. That's quick if the box's products lie close together, as in a large box.
must only panic explicitly

import masks
import ./aim { Aim, Rest, are_in_order, block_size, drivers_are_small, padding }
import ./budget { Budget }
import ./contest { Contest }
import ./factors { Factors }
import ./recent { Recent }
import ./stock { is_rising }
import ./train { Pairs, Product, Side, Teeth, Train, max_pairs, max_teeth, power }
import ./window { Window }

// Enters every train that could win, unless that takes more than this many steps.
pub fn sieve(edit contest: Contest, steps: Size) {
  var search = Search {
    factors: Factors(contest.stock.sizes),
    budget: Budget(steps),
    aim: Aim.everything(contest.wanted),
  }

  for pairs in 1..=max_pairs {
    search.pairs = pairs
    search.most_large = contest.stock.largest_product(pairs) else return
    search.most_small = search.aim.most_small(search.most_large)
    search.screen_sides(edit contest)
    if contest.is_settled_by(pairs) { return }
  }
}

type Search {
  factors: Factors,
  budget: Budget,
  aim: Aim,
  pairs: Pairs = 1,
  most_large: Product = 1,  // No train of this many pairs can win with a greater large product,
  most_small: u32 = 1,      // or with a greater small one.
  smalls: List<Side> = [],  // These two are only scratch space.
  larges: List<Side> = [],
}

// Screens the small sides in rows, one for each size that could be a side's largest gear. The rest
// of a side only matters for its product, so sides that share that are screened as one.
fn Search.screen_sides(edit self, edit contest: Contest) {
  proved require @factors.sizes == contest.stock.sizes

  var rests = @rests()
  rests.grow_by(block_size, padding)  // A block may run past the last product.

  var recent = Recent(rests.size), promising = List<Product>()
  for rank in 0..@factors.sizes.size {
    gear = @factors.sizes[rank]
    if rests[0] > @most_small / gear { break }
    @aim.row(gear).screen(rests, @most_rest(gear), edit promising)
    recent.drop_repeats(edit promising)
    for small in promising {
      if small > @most_small { break }
      @try_small(edit contest, small)
    }
  }
}

// Returns the greatest product that the rest of a small side can have, if this is its largest gear.
inline fn Search.most_rest(self, gear: Teeth) -> u32 {
  claim result < padding

  min(power(gear, @pairs), @most_small) / gear
}

// Returns each product that the rest of a small side may have, once, smallest first.
fn Search.rests(edit self) -> List<Rest> {
  claim if succeeds { are_in_order(result) }

  match @pairs {
    1 => [1]
    2 => @factors.sizes.map(size => Rest(size))
    3 => {
      var most: u32 = 0
      for size in @factors.sizes { most = max(most, @most_rest(size)) }
      @budget.spend(most / 256)  // This takes a bit for each number, however few the sizes.
      pair_products(@factors.sizes, most)
    }
  }
}

// Returns each product of two of these sizes up to a limit, once, smallest first.
fn pair_products(sizes: [Teeth], most: u32) -> List<Rest> {
  proved require is_rising(sizes) and most < padding
  claim are_in_order(result)
  claim every first in sizes {
    every second in sizes {
      if first * second <= most { result.has(first * second) }
    }
  }

  var words = List.filled(most / 64 + 1, u64(0))
  for at, first in sizes {
    invariant words.size == most / 64 + 1 and marks_only_rests(words)
    invariant every i in 0..at { has_marked(words, sizes[i], sizes[i..], most) }

    for done, second in sizes[at..] {
      invariant words.size == most / 64 + 1 and marks_only_rests(words)
      invariant every i in 0..at { has_marked(words, sizes[i], sizes[i..], most) }
      invariant has_marked(words, first, sizes[at..at + done], most)

      product = u32(first) * second
      if product > most { break }
      mark(edit words, product)
    }
  }

  prove every j in 0..sizes.size {
    every i in 0..j + 1 {
      if sizes[i] * sizes[j] <= most { is_marked(words, sizes[i] * sizes[j]) }
    }
  }

  marked_rests(words)
}

spec fn is_marked(words: [u64], number: Int) -> Bool {
  0 <= number < 64 * words.size and has_bit(words[number / 64], number % 64)
}

spec fn marks_only_rests(words: [u64]) -> Bool {
  every number: Int {
    if is_marked(words, number) { 1 <= number <= padding }
  }
}

spec fn has_marked(words: [u64], first: Teeth, seconds: [Teeth], most: u32) -> Bool {
  every second in seconds {
    if first * second <= most { is_marked(words, first * second) }
  }
}

inline fn mark(edit words: [u64], number: u32) {
  require number / 64 < words.size
  claim every other: Int {
    is_marked(words, other) == (other == number or is_marked(old words, other))
  }

  words[number / 64] |= u64(1) << (number % 64)
}

fn marked_rests(words: [u64]) -> List<Rest> {
  require words.size <= 1 << 26
  proved require marks_only_rests(words)
  claim are_in_order(result)
  claim every rest: Rest {
    if is_marked(words, rest) { result.has(rest) }
  }

  var rests = List<Rest>()
  rests.reserve(words.sum(word => word.count_ones()) + block_size)
  for at, word in words {
    invariant are_in_order(rests) and every listed in rests { listed < at * 64 }
    invariant every done: Rest {
      if done < at * 64 and is_marked(words, done) { rests.has(done) }
    }

    var left = word
    spec var from = 0
    while left != 0 {
      invariant 0 <= from <= 64
      invariant every bit in 0..64 { has_bit(left, bit) == (bit >= from and has_bit(word, bit)) }
      invariant are_in_order(rests) and every listed in rests { listed < at * 64 + from }
      invariant every done: Rest {
        if done < at * 64 + from and is_marked(words, done) { rests.has(done) }
      }

      number = at * 64 + masks.first_set_bit(left)
      prove is_marked(words, number)
      rests.push(Rest.of(number) else panic("each bit is a product's"))
      spec from = masks.first_set_bit(left) + 1
      left = masks.clear_first_set_bit(left)
    }
  }

  rests
}

// Enters each train that could win and whose small side has this product.
//
// While the leader is poor, a great many sides could beat it. So this looks outward from the ideal
// large product, and the first sides that it finds narrow the window for the rest.
fn Search.try_small(edit self, edit contest: Contest, small: Product) {
  proved require @factors.sizes == contest.stock.sizes

  var window = @aim.window(small, @most_large)
  if window.low > window.high { return }

  // If the wanted ratio is very near a simple one, most small sides end here.
  if window.low == window.high and @loses_tie(contest, small, window.low) { return }

  middle = Int(@aim.ideal(small, window))
  for bits in 0..=32 by 2 {
    reach = 1 << bits
    near = Window {
      low: u32(max(middle - reach, window.low)),
      high: u32(min(middle + reach, window.high)),
    }

    @budget.spend(1)
    @factors.find_sides(contest.stock, @pairs, near, edit @larges, edit @budget)
    if not @larges.is_empty() {
      only_small = Window { low: small, high: small }
      @factors.find_sides(contest.stock, @pairs, only_small, edit @smalls, edit @budget)
      if @smalls.is_empty() { return }
      if @enter_all(edit contest) {
        @follow_leader(contest)
        window = @aim.window(small, @most_large)
      }
    }

    if window.low > window.high or (near.low <= window.low and window.high <= near.high) { return }
  }
}

// Enters each of `smalls` with each of `larges`. Returns whether the leader changed.
fn Search.enter_all(edit self, edit contest: Contest) -> Bool {
  var has_new_leader = false
  for small in @smalls {
    @budget.spend(@larges.size)
    for large in @larges {
      (drivers, driven) = if drivers_are_small(contest.wanted) {
        (small, large)
      } else {
        (large, small)
      }

      if contest.enter(Train { drivers, driven }) { has_new_leader = true }
    }
  }

  has_new_leader
}

// Narrows the search to the trains that could beat a new leader.
fn Search.follow_leader(edit self, contest: Contest) {
  leader = contest.leader else return
  @aim = @aim.around(contest.wanted, leader.drivers.product(), leader.driven.product())
  if contest.has_exact_leader() { @most_large = min(@most_to_win_tie(leader), @most_large) }

  @most_small = @aim.most_small(@most_large)
}

// Returns true only if trains with these products would tie with the leader, and lose the tie.
fn Search.loses_tie(self, contest: Contest, small: u32, large: u32) -> Bool {
  leader = contest.leader else return false
  (drivers, driven) = if drivers_are_small(contest.wanted) {
    (small, large)
  } else {
    (large, small)
  }

  u64(driven) * leader.drivers.product() == u64(drivers) * leader.driven.product()
    and (leader.drivers.size < @pairs or large > @most_to_win_tie(leader))
}

// A train with as many pairs as the leader can't win a tie if its large product is above this. It
// would need no more teeth, and a side's product is greatest if its gears share theirs equally.
fn Search.most_to_win_tie(self, leader: Train) -> Product {
  smallest = @factors.sizes.first() else panic("the leader's gears are in the box")
  share = min((leader.total_teeth() - @pairs * smallest).ceil_div(@pairs), max_teeth)
  power(Teeth.of(share) else panic("the leader has this many pairs"), @pairs)
}
