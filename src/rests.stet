// Lists the products of two gears in order and without repeats, by marking a bit for each.
must only panic explicitly

import masks
import ./aim { Rest, are_in_order, block_size, padding }
import ./stock { is_strictly_rising }
import ./train { Teeth }

// Returns each product of two of these sizes up to a limit, once, smallest first.
pub fn pair_products(sizes: [Teeth], most: u32) -> List<Rest> {
  proved require is_strictly_rising(sizes) and most < padding
  claim are_in_order(result)
  claim every first in sizes {
    every second in sizes {
      if first * second <= most { result.has(first * second) }
    }
  }

  var words = List.filled(most / 64 + 1, u64(0))
  for at, first in sizes {
    for second in sizes[at..] {
      invariant words.size == most / 64 + 1 and marks_only_rests(words)
      invariant every i in 0..at { has_marked(words, sizes[i], sizes[i..], most) }

      product = u32(first) * second
      if product > most { break }
      mark(edit words, product)
    }
  }

  marked_rests(words)
}

spec fn is_marked(words: [u64], number: Int) -> Bool {
  0 <= number < 64 * words.size and has_bit(words[number / 64], number % 64)
}

spec fn marks_only_rests(words: [u64]) -> Bool {
  every number: Int {
    if is_marked(words, number) { 1 <= number <= padding }
  }
}

spec fn has_marked(words: [u64], first: Teeth, seconds: [Teeth], most: u32) -> Bool {
  every second in seconds {
    if first * second <= most { is_marked(words, first * second) }
  }
}

inline fn mark(edit words: [u64], number: u32) {
  require number / 64 < words.size
  claim every other: Int {
    is_marked(words, other) == (other == number or is_marked(old words, other))
  }

  words[number / 64] |= u64(1) << (number % 64)
}

fn marked_rests(words: [u64]) -> List<Rest> {
  require words.size <= 1 << 26
  proved require marks_only_rests(words)
  claim are_in_order(result)
  claim every rest: Rest {
    if is_marked(words, rest) { result.has(rest) }
  }

  var rests = List<Rest>()
  rests.reserve(words.sum(word => word.count_ones()) + block_size)
  for at, word in words {
    var left = word
    spec var from = 0
    while left != 0 {
      invariant 0 <= from <= 64
      invariant every bit in 0..64 { has_bit(left, bit) == (bit >= from and has_bit(word, bit)) }
      invariant are_in_order(rests) and every listed in rests { listed < at * 64 + from }
      invariant every done: Rest {
        if done < at * 64 + from and is_marked(words, done) { rests.has(done) }
      }

      number = at * 64 + masks.first_set_bit(left)
      rests.push(Rest.of(number) else panic("each bit is a product's"))
      spec from = masks.first_set_bit(left) + 1
      left = masks.clear_first_set_bit(left)
    }
  }

  rests
}
