// Lemmas about the rules.
part of rules

pub spec fn count_reaching(bids: [Int], floor: Int) -> Int { bids.count(bid => bid >= floor) }

// This is what makes them the highest and the second highest.
pub proof fn top_two_by_count(bids: [Int], floor: Int) {
  require floor > no_bid
  claim (highest(bids) >= floor) == (count_reaching(bids, floor) >= 1)
  claim (second_highest(bids) >= floor) == (count_reaching(bids, floor) >= 2)
}

pub proof fn parts_divide(mill_count: Int, ties: Int) {
  require 1 <= ties <= mill_count
  claim parts(mill_count) / ties * ties == parts(mill_count)

  if ties < mill_count { parts_divide(mill_count - 1, ties) }
}

pub proof fn exact_quotient(product: Int, quotient: Int, divisor: Int) {
  require divisor >= 1, product == quotient * divisor
  claim product / divisor == quotient
}

proof fn sum_of_equal_terms(bids: [Int], top: Int, term: Int, f: fn(Int) -> Int) {
  require every bid in bids {
    f(bid) == if bid == top { term } else { 0 }
  }

  claim bids.sum(f) == term * bids.count_of(top)
}
