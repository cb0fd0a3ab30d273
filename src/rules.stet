// The auction as the spec words it, for claims to refer to. Nothing here runs, so it simply goes
// through every combination of bids. Bids and prices are in cents.
import ./mill { no_bid }

part proofs/rules

pub spec fn highest(bids: [Int]) -> Int {
  claim every bid in bids { bid <= result }
  claim result >= no_bid and (result == no_bid or bids.has(result))

  last = bids.last() else return no_bid
  max(highest(bids[..bids.size - 1]), last)
}

// If two mills tie for the highest, this equals it.
pub spec fn second_highest(bids: [Int]) -> Int {
  claim no_bid <= result <= highest(bids)
  claim result == no_bid or bids.has(result)

  last = bids.last() else return no_bid
  earlier = bids[..bids.size - 1]
  max(second_highest(earlier), min(highest(earlier), last))
}

pub spec fn is_sold(bids: [Int], minimum: Int) -> Bool { highest(bids) >= minimum }

pub spec fn price(bids: [Int], minimum: Int) -> Int {
  if is_sold(bids, minimum) { max(second_highest(bids), minimum) } else { 0 }
}

// A win is cut into this many parts, so that any number of tied mills can share them equally.
pub spec fn parts(mill_count: Int) -> Int {
  claim result >= 1

  if mill_count <= 0 { 1 } else { parts(mill_count - 1) * mill_count }
}

// How many parts of the win go to a mill that makes this bid.
pub spec fn share(bids: [Int], minimum: Int, bid: Int) -> Int {
  ties = bids.count_of(bid)
  if is_sold(bids, minimum) and bid == highest(bids) and ties > 0 {
    parts(bids.size) / ties
  } else {
    0
  }
}

pub proof fn price_is_fair(bids: [Int], minimum: Int, bid: Int) {
  // A lot never sells below its minimum or above the winner's valuation.
  claim if share(bids, minimum, bid) > 0 { minimum <= price(bids, minimum) <= bid }
}

pub proof fn shares_make_one_win(bids: [Int], minimum: Int) {
  require minimum >= 0

  // A sale is won exactly once, so no part is lost when tied mills share it.
  claim bids.sum(bid => share(bids, minimum, bid))
    == if is_sold(bids, minimum) { parts(bids.size) } else { 0 }

  if is_sold(bids, minimum) {
    top = highest(bids)
    ties = bids.count_of(top)
    parts_divide(bids.size, ties)
    sum_of_equal_terms(bids, top, parts(bids.size) / ties, bid => share(bids, minimum, bid))
  }
}
