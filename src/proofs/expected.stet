// Lemmas about an auction's odds and proceeds.
part of expected

// The parts of the win that go to the first `count` mills.
spec fn first_shares(bids: [Int], minimum: Int, count: Int) -> Int {
  if count <= 0 { return 0 }
  first_shares(bids, minimum, count - 1)
    + rules.share(bids, minimum, bids.get(count - 1) else no_bid)
}

proof fn first_shares_as_sum(bids: [Int], minimum: Int, count: Int) {
  require 0 <= count <= bids.size
  claim first_shares(bids, minimum, count)
    == bids[..count].sum(bid => rules.share(bids, minimum, bid))

  if count > 0 { first_shares_as_sum(bids, minimum, count - 1) }
}

proof fn all_shares(bids: [Int], minimum: Int) {
  require minimum >= 0
  claim first_shares(bids, minimum, bids.size)
    == if rules.is_sold(bids, minimum) { rules.parts(bids.size) } else { 0 }

  first_shares_as_sum(bids, minimum, bids.size)
  rules.shares_make_one_win(bids, minimum)
}

proof fn first_wins(mills: [Mill], minimum: Int, count: Int) {
  require count >= 0
  claim range_list(0, count).sum(index => wins(mills, minimum, index))
    == draws.total(mills, bids => first_shares(bids, minimum, count))

  if count == 0 {
    draws.zero(mills, bids => first_shares(bids, minimum, count))
  } else {
    first_wins(mills, minimum, count - 1)
    draws.linear(
      mills,
      bids => first_shares(bids, minimum, count),
      bids => first_shares(bids, minimum, count - 1),
      1,
      bids => rules.share(bids, minimum, bids.get(count - 1) else no_bid),
    )
  }
}

// No mill can bid more than `low` and less than `high`.
pub spec fn has_gap(mills: [Mill], low: Int, high: Int) -> Bool {
  every bidder in mills {
    every outcome in bidder.outcomes { outcome.bid <= low or outcome.bid >= high }
  }
}

pub proof fn draws_keep_gap(mills: [Mill], low: Int, high: Int) {
  require has_gap(mills, low, high)
  claim every draw in draws.all(mills) {
    draw.bids.size == mills.size and every bid in draw.bids { bid <= low or bid >= high }
  }

  draws.all_are_possible(mills)
}
