// Lemmas about an auction's odds and proceeds.
part of expected

// The parts of the win that go to the first `count` mills.
spec fn first_shares(bids: [Int], minimum: Int, count: Int) -> Int {
  if count <= 0 { return 0 }
  first_shares(bids, minimum, count - 1)
    + rules.share(bids, minimum, bids.get(count - 1) else no_bid)
}

proof fn all_shares(bids: [Int], minimum: Int) {
  require minimum >= 0
  claim first_shares(bids, minimum, bids.size)
    == if rules.is_sold(bids, minimum) { rules.parts(bids.size) } else { 0 }

  rules.shares_make_one_win(bids, minimum)
}

proof fn first_wins(mills: [Mill], minimum: Int, count: Int) {
  require count >= 0
  claim range_list(0, count).sum(index => wins(mills, minimum, index))
    == draws.total(mills, bids => first_shares(bids, minimum, count))

  if count > 0 {
    first_wins(mills, minimum, count - 1)
    draws.linear(
      mills,
      bids => first_shares(bids, minimum, count),
      bids => first_shares(bids, minimum, count - 1),
      1,
      bids => rules.share(bids, minimum, bids.get(count - 1) else no_bid),
    )
  }
}

// No mill can bid more than `low` and less than `high`.
pub spec fn has_gap(mills: [Mill], low: Int, high: Int) -> Bool {
  every bidder in mills {
    every outcome in bidder.outcomes { outcome.bid <= low or outcome.bid >= high }
  }
}

pub proof fn draws_keep_gap(mills: [Mill], low: Int, high: Int) {
  require has_gap(mills, low, high)
  claim every draw in draws.all(mills) {
    draw.bids.size == mills.size and every bid in draw.bids { bid <= low or bid >= high }
  }

  draws.all_are_possible(mills)
}

pub spec fn has_no_bid_above(mills: [Mill], top: Int) -> Bool {
  every bidder in mills {
    every outcome in bidder.outcomes { outcome.bid <= top }
  }
}

// The average price of a sale is from the minimum to the top valuation.
pub proof fn proceeds_are_in_range(mills: [Mill], minimum: Int, top: Int) {
  require minimum >= 0, has_no_bid_above(mills, top)
  claim 0 <= unsold(mills, minimum) <= whole(mills)
  claim minimum * (whole(mills) - unsold(mills, minimum)) <= proceeds(mills, minimum)
  claim proceeds(mills, minimum) <= top * (whole(mills) - unsold(mills, minimum))

  sold_at_price(mills, minimum, minimum)
  sold_at_price(mills, minimum, top)
  draws.at_most(
    mills,
    bids => flat_price(bids, minimum, minimum, rules.parts(mills.size)),
    bids => rules.parts(mills.size) * rules.price(bids, minimum),
  )
  draws.all_are_possible(mills)
  prove every draw in draws.all(mills) {
    if rules.is_sold(draw.bids, minimum) { rules.price(draw.bids, minimum) <= top }
  }

  draws.at_most(
    mills,
    bids => rules.parts(mills.size) * rules.price(bids, minimum),
    bids => flat_price(bids, minimum, top, rules.parts(mills.size)),
  )
}

spec fn flat_price(bids: [Int], minimum: Int, price: Int, parts: Int) -> Int {
  if rules.is_sold(bids, minimum) { parts * price } else { 0 }
}

proof fn sold_at_price(mills: [Mill], minimum: Int, price: Int) {
  claim draws.total(mills, bids => flat_price(bids, minimum, price, rules.parts(mills.size)))
    == price * (whole(mills) - unsold(mills, minimum))

  parts = rules.parts(mills.size)
  draws.linear(
    mills,
    bids => flat_price(bids, minimum, price, parts),
    _ => 0,
    price,
    bids => flat_price(bids, minimum, 1, parts),
  )
  draws.linear(
    mills,
    _ => parts,
    bids => flat_price(bids, minimum, 1, parts),
    1,
    bids => if rules.is_sold(bids, minimum) { 0 } else { parts },
  )
}

// A minimum that no mill can bid may be raised by a cent without losing a sale.
pub proof fn raising_loses_nothing(mills: [Mill], minimum: Int) {
  require minimum >= 0, has_gap(mills, minimum - 1, minimum + 1)
  claim unsold(mills, minimum) == unsold(mills, minimum + 1)
  claim proceeds(mills, minimum) <= proceeds(mills, minimum + 1)

  parts = rules.parts(mills.size)
  draws_keep_gap(mills, minimum - 1, minimum + 1)
  prove every draw in draws.all(mills) { rules.highest(draw.bids) != minimum }
  draws.at_most(
    mills,
    bids => parts * rules.price(bids, minimum),
    bids => parts * rules.price(bids, minimum + 1),
  )
}
