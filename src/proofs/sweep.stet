// Why each offer can be worked out from the one at the next valuation up.
part of auction

// The minimums fall, and skip no bid on their way down.
spec fn can_be_swept(minimums: [Int], mills: [Mill]) -> Bool {
  minimums.size > 0
    and is_falling(minimums)
    and has_bids_above(minimums, mills, minimums[minimums.size - 1])
}

// Above the first minimum is a price that no bid can reach.
spec fn price_above(minimums: [Int], at: Int) -> Int {
  minimums.get(at - 1) else (Int.max_value() + 1)
}

spec fn are_standings(standings: [Standing], mills: [Mill], price: Int) -> Bool {
  standings.size == mills.size and every at in 0..mills.size {
    standings[at].short.value() == mill.weight_in(mills[at].outcomes, no_bid, price - 1)
      and standings[at].equal.value() == mill.weight_in(mills[at].outcomes, price, price)
      and standings[at].reaching.value()
        == mill.weight_in(mills[at].outcomes, price, Int.max_value())
  }
}

spec fn premium_in(bids: [Int], minimum: Int) -> Int {
  rules.parts(bids.size) * max(rules.second_highest(bids) - minimum, 0)
}

spec fn expected_premium(mills: [Mill], minimum: Int) -> Int {
  draws.total(mills, bids => premium_in(bids, minimum))
}

// The sweep has reached this many of the minimums, and its numbers are right for the last of those.
spec fn Sweep.has_done(self, mills: [Mill], minimums: [Int], count: Int) -> Bool {
  price = price_above(minimums, count)
  can_be_swept(minimums, mills)
    and @done == count
    and count <= minimums.size
    and are_shares(@shares, mills.size)
    and are_standings(@standings, mills, price)
    and @premium.value() == expected_premium(mills, price)
    and @contested.value() == weight_of_counts(mills, price, 2, mills.size)
    and @weights.size == mills.size
    and every at in 0..mills.size {
      mill.are_totals(@weights[at], mills[at].outcomes, minimums[minimums.size - 1])
    }
}

proof fn no_bids_in_gap(mills: [Mill], minimums: [Cents], at: Int) {
  require 0 <= at < minimums.size, can_be_swept(minimums, mills)
  claim expected.has_gap(mills, minimums[at], price_above(minimums, at))
}

proof fn lowering_weights(mills: [Mill], price: Cents, above: Int) {
  require price < above, expected.has_gap(mills, price, above)
  claim every bidder in mills { splits_at(bidder.outcomes, price, above) }
}

spec fn splits_at(outcomes: [mill.Outcome], price: Int, above: Int) -> Bool {
  equal = mill.weight_in(outcomes, price, price)
  mill.weight_in(outcomes, no_bid, above - 1) == mill.weight_in(outcomes, no_bid, price - 1) + equal
    and mill.weight_in(outcomes, price, Int.max_value())
      == mill.weight_in(outcomes, above, Int.max_value()) + equal
}

proof fn counting(mills: [Mill], minimum: Cents) {
  claim expected.whole(mills) == weight_of_counts(mills, minimum, 0, mills.size)
  claim expected.unsold(mills, minimum) == weight_of_counts(mills, minimum, 0, 0)
  claim expected.proceeds(mills, minimum)
    == expected_premium(mills, minimum) + minimum * weight_of_counts(mills, minimum, 1, mills.size)

  // A draw is a sale unless nobody reaches the minimum, and is contested unless just one does.
  claim weight_of_counts(mills, minimum, 0, mills.size)
    == weight_of_counts(mills, minimum, 0, 0) + weight_of_counts(mills, minimum, 1, mills.size)
  claim weight_of_counts(mills, minimum, 1, mills.size)
    == weight_of_counts(mills, minimum, 1, 1) + weight_of_counts(mills, minimum, 2, mills.size)

  draws.all_are_possible(mills)

  // The prover can find the second by itself, but it's the same step for the other claim.
  splitting_counts(mills, minimum, 0)
  splitting_counts(mills, minimum, 1)

  draws.same(mills, _ => rules.parts(mills.size), bids => counted(bids, minimum, 0, mills.size))
  draws.same(
    mills,
    bids => if rules.is_sold(bids, minimum) { 0 } else { rules.parts(mills.size) },
    bids => counted(bids, minimum, 0, 0),
  )

  draws.linear(
    mills,
    bids => rules.parts(mills.size) * rules.price(bids, minimum),
    bids => premium_in(bids, minimum),
    minimum,
    bids => counted(bids, minimum, 1, mills.size),
  )
}

proof fn splitting_counts(mills: [Mill], minimum: Cents, fewest: Int) {
  claim weight_of_counts(mills, minimum, fewest, mills.size)
    == weight_of_counts(mills, minimum, fewest, fewest)
      + weight_of_counts(mills, minimum, fewest + 1, mills.size)

  draws.all_are_possible(mills)
  draws.linear(
    mills,
    bids => counted(bids, minimum, fewest, mills.size),
    bids => counted(bids, minimum, fewest, fewest),
    1,
    bids => counted(bids, minimum, fewest + 1, mills.size),
  )
}

proof fn lowering(mills: [Mill], minimum: Cents, higher: Int) {
  require minimum < higher, expected.has_gap(mills, minimum, higher)
  claim expected_premium(mills, minimum)
    == expected_premium(mills, higher)
      + (higher - minimum) * weight_of_counts(mills, higher, 2, mills.size)
  claim every index in 0..mills.size {
    expected.wins(mills, minimum, index)
      == expected.wins(mills, higher, index) + weight_won_with(mills, index, minimum)
  } by {
    lowering_wins(mills, minimum, higher, index)
  }

  expected.draws_keep_gap(mills, minimum, higher)
  prove every draw in draws.all(mills) {
    premium_in(draw.bids, minimum)
      == premium_in(draw.bids, higher)
        + (higher - minimum) * counted(draw.bids, higher, 2, mills.size)
  } by {
    lowering_one_premium(draw.bids, minimum, higher)
  }

  draws.linear(
    mills,
    bids => premium_in(bids, minimum),
    bids => premium_in(bids, higher),
    higher - minimum,
    bids => counted(bids, higher, 2, mills.size),
  )
}

proof fn lowering_one_premium(bids: [Int], minimum: Cents, higher: Int) {
  require minimum < higher, every bid in bids { bid <= minimum or bid >= higher }
  claim premium_in(bids, minimum)
    == premium_in(bids, higher) + (higher - minimum) * counted(bids, higher, 2, bids.size)

  rules.top_two_by_count(bids, higher)
}

proof fn lowering_wins(mills: [Mill], minimum: Cents, higher: Int, index: Int) {
  require minimum < higher, expected.has_gap(mills, minimum, higher)
  claim expected.wins(mills, minimum, index)
    == expected.wins(mills, higher, index) + weight_won_with(mills, index, minimum)

  expected.draws_keep_gap(mills, minimum, higher)
  draws.linear(
    mills,
    bids => rules.share(bids, minimum, bids.get(index) else no_bid),
    bids => rules.share(bids, higher, bids.get(index) else no_bid),
    1,
    bids => share_won_with(bids, index, minimum),
  )
}

proof fn out_of_reach(mills: [Mill], minimum: Int) {
  require minimum > Int.max_value()
  claim expected_premium(mills, minimum) == 0
    and weight_of_counts(mills, minimum, 2, mills.size) == 0
  claim every index in 0..mills.size { expected.wins(mills, minimum, index) == 0 } by {
    draws.zero(mills, bids => rules.share(bids, minimum, bids.get(index) else no_bid))
  }

  draws.all_are_possible(mills)
  prove every draw in draws.all(mills) { rules.highest(draw.bids) < minimum }
  prove every draw in draws.all(mills) { rules.count_reaching(draw.bids, minimum) == 0 }
}
