// Why adding up the draws a mill at a time gives the same totals as listing them all.
part of auction

spec fn are_shares(shares: Shares, mill_count: Int) -> Bool {
  shares.parts.value() == rules.parts(mill_count)
    and shares.by_ties.size == mill_count + 1
    and every ties in 1..shares.by_ties.size {
      shares.by_ties[ties].value() * ties == shares.parts.value()
    }
}

spec fn counted(bids: [Int], minimum: Int, fewest: Int, most: Int) -> Int {
  if fewest <= rules.count_reaching(bids, minimum) <= most { rules.parts(bids.size) } else { 0 }
}

spec fn weight_of_counts(mills: [Mill], minimum: Int, fewest: Int, most: Int) -> Int {
  draws.total(mills, bids => counted(bids, minimum, fewest, most))
}

spec fn share_won_with(bids: [Int], winner: Int, price: Int) -> Int {
  if (bids.get(winner) else no_bid) == price { rules.share(bids, price, price) } else { 0 }
}

spec fn weight_won_with(mills: [Mill], winner: Int, price: Int) -> Int {
  draws.total(mills, bids => share_won_with(bids, winner, price))
}

spec fn payoff_at(payoffs: [Nat], count: Int) -> Int {
  if 0 <= count < payoffs.size { payoffs[count].value() } else { 0 }
}

// What `weigh` holds in `totals[others]` after these splits.
spec fn mixed(splits: [Split], payoffs: [Nat], others: Int) -> Int {
  last = splits.last() else return payoff_at(payoffs, others)
  earlier = splits[..splits.size - 1]
  last.short.value() * mixed(earlier, payoffs, others)
    + last.reaching.value() * mixed(earlier, payoffs, others + 1)
}

// The draws in which no bid is over the ceiling, and the mill at `winner`, if any, reaches the
// price.
spec data Filter { price: Int, ceiling: Int, winner: Int }

spec fn Filter.allows(self, at: Int, bid: Int) -> Bool {
  bid <= @ceiling and (at != @winner or bid >= @price)
}

spec fn Filter.payoff(self, bids: [Int], payoffs: [Nat], others: Int) -> Int {
  if not every at in 0..bids.size { @allows(at, bids[at]) } { return 0 }
  payoff_at(payoffs, others + rules.count_reaching(bids, @price))
}

spec fn Filter.gives(self, mills: [Mill], splits: [Split]) -> Bool {
  @price <= @ceiling and splits.size == mills.size and every at in 0..mills.size {
    splits[at].reaching.value() == mill.weight_in(mills[at].outcomes, @price, @ceiling)
      and splits[at].short.value()
        == if at == @winner { 0 } else { mill.weight_in(mills[at].outcomes, no_bid, @price - 1) }
  }
}

proof fn mixed_is_total(
  mills: [Mill],
  splits: [Split],
  filter: Filter,
  payoffs: [Nat],
  others: Int,
) {
  require filter.gives(mills, splits)
  decreases mills.size
  claim mixed(splits, payoffs, others)
    == draws.total(mills, bids => filter.payoff(bids, payoffs, others))

  if mills.size > 0 {
    last = mills.size - 1
    mixed_is_total(mills[..last], splits[..last], filter, payoffs, others)
    mixed_is_total(mills[..last], splits[..last], filter, payoffs, others + 1)
    if_short = mixed(splits[..last], payoffs, others)
    if_reaching = mixed(splits[..last], payoffs, others + 1)
    prove every outcome in mills[last].outcomes {
      filter.given(last, outcome.bid, if_short, if_reaching)
        == draws.total(mills[..last], bids => filter.payoff(bids + [outcome.bid], payoffs, others))
    } by {
      after_one_more_bid(mills[..last], filter, payoffs, others, outcome.bid)
    }

    draws.by_last_bid(
      mills,
      bids => filter.payoff(bids, payoffs, others),
      bid => filter.given(last, bid, if_short, if_reaching),
    )
    split_outcomes(mills[last].outcomes, filter, last, if_short, if_reaching)
  }
}

spec fn Filter.given(self, at: Int, bid: Int, if_short: Int, if_reaching: Int) -> Int {
  if not @allows(at, bid) { 0 } else if bid < @price { if_short } else { if_reaching }
}

proof fn after_one_more_bid(mills: [Mill], filter: Filter, payoffs: [Nat], others: Int, bid: Int) {
  claim draws.total(mills, bids => filter.payoff(bids + [bid], payoffs, others)) == filter.given(
    mills.size,
    bid,
    draws.total(mills, bids => filter.payoff(bids, payoffs, others)),
    draws.total(mills, bids => filter.payoff(bids, payoffs, others + 1)),
  )

  draws.all_are_possible(mills)

  if not filter.allows(mills.size, bid) {
    draws.zero(mills, bids => filter.payoff(bids + [bid], payoffs, others))
  } else if bid < filter.price {
    draws.same(
      mills,
      bids => filter.payoff(bids + [bid], payoffs, others),
      bids => filter.payoff(bids, payoffs, others),
    )
  } else {
    draws.same(
      mills,
      bids => filter.payoff(bids + [bid], payoffs, others),
      bids => filter.payoff(bids, payoffs, others + 1),
    )
  }
}

proof fn split_outcomes(
  outcomes: [mill.Outcome],
  filter: Filter,
  at: Int,
  if_short: Int,
  if_reaching: Int,
) {
  require filter.price <= filter.ceiling
  claim outcomes.sum(
    outcome => outcome.weight.value() * filter.given(at, outcome.bid, if_short, if_reaching)
  )
    == mill.weight_in(outcomes, filter.price, filter.ceiling) * if_reaching
      + if at == filter.winner {
        0
      } else {
        mill.weight_in(outcomes, no_bid, filter.price - 1) * if_short
      }

  if outcomes.size > 0 {
    split_outcomes(outcomes[..outcomes.size - 1], filter, at, if_short, if_reaching)
  }
}

proof fn mixing_counts(
  mills: [Mill],
  splits: [Split],
  payoffs: [Nat],
  minimum: Cents,
  fewest: Int,
  most: Int,
) {
  require Filter { price: minimum, ceiling: Int.max_value(), winner: -1 }.gives(mills, splits)
  require payoffs.size == mills.size + 1
  require every count in 0..payoffs.size {
    payoffs[count].value() == if fewest <= count <= most { rules.parts(mills.size) } else { 0 }
  }

  claim mixed(splits, payoffs, 0) == weight_of_counts(mills, minimum, fewest, most)

  filter = Filter { price: minimum, ceiling: Int.max_value(), winner: -1 }
  mixed_is_total(mills, splits, filter, payoffs, 0)
  draws.all_are_possible(mills)
  draws.same(
    mills,
    bids => filter.payoff(bids, payoffs, 0),
    bids => counted(bids, minimum, fewest, most),
  )
}

// This and the next two are what `weigh_counts` holds after these mills, for each part of a win.
spec fn all_draws(standings: [Standing]) -> Int {
  last = standings.last() else return 1
  all_draws(standings[..standings.size - 1]) * (last.short.value() + last.reaching.value())
}

spec fn none_reach(standings: [Standing]) -> Int {
  last = standings.last() else return 1
  none_reach(standings[..standings.size - 1]) * last.short.value()
}

spec fn one_reaches(standings: [Standing]) -> Int {
  last = standings.last() else return 0
  earlier = standings[..standings.size - 1]
  one_reaches(earlier) * last.short.value() + none_reach(earlier) * last.reaching.value()
}

spec fn splits_of(standings: [Standing]) -> [Split] {
  standings.map(each => Split { short: each.short, reaching: each.reaching })
}

proof fn mixed_evenly(standings: [Standing], payoffs: [Nat], parts: Int, others: Int) {
  require 0 <= others, others + standings.size < payoffs.size
  require every payoff in payoffs { payoff.value() == parts }
  decreases standings.size
  claim mixed(splits_of(standings), payoffs, others) == parts * all_draws(standings)

  if standings.size > 0 {
    earlier = standings[..standings.size - 1]
    mixed_evenly(earlier, payoffs, parts, others)
    mixed_evenly(earlier, payoffs, parts, others + 1)
  }
}

proof fn mixed_for_few(standings: [Standing], payoffs: [Nat], others: Int) {
  require 0 <= others, every count in 2..payoffs.size { payoffs[count].value() == 0 }
  decreases standings.size
  claim mixed(splits_of(standings), payoffs, others)
    == payoff_at(payoffs, others) * none_reach(standings)
      + payoff_at(payoffs, others + 1) * one_reaches(standings)

  if standings.size > 0 {
    earlier = standings[..standings.size - 1]
    mixed_for_few(earlier, payoffs, others)
    mixed_for_few(earlier, payoffs, others + 1)
  }
}

spec fn paying(parts: Nat, mill_count: Int, fewest: Int, most: Int) -> [Nat] {
  range_list(0, mill_count + 1).map(count => if fewest <= count <= most { parts } else { nat(0) })
}

proof fn counting_by_mill(mills: [Mill], standings: [Standing], parts: Nat, price: Cents) {
  require are_standings(standings, mills, price), parts.value() == rules.parts(mills.size)
  claim weight_of_counts(mills, price, 0, mills.size) == parts.value() * all_draws(standings)
  claim weight_of_counts(mills, price, 0, 0) == parts.value() * none_reach(standings)
  claim weight_of_counts(mills, price, 1, 1) == parts.value() * one_reaches(standings)

  splits = splits_of(standings)
  size = mills.size
  mixing_counts(mills, splits, paying(parts, size, 0, size), price, 0, size)
  mixed_evenly(standings, paying(parts, size, 0, size), parts.value(), 0)
  mixing_counts(mills, splits, paying(parts, size, 0, 0), price, 0, 0)
  mixed_for_few(standings, paying(parts, size, 0, 0), 0)
  mixing_counts(mills, splits, paying(parts, size, 1, 1), price, 1, 1)
  mixed_for_few(standings, paying(parts, size, 1, 1), 0)
}

proof fn mixing_shares(mills: [Mill], splits: [Split], shares: Shares, winner: Int, price: Cents) {
  require 0 <= winner < mills.size, are_shares(shares, mills.size)
  require Filter { price, ceiling: price, winner }.gives(mills, splits)
  claim mixed(splits, shares.by_ties, 0) == weight_won_with(mills, winner, price)

  filter = Filter { price, ceiling: price, winner }
  mixed_is_total(mills, splits, filter, shares.by_ties, 0)
  draws.all_are_possible(mills)
  prove every draw in draws.all(mills) {
    filter.payoff(draw.bids, shares.by_ties, 0) == share_won_with(draw.bids, winner, price)
  } by {
    payoff_is_share(draw.bids, shares, winner, price)
  }
}

proof fn payoff_is_share(bids: [Int], shares: Shares, winner: Int, price: Cents) {
  require 0 <= winner < bids.size, are_shares(shares, bids.size)
  claim Filter { price, ceiling: price, winner }.payoff(bids, shares.by_ties, 0)
    == share_won_with(bids, winner, price)

  if bids[winner] == price and rules.highest(bids) == price {
    ties = bids.count_of(price)
    rules.exact_quotient(rules.parts(bids.size), shares.by_ties[ties].value(), ties)
  }
}

proof fn never_wins_with(mills: [Mill], winner: Int, price: Cents) {
  require 0 <= winner < mills.size, mill.weight_in(mills[winner].outcomes, price, price) == 0
  claim weight_won_with(mills, winner, price) == 0

  draws.all_are_possible(mills)
}
