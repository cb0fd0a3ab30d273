// Lemmas about sums over all draws.
part of draws

pub spec fn is_possible(mills: [Mill], bids: [Int]) -> Bool {
  bids.size == mills.size and every at in 0..mills.size { can_bid(mills[at], bids[at]) }
}

pub spec fn can_bid(bidder: Mill, bid: Int) -> Bool {
  any outcome in bidder.outcomes { outcome.bid == bid }
}

pub proof fn all_are_possible(mills: [Mill]) {
  claim every draw in all(mills) { draw.weight > 0 and is_possible(mills, draw.bids) }

  if mills.size > 0 { all_are_possible(mills[..mills.size - 1]) }
}

pub proof fn same(mills: [Mill], f: fn([Int]) -> Int, g: fn([Int]) -> Int) {
  require every draw in all(mills) { f(draw.bids) == g(draw.bids) }
  claim total(mills, f) == total(mills, g)
}

pub proof fn at_most(mills: [Mill], f: fn([Int]) -> Int, g: fn([Int]) -> Int) {
  require every draw in all(mills) { f(draw.bids) <= g(draw.bids) }
  claim total(mills, f) <= total(mills, g)

  all_are_possible(mills)
}

// If `f` is never above `g`, its total can only catch up by equaling it in every draw.
pub proof fn equal_throughout(mills: [Mill], f: fn([Int]) -> Int, g: fn([Int]) -> Int) {
  require every draw in all(mills) { f(draw.bids) <= g(draw.bids) }
  require total(mills, f) >= total(mills, g)
  claim every draw in all(mills) { f(draw.bids) == g(draw.bids) }

  all_are_possible(mills)
  equal_in(all(mills), f, g)
}

proof fn equal_in(listed: [Draw], f: fn([Int]) -> Int, g: fn([Int]) -> Int) {
  require every draw in listed { draw.weight > 0 and f(draw.bids) <= g(draw.bids) }

  spec gap =
    listed.sum(draw => draw.weight * g(draw.bids)) - listed.sum(draw => draw.weight * f(draw.bids))
  claim gap >= 0
  claim if gap == 0 {
    every draw in listed { f(draw.bids) == g(draw.bids) }
  }

  if listed.size > 0 { equal_in(listed[..listed.size - 1], f, g) }
}

pub proof fn zero(mills: [Mill], f: fn([Int]) -> Int) {
  require every draw in all(mills) { f(draw.bids) == 0 }
  claim total(mills, f) == 0
}

pub proof fn linear(
  mills: [Mill],
  sum: fn([Int]) -> Int,
  f: fn([Int]) -> Int,
  factor: Int,
  g: fn([Int]) -> Int,
) {
  require every draw in all(mills) { sum(draw.bids) == f(draw.bids) + factor * g(draw.bids) }
  claim total(mills, sum) == total(mills, f) + factor * total(mills, g)

  linear_in(all(mills), sum, f, factor, g)
}

pub proof fn scaled(mills: [Mill], product: fn([Int]) -> Int, factor: Int, f: fn([Int]) -> Int) {
  require every draw in all(mills) { product(draw.bids) == factor * f(draw.bids) }
  claim total(mills, product) == factor * total(mills, f)

  linear(mills, product, _ => 0, factor, f)
}

pub proof fn blend(
  mills: [Mill],
  sum: fn([Int]) -> Int,
  first: Int,
  f: fn([Int]) -> Int,
  second: Int,
  g: fn([Int]) -> Int,
) {
  require every draw in all(mills) {
    sum(draw.bids) == first * f(draw.bids) + second * g(draw.bids)
  }

  claim total(mills, sum) == first * total(mills, f) + second * total(mills, g)

  scaled(mills, bids => first * f(bids), first, f)
  linear(mills, sum, bids => first * f(bids), second, g)
}

pub proof fn regroup(mills: [Mill], bid: Int, later: [Int], f: fn([Int]) -> Int) {
  claim total(mills, bids => f(bids + [bid] + later))
    == total(mills, bids => f(bids + ([bid] + later)))
}

proof fn linear_in(
  listed: [Draw],
  sum: fn([Int]) -> Int,
  f: fn([Int]) -> Int,
  factor: Int,
  g: fn([Int]) -> Int,
) {
  require every draw in listed { sum(draw.bids) == f(draw.bids) + factor * g(draw.bids) }
  claim listed.sum(draw => draw.weight * sum(draw.bids))
    == listed.sum(draw => draw.weight * f(draw.bids))
      + factor * listed.sum(draw => draw.weight * g(draw.bids))

  if listed.size > 0 { linear_in(listed[..listed.size - 1], sum, f, factor, g) }
}

// A total can be split by what the last mill bids. `given(bid)` is the total for the other mills.
pub proof fn by_last_bid(mills: [Mill], f: fn([Int]) -> Int, given: fn(Int) -> Int) {
  require mills.size > 0
  require every outcome in mills[mills.size - 1].outcomes {
    given(outcome.bid) == total(mills[..mills.size - 1], bids => f(bids + [outcome.bid]))
  }

  claim total(mills, f)
    == mills[mills.size - 1].outcomes.sum(outcome => outcome.weight.value() * given(outcome.bid))

  by_outcome(all(mills[..mills.size - 1]), mills[mills.size - 1].outcomes, f, given)
}

proof fn by_outcome(
  earlier: [Draw],
  outcomes: [Outcome],
  f: fn([Int]) -> Int,
  given: fn(Int) -> Int,
) {
  require every outcome in outcomes {
    given(outcome.bid) == earlier.sum(draw => draw.weight * f(draw.bids + [outcome.bid]))
  }

  claim outcomes
      .flat_map(outcome => extended(earlier, outcome))
      .sum(draw => draw.weight * f(draw.bids))
    == outcomes.sum(outcome => outcome.weight.value() * given(outcome.bid))

  if outcomes.last() is some(last) {
    rest = outcomes[..outcomes.size - 1]
    by_outcome(earlier, rest, f, given)
    one_outcome(earlier, last, f)
  }
}

proof fn one_outcome(earlier: [Draw], outcome: Outcome, f: fn([Int]) -> Int) {
  claim extended(earlier, outcome).sum(draw => draw.weight * f(draw.bids))
    == outcome.weight.value() * earlier.sum(draw => draw.weight * f(draw.bids + [outcome.bid]))

  if earlier.size > 0 { one_outcome(earlier[..earlier.size - 1], outcome, f) }
}
