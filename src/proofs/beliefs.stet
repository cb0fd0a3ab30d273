// How the mills' weights are related, and what that means for a sum over one mill's outcomes.
part of beliefs

// The weight of the seasons in which a mill with this valuation doesn't buy at this minimum.
pub spec fn Attendance.failing(self, valuation: Int, minimum: Int) -> Int {
  @stays_away.value() + if valuation < minimum { @comes.value() } else { 0 }
}

spec fn are_reweighed(
  after: [Outcome],
  before: [Outcome],
  minimum: Int,
  if_short: Int,
  if_reaching: Int,
) -> Bool {
  last = before.last() else return after.size == 0
  earlier = before[..before.size - 1]
  weight = last.weight.value() * if last.bid < minimum { if_short } else { if_reaching }
  if weight == 0 {
    return are_reweighed(after, earlier, minimum, if_short, if_reaching)
  }

  kept = after.last() else return false
  kept.bid == last.bid
    and kept.weight.value() == weight
    and are_reweighed(after[..after.size - 1], earlier, minimum, if_short, if_reaching)
}

spec fn is_after_failure(
  after: [Outcome],
  attendance: Attendance,
  before: [Outcome],
  minimum: Int,
) -> Bool {
  away = attendance.stays_away.value()
  are_reweighed(after, before, minimum, away + attendance.comes.value(), away)
}

pub spec fn are_after_failure(
  after: [Mill],
  attendances: [Attendance],
  before: [Mill],
  minimum: Int,
) -> Bool {
  after.size == before.size and attendances.size == before.size and every at in 0..before.size {
    is_after_failure(after[at].outcomes, attendances[at], before[at].outcomes, minimum)
  }
}

pub spec fn Beliefs.follows(self, before: Beliefs, minimum: Int) -> Bool {
  @attendances == before.attendances
    and are_after_failure(@present, @attendances, before.present, minimum)
}

spec fn is_bidding(bids: [Outcome], attendance: Attendance, present: [Outcome]) -> Bool {
  comes = attendance.comes.value()
  away = attendance.stays_away.value() * mill.weight_in(present, no_bid, Int.max_value())
  if away == 0 { return are_reweighed(bids, present, 0, comes, comes) }

  last = bids.last() else return false
  last.bid == no_bid
    and last.weight.value() == away
    and are_reweighed(bids[..bids.size - 1], present, 0, comes, comes)
}

pub spec fn are_bidding(mills: [Mill], attendances: [Attendance], present: [Mill]) -> Bool {
  mills.size == present.size and attendances.size == present.size and every at in 0..mills.size {
    is_bidding(mills[at].outcomes, attendances[at], present[at].outcomes)
  }
}

proof fn sum_reweighed(
  after: [Outcome],
  before: [Outcome],
  minimum: Int,
  if_short: Int,
  if_reaching: Int,
  f: fn(Int) -> Int,
) {
  require are_reweighed(after, before, minimum, if_short, if_reaching)
  decreases before.size
  claim after.sum(each => each.weight.value() * f(each.bid)) == before.sum(each => {
    each.weight.value() * ((if each.bid < minimum { if_short } else { if_reaching }) * f(each.bid))
  })

  if before.last() is some(last) {
    weight = last.weight.value() * if last.bid < minimum { if_short } else { if_reaching }
    rest = if weight == 0 { after } else { after[..after.size - 1] }
    sum_reweighed(rest, before[..before.size - 1], minimum, if_short, if_reaching, f)
  }
}

pub proof fn sum_after_failure(
  after: [Outcome],
  attendance: Attendance,
  before: [Outcome],
  minimum: Int,
  f: fn(Int) -> Int,
) {
  require is_after_failure(after, attendance, before, minimum)
  claim after.sum(each => each.weight.value() * f(each.bid)) == before.sum(
    each => each.weight.value() * (attendance.failing(each.bid, minimum) * f(each.bid))
  )

  away = attendance.stays_away.value()
  sum_reweighed(after, before, minimum, away + attendance.comes.value(), away, f)
}

pub proof fn sum_of_bids(
  bids: [Outcome],
  attendance: Attendance,
  present: [Outcome],
  f: fn(Int) -> Int,
) {
  require is_bidding(bids, attendance, present)
  claim bids.sum(each => each.weight.value() * f(each.bid)) == present.sum(each => {
    each.weight.value()
      * (attendance.stays_away.value() * f(no_bid) + attendance.comes.value() * f(each.bid))
  })

  comes = attendance.comes.value()
  away = attendance.stays_away.value() * mill.weight_in(present, no_bid, Int.max_value())
  sum_reweighed(if away == 0 { bids } else { bids[..bids.size - 1] }, present, 0, comes, comes, f)
  sum_in_two(present, attendance.stays_away.value() * f(no_bid), comes, f)
}

proof fn sum_in_two(outcomes: [Outcome], fixed: Int, factor: Int, f: fn(Int) -> Int) {
  claim outcomes.sum(each => each.weight.value() * (fixed + factor * f(each.bid)))
    == fixed * mill.weight_in(outcomes, no_bid, Int.max_value())
      + outcomes.sum(each => each.weight.value() * (factor * f(each.bid)))

  if outcomes.size > 0 { sum_in_two(outcomes[..outcomes.size - 1], fixed, factor, f) }
}

spec fn chance_of_coming(bidder: Mill) -> Ratio {
  Ratio {
    numerator: mill.weight_in(bidder.outcomes, 0, Int.max_value()),
    denominator: mill.weight_in(bidder.outcomes, no_bid, Int.max_value()),
  }
}

spec fn is_present(present: Mill, bidder: Mill) -> Bool {
  valuations = bidder.outcomes.filter(outcome => outcome.bid != no_bid)
  present.name == bidder.name
    and present.outcomes == if valuations.size == 0 { bidder.outcomes } else { valuations }
}

proof fn weights_when_present(outcomes: [Outcome], price: Cents) {
  spec valuations = outcomes.filter(outcome => outcome.bid != no_bid)
  spec coming = mill.weight_in(outcomes, 0, Int.max_value())
  claim mill.weight_in(valuations, price, price) == mill.weight_in(outcomes, price, price)
  claim mill.weight_in(valuations, no_bid, Int.max_value()) == coming
  claim mill.weight_in(outcomes, no_bid, Int.max_value())
    == mill.weight_in(outcomes, no_bid, no_bid) + coming

  if outcomes.size > 0 { weights_when_present(outcomes[..outcomes.size - 1], price) }
}

proof fn splitting(bidder: Mill, attendance: Attendance, present: Mill) {
  require attendance.chance().equals(chance_of_coming(bidder)), is_present(present, bidder)
  claim is_split(bidder, attendance, present)

  prove mill.weight_in(present.outcomes, no_bid, Int.max_value()) > 0
  prove every price: Cents {
    bidder.chance_of(price).equals(attendance.chance().times(present.chance_of(price)))
  } by {
    weights_when_present(bidder.outcomes, price)
  }
}
