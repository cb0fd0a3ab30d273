// Why a first minimum that's no mill's valuation gains nothing.
part of drawn_once

// A list's net value, over the `whole` for `count` attempts, so that lists of any size compare.
pub spec fn cleared(start: Beliefs, minimums: [Int], terms: Terms, count: Int) -> Int {
  net_value(start, [], minimums, terms) * seasons(start.attendances, count - minimums.size)
}

// Each draw has `factor` times the weight of the `failed` failures that it has of the `other` ones.
spec fn are_alike(start: Beliefs, failed: [Int], factor: Int, other: [Int]) -> Bool {
  every draw in draws.all(start.present) {
    all_fail(start.attendances, draw.bids, failed)
      == factor * all_fail(start.attendances, draw.bids, other)
  }
}

proof fn given_alike(
  start: Beliefs,
  failed: [Int],
  factor: Int,
  other: [Int],
  f: fn([Int]) -> Int,
) {
  require are_alike(start, failed, factor, other)
  claim given(start, failed, f) == factor * given(start, other, f)

  draws.scaled(
    start.present,
    drawn => all_fail(start.attendances, drawn, failed) * f(drawn),
    factor,
    drawn => all_fail(start.attendances, drawn, other) * f(drawn),
  )
}

proof fn total_alike(
  start: Beliefs,
  failed: [Int],
  factor: Int,
  other: [Int],
  minimums: [Int],
  f: fn([Int], Int) -> Int,
) {
  require are_alike(start, failed, factor, other)
  claim total(start, failed, minimums, f) == factor * total(start, other, minimums, f)

  given_alike(start, failed, factor, other, drawn => in_turn(start.attendances, drawn, minimums, f))
}

proof fn net_value_alike(
  start: Beliefs,
  failed: [Int],
  factor: Int,
  other: [Int],
  minimums: [Int],
  terms: Terms,
) {
  require are_alike(start, failed, factor, other)
  claim net_value(start, failed, minimums, terms)
    == factor * net_value(start, other, minimums, terms)

  given_alike(start, failed, factor, other, drawn => all_fail(start.attendances, drawn, minimums))
  given_alike(start, failed, factor, other, drawn => waits(start.attendances, drawn, minimums))
  total_alike(start, failed, factor, other, minimums, (bids, minimum) => rules.price(bids, minimum))
}

proof fn higher_fails_more(attendances: [Attendance], drawn: [Int], minimum: Int) {
  require drawn.size == attendances.size
  claim each_fails(attendances, drawn, minimum) <= each_fails(attendances, drawn, minimum + 1)
  claim each_fails(attendances, drawn, minimum) <= beliefs.one_season(attendances)

  if drawn.size > 0 {
    higher_fails_more(attendances[..drawn.size - 1], drawn[..drawn.size - 1], minimum)
  }
}

proof fn failing_is_bounded(start: Beliefs, minimum: Int) {
  require minimum >= 0
  claim every draw in draws.all(start.present) {
    all_fail(start.attendances, draw.bids, [minimum])
        <= all_fail(start.attendances, draw.bids, [minimum + 1])
      and all_fail(start.attendances, draw.bids, [minimum]) <= seasons(start.attendances, 1)
  } by {
    draws.all_are_possible(start.present)
    higher_fails_more(start.attendances, draw.bids, minimum)
    no_sale_by_mill(start.attendances, draw.bids, [], minimum)
  }
}

proof fn given_nothing(start: Beliefs, f: fn([Int]) -> Int) {
  claim given(start, [], f) == draws.total(start.present, f)

  draws.same(start.present, drawn => all_fail(start.attendances, drawn, []) * f(drawn), f)
}

// If a cent more fails no more often, it fails just as often in each draw.
proof fn fails_like_next(start: Beliefs, minimum: Int) {
  require minimum >= 0, unsold(start, [], [minimum]) == unsold(start, [], [minimum + 1])
  claim are_alike(start, [minimum], 1, [minimum + 1])

  failing_is_bounded(start, minimum)
  given_nothing(start, drawn => all_fail(start.attendances, drawn, [minimum]))
  given_nothing(start, drawn => all_fail(start.attendances, drawn, [minimum + 1]))
  draws.equal_throughout(
    start.present,
    drawn => all_fail(start.attendances, drawn, [minimum]),
    drawn => all_fail(start.attendances, drawn, [minimum + 1]),
  )
}

proof fn always_fails(start: Beliefs, minimum: Int) {
  require minimum >= 0, unsold(start, [], [minimum]) == whole(start, [], 1)
  claim are_alike(start, [minimum], seasons(start.attendances, 1), [])

  season = seasons(start.attendances, 1)
  failing_is_bounded(start, minimum)
  given_nothing(start, drawn => all_fail(start.attendances, drawn, [minimum]))
  given_nothing(start, _ => 1)
  draws.scaled(start.present, _ => season, season, _ => 1)
  draws.equal_throughout(
    start.present,
    drawn => all_fail(start.attendances, drawn, [minimum]),
    _ => season,
  )
}

pub proof fn raising_loses_nothing(
  mills: [Mill],
  start: Beliefs,
  minimum: Int,
  later: [Int],
  terms: Terms,
  count: Int,
) {
  require beliefs.are_bidding(mills, start.attendances, start.present)
  require minimum >= 0, expected.has_gap(mills, minimum - 1, minimum + 1)
  claim cleared(start, [minimum] + later, terms, count)
    <= cleared(start, [minimum + 1] + later, terms, count)

  expected.raising_loses_nothing(mills, minimum)
  one_attempt(mills, start, [start], [], minimum)
  one_attempt(mills, start, [start], [], minimum + 1)
  fails_like_next(start, minimum)
  net_value_alike(start, [minimum], 1, [minimum + 1], later, terms)
  net_value_by_first(start, [], minimum, later, terms)
  net_value_by_first(start, [], minimum + 1, later, terms)
}

// A minimum that no mill can reach only wastes a season.
pub proof fn holding_back_gains_nothing(
  mills: [Mill],
  start: Beliefs,
  minimum: Int,
  later: [Int],
  terms: Terms,
  count: Int,
) {
  require beliefs.are_bidding(mills, start.attendances, start.present)
  require minimum >= 0, expected.has_no_bid_above(mills, minimum - 1), later.size < count
  claim cleared(start, [minimum] + later, terms, count)
    <= if later.size == 0 {
      terms.unsold_value * whole(start, [], count)
    } else {
      cleared(start, later, terms, count)
    }

  expected.proceeds_are_in_range(mills, minimum, minimum - 1)
  one_attempt(mills, start, [start], [], minimum)
  prove unsold(start, [], [minimum]) == whole(start, [], 1) and proceeds(start, [], [minimum]) == 0
  always_fails(start, minimum)
  net_value_alike(start, [minimum], seasons(start.attendances, 1), [], later, terms)
  net_value_by_first(start, [], minimum, later, terms)
  split_whole(start, [], [minimum], count - 1)
  seasons_add(start.attendances, 1, count - later.size - 1)
  prove net_value(start, [], [minimum] + later, terms)
    <= if later.size == 0 {
      terms.unsold_value * whole(start, [], 1)
    } else {
      seasons(start.attendances, 1) * net_value(start, [], later, terms)
    }
}

proof fn shifted_total(
  after: Beliefs,
  before: Beliefs,
  failed: Int,
  later: [Int],
  f: fn([Int], Int) -> Int,
) {
  require after.follows(before, failed), failed >= 0
  claim total(after, [], later, f) == total(before, [failed], later, f)

  shifting(after, before, failed, [], drawn => in_turn(before.attendances, drawn, later, f))
}

pub proof fn shifted_whole(after: Beliefs, before: Beliefs, failed: Int, count: Int) {
  require after.follows(before, failed), failed >= 0, count >= 0
  claim whole(after, [], count) == unsold(before, [], [failed]) * seasons(before.attendances, count)

  shifting(after, before, failed, [], _ => 1)
  split_whole(before, [], [failed], count)
}

pub proof fn shifted_net_value(
  after: Beliefs,
  before: Beliefs,
  failed: Int,
  later: [Int],
  terms: Terms,
) {
  require after.follows(before, failed), failed >= 0
  claim net_value(after, [], later, terms) == net_value(before, [failed], later, terms)

  shifting(after, before, failed, [], drawn => all_fail(before.attendances, drawn, later))
  shifting(after, before, failed, [], drawn => waits(before.attendances, drawn, later))
  shifted_total(after, before, failed, later, (bids, minimum) => rules.price(bids, minimum))
}
