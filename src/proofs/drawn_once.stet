// Lemmas about valuations that are drawn once.
part of drawn_once

// A turnout fails just if each mill's part in it does.
spec fn each_fails(attendances: [Attendance], valuations: [Int], minimum: Int) -> Int {
  claim 0 <= result

  attendance = attendances.last() else return 1
  valuation = valuations.last() else return 1
  attendance.failing(valuation, minimum)
    * each_fails(attendances[..attendances.size - 1], valuations[..valuations.size - 1], minimum)
}

proof fn no_sale_by_mill(attendances: [Attendance], valuations: [Int], later: [Int], minimum: Int) {
  require minimum >= 0
  claim over_turnouts(attendances, valuations, later, bids => if rules.is_sold(bids, minimum) {
    0
  } else {
    1
  }) == if rules.is_sold(later, minimum) { 0 } else { each_fails(attendances, valuations, minimum) }

  if attendances.size > 0 and valuations.last() is some(valuation) {
    others = attendances[..attendances.size - 1]
    theirs = valuations[..valuations.size - 1]
    no_sale_by_mill(others, theirs, [no_bid] + later, minimum)
    no_sale_by_mill(others, theirs, [valuation] + later, minimum)
    one_more_bid(later, no_bid)
  }
}

proof fn one_more_bid(later: [Int], bid: Int) {
  claim rules.highest([bid] + later) == max(bid, rules.highest(later))
}

// Drawing the valuations and then the turnout is the same as drawing the mills' bids.
proof fn mixing(
  mills: [Mill],
  attendances: [Attendance],
  present: [Mill],
  later: [Int],
  f: fn([Int]) -> Int,
) {
  require beliefs.are_bidding(mills, attendances, present)
  decreases mills.size
  claim draws.total(mills, bids => f(bids + later))
    == draws.total(present, drawn => over_turnouts(attendances, drawn, later, f))

  if mills.size > 0 {
    last = mills.size - 1
    away = attendances[last].stays_away.value()
    comes = attendances[last].comes.value()
    others = attendances[..last]
    theirs = present[..last]
    prove every outcome in mills[last].outcomes {
      mixed_with(others, theirs, outcome.bid, later, f)
        == draws.total(mills[..last], bids => f(bids + [outcome.bid] + later))
    } by {
      mixing(mills[..last], others, theirs, [outcome.bid] + later, f)
    }

    draws.by_last_bid(
      mills,
      bids => f(bids + later),
      bid => mixed_with(others, theirs, bid, later, f),
    )

    if_away = mixed_with(others, theirs, no_bid, later, f)
    prove every outcome in present[last].outcomes {
      away * if_away + comes * mixed_with(others, theirs, outcome.bid, later, f)
        == draws.total(theirs, drawn => over_turnouts(attendances, drawn + [outcome.bid], later, f))
    } by {
      one_more_valuation(attendances, theirs, outcome.bid, later, f)
    }

    draws.by_last_bid(
      present,
      drawn => over_turnouts(attendances, drawn, later, f),
      bid => away * if_away + comes * mixed_with(others, theirs, bid, later, f),
    )
    beliefs.sum_of_bids(
      mills[last].outcomes,
      attendances[last],
      present[last].outcomes,
      bid => mixed_with(others, theirs, bid, later, f),
    )
  }
}

spec fn mixed_with(
  attendances: [Attendance],
  present: [Mill],
  bid: Int,
  later: [Int],
  f: fn([Int]) -> Int,
) -> Int {
  draws.total(present, drawn => over_turnouts(attendances, drawn, [bid] + later, f))
}

proof fn one_more_valuation(
  attendances: [Attendance],
  present: [Mill],
  valuation: Int,
  later: [Int],
  f: fn([Int]) -> Int,
) {
  require attendances.size > 0

  spec last = attendances.size - 1
  claim draws.total(present, drawn => over_turnouts(attendances, drawn + [valuation], later, f))
    == attendances[last].stays_away.value() * mixed_with(
      attendances[..last],
      present,
      no_bid,
      later,
      f,
    )
      + attendances[last].comes.value() * mixed_with(
        attendances[..last],
        present,
        valuation,
        later,
        f,
      )

  others = attendances[..last]
  draws.blend(
    present,
    drawn => over_turnouts(attendances, drawn + [valuation], later, f),
    attendances[last].stays_away.value(),
    drawn => over_turnouts(others, drawn, [no_bid] + later, f),
    attendances[last].comes.value(),
    drawn => over_turnouts(others, drawn, [valuation] + later, f),
  )
}

// Weighing each mill's valuations again is the same as weighing each draw by its chance of failing.
proof fn reweighing(
  after: [Mill],
  attendances: [Attendance],
  before: [Mill],
  minimum: Int,
  later: [Int],
  f: fn([Int]) -> Int,
) {
  require beliefs.are_after_failure(after, attendances, before, minimum)
  decreases after.size
  claim draws.total(after, drawn => f(drawn + later))
    == draws.total(before, drawn => each_fails(attendances, drawn, minimum) * f(drawn + later))

  if after.size > 0 {
    last = after.size - 1
    attendance = attendances[last]
    others = attendances[..last]
    theirs = after[..last]
    prove every outcome in before[last].outcomes {
      attendance.failing(outcome.bid, minimum)
          * draws.total(theirs, drawn => f(drawn + [outcome.bid] + later))
        == draws.total(before[..last], drawn => {
          each_fails(attendances, drawn + [outcome.bid], minimum) * f(drawn + [outcome.bid] + later)
        })
    } by {
      reweighing(theirs, others, before[..last], minimum, [outcome.bid] + later, f)
      draws.regroup(theirs, outcome.bid, later, f)
      one_more_failing(attendances, others, before[..last], outcome.bid, minimum, later, f)
    }

    draws.by_last_bid(
      before,
      drawn => each_fails(attendances, drawn, minimum) * f(drawn + later),
      bid => attendance.failing(bid, minimum)
        * draws.total(theirs, drawn => f(drawn + [bid] + later)),
    )
    draws.by_last_bid(
      after,
      drawn => f(drawn + later),
      bid => draws.total(theirs, drawn => f(drawn + [bid] + later)),
    )
    beliefs.sum_after_failure(
      after[last].outcomes,
      attendance,
      before[last].outcomes,
      minimum,
      bid => draws.total(theirs, drawn => f(drawn + [bid] + later)),
    )
  }
}

proof fn one_more_failing(
  attendances: [Attendance],
  others: [Attendance],
  present: [Mill],
  bid: Int,
  minimum: Int,
  later: [Int],
  f: fn([Int]) -> Int,
) {
  require attendances.size > 0, others == attendances[..attendances.size - 1]

  spec failing = attendances[attendances.size - 1].failing(bid, minimum)
  claim draws.total(
    present,
    drawn => each_fails(attendances, drawn + [bid], minimum) * f(drawn + [bid] + later),
  )
    == failing * draws.total(
      present,
      drawn => each_fails(others, drawn, minimum) * f(drawn + ([bid] + later)),
    )

  draws.scaled(
    present,
    drawn => each_fails(attendances, drawn + [bid], minimum) * f(drawn + [bid] + later),
    failing,
    drawn => each_fails(others, drawn, minimum) * f(drawn + ([bid] + later)),
  )
}

proof fn every_turnout(attendances: [Attendance], valuations: [Int], later: [Int]) {
  require valuations.size == attendances.size
  claim over_turnouts(attendances, valuations, later, _ => 1) == beliefs.one_season(attendances)

  if valuations.last() is some(valuation) {
    last = valuations.size - 1
    every_turnout(attendances[..last], valuations[..last], [no_bid] + later)
    every_turnout(attendances[..last], valuations[..last], [valuation] + later)
  }
}

// The beliefs after a failure give what the earlier ones do, given that failure.
proof fn shifting(
  after: Beliefs,
  before: Beliefs,
  minimum: Int,
  failed: [Int],
  f: fn([Int]) -> Int,
) {
  require after.follows(before, minimum), minimum >= 0
  claim given(after, failed, f) == given(before, [minimum] + failed, f)

  attendances = before.attendances
  reweighing(
    after.present,
    attendances,
    before.present,
    minimum,
    [],
    drawn => all_fail(attendances, drawn, failed) * f(drawn),
  )
  draws.same(
    after.present,
    drawn => all_fail(attendances, drawn + [], failed) * f(drawn + []),
    drawn => all_fail(after.attendances, drawn, failed) * f(drawn),
  )
  prove every draw in draws.all(before.present) {
    all_fail(attendances, draw.bids, [minimum] + failed)
      == each_fails(attendances, draw.bids, minimum) * all_fail(attendances, draw.bids, failed)
  } by {
    no_sale_by_mill(attendances, draw.bids, [], minimum)
  }

  draws.same(
    before.present,
    drawn => each_fails(attendances, drawn + [], minimum)
      * (all_fail(attendances, drawn + [], failed) * f(drawn + [])),
    drawn => all_fail(attendances, drawn, [minimum] + failed) * f(drawn),
  )
}

// Each of the stages is what's believed after one more of the failures.
pub spec fn are_stages(stages: [Beliefs], failed: [Int]) -> Bool {
  stages.size == failed.size + 1 and every at in 0..failed.size {
    failed[at] >= 0 and stages[at + 1].follows(stages[at], failed[at])
  }
}

proof fn through_stages(stages: [Beliefs], failed: [Int], more: [Int], f: fn([Int]) -> Int) {
  require are_stages(stages, failed)
  decreases failed.size
  claim stages[failed.size].attendances == stages[0].attendances
  claim given(stages[failed.size], more, f) == given(stages[0], failed + more, f)

  if failed.last() is some(minimum) {
    last = failed.size - 1
    shifting(stages[last + 1], stages[last], minimum, more, f)
    through_stages(stages[..last + 1], failed[..last], [minimum] + more, f)
  }
}

// The mills bid as the last of the stages says.
pub spec fn bid_after(mills: [Mill], start: Beliefs, stages: [Beliefs], failed: [Int]) -> Bool {
  are_stages(stages, failed)
    and stages[0] == start
    and beliefs.are_bidding(mills, stages[failed.size].attendances, stages[failed.size].present)
}

// An auction among the mills as they now bid has the figures of one that follows the failures.
proof fn one_auction(
  mills: [Mill],
  start: Beliefs,
  stages: [Beliefs],
  failed: [Int],
  f: fn([Int]) -> Int,
) {
  require bid_after(mills, start, stages, failed)
  claim mills.size == start.present.size
  claim draws.total(mills, f)
    == given(start, failed, drawn => over_turnouts(start.attendances, drawn, [], f))

  now = stages[failed.size]
  attendances = start.attendances
  through_stages(stages, failed, [], drawn => over_turnouts(attendances, drawn, [], f))
  mixing(mills, attendances, now.present, [], f)
  draws.same(mills, f, bids => f(bids + []))
  draws.same(
    now.present,
    drawn => over_turnouts(attendances, drawn, [], f),
    drawn => all_fail(attendances, drawn, []) * over_turnouts(attendances, drawn, [], f),
  )
  prove failed + [] == failed
}

proof fn given_scaled(
  start: Beliefs,
  failed: [Int],
  product: fn([Int]) -> Int,
  factor: Int,
  f: fn([Int]) -> Int,
) {
  require every draw in draws.all(start.present) { product(draw.bids) == factor * f(draw.bids) }
  claim given(start, failed, product) == factor * given(start, failed, f)

  draws.scaled(
    start.present,
    drawn => all_fail(start.attendances, drawn, failed) * product(drawn),
    factor,
    drawn => all_fail(start.attendances, drawn, failed) * f(drawn),
  )
}

proof fn one_total(
  mills: [Mill],
  start: Beliefs,
  stages: [Beliefs],
  failed: [Int],
  minimum: Int,
  f: fn([Int], Int) -> Int,
) {
  require bid_after(mills, start, stages, failed)
  claim draws.total(mills, bids => f(bids, minimum)) == total(start, failed, [minimum], f)

  attendances = start.attendances
  one_auction(mills, start, stages, failed, bids => f(bids, minimum))
  given_scaled(
    start,
    failed,
    drawn => in_turn(attendances, drawn, [minimum], f),
    1,
    drawn => over_turnouts(attendances, drawn, [], bids => f(bids, minimum)),
  )
}

pub proof fn one_attempt(
  mills: [Mill],
  start: Beliefs,
  stages: [Beliefs],
  failed: [Int],
  minimum: Int,
) {
  require bid_after(mills, start, stages, failed)

  claim mills.size == start.present.size
  claim expected.whole(mills) == whole(start, failed, 1)
  claim expected.unsold(mills, minimum) == unsold(start, failed, [minimum])
  claim expected.proceeds(mills, minimum) == proceeds(start, failed, [minimum])
  claim every index in 0..mills.size {
    expected.wins(mills, minimum, index) == wins(start, failed, [minimum], index)
  } by {
    one_total(
      mills,
      start,
      stages,
      failed,
      minimum,
      (bids, least) => rules.share(bids, least, bids.get(index) else no_bid),
    )
  }

  one_whole(mills, start, stages, failed)
  one_unsold(mills, start, stages, failed, minimum)
  one_total(mills, start, stages, failed, minimum, (bids, least) => rules.price(bids, least))
  draws.scaled(
    mills,
    bids => rules.parts(mills.size) * rules.price(bids, minimum),
    rules.parts(mills.size),
    bids => rules.price(bids, minimum),
  )
}

proof fn one_whole(mills: [Mill], start: Beliefs, stages: [Beliefs], failed: [Int]) {
  require bid_after(mills, start, stages, failed)
  claim mills.size == start.present.size and expected.whole(mills) == whole(start, failed, 1)

  parts = rules.parts(mills.size)
  draws.scaled(mills, _ => parts, parts, _ => 1)
  one_auction(mills, start, stages, failed, _ => 1)
  draws.all_are_possible(start.present)
  prove every draw in draws.all(start.present) {
    over_turnouts(start.attendances, draw.bids, [], _ => 1) == seasons(start.attendances, 1)
  } by {
    every_turnout(start.attendances, draw.bids, [])
  }

  given_scaled(
    start,
    failed,
    drawn => over_turnouts(start.attendances, drawn, [], _ => 1),
    seasons(start.attendances, 1),
    _ => 1,
  )
}

proof fn one_unsold(mills: [Mill], start: Beliefs, stages: [Beliefs], failed: [Int], minimum: Int) {
  require bid_after(mills, start, stages, failed)
  claim expected.unsold(mills, minimum) == unsold(start, failed, [minimum])

  parts = rules.parts(mills.size)
  draws.scaled(
    mills,
    bids => if rules.is_sold(bids, minimum) { 0 } else { parts },
    parts,
    bids => if rules.is_sold(bids, minimum) { 0 } else { 1 },
  )
  one_auction(mills, start, stages, failed, bids => if rules.is_sold(bids, minimum) {
    0
  } else {
    1
  })

  given_scaled(
    start,
    failed,
    drawn => all_fail(start.attendances, drawn, [minimum]),
    1,
    drawn => no_sale(start.attendances, drawn, minimum),
  )
}
