// Why no list of minimums clears more than the unsold value, if no mill can bring that much.
part of drawn_once

// With these valuations, an auction at `ceiling` fails whoever turns up.
spec fn fall_short(attendances: [Attendance], drawn: [Int], ceiling: Int) -> Bool {
  drawn.size == attendances.size
    and ceiling >= 0
    and each_fails(attendances, drawn, ceiling) == beliefs.one_season(attendances)
}

proof fn each_falls_short(attendances: [Attendance], drawn: [Int], ceiling: Int) {
  require fall_short(attendances, drawn, ceiling), drawn.size > 0

  spec last = drawn.size - 1
  claim fall_short(attendances[..last], drawn[..last], ceiling)
  claim attendances[last].comes.value() == 0 or drawn[last] < ceiling

  higher_fails_more(attendances[..last], drawn[..last], ceiling)
}

spec fn is_price(f: fn([Int], Int) -> Int) -> Bool {
  every bids: [Int] {
    every minimum: Int { f(bids, minimum) == rules.price(bids, minimum) }
  }
}

proof fn one_price_is_below(
  attendances: [Attendance],
  drawn: [Int],
  later: [Int],
  minimum: Int,
  ceiling: Int,
  f: fn([Int], Int) -> Int,
) {
  require is_price(f)
  require fall_short(attendances, drawn, ceiling), rules.highest(later) < ceiling, minimum >= 0
  decreases drawn.size

  spec failing = if rules.is_sold(later, minimum) {
    0
  } else {
    each_fails(attendances, drawn, minimum)
  }

  claim over_turnouts(attendances, drawn, later, bids => f(bids, minimum))
    <= ceiling * (beliefs.one_season(attendances) - failing)

  if drawn.last() is some(valuation) {
    last = drawn.size - 1
    others = attendances[..last]
    theirs = drawn[..last]
    each_falls_short(attendances, drawn, ceiling)
    one_more_bid(later, no_bid)
    one_price_is_below(others, theirs, [no_bid] + later, minimum, ceiling, f)
    if valuation < ceiling {
      one_price_is_below(others, theirs, [valuation] + later, minimum, ceiling, f)
    }

    away = attendances[last].stays_away.value()
    comes = attendances[last].comes.value()
    season = beliefs.one_season(others)
    fails_if_away = if rules.is_sold(later, minimum) {
      0
    } else {
      each_fails(others, theirs, minimum)
    }

    fails_if_there = if valuation < minimum { fails_if_away } else { 0 }
    prove failing == away * fails_if_away + comes * fails_if_there
    prove away * over_turnouts(others, theirs, [no_bid] + later, bids => f(bids, minimum))
      <= away * (ceiling * (season - fails_if_away))
    prove comes * over_turnouts(others, theirs, [valuation] + later, bids => f(bids, minimum))
      <= comes * (ceiling * (season - fails_if_there))
  }
}

proof fn prices_are_below(
  attendances: [Attendance],
  drawn: [Int],
  minimums: [Int],
  ceiling: Int,
  f: fn([Int], Int) -> Int,
) {
  require is_price(f)
  require fall_short(attendances, drawn, ceiling), every minimum in minimums { minimum >= 0 }
  decreases minimums.size
  claim in_turn(attendances, drawn, minimums, f)
    <= ceiling * (seasons(attendances, minimums.size) - all_fail(attendances, drawn, minimums))
  claim waits(attendances, drawn, minimums) >= 0

  if minimums.first() is some(first) {
    later = minimums[1..]
    no_sale_by_mill(attendances, drawn, [], first)
    one_price_is_below(attendances, drawn, [], first, ceiling, f)
    prices_are_below(attendances, drawn, later, ceiling, f)
    price = over_turnouts(attendances, drawn, [], bids => f(bids, first))
    failing = no_sale(attendances, drawn, first)
    span = seasons(attendances, later.size)
    prove price * span <= ceiling * (beliefs.one_season(attendances) - failing) * span
    prove failing * in_turn(attendances, drawn, later, f)
      <= failing * (ceiling * (span - all_fail(attendances, drawn, later)))
  }
}

proof fn draws_fall_short(mills: [Mill], start: Beliefs, ceiling: Int) {
  require beliefs.are_bidding(mills, start.attendances, start.present)
  require ceiling >= 0, expected.has_no_bid_above(mills, ceiling - 1)
  claim every draw in draws.all(start.present) {
    fall_short(start.attendances, draw.bids, ceiling)
  } by {
    no_sale_by_mill(start.attendances, draw.bids, [], ceiling)
  }

  expected.proceeds_are_in_range(mills, ceiling, ceiling - 1)
  one_attempt(mills, start, [start], [], ceiling)
  always_fails(start, ceiling)
  draws.all_are_possible(start.present)
}

proof fn given_at_most(start: Beliefs, f: fn([Int]) -> Int, g: fn([Int]) -> Int) {
  require every draw in draws.all(start.present) { f(draw.bids) <= g(draw.bids) }
  claim given(start, [], f) <= given(start, [], g)

  given_nothing(start, f)
  given_nothing(start, g)
  draws.at_most(start.present, f, g)
}

proof fn total_is_below(start: Beliefs, minimums: [Int], ceiling: Int, f: fn([Int], Int) -> Int) {
  spec span = seasons(start.attendances, minimums.size)

  require every draw in draws.all(start.present) {
    in_turn(start.attendances, draw.bids, minimums, f)
      <= ceiling * (span - all_fail(start.attendances, draw.bids, minimums))
  }

  claim rules.parts(start.present.size) * total(start, [], minimums, f)
    <= ceiling * (whole(start, [], minimums.size) - unsold(start, [], minimums))

  attendances = start.attendances
  given_at_most(
    start,
    drawn => in_turn(attendances, drawn, minimums, f),
    drawn => ceiling * (span - all_fail(attendances, drawn, minimums)),
  )
  given_nothing(start, drawn => ceiling * (span - all_fail(attendances, drawn, minimums)))
  given_nothing(start, drawn => all_fail(attendances, drawn, minimums))
  given_nothing(start, _ => 1)
  draws.blend(
    start.present,
    drawn => ceiling * (span - all_fail(attendances, drawn, minimums)),
    ceiling * span,
    _ => 1,
    -ceiling,
    drawn => all_fail(attendances, drawn, minimums),
  )
}

pub proof fn selling_gains_nothing(
  mills: [Mill],
  start: Beliefs,
  minimums: [Int],
  terms: Terms,
  count: Int,
) {
  require beliefs.are_bidding(mills, start.attendances, start.present)
  require expected.has_no_bid_above(mills, terms.unsold_value - 1)
  require minimums.size <= count, every minimum in minimums { minimum >= 0 }
  claim cleared(start, minimums, terms, count) <= terms.unsold_value * whole(start, [], count)

  attendances = start.attendances
  ceiling = terms.unsold_value
  draws_fall_short(mills, start, ceiling)
  prove every draw in draws.all(start.present) {
    in_turn(attendances, draw.bids, minimums, (bids, minimum) => rules.price(bids, minimum))
        <= ceiling
          * (seasons(attendances, minimums.size) - all_fail(attendances, draw.bids, minimums))
      and waits(attendances, draw.bids, minimums) >= 0
  } by {
    prices_are_below(
      attendances,
      draw.bids,
      minimums,
      ceiling,
      (bids, minimum) => rules.price(bids, minimum),
    )
  }

  total_is_below(start, minimums, ceiling, (bids, minimum) => rules.price(bids, minimum))
  given_at_most(start, _ => 0, drawn => waits(attendances, drawn, minimums))
  prove net_value(start, [], minimums, terms) <= ceiling * whole(start, [], minimums.size)
  split_whole(start, [], minimums, count - minimums.size)
}
