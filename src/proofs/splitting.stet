// How the figures for a list of minimums are made from those for its two parts.
part of drawn_once

pub proof fn seasons_add(attendances: [Attendance], first: Int, second: Int) {
  require first >= 0, second >= 0
  claim seasons(attendances, first + second)
    == seasons(attendances, first) * seasons(attendances, second)

  if second > 0 { seasons_add(attendances, first, second - 1) }
}

proof fn split_failures(attendances: [Attendance], drawn: [Int], earlier: [Int], later: [Int]) {
  claim all_fail(attendances, drawn, earlier + later)
    == all_fail(attendances, drawn, earlier) * all_fail(attendances, drawn, later)

  if earlier.size > 0 { split_failures(attendances, drawn, earlier[1..], later) }
}

proof fn split_turns(
  attendances: [Attendance],
  drawn: [Int],
  earlier: [Int],
  later: [Int],
  f: fn([Int], Int) -> Int,
) {
  claim in_turn(attendances, drawn, earlier + later, f)
    == seasons(attendances, later.size) * in_turn(attendances, drawn, earlier, f)
      + all_fail(attendances, drawn, earlier) * in_turn(attendances, drawn, later, f)

  if earlier.size > 0 {
    split_turns(attendances, drawn, earlier[1..], later, f)
    seasons_add(attendances, earlier.size - 1, later.size)
  }
}

proof fn split_waits(attendances: [Attendance], drawn: [Int], earlier: [Int], later: [Int]) {
  require earlier.size > 0, later.size > 0
  claim waits(attendances, drawn, earlier + later)
    == seasons(attendances, later.size) * (
      waits(attendances, drawn, earlier) + all_fail(attendances, drawn, earlier)
    ) + all_fail(attendances, drawn, earlier) * waits(attendances, drawn, later)

  if earlier.size > 1 {
    split_waits(attendances, drawn, earlier[1..], later)
    seasons_add(attendances, earlier.size - 1, later.size)
  }
}

// A sum is part for the earlier minimums, and part for the later ones once those have failed.
proof fn split_given(
  start: Beliefs,
  failed: [Int],
  earlier: [Int],
  sum: fn([Int]) -> Int,
  factor: Int,
  f: fn([Int]) -> Int,
  g: fn([Int]) -> Int,
) {
  require every draw in draws.all(start.present) {
    sum(draw.bids)
      == factor * f(draw.bids) + all_fail(start.attendances, draw.bids, earlier) * g(draw.bids)
  }

  claim given(start, failed, sum)
    == factor * given(start, failed, f) + given(start, failed + earlier, g)

  prove every draw in draws.all(start.present) {
    all_fail(start.attendances, draw.bids, failed) * sum(draw.bids)
      == all_fail(start.attendances, draw.bids, failed + earlier) * g(draw.bids)
        + factor * (all_fail(start.attendances, draw.bids, failed) * f(draw.bids))
  } by {
    split_failures(start.attendances, draw.bids, failed, earlier)
  }

  draws.linear(
    start.present,
    drawn => all_fail(start.attendances, drawn, failed) * sum(drawn),
    drawn => all_fail(start.attendances, drawn, failed + earlier) * g(drawn),
    factor,
    drawn => all_fail(start.attendances, drawn, failed) * f(drawn),
  )
}

proof fn split_total(
  start: Beliefs,
  failed: [Int],
  earlier: [Int],
  later: [Int],
  f: fn([Int], Int) -> Int,
) {
  claim total(start, failed, earlier + later, f)
    == seasons(start.attendances, later.size) * total(start, failed, earlier, f)
      + total(start, failed + earlier, later, f)

  prove every draw in draws.all(start.present) {
    in_turn(start.attendances, draw.bids, earlier + later, f)
      == seasons(start.attendances, later.size) * in_turn(start.attendances, draw.bids, earlier, f)
        + all_fail(start.attendances, draw.bids, earlier) * in_turn(
          start.attendances, draw.bids, later, f,
        )
  } by {
    split_turns(start.attendances, draw.bids, earlier, later, f)
  }

  split_given(
    start,
    failed,
    earlier,
    drawn => in_turn(start.attendances, drawn, earlier + later, f),
    seasons(start.attendances, later.size),
    drawn => in_turn(start.attendances, drawn, earlier, f),
    drawn => in_turn(start.attendances, drawn, later, f),
  )
}

pub proof fn split_wins(start: Beliefs, failed: [Int], earlier: [Int], later: [Int], index: Int) {
  claim wins(start, failed, earlier + later, index)
    == seasons(start.attendances, later.size) * wins(start, failed, earlier, index)
      + wins(start, failed + earlier, later, index)

  split_total(
    start,
    failed,
    earlier,
    later,
    (bids, minimum) => rules.share(bids, minimum, bids.get(index) else no_bid),
  )
}

pub proof fn split_proceeds(start: Beliefs, failed: [Int], earlier: [Int], later: [Int]) {
  claim proceeds(start, failed, earlier + later)
    == seasons(start.attendances, later.size) * proceeds(start, failed, earlier)
      + proceeds(start, failed + earlier, later)

  split_total(start, failed, earlier, later, (bids, minimum) => rules.price(bids, minimum))
}

pub proof fn split_unsold(start: Beliefs, failed: [Int], earlier: [Int], later: [Int]) {
  claim unsold(start, failed, earlier + later) == unsold(start, failed + earlier, later)

  prove every draw in draws.all(start.present) {
    all_fail(start.attendances, draw.bids, earlier + later)
      == all_fail(start.attendances, draw.bids, earlier)
        * all_fail(start.attendances, draw.bids, later)
  } by {
    split_failures(start.attendances, draw.bids, earlier, later)
  }

  split_given(
    start,
    failed,
    earlier,
    drawn => all_fail(start.attendances, drawn, earlier + later),
    0,
    _ => 0,
    drawn => all_fail(start.attendances, drawn, later),
  )
}

// The later attempts' figures are out of the earlier ones' weight of no sale.
pub proof fn split_whole(start: Beliefs, failed: [Int], earlier: [Int], count: Int) {
  require count >= 0
  claim whole(start, failed + earlier, count)
    == unsold(start, failed, earlier) * seasons(start.attendances, count)
  claim whole(start, failed, earlier.size + count)
    == whole(start, failed, earlier.size) * seasons(start.attendances, count)

  seasons_add(start.attendances, earlier.size, count)
  split_given(
    start,
    failed,
    earlier,
    drawn => all_fail(start.attendances, drawn, earlier),
    0,
    _ => 0,
    _ => 1,
  )
}

pub proof fn split_waiting(start: Beliefs, failed: [Int], earlier: [Int], later: [Int], cost: Int) {
  require earlier.size > 0, later.size > 0
  claim waiting(start, failed, earlier + later, cost)
    == seasons(start.attendances, later.size) * (
      waiting(start, failed, earlier, cost) + cost * unsold(start, failed, earlier)
    ) + waiting(start, failed + earlier, later, cost)

  attendances = start.attendances
  prove every draw in draws.all(start.present) {
    waits(attendances, draw.bids, earlier + later)
      == seasons(attendances, later.size) * (
        waits(attendances, draw.bids, earlier) + all_fail(attendances, draw.bids, earlier)
      ) + all_fail(attendances, draw.bids, earlier) * waits(attendances, draw.bids, later)
  } by {
    split_waits(attendances, draw.bids, earlier, later)
  }

  split_given(
    start,
    failed,
    earlier,
    drawn => waits(start.attendances, drawn, earlier + later),
    seasons(attendances, later.size),
    drawn => waits(start.attendances, drawn, earlier) + all_fail(start.attendances, drawn, earlier),
    drawn => waits(start.attendances, drawn, later),
  )
  given_sum(
    start,
    failed,
    drawn => waits(start.attendances, drawn, earlier),
    drawn => all_fail(start.attendances, drawn, earlier),
  )
}

proof fn given_sum(start: Beliefs, failed: [Int], f: fn([Int]) -> Int, g: fn([Int]) -> Int) {
  claim given(start, failed, drawn => f(drawn) + g(drawn))
    == given(start, failed, f) + given(start, failed, g)
}

pub proof fn one_has_no_wait(start: Beliefs, failed: [Int], minimum: Int, cost: Int) {
  claim waiting(start, failed, [minimum], cost) == 0

  given_scaled(start, failed, drawn => waits(start.attendances, drawn, [minimum]), 0, _ => 0)
}

pub proof fn net_value_by_first(
  start: Beliefs,
  failed: [Int],
  first: Int,
  later: [Int],
  terms: Terms,
) {
  spec span = seasons(start.attendances, later.size)
  spec gain = if later.size == 0 {
    terms.unsold_value * unsold(start, failed, [first])
  } else {
    net_value(start, failed + [first], later, terms)
      - terms.waiting_cost * (unsold(start, failed, [first]) * span)
  }

  claim net_value(start, failed, [first] + later, terms)
    == proceeds(start, failed, [first]) * span + gain

  one_has_no_wait(start, failed, first, terms.waiting_cost)
  if later.size > 0 {
    split_proceeds(start, failed, [first], later)
    split_unsold(start, failed, [first], later)
    split_waiting(start, failed, [first], later, terms.waiting_cost)
  }
}

proof fn failing_is_a_weight(attendances: [Attendance], drawn: [Int], minimums: [Int]) {
  require every minimum in minimums { minimum >= 0 }
  claim all_fail(attendances, drawn, minimums) >= 0

  if minimums.size > 0 {
    no_sale_by_mill(attendances, drawn, [], minimums[0])
    failing_is_a_weight(attendances, drawn, minimums[1..])
  }
}

// Nothing comes after failures that can't happen.
proof fn nothing_given(start: Beliefs, failed: [Int], f: fn([Int]) -> Int) {
  require whole(start, failed, 0) == 0, every minimum in failed { minimum >= 0 }
  claim given(start, failed, f) == 0

  prove every draw in draws.all(start.present) {
    all_fail(start.attendances, draw.bids, failed) >= 0
  } by {
    failing_is_a_weight(start.attendances, draw.bids, failed)
  }

  draws.equal_throughout(
    start.present,
    _ => 0,
    drawn => all_fail(start.attendances, drawn, failed) * 1,
  )
}

pub proof fn never_reached(start: Beliefs, failed: [Int], minimums: [Int], cost: Int) {
  require whole(start, failed, 0) == 0, every minimum in failed { minimum >= 0 }
  claim unsold(start, failed, minimums) == 0 and proceeds(start, failed, minimums) == 0
  claim waiting(start, failed, minimums, cost) == 0
  claim every index in 0..start.present.size { wins(start, failed, minimums, index) == 0 } by {
    no_total(
      start,
      failed,
      minimums,
      (bids, minimum) => rules.share(bids, minimum, bids.get(index) else no_bid),
    )
  }

  nothing_given(start, failed, drawn => all_fail(start.attendances, drawn, minimums))
  nothing_given(start, failed, drawn => waits(start.attendances, drawn, minimums))
  no_total(start, failed, minimums, (bids, minimum) => rules.price(bids, minimum))
}

proof fn no_total(start: Beliefs, failed: [Int], minimums: [Int], f: fn([Int], Int) -> Int) {
  require whole(start, failed, 0) == 0, every minimum in failed { minimum >= 0 }
  claim total(start, failed, minimums, f) == 0

  nothing_given(start, failed, drawn => in_turn(start.attendances, drawn, minimums, f))
}
