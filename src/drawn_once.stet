// What comes of drawing each mill's valuation once, and then holding an auction at each of some
// minimums in turn, until the lot sells. Who turns up is drawn afresh each season.
//
// Each figure is given that auctions at the minimums in `failed` have already failed, and is a
// numerator over `whole`. Nothing here runs.
import ./beliefs { Attendance, Beliefs }
import ./draws
import ./expected
import ./mill { Mill, no_bid }
import ./rules
import ./terms { Terms }

part proofs/drawn_once, proofs/out_of_reach, proofs/raising, proofs/splitting

// Adds up `f` of the bids over every combination of mills that may turn up, each by its weight.
// `later` has the bids of the mills that come after these.
pub spec fn over_turnouts(
  attendances: [Attendance],
  valuations: [Int],
  later: [Int],
  f: fn([Int]) -> Int,
) -> Int {
  attendance = attendances.last() else return f(later)
  valuation = valuations.last() else return f(later)
  others = attendances[..attendances.size - 1]
  theirs = valuations[..valuations.size - 1]
  attendance.stays_away.value() * over_turnouts(others, theirs, [no_bid] + later, f)
    + attendance.comes.value() * over_turnouts(others, theirs, [valuation] + later, f)
}

// The total weight of every turnout in this many seasons.
pub spec fn seasons(attendances: [Attendance], count: Int) -> Int {
  claim result > 0

  if count <= 0 {
    1
  } else {
    seasons(attendances, count - 1) * beliefs.one_season(attendances)
  }
}

// This and the next three are for one draw of the valuations. They're out of `seasons`, with one
// for each minimum.
spec fn no_sale(attendances: [Attendance], valuations: [Int], minimum: Int) -> Int {
  over_turnouts(attendances, valuations, [], bids => if rules.is_sold(bids, minimum) {
    0
  } else {
    1
  })
}

spec fn all_fail(attendances: [Attendance], valuations: [Int], minimums: [Int]) -> Int {
  first = minimums.first() else return 1
  no_sale(attendances, valuations, first) * all_fail(attendances, valuations, minimums[1..])
}

// `f` gives what comes of some bids at a minimum. It comes of the first auction, or that one fails
// and it comes of a later one.
spec fn in_turn(
  attendances: [Attendance],
  valuations: [Int],
  minimums: [Int],
  f: fn([Int], Int) -> Int,
) -> Int {
  first = minimums.first() else return 0
  later = minimums[1..]
  over_turnouts(attendances, valuations, [], bids => f(bids, first)) * seasons(
    attendances, later.size,
  ) + no_sale(attendances, valuations, first) * in_turn(attendances, valuations, later, f)
}

// There's a wait whenever an auction fails and another is to follow.
spec fn waits(attendances: [Attendance], valuations: [Int], minimums: [Int]) -> Int {
  if minimums.size <= 1 { return 0 }
  later = minimums[1..]
  no_sale(attendances, valuations, minimums[0])
    * (seasons(attendances, later.size) + waits(attendances, valuations, later))
}

// Adds up `f` over every draw of the valuations, each by its weight and its chance of the failures.
spec fn given(start: Beliefs, failed: [Int], f: fn([Int]) -> Int) -> Int {
  draws.total(start.present, drawn => all_fail(start.attendances, drawn, failed) * f(drawn))
}

pub spec fn whole(start: Beliefs, failed: [Int], count: Int) -> Int {
  rules.parts(start.present.size) * seasons(start.attendances, count) * given(start, failed, _ => 1)
}

pub spec fn unsold(start: Beliefs, failed: [Int], minimums: [Int]) -> Int {
  rules.parts(start.present.size)
    * given(start, failed, drawn => all_fail(start.attendances, drawn, minimums))
}

pub spec fn wins(start: Beliefs, failed: [Int], minimums: [Int], index: Int) -> Int {
  total(
    start,
    failed,
    minimums,
    (bids, minimum) => rules.share(bids, minimum, bids.get(index) else no_bid),
  )
}

pub spec fn proceeds(start: Beliefs, failed: [Int], minimums: [Int]) -> Int {
  rules.parts(start.present.size)
    * total(start, failed, minimums, (bids, minimum) => rules.price(bids, minimum))
}

spec fn total(start: Beliefs, failed: [Int], minimums: [Int], f: fn([Int], Int) -> Int) -> Int {
  given(start, failed, drawn => in_turn(start.attendances, drawn, minimums, f))
}

pub spec fn waiting(start: Beliefs, failed: [Int], minimums: [Int], cost: Int) -> Int {
  cost * rules.parts(start.present.size)
    * given(start, failed, drawn => waits(start.attendances, drawn, minimums))
}

// The unsold value counts once, and only if every auction fails.
pub spec fn net_value(start: Beliefs, failed: [Int], minimums: [Int], terms: Terms) -> Int {
  proceeds(start, failed, minimums)
    - waiting(start, failed, minimums, terms.waiting_cost)
    + terms.unsold_value * unsold(start, failed, minimums)
}

// The first `count` minimums, without those that were sure to sell, since their failure teaches
// nothing.
pub spec fn lessons(start: Beliefs, minimums: [Int], count: Int) -> [Int] {
  if count <= 0 or count > minimums.size { return [] }
  earlier = lessons(start, minimums, count - 1)
  minimum = minimums[count - 1]
  if unsold(start, earlier, [minimum]) == 0 { earlier } else { earlier + [minimum] }
}
