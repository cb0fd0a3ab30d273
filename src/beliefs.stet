// What the officer can believe of mills that keep their valuations, as the attempts fail.
//
// An attempt only fails if each mill stays away or falls short of the minimum. So the mills are
// still independent afterward, and each one's valuations can be weighed again on their own.
import big { Nat }
import ./fraction { Fraction, nat }
import ./mill { Mill, Outcome, no_bid }
import ./money { Cents }
import ./ratio { Ratio }

part proofs/beliefs

// The weights of a mill's turning up in a season, and of its staying away.
pub data Attendance { comes: Nat, stays_away: Nat }
  where not (comes.is_zero() and stays_away.is_zero())

// `present` has each mill as it would bid if it turned up. One that never does is left as it was.
pub data Beliefs { attendances: List<Attendance>, present: List<Mill> }
  where attendances.size == present.size

pub spec fn Attendance.chance(self) -> Ratio {
  Ratio { numerator: @comes.value(), denominator: @comes.value() + @stays_away.value() }
}

// Each mill stays away as often as it should, and bids each price as often, when that's the chance
// that it attends times the chance of that valuation.
pub spec fn Beliefs.describes(self, mills: [Mill]) -> Bool {
  @present.size == mills.size
    and every at in 0..mills.size { is_split(mills[at], @attendances[at], @present[at]) }
}

spec fn is_split(bidder: Mill, attendance: Attendance, present: Mill) -> Bool {
  present.name == bidder.name
    and bidder.chance_of(no_bid).equals(attendance.chance().complement())
    and every price: Cents {
      bidder.chance_of(price).equals(attendance.chance().times(present.chance_of(price)))
    }
}

// Returns the beliefs before the first attempt.
pub fn Beliefs.of(mills: [Mill]) -> Beliefs {
  claim result.describes(mills)

  start = Beliefs { attendances: mills.map(attendance_of), present: mills.map(when_present) }
  prove every at in 0..mills.size {
    is_split(mills[at], start.attendances[at], start.present[at])
  } by {
    splitting(mills[at], start.attendances[at], start.present[at])
  }

  start
}

fn attendance_of(bidder: Mill) -> Attendance {
  claim result.chance().equals(chance_of_coming(bidder))

  chance = Fraction {
    numerator: bidder.weight_between(0, Int.max_value()),
    denominator: bidder.weight_between(no_bid, Int.max_value()),
  }.in_lowest_terms()

  stays_away =
    chance.denominator.checked_sub(chance.numerator) else panic("attendance is at most one")
  Attendance { comes: chance.numerator, stays_away }
}

fn when_present(bidder: Mill) -> Mill {
  claim is_present(result, bidder)

  outcomes = bidder.outcomes.filter(outcome => outcome.bid != no_bid)
  if outcomes.is_empty() { bidder } else { Mill { name: bidder.name, outcomes } }
}

pub fn Beliefs.names(self) -> List<Text> {
  claim result.size == @present.size
  claim every at in 0..result.size { result[at] == @present[at].name }

  mill.names_of(@present)
}

// Returns the mills as they may bid at the next attempt.
pub fn Beliefs.mills(self) -> List<Mill> {
  claim are_bidding(result, @attendances, @present)

  List.filled_by(@present.size, index => bidding(@present[index], @attendances[index]))
}

fn bidding(present: Mill, attendance: Attendance) -> Mill {
  claim is_bidding(result.outcomes, attendance, present.outcomes)

  var outcomes = reweighed(present.outcomes, 0, attendance.comes, attendance.comes)
  away = attendance.stays_away.mul(present.weight_between(no_bid, Int.max_value()))
  if not away.is_zero() { outcomes.push(Outcome { bid: no_bid, weight: away }) }
  Mill { name: present.name, outcomes }
}

// Returns the beliefs once an attempt has failed, where `unsold` is the weight that it had of
// failing. If it was sure to sell, its failure teaches nothing.
pub fn Beliefs.after_failure(self, minimum: Cents, unsold: Nat) -> Beliefs {
  claim if unsold.value() == 0 { result == self } else { result.follows(self, minimum) }

  if unsold.is_zero() { return self }

  // A mill that would have paid the minimum has to have stayed away.
  present = List.filled_by(@present.size, index => {
    attendance = @attendances[index]
    either = attendance.comes.add(attendance.stays_away)
    Mill {
      name: @present[index].name,
      outcomes: reweighed(@present[index].outcomes, minimum, either, attendance.stays_away),
    }
  })

  Beliefs { attendances: copy @attendances, present }
}

// Multiplies the weight of each bid that's below the minimum by `if_short`, and of the others by
// `if_reaching`. Leaves out those that then have no chance.
fn reweighed(
  outcomes: [Outcome],
  minimum: Cents,
  if_short: Nat,
  if_reaching: Nat,
) -> List<Outcome> {
  claim are_reweighed(result, outcomes, minimum, if_short.value(), if_reaching.value())

  var kept = List<Outcome>()
  for outcome in outcomes {
    weight = outcome.weight.mul(if outcome.bid < minimum { if_short } else { if_reaching })
    if not weight.is_zero() { kept.push(Outcome { bid: outcome.bid, weight }) }
  }

  kept
}

// The total weight of one season's attendances. Each failure multiplies the scale of the weights by
// this, so the next attempt's `whole` is this times the weight that the last had of failing.
pub fn Beliefs.season_weight(self) -> Nat {
  claim result.value() == one_season(@attendances)

  var product = nat(1)
  for attendance in @attendances {
    product = product.mul(attendance.comes.add(attendance.stays_away))
  }

  product
}

pub spec fn one_season(attendances: [Attendance]) -> Int {
  claim result > 0

  last = attendances.last() else return 1
  one_season(attendances[..attendances.size - 1]) * (last.comes.value() + last.stays_away.value())
}
