// What the officer can believe of mills that keep their valuations, as the attempts fail.
//
// An attempt only fails if each mill stays away or falls short of the minimum. So the mills are
// still independent afterward, and each one's valuations can be weighed again on their own.
import big { Nat }
import ./fraction { Fraction, nat }
import ./mill { Mill, Outcome, no_bid }
import ./money { Cents }

// The weights of a mill's turning up in a season, and of its staying away.
pub data Attendance { comes: Nat, stays_away: Nat }

// `present` has each mill as it would bid if it turned up. One that never does is left as it was.
pub data Beliefs { attendances: List<Attendance>, present: List<Mill> }
  where attendances.size == present.size

// Returns the beliefs before the first attempt.
pub fn Beliefs.of(mills: [Mill]) -> Beliefs {
  Beliefs { attendances: mills.map(attendance_of), present: mills.map(when_present) }
}

fn attendance_of(bidder: Mill) -> Attendance {
  chance = Fraction {
    numerator: bidder.weight_between(0, Int.max_value()),
    denominator: bidder.weight_between(no_bid, Int.max_value()),
  }.in_lowest_terms()

  stays_away =
    chance.denominator.checked_sub(chance.numerator) else panic("attendance is at most one")
  Attendance { comes: chance.numerator, stays_away }
}

fn when_present(bidder: Mill) -> Mill {
  outcomes = bidder.outcomes.filter(outcome => outcome.bid != no_bid)
  if outcomes.is_empty() { bidder } else { Mill { name: bidder.name, outcomes } }
}

// Returns the mills as they may bid at the next attempt.
pub fn Beliefs.mills(self) -> List<Mill> {
  List.filled_by(@present.size, index => bidding(@present[index], @attendances[index]))
}

fn bidding(present: Mill, attendance: Attendance) -> Mill {
  var outcomes = reweighed(present.outcomes, 0, attendance.comes, attendance.comes)
  away = attendance.stays_away.mul(present.weight_between(no_bid, Int.max_value()))
  if not away.is_zero() { outcomes.push(Outcome { bid: no_bid, weight: away }) }
  Mill { name: present.name, outcomes }
}

// Returns the beliefs once an attempt has failed, where `unsold` is the weight that it had of
// failing. If it was sure to sell, its failure teaches nothing.
pub fn Beliefs.after_failure(self, minimum: Cents, unsold: Nat) -> Beliefs {
  if unsold.is_zero() { return self }

  // A mill that would have paid the minimum has to have stayed away.
  present = List.filled_by(@present.size, index => {
    attendance = @attendances[index]
    either = attendance.comes.add(attendance.stays_away)
    Mill {
      name: @present[index].name,
      outcomes: reweighed(@present[index].outcomes, minimum, either, attendance.stays_away),
    }
  })

  Beliefs { attendances: copy @attendances, present }
}

// Multiplies the weight of each bid that's below the minimum by `if_short`, and of the others by
// `if_reaching`. Leaves out those that then have no chance.
fn reweighed(
  outcomes: [Outcome],
  minimum: Cents,
  if_short: Nat,
  if_reaching: Nat,
) -> List<Outcome> {
  var kept = List<Outcome>()
  for outcome in outcomes {
    weight = outcome.weight.mul(if outcome.bid < minimum { if_short } else { if_reaching })
    if not weight.is_zero() { kept.push(Outcome { bid: outcome.bid, weight }) }
  }

  kept
}

// The total weight of one season's attendances. Each failure multiplies the scale of the weights by
// this, so the next attempt's `whole` is this times the weight that the last had of failing.
pub fn Beliefs.season_weight(self) -> Nat {
  var product = nat(1)
  for attendance in @attendances {
    product = product.mul(attendance.comes.add(attendance.stays_away))
  }

  product
}
