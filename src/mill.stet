// A mill, as the bids that it may make and how likely each is.
import big { Nat }
import ./fraction { Fraction, nat }
import ./money { Cents }

// What a mill that stays away is taken to bid. It's below every minimum, so it can't win or set
// the price.
pub const no_bid = -1

pub type Bid = Int where it >= no_bid

// A bid's chance is its weight, out of the total of the mill's weights.
pub data Outcome { bid: Bid, weight: Nat } where not weight.is_zero()

pub data Mill { name: Text, outcomes: List<Outcome> } where outcomes.size > 0

// What the lot may be worth to a mill, and the chance of that if the mill attends.
pub data Valuation { price: Cents, chance: Fraction }

// The chances of a mill's valuations should have totaled one.
pub data WrongTotal { total: Fraction }

// Leaves out whatever has no chance of happening.
pub fn Mill.new(name: Str, attendance: Fraction, valuations: [Valuation]) -> Mill {
  require attendance.compare(Fraction.whole(1)) <= 0

  (weights, whole) = fraction.over_common_denominator(valuations.map(each => each.chance))
  var total = nat(0)
  for weight in weights { total = total.add(weight) }
  if total != whole {
    fail WrongTotal { total: Fraction { numerator: total, denominator: whole } }
  }

  attends = attendance.in_lowest_terms()
  stays_away =
    attends.denominator.checked_sub(attends.numerator) else panic("attendance is at most one")

  var outcomes = List<Outcome>()
  add_if_possible(edit outcomes, no_bid, stays_away.mul(whole))
  for at, valuation in valuations {
    add_if_possible(edit outcomes, valuation.price, attends.numerator.mul(weights[at]))
  }

  Mill { name, outcomes }
}

fn add_if_possible(edit outcomes: List<Outcome>, bid: Bid, take weight: Nat) {
  if not weight.is_zero() { outcomes.push(Outcome { bid, weight }) }
}

// Returns the total weight of the bids from `low` to `high`, including both.
pub fn Mill.weight_between(self, low: Int, high: Int) -> Nat {
  claim result.value() == weight_in(@outcomes, low, high)

  var total = nat(0)
  for outcome in @outcomes {
    if low <= outcome.bid <= high { total = total.add(outcome.weight) }
  }

  total
}

pub spec fn weight_in(outcomes: [Outcome], low: Int, high: Int) -> Int {
  outcomes.sum(outcome => if low <= outcome.bid <= high { outcome.weight.value() } else { 0 })
}

pub fn Mill.can_bid(self, price: Cents) -> Bool { @outcomes.any(outcome => outcome.bid == price) }
