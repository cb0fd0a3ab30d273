// A mill, as the bids that it may make and how likely each is.
import big { Nat }
import ./fraction { Fraction, nat }
import ./money { Cents }
import ./ratio { Ratio }

part proofs/mill

// What a mill that stays away is taken to bid. It's below every minimum, so it can't win or set
// the price.
pub const no_bid = -1

pub type Bid = Int where it >= no_bid

// A bid's chance is its weight, out of the total of the mill's weights.
pub data Outcome { bid: Bid, weight: Nat } where not weight.is_zero()

pub data Mill { name: Text, outcomes: List<Outcome> } where outcomes.size > 0

pub fn names_of(mills: [Mill]) -> List<Text> {
  claim result.size == mills.size and every at in 0..mills.size { result[at] == mills[at].name }

  mills.map(bidder => bidder.name)
}

// What the lot may be worth to a mill, and the chance of that if the mill attends.
pub data Valuation { price: Cents, chance: Fraction }

// The chances of a mill's valuations should have totaled one.
pub data WrongTotal { total: Fraction }

// The sum of the chances that are listed for the prices from `low` to `high`.
pub spec fn listed_chance(valuations: [Valuation], low: Int, high: Int) -> Ratio {
  claim result.denominator > 0

  last = valuations.last() else return Ratio { numerator: 0, denominator: 1 }
  earlier = listed_chance(valuations[..valuations.size - 1], low, high)
  if low <= last.price <= high { earlier.plus(last.chance.ratio()) } else { earlier }
}

pub spec fn totals_one(valuations: [Valuation]) -> Bool {
  total = listed_chance(valuations, 0, Int.max_value())
  total.numerator == total.denominator
}

pub spec fn Mill.chance_of(self, bid: Int) -> Ratio {
  Ratio {
    numerator: weight_in(@outcomes, bid, bid),
    denominator: weight_in(@outcomes, no_bid, Int.max_value()),
  }
}

// The mill stays away as often as its attendance says. It bids each price with the chance that it
// attends, times the chance that's listed for that price.
pub spec fn Mill.has_chances(self, attendance: Fraction, valuations: [Valuation]) -> Bool {
  @chance_of(no_bid).equals(attendance.ratio().complement()) and every price: Cents {
    @chance_of(price).equals(attendance.ratio().times(listed_chance(valuations, price, price)))
  }
}

// Leaves out whatever has no chance of happening.
pub fn Mill.new(name: Str, attendance: Fraction, valuations: [Valuation]) -> Mill {
  require attendance.compare(Fraction.whole(1)) <= 0
  claim succeeds == totals_one(valuations)
  claim if succeeds {
    result.name == name and result.has_chances(attendance, valuations)
  }

  (weights, whole) = fraction.over_common_denominator(valuations.map(each => each.chance))
  var total = nat(0)
  for at, weight in weights {
    invariant total.value() == listed_weight(valuations[..at], weights, 0, Int.max_value())

    total = total.add(weight)
  }

  proof weights_total_one(valuations, weights, whole.value())
  proof total.equals_by_value(whole)
  if total != whole {
    fail WrongTotal { total: Fraction { numerator: total, denominator: whole } }
  }

  attends = attendance.in_lowest_terms()
  stays_away =
    attends.denominator.checked_sub(attends.numerator) else panic("attendance is at most one")

  var outcomes = List<Outcome>()
  add_if_possible(edit outcomes, no_bid, stays_away.mul(whole))
  for at, valuation in valuations {
    invariant are_scaled(
      outcomes,
      stays_away.value() * whole.value(),
      attends.numerator.value(),
      valuations[..at],
      weights,
    )

    add_if_possible(edit outcomes, valuation.price, attends.numerator.mul(weights[at]))
  }

  mill = Mill { name, outcomes }
  proof scaling_keeps_chances(mill, attendance, attends, valuations, weights, whole.value())
  mill
}

fn add_if_possible(edit outcomes: List<Outcome>, bid: Bid, take weight: Nat) {
  claim every low: Int {
    every high: Int {
      weight_in(outcomes, low, high)
        == weight_in(old outcomes, low, high)
          + if low <= bid <= high { (old weight).value() } else { 0 }
    }
  }

  if not weight.is_zero() { outcomes.push(Outcome { bid, weight }) }
}

// Returns the total weight of the bids from `low` to `high`, including both.
pub fn Mill.weight_between(self, low: Int, high: Int) -> Nat {
  claim result.value() == weight_in(@outcomes, low, high)

  var total = nat(0)
  for outcome in @outcomes {
    if low <= outcome.bid <= high { total = total.add(outcome.weight) }
  }

  total
}

pub spec fn weight_in(outcomes: [Outcome], low: Int, high: Int) -> Int {
  outcomes.sum(outcome => if low <= outcome.bid <= high { outcome.weight.value() } else { 0 })
}

// Returns the total weight of each bid that the mill can make, from `lowest` up.
pub fn Mill.weights_by_bid(self, lowest: Cents) -> Map<Int, Nat> {
  claim are_totals(result, @outcomes, lowest)

  var weights = Map<Int, Nat>()
  for at, outcome in @outcomes {
    invariant are_totals(weights, @outcomes[..at], lowest)

    if outcome.bid < lowest { continue }

    edit total = weights.get_or_insert(outcome.bid, nat(0))
    total = total.add(outcome.weight)
  }

  weights
}

pub spec fn are_totals(weights: Map<Int, Nat>, outcomes: [Outcome], lowest: Int) -> Bool {
  every bid: Int {
    if bid >= lowest {
      (weights.get(bid)?.value() else 0) == weight_in(outcomes, bid, bid)
    }
  }
}

// Some mill has a chance of turning up with this valuation, since no outcome's weight is zero.
pub spec fn is_valuation(mills: [Mill], price: Int) -> Bool {
  price >= 0 and any bidder in mills {
    any outcome in bidder.outcomes { outcome.bid == price }
  }
}
