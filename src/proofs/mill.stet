// Why a mill's weights are in proportion to its chances.
part of mill

// Each weight is a valuation's chance, as a numerator over `whole`.
spec fn are_weights(valuations: [Valuation], weights: [Nat], whole: Int) -> Bool {
  whole > 0
    and valuations.size <= weights.size
    and every at in 0..valuations.size { valuations[at].chance.equals(weights[at].value(), whole) }
}

spec fn listed_weight(valuations: [Valuation], weights: [Nat], low: Int, high: Int) -> Int {
  last = valuations.last() else return 0
  at = valuations.size - 1
  listed_weight(valuations[..at], weights, low, high)
    + if low <= last.price <= high and at < weights.size { weights[at].value() } else { 0 }
}

// Staying away weighs `away`, and each valuation's weight is multiplied by `factor`.
spec fn are_scaled(
  outcomes: [Outcome],
  away: Int,
  factor: Int,
  valuations: [Valuation],
  weights: [Nat],
) -> Bool {
  every low: Int {
    every high: Int {
      weight_in(outcomes, low, high)
        == factor * listed_weight(valuations, weights, low, high)
          + if low <= no_bid <= high { away } else { 0 }
    }
  }
}

proof fn weight_is_chance(
  valuations: [Valuation],
  weights: [Nat],
  whole: Int,
  low: Int,
  high: Int,
) {
  require are_weights(valuations, weights, whole)
  claim listed_chance(valuations, low, high)
    .equals(Ratio { numerator: listed_weight(valuations, weights, low, high), denominator: whole })

  if valuations.size > 0 {
    weight_is_chance(valuations[..valuations.size - 1], weights, whole, low, high)
  }
}

proof fn weights_total_one(valuations: [Valuation], weights: [Nat], whole: Int) {
  require are_weights(valuations, weights, whole)
  claim (listed_weight(valuations, weights, 0, Int.max_value()) == whole) == totals_one(valuations)

  weight_is_chance(valuations, weights, whole, 0, Int.max_value())
}

proof fn staying_away_is_unlisted(valuations: [Valuation], weights: [Nat]) {
  claim listed_weight(valuations, weights, no_bid, no_bid) == 0
  claim listed_weight(valuations, weights, no_bid, Int.max_value())
    == listed_weight(valuations, weights, 0, Int.max_value())
}

proof fn scaling_keeps_chances(
  mill: Mill,
  attendance: Fraction,
  attends: Fraction,
  valuations: [Valuation],
  weights: [Nat],
  whole: Int,
) {
  require attendance.equals(attends.numerator.value(), attends.denominator.value())
  require are_weights(valuations, weights, whole)
  require listed_weight(valuations, weights, 0, Int.max_value()) == whole
  require are_scaled(
    mill.outcomes,
    attends.ratio().complement().numerator * whole,
    attends.numerator.value(),
    valuations,
    weights,
  )
  claim mill.has_chances(attendance, valuations)

  staying_away_is_unlisted(valuations, weights)
  prove weight_in(mill.outcomes, no_bid, Int.max_value()) == attends.denominator.value() * whole
  prove mill.chance_of(no_bid).equals(attendance.ratio().complement())
  prove every price: Cents {
    mill.chance_of(price).equals(attendance.ratio().times(listed_chance(valuations, price, price)))
  } by {
    weight_is_chance(valuations, weights, whole, price, price)
    prove weight_in(mill.outcomes, price, price)
      == attends.numerator.value() * listed_weight(valuations, weights, price, price)
  }
}
