// Chances and expected values, defined for claims by listing every combination of bids. Nothing
// here runs.
import ./mill { Mill, Outcome }

part proofs/draws

// One bid from each mill. The mills are independent, so its weight is the product of the bids'.
pub spec data Draw { bids: List<Int>, weight: Int }

pub spec fn all(mills: [Mill]) -> List<Draw> {
  last = mills.last() else return [Draw { bids: [], weight: 1 }]
  last.outcomes.flat_map(outcome => extended(all(mills[..mills.size - 1]), outcome))
}

spec fn extended(earlier: [Draw], outcome: Outcome) -> List<Draw> {
  earlier.map(draw => Draw {
    bids: draw.bids + [outcome.bid],
    weight: draw.weight * outcome.weight.value(),
  })
}

// The expected value of `f` is this, divided by the total weight of the draws.
pub spec fn total(mills: [Mill], f: fn([Int]) -> Int) -> Int {
  all(mills).sum(draw => draw.weight * f(draw.bids))
}
