import ./helpers

fn of_one_mill(bids: [mill.Bid]) -> Beliefs { Beliefs.of([helpers.bidding(bids)]) }

fn Beliefs.summary(self) -> Text {
  bidder = @mills()[0]
  denominator = bidder.weight_between(no_bid, Int.max_value())
  bidder.outcomes
    .map(each => "{each.bid} at {Fraction { numerator: each.weight, denominator }.exact_text()}")
    .join(", ")
}

test "before any failure, a mill bids as the table says" {
  expect of_one_mill([no_bid, 60, 100]).summary() == "60 at 1/3, 100 at 1/3, -1 at 1/3"
  expect of_one_mill([60, 100]).summary() == "60 at 1/2, 100 at 1/2"
  expect of_one_mill([no_bid]).summary() == "-1 at 1"
}

test "a failure counts against the valuations that reach the minimum, but not the attendance" {
  expect of_one_mill([no_bid, 60, 100]).after_failure(each(61, 100), nat(1)).summary()
    == "60 at 1/2, 100 at 1/6, -1 at 1/3"
}

test "a failure rules out the high valuations of a mill that always comes" {
  expect of_one_mill([30, 60, 100]).after_failure(100, nat(1)).summary() == "30 at 1/2, 60 at 1/2"
}

test "a failure teaches nothing if all valuations reach the minimum, or none does" {
  before = of_one_mill([no_bid, 60, 100])
  expect before.after_failure(each(0, 60, 101), nat(1)).summary() == before.summary()
  expect of_one_mill([no_bid]).after_failure(0, nat(1)).summary() == "-1 at 1"
}

test "an attempt that's sure to sell teaches nothing" {
  expect of_one_mill([60, 100]).after_failure(60, nat(0)) == of_one_mill([60, 100])
}

test "the order of the failures doesn't change the weights" {
  before = of_one_mill([no_bid, 30, 60, 100])
  expect before.after_failure(60, nat(1)).after_failure(100, nat(1))
    == before.after_failure(100, nat(1)).after_failure(60, nat(1))
}
