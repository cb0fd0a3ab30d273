import ./fraction { Fraction }
import ./mill { Outcome }
import ./model { Market, UnsoldValue }

// A mill that makes each of these bids equally often.
fn bidding(bids: [mill.Bid]) -> Mill {
  Mill { name: "mill", outcomes: bids.map(bid => Outcome { bid, weight: nat(1) }) }
}

fn Offer.exact(self, numerator: Nat) -> Text {
  Fraction { numerator, denominator: @whole }.exact_text()
}

fn Offer.summary(self) -> Text {
  wins = @wins.map(win => @exact(win)).join(" ")
  "wins {wins}, unsold {@exact(@unsold)}, proceeds {@exact(@proceeds)}"
}

test "the winner pays the second highest valuation or the minimum, whichever is greater" {
  mills = [bidding([100]), bidding([70]), bidding([40])]
  expect offer_at(mills, 50).summary() == "wins 1 0 0, unsold 0, proceeds 70"
  expect offer_at(mills, 85).summary() == "wins 1 0 0, unsold 0, proceeds 85"
  expect offer_at(mills, 100).summary() == "wins 1 0 0, unsold 0, proceeds 100"
  expect offer_at(mills, 101).summary() == "wins 0 0 0, unsold 1, proceeds 0"
}

test "tied mills share the win, at their valuation" {
  mills = [bidding([90]), bidding([90]), bidding([20]), bidding([90])]
  expect offer_at(mills, 10).summary() == "wins 1/3 1/3 0 1/3, unsold 0, proceeds 90"
}

test "a mill that stays away can't win, even at a minimum of zero" {
  mills = [bidding([no_bid, 0]), bidding([no_bid, 60])]
  expect offer_at(mills, 0).summary() == "wins 1/4 1/2, unsold 1/4, proceeds 0"
}

test "each valuation is tried once, or zero if nobody can attend" {
  expect offers([bidding([5, no_bid, 9]), bidding([9, 7])], 0).map(each => each.minimum)
    == [9, 7, 5]
  expect offers([bidding([no_bid])], 0).map(each => each.minimum) == [0]
}

test "the unsold value is the only minimum to try if no mill can bring it" {
  mills = [bidding([5, no_bid, 9])]
  expect offers(mills, each(6, 9)).map(offer => offer.minimum) == [9, 5]
  expect offers(mills, 10).map(each => each.minimum) == [10]
  expect offers([bidding([no_bid])], 10).map(each => each.minimum) == [10]
}

test "thirty like mills have the same chance, though the numbers outgrow an Int" {
  offer = offer_at(List.filled(30, bidding([no_bid, 10, 20, 30, Int.max_value()])), 20)
  expect offer.wins.all(win => win == offer.wins[0])
  expect offer.wins[0].mul(nat(30)).add(offer.unsold) == offer.whole
  expect offer.exact(offer.unsold) == "{nat(2).pow(30)}/{nat(5).pow(30)}"
}

fn expect_as_modeled(market: Market, offer: Offer) {
  tally = market.tally(offer.minimum)
  found = offer.wins + [offer.unsold, offer.proceeds]
  expected = tally.wins + [tally.unsold, tally.proceeds]
  expect not offer.whole.is_zero()
  expect found.map(each => each.mul(nat(tally.whole)))
    == expected.map(each => nat(each).mul(offer.whole))
}

test "the takings are the offers without their winners" (
  market: Market,
  unsold_value: UnsoldValue,
) {
  mills = market.mills()
  expect takings(mills, unsold_value)
      .map(each => (each.minimum, each.whole, each.unsold, each.proceeds))
    == offers(mills, unsold_value)
      .map(each => (each.minimum, each.whole, each.unsold, each.proceeds))
}

test "the odds and proceeds match an auction for every combination of bids" (market: Market) {
  mills = market.mills()
  for offer in offers(mills, 0) { expect_as_modeled(market, offer) }
  for minimum in 0..=model.top_cents + 1 { expect_as_modeled(market, offer_at(mills, minimum)) }
}
