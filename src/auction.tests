import ./fraction { Fraction }
import ./helpers { bidding }
import ./model { Market, UnsoldValue }

fn Offer.exact(self, numerator: Nat) -> Text {
  Fraction { numerator, denominator: @takings.whole }.exact_text()
}

fn Offer.summary(self) -> Text {
  wins = @wins.map(win => @exact(win)).join(" ")
  "wins {wins}, unsold {@exact(@takings.unsold)}, proceeds {@exact(@takings.proceeds)}"
}

test "the winner pays the second highest valuation or the minimum, whichever is greater" {
  mills = [bidding([100]), bidding([70]), bidding([40])]
  expect offer_at(mills, 50).summary() == "wins 1 0 0, unsold 0, proceeds 70"
  expect offer_at(mills, 85).summary() == "wins 1 0 0, unsold 0, proceeds 85"
  expect offer_at(mills, 100).summary() == "wins 1 0 0, unsold 0, proceeds 100"
  expect offer_at(mills, 101).summary() == "wins 0 0 0, unsold 1, proceeds 0"
}

test "tied mills share the win, at their valuation" {
  mills = [bidding([90]), bidding([90]), bidding([20]), bidding([90])]
  expect offer_at(mills, 10).summary() == "wins 1/3 1/3 0 1/3, unsold 0, proceeds 90"
}

test "a mill that stays away can't win, even at a minimum of zero" {
  mills = [bidding([no_bid, 0]), bidding([no_bid, 60])]
  expect offer_at(mills, 0).summary() == "wins 1/4 1/2, unsold 1/4, proceeds 0"
}

fn minimums_tried(mills: [Mill], unsold_value: Cents) -> List<Cents> {
  candidate_offers(mills, unsold_value).map(offer => offer.takings.minimum)
}

test "each valuation is tried once, or zero if nobody can attend" {
  expect minimums_tried([bidding([5, no_bid, 9]), bidding([9, 7])], 0) == [9, 7, 5]
  expect minimums_tried([bidding([no_bid])], 0) == [0]
}

test "the unsold value is the only minimum to try if no mill can bring it" {
  mills = [bidding([5, no_bid, 9])]
  expect minimums_tried(mills, each(6, 9)) == [9, 5]
  expect minimums_tried(mills, 10) == [10]
  expect minimums_tried([bidding([no_bid])], 10) == [10]
}

test "thirty like mills have the same chance, though the numbers outgrow an Int" {
  offer = offer_at(List.filled(30, bidding([no_bid, 10, 20, 30, Int.max_value()])), 20)
  expect offer.wins.all(win => win == offer.wins[0])
  expect offer.wins[0].mul(nat(30)).add(offer.takings.unsold) == offer.takings.whole
  expect offer.exact(offer.takings.unsold) == "{nat(2).pow(30)}/{nat(5).pow(30)}"
}

fn expect_as_modeled(market: Market, offer: Offer) {
  tally = market.tally(offer.takings.minimum)
  found = offer.wins + [offer.takings.unsold, offer.takings.proceeds]
  expected = tally.wins + [tally.unsold, tally.proceeds]
  expect not offer.takings.whole.is_zero()
  expect found.map(each => each.mul(nat(tally.whole)))
    == expected.map(each => nat(each).mul(offer.takings.whole))
}

test "the takings are the offers without their winners" (
  market: Market,
  unsold_value: UnsoldValue,
) {
  mills = market.mills()
  expect candidate_takings(mills, unsold_value)
    == candidate_offers(mills, unsold_value).map(offer => offer.takings)
}

test "the odds and proceeds match an auction for every combination of bids" (market: Market) {
  mills = market.mills()
  for offer in candidate_offers(mills, 0) { expect_as_modeled(market, offer) }
  for minimum in 0..=model.top_cents + 1 { expect_as_modeled(market, offer_at(mills, minimum)) }
}
