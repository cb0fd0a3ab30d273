import ./fraction { Fraction }
import ./helpers
import ./model { Cost, Market, Seasons }

// Lists the wins, and then no sale, the proceeds and the cost of waiting, for two mills that each
// attend half the time, and value the lot at 100 and at 80.
fn summary(terms: Terms) -> List<Text> {
  mills = helpers.mills_bidding([[mill.no_bid, 100], [mill.no_bid, 80]])
  outlook = Outlook.of(mills, plan.best(mills, terms), terms)
  numerators = outlook.wins + [outlook.unsold, outlook.proceeds, outlook.waiting]
  numerators.map(numerator => Fraction { numerator, denominator: outlook.whole }.exact_text())
}

test "a later attempt counts only if the lot is still unsold" {
  // The first attempt asks 100, and the second asks 80.
  expect summary(Terms { attempts: 2, waiting_cost: 10 }) == ["3/4", "1/8", "1/8", "80", "5"]
}

test "nothing counts after the plan gives up" {
  expect summary(Terms { attempts: 2, waiting_cost: 60 }) == ["1/2", "1/4", "1/4", "60", "0"]
}

test "the chances total one, and the proceeds less the waiting are what the plan is worth" (
  market: Market,
  waiting_cost: Cost,
  seasons: Seasons,
) {
  terms = Terms { attempts: seasons, waiting_cost }
  attempts = plan.best(market.mills(), terms)
  outlook = Outlook.of(market.mills(), attempts, terms)
  var total = outlook.unsold
  for win in outlook.wins { total = total.add(win) }
  expect total == outlook.whole

  net = outlook.proceeds.checked_sub(outlook.waiting) else panic("a plan never expects a loss")
  expect Fraction { numerator: net, denominator: outlook.whole }.compare(attempts[0].worth) == 0
}
