import big { Nat }
import ./fraction { Fraction }
import ./helpers { summary }
import ./mill
import ./model { Cost, Market, Minimum, Seasons, UnsoldValue }
import ./model_kept { Exact, Figures }
import ./outlook { Outlook }

fn start_with(bids: [List<mill.Bid>]) -> Beliefs { Beliefs.of(helpers.mills_bidding(bids)) }

test "a price that a mill has turned down won't sell next season" {
  terms = Terms { attempts: 2, waiting_cost: 5 }
  expect summary(with_minimums(start_with([[60, 100]]), terms, [100]))
    == ["ask 100, else 0, worth 50", "ask 100, else 0, worth 0"]
}

test "after an attempt that's sure to sell, the odds are as they stood at that attempt" {
  terms = Terms { attempts: 3, waiting_cost: 5 }
  expect summary(with_minimums(start_with([[30, 60, 100]]), terms, [100, 30, 60]))
    == ["ask 100, else 25, worth 50", "ask 30, else 25, worth 30", "ask 60, else 0, worth 30"]
}

test "the best minimums fall, as each failure rules out a valuation" {
  expect summary(best(start_with([[30, 50, 60]]), Terms { attempts: 3, waiting_cost: 2 }))
    == ["ask 60, else 37, worth 134/3", "ask 50, else 28, worth 39", "ask 30, else 0, worth 30"]
}

test "a valuation that's been ruled out isn't recommended, though it would do as well" {
  expect summary(best(start_with([[0, 100]]), Terms { attempts: 2, waiting_cost: 5 }))
    == ["ask 100, else 0, worth 50", "ask 0, else 0, worth 0"]
}

test "the plan stops selling once the valuations that reach the unsold value are ruled out" {
  terms = Terms { attempts: 3, waiting_cost: 2, unsold_value: 40 }
  expect summary(best(start_with([[30, 50, 60]]), terms))
    == ["ask 60, else 43, worth 146/3", "ask 50, else 40, worth 45", "ask 40, else 40, worth 40"]
}

test "the minimum is 0 if no mill can ever turn up" {
  expect summary(best(start_with([[mill.no_bid]]), Terms { attempts: 2, waiting_cost: 0 }))
    == ["ask 0, else 0, worth 0", "ask 0, else 0, worth 0"]
}

test "of equally good minimums, the lowest that reaches its value of trying again is chosen" {
  start = start_with([[100], [100], [0, 10, 90, 95]])
  minimums = [0, 4, 5, 9, 10, 89, 90, 99, 100].map(waiting_cost => {
    best(start, Terms { attempts: 2, waiting_cost })[0].minimum()
  })

  expect minimums == [100, 100, 95, 95, 90, 90, 10, 10, 0]
}

fn as_exact(numerator: Nat, denominator: Nat) -> Exact {
  lowest = Fraction { numerator, denominator }.in_lowest_terms()
  Exact {
    above: lowest.numerator.to_integer().to_i128() else panic("the model's numbers are small"),
    below: lowest.denominator.to_integer().to_i128() else panic("the model's numbers are small"),
  }
}

test "the whole plan is what comes of drawing the valuations once" (
  market: Market,
  waiting_cost: Cost,
  seasons: Seasons,
  prices: [Minimum; 3],
  drawn_value: UnsoldValue,
) {
  unsold_value = each(0, Int(drawn_value))
  start = Beliefs.of(market.mills())
  terms = Terms { attempts: seasons, waiting_cost, unsold_value }
  attempts = with_minimums(start, terms, prices[..seasons].map(price => Cents(price)))
  found = Outlook.of_kept(start, attempts, terms)

  worlds = model_kept.worlds_of(market)
  given = prices.map(price => Int(price))
  steps = model_kept.steps_of(worlds, given, waiting_cost, unsold_value, seasons)
  asked = model_kept.minimums_asked(steps, unsold_value)
  expect attempts.map(each => as_exact(each.worth.numerator, each.worth.denominator))
    == steps.map(step => step.worth)
  expect model_kept.hold(worlds, asked, waiting_cost) == Figures {
    wins: found.wins.map(win => as_exact(win, found.whole)),
    unsold: as_exact(found.unsold, found.whole),
    proceeds: as_exact(found.proceeds, found.whole),
    waiting: as_exact(found.waiting, found.whole),
  }
}

// Besides the valuations, the lists have a minimum between two of them and one above them all.
test "no list of minimums clears more than the plan's, which clears what it says" (
  market: Market,
  waiting_cost: Cost,
  seasons: Seasons,
  drawn_value: UnsoldValue,
) {
  unsold_value = each(0, Int(drawn_value))
  attempts =
    best(Beliefs.of(market.mills()), Terms { attempts: seasons, waiting_cost, unsold_value })
  worlds = model_kept.worlds_of(market)
  choices = model_kept.valuations_in(worlds) + [model.top_cents / 2 + 1, model.top_cents + 1]
  var lists: List<List<Int>> = [[]], most = model_kept.exact(0)
  for _ in 0..seasons {
    lists = lists.flat_map(earlier => choices.map(choice => earlier + [choice]))
    for minimums in lists {
      net = model_kept.hold(worlds, minimums, waiting_cost).net_value(unsold_value)
      if net.is_above(most) { most = net }
    }
  }

  expect as_exact(attempts[0].worth.numerator, attempts[0].worth.denominator) == most
}

test "no recommended minimum is below the unsold value" (
  market: Market,
  waiting_cost: Cost,
  seasons: Seasons,
  unsold_value: UnsoldValue,
) {
  terms = Terms { attempts: seasons, waiting_cost, unsold_value }
  expect best(Beliefs.of(market.mills()), terms).all(each => each.minimum() >= unsold_value)
}

test "a million lists of minimums fit, but no more" {
  expect [0, 1, 2, 10, 31, 32, 100, 101, 1000, 1001, 1_000_000, 1_000_001].map(count => {
    attempts_that_fit(count, 1000)
  }) == [1000, 1000, 19, 6, 4, 3, 3, 2, 2, 1, 1, 0]
}
