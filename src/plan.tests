import big { Integer }
import ./helpers { mills_bidding, summary }
import ./model { Cost, Market, Seasons, UnsoldValue }
import ./model_afresh

// One mill, whose valuation is 60 or 100 with equal chances.
fn lone_mill() -> List<Mill> { mills_bidding([[60, 100]]) }

test "a lot that can be offered again has a higher minimum" {
  expect summary(best(lone_mill(), Terms { attempts: 3, waiting_cost: 5 })) == [
    "ask 100, else 145/2, worth 345/4",
    "ask 100, else 55, worth 155/2",
    "ask 60, else 0, worth 60",
  ]
}

test "of two minimums that do equally well, the lower is chosen" {
  expect best(lone_mill(), Terms { attempts: 2, waiting_cost: 40 })[0].minimum() == 60
  expect best(lone_mill(), Terms { attempts: 2, waiting_cost: 39 })[0].minimum() == 100
}

fn tries_again(terms: Terms) -> Bool { best(lone_mill(), terms)[0].tries_again(terms) }

test "the plan gives up unless waiting more than pays for itself" {
  expect tries_again(Terms { attempts: 2, waiting_cost: 59 })
  expect not tries_again(Terms { attempts: 2, waiting_cost: each(60, 61, Int.max_value()) })
}

test "a lot that's worth something unsold has a higher minimum" {
  expect summary(best(lone_mill(), Terms { attempts: 2, waiting_cost: 5, unsold_value: 30 }))
    == ["ask 100, else 60, worth 80", "ask 100, else 30, worth 65"]
}

// The last attempt is worth 65.
test "the plan gives up unless waiting is worth more than the unsold value" {
  expect tries_again(Terms { attempts: 2, waiting_cost: 34, unsold_value: 30 })

  terms = Terms { attempts: 2, waiting_cost: each(35, 36, 66), unsold_value: 30 }
  expect not tries_again(terms)
  expect summary(best(lone_mill(), terms))[0] == "ask 100, else 30, worth 65"
}

test "a lot that's worth more unsold than any mill would pay isn't sold" {
  unsold_value = each(101, Int.max_value())
  expect summary(best(lone_mill(), Terms { attempts: 2, waiting_cost: 0, unsold_value }))
    == List.filled(2, "ask {unsold_value}, else {unsold_value}, worth {unsold_value}")
}

test "a chosen price is used even if it's below the unsold value" {
  terms = Terms { attempts: 2, waiting_cost: 0, unsold_value: 70 }
  expect summary(with_minimums(lone_mill(), terms, [100, 60]))
    == ["ask 100, else 70, worth 85", "ask 60, else 70, worth 60"]
}

test "a chosen minimum is used at every attempt, even if no mill can reach it" {
  terms = Terms { attempts: 2, waiting_cost: 5 }
  expect summary(with_minimums(lone_mill(), terms, [80]))
    == ["ask 80, else 35, worth 115/2", "ask 80, else 0, worth 40"]
  expect summary(with_minimums(lone_mill(), terms, [101]))
    == ["ask 101, else 0, worth 0", "ask 101, else 0, worth 0"]
}

test "chosen prices are asked in turn, even if they rise, and the last is repeated" {
  expect summary(with_minimums(lone_mill(), Terms { attempts: 3, waiting_cost: 5 }, [60, 80]))
    == ["ask 60, else 105/2, worth 60", "ask 80, else 35, worth 115/2", "ask 80, else 0, worth 40"]
}

test "no list of minimums clears more than the plan's, which clears what it says" (
  market: Market,
  waiting_cost: Cost,
  seasons: Seasons,
  drawn_value: UnsoldValue,
) {
  unsold_value = each(0, Int(drawn_value))
  terms = Terms { attempts: seasons, waiting_cost, unsold_value }
  attempts = best(market.mills(), terms)
  expect attempts.size == seasons

  last = attempts.find_where(each => not each.tries_again(terms)) else panic("the plan has to end")
  auctions = attempts[..last + 1].map(each => market.tally(each.minimum()))
  net = model_afresh.net_value(auctions, waiting_cost, unsold_value, seasons)
  expect net == model_afresh.best_net_value(market, waiting_cost, unsold_value, seasons)

  expected = Fraction {
    numerator: Integer.from_i128(net).magnitude,
    denominator: nat(auctions[0].whole).pow(seasons),
  }

  expect attempts[0].worth.compare(expected) == 0
}

test "a lower minimum that's no mill's valuation isn't chosen, even if it does as well" {
  twins = mills_bidding([[100], [100]])
  terms = Terms { attempts: 1, waiting_cost: 0 }
  expect summary(with_minimums(twins, terms, [0])) == ["ask 0, else 0, worth 100"]
  expect summary(best(twins, terms)) == ["ask 100, else 0, worth 100"]
}

test "a minimum isn't below the value of trying again, even if two mills are sure to pay more" {
  expect summary(best(mills_bidding([[100], [100], [10]]), Terms { attempts: 2, waiting_cost: 5 }))
    == ["ask 100, else 95, worth 100", "ask 10, else 0, worth 100"]
}

test "of equally good minimums, the lowest that reaches the value of trying again is chosen" {
  mills = mills_bidding([[100], [100], [0, 10, 90, 95]])
  minimums = [0, 4, 5, 9, 10, 89, 90, 99, 100].map(waiting_cost => {
    best(mills, Terms { attempts: 2, waiting_cost })[0].minimum()
  })

  expect minimums == [100, 100, 95, 95, 90, 90, 10, 10, 0]
}

test "a minimum that's less than half a cent below the value of trying again is passed over" {
  mills = mills_bidding([[100, 101], [100, 101], [10, 90, 95]])
  expect summary(best(mills, Terms { attempts: 2, waiting_cost: 10 }))
    == ["ask 95, else 361/4, worth 401/4", "ask 10, else 0, worth 401/4"]
}
