fn chance(text: Str) -> Fraction { fraction.parse_chance(text) else panic("that's a chance") }

fn outcomes_of(attendance: Str, valuations: [(Cents, Str)]) -> List<Text> {
  listed = valuations.map(((price, text)) => Valuation { price, chance: chance(text) })
  Mill("Alder", chance(attendance), listed).outcomes.map(each => "{each.bid} x{each.weight}")
}

test "staying away is one more outcome" {
  expect outcomes_of("80%", [(100, "1/3"), (200, "2/3")]) == ["-1 x3", "100 x4", "200 x8"]
}

test "what can't happen is left out" {
  expect outcomes_of("1", [(100, "0"), (200, "1")]) == ["200 x1"]
  expect outcomes_of("0", [(100, "1")]) == ["-1 x1"]
}

test "the valuations' chances have to total exactly one" {
  expect outcomes_of("1", [(1, "0.333"), (2, "0.333"), (3, "0.333")]) fails WrongTotal { .. }
  expect outcomes_of("0", [(1, "60%"), (2, "50%")]) fails WrongTotal { .. }
  expect outcomes_of("1", []) fails WrongTotal { .. }
}

test "a range of bids includes both its ends" {
  valuations = [100, 200, 300, 400].map(price => Valuation { price, chance: chance("1/4") })
  mill = Mill("Alder", chance("1/2"), valuations)
  expect mill.weight_between(200, 300) == nat(2)
  expect mill.weight_between(no_bid, 99) == nat(4)
  expect mill.weight_between(401, 400) == nat(0)
}

type Count = Int where 0 <= it <= 20

test "each weight's part of the total is the attendance times the valuation's chance" (
  attends: Count,
  stays_away: Count,
  last: Count,
  others: List<Count>,
) {
  // The chances are written over unlike denominators, and one is added so that no total is zero.
  counts = others.map(count => Int(count)) + [last + 1]
  total = counts.sum()
  seasons = attends + stays_away + 1
  valuations = List.filled_by(counts.size, at => {
    Valuation { price: at, chance: chance("{counts[at] * (at + 1)}/{total * (at + 1)}") }
  })

  mill = Mill("Alder", chance("{attends}/{seasons}"), valuations)
  whole = mill.weight_between(no_bid, Int.max_value())
  expect mill.weight_between(no_bid, no_bid).mul(nat(seasons)) == whole.mul(nat(stays_away + 1))
  for at, count in counts {
    expect mill.weight_between(at, at).mul(nat(seasons * total)) == whole.mul(nat(attends * count))
  }
}
