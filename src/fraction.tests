fn ratio(numerator: Int, denominator: Int) -> Fraction {
  Fraction { numerator: nat(numerator), denominator: nat(denominator) }
}

fn read_back(text: Str) -> Text? { parse_chance(text).map(chance => chance.exact_text()) }

test "a chance is a decimal, a percentage or a fraction" {
  expect read_back(each("0.75", ".75", "75%", "75.00%", "3/4", "6/8")) == "3/4"
  expect read_back(each("0", "0%", "0/7", "0.0")) == "0"
  expect read_back(each("1", "100%", "7/7", "1.000")) == "1"
  expect read_back("0.0000000000000000000000001") == "1/10000000000000000000000000"
}

test "anything else isn't a chance" {
  expect parse_chance(each("1.01", "75", "100.1%", "4/3", "1/0", "0/0", "-0.5")) is none
  expect parse_chance(each("", ".", "%", "/", "1/", "/2", "0.1.2", "1/2%", "0,5", "1e-3")) is none
}

test "any text is refused, or read as at most one" (text: Text) {
  if parse_chance(text) is some(chance) { expect chance.compare(Fraction.whole(1)) <= 0 }
}

test "a fraction rounds to the nearest whole number, and a half up" {
  expect ratio(149, 100).rounded() == nat(1)
  expect ratio(3, 2).rounded() == nat(2)
  expect ratio(5, 2).rounded() == nat(3)
  expect ratio(0, 2).rounded() == nat(0)
}

test "fractions are put over their least common denominator" {
  (numerators, common) = over_common_denominator([ratio(25, 100), ratio(1, 6), ratio(0, 7)])
  expect numerators == [nat(3), nat(2), nat(0)]
  expect common == nat(12)
}

// The factors are several words long, since the library's gcd treats long numbers differently.
test "a reduced fraction has its value, and no common factor" (
  numerator: u16,
  denominator: u16,
  factors: List<u64>,
) {
  var factor = nat(1)
  for each in factors { factor = factor.mul(Nat.from_u64(each).add(nat(1))) }

  above = Int(numerator)
  below = Int(denominator) + 1
  common = above.gcd(below)
  inflated = Fraction { numerator: nat(above).mul(factor), denominator: nat(below).mul(factor) }
  expect inflated.in_lowest_terms() == ratio(above / common, below / common)
}
