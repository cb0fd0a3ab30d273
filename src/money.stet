// Amounts of money, in any one currency that has two decimal places.

pub type Cents = Int where it >= 0

// An amount as a person writes it.
pub type Amount = Decimal(2)

pub fn parse(text: Str) -> Cents? { Cents.of((try Amount.read(text)).units) }

test "an amount has up to two places" {
  expect parse(each("1200", "1200.0", "1200.00")) == 120_000
  expect parse("0.05") == 5
  expect parse(each("", "-1", "1.005", "1,200", "$5", "92233720368547758.08")) is none
}
