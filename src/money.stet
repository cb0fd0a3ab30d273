// Amounts of money, in any one currency that has two decimal places.
import decimal

pub type Cents = Int where it >= 0

// A third decimal place is refused even if it's a zero, since many people write 52000 as 52.000.
// So is an exponent, since a spreadsheet may have saved 123456 as 1.23E+05.
pub fn parse(text: Str) -> Cents? {
  claim if result is not none {
    every byte in text.bytes { byte != 'e' and byte != 'E' }
  }

  if text.has('e') or text.has('E') { return none }
  Cents.of(try decimal.read_entered(text, 2))
}

// An amount on the command line, which is read just as one in the table is.
pub data Amount { cents: Cents }

pub Amount is Shown, FromText {
  misfit = "has to be an amount such as 6000 or 6000.50"

  fn text(self) -> Text { decimal.text(@cents, 2) }
  fn read(text: Str) -> Amount? { Amount { cents: try parse(text) } }
}

// One or more amounts on the command line, with slashes between.
pub data Prices { cents: List<Cents> } where cents.size > 0

pub Prices is Shown, FromText {
  misfit = "has to be an amount such as 6000 or 6000.50, or several with slashes between"

  fn text(self) -> Text { @cents.map(price => decimal.text(price, 2)).join("/") }

  fn read(text: Str) -> Prices? {
    var cents = List<Cents>()
    for price in text.split('/') { cents.push(try parse(price)) }
    Prices { cents }
  }
}

test "an amount has up to two places" {
  expect parse(each("1200", "1200.0", "1200.00", "1200.", "+1200")) == 120_000
  expect parse("0.05") == 5
  expect parse(each("", "-1", "1.005", "1,200", "$5", "92233720368547758.08")) is none
}

test "a point between thousands isn't taken for a decimal point" {
  expect parse(each("52.000", "52.500", "1.052.000")) is none
}

test "an exponent is refused, even if no digit was lost" {
  expect parse(each("1.2e3", "1.2E+03", "1.23E+05", "1.23456E+05", "5e0", "0E0", "100e-2")) is none
}

test "any amount reads back as itself" (amount: Amount) { expect Amount.read("{amount}") == amount }

test "each price in a list is read as an amount is" {
  expect Prices.read("520/460.50/600")?.cents == [52_000, 46_050, 60_000]
  expect Prices.read(each("", "/", "5/", "/5", "5//4", "5/4,000", "5/4e3", "5/-4", "5/4.000"))
    is none
}

test "any prices read back as themselves" (prices: Prices) {
  expect Prices.read("{prices}") == prices
}
