// Exact fractions of any size, which are never negative.
import big { Nat }
import system

// A fraction isn't kept in lowest terms, so compare two by `compare` and not by `==`.
pub data Fraction { numerator: Nat, denominator: Nat } where not denominator.is_zero()

pub fn nat(number: Int) -> Nat {
  require number >= 0
  claim result.value() == number

  Nat.from_u64(u64(number))
}

pub fn Fraction.whole(number: Int) -> Fraction {
  require number >= 0

  Fraction { numerator: nat(number), denominator: nat(1) }
}

pub fn Fraction.is_zero(self) -> Bool { @numerator.is_zero() }

// Returns -1, 0 or 1, as this is less than, equal to or greater than `other`.
pub fn Fraction.compare(self, other: Fraction) -> Int {
  @numerator.mul(other.denominator).compare(other.numerator.mul(@denominator))
}

pub fn Fraction.in_lowest_terms(self) -> Fraction {
  common = @numerator.gcd(@denominator)
  Fraction {
    numerator: divide_exactly(@numerator, common),
    denominator: divide_exactly(@denominator, common),
  }
}

// Writes it in lowest terms, as in 3/4, or as 3 if it's whole.
pub fn Fraction.exact_text(self) -> Text {
  lowest = @in_lowest_terms()
  if lowest.denominator == nat(1) { return "{lowest.numerator}" }
  "{lowest.numerator}/{lowest.denominator}"
}

// Returns the nearest whole number. A half is rounded up.
pub fn Fraction.rounded(self) -> Nat {
  twice = @denominator.mul(nat(2))
  division =
    @numerator.mul(nat(2)).add(@denominator).div_rem(twice) else panic("a denominator isn't zero")
  division.quotient
}

// Returns the numerators that the fractions have over their least common denominator, and that
// denominator.
pub fn over_common_denominator(fractions: [Fraction]) -> (List<Nat>, Nat) {
  lowest = fractions.map(fraction => fraction.in_lowest_terms())
  var common = nat(1)
  for fraction in lowest {
    common = common.mul(divide_exactly(fraction.denominator, common.gcd(fraction.denominator)))
  }

  (lowest.map(each => each.numerator.mul(divide_exactly(common, each.denominator))), common)
}

fn divide_exactly(dividend: Nat, divisor: Nat) -> Nat {
  division = dividend.div_rem(divisor) else panic("the divisor isn't zero")
  if not division.remainder.is_zero() { panic("the divisor is a factor") }
  division.quotient
}

// Reads a chance from 0 to 1, written as 0.75, 75% or 3/4.
pub fn parse_chance(text: Str) -> Fraction? {
  chance = if text.strip_suffix("%") is some(digits) {
    percent = try parse_decimal(digits)
    Fraction { numerator: percent.numerator, denominator: percent.denominator.mul(nat(100)) }
  } else if text.cut('/') is (above, some(below)) {
    denominator = try parse_digits(below)
    if denominator.is_zero() { return none }
    Fraction { numerator: try parse_digits(above), denominator }
  } else {
    try parse_decimal(text)
  }

  if chance.numerator.compare(chance.denominator) > 0 { none } else { chance }
}

fn parse_decimal(text: Str) -> Fraction? {
  (whole, after_point) = text.cut('.')
  places = after_point else ""
  Fraction { numerator: try parse_digits("{whole}{places}"), denominator: nat(10).pow(places.size) }
}

fn parse_digits(text: Str) -> Nat? { Nat.parse_decimal(text, system.no_limit) }
