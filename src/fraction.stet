// Exact fractions of any size, which are never negative.
import big { Nat }
import system
import ./ratio { Ratio }

// A fraction isn't kept in lowest terms, so compare two by `compare` and not by `==`.
pub data Fraction { numerator: Nat, denominator: Nat } where not denominator.is_zero()

// It has the same value as `numerator / denominator`.
pub spec fn Fraction.equals(self, numerator: Int, denominator: Int) -> Bool {
  denominator > 0 and @numerator.value() * denominator == numerator * @denominator.value()
}

pub spec fn is_at_most(amount: Fraction, limit: Int) -> Bool {
  amount.numerator.value() <= limit * amount.denominator.value()
}

pub spec fn is_at_least(amount: Fraction, floor: Int) -> Bool {
  amount.numerator.value() >= floor * amount.denominator.value()
}

pub spec fn Fraction.ratio(self) -> Ratio {
  Ratio { numerator: @numerator.value(), denominator: @denominator.value() }
}

pub fn nat(number: Int) -> Nat {
  require number >= 0
  claim result.value() == number

  Nat.from_u64(u64(number))
}

pub fn Fraction.whole(number: Int) -> Fraction {
  require number >= 0

  Fraction { numerator: nat(number), denominator: nat(1) }
}

pub fn Fraction.is_zero(self) -> Bool { @numerator.is_zero() }

// Returns -1, 0 or 1, as this is less than, equal to or greater than `other`.
pub fn Fraction.compare(self, other: Fraction) -> Int {
  spec gap =
    @numerator.value() * other.denominator.value() - other.numerator.value() * @denominator.value()
  claim result == if gap < 0 { -1 } else if gap == 0 { 0 } else { 1 }

  @numerator.mul(other.denominator).compare(other.numerator.mul(@denominator))
}

pub fn Fraction.in_lowest_terms(self) -> Fraction {
  claim @equals(result.numerator.value(), result.denominator.value())

  common = @numerator.gcd(@denominator)
  Fraction {
    numerator: divide_exactly(@numerator, common),
    denominator: divide_exactly(@denominator, common),
  }
}

// The text is a fraction or a whole number that has the same value as this.
pub spec fn Fraction.is_written_as(self, text: [u8]) -> Bool {
  any shown: Fraction {
    @equals(shown.numerator.value(), shown.denominator.value())
      and text == written(shown.numerator.value(), shown.denominator.value())
  }
}

spec fn written(numerator: Int, denominator: Int) -> [u8] {
  if denominator == 1 {
    decimal(numerator)
  } else {
    decimal(numerator) + "/" + decimal(denominator)
  }
}

// Writes it in lowest terms, as in 3/4, or as 3 if it's whole.
pub fn Fraction.exact_text(self) -> Text {
  claim @is_written_as(result)

  lowest = @in_lowest_terms()
  if lowest.denominator == nat(1) { return "{lowest.numerator}" }
  "{lowest.numerator}/{lowest.denominator}"
}

// `numerator / denominator` is at most a half below the whole number, or less than a half above it.
pub spec fn rounds_to(numerator: Int, denominator: Int, whole: Int) -> Bool {
  -denominator <= 2 * (numerator - whole * denominator) < denominator
}

// Returns the nearest whole number. A half is rounded up.
pub fn Fraction.rounded(self) -> Nat {
  claim rounds_to(@numerator.value(), @denominator.value(), result.value())

  // No other whole number is nearer.
  claim every other: Nat { @distance_to(result.value()) <= @distance_to(other.value()) }

  twice = @denominator.mul(nat(2))
  division =
    @numerator.mul(nat(2)).add(@denominator).div_rem(twice) else panic("a denominator isn't zero")
  division.quotient
}

// This is a numerator over the fraction's own denominator.
spec fn Fraction.distance_to(self, whole: Int) -> Int {
  gap = @numerator.value() - whole * @denominator.value()
  max(gap, -gap)
}

// Returns the numerators that the fractions have over their least common denominator, and that
// denominator.
pub fn over_common_denominator(fractions: [Fraction]) -> (List<Nat>, Nat) {
  claim result.0.size == fractions.size and result.1.value() > 0
  claim every at in 0..fractions.size {
    fractions[at].equals(result.0[at].value(), result.1.value())
  }

  lowest = fractions.map(fraction => fraction.in_lowest_terms())
  var common = nat(1)
  for fraction in lowest {
    common = common.mul(divide_exactly(fraction.denominator, common.gcd(fraction.denominator)))
  }

  (lowest.map(each => each.numerator.mul(divide_exactly(common, each.denominator))), common)
}

// The library's `gcd` is only tested, so the claims above rest on this check of its answer.
fn divide_exactly(dividend: Nat, divisor: Nat) -> Nat {
  claim divisor.value() > 0 and result.value() * divisor.value() == dividend.value()

  division = dividend.div_rem(divisor) else panic("the divisor isn't zero")
  if not division.remainder.is_zero() { panic("the divisor is a factor") }
  division.quotient
}

// Reads a chance from 0 to 1, written as 0.75, 75% or 3/4.
pub fn parse_chance(text: Str) -> Fraction? {
  claim if result is some(chance) { ratio.written_as(text) == some(chance.ratio()) }
  claim (result is not none) == ratio.is_chance(text)

  chance = if text.strip_suffix("%") is some(digits) {
    percent = try parse_decimal(digits)
    Fraction { numerator: percent.numerator, denominator: percent.denominator.mul(nat(100)) }
  } else if text.cut('/') is (above, some(below)) {
    denominator = try parse_digits(below)
    if denominator.is_zero() { return none }
    Fraction { numerator: try parse_digits(above), denominator }
  } else {
    try parse_decimal(text)
  }

  if chance.numerator.compare(chance.denominator) > 0 { none } else { chance }
}

fn parse_decimal(text: Str) -> Fraction? {
  claim (result is none) == (ratio.decimal_written_as(text) is none)
  claim if result is some(number) { ratio.decimal_written_as(text) == some(number.ratio()) }

  (whole, after_point) = text.cut('.')
  places = after_point else ""
  proof ratio.joined_digits(whole, places)
  proof powers_agree(places.size)
  Fraction { numerator: try parse_digits("{whole}{places}"), denominator: nat(10).pow(places.size) }
}

// The library of big numbers has its own definition of a power.
proof fn powers_agree(exponent: Int) { claim big.power(10, exponent) == 10.power(exponent) }

fn parse_digits(text: Str) -> Nat? { Nat.parse_decimal(text, system.no_limit) }
