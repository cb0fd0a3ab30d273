// Fractions of unlimited whole numbers, and what a written one means, for claims to refer to.
// Nothing here runs.

pub spec data Ratio { numerator: Int, denominator: Int }

pub spec fn Ratio.plus(self, other: Ratio) -> Ratio {
  Ratio {
    numerator: @numerator * other.denominator + other.numerator * @denominator,
    denominator: @denominator * other.denominator,
  }
}

pub spec fn Ratio.times(self, other: Ratio) -> Ratio {
  Ratio { numerator: @numerator * other.numerator, denominator: @denominator * other.denominator }
}

// One minus this.
pub spec fn Ratio.complement(self) -> Ratio {
  Ratio { numerator: @denominator - @numerator, denominator: @denominator }
}

pub spec fn Ratio.equals(self, other: Ratio) -> Bool {
  @denominator > 0
    and other.denominator > 0
    and @numerator * other.denominator == other.numerator * @denominator
}

// The number that's written as 0.75, 75% or 3/4, if the text is in one of those forms.
pub spec fn written_as(text: [u8]) -> Ratio? {
  if text.size > 0 and text[text.size - 1] == '%' {
    percent = try decimal_written_as(text[..text.size - 1])
    return Ratio { numerator: percent.numerator, denominator: percent.denominator * 100 }
  }

  slash = text.find('/') else return decimal_written_as(text)
  above = text[..slash]
  below = text[slash + 1..]
  if not is_number(above) or not is_number(below) or value_of_digits(below, 10) == 0 { return none }
  Ratio { numerator: value_of_digits(above, 10), denominator: value_of_digits(below, 10) }
}

// The text is a number from 0 to 1, in one of those forms.
pub spec fn is_chance(text: [u8]) -> Bool {
  written_as(text) is some(number) and number.numerator <= number.denominator
}

// The digits on one side of the point may be left out.
pub spec fn decimal_written_as(text: [u8]) -> Ratio? {
  point = text.find('.') else text.size
  whole = text[..point]
  places = text[min(point + 1, text.size)..]
  if not is_number(whole + places) { return none }

  scale = 10.power(places.size)
  Ratio {
    numerator: value_of_digits(whole, 10) * scale + value_of_digits(places, 10),
    denominator: scale,
  }
}

spec fn is_number(text: [u8]) -> Bool {
  text.size > 0 and every c in text { '0' <= c <= '9' }
}

pub proof fn joined_digits(first: [u8], second: [u8]) {
  claim value_of_digits(first + second, 10)
    == value_of_digits(first, 10) * 10.power(second.size) + value_of_digits(second, 10)

  if second.size > 0 { joined_digits(first, second[..second.size - 1]) }
}
