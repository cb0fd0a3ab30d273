// How a rounded figure should be written, for claims to refer to. Nothing here runs.
import big { Nat }
import ./fraction { Fraction, rounds_to }

// 123456 is written as 1,234.56.
pub spec fn hundredths(count: Int) -> [u8] {
  decimal_with_commas(count / 100) + "." + zero_padded(count % 100, 2)
}

// The text is the amount to the nearest cent.
pub spec fn is_amount(text: [u8], exact: Fraction) -> Bool {
  any cents: Nat {
    rounds_to(exact.numerator.value() * 100, exact.denominator.value(), cents.value())
      and text == hundredths(cents.value())
  }
}

// The text is the chance to the nearest hundredth of a percent, unless that would make it look
// impossible or certain when it isn't.
pub spec fn is_percent(text: [u8], exact: Fraction) -> Bool {
  numerator = exact.numerator.value()
  denominator = exact.denominator.value()
  any nearest: Nat {
    rounds_to(numerator * 10_000, denominator, nearest.value())
      and if nearest.value() == 0 and numerator > 0 {
        text == "<0.01%"
      } else if nearest.value() == 10_000 and numerator != denominator {
        text == ">99.99%"
      } else {
        text == hundredths(nearest.value()) + "%"
      }
  }
}
