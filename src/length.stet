// Coordinates and distances on the ground. Reading one is the only time that anything is rounded.
import decimal
import json

pub type Hundredths = Int where -10_000_000_000 <= it <= 10_000_000_000

pub data Length { hundredths: Hundredths }

// It's read from a number's digits, since a float would put some halves on the wrong side.
pub Length is StandIn {
  rejection = "must be between -100,000,000 and 100,000,000"

  fn stand_in(self) -> json.Number {
    json.Number.of(decimal.text(@hundredths, 2)) else panic("a decimal is a number")
  }

  fn from_stand_in(take number: json.Number) -> Length? {
    Length { hundredths: try nearest_hundredths(try decimal.split(number.source)) }
  }
}

// Halves go away from zero. Returns none if the result is out of range.
fn nearest_hundredths(number: decimal.Written) -> Hundredths? {
  (digits, scale) = number.significant()

  // No digit after the thousandths can change the result.
  var thousandths = 0
  for at in 0..digits.size + scale + 3 {
    digit = if at < digits.size { Int(digits[at]) - '0' } else { 0 }
    thousandths = try (try thousandths.checked_mul(10)).checked_add(digit)
  }

  nearest = thousandths / 10 + Int(thousandths % 10 >= 5)
  Hundredths.of(if number.is_negative { -nearest } else { nearest })
}
