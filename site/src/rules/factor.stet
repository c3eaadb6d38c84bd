// A factor or a tail, as the analyst types it.
import unicode

// Factors are counted in ten-thousandths, so that one is kept just as it was typed.
pub const one = 1_0000
pub type Factor = Int where one / 2 <= it <= 100 * one

pub data BadFactor { reason: Text }

// Returns none for a blank.
pub fn read_factor(text: Str) -> Factor? {
  typed = unicode.trim(text)
  if typed.is_empty() { return none }
  (whole, after_point) = typed.trim_prefix("-").cut('.')
  decimals = after_point else ""
  digits = whole + decimals
  if digits.is_empty() or not digits.bytes.all(it => it.is_digit()) {
    fail BadFactor { reason: "Use only digits and a point, as in 1.05 for 5% more." }
  }

  if decimals.size > 4 {
    fail BadFactor { reason: "It can have up to four decimals." }
  }

  size = (whole + decimals.pad_end(4, fill: '0')).parse_digits(10)
  if not typed.starts_with("-") and size is some(units) and Factor.of(units) is some(factor) {
    return factor
  }

  fail BadFactor { reason: "It has to be from 0.5 to 100." }
}

// With no more decimals than it needs, so that `read_factor` reads it back.
pub fn plain_factor(factor: Factor) -> Text {
  "{factor / one}.{(factor % one).zero_pad(4)}".without_trailing_zeros()
}
