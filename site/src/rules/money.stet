// Amounts as people write them. The page doesn't care which currency they're in.

// A plain space isn't one of these, since "805 900" is likelier to be two figures than one.
const spaces = ["\u{a0}", "\u{202f}"]
const symbols = ["$", "£", "€", "¥"]

// Reads an amount such as "1,234.50", "£980" or "(45)", in hundredths. With `has_decimal_comma`,
// the point and the comma swap jobs.
pub fn read_amount(text: Str, has_decimal_comma: Bool) -> Int? {
  var plain: Text = text
  for symbol in symbols { plain = plain.replace(symbol, "") }
  bare = plain.trim()
  negated = bare.strip_prefix("-")
    else bare.strip_prefix("−")
    else bare.strip_prefix("(")?.strip_suffix(")")
  size = try read_unsigned(negated else bare, has_decimal_comma)
  if negated is none { size } else { -size }
}

// A third decimal is refused, since "1.234" may well mean more than a thousand.
fn read_unsigned(text: Str, has_decimal_comma: Bool) -> Int? {
  (whole, fraction) = text.cut(if has_decimal_comma { ',' } else { '.' })
  digits = fraction else "0"
  if not 1 <= digits.size <= 2 { return none }
  hundredths = try digits.pad_end(2, fill: '0').parse_digits(10)
  units = try read_grouped(whole, if has_decimal_comma { "." } else { "," })
  (try units.checked_mul(100)).checked_add(hundredths)
}

// Groups have to be of three digits, so that "12,5" isn't taken for 125.
fn read_grouped(text: Str, mark: Str) -> Int? {
  var marked: Text = text
  for space in spaces { marked = marked.replace(space, mark) }
  groups = marked.split_text(mark)
  is_regular =
    groups.size == 1 or (1 <= groups[0].size <= 3 and groups[1..].all(it => it.size == 3))
  if is_regular { marked.replace(mark, "").parse_digits(10) } else { none }
}

// Writes an amount exactly, with no more than it needs, so that `read_amount` reads it back.
pub fn plain_amount(cents: Int) -> Text {
  sign = if cents < 0 { "-" } else { "" }
  (units, hundredths) = (cents.abs() / 100, cents.abs() % 100)
  if hundredths == 0 { "{sign}{units}" } else { "{sign}{units}.{hundredths.zero_pad(2)}" }
}

// Writes an amount for people, rounded to a whole unit unless `shows_cents`.
pub fn shown_amount(cents: Int, shows_cents: Bool) -> Text {
  size = if shows_cents { cents.abs() } else { (cents.abs() + 50) / 100 * 100 }
  sign = if cents < 0 and size > 0 { "−" } else { "" }
  fraction = if shows_cents { ".{(size % 100).zero_pad(2)}" } else { "" }
  "{sign}{(size / 100).with_commas()}{fraction}"
}

test read_amount {
  "1234", false              => 1234_00
  "£1,234.5", false          => 1234_50
  "1\u{a0}234,05 €", true    => 1234_05
  "1.234", true              => 1234_00
  "(45)", false              => -45_00
  "-$0.07", false            => -7
  "1.234", false             => none
  "12,5", false              => none
  "805 900", false           => none
  "1e6", false               => none
  "--4", false               => none
  "$", false                 => none
  "99999999999999999", false => none
}

test shown_amount {
  1234_50, false  => "1,235"
  -1234_49, false => "−1,234"
  -49, false      => "0"
  1234_05, true   => "1,234.05"
}

test "what's written reads back" (cents: i32) {
  expect read_amount(plain_amount(cents), false) == Int(cents)
  expect read_amount(shown_amount(cents, true), false) == Int(cents)
}
