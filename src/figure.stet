// Reads a figure as it's printed in a table, and writes amounts in the same style.

// Amounts are counted in ticks, so that all arithmetic is exact. A tick is well below the last
// digit of any figure, and an i128 still has room for a hundred million of the largest figures.
const tick_places = 12
pub const ticks_in_one: i128 = 1_000_000_000_000
pub const hundred: i128 = 100 * ticks_in_one
const max_whole_digits = 18
const max_places = 9

pub type Places = Int where 0 <= it <= max_places

pub data Figure {
  text: Text,
  value: i128,  // This is in ticks.
  places: Places,
  is_in_percent: Bool,  // It's printed with a % sign, or was found to be a part of 100%.
}

pub const currency_signs: List<Text> = ["$", "£", "€", "¥", "₹"]
const minus_signs: List<Text> = ["-", "−", "–"]
const footnote_marks = "*†‡§¹²³⁴⁵⁶⁷⁸⁹⁰ᵃᵇᶜᵈᵉᵖʳ "
pub const group_separators: List<Text> = [",", " ", "\u{a0}", "\u{2009}", "\u{202f}"]

// The value of one in the figure's last digit, in ticks.
pub fn Figure.unit(self) -> i128 { ticks_per_digit(@places) }

pub fn ticks_per_digit(places: Places) -> i128 {
  claim result == last_digit(places)

  10.pow(tick_places - places)
}

// What one in the last digit is worth, in a figure with this many decimal places.
pub spec fn last_digit(places: Places) -> Int { ticks_in_one / 10.power(places) }

pub fn parse(text: Str) -> Figure? {
  claim if result is some(number) { number.text == text }

  var rest = without_footnotes(text)
  var has_percent_sign = strip_percent_sign(edit rest)
  has_currency = strip_any(edit rest, currency_signs)
  is_negative = strip_sign(edit rest)
  if not has_currency { _ = strip_any(edit rest, currency_signs) }
  if not has_percent_sign { has_percent_sign = strip_percent_sign(edit rest) }

  (whole_text, fraction_text) = rest.cut('.')
  fraction = fraction_text else ""
  places = try Places.of(fraction.size)
  whole = if whole_text.is_empty() and places > 0 { 0 } else { try parse_whole(whole_text) }
  part = if fraction_text is none { 0 } else { try fraction.parse_digits(10) }
  size = i128(whole) * ticks_in_one + i128(part) * ticks_per_digit(places)
  Figure {
    text,
    value: if is_negative { -size } else { size },
    places,
    is_in_percent: has_percent_sign,
  }
}

// Drops the marks that may follow a figure, as in `12*` and `12 [a]`.
pub fn without_footnotes(text: Str) -> Str {
  var rest = text
  loop {
    var shorter = rest
    last = shorter.next_back() else return rest
    if last == ']' and shorter.cut_last('[') is (before, some(_)) {
      rest = before
    } else if footnote_marks.chars.has(last) {
      rest = shorter
    } else {
      return rest
    }
  }
}

fn strip_any(edit rest: Str, prefixes: [Text]) -> Bool {
  for prefix in prefixes {
    if rest.strip_prefix(prefix) is some(after) {
      rest = after.trim_start()
      return true
    }
  }

  false
}

fn strip_percent_sign(edit rest: Str) -> Bool {
  before = rest.strip_suffix("%") else return false
  rest = before.trim_end()
  true
}

// Returns true for a negative figure, which has a minus sign or an accountant's parentheses.
fn strip_sign(edit rest: Str) -> Bool {
  if rest.strip_prefix("(")?.strip_suffix(")") is some(inside) {
    rest = inside
    return true
  }

  if strip_any(edit rest, ["+"]) { return false }
  strip_any(edit rest, minus_signs)
}

// Separators have to mark off thousands, so that a decimal comma is never misread as one.
fn parse_whole(text: Str) -> Int? {
  separator = group_separators.first_where(each => text.contains(each))
  groups: List<Str> = if separator is some(mark) { text.split_text(mark) } else { [text] }
  if groups.size > 1 {
    if not (1 <= groups[0].size <= 3) or groups[1..].any(group => group.size != 3) { return none }
  }

  digits = groups.join("")
  if digits.size > max_whole_digits or (digits.size > 1 and digits.starts_with("0")) { return none }
  digits.parse_digits(10)
}

// Writes an amount with at least this many decimal places, and with more if it has them.
pub fn format(amount: i128, places: Places = 0) -> Text {
  sign = if amount < 0 { "-" } else { "" }
  whole = (amount.abs() / ticks_in_one).text().with_commas()
  digits = Int(amount.abs() % ticks_in_one).zero_pad(tick_places)
  fraction = digits.trim_end_chars("0").pad_end(places, '0')
  if fraction.is_empty() { "{sign}{whole}" } else { "{sign}{whole}.{fraction}" }
}
