// Tells a heading from a figure by the form of one cell, even if it can't be read.
import ./entry
import ./labels
import ./years

// It takes less to ask whether a line was a row than to read it as one, so there are two answers.
pub table Form | raises_a_question: Bool | makes_a_row: Bool {
  heading      | false                   | false  // Cost, 2024, 18-64, £000
  ambiguous    | true                    | false  // ≥65, 3Q24, n=120, per 1,000
  plus_signed  | false                   | true   // +12,5
  figure       | true                    | true   // 12,5 or 1O5
}

pub fn of(text: Str) -> Form {
  unsigned = text.trim_prefix("+")
  if not is_numeric(unsigned) or is_compound(unsigned) or range_in(text) == :plain {
    return :heading
  }

  is_ambiguous = is_band(text) or has_a_unit(text)
  if text.starts_with("+") {
    if is_ambiguous { :heading } else { :plus_signed }
  } else {
    if is_ambiguous { :ambiguous } else { :figure }
  }
}

// True of a range that can head a column. But >99 is a figure, as <1 is, and so is `1.2 (0.8-1.9)`.
pub fn is_band(text: Str) -> Bool {
  range_in(text) is not none
    and not split_at_digit(text).1.has('(')
    and not text.replace(" ", "").starts_with(">99")
}

type RangeStyle =
  | plain  // 18-64 or 65+
  | loose  // ≥65, or one with a long dash or a minus sign

fn range_in(text: Str) -> RangeStyle? {
  (_, from_digit) = split_at_digit(text)
  if from_digit.is_empty() { return none }
  if from_digit.chars.any(is_link) { return :plain }
  is_open = text.chars.first() is some('≥' | '≤' | '>' | '<')
  if is_open or from_digit.chars.any(char => char is '—' | '−') { :loose } else { none }
}

// True of "23/24" or "A-123". A hyphen at the start is a minus sign.
fn is_compound(text: Str) -> Bool {
  text.has('/') or split_at_digit(text).0.trim_start_chars("-").chars.any(is_link)
}

fn is_link(char: Char) -> Bool { char is '-' | '–' | '+' }

fn split_at_digit(text: Str) -> (Str, Str) {
  at = text.find_in(ascii_set("0123456789")) else text.size
  (text[..at], text[at..])
}

// False of words, a year or a unit such as £000.
fn is_numeric(text: Str) -> Bool {
  entry.parse(text).is_figure_like()
    and text.bytes.any(byte => byte is '1'..='9')
    and not years.are_in(text)
}

// True of a quarter, a half, a size or a rate's base.
fn has_a_unit(text: Str) -> Bool {
  text.chars.any(char => char is 'Q' | 'H' | '=') or labels.words_of(text).has("per")
}

test "tells the forms apart" {
  expect of(each("Cost", "FY2024", "18-64", "65+", "£000", "23/24", "A-123", "+3Q24")) == :heading
  expect of(each("≥65", "18—64", "<18", "3Q24", "n=120", "per 1,000")) == :ambiguous
  expect of("+12,5") == :plus_signed
  expect of(each("120", "12,5", "-12,5", "1O5", "100mg", ">99")) == :figure
}

expect is_band(each("18-64", "18—64", "65+", "≥65", "2020-24"))
expect not is_band(each(">99", "> 99.9", "1.2 (0.8-1.9)", "-12,5", "Part-time"))
