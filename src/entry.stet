// What one cell of a table holds.
import ./figure { Figure }

pub type Entry =
  | number(Figure)
  | small(limit: Figure)  // such as <1, which stands for an amount from 0 to just short of that
  | nil                   // a dash, which stands for exactly nothing
  | blank
  | withheld  // a mark such as n/a, which stands for an amount that isn't given
  | unreadable(Text)

const nil_marks: List<Text> = ["-", "--", "–", "—", "−", "nil"]

const withheld_marks: List<Text> = [
  "", "n/a", "na", "n.a.", "..", "...", "…", ":", "x", "c", "(x)", "(d)", "(na)",
]

pub fn parse(text: Str) -> Entry {
  if figure.parse(text) is some(number) { return :number(number) }
  mark = figure.without_footnotes(text).lower_ascii()
  if nil_marks.has(mark) { return :nil }
  if mark.strip_prefix("<") is some(rest) and figure.parse(rest.trim()) is some(limit) {
    return if limit.value > 0 { :small(limit) } else { :withheld }
  }

  if withheld_marks.has(mark) { :withheld } else { :unreadable(text) }
}

// True of a figure with another beside it in parentheses, such as `70 (58.3)`. That's one cell,
// since its parentheses needn't mean a minus. It can't be read unless it's found to be counted.
pub fn Entry.is_pair(self) -> Bool {
  :unreadable(text) = self else return false
  (before, some(_)) = text.cut('(') else return false
  (first, some(_)) = before.cut_last(' ') else return false
  figure.parse(first) is not none and figure.parse(text[first.size + 1..]) is not none
}

pub fn Entry.is_nothing(self) -> Bool {
  self is :nil | :blank or (self is :number(number) and number.value == 0)
}

pub fn Entry.counts_as_zero(self) -> Bool { @is_nothing() or self is :small(_) }

pub fn Entry.is_hundred(self) -> Bool { self is :number(number) and number.value == figure.hundred }

pub fn Entry.is_number_or_pair(self) -> Bool { self is :number(_) or @is_pair() }

// True of anything that could be meant for a figure's place, such as a figure with a letter in it.
pub fn Entry.is_figure_like(self) -> Bool {
  :unreadable(text) = self else return true
  if @is_pair() { return true }
  digits = text.bytes.count(byte => byte.is_digit())
  letters = text.bytes.count(byte => byte.is_letter())

  // A quarter or a half, as in "1Q", is a heading.
  is_short_figure = text.bytes is ['0'..='9', last] and last is not ('Q' | 'H')
  text.words().count() <= 2 and (digits > letters or is_short_figure)
}

expect parse("—") == :nil
expect parse(each("N/A", "*", "[c]", "<0", "<0.0", "<-1", "..")) == :withheld

expect parse(each("<0.5", "< 0.5", "<.5", "<0.5%", "<$0.50", "<0.5*", "<0.5 [a]")) is :small(limit)
  and 2 * limit.value == figure.ticks_in_one

expect parse(each(">99", "1 (<1)", "<", "<<1", "<1m")) is :unreadable(_)
expect parse(each("1O5", "3O", "12,5", "1.2m")).is_figure_like()
expect not parse(each("Q1", "1Q", "Wales", "12 of 13")).is_figure_like()
expect parse(each("70 (58%)", "1 200 (58.3 %)", "$5* $(3)")).is_pair()
expect not parse(each("(2,951) (2,702)", "70 58", "70(58)", "Men (58)", "1 (2) (3)")).is_pair()
