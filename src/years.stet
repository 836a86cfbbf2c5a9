// Reads years, which head columns more often than they're figures.
import ./lines { Field, Line }

pub fn parse(digits: [u8]) -> Int? {
  year = try digits.parse_digits(10)
  if 1800 <= year <= 2100 { year } else { none }
}

// True of "FY2024" or "31.12.2023".
pub fn are_in(text: Str) -> Bool {
  text.bytes.split_where(byte => not byte.is_digit()).any(digits => parse(digits) is not none)
}

// A year may have a footnote's number beside it, as in "2024 (1)", or be a bound, as in "<2020".
fn of_field(field: Field) -> Int? {
  if field.text.strip_prefix("<") is some(limit) { return parse(limit).map(year => year - 1) }
  parse(if field.entry.is_pair() { field.text.cut(' ').0 } else { field.text[..] })
}

// True of a line that has a year, and no other figure among its cells.
pub fn are_its_only_figures(line: Line) -> Bool {
  line.fields.any(field => of_field(field) is not none)
    and line.fields[1..].all(field => of_field(field) is not none or field.entry is :unreadable(_))
}

pub fn run_across(line: Line) -> Bool {
  years = line.fields.filter_map(of_field)
  years.size >= 2
    and are_its_only_figures(line)
    and (years.size - 1).all_below(at => 1 <= (years[at + 1] - years[at]).abs() <= 10)
}

expect are_in(each("1800", "FY2024", "31.12.2100"))
expect not are_in(each("1799", "2101", "2,024", "12024"))
