import ./samples { grid_of }

// Shows a figure's range to nine places, which hides whether an exact half is in it.
fn span(precision: Precision, text: Str, role: Role = :amount) -> Text {
  range = precision.range(entry.parse(text), role) else return "unknown"
  low = range.low.floor_div(1000) * 1000
  high = -(-range.high).floor_div(1000) * 1000
  "{figure.format(low)} to {figure.format(high)}"
}

fn with_notes(notes: Str, are_counts: Bool = false) -> Precision {
  of(grid_of("a  1,200\nb  300"), notes, are_counts)
}

test "a figure is good to half of its last digit" {
  expect span(with_notes(""), "1,200") == "1,199.5 to 1,200.5"
  expect span(with_notes(""), "1.20") == "1.195 to 1.205"
}

test "a dash is exact, and a withheld figure is unknown" {
  expect span(with_notes(""), "-") == "0 to 0"
  expect span(with_notes(""), "n/a") == "unknown"
}

test "a small figure runs from 0 to its limit, whatever the step or the other figures' signs" {
  precision = each(with_notes("nearest 100"), of(grid_of("a  -1\nb  0"), "", false))
  expect span(precision, "<100") == "0 to 100" and span(precision, "<0.1") == "0 to 0.1"
}

test "a small count is short of its limit by 1, unless the table has amounts with decimals" {
  counts = of(grid_of("Item  N  %\na  12  0.5\nb  1.5%  7"), "", are_counts: true)
  expect span(counts, "<5") == "0 to 4"
  expect span(counts, each("<5%", "<5.0")) == "0 to 5"
  expect span(counts, "<5", :percentage) == "0 to 5"
  expect span(of(grid_of("a  12\nb  1.5"), "", are_counts: true), "<5") == "0 to 5"
}

test "a note widens the figures that agree with it" {
  noted = with_notes(each("Rounded to the nearest 100.", "(to the nearest hundred)"))
  expect span(noted, "1,200") == "1,150 to 1,250"
  expect span(noted, "1,230") == "1,229.5 to 1,230.5"
  expect span(noted, "100", :percentage) == "99.5 to 100.5"
}

expect with_notes("In thousands, to the nearest 1,000.").step is none

test "the smallest step that most figures agree with is used" {
  expect with_notes("nearest 1,000, nearest 100, nearest 50, nearest 7").step == 50 * ticks_in_one
}

test "figures under a heading of percentages have no say in the step" {
  table = "Item  N  {each("%", "Per cent")}\na  1,200  80\nb  300  20"
  expect of(grid_of(table), "nearest 100", false).step == hundred
  expect of(grid_of("Item  N  Age\na  1,200  80\nb  300  20"), "nearest 100", false).step is none
}

test "counts are exact, but decimals and percentages aren't" {
  counts = with_notes("", are_counts: true)
  expect span(counts, "12") == "12 to 12"
  expect span(counts, "12.0") == "11.95 to 12.05"
  expect span(counts, "12", :percentage) == "11.5 to 12.5"
}

test "a total of 100 percent is exact" {
  expect span(with_notes(""), "100", :whole) == "100 to 100"
  expect span(with_notes(""), "99", :whole) == "98.5 to 99.5"
}

test "a zero can be negative only in a table with negative figures" {
  expect span(with_notes(""), "0") == "0 to 0.5"
  expect span(of(grid_of("a  -1\nb  0"), "", false), "0") == "-0.5 to 0.5"
}

// What may stand before and after a figure's digits.
table Style | before: Str | after: Str | sign: Int {
  bare      | ""          | ""         | 1
  plus      | "+"         | "*"        | 1
  priced    | "£ "        | " [2.5]"   | 1
  minus     | "−"         | "²"        | -1
  owed      | "$("        | ")"        | -1
}

// The claims start from a figure's value and places, so this starts from its text.
test "a range reaches half of the last digit that's printed, even if that's a zero" (
  digits: u32,
  places: figure.Places,
  style: Style,
) {
  count = Int(digits) + 1
  scale = 10.pow(places)
  fraction = if places == 0 { "" } else { ".{(count % scale).zero_pad(places)}" }
  text = "{style.before}{(count / scale).with_commas()}{fraction}{style.after}"
  range = with_notes("").range(entry.parse(text), :amount) else panic("it's a figure")

  half = ticks_in_one / scale / 2
  (nearest, farthest) = ((2 * count - 1) * half, (2 * count + 1) * half - 1)
  expect (range.low, range.high)
    == if style.sign > 0 { (nearest, farthest) } else { (-farthest, -nearest) }
}
