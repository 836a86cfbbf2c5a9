import ./report
import ./samples { Between, Setting, grid_of, typeset }

fn show(text: Str) -> Text {
  grid = grid_of(text)
  rows = grid.rows.filter(row => row.kind is :figures).map(row => {
    cells = row.entries.map(each => match each {
      :number(figure) => figure.text
      :small(limit) => "<{limit.text}"
      :unreadable(words) => "?{words}"
      :nil => "nil"
      :blank => "_"
      :withheld => "x"
    })

    "{row.label}={cells.join(",")}"
  })

  "{grid.headings.join(",")}: {rows.join(" ")}"
}

test "a blank cell keeps its place" {
  spaced = """
    Item    A    B
    one          2
    two     3    4
    """
  expect show(
    each(spaced, "Item\tA\tB\none\t\t2\ntwo\t3\t4", "|Item|A|B|\n|-|-|-|\n|one||2|\n|two|3|4|")
  ) == "A,B: one=_,2 two=3,4"
}

test "ragged rows are read in order" {
  expect show("Item  A  B\nx  1  2\nmuch longer  3  4") == "A,B: x=1,2 much longer=3,4"
}

test "a ragged row with a cell missing can't be placed" {
  expect show("Item  A  B  C\nx  1  2  3\ny  100000000  4") fails columns.Misaligned { line: 2 }
}

test "headings may take several lines, span columns or be crowded" {
  text = """
             People employed
           Young   Old   All
    Area     men women Total
    North  1,000 2,000 3,000
    South  1,000 2,000 3,000
    """
  expect show(text).starts_with("Young men,Old women,All Total: North=1,000,2,000,3,000")
}

test "headings may be set left over figures that are set right" {
  expect show("Item  A        B\nx          1        2\ny          3        4").starts_with("A,B:")
}

test "labels may be years, take two columns, wrap or be missing" {
  text = """
    Year  Place    N  Note
    2020  Leeds    1  revised
    Ports and
      harbors      2
                   3
    """
  expect show(text) == "N: 2020 Leeds=1 Ports and harbors=2 =3"
}

test "a garbled figure stays in its column" {
  expect show("Item  A   B\none   10  20\ntwo   lO  -") == "A,B: one=10,20 two=?lO,nil"
}

test "labels that are set right aren't indented" {
  expect grid_of("Age  N\n  9  1\n 10  2\n100  3").rows.all(row => row.indent == 0)
}

test "headings that don't line up are taken in order" {
  expect show("Product  Men  Women\na  1  2\nb  3  4").starts_with("Men,Women:")
}

table Lead | text: Str {
  count    | "70"
  mean     | "12.1"
  grouped  | "1,200"
  negative | "-5"
  money    | "$40"
  marked   | "70*"
}

table Bracket | text: Str {
  share       | "(58.3)"
  percent     | "(58%)"
  outside     | "(58)%"
  deviation   | "(3)"
  large       | "($1,200)"
}

data Cell { lead: Lead, bracket: Bracket? }

fn Cell.text(self) -> Text {
  if @bracket is some(bracket) { "{@lead.text} {bracket.text}" } else { @lead.text }
}

// With no percent mark in the header, only a cell that has its own is counted.
fn Cell.as_read(self) -> Text {
  is_counted = @lead is :count | :grouped | :marked and @bracket == :percent
  if @bracket is none or is_counted { @lead.text } else { "?{@text()}" }
}

type Width = Int where 1 <= it <= 3

// How few spaces part the columns. A crowded table leaves just one after its longest label.
table Spacing | after_label: Size | between_cells: Size {
  roomy       | 2                 | 2
  close       | 2                 | 1
  crowded     | 1                 | 2
}

fn Spacing.setting(self) -> Setting {
  Setting {
    label_width: 16,
    cell_width: 0,
    after_label: @after_label,
    between_cells: @between_cells,
    pads_tabs: true,
    pads_bars: true,
    bars: :open,
  }
}

test "a figure with another in parentheses is one cell, whatever separates the columns" (
  cells: [[Cell; 3]; 4],
  width: Width,
  has_header: Bool,
  spacing: Spacing,
) {
  var rows = List<List<Text>>(), expected = List<Text>()
  if has_header { rows.push(["Place"] + List.filled(width, "N")) }
  for at, label in ["Wales", "Northern Ireland", "Scotland", "Total"] {
    row = cells[at][..width]
    rows.push(["{label}"] + row.map(cell => cell.text()))
    expected.push("{label}={row.map(cell => cell.as_read()).join(",")}")
  }

  expect show(typeset(rows, each(Between.all), spacing.setting()))
    .ends_with(": {expected.join(" ")}")
}

test "a bound such as <5 is a small figure among the cells, and may also be a label or a heading" {
  expect show("Age  <5  Older\n<1   < 1      2\n1-4    3  <0.5*") == "<5,Older: <1=<1,2 1-4=3,<0.5"
  expect show("<5\t1\t2\n\t3\t<5") == ",: <5=1,2 =3,<5"
}

table Wrapped | first: Str        | rest: Str {
  named       | "Total operating" | "expenses"
  plain       | "Total"           | "(£m)"
  subtotal    | "Subtotal, all"   | "Northern sites"
  grand       | "Grand total"     | "économique"
  inclusive   | "All operating"   | "expenses"
  own_line    | "Total expenses"  | ""
}

type Amount = Int where 100 <= it <= 900
type Gap = Int where -20 <= it <= 500
type Indent = Int where 0 <= it <= 2

test "a total gets the same report whether or not its label wraps" (
  amounts: [Amount; 4],
  gap: Gap,
  label: Wrapped,
  is_hanging: Bool,
  parts_indent: Indent,
  total_indent: Indent,
  is_ruled_off: Bool,
  has_next_row: Bool,
  between: Between,
) {
  (margin, own_margin) = (" ".repeat(2 * parts_indent), " ".repeat(2 * total_indent))
  var above: List<List<Text>> = [
    ["Item", "2023", "2024"],
    ["{margin}Wages", "{amounts[0]}", "{amounts[1]}"],
    ["{margin}Rent", "{amounts[2]}", "{amounts[3]}"],
  ]
  if is_ruled_off { above.push(["---"]) }
  figures: List<Text> = ["{amounts[0] + amounts[2]}", "{amounts[1] + amounts[3] + gap}"]
  below: List<List<Text>> = if has_next_row { [["{own_margin}Tax", "7", "9"]] } else { [] }

  // Only a line in lower case may be level with the first.
  hang = if is_hanging or label is :plain | :subtotal { "  " } else { "" }
  wrapped: List<List<Text>> = [
    ["{own_margin}{label.first}"],
    ["{own_margin}{hang}{label.rest}"] + figures,
  ]
  whole: List<List<Text>> = [["{own_margin}{"{label.first} {label.rest}".trim()}"] + figures]

  found = report.of(typeset(above + wrapped + below, between), are_counts: false)
  expected = report.of(typeset(above + whole + below, between), are_counts: false)
  expect without_line_numbers(found.text) == without_line_numbers(expected.text)
  expect found.text.count("(line {above.size + 2})")
    == expected.text.count("(line {above.size + 1})")
}

fn without_line_numbers(text: Str) -> Text {
  text.split_text("line").map(piece => piece.trim_start_chars(ascii_set("s0123456789-, "))).join("")
}

test "a total's label still heads a section of several rows, or one that begins with a capital" {
  expect show("Item  N\nTotal staff\n  men  1\n  women  2") == "N: men=1 women=2"
  expect show("Item  N\nTotal staff\n  men    1\n\n  Women\n    old  2") == "N: men=1 old=2"
  expect show("Item  N\nTotal staff\nMen  1\nWomen  2") == "N: Men=1 Women=2"
  expect show("Item   N\nTotal staff\n\n  men  1\nCars   2") == "N: men=1 Cars=2"
  expect show("Item  N\nStaff\n  men  1\nCars  2") == "N: men=1 Cars=2"
}
