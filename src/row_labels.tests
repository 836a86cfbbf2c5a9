import ./layout { show }
import ./report
import ./samples { Between, grid_of, typeset }

test "labels may be years, take two columns, wrap or be missing" {
  text = """
    Year  Place    N  Note
    2020  Leeds    1  revised
    Ports and
      harbors      2
                   3
    """
  expect show(text) == "N: 2020 Leeds=1 Ports and harbors=2 =3"
}

test "labels that are set right aren't indented" {
  expect grid_of("Age  N\n  9  1\n 10  2\n100  3").rows.all(row => row.indent == 0)
}

table Wrapped | first: Str        | rest: Str {
  named       | "Total operating" | "expenses"
  plain       | "Total"           | "(£m)"
  subtotal    | "Subtotal, all"   | "Northern sites"
  grand       | "Grand total"     | "économique"
  inclusive   | "All operating"   | "expenses"
  own_line    | "Total expenses"  | ""
}

type Amount = Int where 100 <= it <= 900
type Gap = Int where -20 <= it <= 500
type Indent = Int where 0 <= it <= 2

test "a total gets the same report whether or not its label wraps" (
  amounts: [Amount; 4],
  gap: Gap,
  label: Wrapped,
  is_hanging: Bool,
  parts_indent: Indent,
  total_indent: Indent,
  is_ruled_off: Bool,
  has_next_row: Bool,
  between: Between,
) {
  (margin, own_margin) = (" ".repeat(2 * parts_indent), " ".repeat(2 * total_indent))
  var above: List<List<Text>> = [
    ["Item", "2023", "2024"],
    ["{margin}Wages", "{amounts[0]}", "{amounts[1]}"],
    ["{margin}Rent", "{amounts[2]}", "{amounts[3]}"],
  ]
  if is_ruled_off { above.push(["---"]) }
  figures: List<Text> = ["{amounts[0] + amounts[2]}", "{amounts[1] + amounts[3] + gap}"]
  below: List<List<Text>> = if has_next_row { [["{own_margin}Tax", "7", "9"]] } else { [] }

  // Only a line in lower case may be level with the first.
  hang = if is_hanging or label is :plain | :subtotal { "  " } else { "" }
  wrapped: List<List<Text>> = [
    ["{own_margin}{label.first}"],
    ["{own_margin}{hang}{label.rest}"] + figures,
  ]
  whole: List<List<Text>> = [["{own_margin}{"{label.first} {label.rest}".trim()}"] + figures]

  found = report.of(typeset(above + wrapped + below, between), are_counts: false)
  expected = report.of(typeset(above + whole + below, between), are_counts: false)
  expect without_line_numbers(found.text) == without_line_numbers(expected.text)
  expect found.text.count("(line {above.size + 2})")
    == expected.text.count("(line {above.size + 1})")
}

fn without_line_numbers(text: Str) -> Text {
  text.split_text("line").map(piece => piece.trim_start_chars(ascii_set("s0123456789-, "))).join("")
}

test "a total's label still heads a section of several rows, or one that begins with a capital" {
  expect show("Item  N\nTotal staff\n  men  1\n  women  2") == "N: men=1 women=2"
  expect show("Item  N\nTotal staff\n  men    1\n\n  Women\n    old  2") == "N: men=1 old=2"
  expect show("Item  N\nTotal staff\nMen  1\nWomen  2") == "N: Men=1 Women=2"
  expect show("Item   N\nTotal staff\n\n  men  1\nCars   2") == "N: men=1 Cars=2"
  expect show("Item  N\nStaff\n  men  1\nCars  2") == "N: men=1 Cars=2"
}
