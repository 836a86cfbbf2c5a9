import ./blocks { shapes }
import ./report
import ./samples { Between, typeset, unfolded }

test "headings may be figures" {
  header = each(
    "Sex  2022  2023",
    "     2022  2023",
    "Size  1  2  Total",
    "Age  0-14  15-64",
    "Region  2023",
    "  (1)  (2)",
    "Sex  2022 (1)  2023 (2)",
  )
  expect shapes("{header}\na  1  2\nb  3  4") == ["[1] 2-3"]
}

test "figures that look like years may be a row" {
  expect shapes("Rent  2000\nFood  500") == ["[] 1-2"]
  expect shapes("Item  A  B\nRent  2000  2001\nFood  500  600") == ["[1] 2-3"]
}

type Amount = Int where 100 <= it <= 600
type Gap = Int where -30 <= it <= 30

// Two rows and their total, which is out by `gap` in its first column.
fn body(amounts: [Amount], gap: Int, width: Size) -> List<List<Text>> {
  // The columns differ in size, so that none is the total of the others by chance.
  north = List.filled_by(width, at => amounts[at] + 3000 * at * at)
  south = List.filled_by(width, at => amounts[width + at] + 3000 * at * at)
  totals = List.filled_by(width, at => north[at] + south[at] + if at == 0 { gap } else { 0 })
  [
    ["North"] + north.map(each => "{each}"),
    ["South"] + south.map(each => "{each}"),
    ["Total"] + totals.map(each => "{each}"),
  ]
}

// Headings with a bound, and the same with a range or a year in its place.
table Banded | bound: Str | range: Str | others: [Str; 2] {
  ages       | "<18"      | "0-17"     | ["18-64", "65+"]
  spaced     | "< 18"     | "0-17"     | ["18–64", "≥65"]
  worded     | "<18"      | "0-17"     | ["18 to 64", ">64"]
  money      | "<$10,000" | "$0-9,999" | ["$10,000-$24,999", "$25,000+"]
  decimals   | "<18.5"    | "0-18.4"   | ["18.5-24.9", ">=25"]
  years      | "<2020"    | "2019"     | ["2020", "2021"]
}

type Above = nothing | title | caption | spanner

fn Above.rows(self) -> List<List<Text>> {
  match self {
    :nothing => []
    :title => [["People by area"]]
    :caption => [["Table 1. People"], []]
    :spanner => [["", "Aged", "Aged", "Aged"]]
  }
}

test "a heading with a bound beside a band is read as a range would be" (
  amounts: [Amount; 6],
  gap: Gap,
  banded: Banded,
  above: Above,
  has_stub: Bool,
  is_ruled_off: Bool,
  between: Between,
  are_counts: Bool,
) {
  // Below another line of header, years with a label may be a row.
  stub = if has_stub and not (banded is :years and above is :spanner) { "Area" } else { "" }
  reports = [banded.bound, banded.range][..].map(first => {
    var rows = above.rows() + [["{stub}", "{first}"] + banded.others.map(each => "{each}")]
    if is_ruled_off { rows.push(["---"]) }
    report.of(typeset(rows + body(amounts, gap, 3), between), are_counts)
  })

  expect reports[0].text == reports[1].text.replace(banded.range, banded.bound)
  expect reports[0].errors == if gap.abs() > if are_counts { 0 } else { 1 } { 1 } else { 0 }
}

type Limit = Int where 1 <= it <= 20
type Width = Int where 1 <= it <= 3

test "a first line of small figures never excuses a gap, and is asked about just if it could" (
  amounts: [Amount; 6],
  gap: Gap,
  limit: Limit,
  width: Width,
  above: Above,
  is_ruled_off: Bool,
  between: Between,
  are_counts: Bool,
) {
  // Below a full line of header, one with a label is the first row unless it's ruled off.
  stub = if above is :spanner and not is_ruled_off { "" } else { "District" }
  var rows = above.rows() + [["{stub}"] + List.filled_by(width, at => "<{limit * (at + 1)}")]
  if stub.is_empty() and width == 1 { return }
  line = rows.size
  if is_ruled_off { rows.push(["---"]) }
  found = report.of(typeset(rows + body(amounts, gap, width), between), are_counts)

  (rounding, hidden) = if are_counts { (0, limit - 1) } else { (1, limit + 1) }
  is_sure_header = is_ruled_off and above is not :spanner
  expect not found.text.contains("if a small figure is above 0")
  expect (found.errors, found.questions)
    == if gap.abs() <= rounding {
      (0, 0)
    } else if 0 < gap <= hidden and not is_sure_header {
      (0, 1)
    } else {
      (1, 0)
    }

  if found.questions > 0 {
    expect found.text.contains("Line {line} may be a row of this table")
  }
}

test "a row of small figures stays a row under a header, or if it's a total" {
  top = each("Area  Men  Women;North", "       Men  Women;North", "Age  Men  Women;18-64")
  expect shapes(unfolded("{top}  <5  {each("<5", "<10", ">99")};a  1  2")) == ["[1] 2-3"]
  expect shapes("      Cost\nRent    <5\nFood   500") == ["[1] 2-3"]
  expect shapes("Total  <5\na  1\nb  2") == ["[] 1-3"]
}

test "bounds below headings that span their columns are a header" {
  text = "            Men       Women\nArea   <18  <65    <18  <65\nNorth    1    2      3    4"
  expect shapes(text) == ["[1, 2] 3-3"]
}

test "bounds after a blank line begin a new table if they follow a total, or repeat the header" {
  header = each("Area  <18  18-64", "Area  <18  <65")
  expect shapes("a  1  2\nTotal  1  2\n\n{header}\nb  3  4") == ["[] 1-2", "[4] 5-5"]
  expect shapes("{header}\na  1  2\n\n{header}\nb  3  4") == ["[1] 2-2", "[4] 5-5"]
  expect shapes("a  1  2\nTotal  1  2\n\nb  <5  <5\nc  3  4") == ["[] 1-5"]
}

test "an honest table isn't blamed for a first row of small figures that was taken for a header" {
  table = each(
    "Other  <0.5%;Yes  60.0%;No  39.7%;Total  100%",
    "f  <5;a  10;b  10;c  10;d  10;Subtotal  42;e  10;Total  53",
  )
  found = report.of(unfolded(table), are_counts: false)
  expect found.errors == 0 and found.questions == 1
}

table Garbled | text: Str {
  comma       | "12,5"
  unit        | "1.2m"
  letter      | "1O5"
  leading     | "l25"
  marked      | "1,204a"
  negative    | "-12,5"
  positive    | "+12,5"
  money       | "£1.234,50"
}

table Second | cells: [Str; 3] {
  absent     | ["", "", ""]
  seasons    | ["2023/24", "2024/25", "2025-26"]
  units      | ["£000", "(£'000)", "per 1,000"]
  quarters   | ["Q1", "Q2 24", "3Q24"]
  sizes      | ["n=120", "(N=1,200)", "n=85"]
  bands      | ["0-17", "65+", "≥65"]
  dates      | ["31.12.2023", "FY2024", "2025e"]
}

test "a row that can't be read gets the same report at the top of its table as lower down" (
  amounts: [Amount; 6],
  gap: Gap,
  garbled: Garbled,
  width: Width,
  has_stub: Bool,
  second: Second,
  is_ruled_off: Bool,
  between: Between,
) {
  var header = [[if has_stub { "Kind of" } else { "" }] + List.filled(width, "Cost")][..].map(
    row => row.map(cell => "{cell}")
  )
  if second is not :absent {
    header.push(
      [if has_stub or width == 1 { "spending" } else { "" }]
        + second.cells[..width].map(cell => "{cell}")
    )
  }

  if is_ruled_off { header.push(["---"]) }
  rows = body(amounts, gap, width)
  rent: List<Text> = ["Rent"] + List.filled(width, "{garbled.text}")
  first = report.of(typeset(header + [rent] + rows, between), are_counts: false)
  lower = report.of(typeset(header + rows[..1] + [rent] + rows[1..], between), are_counts: false)

  line = header.size + 1
  expect first.text == lower.text.replace("\"Rent\" (line {line + 1})", "\"Rent\" (line {line})")
  expect first.questions == width
    and first.text.count("What figure is meant by \"{garbled.text}\"") == width
}

test "a second line of figures with units is a header if it has no label or is ruled off" {
  expect shapes("Event   Drug  Drug\n       100mg  200mg\nRash       1      2") == ["[1, 2] 3-3"]
  expect shapes("Kind of   Drug\nevent    100mg\n-----\nRash         1") == ["[1, 2] 3-4"]

  // A rule above a total belongs to that.
  expect shapes("Item   Cost\nRent   12,5\n-----\nTotal    13") == ["[1] 2-4"]
}
