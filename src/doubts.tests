// These tests put honest tables that are easy to misread through the whole report.
import ./report
import ./samples { Between, Setting, report_on, typeset }

type Amount = Int where 0 <= it <= 2000
type Width = Int where 1 <= it <= 3
type Position = Int where 0 <= it <= 3

data Printed { label: Text, figures: List<Int> = [] }

fn with_header(rows: [Printed]) -> List<List<Text>> {
  header: List<Text> = ["Item"] + List.filled(rows.map(row => row.figures.size).max() else 0, "N")
  [header] + rows.map(row => [row.label] + row.figures.map(each => each.with_commas()))
}

fn manuscript(rows: [Printed]) -> Text {
  typeset(with_header(rows), :spaces, Setting { label_width: 32, cell_width: 8 })
}

fn total_of(label: Str, rows: [Printed]) -> Printed {
  figures = List.filled_by(rows[0].figures.size, column => rows.sum(row => row.figures[column]))
  Printed { label, figures }
}

fn plain_rows(amounts: [[Amount; 3]], width: Width) -> List<Printed> {
  amounts.map(row => Printed { label: "Town", figures: row[..width].map(each => Int(each)) })
}

// Drawn figures may really look like shares of 100, as 33, 34 and 33 do beside 3, 3 and 3, or like
// a total column. An error there is fair, but none in a sum of rows is.
fn expect_no_error(text: Str, are_counts: Bool) {
  errors = report.of(text, are_counts).text.lines().filter(line => line.starts_with("  ERROR"))
  has_hundred = text.lines()
    .any(line => line.words().first() is some("Total" | "County") and line.words().has("100"))
  expect errors.all(
    line => (has_hundred and line.contains("Rounding allows")) or line.contains("sum of columns")
  )
}

table Label | text: Str {
  plain     | "Pens"
  share     | "Share of profit of associates"
  memo      | "Memo pads"
  median    | "Median strip repairs"
  average   | "Average"
  percent   | "Percent for Art"
  less      | "Less severe"
  minus     | "Minus temperatures"
}

test "a total of all its rows is never an error, whatever one kind of row is called" (
  amounts: [[Amount; 3]; 4],
  width: Width,
  label: Label,
  are_called_so: [Bool; 4],
  is_on_top: Bool,
  are_counts: Bool,
) {
  var rows = plain_rows(amounts, width)
  for at, edit row in rows {
    if are_called_so[at] { row.label = label.text }
  }

  total = [total_of("Total", rows)]
  expect_no_error(manuscript(if is_on_top { total + rows } else { rows + total }), are_counts)
}

test "a total less the rows under a heading that says so is never an error" (
  amounts: [[Amount; 3]; 4],
  width: Width,
  first_deducted: Width,
  are_counts: Bool,
) {
  rows = plain_rows(amounts, width)
  (added, deducted) = (rows[..first_deducted], rows[first_deducted..])
  negated = deducted.map(row => Printed { ..row, figures: row.figures.map(each => -each) })
  total = total_of("Total", added + negated)
  expect_no_error(manuscript(added + [Printed { label: "Less:" }] + deducted + [total]), are_counts)
}

test "a total of subtotals that are only ruled off is never an error" (
  amounts: [[Amount; 3]; 4],
  width: Width,
  second_begins: Width,
  are_counts: Bool,
) {
  rows = plain_rows(amounts, width)
  sections = [rows[..second_begins], rows[second_begins..]][..].flat_map(section => {
    section + [Printed { label: "---" }, total_of("County", section), Printed { label: "" }]
  })

  expect_no_error(manuscript(sections + [total_of("Total", rows)]), are_counts)
}

// What may become of one row of a table, or come before it. X stands for its figure.
table Mishap | text: Str {
  letter     | "Town  1O5"
  unit       | "Town  1.2m"
  word       | "Town  suppressed"
  one_space  | "Town X"
  ruled      | "Town  X\n-------"
  sentence   | "Sales in the U.S.\nTown  X"
  blanks     | "\n\nTown  X"
  new_page   | "\n17\n\nItem  N\nTown  X"
  continued  | "\nTable 1 (continued)\n\nItem  N\n-------\nTown  X"
  noted      | "\nSource: Census.\n\nTable 1, cont.\nTown  X"
}

// Figures stay clear of the years, which are taken for headings on purpose.
type Small = Int where 0 <= it <= 1500

test "a total of one column is never an error, whatever befalls one of its rows" (
  amounts: [Small; 4],
  mishap: Mishap,
  at: Position,
  has_header: Bool,
  is_on_top: Bool,
  are_counts: Bool,
) {
  // With no header above it, a line of words is the header.
  if mishap is :word and at == 0 and not has_header and not is_on_top { return }
  rows = List.filled_by(4, row => {
    (if row == at { mishap.text } else { "Town  X" }).replace("X", "{amounts[row]}")
  })

  total = "Total  {amounts[..].sum(each => Int(each))}"
  body = if is_on_top { "{total}\n{rows.join("\n")}" } else { "{rows.join("\n")}\n{total}" }
  expect_no_error(if has_header { "Item  N\n{body}" } else { body }, are_counts)
}

const set_left = Setting { label_width: 8, cell_width: 8, is_set_left: true, pads_bars: true }

type Year = Int where 1800 <= it <= 2100
type Slip = Int where -9 <= it <= 9

// What makes a first row look like a header, or stands above it.
type Top = stub_word | ruled_off | under_a_heading | beside_an_empty_year

test "a first row that looks like a header is asked about just if the total needs it" (
  year: Year,
  amounts: [Small; 2],
  slip: Slip,
  top: Top,
  between: Between,
  are_counts: Bool,
) {
  (second, third) = (amounts[0] + 10, amounts[1] + 10)
  var rows: List<List<Text>> = [
    [if top is :ruled_off { "Rent" } else { "Type A" }, "{year}"],
    ["Type B", "{second}"],
    ["Type C", "{third}"],
    ["Total", "{year + second + third + slip}"],
  ]
  match top {
    :stub_word => {}
    :ruled_off => rows.insert(1, ["-----"])
    :under_a_heading => rows.insert(0, ["", "Stock"])
    :beside_an_empty_year => for at, edit row in rows {
      row.push(if at == 0 { "1999" } else { "-" })
    }
  }

  found = report.of(typeset(rows, between, set_left), are_counts)
  if slip.abs() <= if are_counts { 0 } else { 1 } {
    line = if top is :under_a_heading { 2 } else { 1 }
    expect found.errors == 0 and found.text.contains("Line {line} may be a row of this table too.")
  } else {
    expect found.errors == 1 and found.questions == 0
  }
}

test "towns beside a region that's named once are never an error, and their total takes in all" (
  amounts: [Small; 6],
  begins_region: [Bool; 6],
  between: Between,
  has_total: Bool,
  are_counts: Bool,
) {
  var rows: List<List<Text>> = [["Region", "Town", "N"]]
  for at, amount in amounts {
    rows.push([if at == 0 or begins_region[at] { "North" } else { "" }, "Leeds", "{amount}"])
  }

  if has_total {
    rows.push(["Total", "", "{amounts[..].sum(each => Int(each))}"])
  }

  found = report.of(typeset(rows, between, set_left), are_counts)
  expect found.errors == 0
  if has_total { expect found.text.contains(`"Total" (line 8) = lines 2-7`) }
}

table Margin | text: Str {
  flush      | ""
  indented   | "  "
  dashed     | "- "
  bracketed  | "("
}

table Spelling | text: Str {
  lower        | "o/w"
  upper        | "O/W"
  capital      | "O/w"
}

table Sequel | text: Str {
  word       | " project"
  colon      | ": project"
  ages       | " 16-24"
}

test "a label that begins o/w is read just as one that begins of which" (
  amounts: [[Amount; 3]; 4],
  width: Width,
  owner: Position,
  label: (Margin, Spelling, Sequel),
  between: Between,
  are_counts: Bool,
) {
  (margin, spelling, sequel) = label
  var rows = plain_rows(amounts, width)
  rows.push(total_of("Total", rows))
  within = rows[owner].figures.map(each => each / 3)
  rows.insert(owner + 1, Printed { label: "{margin.text}LABEL{sequel.text}", figures: within })

  reports = ["of which", spelling.text][..].map(words => {
    labeled =
      rows.map(row => Printed { ..row, label: row.label.replace("LABEL", words).pad_end(24) })
    text = typeset(with_header(labeled), between, Setting { ..set_left, label_width: 24 })
    report.of(text, are_counts).text.replace(words, "LABEL")
  })

  expect reports[1] == reports[0]
}

test "a row that matches others by chance isn't an error while the real total is in question" {
  table = """
    Item      A   B   E
    Minus t   8   8   8
    b         7   8   8
    c         0   0   0
    d         0   0   0
    Total    15  16  16
    """
  expect report_on(table, are_counts: true).contains(" 0 errors")
}

test "a total of every row isn't an error because a label and a chance match hide some of them" {
  expect report_on("Less severe  512;b  512;c  0;d  0;Total  1,024", are_counts: false)
    .contains(" 0 errors")
}

test "a total isn't an error if its parts depend on a subtotal that's only a guess" {
  table = """
    Item   A  B  E
    a      1  1  2
    b      0  0  1
    Less:
    c      1  0  1
    d      0  0  0
    Total  0  1  2
    """
  expect report_on(table, are_counts: false).contains(" 0 errors")
}

test "a ruled row that matches by chance isn't an error while one of its parts is in question" {
  table = """
    Item     A  B
    a        6  1
    ---
    County   6  1

    b        7  0
    c        6  0
    d        1  0
    ---
    County  14  0

    Total   20  1
    """
  expect report_on(table, are_counts: false).contains(" 0 errors")
}

test "a ruled row that's taken for the total of the wrong rows doesn't make an error" {
  table = """
    Item    A     B  E
    a       1  1535  0
    b       0  1534  0
    c       1     1  1
    ---
    County  2  3070  1

    d       1  1535  0
    ---
    County  1  1535  0

    Total   3  4605  1
    """
  expect report_on(table, are_counts: false).contains(" 0 errors")
}

test "a ruled row whose parts are guesses isn't in conflict with the total" {
  table = """
    Place  Men
    a        3
    b        2
    c        1
    d        0
    e        0
    ---
    North    6

    i        1
    j        4
    k        4
    l        2
    m        2
    ---
    South   13

    q        4
    r        0
    s        2
    t        2
    ---
    West     7

    Total   25
    """
  expect report_on(table, are_counts: false).contains(" 0 errors")
}
