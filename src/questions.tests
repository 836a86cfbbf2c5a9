import ./report
import ./samples { unfolded }

// A guess must never lead to more than a question.
fn question_on(table: Str) -> Text {
  found = report.of(unfolded(table), are_counts: false)
  expect found.errors == 0 and found.questions == 1
  expect not found.text.contains("CORRECTION") and not found.text.contains("justified")
  found.text.lines().filter_map(line => line.strip_prefix("  QUESTION: "))[0]
}

test "asks about a total that leaves out a row" {
  expect question_on("a  400;b  120;c  230;Total  350")
    == `Is "Total" (line 4) meant to be the sum of lines 2-3? The figures say so, but that leaves out "a" (line 1).`
}

test "says what would be wrong if a guess is right" {
  expect question_on("a  10  10;b  20  20;Total  90  70").contains("If so, 2 sums fail.")
  expect question_on("E  56,536;W  3,105;S  5,480;N  1,905;UK  67,062").contains("The gap is 36")
}

test "asks about a column that looks like averages" {
  expect question_on("Item  N  Age;a  10  30;b  11  50;Total  21  40")
    .starts_with(`Is column "Age" meant to add up?`)
}

test "asks about percentages of something unknown" {
  expect question_on("a  200  7%;b  300  9%;Total  500  8%")
    .starts_with("What is column 2 a percentage of?")
}

test "asks about a figure that can't be read" {
  expect question_on("a  1O5  1;b  200  2;Total  305  3")
    .starts_with(`What figure is meant by "1O5"`)
}

test "asks about columns that don't line up" {
  expect question_on("Item  A  B  E;a  1  2  3;b  100000000  4").starts_with("Which column")
}

test "a pair is asked about, and isn't left out of its sum" {
  table = each(
    "|Group|n|;|a|70 (58.3)|;|b|50|;|c|30|;|Total|150|",
    "a  70 (58.3);b         50;c         30;Total    150",
    "a          50;    70 (58.3);c          30;Total     150",
  )
  expect question_on(table).starts_with(`What figure is meant by "70 (58.3)"`)
}

test "asks about net assets, which aren't a sum" {
  accounts = """
    Item                  2025    2024
    Current assets       2,000   1,800
    Current liabilities    150     140
    Net current assets   1,850   1,660
    Fixed assets         5,000   4,800
    Total net assets     6,850   6,460
    """
  expect question_on(accounts).contains("the figures don't settle it. If so, 2 sums fail.")
}

type Layout = below | above | named | subtotal | indented | ruled | across
type Kind = amounts | percentages
type Count = Int where 2 <= it <= 4

// How far a total is from its parts, which is always more than rounding can explain.
type Miss = Int where -12 <= it <= 12 and it.abs() >= 3

// Gives a sum for each miss, with its total last. Its parts come to 100 percent, or to about 1,000,
// less the miss.
fn lanes_missing_by(misses: [Int], parts: Count, kind: Kind) -> List<List<Int>> {
  List.filled_by(misses.size, lane => {
    total = if kind is :percentages { 100 } else { 1000 + 37 * lane }
    others = List.filled_by(parts - 1, part => total / (7 + 3 * part) + lane)
    [total - misses[lane] - others.sum()] + others + [total]
  })
}

fn laid_out(sums: [List<Int>], layout: Layout, kind: Kind) -> Text {
  sign = if kind is :percentages { "%" } else { "" }
  lanes = sums.map(sum => sum.map(figure => "{figure}{sign}"))
  parts = lanes[0].size - 1
  names = ["North", "South", "East", "West"][..parts]
  if layout is :across {
    return "Item  {names.join("  ")}  Total;{lanes.map(lane => "a  {lane.join("  ")}").join(";")}"
  }

  cells = List.filled_by(parts + 1, row => lanes.map(lane => lane[row]).join("  "))
  rows = List.filled_by(parts, row => "{names[row]}  {cells[row]}")
  total = cells[parts]
  header = "Item{"  N".repeat(lanes.size)}"
  body = match layout {
    :below | :across => "{rows.join(";")};Total  {total}"
    :above => "Total  {total};{rows.join(";")}"
    :named => "{rows.join(";")};Total net sales  {total}"
    :subtotal => "Sales:;{rows.join(";")};Subtotal  {total}"
    :indented => "Land  {total};  {rows.join(";  ")}"
    :ruled => "{rows.join(";")};-----;{" ".repeat(7)}{total}"
  }

  "{header};{body}"
}

test "if two or more sums of a total are all beyond rounding, none is called an error" (
  misses: [Miss; 4],
  sums: Count,
  parts: Count,
  layout: Layout,
  kind: Kind,
  are_counts: Bool,
) {
  table = laid_out(lanes_missing_by(misses[..sums], parts, kind), layout, kind)
  found = report.of(unfolded(table), are_counts)
  expect found.errors == 0 and not found.text.contains("CORRECTION")

  // A miss can be as large as a percentage, and then the total may add up without that part.
  if kind is :percentages and found.text.contains("The figures say so, but that leaves out") {
    return
  }

  expect found.text.contains("the figures don't settle it. If so, {sums} sums fail.")
}

type Nothing = zero | decimal | dash

test "sums of nothing never change whether a total that misses is an error" (
  misses: [Miss; 4],
  sums: Count?,
  parts: Count,
  layout: Layout,
  nothings: [Nothing; 2],
  empty_sums: Count,
  are_counts: Bool,
) {
  lanes = lanes_missing_by(misses[..sums else 1], parts, :amounts)

  // 77,777 and 88,888 hold the places of the parts and the totals that are nothing.
  empty = List.filled(empty_sums - 1, List.filled(parts, 77_777) + [88_888])
  marks = ["0", "0.0", "-"]
  padded = laid_out(lanes + empty, layout, :amounts)
    .replace("77777", marks[Int(nothings[0])])
    .replace("88888", marks[Int(nothings[1])])
  plain = report.of(unfolded(laid_out(lanes, layout, :amounts)), are_counts)
  found = report.of(unfolded(padded), are_counts)
  expect (found.errors, found.questions) == (plain.errors, plain.questions)
  expect found.errors == if sums is none { 1 } else { 0 }
}

test "asks about percentages that miss only because 100 is exact" {
  table = """
    Answer  Men %  Women %
    a          25       24
    b          25       24
    c          24       25
    d          24       25
    Total     100      100
    """
  expect question_on(table).contains("If so, 2 sums fail.")
}

test "a sum of nothing doesn't count for a total, but one with a total of something does" {
  table = each(
    "a  100  200  0;b  300  400  0;Total  410  610  0",
    "a  100  200  0;b  300  400   ;Total  410  610  -",
    "a  100  0;b  300  0;Total  410  50",
  )
  expect question_on(table).contains("2 sums fail.")
}

test "a column that could be an average counts as a miss" {
  expect question_on("Item  N  Age;a  100  30;b  110  50;Total  220  40").contains("2 sums fail.")
}

test "percentages aren't blamed for a total that's in question" {
  table = "Item|N|M|%;Sales|1,200|1,050|96.0;Returns|50|40|4.0;Total net|1,150|1,010|"
  found = report.of(unfolded(table), are_counts: false)
  expect found.errors == 0 and found.text.contains("2 sums fail.")
}

test "--counts doesn't change which totals are questions" {
  found = report.of("a  100  200\nb  300  400\nTotal  401  {each(601, 610)}", are_counts: true)
  expect found.errors == 2 and found.questions == 0
}

test "a total with one sum, or that adds up somewhere, is still an error" {
  table = each(
    "a  100;b  300;Total  410",
    "a  100  x;b  300  400;Total  410  610",
    "Item  N  Mean age;a  100  30;b  300  50;Total  410  45",
    "a  100  0;b  300  0;Total  410  0",
    "a  100  200  5;b  300  400  -5;Total  410  610  0",
    """
      Total  500  600
      Sex
      m      200  250
      f      300  350
      Age
      young  150  160
      old    340  430
      """,
  )
  found = report.of(unfolded(table), are_counts: false)
  expect found.errors > 0 and found.questions == 0
}

test "a column that looks like averages is asked about once, however many totals it has" {
  table = """
    Item       N  Age
    a         10   30
    b         11   50
    Subtotal  21   40
    c         12   20
    d         13   60
    Subtotal  25   41
    """
  expect question_on(table).starts_with(`Is column "Age" meant to add up?`)
}

test "a total that's in question gives no correction, though it crosses a row that fails" {
  table = """
    Item     A    B  Total
    a      152  200    325
    b      300  400    700
    c      100  100    200
    Total  525  790  1,385
    """
  found = report.of(unfolded(table), are_counts: false)
  expect found.text.contains(`QUESTION: Is "Total" (line 5) meant to be the sum of lines 2-4?`)
  expect found.errors == 2 and not found.text.contains("CORRECTION")
}

test "asks which of two columns the percentages are of, if each fails as often" {
  table = """
    Item       A      B    %
    a        200    200   20
    b        300    300   30
    c        100    100   10
    d        150    150   15
    e        150    140   22
    f        100    110    3
    Total  1,000  1,000  100
    """
  expect question_on(table).contains("That fits 4 rows and fails 2, which doesn't settle it.")
}

test "asks about a total that comes closer to other parts than the layout's" {
  expect question_on("a  500;b  100;Subtotal  600;c  200;d  300;Subtotal  1,120")
    .starts_with(`Is "Subtotal" (line 6) meant to be the sum of lines 3-5?`)
}

test "a near miss isn't an error if one of its parts is in question" {
  found = report.of("Land  1,000\n  North  600\n    a  100\n    b  200\n  South  380", false)
  expect found.errors == 0 and found.questions == 2
}

test "percentages that make 100 aren't passed over if their total is something else" {
  table = each(
    "Answer  %;Yes  45;No  55;Total  700",
    "Answer  %;Yes  20;No  80;Total  60",
    "Answer  Men %  Women %;Yes  45  40;No  55  60;Total  700  100",
    "Sex  Yes %  No %  Total %;Men  45  55  10;Women  40  60  100",
    "Answer  Men %  Women %;Yes  195  40;No  5  60;Total  100  100",
  )
  expect question_on(table).contains("The gap is")
}

type Figure = Int where 0 <= it <= 999

test "a figure that's mistyped among percentages that make 100 is always queried" (
  parts: Count,
  sums: Count?,
  layout: Layout,
  at: u8,
  typed: Figure,
) {
  var lanes = lanes_missing_by(List.filled(sums else 1, 0), parts, :percentages)
  original = replace(edit lanes[0][Int(at) % (parts + 1)], typed)
  found = report.of(unfolded(laid_out(lanes, layout, :percentages)), are_counts: false)
  if (typed - original).abs() >= 3 { expect found.errors + found.questions > 0 }
}

test "a total that can't be checked isn't passed over in silence" {
  table = each(
    "a  10;b  20;Total  3O",
    "Item  Won  Played  %;a  3  12  25;b  9  20  45;c  7  10  7O",
    "|Item|Part|Sum|;|Cash|100||;|Stock|200||;|Total||350|",
    "Item      £      £;Cash    100;Stock   200;Total          350",
  )
  _ = question_on(table)
}

test "a footnote's mark doesn't hide a total" {
  found = report.of("a  10\nb  20\n{each("Totalᵃ", "Total [a]", "Total1")}  35", are_counts: false)
  expect found.errors == 1
}

table Mark | text: Str {
  unmarked | ""
  star     | "*"
  raised   | "ᵃ"
  numbered | "²"
  flat     | "1"
  bracket  | " [a]"
}

table Garble | from: Str | to: Str {
  intact     | "0"       | "0"
  letter     | "0"       | "O"
  unit       | "0"       | "0m"
  comma      | "0"       | ",5"
}

type Position = Int where 0 <= it <= 3

test "a wrong total is queried, however its label, its figures or their columns are marred" (
  mark: Mark,
  garble: Garble,
  garbled: Position,
  are_set_right: [Bool; 4],
  is_on_top: Bool,
) {
  var rows = [("a", "10"), ("b", "20"), ("d", "40"), ("Total{mark.text}", "90")][..].map(
    ((label, figure)) => ("{label}", "{figure}")
  )
  rows[garbled].1 = rows[garbled].1.replace(garble.from, garble.to)
  printed = List.filled_by(4, at => {
    "{rows[at].0.pad_end(12)}{rows[at].1.pad_start(if are_set_right[at] { 12 } else { 4 })}"
  })

  body = if is_on_top { printed.reversed() } else { printed }
  found = report.of("Item           £       £\n{body.join("\n")}", are_counts: false)
  expect found.errors + found.questions > 0
}

test "a garbled figure that a percentage needs is asked about" (garble: Garble, column: Position) {
  var cells = ["30", "60", "50"][..].map(figure => "{figure}")
  cells[column % 3] = cells[column % 3].replace(garble.from, garble.to)
  found = report.of("Item|Won|Played|%\na|3|12|25\nb|9|20|45\nd|{cells.join("|")}", false)
  expect found.errors == 0 and (found.questions == 0) == (garble is :intact)
}

test "a label that only sounds like a statistic or a deduction doesn't make an error" {
  table = each(
    """
      Operating profit               1,200
      Share of profit of associates    150
      Interest                          40
      Total                          1,390
      """,
    """
      Item        Q1   Q2  Total
      Pens       120  130    250
      Memo pads   15    0     15
      Ink        300  310    610
      Total      435  440    875
      """,
    "Good  40;Poor  20;Average  30;Total  90",
    "Fuel  Homes;Gas  40%;Oil  35;Coal  25;Total  100",
    "Fatal  12;Severe  140;Less severe  300;Total  452",
    "Item  Less skilled  Skilled  Total;a  10  20  30",
    "Sales  1,000;Less:;  Returns  30;  Discounts  20;Total  950",
  )
  expect question_on(table).contains("adds up better")
}

test "a page number isn't counted as a part to make an error" {
  table = """
    Item   Cost
    Rent    100
    Food    200
             17
    Fuel    300
    Total   600
    """
  expect question_on(table).contains("adds up better without line 4")
}

test "a row that wasn't read as one doesn't make an error of its total" {
  table = each(
    "North  1O5;South  200;West  300;Total  605",
    "North  1.2m;South  300,000;West  200,000;Total  1,700,000",
    "Region  People;North  suppressed;South  300;West  200;Total  520",
    "|Rent|100|;|---|---|;|Food|200|;|---|---|;|Fuel|300|;|---|---|;|Total|600|",
    "Cars  100;Vans 50;Buses  20;Total  170",
    "Item      N;a        10;b  ten;c        30;Total    50",
  )
  expect question_on(table).contains("may be a row of this table")
}

test "a header's figure is tried only in its own column, whether or not the columns line up" {
  expect question_on("Type A  2000;Much longer type  1500;C  300;Total  3800")
    .contains("Line 1 may be a row of this table too.")
  table = """
    Type   2000   1990
    B      n.a.   1500
    C         5    300
    Total    10   {each(3790, 3800)}
    """
  found = report.of(unfolded(table), are_counts: false)
  expect (found.errors, found.questions) == if table.ends_with("3790") { (0, 1) } else { (1, 0) }
}

test "a table that's cut in two doesn't make an error of its total" {
  between = each("Sales in the U.S.", ";", ";Table 1 (continued);Item  Cost", ";17;;Item  Cost")
  table = "Item  Cost;Rent  100;Food  200;{between};Fuel  300;Travel  400;Total  1,000"
  expect question_on(table).contains("may be a row of this table")
}

test "headings, other tables and footnotes don't turn a wrong total into a question" {
  (before, after) = each(
    ("Region  2023;------", ""),
    ("Item  £000", ""),
    ("Age  15-64;Year 2023", ""),
    ("x  1;y  2;Total  3;;", ""),
    ("x  1;y  2;;Table 2. Homes", ""),
    ("Item  N", ";a  Provisional;;;x  1;y  2"),
  )
  found = report.of(unfolded("{before};a  100;b  300;Total  410{after}"), false)
  expect found.errors == 1 and found.questions == 0
}

test "a blank first label isn't taken for indentation" {
  rows = [
    "Region|Town|People", "North|Leeds|100", "|York|45", "|Hull|50", "South|Bath|70", "|Deal|20",
    "Total||285",
  ]
  lines = rows[..].map(row => row.split('|').map(cell => cell.pad_end(8)))
  table = each(
    lines.map(cells => cells.join("")),
    lines.map(cells => "| {cells.join("| ")}|"),
    rows[..].map(row => row.replace("|", "\t")),
  )
  found = report.of(table.join("\n"), are_counts: false)
  expect found.text.contains(`"Total" (line 7) = lines 2-6`) and found.errors + found.questions == 0
}

table ShareHeading | text: Str {
  alone            | "Share"
  within           | "Market SHARE, 2024"
}

// What else the table has, as a heading and a figure for each of three parts and their total.
table Beside | cells: [Str; 5] {
  amounts    | ["N", "1,100", "2,300", "4,700", "8,100"]
  more       | ["M", "710", "920", "530", "2,160"]
  percents   | ["Men %", "12", "61", "27", "100"]
  shares     | ["Old share", "14", "57", "29", "100"]
  rates      | ["Growth %", "3", "9", "4", "5"]
}

type Besides = List<Beside> where it.size <= 3

fn asked_to_add_up(rows: [List<Text>], heading: Str, are_counts: Bool) -> List<Text> {
  manuscript = rows.map(row => row.join("\t")).join("\n").replace("HEADING", heading)
  report.of(manuscript, are_counts).text
    .lines()
    .filter(line => line.starts_with("  QUESTION: Is column \"{heading}\" meant to add up?"))
    .map(line => line.replace(heading, "HEADING"))
}

test "a total of 100 among its shares gets the same question with a percent sign or without" (
  heading: ShareHeading,
  others: Besides,
  at: Position,
  typed: Figure,
  has_subtotal: Bool,
  are_counts: Bool,
) {
  var shares = [45, 35, 20]
  shares[at % 3] = 103 + typed
  own = ["HEADING", "{shares[0]}", "{shares[1]}", "{shares[2]}", "100"]
  labels = ["Answer", "Yes", "No", "Unsure", "Total"]
  var rows = List.filled_by(
    5,
    row => ["{labels[row]}", own[row]] + others.map(other => "{other.cells[row]}"),
  )
  if has_subtotal and others.is_empty() { rows.insert(3, ["Subtotal", "{shares[0] + shares[1]}"]) }

  asked = asked_to_add_up(rows, heading.text, are_counts)
  marked = asked_to_add_up(rows, "{heading.text} (%)", are_counts)
  expect asked == marked
  if others.all(other => other is :amounts | :more) { expect asked.size == 1 }
}
