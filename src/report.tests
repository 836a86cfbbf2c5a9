import ./samples { report_on }

test "a wrong percentage is shown with what rounding allows" {
  text = report_on("a  200  26%;b  300  30%;c  500  50%;Total  1,000  100%", are_counts: false)
  expect text.contains("is 26%, but 200 out of 1,000 is 20%. Rounding allows only 20%.")
  expect text.contains("should 26% be 20% (one digit changed)?")
}

test "sums that can't all be rounding are an error" {
  text = report_on("a  10;b  10;c  10;d  10;Subtotal  42;e  10;Total  53", are_counts: false)
  expect text.contains("ERROR: No unrounded figures satisfy all the sums for lines 5, 7 at once")
  expect not text.contains("rounding:")
}

test "says what wasn't checked" {
  expect report_on("a  1;b  3;Mean  2;Total  4", are_counts: false)
    .contains("not checked: \"Mean\" (line 3)")
  expect report_on("a  1  x;b  2  3;Total  3  9", are_counts: false)
    .contains("not checked: \"Total\" (line 3) in column 2")
}

test "a label can't control the terminal" {
  expect not report_on("a  1;b  2;Total \u{1b}[2J  3", are_counts: false).has(27)
}

test "a total that couldn't be split into columns isn't passed over in silence" {
  expect report_on("North 1 2;South 4 5;Total 5 9", are_counts: false)
    .starts_with("QUESTION: Is line 3 a row of a table?")
}

// Pieces of tables, from which most lists make something like one.
table Piece  | text: Str {
  line_break | "\n"
  next_row   | "\na  "
  indented   | "\n  b  "
  total      | "\nTotal  "
  subtotal   | "\nSubtotal  "
  of_which   | "\nof which  "
  less       | "\nLess c  "
  rule       | "\n---\n"
  header     | "\nItem  N  %  Total\n"
  leader     | " .... "
  bar        | "|"
  tab        | "\t"
  space      | " "
  zero       | "0  "
  one        | "1  "
  two        | "2  "
  hundred    | "100  "
  percent    | "50%  "
  negative   | "(3)  "
  dash       | "—  "
  withheld   | "n;a  "
  small      | "<5  "
  year       | "2023  "
  huge       | "999999999999999999  "
  tiny       | "0.000000001  "
  counted    | "1 (50%)  "
  zero_of    | "0 (0%)  "
  own_whole  | "1;2 (50%)  "
  summary    | "\nMean (SD)  "
  sized      | "\nItem  n=2  P  Total\n"
}

test "anything like a table gets a report" (pieces: List<Piece>, are_counts: Bool) {
  found = of(pieces.map(piece => piece.text).join(""), are_counts)
  expect found.text.count("  ERROR: ") == found.errors
  expect found.text.count("QUESTION: ") == found.questions
  expect found.errors > 0 or not found.text.contains("CORRECTION")
}

expect report_on("  b  ;---;|0.000000001", are_counts: false).ends_with("0 errors, 0 questions.\n")

test "a caption can't pass for a line of the report" {
  text = report_on(
    "Table 1. a\u{b}  CORRECTION?: b\u{85}  ERROR: c;a  1;b  2;Total  3",
    are_counts: false,
  )
  expect text.lines().size == 5 and not text.has(11) and not text.contains("\u{85}")
}

test "sums in conflict wait for the table's other errors" {
  table = """
    Item       A    B
    a         10   50
    b         10   50
    c         10   50
    d         10   50
    Subtotal  42  200
    e         10   50
    Total     53  255
    """
  text = report_on(table, are_counts: false)
  expect text.ends_with("1 error, 0 questions.\n") and not text.contains("rounding:")
  expect text.count("It can't be excused until the errors are mended.") == 2
}

test "a conflict that isn't confirmed is a question" {
  block = blocks.find(lines.read("a  10\nb  10\nc  10\nd  10\nSubtotal  42\ne  10\nTotal  53"))[0]
  var table = proofread.table(block, are_counts: false)
  table.judgment.conflicts[0].is_certain = false
  found = findings_on(table)
  expect found.errors.is_empty() and found.excused.is_empty()
  expect found.questions is [question] and question.starts_with("Can the author supply")
}

test "a percentage that only rounding explains doesn't agree exactly" {
  text = report_on("Item  N  %;a  3  26;b  9  74;Total  12  100", are_counts: false)
  expect text.contains(`rounding: "a" (line 2) in column "%" is 26, but 3 out of 12 is 25%.`)
  expect text.contains("is justified")
}
