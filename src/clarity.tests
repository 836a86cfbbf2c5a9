// These tests put tables whose rounding may be unclear through the whole report.
import random
import ./report
import ./samples { unfolded }

const preamble = "How were the figures rounded? The notes don't settle it."
const width = 80  // of each column

// Where a table says how it was rounded.
type Place = caption | below | heading | wrapped_heading | over_columns | over_labels

data Remark { words: Text, place: Place }

// Lays out rows of two figures and their total. The last row is the total of the others.
fn manuscript(rows: [List<Text>], remarks: [Remark]) -> Text {
  wrapped = said_in(:wrapped_heading, remarks)
  (upper, lower) = wrapped.cut_last(' ')
  var printed: List<Text> = [
    "Table 1. Homes. {said_in(:caption, remarks)}",
    "Area".pad_end(2 * width - 1)
      + "Kind; {said_in(:over_columns, remarks)}".pad_end(width + 1, '~'),
    line(["", "", "Flats; {upper}", ""]),
    line([
      "Place; {said_in(:over_labels, remarks)}",
      "Houses; {said_in(:heading, remarks)}",
      "{lower else ""};",
      "Total",
    ]),
  ]
  for at, row in rows {
    printed.push(line([if at == rows.size - 1 { "Total" } else { "Town" }] + row))
  }

  "{printed.join("\n")}\n\nNote: {said_in(:below, remarks)}"
}

fn line(cells: [Text]) -> Text {
  "{cells[0].pad_end(width)}{cells[1..].map(cell => cell.pad_start(width)).join("")}"
}

fn said_in(place: Place, remarks: [Remark]) -> Text {
  remarks.filter(remark => remark.place == place).map(remark => remark.words).join("; ")
}

fn with_totals(parts: [List<Int>]) -> List<List<Int>> {
  rows = parts + [List.filled_by(2, column => parts.sum(row => row[column]))]
  rows.map(row => row + [row.sum()])
}

// None of these is applied to every figure as a step. A step of none means significant figures.
table Method | words: Str                             | step: Int? {
  multiple   | "to the nearest multiple of 5"         | 5
  in_words   | "to the NEAREST two hundred"           | 200
  in_units   | "in thousands, to the nearest million" | 1000
  two_steps  | "to the nearest 10, or nearest 100"    | 100
  figures    | "to 3 Significant Figures"             | none
  digits     | "to three significant digits"          | none
}

fn Method.round(self, amount: Int) -> Int {
  step = @step else 10.pow("{amount}".size - 3)
  (2 * amount + step) / (2 * step) * step
}

test "honest figures are never blamed, in whatever words and place their rounding is given" (
  seed: u64,
  method: Method,
  place: Place,
  are_counts: Bool,
) {
  var rng = random.new(seed)
  hidden = List.filled_by(4, row => List.filled_by(2, _ => 9000 * (row + 1) + rng.below(7000)))
  rows = with_totals(hidden).map(row => row.map(each => method.round(each).with_commas()))
  found = report.of(manuscript(rows, [Remark { words: method.words, place }]), are_counts)
  expect found.errors == 0 and not found.text.contains("CORRECTION")
}

// No figure below is a multiple of these steps, so none is applied.
table Phrase  | words: Str                    | step: Int? {
  unrelated   | "as of May"                   | none
  significant | "to one significant digit"    | none
  whole       | "to the nearest whole number" | none
  million     | "to the nearest million"      | 1_000_000
  in_digits   | "to the Nearest 1,000,000 kg" | 1_000_000
  billion     | "to the nearest billion"      | 1_000_000_000
}

// The report that a table should get if its rounding is unclear, from the one that it gets if not.
fn without_blame(clear: Str) -> List<Text> {
  findings_in(clear)
    .filter(line => not line.starts_with("  CORRECTION?: "))
    .map(line => line.replace("  ERROR: ", "  QUESTION: {preamble} "))
}

fn findings_in(text: Str) -> List<Text> {
  text.lines()
    .filter(line => line.starts_with("  ") and not line.starts_with("  verdict: "))
    .map(line => "{line}")
}

type Slip = Int where 0 <= it <= 30

test "just the tables whose rounding is unclear have their errors turned into questions" (
  seed: u64,
  phrases: [(Phrase, Place); 2],
  is_in_fives: Bool,
  slip: Slip,
  are_counts: Bool,
) {
  var rng = random.new(seed)
  var figures = with_totals(List.filled_by(3, row => [
    1000 * (row + 1) + 10 * rng.below(90) + if is_in_fives { 5 } else { 1 },
    2002 + 10 * rng.below(90),
  ]))
  figures[1][1] += slip
  rows = figures.map(row => row.map(each => each.with_commas()))

  (first, second) = (phrases[0].0, phrases[1].0)
  is_unclear = first is :significant
    or second is :significant
    or (first.step is not none and second.step is not none and first.step != second.step)
    or (is_in_fives and not (first is :unrelated and second is :unrelated))

  // The report quotes headings, so the same words are misspelled for a table that's clear.
  text =
    manuscript(rows, phrases[..].map(((phrase, place)) => Remark { words: phrase.words, place }))
  clear = report.of(text.replace("est ", "e5t ").replace("cant", "c4nt"), are_counts)
  expected = clear.text.replace("e5t ", "est ").replace("c4nt", "cant")
  found = report.of(text, are_counts)
  if is_unclear {
    expect findings_in(found.text) == without_blame(expected)
    expect found.errors == 0 and found.questions == clear.errors + clear.questions
  } else {
    expect found.text == expected
  }

  expect slip < 2 or clear.errors > 0
}

// Counts a table's errors and questions.
fn counts_with(note: Str, table: Str) -> (Int, Int) {
  found = report.of("{unfolded(table)}\n\nNote: {note}", are_counts: false)
  (found.errors, found.questions)
}

test "a column's last printed digits count, whatever its other cells and marks" {
  table = each(
    "a  1.5;b  2.0;Total  4.5",
    "a  15*;b  (5);c  -;Total  $30",
    "a  11  5;b  20  n.a.;c  30  10;d  1;Total  90  25",
    "a  0;b  10;c  10;Total  30",
  )
  expect counts_with("To the nearest unit.", table) == (0, 1)
}

test "a nearest is clear without three different figures that all end in 0 or 5" {
  table =
    each("a  10;b  10;c  -;Total  30", "a  10;b  21;c  30;Total  70", "a  5.1;b  10;Total  20")
  expect counts_with("To the nearest unit.", table) == (1, 0)
}

test "a step is clear only if every figure of a round column is taken as rounded to it" {
  note = "To the nearest 10, that is, the nearest ten."
  expect counts_with(note, "a  100;b  200;c  300;Total  700") == (1, 0)
  table = each(
    "a  105;b  200;c  300;Total  700",
    "a  100.0;b  200;c  300;Total  700",
    "Item  M  N  %;a  110  200  20;b  220  300  30;c  330  500  50;Total  700  1,000  100",
  )
  expect counts_with(note, table) == (0, 1)
}

test "sums that are impossible together are a question too, before the other questions" {
  table = "a  10  1O5\nb  10\nc  10\nd  10\nSubtotal  42\ne  10\nTotal  53"
  lined_up = table.lines().map(row => row.split_text("  ").map(cell => cell.pad_end(10)).join(""))
  clear = report.of(lined_up.join("\n"), are_counts: false)
  expect clear.text.contains("ERROR: No unrounded figures") and clear.questions == 1
  found = report.of("{lined_up.join("\n")}\n\nTo 2 significant figures.", are_counts: false)
  expect findings_in(found.text) == without_blame(clear.text)
}
