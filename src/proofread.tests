import random
import ./lines
import ./report
import ./rounding { Sum, Term }
import ./samples { typeset }
import ./slips

type Count = Int where 2 <= it <= 4
type Layout = subtotals_below | indented | totals_above

// A table of regions in sections, with a total column, rounded honestly from hidden figures.
data Sample {
  seed: u64,
  sections: Count,
  rows: Count,
  columns: Count,
  layout: Layout,
  places: Count,
}

data Printed { label: Text, cells: List<Text> }

fn Sample.print(self) -> List<Printed> {
  var rng = random.new(@seed)
  truth = List.filled_by(
    @sections * @rows,
    _ => List.filled_by(@columns, _ => 10_000 + rng.below(900_000)),
  )
  var printed = List<Printed>()
  for section in 0..@sections {
    own = truth[section * @rows..(section + 1) * @rows]
    parts = own.map(row => @line(if @layout is :indented { "  Town" } else { "Town" }, [row]))
    printed += match @layout {
      :subtotals_below => parts + [@line("Subtotal", own)]
      :indented => [@line("County", own)] + parts
      :totals_above => [@line("County total", own)] + parts
    }
  }

  printed + [@line("Grand total", truth)]
}

// The hidden figures are in hundredths, and are printed with 0 to 2 places.
fn Sample.line(self, label: Str, rows: [List<Int>]) -> Printed {
  sums = List.filled_by(@columns, column => rows.sum(row => row[column]))
  places = @places - 2
  step = 10.pow(2 - places)
  cells = (sums + [sums.sum()]).map(
    sum => "{(F64((sum + step / 2) / step * step) / 100.0).to_fixed(places)}"
  )
  Printed { label, cells }
}

fn manuscript(printed: [Printed]) -> Text {
  headings = ["A", "B", "D", "E"][..printed[0].cells.size - 1].map(name => "{name}") + ["Total"]
  rows = [Printed { label: "Place", cells: headings }] + printed
  typeset(rows.map(row => [row.label] + row.cells), :spaces)
}

fn proofed(printed: [Printed]) -> Proofed {
  table(blocks.find(lines.read(manuscript(printed)))[0], are_counts: false)
}

test "an honest table is read in full, and all its mismatches are excused" (sample: Sample) {
  printed = sample.print()
  result = proofed(printed)
  expect result.plan.checks.size == (sample.sections + 1) * (sample.columns + 1) + printed.size
  expect result.structure.totals.all(total => total.breakdown.doubt is none)
  expect result.judgment.verdicts.all(verdict => verdict is :exact | :excused)
  expect result.suggestions.is_empty()
}

// Mistypes a cell so that it's out by 10 or more, and returns what it was.
fn mistype(edit text: Text, slip: u16) -> Text {
  value = text.to_float() else panic("the sample has only figures")
  typos = slips.undoings(text)
    .map(bytes => bytes.utf8_lossy())
    .filter(
      typo => not typo.starts_with("0")
        and typo.to_float() is some(other)
        and (other - value).abs() >= 10.0
    )
  replace(edit text, typos[Int(slip) % typos.size])
}

test "a large slip is traced to its cell, and each correction leaves no error" (
  sample: Sample,
  at: u16,
  slip: u16,
) {
  var printed = sample.print()
  width = sample.columns + 1
  cell = Int(at) % (printed.size * width)
  original = mistype(edit printed[cell / width].cells[cell % width], slip)

  suggestions = proofed(printed).suggestions
  expect suggestions.any(
    found => found.cell == cell and found.choices.any(choice => choice.figure.text == original)
  )
  for found in suggestions {
    var corrected = copy printed
    corrected[found.cell / width].cells[found.cell % width] = found.choices[0].figure.text
    expect not proofed(corrected).judgment.verdicts.has(:error)
  }
}

// The claims stop at the wording, so this goes by what a checker would read.
test "the report names the mistyped cell, and each figure that it offers clears the errors" (
  sample: Sample,
  at: u16,
  slip: u16,
) {
  var printed = sample.print()
  (row, column) = (Int(at) / 8 % printed.size, Int(at) % (sample.columns + 1))
  original = mistype(edit printed[row].cells[column], slip)
  heading = if column == sample.columns { "Total" } else { ["A", "B", "D", "E"][column] }

  text = report.of(manuscript(printed), are_counts: false).text
  offers = text.lines().filter(line => line.starts_with("  CORRECTION?: "))
  expect offers.size == 1
  (place, offer) = offers[0].cut_text(": should {printed[row].cells[column]} be ")
  expect place.ends_with("(line {row + 2}) in column \"{heading}\"")

  figures = (offer else "").words()
    .map(word => word.trim_suffix("."))
    .filter(word => word.to_float() is not none)
  expect figures.has(original)
  for corrected in figures {
    printed[row].cells[column] = corrected
    expect report.of(manuscript(printed), are_counts: false).errors == 0
  }
}

// Two sections of two rows, with some dashes. A third of the figures are then moved by up to 1,
// which makes many sums that are possible alone and impossible together.
fn nudged(seed: u64) -> List<Printed> {
  var rng = random.new(seed)
  rows = List.filled_by(4, _ => List.filled_by(2, _ => rng.below(2) * (10 + rng.below(30))))
  layout = [
    ("a", 0, 1),
    ("b", 1, 2),
    ("Subtotal", 0, 2),
    ("c", 2, 3),
    ("d", 3, 4),
    ("Subtotal", 2, 4),
    ("Total", 0, 4),
  ]
  layout[..].map(((label, from, to)) => {
    sums = List.filled_by(2, column => rows[from..to].sum(row => row[column]))
    cells = (sums + [sums.sum()]).map(sum => {
      nudge = if rng.below(3) == 0 { rng.below(3) - 1 } else { 0 }
      if sum == 0 { "-" } else { "{sum + nudge}" }
    })

    Printed { label, cells }
  })
}

fn expect_to_hold_together(result: Proofed) {
  for at, check in result.plan.checks {
    if result.judgment.verdicts[at] is :exact | :excused and check is :sum(sum, _) {
      expect sum.is_exact(result.judgment.unrounded)
    }
  }
}

test "sums that are excused hold together with those that add up as printed" (seed: u64) {
  expect_to_hold_together(proofed(nudged(seed)))
}

test "each conflict in a table with subtotals one way is confirmed" (seed: u64) {
  expect proofed(nudged(seed)).judgment.conflicts.all(conflict => conflict.is_certain)
}

// Each row's label, and the stretch of six hidden rows that it covers.
const two_sections: List<(Text, Int, Int)> = [
  ("a", 0, 1),
  ("b", 1, 2),
  ("c", 2, 3),
  ("Subtotal", 0, 3),
  ("d", 3, 4),
  ("e", 4, 5),
  ("f", 5, 6),
  ("Subtotal", 3, 6),
  ("Total", 0, 6),
]

type Tenths = Int where 0 <= it <= 250

// Short figures often match by chance, so they're the likeliest to be misread.
test "an honest table of short figures, with their shares, has no error" (
  hidden: [(Tenths, Tenths); 6],
  are_counts: Bool,
) {
  rows = hidden[..].map(((a, b)) => if are_counts {
    (a / 10 * 10, b / 10 * 10)
  } else {
    (Int(a), Int(b))
  })

  whole = max(rows.sum(((a, b)) => a + b), 1)
  var text = "Place\tA\tB\tTotal\t%"
  for (label, from, to) in two_sections {
    (a, b) = (rows[from..to].sum(row => row.0), rows[from..to].sum(row => row.1))
    share = (200 * (a + b) + whole) / (2 * whole)
    text.add("\n{label}\t{(a + 5) / 10}\t{(b + 5) / 10}\t{(a + b + 5) / 10}\t{share}")
  }

  expect report.of(text, are_counts).errors == 0
}

test "a correction isn't offered if its sums would then be impossible together" {
  checks: List<Check> = [
    :sum(Sum { total: 4, parts: List.filled_by(4, cell => Term { cell }) }, :down),
    :sum(Sum { total: 6, parts: [Term { cell: 4 }, Term { cell: 5 }] }, :down),
  ]
  ranges = ["10", "10", "10", "10", "42", "10", "59"][..].map(text => as_correction(text).range)
  choices = ranked(6, ["51", "52", "53"][..].map(text => as_correction(text)), checks, ranges)
  expect choices.map(choice => choice.figure.text) == ["52", "51"]
}

fn as_correction(text: Str) -> Correction {
  number = figure.parse(text) else panic("the test has only figures")
  Correction { figure: number, range: rounding.to_nearest(number.value, number.unit()) }
}

type Marking = caption | heading | signs
type People = Int where 1 <= it <= 500

test "honest percentages are never an error, however they're marked" (
  people: [People; 5],
  parts: Count,
  marking: Marking,
  has_subtotal: Bool,
  are_counts: Bool,
) {
  whole = people[..=parts].sum(each => Int(each))
  var rows = people[..parts].map(each => ("Town", Int(each)))
  if has_subtotal { rows.push(("Subtotal", whole - people[parts])) }
  rows += [("Other", Int(people[parts])), ("Total", whole)]

  sign = if marking is :signs { "%" } else { "" }
  body = rows.map(((label, count)) => "{label}\t{(200 * count + whole) / (2 * whole)}{sign}")
  top = match marking {
    :caption => "Table 1. Percentage of homes\nPlace\tHomes"
    :heading => "Place\tPercent"
    :signs => "Place\tHomes"
  }

  expect report.of("{top}\n{body.join("\n")}", are_counts).errors == 0
}

fn choices_in(printed: [Printed]) -> List<(Size, List<Text>)> {
  proofed(printed).suggestions
    .map(found => (found.cell, found.choices.map(choice => choice.figure.text)))
}

test "an error in a row that no total takes in doesn't change the other corrections" (seed: u64) {
  var printed = nudged(seed)
  total = printed[6].cells[0].to_int() else return
  printed[6].cells[0] = "{total / 10 * 10 + (total + 5) % 10}"
  other = Printed { label: "Staff", cells: ["1000", "2000", "3009"] }

  // One more row that misses may fairly put the total column in doubt.
  if proofed(printed + [other]).plan.checks.size == proofed(printed).plan.checks.size + 1 {
    expect choices_in(printed + [other]) == choices_in(printed)
  }
}

test "an honest table whose shares aren't marked has no error" (
  hidden: [Tenths; 6],
  has_subtotal_of_100: Bool,
) {
  var rows = hidden[..].map(each => 10 + Int(each))
  if has_subtotal_of_100 { rows[0] = 1000 - rows[1] - rows[2] }
  whole = rows.sum()
  var text = "Place\tMen\tShare"
  for (label, from, to) in two_sections {
    amount = rows[from..to].sum()
    share = (2000 * amount + whole) / (2 * whole)
    text.add("\n{label}\t{(amount + 5) / 10}\t{share / 10}.{share % 10}")
  }

  found = report.of(text, are_counts: false)
  expect found.errors == 0 and not found.text.contains(`column "Men" =`)
}

type Limit = Int where 1 <= it <= 10

// Two sections with a total column, in which about a third of the hidden figures are below `limit`.
// They're in tenths, and any that's between 0 and the limit is printed as a small figure.
fn with_small_figures(seed: u64, limit: Limit, are_counts: Bool) -> List<Printed> {
  var rng = random.new(seed)
  hidden = List.filled_by(6, _ => List.filled_by(2, _ => {
    tenths = if rng.below(3) == 0 { rng.below(10 * limit) } else { 1000 + rng.below(9000) }
    if are_counts { tenths / 10 * 10 } else { tenths }
  }))

  two_sections.map(((label, from, to)) => {
    sums = List.filled_by(2, column => hidden[from..to].sum(row => row[column]))
    cells = (sums + [sums.sum()]).map(sum => if 0 < sum < 10 * limit {
      "<{limit}"
    } else {
      "{(sum + 5) / 10}"
    })

    Printed { label, cells }
  })
}

test "an honest table with small figures has no error, and only sums with small totals are unchecked" (
  seed: u64,
  limit: Limit,
  are_counts: Bool,
) {
  printed = with_small_figures(seed, limit, are_counts)
  totals = printed.map(row => row.cells[2])
    + printed.filter(row => row.label.size > 1).flat_map(row => row.cells)
  small = totals.count(cell => cell.starts_with("<"))

  found = report.of(manuscript(printed), are_counts)
  expect found.errors == 0 and found.questions == 0
  expect found.text.count("not checked: ") == small
  expect found.text.contains("verdict: {totals.size - small} checks made.")
}
