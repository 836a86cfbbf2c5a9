// These tests write the notes for a step that they know, and put them through the whole report.
import random
import ./report
import ./samples { report_on, unfolded }

table Base    | text: Str     | value: Int {
  digit       | "2"           | 2
  digits      | "500"         | 500
  grouped     | "1,000"       | 1000
  spaced      | "10 000"      | 10_000
  five        | "five"        | 5
  ten         | "ten"         | 10
  twenty      | "twenty"      | 20
  twenty_five | "twenty-five" | 25
  fifty       | "Fifty"       | 50
  hundred     | "hundred"     | 100
  thousand    | "thousand"    | 1000
  million     | "million"     | 1_000_000
}

table Scale | text: Str           | value: Int {
  as_it_is  | ""                  | 1
  hundreds  | " hundred"          | 100
  thousands | "-thousand"         | 1000
  lakhs     | " hundred thousand" | 100_000
  millions  | "\nmillion"         | 1_000_000
  billions  | " BILLION"          | 1_000_000_000
}

table Currency | text: Str {
  no_sign      | ""
  close        | "$"
  apart        | "£ "
}

// Each of these says "nearest", or mentions percentages, and gives no step for amounts.
table Aside  | text: Str {
  whole      | "Rates are to the nearest whole number."
  decimal    | "Means are to the nearest 0.5."
  large      | "Costs in the text are to the nearest 2.5 million."
  sign       | "Shares are to the nearest 5%."
  sign_apart | "Shares are to the nearest 2 %."
  percent    | "Shares are to the nearest five percent."
  per_cent   | "Shares are to the nearest 5 per\ncent."
  points     | "Changes are to the nearest 10 percentage points."
  unrelated  | "Percentage shares are for the nearest town."
}

type Place = in_caption | below | after_source | after_several

type PartCount = Int where 2 <= it <= 6
type ColumnCount = Int where 1 <= it <= 3
type Digits = Int where 1 <= it <= 4

// A table of amounts that were rounded honestly from hidden figures.
data Sample { seed: u64, parts: PartCount, columns: ColumnCount, digits: Digits, has_shares: Bool }

fn Sample.print(self, step: Int) -> Text {
  var rng = random.new(@seed)
  hidden = List.filled_by(
    @parts,
    _ => List.filled_by(@columns, _ => step + rng.below(3 * step * 10.pow(@digits - 1))),
  )
  totals = List.filled_by(@columns, column => hidden.sum(row => row[column]))
  var text = "Place{(if @has_shares { "\tPeople\t%" } else { "\tPeople" }).repeat(@columns)}"
  for at, row in hidden + [totals] {
    text.add(if at == @parts { "\nTotal" } else { "\nTown" })
    for column, amount in row {
      text.add("\t{((2 * amount + step) / (2 * step) * step).with_commas()}")
      if @has_shares {
        text.add(
          "\t{amount.mul_div(100, totals[column], :half_even) else panic("it's at most 100")}"
        )
      }
    }
  }

  text
}

fn with_note(table: Str, note: Str, place: Place) -> Text {
  match place {
    :in_caption => "Table 1. {note}\n\n{table}\n\nPercentage shares may not add."
    :below => "{table}\n\n{note}"
    :after_source => "{table}\n\nSource: Census.\n\nNote: {note}"
    :after_several =>
      "{table}\nAs of May.\n\nSOURCES\nCensus.\n\n\nnotes: None.\n\n**Note.** {note}"
  }
}

test "amounts that were honestly rounded to the step in their notes are never an error" (
  sample: Sample,
  currency: Currency,
  base: Base,
  scale: Scale,
  before: Aside?,
  after: Aside?,
  place: Place,
) {
  step = base.value * scale.value
  wording = "{currency.text}{base.text}{scale.text}"
  note = "{before?.text else ""} Counts are to the nearest {wording}. {after?.text else ""}"

  // A figure has at most 18 digits, so the largest steps get short multiples.
  table = Sample { ..sample, digits: if step > 10.pow(12) { 1 } else { sample.digits } }.print(step)
  found = report.of(with_note(table, note, place), are_counts: false)
  expect found.text.contains("read as: rounded to the nearest {step.with_commas()}\n")
  expect found.errors == 0
}

test "notes that give no step for amounts excuse nothing" (asides: List<Aside>, place: Place) {
  note = "Counts are exact. {asides.map(aside => aside.text).join(" ")}"
  found = report.of(with_note("a  120\nb  330\nTotal  460", note, place), are_counts: false)
  expect found.text.contains("The gap is 10, and rounding can explain less than 1.5.")
  expect not found.text.contains("read as: rounded")

  // Beside figures that all end in 0, any "nearest" leaves the rounding unclear. A caption that
  // begins more than six lines above a table isn't one of its notes.
  is_unclear = not asides.is_empty() and (place is not :in_caption or note.lines().size <= 5)
  expect (found.errors, found.questions) == if is_unclear { (0, 1) } else { (1, 0) }
  uneven = report.of(with_note("a  121\nb  330\nTotal  460", note, place), are_counts: false)
  expect uneven.errors == 1 and not uneven.text.contains("read as: rounded")
}

test "every step is found" {
  expect steps("Nearest 50 (men), nearest town, or NEAREST €10 thousand.") == [50, 10_000]
  expect steps(each("nearest twenty five", "nearest **25**", "nearest 25¹")) == [25]
  expect steps(each("nearest £million", "nearest 1 million", "nearest 1,000,000")) == [1_000_000]
}

test "punctuation or a new paragraph ends a step" {
  end = each(". ", ", ", "; ", " - ", " (", "\n")
  expect steps("nearest 100{end}{each("percentage shares", "thousand firms", "250 firms")}")
    == [100]
  expect steps("nearest 100 per centre") == [100]
}

test "what isn't a whole step above 1 is ignored" {
  wording = each(
    "",
    "0",
    "1",
    ".5",
    "2,5",
    "100.0",
    "1,000.5",
    "5m",
    "tenth",
    "two hundred",
    "%. Ten firms",
    "ten thousand per-cent",
    "99999999999999999999",
    "billion billion billion",
  )
  expect steps("nearest {wording}").is_empty()
}

test "significant figures are two whole words in one phrase" {
  between = each(" ", "  ", "-", "\u{a0}")
  expect mention_significant_figures("(3 Significant{between}{each("figure", "DIGITS")})")
  expect not mention_significant_figures(
    each(
      "Not significant. Figures are exact.",
      "Not significant\nFigures are exact.",
      "Insignificant figures are left out.",
      "After significant digitization.",
      "significant",
      "",
    )
  )
}

test "any text can follow a nearest" (text: Text) {
  expect steps("nearest {text}").all(step => step > 1)
}

test "amounts that are rounded to a total of 100 aren't taken for percentages" {
  table = each(
    "a  30  40;b  30  30;c  30  30;Total  100  100",
    "a  40  40  30;b  20  20  30;c  30  20  30;Total  80  70  100",
    "Place  People  %;a  20  24;b  40  42;c  40  34;Total  100  100",
    "Place  People  %;a  30  27;b  80  73;Total  100  100",
  )
  note = "People to the nearest 10, and percent."
  found = report.of(with_note(unfolded(table), note, each(Place.all)), false)
  expect found.errors == 0 and found.questions == 0
}

test "a total of 100 still marks percentages that the step doesn't fit" {
  table = "a  200  26\nb  300  30\nc  350  35\nd  150  15\nTotal  1,000  100"
  found = report.of(with_note(table, "To the nearest 10.", :below), false)
  expect found.text.contains("is 26, but 200 out of 1,000 is 20%")
}

test "zeros don't turn a table's unit into its step" {
  table = "Place  A  B  E\na  0  0  12\nb  0  0  13\nc  0  7  0\nTotal  0  7  95"
  found = report.of(with_note(table, "Thousands, to the nearest thousand.", :in_caption), false)
  expect found.questions == 1 and not found.text.contains("rounding:")
  expect found.text.contains("The gap is 70, and rounding can explain less than 2.")
}

test "a step in the next table's title excuses nothing in this one" {
  table = "Item  N\na  120\nb  330\nTotal  460"
  found = report.of("{table}\n\nHomes, to the nearest 10\n{table}", are_counts: false)
  expect found.errors == 1 and found.text.count("read as: rounded") == 1
}

type Zeros = Int where 0 <= it <= 12

test "rows of zeros never change which step is used" (
  sample: Sample,
  rounded_to: Base,
  noted: Base,
  zeros: Zeros,
) {
  table = Sample { ..sample, has_shares: false }.print(rounded_to.value)
  sparse = table + "\nVillage{"\t0".repeat(sample.columns)}".repeat(zeros)
  note = "To the nearest {noted.text}."
  expect steps_used(with_note(sparse, note, :below)) == steps_used(with_note(table, note, :below))
}

fn steps_used(manuscript: Str) -> List<Text> {
  text = report.of(manuscript, are_counts: false).text
  text.lines().filter(line => line.starts_with("  read as: rounded")).map(line => "{line}")
}

table Title | before: Str | after: Str {
  captioned | "Table 2. " | "\n\n"
  bare      | ""          | "\n"
  two_lines | "Homes\n"   | "\n"
  ruled     | ""          | "\n-----\n"
  boxed     | "=====\n"   | "\n=====\n"
}

test "a table never takes its step from the title of the next" (
  sample: Sample,
  base: Base,
  title: Title,
  has_source: Bool,
) {
  table = sample.print(base.value)
  source = if has_source { "Source: Census.\n\n" } else { "" }
  next = "{title.before}People, to the nearest {base.text}{title.after}{table}"
  expect steps_used("{table}\n\n{source}{next}") == steps_used(next)
  expect steps_used(next).size == 1
}

test "reads the first size" {
  expect size_in(each("Drug (n=120)", "N = 120.", "*n* = 120, %", "k=3, n=120 (n=60)"))?.text
    == "120"
  expect size_in(each("N = 1,200", "n=1 200)", "n=1200"))?.value == 1200 * figure.ticks_in_one
  expect size_in(each("n (%)", "mean=120", "n=12.5", "n=12k", "n=50%", "n=", "n=-3")) is none
}

test "a note on rounding to hundreds is heeded" {
  table = "a  1,200;b  3,400;Total  4,700"
  expect report_on(table, are_counts: false).contains("1 error")
  expect report_on("{table};;Figures are rounded to the nearest 100.", are_counts: false)
    .contains("is justified")
}
