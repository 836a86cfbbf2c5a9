// Draws honest clinical tables, patient by patient, and reads their reports as a checker would.
import random
import ./report
import ./samples { report_on, tagged, typeset, unfolded }

// A heading has no counts.
data Printed { label: Text, counts: List<Int> = [] }

// Each arm of a trial is a column.
data Trial { rng: random.Rng, sizes: List<Int> }

type Arms = Int where 1 <= it <= 2
type Patients = Int where 20 <= it <= 400

fn Trial.new(seed: u64, arms: Arms, patients: Patients) -> Trial {
  var rng = random.new(seed)
  sizes = List.filled_by(arms, _ => patients + rng.below(5))
  Trial { rng, sizes }
}

// Two arms get a total column too.
fn Trial.manuscript(self, rows: [Printed]) -> Text {
  sizes = with_total(@sizes)
  headings = List.filled_by(sizes.size, at => "{["Drug", "Placebo", "Total"][at]} (n={sizes[at]})")
  body = rows.map(row => {
    counts = with_total(row.counts)
    cells = List.filled_by(counts.size, at => {
      tenths = (2000 * counts[at] + sizes[at]) / (2 * sizes[at])
      "{counts[at]} ({tenths / 10}.{tenths % 10})"
    })

    [row.label] + cells
  })

  under_headings(headings, body)
}

fn under_headings(headings: [Text], body: [List<Text>]) -> Text {
  header: List<Text> = ["Patients, n (%)"] + headings
  typeset([header] + body, :spaces)
}

fn with_total(counts: [Int]) -> List<Int> {
  if counts.size > 1 { counts + [counts.sum()] } else { counts }
}

// Picks some of these patients. It's never all of an arm, since a row of 100s may be a total.
fn Trial.some_of(edit self, patients: [Int], percent: Int) -> List<Int> {
  List.filled_by(patients.size, arm => {
    min(List.filled(patients[arm], 0).count(_ => @rng.below(100) < percent), @sizes[arm] - 1)
  })
}

fn less(counts: [Int], others: [Int]) -> List<Int> {
  List.filled_by(counts.size, arm => counts[arm] - others[arm])
}

fn counts_in_all(rows: [Printed]) -> List<Int> {
  List.filled_by(rows[0].counts.size, arm => rows.sum(row => row.counts[arm]))
}

fn Trial.split(edit self, patients: [Int], label: Str) -> List<Printed> {
  first = @some_of(patients, 25 + @rng.below(50))
  [Printed { label, counts: first }, Printed { label, counts: less(patients, first) }]
}

// Sections that part the patients between them, with a trait that most may have after each.
fn Trial.baseline(edit self) -> List<Printed> {
  var rows = List<Printed>()
  for _ in 0..1 + @rng.below(3) {
    rows += [Printed { label: "Section" }] + @split(copy @sizes, "  Kind")
    percent = if @rng.below(2) == 0 { 90 + @rng.below(10) } else { @rng.below(100) }
    rows.push(Printed { label: "Trait", counts: @some_of(copy @sizes, percent) })
  }

  rows
}

// A class of events, and then the events in it. A patient who has both counts once in the class.
fn Trial.class(edit self) -> List<Printed> {
  patients = @some_of(copy @sizes, 10 + @rng.below(20))
  var events = @split(patients, "  Event")
  both = @some_of(events[1].counts, [0, 5, 40][@rng.below(3)])
  for arm, count in both { events[0].counts[arm] += count }
  [Printed { label: "Class", counts: patients }] + events
}

fn Trial.dropouts(edit self) -> List<Printed> {
  treated = @some_of(copy @sizes, 99)
  completed = @some_of(treated, 85)
  discontinued = less(@sizes, completed)
  [
    Printed { label: "Randomised", counts: @sizes },
    Printed { label: "Treated", counts: treated },
    Printed { label: "Completed", counts: completed },
    Printed { label: "Discontinued", counts: discontinued },
  ] + @split(discontinued, "  Reason")
}

type Shape = baseline | events | partial_lists | dropouts | baseline_and_events

fn Trial.rows(edit self, shape: Shape) -> List<Printed> {
  match shape {
    :baseline => @baseline()
    :events => @class() + @class() + @class()
    :partial_lists => (@class() + @class()).map(row => Printed {
      ..row,
      label: row.label.replace("Event", "of which"),
    })
    :dropouts => @dropouts()
    :baseline_and_events => @baseline() + @class()
  }
}

// Rule 12.
test "an honest clinical table has no error, and no doubt about a row that heads no others" (
  seed: u64,
  arms: Arms,
  patients: Patients,
  shape: Shape,
  are_counts: Bool,
) {
  var trial = Trial(seed, arms, patients)
  rows = trial.rows(shape)
  text = report.of(trial.manuscript(rows), are_counts).text
  expect tagged("ERROR", text) == [] and tagged("CORRECTION?", text) == []
  expect not tagged("QUESTION", text).any(question => {
    question.contains("If so") and question.cut('"').1?.cut('"').0 is some("Trait" | "Treated")
  })
}

test "a class of events is checked if it adds up, and otherwise gets one question" (
  seed: u64,
  arms: Arms,
  patients: Patients,
) {
  var trial = Trial(seed, arms, patients)
  classes = List.filled_by(3, _ => trial.class())
  text = report.of(trial.manuscript(classes.flat_map(rows => rows)), are_counts: true).text

  // An event that adds up the next rows by chance may be taken for their total, as any row may.
  if text.contains(`Is "Event"`) or text.contains(`read as: "Event"`) { return }

  columns = with_total(trial.sizes).size
  var checks = 9 * columns + if arms > 1 { 9 } else { 0 }
  for at, rows in classes {
    (name, parts) = ("\"Class\" (line {3 * at + 2})", "lines {3 * at + 3}-{3 * at + 4}")
    adds_up = rows[0].counts == counts_in_all(rows[1..])
    expect text.count("Is {name} meant to be the sum of {parts}?") == if adds_up { 0 } else { 1 }
    if text.contains("read as: {name} = {parts}") { checks += columns }
    expect adds_up or not text.contains("read as: {name}")
  }

  expect text.contains("verdict: {checks} checks made.")
}

type Subtotals = above | below | below_a_rule
type Overlap = Int where 1 <= it <= 12

// Rule 12. The overall total is right, but a few patients are in both parts of a subtotal.
test "a total isn't an error because an unmarked subtotal isn't the sum of its parts" (
  seed: u64,
  arms: Arms,
  patients: Patients,
  subtotals: Subtotals,
  overlap: Overlap,
  second_section: Bool?,
  are_counts: Bool,
) {
  var trial = Trial(seed, arms, patients)
  var rows = List<Printed>()
  for at, region in trial.split(copy trial.sizes, "Region") {
    has_overlap = (if at == 0 { true } else { second_section }) else {
      rows.push(region)
      continue
    }

    // A rule only shows a subtotal that's within a tenth of its parts.
    is_ruled = subtotals is :below_a_rule
    var towns = trial.split(region.counts, if is_ruled { "Town" } else { "  Town" })
    most = if is_ruled { min(overlap, region.counts[0] / 10) } else { overlap }
    if has_overlap { towns[0].counts[0] += min(most, towns[1].counts[0]) }
    rows += match subtotals {
      :above => [region] + towns
      :below => towns + [region]
      :below_a_rule => towns + [Printed { label: "-----" }, region]
    }
  }

  rows.push(Printed { label: "Total", counts: trial.sizes })
  text = report.of(trial.manuscript(rows), are_counts).text
  expect tagged("ERROR", text) == [] and tagged("CORRECTION?", text) == []
}

// Takes the rows of a column of 200, with bars between their cells. A count that's given alone gets
// its true percentage.
fn clinical(rows: Str, heading: Str = "A (n=200)") -> Text {
  body = unfolded(rows).lines().map(row => {
    parts = row.split('|').list()
    cells = parts[1..].map(part => {
      cell = part.trim()
      if cell.to_int() is some(count) { "{count} ({count / 2}.{count % 2 * 5})" } else { "{cell}" }
    })

    ["{parts[0].trim_end()}"] + cells
  })

  headings = heading.split('|').map(each => "{each}")
  under_headings(headings, body)
}

const sexes = "Sex;  Men|110;  Women|90"
const agreed = "They agree exactly.\n\n1 table, 0 errors, 0 questions.\n"

test "a rule doesn't mark a row, but a total's label or the lack of any does" {
  expect report_on(clinical("{sexes};{each("", "-----;")}White|190"), are_counts: true)
    .ends_with(agreed)
  expect report_on(
    clinical("{sexes};{each("Total", "Subtotal", "All patients", "")}|190"),
    are_counts: true,
  ).contains("is 190, but the sum of lines 3-4 is 200.")
}

test "an unmarked row that adds up is a total, and so is one that rounding explains" {
  expect report_on(clinical("Sick|40;  a|25;  b|15"), are_counts: true)
    .contains(`read as: "Sick" (line 2) = lines 3-4`)
  expect report_on(clinical("  a|25;  b|15;Sick|40"), are_counts: true)
    .contains(`read as: "Sick" (line 4) = lines 2-3`)
  expect report_on(clinical("Sick|41;  a|25;  b|15"), are_counts: false)
    .contains("rounding is justified")
  expect report_on(clinical("Sick|41;  a|25;  b|15"), are_counts: true)
    .contains("0 errors, 1 question")
}

test "rows that are indented under the next heading aren't a row's own" {
  rows = "Treated|149|148;Outcome;  Completed|131|125;  Stopped|19|23"
  expect report_on(clinical(rows, heading: "A (n=200)|B (n=200)"), are_counts: true)
    .ends_with(agreed)
}

test "a list after 'of which' that's off by one is only included" {
  text = report_on(
    clinical("Sick|40|30;  of which a|25|20;  of which b|14|10", heading: "A (n=200)|B (n=200)"),
    are_counts: true,
  )
  expect text.contains(`"Sick" (line 2) includes lines 3-4`) and text.ends_with(agreed)
}

test "a row that's broken down twice gets one question" {
  rows = """
    Sick      |  80
      Sex
        Men   |  50
        Women |  31
      Age
        Old   |  45
        Young | {each(36, 37)}
    """
  text = report_on(clinical(rows), are_counts: true)
  expect text.count("QUESTION") == 1 and text.contains("meant to be the sum of lines 4-5?")
}

test "a count of 100 in a question isn't taken for an exact 100 percent" {
  expect report_on(
    clinical("Sick|100|60;  a|70|35;  b|35|25", heading: "A (n=200)|B (n=200)"),
    are_counts: false,
  ).contains("The gap is 5, and rounding can explain less than 1.5.")
}

test "a row that comes near the rows above it doesn't hide the totals that head their parts" {
  expect tagged(
    "read as",
    report_on(clinical("{sexes};White|199;Sick|4;  a|3;  b|1"), are_counts: true),
  ).has(`"Sick" (line 6) = lines 7-8`)
  expect report_on(clinical("{sexes};White|190;Sick|40;  a|35;  b|25"), are_counts: true)
    .contains(`Is "Sick" (line 6) meant`)
}

test "nor is it asked about the next rows, if the table's subtotals come last" {
  rows = """
      a   |  43
      b   |  30
    North |  70
      c   |  81
      d   |  52
    South | 130
    """
  expect report_on(clinical(rows), are_counts: true).ends_with(agreed)
}

test "a total that has lost a subtotal is a question, and is still the whole" {
  north = each("  a|43;  b|30;North|70", "  a|43;  b|27;North|74", "  a|43;  b|27;North|20")
  text =
    report_on(clinical("{north};  c|81;  d|49;South|130;Total|200", heading: "A"), are_counts: true)
  expect tagged("QUESTION", text) is [question] and question.starts_with(`Is "Total" (line 8)`)
  expect text.contains("has percentages of its total") and text.contains(" 0 errors")
}

test "so is one that misses because a subtotal wasn't found" {
  indented = """
    Wales    | 130
    North
      a      |  43
      b      | {each(27, 57)}
    Northern |  70
    Total    | 200
    """
  expect report_on(clinical(indented), are_counts: true).contains(" 0 errors, 1 question")
  ruled = """
    a     | 103
    b     |  90
    -----
    North | 170
    c     |   2
    d     |   1
    -----
    South |   3
    Total | 173
    """
  expect report_on(clinical(ruled), are_counts: true).contains(" 0 errors, 1 question")
}

test "a total takes in the rows that an ordinary row was taken to add up" {
  rows = "  a|43;  b|27;North|70;Wales;  c|40;  d|26;Scotland|64"
  expect report_on(clinical("{rows};Total|200"), are_counts: true)
    .contains(`read as: "Total" (line 9) = lines 4, 6-8`)
  expect report_on(
    clinical("White;  c|70;  d|31;Asian|99;Total|209 (100)", heading: "A"),
    are_counts: true,
  ).contains("ERROR: \"Total\" (line 6) is 209, but the sum of lines 3-5 is 200.")
}

test "a row that heads its parts takes in no others" {
  rows = """
    Class   |  11
      a     |   6
      b     |   5
    Class   |   8
      Event |   8
      b     |   4
    Class   |   5
      a     |   3
      b     |   2
    """
  expect report_on(clinical(rows), are_counts: true)
    .contains(`Is "Class" (line 5) meant to be the sum of lines 6-7?`)
}

test "a total that only the figures show needn't, and is still the whole for those rows" {
  (percent, errors) = each(("14.1", 0), ("41.1", 1))
  allotted = "Randomised|2000 (100)|2000 (100);Excluded|410 (20.5)|320 (16)"
  outcomes = "Completed|1310 (65.5)|1250 (62.5);Stopped|281 ({percent})|430 (21.5)"
  text = report_on(
    clinical("{allotted};Treated|1590 (79.5)|1680 (84);{outcomes}", heading: "A|B"),
    are_counts: true,
  )
  expect text.contains(`read as: "Randomised" (line 2) = lines 3-4`)
  expect text.contains(" 0 questions") and text.count("ERROR") == errors
}

test "a miss beside the counted cells is no error either" {
  headings = "A (n=200)|Price"
  expect report_on(
    clinical("Sick|40|$31;  a|25|$20;  b|15|$10", heading: headings),
    are_counts: true,
  ).contains("0 errors, 1 question")
  expect report_on(
    clinical("  a|25|$20;  b|15|$10;Sick|40|$31", heading: headings),
    are_counts: true,
  ).ends_with(agreed)
}

test "sums that are impossible together are a question if one is an unmarked row's" {
  (label, verdict) = each(("Sick", "0 errors, 1 question"), ("Subtotal", "1 error, 0 questions"))
  rows = "  a|10;  b|10;  c|10;  d|10;{label}|42;e|10;Total|53"
  expect report_on(clinical(rows), are_counts: false).contains(verdict)
}
