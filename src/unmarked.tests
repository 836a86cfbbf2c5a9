// Draws honest clinical tables, patient by patient, and reads their reports as a checker would.
import random
import ./report

// A heading has no counts.
data Printed { label: Text, counts: List<Int> = [] }

// Each arm of a trial is a column.
data Trial { rng: random.Rng, sizes: List<Int> }

type Arms = Int where 1 <= it <= 2
type Patients = Int where 20 <= it <= 400

fn Trial.new(seed: u64, arms: Arms, patients: Patients) -> Trial {
  var rng = random.new(seed)
  sizes = List.filled_by(arms, _ => patients + rng.below(5))
  Trial { rng, sizes }
}

// Two arms get a total column too.
fn Trial.manuscript(self, rows: [Printed]) -> Text {
  sizes = with_total(@sizes)
  headings = List.filled_by(sizes.size, at => "{["Drug", "Placebo", "Total"][at]} (n={sizes[at]})")
  body = rows.map(row => {
    counts = with_total(row.counts)
    cells = List.filled_by(counts.size, at => {
      tenths = (2000 * counts[at] + sizes[at]) / (2 * sizes[at])
      "{counts[at]} ({tenths / 10}.{tenths % 10})"
    })

    as_line(row.label, cells)
  })

  "{as_line("Patients, n (%)", headings)}\n{body.join("\n")}"
}

fn with_total(counts: [Int]) -> List<Int> {
  if counts.size > 1 { counts + [counts.sum()] } else { counts }
}

fn as_line(label: Str, cells: [Text]) -> Text {
  "{label.pad_end(20)}{cells.map(cell => cell.pad_start(18)).join("")}"
}

// Picks some of these patients. It's never all of an arm, since a row of 100s may be a total.
fn Trial.some_of(edit self, patients: [Int], percent: Int) -> List<Int> {
  List.filled_by(patients.size, arm => {
    min(List.filled(patients[arm], 0).count(_ => @rng.below(100) < percent), @sizes[arm] - 1)
  })
}

fn less(counts: [Int], others: [Int]) -> List<Int> {
  List.filled_by(counts.size, arm => counts[arm] - others[arm])
}

fn sum_of(rows: [Printed]) -> List<Int> {
  List.filled_by(rows[0].counts.size, arm => rows.sum(row => row.counts[arm]))
}

fn Trial.split(edit self, patients: [Int], label: Str) -> List<Printed> {
  first = @some_of(patients, 25 + @rng.below(50))
  [Printed { label, counts: first }, Printed { label, counts: less(patients, first) }]
}

// Sections that part the patients between them, with a trait that most may have after each.
fn Trial.baseline(edit self) -> List<Printed> {
  var rows = List<Printed>()
  for _ in 0..1 + @rng.below(3) {
    rows += [Printed { label: "Section" }] + @split(copy @sizes, "  Kind")
    percent = if @rng.below(2) == 0 { 90 + @rng.below(10) } else { @rng.below(100) }
    rows.push(Printed { label: "Trait", counts: @some_of(copy @sizes, percent) })
  }

  rows
}

// A class of events, and then the events in it. A patient who has both counts once in the class.
fn Trial.class(edit self) -> List<Printed> {
  patients = @some_of(copy @sizes, 10 + @rng.below(20))
  var events = @split(patients, "  Event")
  both = @some_of(events[1].counts, [0, 5, 40][@rng.below(3)])
  for arm, count in both { events[0].counts[arm] += count }
  [Printed { label: "Class", counts: patients }] + events
}

fn Trial.dropouts(edit self) -> List<Printed> {
  treated = @some_of(copy @sizes, 99)
  completed = @some_of(treated, 85)
  discontinued = less(@sizes, completed)
  [
    Printed { label: "Randomised", counts: @sizes },
    Printed { label: "Treated", counts: treated },
    Printed { label: "Completed", counts: completed },
    Printed { label: "Discontinued", counts: discontinued },
  ] + @split(discontinued, "  Reason")
}

type Shape = baseline | events | partial_lists | dropouts | baseline_and_events

fn Trial.rows(edit self, shape: Shape) -> List<Printed> {
  match shape {
    :baseline => @baseline()
    :events => @class() + @class() + @class()
    :partial_lists => (@class() + @class()).map(row => Printed {
      ..row,
      label: row.label.replace("Event", "of which"),
    })
    :dropouts => @dropouts()
    :baseline_and_events => @baseline() + @class()
  }
}

fn tagged(tag: Str, text: Str) -> List<Text> {
  text.lines().filter_map(line => line.strip_prefix("  {tag}: ")).map(line => "{line}")
}

// Rule 13.
test "an honest clinical table has no error, and no doubt about a row that heads no others" (
  seed: u64,
  arms: Arms,
  patients: Patients,
  shape: Shape,
  are_counts: Bool,
) {
  var trial = Trial(seed, arms, patients)
  rows = trial.rows(shape)
  text = report.of(trial.manuscript(rows), are_counts).text
  expect tagged("ERROR", text) == [] and tagged("CORRECTION?", text) == []
  expect not tagged("QUESTION", text).any(question => {
    question.contains("If so") and question.cut('"').1?.cut('"').0 is some("Trait" | "Treated")
  })
}

test "a class of events is checked if it adds up, and otherwise gets one question" (
  seed: u64,
  arms: Arms,
  patients: Patients,
) {
  var trial = Trial(seed, arms, patients)
  classes = List.filled_by(3, _ => trial.class())
  text = report.of(trial.manuscript(classes.flat_map(rows => rows)), are_counts: true).text

  columns = with_total(trial.sizes).size
  var checks = 9 * columns + if arms > 1 { 9 } else { 0 }
  for at, rows in classes {
    (name, parts) = ("\"Class\" (line {3 * at + 2})", "lines {3 * at + 3}-{3 * at + 4}")
    adds_up = rows[0].counts == sum_of(rows[1..])
    expect text.count("Is {name} meant to be the sum of {parts}?") == if adds_up { 0 } else { 1 }
    if text.contains("read as: {name} = {parts}") { checks += columns }
    expect adds_up or not text.contains("read as: {name}")
  }

  expect text.contains("verdict: {checks} checks made.")
}

type Subtotals = above | below | below_a_rule
type Overlap = Int where 1 <= it <= 12

// Rule 14. The overall total is right, but a few patients are in both parts of a subtotal.
test "a total isn't an error because an unmarked subtotal isn't the sum of its parts" (
  seed: u64,
  arms: Arms,
  patients: Patients,
  subtotals: Subtotals,
  overlap: Overlap,
  second_section: Bool?,
  are_counts: Bool,
) {
  var trial = Trial(seed, arms, patients)
  var rows = List<Printed>()
  for at, region in trial.split(copy trial.sizes, "Region") {
    has_overlap = (if at == 0 { true } else { second_section }) else {
      rows.push(region)
      continue
    }

    // A rule only shows a subtotal that's within a tenth of its parts.
    is_ruled = subtotals is :below_a_rule
    var towns = trial.split(region.counts, if is_ruled { "Town" } else { "  Town" })
    most = if is_ruled { min(overlap, region.counts[0] / 10) } else { overlap }
    if has_overlap { towns[0].counts[0] += min(most, towns[1].counts[0]) }
    rows += match subtotals {
      :above => [region] + towns
      :below => towns + [region]
      :below_a_rule => towns + [Printed { label: "-----" }, region]
    }
  }

  rows.push(Printed { label: "Total", counts: trial.sizes })
  text = report.of(trial.manuscript(rows), are_counts).text
  expect tagged("ERROR", text) == [] and tagged("CORRECTION?", text) == []
}
