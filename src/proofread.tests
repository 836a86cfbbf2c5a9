import random
import ./lines
import ./slips

type Count = Int where 2 <= it <= 4
type Layout = subtotals_below | indented | totals_above

// A table of regions in sections, with a total column, rounded honestly from hidden figures.
data Sample {
  seed: u64,
  sections: Count,
  rows: Count,
  columns: Count,
  layout: Layout,
  places: Count,
}

data Printed { label: Text, cells: List<Text> }

fn Sample.print(self) -> List<Printed> {
  var rng = random.new(@seed)
  truth = List.filled_by(
    @sections * @rows,
    _ => List.filled_by(@columns, _ => 10_000 + rng.below(900_000)),
  )
  var printed = List<Printed>()
  for section in 0..@sections {
    own = truth[section * @rows..(section + 1) * @rows]
    parts = own.map(row => @line(if @layout is :indented { "  Town" } else { "Town" }, [row]))
    printed += match @layout {
      :subtotals_below => parts + [@line("Subtotal", own)]
      :indented => [@line("County", own)] + parts
      :totals_above => [@line("County total", own)] + parts
    }
  }

  printed + [@line("Grand total", truth)]
}

// The hidden figures are in hundredths, and are printed with 0 to 2 places.
fn Sample.line(self, label: Str, rows: [List<Int>]) -> Printed {
  sums = List.filled_by(@columns, column => rows.sum(row => row[column]))
  places = @places - 2
  step = 10.pow(2 - places)
  cells = (sums + [sums.sum()]).map(
    sum => "{(F64((sum + step / 2) / step * step) / 100.0).to_fixed(places)}"
  )
  Printed { label, cells }
}

fn proofed(printed: [Printed]) -> Proofed {
  headings = ["A", "B", "D", "E"][..printed[0].cells.size - 1].map(name => "{name}") + ["Total"]
  rows = [Printed { label: "Place", cells: headings }] + printed
  text = rows
    .map(row => "{row.label.pad_end(14)}{row.cells.map(cell => cell.pad_start(12)).join("")}")
    .join("\n")
  table(blocks.find(lines.read(text))[0], are_counts: false)
}

test "an honest table is read in full, and all its mismatches are excused" (sample: Sample) {
  printed = sample.print()
  result = proofed(printed)
  expect result.plan.checks.size == (sample.sections + 1) * (sample.columns + 1) + printed.size
  expect result.structure.totals.all(total => total.group.doubt is none)
  expect result.judgment.verdicts.all(verdict => verdict is :exact | :excused)
  expect result.suggestions.is_empty()
}

test "a large slip is traced to its cell, and each correction leaves no error" (
  sample: Sample,
  at: u16,
  slip: u16,
) {
  var printed = sample.print()
  width = sample.columns + 1
  cell = Int(at) % (printed.size * width)
  original = copy printed[cell / width].cells[cell % width]
  value = original.to_float() else panic("the sample has only figures")
  typos = slips.undoings(original)
    .map(bytes => bytes.utf8_lossy())
    .filter(
      typo => not typo.starts_with("0")
        and typo.to_float() is some(other)
        and (other - value).abs() >= 10.0
    )
  printed[cell / width].cells[cell % width] = typos[Int(slip) % typos.size]

  suggestions = proofed(printed).suggestions
  expect suggestions.any(
    found => found.cell == cell and found.choices.any(choice => choice.figure.text == original)
  )
  for found in suggestions {
    var corrected = copy printed
    corrected[found.cell / width].cells[found.cell % width] = found.choices[0].figure.text
    expect not proofed(corrected).judgment.verdicts.has(:error)
  }
}

// Two sections of two rows, with some dashes. A third of the figures are then moved by up to 1,
// which makes many sums that are possible alone and impossible together.
fn nudged(seed: u64) -> List<Printed> {
  var rng = random.new(seed)
  rows = List.filled_by(4, _ => List.filled_by(2, _ => rng.below(2) * (10 + rng.below(30))))
  layout = [
    ("a", 0, 1),
    ("b", 1, 2),
    ("Subtotal", 0, 2),
    ("c", 2, 3),
    ("d", 3, 4),
    ("Subtotal", 2, 4),
    ("Total", 0, 4),
  ]
  layout[..].map(((label, from, to)) => {
    sums = List.filled_by(2, column => rows[from..to].sum(row => row[column]))
    cells = (sums + [sums.sum()]).map(sum => {
      nudge = if rng.below(3) == 0 { rng.below(3) - 1 } else { 0 }
      if sum == 0 { "-" } else { "{sum + nudge}" }
    })

    Printed { label, cells }
  })
}

fn expect_to_hold_together(result: Proofed) {
  for at, check in result.plan.checks {
    if result.judgment.verdicts[at] is :exact | :excused and check is :sum(sum, _) {
      expect sum.is_exact(result.judgment.unrounded)
    }
  }
}

test "sums that are excused hold together with those that add up as printed" (seed: u64) {
  expect_to_hold_together(proofed(nudged(seed)))
}

test "each conflict in a table with subtotals one way is confirmed" (seed: u64) {
  expect proofed(nudged(seed)).judgment.conflicts.all(conflict => conflict.is_certain)
}
