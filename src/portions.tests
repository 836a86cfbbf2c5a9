// Draws tables of counted cells, and compares their reports with a slow model of the rules.
import random
import ./report

// What the author worked a percentage out from.
type Source = size | total | row_total | section | own | nothing

// Percentages are in tenths.
data Cell { count: Int, tenths: Int, own: Int? }

// Two plain rows, a section of three indented rows and a total. The last column is a total too.
const labels: List<Text> = ["a", "b", "  c", "  d", "  e", "Total"]
const line_numbers: List<Int> = [2, 3, 5, 6, 7, 8]
const names: List<Text> = ["A", "B", "Total"]
const total_row = 5
const total_column = 2

data Column { size: Int?, cells: List<Cell> }

fn Column.heading(self, at: Size) -> Text {
  if @size is some(size) { "{names[at]} n={size}" } else { names[at] }
}

fn printed(columns: [Column], notes: Str = "") -> Text {
  headings = List.filled_by(columns.size, at => columns[at].heading(at))
  var rows = List.filled_by(labels.size, row => {
    cells = columns.map(column => {
      cell = column.cells[row]
      own = if cell.own is some(whole) { "/{whole}" } else { "" }
      "{cell.count}{own} ({cell.tenths / 10}.{cell.tenths % 10})"
    })

    "|{labels[row]}|{cells.join("|")}|"
  })

  rows.insert(2, "|Section||||")
  "|%|{headings.join("|")}|\n{rows.join("\n")}\n\n{notes}"
}

// Gives the counts by column, with their totals. About one in six is 0.
fn draw_counts(edit rng: random.Rng, limit: Int) -> List<List<Int>> {
  var columns = List.filled_by(2, _ => {
    parts = List.filled_by(total_row, _ => if rng.below(6) == 0 { 0 } else { 1 + rng.below(limit) })
    parts + [parts.sum()]
  })

  columns.push(List.filled_by(labels.size, row => columns[0][row] + columns[1][row]))
  columns
}

fn cell_from(source: Source, counts: [List<Int>], row: Size, column: Size, size: Int) -> Cell {
  count = counts[column][row]
  whole = match source {
    :size => size
    :total => counts[column][total_row]
    :row_total => counts[total_column][row]
    :section => counts[column][2..total_row].sum()
    :own | :nothing => 2 * count + 7 * row + 1
  }

  tenths = if whole == 0 { 0 } else { (2000 * count + whole) / (2 * whole) }
  Cell { count, tenths, own: if source is :own { whole } else { none } }
}

type Honest = Source where it is :size | :total | :row_total
type Rounding = exact | as_printed | to_tens
type Limit = Int where 1 <= it <= 400

// Rule 11. Short counts let a wrong whole fit many cells.
test "a column that was honestly worked out from one whole has no error, and no question" (
  seed: u64,
  sources: [Honest; 3],
  rounding: Rounding,
  limit: Limit,
) {
  var rng = random.new(seed)
  counts = draw_counts(edit rng, limit)
  step = if rounding is :to_tens { 10 } else { 1 }
  columns = List.filled_by(3, column => {
    size = counts[column][total_row] + rng.below(3)
    cells = List.filled_by(labels.size, row => {
      cell = cell_from(sources[column], counts, row, column, size)
      Cell { ..cell, count: (cell.count + step / 2) / step * step }
    })

    Column { size: (size + step / 2) / step * step, cells }
  })

  notes = if rounding is :to_tens { "Counts are rounded to the nearest 10." } else { "" }
  found = report.of(printed(columns, notes), are_counts: rounding is not :as_printed)
  expect found.errors == 0
  expect not found.text.contains(each("What is the whole", "What are the figures"))
}

// With exact counts, a percentage fits if it's within half a tenth.
fn fits(cell: Cell, whole: Int?) -> Bool {
  whole is some(of) and of > 0 and (2000 * cell.count - 2 * cell.tenths * of).abs() <= of
}

fn whole_of(columns: [Column], choice: Int, row: Size, column: Size) -> Int? {
  match choice {
    0 => columns[column].size
    1 => columns[column].cells[total_row].count
    else => columns[total_column].cells[row].count
  }
}

type Fate = fits_apart | fits_column | misses_column | in_question

// Gives what's said of the column, and what becomes of each of its cells.
fn model_of(columns: [Column], at: Size) -> (List<Text>, List<Fate>) {
  cells = columns[at].cells
  name = "column \"{columns[at].heading(at)}\""
  rows = List.filled_by(labels.size, row => row).filter(row => cells[row].own is none)
  var choice = 2, most = -1
  for other in 0..3 {
    fitting = rows.count(row => fits(cells[row], whole_of(columns, other, row, at)))
    if fitting > most and (other > 0 or columns[at].size is not none) {
      (choice, most) = (other, fitting)
    }
  }

  var fates: List<Fate> = List.filled(labels.size, :fits_apart)
  for row in rows {
    fates[row] = if fits(cells[row], whole_of(columns, choice, row, at)) {
      :fits_column
    } else {
      :misses_column
    }
  }

  var said = List<Text>()
  section = rows.filter(row => labels[row].starts_with(" "))
  sum = section.sum(row => cells[row].count)
  if section.size >= 2
      and section.all(row => fits(cells[row], sum))
      and section.any(row => fates[row] is :misses_column) {
    for row in section { fates[row] = :fits_apart }
    said.push("{name} have percentages of their sum, {sum.with_commas()}")
  }

  total = cells[total_row]
  fits_otherwise = 3.any_below(other => fits(total, whole_of(columns, other, total_row, at)))
    or total.tenths == cells[..total_row].sum(cell => cell.tenths)
  if fates[total_row] is :misses_column and fits_otherwise { fates[total_row] = :fits_column }

  outside = rows.filter(row => fates[row] is not :fits_apart)
  telling = outside.filter(row => cells[row].count > 0)
  misses = telling.count(row => fates[row] is :misses_column)
  if misses > 0 and telling.size - misses <= misses {
    for row in outside { fates[row] = :in_question }
    said.push("What is the whole for the percentages in {name}?")
  } else if not outside.is_empty() {
    wholes = ["{columns[at].size else 0}", "its total", "each row's total"]
    said.push("{name} has percentages of {wholes[choice]}")
  }

  (said, fates)
}

// Rule 10: each cell is one check, or is in a question.
test "each percentage is checked or asked about, as a slow model of the rules says" (
  seed: u64,
  sources: [(Source, Source); 3],
  strays: [(u8, Source)],
  has_sizes: Bool,
) {
  var rng = random.new(seed)
  counts = draw_counts(edit rng, 90_000)

  // The model has no wholes of zero, and takes the totals as given, which many zeros would blur.
  if counts[total_column].has(0) or counts.any(column => column.count(count => count == 0) > 2) {
    return
  }

  var columns = List.filled_by(3, column => {
    size = counts[column][total_row] + 9000 * rng.below(2)
    cells = List.filled_by(labels.size, row => {
      stray = strays.first_items(4).first_where(((place, _)) => Int(place) % 18 == 3 * row + column)
      usual = if labels[row].starts_with(" ") and rng.below(9) > 0 {
        sources[column].1
      } else {
        sources[column].0
      }

      cell_from(stray?.1 else usual, counts, row, column, size)
    })

    Column { size: if has_sizes { size } else { none }, cells }
  })

  text = report.of(printed(columns), are_counts: true).text
  models = List.filled_by(3, at => model_of(columns, at))
  said = models.flat_map(model => model.0)
  expect said.all(sentence => text.contains(sentence))
  expect text.count("percentages of") + text.count("What is the whole") == said.size

  var checks = 3 + labels.size
  for row, line in line_numbers {
    fates = models.map(model => model.1[row])
    name = "\"{labels[row].trim()}\" (line {line})"
    is_odd = fates.count(fate => fate is :misses_column) >= 2 and not fates.has(:fits_column)
    expect text.contains("in parentheses at {name}?") == is_odd
    for at, fate in fates {
      expect text.contains("ERROR: {name} in column \"{columns[at].heading(at)}\"")
        == (fate is :misses_column and not is_odd)
    }

    checks += fates.count(
      fate => fate is not :in_question and not (is_odd and fate is :misses_column)
    )
  }

  expect text.contains("verdict: {checks} checks made.")
}
