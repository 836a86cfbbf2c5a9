// Names a table's rows, columns and cells so that a checker can find them.
import ./bases { Basis }
import ./checks { Direction }
import ./grid { Grid, Row }
import ./readings { Part }

pub fn row(grid: Grid, at: Size) -> Text { of_row(grid.rows[at]) }

pub fn of_row(found: Row) -> Text {
  if found.label.is_empty() { "line {found.line}" } else { "\"{found.label}\" (line {found.line})" }
}

// A column is numbered, among those with figures, unless its heading is enough to find it.
pub fn column(grid: Grid, at: Size) -> Text {
  heading = grid.headings[at]
  if heading.is_empty() { return "column {at + 1}" }
  is_unique = grid.headings.count(other => other == heading) == 1
  if is_unique { "column \"{heading}\"" } else { "column {at + 1} (\"{heading}\")" }
}

pub fn cell(grid: Grid, at: Size) -> Text {
  in_row = row(grid, grid.row_of(at))
  if grid.headings.size == 1 { in_row } else { "{in_row} in {column(grid, grid.column_of(at))}" }
}

// Names a total or a part of a sum that goes this way.
pub fn item(grid: Grid, direction: Direction, position: Size) -> Text {
  if direction is :down { row(grid, position) } else { column(grid, position) }
}

pub fn parts(grid: Grid, direction: Direction, all: [Part]) -> Text {
  added = positions(
    grid,
    direction,
    all.filter(part => not part.is_subtracted).map(part => part.position),
  )
  subtracted = all.filter(part => part.is_subtracted).map(part => part.position)
  if subtracted.is_empty() { return added }
  "{if added.is_empty() { "nothing" } else { added }} less {positions(grid, direction, subtracted)}"
}

pub fn positions(grid: Grid, direction: Direction, all: [Size]) -> Text {
  if all.is_empty() { return "" }
  if direction is :down { return lines(all.map(at => grid.rows[at].line)) }
  listed = all.map(at => column(grid, at).replace_first("column ", ""))
  "{if all.size == 1 { "column" } else { "columns" }} {listed.join(" + ")}"
}

pub fn basis(grid: Grid, of: Basis) -> Text {
  match of {
    :share_of_column(source, scope) => {
      whole = match scope {
        :top_total => "its total"
        :nearest_total => "the nearest total"
        :marked_row => "the row marked 100"
      }

      "{column(grid, source)} as a percentage of {whole}"
    }
    :ratio(part, whole) => "{column(grid, part)} as a percentage of {column(grid, whole)}"
    :change(from, to) => "the percentage change from {column(grid, from)} to {column(grid, to)}"
  }
}

// Writes line numbers, which are in order, with each run as a range.
pub fn lines(numbers: [Int]) -> Text {
  var runs = List<(Int, Int)>()
  for number in numbers {
    if edit runs.last() is some(run) and run.1 + 1 == number {
      run.1 = number
    } else {
      runs.push((number, number))
    }
  }

  listed = runs.map(((first, last)) => if first == last { "{first}" } else { "{first}-{last}" })
  "{if numbers.size == 1 { "line" } else { "lines" }} {listed.join(", ")}"
}

expect lines([3]) == "line 3"
expect lines([3, 4, 5, 8, 10, 11]) == "lines 3-5, 8, 10-11"
