// Reads the cells that give a count with its percentage, such as `70 (58.3)`.
import unicode
import ./beside_counts
import ./blocks { Block }
import ./entry { Entry }
import ./figure { Figure }
import ./grid { Aside, Counted, Grid, Row }
import ./labels
import ./lines { Field, Line }
import ./notes
import ./row_labels
import ./years

// The figures in a cell such as `70/120 (58.3)`.
pub data Printed { count: Figure, whole: Figure?, percent: Figure }

// Goes by the cell's form alone, which a mean with its deviation may have too.
pub fn parse(text: Str) -> Printed? {
  (before, some(after)) = text.cut('(') else return none
  counts = try before.strip_suffix(" ")
  if counts.ends_with(" ") { return none }
  percent = try unsigned(try figure.without_footnotes(after).strip_suffix(")"))
  (count, some(whole)) = counts.cut('/')
    else return Printed { count: try whole_number(counts), whole: none, percent }
  Printed { count: try whole_number(count), whole: try whole_number(whole), percent }
}

fn unsigned(text: Str) -> Figure? {
  if text.bytes is ['0'..='9' | '.', ..] { figure.parse(text) } else { none }
}

fn whole_number(text: Str) -> Figure? {
  number = try unsigned(text)
  if number.places == 0 and not number.is_in_percent { number } else { none }
}

fn mentions_percent(text: Str) -> Bool {
  text.has('%')
    or unicode.lower(text).replace("percentile", "").contains("percent")
    or " {labels.words_of(text).join(" ")} ".contains(" per cent ")
}

// The numbers of the lines whose cells needn't have % signs of their own. A mark in a label covers
// its row, and all the rows that are indented under it.
fn marked_lines(rows: [Row], block: Block) -> Set<Int> {
  is_throughout =
    mentions_percent(block.notes) or block.header.any(line => mentions_percent(line.text))
  var marked = Set<Int>()
  for at, above in grid.lines_above(rows) {
    is_under_a_mark = above is some(line) and marked.has(rows[line].line)
    if is_throughout or is_under_a_mark or mentions_percent(rows[at].label) {
      marked.add(rows[at].line)
    }
  }

  marked
}

pub fn has_the_form(line: Line) -> Bool { line.fields.any(field => parse(field.text) is not none) }

// Says whether a table has counted cells, before it's arranged.
pub fn is_in(block: Block) -> Bool {
  if not block.body.any(has_the_form) { return false }
  rows = unarranged_rows(block)
  marked = marked_lines(rows, block)
  rows.any(row => row.entries.size.any_below(column => cell_in(row, column, marked) is not none))
}

// The rows as they'd be in a table with counted cells, before those are put in columns.
fn unarranged_rows(block: Block) -> List<Row> {
  splits = row_labels.split_off(block.body)
  entries = splits.map(split => split.cells.map(entry_of))
  row_labels.as_rows(splits, entries, has_counted_cells: true)
}

// Lets each count stand for its cell while tables are found and laid out, and each mean or median
// too.
pub fn as_figures(take line: Line) -> Line {
  is_summary = line.fields.size > 1 and labels.names_a_summary(line.fields[0].text)
  for edit field in line.fields {
    if parse(field.text) is some(printed) {
      if not printed.may_be_a_year() { field.entry = :number(printed.count) }
    } else if is_summary and middle_of(field.text) is some(middle) {
      field.entry = :number(middle)
    } else if field.text.lower_ascii() is "ns" | "n.s." {
      field.entry = :withheld  // Otherwise a row with only this P value would look like a header.
    }
  }

  line
}

// Finds the 61 in `61 (52 to 70)` or `61 ± 9`.
fn middle_of(text: Str) -> Figure? {
  (first, some(spread)) = text.cut(' ') else return none
  is_spread = ["(", "[", "±"].any(mark => spread.starts_with(mark)) and not spread.has('=')
  if is_spread { figure.parse(first) } else { none }
}

// Undoes `as_figures`.
pub fn entry_of(field: Field) -> Entry {
  is_as_printed = field.entry is :number(number) and number.text == field.text
  if is_as_printed { field.entry } else { entry.parse(field.text) }
}

// A heading such as "2024 (1)" or "2023/24 (1)" is a year with a footnote's number.
fn Printed.may_be_a_year(self) -> Bool {
  year = years.parse(@count.text) else return false
  whole_number(@percent.text) is not none
    and (@whole is not some(whole) or whole.text.ends_with(((year + 1) % 100).zero_pad(2)))
}

// Finds the lines of the header that would have counted cells if they were rows.
fn rows_in_header(block: Block) -> List<Int> {
  block.header
    .filter(line => line.fields.any(field => {
      parse(field.text) is some(printed)
        and not (printed.may_be_a_year() and printed.percent.text.size == 1)
    }))
    .map(line => line.number)
}

// Leaves each counted cell with its count, and sets its other figures aside. Statistics are left
// out first, since that changes how the cells are numbered.
pub fn read(edit table: Grid, block: Block) {
  marked = marked_lines(table.rows, block)
  has_counts = table.all_columns()
    .map(column => table.rows.any(row => cell_in(row, column, marked) is not none))
  if not has_counts.has(true) { return }

  beside_counts.remove_statistics(edit table, has_counts)
  table.counted_header_lines = rows_in_header(block)
  for column in table.all_columns() {
    for row in table.all_rows() {
      printed = cell_in(table.rows[row], column, marked) else continue
      table.rows[row].entries[column] = :number(printed.count)
      percent = set_aside(edit table, printed.percent, is_percentage: true)
      whole = printed.whole.map(number => set_aside(edit table, number, is_percentage: false))
      table.counted[column].push(Counted { cell: table.cell(row, column), percent, whole })
    }

    size = notes.size_in(table.headings[column]) else notes.size_in(block.caption?.text else "")
    aside = size.map(number => set_aside(edit table, number, is_percentage: false))
    table.sizes.push(aside)
  }
}

fn cell_in(row: Row, column: Size, marked: Set<Int>) -> Printed? {
  :unreadable(text) = row.entries[column] else return none
  printed = try parse(text)
  if printed.percent.is_in_percent or marked.has(row.line) { printed } else { none }
}

// Returns the number that the figure goes by.
fn set_aside(edit table: Grid, number: Figure, is_percentage: Bool) -> Size {
  table.asides.push(Aside { entry: :number(number), is_percentage })
  table.figure_count() - 1
}
