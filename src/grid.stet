// Arranges a table's fields into labeled rows and columns of figures.
import ./blocks { Block }
import ./counted
import ./entry { Entry }
import ./labels
import ./lines { Field, Line }
import ./percent_signs
import ./row_labels { Split }
import ./sections

pub type RowKind = figures | heading | rule | gap

pub data Row {
  line: Int,
  kind: RowKind,
  label: Text = "",
  indent: Int = 0,
  entries: List<Entry>,            // There's one for each column.
  has_stray_sign: Bool = false,    // A % sign among amounts makes it a statistic.
  may_be_a_section: Bool = false,  // It isn't labeled as the total of the whole table.
}

// A figure that heads a column, such as a year or <18. Its line may really be a row.
pub data HeaderFigure { line: Int, column: Size, entry: Entry }

// A figure that's in no sum, such as the percentage in `70 (58.3)`.
pub data Aside { entry: Entry, is_percentage: Bool }

// A cell such as `70/120 (58.3)`. Its entry is its count, and its other figures are asides.
pub data Counted { cell: Size, percent: Size, whole: Size? }

pub data Grid {
  headings: List<Text>,
  header_figures: List<HeaderFigure>,
  rows: List<Row>,
  loose_line: Int?,
  counted: List<List<Counted>>,  // each column's, from top to bottom
  sizes: List<Size?> = [],       // each column's aside such as n=120, in a table with counted cells
  asides: List<Aside> = [],

  // These are the statistics beside counted cells. The columns keep their places, but are blank.
  removed_rows: List<Row> = [],
  removed_columns: List<Size> = [],
  counted_header_lines: List<Int> = [],  // Their headings look like counted cells.
}

// A row has two figures in what the other rows make one column.
pub data Misaligned { line: Int }

pub fn Grid.all_rows(self) -> List<Size> { List.filled_by(@rows.size, row => row) }
pub fn Grid.all_columns(self) -> List<Size> { List.filled_by(@headings.size, column => column) }

// The columns that still have something in them, once the statistics are left out.
pub fn Grid.kept_columns(self) -> List<Size> {
  @all_columns().filter(column => @rows.any(row => row.entries[column] is not :blank))
}

// Cells are numbered across each row in turn, and the asides after them.
pub fn Grid.cell(self, row: Size, column: Size) -> Size { row * @headings.size + column }
pub fn Grid.row_of(self, cell: Size) -> Size { cell / @headings.size }
pub fn Grid.column_of(self, cell: Size) -> Size { cell % @headings.size }
pub fn Grid.cell_count(self) -> Size { @rows.size * @headings.size }
pub fn Grid.figure_count(self) -> Size { @cell_count() + @asides.size }

pub fn Grid.aside(self, cell: Size) -> read Aside? { @asides.get(cell - @cell_count()) }

pub fn Grid.entry(self, cell: Size) -> read Entry {
  if @aside(cell) is some(aside) { return aside.entry }
  @rows[@row_of(cell)].entries[@column_of(cell)]
}

pub fn Grid.is_hundred(self, cell: Size) -> Bool { @entry(cell).is_hundred() }

pub fn Grid.is_all_hundreds(self, column: Size) -> Bool {
  @rows.all(row => row.entries[column] is not :number(_) or row.entries[column].is_hundred())
}

pub fn Grid.has_counts(self, column: Size) -> Bool { not @counted[column].is_empty() }

// True if a line of small figures was taken for a header, though it could be a row.
pub fn Grid.may_lack_small_figures(self) -> Bool {
  @header_figures.any(each => each.entry is :small(_))
}

// For each row, gives the line that it's indented directly under. One with no label is under none.
pub fn lines_above(rows: [Row]) -> List<Size?> {
  var found: List<Size?> = List.filled(rows.size, none), above = List<Size>()
  for at, row in rows {
    if row.kind is :rule | :gap or row.label.is_empty() { continue }
    while above.last() is some(last) and rows[last].indent >= row.indent { _ = above.pop() }
    found[at] = above.last()
    above.push(at)
  }

  found
}

// The stretch of each line that a column takes up.
data Extent { start: Int, end: Int }

fn Extent.holds(self, field: Field) -> Bool { field.start < @end and @start < field.end }

pub fn arrange(block: Block) -> Grid {
  var arranged = lay_out(block)
  counted.read(edit arranged, block)
  sections.mark_rows(edit arranged)
  percent_signs.read(edit arranged, block.notes)
  arranged
}

fn lay_out(block: Block) -> Grid {
  splits = row_labels.split_off(block.body)
  has_counted_cells = counted.is_in(block)
  extents = extents_of(splits, if has_counted_cells { statistic_headings(block) } else { [] })
  if count_in_every_row(block, splits, extents) is some(count) {
    return by_order(block, splits, count, has_counted_cells)
  }

  var rows = List<List<Entry>>()
  for split in splits {
    var entries = List.filled(extents.size, Entry.blank)
    for field in split.cells {
      column = extents.find_where(extent => extent.holds(field)) else continue
      if entries[column] is not :blank { fail Misaligned { line: split.line.number } }
      entries[column] = counted.entry_of(field)
    }

    rows.push(entries)
  }

  Grid {
    headings: headings_over(block.header, extents),
    header_figures: block.header.flat_map(
      line => figures_among(headings_over([line], extents), line, block)
    ),
    rows: row_labels.as_rows(splits, rows, has_counted_cells),
    loose_line: block.loose_line,
    counted: List.filled(extents.size, []),
  }
}

// The rows as they'd be in a table with counted cells, before those are put in columns.
pub fn unarranged_rows(block: Block) -> List<Row> {
  splits = row_labels.split_off(block.body)
  entries = splits.map(split => split.cells.map(counted.entry_of))
  row_labels.as_rows(splits, entries, has_counted_cells: true)
}

fn statistic_headings(block: Block) -> List<Field> {
  block.header.flat_map(line => line.fields.filter(field => labels.names_an_inference(field.text)))
}

// Figures that overlap from line to line are in one column. A column of words isn't kept, unless
// it's a statistic, such as `0.8 to 1.9`, which the report has to list.
fn extents_of(splits: [Split], statistics: [Field]) -> List<Extent> {
  var extents = List<Extent>()
  spans = splits.flat_map(split => {
    split.cells
      .filter(field => field.entry.is_figure_like() or statistics.any(each => each.overlaps(field)))
      .map(field => Extent { start: field.start, end: field.end })
  })

  for span in spans.sorted_by(each => each.start) {
    if edit extents.last() is some(last) and span.start < last.end {
      last.end = max(last.end, span.end)
    } else {
      extents.push(span)
    }
  }

  extents
}

// If the columns don't line up but every row has as many cells, order says more than position does.
fn count_in_every_row(block: Block, splits: [Split], extents: [Extent]) -> Size? {
  rows = splits.filter(split => not split.cells.is_empty())
  count = (try rows.first()).cells.size
  if rows[0].line.separator is :bars or rows.any(row => row.cells.size != count) { return none }

  has_words =
    rows.any(row => row.cells.any(field => not extents.any(extent => extent.holds(field))))
  is_lined_up = rows.all(row => {
    extents.all(extent => row.cells.count(field => extent.holds(field)) <= 1)
  })

  has_more_headings = block.header.any(line => line.fields.size > count + 1)
  if is_lined_up and (extents.size == count or has_more_headings or has_words) {
    none
  } else {
    count
  }
}

fn by_order(block: Block, splits: [Split], count: Size, has_counted_cells: Bool) -> Grid {
  rows = splits.map(split => {
    if split.cells.is_empty() {
      List.filled(count, Entry.blank)
    } else {
      split.cells.map(counted.entry_of)
    }
  })

  Grid {
    headings: headings_in_order(block.header, count),
    header_figures: block.header.flat_map(
      line => figures_among(headings_in_order([line], count), line, block)
    ),
    rows: row_labels.as_rows(splits, rows, has_counted_cells),
    loose_line: block.loose_line,
    counted: List.filled(count, []),
  }
}

fn headings_in_order(header: [Line], count: Size) -> List<Text> {
  var headings: List<Text> = List.filled(count, "")
  for line in header {
    if line.fields.size < count { continue }
    for column, field in line.fields.last_items(count) {
      add_words(edit headings[column], field.text)
    }
  }

  headings
}

fn figures_among(headings: [Text], line: Line, block: Block) -> List<HeaderFigure> {
  var found = List<HeaderFigure>()
  for column, heading in headings {
    printed = entry.parse(heading)
    if printed is :number(_) or (printed is :small(_) and block.small_line == line.number) {
      found.push(HeaderFigure { line: line.number, column, entry: printed })
    }
  }

  found
}

fn add_words(edit text: Text, words: Str) {
  if not text.is_empty() { text.add(" ") }
  text.add(words)
}

// A heading that spans several columns says nothing of any one of them, and is left out.
fn headings_over(header: [Line], extents: [Extent]) -> List<Text> {
  var headings: List<Text> = List.filled(extents.size, "")
  for at, line in header {
    is_lowest = at == header.size - 1
    fields = line.fields.flat_map(field => {
      spanned = extents.count(extent => extent.holds(field))
      if spanned <= 1 {
        [field]
      } else if is_lowest and field.words().size >= spanned {
        field.words()
      } else {
        []
      }
    })

    for field in fields {
      if column_under(field, line, extents) is some(column) {
        add_words(edit headings[column], field.text)
      }
    }
  }

  // If headings don't line up with their figures, but there's one for each, they're taken in order.
  if header is [only] and only.separator is not :bars and only.fields.size == extents.size + 1 {
    if headings.any(heading => heading.is_empty())
        or extents.any(extent => extent.holds(only.fields[0])) {
      return only.fields[1..].map(field => field.text)
    }
  }

  headings
}

// A heading needn't quite overlap its figures, as when it's set left and they're set right.
fn column_under(field: Field, line: Line, extents: [Extent]) -> Size? {
  if extents.find_where(extent => extent.holds(field)) is some(column) { return column }
  is_over_labels = field.start == line.indent and line.fields.size > 1
  if line.separator is not :spaces or is_over_labels { return none }
  extents.find_where(extent => {
    extent.start >= field.end
      and not line.fields.any(other => other.start > field.start and other.start < extent.end)
  })
}
