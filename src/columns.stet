// Finds a table's columns, and puts each row's cells in them.
import ./counted
import ./entry { Entry }
import ./labels
import ./lines { Field, Line }
import ./row_labels { Split }

pub type Columns = by_position(List<Extent>) | by_order(count: Size)

// The stretch of each line that a column takes up.
pub data Extent { start: Int, end: Int }

pub fn Extent.holds(self, field: Field) -> Bool { field.start < @end and @start < field.end }

// A row has two figures in what the other rows make one column.
pub data Misaligned { line: Int }

pub fn find(header: [Line], splits: [Split], has_counted_cells: Bool) -> Columns {
  extents = extents_of(splits, if has_counted_cells { statistic_headings(header) } else { [] })
  if count_in_every_row(header, splits, extents) is some(count) {
    :by_order(count)
  } else {
    :by_position(extents)
  }
}

pub fn Columns.count(self) -> Size {
  match self {
    :by_position(extents) => extents.size
    :by_order(count) => count
  }
}

// Gives a line one entry for each column.
pub fn Columns.entries_of(self, split: Split) -> List<Entry> {
  var entries = List.filled(@count(), Entry.blank)
  for at, field in split.cells {
    column = match self {
      :by_position(extents) => extents.find_where(extent => extent.holds(field)) else continue
      :by_order(_) => at
    }

    if entries[column] is not :blank { fail Misaligned { line: split.line.number } }
    entries[column] = counted.entry_of(field)
  }

  entries
}

fn statistic_headings(header: [Line]) -> List<Field> {
  header.flat_map(line => line.fields.filter(field => labels.names_an_inference(field.text)))
}

// Figures that overlap from line to line are in one column. A column of words isn't kept, unless
// it's a statistic, such as `0.8 to 1.9`, which the report has to list.
fn extents_of(splits: [Split], statistics: [Field]) -> List<Extent> {
  var extents = List<Extent>()
  spans = splits.flat_map(split => {
    split.cells
      .filter(field => field.entry.is_figure_like() or statistics.any(each => each.overlaps(field)))
      .map(field => Extent { start: field.start, end: field.end })
  })

  for span in spans.sorted_by(each => each.start) {
    if edit extents.last() is some(last) and span.start < last.end {
      last.end = max(last.end, span.end)
    } else {
      extents.push(span)
    }
  }

  extents
}

// If the columns don't line up but every row has as many cells, order says more than position does.
fn count_in_every_row(header: [Line], splits: [Split], extents: [Extent]) -> Size? {
  rows = splits.filter(split => not split.cells.is_empty())
  count = (try rows.first()).cells.size
  if rows[0].line.separator is :bars or rows.any(row => row.cells.size != count) { return none }

  has_words =
    rows.any(row => row.cells.any(field => not extents.any(extent => extent.holds(field))))
  is_lined_up = rows.all(row => {
    extents.all(extent => row.cells.count(field => extent.holds(field)) <= 1)
  })

  has_more_headings = header.any(line => line.fields.size > count + 1)
  if is_lined_up and (extents.size == count or has_more_headings or has_words) {
    none
  } else {
    count
  }
}
