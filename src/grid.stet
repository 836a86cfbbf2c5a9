// Arranges a table's fields into labeled rows and columns of figures.
import unicode
import ./blocks { Block }
import ./counted
import ./entry { Entry }
import ./labels
import ./lines { Field, Line }
import ./percent_signs
import ./sections

pub type RowKind = figures | heading | rule | gap

pub data Row {
  line: Int,
  kind: RowKind,
  label: Text = "",
  indent: Int = 0,
  entries: List<Entry>,            // There's one for each column.
  has_stray_sign: Bool = false,    // A % sign among amounts makes it a statistic.
  may_be_a_section: Bool = false,  // It isn't labeled as the total of the whole table.
}

// A figure that heads a column, such as a year or <18. Its line may really be a row.
pub data HeaderFigure { line: Int, column: Size, entry: Entry }

// A figure that's in no sum, such as the percentage in `70 (58.3)`.
pub data Aside { entry: Entry, is_percentage: Bool }

// A cell such as `70/120 (58.3)`. Its entry is its count, and its other figures are asides.
pub data Counted { cell: Size, percent: Size, whole: Size? }

pub data Grid {
  headings: List<Text>,
  header_figures: List<HeaderFigure>,
  rows: List<Row>,
  loose_line: Int?,
  counted: List<List<Counted>>,  // each column's, from top to bottom
  sizes: List<Size?> = [],       // each column's aside such as n=120, in a table with counted cells
  asides: List<Aside> = [],

  // These are the statistics beside counted cells. The columns keep their places, but are blank.
  removed_rows: List<Row> = [],
  removed_columns: List<Size> = [],
  counted_header_lines: List<Int> = [],  // Their headings look like counted cells.
}

// A row has two figures in what the other rows make one column.
pub data Misaligned { line: Int }

pub fn Grid.all_rows(self) -> List<Size> { List.filled_by(@rows.size, row => row) }
pub fn Grid.all_columns(self) -> List<Size> { List.filled_by(@headings.size, column => column) }

// The columns that still have something in them, once the statistics are left out.
pub fn Grid.kept_columns(self) -> List<Size> {
  @all_columns().filter(column => @rows.any(row => row.entries[column] is not :blank))
}

// Cells are numbered across each row in turn, and the asides after them.
pub fn Grid.cell(self, row: Size, column: Size) -> Size { row * @headings.size + column }
pub fn Grid.row_of(self, cell: Size) -> Size { cell / @headings.size }
pub fn Grid.column_of(self, cell: Size) -> Size { cell % @headings.size }
pub fn Grid.cell_count(self) -> Size { @rows.size * @headings.size }
pub fn Grid.figure_count(self) -> Size { @cell_count() + @asides.size }

pub fn Grid.aside(self, cell: Size) -> read Aside? { @asides.get(cell - @cell_count()) }

pub fn Grid.entry(self, cell: Size) -> read Entry {
  if @aside(cell) is some(aside) { return aside.entry }
  @rows[@row_of(cell)].entries[@column_of(cell)]
}

pub fn Grid.is_hundred(self, cell: Size) -> Bool { @entry(cell).is_hundred() }

pub fn Grid.is_all_hundreds(self, column: Size) -> Bool {
  @rows.all(row => row.entries[column] is not :number(_) or row.entries[column].is_hundred())
}

pub fn Grid.has_counts(self, column: Size) -> Bool { not @counted[column].is_empty() }

// True if a line of small figures was taken for a header, though it could be a row.
pub fn Grid.may_lack_small_figures(self) -> Bool {
  @header_figures.any(each => each.entry is :small(_))
}

// For each row, gives the line that it's indented directly under. One with no label is under none.
pub fn lines_above(rows: [Row]) -> List<Size?> {
  var found: List<Size?> = List.filled(rows.size, none), above = List<Size>()
  for at, row in rows {
    if row.kind is :rule | :gap or row.label.is_empty() { continue }
    while above.last() is some(last) and rows[last].indent >= row.indent { _ = above.pop() }
    found[at] = above.last()
    above.push(at)
  }

  found
}

// The stretch of each line that a column takes up.
data Extent { start: Int, end: Int }

fn Extent.holds(self, field: Field) -> Bool { field.start < @end and @start < field.end }

// A line of the body, with its label set apart from its cells.
data Split { line: read Line, label: Text, cells: [Field] }

pub fn arrange(block: Block) -> Grid {
  var arranged = lay_out(block)
  counted.read(edit arranged, block)
  sections.mark_rows(edit arranged)
  percent_signs.read(edit arranged, block.notes)
  arranged
}

fn lay_out(block: Block) -> Grid {
  splits = split_off_labels(block.body)
  has_counts = counted.is_in(block)
  extents = extents_of(splits, if has_counts { statistic_headings(block) } else { [] })
  if count_in_every_row(block, splits, extents) is some(count) {
    return by_order(block, splits, count, has_counts)
  }

  var rows = List<Row>()
  for split in splits {
    var entries = List.filled(extents.size, Entry.blank)
    for field in split.cells {
      column = extents.find_where(extent => extent.holds(field)) else continue
      if entries[column] is not :blank { fail Misaligned { line: split.line.number } }
      entries[column] = counted.entry_of(field)
    }

    rows.push(row_from(split, entries))
  }

  Grid {
    headings: headings_over(block.header, extents),
    header_figures: block.header.flat_map(
      line => figures_among(headings_over([line], extents), line, block)
    ),
    rows: tidied(rows, splits, has_counts),
    loose_line: block.loose_line,
    counted: List.filled(extents.size, []),
  }
}

// The rows as they'd be in a table with counted cells, before those are put in columns.
pub fn unarranged_rows(block: Block) -> List<Row> {
  splits = split_off_labels(block.body)
  tidied(
    splits.map(split => row_from(split, split.cells.map(counted.entry_of))),
    splits,
    has_counts: true,
  )
}

fn split_off_labels(body: [Line]) -> List<Split> {
  starts = body.filter(line => line.kind is :row).filter_map(line => {
    line.fields[1..].first_where(field => field.entry.is_figure_like())?.start
  })

  figures_start = starts.min() else Int.max_value()
  body.map(line => {
    count = label_field_count(line, figures_start)
    Split {
      line,
      label: line.fields[..count].map(field => field.text).join(" "),
      cells: line.fields[count..],
    }
  })
}

// A label may take several fields, and may be a number, such as a year.
fn label_field_count(line: Line, figures_start: Int) -> Size {
  if line.kind is :blank | :rule { return line.fields.size }
  before_figures = line.fields.count(field => field.end <= figures_start)
  if line.fields[0].entry is :unreadable(_) | :withheld | :small(_) {
    max(before_figures, 1)
  } else {
    before_figures
  }
}

fn statistic_headings(block: Block) -> List<Field> {
  block.header.flat_map(line => line.fields.filter(field => labels.names_an_inference(field.text)))
}

// Figures that overlap from line to line are in one column. A column of words isn't kept, unless
// it's a statistic, such as `0.8 to 1.9`, which the report has to list.
fn extents_of(splits: [Split], statistics: [Field]) -> List<Extent> {
  var extents = List<Extent>()
  spans = splits.flat_map(split => {
    split.cells
      .filter(field => field.entry.is_figure_like() or statistics.any(each => each.overlaps(field)))
      .map(field => Extent { start: field.start, end: field.end })
  })

  for span in spans.sorted_by(each => each.start) {
    if edit extents.last() is some(last) and span.start < last.end {
      last.end = max(last.end, span.end)
    } else {
      extents.push(span)
    }
  }

  extents
}

// If the columns don't line up but every row has as many cells, order says more than position does.
fn count_in_every_row(block: Block, splits: [Split], extents: [Extent]) -> Size? {
  rows = splits.filter(split => not split.cells.is_empty())
  count = (try rows.first()).cells.size
  if rows[0].line.separator is :bars or rows.any(row => row.cells.size != count) { return none }

  has_words =
    rows.any(row => row.cells.any(field => not extents.any(extent => extent.holds(field))))
  is_lined_up = rows.all(row => {
    extents.all(extent => row.cells.count(field => extent.holds(field)) <= 1)
  })

  has_more_headings = block.header.any(line => line.fields.size > count + 1)
  if is_lined_up and (extents.size == count or has_more_headings or has_words) {
    none
  } else {
    count
  }
}

fn by_order(block: Block, splits: [Split], count: Size, has_counts: Bool) -> Grid {
  rows = splits.map(split => {
    row_from(
      split,
      if split.cells.is_empty() {
        List.filled(count, Entry.blank)
      } else {
        split.cells.map(counted.entry_of)
      },
    )
  })

  Grid {
    headings: headings_in_order(block.header, count),
    header_figures: block.header.flat_map(
      line => figures_among(headings_in_order([line], count), line, block)
    ),
    rows: tidied(rows, splits, has_counts),
    loose_line: block.loose_line,
    counted: List.filled(count, []),
  }
}

fn headings_in_order(header: [Line], count: Size) -> List<Text> {
  var headings: List<Text> = List.filled(count, "")
  for line in header {
    if line.fields.size < count { continue }
    for column, field in line.fields.last_items(count) {
      add_words(edit headings[column], field.text)
    }
  }

  headings
}

fn figures_among(headings: [Text], line: Line, block: Block) -> List<HeaderFigure> {
  var found = List<HeaderFigure>()
  for column, heading in headings {
    printed = entry.parse(heading)
    if printed is :number(_) or (printed is :small(_) and block.small_line == line.number) {
      found.push(HeaderFigure { line: line.number, column, entry: printed })
    }
  }

  found
}

fn row_from(split: Split, take entries: List<Entry>) -> Row {
  kind: RowKind = match split.line.kind {
    :blank => :gap
    :rule => :rule
    else => if entries.all(each => each is :blank) { :heading } else { :figures }
  }

  Row { line: split.line.number, kind, label: split.label, indent: split.line.indent, entries }
}

fn add_words(edit text: Text, words: Str) {
  if not text.is_empty() { text.add(" ") }
  text.add(words)
}

// A heading that spans several columns says nothing of any one of them, and is left out.
fn headings_over(header: [Line], extents: [Extent]) -> List<Text> {
  var headings: List<Text> = List.filled(extents.size, "")
  for at, line in header {
    is_lowest = at == header.size - 1
    fields = line.fields.flat_map(field => {
      spanned = extents.count(extent => extent.holds(field))
      if spanned <= 1 {
        [field]
      } else if is_lowest and field.words().size >= spanned {
        field.words()
      } else {
        []
      }
    })

    for field in fields {
      if column_under(field, line, extents) is some(column) {
        add_words(edit headings[column], field.text)
      }
    }
  }

  // If headings don't line up with their figures, but there's one for each, they're taken in order.
  if header is [only] and only.separator is not :bars and only.fields.size == extents.size + 1 {
    if headings.any(heading => heading.is_empty())
        or extents.any(extent => extent.holds(only.fields[0])) {
      return only.fields[1..].map(field => field.text)
    }
  }

  headings
}

// A heading needn't quite overlap its figures, as when it's set left and they're set right.
fn column_under(field: Field, line: Line, extents: [Extent]) -> Size? {
  if extents.find_where(extent => extent.holds(field)) is some(column) { return column }
  is_over_labels = field.start == line.indent and line.fields.size > 1
  if line.separator is not :spaces or is_over_labels { return none }
  extents.find_where(extent => {
    extent.start >= field.end
      and not line.fields.any(other => other.start > field.start and other.start < extent.end)
  })
}

// Joins labels that wrap onto a second line, and drops indentation that only aligns labels right.
fn tidied(take rows: List<Row>, splits: [Split], has_counts: Bool) -> List<Row> {
  label_ends = splits
    .filter(split => not split.label.is_empty() and split.line.separator is :spaces)
    .map(split => split.line.fields[0].end)

  // Between tabs or bars, only rules and headings are measured, and they may be alike by chance.
  has_spaced_rows =
    splits.any(split => split.line.separator is :spaces and not split.cells.is_empty())
  is_set_right = label_ends.size > 2
    and label_ends.min() == label_ends.max()
    and (has_spaced_rows or not has_counts)

  align_second_labels(edit rows, splits)
  if is_set_right {
    for edit row in rows { row.indent = 0 }
  }

  var kept = List<Row>()
  for at, row in rows {
    var next = row
    if kept.last() is some(above)
        and (is_continued(above, next)
          or (splits[at - 1].line.kind is :phrase
            and is_wrapped_total(above, next, rows[at + 1..]))) {
      next.label = "{above.label} {next.label}".trim_end()
      next.indent = above.indent
      _ = kept.pop()
    }

    kept.push(next)
  }

  kept
}

// Where a first label is given once for several rows, the rest only seem to be indented.
fn align_second_labels(edit rows: List<Row>, splits: [Split]) {
  var later_labels = List<(Int, Int)>()  // where each starts, and how far its row is indented
  for at, split in splits {
    if split.label.is_empty() or split.cells.is_empty() { continue }
    labels = split.line.fields[..split.line.fields.size - split.cells.size]
    if later_labels.first_where(((start, _)) => start == labels[0].start) is some((_, indent)) {
      rows[at].indent = indent
    } else if later_labels.all(((start, _)) => labels[0].start < start) {
      later_labels = labels[1..].map(label => (label.start, split.line.indent))
    }
  }
}

fn is_continued(above: Row, row: Row) -> Bool {
  has_loose_end =
    ["and", "or", "of", "for", "in", "the", "&"].any(word => above.label.ends_with(" {word}"))
  above.kind is :heading and row.kind is :figures and (has_loose_end or above.label.ends_with(","))
}

// Otherwise a line with only a total's label heads a section.
fn is_wrapped_total(above: Row, row: Row, rest: [Row]) -> Bool {
  if above.kind is not :heading
      or row.kind is not :figures
      or labels.wording(above.label) is :ordinary {
    return false
  }

  if row.indent > above.indent or row.label.is_empty() {
    next = rest.first_where(
      other => other.kind is :figures | :heading and not other.label.is_empty()
    ) else return true
    next.indent <= above.indent
  } else {
    row.indent == above.indent
      and row.label.chars.first() is some(first)
      and unicode.is_lower(first)
  }
}
