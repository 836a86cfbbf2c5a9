// A table as it's read: labeled rows, and columns of figures.
import ./entry { Entry }

pub type RowKind = figures | heading | rule | gap

pub data Row {
  line: Int,
  kind: RowKind,
  label: Text = "",
  indent: Int = 0,
  entries: List<Entry>,            // There's one for each column.
  has_stray_sign: Bool = false,    // A % sign among amounts makes it a statistic.
  may_be_a_section: Bool = false,  // It isn't labeled as the total of the whole table.
}

// A figure that heads a column, such as a year or <18. Its line may really be a row.
pub data HeaderFigure { line: Int, column: Size, entry: Entry }

// A figure that's in no sum, such as the percentage in `70 (58.3)`.
pub data Aside { entry: Entry, is_percentage: Bool }

// A cell such as `70/120 (58.3)`. Its entry is its count, and its other figures are asides.
pub data Counted { cell: Size, percent: Size, whole: Size? }

pub data Grid {
  headings: List<Text>,
  header_figures: List<HeaderFigure>,
  rows: List<Row>,
  loose_line: Int?,
  counted: List<List<Counted>>,  // each column's, from top to bottom
  sizes: List<Size?> = [],       // each column's aside such as n=120, in a table with counted cells
  asides: List<Aside> = [],

  // These are the statistics beside counted cells. The columns keep their places, but are blank.
  removed_rows: List<Row> = [],
  removed_columns: List<Size> = [],
  counted_header_lines: List<Int> = [],  // Their headings look like counted cells.
}

pub fn Grid.all_rows(self) -> List<Size> { List.filled_by(@rows.size, row => row) }
pub fn Grid.all_columns(self) -> List<Size> { List.filled_by(@headings.size, column => column) }

// The columns that still have something in them, once the statistics are left out.
pub fn Grid.kept_columns(self) -> List<Size> {
  @all_columns().filter(column => @rows.any(row => row.entries[column] is not :blank))
}

// Cells are numbered across each row in turn, and the asides after them.
pub fn Grid.cell(self, row: Size, column: Size) -> Size { row * @headings.size + column }
pub fn Grid.row_of(self, cell: Size) -> Size { cell / @headings.size }
pub fn Grid.column_of(self, cell: Size) -> Size { cell % @headings.size }
pub fn Grid.cell_count(self) -> Size { @rows.size * @headings.size }
pub fn Grid.figure_count(self) -> Size { @cell_count() + @asides.size }

pub fn Grid.aside(self, cell: Size) -> read Aside? { @asides.get(cell - @cell_count()) }

pub fn Grid.entry(self, cell: Size) -> read Entry {
  if @aside(cell) is some(aside) { return aside.entry }
  @rows[@row_of(cell)].entries[@column_of(cell)]
}

pub fn Grid.is_hundred(self, cell: Size) -> Bool { @entry(cell).is_hundred() }

pub fn Grid.is_all_hundreds(self, column: Size) -> Bool {
  @rows.all(row => row.entries[column] is not :number(_) or row.entries[column].is_hundred())
}

pub fn Grid.has_counts(self, column: Size) -> Bool { not @counted[column].is_empty() }

// True if a line of small figures was taken for a header, though it could be a row.
pub fn Grid.may_lack_small_figures(self) -> Bool {
  @header_figures.any(each => each.entry is :small(_))
}

// For each row, gives the line that it's indented directly under. One with no label is under none.
pub fn lines_above(rows: [Row]) -> List<Size?> {
  var found: List<Size?> = List.filled(rows.size, none), above = List<Size>()
  for at, row in rows {
    if row.kind is :rule | :gap or row.label.is_empty() { continue }
    while above.last() is some(last) and rows[last].indent >= row.indent { _ = above.pop() }
    found[at] = above.last()
    above.push(at)
  }

  found
}
