// Decides whether a table may have been rounded in a way that its precision doesn't allow for.
import unicode
import ./blocks { Block }
import ./grid { Grid }
import ./notes
import ./precision { Precision, Role }

pub fn is_unclear(block: Block, grid: Grid, precision: Precision, roles: [Role]) -> Bool {
  remarks = unicode.lower("{block.notes}\n{all_headings(block, grid).join("\n")}")
  steps = notes.steps(remarks)
  notes.mention_significant_figures(remarks)
    or steps.min() != steps.max()
    or (remarks.contains("nearest")
      and grid.all_columns().any(column => looks_coarser(column, grid, precision, roles)))
}

// The grid leaves out a heading that spans several columns, or that's over labels or words.
fn all_headings(block: Block, grid: Grid) -> List<Text> {
  unplaced = block.header
    .flat_map(line => line.fields.map(field => field.text))
    .filter(text => not grid.headings.any(heading => " {heading} ".contains(" {text} ")))
  grid.headings + unplaced
}

// Fewer different figures than this may well all end in 0 or 5 by chance.
const telling_count = 3

// Says whether a column's figures seem to be rounded more coarsely than they're taken to be.
fn looks_coarser(column: Size, grid: Grid, precision: Precision, roles: [Role]) -> Bool {
  var values = Set<i128>(), are_all_stepped = true
  for row in grid.all_rows() {
    cell = grid.cell(row, column)
    :number(number) = grid.entry(cell) else continue
    if number.value % (5 * number.unit()) != 0 { return false }
    values.add(number.value)
    if not precision.applies_step(number, roles[cell]) { are_all_stepped = false }
  }

  values.size >= telling_count and not are_all_stepped
}
