// Finds the indented rows whose percentages are of their own sum, as when some data is missing.
import ./grid { Counted, Grid }
import ./labels
import ./portions { Portion }
import ./rounding { Range, Term }

pub data Group { rows: List<Size>, sum: i128, portions: List<Portion> }

// Lists each set of two or more rows that are indented directly under one line, from the top.
pub fn indented_rows(table: Grid) -> List<List<Size>> {
  var under = Map<Size, List<Size>>()
  for at, above in grid.lines_above(table.rows) {
    if above is some(line) { under.get_or_insert(line, []).push(at) }
  }

  under.values().filter(rows => rows.size >= 2)
}

// Returns none unless these rows all fit the sum of their counts. `counted` is keyed by cell.
pub fn of_their_sum(
  rows: [Size],
  column: Size,
  grid: Grid,
  counted: Map<Size, Counted>,
  ranges: [Range],
) -> Group? {
  claim if result is some(group) {
    every portion in group.portions { portion.is_within_rounding(ranges) }
  }

  cells =
    rows.filter_map(row => counted.get(grid.cell(row, column))).filter(each => each.whole is none)

  // A subtotal would double the sum, and a plain 0 has no percentage but fits any.
  parts = cells.filter(each => not is_subtotal(grid.rows[grid.row_of(each.cell)].label))
  zeros = rows.filter(row => {
    cell = grid.cell(row, column)
    grid.entry(cell).is_nothing() and grid.entry(cell) is not :blank and not counted.has(cell)
  })

  if parts.is_empty() or parts.size + zeros.size < 2 { return none }

  whole = Frozen.of(parts.map(part => Term { cell: part.cell }))
  var portions = List<Portion>()
  for cell in cells {
    portion = Portion { percent: cell.percent, count: cell.cell, whole }
    if portion.is_possible(ranges) {
      portions.push(portion)
    } else if parts.has(cell) {
      return none
    }
  }

  Group {
    rows: (portions.map(portion => grid.row_of(portion.count)) + zeros).sorted(),
    sum: rounding.add_up(whole, ranges).printed,
    portions,
  }
}

fn is_subtotal(label: Str) -> Bool { labels.wording(label) is :subtotal | :total }
