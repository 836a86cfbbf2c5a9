// Finds the overall total of each row or column, which its counts may be percentages of.
import ./checks { Direction }
import ./grid { Grid }
import ./labels
import ./readings { Breakdown }
import ./structure { Structure }
import ./tree { Tree }

// Going down, this gives each row's total row. Going across, it gives each column's total column.
pub fn totals(table: Structure, direction: Direction) -> List<Size?> {
  grid = table.grid
  breakdowns = table.totals
    .filter(total => total.direction == direction)
    .map(total => total.breakdown)
    .filter(breakdown => direction is :down or table.columns[breakdown.total] is :amounts)
  tops = tops_of(if direction is :down { grid.rows.size } else { grid.headings.size }, breakdowns)
  outermost = breakdowns.filter(breakdown => tops[breakdown.total] == breakdown.total)
  is_alone = outermost.all(breakdown => breakdown.total == outermost[0].total)
  counted_tops = Set.of(counted_positions(grid, direction).map(position => tops[position]))

  var overall = Set<Size>()
  for breakdown in outermost {
    takes_in_all = counted_tops.all(top => top == breakdown.total)
    if takes_in_all or is_labeled_so(breakdown, direction, grid, is_alone) {
      overall.add(breakdown.total)
    }
  }

  // If there's only one, it also serves a row such as "Missing" that it doesn't take in.
  only: Size? = if overall.size == 1 { overall.keys()[0] } else { none }
  tops.map(top => if overall.has(top) { top } else { only })
}

// For each position, the last of the totals that take it in, or else itself. A total is still the
// whole for the rows that were freed from a mistaken subtotal.
fn tops_of(count: Size, breakdowns: [Breakdown]) -> List<Size> {
  var tree = Tree()
  for breakdown in breakdowns {
    tree.add(breakdown.total, (breakdown.parts + breakdown.freed).map(part => part.position))
  }

  List.filled_by(count, position => tree.ancestors(position).last() else position)
}

fn counted_positions(grid: Grid, direction: Direction) -> List<Size> {
  grid.counted
    .flat_map(cells => cells.filter(each => each.whole is none))
    .map(each => if direction is :down {
      grid.row_of(each.cell)
    } else {
      grid.column_of(each.cell)
    })
}

// "Total infections", with its kinds indented under it, is just one of a table's rows.
fn is_labeled_so(breakdown: Breakdown, direction: Direction, grid: Grid, is_alone: Bool) -> Bool {
  label = if direction is :down {
    grid.rows[breakdown.total].label
  } else {
    grid.headings[breakdown.total]
  }

  heads_its_parts = direction is :down
    and breakdown.parts.any(
      part => grid.rows[part.position].indent > grid.rows[breakdown.total].indent
    )
  match labels.wording(label) {
    :total | :grand_total => true
    :named | :inclusive => is_alone and not heads_its_parts
    :subtotal | :ordinary => false
  }
}
