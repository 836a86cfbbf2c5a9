// Finds the overall total of each row or column, which its counts may be percentages of.
import ./checks { Direction }
import ./grid { Grid }
import ./labels
import ./readings { Group }
import ./structure { Structure }

// Going down, this gives each row's total row. Going across, it gives each column's total column.
pub fn totals(table: Structure, direction: Direction) -> List<Size?> {
  grid = table.grid
  groups = table.totals
    .filter(total => total.direction == direction)
    .map(total => total.group)
    .filter(group => direction is :down or table.columns[group.total] is :amounts)
  tops = tops_of(if direction is :down { grid.rows.size } else { grid.headings.size }, groups)
  outermost = groups.filter(group => tops[group.total] == group.total)
  is_alone = outermost.all(group => group.total == outermost[0].total)
  counted_tops = Set.of(counted_positions(grid, direction).map(position => tops[position]))

  var overall = Set<Size>()
  for group in outermost {
    takes_in_all = counted_tops.all(top => top == group.total)
    if takes_in_all or is_labeled_so(group, direction, grid, is_alone) { overall.add(group.total) }
  }

  // If there's only one, it also serves a row such as "Missing" that it doesn't take in.
  only: Size? = if overall.size == 1 { overall.keys()[0] } else { none }
  tops.map(top => if overall.has(top) { top } else { only })
}

// For each position, the last of the totals that take it in, or else itself.
fn tops_of(count: Size, groups: [Group]) -> List<Size> {
  var parents: List<Size?> = List.filled(count, none)
  for group in groups {
    for part in group.parts + group.freed { parents[part.position] = group.total }
  }

  List.filled_by(count, position => {
    var top: Size = position
    while parents[top] is some(parent) { top = parent }
    top
  })
}

fn counted_positions(grid: Grid, direction: Direction) -> List<Size> {
  grid.counted
    .flat_map(cells => cells.filter(each => each.whole is none))
    .map(each => if direction is :down {
      grid.row_of(each.cell)
    } else {
      grid.column_of(each.cell)
    })
}

// "Total infections", with its kinds indented under it, is just one of a table's rows.
fn is_labeled_so(group: Group, direction: Direction, grid: Grid, is_alone: Bool) -> Bool {
  label = if direction is :down { grid.rows[group.total].label } else { grid.headings[group.total] }
  heads_its_parts = direction is :down
    and group.parts.any(part => grid.rows[part.position].indent > grid.rows[group.total].indent)
  match labels.wording(label) {
    :total | :grand_total => true
    :named | :inclusive => is_alone and not heads_its_parts
    :subtotal | :ordinary => false
  }
}
