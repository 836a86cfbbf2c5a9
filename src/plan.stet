// Decides which of a table's sums and percentages are sure enough to check.
import ./bases { Explanation }
import ./checks { Check, Direction }
import ./grid { Grid }
import ./precision { Precision, Role }
import ./rounding { Range }
import ./structure { Structure, Total }
import ./treatments
import ./tree { Tree }

pub data Plan {
  checks: List<Check> = [],
  averages: List<Check> = [],    // Each is a question: it may be a wrong sum, or not a sum at all.
  incomplete: List<Check> = [],  // Each needs a figure that isn't known.
  rates: List<Check> = [],       // These aren't sums, though they're in a total's row or column.
}

// Says whether a check comes from structure that isn't in doubt.
pub spec fn is_sure(check: Check, table: Structure) -> Bool {
  match check {
    :sum(sum, direction) => any total in table.totals {
      total.breakdown.doubt is none and total.direction == direction and table.is_sum_of(sum, total)
    }
    :share(share) => any column in table.columns {
      column is :explained(found) and found.shares.has(share)
    }
    :portion(_) => false  // `wholes` decides about these.
  }
}

pub fn make(table: Structure, precision: Precision) -> Plan {
  claim every check in result.checks { is_sure(check, table) }

  // A withheld or unreadable figure is never added as a zero, and a small one is never the total.
  claim every check in result.checks {
    if check is :sum(sum, _) { treatments.are_known(sum, table.grid) }
  }

  ranges = table.ranges(precision.lenient())
  sure = table.totals.filter(total => total.breakdown.doubt is none)
  additive = additive_lanes(table, sure, ranges)

  var plan = Plan {}
  for total in sure {
    for lane, sum in table.sums_of(total) {
      check = Check.sum(sum, total.direction)

      // Where several of a total's sums look like averages, they aren't each a misprint.
      is_additive = total.breakdown.fit.averages <= 1 and additive.has((total.direction, lane))
      match treatments.choose(table, sum, total, ranges, is_additive) {
        :check => plan.checks.push(check)
        :ask => plan.averages.push(check)
        :incomplete => plan.incomplete.push(check)
        :rate => plan.rates.push(check)
        :nothing => {}
      }
    }
  }

  for column in table.columns {
    if column is :explained(found) {
      plan.checks.append(found.shares.map(share => Check.share(share)))
    }
  }

  plan
}

// A lane is known to hold amounts if one of its sums adds up, if it's a term of a total the other
// way that adds up, or if percentages are taken of it.
fn additive_lanes(table: Structure, sure: [Total], ranges: [Range]) -> Set<(Direction, Int)> {
  var lanes = Set<(Direction, Int)>()
  for total in sure {
    for lane, sum in table.sums_of(total) {
      if sum.parts.size > 1 and ranges[sum.total].printed != 0 and sum.is_possible(ranges) {
        lanes.add((total.direction, lane))
      }
    }

    if not total.breakdown.fit.confirms() { continue }
    crossing: Direction = if total.direction is :down { :across } else { :down }
    lanes.add((crossing, total.breakdown.total))
    for part in total.breakdown.parts { lanes.add((crossing, part.position)) }
  }

  for column in table.columns {
    if column is :explained(Explanation { basis: :share_of_column(source, _), .. }) {
      lanes.add((Direction.down, source))
    }
  }

  lanes
}

// Says whether a check is one of the sums of the total row or column at this position. One that has
// nothing but zeros, small figures, dashes and blanks doesn't count.
spec fn is_of(check: Check, total: (Direction, Size), grid: Grid) -> Bool {
  width = grid.headings.size
  check is :sum(sum, direction)
    and direction == total.0
    and width > 0
    and total.1 == if direction is :down { sum.total / width } else { sum.total % width }
    and (holds_something(sum.total, grid)
      or any term in sum.parts { holds_something(term.cell, grid) })
}

spec fn holds_something(cell: Size, grid: Grid) -> Bool {
  match grid.entry(cell) {
    :number(number) => number.value != 0
    :small(_) | :nil | :blank => false
    :withheld | :unreadable(_) => true
  }
}

// Every total row or column that has two or more sums has one that's within rounding.
pub spec fn Plan.adds_up_somewhere(self, grid: Grid, ranges: [Range]) -> Bool {
  all = @checks + @averages
  every total: (Direction, Size) {
    if all.count(check => is_of(check, total, grid)) >= 2 {
      any check in all {
        is_of(check, total, grid) and check.is_within_rounding(ranges)
      }
    }
  }
}

// Finds the total rows and columns that have two or more sums, all of them beyond rounding. A sum
// of nothing adds up whatever the total means, so it's left out.
pub fn Plan.adding_up_nowhere(self, grid: Grid, ranges: [Range]) -> Set<(Direction, Size)> {
  claim result.is_empty() == @adds_up_somewhere(grid, ranges)

  all = @checks + @averages
  var misses = Map<(Direction, Size), Int>(), adding_up = Set<(Direction, Size)>()
  for at, check in all {
    invariant every total: (Direction, Size) {
      adding_up.has(total)
        == any done in all[..at] { is_of(done, total, grid) and done.is_within_rounding(ranges) }
    }

    invariant every total: (Direction, Size) {
      adding_up.has(total)
        or (misses.get(total) else 0) == all[..at].count(done => is_of(done, total, grid))
    }

    :sum(sum, direction) = check else continue
    if check.cells().all(cell => grid.entry(cell).counts_as_zero()) { continue }
    position = if direction is :down { grid.row_of(sum.total) } else { grid.column_of(sum.total) }
    if sum.is_possible(ranges) {
      adding_up.add((direction, position))
    } else {
      misses.increment((direction, position))
    }
  }

  misses.retain((total, count) => count >= 2 and not adding_up.has(total))
  Set.of(misses.keys())
}

// Gives each cell its role. `is_all_percentages` says that the table's caption calls them so.
pub fn Plan.roles(
  self,
  table: Structure,
  precision: Precision,
  is_all_percentages: Bool,
) -> List<Role> {
  var roles = List.filled_by(table.grid.figure_count(), cell => {
    if table.is_percentage(cell) { Role.percentage } else { Role.amount }
  })

  var down = Tree(), across = Tree()
  for check in @checks {
    :sum(sum, direction) = check else continue
    edit cells = if direction is :down { down } else { across }
    cells.add(sum.total, sum.parts.map(term => term.cell))
  }

  for check in @checks {
    :sum(sum, direction) = check else continue
    is_percent = roles[sum.total] is :percentage
      or (is_all_percentages
        and table.grid.is_hundred(sum.total)
        and not table.has_its_percentages(table.grid.column_of(sum.total))
        and not precision.are_on_step(table.grid, check.cells()))
    cells = if direction is :down { down } else { across }
    if not is_percent or cells.is_part(sum.total) { continue }
    if roles[sum.total] is :amount {
      for cell in cells.descendants(sum.total) {
        if roles[cell] is :amount { roles[cell] = :percentage }
      }
    }

    roles[sum.total] = :whole
  }

  roles
}
