// Decides which of a table's sums and percentages are sure enough to check.
import ./bases { Explanation }
import ./checks { Check, Direction }
import ./figure { hundred }
import ./fit { Tally }
import ./grid { Grid }
import ./items
import ./labels
import ./precision { Precision, Role }
import ./rounding { Range, Sum }
import ./sections
import ./shares { Share }
import ./structure { Structure, Total }
import ./tree { Tree }

pub data Plan {
  checks: List<Check> = [],
  averages: List<Check> = [],    // Each is a question: it may be a wrong sum, or not a sum at all.
  incomplete: List<Check> = [],  // Each needs a figure that isn't known.
  rates: List<Check> = [],       // These aren't sums, though they're in a total's row or column.
}

pub type Treatment = check | ask | incomplete | rate | nothing

// Says whether a check comes from structure that isn't in doubt.
pub spec fn is_sure(check: Check, table: Structure) -> Bool {
  match check {
    :sum(sum, direction) => any total in table.totals {
      total.breakdown.doubt is none and total.direction == direction and table.is_sum_of(sum, total)
    }
    :share(share) => any column in table.columns {
      column is :explained(found) and found.shares.has(share)
    }
    :portion(_) => false  // `wholes` decides about these.
  }
}

pub fn make(table: Structure, precision: Precision) -> Plan {
  claim every check in result.checks { is_sure(check, table) }

  // A withheld or unreadable figure is never added as a zero, and a small one is never the total.
  claim every check in result.checks {
    if check is :sum(sum, _) { are_known(sum, table.grid) }
  }

  ranges = table.ranges(precision.lenient())
  sure = table.totals.filter(total => total.breakdown.doubt is none)
  additive = additive_lanes(table, sure, ranges)

  var plan = Plan {}
  for total in sure {
    for lane, sum in table.sums_of(total) {
      check = Check.sum(sum, total.direction)

      // Where several of a total's sums look like averages, they aren't each a misprint.
      is_additive = total.breakdown.fit.averages <= 1 and additive.has((total.direction, lane))
      match treatment(table, sum, total, ranges, is_additive) {
        :check => plan.checks.push(check)
        :ask => plan.averages.push(check)
        :incomplete => plan.incomplete.push(check)
        :rate => plan.rates.push(check)
        :nothing => {}
      }
    }
  }

  for column in table.columns {
    if column is :explained(found) {
      plan.checks.append(found.shares.map(share => Check.share(share)))
    }
  }

  plan
}

// A lane is known to hold amounts if one of its sums adds up, if it's a term of a total the other
// way that adds up, or if percentages are taken of it.
fn additive_lanes(table: Structure, sure: [Total], ranges: [Range]) -> Set<(Direction, Int)> {
  var lanes = Set<(Direction, Int)>()
  for total in sure {
    for lane, sum in table.sums_of(total) {
      if sum.parts.size > 1 and ranges[sum.total].printed != 0 and sum.is_possible(ranges) {
        lanes.add((total.direction, lane))
      }
    }

    if not total.breakdown.fit.confirms() { continue }
    crossing: Direction = if total.direction is :down { :across } else { :down }
    lanes.add((crossing, total.breakdown.total))
    for part in total.breakdown.parts { lanes.add((crossing, part.position)) }
  }

  for column in table.columns {
    if column is :explained(Explanation { basis: :share_of_column(source, _), .. }) {
      lanes.add((Direction.down, source))
    }
  }

  lanes
}

pub spec fn are_known(sum: Sum, grid: Grid) -> Bool {
  grid.entry(sum.total) is :number(_) | :nil and every term in sum.parts {
    grid.entry(term.cell) is :number(_) | :small(_) | :nil | :blank
  }
}

pub fn treatment(
  table: Structure,
  sum: Sum,
  of: Total,
  ranges: [Range],
  is_additive: Bool,
) -> Treatment {
  claim if result is :check | :ask { are_known(sum, table.grid) }

  grid = table.grid
  parts = sum.parts.map(term => term.cell)
  if grid.entry(sum.total) is :blank or parts.all(cell => grid.entry(cell) is :blank) {
    return :nothing
  }

  if grid.entry(sum.total) is :small(_)
      or (parts + [sum.total]).any(cell => grid.entry(cell) is :withheld | :unreadable(_)) {
    return :incomplete
  }

  total = ranges[sum.total]
  if table.statistics[grid.row_of(sum.total)] {
    return if table.is_percentage(sum.total) and grid.is_hundred(sum.total) {
      :check
    } else {
      :nothing
    }
  }

  column = grid.column_of(sum.total)
  if of.direction is :down and table.columns[column] is :explained(found) {
    return of_shares(table, found, sum, of, ranges)
  }

  if of.direction is :down and of_section_shares(table, sum, of, ranges) is some(choice) {
    return choice
  }

  var tally = Tally {}
  for term in sum.parts {
    if grid.entry(term.cell) is not :blank {
      tally.add(:known(ranges[term.cell]), term.is_subtracted)
    }
  }

  if total.overlaps(tally.reach) { return :check }
  if table.is_percentage(sum.total) { return of_wrong_percentage(table, sum, of, tally, ranges) }
  if is_of_unmarked_shares(table, sum, of.direction)
      and tally.surrounds(total)
      and of_wrong_percentage(table, sum, of, tally, ranges) is :ask {
    return :ask
  }

  // A dash in a total's place may only mean that there's no total.
  may_be_no_sum = tally.surrounds(total) or grid.entry(sum.total) is :nil
  if is_additive or not may_be_no_sum { return :check }
  if of.direction is :down and items.is_marked_rate(grid, column) { return :rate }
  if tally.distance(total) <= fit.near { :check } else { :ask }
}

// True of a total of 100 that only the word "share" above it suggests is a percentage.
pub fn is_of_unmarked_shares(table: Structure, sum: Sum, direction: Direction) -> Bool {
  direction is :down
    and not table.is_percentage(sum.total)
    and table.grid.is_hundred(sum.total)
    and not table.grid.has_counts(table.grid.column_of(sum.total))
    and labels.names_a_share(table.grid.headings[table.grid.column_of(sum.total)])
}

// Decides about a percentage that isn't the sum of its parts, which is often as it should be.
fn of_wrong_percentage(
  table: Structure,
  sum: Sum,
  of: Total,
  parts: Tally,
  ranges: [Range],
) -> Treatment {
  total = ranges[sum.total]

  // Parts that make 100 are shares of their subtotal, which may be a share of something else.
  is_far_from_hundred = shares.make_hundred(parts.reach) and parts.distance(total) > fit.near
  if is_far_from_hundred and table.is_subtotal(of) and total.printed < hundred { return :rate }
  if not parts.surrounds(total) {
    return if is_far_from_hundred { :ask } else { :check }
  }

  // A rate and its parts may look like a whole by chance, so the total's other sums have a say.
  if not is_of_a_whole(sum, table.grid, ranges) { return :rate }
  all = table.sums_of(of).filter(each => each.total == sum.total or table.is_percentage(each.total))
  has_a_whole = all.any(each => table.grid.is_hundred(each.total) and each.is_possible(ranges))
  if all.size == 1 or has_a_whole { :ask } else { :rate }
}

// Says whether the parts make 100, or the total is 100 and they don't just repeat it.
fn is_of_a_whole(sum: Sum, grid: Grid, ranges: [Range]) -> Bool {
  shares.make_hundred(rounding.add_up(sum.parts, ranges))
    or (grid.is_hundred(sum.total)
      and sum.parts.any(term => 0 < ranges[term.cell].printed and not grid.is_hundred(term.cell)))
}

// Shares add up only if they're all of the same whole, or if their total is that whole.
fn of_shares(
  table: Structure,
  found: Explanation,
  sum: Sum,
  of: Total,
  ranges: [Range],
) -> Treatment {
  if found.basis is not :share_of_column(_, _) { return :rate }
  wholes = Map.of(found.shares, share => (share.percent, share.whole))
  of_parts = sum.parts.filter_map(term => wholes.get(term.cell))
  whole = of_parts.first() else return :rate
  if of_parts.any(other => other != whole) { return :rate }
  if table.grid.row_of(whole) != table.grid.row_of(sum.total) {
    return if wholes.get(sum.total) == whole { :check } else { :rate }
  }

  total = ranges[sum.total]
  if table.grid.is_hundred(sum.total) { return :check }
  if wholes.has(sum.total) { return :rate }
  if total.printed == rounding.add_up(sum.parts, ranges).printed { return :check }
  of_own_percentage(table, sum, of, ranges) else :check
}

// Decides about a total row's figure that's below 100, if its parts make 100 and it isn't their
// sum.
fn of_section_shares(table: Structure, sum: Sum, of: Total, ranges: [Range]) -> Treatment? {
  (total, parts) = (ranges[sum.total], rounding.add_up(sum.parts, ranges))
  if total.overlaps(parts) or not sections.could_be_shares(total, parts) { return none }
  if table.is_percentage(sum.total) { return of_own_percentage(table, sum, of, ranges) }

  // A column may give too few shares to show that it holds percentages.
  grid = table.grid
  has_a_source = grid.all_columns().any(source => sum.parts.all(term => {
    share = Share {
      percent: term.cell,
      part: grid.cell(grid.row_of(term.cell), source),
      whole: grid.cell(of.breakdown.total, source),
    }

    share.part != share.percent and share.work_out(ranges) is not none and share.is_possible(ranges)
  }))

  if has_a_source and of_own_percentage(table, sum, of, ranges) is not none { :ask } else { none }
}

// Decides about the percentage of a total row whose parts are shares of it. A section's may be of a
// whole that isn't printed. Returns none for the total of the whole table.
fn of_own_percentage(table: Structure, sum: Sum, of: Total, ranges: [Range]) -> Treatment? {
  column = table.grid.column_of(sum.total)
  if sections.has_a_larger_whole(
    of.breakdown.total, column, table.grid, table.row_tree, table.statistics,
  ) {
    return :rate
  }

  // "North" or "Subtotal" may be the only section that's shown.
  label = table.grid.rows[of.breakdown.total].label
  may_be_one = not label.is_empty() and labels.wording(label) is :ordinary | :subtotal
  if may_be_one and ranges[sum.total].printed < hundred and not sum.is_possible(ranges) {
    :ask
  } else {
    none
  }
}

// Says whether a check is one of the sums of the total row or column at this position. One that has
// nothing but zeros, small figures, dashes and blanks doesn't count.
spec fn is_of(check: Check, total: (Direction, Size), grid: Grid) -> Bool {
  width = grid.headings.size
  check is :sum(sum, direction)
    and direction == total.0
    and width > 0
    and total.1 == if direction is :down { sum.total / width } else { sum.total % width }
    and (holds_something(sum.total, grid)
      or any term in sum.parts { holds_something(term.cell, grid) })
}

spec fn holds_something(cell: Size, grid: Grid) -> Bool {
  match grid.entry(cell) {
    :number(number) => number.value != 0
    :small(_) | :nil | :blank => false
    :withheld | :unreadable(_) => true
  }
}

// Every total row or column that has two or more sums has one that's within rounding.
pub spec fn Plan.adds_up_somewhere(self, grid: Grid, ranges: [Range]) -> Bool {
  all = @checks + @averages
  every total: (Direction, Size) {
    if all.count(check => is_of(check, total, grid)) >= 2 {
      any check in all {
        is_of(check, total, grid) and check.is_within_rounding(ranges)
      }
    }
  }
}

// Finds the total rows and columns that have two or more sums, all of them beyond rounding. A sum
// of nothing adds up whatever the total means, so it's left out.
pub fn Plan.adding_up_nowhere(self, grid: Grid, ranges: [Range]) -> Set<(Direction, Size)> {
  claim result.is_empty() == @adds_up_somewhere(grid, ranges)

  all = @checks + @averages
  var misses = Map<(Direction, Size), Int>(), adding_up = Set<(Direction, Size)>()
  for at, check in all {
    invariant every total: (Direction, Size) {
      adding_up.has(total)
        == any done in all[..at] { is_of(done, total, grid) and done.is_within_rounding(ranges) }
    }

    invariant every total: (Direction, Size) {
      adding_up.has(total)
        or (misses.get(total) else 0) == all[..at].count(done => is_of(done, total, grid))
    }

    :sum(sum, direction) = check else continue
    if check.cells().all(cell => grid.entry(cell).counts_as_zero()) { continue }
    position = if direction is :down { grid.row_of(sum.total) } else { grid.column_of(sum.total) }
    if sum.is_possible(ranges) {
      adding_up.add((direction, position))
    } else {
      misses.increment((direction, position))
    }
  }

  misses.retain((total, count) => count >= 2 and not adding_up.has(total))
  Set.of(misses.keys())
}

// Gives each cell its role. `is_all_percentages` says that the table's caption calls them so.
pub fn Plan.roles(
  self,
  table: Structure,
  precision: Precision,
  is_all_percentages: Bool,
) -> List<Role> {
  var roles = List.filled_by(table.grid.figure_count(), cell => {
    if table.is_percentage(cell) { Role.percentage } else { Role.amount }
  })

  var down = Tree(), across = Tree()
  for check in @checks {
    :sum(sum, direction) = check else continue
    edit cells = if direction is :down { down } else { across }
    cells.add(sum.total, sum.parts.map(term => term.cell))
  }

  for check in @checks {
    :sum(sum, direction) = check else continue
    is_percent = roles[sum.total] is :percentage
      or (is_all_percentages
        and table.grid.is_hundred(sum.total)
        and not table.has_its_percentages(table.grid.column_of(sum.total))
        and not precision.are_on_step(table.grid, check.cells()))
    cells = if direction is :down { down } else { across }
    if not is_percent or cells.is_part(sum.total) { continue }
    if roles[sum.total] is :amount {
      for cell in cells.descendants(sum.total) {
        if roles[cell] is :amount { roles[cell] = :percentage }
      }
    }

    roles[sum.total] = :whole
  }

  roles
}
