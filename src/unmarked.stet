// One patient can be in several rows, so a row of counted cells needn't be the sum of any others.
import ./checks { Check }
import ./doubts
import ./figure { hundred }
import ./grid { Grid }
import ./items { Items }
import ./labels
import ./readings { Breakdown, Doubt, Part }
import ./rounding { Range }
import ./tree { Tree }

// Neither the label nor the percentages of an unmarked row say that it's a total.
pub spec fn is_unmarked(row: Int, grid: Grid) -> Bool {
  grid.rows.get(row) is some(found)
    and not found.label.is_empty()
    and labels.wording(found.label) is :ordinary
    and has_a_portion(row, grid)
}

// Says whether a row has a counted cell whose percentage isn't 100.
spec fn has_a_portion(row: Int, grid: Grid) -> Bool {
  width = grid.headings.size
  any cells in grid.counted {
    any each in cells {
      width > 0
        and each.cell / width == row
        and grid.entry(each.percent) is :number(percent)
        and percent.value != hundred
    }
  }
}

// Says whether a check takes an unmarked row for the sum of other rows.
pub spec fn is_its_sum(check: Check, grid: Grid) -> Bool {
  width = grid.headings.size
  check is :sum(sum, :down) and width > 0 and is_unmarked(sum.total / width, grid)
}

pub fn rows(grid: Grid) -> Set<Size> {
  claim every row: Size { result.has(row) == is_unmarked(row, grid) }

  candidates = rows_with_portions(grid)
  var unmarked = Set<Size>()
  for at, row in grid.rows {
    invariant every other: Size {
      unmarked.has(other) == (other < at and is_unmarked(other, grid))
    }

    if candidates.has(at) and not row.label.is_empty() and labels.wording(row.label) is :ordinary {
      unmarked.add(at)
    }
  }

  unmarked
}

fn rows_with_portions(grid: Grid) -> Set<Size> {
  claim every row: Size { result.has(row) == has_a_portion(row, grid) }

  var found = Set<Size>()
  for cells in grid.counted {
    for each in cells {
      if grid.entry(each.percent) is :number(percent) and percent.value != hundred {
        found.add(grid.row_of(each.cell))
      }
    }
  }

  found
}

// Says for each check whether it's an unmarked row's sum.
pub fn sums_among(checks: [Check], grid: Grid) -> List<Bool> {
  claim result.size == checks.size
  claim every at, check in checks { result[at] == is_its_sum(check, grid) }

  unmarked = rows(grid)
  checks.map(check => check is :sum(sum, :down) and unmarked.has(grid.row_of(sum.total)))
}

pub fn failing_rows(checks: [Check], grid: Grid, ranges: [Range]) -> List<Size> {
  claim if result.is_empty() {
    every check in checks {
      if is_its_sum(check, grid) { check.is_within_rounding(ranges) }
    }
  }

  are_theirs = sums_among(checks, grid)
  var failing = List<Size>()
  for at, check in checks {
    if are_theirs[at] and not check.is_possible(ranges) {
      failing.push(grid.row_of(check.subject()))
    }
  }

  failing
}

// From here on, `table` has the precision that the sums will be judged by.
fn is_missing(breakdown: Breakdown, table: Items) -> Bool {
  table.at(breakdown.total).is_unmarked
    and (breakdown.doubt == :does_not_fit or doubts.misses(breakdown, table))
}

// True of an unmarked row that was taken for a total, but is just an ordinary row.
pub fn is_mistaken(breakdown: Breakdown, table: Items) -> Bool {
  is_missing(breakdown, table) and not heads_its_parts(breakdown, table)
}

fn heads_its_parts(breakdown: Breakdown, table: Items) -> Bool {
  last = breakdown.parts.last() else return false
  breakdown.total < last.position < end_of_rows_under(breakdown.total, table)
}

// Rows that are indented under a later heading aren't this row's.
fn end_of_rows_under(position: Size, table: Items) -> Int {
  indent = table.at(position).indent
  next = table.after(position)
    .first_where(item => item.kind is :figures | :heading and item.indent <= indent)?.position
  next else Int.max_value()
}

// For an unmarked row that heads its parts. Those after "of which" needn't add up.
pub fn doubt_about(breakdown: Breakdown, table: Items) -> Doubt? {
  if not is_missing(breakdown, table) { return none }
  next = try table.after(breakdown.total).first()
  if labels.is_partial_list(next.label) { :is_partial } else { :does_not_fit }
}

// Takes the mistaken rows for ordinary ones. Their parts pass to any total that took them in.
pub fn without_mistaken(breakdowns: [Breakdown], table: Items) -> List<Breakdown> {
  mistaken = tree_of_mistaken(breakdowns, table)
  breakdowns.filter(breakdown => not is_mistaken(breakdown, table)).map(breakdown => {
    if not breakdown.parts.any(part => mistaken.is_total(part.position)) { return breakdown }
    freed = freed_from(breakdown, mistaken, table)
    parts = (breakdown.parts + taken_in(freed, breakdown, table)).sorted_by(part => part.position)

    // If it misses, that may be only because it has lost a subtotal.
    doubt: Doubt? = match breakdown.doubt {
      some(:is_partial | :rests_on_figures) => breakdown.doubt
      _ if doubts.misses(Breakdown { ..breakdown, parts }, table) => :does_not_fit
      some(:does_not_fit | :averages) => none
      else => breakdown.doubt
    }

    fit = doubts.fit_of(breakdown.total, parts, table)
    Breakdown { total: breakdown.total, parts, doubt, fit, freed: breakdown.freed + freed }
  })
}

fn tree_of_mistaken(breakdowns: [Breakdown], table: Items) -> Tree {
  Tree.of(breakdowns.filter(breakdown => is_mistaken(breakdown, table)))
}

// The rows that a total took in only by way of mistaken subtotals.
fn freed_from(breakdown: Breakdown, mistaken: Tree, table: Items) -> List<Part> {
  breakdown.parts
    .flat_map(part => mistaken.descendants(part.position))
    .map(position => Part { position, is_subtracted: table.at(position).is_subtracted })
}

// A total takes in the freed rows if its label or their place says so. An unmarked one that doesn't
// head them has been found to add up as it is.
fn taken_in(freed: [Part], breakdown: Breakdown, table: Items) -> List<Part> {
  total = table.at(breakdown.total)
  if heads_its_parts(breakdown, table) {
    end = end_of_rows_under(breakdown.total, table)
    return freed.filter(part => part.position < end)
  }

  reach = breakdown.parts.map(part => (part.position - breakdown.total).abs()).max() else 0
  are_among_parts = freed.any(part => (part.position - breakdown.total).abs() < reach)
  if total.wording is not :ordinary or (are_among_parts and not total.is_unmarked) {
    freed
  } else {
    []
  }
}

// Says whether the mistaken rows were meant for subtotals all the same. They were if the table
// begins with indented rows, or if a total comes nearer with them than with their parts as well.
pub fn were_meant(breakdowns: [Breakdown], table: Items) -> Bool {
  lines = table.list.filter(item => item.kind is :figures | :heading)
  if lines.any(item => item.indent < lines[0].indent) { return true }
  mistaken = tree_of_mistaken(breakdowns, table)
  breakdowns.any(breakdown => {
    freed = freed_from(breakdown, mistaken, table)
    if freed.is_empty() or is_mistaken(breakdown, table) { return false }
    without = doubts.tallies_of(breakdown.parts, table)
    with_freed = doubts.tallies_of(breakdown.parts + freed, table)
    without.size.any_below(lane => {
      table.at(breakdown.total).values[lane] is :known(total)
        and (total.printed - without[lane].reach.printed).abs()
          < (total.printed - with_freed[lane].reach.printed).abs()
    })
  })
}

// A row that's broken down several times is asked about once. Its breakdowns are found going up.
pub fn asked_once(breakdowns: [Breakdown], table: Items) -> List<Breakdown> {
  var asked = Set<Size>(), kept = List<Breakdown>()
  for breakdown in reverse breakdowns {
    if breakdown.doubt != :is_partial and is_missing(breakdown, table) {
      if asked.has(breakdown.total) { continue }
      asked.add(breakdown.total)
    }

    kept.push(breakdown)
  }

  kept.reversed()
}
