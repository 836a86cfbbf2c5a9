// Gathers all that's inferred about one table: its totals both ways, and its percentages.
import ./bases { Contents }
import ./checks { Direction }
import ./doubts
import ./figure { hundred }
import ./grid { Grid }
import ./items
import ./outline
import ./precision { Precision }
import ./readings { Breakdown }
import ./rounding { Range, Sum, Term }
import ./tree { Tree }
import ./unmarked

pub data Structure {
  grid: Grid,
  totals: List<Total>,
  row_tree: Tree,  // the totals that go down
  columns: List<Contents>,
  percentages: Set<Size>,  // the cells that only their total shows to be percentages
  statistics: List<Bool>,  // This says which rows are left out of the totals.
}

// A total row, whose sums go down each column, or a total column, whose sums go across each row.
pub data Total { breakdown: Breakdown, direction: Direction }

pub fn infer(take grid: Grid, precision: Precision) -> Structure {
  lenient = precision.lenient()
  judged = items.of_rows(grid, precision)
  rows = doubts.review(
    outline.infer_judged_by(items.of_rows(grid, lenient), judged),
    judged,
    grid.loose_line,
  )
  columns = bases.infer(grid, lenient, rows)
  totals = rows.map(breakdown => Total { breakdown, direction: :down })
    + total_columns(grid, precision, columns)
      .map(breakdown => Total { breakdown, direction: :across })
  statistics = items.statistic_rows(grid)
  var structure = Structure {
    grid,
    totals,
    row_tree: Tree.of(rows),
    columns,
    percentages: Set(),
    statistics,
  }

  structure.percentages = Set.of(
    structure.totals.flat_map(
      total => structure.cells_making_hundred(total, precision)
        + structure.parts_of_percentages(total)
    )
  )
  structure
}

// Makes questions of these total rows and columns, or ordinary rows of those that are mistaken.
// Percentages may have been explained by taking one for a misprint, so they're inferred again.
pub fn Structure.doubt(edit self, doubted: Set<(Direction, Size)>, precision: Precision) {
  for edit total in @totals {
    if total.breakdown.doubt is none and doubted.has((total.direction, total.breakdown.total)) {
      total.breakdown.doubt = :does_not_fit
    }
  }

  rows = unmarked.without_mistaken(
    @totals.filter(total => total.direction is :down).map(total => total.breakdown),
    items.of_rows(@grid, precision),
  )
  @totals = rows.map(breakdown => Total { breakdown, direction: :down })
    + @totals.filter(total => total.direction is :across)
  @row_tree = Tree.of(rows)
  @columns = bases.infer(@grid, precision.lenient(), rows)
}

// One total of 100 may be an amount, but if most of a row or a column of totals are, they're
// wholes.
fn Structure.cells_making_hundred(self, total: Total, precision: Precision) -> List<Size> {
  if total.breakdown.doubt is not none { return [] }
  printed = @sums_of(total).filter(sum => @grid.entry(sum.total) is :number(_))
  wholes = printed
    .filter(sum => @grid.is_hundred(sum.total))
    .filter(sum => not @has_its_percentages(@grid.column_of(sum.total)))
    .filter(sum => not @is_part_of_more(sum.total, total.direction))
  if wholes.size < 2 or 2 * wholes.size <= printed.size { return [] }
  cells = wholes.flat_map(sum => sum.parts.map(term => term.cell) + [sum.total])
  if precision.are_on_step(@grid, cells.filter(cell => not @is_percentage(cell))) {
    []
  } else {
    cells
  }
}

// The parts of a total with a % sign are neither exact counts nor rounded to a step.
fn Structure.parts_of_percentages(self, total: Total) -> List<Size> {
  if total.direction is :across { return [] }
  @sums_of(total)
    .filter(sum => @grid.entry(sum.total) is :number(number) and number.is_in_percent)
    .flat_map(sum => sum.parts.map(term => term.cell))
}

// Says whether a total of 100 is added the other way into a larger one, as a whole wouldn't be.
fn Structure.is_part_of_more(self, cell: Size, direction: Direction) -> Bool {
  (row, column) = (@grid.row_of(cell), @grid.column_of(cell))
  (position, lane) = if direction is :down { (column, row) } else { (row, column) }
  @totals.any(other => {
    other.direction != direction
      and other.breakdown.doubt is none
      and other.breakdown.parts.any(part => part.position == position)
      and @grid.entry(@cell_at(other.direction, other.breakdown.total, lane)) is :number(number)
      and number.value > hundred
  })
}

// A column holds amounts if another, which is marked as percentages or a rate, gives its shares.
// So does one that has counted cells, or is the total of such columns.
pub fn Structure.has_its_percentages(self, column: Size) -> Bool {
  @takes_in_counts(column) or @columns.size.any_below(other => {
    @columns[other] is :explained(found)
      and found.basis is :share_of_column(source, _)
      and source == column
      and items.is_marked_rate(@grid, other)
  })
}

fn Structure.takes_in_counts(self, column: Size) -> Bool {
  @grid.has_counts(column) or @totals.any(total => {
    total.direction is :across
      and total.breakdown.total == column
      and total.breakdown.parts.any(part => @takes_in_counts(part.position))
  })
}

// Amounts and percentages are never added to each other, so each kind is outlined by itself.
fn total_columns(grid: Grid, precision: Precision, columns: [Contents]) -> List<Breakdown> {
  amounts = grid.kept_columns().filter(column => columns[column] is :amounts)
  percentages = grid.kept_columns().filter(column => columns[column] is not :amounts)

  // "Price" is a rate beside "Units", but an amount beside "Tax", so the figures decide.
  choices = [amounts.filter(column => not items.is_marked_rate(grid, column)), amounts]
  outlines = choices.map(choice => outline_of(grid, choice, false, precision))
  best = if matches_in(outlines[1]) > matches_in(outlines[0]) { outlines[1] } else { outlines[0] }
  of_percentages = outline_of(grid, percentages, true, precision)

  // A column that's headed "Total" is often the total of something that isn't shown, or a product.
  (best + of_percentages).filter(
    breakdown => breakdown.doubt is none or breakdown.parts.size > 1 or breakdown.fit.is_near_miss()
  )
}

fn outline_of(
  grid: Grid,
  columns: [Size],
  are_rates: Bool,
  precision: Precision,
) -> List<Breakdown> {
  breakdowns = outline.infer(items.of_columns(grid, columns, are_rates, precision.lenient()))
  doubts.review(breakdowns, items.of_columns(grid, columns, are_rates, precision))
}

fn matches_in(breakdowns: [Breakdown]) -> Int {
  breakdowns
    .filter(breakdown => breakdown.doubt is none and breakdown.fit.confirms())
    .sum(breakdown => breakdown.fit.matches)
}

// Says whether another total takes this one in.
pub fn Structure.is_subtotal(self, total: Total) -> Bool {
  @totals.any(other => {
    other.direction == total.direction
      and other.breakdown.parts.any(part => part.position == total.breakdown.total)
  })
}

pub fn Structure.is_percentage(self, cell: Size) -> Bool {
  if @grid.aside(cell) is some(aside) { return aside.is_percentage }
  @columns[@grid.column_of(cell)] is not :amounts
    or @percentages.has(cell)
    or (@grid.entry(cell) is :number(number) and number.is_in_percent)
}

pub fn Structure.ranges(self, precision: Precision) -> List<Range> {
  precision.ranges(@grid, cell => if @is_percentage(cell) { :percentage } else { :amount })
}

// Says whether `sum` takes this total's own parts, with their signs, in one lane.
pub spec fn Structure.is_sum_of(self, sum: Sum, total: Total) -> Bool {
  width = @grid.headings.size
  lanes = if total.direction is :down { width } else { @grid.rows.size }
  sum.parts.size == total.breakdown.parts.size and any lane in 0..lanes {
    sum.total == cell_number(total.direction, total.breakdown.total, lane, width)
      and every at, part in total.breakdown.parts {
        sum.parts[at].cell == cell_number(total.direction, part.position, lane, width)
          and sum.parts[at].is_subtracted == part.is_subtracted
      }
  }
}

spec fn cell_number(direction: Direction, position: Int, lane: Int, width: Int) -> Int {
  if direction is :down { position * width + lane } else { lane * width + position }
}

// A total's sum in each lane: down each column for a total row, or across each row for a column.
pub fn Structure.sums_of(self, total: Total) -> List<Sum> {
  claim every sum in result { @is_sum_of(sum, total) }

  lanes = if total.direction is :down { @grid.all_columns() } else { @grid.all_rows() }
  lanes.map(lane => Sum {
    total: @cell_at(total.direction, total.breakdown.total, lane),
    parts: total.breakdown.parts.map(part => Term {
      cell: @cell_at(total.direction, part.position, lane),
      is_subtracted: part.is_subtracted,
    }),
  })
}

fn Structure.cell_at(self, direction: Direction, position: Size, lane: Size) -> Size {
  if direction is :down { @grid.cell(position, lane) } else { @grid.cell(lane, position) }
}
