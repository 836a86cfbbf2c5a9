// Finds the columns that hold percentages, and what each is a percentage of.
import ./checks { Check }
import ./figure { hundred, ticks_in_one }
import ./grid { Grid }
import ./items
import ./labels
import ./outline
import ./precision { Precision }
import ./readings { Breakdown }
import ./rounding { Range, Term }
import ./sections
import ./shares { Share }
import ./tree { Tree }

// Which row a share of a column is taken of.
pub type Scope =
  | top_total
  | nearest_total
  | marked_row  // the one whose percentage is 100

pub type Basis =
  | share_of_column(column: Size, scope: Scope)
  | ratio(part: Size, whole: Size)
  | change(from: Size, to: Size)

pub data Explanation { basis: Basis, shares: List<Share>, matches: Int, misses: Int }

// What a column holds.
pub type Contents =
  | amounts
  | explained(Explanation)
  | unexplained(guess: Explanation?)  // percentages whose source isn't clear

// What every guess about a table's percentages is tried against.
data Context {
  grid: read Grid,
  rows: List<Size>,  // those that may have a percentage
  tree: Tree,
  ranges: List<Range>,
  rebuilt: List<Range>,       // Here each total that's wrong is replaced by the sum of its parts.
  section_totals: Set<Size>,  // the cells that miss their sums, as section shares would explain
}

pub fn infer(grid: Grid, precision: Precision, breakdowns: [Breakdown]) -> List<Contents> {
  marked = List.filled_by(grid.headings.size, column => items.is_marked_percent(grid, column))
  is_rate = List.filled_by(grid.headings.size, column => items.is_marked_rate(grid, column))
  context = context_of(grid, precision, breakdowns, marked)
  var columns = List<Contents>()
  for column, is_marked in marked {
    if grid.has_counts(column)
        or grid.removed_columns.has(column)
        or (not is_marked and not context.could_be_percentages(column, breakdowns, precision)) {
      columns.push(:amounts)
      continue
    }

    sources = grid.kept_columns().filter(
      other => other != column and not marked[other] and (is_rate[column] or not is_rate[other])
    )
    found = verdict(context.explanations(column, sources), is_marked)
    is_chance = not is_marked and found is :explained(best) and not context.is_telling(best)
    columns.push(if is_chance { :amounts } else { found })
  }

  columns
}

fn context_of(
  grid: Grid,
  precision: Precision,
  breakdowns: [Breakdown],
  marked: [Bool],
) -> Context {
  statistics = items.statistic_rows(grid)
  rows = grid.all_rows().filter(row => grid.rows[row].kind is :figures and not statistics[row])
  ranges =
    precision.ranges(grid, cell => if marked[grid.column_of(cell)] { :percentage } else { :amount })
  var rebuilt = copy ranges, section_totals = Set<Size>()
  for breakdown in breakdowns {
    for column in 0..grid.headings.size {
      reach = rounding.add_up(terms_of(breakdown, column, grid), ranges)
      total = grid.cell(breakdown.total, column)
      if reach.overlaps(ranges[total]) { continue }
      has_shares = grid.rows[breakdown.total].may_be_a_section
        and sections.could_be_shares(ranges[total], reach)
      if has_shares { section_totals.add(total) }
      if breakdown.doubt is none and not (has_shares and marked[column]) { rebuilt[total] = reach }
    }
  }

  Context { grid, rows, tree: Tree.of(breakdowns), ranges, rebuilt, section_totals }
}

// An unmarked column is suspected if its heading suggests a rate, or if a total in it is 100, or
// if a sure one isn't the sum of its parts and is less than one of them, or if a section's parts
// make 100 and its total is less. A total column and its parts may come to 100 like any other
// amount.
fn Context.could_be_percentages(
  self,
  column: Size,
  breakdowns: [Breakdown],
  precision: Precision,
) -> Bool {
  is_on_step = precision.are_on_step(@grid, @rows.map(row => @grid.cell(row, column)))
  is_total = labels.wording(@grid.headings[column]) is :total | :subtotal | :grand_total
  labels.names_a_rate(@grid.headings[column]) or breakdowns.any(breakdown => {
    total = @ranges[@grid.cell(breakdown.total, column)]
    parts = terms_of(breakdown, column, @grid)
    is_sum = total.overlaps(rounding.add_up(parts, @ranges))
    is_part_of_more = @tree.parent(breakdown.total) is some(parent)
      and @ranges[@grid.cell(parent, column)].printed > hundred
    (@is_hundred(breakdown.total, column)
        and not is_on_step
        and not is_part_of_more
        and not is_total
        and not is_added_across(@grid, column, precision))
      or @section_totals.has(@grid.cell(breakdown.total, column))
      or (breakdown.doubt is none
        and not is_sum
        and parts.any(part => @ranges[part.cell].printed > total.printed))
  })
}

fn is_added_across(grid: Grid, column: Size, precision: Precision) -> Bool {
  amounts = grid.kept_columns().filter(other => not items.is_marked_rate(grid, other))
  outline.infer(items.of_columns(grid, amounts, false, precision)).any(breakdown => {
    breakdown.fit.confirms()
      and breakdown.parts.size > 1
      and breakdown.parts.any(part => part.position == column)
  })
}

fn terms_of(breakdown: Breakdown, column: Size, grid: Grid) -> List<Term> {
  breakdown.parts.map(part => Term {
    cell: grid.cell(part.position, column),
    is_subtracted: part.is_subtracted,
  })
}

// The simplest and nearest bases come first, and win a tie. A large subtotal may be so near the
// total that its shares fit both, and then it goes by whether they make 100.
fn Context.explanations(self, column: Size, sources: [Size]) -> List<Explanation> {
  nearest = sources.sorted_by(source => (source > column, (source - column).abs()))
  has_inner_section =
    @rows.any(row => @tree.is_part(row) and @section_totals.has(@grid.cell(row, column)))
  scopes: List<Scope> = if has_inner_section {
    [:nearest_total, :top_total, :marked_row]
  } else {
    Scope.all
  }

  var bases = nearest.flat_map(source => scopes.map(scope => Basis.share_of_column(source, scope)))
  for first in nearest {
    for second in nearest {
      if first != second {
        bases.extend([Basis.ratio(first, second), Basis.change(second, first)])
      }
    }
  }

  bases.filter_map(basis => @try_basis(column, basis))
}

// Returns none as soon as most rows have disagreed.
fn Context.try_basis(self, column: Size, basis: Basis) -> Explanation? {
  var explanation = Explanation { basis, shares: [], matches: 0, misses: 0 }
  for row in @rows {
    share = @share_in(row, column, basis) else continue
    if share.work_out(@ranges) is none { continue }
    explanation.shares.push(share)
    if not share.is_possible(@ranges) and not share.is_possible(@rebuilt) {
      explanation.misses += 1
      if explanation.misses > 2 * explanation.matches + patience { return none }
    } else if @ranges[share.percent].printed != 0 and @ranges[share.percent].printed != hundred {
      explanation.matches += 1
    }
  }

  if explanation.matches > 0 { explanation } else { none }
}

// A basis survives this many misprints at the top of its column.
const patience = 3

// Short figures could give almost any percentage, so a match shows something only if it's the one
// that a calculator gives, or if the figures narrow it down to this.
const telling_width: i128 = 3 * ticks_in_one

fn Context.is_telling(self, explanation: Explanation) -> Bool {
  telling = explanation.shares.count(share => {
    (check, percent) = (Check.share(share), @ranges[share.percent].printed)
    worked_out = check.work_out(@ranges)
    is_narrow = worked_out.high - worked_out.low <= telling_width and check.is_possible(@ranges)
    percent != 0 and percent != hundred and (is_narrow or check.is_exact(@ranges))
  })

  telling >= 2
}

fn Context.share_in(self, row: Size, column: Size, basis: Basis) -> Share? {
  percent = @grid.cell(row, column)
  share = match basis {
    :share_of_column(source, scope) => Share {
      percent,
      part: @grid.cell(row, source),
      whole: @grid.cell(try @whole_row(row, column, scope), source),
    }
    :ratio(part, whole) => Share {
      percent,
      part: @grid.cell(row, part),
      whole: @grid.cell(row, whole),
    }
    :change(from, to) => Share {
      percent,
      part: @grid.cell(row, to),
      whole: @grid.cell(row, from),
      is_change: true,
    }
  }

  are_printed = @grid.entry(percent) is :number(_)
    and @grid.entry(share.part) is :number(_) | :nil
    and @grid.entry(share.whole) is :number(_)
  if are_printed { share } else { none }
}

fn Context.whole_row(self, row: Size, column: Size, scope: Scope) -> Size? {
  match scope {
    :nearest_total => @tree.parent(row)
    :top_total => @tree.ancestors(row).last()
    :marked_row => {
      if @is_hundred(row, column) { return none }
      @tree.ancestors(row).first_where(other => @is_hundred(other, column))
        else @rows.first_items(1)
          .first_where(first => @is_hundred(first, column) and not @is_section_share(first, column))
    }
  }
}

fn Context.is_hundred(self, row: Size, column: Size) -> Bool {
  @grid.rows[row].entries[column].is_hundred()
}

// A section's only row is 100 percent of it, and isn't the whole for the other rows.
fn Context.is_section_share(self, row: Size, column: Size) -> Bool {
  @tree.parent(row) is some(parent) and @section_totals.has(@grid.cell(parent, column))
}

// With no percent sign or heading to go by, the figures have to be more convincing.
fn verdict(explanations: [Explanation], is_marked: Bool) -> Contents {
  best = explanations.max_by(each => (each.matches - each.misses, each.matches))
    else return if is_marked { :unexplained(none) } else { :amounts }
  has_rival = best.misses > 0 and explanations.any(other => {
    other.matches == best.matches and other.misses == best.misses and other.shares != best.shares
  })

  if is_marked {
    if best.matches >= 2 * best.misses and not has_rival {
      :explained(best)
    } else {
      :unexplained(if best.matches >= best.misses { best } else { none })
    }
  } else if best.matches >= 2 and best.matches >= 3 * best.misses and not has_rival {
    :explained(best)
  } else {
    :amounts
  }
}
