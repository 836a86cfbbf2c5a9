// Decides what each counted cell is a percentage of, and whether that's sure enough to check.
part proofs/wholes

import ./figure { hundred }
import ./grid { Counted, Grid }
import ./groups { Group }
import ./labels
import ./overall
import ./portions { Portion }
import ./readings { Part }
import ./rounding { Range, Term }
import ./shares { Share }
import ./structure { Structure }

// What a column's cells may be percentages of. The earliest wins a tie.
pub type Whole = size | total | row_total

// What's done with one cell's percentage.
pub type Outcome =
  | of_own_whole(Portion)
  | of_group(Portion)
  | of_column_whole(Portion)
  | of_another_whole(Portion)  // This is for a total row, or a part of a section.
  | sum_of_its_parts           // This is only for a total row.
  | unworkable                 // Its whole isn't given, or could be zero.
  | column_in_question
  | row_in_question

// There's an outcome for each of the column's counted cells. It has a whole only if that's sure,
// and some cell is a percentage of it.
pub data CountedColumn { whole: Whole?, groups: List<Group>, outcomes: List<Outcome> }

// A row whose percentages all miss may hold something else, such as ages.
pub data OddRow { row: Size, misses: List<Portion> }

pub data Wholes { columns: List<CountedColumn>, odd_rows: List<OddRow> }

pub fn CountedColumn.is_in_question(self) -> Bool {
  @outcomes.any(each => each is :column_in_question)
}

pub fn Wholes.checked(self) -> List<Portion> {
  claim every portion: Portion { result.has(portion) == @has_checked(portion) }

  @columns.flat_map(column => column.outcomes.filter_map(outcome => outcome.checked()))
}

// These percentages count as checks that agree, though they aren't worked out.
pub fn Wholes.sums_of_parts(self) -> Int {
  @columns.sum(column => column.outcomes.count(outcome => outcome is :sum_of_its_parts))
}

fn Outcome.checked(self) -> Portion? {
  match self {
    :of_own_whole(portion)
      | :of_group(portion)
      | :of_column_whole(portion)
      | :of_another_whole(portion) => portion
    :sum_of_its_parts | :unworkable | :column_in_question | :row_in_question => none
  }
}

data Context {
  table: read Structure,
  grid: read Grid,
  ranges: [Range],
  counted: Map<Size, Counted>,  // by cell
  indented_rows: List<List<Size>>,
  total_rows: List<Size?>,
  total_columns: List<Size?>,
}

fn Context.new(table: Structure, ranges: [Range]) -> Context {
  Context {
    table,
    grid: table.grid,
    ranges,
    counted: Map.of(table.grid.counted.flat_map(cells => cells), each => (each.cell, each)),
    indented_rows: groups.indented_rows(table.grid),
    total_rows: overall.totals(table, :down),
    total_columns: overall.totals(table, :across),
  }
}

pub fn infer(table: Structure, ranges: [Range]) -> Wholes {
  claim result.account_for(table.grid)

  // Rule 11 of NOTES.md.
  claim every at, cells in table.grid.counted {
    if Context(table, ranges).is_honest(cells) { result.columns[at].is_blameless(ranges) }
  }

  Context(table, ranges).wholes()
}

fn Context.wholes(self) -> Wholes {
  claim result.account_for(@grid)
  claim every at, cells in @grid.counted {
    if @is_honest(cells) { result.columns[at].is_blameless(@ranges) }
  }

  columns = List.filled_by(@grid.counted.size, column => @column(column))
  odd_rows = @odd_rows(columns)
  in_question = Set.of(odd_rows.flat_map(odd => odd.misses.map(portion => portion.count)))
  Wholes { columns: columns.map(column => column.without(in_question)), odd_rows }
}

fn Context.odd_rows(self, columns: [CountedColumn]) -> List<OddRow> {
  var misses = List.filled(@grid.rows.size, List<Portion>()), fitting = Set<Size>()
  for column, found in columns {
    for at, outcome in found.outcomes {
      row = @grid.row_of(@grid.counted[column][at].cell)
      if outcome is :of_column_whole(portion) and not portion.is_possible(@ranges) {
        misses[row].push(portion)
      } else if outcome is :of_column_whole(_) | :of_another_whole(_) | :sum_of_its_parts {
        fitting.add(row)
      }
    }
  }

  @grid.all_rows()
    .filter(row => misses[row].size >= 2 and not fitting.has(row))
    .map(row => OddRow { row, misses: misses[row] })
}

fn CountedColumn.without(self, cells: Set<Size>) -> CountedColumn {
  claim result.outcomes.size == @outcomes.size and every at, outcome in result.outcomes {
    outcome == @outcomes[at] or (outcome is :row_in_question and not cells.is_empty())
  }

  outcomes: List<Outcome> = @outcomes.map(outcome => match outcome {
    :of_column_whole(portion) if cells.has(portion.count) => Outcome.row_in_question
    else => outcome
  })

  CountedColumn { ..self, outcomes }
}

fn Context.column(self, column: Size) -> CountedColumn {
  claim result.accounts_for(@grid.counted[column])
  claim every outcome in result.outcomes { outcome is not :row_in_question }
  claim if @is_honest(@grid.counted[column]) { result.is_blameless(@ranges) }

  cells = @grid.counted[column]
  others = cells.filter(cell => cell.whole is none)
  whole = @best_whole(others)
  prove if @is_honest(cells) and whole is some(best) {
    every cell in cells { cell.whole is not none or @speaks_for(cell, best) }
  }

  found = @indented_rows
    .filter_map(rows => groups.of_their_sum(rows, column, @grid, @counted, @ranges))
    .filter(group => not @all_fit(group, whole))
  grouped = Map.of(found.flat_map(group => group.portions), portion => (portion.percent, portion))

  prove every _, portion in grouped { portion.is_within_rounding(@ranges) }
  outside = others.filter(cell => not grouped.has(cell.percent))
  settled = if whole is some(best) and @is_sure(best, outside) { best } else { none }
  sections = @section_shares(column)
  outcomes = cells.map(cell => {
    if grouped.get(cell.percent) is some(portion) { return :of_group(portion) }
    outcome = @outcome(cell, settled)
    if outcome.misses(@ranges) {
      @as_section_share(cell, outcome, sections) else outcome
    } else {
      outcome
    }
  })

  CountedColumn { whole: settled, groups: found, outcomes }
}

// The totals in one column that are below 100 percent, and whose parts are all percentages of them.
// Each share has its count beside it, so this needn't guess, as `sections.could_be_shares` does.
data SectionShares {
  wholes: Map<Size, Size>,  // each part's total, by cell
  totals: Set<Size>,        // those that are one of several plain totals
}

fn Context.section_shares(self, column: Size) -> SectionShares {
  var found = SectionShares { wholes: Map(), totals: Set() }
  for total in @table.totals {
    if total.direction is :across { continue }
    whole = @grid.cell(total.breakdown.total, column)
    if @counted.get(whole) is some(own) and @ranges[own.percent].printed >= hundred { continue }
    parts =
      total.breakdown.parts.filter_map(part => @counted.get(@grid.cell(part.position, column)))
    if parts.is_empty()
        or not parts.all(
          part => @portion(part, whole) is some(portion) and portion.is_possible(@ranges)
        ) {
      continue
    }

    for part in parts { found.wholes[part.cell] = whole }
    row = @grid.rows[total.breakdown.total]
    is_plain = labels.wording(row.label) is :total
    if is_plain and row.may_be_a_section { found.totals.add(whole) }
  }

  found
}

// A cell that misses its column's whole may be a share of its section. Or it may be a section's own
// share of something that isn't printed, if the only whole that was found for it is itself.
fn Context.as_section_share(
  self,
  cell: Counted,
  missed: Outcome,
  sections: SectionShares,
) -> Outcome? {
  claim result is none | some(:unworkable)
    or (result is some(:of_another_whole(portion))
      and portion.percent == cell.percent
      and portion.is_within_rounding(@ranges))

  if sections.wholes.get(cell.cell) is some(whole)
      and @portion(cell, whole) is some(portion)
      and portion.is_possible(@ranges) {
    return :of_another_whole(portion)
  }

  is_own_whole = missed.checked() is some(portion) and portion.whole[0].cell == cell.cell
  if is_own_whole and sections.totals.size > 1 and sections.totals.has(cell.cell) {
    :unworkable
  } else {
    none
  }
}

fn Context.all_fit(self, group: Group, whole: Whole?) -> Bool {
  best = whole else return false
  group.portions.all(portion => {
    @speaks_for(@counted.get(portion.count) else panic("a group's cells are counted"), best)
  })
}

fn Context.best_whole(self, cells: [Counted]) -> Whole? {
  claim every whole: Whole {
    if (every cell in cells { @gives(whole, cell) }) and result is some(best) {
      every cell in cells { @speaks_for(cell, best) }
    }
  }

  var best: Whole? = none, most = -1
  for at, whole in Whole.all {
    invariant most <= cells.size
    invariant if best is some(chosen) and most == cells.size {
      every cell in cells { @speaks_for(cell, chosen) }
    }

    invariant every done in Whole.all[..at] {
      if not cells.is_empty() and every cell in cells { @gives(done, cell) } { most == cells.size }
    }

    fitting = @support_for(whole, cells)
    if fitting > most and @is_given(whole, cells) { (best, most) = (whole, fitting) }
  }

  best
}

fn Context.support_for(self, whole: Whole, cells: [Counted]) -> Int {
  claim 0 <= result <= cells.size
  claim if every cell in cells { @gives(whole, cell) } { result == cells.size }
  claim if result == cells.size {
    every cell in cells { @speaks_for(cell, whole) }
  }

  var support = 0
  for cell in cells {
    if @speaks_for(cell, whole) { support += 1 }
  }

  support
}

fn Context.is_given(self, whole: Whole, cells: [Counted]) -> Bool {
  cells.any(cell => @figure_for(cell, whole) is not none)
}

// 0 out of 0 can't be worked out, but that mustn't let a wrong whole beat the true one.
fn Context.speaks_for(self, cell: Counted, whole: Whole) -> Bool {
  claim if @gives(whole, cell) { result }

  given = @figure_for(cell, whole) else return false
  portion = @portion(cell, given) else return @ranges[cell.cell].printed == 0
  portion.is_possible(@ranges)
}

// A count of 0 fits any whole, so it's no evidence for one.
fn Context.is_sure(self, whole: Whole, cells: [Counted]) -> Bool {
  if not @is_given(whole, cells) { return false }
  outcomes =
    cells.filter(cell => @ranges[cell.cell].printed != 0).map(cell => @outcome(cell, whole))
  misses = outcomes.count(outcome => outcome.misses(@ranges))
  fits = outcomes.count(outcome => outcome is not :unworkable) - misses
  misses == 0 or fits > misses
}

fn Outcome.misses(self, ranges: [Range]) -> Bool {
  self is :of_column_whole(portion) and not portion.is_possible(ranges)
}

fn Context.outcome(self, cell: Counted, whole: Whole?) -> Outcome {
  claim result is not :row_in_question
  claim if result.checked() is some(portion) { portion.percent == cell.percent }
  claim if result is not :of_own_whole(_) and result.checked() is some(portion) {
    cell.whole is none
      and whole is some(settled)
      and (portion.is_within_rounding(@ranges) or not @speaks_for(cell, settled))
  }

  if cell.whole is some(own) {
    return :of_own_whole(@portion(cell, own) else return :unworkable)
  }

  settled = whole else return :column_in_question
  portion = @portion_of(cell, settled) else return @as_a_total(cell) else :unworkable
  if portion.is_possible(@ranges) { return :of_column_whole(portion) }
  @as_a_total(cell) else :of_column_whole(portion)
}

// Returns none unless the cell is in a total row, and fits in one of the ways that only those may.
fn Context.as_a_total(self, cell: Counted) -> Outcome? {
  claim result is none | some(:sum_of_its_parts)
    or (result is some(:of_another_whole(portion))
      and portion.percent == cell.percent
      and portion.is_within_rounding(@ranges))

  row = @grid.row_of(cell.cell)
  sums = @table.totals
    .filter(total => total.direction is :down and total.breakdown.total == row)
    .map(total => total.breakdown)
    .filter(breakdown => breakdown.doubt != :is_partial)
  if sums.is_empty() { return none }

  for whole in Whole.all {
    if @portion_of(cell, whole) is some(portion) and portion.is_possible(@ranges) {
      return :of_another_whole(portion)
    }
  }

  if sums.any(breakdown => @is_sum_of(cell, breakdown.parts)) { :sum_of_its_parts } else { none }
}

fn Context.is_sum_of(self, total: Counted, parts: [Part]) -> Bool {
  percents = parts.filter_map(part => {
    cell = try @counted.get(@grid.cell(part.position, @grid.column_of(total.cell)))
    Term { cell: cell.percent, is_subtracted: part.is_subtracted }
  })

  not percents.is_empty()
    and rounding.add_up(percents, @ranges).printed == @ranges[total.percent].printed
}

fn Context.portion_of(self, cell: Counted, whole: Whole) -> Portion? {
  @portion(cell, try @figure_for(cell, whole))
}

// Returns none if the table doesn't give this whole.
fn Context.figure_for(self, cell: Counted, whole: Whole) -> Size? {
  (row, column) = (@grid.row_of(cell.cell), @grid.column_of(cell.cell))
  found = match whole {
    :size => try @grid.sizes[column]
    :total => @grid.cell(try @total_rows[row], column)
    :row_total => @grid.cell(row, try @total_columns[column])
  }

  if @grid.entry(found) is :number(_) and not @table.is_percentage(found) { found } else { none }
}

// Returns none if the whole could be zero.
fn Context.portion(self, cell: Counted, whole: Size) -> Portion? {
  terms: List<Term> = [Term { cell: whole }]
  portion = Portion { percent: cell.percent, count: cell.cell, whole: Frozen.of(terms) }
  if portion.work_out(@ranges) is none { none } else { portion }
}
