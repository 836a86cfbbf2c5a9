// Decides what's done with one of a total's sums, since not all that's in a total row is a sum.
import ./bases { Explanation }
import ./checks { Direction }
import ./figure { hundred }
import ./fit { Tally }
import ./grid { Grid }
import ./items
import ./labels
import ./rounding { Range, Sum }
import ./sections
import ./shares { Share }
import ./structure { Structure, Total }

pub type Treatment = check | ask | incomplete | rate | nothing

// A sum whose figures are all known. Its total is at `row` and `column`.
data Case {
  table: read Structure,
  grid: read Grid,
  ranges: [Range],
  of: read Total,
  sum: read Sum,
  row: Size,
  column: Size,
  total: Range,
  parts: Tally,
}

pub spec fn are_known(sum: Sum, grid: Grid) -> Bool {
  grid.entry(sum.total) is :number(_) | :nil and every term in sum.parts {
    grid.entry(term.cell) is :number(_) | :small(_) | :nil | :blank
  }
}

pub fn choose(
  table: Structure,
  sum: Sum,
  of: Total,
  ranges: [Range],
  is_additive: Bool,
) -> Treatment {
  claim if result is :check | :ask { are_known(sum, table.grid) }

  grid = table.grid
  parts = sum.parts.map(term => term.cell)
  if grid.entry(sum.total) is :blank or parts.all(cell => grid.entry(cell) is :blank) {
    return :nothing
  }

  if grid.entry(sum.total) is :small(_)
      or (parts + [sum.total]).any(cell => grid.entry(cell) is :withheld | :unreadable(_)) {
    return :incomplete
  }

  Case(table, sum, of, ranges).treatment(is_additive)
}

fn Case.new(table: Structure, sum: Sum, of: Total, ranges: [Range]) -> Case {
  grid = table.grid
  var parts = Tally {}
  for term in sum.parts {
    if grid.entry(term.cell) is not :blank {
      parts.add(:known(ranges[term.cell]), term.is_subtracted)
    }
  }

  (row, column) = (grid.row_of(sum.total), grid.column_of(sum.total))
  Case { table, grid, ranges, of, sum, row, column, total: ranges[sum.total], parts }
}

fn Case.treatment(self, is_additive: Bool) -> Treatment {
  if @table.statistics[@row] { return @of_statistics() }
  if @of.direction is :down and @table.columns[@column] is :explained(found) {
    return @of_explained(found)
  }

  if @adds_up() { return :check }
  if @table.is_percentage(@sum.total) {
    @of_missed_percentage()
  } else {
    @of_missed_amount(is_additive)
  }
}

fn Case.adds_up(self) -> Bool { @total.overlaps(@parts.reach) }
fn Case.is_near(self) -> Bool { @parts.distance(@total) <= fit.near }
fn Case.could_be_shares(self) -> Bool { sections.could_be_shares(@total, @parts.reach) }

// A row such as "% of total" should make 100 across, but one such as "Growth" needn't add up.
fn Case.of_statistics(self) -> Treatment {
  if @table.is_percentage(@sum.total) and @grid.is_hundred(@sum.total) { :check } else { :nothing }
}

// Where it's known what percentages are of, they add up only if they're all shares of the same
// whole, or if their total is that whole.
fn Case.of_explained(self, found: Explanation) -> Treatment {
  if found.basis is not :share_of_column(_, _) { return :rate }
  wholes = Map.of(found.shares, share => (share.percent, share.whole))
  of_parts = @sum.parts.filter_map(term => wholes.get(term.cell))
  whole = of_parts.first() else return :rate
  if of_parts.any(other => other != whole) { return :rate }
  if @grid.row_of(whole) != @row {
    return if wholes.get(@sum.total) == whole { :check } else { :rate }
  }

  // The amounts show that the parts are shares of this row, even if a slip keeps them from 100.
  if @grid.is_hundred(@sum.total) { return :check }
  if wholes.has(@sum.total) { return :rate }
  if @total.printed == @parts.reach.printed { return :check }
  @of_section_percentage() else :check
}

// Decides about the percentage of a total row whose parts are shares of it. A section's may be of a
// whole that isn't printed. Returns none for the total of the whole table.
fn Case.of_section_percentage(self) -> Treatment? {
  if sections.has_a_larger_whole(@row, @column, @grid, @table.row_tree, @table.statistics) {
    return :rate
  }

  // "North" or "Subtotal" may be the only section that's shown.
  label = @grid.rows[@row].label
  may_stand_alone = not label.is_empty() and labels.wording(label) is :ordinary | :subtotal
  if may_stand_alone and @total.printed < hundred and not @adds_up() { :ask } else { none }
}

// A percentage that isn't the sum of its parts is often as it should be.
fn Case.of_missed_percentage(self) -> Treatment {
  if @could_be_shares() and @of_section() is some(choice) { return choice }
  if @parts.surrounds(@total) {
    return if @may_be_a_wrong_whole() { :ask } else { :rate }
  }

  // A figure that's far from its parts' 100, on either side, may be something else, such as a base.
  if shares.make_hundred(@parts.reach) and not @is_near() { :ask } else { :check }
}

// Columns have no labels to mark them as sections. So one has to be a subtotal, and too far from
// 100 for that to be a slip.
fn Case.of_section(self) -> Treatment? {
  match @of.direction {
    :down => @of_section_percentage()
    :across => if @table.is_subtotal(@of) and not @is_near() { :rate } else { none }
  }
}

// This is for a percentage that lies among its parts, as a rate would. It looks like a whole if
// they make 100, or if it's 100 and they don't just repeat it. That may be chance, so the total's
// other sums have a say.
fn Case.may_be_a_wrong_whole(self) -> Bool {
  has_a_share =
    @sum.parts.any(term => 0 < @ranges[term.cell].printed and not @grid.is_hundred(term.cell))
  looks_so = shares.make_hundred(@parts.reach) or (@grid.is_hundred(@sum.total) and has_a_share)
  if not looks_so { return false }

  all = @table.sums_of(@of)
    .filter(each => each.total == @sum.total or @table.is_percentage(each.total))
  all.size == 1 or all.any(each => @grid.is_hundred(each.total) and each.is_possible(@ranges))
}

// `is_additive` says that other sums show the row or column to hold amounts.
fn Case.of_missed_amount(self, is_additive: Bool) -> Treatment {
  if @may_be_unmarked_section() or @may_be_unmarked_whole() { return :ask }

  // A dash in a total's place may only mean that there's no total.
  may_be_no_sum = @parts.surrounds(@total) or @grid.entry(@sum.total) is :nil
  if is_additive or not may_be_no_sum { return :check }
  if @of.direction is :down and items.is_marked_rate(@grid, @column) { return :rate }
  if @is_near() { :check } else { :ask }
}

// A column may give too few section shares to show that it holds percentages.
fn Case.may_be_unmarked_section(self) -> Bool {
  @of.direction is :down
    and @could_be_shares()
    and @grid.all_columns().any(source => source != @column and @are_shares_of(source))
    and @of_section_percentage() is not none
}

fn Case.are_shares_of(self, source: Size) -> Bool {
  @sum.parts.all(term => {
    part = @grid.cell(@grid.row_of(term.cell), source)
    Share { percent: term.cell, part, whole: @grid.cell(@row, source) }.is_possible(@ranges)
  })
}

fn Case.may_be_unmarked_whole(self) -> Bool {
  is_of_unmarked_shares(@table, @sum, @of.direction)
    and @parts.surrounds(@total)
    and @may_be_a_wrong_whole()
}

// True of a total of 100 that only the word "share" above it suggests is a percentage.
pub fn is_of_unmarked_shares(table: Structure, sum: Sum, direction: Direction) -> Bool {
  direction is :down
    and not table.is_percentage(sum.total)
    and table.grid.is_hundred(sum.total)
    and not table.grid.has_counts(table.grid.column_of(sum.total))
    and labels.names_a_share(table.grid.headings[table.grid.column_of(sum.total)])
}
