// Words the questions about a table whose structure is uncertain.
import ./checks { Check }
import ./explain
import ./figure { hundred }
import ./grid { Grid }
import ./names
import ./proofread { Proofed }
import ./readings { Rival }
import ./rounding { Range }
import ./structure { Total }
import ./treatments

// Parts that follow "of which" needn't add up, and nor need percentages that look like averages.
pub spec fn needs_a_question(table: Proofed) -> Bool {
  table.wholes.leave_a_question()
    or not table.plan.averages.is_empty()
    or any total in table.structure.totals {
      total.breakdown.doubt is some(doubt) and doubt is not (:is_partial | :averages)
    }
}

pub fn about(table: Proofed) -> List<Text> {
  claim if needs_a_question(table) { not result.is_empty() }

  table.structure.totals.filter_map(total => about_total(total, table))
    + about_averages(table)
    + about_percentages(table)
    + about_wholes(table)
    + about_odd_rows(table)
    + about_unreadable(table)
}

fn about_total(total: Total, table: Proofed) -> Text? {
  claim if total.breakdown.doubt is some(doubt) and doubt is not (:is_partial | :averages) {
    result is not none
  }

  grid = table.structure.grid
  name = names.item(grid, total.direction, total.breakdown.total)
  guess =
    "Is {name} meant to be the sum of {names.parts(grid, total.direction, total.breakdown.parts)}?"
  question = match try total.breakdown.doubt {
    :is_partial => return none
    :has_no_parts => return "What is {name} the total of? Nothing was found for it to add up."
    :averages => {
      if is_of_percentages(total, table) { return none }
      return "{guess} It lies among them, as an average would."
    }
    :does_not_fit => "{guess} The layout suggests so, but the figures don't settle it."
    :rests_on_figures => "{guess} It may be, but it isn't labeled as a total."
    :stands_apart(position) =>
      "{guess} It doesn't line up with {names.item(grid, total.direction, position)}."
    :may_lack(line) => "{guess} Line {line} may be a row of this table too."
    :fits_otherwise(rival) => "{guess} It adds up better {change(rival, total, grid)}."
    :leaves_out(position) => "{guess} The figures say so, but that leaves out {names.item(grid, total.direction, position)}."
  }

  "{question}{consequence(total, table)}"
}

fn change(rival: Rival, total: Total, grid: Grid) -> Text {
  changed = names.positions(grid, total.direction, rival.items)
  match rival.change {
    :add => "with {changed} added"
    :subtract => "with {changed} subtracted"
    :drop => "without {changed}"
  }
}

fn is_of_percentages(total: Total, table: Proofed) -> Bool {
  table.structure.sums_of(total).all(
    sum => table.structure.grid.entry(sum.total) is not :number(_)
      or table.structure.is_percentage(sum.total)
  )
}

// Says what would be wrong if the answer were yes.
fn consequence(total: Total, table: Proofed) -> Text {
  is_doubted_though_it_fit =
    total.breakdown.doubt == :does_not_fit and total.breakdown.fit.confirms()
  if is_doubted_though_it_fit {
    failures(total, table, with_exact_hundreds(total, table))
  } else {
    failures(total, table, table.ranges)
  }
}

// Inference lets a total of 100 percent be rounded, but a check wouldn't.
fn with_exact_hundreds(total: Total, table: Proofed) -> List<Range> {
  grid = table.structure.grid
  var ranges = copy table.ranges
  for sum in table.structure.sums_of(total) {
    if grid.is_hundred(sum.total) and not grid.has_counts(grid.column_of(sum.total)) {
      ranges[sum.total] = rounding.exactly(hundred)
    }
  }

  ranges
}

fn failures(total: Total, table: Proofed, ranges: [Range]) -> Text {
  failing = table.structure.sums_of(total).filter(sum => {
    treatment = treatments.choose(table.structure, sum, total, ranges, is_additive: false)
    treatment is :check | :ask and not sum.is_possible(ranges)
  })

  first = failing.first() else return ""
  example = explain.mismatch(Check.sum(first, total.direction), table.structure.grid, ranges)
  if failing.size == 1 {
    " If so, {example}"
  } else {
    " If so, {failing.size} sums fail. For one, {example}"
  }
}

// A column is asked about once, however many totals it has.
fn about_averages(table: Proofed) -> List<Text> {
  claim result.is_empty() == table.plan.averages.is_empty()

  grid = table.structure.grid
  var asked = Set<Text>(), questions = List<Text>()
  for check in table.plan.averages {
    cell = check.subject()
    lane = if check is :sum(_, :down) {
      names.column(grid, grid.column_of(cell))
    } else {
      names.row(grid, grid.row_of(cell))
    }

    if asked.has(lane) { continue }
    asked.add(lane)
    questions.push(
      "Is {lane} meant to add up? Its total doesn't look like a sum. If so, {as_a_sum(check, table)}"
    )
  }

  questions
}

// Shares that add up to 100 are percentages, which neither a step nor --counts applies to.
fn as_a_sum(check: Check, table: Proofed) -> Text {
  grid = table.structure.grid
  if check is :sum(sum, direction)
      and treatments.is_of_unmarked_shares(table.structure, sum, direction) {
    explain.mismatch(check, grid, table.precision.ranges(grid, _ => :percentage))
  } else {
    explain.mismatch(check, grid, table.ranges)
  }
}

// Where a table has no amounts, its percentages are plainly of something that isn't shown.
fn about_percentages(table: Proofed) -> List<Text> {
  grid = table.structure.grid
  if not table.structure.columns.any(column => column is :amounts) { return [] }
  grid.all_columns().filter_map(at => {
    :unexplained(guess) = table.structure.columns[at] else return none
    if grid.is_all_hundreds(at) or is_share_of_row(table, at) { return none }
    name = names.column(grid, at)
    if guess is some(found) {
      "Is {name} {names.basis(grid, found.basis)}? That fits {found.matches.with_noun("row")} and fails {found.misses}, which doesn't settle it."
    } else {
      "What is {name} a percentage of? It matches no printed total, and no pair of columns."
    }
  })
}

fn is_share_of_row(table: Proofed, column: Size) -> Bool {
  table.structure.totals.any(total => {
    total.direction is :across
      and table.structure.grid.is_all_hundreds(total.breakdown.total)
      and total.breakdown.parts.any(part => part.position == column)
  })
}

fn about_wholes(table: Proofed) -> List<Text> {
  claim result.is_empty() == not table.wholes.columns.any(column => column.is_in_question())

  var questions = List<Text>()
  for at, column in table.wholes.columns {
    if not column.is_in_question() { continue }
    questions.push(
      "What is the whole for the percentages in {names.column(table.structure.grid, at)}? No size or total fits most of them."
    )
  }

  questions
}

fn about_odd_rows(table: Proofed) -> List<Text> {
  grid = table.structure.grid
  table.wholes.odd_rows.map(odd => {
    misses = odd.misses.map(portion => explain.mismatch(Check.portion(portion), grid, table.ranges))
    "What are the figures in parentheses at {names.row(grid, odd.row)}? None fits its column's whole. {misses.join(" ")}"
  })
}

// Something that isn't a figure matters only in a table that has totals or percentages to check.
fn about_unreadable(table: Proofed) -> List<Text> {
  grid = table.structure.grid
  if table.structure.totals.is_empty() and table.plan.checks.is_empty() { return [] }
  grid.all_columns().filter_map(column => {
    unread = grid.all_rows().filter_map(row => {
      if grid.rows[row].entries[column] is :unreadable(text) {
        (grid.cell(row, column), text)
      } else {
        none
      }
    })

    (cell, text) = try unread.first()
    more = if unread.size > 1 { " Nor can {unread.size - 1} more in that column." } else { "" }
    "What figure is meant by \"{text}\", at {names.cell(grid, cell)}? It can't be read.{more}"
  })
}
