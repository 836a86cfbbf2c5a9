// Works out what a % sign says of a table that prints it on only some of its rows.
import ./entry { Entry }
import ./figure { hundred }
import ./grid { Grid, Row }
import ./items
import ./labels
import ./outline
import ./precision { Precision }
import ./readings { Breakdown }
import ./tree { Tree }

// A sign in a column that mostly has none makes a statistic of its row, as with "Growth 5%". But
// printers also set it on just a total, or on that and its first row.
pub fn read(edit table: Grid, notes: Str) {
  mostly_bare = table.all_columns().filter(column => not items.is_marked_percent(table, column))
  for edit row in table.rows {
    row.has_stray_sign = mostly_bare.any(column => is_signed(row.entries[column]))
  }

  rounded = precision.of(table, notes, are_counts: false)
  restore_totals(edit table, rounded)
  put_parts_in_percent(edit table, rounded)
}

fn is_signed(cell: Entry) -> Bool { cell is :number(number) and number.is_in_percent }
fn is_bare(cell: Entry) -> Bool { cell is :number(number) and not number.is_in_percent }
fn is_hundred_percent(cell: Entry) -> Bool { is_signed(cell) and cell.is_hundred() }

// Outlines the table as if the signs of its likely totals and first rows weren't stray, and keeps
// the rows that then turn out to be totals, with their first rows.
fn restore_totals(edit table: Grid, rounded: Precision) {
  last = table.rows.find_last_where(may_be_a_signed_total) else return
  are_first = first_rows(table, last)
  var trial = copy table
  for at, edit row in trial.rows {
    if not may_be_a_signed_total(row) and not are_first[at] { continue }
    row.has_stray_sign = false

    // Below counted cells, a percentage alone leaves their total unknown.
    for column, edit cell in row.entries {
      if table.has_counts(column) and is_signed(cell) { cell = Entry.withheld }
    }
  }

  breakdowns = outline.infer(items.of_rows(trial, rounded))
  tree = Tree.of(breakdowns)
  restored = breakdowns.filter(
    breakdown => table.rows[breakdown.total].has_stray_sign and is_a_sum(breakdown, trial, tree)
  )
  for breakdown in restored {
    table.rows[breakdown.total] = trial.rows[breakdown.total]
    for part in breakdown.parts {
      for row in tree.descendants(part.position) + [part.position] {
        if are_first[row] { table.rows[row] = trial.rows[row] }
      }
    }
  }
}

// "Growth" and "Total growth" are statistics, but "Total share" may be a total of 100%.
fn may_be_a_signed_total(row: Row) -> Bool {
  if not row.has_stray_sign { return false }
  is_labeled = labels.wording(row.label) is not :ordinary or row.label.is_empty()
  has_hundred = row.entries.any(is_hundred_percent)
  if labels.names_a_rate(row.label) {
    is_labeled and has_hundred
  } else {
    is_labeled or has_hundred
  }
}

// Says for each row whether it has a stray sign, with no bare figure above that in its section.
// Sections after the last likely total have no first rows.
fn first_rows(table: Grid, last_total: Size) -> List<Bool> {
  var are_first = List<Bool>(), under_bare = Set<Size>()
  for at, row in table.rows {
    if row.kind is :heading | :gap and at < last_total { under_bare = Set() }
    are_first.push(
      row.has_stray_sign
        and table.all_columns()
          .all(column => not (is_signed(row.entries[column]) and under_bare.has(column)))
    )
    under_bare.extend(table.all_columns().filter(column => is_bare(row.entries[column])))
  }

  are_first
}

// A row of nothing but percentages may only describe the rows above, as "Total margin" does, or
// restate their total, as "Total (%)" does.
fn is_a_sum(breakdown: Breakdown, table: Grid, tree: Tree) -> Bool {
  total = table.rows[breakdown.total]
  if total.entries.any(is_bare) { return true }
  if breakdown.parts is [only] and tree.is_total(only.position) { return false }
  if total.entries.any(is_hundred_percent) { return true }

  signed = table.all_columns().filter(column => is_signed(total.entries[column]))
  cells = breakdown.parts.flat_map(
    part => signed.map(column => table.rows[part.position].entries[column])
  )
  is_plain = labels.wording(total.label) is :total | :subtotal | :grand_total
  cells.any(is_bare)
    and (is_plain or not cells.any(cell => cell is :number(number) and number.value > hundred))
}

// A figure is in percent if it's added into a total of 100%, down or across, if only by way of
// other totals. Its text stays as printed.
fn put_parts_in_percent(edit table: Grid, rounded: Precision) {
  statistics = items.statistic_rows(table)
  var waiting = List<(Size, Size)>()
  for at, row in table.rows {
    for column, cell in row.entries {
      if is_hundred_percent(cell) and not statistics[at] { waiting.push((at, column)) }
    }
  }

  if waiting.is_empty() { return }
  across = Tree.of(total_columns(table, rounded))

  // Outlining a long table is slow, and needless if every figure in reach has its sign.
  may_lack_signs = Set.of(waiting.map(cell => cell.1))
    .any(column => across.is_total(column) or table.rows.any(row => is_bare(row.entries[column])))
  if not may_lack_signs { return }

  down = Tree.of(outline.infer(items.of_rows(table, rounded)))
  var seen = Set<(Size, Size)>()
  while waiting.pop() is some((row, column)) {
    if seen.has((row, column)) or table.has_counts(column) { continue }
    seen.add((row, column))
    if edit table.rows[row].entries[column] is :number(number) | :small(number) {
      number.is_in_percent = true
    }

    waiting.append(down.parts_of(row).map(part => (part, column)))
    waiting.append(across.parts_of(column).map(part => (row, part)))
  }
}

// A column such as "Total (%)" may give the shares of the amounts beside it. So one that's in doubt
// counts only if it's 100 throughout.
fn total_columns(table: Grid, rounded: Precision) -> List<Breakdown> {
  outline.infer(items.of_columns(table, table.kept_columns(), false, rounded)).filter(breakdown => {
    breakdown.doubt is none or table.is_all_hundreds(breakdown.total)
  })
}
