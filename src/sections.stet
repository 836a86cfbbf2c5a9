// Shares within sections. If "North" is 60% of all staff, its towns may be 25% and 75% of North.
// Those are section shares, and they needn't add up to the section's own percentage.
//
// Three things tell a section from a wrong total, and each is known at a different stage:
// - its label, once the rows are read (`mark_rows`);
// - its figures, for any guess at its parts (`could_be_shares`);
// - the rest of the table, once all the totals are found (`has_a_larger_whole`).
import ./figure { hundred, ticks_in_one }
import ./grid { Grid }
import ./labels
import ./rounding { Range }
import ./shares
import ./tree { Tree }

// A row may be a section unless it's labeled as the total of the whole table. That's a grand total,
// or the only plain "Total".
pub fn mark_rows(edit grid: Grid) {
  wordings =
    grid.rows.map(row => if row.kind is :figures { labels.wording(row.label) } else { :ordinary })
  has_several = wordings.count(wording => wording is :total | :grand_total) > 1
  for at, wording in wordings {
    grid.rows[at].may_be_a_section =
      wording is not :grand_total and (wording is not :total or has_several)
  }
}

// True if the parts make 100 and their total is less. A total such as 99.9 may also be their sum,
// so a caller that's explaining a miss has to know that there is one.
pub fn could_be_shares(total: Range, parts: Range) -> Bool {
  total.printed < hundred and shares.make_hundred(parts)
}

// Says whether a total row's percentage is taken to be of something larger. It is if another total
// takes the row in, or if a row outside it has a percentage too. But if another section prints 100,
// each is a whole by itself, unless this one is too small to matter.
pub fn has_a_larger_whole(
  own: Size,
  column: Size,
  grid: Grid,
  tree: Tree,
  are_statistics: [Bool],
) -> Bool {
  if tree.is_part(own) { return true }
  if not grid.rows[own].may_be_a_section { return false }

  outside =
    grid.all_rows().filter(row => row != own and not are_statistics[row] and not tree.is_part(row))
  has_a_whole_section = outside.any(row => {
    figure_or_limit(grid, row, column) == hundred
      and grid.rows[row].may_be_a_section
      and tree.is_total(row)
  })

  if has_a_whole_section and (figure_or_limit(grid, own, column) else 0) > ticks_in_one {
    return false
  }

  outside.any(row => figure_or_limit(grid, row, column) is some(value) and value <= hundred)
}

fn figure_or_limit(grid: Grid, row: Size, column: Size) -> i128? {
  if grid.rows[row].entries[column] is :number(number) | :small(number) {
    number.value
  } else {
    none
  }
}
