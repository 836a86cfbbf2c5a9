// One patient can be in several rows, so a row of counted cells needn't be the sum of any others.
import ./checks { Check }
import ./grid { Grid }
import ./labels
import ./precision { hundred }

// Neither the label nor the percentages of an unmarked row say that it's a total.
pub spec fn is_unmarked(row: Int, grid: Grid) -> Bool {
  width = grid.headings.size
  grid.rows.get(row) is some(found)
    and not found.label.is_empty()
    and labels.wording(found.label) is :ordinary
    and any cells in grid.counted {
      any each in cells {
        width > 0
          and each.cell / width == row
          and grid.entry(each.percent) is :number(percent)
          and percent.value != hundred
      }
    }
}

// Says whether a check takes an unmarked row for the sum of other rows.
pub spec fn is_its_sum(check: Check, grid: Grid) -> Bool {
  width = grid.headings.size
  check is :sum(sum, :down) and width > 0 and is_unmarked(sum.total / width, grid)
}
