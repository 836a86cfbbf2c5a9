// The terms in which the claims on counted cells are stated.
part of wholes

pub spec fn Wholes.leave_a_question(self) -> Bool {
  not @odd_rows.is_empty() or any column in @columns { column.is_in_question() }
}

pub spec fn Wholes.has_checked(self, portion: Portion) -> Bool {
  any column in @columns {
    any outcome in column.outcomes { outcome.checked() == portion }
  }
}

// Rule 10 of NOTES.md. Each counted cell has an outcome. If that's a check, it's of the cell's own
// percentage, and if it's a question, there's one to ask.
pub spec fn Wholes.account_for(self, grid: Grid) -> Bool {
  @columns.size == grid.counted.size and every at, column in @columns {
    column.accounts_for(grid.counted[at])
      and (not @odd_rows.is_empty()
        or every outcome in column.outcomes { outcome is not :row_in_question })
  }
}

spec fn CountedColumn.accounts_for(self, cells: [Counted]) -> Bool {
  @outcomes.size == cells.size and every at, outcome in @outcomes {
    if outcome.checked() is some(portion) { portion.percent == cells[at].percent }
  }
}

// No check can fail, unless it's against a cell's own whole.
spec fn CountedColumn.is_blameless(self, ranges: [Range]) -> Bool {
  every outcome in @outcomes {
    if outcome is not :of_own_whole(_) and outcome.checked() is some(portion) {
      portion.is_within_rounding(ranges)
    }
  }
}

// Says whether one of the three wholes gives every percentage that has no whole of its own.
spec fn Context.is_honest(self, cells: [Counted]) -> Bool {
  any whole: Whole {
    every cell in cells { cell.whole is not none or @gives(whole, cell) }
  }
}

spec fn Context.gives(self, whole: Whole, cell: Counted) -> Bool {
  @figure_for(cell, whole) is some(given)
    and Share { percent: cell.percent, part: cell.cell, whole: given }.is_within_rounding(@ranges)
}
