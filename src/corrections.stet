// Proposes a correction where a failing row crosses a failing column.
import ./checks { Check, Direction }
import ./figure { Figure }
import ./rounding { Range }
import ./slips

pub data Correction { figure: Figure, range: Range }

// The cells that are in both a failing check down and a failing check across.
pub fn crossings(checks: [Check], ranges: [Range]) -> List<Size> {
  claim every cell in result {
    fails_through(cell, :down, checks, ranges) and fails_through(cell, :across, checks, ranges)
  }

  across = failing_cells(:across, checks, ranges)
  failing_cells(:down, checks, ranges).keys().filter(cell => across.has(cell)).sorted()
}

pub spec fn fails_through(
  cell: Size,
  direction: Direction,
  checks: [Check],
  ranges: [Range],
) -> Bool {
  any check in checks {
    check.direction() == direction and check.contains(cell) and not check.is_possible(ranges)
  }
}

fn failing_cells(direction: Direction, checks: [Check], ranges: [Range]) -> Set<Size> {
  claim every cell in result { fails_through(cell, direction, checks, ranges) }

  var cells = Set<Size>()
  for check in checks {
    if check.direction() == direction and not check.is_possible(ranges) {
      cells.extend(check.cells())
    }
  }

  cells
}

// Lists what `printed` may have been meant to be. `ranges` is only borrowed to try each in place.
pub fn for_cell(
  cell: Size,
  printed: Figure,
  checks: [Check],
  edit ranges: List<Range>,
  range_of: fn(Figure) -> Range,
) -> List<Correction> {
  claim ranges == old ranges
  claim every correction in result {
    slips.is_one_slip(printed.text.bytes, correction.figure.text.bytes)
  }

  // Every check that the cell is in then passes, whether it failed before or not.
  claim every correction in result {
    every check in checks {
      if check.contains(cell) {
        check.is_possible((old ranges).with_item_at(cell, correction.range))
      }
    }
  }

  // The short checks go first, since they rule out most slips at the least cost.
  affected = checks.filter(check => check.contains(cell)).sorted_by(check => check.size())
  original = ranges[cell]
  var found = List<Correction>()
  for bytes in slips.undoings(printed.text.bytes) {
    corrected =
      figure.parse(bytes.utf8() else panic("only ASCII digits were changed")) else continue
    range = range_of(corrected)
    ranges[cell] = range
    if affected.all(check => check.is_possible(ranges)) {
      found.push(Correction { figure: corrected, range })
    }

    ranges[cell] = original
  }

  found
}
