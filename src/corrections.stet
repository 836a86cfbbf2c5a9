// Proposes a correction where a failing row crosses a failing column, or a counted cell's failing
// percentage crosses either.
import ./checks { Check, Kind }
import ./figure { Figure }
import ./precision { Precision, Role }
import ./rounding { Range }
import ./slips

pub data Correction { figure: Figure, range: Range }

// A failing check down crosses one across, and a counted cell's failing percentage crosses any
// failing sum.
pub fn crossings(checks: [Check], ranges: [Range]) -> List<Size> {
  claim every cell: Size { result.has(cell) == is_crossing(cell, checks, ranges) }

  down = failing_cells(:sum_down, checks, ranges)
  across = failing_cells(:sum_across, checks, ranges)
  shares = failing_cells(:share, checks, ranges)
  portions = failing_cells(:portion, checks, ranges)
  down.union(across)
    .keys()
    .filter(
      cell => portions.has(cell) or (down.has(cell) and (across.has(cell) or shares.has(cell)))
    )
    .sorted()
}

// A percentage that has a cell to itself is in the same row as its part, so it counts as a row.
pub spec fn is_crossing(cell: Size, checks: [Check], ranges: [Range]) -> Bool {
  down = fails_through(cell, :sum_down, checks, ranges)
  across = fails_through(cell, :sum_across, checks, ranges)
  (down and (across or fails_through(cell, :share, checks, ranges)))
    or ((down or across) and fails_through(cell, :portion, checks, ranges))
}

spec fn fails_through(cell: Size, kind: Kind, checks: [Check], ranges: [Range]) -> Bool {
  any check in checks {
    check.kind() == kind and check.contains(cell) and not check.is_within_rounding(ranges)
  }
}

fn failing_cells(kind: Kind, checks: [Check], ranges: [Range]) -> Set<Size> {
  claim every cell: Size {
    result.has(cell) == fails_through(cell, kind, checks, ranges)
  }

  var cells = Set<Size>()
  for check in checks {
    if check.kind() == kind and not check.is_possible(ranges) { cells.extend(check.cells()) }
  }

  cells
}

// With this range in the cell, every check that contains it passes, and so does every other that
// passed before.
pub spec fn repairs(cell: Size, range: Range, checks: [Check], ranges: [Range]) -> Bool {
  cell < ranges.size and every check in checks {
    if check.contains(cell) or check.is_within_rounding(ranges) {
      check.is_within_rounding(ranges.with_item_at(cell, range))
    }
  }
}

// Lists what `printed` may have been meant to be. `ranges` is only borrowed to try each in place.
pub fn for_cell(
  cell: Size,
  printed: Figure,
  checks: [Check],
  edit ranges: List<Range>,
  precision: Precision,
  role: Role,
) -> List<Correction> {
  claim ranges == old ranges
  claim every correction in result {
    slips.is_one_slip(printed.text.bytes, correction.figure.text.bytes)
  }

  // Its range is that of the figure that a reader would see.
  claim every correction in result {
    figure.parse(correction.figure.text) == correction.figure
      and precision.is_range_of(correction.range, correction.figure, role)
  }

  claim every correction in result { repairs(cell, correction.range, checks, old ranges) }

  // The short checks go first, since they rule out most slips at the least cost.
  affected = checks.filter(check => check.contains(cell)).sorted_by(check => check.size())
  original = ranges[cell]
  var found = List<Correction>()
  for bytes in slips.undoings(printed.text.bytes) {
    corrected =
      figure.parse(bytes.utf8() else panic("only ASCII digits were changed")) else continue
    range = precision.range_of(corrected, role)
    ranges[cell] = range
    if affected.all(check => check.is_possible(ranges)) {
      found.push(Correction { figure: corrected, range })
    }

    ranges[cell] = original
  }

  found
}
