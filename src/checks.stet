// A check is one printed figure that should follow from others.
import ./rounding { Range, Sum }
import ./shares { Share }

pub type Direction = down | across
pub type Check = sum(Sum, Direction) | share(Share)

pub fn Check.is_possible(self, ranges: [Range]) -> Bool {
  match self {
    :sum(sum, _) => sum.is_possible(ranges)
    :share(share) => share.is_possible(ranges)
  }
}

// The cell that should follow from the others.
pub fn Check.subject(self) -> Size {
  match self {
    :sum(sum, _) => sum.total
    :share(share) => share.percent
  }
}

pub fn Check.cells(self) -> List<Size> {
  match self {
    :sum(sum, _) => sum.parts.map(term => term.cell) + [sum.total]
    :share(share) => [share.part, share.whole, share.percent]
  }
}

// A percentage is in the same row as its part, so it counts as a check across.
pub fn Check.direction(self) -> Direction {
  match self {
    :sum(_, direction) => direction
    :share(_) => :across
  }
}
