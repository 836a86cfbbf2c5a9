// A check is one printed figure that should follow from others.
import ./portions { Portion }
import ./rounding { Range, Sum }
import ./shares { Share }

pub type Direction = down | across
pub type Check = sum(Sum, Direction) | share(Share) | portion(Portion)

// Says whether some unrounded figures could suit this check, if it were the only one.
pub spec fn Check.is_within_rounding(self, ranges: [Range]) -> Bool {
  match self {
    :sum(sum, _) => rounding.is_within_rounding(sum, ranges)
    :share(share) => share.is_within_rounding(ranges)
    :portion(portion) => portion.is_within_rounding(ranges)
  }
}

pub fn Check.is_possible(self, ranges: [Range]) -> Bool {
  claim result == @is_within_rounding(ranges)

  match self {
    :sum(sum, _) => sum.is_possible(ranges)
    :share(share) => share.is_possible(ranges)
    :portion(portion) => portion.is_possible(ranges)
  }
}

// What the other figures come to.
pub fn Check.work_out(self, ranges: [Range]) -> Range {
  match self {
    :sum(sum, _) => rounding.add_up(sum.parts, ranges)
    :share(share) =>
      share.work_out(ranges) else panic("only a share that can be worked out is checked")
    :portion(portion) =>
      portion.work_out(ranges) else panic("only a portion that can be worked out is checked")
  }
}

// Says whether a reader with a calculator would get the figure that's printed.
pub fn Check.is_exact(self, ranges: [Range]) -> Bool {
  answer = @work_out(ranges).printed
  match self {
    :sum(sum, _) => answer == ranges[sum.total].printed
    :share(share) => share.printed(ranges).overlaps(rounding.exactly(answer))
    :portion(portion) =>
      portions.as_share.printed(portion.figures(ranges)).overlaps(rounding.exactly(answer))
  }
}

// The cell that should follow from the others.
pub fn Check.subject(self) -> Size {
  match self {
    :sum(sum, _) => sum.total
    :share(share) => share.percent
    :portion(portion) => portion.percent
  }
}

pub fn Check.cells(self) -> List<Size> {
  claim every cell: Size { result.has(cell) == @contains(cell) }

  match self {
    :sum(sum, _) => sum.parts.map(term => term.cell) + [sum.total]
    :share(share) => [share.part, share.whole, share.percent]
    :portion(portion) => portion.whole.map(term => term.cell) + [portion.count, portion.percent]
  }
}

pub fn Check.contains(self, cell: Size) -> Bool {
  match self {
    :sum(sum, _) => sum.total == cell or sum.parts.any(term => term.cell == cell)
    :share(share) => share.percent == cell or share.part == cell or share.whole == cell
    :portion(portion) => portion.percent == cell
      or portion.count == cell
      or portion.whole.any(term => term.cell == cell)
  }
}

// A figure that a check doesn't contain has no say in it.
pub proof fn others_are_unaffected(check: Check, ranges: [Range], cell: Size, range: Range) {
  about check.is_within_rounding(ranges.with_item_at(cell, range))

  require cell < ranges.size, not check.contains(cell)

  claim check.is_within_rounding(ranges.with_item_at(cell, range))
    == check.is_within_rounding(ranges)
}

pub fn Check.size(self) -> Int {
  match self {
    :sum(sum, _) => sum.parts.size + 1
    :share(_) => 3
    :portion(portion) => portion.whole.size + 2
  }
}

pub type Kind = sum_down | sum_across | share | portion

pub fn Check.kind(self) -> Kind {
  match self {
    :sum(_, :down) => :sum_down
    :sum(_, :across) => :sum_across
    :share(_) => :share
    :portion(_) => :portion
  }
}
