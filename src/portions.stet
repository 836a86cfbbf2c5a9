// What rounding can explain of the percentage in a counted cell.
import ./rounding { Range, Term }
import ./shares { Share }

// The whole is one figure, or the counts of a group. A group's cells share one list of them.
pub data Portion { percent: Size, count: Size, whole: Frozen<List<Term>> }

// A portion is judged as any other percentage is, once its figures are put in this order.
pub const as_share = Share { percent: 0, part: 1, whole: 2 }

pub fn Portion.figures(self, ranges: [Range]) -> List<Range> {
  [ranges[@percent], ranges[@count], rounding.add_up(@whole, ranges)]
}

pub spec fn Portion.is_within_rounding(self, ranges: [Range]) -> Bool {
  ranges.get(@percent) is some(percent) and ranges.get(@count) is some(count) and any whole: Range {
    rounding.is_reach_of(whole, @whole, ranges)
      and as_share.is_within_rounding([percent, count, whole])
  }
}

pub fn Portion.is_possible(self, ranges: [Range]) -> Bool {
  claim result == @is_within_rounding(ranges)

  as_share.is_possible(@figures(ranges))
}

// Returns none if the whole could be zero.
pub fn Portion.work_out(self, ranges: [Range]) -> Range? { as_share.work_out(@figures(ranges)) }
