// What rounding can explain of a printed percentage.
import ./precision { hundred }
import ./rounding { Range }

// One cell gives another as a percentage of a third, or as a percentage change from it.
pub data Share { percent: Size, part: Size, whole: Size, is_change: Bool = false }

// The percentages that the part could be of the whole, each cut down to a whole tick. Returns none
// if the whole could be zero, or is so small that the answer is too large to count.
fn percentage(part: Range, whole: Range) -> Range? {
  claim if result is some(range) {
    every x: i128 {
      every w: i128 {
        if rounding.is_within(x, part) and rounding.is_within(w, whole) {
          has_percentage(range, x, w)
        }
      }
    }
  }

  if whole.low <= 0 { return none }
  for_low = if part.low >= 0 { whole.high } else { whole.low }
  for_high = if part.high >= 0 { whole.low } else { whole.high }
  range = Range {
    printed: try part.printed.mul_div(hundred, whole.printed, :floor),
    low: try part.low.mul_div(hundred, for_low, :floor),
    high: try part.high.mul_div(hundred, for_high, :floor),
  }

  prove every x: i128 {
    every w: i128 {
      if rounding.is_within(x, part) and rounding.is_within(w, whole) {
        has_percentage(range, x, w)
      }
    }
  } by {
    corners_are_extreme(range, part, whole, x, w)
  }

  range
}

spec fn has_percentage(range: Range, part: Int, whole: Int) -> Bool {
  range.low * whole <= part * hundred < (range.high + 1) * whole
}

proof fn corners_are_extreme(range: Range, part: Range, whole: Range, x: Int, w: Int) {
  require whole.low > 0, rounding.is_within(x, part), rounding.is_within(w, whole)
  require range.low * (if part.low >= 0 { whole.high } else { whole.low }) <= part.low * hundred
  require part.high * hundred
    < (range.high + 1) * (if part.high >= 0 { whole.low } else { whole.high })
  claim has_percentage(range, x, w)
}

// What the percentage works out to, or none if it can't be worked out.
pub fn Share.work_out(self, ranges: [Range]) -> Range? {
  (part, whole) = (ranges[@part], ranges[@whole])
  if @is_change {
    return (try percentage(part, whole)).plus(rounding.exactly(-hundred))
  }

  if whole.high < 0 { percentage(part.negated(), whole.negated()) } else { percentage(part, whole) }
}

// With exact counts, a percentage is often exactly a half, so either way of rounding one is
// allowed.
pub fn Share.printed(self, ranges: [Range]) -> Range {
  range = ranges[@percent]
  Range { ..range, low: range.low - 1, high: range.high + 1 }
}

pub fn Share.is_possible(self, ranges: [Range]) -> Bool {
  @work_out(ranges) is some(worked_out) and @printed(ranges).overlaps(worked_out)
}
