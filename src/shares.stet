// What rounding can explain of a printed percentage.
part proofs/shares

import ./figure { hundred }
import ./rounding { Range }

// One cell gives another as a percentage of a third, or as a percentage change from it.
pub data Share { percent: Size, part: Size, whole: Size, is_change: Bool = false }

// Says whether parts that come to this could be all the shares of one whole.
pub fn make_hundred(parts: Range) -> Bool { parts.overlaps(rounding.exactly(hundred)) }

// A part this many times its whole is about the most that an i128 can hold as a percentage.
const ratio_limit: i128 = 1_000_000_000_000_000_000_000_000

// An unrounded part and whole. A tick of either can be worth many ticks of a percentage, so they're
// counted in fractions of a tick, `per_tick` to each.
spec data Unrounded { part: Int, whole: Int, per_tick: Int }

spec fn are_within(figures: Unrounded, part: Range, whole: Range) -> Bool {
  figures.per_tick > 0
    and part.low * figures.per_tick <= figures.part <= part.high * figures.per_tick
    and whole.low * figures.per_tick <= figures.whole <= whole.high * figures.per_tick
}

// Says whether the part is this percentage of the whole, once that's cut down to a whole tick.
spec fn come_to(figures: Unrounded, percent: Int) -> Bool {
  if figures.whole > 0 {
    percent * figures.whole <= figures.part * hundred < (percent + 1) * figures.whole
  } else {
    percent * figures.whole >= figures.part * hundred > (percent + 1) * figures.whole
  }
}

spec fn could_give(part: Range, whole: Range, percent: Int) -> Bool {
  opaque
  any figures: Unrounded {
    are_within(figures, part, whole) and come_to(figures, percent)
  }
}

// Says whether some part and whole within their ranges give this percentage, or this change.
spec fn Share.could_be(self, percent: Int, ranges: [Range]) -> Bool {
  ranges.get(@part) is some(part)
    and ranges.get(@whole) is some(whole)
    and could_give(part, whole, if @is_change { percent + hundred } else { percent })
}

// The whole is above zero, and not so small that the answer is too large to count.
spec fn is_countable(least_part: Int, most_part: Int, least_whole: Int) -> Bool {
  limit = ratio_limit * least_whole
  least_whole > 0 and -limit < least_part and most_part < limit
}

spec fn Share.can_be_worked_out(self, ranges: [Range]) -> Bool {
  part = ranges.get(@part) else return false
  whole = ranges.get(@whole) else return false
  is_countable(part.low, part.high, whole.low)
    or (not @is_change and is_countable(-part.high, -part.low, -whole.high))
}

// Says whether a part and a whole give the one that's printed. The tick on each side is for halves.
pub spec fn Share.is_within_rounding(self, ranges: [Range]) -> Bool {
  printed = ranges.get(@percent) else return false
  @can_be_worked_out(ranges)
    and any percent in printed.low - 1..=printed.high + 1 { @could_be(percent, ranges) }
}

// The percentages that the part could be of the whole, each cut down to a whole tick. Returns none
// if the whole could be zero, or is so small that the answer is too large to count.
fn percentage(part: Range, whole: Range) -> Range? {
  claim (result is not none) == is_countable(part.low, part.high, whole.low)
  claim if result is some(range) { spans_corners(range, part, whole) }

  if whole.low <= 0 or max(-part.low, part.high) / whole.low >= ratio_limit { return none }
  Range {
    printed: percent_of(part.printed, whole.printed),
    low: percent_of(part.low, if part.low >= 0 { whole.high } else { whole.low }),
    high: percent_of(part.high, if part.high >= 0 { whole.low } else { whole.high }),
  }
}

fn percent_of(part: i128, whole: i128) -> i128 {
  part.mul_div(hundred, whole, :floor) else panic("the ratio is below its limit")
}

// What the percentage works out to, or none if it can't be worked out.
pub fn Share.work_out(self, ranges: [Range]) -> Range? {
  claim (result is not none) == @can_be_worked_out(ranges)
  claim if result is some(range) {
    every percent: i128 {
      rounding.is_within(percent, range) == @could_be(percent, ranges)
    }
  }

  (part, whole) = (ranges[@part], ranges[@whole])
  if @is_change {
    return (try percentage(part, whole)).plus(rounding.exactly(-hundred))
  }

  if whole.high >= 0 { return percentage(part, whole) }
  (top, bottom) = (part.negated(), whole.negated())
  prove every percent: i128 {
    could_give(top, bottom, percent) == could_give(part, whole, percent)
  } by {
    signs_cancel(part, whole, top, bottom, percent)
  }

  percentage(top, bottom)
}

// With exact counts, a percentage is often exactly a half, so either way of rounding one is
// allowed.
pub fn Share.printed(self, ranges: [Range]) -> Range {
  range = ranges[@percent]
  Range { ..range, low: range.low - 1, high: range.high + 1 }
}

pub fn Share.is_possible(self, ranges: [Range]) -> Bool {
  claim result == @is_within_rounding(ranges)

  worked_out = @work_out(ranges) else return false
  printed = @printed(ranges)
  prove if printed.overlaps(worked_out) { @could_be(max(printed.low, worked_out.low), ranges) }
  printed.overlaps(worked_out)
}
