// What the printed precision can and can't explain. All amounts are in ticks.

// A printed value, and the lowest and highest unrounded values that it may stand for.
pub data Range { printed: i128, low: i128, high: i128 } where low <= printed <= high

pub fn exactly(value: i128) -> Range { Range { printed: value, low: value, high: value } }

// The values that round to `printed`, when figures are rounded to a multiple of `step` and halves
// go away from zero.
pub fn to_nearest(printed: i128, step: i128) -> Range {
  require step > 0
  claim result.printed == printed
  claim every value: i128 { is_within(value, result) == rounds_to(value, printed, step) }

  short_of_half = (step - 1) / 2
  Range {
    printed,
    low: printed - if printed > 0 { step / 2 } else { short_of_half },
    high: printed + if printed < 0 { step / 2 } else { short_of_half },
  }
}

pub spec fn rounds_to(value: Int, printed: Int, step: Int) -> Bool {
  twice_off = 2 * (value - printed)
  -step < twice_off < step
    or (twice_off == -step and printed > 0)
    or (twice_off == step and printed < 0)
}

pub spec fn is_within(value: Int, range: Range) -> Bool { range.low <= value <= range.high }

pub fn Range.overlaps(self, other: Range) -> Bool { @low <= other.high and other.low <= @high }

pub fn Range.plus(self, other: Range) -> Range {
  Range { printed: @printed + other.printed, low: @low + other.low, high: @high + other.high }
}

pub fn Range.negated(self) -> Range { Range { printed: -@printed, low: -@high, high: -@low } }

// The most that rounding could close of the gap between two printed values.
pub fn allowance(total: Range, parts: Range) -> i128 {
  claim total.overlaps(parts) == (-result <= total.printed - parts.printed <= result)

  if total.printed >= parts.printed {
    (total.printed - total.low) + (parts.high - parts.printed)
  } else {
    (total.high - total.printed) + (parts.printed - parts.low)
  }
}

// A table's figures are numbered, and `ranges` and `values` are indexed by those numbers.
pub data Term { cell: Size, is_subtracted: Bool = false }
pub data Sum { total: Size, parts: List<Term> }

pub spec fn signed(term: Term, values: [i128]) -> Int {
  value = values.get(term.cell) else 0
  if term.is_subtracted { -value } else { value }
}

pub spec fn comes_out(sum: Sum, values: [i128]) -> Bool {
  sum.total < values.size and sum.parts.sum(term => signed(term, values)) == values[sum.total]
}

// Says whether `values` could be the unrounded figures.
pub spec fn could_print_as(values: [i128], ranges: [Range]) -> Bool {
  values.size == ranges.size
    and every cell in 0..values.size { is_within(values[cell], ranges[cell]) }
}

// The least and the most that a term could add to its sum.
spec fn least(term: Term, ranges: [Range]) -> Int {
  range = ranges.get(term.cell) else return 0
  if term.is_subtracted { -range.high } else { range.low }
}

spec fn most(term: Term, ranges: [Range]) -> Int {
  range = ranges.get(term.cell) else return 0
  if term.is_subtracted { -range.low } else { range.high }
}

spec fn as_printed(term: Term, ranges: [Range]) -> Int {
  range = ranges.get(term.cell) else return 0
  if term.is_subtracted { -range.printed } else { range.printed }
}

pub spec fn adds_up_as_printed(sum: Sum, ranges: [Range]) -> Bool {
  ranges.get(sum.total) is some(total)
    and sum.parts.sum(term => as_printed(term, ranges)) == total.printed
}

// The parts can be rounded far enough to meet the total.
pub spec fn is_within_rounding(sum: Sum, ranges: [Range]) -> Bool {
  ranges.get(sum.total) is some(total)
    and sum.parts.sum(term => least(term, ranges)) <= total.high
    and sum.parts.sum(term => most(term, ranges)) >= total.low
}

pub spec fn is_reach_of(reach: Range, parts: [Term], ranges: [Range]) -> Bool {
  reach.printed == parts.sum(term => as_printed(term, ranges))
    and reach.low == parts.sum(term => least(term, ranges))
    and reach.high == parts.sum(term => most(term, ranges))
}

// The range of what the parts add up to.
pub fn add_up(parts: [Term], ranges: [Range]) -> Range {
  claim result.printed == parts.sum(term => as_printed(term, ranges))
  claim result.low == parts.sum(term => least(term, ranges))
  claim result.high == parts.sum(term => most(term, ranges))
  claim every values: [i128] {
    if could_print_as(values, ranges) { is_within(parts.sum(term => signed(term, values)), result) }
  }

  var reach = exactly(0)
  for term in parts {
    reach =
      reach.plus(if term.is_subtracted { ranges[term.cell].negated() } else { ranges[term.cell] })
  }

  reach
}

// Says whether rounding could explain this sum, if it were the only one.
pub fn Sum.is_possible(self, ranges: [Range]) -> Bool {
  claim result == is_within_rounding(self, ranges)

  // Honestly rounded figures are never called an error.
  claim every values: [i128] {
    if could_print_as(values, ranges) and comes_out(self, values) { result }
  }

  ranges[@total].overlaps(add_up(@parts, ranges))
}

// This and `is_exact` check a proposed set of unrounded figures.
pub fn are_in_range(values: [i128], ranges: [Range]) -> Bool {
  claim result == could_print_as(values, ranges)

  if values.size != ranges.size { return false }
  for cell, value in values {
    if not (ranges[cell].low <= value <= ranges[cell].high) { return false }
  }

  true
}

pub fn Sum.is_exact(self, values: [i128]) -> Bool {
  claim result == comes_out(self, values)

  var reached: i128 = 0
  for term in @parts {
    reached += if term.is_subtracted { -values[term.cell] } else { values[term.cell] }
  }

  reached == values[@total]
}
