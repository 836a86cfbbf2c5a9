// Why the range of a percentage holds just those that some part and whole give.
part of shares

// The corners at which a part over a positive whole is least and greatest.
spec fn lowest(part: Range, whole: Range) -> Unrounded {
  Unrounded {
    part: part.low,
    whole: if part.low >= 0 { whole.high } else { whole.low },
    per_tick: 1,
  }
}

spec fn highest(part: Range, whole: Range) -> Unrounded {
  Unrounded {
    part: part.high,
    whole: if part.high >= 0 { whole.low } else { whole.high },
    per_tick: 1,
  }
}

spec fn spans_corners(range: Range, part: Range, whole: Range) -> Bool {
  whole.low > 0
    and come_to(lowest(part, whole), range.low)
    and come_to(highest(part, whole), range.high)
}

proof fn corners_span_all(range: Range, part: Range, whole: Range, percent: Int) {
  about spans_corners(range, part, whole), could_give(part, whole, percent)

  require spans_corners(range, part, whole)

  claim rounding.is_within(percent, range) == could_give(part, whole, percent)

  prove every figures: Unrounded {
    if are_within(figures, part, whole) and come_to(figures, percent) {
      rounding.is_within(percent, range)
    }
  } by {
    none_is_outside(range, part, whole, figures, percent)
  }

  if rounding.is_within(percent, range) { all_between_are_given(range, part, whole, percent) }
}

proof fn none_is_outside(
  range: Range,
  part: Range,
  whole: Range,
  figures: Unrounded,
  percent: Int,
) {
  require spans_corners(range, part, whole),
    are_within(figures, part, whole),
    come_to(figures, percent)
  claim rounding.is_within(percent, range)

  (low, high) = (lowest(part, whole), highest(part, whole))
  prove range.low * figures.whole <= range.low * (low.whole * figures.per_tick)
  prove range.low * low.whole * figures.per_tick <= part.low * hundred * figures.per_tick
  prove (range.high + 1) * figures.whole >= (range.high + 1) * (high.whole * figures.per_tick)
}

// Mixes the two corners, each in proportion to how far the other is from `percent`.
proof fn all_between_are_given(range: Range, part: Range, whole: Range, percent: Int) {
  require spans_corners(range, part, whole), rounding.is_within(percent, range)
  claim could_give(part, whole, percent)

  (low, high) = (lowest(part, whole), highest(part, whole))
  short = percent * low.whole - low.part * hundred
  over = high.part * hundred - percent * high.whole
  if percent == range.low {
    // The lowest corner gives this one itself.
    one_example_is_enough(low, part, whole, percent)
  } else {
    mixed = Unrounded {
      part: over * low.part + short * high.part,
      whole: over * low.whole + short * high.whole,
      per_tick: over + short,
    }

    a_mix_is_within(part, low.part, high.part, over, short)
    a_mix_is_within(whole, low.whole, high.whole, over, short)
    one_example_is_enough(mixed, part, whole, percent)
  }
}

proof fn a_mix_is_within(range: Range, a: Int, b: Int, of_a: Int, of_b: Int) {
  require rounding.is_within(a, range), rounding.is_within(b, range), of_a >= 0, of_b >= 0
  claim range.low * (of_a + of_b) <= of_a * a + of_b * b <= range.high * (of_a + of_b)
}

proof fn one_example_is_enough(figures: Unrounded, part: Range, whole: Range, percent: Int) {
  require are_within(figures, part, whole), come_to(figures, percent)
  claim could_give(part, whole, percent)
}

proof fn signs_cancel(
  part: Range,
  whole: Range,
  minus_part: Range,
  minus_whole: Range,
  percent: Int,
) {
  require minus_part.low == -part.high, minus_part.high == -part.low
  require minus_whole.low == -whole.high, minus_whole.high == -whole.low
  claim if could_give(part, whole, percent) { could_give(minus_part, minus_whole, percent) }

  prove every figures: Unrounded {
    if are_within(figures, part, whole) and come_to(figures, percent) {
      could_give(minus_part, minus_whole, percent)
    }
  } by {
    one_example_is_enough(
      Unrounded { ..figures, part: -figures.part, whole: -figures.whole },
      minus_part,
      minus_whole,
      percent,
    )
  }
}
