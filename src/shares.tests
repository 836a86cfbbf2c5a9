import ./figure { ticks_in_one }

const share = Share { percent: 0, part: 1, whole: 2 }

fn rounded(number: Int) -> Range { rounding.to_nearest(number * ticks_in_one, ticks_in_one) }
fn counted(number: Int) -> Range { rounding.exactly(number * ticks_in_one) }

test "short rounded figures leave a percentage a lot of room" {
  expect share.is_possible([rounded(each(24, 30, 37)), rounded(3), rounded(10)])
  expect not share.is_possible([rounded(each(23, 38)), rounded(3), rounded(10)])
}

test "exact counts leave it none, apart from a half" {
  expect share.is_possible([rounded(each(12, 13)), counted(1), counted(8)])
  expect not share.is_possible([rounded(each(29, 31)), counted(3), counted(10)])
}

test "a change is measured from the earlier figure" {
  change = Share { ..share, is_change: true }
  expect change.is_possible([rounded(-20), rounded(800), rounded(1000)])
  expect not change.is_possible([rounded(each(20, -25)), rounded(800), rounded(1000)])
}

expect share.is_possible([rounded(25), rounded(-100), rounded(-400)])
expect share.work_out([rounded(25), rounded(1), rounded(0)]) is none

test "the range is no wider than its corners" (part: i16, whole: u8) {
  (top, bottom) = (rounded(part), rounded(Int(whole) + 1))
  corners = [top.low, top.high].flat_map(
    x => [bottom.low, bottom.high].map(w => (x * hundred).floor_div(w))
  )
  range = percentage(top, bottom) else panic("the whole is positive")
  expect corners.min() == range.low and corners.max() == range.high
}

test "a percentage that was worked out from the unrounded figures is never an error" (
  part: i16,
  whole: i16,
  is_change: Bool,
) {
  // These are in hundredths. A whole that's printed as 0, or a change from below it, isn't checked.
  bottom = if whole < 0 and not is_change { Int(whole) - 50 } else { Int(whole).abs() + 50 }
  top = Int(part)
  measured = if is_change { top - bottom } else { top }
  ranges =
    [nearest(100 * measured, bottom), nearest(top, 100), nearest(bottom, 100)][..].map(rounded)
  expect Share { ..share, is_change }.is_possible(ranges)
}

fn nearest(top: Int, bottom: Int) -> Int {
  top.sign() * bottom.sign() * ((2 * top.abs() + bottom.abs()) / (2 * bottom.abs()))
}

test "a percentage is worked out until it's too large to count" {
  sign = each(1, -1)
  tick = rounding.exactly(1)
  expect percentage(rounding.exactly(sign * (ratio_limit - 1)), tick)?.printed
    == sign * (ratio_limit - 1) * hundred
  expect percentage(rounding.exactly(sign * ratio_limit), tick) is none
}
