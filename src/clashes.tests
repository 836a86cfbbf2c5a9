import ./rounding { Term }
import ./sample_sums { rounded }

// Four figures make a subtotal, which with one more makes the total.
const subtotal = Sum { total: 4, parts: List.filled_by(4, cell => Term { cell }) }
const total = Sum { total: 6, parts: [Term { cell: 4 }, Term { cell: 5 }] }

fn clash(printed_total: Int, of_subtotal: Int, of_total: Int) -> Bool {
  ranges = rounded([10, 10, 10, 10, 42, 10, printed_total])
  is_impossible(
    [Multiple { sum: subtotal, times: of_subtotal }, Multiple { sum: total, times: of_total }],
    ranges,
  )
}

test "a mix in which the subtotal cancels shows the clash" {
  times = each(1, -1, 3)
  expect clash(53, times, times)
}

test "a mix in which it doesn't shows nothing" {
  expect not clash(53, 1, each(0, -1)) and not clash(53, 0, each(0, 1))
}

test "no mix shows a clash between sums that are possible" (of_subtotal: i8, of_total: i8) {
  expect not clash(52, of_subtotal, of_total)
}
