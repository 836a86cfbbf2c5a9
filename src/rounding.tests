import ./sample_sums { rounded, sum_of }

fn sum_of_first(count: Size) -> Sum { sum_of(count, List.filled_by(count, cell => cell)) }

// The total comes last.
fn could_add_up(figures: [Int]) -> Bool {
  sum_of_first(figures.size - 1).is_possible(rounded(figures))
}

test "more parts can explain a larger gap" {
  expect could_add_up([1, 1, each(1, 2, 3)])
  expect not could_add_up([1, 1, each(0, 4)])
  expect could_add_up([1, 1, 1, 1, each(2, 6)])
  expect not could_add_up([1, 1, 1, 1, each(1, 7)])
}

test "halves round away from zero" {
  expect not could_add_up([2, 2, 2, each(4, 8)])
  expect not could_add_up([-2, -2, -2, each(-4, -8)])

  // These are 1, 1, 3 and 3 eighths, as percentages.
  expect sum_of_first(4).is_possible(rounded([13, 13, 38, 38]) + [exactly(100 * 100)])
}

test "a subtracted part counts against the total" {
  sum = Sum { total: 2, parts: [Term { cell: 0 }, Term { cell: 1, is_subtracted: true }] }
  expect sum.is_possible(rounded([9, 4, 6]))
  expect not sum.is_possible(rounded([9, 4, 13]))
}

test "unrounded figures have to be in range and add up" {
  sum = sum_of_first(2)
  ranges = rounded([1, 1, 3])
  expect are_in_range([140, 140, 280], ranges) and sum.is_exact([140, 140, 280])
  expect not sum.is_exact([140, 140, 281])
  expect not are_in_range([150, 140, 290], ranges)
  expect not are_in_range([140, 140], ranges)
}
