import ./samples { grid_of }

fn rows_of(text: Str) -> Items {
  grid = grid_of(text)
  of_rows(grid, precision.of(grid, "", false))
}

fn labels_of(text: Str) -> Text { rows_of(text).list.map(item => item.label).join(",") }

test "statistics aren't items" {
  expect labels_of("a  1\nb  3\nAverage  2\nTotal  4\nGrowth  5%") == "a,b,Total"
  expect labels_of("Poor  1\nAverage  2\nGood  3") == "Poor,Average,Good"
}

test "a rule sets a row off, unless every row has one" {
  expect rows_of("a  1\nb  2\n---\nc  3").list.map(item => item.is_set_off)
    == [false, false, false, true]
  expect labels_of("Item  N\na  1\n---\nb  2\n---\nc  3") == "a,b,c"
}

test "a deduction isn't subtracted twice" {
  expect rows_of("Less tax  2\nLess fees  (3)").list.map(item => item.is_subtracted)
    == [true, false]
}

test "a heading or a sign marks a column of rates" {
  expect rows_of("Item  N  %  Mean age  B\na  1  2  3  4%\nb  1  2  3  4%").rate_lanes
    == [false, true, true, true]
}
