import ./rounding { Term }

fn sum_of(total: Size, parts: [Size]) -> Check {
  :sum(Sum { total, parts: parts.map(cell => Term { cell }) }, :down)
}

fn rounded(figures: [Int]) -> List<Range> {
  figures.map(figure => rounding.to_nearest(figure * 100, 100))
}

test "a sum is exact, excused or an error" {
  checks = [sum_of(2, [0, 1]), sum_of(5, [3, 4]), sum_of(8, [6, 7])]
  expect judge(checks, rounded([1, 2, 3, 1, 2, 4, 1, 2, 5])).verdicts == [:exact, :excused, :error]
}

test "sums in conflict aren't excused, and others still are" {
  checks = [sum_of(9, [7, 8]), sum_of(4, [0, 1, 2, 3]), sum_of(6, [4, 5])]
  judgment = judge(checks, rounded([10, 10, 10, 10, 42, 10, 53, 1, 2, 4]))
  expect judgment.verdicts == [:excused, :in_conflict, :in_conflict]
  expect judgment.conflicts == [Conflict { checks: [1, 2], is_certain: true }]
}
