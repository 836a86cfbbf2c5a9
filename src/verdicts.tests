import random
import ./rounding { Term }
import ./sample_sums { rounded, sum_of }
import ./samples { report_on }

fn as_checks(sums: [Sum]) -> List<Check> { sums.map(sum => Check.sum(sum, :down)) }

test "a sum is exact, excused or an error" {
  checks = as_checks([sum_of(2, [0, 1]), sum_of(5, [3, 4]), sum_of(8, [6, 7])])
  expect judge(checks, rounded([1, 2, 3, 1, 2, 4, 1, 2, 5])).verdicts == [:exact, :excused, :error]
}

test "sums in conflict aren't excused, and others still are" {
  checks = as_checks([sum_of(9, [7, 8]), sum_of(4, [0, 1, 2, 3]), sum_of(6, [4, 5])])
  judgment = judge(checks, rounded([10, 10, 10, 10, 42, 10, 53, 1, 2, 4]))
  expect judgment.verdicts == [:excused, :in_conflict, :in_conflict]
  expect judgment.conflicts == [Conflict { checks: [1, 2], is_certain: true }]
}

// No table has such tangled sums, but they're what it takes to get the search stuck. `judge` panics
// if the search's figures don't suit a sum that's in no conflict.
test "however sums are tangled, a conflict is certain only if trying every value fails" (
  seed: u64,
) {
  var rng = random.new(seed)
  ranges = List.filled_by(4, _ => rounding.to_nearest(4 * rng.below(3), 4))
  sums = List.filled_by(2 + rng.below(3), _ => Sum {
    total: rng.below(4),
    parts: List.filled_by(2 + rng.below(2), _ => Term {
      cell: rng.below(4),
      is_subtracted: rng.below(3) == 0,
    }),
  })

  for conflict in judge(as_checks(sums), ranges).conflicts {
    is_possible = 256.any_below(n => {
      values =
        List.filled_by(4, cell => min(ranges[cell].low + n / 4.pow(cell) % 4, ranges[cell].high))
      conflict.checks.all(at => sums[at].is_exact(values))
    })

    expect not (conflict.is_certain and is_possible)
  }
}

test "a sum that adds up as printed still limits the others after it has been in a conflict" {
  table = """
    Place      A   B  Total
    a         12   -     12
    b          -   -      -
    Subtotal  12   -     12
    c         27  36     64
    d         28  20     48
    Subtotal  55  57    112
    Total     66  57    124
    """
  text = report_on(table, are_counts: false)
  expect text.count("ERROR: No unrounded figures") == 2 and not text.contains("rounding:")
}
