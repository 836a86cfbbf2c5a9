import random
import ./sample_sums { rounded, sum_of }

test "a subtotal can't be rounded both ways" {
  // Two figures make the subtotal 21, which with another figure makes the total.
  sums = [sum_of(2, [0, 1]), sum_of(4, [2, 3])]
  expect propose(sums, rounded([10, 10, 21, 10, 31])).conflicts.is_empty()

  ranges = rounded([10, 10, 10, 10, 42, 10, 53])
  nested = [sum_of(4, [0, 1, 2, 3]), sum_of(6, [4, 5])]
  expect nested.all(sum => sum.is_possible(ranges))
  expect propose(nested, ranges).conflicts == [Conflict { sums: [0, 1], times: [-1, -1] }]
}

// Lists what each row or column of a table covers: single items, a subtotal of each few, and all.
fn spans(count: Int, per_subtotal: Int) -> List<(Int, Int)> {
  var found = List.filled_by(count, at => (at, at + 1))
  for from in 0..count by per_subtotal { found.push((from, min(from + per_subtotal, count))) }
  found + [(0, count)]
}

// The positions of the parts of the item at `at`, in a list from `spans`.
fn parts_of(all: [(Int, Int)], at: Int, count: Int) -> List<Int> {
  if at == all.size - 1 {
    List.filled_by(at - count, n => count + n)
  } else {
    List.filled_by(all[at].1 - all[at].0, n => all[at].0 + n)
  }
}

type Count = Int where 2 <= it <= 9
type PerSubtotal = Int where 2 <= it <= 4

test "honest tables with subtotals both ways are always accounted for" (
  seed: u64,
  height: Count,
  width: Count,
  per_subtotal: PerSubtotal,
) {
  var rng = random.new(seed)
  truth = List.filled_by(height, _ => List.filled_by(width, _ => rng.below(1000)))
  (rows, columns) = (spans(height, per_subtotal), spans(width, per_subtotal))
  var ranges = List<Range>(), sums = List<Sum>()
  for r, (top, bottom) in rows {
    for c, (left, right) in columns {
      cell = Size(ranges.size)
      ranges += rounded([(truth[top..bottom].sum(row => row[left..right].sum()) + 50) / 100])
      if r >= height {
        sums.push(
          sum_of(cell, parts_of(rows, r, height).map(part => Size(part * columns.size + c)))
        )
      }

      if c >= width {
        sums.push(
          sum_of(cell, parts_of(columns, c, width).map(part => Size(r * columns.size + part)))
        )
      }
    }
  }

  proposal = propose(sums, ranges)
  expect proposal.conflicts.is_empty()
  expect rounding.are_in_range(proposal.values, ranges)
  expect sums.all(sum => sum.is_exact(proposal.values))
}

type Slip = Int where -1 <= it <= 1

// With a step of 4 ticks, each of the four inner figures has only four values to try.
test "a table of two by two has a conflict just when trying every value fails" (slips: [Slip; 5]) {
  printed = [5, 5, 10 + slips[0], 5, 5, 10 + slips[1], 10 + slips[2], 10 + slips[3], 20 + slips[4]]
  ranges = printed[..].map(figure => rounding.to_nearest(figure * 4, 4))
  sums =
    [0, 1, 2][..].flat_map(n => [sum_of(3 * n + 2, [3 * n, 3 * n + 1]), sum_of(6 + n, [n, 3 + n])])
  is_possible = 256.any_below(n => {
    (a, b, c, d) = (18 + n % 4, 18 + n / 4 % 4, 18 + n / 16 % 4, 18 + n / 64)
    values = [a, b, a + b, c, d, c + d, a + c, b + d, a + b + c + d]
    9.all_below(cell => (values[cell] + 2) / 4 == printed[cell])
  })

  expect propose(sums, ranges).conflicts.is_empty() == is_possible
}
