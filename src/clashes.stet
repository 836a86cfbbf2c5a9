// Confirms that some sums are impossible together, so that the search needn't be trusted for that.
//
// If every sum comes out, so does any mix of them. The search names a mix in which the figures that
// they share cancel, and what's left is beyond rounding.
import ./rounding { Range, Sum }

pub data Multiple { sum: Sum, times: Int }

pub fn is_impossible(mix: [Multiple], ranges: [Range]) -> Bool {
  claim every values: [i128] {
    if result and rounding.could_print_as(values, ranges) {
      any each in mix { not rounding.comes_out(each.sum, values) }
    }
  }

  var weights = List.filled(ranges.size, 0)
  for at, each in mix {
    invariant every values: [i128] {
      if values.size == weights.size
          and every done in mix[..at] { rounding.comes_out(done.sum, values) } {
        weighed(weights, values, weights.size) == 0
      }
    }

    add_gap(edit weights, each)
  }

  (least, most) = reach(weights, ranges)
  least > 0 or most < 0
}

// The first `count` values, each times its weight, added up.
spec fn weighed(weights: [Int], values: [i128], count: Int) -> Int {
  if count <= 0 { return 0 }
  weighed(weights, values, count - 1)
    + (weights.get(count - 1) else 0) * (values.get(count - 1) else 0)
}

// Adds a multiple of the sum's parts less its total.
fn add_gap(edit weights: List<Int>, multiple: Multiple) {
  claim weights.size == (old weights).size
  claim every values: [i128] {
    if values.size == weights.size and rounding.comes_out(multiple.sum, values) {
      weighed(weights, values, weights.size) == weighed(old weights, values, weights.size)
    }
  }

  for at, term in multiple.sum.parts {
    invariant every values: [i128] {
      if values.size == weights.size {
        weighed(weights, values, weights.size)
          == weighed(old weights, values, weights.size)
            + multiple.times * multiple.sum.parts[..at].sum(done => rounding.signed(done, values))
      }
    }

    add_weight(
      edit weights,
      term.cell,
      if term.is_subtracted { -multiple.times } else { multiple.times },
    )
  }

  add_weight(edit weights, multiple.sum.total, -multiple.times)
}

fn add_weight(edit weights: List<Int>, cell: Size, amount: Int) {
  claim weights.size == (old weights).size and cell < weights.size
  claim every values: [i128] {
    if values.size == weights.size {
      weighed(weights, values, weights.size)
        == weighed(old weights, values, weights.size) + amount * values[cell]
    }
  }

  weights[cell] += amount
}

// The least and the most that the weighed figures could come to.
fn reach(weights: [Int], ranges: [Range]) -> (i128, i128) {
  claim every values: [i128] {
    if rounding.could_print_as(values, ranges) {
      result.0 <= weighed(weights, values, weights.size) <= result.1
    }
  }

  var least: i128 = 0, most: i128 = 0
  for cell, weight in weights {
    range = ranges[cell]
    least += weight * if weight > 0 { range.low } else { range.high }
    most += weight * if weight > 0 { range.high } else { range.low }
  }

  (least, most)
}
