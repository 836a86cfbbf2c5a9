// Searches for unrounded figures that make many sums come out at once.
//
// A subtotal can't have been rounded down to suit its parts and up to suit the grand total, so
// sums that are each possible may be impossible together. This is the simplex method for bounded
// variables (Dutertre and de Moura, 2006). Its answer is only a proposal, which the caller checks.
import ./clashes { Multiple }
import ./rounding { Range, Sum }

// Sums that weren't found to hold together, by their index. If they can't, then taking each as many
// times as `times` says should show it.
pub data Conflict { sums: List<Int>, times: List<Int> }

pub data Proposal { values: List<i128>, conflicts: List<Conflict> }

// Says that one variable is a weighted sum of others, none of which has an equation of its own.
data Equation { variable: Int, weights: Map<Int, Int> }

// The variables are the cells, and then each sum's gap, which has to be 0 until it's given up on.
data Search {
  ranges: [Range],
  values: List<i128>,
  equations: List<Equation>,
  is_given_up: List<Bool>,
}

// Far more steps than any table has been seen to need. Steps are chosen for speed, and only if they
// keep to whole ticks, so nothing else stops the search from going round in circles.
const steps_per_variable = 100

// The values suit every sum except the mismatches that are in a conflict. A sum that adds up as
// printed is never given up on, or a later mismatch could be excused at its expense. `failing`
// has the table's other sums, which are beyond rounding.
pub fn propose(sums: [Sum], ranges: [Range], failing: [Sum] = []) -> Proposal {
  printed = ranges.map(range => range.printed)
  is_mismatch = sums.map(sum => gap_of(sum, printed) != 0)
  var conflicts = List<Conflict>(), is_given_up = List.filled(sums.size, false)
  for conflict in implied_conflicts(sums, failing, ranges) {
    if conflict.sums.any(index => is_given_up[index]) { continue }
    for index in conflict.sums { is_given_up[index] = is_mismatch[index] }
    conflicts.push(conflict)
  }

  kept = List.filled_by(sums.size, index => index).filter(index => not is_given_up[index])
  var search = start(sums, ranges, first_guess(kept.map(index => sums[index]), ranges))
  search.is_given_up = is_given_up
  for _ in 0..=steps_per_variable * search.values.size {
    (row, target) = search.first_out_of_bounds()
      else return Proposal { values: copy search.values[..ranges.size], conflicts }

    conflict = search.correct(row, target) else continue
    blamed = conflict.sums.filter(index => is_mismatch[index] and not search.is_given_up[index])
    if blamed.is_empty() { break }
    for index in blamed { search.is_given_up[index] = true }
    conflicts.push(conflict)
  }

  // The search is stuck. The printed figures at least suit the sums that add up as printed.
  left = List.filled_by(sums.size, index => index).filter(index => not search.is_given_up[index])
  if left.any(index => is_mismatch[index]) {
    conflicts.push(Conflict { sums: left, times: List.filled(left.size, 0) })
  }

  Proposal { values: printed, conflicts }
}

// If all the columns of a table come out, and all the rows but one, then that row does too. So a
// failing row may put the others in conflict, which the search would take very long to show.
// Eliminating the figures from all the sums leaves each such relation between their gaps.
fn implied_conflicts(sums: [Sum], failing: [Sum], ranges: [Range]) -> List<Conflict> {
  if failing.is_empty() { return [] }
  all = sums + failing
  var search = start(all, ranges, ranges.map(range => range.printed)), found = List<Conflict>()
  for row in List.filled_by(all.size, row => row).sorted_by(row => all[row].parts.size) {
    equation = search.equations[row]
    if equation.unit_cell(ranges.size) is some(cell) {
      search.pivot(row, cell, search.values[equation.variable])
      continue
    }

    relation = search.conflict_in(equation)
    count = relation.sums.count(index => index < sums.size)
    if count == relation.sums.size { continue }
    mix = List.filled_by(count, at => Multiple {
      sum: sums[relation.sums[at]],
      times: relation.times[at],
    })

    if clashes.is_impossible(mix, ranges) {
      found.push(Conflict { sums: relation.sums[..count], times: relation.times[..count] })
    }
  }

  found
}

// Finds a cell that the equation can be solved for in whole ticks.
fn Equation.unit_cell(self, cell_count: Size) -> Int? {
  for variable, weight in @weights {
    if variable < cell_count and weight.abs() == 1 { return variable }
  }

  none
}

fn start(sums: [Sum], ranges: [Range], take values: List<i128>) -> Search {
  var equations = List<Equation>()
  for sum in sums {
    var weights = Map<Int, Int>()
    add_weight(edit weights, sum.total, -1)
    for term in sum.parts {
      add_weight(edit weights, term.cell, if term.is_subtracted { -1 } else { 1 })
    }

    equations.push(Equation { variable: values.size, weights })
    values.push(gap_of(sum, values))
  }

  Search { ranges, values, equations, is_given_up: List.filled(sums.size, false) }
}

fn gap_of(sum: Sum, values: [i128]) -> i128 {
  sum.parts.sum(term => if term.is_subtracted { -values[term.cell] } else { values[term.cell] })
    - values[sum.total]
}

const sweeps = 20

// Shares out each sum's gap among its figures, over and over. That leaves the gaps tiny and the
// figures well inside their ranges, which saves the search most of its steps.
fn first_guess(sums: [Sum], ranges: [Range]) -> List<i128> {
  var values = ranges.map(range => range.printed)
  for _ in 0..sweeps {
    for sum in sums {
      var gap = gap_of(sum, values)
      for at, term in sum.parts {
        share = gap / (sum.parts.size + 1 - at)
        sign = if term.is_subtracted { -1 } else { 1 }
        gap += sign * nudge(edit values[term.cell], -sign * share, ranges[term.cell])
      }

      _ = nudge(edit values[sum.total], gap, ranges[sum.total])
    }
  }

  values
}

// Moves a value by up to `amount`, and returns how far its range let it go.
fn nudge(edit value: i128, amount: i128, range: Range) -> i128 {
  before = value
  value = (value + amount).clamp(range.low, range.high)
  value - before
}

fn add_weight(edit weights: Map<Int, Int>, variable: Int, amount: Int) {
  edit weight = weights.get_or_insert(variable, 0)
  weight += amount
  if weight == 0 { weights.swap_remove(variable) }
}

fn Search.bounds(self, variable: Int) -> Range? {
  if variable < @ranges.size { return @ranges[variable] }
  if @is_given_up[variable - @ranges.size] { none } else { rounding.exactly(0) }
}

// Returns an equation whose variable is out of bounds, and the bound that it should move to. The
// shortest is chosen, since substituting it lengthens the others least.
fn Search.first_out_of_bounds(self) -> (Size, i128)? {
  var found: (Size, i128)? = none, shortest = Int.max_value()
  for row, equation in @equations {
    if equation.weights.size >= shortest { continue }
    bounds = @bounds(equation.variable) else continue
    value = @values[equation.variable]
    if bounds.low <= value <= bounds.high { continue }
    shortest = equation.weights.size
    found = (row, value.clamp(bounds.low, bounds.high))
  }

  found
}

// Moves an equation's variable to `target` by moving another, or else returns the sums at fault.
fn Search.correct(edit self, row: Size, target: i128) -> Conflict? {
  equation = @equations[row]
  must_rise = target > @values[equation.variable]
  var chosen: Int? = none, most_room: i128 = 0
  for variable, weight in equation.weights {
    room = @room_for(variable, is_up: must_rise == (weight > 0))
    if weight.abs() == 1 and room > most_room {
      chosen = variable
      most_room = room
    }
  }

  entering = chosen else return @conflict_in(equation)
  @pivot(row, entering, target)
  none
}

// An equation is a mix of the sums, and has the gap of each that went into it.
fn Search.conflict_in(self, equation: Equation) -> Conflict {
  gaps = (equation.weights.keys() + [equation.variable])
    .filter(variable => variable >= @ranges.size)
    .sorted()
  Conflict {
    sums: gaps.map(variable => variable - @ranges.size),
    times: gaps.map(variable => if variable == equation.variable {
      -1
    } else {
      equation.weights[variable]
    }),
  }
}

fn Search.room_for(self, variable: Int, is_up: Bool) -> i128 {
  bounds = @bounds(variable) else return i128.max_value()
  if is_up { bounds.high - @values[variable] } else { @values[variable] - bounds.low }
}

// Solves an equation for `entering`, whose weight in it is 1 or -1, and substitutes that
// everywhere.
fn Search.pivot(edit self, row: Size, entering: Int, target: i128) {
  leaving = @equations[row].variable
  var weights = replace(edit @equations[row].weights, Map())
  sign = weights.swap_remove(entering) else panic("the entering variable is in the equation")
  for _, edit weight in weights { weight *= -sign }
  weights[leaving] = sign

  shift = (target - @values[leaving]) * sign
  @values[leaving] = target
  @values[entering] += shift
  for edit other in @equations {
    factor = other.weights.swap_remove(entering) else continue
    @values[other.variable] += shift * factor
    for variable, weight in weights { add_weight(edit other.weights, variable, weight * factor) }
  }

  @equations[row] = Equation { variable: entering, weights }
}
