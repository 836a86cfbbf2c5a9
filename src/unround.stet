// Searches for unrounded figures that make many sums come out at once.
//
// A subtotal can't have been rounded down to suit its parts and up to suit the grand total, so
// sums that are each possible may be impossible together. This is the simplex method for bounded
// variables (Dutertre and de Moura, 2006). Its answer is only a proposal, which the caller checks.
import ./rounding { Range, Sum }

// Sums that were given up on, by their index. `is_certain` says that they're impossible together.
pub data Conflict { sums: List<Int>, is_certain: Bool }

pub data Proposal { values: List<i128>, conflicts: List<Conflict> }

// Says that one variable is a weighted sum of others, none of which has an equation of its own.
data Equation { variable: Int, weights: Map<Int, Int> }

// The variables are the cells, and then each sum's gap, which has to be 0 until it's given up on.
data Search {
  ranges: [Range],
  values: List<i128>,
  equations: List<Equation>,
  is_given_up: List<Bool>,
}

// Far more steps than any table has been seen to need. The search could otherwise go round in
// circles, since it passes over steps that would leave the whole ticks.
const steps_per_variable = 100

pub fn propose(sums: [Sum], ranges: [Range]) -> Proposal {
  var search = start(sums, ranges), conflicts = List<Conflict>()
  for _ in 0..=steps_per_variable * search.values.size {
    (row, target) = search.first_out_of_bounds()
      else return Proposal { values: copy search.values[..ranges.size], conflicts }

    if search.correct(row, target) is some(conflict) {
      for index in conflict.sums { search.is_given_up[index] = true }
      conflicts.push(conflict)
    }
  }

  everything = Conflict { sums: List.filled_by(sums.size, index => index), is_certain: false }
  Proposal { values: ranges.map(range => range.printed), conflicts: [everything] }
}

fn start(sums: [Sum], ranges: [Range]) -> Search {
  var values = ranges.map(range => range.printed), equations = List<Equation>()
  for sum in sums {
    var weights = Map<Int, Int>()
    add_weight(edit weights, sum.total, -1)
    for term in sum.parts {
      add_weight(edit weights, term.cell, if term.is_subtracted { -1 } else { 1 })
    }

    equations.push(Equation { variable: values.size, weights })
    values.push(rounding.add_up(sum.parts, ranges).printed - ranges[sum.total].printed)
  }

  Search { ranges, values, equations, is_given_up: List.filled(sums.size, false) }
}

fn add_weight(edit weights: Map<Int, Int>, variable: Int, amount: Int) {
  edit weight = weights.get_or_insert(variable, 0)
  weight += amount
  if weight == 0 { weights.swap_remove(variable) }
}

fn Search.bounds(self, variable: Int) -> Range? {
  if variable < @ranges.size { return @ranges[variable] }
  if @is_given_up[variable - @ranges.size] { none } else { rounding.exactly(0) }
}

// Returns an equation whose variable is out of bounds, and the bound that it should move to.
// Always choosing the lowest variable, here and in `correct`, is Bland's rule against cycles.
fn Search.first_out_of_bounds(self) -> (Size, i128)? {
  var found: (Size, i128)? = none, lowest = Int.max_value()
  for row, equation in @equations {
    if equation.variable > lowest { continue }
    bounds = @bounds(equation.variable) else continue
    value = @values[equation.variable]
    if bounds.low <= value <= bounds.high { continue }
    lowest = equation.variable
    found = (row, value.clamp(bounds.low, bounds.high))
  }

  found
}

// Moves an equation's variable to `target` by moving another, or else returns the sums at fault.
fn Search.correct(edit self, row: Size, target: i128) -> Conflict? {
  equation = @equations[row]
  must_rise = target > @values[equation.variable]
  var chosen: Int? = none, has_room = false
  for variable, weight in equation.weights {
    if not @can_move(variable, is_up: must_rise == (weight > 0)) { continue }
    has_room = true
    if weight.abs() == 1 and (chosen is not some(earlier) or variable < earlier) {
      chosen = variable
    }
  }

  entering = chosen else {
    gaps =
      (equation.weights.keys() + [equation.variable]).filter(variable => variable >= @ranges.size)
    return Conflict {
      sums: gaps.map(variable => variable - @ranges.size).sorted(),
      is_certain: not has_room,
    }
  }

  @pivot(row, entering, target)
  none
}

fn Search.can_move(self, variable: Int, is_up: Bool) -> Bool {
  bounds = @bounds(variable) else return true
  if is_up { @values[variable] < bounds.high } else { @values[variable] > bounds.low }
}

// Solves an equation for `entering`, whose weight in it is 1 or -1, and substitutes that
// everywhere.
fn Search.pivot(edit self, row: Size, entering: Int, target: i128) {
  leaving = @equations[row].variable
  var weights = replace(edit @equations[row].weights, Map())
  sign = weights.swap_remove(entering) else panic("the entering variable is in the equation")
  for _, edit weight in weights { weight *= -sign }
  weights[leaving] = sign

  shift = (target - @values[leaving]) * sign
  @values[leaving] = target
  @values[entering] += shift
  for edit other in @equations {
    factor = other.weights.swap_remove(entering) else continue
    @values[other.variable] += shift * factor
    for variable, weight in weights { add_weight(edit other.weights, variable, weight * factor) }
  }

  @equations[row] = Equation { variable: entering, weights }
}
