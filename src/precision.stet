// Decides how finely each figure of a table was rounded.
import ./entry { Entry }
import ./figure { Figure, hundred, ticks_in_one }
import ./grid { Grid }
import ./labels
import ./notes
import ./rounding { Range }

pub type Role =
  | amount
  | percentage
  | whole  // the total of some percentages, which is exact if it's 100

pub data Precision {
  step: i128?,       // what a note says the amounts were rounded to
  are_counts: Bool,  // Whole amounts weren't rounded.
  has_negatives: Bool,
  has_fractions: Bool = false,  // Some amounts have decimals, so a small figure may have too.
}

pub fn of(grid: Grid, note_text: Str, are_counts: Bool) -> Precision {
  claim result.are_counts == are_counts
  claim if result.step is some(step) {
    any noted in notes.steps(note_text) { step == noted * ticks_in_one }
  }

  // A zero is never denied its negative half in a table that has a negative figure.
  claim result.has_negatives == any row in grid.rows {
    any each in row.entries { each is :number(number) and number.value < 0 }
  }

  amounts = grid.all_columns()
    .filter(
      column => grid.has_counts(column) or not labels.names_a_percentage(grid.headings[column])
    )
    .flat_map(column => figures_in(grid, column))
    .filter(each => not each.is_in_percent)
  whole = amounts.filter(each => each.places == 0 and each.value != 0)

  // A table in thousands may say "to the nearest thousand" too, so the figures have to agree. Zeros
  // would agree with any step, so they have no say.
  step = notes.steps(note_text)
    .map(noted => i128(noted) * ticks_in_one)
    .filter(noted => 2 * whole.count(each => each.value % noted == 0) > whole.size)
    .min()
  has_negatives =
    grid.rows.any(row => row.entries.any(each => each is :number(number) and number.value < 0))
  Precision { step, are_counts, has_negatives, has_fractions: amounts.any(each => each.places > 0) }
}

fn figures_in(grid: Grid, column: Size) -> List<Figure> {
  grid.rows.filter_map(row => if row.entries[column] is :number(number) { number } else { none })
}

// Says whether the notes give a step, and every figure in these cells is a multiple of it. Such
// figures are taken for amounts, even if their total is 100.
pub fn Precision.are_on_step(self, grid: Grid, cells: [Size]) -> Bool {
  step = @step else return false
  cells.all(cell => grid.entry(cell) is not :number(number) or number.value % step == 0)
}

// Says whether this figure is taken to have been rounded to the step in the notes.
pub fn Precision.applies_step(self, number: Figure, role: Role) -> Bool {
  @step is some(step) and @step_of(number, role) == step
}

// While structure is inferred, even counts get the benefit of rounding, so that a small slip in
// them doesn't hide a total.
pub fn Precision.lenient(self) -> Precision { Precision { ..self, are_counts: false } }

// Returns none if the cell stands for an amount that isn't known.
pub fn Precision.range(self, entry: Entry, role: Role) -> Range? {
  match entry {
    :number(number) => @range_of(number, role)
    :small(limit) => @range_below(limit, role)
    :nil | :blank => rounding.exactly(0)
    :withheld | :unreadable(_) => none
  }
}

// The range of every figure. One that isn't known only holds its place, so no check may use it.
pub fn Precision.ranges(self, grid: Grid, role_of: fn(Size) -> Role) -> List<Range> {
  claim result.size == grid.figure_count()
  claim every cell, range in result { @is_range_for(range, grid.entry(cell), role_of(cell)) }

  List.filled_by(
    grid.figure_count(),
    cell => @range(grid.entry(cell), role_of(cell)) else rounding.exactly(0),
  )
}

pub fn Precision.range_of(self, number: Figure, role: Role) -> Range {
  claim @is_range_of(result, number, role)

  // A figure is never given more room than its last digit leaves, unless a note says so.
  claim if @step is none or role is not :amount or number.places > 0 {
    2 * (result.high - number.value) <= figure.last_digit(number.places)
      and 2 * (number.value - result.low) <= figure.last_digit(number.places)
  }

  step = @step_of(number, role) else return rounding.exactly(number.value)
  range = rounding.to_nearest(number.value, step)

  // Where nothing is negative, a printed 0 can't be hiding less than nothing.
  if number.value == 0 and not @has_negatives { Range { ..range, low: 0 } } else { range }
}

// A small figure counts as 0, but an honest sum may have anything in it that's short of its limit.
fn Precision.range_below(self, limit: Figure, role: Role) -> Range {
  claim @is_range_below(result, limit, role)

  is_count = @are_counts
    and not @has_fractions
    and role is :amount
    and limit.places == 0
    and not limit.is_in_percent
  Range { printed: 0, low: 0, high: limit.value - if is_count { ticks_in_one } else { 1 } }
}

// Says whether an unrounded `value` would be printed as `number`, by the rules in NOTES.md.
pub spec fn Precision.prints_as(self, value: Int, number: Figure, role: Role) -> Bool {
  if role is :whole and number.value == hundred { return value == hundred }
  if number.value == 0 and value < 0 and not @has_negatives { return false }

  is_whole_amount = role is :amount and number.places == 0 and not number.is_in_percent
  if is_whole_amount and @step is some(step) and step > 0 and number.value % step == 0 {
    rounding.rounds_to(value, number.value, step)
  } else if is_whole_amount and @are_counts {
    value == number.value
  } else {
    rounding.rounds_to(value, number.value, figure.last_digit(number.places))
  }
}

pub spec fn Precision.is_range_of(self, range: Range, number: Figure, role: Role) -> Bool {
  range.printed == number.value and every value: i128 {
    rounding.is_within(value, range) == @prints_as(value, number, role)
  }
}

// Says whether `value` could be printed as "<" and `limit`. A count is short of it by a whole one.
pub spec fn Precision.prints_below(self, value: Int, limit: Figure, role: Role) -> Bool {
  is_whole_amount = role is :amount and limit.places == 0 and not limit.is_in_percent
  if is_whole_amount and @are_counts and not @has_fractions {
    0 <= value and value + ticks_in_one <= limit.value
  } else {
    0 <= value < limit.value
  }
}

pub spec fn Precision.is_range_below(self, range: Range, limit: Figure, role: Role) -> Bool {
  range.printed == 0 and every value: i128 {
    rounding.is_within(value, range) == @prints_below(value, limit, role)
  }
}

pub spec fn Precision.is_range_for(self, range: Range, entry: Entry, role: Role) -> Bool {
  match entry {
    :number(number) => @is_range_of(range, number, role)
    :small(limit) => @is_range_below(range, limit, role)
    else => range.low == 0 and range.high == 0
  }
}

pub spec fn Precision.are_ranges_for(self, ranges: [Range], grid: Grid, roles: [Role]) -> Bool {
  ranges.size == grid.figure_count() and every cell, range in ranges {
    roles.get(cell) is some(role) and @is_range_for(range, grid.entry(cell), role)
  }
}

// Returns none for a figure that wasn't rounded.
fn Precision.step_of(self, number: Figure, role: Role) -> i128? {
  if role is :whole and number.value == hundred { return none }
  if role is not :amount or number.is_in_percent or number.places > 0 { return number.unit() }
  if @step is some(step) and number.value % step == 0 { return step }
  if @are_counts { none } else { number.unit() }
}
