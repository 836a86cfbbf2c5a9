// Decides how finely each figure of a table was rounded.
import ./entry { Entry }
import ./figure { Figure, ticks_in_one }
import ./grid { Grid }
import ./labels
import ./notes
import ./rounding { Range }

pub const hundred: i128 = 100 * ticks_in_one

pub type Role =
  | amount
  | percentage
  | whole  // the total of some percentages, which is exact if it's 100

pub data Precision {
  step: i128?,       // what a note says the amounts were rounded to
  are_counts: Bool,  // Whole amounts weren't rounded.
  has_negatives: Bool,
}

pub fn of(grid: Grid, note_text: Str, are_counts: Bool) -> Precision {
  amounts = grid.all_columns()
    .filter(column => not labels.names_a_percentage(grid.headings[column]))
    .flat_map(column => figures_in(grid, column))
    .filter(each => each.places == 0 and not each.has_percent_sign)

  // A table in thousands may say "to the nearest thousand" too, so the figures have to agree.
  step = notes.steps(note_text)
    .map(noted => i128(noted) * ticks_in_one)
    .filter(noted => 2 * amounts.count(each => each.value % noted == 0) > amounts.size)
    .min()
  has_negatives =
    grid.rows.any(row => row.entries.any(each => each is :number(number) and number.value < 0))
  Precision { step, are_counts, has_negatives }
}

fn figures_in(grid: Grid, column: Size) -> List<Figure> {
  grid.rows.filter_map(row => if row.entries[column] is :number(number) { number } else { none })
}

// Says whether the notes give a step, and every figure in these cells is a multiple of it. Such
// figures are taken for amounts, even if their total is 100.
pub fn Precision.are_on_step(self, grid: Grid, cells: [Size]) -> Bool {
  step = @step else return false
  cells.all(cell => grid.entry(cell) is not :number(number) or number.value % step == 0)
}

// While structure is inferred, even counts get the benefit of rounding, so that a small slip in
// them doesn't hide a total.
pub fn Precision.lenient(self) -> Precision { Precision { ..self, are_counts: false } }

// Returns none if the cell stands for an amount that isn't known.
pub fn Precision.range(self, entry: Entry, role: Role) -> Range? {
  match entry {
    :number(number) => @range_of(number, role)
    :nil | :blank => rounding.exactly(0)
    :withheld | :unreadable(_) => none
  }
}

// The range of every cell. One that isn't known only holds its place, so no check may use it.
pub fn Precision.ranges(self, grid: Grid, role_of: fn(Size) -> Role) -> List<Range> {
  List.filled_by(
    grid.rows.size * grid.headings.size,
    cell => @range(grid.entry(cell), role_of(cell)) else rounding.exactly(0),
  )
}

pub fn Precision.range_of(self, number: Figure, role: Role) -> Range {
  step = @step_of(number, role) else return rounding.exactly(number.value)
  range = rounding.to_nearest(number.value, step)

  // Where nothing is negative, a printed 0 can't be hiding less than nothing.
  if number.value == 0 and not @has_negatives { Range { ..range, low: 0 } } else { range }
}

// Returns none for a figure that wasn't rounded.
fn Precision.step_of(self, number: Figure, role: Role) -> i128? {
  if role is :whole and number.value == hundred { return none }
  if role is not :amount or number.has_percent_sign or number.places > 0 { return number.unit() }
  if @step is some(step) and number.value % step == 0 { return step }
  if @are_counts { none } else { number.unit() }
}
