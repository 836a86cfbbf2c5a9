// Decides how finely each figure of a table was rounded.
import ./entry { Entry }
import ./figure { Figure, ticks_in_one }
import ./grid { Grid }
import ./labels
import ./rounding { Range }

pub const hundred: i128 = 100 * ticks_in_one

pub type Role =
  | amount
  | percentage
  | whole  // the total of some percentages, which is exact if it's 100

pub data Precision {
  step: i128?,       // what a note says the amounts were rounded to
  are_counts: Bool,  // Whole amounts weren't rounded.
  has_negatives: Bool,
}

pub fn of(grid: Grid, notes: Str, are_counts: Bool) -> Precision {
  figures = grid.rows.flat_map(row => row.entries.filter_map(each => if each is :number(number) {
    number
  } else {
    none
  }))

  amounts = figures.filter(each => each.places == 0 and not each.has_percent_sign)

  // A table in thousands may say "to the nearest thousand" too, so the figures have to agree.
  step = if noted_step(notes) is some(noted)
      and 2 * amounts.count(each => each.value % noted == 0) > amounts.size {
    noted
  } else {
    none
  }

  Precision { step, are_counts, has_negatives: figures.any(each => each.value < 0) }
}

fn noted_step(notes: Str) -> i128? {
  words = labels.words_of(notes.replace(",", ""))
  at = try words.find_where(word => word == "nearest")
  word = try words.get(at + 1)
  step = match word[..] {
    "five" => 5
    "ten" => 10
    "hundred" => 100
    "thousand" => 1000
    else => try word.parse_digits(10)
  }

  if step > 1 { i128(step) * ticks_in_one } else { none }
}

// While structure is inferred, even counts get the benefit of rounding, so that a small slip in
// them doesn't hide a total.
pub fn Precision.lenient(self) -> Precision { Precision { ..self, are_counts: false } }

// Returns none if the cell stands for an amount that isn't known.
pub fn Precision.range(self, entry: Entry, role: Role) -> Range? {
  match entry {
    :number(number) => @range_of(number, role)
    :nil | :blank => rounding.exactly(0)
    :withheld | :unreadable(_) => none
  }
}

// The range of every cell. One that isn't known only holds its place, so no check may use it.
pub fn Precision.ranges(self, grid: Grid, role_of: fn(Size) -> Role) -> List<Range> {
  List.filled_by(
    grid.rows.size * grid.headings.size,
    cell => @range(grid.entry(cell), role_of(cell)) else rounding.exactly(0),
  )
}

pub fn Precision.range_of(self, number: Figure, role: Role) -> Range {
  step = @step_of(number, role) else return rounding.exactly(number.value)
  range = rounding.to_nearest(number.value, step)

  // Where nothing is negative, a printed 0 can't be hiding less than nothing.
  if number.value == 0 and not @has_negatives { Range { ..range, low: 0 } } else { range }
}

// Returns none for a figure that wasn't rounded.
fn Precision.step_of(self, number: Figure, role: Role) -> i128? {
  if role is :whole and number.value == hundred { return none }
  if role is not :amount or number.has_percent_sign or number.places > 0 { return number.unit() }
  if @step is some(step) and number.value % step == 0 { return step }
  if @are_counts { none } else { number.unit() }
}
