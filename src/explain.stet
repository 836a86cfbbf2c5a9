// Puts one check's figures into words.
import ./checks { Check }
import ./figure
import ./grid { Grid }
import ./names
import ./readings { Part }
import ./rounding { Range, Sum, Term }

// Says what's printed, what it should come to, and how much of the difference could be rounding.
pub fn mismatch(check: Check, grid: Grid, ranges: [Range]) -> Text {
  place = if check is :portion(portion) { portion.count } else { check.subject() }
  subject = "{names.cell(grid, place)} is {printed(grid, check.subject())}"
  worked_out = check.work_out(ranges)
  match check {
    :sum(sum, direction) => {
      parts = sum.parts.map(term => Part {
        position: if direction is :down {
          grid.row_of(term.cell)
        } else {
          grid.column_of(term.cell)
        },
        is_subtracted: term.is_subtracted,
      })

      "{subject}, but the sum of {names.parts(grid, direction, parts)} is {gap(sum, grid, ranges, places_in(check.cells(), grid))}"
    }
    :share(share) => {
      (part, whole) = (printed(grid, share.part), printed(grid, share.whole))
      what = if share.is_change {
        "the change from {whole} to {part}"
      } else {
        "{part} out of {whole}"
      }

      "{subject}, but {what} is {calculation(share.percent, worked_out, grid)}"
    }
    :portion(portion) => {
      what = "{printed(grid, portion.count)} out of {amount_of(portion.whole, grid, ranges)}"
      "{subject}, but {what} is {calculation(portion.percent, worked_out, grid)}"
    }
  }
}

// Gives one figure as it's printed, or the sum of several.
fn amount_of(terms: [Term], grid: Grid, ranges: [Range]) -> Text {
  if terms is [only] { return printed(grid, only.cell) }
  figure.format(rounding.add_up(terms, ranges).printed)
}

pub fn printed(grid: Grid, cell: Size) -> Text {
  if grid.entry(cell) is :number(number) { number.text } else { "nil" }
}

fn places_in(cells: [Size], grid: Grid) -> figure.Places {
  var most: figure.Places = 0
  for cell in cells {
    if grid.entry(cell) is :number(number) { most = max(most, number.places) }
  }

  most
}

// Small figures count as 0 here, unless it takes more of them to close the gap.
fn gap(sum: Sum, grid: Grid, ranges: [Range], places: figure.Places) -> Text {
  total = ranges[sum.total]
  parts = rounding.add_up(sum.parts.filter(term => grid.entry(term.cell) is not :small(_)), ranges)
  difference = figure.format((total.printed - parts.printed).abs(), places)
  explained = if not total.overlaps(parts) and sum.is_possible(ranges) {
    "it if a small figure is above 0"
  } else {
    reach_of_rounding(total, parts, places)
  }

  "{figure.format(parts.printed, places)}. The gap is {difference}, and rounding can explain {explained}."
}

fn reach_of_rounding(total: Range, parts: Range, places: figure.Places) -> Text {
  // A range stops a tick short of the half that rounds the other way, which nobody wants to read.
  allowance = rounding.allowance(total, parts)
  half_unit = figure.ticks_per_digit(places) / 2
  tidy = (allowance + half_unit - 1) / half_unit * half_unit
  if tidy == 0 {
    "none of it"
  } else {
    "{if tidy > allowance { "less than" } else { "up to" }} {figure.format(tidy, places)}"
  }
}

fn calculation(cell: Size, worked_out: Range, grid: Grid) -> Text {
  places = places_in([cell], grid)
  (low, high) = (percent(worked_out.low, places), percent(worked_out.high, places))
  allowed = if low == high { "only {low}" } else { "{low} to {high}" }
  "{percent(worked_out.printed, places)}. Rounding allows {allowed}."
}

fn percent(amount: i128, places: figure.Places) -> Text {
  unit = figure.ticks_per_digit(places)
  "{figure.format(amount.sign() * ((amount.abs() + unit / 2) / unit) * unit, places)}%"
}
