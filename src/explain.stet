// Puts one check's figures into words.
import ./checks { Check }
import ./figure
import ./grid { Grid }
import ./names
import ./readings { Part }
import ./rounding { Range }
import ./shares { Share }

// Says what's printed, what it should come to, and how much of the difference could be rounding.
pub fn mismatch(check: Check, grid: Grid, ranges: [Range]) -> Text {
  subject = "{names.cell(grid, check.subject())} is {printed(grid, check.subject())}"
  worked_out = check.work_out(ranges)
  match check {
    :sum(sum, direction) => {
      parts = sum.parts.map(term => Part {
        position: if direction is :down {
          grid.row_of(term.cell)
        } else {
          grid.column_of(term.cell)
        },
        is_subtracted: term.is_subtracted,
      })

      "{subject}, but the sum of {names.parts(grid, direction, parts)} is {gap(ranges[sum.total], worked_out, places_in(check.cells(), grid))}"
    }
    :share(share) => "{subject}, but {calculation(share, worked_out, grid)}"
  }
}

fn printed(grid: Grid, cell: Size) -> Text {
  if grid.entry(cell) is :number(number) { number.text } else { "nil" }
}

fn places_in(cells: [Size], grid: Grid) -> figure.Places {
  var most: figure.Places = 0
  for cell in cells {
    if grid.entry(cell) is :number(number) { most = max(most, number.places) }
  }

  most
}

fn gap(total: Range, parts: Range, places: figure.Places) -> Text {
  difference = figure.format((total.printed - parts.printed).abs(), places)

  // A range stops a tick short of the half that rounds the other way, which nobody wants to read.
  allowance = rounding.allowance(total, parts)
  half_unit = figure.ticks_per_digit(places) / 2
  tidy = (allowance + half_unit - 1) / half_unit * half_unit
  limit = if tidy == 0 {
    "none of it"
  } else {
    "{if tidy > allowance { "less than" } else { "up to" }} {figure.format(tidy, places)}"
  }

  "{figure.format(parts.printed, places)}. The gap is {difference}, and rounding can explain {limit}."
}

fn calculation(share: Share, worked_out: Range, grid: Grid) -> Text {
  (part, whole) = (printed(grid, share.part), printed(grid, share.whole))
  places = places_in([share.percent], grid)
  (low, high) = (percent(worked_out.low, places), percent(worked_out.high, places))
  what = if share.is_change { "the change from {whole} to {part}" } else { "{part} out of {whole}" }
  allowed = if low == high { "only {low}" } else { "{low} to {high}" }
  "{what} is {percent(worked_out.printed, places)}. Rounding allows {allowed}."
}

fn percent(amount: i128, places: figure.Places) -> Text {
  unit = figure.ticks_per_digit(places)
  "{figure.format(amount.sign() * ((amount.abs() + unit / 2) / unit) * unit, places)}%"
}
