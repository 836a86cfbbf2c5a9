// Decides what each counted cell is a percentage of, and whether that's sure enough to check.
import ./checks { Check }
import ./grid { Counted, Grid }
import ./portions { Portion }
import ./rounding { Range, Term }
import ./structure { Structure }

// What's done with one cell's percentage.
pub type Outcome =
  | of_own_whole(Portion)
  | unworkable  // Its whole isn't given, or could be zero.
  | column_in_question

// There's an outcome for each of the column's counted cells.
pub data Column { outcomes: List<Outcome> }

pub data Wholes { columns: List<Column> }

pub fn Column.is_in_question(self) -> Bool { @outcomes.any(each => each is :column_in_question) }

pub fn Wholes.checks(self) -> List<Check> {
  @columns.flat_map(column => column.outcomes.filter_map(outcome => outcome.check()))
}

fn Outcome.check(self) -> Check? {
  match self {
    :of_own_whole(portion) => :portion(portion)
    :unworkable | :column_in_question => none
  }
}

data Context { grid: read Grid, ranges: [Range] }

pub fn infer(table: Structure, ranges: [Range]) -> Wholes {
  context = Context { grid: table.grid, ranges }
  Wholes { columns: table.grid.all_columns().map(column => context.column(column)) }
}

fn Context.column(self, column: Size) -> Column {
  Column { outcomes: @grid.counted[column].map(cell => @outcome(cell)) }
}

fn Context.outcome(self, cell: Counted) -> Outcome {
  own = cell.whole else return :column_in_question
  :of_own_whole(@portion(cell, own) else return :unworkable)
}

// Returns none if the whole could be zero.
fn Context.portion(self, cell: Counted, whole: Size) -> Portion? {
  terms: List<Term> = [Term { cell: whole }]
  portion = Portion { percent: cell.percent, count: cell.cell, whole: Frozen.of(terms) }
  if portion.work_out(@ranges) is none { none } else { portion }
}
