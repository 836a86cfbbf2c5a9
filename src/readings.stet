// Lists the ways that an item could be the total of the items just before it.
//
// A scan goes down the table or up it, and keeps a stack of the items that no total has taken in.
// "Before" is in the order of the scan, and a reading is a run of items from the top of the stack.
import ./fit { Fit, Tally }
import ./items { Item, Items }

// Why a guess is only a question.
pub type Doubt =
  | does_not_fit
  | averages
  | leaves_out(Size)    // The figures fit, but only without the item at this position.
  | stands_apart(Size)  // The row at this position has no figure in any of the total's columns.
  | fits_otherwise(Rival)
  | may_lack(Int)  // The line with this number may be a row that wasn't read.
  | has_no_parts
  | rests_on_figures  // Nothing else says that this is a total, and the figures could be chance.
  | is_partial        // The parts follow "of which", so they needn't add up.

pub data Part { position: Size, is_subtracted: Bool }

// A total with its parts. One total may have several breakdowns, as by sex and by age.
pub data Breakdown {
  total: Size,
  parts: List<Part>,
  doubt: Doubt?,
  fit: Fit,
  freed: List<Part> = [],  // It took these in by way of a row that turned out to be no subtotal.
}

// Another way to take some of the items beside a total.
pub type Change = add | subtract | drop
pub data Rival { change: Change, items: List<Size> }

pub fn Rival.applied_to(self, parts: [Part]) -> List<Part> {
  changed = Set.of(@items)
  kept = parts.filter(part => not changed.has(part.position))
  if @change is :drop { return kept }
  kept + @items.map(position => Part { position, is_subtracted: @change is :subtract })
}

pub data Open {
  item: read Item,
  is_total: Bool = false,   // This scan found its parts.
  has_parts: Bool = false,  // An earlier scan did.
  is_doubted: Bool = false,
}

// True of an item that's labeled as a total, but whose parts haven't been found.
pub fn Open.is_unread_total(self) -> Bool {
  not @is_total and @item.wording is not (:ordinary | :inclusive)
}

pub data Reading {
  start: Size,  // where the run begins on the stack
  count: Int,   // how many of its items have figures
  fit: Fit,
  is_natural: Bool,  // The run begins where the layout has a break.
}

// What was decided about an item: its breakdowns, and where on the stack their parts begin.
pub data Finding { breakdowns: List<Breakdown>, start: Size }

// Returns the readings from the shortest to the longest, until `is_hopeless` says to stop.
pub fn list(
  table: Items,
  open: [Open],
  total: Item,
  is_hopeless: fn(Reading) -> Bool,
) -> List<Reading> {
  var tallies = List.filled(table.rate_lanes.size, Tally {}), readings = List<Reading>()
  for start, next in reverse open {
    if next.item.kind is not :figures { continue }
    for lane, value in next.item.values { tallies[lane].add(value, next.item.is_subtracted) }
    reading = Reading {
      start,
      count: readings.size + 1,
      fit: fit.measure(total.values, tallies, table.rate_lanes, total.may_be_a_section),
      is_natural: is_at_a_break(open, start),
    }

    if is_hopeless(reading) { break }
    readings.push(reading)
  }

  readings
}

fn is_at_a_break(open: [Open], start: Size) -> Bool {
  before = open.get(start - 1) else return true
  before.item.kind is not :figures
    or before.is_total
    or open[start].is_total
    or before.item.indent != open[start].item.indent
}

pub fn Reading.breakdown(self, open: [Open], total: Item, doubt: Doubt?) -> Breakdown {
  parts = open[@start..]
    .filter(each => each.item.kind is :figures)
    .map(each => Part { position: each.item.position, is_subtracted: each.item.is_subtracted })
  Breakdown {
    total: total.position,
    parts: parts.sorted_by(part => part.position),
    doubt,
    fit: @fit,
  }
}

pub fn Reading.finding(self, open: [Open], total: Item, doubt: Doubt?) -> Finding {
  Finding { breakdowns: [@breakdown(open, total, doubt)], start: @start }
}
