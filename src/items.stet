// Presents a table's rows, or its columns, as a list of items among which to look for totals.
import ./entry { Entry }
import ./fit { Value }
import ./grid { Grid, RowKind }
import ./labels { Wording }
import ./precision { Precision }
import ./unmarked

pub data Item {
  position: Size,  // the row's or column's index in the grid
  kind: RowKind = :figures,
  label: Text,
  wording: Wording,
  indent: Int = 0,
  is_set_off: Bool = false,  // A rule above it, or the lack of a label, hints that it's a total.
  is_unmarked: Bool = false,  // It has counted cells, and nothing says that it's a total.
  is_garbled: Bool = false,  // It has a figure that can't be read, and none that can.
  may_be_a_section: Bool = false,  // This is its row's, and is false of a column.
  is_subtracted: Bool,
  values: List<Value>,  // There's one for each lane.
}

// True of an item that something hints is a total.
pub fn Item.is_hinted(self) -> Bool { @is_set_off or @wording is not :ordinary }

// What a line of the header would add to one lane, if it were a row.
pub data HeaderValue { line: Int, lane: Size, value: Value }

pub data Items {
  list: List<Item>,
  statistics: List<Item>,  // the rows that no total takes in
  header: List<HeaderValue>,
  rate_lanes: List<Bool>,
  has_negatives: Bool,
}

fn Items.new(
  take list: List<Item>,
  take statistics: List<Item>,
  take header: List<HeaderValue>,
  take rate_lanes: List<Bool>,
) -> Items {
  has_negatives = list.any(item => item.is_subtracted or has_negative(item.values))
  Items { list, statistics, header, rate_lanes, has_negatives }
}

pub fn Items.at(self, position: Size) -> read Item {
  if find(@list, position) is some(at) { return @list[at] }
  @statistics[find(@statistics, position) else panic("a total and its parts are items")]
}

pub fn Items.after(self, position: Size) -> [Item] {
  @list[@list.partition_point(item => item.position <= position)..]
}

pub fn Items.figure_positions(self) -> List<Size> {
  @list.filter_map(item => if item.kind is :figures { item.position } else { none })
}

pub fn Items.has_small_figures(self) -> Bool {
  @list.any(item => item.values.any(value => value is :small(_)))
}

fn find(list: [Item], position: Size) -> Size? {
  at = list.partition_point(item => item.position < position)
  if list.get(at)?.position == position { at } else { none }
}

fn has_negative(values: [Value]) -> Bool {
  values.any(value => value is :known(range) and range.printed < 0)
}

pub fn is_marked_percent(grid: Grid, column: Size) -> Bool {
  if grid.has_counts(column) { return false }
  numbers = grid.rows.filter_map(row => if row.entries[column] is :number(number) {
    number.is_in_percent
  } else {
    none
  })

  // Beside counted cells, a count of 0 is often printed without its percentage.
  has_zero_counts = grid.counted.any(cells => not cells.is_empty())
    and grid.rows.all(row => row.entries[column].is_nothing())
  (labels.names_a_percentage(grid.headings[column]) and not has_zero_counts)
    or 2 * numbers.count(is_in_percent => is_in_percent) > numbers.size
    or (numbers.first() == true and numbers.last() == true)
}

pub fn is_marked_rate(grid: Grid, column: Size) -> Bool {
  is_marked_percent(grid, column)
    or (not grid.has_counts(column) and labels.names_a_rate(grid.headings[column]))
}

// Says for each row whether it's a statistic, such as an average, which no total takes in.
pub fn statistic_rows(grid: Grid) -> List<Bool> {
  List.filled_by(grid.rows.size, at => {
    row = grid.rows[at]
    row.kind is :figures
      and (row.has_stray_sign or (labels.is_statistic(row.label) and not is_on_a_scale(grid, at)))
  })
}

// "Average" between "Poor" and "Good" is an answer, and not a statistic.
fn is_on_a_scale(grid: Grid, at: Size) -> Bool {
  next = grid.rows.get(at + 1) else return false
  labels.words_of(grid.rows[at].label) == ["average"]
    and next.kind is :figures
    and labels.wording(next.label) is :ordinary
    and not labels.is_statistic(next.label)
}

fn value_of(entry: Entry, is_rate: Bool, precision: Precision) -> Value {
  if entry is :blank { return :blank }
  range = precision.range(entry, if is_rate { :percentage } else { :amount }) else return :unknown
  if entry is :small(_) { :small(range) } else { :known(range) }
}

// "Less: returns" is subtracted, unless its figures are already printed as negative.
fn is_subtracted(label: Str, values: [Value]) -> Bool {
  labels.is_subtracted(label) and not has_negative(values)
}

pub fn of_rows(grid: Grid, precision: Precision) -> Items {
  rate_lanes = List.filled_by(grid.headings.size, column => is_marked_rate(grid, column))
  are_statistics = statistic_rows(grid)
  unmarked_rows = unmarked.rows(grid)
  ignored = [RowKind.rule, RowKind.gap].filter(kind => is_between_most_rows(grid, kind))

  var list = List<Item>(), statistics = List<Item>()
  for position, row in grid.rows {
    if ignored.has(row.kind) { continue }
    values = List.filled_by(
      row.entries.size,
      column => value_of(row.entries[column], rate_lanes[column], precision),
    )
    is_ruled = list.last()?.kind == :rule and list.size > 1
    is_bare = row.kind is :figures and row.label.is_empty()
    item = Item {
      position,
      kind: row.kind,
      label: row.label,
      wording: if is_bare and is_ruled { :subtotal } else { labels.wording(row.label) },
      indent: if is_bare { 0 } else { row.indent },
      is_set_off: is_ruled or is_bare,
      is_unmarked: unmarked_rows.has(position),
      is_garbled: row.entries.any(each => each is :unreadable(_))
        and not row.entries.any(each => each is :number(_)),
      may_be_a_section: row.may_be_a_section,
      is_subtracted: is_subtracted(row.label, values),
      values,
    }

    if are_statistics[position] { statistics.push(item) } else { list.push(item) }
  }

  indent_partial_lists(edit list)
  header = grid.header_figures.map(each => HeaderValue {
    line: each.line,
    lane: each.column,
    value: value_of(each.entry, rate_lanes[each.column], precision),
  })

  Items(list, statistics, header, rate_lanes)
}

// An "of which" row belongs under the row above it, even if it isn't indented. Under a heading
// that says so, unindented rows could be either, so those are left as they are.
fn indent_partial_lists(edit list: List<Item>) {
  var owner_indent = 0
  for edit item in list {
    if labels.is_partial_list(item.label) {
      item.indent = max(item.indent, owner_indent + 1)
    } else if item.kind is :figures {
      owner_indent = item.indent
    }
  }
}

// Rules or blank lines between nearly all the rows are decoration.
fn is_between_most_rows(grid: Grid, kind: RowKind) -> Bool {
  rows = grid.rows.count(row => row.kind is :figures)
  rows > 2 and grid.rows.count(row => row.kind == kind) >= rows - 1
}

pub fn of_columns(grid: Grid, columns: [Size], are_rates: Bool, precision: Precision) -> Items {
  statistics = statistic_rows(grid)
  list = columns.map(position => {
    label = grid.headings[position]
    values = List.filled_by(grid.rows.size, row => {
      if statistics[row] {
        Value.unknown
      } else {
        value_of(grid.rows[row].entries[position], are_rates, precision)
      }
    })

    Item {
      position,
      label,
      wording: labels.wording(label),
      is_subtracted: is_subtracted(label, values),
      values,
    }
  })

  Items(list, [], [], List.filled(grid.rows.size, are_rates))
}
