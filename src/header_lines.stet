// Decides whether a line is part of a header or is a row.
import ./forms
import ./labels
import ./lines { Line }
import ./years

// How far below a line of headings the first figures may be.
const header_depth = 4

// Where a table begins among the lines. Its methods take indexes into `all`.
pub type Top {
  all: [Line],
  pub readonly title: Size,  // where its title, lone headings and rules begin
  start: Size,               // its first line with cells
}

pub fn Top.new(all: [Line], start: Size) -> Top {
  var title = start
  while title > 0 and all[title - 1].kind is :phrase | :rule { title -= 1 }
  Top { all, title, start }
}

// This is for a line with cells that has no row above it.
pub fn Top.is_header(self, at: Size) -> Bool {
  line = @all[at]
  if is_worded(line) or @small_figures(at).are_headings { return true }
  if line.fields.all(field => field.entry is :unreadable(_))
      and not line.fields[1..].any(field => field.entry.is_pair()) {
    @has_unreadable_headings(at)
  } else {
    @has_figures_for_headings(at)
  }
}

// This is for a line after a blank one, below the row at `last`. It takes more to be a header
// there, as that begins another table. Headings such as "<18" have to follow a total, or repeat
// this table's.
pub fn Top.is_next_header(self, last: Size, at: Size) -> Bool {
  line = @all[at]
  if line.kind is :row and (is_worded(line) or years.run_across(line)) { return true }
  (@has_bands(at) or has_rising_bounds(line))
    and (@all[last].wording() is not (:ordinary | :subtotal) or line.text == @all[@start].text)
}

// Gives the number of the header's last line of small figures that could be a row all the same. The
// header ends before `end`.
pub fn Top.small_line(self, end: Size) -> Int? {
  for at in reverse @start..end {
    if @small_figures(at).are_tried_in_sums { return @all[at].number }
  }

  none
}

// Gives the number of a line of the header that may be a row that wasn't read. A header has one
// line with a label, and figures only if they're headings such as years or bounds.
pub fn Top.loose_line(self, end: Size, body: [Line]) -> Int? {
  first_row = try body.first_where(line => line.kind is :row)
  labeled = List
    .filled_by(end - @title, at => @title + at)
    .filter(at => @all[at].kind is :row and @all[at].fields[0].start <= first_row.fields[0].start)
  lowest = try labeled.last()
  skips_small = @small_figures(lowest).are_accounted_for
  has_a_stray_figure = @all[lowest].fields[1..].any(
    field => forms.of(field.text).raises_a_question
      and not (skips_small and field.entry is :small(_))
  )
  if labeled.size > 1 or has_a_stray_figure { @all[lowest].number } else { none }
}

// What's made of the small figures in a line at the top, which may be bounds such as "<18". The
// last two fields are for a line that's in the header, whether or not these put it there.
data SmallFigures {
  are_headings: Bool = false,       // They're enough to make a header of their line.
  are_tried_in_sums: Bool = false,  // A total is in question if it would add up with them.
  are_accounted_for: Bool = false,  // They don't make a loose line of theirs.
}

fn Top.small_figures(self, at: Size) -> SmallFigures {
  line = @all[at]
  has_bands = @has_bands(at)
  if not has_bands and not is_all_small(line) { return SmallFigures {} }

  is_total = line.wording() is :total | :subtotal | :grand_total
  if has_bands {
    return SmallFigures { are_headings: not is_total, are_accounted_for: true }
  }

  // A table's first line is surely a header if it's ruled off. Trying a line in the sums shows
  // nothing if it may be a subtotal.
  SmallFigures {
    are_headings: not is_total and not (@has_headings_above(at) and @is_set_as_a_row(at)),
    are_tried_in_sums: not (at == @start and @has_rule_below(at)),
    are_accounted_for: line.wording() is :ordinary,
  }
}

// True of a line such as "Area  <18  18-64  65+". A label may be a band too, but that shows
// nothing.
fn Top.has_bands(self, at: Size) -> Bool {
  fields = @all[at].fields
  fields.any(field => field.entry is :small(_))
    and not fields.any(field => field.entry.is_number_or_pair())
    and fields[if @has_label(at) { 1 } else { 0 }..].any(
      field => field.entry is :unreadable(text) and forms.is_band(text)
    )
}

fn is_all_small(line: Line) -> Bool {
  line.fields.size > 1 and line.fields[1..].all(field => field.entry is :small(_))
}

// A row's small figures mostly have one limit, while those that head columns rise from left to
// right.
fn has_rising_bounds(line: Line) -> Bool {
  limits =
    line.fields.filter_map(field => if field.entry is :small(limit) { limit.value } else { none })
  is_all_small(line)
    and limits.size > 1
    and (limits.size - 1).all_below(at => limits[at] < limits[at + 1])
}

// A line with nothing readable in it has headings such as "15-64" if it's the first, or if readable
// figures follow. Otherwise it's a row.
fn Top.has_unreadable_headings(self, at: Size) -> Bool {
  if @all[at].is_final_total() or @is_garbled_row(at) { return false }
  at == @start
    or @rows_below(at).any(row => row.fields[1..].any(field => field.entry.is_number_or_pair()))
}

// Unlike small figures, garbled ones make a row even under headings that only span their columns.
fn Top.is_garbled_row(self, at: Size) -> Bool {
  (@all[@title..at].any(other => other.kind is :row) or @has_headings_above(at))
    and @is_set_as_a_row(at)
    and @all[at].fields[1..].any(field => forms.of(field.text).makes_a_row)
}

// Headings can be readable figures too, such as years, sizes and column numbers.
fn Top.has_figures_for_headings(self, at: Size) -> Bool {
  line = @all[at]
  begins_with_words = line.fields[0].entry is :unreadable(_)
  if not begins_with_words and (years.run_across(line) or is_column_numbers(line)) { return true }

  is_ruled_off = @has_rule_below(at) and line.wording() is :ordinary
  names_years = years.are_its_only_figures(line)
  if at == @start {
    is_ruled_off or years.run_across(line) or (names_years and is_stub_heading(line.fields[0].text))
  } else {
    is_ruled_off and names_years and not @has_rule_above(at)
  }
}

fn is_worded(line: Line) -> Bool { not line.has_figures() or names_a_total_column(line) }

// A second column of labels may say "Total" too, but then figures follow it.
fn names_a_total_column(line: Line) -> Bool {
  line.fields.size > 1 and labels.wording(line.fields[line.fields.size - 1].text) is not :ordinary
}

fn is_column_numbers(line: Line) -> Bool {
  line.fields.size.all_below(at => line.fields[at].text == "({at + 1})")
}

fn is_stub_heading(label: Str) -> Bool {
  labels.words_of(label)
    .any(word => "item category region country area sector group type".words().has(word))
}

// True of a line that has a label and isn't ruled off. A rule below it shows nothing if there's one
// above it too, or if the rule may belong to a total.
fn Top.is_set_as_a_row(self, at: Size) -> Bool {
  ends_the_header = @has_rule_below(at)
    and not @has_rule_above(at)
    and @rows_below(at).first() is some(next)
    and next.wording() is :ordinary
  @has_label(at) and not ends_the_header
}

// Says whether a line begins with a label, as the rows below it do, or with a column's heading.
fn Top.has_label(self, at: Size) -> Bool {
  @rows_below(at).any(row => @all[at].fields[0].start < row.fields[0].end)
}

// Says whether a line's columns already have their headings. A title doesn't give them any, and nor
// do headings that span several columns.
fn Top.has_headings_above(self, at: Size) -> Bool {
  line = @all[at]
  @all[@title..at].any(other => {
    first = other.fields.first() else return false
    if other.kind is not :rule and first.start >= line.fields[0].end {
      other.fields.size >= line.fields.size - 1
    } else {
      other.kind is :row
    }
  })
}

fn Top.has_rule_above(self, at: Size) -> Bool { @all.get(at - 1)?.kind == :rule }
fn Top.has_rule_below(self, at: Size) -> Bool { @all.get(at + 1)?.kind == :rule }

// The rows that a line is close enough above to be the headings of.
fn Top.rows_below(self, at: Size) -> List<Line> {
  @all[at + 1..].first_items(header_depth).filter(other => other.kind is :row)
}
