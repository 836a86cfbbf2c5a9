// Tells headings from figures, in the lines at the top of a table that could be either.
import ./blocks
import ./forms
import ./labels
import ./lines { Field, Line }

// Says whether a line begins with a label, as the rows below it do, or with a column's heading.
fn has_label(all: [Line], at: Size) -> Bool {
  blocks.rows_below(all, at).any(row => all[at].fields[0].start < row.fields[0].end)
}

// Says whether these lines, which are above `line`, already give its columns their headings. A
// title doesn't, and nor do headings that span several columns.
fn has_headings(above: [Line], line: Line) -> Bool {
  above.any(other => {
    first = other.fields.first() else return false
    if other.kind is not :rule and first.start >= line.fields[0].end {
      other.fields.size >= line.fields.size - 1
    } else {
      other.kind is :row
    }
  })
}

// True of a line with a rule below it. That shows nothing if there's one above it too, or if the
// rule may belong to a total.
fn ends_the_header(all: [Line], at: Size) -> Bool {
  next = blocks.rows_below(all, at).first() else return false
  all[at + 1].kind is :rule
    and all.get(at - 1)?.kind != :rule
    and labels.wording(next.fields[0].text) is :ordinary
}

// True of a line such as "Area  <18  18-64  65+". A label may be a band too, but that shows
// nothing.
pub fn has_bands(all: [Line], at: Size) -> Bool {
  fields = all[at].fields
  fields.any(field => field.entry is :small(_))
    and not fields.any(field => field.entry.is_number_or_pair())
    and fields[if has_label(all, at) { 1 } else { 0 }..].any(
      field => field.entry is :unreadable(text) and forms.is_band(text)
    )
}

pub fn is_all_small(line: Line) -> Bool {
  line.fields.size > 1 and line.fields[1..].all(field => field.entry is :small(_))
}

// Says whether the small figures in a line above the first row are headings. The table's title or
// header begins at `top`.
pub fn has_bounds(all: [Line], top: Size, at: Size) -> Bool {
  line = all[at]
  if labels.wording(line.fields[0].text) is :total | :subtotal | :grand_total { return false }
  has_bands(all, at)
    or (is_all_small(line)
      and (not has_headings(all[top..at], line)
        or not has_label(all, at)
        or ends_the_header(all, at)))
}

// A row's small figures mostly have one limit, while those that head columns rise from left to
// right.
pub fn has_rising_bounds(line: Line) -> Bool {
  limits =
    line.fields.filter_map(field => if field.entry is :small(limit) { limit.value } else { none })
  is_all_small(line)
    and limits.size > 1
    and (limits.size - 1).all_below(at => limits[at] < limits[at + 1])
}

// Says whether a line with nothing readable in it is the first row, and not more of the header.
pub fn is_garbled_row(all: [Line], top: Size, at: Size) -> Bool {
  (line, above) = (all[at], all[top..at])
  (above.any(other => other.kind is :row) or has_headings(above, line))
    and has_label(all, at)
    and not ends_the_header(all, at)
    and line.fields[1..].any(field => forms.of(field.text).makes_a_row)
}
