// Splits each line's label from its cells, and gives each row its whole label and its indentation.
import unicode
import ./entry { Entry }
import ./grid { Row, RowKind }
import ./labels
import ./lines { Field, Line }

// A line of the body, with its label set apart from its cells.
pub data Split { line: read Line, label: Text, cells: [Field] }

pub fn split_off(body: [Line]) -> List<Split> {
  starts = body.filter(line => line.kind is :row).filter_map(line => {
    line.fields[1..].first_where(field => field.entry.is_figure_like())?.start
  })

  figures_start = starts.min() else Int.max_value()
  body.map(line => {
    count = label_field_count(line, figures_start)
    Split {
      line,
      label: line.fields[..count].map(field => field.text).join(" "),
      cells: line.fields[count..],
    }
  })
}

// A label may take several fields, and may be a number, such as a year.
fn label_field_count(line: Line, figures_start: Int) -> Size {
  if line.kind is :blank | :rule { return line.fields.size }
  before_figures = line.fields.count(field => field.end <= figures_start)
  if line.fields[0].entry is :unreadable(_) | :withheld | :small(_) {
    max(before_figures, 1)
  } else {
    before_figures
  }
}

// `entries` has each split's cells, once they're read.
pub fn as_rows(
  splits: [Split],
  take entries: List<List<Entry>>,
  has_counted_cells: Bool,
) -> List<Row> {
  var found = List<Row>()
  for cells in take entries { found.push(row_from(splits[found.size], cells)) }
  if are_set_right(splits, has_counted_cells) {
    for edit row in found { row.indent = 0 }
  } else {
    align_second_labels(edit found, splits)
  }

  with_wrapped_labels_joined(found, splits)
}

fn row_from(split: Split, take entries: List<Entry>) -> Row {
  kind: RowKind = match split.line.kind {
    :blank => :gap
    :rule => :rule
    else => if entries.all(each => each is :blank) { :heading } else { :figures }
  }

  Row { line: split.line.number, kind, label: split.label, indent: split.line.indent, entries }
}

// Labels that all end in one column are taken to be set right, and not indented.
//
// Between tabs or bars, only rules and headings are measured, and they may be alike by chance. A
// table with counted cells is spared that, since its indentation decides which cells are counted,
// and none may be passed over. A plain table isn't spared, which is one of README.md's limits.
fn are_set_right(splits: [Split], has_counted_cells: Bool) -> Bool {
  spaced = splits.filter(split => split.line.separator is :spaces)
  if has_counted_cells and spaced.all(split => split.cells.is_empty()) { return false }
  ends = spaced.filter(split => not split.label.is_empty()).map(split => split.line.fields[0].end)
  ends.size > 2 and ends.min() == ends.max()
}

// Where a first label is given once for several rows, the rest only seem to be indented.
fn align_second_labels(edit rows: List<Row>, splits: [Split]) {
  var later_labels = List<(Int, Int)>()  // where each starts, and how far its row is indented
  for at, split in splits {
    if split.label.is_empty() or split.cells.is_empty() { continue }
    fields = split.line.fields[..split.line.fields.size - split.cells.size]
    if later_labels.first_where(((start, _)) => start == fields[0].start) is some((_, indent)) {
      rows[at].indent = indent
    } else if later_labels.all(((start, _)) => fields[0].start < start) {
      later_labels = fields[1..].map(label => (label.start, split.line.indent))
    }
  }
}

fn with_wrapped_labels_joined(rows: [Row], splits: [Split]) -> List<Row> {
  var kept = List<Row>()
  for at, row in rows {
    var next = row
    if kept.last() is some(above)
        and (is_continued(above, next)
          or (splits[at - 1].line.kind is :phrase
            and is_wrapped_total(above, next, rows[at + 1..]))) {
      next.label = "{above.label} {next.label}".trim_end()
      next.indent = above.indent
      _ = kept.pop()
    }

    kept.push(next)
  }

  kept
}

fn is_continued(above: Row, row: Row) -> Bool {
  has_loose_end =
    ["and", "or", "of", "for", "in", "the", "&"].any(word => above.label.ends_with(" {word}"))
  above.kind is :heading and row.kind is :figures and (has_loose_end or above.label.ends_with(","))
}

// Otherwise a line with only a total's label heads a section.
fn is_wrapped_total(above: Row, row: Row, rest: [Row]) -> Bool {
  if above.kind is not :heading
      or row.kind is not :figures
      or labels.wording(above.label) is :ordinary {
    return false
  }

  if row.indent > above.indent or row.label.is_empty() {
    next = rest.first_where(
      other => other.kind is :figures | :heading and not other.label.is_empty()
    ) else return true
    next.indent <= above.indent
  } else {
    row.indent == above.indent
      and row.label.chars.first() is some(first)
      and unicode.is_lower(first)
  }
}
