// Finds the runs of lines in a manuscript that are tables.
import ./counted
import ./header_lines
import ./labels
import ./lines { Field, Line }
import ./loose_lines
import ./paragraphs
import ./years

pub data Block {
  caption: Line?,
  header: List<Line>,
  body: List<Line>,
  notes: Text,              // the paragraphs just above and below, one to a line
  loose_line: Int? = none,  // a line that may be a row, though it wasn't read as one
  small_line: Int?,         // a line of small figures that's taken for a header, but could be a row
}

pub fn Block.first_line(self) -> Int { (@header.first() else @body[0]).number }

// How far below a line of headings the first figures may be.
const header_depth = 4

// A counted cell shapes its table as its count would. But it takes the table's header and notes to
// tell which cells are counted, so they're all taken to be at first.
pub fn find(all: [Line]) -> List<Block> {
  if not all.any(counted.has_the_form) { return find_among(all) }
  var settled = copy all
  for block in find_among(all.map(counted.as_figures)) {
    if not counted.is_in(block) { continue }
    for line in block.body { settled[line.number - 1] = line }
  }

  find_among(settled)
}

fn find_among(all: [Line]) -> List<Block> {
  var blocks = List<Block>(), at = 0, free_from = 0
  while at < all.size {
    if not has_cells(all, at) {
      at += 1
      continue
    }

    end = end_of_table(all, at)
    if block_at(all[free_from..], at - free_from, end - free_from) is some(block) {
      blocks.push(block)
      free_from = end
    }

    at = end
  }

  // How far a table's notes go depends on where the next table begins.
  for index in 0..blocks.size {
    body = blocks[index].body
    last = body[body.size - 1].number
    next = blocks.get(index + 1)?.first_line() else all.size + 1
    below = paragraphs.notes_below(all[last..next - 1])
    blocks[index].notes.add("\n{paragraphs.joined(below)}")
    blocks[index].loose_line = loose_lines.find(blocks[index], all)
  }

  blocks
}

// A figure on its own is a total with no label if it's right below a table, or else a page number.
fn has_cells(all: [Line], at: Size) -> Bool {
  line = all[at]
  is_lone_figure = line.kind is :phrase and line.fields[0].entry is :number(_)
  line.kind is :row or (is_lone_figure and at > 0 and all[at - 1].kind is :row | :rule)
}

pub fn has_figures(line: Line) -> Bool {
  if line.kind is :phrase { return line.fields[0].entry is :number(_) }
  if line.kind is not :row { return false }

  // Among words, a mark such as C or NA is just another heading.
  cells = line.fields[1..]
  cells.all(field => field.entry.is_figure_like())
    or cells.any(
      field => field.entry.is_figure_like() and field.entry is not (:withheld | :small(_))
    )
}

// Returns the index after the last row with cells.
fn end_of_table(all: [Line], start: Size) -> Size {
  var last = start, is_past_header = not is_header(all, start, start)
  for at in start + 1..all.size {
    if all[at].kind is :caption | :prose { break }
    if not has_cells(all, at) { continue }

    between = all[last + 1..at]
    if not can_bridge(all[last], between, all[at]) { break }
    if not is_past_header {
      is_past_header = not is_header(all, start, at)
    } else if between.any(line => line.kind is :blank)
        and (is_new_header(all[at]) or has_new_bounds(all, start, last, at)) {
      break
    }

    last = at
  }

  last + 1
}

// Says whether two rows may belong to one table, with these lines between them.
fn can_bridge(above: Line, between: [Line], below: Line) -> Bool {
  if (above.separator is :bars) != (below.separator is :bars) { return false }
  if not between.any(line => line.kind is :blank) { return true }
  if above.separator is :bars { return false }
  if (between.size - 1).any_below(
    at => between[at].kind is :blank and between[at + 1].kind is :blank
  ) {
    return false
  }

  if labels.wording(above.fields[0].text) is :total | :grand_total
      and below.fields.size > above.fields.size {
    return false
  }

  lines_up = above.fields[1..].any(field => below.fields.any(other => other.overlaps(field)))
  lines_up or not between.any(line => line.kind is :phrase)
}

fn is_new_header(line: Line) -> Bool {
  line.kind is :row
    and (not has_figures(line) or names_a_total_column(line) or years.run_across(line))
}

// Headings such as "<18" begin another table if they follow a total, or repeat this table's.
fn has_new_bounds(all: [Line], start: Size, last: Size, at: Size) -> Bool {
  follows_a_total = labels.wording(all[last].fields[0].text) is not (:ordinary | :subtotal)
  (header_lines.has_bands(all, at) or header_lines.has_rising_bounds(all[at]))
    and (follows_a_total or all[at].text == all[start].text)
}

// The rows that a line is close enough above to be the headings of.
pub fn rows_below(all: [Line], at: Size) -> List<Line> {
  all[at + 1..].first_items(header_depth).filter(other => other.kind is :row)
}

// Takes in the title, the lone headings and the rules above a table's first line with cells.
fn top_of(all: [Line], start: Size) -> Size {
  var top = start
  while top > 0 and all[top - 1].kind is :phrase | :rule { top -= 1 }
  top
}

// Headings can be figures too, such as years, sizes and column numbers. `start` is the table's
// first line with cells.
fn is_header(all: [Line], start: Size, at: Size) -> Bool {
  (line, is_first) = (all[at], at == start)
  if not has_figures(line) or names_a_total_column(line) { return true }
  top = top_of(all, start)
  if header_lines.has_bounds(all, top, at) { return true }
  has_pairs = line.fields[1..].any(field => field.entry.is_pair())
  if line.fields.all(field => field.entry is :unreadable(_)) and not has_pairs {
    if labels.wording(line.fields[0].text) is :total | :grand_total { return false }
    if header_lines.is_garbled_row(all, top, at) { return false }

    // These are headings such as "15-64" if readable figures follow, and otherwise they're a row.
    next = rows_below(all, at)
    return is_first
      or next.any(other => other.fields[1..].any(field => field.entry.is_number_or_pair()))
  }

  has_label = line.fields[0].entry is :unreadable(_)
  if not has_label and (years.run_across(line) or is_column_numbers(line)) { return true }
  is_ruled_off = all.get(at + 1)?.kind == :rule and labels.wording(line.fields[0].text) is :ordinary
  names_years = years.are_its_only_figures(line)
  if not is_first {
    return names_years and is_ruled_off and all[at - 1].kind is not :rule
  }

  is_ruled_off or years.run_across(line) or (names_years and is_stub_heading(line.fields[0].text))
}

// A second column of labels may say "Total" too, but then figures follow it.
fn names_a_total_column(line: Line) -> Bool {
  line.fields.size > 1 and labels.wording(line.fields[line.fields.size - 1].text) is not :ordinary
}

fn is_column_numbers(line: Line) -> Bool {
  line.fields.size.all_below(at => line.fields[at].text == "({at + 1})")
}

fn is_stub_heading(label: Str) -> Bool {
  labels.words_of(label)
    .any(word => "item category region country area sector group type".words().has(word))
}

fn block_at(all: [Line], start: Size, end: Size) -> Block? {
  var body_start = start, body_end = end
  while body_start < end and (not has_cells(all, body_start) or is_header(all, start, body_start)) {
    body_start += 1
  }

  // Footnotes, such as "a  Provisional", aren't rows.
  while body_end > body_start and not has_figures(all[body_end - 1]) { body_end -= 1 }
  if body_start == body_end { return none }

  // A lone phrase above the figures is a column's heading, and one above the labels is a section's.
  top = top_of(all, start)
  label_end = all[body_start].fields[0].end
  last_header = all[top..body_start].find_last_where(
    line => line.kind is :row or (line.kind is :phrase and line.fields[0].start >= label_end)
  )
  header_end = if last_header is some(at) { top + at + 1 } else { top }
  header = all[top..header_end].filter(line => line.kind is :row | :phrase)
  body = all[header_end..body_end]
  if body.count(has_figures) < 2 and header.is_empty() { return none }

  above = paragraphs.from_caption(all[..top])
  Block {
    caption: above.first(),
    header,
    body,
    notes: paragraphs.joined(above + all[top..start]),
    small_line: small_line_in(all, start, header_end),
  }
}

// A table's first line is surely a header if it's ruled off.
fn small_line_in(all: [Line], start: Size, header_end: Size) -> Int? {
  for at in reverse start..header_end {
    is_sure = header_lines.has_bands(all, at) or (at == start and all[at + 1].kind is :rule)
    if header_lines.is_all_small(all[at]) and not is_sure { return all[at].number }
  }

  none
}
