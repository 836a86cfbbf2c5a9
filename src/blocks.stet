// Finds the runs of lines in a manuscript that are tables.
import ./counted
import ./header_lines { Top }
import ./lines { Line }
import ./loose_lines
import ./paragraphs

pub data Block {
  caption: Line?,
  header: List<Line>,
  body: List<Line>,
  notes: Text,       // the paragraphs just above and below, one to a line
  loose_line: Int?,  // a line that may be a row, though it wasn't read as one
  small_line: Int?,  // a line of small figures that's taken for a header, but could be a row
}

pub fn Block.first_line(self) -> Int { (@header.first() else @body[0]).number }

// A counted cell shapes its table as its count would. But it takes the table's header and notes to
// tell which cells are counted, so they're all taken to be at first.
pub fn find(all: [Line]) -> List<Block> {
  if not all.any(counted.has_the_form) { return find_among(all) }
  var settled = copy all
  for block in find_among(all.map(counted.as_figures)) {
    if not counted.is_in(block) { continue }
    for line in block.body { settled[line.number - 1] = line }
  }

  find_among(settled)
}

fn find_among(all: [Line]) -> List<Block> {
  var blocks = List<Block>(), at = 0, free_from = 0
  while at < all.size {
    if not has_cells(all, at) {
      at += 1
      continue
    }

    end = end_of_table(all, at)
    if block_at(all[free_from..], at - free_from, end - free_from) is some(block) {
      blocks.push(block)
      free_from = end
    }

    at = end
  }

  // How far a table's notes go depends on where the next table begins.
  for index in 0..blocks.size {
    body = blocks[index].body
    last = body[body.size - 1].number
    next = blocks.get(index + 1)?.first_line() else all.size + 1
    below = paragraphs.notes_below(all[last..next - 1])
    blocks[index].notes.add("\n{paragraphs.joined(below)}")
    blocks[index].loose_line = blocks[index].loose_line
      else loose_lines.find(all, blocks[index].first_line(), blocks[index].body)
  }

  blocks
}

// A figure on its own is a total with no label if it's right below a table, or else a page number.
fn has_cells(all: [Line], at: Size) -> Bool {
  line = all[at]
  is_lone_figure = line.kind is :phrase and line.fields[0].entry is :number(_)
  line.kind is :row or (is_lone_figure and at > 0 and all[at - 1].kind is :row | :rule)
}

// Returns the index after the last row with cells.
fn end_of_table(all: [Line], start: Size) -> Size {
  top = Top(all, start)
  var last = start, is_past_header = not top.is_header(start)
  for at in start + 1..all.size {
    if all[at].kind is :caption | :prose { break }
    if not has_cells(all, at) { continue }

    between = all[last + 1..at]
    if not can_bridge(all[last], between, all[at]) { break }
    if not is_past_header {
      is_past_header = not top.is_header(at)
    } else if between.any(line => line.kind is :blank) and top.is_next_header(last, at) {
      break
    }

    last = at
  }

  last + 1
}

// Says whether two rows may belong to one table, with these lines between them.
fn can_bridge(above: Line, between: [Line], below: Line) -> Bool {
  if (above.separator is :bars) != (below.separator is :bars) { return false }
  if not between.any(line => line.kind is :blank) { return true }
  if above.separator is :bars { return false }
  if (between.size - 1).any_below(
    at => between[at].kind is :blank and between[at + 1].kind is :blank
  ) {
    return false
  }

  if above.is_final_total() and below.fields.size > above.fields.size { return false }

  lines_up = above.fields[1..].any(field => below.fields.any(other => other.overlaps(field)))
  lines_up or not between.any(line => line.kind is :phrase)
}

fn block_at(all: [Line], start: Size, end: Size) -> Block? {
  top = Top(all, start)
  var body_start = start, body_end = end
  while body_start < end and (not has_cells(all, body_start) or top.is_header(body_start)) {
    body_start += 1
  }

  // Footnotes, such as "a  Provisional", aren't rows.
  while body_end > body_start and not all[body_end - 1].has_figures() { body_end -= 1 }
  if body_start == body_end { return none }

  // A lone phrase above the figures is a column's heading, and one above the labels is a section's.
  label_end = all[body_start].fields[0].end
  last_header = all[top.title..body_start].find_last_where(
    line => line.kind is :row or (line.kind is :phrase and line.fields[0].start >= label_end)
  )
  header_end = if last_header is some(at) { top.title + at + 1 } else { top.title }
  header = all[top.title..header_end].filter(line => line.kind is :row | :phrase)
  body = all[header_end..body_end]
  if body.count(line => line.has_figures()) < 2 and header.is_empty() { return none }

  above = paragraphs.from_caption(all[..top.title])
  Block {
    caption: above.first(),
    header,
    body,
    notes: paragraphs.joined(above + all[top.title..start]),
    loose_line: top.loose_line(header_end, body),
    small_line: top.small_line(header_end),
  }
}
