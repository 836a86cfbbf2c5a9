// Looks in and around a table for a line that wasn't read as one of its rows, but may be one.
import ./blocks { Block }
import ./forms
import ./header_lines
import ./labels
import ./lines { Line }

// How many lines a page break may put between two rows.
const reach = 10

// Returns the line's number.
pub fn find(block: Block, all: [Line]) -> Int? {
  last = block.body[block.body.size - 1]
  in_header(block, all)
    else block.body.first_where(is_unread_row)?.number
    else above(all[..block.first_line() - 1].last_items(reach))
    else if ends_a_table(last) { none } else { below(all[last.number..].first_items(reach)) }
}

// A header has one line with a label, and figures only if they're headings such as years or bounds.
fn in_header(block: Block, all: [Line]) -> Int? {
  first_row = try block.body.first_where(line => line.kind is :row)
  labeled = block.header.filter(
    line => line.kind is :row and line.fields[0].start <= first_row.fields[0].start
  )
  lowest = try labeled.last()

  // Small figures are tried in the sums, which shows nothing if their line may be a subtotal.
  has_bounds = header_lines.has_bands(all, lowest.number - 1)
    or (header_lines.is_all_small(lowest) and labels.wording(lowest.fields[0].text) is :ordinary)
  has_figures = lowest.fields[1..].any(
    field => forms.of(field.text).raises_a_question
      and not (has_bounds and field.entry is :small(_))
  )
  if labeled.size > 1 or has_figures { lowest.number } else { none }
}

fn is_unread_row(line: Line) -> Bool {
  match line.kind {
    :row => not blocks.has_figures(line)
    :phrase => line.text.cut_last(' ').1 is some(word) and forms.of(word).raises_a_question
    :blank | :rule | :caption | :prose => false
  }
}

fn above(before: [Line]) -> Int? {
  nearest = try before.last_where(line => is_row_of_figures(line) or begins_a_table(line))
  if nearest.kind is :caption or ends_a_table(nearest) { none } else { nearest.number }
}

fn below(after: [Line]) -> Int? {
  if after.first() is some(next) and is_unread_row(next) { return next.number }
  nearest = try after.first_where(line => is_row_of_figures(line) or begins_a_table(line))
  if nearest.kind is :caption { none } else { nearest.number }
}

fn is_row_of_figures(line: Line) -> Bool { line.kind is :row and blocks.has_figures(line) }

fn begins_a_table(line: Line) -> Bool {
  line.kind is :caption
    and not labels.words_of(line.text).any(word => word is "continued" | "cont" | "contd")
}

fn ends_a_table(line: Line) -> Bool { labels.wording(line.fields[0].text) is :total | :grand_total }
