// Looks in a table's body, and around the table, for a line that may be a row that wasn't read.
import ./forms
import ./labels
import ./lines { Line }

// How many lines a page break may put between two rows.
const reach = 10

// Returns the line's number. `first_line` is the number of the table's first.
pub fn find(all: [Line], first_line: Int, body: [Line]) -> Int? {
  last = body[body.size - 1]
  body.first_where(is_unread_row)?.number
    else above(all[..first_line - 1].last_items(reach))
    else if last.is_final_total() { none } else { below(all[last.number..].first_items(reach)) }
}

fn is_unread_row(line: Line) -> Bool {
  match line.kind {
    :row => not line.has_figures()
    :phrase => line.text.cut_last(' ').1 is some(word) and forms.of(word).raises_a_question
    :blank | :rule | :caption | :prose => false
  }
}

fn above(before: [Line]) -> Int? {
  nearest = try before.last_where(line => is_row_of_figures(line) or begins_a_table(line))
  if nearest.kind is :caption or nearest.is_final_total() { none } else { nearest.number }
}

fn below(after: [Line]) -> Int? {
  if after.first() is some(next) and is_unread_row(next) { return next.number }
  nearest = try after.first_where(line => is_row_of_figures(line) or begins_a_table(line))
  if nearest.kind is :caption { none } else { nearest.number }
}

fn is_row_of_figures(line: Line) -> Bool { line.kind is :row and line.has_figures() }

fn begins_a_table(line: Line) -> Bool {
  line.kind is :caption
    and not labels.words_of(line.text).any(word => word is "continued" | "cont" | "contd")
}
