// Arranges a table's lines into a grid.
import ./blocks { Block }
import ./columns
import ./counted
import ./entry
import ./grid { Grid, HeaderFigure }
import ./headings
import ./lines { Line }
import ./percent_signs
import ./row_labels
import ./sections

pub fn arrange(block: Block) -> Grid {
  var arranged = lay_out(block)
  counted.read(edit arranged, block)
  sections.mark_rows(edit arranged)
  percent_signs.read(edit arranged, block.notes)
  arranged
}

fn lay_out(block: Block) -> Grid {
  splits = row_labels.split_off(block.body)
  has_counted_cells = counted.is_in(block)
  found = columns.find(block.header, splits, has_counted_cells)
  entries = splits.map(split => found.entries_of(split))
  Grid {
    headings: headings.place(block.header, found),
    header_figures: block.header.flat_map(
      line => figures_among(headings.place([line], found), line, block)
    ),
    rows: row_labels.as_rows(splits, entries, has_counted_cells),
    loose_line: block.loose_line,
    counted: List.filled(found.count(), []),
  }
}

fn figures_among(headings: [Text], line: Line, block: Block) -> List<HeaderFigure> {
  var found = List<HeaderFigure>()
  for column, heading in headings {
    printed = entry.parse(heading)
    if printed is :number(_) or (printed is :small(_) and block.small_line == line.number) {
      found.push(HeaderFigure { line: line.number, column, entry: printed })
    }
  }

  found
}
