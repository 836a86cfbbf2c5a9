// Helpers that the tests of several modules share.
import ./blocks
import ./grid { Grid }
import ./layout
import ./lines
import ./report

// A short table may be written on one line, with a semicolon for each line break.
pub fn unfolded(table: Str) -> Text { table.replace(";", "\n") }

pub fn grid_of(table: Str) -> Grid { layout.arrange(blocks.find(lines.read(unfolded(table)))[0]) }

pub fn report_on(table: Str, are_counts: Bool) -> Text {
  report.of(unfolded(table), are_counts).text
}

// The lines of a report that have this tag, without it.
pub fn tagged(tag: Str, text: Str) -> List<Text> {
  text.lines().filter_map(line => line.strip_prefix("  {tag}: ")).map(line => "{line}")
}

pub type Between = spaces | tabs | bars

pub table Bars | left: Str | middle: Str | right: Str {
  boxed        | "| "      | " | "       | " |"
  tight        | "|"       | "|"         | "|"
  open         | ""        | " | "       | ""
}

// How a table is set. The default has wide columns, with their cells set right.
pub data Setting {
  label_width: Size = 28,
  cell_width: Size = 18,  // A column is wider if its longest cell is.
  is_set_left: Bool = false,
  after_label: Size = 0,  // These two count the spaces that are added between the columns.
  between_cells: Size = 0,
  pads_tabs: Bool = false,  // Otherwise only columns between spaces are lined up.
  pads_bars: Bool = false,
  bars: Bars = :boxed,
}

// Lines up each row's label and cells. A row that's just "---" is a ruled line.
pub fn typeset(rows: [List<Text>], between: Between, setting: Setting = Setting {}) -> Text {
  printed = rows.map(row => {
    if row == ["---"] {
      return if between is :bars { "|---|---|" } else { "-".repeat(40) }
    }

    if row.is_empty() { return "" }
    padded = setting.padded(row, rows)
    match between {
      :spaces => setting.spaced(padded)
      :tabs => (if setting.pads_tabs { padded } else { row }).join("\t")
      :bars => setting.bars.around(if setting.pads_bars { padded } else { row })
    }
  })

  printed.join("\n")
}

fn Setting.padded(self, row: [Text], rows: [List<Text>]) -> List<Text> {
  List.filled_by(row.size, at => {
    if at == 0 { return row[0].pad_end(@label_width) }
    width = max(@cell_width, rows.filter_map(other => other.get(at)?.char_count()).max() else 0)
    if @is_set_left { row[at].pad_end(width) } else { row[at].pad_start(width) }
  })
}

fn Setting.spaced(self, row: [Text]) -> Text {
  "{row[0]}{" ".repeat(@after_label)}{row[1..].join(" ".repeat(@between_cells))}"
}

fn Bars.around(self, row: [Text]) -> Text { "{@left}{row.join(@middle)}{@right}" }

// Takes a table with bars between its cells, and lines it up with spaces instead.
pub fn lined_up(table: Str) -> Text {
  typeset(unfolded(table).lines().map(line => line.split('|').map(cell => "{cell}")), :spaces)
}
