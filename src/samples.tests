// Helpers that the tests of several modules share.
import ./blocks
import ./grid { Grid }
import ./layout
import ./lines
import ./report

// A short table may be written on one line, with a semicolon for each line break.
pub fn unfolded(table: Str) -> Text { table.replace(";", "\n") }

pub fn grid_of(table: Str) -> Grid { layout.arrange(blocks.find(lines.read(unfolded(table)))[0]) }

pub fn report_on(table: Str, are_counts: Bool) -> Text {
  report.of(unfolded(table), are_counts).text
}

// The lines of a report that have this tag, without it.
pub fn tagged(tag: Str, text: Str) -> List<Text> {
  text.lines().filter_map(line => line.strip_prefix("  {tag}: ")).map(line => "{line}")
}

pub type Between = spaces | tabs | bars

// Lines up each row's label and cells. A row that's just "---" is a ruled line.
pub fn typeset(rows: [List<Text>], between: Between) -> Text {
  printed = rows.map(row => match between {
    _ if row == ["---"] => if between is :bars { "|---|---|" } else { "-".repeat(40) }
    _ if row.is_empty() => ""
    :spaces => "{row[0].pad_end(28)}{row[1..].map(cell => cell.pad_start(18)).join("")}"
    :tabs => row.join("\t")
    :bars => "| {row.join(" | ")} |"
  })

  printed.join("\n")
}
