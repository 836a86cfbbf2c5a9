// Helpers that the tests of several modules share.
import ./blocks
import ./grid { Grid }
import ./layout
import ./lines

pub fn grid_of(text: Str) -> Grid { layout.arrange(blocks.find(lines.read(text))[0]) }

pub type Between = spaces | tabs | bars

// Lines up each row's label and cells. A row that's just "---" is a ruled line.
pub fn typeset(rows: [List<Text>], between: Between) -> Text {
  printed = rows.map(row => match between {
    _ if row == ["---"] => if between is :bars { "|---|---|" } else { "-".repeat(40) }
    _ if row.is_empty() => ""
    :spaces => "{row[0].pad_end(28)}{row[1..].map(cell => cell.pad_start(18)).join("")}"
    :tabs => row.join("\t")
    :bars => "| {row.join(" | ")} |"
  })

  printed.join("\n")
}
