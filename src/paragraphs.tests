import ./blocks
import ./samples { unfolded }

// Takes what follows a table.
fn has_in_notes(following: Str, word: Str) -> Bool {
  blocks.find(lines.read("a  1\nb  2\n\n{unfolded(following)}"))[0].notes.contains(word)
}

test "notes go on through paragraphs that begin with Note or Source" {
  start = each("Note:", "NOTES;", "source.", "*Sources*:", "Note")
  expect has_in_notes("As of May.;;Source: a survey.;;---;;{start} it is;rounded.", "rounded")
}

test "another paragraph, a caption or a table ends the notes" {
  between = each(
    "Noteworthy gains followed.",
    "See the note.",
    "Table 2. Homes",
    "Note: none.;Table 2. Homes",
    "Item  N;c  1;d  2",
    "Source  N;c  1;d  2",
    "Sources of income;c  1;d  2",
    "Note: none.;c  1;d  2",
  )
  expect not has_in_notes("Source: a survey.;;{between};;Note: rounded.", "rounded")
}

test "a table right below another keeps its own notes" {
  expect not has_in_notes("{each("Table 2;", "Item  N;", ";")}c  1;d  2;;Note: rounded.", "rounded")
}
