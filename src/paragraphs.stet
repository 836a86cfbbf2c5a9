// Gathers a table's caption and notes from the lines around it.
import ./labels
import ./lines { Line }

// How far above a table its caption may be, in lines.
const caption_reach = 6

// The caption and the lines under it, or nothing if there's no caption in reach. `preceding` stops
// where the table begins.
pub fn from_caption(preceding: [Line]) -> [Line] {
  near = preceding.last_items(caption_reach)
  near[(near.find_last_where(line => line.kind is :caption) else near.size)..]
}

// The paragraph below a table, and those straight after it that say they're notes. `following`
// stops where the next table begins.
pub fn notes_below(following: [Line]) -> [Line] {
  var end = next_paragraph(following, 0).1
  while end < following.size {
    (next_start, next_end) = next_paragraph(following, end)
    if next_start == next_end or not begins_a_note(following[next_start]) { break }
    end = next_end
  }

  following[..end]
}

// Returns where the paragraph starts and ends. It's empty if a caption comes first.
fn next_paragraph(text: [Line], from: Size) -> (Size, Size) {
  var start = from
  while text.get(start)?.kind is some(:blank | :rule) { start += 1 }
  rest = text[start..]
  (start, start + (rest.find_where(line => line.kind is :blank | :caption) else rest.size))
}

fn begins_a_note(line: Line) -> Bool {
  labels.words_of(line.text).first() is some("note" | "notes" | "source" | "sources")
}

// Puts each paragraph on one line.
pub fn joined(text: [Line]) -> Text {
  text
    .split_where(line => line.kind is :blank | :rule)
    .map(paragraph => paragraph.map(line => line.text).join(" "))
    .join("\n")
}
