// Gives each column its heading, from the lines of the header.
import ./columns { Columns, Extent }
import ./lines { Field, Line }

pub fn place(header: [Line], columns: Columns) -> List<Text> {
  match columns {
    :by_position(extents) => over(header, extents)
    :by_order(count) => in_order(header, count)
  }
}

fn in_order(header: [Line], count: Size) -> List<Text> {
  var headings: List<Text> = List.filled(count, "")
  for line in header {
    if line.fields.size < count { continue }
    for column, field in line.fields.last_items(count) {
      add_words(edit headings[column], field.text)
    }
  }

  headings
}

// A heading that spans several columns says nothing of any one of them, and is left out.
fn over(header: [Line], extents: [Extent]) -> List<Text> {
  var headings: List<Text> = List.filled(extents.size, "")
  for at, line in header {
    is_lowest = at == header.size - 1
    fields = line.fields.flat_map(field => {
      spanned = extents.count(extent => extent.holds(field))
      if spanned <= 1 {
        [field]
      } else if is_lowest and field.words().size >= spanned {
        field.words()
      } else {
        []
      }
    })

    for field in fields {
      if column_under(field, line, extents) is some(column) {
        add_words(edit headings[column], field.text)
      }
    }
  }

  // If headings don't line up with their figures, but there's one for each, they're taken in order.
  if header is [only] and only.separator is not :bars and only.fields.size == extents.size + 1 {
    if headings.any(heading => heading.is_empty())
        or extents.any(extent => extent.holds(only.fields[0])) {
      return only.fields[1..].map(field => field.text)
    }
  }

  headings
}

// A heading needn't quite overlap its figures, as when it's set left and they're set right.
fn column_under(field: Field, line: Line, extents: [Extent]) -> Size? {
  if extents.find_where(extent => extent.holds(field)) is some(column) { return column }
  is_over_labels = field.start == line.indent and line.fields.size > 1
  if line.separator is not :spaces or is_over_labels { return none }
  extents.find_where(extent => {
    extent.start >= field.end
      and not line.fields.any(other => other.start > field.start and other.start < extent.end)
  })
}

fn add_words(edit text: Text, words: Str) {
  if not text.is_empty() { text.add(" ") }
  text.add(words)
}
