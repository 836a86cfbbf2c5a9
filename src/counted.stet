// Reads the cells that give a count with its percentage, such as `70 (58.3)`.
import unicode
import ./blocks { Block }
import ./figure { Figure }
import ./grid { Aside, Counted, Grid }
import ./labels

// The figures in a cell such as `70/120 (58.3)`.
pub data Printed { count: Figure, whole: Figure?, percent: Figure }

// Goes by the cell's form alone, which a mean with its deviation may have too.
pub fn parse(text: Str) -> Printed? {
  (before, some(after)) = text.cut('(') else return none
  counts = try before.strip_suffix(" ")
  if counts.ends_with(" ") { return none }
  percent = try unsigned(try figure.without_footnotes(after).strip_suffix(")"))
  (count, some(whole)) = counts.cut('/')
    else return Printed { count: try whole_number(counts), whole: none, percent }
  Printed { count: try whole_number(count), whole: try whole_number(whole), percent }
}

fn unsigned(text: Str) -> Figure? {
  if text.bytes is ['0'..='9' | '.', ..] { figure.parse(text) } else { none }
}

fn whole_number(text: Str) -> Figure? {
  number = try unsigned(text)
  if number.places == 0 and not number.has_percent_sign { number } else { none }
}

fn mentions_percent(text: Str) -> Bool {
  text.has('%')
    or unicode.lower(text).replace("percentile", "").contains("percent")
    or " {labels.words_of(text).join(" ")} ".contains(" per cent ")
}

fn is_marked_throughout(block: Block) -> Bool {
  mentions_percent(block.notes) or block.header.any(line => mentions_percent(line.text))
}

// Leaves each counted cell with its count, and sets its other figures aside.
pub fn read(edit table: Grid, block: Block) {
  is_marked = is_marked_throughout(block)
  for column in table.all_columns() {
    for row in table.all_rows() {
      :unreadable(text) = table.rows[row].entries[column] else continue
      printed = parse(text) else continue
      if is_marked or printed.percent.has_percent_sign or mentions_percent(table.rows[row].label) {
        table.rows[row].entries[column] = :number(printed.count)
        percent = set_aside(edit table, printed.percent, is_percentage: true)
        whole = printed.whole.map(number => set_aside(edit table, number, is_percentage: false))
        table.counted[column].push(Counted { cell: table.cell(row, column), percent, whole })
      }
    }
  }
}

// Returns the number that the figure goes by.
fn set_aside(edit table: Grid, number: Figure, is_percentage: Bool) -> Size {
  table.asides.push(Aside { entry: :number(number), is_percentage })
  table.figure_count() - 1
}
