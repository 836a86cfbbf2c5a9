import ./samples { Between, Setting, grid_of, typeset }

pub fn show(text: Str) -> Text {
  grid = grid_of(text)
  rows = grid.rows.filter(row => row.kind is :figures).map(row => {
    cells = row.entries.map(each => match each {
      :number(figure) => figure.text
      :small(limit) => "<{limit.text}"
      :unreadable(words) => "?{words}"
      :nil => "nil"
      :blank => "_"
      :withheld => "x"
    })

    "{row.label}={cells.join(",")}"
  })

  "{grid.headings.join(",")}: {rows.join(" ")}"
}

test "a blank cell keeps its place" {
  spaced = """
    Item    A    B
    one          2
    two     3    4
    """
  expect show(
    each(spaced, "Item\tA\tB\none\t\t2\ntwo\t3\t4", "|Item|A|B|\n|-|-|-|\n|one||2|\n|two|3|4|")
  ) == "A,B: one=_,2 two=3,4"
}

test "ragged rows are read in order" {
  expect show("Item  A  B\nx  1  2\nmuch longer  3  4") == "A,B: x=1,2 much longer=3,4"
}

test "a ragged row with a cell missing can't be placed" {
  expect show("Item  A  B  C\nx  1  2  3\ny  100000000  4") fails columns.Misaligned { line: 2 }
}

test "headings may take several lines, span columns or be crowded" {
  text = """
             People employed
           Young   Old   All
    Area     men women Total
    North  1,000 2,000 3,000
    South  1,000 2,000 3,000
    """
  expect show(text).starts_with("Young men,Old women,All Total: North=1,000,2,000,3,000")
}

test "headings may be set left over figures that are set right" {
  expect show("Item  A        B\nx          1        2\ny          3        4").starts_with("A,B:")
}

test "a garbled figure stays in its column" {
  expect show("Item  A   B\none   10  20\ntwo   lO  -") == "A,B: one=10,20 two=?lO,nil"
}

test "headings that don't line up are taken in order" {
  expect show("Product  Men  Women\na  1  2\nb  3  4").starts_with("Men,Women:")
}

table Lead | text: Str {
  count    | "70"
  mean     | "12.1"
  grouped  | "1,200"
  negative | "-5"
  money    | "$40"
  marked   | "70*"
}

table Bracket | text: Str {
  share       | "(58.3)"
  percent     | "(58%)"
  outside     | "(58)%"
  deviation   | "(3)"
  large       | "($1,200)"
}

data Cell { lead: Lead, bracket: Bracket? }

fn Cell.text(self) -> Text {
  if @bracket is some(bracket) { "{@lead.text} {bracket.text}" } else { @lead.text }
}

// With no percent mark in the header, only a cell that has its own is counted.
fn Cell.as_read(self) -> Text {
  is_counted = @lead is :count | :grouped | :marked and @bracket == :percent
  if @bracket is none or is_counted { @lead.text } else { "?{@text()}" }
}

type Width = Int where 1 <= it <= 3

// How few spaces part the columns. A crowded table leaves just one after its longest label.
table Spacing | after_label: Size | between_cells: Size {
  roomy       | 2                 | 2
  close       | 2                 | 1
  crowded     | 1                 | 2
}

fn Spacing.setting(self) -> Setting {
  Setting {
    label_width: 16,
    cell_width: 0,
    after_label: @after_label,
    between_cells: @between_cells,
    pads_tabs: true,
    pads_bars: true,
    bars: :open,
  }
}

test "a figure with another in parentheses is one cell, whatever separates the columns" (
  cells: [[Cell; 3]; 4],
  width: Width,
  has_header: Bool,
  spacing: Spacing,
) {
  var rows = List<List<Text>>(), expected = List<Text>()
  if has_header { rows.push(["Place"] + List.filled(width, "N")) }
  for at, label in ["Wales", "Northern Ireland", "Scotland", "Total"] {
    row = cells[at][..width]
    rows.push(["{label}"] + row.map(cell => cell.text()))
    expected.push("{label}={row.map(cell => cell.as_read()).join(",")}")
  }

  expect show(typeset(rows, each(Between.all), spacing.setting()))
    .ends_with(": {expected.join(" ")}")
}

test "a bound such as <5 is a small figure among the cells, and may also be a label or a heading" {
  expect show("Age  <5  Older\n<1   < 1      2\n1-4    3  <0.5*") == "<5,Older: <1=<1,2 1-4=3,<0.5"
  expect show("<5\t1\t2\n\t3\t<5") == ",: <5=1,2 =3,<5"
}
