import ./samples { grid_of }

fn show(text: Str) -> Text {
  grid = grid_of(text)
  rows = grid.rows.filter(row => row.kind is :figures).map(row => {
    cells = row.entries.map(each => match each {
      :number(figure) => figure.text
      :unreadable(words) => "?{words}"
      :nil => "nil"
      :blank => "_"
      :withheld => "x"
    })

    "{row.label}={cells.join(",")}"
  })

  "{grid.headings.join(",")}: {rows.join(" ")}"
}

test "a blank cell keeps its place" {
  spaced = """
    Item    A    B
    one          2
    two     3    4
    """
  expect show(
    each(spaced, "Item\tA\tB\none\t\t2\ntwo\t3\t4", "|Item|A|B|\n|-|-|-|\n|one||2|\n|two|3|4|")
  ) == "A,B: one=_,2 two=3,4"
}

test "ragged rows are read in order" {
  expect show("Item  A  B\nx  1  2\nmuch longer  3  4") == "A,B: x=1,2 much longer=3,4"
}

test "a ragged row with a cell missing can't be placed" {
  expect show("Item  A  B  C\nx  1  2  3\ny  100000000  4") fails Misaligned { line: 2 }
}

test "headings may take several lines, span columns or be crowded" {
  text = """
             People employed
           Young   Old   All
    Area     men women Total
    North  1,000 2,000 3,000
    South  1,000 2,000 3,000
    """
  expect show(text).starts_with("Young men,Old women,All Total: North=1,000,2,000,3,000")
}

test "headings may be set left over figures that are set right" {
  expect show("Item  A        B\nx          1        2\ny          3        4").starts_with("A,B:")
}

test "labels may be years, take two columns, wrap or be missing" {
  text = """
    Year  Place    N  Note
    2020  Leeds    1  revised
    Ports and
      harbors      2
                   3
    """
  expect show(text) == "N: 2020 Leeds=1 Ports and harbors=2 =3"
}

test "a garbled figure stays in its column" {
  expect show("Item  A   B\none   10  20\ntwo   lO  -") == "A,B: one=10,20 two=?lO,nil"
}

test "labels that are set right aren't indented" {
  expect grid_of("Age  N\n  9  1\n 10  2\n100  3").rows.all(row => row.indent == 0)
}

test "headings that don't line up are taken in order" {
  expect show("Product  Men  Women\na  1  2\nb  3  4").starts_with("Men,Women:")
}
