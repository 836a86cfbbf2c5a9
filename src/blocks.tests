import ./lines

// Gives the line numbers of each table's header and body.
pub fn shapes(text: Str) -> List<Text> {
  find(lines.read(text)).map(block => {
    "{block.header.map(line => line.number)} {block.body[0].number}-{block.body[block.body.size - 1].number}"
  })
}

test "finds a table in prose, with its caption and notes" {
  text = """
    Sales rose in the north.  They fell elsewhere.

    Table 1. Sales

    Region  Sales
    ------  -----
    North      12
    South      13

    Source: a survey.

    The year ended well.
    """
  expect shapes(text) == ["[5] 6-8"]
  block = find(lines.read(text))[0]
  expect block.caption?.text == "Table 1. Sales"
  expect block.notes.contains("survey") and not block.notes.contains("ended")
}

test "prose has no tables" {
  expect shapes("It cost this much:  12\n\nSome words  and more\n\n14\n").is_empty()
}

test "a blank line and a heading don't end a table" {
  expect shapes("Fruit\n  a  1\n  b  2\n\nVeg\n  c  3\n\nTotal  6") == ["[] 1-8"]
}

test "a new header, a caption or two blank lines end a table" {
  expect shapes("a  1\nb  2\n\nItem  Cost\nc  3\nd  4") == ["[] 1-2", "[4] 5-6"]
  expect shapes("a  1\nb  2\nTable 2\nc  3\nd  4") == ["[] 1-2", "[] 4-5"]
  expect shapes("a  1\nb  2\n\n\nc  3\nd  4") == ["[] 1-2", "[] 5-6"]
}

test "a wider row after a total and a blank line begins a new table" {
  expect shapes("a  1\nb  2\nTotal  3\n\nc  3  4\nd  4  5") == ["[] 1-3", "[] 5-6"]
}

test "a lone heading above the figures is a header" {
  expect shapes("     Cost\nRent  200\nFood  500") == ["[1] 2-3"]
}

test "a total needs no label, but a page number isn't one" {
  expect shapes("a  1\nb  2\n  ---\n   3\n\n   17") == ["[] 1-4"]
}
