fn fields_of(text: Str) -> Text { read(text)[0].fields.map(field => field.text).join("/") }

test "splits at two spaces, tabs or bars" {
  expect fields_of(
    each(
      "New York   1,200  3.5",
      "New York\t1,200\t3.5",
      "\tNew York   1,200  3.5",
      "| **New York** | 1,200 | 3.5 |",
      "│ New York │ 1,200 │ 3.5 │",
      "New York ....... 1,200  3.5",
      "New York . . . . 1,200  3.5",
      "New York  $   1,200  $  3.5",
      "New York  1,200 3.5",
    )
  ) == "New York/1,200/3.5"
}

test "one space doesn't split a label or a figure" {
  expect fields_of("Under 5  1 200  4 %") == "Under 5/1 200/4 %"
}

test "one space joins a figure to the next, if only that one is in parentheses" {
  expect fields_of("a  70 (58.3) 50 (41%) (2) 3") == "a/70 (58.3)/50 (41%)/(2)/3"
  expect fields_of("a  1 200 (58.3)") == "a/1 200 (58.3)"
  expect fields_of("a  70  (58.3)  (2,951) (2,702) 12") == "a/70/(58.3)/(2,951)/(2,702)/12"
}

test "a long label doesn't take the first figure of a pair" {
  cell = each("70 (58.3)", "70 [a] (58.3)", "70 % (58.3)")
  expect fields_of("Northern Ireland {cell}\nWales{"50".pad_start(12 + cell.size)}")
    == "Northern Ireland/{cell}"
}

test "a leader doesn't swallow a decimal point" { expect fields_of("Oil ......  .5") == "Oil/.5" }

test "a long label is split from a figure that lines up with the others" {
  expect fields_of("Northern Ireland 1,885  7\nWales            3,105  9")
    == "Northern Ireland/1,885/7"
}

test "positions are in screen columns" {
  expect read("Zürich  12\n東京    13").map(line => line.fields[1].start) == [8, 8]
}

test "measures indentation" {
  expect read("  a  1\n\ta\t1\n|   a | 1 |").map(line => line.indent) == [2, 8, 3]
}

test "tells the kinds of line apart" {
  expect read(each("-----  ---", "|:-|-:|", "├──┼──┤", "+====+"))[0].kind == :rule
  expect read(each("Table 2.  Sales", "**Table A1** Sales"))[0].kind == :caption
  expect read(
    each("Sales rose this year.  Costs fell.", "Source:  a survey", "Table 2 shows that")
  )[0].kind == :prose
  expect read(each("Current assets:", "Table wines"))[0].kind == :phrase
  expect read(each("Table 2  14", "Table 2  14 (3)", "Wales  -  -", "Region  Sales"))[0].kind
    == :row
}

test "any text can be read" (text: Text) { expect read(text).size <= text.size }
