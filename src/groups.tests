import ./samples { lined_up, report_on }

fn column_of_200(rows: Str) -> Text { lined_up("%|A (n=200);{rows}") }

fn groups_in(rows: Str) -> List<Text> {
  text = report_on(column_of_200(rows), are_counts: true)
  expect text.ends_with(" 0 errors, 0 questions.\n")
  text.lines()
    .filter_map(line => line.strip_prefix("  read as: "))
    .filter(line => line.contains("their sum"))
    .map(line => line.replace(` in column "A (n=200)" have percentages of their sum,`, " of"))
}

test "indented rows may be percentages of their sum, with or without a figure on the line above" {
  expect groups_in("Women|90 (45);{each("Smokers", "Smokers|40 (20)")};  a|10 (25);  b|30 (75)")
    == ["lines 4-5 of 40"]
}

test "rows that all fit the column's whole aren't a group" {
  expect groups_in("Sex;  a|50 (25);  b|150 (75)").is_empty()
}

test "nor is a lone row, or rows that aren't indented, or that don't all fit their sum" {
  others = "Women|90 (45);Old|22 (11);Ill|154 (77)"
  expect report_on(column_of_200("{others};Smokers;  a|10 (100)"), are_counts: true)
    .contains("1 error")
  expect report_on(
    column_of_200("{others};Smokers;{each("a|10 (25);b|30 (75)", "  a|10 (25);  b|30 (57)")}"),
    are_counts: true,
  ).contains("2 errors")
}

test "groups may be nested" {
  expect groups_in("Kind;  a|40 (40);    x|10 (25);    y|30 (75);  b|60 (60)")
    == ["lines 3, 6 of 100", "lines 4-5 of 40"]
}

test "a column that's all groups isn't said to have a whole" {
  expect not report_on(column_of_200("Smokers;  a|10 (25);  b|30 (75)"), are_counts: true)
    .contains("has percentages")
}

test "a group is checked though the rest of its column is in question" {
  text = report_on(column_of_200("Women|90 (12);Smokers;  a|10 (25);  b|30 (75)"), are_counts: true)
  expect text.contains("What is the whole") and text.contains("2 checks made")
}

test "the sum leaves out plain figures, own wholes and a subtotal" {
  expect groups_in("Smokers;  a|10 (25);  b|30 (75);  {each("Missing|7", "c|1/2 (50)")}")
    == ["lines 3-4 of 40"]
  expect groups_in("Smokers;  a|10 (25);  b|30 (75);  Subtotal|40 (100);Women|90 (45)")
    == ["lines 3-5 of 40"]
  expect groups_in("Smokers;  a|10 (100);  b|{each("0", "-")}") == ["lines 3-4 of 10"]
}

test "the sum has the rounding of all its counts" {
  expect report_on(column_of_200("Smokers;  a|10 (26.5);  b|30 (73.5)"), are_counts: false)
    .contains("is 26.5, but 10 out of 40 is 25.0%. Rounding allows 23.2% to 26.9%.")
}
