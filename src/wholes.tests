import ./report

// Takes a table with bars between its cells, and a semicolon for each line break.
fn report_on(table: Str, are_counts: Bool = true) -> Text {
  report.of(table.replace(";", "\n"), are_counts).text
}

fn tagged(tag: Str, text: Str) -> List<Text> {
  text.lines().filter_map(line => line.strip_prefix("  {tag}: ")).map(line => "{line}")
}

test "a cell with its own whole is checked against that, however many miss" {
  text = report_on("Item|n/N (%);a|1/4 (52.0);b|1,200/2 000 (66%)")
  expect tagged("ERROR", text) == [
    `"a" (line 2) is 52.0, but 1 out of 4 is 25.0%. Rounding allows only 25.0%.`,
    `"b" (line 3) is 66%, but 1,200 out of 2 000 is 60%. Rounding allows only 60%.`,
  ]
  expect tagged(each("read as", "QUESTION", "CORRECTION?"), text).is_empty()
}

test "--counts makes a count and its whole exact, but not its percentage" {
  expect report_on("Item|n/N (%);a|1/3 (33);b|1/8 (12);c|1/8 (13)").contains("agree exactly")
  expect report_on("Item|n/N (%);a|3/10 (34)").contains("1 error")
  expect report_on("Item|n/N (%);a|3/10 (34)", are_counts: false).contains("is justified")
}

test "a percentage of zero is listed as not checked" {
  expect tagged("not checked", report_on("Item|n/N (%);a|0/0 (0);b|1/2 (50)", each(true, false)))
    == [`the percentage at "a" (line 2), as its whole isn't given or may be zero.`]
}
