import ./samples { report_on }

fn unchecked_in(table: Str) -> List<Text> {
  report_on(table, are_counts: true)
    .lines()
    .filter_map(line => line.strip_prefix("  not checked: "))
    .map(line => "{line.trim_suffix(", which is taken for a statistic.")}")
}

const sexes = "Men|30 (30)|20 (20)|50 (25)|0.1;Women|70 (70)|80 (80)|150 (75)|"
const total = "Total|100 (100)|100 (100)|200 (100)|"

test "a statistic gets one line and changes nothing else, wherever it is and however it's printed" {
  cell = each("61 (10)", "61.2 (9.8)", "61 (52-70)", "61 (52 to 70)", "61 ± 9", "-3")
  statistic =
    "{each("Age, mean (SD)", "Median (IQR)", "Total cost, mean (SD)")}|{cell}|{cell}|{cell}|"
  rows = each(
    "{statistic};{sexes};{total}",
    "{sexes};{statistic};{total}",
    "{sexes};{total};{statistic}",
  )
  table = "n (%)|A|B|Total|P;{rows}"
  expect unchecked_in(table) is [row, column]
    and row.starts_with("\"{statistic.cut('|').0}\" (line")
    and column == `column "P"`
  expect report_on(table, are_counts: true).contains(`read as: column "Total" = columns "A" + "B"`)
  expect not report_on(table, are_counts: true).contains("What figure")
    and report_on(table, are_counts: true).contains(" 0 errors")
}

test "a column of statistics is in no sum, and needn't hold figures" {
  cell = each("0.04", "<0.001", "NS", "1.2 (0.8 to 1.9)", "-1.5")
  table = "n (%)|A|95% CI|B|Total;a|3 (30)|{cell}|2 (20)|5;b|7 (70)|{cell}|8 (80)|15;Total|10|{cell}|10|20"
  expect unchecked_in(table) == [`column "95% CI"`]
  expect report_on(table, are_counts: true).contains(`read as: column "Total" = columns "A" + "B"`)
  expect not report_on(table, are_counts: true).contains("What figure")
    and report_on(table, are_counts: true).contains(" 0 errors")
}

test "a column with a counted cell is never a statistic" {
  expect unchecked_in("Item|Group P;a|3 (30%);b|7 (70%)").is_empty()
}

test "a table without counted cells has no such statistics" {
  text = report_on("Item|N|P;a|3|0.1;Age, mean (SD)|6.1 (1.2)|0.2;Total|3|0.3", are_counts: true)
  expect not text.contains("statistic") and text.contains(`What figure is meant by "6.1 (1.2)"`)
}

test "rows under a statistic aren't the parts of the row before it" {
  table = "Item|n (%);Women|70 (58);Age, mean (SD)|61 (10);  Young|30 (25);  Old|90 (75)"
  expect not report_on(table, are_counts: true).contains("Women")
}

test "a row with only a P value heads a section, even right below the header" {
  table =
    "|%|A (n=100)|P|;|Sex||{each("0.81", "<0.001", "NS")}|;|  Men|10 (25)||;|  Women|30 (75)||"
  expect report_on(table, are_counts: true).contains("their sum, 40")
    and unchecked_in(table) == [`column "P"`]
}

test "a column that only a statistic has a figure in isn't part of a total" {
  table =
    "%|A|B|Gap|Total;Age, mean (SD)|61 (9)|60 (9)|1.0|60 (9);a|3 (30)|2 (20)||5;b|7 (70)|8 (80)||15"
  expect report_on(table, are_counts: true).contains("= columns \"A\" + \"B\"\n")
}
