import ./samples { report_on, tagged }

test "a cell with its own whole is checked against that, however many miss" {
  text = report_on("Item|n/N (%);a|1/4 (52.0);b|1,200/2 000 (66%)", are_counts: true)
  expect tagged("ERROR", text) == [
    `"a" (line 2) is 52.0, but 1 out of 4 is 25.0%. Rounding allows only 25.0%.`,
    `"b" (line 3) is 66%, but 1,200 out of 2 000 is 60%. Rounding allows only 60%.`,
  ]
  expect tagged(each("read as", "QUESTION", "CORRECTION?"), text).is_empty()
}

test "--counts makes a count and its whole exact, but not its percentage" {
  expect report_on("Item|n/N (%);a|1/3 (33);b|1/8 (12);c|1/8 (13)", are_counts: true)
    .contains("agree exactly")
  expect report_on("Item|n/N (%);a|3/10 (34)", are_counts: true).contains("1 error")
  expect report_on("Item|n/N (%);a|3/10 (34)", are_counts: false).contains("is justified")
}

test "a percentage of zero is listed as not checked" {
  expect tagged(
    "not checked",
    report_on("Item|n/N (%);a|0/0 (0);b|1/2 (50)", are_counts: each(true, false)),
  ) == [`the percentage at "a" (line 2), as its whole isn't given or may be zero.`]
}

test "a column's size is in its heading, or else it's the caption's first" {
  text = report_on("Table 1. Cases (N=200, n=7);%|A (n=50)|B;a|10 (20)|10 (5)", are_counts: true)
  expect tagged("read as", text)
    == [`column "A (n=50)" has percentages of 50`, `column "B" has percentages of 200`]
  expect text.contains("2 checks made. They agree exactly.")
}

const no_whole =
  `What is the whole for the percentages in column "A (n=200)"? No size or total fits most of them.`

test "a miss is an error only if more cells fit, not counting zeros or own wholes" {
  table = "%|A (n=200);a|20 (10);b|50 (52)"
  expect report_on("{table};c|130 (65)", are_counts: true).contains("1 error, 0 questions")
  text = report_on("{table}{each("", ";c|0 (0);d|0 (0)")}", are_counts: true)
  expect tagged("QUESTION", text) == [no_whole] and text.contains("0 checks made")
  expect tagged("read as", text).is_empty()

  with_own = report_on("{table};c|7/10 (70)", are_counts: true)
  expect tagged("QUESTION", with_own) == [no_whole] and with_own.contains("1 check made")
}

test "a zero can miss too" {
  expect report_on("%|A (n=200);a|0 (5)", are_counts: true).contains("1 error")
}

test "a column with no whole is asked about" {
  expect report_on("Item|n (%);a|{each("3 (30)", "0 (0)")}", are_counts: true)
    .contains("What is the whole")
}

test "a step applies to a size" {
  table = "%|A (n=200);a|20 (10.0);b|50 (25.0);c|130 (68.5)"
  expect report_on(table, are_counts: true).contains("1 error")
  expect report_on("{table};;Rounded to the nearest 10.", are_counts: true)
    .contains("Rounding allows 61.0% to 69.2%")
}

test "the whole that most cells fit is taken, and the earliest wins a tie" {
  rows = "a|20 (10)|20 (50)|40;b|180 (90)|60 (25)|240;Total|200|80|280"
  expect tagged("read as", report_on("%|A (n=200)|B (n=40)|Total;{rows}", are_counts: true))
    .has(`column "A (n=200)" has percentages of 200`)
  expect tagged("read as", report_on("%|A (n=210)|B|Total;{rows}", are_counts: true))
    .has(`column "A (n=210)" has percentages of its total`)
  expect tagged("read as", report_on("%|A|B (n=40)|Total;{rows}", are_counts: true))
    .has(`column "B (n=40)" has percentages of each row's total`)
}

test "the overall total is the one beyond the subtotals, wherever it is" {
  rows = "a|10 (5);b|30 (15);Subtotal|40 (20);c|70 (35);d|90 (45);Subtotal|160 (80)"
  expect report_on(each("%|N;{rows};Total|200", "%|N;Total|200;{rows}"), are_counts: true)
    .contains("9 checks made. They agree exactly.")
  expect report_on("%|N;{rows}", are_counts: true).contains("What is the whole")
}

test "a row outside the total is a percentage of it too" {
  expect report_on(
    "%|N;a|50 (25);b|150 (75);{each("Total", "Total staff")}|200;Women|80 (40)",
    are_counts: true,
  ).contains("4 checks made. They agree exactly.")
}

test "two sections may each have an overall total" {
  expect report_on(
    "%|N;a|50 (25);b|150 (75);Total|200;c|10 (20);d|40 (80);Total|50",
    are_counts: true,
  ).contains("6 checks made. They agree exactly.")
}

test "a total that's in question is still a whole, if most cells fit it" {
  text = report_on(
    "%|A|B;a|90 (45)|80 (80);b|150 (75)|60 (60);c|60 (38)|50 (50);Total|200|100",
    are_counts: true,
  )
  expect text.contains(`Is "Total" (line 5) meant to be`) and text.contains("1 error")
}

test "a row whose total is withheld or zero isn't checked, and doesn't count against that whole" {
  rows = "a|5 (50)|5 (50)|10;b|2 (20)|8 (80)|10;c|5 (25)|15 (75)|20"
  empty = "0 (0)|0 (0)|0"
  text = report_on("Table 1. N=10 (%);Item|A|B|Total;{rows};d|{empty};e|{empty}", are_counts: true)
  expect text.contains("0 errors") and tagged("not checked", text).size == 4
  expect report_on("%|A|B|Total;{rows};d|1 (10)|9 (90)|n/a", are_counts: true)
      .count("the percentage at")
    == 2
}

test "a total row may fit another whole, or be the printed sum of its parts' percentages" {
  thirds = "a|10 (33.3);b|10 (33.3);c|10 (33.3)"
  expect report_on("%|N;{thirds};Total|30 (99.9)", are_counts: true)
    .contains("5 checks made. They agree exactly.")
  expect report_on("%|n=60;{thirds};Total|30 (50.0)", are_counts: true)
    .contains("5 checks made. They agree exactly.")
  expect tagged("ERROR", report_on("%|n=60;{thirds};Total|30 (99.8)", are_counts: true))
    == [`"Total" (line 5) is 99.8, but 30 out of 30 is 100.0%. Rounding allows only 100.0%.`]
}

test "no other row may" {
  expect report_on("%|n=60;a|10 (33.3);b|14 (46.7);c|6 (10.0);Total|30", are_counts: true)
    .contains("1 error")
}

const three_arms =
  "%|A (n=200)|B (n=50)|C (n=20);Men|90 (45)|11 (22)|3 (15);Ill|14 (7)|29 (58)|19 (95)"

test "a row whose two or more percentages all miss gets one question, and they aren't checks" {
  (third, checks) = each(("", 6), ("7", 6), ("1/2 (50)", 7))
  text = report_on("{three_arms};Age|61 (10)|6 (9)|{third}", are_counts: true)
  expect tagged("QUESTION", text) is [question]
    and question.starts_with(`What are the figures in parentheses at "Age" (line 4)? None fits`)
    and question.count("out of") == 2
  expect text.contains("0 errors") and text.contains("{checks} checks made")
}

test "a lone miss is an error, and so are misses beside one that fits" {
  expect report_on("{three_arms};Age|61 (10)|6|1/2 (50)", are_counts: true)
    .contains("1 error, 0 questions")
  expect report_on("{three_arms};Age|61 (10)|6 (9)|{each("2 (10)", "0 (0)")}", are_counts: true)
    .contains("2 errors, 0 questions")
}

test "a cell in a column that's in question doesn't count for its row" {
  expect report_on("{three_arms.replace("n=50", "n=70")};Age|61 (10)|6 (2)|", are_counts: true)
    .contains("1 error, 1 question")
}

fn corrections_in(table: Str) -> List<Text> {
  tagged("CORRECTION?", report_on(table, are_counts: true))
    .map(line => "{line.cut_text(" (two").0}")
}

test "a failing percentage crosses a failing sum at its count, whichever way the sum goes" {
  expect corrections_in("%|N;a|54 (22.5);b|55 (27.5);c|100 (50.0);Total|200 (100)")
    == [`"a" (line 2): should 54 be 45`]
  expect corrections_in("%|A|B|Total;a|54/90 (50)|20|65;b|7|11|18;c|9|31|40")
    == [`"a" (line 2) in column "A": should 54 be 45`]
}

test "it crosses one at its whole too" {
  expect corrections_in("%|A|B|Total;a|9 (20)|36|54;b|7 (35)|13|20;c|9 (10)|81|90")
    == [`"a" (line 2) in column "Total": should 54 be 45`]
}

test "there's no correction without a failing sum, or of a percentage, a size or an own whole" {
  table = each(
    "%|n=200;a|54 (22.5);b|55 (27.5);c|100 (50.0)",
    "%|N;a|45 (25.2);b|55 (27.5);c|100 (50.0);Total|200 (100)",
    "%|N;a|45/120 (21.4);b|55/210 (26.2);Total|100",
  )
  expect report_on(table, are_counts: true).contains("1 error") and corrections_in(table).is_empty()
}

test "a correction has to repair the percentage as well as the sum" {
  expect corrections_in("%|N;a|54 (12.5);b|55 (27.5);c|100 (50.0);Total|200 (100)").is_empty()
}

test "no correction breaks the percentages of a group" {
  table = """
    |%|A|B|Total
    |Smokers
    |  a|5,400 (54)|100|4,600
    |  b|4,600 (46)|300|4,900
    |  c|0|70|70
    |Total|9,100|470|9,570
    """
  expect report_on(table, are_counts: true).contains("their sum, 10,000")
    and report_on(table, are_counts: true).contains("2 errors")
  expect corrections_in(table).is_empty()
  expect corrections_in(table.replace(" (54)", "").replace(" (46)", "")).size == 1
}

test "counts with their percentages aren't said to be justified" {
  text = report_on("Group  n (%);a   70 (48.3);b   50 (51.6);Total  120 (100.0)", are_counts: false)
  expect text.contains("What is the whole for the percentages") and not text.contains("justified")
}
