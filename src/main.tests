// These tests run the real main on a simulated machine.
import server/scenarios { CommandResult, run_command }

const example: Str = embed "../examples/report.txt"
const example_report: Str = embed "../examples/report.out"

fn with_tool(scene: fn()) {
  scenarios.run(main, autostart: false, files: [("report.txt", example)], scene)
}

test "reports on a file or on standard input" with scenarios {
  with_tool(() => {
    expected = CommandResult { exit_code: 1, stdout: example_report }
    expect run_command("report.txt") == expected
    expect run_command("", input: example) == expected
    expect run_command("-", input: example.replace("\n", "\r\n")) == expected
  })
}

test "rounding is no excuse for counts" with scenarios {
  with_tool(() => {
    table = "a  10\nb  20\nTotal  31\n"
    expect run_command("", input: table).exit_code == 0
    strict = run_command("--counts", input: table)
    expect strict.exit_code == 1 and strict.stdout.contains("rounding can explain none of it")
  })
}

test "questions alone have their own exit code" with scenarios {
  with_tool(() => {
    expect run_command("", input: "a  40\nb  50\nAll  46\n").exit_code == 3
  })
}

test "says so if there are no tables, or no file" with scenarios {
  with_tool(() => {
    expect run_command("", input: "Just prose.").stdout.starts_with("No tables were found")
    expect run_command("x")
      == CommandResult { exit_code: 2, stderr: "totals: \"x\": no such file or folder\n" }
  })
}

fn expect_report(manuscript: Str, printed: Str, exit_code: u8) {
  with_tool(() => {
    expect run_command("", input: manuscript) == CommandResult { exit_code, stdout: "{printed}\n" }
  })
}

test "a note may give one step for percentages and another for counts" with scenarios {
  manuscript = """
    Region    People   Share (%)
    North    123,000          23
    South    334,000          62
    West      81,000          15
    Total    539,000         100

    Percentages are rounded to the nearest whole number and counts to the nearest 1,000.
    """
  printed = """
    Table at line 1
      read as: "Total" (line 5) = lines 2-4
      read as: column "Share (%)" = column "People" as a percentage of its total
      read as: rounded to the nearest 1,000
      rounding: "Total" (line 5) in column "People" is 539,000, but the sum of lines 2-4 is 538,000. The gap is 1,000, and rounding can explain less than 2,000.
      verdict: 5 checks made. A note about rounding is justified.

    1 table, 0 errors, 0 questions.
    """
  expect_report(manuscript, printed, exit_code: 0)
}

test "a step may be written in words" with scenarios {
  manuscript = """
    Table 1. People, to the nearest ten thousand
    North   120,000
    South   330,000
    West     80,000
    Total   540,000

    Table 2. Spending, to the nearest £ million
    North   12,000,000
    South   33,000,000
    West     8,000,000
    Total   54,000,000

    Table 3. Farms, to the nearest fifty
    North   1,250
    South   3,300
    West      850
    Total   5,500
    """
  printed = """
    Table 1. People, to the nearest ten thousand (line 1)
      read as: "Total" (line 5) = lines 2-4
      read as: rounded to the nearest 10,000
      rounding: "Total" (line 5) is 540,000, but the sum of lines 2-4 is 530,000. The gap is 10,000, and rounding can explain less than 20,000.
      verdict: 1 check made. A note about rounding is justified.

    Table 2. Spending, to the nearest £ million (line 7)
      read as: "Total" (line 11) = lines 8-10
      read as: rounded to the nearest 1,000,000
      rounding: "Total" (line 11) is 54,000,000, but the sum of lines 8-10 is 53,000,000. The gap is 1,000,000, and rounding can explain less than 2,000,000.
      verdict: 1 check made. A note about rounding is justified.

    Table 3. Farms, to the nearest fifty (line 13)
      read as: "Total" (line 17) = lines 14-16
      read as: rounded to the nearest 50
      ERROR: "Total" (line 17) is 5,500, but the sum of lines 14-16 is 5,400. The gap is 100, and rounding can explain less than 100.
      verdict: 1 check made. A note about rounding would not cover this table.

    3 tables, 1 error, 0 questions.
    """
  expect_report(manuscript, printed, exit_code: 1)
}

test "a note may follow a source, but other prose isn't a note" with scenarios {
  manuscript = """
    Table 1. People
    North   12,300
    South   33,400
    West     8,100
    Total   53,900

    Source: Census.

    Note: Figures are rounded to the nearest 100.

    Table 2. Homes
    North    5,300
    South   14,400
    West     3,100
    Total   22,900

    Source: Census.

    In the next chapter, rents are given to the nearest 100.
    """
  printed = """
    Table 1. People (line 1)
      read as: "Total" (line 5) = lines 2-4
      read as: rounded to the nearest 100
      rounding: "Total" (line 5) is 53,900, but the sum of lines 2-4 is 53,800. The gap is 100, and rounding can explain less than 200.
      verdict: 1 check made. A note about rounding is justified.

    Table 2. Homes (line 11)
      read as: "Total" (line 15) = lines 12-14
      ERROR: "Total" (line 15) is 22,900, but the sum of lines 12-14 is 22,800. The gap is 100, and rounding can explain less than 2.
      verdict: 1 check made. A note about rounding would not cover this table.

    2 tables, 1 error, 0 questions.
    """
  expect_report(manuscript, printed, exit_code: 1)
}

test "a step for percentages doesn't excuse amounts" with scenarios {
  manuscript = """
    North   120
    South   335
    West     80
    Total   540

    Shares in the text are rounded to the nearest 5 per cent.
    """
  printed = """
    Table at line 1
      read as: "Total" (line 4) = lines 1-3
      QUESTION: How were the figures rounded? The notes don't settle it. "Total" (line 4) is 540, but the sum of lines 1-3 is 535. The gap is 5, and rounding can explain less than 2.
      verdict: 1 check made. Settle the questions before relying on a note about rounding.

    1 table, 0 errors, 1 question.
    """
  expect_report(manuscript, printed, exit_code: 3)
}

test "a mean with its deviation in parentheses is one cell" with scenarios {
  manuscript = """
    Subscale   Boys         Girls
    Verbal     12.1 (3.2)   13.0 (3.1)
    Spatial    10.4 (2.8)    9.9 (2.9)
    Memory      8.0 (2.1)    8.4 (2.0)
    Total      30.5 (5.9)   31.3 (5.7)
    """
  printed = """
    Table at line 1
      read as: "Total" (line 5) = lines 2-4
      QUESTION: What figure is meant by "12.1 (3.2)", at "Verbal" (line 2) in column "Boys"? It can't be read. Nor can 3 more in that column.
      QUESTION: What figure is meant by "13.0 (3.1)", at "Verbal" (line 2) in column "Girls"? It can't be read. Nor can 3 more in that column.
      not checked: "Total" (line 5) in column "Boys", as its sum needs a figure that isn't given.
      not checked: "Total" (line 5) in column "Girls", as its sum needs a figure that isn't given.
      verdict: 0 checks made. Settle the questions before relying on a note about rounding.

    1 table, 0 errors, 2 questions.
    """
  expect_report(manuscript, printed, exit_code: 3)
}

test "two figures in parentheses are two negative figures" with scenarios {
  manuscript = """
    Item       2025    2024
    Sales    4,812   4,377
    Costs   (2,951) (2,702)
    Total    1,861   1,675
    """
  printed = """
    Table at line 1
      read as: "Total" (line 4) = lines 2-3
      verdict: 2 checks made. They agree exactly.

    1 table, 0 errors, 0 questions.
    """
  expect_report(manuscript, printed, exit_code: 0)
}

test "a total that adds up nowhere is a question" with scenarios {
  manuscript = """
    Item               2025    2024
    Sales             1,200   1,050
    Returns              50      40
    Total net sales   1,150   1,010
    """
  printed = """
    Table at line 1
      QUESTION: Is "Total net sales" (line 4) meant to be the sum of lines 2-3? The layout suggests so, but the figures don't settle it. If so, 2 sums fail. For one, "Total net sales" (line 4) in column "2025" is 1,150, but the sum of lines 2-3 is 1,250. The gap is 100, and rounding can explain less than 1.5.
      verdict: 0 checks made. Settle the questions before relying on a note about rounding.

    1 table, 0 errors, 1 question.
    """
  expect_report(manuscript, printed, exit_code: 3)
}

test "a total that adds up somewhere is an error where it doesn't" with scenarios {
  manuscript = """
    Item            2025    2024
    Goods          1,200   1,050
    Services          50      40
    Total sales    1,150   1,090
    """
  printed = """
    Table at line 1
      read as: "Total sales" (line 4) = lines 2-3
      ERROR: "Total sales" (line 4) in column "2025" is 1,150, but the sum of lines 2-3 is 1,250. The gap is 100, and rounding can explain less than 1.5.
      verdict: 2 checks made. A note about rounding would not cover this table.

    1 table, 1 error, 0 questions.
    """
  expect_report(manuscript, printed, exit_code: 1)
}

test "rounding that isn't understood gives questions, and no correction" with scenarios {
  manuscript = """
    Level          Women     Men    Total
    Postgraduate   1,205     980    2,190
    First degree   4,310   3,655    7,965
    Other            415     290      705
    Total          5,935   4,925   10,860

    Note: All numbers are rounded to the nearest multiple of 5.
    """
  printed = """
    Table at line 1
      read as: "Total" (line 5) = lines 2-4
      read as: column "Total" = columns "Women" + "Men"
      QUESTION: How were the figures rounded? The notes don't settle it. "Total" (line 5) in column "Women" is 5,935, but the sum of lines 2-4 is 5,930. The gap is 5, and rounding can explain less than 2.
      QUESTION: How were the figures rounded? The notes don't settle it. "Postgraduate" (line 2) in column "Total" is 2,190, but the sum of columns "Women" + "Men" is 2,185. The gap is 5, and rounding can explain less than 1.5.
      verdict: 7 checks made. Settle the questions before relying on a note about rounding.

    1 table, 0 errors, 2 questions.
    """
  expect_report(manuscript, printed, exit_code: 3)
}

test "significant figures, or two steps, leave the rounding unclear" with scenarios {
  manuscript = """
    Table 1. Emissions, to three Significant Figures
    Energy      1,230
    Transport     987
    Farming       456
    Total       2,670

    Table 2. Jobs and firms
    Region     Jobs   Firms
    North    12,300     450
    South    33,400   1,230
    West      8,100     310
    Total    53,900   2,000

    Note: Jobs are rounded to the nearest 100 and firms to the nearest 10.
    """
  printed = """
    Table 1. Emissions, to three Significant Figures (line 1)
      read as: "Total" (line 5) = lines 2-4
      QUESTION: How were the figures rounded? The notes don't settle it. "Total" (line 5) is 2,670, but the sum of lines 2-4 is 2,673. The gap is 3, and rounding can explain less than 2.
      verdict: 1 check made. Settle the questions before relying on a note about rounding.

    Table 2. Jobs and firms (line 7)
      read as: "Total" (line 12) = lines 9-11
      read as: rounded to the nearest 10
      QUESTION: How were the figures rounded? The notes don't settle it. "Total" (line 12) in column "Jobs" is 53,900, but the sum of lines 9-11 is 53,800. The gap is 100, and rounding can explain less than 20.
      rounding: "Total" (line 12) in column "Firms" is 2,000, but the sum of lines 9-11 is 1,990. The gap is 10, and rounding can explain less than 20.
      verdict: 2 checks made. Settle the questions before relying on a note about rounding.

    2 tables, 0 errors, 2 questions.
    """
  expect_report(manuscript, printed, exit_code: 3)
}

test "a step that isn't applied to a column of round figures leaves the rounding unclear"
    with scenarios {
  manuscript = """
    Table 1. Jobs
    Region   Jobs (nearest 100)
    North                12,300
    South                33,400
    West                  8,100
    Total                53,900

    Table 2. Schools
    Region   Schools   Pupils
    North         41   12,300
    South        112   33,400
    West          27    8,100
    Total        180   53,900

    Pupil numbers are rounded to the nearest 100.

    Table 3. Answers
    Answer   Share (%)
    Yes             45
    No              35
    Unsure          25
    Total          100

    Percentages are rounded to the nearest 5%.
    """
  printed = """
    Table 1. Jobs (line 1)
      read as: "Total" (line 6) = lines 3-5
      QUESTION: How were the figures rounded? The notes don't settle it. "Total" (line 6) is 53,900, but the sum of lines 3-5 is 53,800. The gap is 100, and rounding can explain less than 2.
      verdict: 1 check made. Settle the questions before relying on a note about rounding.

    Table 2. Schools (line 8)
      read as: "Total" (line 13) = lines 10-12
      QUESTION: How were the figures rounded? The notes don't settle it. "Total" (line 13) in column "Pupils" is 53,900, but the sum of lines 10-12 is 53,800. The gap is 100, and rounding can explain less than 2.
      verdict: 2 checks made. Settle the questions before relying on a note about rounding.

    Table 3. Answers (line 17)
      read as: "Total" (line 22) = lines 19-21
      QUESTION: How were the figures rounded? The notes don't settle it. "Total" (line 22) is 100, but the sum of lines 19-21 is 105. The gap is 5, and rounding can explain up to 1.5.
      verdict: 1 check made. Settle the questions before relying on a note about rounding.

    3 tables, 0 errors, 3 questions.
    """
  expect_report(manuscript, printed, exit_code: 3)
}

test "a nearest that only names the table's unit leaves its errors and corrections" with scenarios {
  manuscript = """
    Table 1. Visits (thousands, to the nearest thousand)
    Region   Adults   Children   Total
    North       731        402   1,133
    South     1,582        745   2,273
    West        882        418   1,300
    Total     3,141      1,565   4,706

    Table 2. Votes (per cent, to the nearest whole number)
    Age       Yes   No   Total
    Young      62   38     100
    Middle     51   49     100
    Old        43   57     100
    Oldest     36   54     100
    """
  printed = """
    Table 1. Visits (thousands, to the nearest thousand) (line 1)
      read as: "Total" (line 6) = lines 3-5
      read as: column "Total" = columns "Adults" + "Children"
      ERROR: "Total" (line 6) in column "Adults" is 3,141, but the sum of lines 3-5 is 3,195. The gap is 54, and rounding can explain less than 2.
      ERROR: "South" (line 4) in column "Total" is 2,273, but the sum of columns "Adults" + "Children" is 2,327. The gap is 54, and rounding can explain less than 1.5.
      CORRECTION?: "South" (line 4) in column "Adults": should 1,582 be 1,528 (two digits swapped)? That repairs every failing sum it is in. Ask the author to confirm.
      verdict: 7 checks made. A note about rounding would not cover this table.

    Table 2. Votes (per cent, to the nearest whole number) (line 8)
      read as: column "Total" = columns "Yes" + "No"
      ERROR: "Oldest" (line 13) in column "Total" is 100, but the sum of columns "Yes" + "No" is 90. The gap is 10, and rounding can explain less than 1.
      verdict: 4 checks made. A note about rounding would not cover this table.

    2 tables, 3 errors, 0 questions.
    """
  expect_report(manuscript, printed, exit_code: 1)
}

test "a wrong column of shares is a question, with no percent sign" with scenarios {
  manuscript = """
    Answer   Share
    Yes        450
    No          35
    Unsure      20
    Total      100
    """
  printed = """
    Table at line 1
      QUESTION: Is column "Share" meant to add up? Its total doesn't look like a sum. If so, "Total" (line 5) is 100, but the sum of lines 2-4 is 505. The gap is 405, and rounding can explain less than 2.
      verdict: 0 checks made. Settle the questions before relying on a note about rounding.

    1 table, 0 errors, 1 question.
    """
  expect_report(manuscript, printed, exit_code: 3)
}

test "columns of zeros or dashes don't show that a total adds up" with scenarios {
  manuscript = """
    Item               2025    2024   2023   2022
    Sales             1,200   1,050      0      -
    Returns              50      40      0      -
    Total net sales   1,150   1,010      0      -
    """
  printed = """
    Table at line 1
      QUESTION: Is "Total net sales" (line 4) meant to be the sum of lines 2-3? The layout suggests so, but the figures don't settle it. If so, 2 sums fail. For one, "Total net sales" (line 4) in column "2025" is 1,150, but the sum of lines 2-3 is 1,250. The gap is 100, and rounding can explain less than 1.5.
      verdict: 0 checks made. Settle the questions before relying on a note about rounding.

    1 table, 0 errors, 1 question.
    """
  expect_report(manuscript, printed, exit_code: 3)
}

test "a row marked o/w isn't added in" with scenarios {
  manuscript = """
    Item          2025
    Revenue        500
    Grants         120
    o/w project     80
    Total          620
    """
  printed = """
    Table at line 1
      read as: "Grants" (line 3) includes line 4
      read as: "Total" (line 5) = lines 2-3
      verdict: 1 check made. They agree exactly.

    1 table, 0 errors, 0 questions.
    """
  expect_report(manuscript, printed, exit_code: 0)
}

test "a header may be a row if its figure would make the total add up" with scenarios {
  manuscript = """
    Table 1. Stock
    Type A   2000
    Type B   1500
    Type C    300
    Total    3800

    Table 2. Stock by year
    Type     2000
    Type B   1500
    Type C    300
    Total    2800
    """
  printed = """
    Table 1. Stock (line 1)
      QUESTION: Is "Total" (line 5) meant to be the sum of lines 3-4? Line 2 may be a row of this table too. If so, "Total" (line 5) is 3800, but the sum of lines 3-4 is 1,800. The gap is 2,000, and rounding can explain less than 1.5.
      verdict: 0 checks made. Settle the questions before relying on a note about rounding.

    Table 2. Stock by year (line 7)
      read as: "Total" (line 11) = lines 9-10
      ERROR: "Total" (line 11) is 2800, but the sum of lines 9-10 is 1,800. The gap is 1,000, and rounding can explain less than 1.5.
      verdict: 1 check made. A note about rounding would not cover this table.

    2 tables, 1 error, 1 question.
    """
  expect_report(manuscript, printed, exit_code: 1)
}
