// These tests run the real main on a simulated machine.
import server/scenarios { CommandResult, run_command }

const example: Str = embed "../examples/report.txt"
const example_report: Str = embed "../examples/report.out"

fn with_tool(scene: fn()) {
  scenarios.run(main, autostart: false, files: [("report.txt", example)], scene)
}

test "reports on a file or on standard input" with scenarios {
  with_tool(() => {
    expected = CommandResult { exit_code: 1, stdout: example_report }
    expect run_command("report.txt") == expected
    expect run_command("", input: example) == expected
    expect run_command("-", input: example.replace("\n", "\r\n")) == expected
  })
}

test "rounding is no excuse for counts" with scenarios {
  with_tool(() => {
    table = "a  10\nb  20\nTotal  31\n"
    expect run_command("", input: table).exit_code == 0
    strict = run_command("--counts", input: table)
    expect strict.exit_code == 1 and strict.stdout.contains("rounding can explain none of it")
  })
}

test "questions alone have their own exit code" with scenarios {
  with_tool(() => {
    expect run_command("", input: "a  40\nb  50\nAll  46\n").exit_code == 3
  })
}

test "says so if there are no tables, or no file" with scenarios {
  with_tool(() => {
    expect run_command("", input: "Just prose.").stdout.starts_with("No tables were found")
    expect run_command("x")
      == CommandResult { exit_code: 2, stderr: "totals: \"x\": no such file or folder\n" }
  })
}

fn expect_report(manuscript: Str, printed: Str, exit_code: u8, args: Str = "") {
  with_tool(() => {
    expect run_command(args, input: manuscript)
      == CommandResult { exit_code, stdout: "{printed}\n" }
  })
}

test "a note may give one step for percentages and another for counts" with scenarios {
  manuscript = """
    Region    People   Share (%)
    North    123,000          23
    South    334,000          62
    West      81,000          15
    Total    539,000         100

    Percentages are rounded to the nearest whole number and counts to the nearest 1,000.
    """
  printed = """
    Table at line 1
      read as: "Total" (line 5) = lines 2-4
      read as: column "Share (%)" = column "People" as a percentage of its total
      read as: rounded to the nearest 1,000
      rounding: "Total" (line 5) in column "People" is 539,000, but the sum of lines 2-4 is 538,000. The gap is 1,000, and rounding can explain less than 2,000.
      verdict: 5 checks made. A note about rounding is justified.

    1 table, 0 errors, 0 questions.
    """
  expect_report(manuscript, printed, exit_code: 0)
}

test "a step may be written in words" with scenarios {
  manuscript = """
    Table 1. People, to the nearest ten thousand
    North   120,000
    South   330,000
    West     80,000
    Total   540,000

    Table 2. Spending, to the nearest £ million
    North   12,000,000
    South   33,000,000
    West     8,000,000
    Total   54,000,000

    Table 3. Farms, to the nearest fifty
    North   1,250
    South   3,300
    West      850
    Total   5,500
    """
  printed = """
    Table 1. People, to the nearest ten thousand (line 1)
      read as: "Total" (line 5) = lines 2-4
      read as: rounded to the nearest 10,000
      rounding: "Total" (line 5) is 540,000, but the sum of lines 2-4 is 530,000. The gap is 10,000, and rounding can explain less than 20,000.
      verdict: 1 check made. A note about rounding is justified.

    Table 2. Spending, to the nearest £ million (line 7)
      read as: "Total" (line 11) = lines 8-10
      read as: rounded to the nearest 1,000,000
      rounding: "Total" (line 11) is 54,000,000, but the sum of lines 8-10 is 53,000,000. The gap is 1,000,000, and rounding can explain less than 2,000,000.
      verdict: 1 check made. A note about rounding is justified.

    Table 3. Farms, to the nearest fifty (line 13)
      read as: "Total" (line 17) = lines 14-16
      read as: rounded to the nearest 50
      ERROR: "Total" (line 17) is 5,500, but the sum of lines 14-16 is 5,400. The gap is 100, and rounding can explain less than 100.
      verdict: 1 check made. A note about rounding would not cover this table.

    3 tables, 1 error, 0 questions.
    """
  expect_report(manuscript, printed, exit_code: 1)
}

test "a note may follow a source, but other prose isn't a note" with scenarios {
  manuscript = """
    Table 1. People
    North   12,300
    South   33,400
    West     8,100
    Total   53,900

    Source: Census.

    Note: Figures are rounded to the nearest 100.

    Table 2. Homes
    North    5,300
    South   14,400
    West     3,100
    Total   22,900

    Source: Census.

    In the next chapter, rents are given to the nearest 100.
    """
  printed = """
    Table 1. People (line 1)
      read as: "Total" (line 5) = lines 2-4
      read as: rounded to the nearest 100
      rounding: "Total" (line 5) is 53,900, but the sum of lines 2-4 is 53,800. The gap is 100, and rounding can explain less than 200.
      verdict: 1 check made. A note about rounding is justified.

    Table 2. Homes (line 11)
      read as: "Total" (line 15) = lines 12-14
      ERROR: "Total" (line 15) is 22,900, but the sum of lines 12-14 is 22,800. The gap is 100, and rounding can explain less than 2.
      verdict: 1 check made. A note about rounding would not cover this table.

    2 tables, 1 error, 0 questions.
    """
  expect_report(manuscript, printed, exit_code: 1)
}

test "a step for percentages doesn't excuse amounts" with scenarios {
  manuscript = """
    North   120
    South   335
    West     80
    Total   540

    Shares in the text are rounded to the nearest 5 per cent.
    """
  printed = """
    Table at line 1
      read as: "Total" (line 4) = lines 1-3
      QUESTION: How were the figures rounded? The notes don't settle it. "Total" (line 4) is 540, but the sum of lines 1-3 is 535. The gap is 5, and rounding can explain less than 2.
      verdict: 1 check made. Settle the questions before relying on a note about rounding.

    1 table, 0 errors, 1 question.
    """
  expect_report(manuscript, printed, exit_code: 3)
}

test "a mean with its deviation in parentheses is one cell" with scenarios {
  manuscript = """
    Subscale   Boys         Girls
    Verbal     12.1 (3.2)   13.0 (3.1)
    Spatial    10.4 (2.8)    9.9 (2.9)
    Memory      8.0 (2.1)    8.4 (2.0)
    Total      30.5 (5.9)   31.3 (5.7)
    """
  printed = """
    Table at line 1
      read as: "Total" (line 5) = lines 2-4
      QUESTION: What figure is meant by "12.1 (3.2)", at "Verbal" (line 2) in column "Boys"? It can't be read. Nor can 3 more in that column.
      QUESTION: What figure is meant by "13.0 (3.1)", at "Verbal" (line 2) in column "Girls"? It can't be read. Nor can 3 more in that column.
      not checked: "Total" (line 5) in column "Boys", as its sum needs a figure that isn't given.
      not checked: "Total" (line 5) in column "Girls", as its sum needs a figure that isn't given.
      verdict: 0 checks made. Settle the questions before relying on a note about rounding.

    1 table, 0 errors, 2 questions.
    """
  expect_report(manuscript, printed, exit_code: 3)
}

test "two figures in parentheses are two negative figures" with scenarios {
  manuscript = """
    Item       2025    2024
    Sales    4,812   4,377
    Costs   (2,951) (2,702)
    Total    1,861   1,675
    """
  printed = """
    Table at line 1
      read as: "Total" (line 4) = lines 2-3
      verdict: 2 checks made. They agree exactly.

    1 table, 0 errors, 0 questions.
    """
  expect_report(manuscript, printed, exit_code: 0)
}

test "a total that adds up nowhere is a question" with scenarios {
  manuscript = """
    Item               2025    2024
    Sales             1,200   1,050
    Returns              50      40
    Total net sales   1,150   1,010
    """
  printed = """
    Table at line 1
      QUESTION: Is "Total net sales" (line 4) meant to be the sum of lines 2-3? The layout suggests so, but the figures don't settle it. If so, 2 sums fail. For one, "Total net sales" (line 4) in column "2025" is 1,150, but the sum of lines 2-3 is 1,250. The gap is 100, and rounding can explain less than 1.5.
      verdict: 0 checks made. Settle the questions before relying on a note about rounding.

    1 table, 0 errors, 1 question.
    """
  expect_report(manuscript, printed, exit_code: 3)
}

test "a total that adds up somewhere is an error where it doesn't" with scenarios {
  manuscript = """
    Item            2025    2024
    Goods          1,200   1,050
    Services          50      40
    Total sales    1,150   1,090
    """
  printed = """
    Table at line 1
      read as: "Total sales" (line 4) = lines 2-3
      ERROR: "Total sales" (line 4) in column "2025" is 1,150, but the sum of lines 2-3 is 1,250. The gap is 100, and rounding can explain less than 1.5.
      verdict: 2 checks made. A note about rounding would not cover this table.

    1 table, 1 error, 0 questions.
    """
  expect_report(manuscript, printed, exit_code: 1)
}

test "rounding that isn't understood gives questions, and no correction" with scenarios {
  manuscript = """
    Level          Women     Men    Total
    Postgraduate   1,205     980    2,190
    First degree   4,310   3,655    7,965
    Other            415     290      705
    Total          5,935   4,925   10,860

    Note: All numbers are rounded to the nearest multiple of 5.
    """
  printed = """
    Table at line 1
      read as: "Total" (line 5) = lines 2-4
      read as: column "Total" = columns "Women" + "Men"
      QUESTION: How were the figures rounded? The notes don't settle it. "Total" (line 5) in column "Women" is 5,935, but the sum of lines 2-4 is 5,930. The gap is 5, and rounding can explain less than 2.
      QUESTION: How were the figures rounded? The notes don't settle it. "Postgraduate" (line 2) in column "Total" is 2,190, but the sum of columns "Women" + "Men" is 2,185. The gap is 5, and rounding can explain less than 1.5.
      verdict: 7 checks made. Settle the questions before relying on a note about rounding.

    1 table, 0 errors, 2 questions.
    """
  expect_report(manuscript, printed, exit_code: 3)
}

test "significant figures, or two steps, leave the rounding unclear" with scenarios {
  manuscript = """
    Table 1. Emissions, to three Significant Figures
    Energy      1,230
    Transport     987
    Farming       456
    Total       2,670

    Table 2. Jobs and firms
    Region     Jobs   Firms
    North    12,300     450
    South    33,400   1,230
    West      8,100     310
    Total    53,900   2,000

    Note: Jobs are rounded to the nearest 100 and firms to the nearest 10.
    """
  printed = """
    Table 1. Emissions, to three Significant Figures (line 1)
      read as: "Total" (line 5) = lines 2-4
      QUESTION: How were the figures rounded? The notes don't settle it. "Total" (line 5) is 2,670, but the sum of lines 2-4 is 2,673. The gap is 3, and rounding can explain less than 2.
      verdict: 1 check made. Settle the questions before relying on a note about rounding.

    Table 2. Jobs and firms (line 7)
      read as: "Total" (line 12) = lines 9-11
      read as: rounded to the nearest 10
      QUESTION: How were the figures rounded? The notes don't settle it. "Total" (line 12) in column "Jobs" is 53,900, but the sum of lines 9-11 is 53,800. The gap is 100, and rounding can explain less than 20.
      rounding: "Total" (line 12) in column "Firms" is 2,000, but the sum of lines 9-11 is 1,990. The gap is 10, and rounding can explain less than 20.
      verdict: 2 checks made. Settle the questions before relying on a note about rounding.

    2 tables, 0 errors, 2 questions.
    """
  expect_report(manuscript, printed, exit_code: 3)
}

test "a step that isn't applied to a column of round figures leaves the rounding unclear"
    with scenarios {
  manuscript = """
    Table 1. Jobs
    Region   Jobs (nearest 100)
    North                12,300
    South                33,400
    West                  8,100
    Total                53,900

    Table 2. Schools
    Region   Schools   Pupils
    North         41   12,300
    South        112   33,400
    West          27    8,100
    Total        180   53,900

    Pupil numbers are rounded to the nearest 100.

    Table 3. Answers
    Answer   Share (%)
    Yes             45
    No              35
    Unsure          25
    Total          100

    Percentages are rounded to the nearest 5%.
    """
  printed = """
    Table 1. Jobs (line 1)
      read as: "Total" (line 6) = lines 3-5
      QUESTION: How were the figures rounded? The notes don't settle it. "Total" (line 6) is 53,900, but the sum of lines 3-5 is 53,800. The gap is 100, and rounding can explain less than 2.
      verdict: 1 check made. Settle the questions before relying on a note about rounding.

    Table 2. Schools (line 8)
      read as: "Total" (line 13) = lines 10-12
      QUESTION: How were the figures rounded? The notes don't settle it. "Total" (line 13) in column "Pupils" is 53,900, but the sum of lines 10-12 is 53,800. The gap is 100, and rounding can explain less than 2.
      verdict: 2 checks made. Settle the questions before relying on a note about rounding.

    Table 3. Answers (line 17)
      read as: "Total" (line 22) = lines 19-21
      QUESTION: How were the figures rounded? The notes don't settle it. "Total" (line 22) is 100, but the sum of lines 19-21 is 105. The gap is 5, and rounding can explain up to 1.5.
      verdict: 1 check made. Settle the questions before relying on a note about rounding.

    3 tables, 0 errors, 3 questions.
    """
  expect_report(manuscript, printed, exit_code: 3)
}

test "a nearest that only names the table's unit leaves its errors and corrections" with scenarios {
  manuscript = """
    Table 1. Visits (thousands, to the nearest thousand)
    Region   Adults   Children   Total
    North       731        402   1,133
    South     1,582        745   2,273
    West        882        418   1,300
    Total     3,141      1,565   4,706

    Table 2. Votes (per cent, to the nearest whole number)
    Age       Yes   No   Total
    Young      62   38     100
    Middle     51   49     100
    Old        43   57     100
    Oldest     36   54     100
    """
  printed = """
    Table 1. Visits (thousands, to the nearest thousand) (line 1)
      read as: "Total" (line 6) = lines 3-5
      read as: column "Total" = columns "Adults" + "Children"
      ERROR: "Total" (line 6) in column "Adults" is 3,141, but the sum of lines 3-5 is 3,195. The gap is 54, and rounding can explain less than 2.
      ERROR: "South" (line 4) in column "Total" is 2,273, but the sum of columns "Adults" + "Children" is 2,327. The gap is 54, and rounding can explain less than 1.5.
      CORRECTION?: "South" (line 4) in column "Adults": should 1,582 be 1,528 (two digits swapped)? That repairs every failing sum it is in. Ask the author to confirm.
      verdict: 7 checks made. A note about rounding would not cover this table.

    Table 2. Votes (per cent, to the nearest whole number) (line 8)
      read as: column "Total" = columns "Yes" + "No"
      ERROR: "Oldest" (line 13) in column "Total" is 100, but the sum of columns "Yes" + "No" is 90. The gap is 10, and rounding can explain less than 1.
      verdict: 4 checks made. A note about rounding would not cover this table.

    2 tables, 3 errors, 0 questions.
    """
  expect_report(manuscript, printed, exit_code: 1)
}

test "a wrong column of shares is a question, with no percent sign" with scenarios {
  manuscript = """
    Answer   Share
    Yes        450
    No          35
    Unsure      20
    Total      100
    """
  printed = """
    Table at line 1
      QUESTION: Is column "Share" meant to add up? Its total doesn't look like a sum. If so, "Total" (line 5) is 100, but the sum of lines 2-4 is 505. The gap is 405, and rounding can explain less than 2.
      verdict: 0 checks made. Settle the questions before relying on a note about rounding.

    1 table, 0 errors, 1 question.
    """
  expect_report(manuscript, printed, exit_code: 3)
}

test "columns of zeros or dashes don't show that a total adds up" with scenarios {
  manuscript = """
    Item               2025    2024   2023   2022
    Sales             1,200   1,050      0      -
    Returns              50      40      0      -
    Total net sales   1,150   1,010      0      -
    """
  printed = """
    Table at line 1
      QUESTION: Is "Total net sales" (line 4) meant to be the sum of lines 2-3? The layout suggests so, but the figures don't settle it. If so, 2 sums fail. For one, "Total net sales" (line 4) in column "2025" is 1,150, but the sum of lines 2-3 is 1,250. The gap is 100, and rounding can explain less than 1.5.
      verdict: 0 checks made. Settle the questions before relying on a note about rounding.

    1 table, 0 errors, 1 question.
    """
  expect_report(manuscript, printed, exit_code: 3)
}

test "a row marked o/w isn't added in" with scenarios {
  manuscript = """
    Item          2025
    Revenue        500
    Grants         120
    o/w project     80
    Total          620
    """
  printed = """
    Table at line 1
      read as: "Grants" (line 3) includes line 4
      read as: "Total" (line 5) = lines 2-3
      verdict: 1 check made. They agree exactly.

    1 table, 0 errors, 0 questions.
    """
  expect_report(manuscript, printed, exit_code: 0)
}

test "a header may be a row if its figure would make the total add up" with scenarios {
  manuscript = """
    Table 1. Stock
    Type A   2000
    Type B   1500
    Type C    300
    Total    3800

    Table 2. Stock by year
    Type     2000
    Type B   1500
    Type C    300
    Total    2800
    """
  printed = """
    Table 1. Stock (line 1)
      QUESTION: Is "Total" (line 5) meant to be the sum of lines 3-4? Line 2 may be a row of this table too. If so, "Total" (line 5) is 3800, but the sum of lines 3-4 is 1,800. The gap is 2,000, and rounding can explain less than 1.5.
      verdict: 0 checks made. Settle the questions before relying on a note about rounding.

    Table 2. Stock by year (line 7)
      read as: "Total" (line 11) = lines 9-10
      ERROR: "Total" (line 11) is 2800, but the sum of lines 9-10 is 1,800. The gap is 1,000, and rounding can explain less than 1.5.
      verdict: 1 check made. A note about rounding would not cover this table.

    2 tables, 1 error, 1 question.
    """
  expect_report(manuscript, printed, exit_code: 1)
}

test "a table of patients has its counts added, its percentages checked and its statistics left out"
    with scenarios {
  manuscript = """
    Table 1. Patients at baseline, n (%)

    Characteristic   Drug (n=120)   Placebo (n=118)   Total (N=238)   P value
    Age, mean (SD)     61.2 (9.8)       60.4 (10.1)      60.8 (9.9)      0.54
    Women               70 (58.3)         64 (54.2)      134 (56.3)      0.52
    Smoking                                                              0.81
      Never             52 (43.3)         49 (41.5)      101 (42.4)
      Former            41 (34.2)         54 (38.1)       86 (36.1)
      Current           27 (22.5)         24 (20.3)       51 (21.4)
    Diabetes            18 (15.0)         21 (18.7)       39 (16.4)      0.56
    """
  printed = """
    Table 1. Patients at baseline, n (%) (line 1)
      read as: column "Total (N=238)" = columns "Drug (n=120)" + "Placebo (n=118)"
      read as: column "Drug (n=120)" has percentages of 120
      read as: column "Placebo (n=118)" has percentages of 118
      read as: column "Total (N=238)" has percentages of 238
      ERROR: "Former" (line 8) in column "Total (N=238)" is 86, but the sum of columns "Drug (n=120)" + "Placebo (n=118)" is 95. The gap is 9, and rounding can explain none of it.
      ERROR: "Former" (line 8) in column "Placebo (n=118)" is 38.1, but 54 out of 118 is 45.8%. Rounding allows only 45.8%.
      ERROR: "Diabetes" (line 10) in column "Placebo (n=118)" is 18.7, but 21 out of 118 is 17.8%. Rounding allows only 17.8%.
      CORRECTION?: "Former" (line 8) in column "Placebo (n=118)": should 54 be 45 (two digits swapped)? That repairs every failing sum it is in. Ask the author to confirm.
      not checked: "Age, mean (SD)" (line 4), which is taken for a statistic.
      not checked: column "P value", which is taken for a statistic.
      verdict: 20 checks made. A note about rounding would not cover this table.

    1 table, 3 errors, 0 questions.
    """
  expect_report(manuscript, printed, exit_code: 1, args: "--counts")
}

test "a size may be on a second line of the header" with scenarios {
  manuscript = """
    Table 2. Adverse events

                   Drug    Placebo
    Event       (n=120)    (n=118)
    Headache   14 (12%)     9 (8%)
    Nausea     22 (19%)   12 (10%)
    Rash         5 (4%)          0
    Fatigue    35 (29%)   19 (61%)
    """
  printed = """
    Table 2. Adverse events (line 1)
      read as: column "Drug (n=120)" has percentages of 120
      read as: column "Placebo (n=118)" has percentages of 118
      ERROR: "Fatigue" (line 8) in column "Placebo (n=118)" is 61%, but 19 out of 118 is 16%. Rounding allows 16% to 17%.
      rounding: "Nausea" (line 6) in column "Drug (n=120)" is 19%, but 22 out of 120 is 18%. Rounding allows 18% to 19%.
      verdict: 7 checks made. A note about rounding would not cover this table.

    1 table, 1 error, 0 questions.
    """
  expect_report(manuscript, printed, exit_code: 1)
}

test "percentages may be of each column's total, and the total row's of the grand total"
    with scenarios {
  manuscript = """
    Table 3. Households by tenure, No. (%)

    Region         Owners      Renters         Total
    North      312 (26.0)   190 (23.8)    502 (25.1)
    South      468 (39.0)   352 (44.0)    802 (41.0)
    West       420 (35.0)   258 (32.3)    678 (33.9)
    Total    1,200 (60.0)   800 (40.0)   2,000 (100)
    """
  printed = """
    Table 3. Households by tenure, No. (%) (line 1)
      read as: "Total" (line 7) = lines 4-6
      read as: column "Total" = columns "Owners" + "Renters"
      read as: column "Owners" has percentages of its total
      read as: column "Renters" has percentages of its total
      read as: column "Total" has percentages of its total
      ERROR: "Total" (line 7) in column "Total" is 2,000, but the sum of lines 4-6 is 1,982. The gap is 18, and rounding can explain less than 2.
      ERROR: "South" (line 5) in column "Total" is 802, but the sum of columns "Owners" + "Renters" is 820. The gap is 18, and rounding can explain less than 1.5.
      ERROR: "South" (line 5) in column "Total" is 41.0, but 802 out of 2,000 is 40.1%. Rounding allows only 40.1%.
      CORRECTION?: "South" (line 5) in column "Total": should 802 be 820 (two digits swapped)? That repairs every failing sum it is in. Ask the author to confirm.
      verdict: 19 checks made. A note about rounding would not cover this table.

    1 table, 3 errors, 0 questions.
    """
  expect_report(manuscript, printed, exit_code: 1)
}

test "percentages may be of each row's total" with scenarios {
  manuscript = """
    Site        Cured   Not cured   Total
    Leeds    45 (75%)    15 (25%)      60
    York     28 (70%)    12 (30%)      40
    Hull     33 (66%)    17 (43%)      50
    Total   106 (71%)    44 (29%)     150
    """
  printed = """
    Table at line 1
      read as: "Total" (line 5) = lines 2-4
      read as: column "Total" = columns "Cured" + "Not cured"
      read as: column "Cured" has percentages of each row's total
      read as: column "Not cured" has percentages of each row's total
      ERROR: "Hull" (line 4) in column "Not cured" is 43%, but 17 out of 50 is 34%. Rounding allows only 34%.
      verdict: 15 checks made. A note about rounding would not cover this table.

    1 table, 1 error, 0 questions.
    """
  expect_report(manuscript, printed, exit_code: 1, args: "--counts")
}

test "missing data makes a group, and a row of ages is a question" with scenarios {
  manuscript = """
    Characteristic    Drug (n=120)   Placebo (n=118)
    Age, years             61 (10)           60 (11)
    Women                70 (58.3)         64 (54.2)
    Smoking
      Never              52 (45.2)         49 (41.5)
      Former             36 (31.3)         45 (38.1)
      Current            27 (23.5)         24 (20.3)
    Diabetes             18 (15.0)         21 (17.8)
    Obese            30/110 (27.3)     28/112 (25.0)

    Data are n (%) or mean (SD).
    """
  printed = """
    Table at line 1
      read as: column "Drug (n=120)" has percentages of 120
      read as: lines 5-7 in column "Drug (n=120)" have percentages of their sum, 115
      read as: column "Placebo (n=118)" has percentages of 118
      QUESTION: What are the figures in parentheses at "Age, years" (line 2)? None fits its column's whole. "Age, years" (line 2) in column "Drug (n=120)" is 10, but 61 out of 120 is 51%. Rounding allows only 51%. "Age, years" (line 2) in column "Placebo (n=118)" is 11, but 60 out of 118 is 51%. Rounding allows only 51%.
      verdict: 12 checks made. Settle the questions before relying on a note about rounding.

    1 table, 0 errors, 1 question.
    """
  expect_report(manuscript, printed, exit_code: 3, args: "--counts")
}

test "a whole may be in the cell or in the caption" with scenarios {
  manuscript = """
    Table 6. People vaccinated

    Group            n/N (%)
    Young      45/120 (37.5)
    Middle     88/140 (62.9)
    Old        91/101 (91.0)

    Table 7. Main reason for moving (N = 1,412)

    Reason          n (%)
    Work       617 (43.7)
    Family     415 (29.4)
    Housing    295 (20.9)
    Other        85 (6.0)
    """
  printed = """
    Table 6. People vaccinated (line 1)
      ERROR: "Old" (line 6) is 91.0, but 91 out of 101 is 90.1%. Rounding allows only 90.1%.
      verdict: 3 checks made. A note about rounding would not cover this table.

    Table 7. Main reason for moving (N = 1,412) (line 8)
      read as: column "n (%)" has percentages of 1,412
      verdict: 4 checks made. They agree exactly.

    2 tables, 1 error, 0 questions.
    """
  expect_report(manuscript, printed, exit_code: 1, args: "--counts")
}

test "percentages that fit no whole are a question" with scenarios {
  manuscript = """
    Table 8. Staff, with growth on the year

    Division          Staff
    North      1,200 (4.5%)
    South        830 (2.1%)
    West         410 (7.9%)
    Total      2,440 (4.2%)
    """
  printed = """
    Table 8. Staff, with growth on the year (line 1)
      read as: "Total" (line 7) = lines 4-6
      QUESTION: What is the whole for the percentages in column "Staff"? No size or total fits most of them.
      verdict: 1 check made. Settle the questions before relying on a note about rounding.

    1 table, 0 errors, 1 question.
    """
  expect_report(manuscript, printed, exit_code: 3)
}

test "steps and unclear rounding apply to counts and wholes" with scenarios {
  manuscript = """
    Table 9. Pupils, to the nearest 10

    Region        n (%)
    North    120 (23.1)
    South    330 (61.1)
    West      80 (15.7)
    Total     540 (100)

    Table 10. Teachers, to two significant figures

    Region        n (%)
    North    120 (22.6)
    South    330 (62.3)
    West      80 (19.1)
    Total     530 (100)
    """
  printed = """
    Table 9. Pupils, to the nearest 10 (line 1)
      read as: "Total" (line 7) = lines 4-6
      read as: column "n (%)" has percentages of its total
      read as: rounded to the nearest 10
      rounding: "Total" (line 7) is 540, but the sum of lines 4-6 is 530. The gap is 10, and rounding can explain less than 20.
      rounding: "North" (line 4) is 23.1, but 120 out of 540 is 22.2%. Rounding allows 21.1% to 23.4%.
      rounding: "West" (line 6) is 15.7, but 80 out of 540 is 14.8%. Rounding allows 13.8% to 15.9%.
      verdict: 5 checks made. A note about rounding is justified.

    Table 10. Teachers, to two significant figures (line 9)
      read as: "Total" (line 15) = lines 12-14
      read as: column "n (%)" has percentages of its total
      QUESTION: How were the figures rounded? The notes don't settle it. "West" (line 14) is 19.1, but 80 out of 530 is 15.1%. Rounding allows 15.0% to 15.2%.
      verdict: 5 checks made. Settle the questions before relying on a note about rounding.

    2 tables, 0 errors, 1 question.
    """
  expect_report(manuscript, printed, exit_code: 3)
}

test "a row after indented rows isn't their total" with scenarios {
  manuscript = """
    Table 1. Patients (N=412)

    Characteristic        No. (%)
    Sex
      Male             230 (55.8)
      Female           182 (44.2)
    White race         381 (92.5)
    Stage
      Early            258 (62.6)
      Late             154 (37.4)
    Previous surgery   140 (34.0)
    """
  printed = """
    Table 1. Patients (N=412) (line 1)
      read as: column "No. (%)" has percentages of 412
      verdict: 6 checks made. They agree exactly.

    1 table, 0 errors, 0 questions.
    """
  expect_report(manuscript, printed, exit_code: 0, args: "--counts")
}

test "nor is one that matches them in one column, and its table's slip is still found"
    with scenarios {
  manuscript = """
    Patients, n (%)   Drug (n=120)   Placebo (n=118)
    Sex
      Male               62 (51.7)         60 (50.8)
      Female             58 (48.3)         58 (49.2)
    Taking a statin    120 (100.0)        114 (96.6)
    Region
      Europe             70 (58.3)         66 (55.9)
      Asia               50 (41.7)         52 (44.1)
    Diabetes             18 (15.0)         21 (71.8)
    """
  printed = """
    Table at line 1
      read as: column "Drug (n=120)" has percentages of 120
      read as: column "Placebo (n=118)" has percentages of 118
      ERROR: "Diabetes" (line 9) in column "Placebo (n=118)" is 71.8, but 21 out of 118 is 17.8%. Rounding allows 17.3% to 18.3%.
      verdict: 12 checks made. A note about rounding would not cover this table.

    1 table, 1 error, 0 questions.
    """
  expect_report(manuscript, printed, exit_code: 1)
}

test "events that overlap are asked about" with scenarios {
  manuscript = """
    Event, n (%)       Drug (n=150)   Placebo (n=148)
    Gastrointestinal      40 (26.7)         22 (14.9)
      Nausea              25 (16.7)          12 (8.1)
      Diarrhoea           18 (12.0)          10 (6.8)
    Nervous system        30 (20.0)         28 (18.9)
      Headache            22 (14.7)         20 (13.5)
      Dizziness            11 (7.3)           9 (6.1)
    Skin                   12 (8.0)           7 (4.7)
      Rash                  8 (5.3)           4 (2.7)
      Itching               4 (2.7)           3 (2.0)
    """
  printed = """
    Table at line 1
      read as: "Skin" (line 8) = lines 9-10
      read as: column "Drug (n=150)" has percentages of 150
      read as: column "Placebo (n=148)" has percentages of 148
      QUESTION: Is "Gastrointestinal" (line 2) meant to be the sum of lines 3-4? The layout suggests so, but the figures don't settle it. If so, "Gastrointestinal" (line 2) in column "Drug (n=150)" is 40, but the sum of lines 3-4 is 43. The gap is 3, and rounding can explain none of it.
      QUESTION: Is "Nervous system" (line 5) meant to be the sum of lines 6-7? The layout suggests so, but the figures don't settle it. If so, 2 sums fail. For one, "Nervous system" (line 5) in column "Drug (n=150)" is 30, but the sum of lines 6-7 is 33. The gap is 3, and rounding can explain none of it.
      verdict: 20 checks made. Settle the questions before relying on a note about rounding.

    1 table, 0 errors, 2 questions.
    """
  expect_report(manuscript, printed, exit_code: 3, args: "--counts")
}

test "a row that's one short of the rows after it isn't their total" with scenarios {
  manuscript = """
    Patients, n (%)      Drug (N=150)   Placebo (N=148)   Total (N=298)
    Randomised              150 (100)         148 (100)       298 (100)
    Treated                149 (99.3)         148 (100)      297 (99.7)
    Completed              131 (87.3)        125 (84.5)      256 (85.9)
    Discontinued            19 (12.7)         23 (15.5)       42 (14.1)
      Adverse event           8 (5.3)           4 (2.7)        12 (4.0)
      Withdrew consent        6 (4.0)          11 (7.4)        17 (5.7)
      Lost to follow-up       5 (3.3)           8 (5.4)        13 (4.4)
    """
  printed = """
    Table at line 1
      read as: "Discontinued" (line 5) = lines 6-8
      read as: column "Total (N=298)" = columns "Drug (N=150)" + "Placebo (N=148)"
      read as: column "Drug (N=150)" has percentages of 150
      read as: column "Placebo (N=148)" has percentages of 148
      read as: column "Total (N=298)" has percentages of 298
      verdict: 31 checks made. They agree exactly.

    1 table, 0 errors, 0 questions.
    """
  expect_report(manuscript, printed, exit_code: 0, args: "--counts")
}

test "a mistyped count is corrected, though its subtotal is only a question" with scenarios {
  manuscript = """
    Table 5. Pupils, No. (%)

    Area            Boys        Girls        Total
    North      70 (35.0)    90 (45.0)   160 (40.0)
      Leeds    34 (21.5)    52 (26.0)    95 (23.8)
      York     27 (13.5)    38 (19.0)    65 (16.3)
    South     130 (65.0)   110 (55.0)   240 (60.0)
      Bath     81 (40.5)    47 (23.5)   128 (32.0)
      Hove     49 (24.5)    63 (31.5)   112 (28.0)
    Total      200 (100)    200 (100)    400 (100)
    """
  printed = """
    Table 5. Pupils, No. (%) (line 1)
      read as: "South" (line 7) = lines 8-9
      read as: "Total" (line 10) = lines 4, 7
      read as: column "Total" = columns "Boys" + "Girls"
      read as: column "Boys" has percentages of its total
      read as: column "Girls" has percentages of its total
      read as: column "Total" has percentages of its total
      ERROR: "Leeds" (line 5) in column "Total" is 95, but the sum of columns "Boys" + "Girls" is 86. The gap is 9, and rounding can explain none of it.
      ERROR: "Leeds" (line 5) in column "Boys" is 21.5, but 34 out of 200 is 17.0%. Rounding allows only 17.0%.
      CORRECTION?: "Leeds" (line 5) in column "Boys": should 34 be 43 (two digits swapped)? That repairs every failing sum it is in. Ask the author to confirm.
      QUESTION: Is "North" (line 4) meant to be the sum of lines 5-6? The layout suggests so, but the figures don't settle it. If so, "North" (line 4) in column "Boys" is 70, but the sum of lines 5-6 is 61. The gap is 9, and rounding can explain none of it.
      verdict: 34 checks made. A note about rounding would not cover this table.

    1 table, 2 errors, 1 question.
    """
  expect_report(manuscript, printed, exit_code: 1, args: "--counts")
}

test "a row of 100s is a total, whatever its label" with scenarios {
  manuscript = """
    Table 6. Cases, No. (%)

    Area                Men         Women      Children
    England    1,200 (60.0)    900 (60.0)    612 (61.2)
    Wales        300 (15.0)    252 (15.0)    141 (14.1)
    Scotland     500 (25.0)    375 (25.0)    247 (24.7)
    Britain     2,000 (100)   1,500 (100)   1,000 (100)
    """
  printed = """
    Table 6. Cases, No. (%) (line 1)
      read as: "Britain" (line 7) = lines 4-6
      read as: column "Men" has percentages of its total
      read as: column "Women" has percentages of its total
      read as: column "Children" has percentages of its total
      ERROR: "Britain" (line 7) in column "Women" is 1,500, but the sum of lines 4-6 is 1,527. The gap is 27, and rounding can explain none of it.
      ERROR: "Wales" (line 5) in column "Women" is 15.0, but 252 out of 1,500 is 16.8%. Rounding allows only 16.8%.
      CORRECTION?: "Wales" (line 5) in column "Women": should 252 be 225 (two digits swapped)? That repairs every failing sum it is in. Ask the author to confirm.
      verdict: 15 checks made. A note about rounding would not cover this table.

    1 table, 2 errors, 0 questions.
    """
  expect_report(manuscript, printed, exit_code: 1, args: "--counts")
}

test "a section's heading may say that its rows have percentages" with scenarios {
  manuscript = """
    Table 7. Participants

    Characteristic   Cases (n=85)   Controls (n=170)
    Smoking, n (%)
      Never             30 (35.3)          90 (52.9)
      Former            34 (40.0)          50 (29.4)
      Current           21 (42.7)          30 (17.6)
    """
  printed = """
    Table 7. Participants (line 1)
      read as: column "Cases (n=85)" has percentages of 85
      read as: column "Controls (n=170)" has percentages of 170
      ERROR: "Current" (line 7) in column "Cases (n=85)" is 42.7, but 21 out of 85 is 24.7%. Rounding allows only 24.7%.
      verdict: 6 checks made. A note about rounding would not cover this table.

    1 table, 1 error, 0 questions.
    """
  expect_report(manuscript, printed, exit_code: 1, args: "--counts")
}

test "it says nothing of other rows" with scenarios {
  manuscript = """
    Characteristic   Cases (n=85)
    Age, years            61 (10)
    Smoking, n (%)
      Never             30 (35.3)
      Ever              55 (64.7)
    """
  printed = """
    Table at line 1
      read as: column "Cases (n=85)" has percentages of 85
      QUESTION: What figure is meant by "61 (10)", at "Age, years" (line 2)? It can't be read.
      verdict: 2 checks made. Settle the questions before relying on a note about rounding.

    1 table, 0 errors, 1 question.
    """
  expect_report(manuscript, printed, exit_code: 3, args: "--counts")
}

test "a slip is found in a sum that has a small figure" with scenarios {
  manuscript = """
    Table 1. Main source of news

    Source        Percent
    Television         54
    Online             41
    Radio              14
    Other              <1
    Total             100
    """
  printed = """
    Table 1. Main source of news (line 1)
      read as: "Total" (line 8) = lines 4-7
      ERROR: "Total" (line 8) is 100, but the sum of lines 4-7 is 109. The gap is 9, and rounding can explain up to 1.5.
      verdict: 1 check made. A note about rounding would not cover this table.

    1 table, 1 error, 0 questions.
    """
  expect_report(manuscript, printed, exit_code: 1)
}

test "a sum with a small figure may be exact, or excused" with scenarios {
  manuscript = """
    Table 2. Spending ($m)

    Item         2024    2025
    Staff        41.2    43.0
    Travel        3.5     2.9
    Postage      <0.1   < 0.1
    Total        44.7    45.8
    """
  printed = """
    Table 2. Spending ($m) (line 1)
      read as: "Total" (line 7) = lines 4-6
      rounding: "Total" (line 7) in column "2025" is 45.8, but the sum of lines 4-6 is 45.9. The gap is 0.1, and rounding can explain less than 0.15.
      verdict: 2 checks made. A note about rounding is justified.

    1 table, 0 errors, 0 questions.
    """
  expect_report(manuscript, printed, exit_code: 0)
}

test "a sum with a small figure can lead to a correction of another cell" with scenarios {
  manuscript = """
    Table 3. Landings (tonnes)

    Port        Cod   Hake   Ling   Total
    Oban        120    254     <1     365
    Wick        310    132     48     490
    Troon        75     61     22     158
    Total       505    438     70   1,013
    """
  printed = """
    Table 3. Landings (tonnes) (line 1)
      read as: "Total" (line 7) = lines 4-6
      read as: column "Total" = columns "Cod" + "Hake" + "Ling"
      ERROR: "Total" (line 7) in column "Hake" is 438, but the sum of lines 4-6 is 447. The gap is 9, and rounding can explain less than 2.
      ERROR: "Oban" (line 4) in column "Total" is 365, but the sum of columns "Cod" + "Hake" + "Ling" is 374. The gap is 9, and rounding can explain less than 1.5.
      CORRECTION?: "Oban" (line 4) in column "Hake": should 254 be 245 (two digits swapped)? That repairs every failing sum it is in. So would 244. Ask the author to confirm.
      verdict: 8 checks made. A note about rounding would not cover this table.

    1 table, 2 errors, 0 questions.
    """
  expect_report(manuscript, printed, exit_code: 1)
}

test "a small figure is added among counts too" with scenarios {
  manuscript = """
    Table 4. Pupils

    School      Pupils
    Avon           120
    Bute            85
    Clare           <5
    Total          204
    """
  printed = """
    Table 4. Pupils (line 1)
      read as: "Total" (line 7) = lines 4-6
      ERROR: "Total" (line 7) is 204, but the sum of lines 4-6 is 205. The gap is 1, and rounding can explain none of it.
      verdict: 1 check made. A note about rounding would not cover this table.

    1 table, 1 error, 0 questions.
    """
  expect_report(manuscript, printed, exit_code: 1, args: "--counts")
}

test "a sum isn't checked if its total is small, or if it also needs a withheld figure"
    with scenarios {
  manuscript = """
    Table 5. Exports ($m)

    Goods       2023   2024   2025
    Wool          12     14     <1
    Meat          30    n/a     <1
    Hides         <1     <1     <1
    Total         42     51     <1
    """
  printed = """
    Table 5. Exports ($m) (line 1)
      read as: "Total" (line 7) = lines 4-6
      not checked: "Total" (line 7) in column "2024", as its sum needs a figure that isn't given.
      not checked: "Total" (line 7) in column "2025", as its sum needs a figure that isn't given.
      verdict: 1 check made. They agree exactly.

    1 table, 0 errors, 0 questions.
    """
  expect_report(manuscript, printed, exit_code: 0)
}

test "a small percentage is in its column's sum, but isn't checked as a percentage" with scenarios {
  manuscript = """
    Table 6. Votes

    Party       Votes   Share (%)
    Red         5,210        52.1
    Blue        4,786        47.9
    Green           4        <0.1
    Total      10,000       100.0
    """
  printed = """
    Table 6. Votes (line 1)
      read as: "Total" (line 7) = lines 4-6
      read as: column "Share (%)" = column "Votes" as a percentage of its total
      verdict: 4 checks made. They agree exactly.

    1 table, 0 errors, 0 questions.
    """
  expect_report(manuscript, printed, exit_code: 0)
}

test "a small figure may have a footnote's mark, and be in a subtotal" with scenarios {
  manuscript = """
    Table 7. Staff

    Area       Women    Men   Total
    North         40     35      75
      Leeds       40     20      60
      York       <1*     15      15
    South         61     52     113
      Bath        31     30      61
      Hove        30     22      52
    Total        101     87     188
    """
  printed = """
    Table 7. Staff (line 1)
      read as: "North" (line 4) = lines 5-6
      read as: "South" (line 7) = lines 8-9
      read as: "Total" (line 10) = lines 4, 7
      read as: column "Total" = columns "Women" + "Men"
      verdict: 16 checks made. They agree exactly.

    1 table, 0 errors, 0 questions.
    """
  expect_report(manuscript, printed, exit_code: 0)
}

test "a pair with a bound still can't be read" with scenarios {
  manuscript = """
    Patients, n (%)   Drug (n=240)
    Nausea                 24 (10)
    Rash                    1 (<1)
    """
  printed = """
    Table at line 1
      read as: column "Drug (n=240)" has percentages of 240
      QUESTION: What figure is meant by "1 (<1)", at "Rash" (line 3)? It can't be read.
      verdict: 1 check made. Settle the questions before relying on a note about rounding.

    1 table, 0 errors, 1 question.
    """
  expect_report(manuscript, printed, exit_code: 3)
}

test "a sum that's honest if its small figure is above 0 isn't an error" with scenarios {
  manuscript = """
    School      Pupils
    Avon           120
    Bute            85
    Clare           <5
    Total          208
    """
  printed = """
    Table at line 1
      read as: "Total" (line 5) = lines 2-4
      rounding: "Total" (line 5) is 208, but the sum of lines 2-4 is 205. The gap is 3, and rounding can explain it if a small figure is above 0.
      verdict: 1 check made. A note about rounding is justified.

    1 table, 0 errors, 0 questions.
    """
  expect_report(manuscript, printed, exit_code: 0, args: "--counts")
}

test "a heading such as <18 beside a band isn't a small figure" with scenarios {
  manuscript = """
    Table 1. Patients by age

    Area    <18   18-64   65+
    North    12     140    20
    South    30     310    30
    Total    52     450    50
    """
  printed = """
    Table 1. Patients by age (line 1)
      read as: "Total" (line 6) = lines 4-5
      ERROR: "Total" (line 6) in column "<18" is 52, but the sum of lines 4-5 is 42. The gap is 10, and rounding can explain less than 1.5.
      verdict: 3 checks made. A note about rounding would not cover this table.

    1 table, 1 error, 0 questions.
    """
  expect_report(manuscript, printed, exit_code: 1)
}

test "a first line of small figures is asked about, and excuses nothing" with scenarios {
  manuscript = """
    District  <$10,000  <$25,000
    North          120       140
    South          300       310
    Total        4,200       450
    """
  printed = """
    Table at line 1
      QUESTION: Is "Total" (line 4) meant to be the sum of lines 2-3? Line 1 may be a row of this table too. If so, "Total" (line 4) in column "<$10,000" is 4,200, but the sum of lines 2-3 is 420. The gap is 3,780, and rounding can explain less than 1.5.
      verdict: 0 checks made. Settle the questions before relying on a note about rounding.

    1 table, 0 errors, 1 question.
    """
  expect_report(manuscript, printed, exit_code: 3)
}

test "bare figures over a total of 100% are percentages" with scenarios {
  manuscript = """
    Table 2. Main source of news

    Source       Men  Women
    Television    54     48
    Online        41     39
    Radio         14     13
    Total       100%   100%
    """
  printed = """
    Table 2. Main source of news (line 1)
      read as: "Total" (line 7) = lines 4-6
      ERROR: "Total" (line 7) in column "Men" is 100%, but the sum of lines 4-6 is 109. The gap is 9, and rounding can explain up to 1.5.
      verdict: 2 checks made. A note about rounding would not cover this table.

    1 table, 1 error, 0 questions.
    """
  expect_report(manuscript, printed, exit_code: 1)
}

test "a share of 100% doesn't hide a wrong total beside it" with scenarios {
  manuscript = """
    Region  Staff  Share
    North     120   30.0
    South     280   70.0
    Total     900   100%
    """
  printed = """
    Table at line 1
      read as: "Total" (line 4) = lines 2-3
      read as: column "Share" = column "Staff" as a percentage of its total
      ERROR: "Total" (line 4) in column "Staff" is 900, but the sum of lines 2-3 is 400. The gap is 500, and rounding can explain less than 1.5.
      ERROR: "North" (line 2) in column "Share" is 30.0, but 120 out of 900 is 13.3%. Rounding allows 13.3% to 13.4%.
      ERROR: "South" (line 3) in column "Share" is 70.0, but 280 out of 900 is 31.1%. Rounding allows 31.0% to 31.2%.
      CORRECTION?: "Total" (line 4) in column "Staff": should 900 be 400 (one digit changed)? That repairs every failing sum it is in. Ask the author to confirm.
      verdict: 4 checks made. A note about rounding would not cover this table.

    1 table, 3 errors, 0 questions.
    """
  expect_report(manuscript, printed, exit_code: 1)
}

test "a total's label may wrap onto the line with its figures" with scenarios {
  manuscript = """
    Item             2023  2024
    Sales             500   600
    Fees              100   110
    Total income      600   710

    Wages             120   130
    Rent              280   290
    Total operating
      expenses        400   920
    """
  printed = """
    Table at line 1
      read as: "Total income" (line 4) = lines 2-3
      read as: "Total operating expenses" (line 9) = lines 6-7
      ERROR: "Total operating expenses" (line 9) in column "2024" is 920, but the sum of lines 6-7 is 420. The gap is 500, and rounding can explain less than 1.5.
      verdict: 4 checks made. A note about rounding would not cover this table.

    1 table, 1 error, 0 questions.
    """
  expect_report(manuscript, printed, exit_code: 1)
}

test "a first row that can't be read is asked about, and a second line of header isn't"
    with scenarios {
  manuscript = """
    Table 3. Costs

    Item   Cost
    Rent   12,5
    Pay      13
    Fees     14
    Total    27

    Table 4. Spending

    Kind of     Actual   Budget
    spending   2023/24  2024/25
    Pay            130      135
    Fees           140      150
    Total          270      285
    """
  printed = """
    Table 3. Costs (line 1)
      read as: "Total" (line 7) = lines 4-6
      QUESTION: What figure is meant by "12,5", at "Rent" (line 4)? It can't be read.
      not checked: "Total" (line 7), as its sum needs a figure that isn't given.
      verdict: 0 checks made. Settle the questions before relying on a note about rounding.

    Table 4. Spending (line 9)
      read as: "Total" (line 15) = lines 13-14
      verdict: 2 checks made. They agree exactly.

    2 tables, 0 errors, 1 question.
    """
  expect_report(manuscript, printed, exit_code: 3)
}

test "shares within sections needn't add up to the section's own percentage" with scenarios {
  manuscript = """
    Area      Staff  Percent
    North       600     60.0
      Leeds     150     25.0
      York      450     75.0
    South       400     40.0
      Hove      100     25.0
      Bath      300     75.0
    """
  printed = """
    Table at line 1
      read as: "North" (line 2) = lines 3-4
      read as: "South" (line 5) = lines 6-7
      read as: column "Percent" = column "Staff" as a percentage of its total
      not checked: "North" (line 2) in column "Percent", which is taken for a rate or an average.
      not checked: "South" (line 5) in column "Percent", which is taken for a rate or an average.
      verdict: 6 checks made. They agree exactly.

    1 table, 0 errors, 0 questions.
    """
  expect_report(manuscript, printed, exit_code: 0)
}

test "a wrong share within a section is still an error" with scenarios {
  manuscript = """
    Area      Staff  Percent
    North       600     60.0
      Leeds     150     35.0
      York      450     75.0
    South       400     40.0
      Hove      100     25.0
      Bath      300     75.0
    """
  printed = """
    Table at line 1
      read as: "North" (line 2) = lines 3-4
      read as: "South" (line 5) = lines 6-7
      read as: column "Percent" = column "Staff" as a percentage of its total
      ERROR: "Leeds" (line 3) in column "Percent" is 35.0, but 150 out of 600 is 25.0%. Rounding allows 24.9% to 25.1%.
      not checked: "North" (line 2) in column "Percent", which is taken for a rate or an average.
      not checked: "South" (line 5) in column "Percent", which is taken for a rate or an average.
      verdict: 6 checks made. A note about rounding would not cover this table.

    1 table, 1 error, 0 questions.
    """
  expect_report(manuscript, printed, exit_code: 1)
}

test "sums that rounding explains one at a time may be impossible together" with scenarios {
  manuscript = """
    Item      Cost
    Pens        12
    Ink         17
    Paper       31
    Stamps      24
    Subtotal    86
    Rent       140
    Total      227
    """
  printed = """
    Table at line 1
      read as: "Subtotal" (line 6) = lines 2-5
      read as: "Total" (line 8) = lines 6-7
      ERROR: No unrounded figures satisfy all the sums for lines 6, 8 at once, though rounding could explain each alone. "Subtotal" (line 6) is 86, but the sum of lines 2-5 is 84. The gap is 2, and rounding can explain less than 2.5. "Total" (line 8) is 227, but the sum of lines 6-7 is 226. The gap is 1, and rounding can explain less than 1.5.
      verdict: 2 checks made. A note about rounding would not cover this table.

    1 table, 1 error, 0 questions.
    """
  expect_report(manuscript, printed, exit_code: 1)
}

test "a percentage may be the change between two columns" with scenarios {
  manuscript = """
    Region   2023   2024  Change (%)
    North     600    750        25.0
    South     500    450       -10.0
    East      800    920        51.0
    West      400    420         5.0
    Total   2,300  2,540        10.4
    """
  printed = """
    Table at line 1
      read as: "Total" (line 6) = lines 2-5
      read as: column "Change (%)" = the percentage change from column "2023" to column "2024"
      ERROR: "East" (line 4) in column "Change (%)" is 51.0, but the change from 800 to 920 is 15.0%. Rounding allows 14.9% to 15.1%.
      verdict: 7 checks made. A note about rounding would not cover this table.

    1 table, 1 error, 0 questions.
    """
  expect_report(manuscript, printed, exit_code: 1)
}

test "a percentage may be the ratio of two columns, in the total row too" with scenarios {
  manuscript = """
    School  Passed  Entered  Pass rate (%)
    Avon        90      120           75.0
    Bute        51       85           60.0
    Clare       33       40           82.5
    Total      174      245           72.5
    """
  printed = """
    Table at line 1
      read as: "Total" (line 5) = lines 2-4
      read as: column "Pass rate (%)" = column "Passed" as a percentage of column "Entered"
      ERROR: "Total" (line 5) in column "Pass rate (%)" is 72.5, but 174 out of 245 is 71.0%. Rounding allows only 71.0%.
      verdict: 6 checks made. A note about rounding would not cover this table.

    1 table, 1 error, 0 questions.
    """
  expect_report(manuscript, printed, exit_code: 1, args: "--counts")
}

test "a row that begins with Less is subtracted" with scenarios {
  manuscript = """
    Item            2024   2023
    Sales          1,250  1,100
    Fees             310    290
    Less returns      60     45
    Total          1,501  1,354
    """
  printed = """
    Table at line 1
      read as: "Total" (line 5) = lines 2-3 less line 4
      ERROR: "Total" (line 5) in column "2023" is 1,354, but the sum of lines 2-3 less line 4 is 1,345. The gap is 9, and rounding can explain less than 2.
      rounding: "Total" (line 5) in column "2024" is 1,501, but the sum of lines 2-3 less line 4 is 1,500. The gap is 1, and rounding can explain less than 2.
      verdict: 2 checks made. A note about rounding would not cover this table.

    1 table, 1 error, 0 questions.
    """
  expect_report(manuscript, printed, exit_code: 1)
}

test "a total may be an average, out of line or unlabeled, and is then a question" with scenarios {
  manuscript = """
    Table 1. Ages

    Group   Age
    Men      40
    Women    50
    All      46

    Table 2. Assets

    Item      £      £
    Cash    100
    Stock   200
    Total          350

    Table 3. People

    Nation       People
    England      56,536
    Wales         3,105
    Scotland      5,480
    Ulster        1,905
    UK           67,062
    """
  printed = """
    Table 1. Ages (line 1)
      QUESTION: Is "All" (line 6) meant to be the sum of lines 4-5? It lies among them, as an average would.
      verdict: 0 checks made. Settle the questions before relying on a note about rounding.

    Table 2. Assets (line 8)
      QUESTION: Is "Total" (line 13) meant to be the sum of lines 11-12? It doesn't line up with "Cash" (line 11).
      verdict: 0 checks made. Settle the questions before relying on a note about rounding.

    Table 3. People (line 15)
      QUESTION: Is "UK" (line 22) meant to be the sum of lines 18-21? It may be, but it isn't labeled as a total. If so, "UK" (line 22) is 67,062, but the sum of lines 18-21 is 67,026. The gap is 36, and rounding can explain less than 2.5.
      verdict: 0 checks made. Settle the questions before relying on a note about rounding.

    3 tables, 0 errors, 3 questions.
    """
  expect_report(manuscript, printed, exit_code: 3)
}

test "a section's own percentage is queried if another section prints 100" with scenarios {
  manuscript = """
    Area      Staff  Percent
    North       600    100.0
      Leeds     150     25.0
      York      450     75.0
    South       400     90.0
      Hove      120     30.0
      Bath      280     70.0
    """
  printed = """
    Table at line 1
      read as: "North" (line 2) = lines 3-4
      read as: "South" (line 5) = lines 6-7
      read as: column "Percent" = column "Staff" as a percentage of its total
      QUESTION: Is column "Percent" meant to add up? Its total doesn't look like a sum. If so, "South" (line 5) in column "Percent" is 90.0, but the sum of lines 6-7 is 100.0. The gap is 10.0, and rounding can explain less than 0.15.
      verdict: 7 checks made. Settle the questions before relying on a note about rounding.

    1 table, 0 errors, 1 question.
    """
  expect_report(manuscript, printed, exit_code: 3)
}

test "parts that make 100 are a section's shares among percentages, but not among amounts"
    with scenarios {
  manuscript = """
    Table 1. Staff

    Area      Percent
    North        95.0
      Leeds      25.0
      York       75.0
    South         5.0
      Hove       30.0
      Bath       70.0
    Total       100.0

    Table 2. Costs

    Item       2023  2024
    Wages        60    95
    Rent         40    20
    Subtotal     90   115
    Fuel         20    25
    Tax          15    16
    Subtotal     35    41
    """
  printed = """
    Table 1. Staff (line 1)
      read as: "Total" (line 10) = lines 4, 7
      not checked: "North" (line 4), which is taken for a rate or an average.
      not checked: "South" (line 7), which is taken for a rate or an average.
      verdict: 1 check made. They agree exactly.

    Table 2. Costs (line 12)
      read as: "Subtotal" (line 17) = lines 15-16
      read as: "Subtotal" (line 20) = lines 18-19
      ERROR: "Subtotal" (line 17) in column "2023" is 90, but the sum of lines 15-16 is 100. The gap is 10, and rounding can explain less than 1.5.
      verdict: 4 checks made. A note about rounding would not cover this table.

    2 tables, 1 error, 0 questions.
    """
  expect_report(manuscript, printed, exit_code: 1)
}

test "a total whose columns are one space apart is asked about" with scenarios {
  manuscript = """
    North 12 15
    South 30 31
    Total 42 64
    """
  printed = """
    QUESTION: Is line 3 a row of a table? It wasn't checked, as its columns aren't two spaces apart.
    No tables were found. Columns have to be separated by two spaces, tabs or bars.
    0 tables, 0 errors, 1 question.
    """
  expect_report(manuscript, printed, exit_code: 3)
}
