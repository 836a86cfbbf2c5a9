// These tests run the real main on a simulated machine.
import server/scenarios { CommandResult, run_command }

const example: Str = embed "../examples/report.txt"
const example_report: Str = embed "../examples/report.out"

fn with_tool(scene: fn()) {
  scenarios.run(main, autostart: false, files: [("report.txt", example)], scene)
}

test "reports on a file or on standard input" with scenarios {
  with_tool(() => {
    expected = CommandResult { exit_code: 1, stdout: example_report }
    expect run_command("report.txt") == expected
    expect run_command("", input: example) == expected
    expect run_command("-", input: example.replace("\n", "\r\n")) == expected
  })
}

test "rounding is no excuse for counts" with scenarios {
  with_tool(() => {
    table = "a  10\nb  20\nTotal  31\n"
    expect run_command("", input: table).exit_code == 0
    strict = run_command("--counts", input: table)
    expect strict.exit_code == 1 and strict.stdout.contains("rounding can explain none of it")
  })
}

test "questions alone have their own exit code" with scenarios {
  with_tool(() => {
    expect run_command("", input: "a  40\nb  50\nAll  46\n").exit_code == 3
  })
}

test "says so if there are no tables, or no file" with scenarios {
  with_tool(() => {
    expect run_command("", input: "Just prose.").stdout.starts_with("No tables were found")
    expect run_command("x")
      == CommandResult { exit_code: 2, stderr: "totals: \"x\": no such file or folder\n" }
  })
}

fn expect_report(manuscript: Str, printed: Str, exit_code: u8) {
  with_tool(() => {
    expect run_command("", input: manuscript) == CommandResult { exit_code, stdout: "{printed}\n" }
  })
}

test "a note may give one step for percentages and another for counts" with scenarios {
  manuscript = """
    Region    People   Share (%)
    North    123,000          23
    South    334,000          62
    West      81,000          15
    Total    539,000         100

    Percentages are rounded to the nearest whole number and counts to the nearest 1,000.
    """
  printed = """
    Table at line 1
      read as: "Total" (line 5) = lines 2-4
      read as: column "Share (%)" = column "People" as a percentage of its total
      read as: rounded to the nearest 1,000
      rounding: "Total" (line 5) in column "People" is 539,000, but the sum of lines 2-4 is 538,000. The gap is 1,000, and rounding can explain less than 2,000.
      verdict: 5 checks made. A note about rounding is justified.

    1 table, 0 errors, 0 questions.
    """
  expect_report(manuscript, printed, exit_code: 0)
}

test "a step may be written in words" with scenarios {
  manuscript = """
    Table 1. People, to the nearest ten thousand
    North   120,000
    South   330,000
    West     80,000
    Total   540,000

    Table 2. Spending, to the nearest £ million
    North   12,000,000
    South   33,000,000
    West     8,000,000
    Total   54,000,000

    Table 3. Farms, to the nearest fifty
    North   1,250
    South   3,300
    West      850
    Total   5,500
    """
  printed = """
    Table 1. People, to the nearest ten thousand (line 1)
      read as: "Total" (line 5) = lines 2-4
      read as: rounded to the nearest 10,000
      rounding: "Total" (line 5) is 540,000, but the sum of lines 2-4 is 530,000. The gap is 10,000, and rounding can explain less than 20,000.
      verdict: 1 check made. A note about rounding is justified.

    Table 2. Spending, to the nearest £ million (line 7)
      read as: "Total" (line 11) = lines 8-10
      read as: rounded to the nearest 1,000,000
      rounding: "Total" (line 11) is 54,000,000, but the sum of lines 8-10 is 53,000,000. The gap is 1,000,000, and rounding can explain less than 2,000,000.
      verdict: 1 check made. A note about rounding is justified.

    Table 3. Farms, to the nearest fifty (line 13)
      read as: "Total" (line 17) = lines 14-16
      read as: rounded to the nearest 50
      ERROR: "Total" (line 17) is 5,500, but the sum of lines 14-16 is 5,400. The gap is 100, and rounding can explain less than 100.
      verdict: 1 check made. A note about rounding would not cover this table.

    3 tables, 1 error, 0 questions.
    """
  expect_report(manuscript, printed, exit_code: 1)
}

test "a note may follow a source, but other prose isn't a note" with scenarios {
  manuscript = """
    Table 1. People
    North   12,300
    South   33,400
    West     8,100
    Total   53,900

    Source: Census.

    Note: Figures are rounded to the nearest 100.

    Table 2. Homes
    North    5,300
    South   14,400
    West     3,100
    Total   22,900

    Source: Census.

    In the next chapter, rents are given to the nearest 100.
    """
  printed = """
    Table 1. People (line 1)
      read as: "Total" (line 5) = lines 2-4
      read as: rounded to the nearest 100
      rounding: "Total" (line 5) is 53,900, but the sum of lines 2-4 is 53,800. The gap is 100, and rounding can explain less than 200.
      verdict: 1 check made. A note about rounding is justified.

    Table 2. Homes (line 11)
      read as: "Total" (line 15) = lines 12-14
      ERROR: "Total" (line 15) is 22,900, but the sum of lines 12-14 is 22,800. The gap is 100, and rounding can explain less than 2.
      verdict: 1 check made. A note about rounding would not cover this table.

    2 tables, 1 error, 0 questions.
    """
  expect_report(manuscript, printed, exit_code: 1)
}

test "a step for percentages doesn't excuse amounts" with scenarios {
  manuscript = """
    North   120
    South   335
    West     80
    Total   540

    Shares in the text are rounded to the nearest 5 per cent.
    """
  printed = """
    Table at line 1
      read as: "Total" (line 4) = lines 1-3
      ERROR: "Total" (line 4) is 540, but the sum of lines 1-3 is 535. The gap is 5, and rounding can explain less than 2.
      verdict: 1 check made. A note about rounding would not cover this table.

    1 table, 1 error, 0 questions.
    """
  expect_report(manuscript, printed, exit_code: 1)
}

test "a mean with its deviation in parentheses is one cell" with scenarios {
  manuscript = """
    Subscale   Boys         Girls
    Verbal     12.1 (3.2)   13.0 (3.1)
    Spatial    10.4 (2.8)    9.9 (2.9)
    Memory      8.0 (2.1)    8.4 (2.0)
    Total      30.5 (5.9)   31.3 (5.7)
    """
  printed = """
    Table at line 1
      read as: "Total" (line 5) = lines 2-4
      QUESTION: What figure is meant by "12.1 (3.2)", at "Verbal" (line 2) in column "Boys"? It can't be read. Nor can 3 more in that column.
      QUESTION: What figure is meant by "13.0 (3.1)", at "Verbal" (line 2) in column "Girls"? It can't be read. Nor can 3 more in that column.
      not checked: "Total" (line 5) in column "Boys", as its sum needs a figure that isn't given.
      not checked: "Total" (line 5) in column "Girls", as its sum needs a figure that isn't given.
      verdict: 0 checks made. Settle the questions before relying on a note about rounding.

    1 table, 0 errors, 2 questions.
    """
  expect_report(manuscript, printed, exit_code: 3)
}

test "two figures in parentheses are two negative figures" with scenarios {
  manuscript = """
    Item       2025    2024
    Sales    4,812   4,377
    Costs   (2,951) (2,702)
    Total    1,861   1,675
    """
  printed = """
    Table at line 1
      read as: "Total" (line 4) = lines 2-3
      verdict: 2 checks made. They agree exactly.

    1 table, 0 errors, 0 questions.
    """
  expect_report(manuscript, printed, exit_code: 0)
}

test "a total that adds up nowhere is a question" with scenarios {
  manuscript = """
    Item               2025    2024
    Sales             1,200   1,050
    Returns              50      40
    Total net sales   1,150   1,010
    """
  printed = """
    Table at line 1
      QUESTION: Is "Total net sales" (line 4) meant to be the sum of lines 2-3? The layout suggests so, but the figures don't settle it. If so, 2 sums fail. For one, "Total net sales" (line 4) in column "2025" is 1,150, but the sum of lines 2-3 is 1,250. The gap is 100, and rounding can explain less than 1.5.
      verdict: 0 checks made. Settle the questions before relying on a note about rounding.

    1 table, 0 errors, 1 question.
    """
  expect_report(manuscript, printed, exit_code: 3)
}

test "a total that adds up somewhere is an error where it doesn't" with scenarios {
  manuscript = """
    Item            2025    2024
    Goods          1,200   1,050
    Services          50      40
    Total sales    1,150   1,090
    """
  printed = """
    Table at line 1
      read as: "Total sales" (line 4) = lines 2-3
      ERROR: "Total sales" (line 4) in column "2025" is 1,150, but the sum of lines 2-3 is 1,250. The gap is 100, and rounding can explain less than 1.5.
      verdict: 2 checks made. A note about rounding would not cover this table.

    1 table, 1 error, 0 questions.
    """
  expect_report(manuscript, printed, exit_code: 1)
}
