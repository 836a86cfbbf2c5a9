// Whole reports on how a table's lines and cells are read.
import server/scenarios
import ../main { expect_report }

test "two figures in parentheses are two negative figures" with scenarios {
  manuscript = """
    Item       2025    2024
    Sales    4,812   4,377
    Costs   (2,951) (2,702)
    Total    1,861   1,675
    """
  printed = """
    Table at line 1
      read as: "Total" (line 4) = lines 2-3
      verdict: 2 checks made. They agree exactly.

    1 table, 0 errors, 0 questions.
    """
  expect_report(manuscript, printed, exit_code: 0)
}

test "a mean with its deviation in parentheses is one cell" with scenarios {
  manuscript = """
    Subscale   Boys         Girls
    Verbal     12.1 (3.2)   13.0 (3.1)
    Spatial    10.4 (2.8)    9.9 (2.9)
    Memory      8.0 (2.1)    8.4 (2.0)
    Total      30.5 (5.9)   31.3 (5.7)
    """
  printed = """
    Table at line 1
      read as: "Total" (line 5) = lines 2-4
      QUESTION: What figure is meant by "12.1 (3.2)", at "Verbal" (line 2) in column "Boys"? It can't be read. Nor can 3 more in that column.
      QUESTION: What figure is meant by "13.0 (3.1)", at "Verbal" (line 2) in column "Girls"? It can't be read. Nor can 3 more in that column.
      not checked: "Total" (line 5) in column "Boys", as its sum needs a figure that isn't given.
      not checked: "Total" (line 5) in column "Girls", as its sum needs a figure that isn't given.
      verdict: 0 checks made. Settle the questions before relying on a note about rounding.

    1 table, 0 errors, 2 questions.
    """
  expect_report(manuscript, printed, exit_code: 3)
}

test "a pair with a bound still can't be read" with scenarios {
  manuscript = """
    Patients, n (%)   Drug (n=240)
    Nausea                 24 (10)
    Rash                    1 (<1)
    """
  printed = """
    Table at line 1
      read as: column "Drug (n=240)" has percentages of 240
      QUESTION: What figure is meant by "1 (<1)", at "Rash" (line 3)? It can't be read.
      verdict: 1 check made. Settle the questions before relying on a note about rounding.

    1 table, 0 errors, 1 question.
    """
  expect_report(manuscript, printed, exit_code: 3)
}

test "a total whose columns are one space apart is asked about" with scenarios {
  manuscript = """
    North 12 15
    South 30 31
    Total 42 64
    """
  printed = """
    QUESTION: Is line 3 a row of a table? It wasn't checked, as its columns aren't two spaces apart.
    No tables were found. Columns have to be separated by two spaces, tabs or bars.
    0 tables, 0 errors, 1 question.
    """
  expect_report(manuscript, printed, exit_code: 3)
}

test "a total's label may wrap onto the line with its figures" with scenarios {
  manuscript = """
    Item             2023  2024
    Sales             500   600
    Fees              100   110
    Total income      600   710

    Wages             120   130
    Rent              280   290
    Total operating
      expenses        400   920
    """
  printed = """
    Table at line 1
      read as: "Total income" (line 4) = lines 2-3
      read as: "Total operating expenses" (line 9) = lines 6-7
      ERROR: "Total operating expenses" (line 9) in column "2024" is 920, but the sum of lines 6-7 is 420. The gap is 500, and rounding can explain less than 1.5.
      verdict: 4 checks made. A note about rounding would not cover this table.

    1 table, 1 error, 0 questions.
    """
  expect_report(manuscript, printed, exit_code: 1)
}

test "a header may be a row if its figure would make the total add up" with scenarios {
  manuscript = """
    Table 1. Stock
    Type A   2000
    Type B   1500
    Type C    300
    Total    3800

    Table 2. Stock by year
    Type     2000
    Type B   1500
    Type C    300
    Total    2800
    """
  printed = """
    Table 1. Stock (line 1)
      QUESTION: Is "Total" (line 5) meant to be the sum of lines 3-4? Line 2 may be a row of this table too. If so, "Total" (line 5) is 3800, but the sum of lines 3-4 is 1,800. The gap is 2,000, and rounding can explain less than 1.5.
      verdict: 0 checks made. Settle the questions before relying on a note about rounding.

    Table 2. Stock by year (line 7)
      read as: "Total" (line 11) = lines 9-10
      ERROR: "Total" (line 11) is 2800, but the sum of lines 9-10 is 1,800. The gap is 1,000, and rounding can explain less than 1.5.
      verdict: 1 check made. A note about rounding would not cover this table.

    2 tables, 1 error, 1 question.
    """
  expect_report(manuscript, printed, exit_code: 1)
}

test "a first row that can't be read is asked about, and a second line of header isn't"
    with scenarios {
  manuscript = """
    Table 3. Costs

    Item   Cost
    Rent   12,5
    Pay      13
    Fees     14
    Total    27

    Table 4. Spending

    Kind of     Actual   Budget
    spending   2023/24  2024/25
    Pay            130      135
    Fees           140      150
    Total          270      285
    """
  printed = """
    Table 3. Costs (line 1)
      read as: "Total" (line 7) = lines 4-6
      QUESTION: What figure is meant by "12,5", at "Rent" (line 4)? It can't be read.
      not checked: "Total" (line 7), as its sum needs a figure that isn't given.
      verdict: 0 checks made. Settle the questions before relying on a note about rounding.

    Table 4. Spending (line 9)
      read as: "Total" (line 15) = lines 13-14
      verdict: 2 checks made. They agree exactly.

    2 tables, 0 errors, 1 question.
    """
  expect_report(manuscript, printed, exit_code: 3)
}
