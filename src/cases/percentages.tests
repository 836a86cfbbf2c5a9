// Whole reports on columns of percentages, and totals of 100%.
import server/scenarios
import ../main { expect_report }

test "a percentage may be the change between two columns" with scenarios {
  manuscript = """
    Region   2023   2024  Change (%)
    North     600    750        25.0
    South     500    450       -10.0
    East      800    920        51.0
    West      400    420         5.0
    Total   2,300  2,540        10.4
    """
  printed = """
    Table at line 1
      read as: "Total" (line 6) = lines 2-5
      read as: column "Change (%)" = the percentage change from column "2023" to column "2024"
      ERROR: "East" (line 4) in column "Change (%)" is 51.0, but the change from 800 to 920 is 15.0%. Rounding allows 14.9% to 15.1%.
      verdict: 7 checks made. A note about rounding would not cover this table.

    1 table, 1 error, 0 questions.
    """
  expect_report(manuscript, printed, exit_code: 1)
}

test "a percentage may be the ratio of two columns, in the total row too" with scenarios {
  manuscript = """
    School  Passed  Entered  Pass rate (%)
    Avon        90      120           75.0
    Bute        51       85           60.0
    Clare       33       40           82.5
    Total      174      245           72.5
    """
  printed = """
    Table at line 1
      read as: "Total" (line 5) = lines 2-4
      read as: column "Pass rate (%)" = column "Passed" as a percentage of column "Entered"
      ERROR: "Total" (line 5) in column "Pass rate (%)" is 72.5, but 174 out of 245 is 71.0%. Rounding allows only 71.0%.
      verdict: 6 checks made. A note about rounding would not cover this table.

    1 table, 1 error, 0 questions.
    """
  expect_report(manuscript, printed, exit_code: 1, args: "--counts")
}

test "a wrong column of shares is a question, with no percent sign" with scenarios {
  manuscript = """
    Answer   Share
    Yes        450
    No          35
    Unsure      20
    Total      100
    """
  printed = """
    Table at line 1
      QUESTION: Is column "Share" meant to add up? Its total doesn't look like a sum. If so, "Total" (line 5) is 100, but the sum of lines 2-4 is 505. The gap is 405, and rounding can explain less than 2.
      verdict: 0 checks made. Settle the questions before relying on a note about rounding.

    1 table, 0 errors, 1 question.
    """
  expect_report(manuscript, printed, exit_code: 3)
}

test "bare figures over a total of 100% are percentages" with scenarios {
  manuscript = """
    Table 2. Main source of news

    Source       Men  Women
    Television    54     48
    Online        41     39
    Radio         14     13
    Total       100%   100%
    """
  printed = """
    Table 2. Main source of news (line 1)
      read as: "Total" (line 7) = lines 4-6
      ERROR: "Total" (line 7) in column "Men" is 100%, but the sum of lines 4-6 is 109. The gap is 9, and rounding can explain up to 1.5.
      verdict: 2 checks made. A note about rounding would not cover this table.

    1 table, 1 error, 0 questions.
    """
  expect_report(manuscript, printed, exit_code: 1)
}

test "a share of 100% doesn't hide a wrong total beside it" with scenarios {
  manuscript = """
    Region  Staff  Share
    North     120   30.0
    South     280   70.0
    Total     900   100%
    """
  printed = """
    Table at line 1
      read as: "Total" (line 4) = lines 2-3
      read as: column "Share" = column "Staff" as a percentage of its total
      ERROR: "Total" (line 4) in column "Staff" is 900, but the sum of lines 2-3 is 400. The gap is 500, and rounding can explain less than 1.5.
      ERROR: "North" (line 2) in column "Share" is 30.0, but 120 out of 900 is 13.3%. Rounding allows 13.3% to 13.4%.
      ERROR: "South" (line 3) in column "Share" is 70.0, but 280 out of 900 is 31.1%. Rounding allows 31.0% to 31.2%.
      CORRECTION?: "Total" (line 4) in column "Staff": should 900 be 400 (one digit changed)? That repairs every failing sum it is in. Ask the author to confirm.
      verdict: 4 checks made. A note about rounding would not cover this table.

    1 table, 3 errors, 0 questions.
    """
  expect_report(manuscript, printed, exit_code: 1)
}
