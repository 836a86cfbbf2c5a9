// Whole reports on the steps that notes give, and rounding that's unclear.
import server/scenarios
import ../main { expect_report }

test "a note may give one step for percentages and another for counts" with scenarios {
  manuscript = """
    Region    People   Share (%)
    North    123,000          23
    South    334,000          62
    West      81,000          15
    Total    539,000         100

    Percentages are rounded to the nearest whole number and counts to the nearest 1,000.
    """
  printed = """
    Table at line 1
      read as: "Total" (line 5) = lines 2-4
      read as: column "Share (%)" = column "People" as a percentage of its total
      read as: rounded to the nearest 1,000
      rounding: "Total" (line 5) in column "People" is 539,000, but the sum of lines 2-4 is 538,000. The gap is 1,000, and rounding can explain less than 2,000.
      verdict: 5 checks made. A note about rounding is justified.

    1 table, 0 errors, 0 questions.
    """
  expect_report(manuscript, printed, exit_code: 0)
}

test "a step may be written in words" with scenarios {
  manuscript = """
    Table 1. People, to the nearest ten thousand
    North   120,000
    South   330,000
    West     80,000
    Total   540,000

    Table 2. Spending, to the nearest £ million
    North   12,000,000
    South   33,000,000
    West     8,000,000
    Total   54,000,000

    Table 3. Farms, to the nearest fifty
    North   1,250
    South   3,300
    West      850
    Total   5,500
    """
  printed = """
    Table 1. People, to the nearest ten thousand (line 1)
      read as: "Total" (line 5) = lines 2-4
      read as: rounded to the nearest 10,000
      rounding: "Total" (line 5) is 540,000, but the sum of lines 2-4 is 530,000. The gap is 10,000, and rounding can explain less than 20,000.
      verdict: 1 check made. A note about rounding is justified.

    Table 2. Spending, to the nearest £ million (line 7)
      read as: "Total" (line 11) = lines 8-10
      read as: rounded to the nearest 1,000,000
      rounding: "Total" (line 11) is 54,000,000, but the sum of lines 8-10 is 53,000,000. The gap is 1,000,000, and rounding can explain less than 2,000,000.
      verdict: 1 check made. A note about rounding is justified.

    Table 3. Farms, to the nearest fifty (line 13)
      read as: "Total" (line 17) = lines 14-16
      read as: rounded to the nearest 50
      ERROR: "Total" (line 17) is 5,500, but the sum of lines 14-16 is 5,400. The gap is 100, and rounding can explain less than 100.
      verdict: 1 check made. A note about rounding would not cover this table.

    3 tables, 1 error, 0 questions.
    """
  expect_report(manuscript, printed, exit_code: 1)
}

test "a note may follow a source, but other prose isn't a note" with scenarios {
  manuscript = """
    Table 1. People
    North   12,300
    South   33,400
    West     8,100
    Total   53,900

    Source: Census.

    Note: Figures are rounded to the nearest 100.

    Table 2. Homes
    North    5,300
    South   14,400
    West     3,100
    Total   22,900

    Source: Census.

    In the next chapter, rents are given to the nearest 100.
    """
  printed = """
    Table 1. People (line 1)
      read as: "Total" (line 5) = lines 2-4
      read as: rounded to the nearest 100
      rounding: "Total" (line 5) is 53,900, but the sum of lines 2-4 is 53,800. The gap is 100, and rounding can explain less than 200.
      verdict: 1 check made. A note about rounding is justified.

    Table 2. Homes (line 11)
      read as: "Total" (line 15) = lines 12-14
      ERROR: "Total" (line 15) is 22,900, but the sum of lines 12-14 is 22,800. The gap is 100, and rounding can explain less than 2.
      verdict: 1 check made. A note about rounding would not cover this table.

    2 tables, 1 error, 0 questions.
    """
  expect_report(manuscript, printed, exit_code: 1)
}

test "a step for percentages doesn't excuse amounts" with scenarios {
  manuscript = """
    North   120
    South   335
    West     80
    Total   540

    Shares in the text are rounded to the nearest 5 per cent.
    """
  printed = """
    Table at line 1
      read as: "Total" (line 4) = lines 1-3
      QUESTION: How were the figures rounded? The notes don't settle it. "Total" (line 4) is 540, but the sum of lines 1-3 is 535. The gap is 5, and rounding can explain less than 2.
      verdict: 1 check made. Settle the questions before relying on a note about rounding.

    1 table, 0 errors, 1 question.
    """
  expect_report(manuscript, printed, exit_code: 3)
}

test "rounding that isn't understood gives questions, and no correction" with scenarios {
  manuscript = """
    Level          Women     Men    Total
    Postgraduate   1,205     980    2,190
    First degree   4,310   3,655    7,965
    Other            415     290      705
    Total          5,935   4,925   10,860

    Note: All numbers are rounded to the nearest multiple of 5.
    """
  printed = """
    Table at line 1
      read as: "Total" (line 5) = lines 2-4
      read as: column "Total" = columns "Women" + "Men"
      QUESTION: How were the figures rounded? The notes don't settle it. "Total" (line 5) in column "Women" is 5,935, but the sum of lines 2-4 is 5,930. The gap is 5, and rounding can explain less than 2.
      QUESTION: How were the figures rounded? The notes don't settle it. "Postgraduate" (line 2) in column "Total" is 2,190, but the sum of columns "Women" + "Men" is 2,185. The gap is 5, and rounding can explain less than 1.5.
      verdict: 7 checks made. Settle the questions before relying on a note about rounding.

    1 table, 0 errors, 2 questions.
    """
  expect_report(manuscript, printed, exit_code: 3)
}

test "significant figures, or two steps, leave the rounding unclear" with scenarios {
  manuscript = """
    Table 1. Emissions, to three Significant Figures
    Energy      1,230
    Transport     987
    Farming       456
    Total       2,670

    Table 2. Jobs and firms
    Region     Jobs   Firms
    North    12,300     450
    South    33,400   1,230
    West      8,100     310
    Total    53,900   2,000

    Note: Jobs are rounded to the nearest 100 and firms to the nearest 10.
    """
  printed = """
    Table 1. Emissions, to three Significant Figures (line 1)
      read as: "Total" (line 5) = lines 2-4
      QUESTION: How were the figures rounded? The notes don't settle it. "Total" (line 5) is 2,670, but the sum of lines 2-4 is 2,673. The gap is 3, and rounding can explain less than 2.
      verdict: 1 check made. Settle the questions before relying on a note about rounding.

    Table 2. Jobs and firms (line 7)
      read as: "Total" (line 12) = lines 9-11
      read as: rounded to the nearest 10
      QUESTION: How were the figures rounded? The notes don't settle it. "Total" (line 12) in column "Jobs" is 53,900, but the sum of lines 9-11 is 53,800. The gap is 100, and rounding can explain less than 20.
      rounding: "Total" (line 12) in column "Firms" is 2,000, but the sum of lines 9-11 is 1,990. The gap is 10, and rounding can explain less than 20.
      verdict: 2 checks made. Settle the questions before relying on a note about rounding.

    2 tables, 0 errors, 2 questions.
    """
  expect_report(manuscript, printed, exit_code: 3)
}

test "a step that isn't applied to a column of round figures leaves the rounding unclear"
    with scenarios {
  manuscript = """
    Table 1. Jobs
    Region   Jobs (nearest 100)
    North                12,300
    South                33,400
    West                  8,100
    Total                53,900

    Table 2. Schools
    Region   Schools   Pupils
    North         41   12,300
    South        112   33,400
    West          27    8,100
    Total        180   53,900

    Pupil numbers are rounded to the nearest 100.

    Table 3. Answers
    Answer   Share (%)
    Yes             45
    No              35
    Unsure          25
    Total          100

    Percentages are rounded to the nearest 5%.
    """
  printed = """
    Table 1. Jobs (line 1)
      read as: "Total" (line 6) = lines 3-5
      QUESTION: How were the figures rounded? The notes don't settle it. "Total" (line 6) is 53,900, but the sum of lines 3-5 is 53,800. The gap is 100, and rounding can explain less than 2.
      verdict: 1 check made. Settle the questions before relying on a note about rounding.

    Table 2. Schools (line 8)
      read as: "Total" (line 13) = lines 10-12
      QUESTION: How were the figures rounded? The notes don't settle it. "Total" (line 13) in column "Pupils" is 53,900, but the sum of lines 10-12 is 53,800. The gap is 100, and rounding can explain less than 2.
      verdict: 2 checks made. Settle the questions before relying on a note about rounding.

    Table 3. Answers (line 17)
      read as: "Total" (line 22) = lines 19-21
      QUESTION: How were the figures rounded? The notes don't settle it. "Total" (line 22) is 100, but the sum of lines 19-21 is 105. The gap is 5, and rounding can explain up to 1.5.
      verdict: 1 check made. Settle the questions before relying on a note about rounding.

    3 tables, 0 errors, 3 questions.
    """
  expect_report(manuscript, printed, exit_code: 3)
}

test "a nearest that only names the table's unit leaves its errors and corrections" with scenarios {
  manuscript = """
    Table 1. Visits (thousands, to the nearest thousand)
    Region   Adults   Children   Total
    North       731        402   1,133
    South     1,582        745   2,273
    West        882        418   1,300
    Total     3,141      1,565   4,706

    Table 2. Votes (per cent, to the nearest whole number)
    Age       Yes   No   Total
    Young      62   38     100
    Middle     51   49     100
    Old        43   57     100
    Oldest     36   54     100
    """
  printed = """
    Table 1. Visits (thousands, to the nearest thousand) (line 1)
      read as: "Total" (line 6) = lines 3-5
      read as: column "Total" = columns "Adults" + "Children"
      ERROR: "Total" (line 6) in column "Adults" is 3,141, but the sum of lines 3-5 is 3,195. The gap is 54, and rounding can explain less than 2.
      ERROR: "South" (line 4) in column "Total" is 2,273, but the sum of columns "Adults" + "Children" is 2,327. The gap is 54, and rounding can explain less than 1.5.
      CORRECTION?: "South" (line 4) in column "Adults": should 1,582 be 1,528 (two digits swapped)? That repairs every failing sum it is in. Ask the author to confirm.
      verdict: 7 checks made. A note about rounding would not cover this table.

    Table 2. Votes (per cent, to the nearest whole number) (line 8)
      read as: column "Total" = columns "Yes" + "No"
      ERROR: "Oldest" (line 13) in column "Total" is 100, but the sum of columns "Yes" + "No" is 90. The gap is 10, and rounding can explain less than 1.
      verdict: 4 checks made. A note about rounding would not cover this table.

    2 tables, 3 errors, 0 questions.
    """
  expect_report(manuscript, printed, exit_code: 1)
}
