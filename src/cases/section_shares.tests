// Whole reports on shares within sections.
import server/scenarios
import ../main { expect_report }

test "shares within sections needn't add up to the section's own percentage" with scenarios {
  manuscript = """
    Area      Staff  Percent
    North       600     60.0
      Leeds     150     25.0
      York      450     75.0
    South       400     40.0
      Hove      100     25.0
      Bath      300     75.0
    """
  printed = """
    Table at line 1
      read as: "North" (line 2) = lines 3-4
      read as: "South" (line 5) = lines 6-7
      read as: column "Percent" = column "Staff" as a percentage of its total
      not checked: "North" (line 2) in column "Percent", which is taken for a rate or an average.
      not checked: "South" (line 5) in column "Percent", which is taken for a rate or an average.
      verdict: 6 checks made. They agree exactly.

    1 table, 0 errors, 0 questions.
    """
  expect_report(manuscript, printed, exit_code: 0)
}

test "a wrong share within a section is still an error" with scenarios {
  manuscript = """
    Area      Staff  Percent
    North       600     60.0
      Leeds     150     35.0
      York      450     75.0
    South       400     40.0
      Hove      100     25.0
      Bath      300     75.0
    """
  printed = """
    Table at line 1
      read as: "North" (line 2) = lines 3-4
      read as: "South" (line 5) = lines 6-7
      read as: column "Percent" = column "Staff" as a percentage of its total
      ERROR: "Leeds" (line 3) in column "Percent" is 35.0, but 150 out of 600 is 25.0%. Rounding allows 24.9% to 25.1%.
      not checked: "North" (line 2) in column "Percent", which is taken for a rate or an average.
      not checked: "South" (line 5) in column "Percent", which is taken for a rate or an average.
      verdict: 6 checks made. A note about rounding would not cover this table.

    1 table, 1 error, 0 questions.
    """
  expect_report(manuscript, printed, exit_code: 1)
}

test "a section's own percentage is queried if another section prints 100" with scenarios {
  manuscript = """
    Area      Staff  Percent
    North       600    100.0
      Leeds     150     25.0
      York      450     75.0
    South       400     90.0
      Hove      120     30.0
      Bath      280     70.0
    """
  printed = """
    Table at line 1
      read as: "North" (line 2) = lines 3-4
      read as: "South" (line 5) = lines 6-7
      read as: column "Percent" = column "Staff" as a percentage of its total
      QUESTION: Is column "Percent" meant to add up? Its total doesn't look like a sum. If so, "South" (line 5) in column "Percent" is 90.0, but the sum of lines 6-7 is 100.0. The gap is 10.0, and rounding can explain less than 0.15.
      verdict: 7 checks made. Settle the questions before relying on a note about rounding.

    1 table, 0 errors, 1 question.
    """
  expect_report(manuscript, printed, exit_code: 3)
}

test "parts that make 100 are a section's shares among percentages, but not among amounts"
    with scenarios {
  manuscript = """
    Table 1. Staff

    Area      Percent
    North        95.0
      Leeds      25.0
      York       75.0
    South         5.0
      Hove       30.0
      Bath       70.0
    Total       100.0

    Table 2. Costs

    Item       2023  2024
    Wages        60    95
    Rent         40    20
    Subtotal     90   115
    Fuel         20    25
    Tax          15    16
    Subtotal     35    41
    """
  printed = """
    Table 1. Staff (line 1)
      read as: "Total" (line 10) = lines 4, 7
      not checked: "North" (line 4), which is taken for a rate or an average.
      not checked: "South" (line 7), which is taken for a rate or an average.
      verdict: 1 check made. They agree exactly.

    Table 2. Costs (line 12)
      read as: "Subtotal" (line 17) = lines 15-16
      read as: "Subtotal" (line 20) = lines 18-19
      ERROR: "Subtotal" (line 17) in column "2023" is 90, but the sum of lines 15-16 is 100. The gap is 10, and rounding can explain less than 1.5.
      verdict: 4 checks made. A note about rounding would not cover this table.

    2 tables, 1 error, 0 questions.
    """
  expect_report(manuscript, printed, exit_code: 1)
}
