// Whole reports on what a total adds up, and when it's only a question.
import server/scenarios
import ../main { expect_report }

test "a row that begins with Less is subtracted" with scenarios {
  manuscript = """
    Item            2024   2023
    Sales          1,250  1,100
    Fees             310    290
    Less returns      60     45
    Total          1,501  1,354
    """
  printed = """
    Table at line 1
      read as: "Total" (line 5) = lines 2-3 less line 4
      ERROR: "Total" (line 5) in column "2023" is 1,354, but the sum of lines 2-3 less line 4 is 1,345. The gap is 9, and rounding can explain less than 2.
      rounding: "Total" (line 5) in column "2024" is 1,501, but the sum of lines 2-3 less line 4 is 1,500. The gap is 1, and rounding can explain less than 2.
      verdict: 2 checks made. A note about rounding would not cover this table.

    1 table, 1 error, 0 questions.
    """
  expect_report(manuscript, printed, exit_code: 1)
}

test "a row marked o/w isn't added in" with scenarios {
  manuscript = """
    Item          2025
    Revenue        500
    Grants         120
    o/w project     80
    Total          620
    """
  printed = """
    Table at line 1
      read as: "Grants" (line 3) includes line 4
      read as: "Total" (line 5) = lines 2-3
      verdict: 1 check made. They agree exactly.

    1 table, 0 errors, 0 questions.
    """
  expect_report(manuscript, printed, exit_code: 0)
}

test "a total that adds up somewhere is an error where it doesn't" with scenarios {
  manuscript = """
    Item            2025    2024
    Goods          1,200   1,050
    Services          50      40
    Total sales    1,150   1,090
    """
  printed = """
    Table at line 1
      read as: "Total sales" (line 4) = lines 2-3
      ERROR: "Total sales" (line 4) in column "2025" is 1,150, but the sum of lines 2-3 is 1,250. The gap is 100, and rounding can explain less than 1.5.
      verdict: 2 checks made. A note about rounding would not cover this table.

    1 table, 1 error, 0 questions.
    """
  expect_report(manuscript, printed, exit_code: 1)
}

test "a total that adds up nowhere is a question" with scenarios {
  manuscript = """
    Item               2025    2024
    Sales             1,200   1,050
    Returns              50      40
    Total net sales   1,150   1,010
    """
  printed = """
    Table at line 1
      QUESTION: Is "Total net sales" (line 4) meant to be the sum of lines 2-3? The layout suggests so, but the figures don't settle it. If so, 2 sums fail. For one, "Total net sales" (line 4) in column "2025" is 1,150, but the sum of lines 2-3 is 1,250. The gap is 100, and rounding can explain less than 1.5.
      verdict: 0 checks made. Settle the questions before relying on a note about rounding.

    1 table, 0 errors, 1 question.
    """
  expect_report(manuscript, printed, exit_code: 3)
}

test "columns of zeros or dashes don't show that a total adds up" with scenarios {
  manuscript = """
    Item               2025    2024   2023   2022
    Sales             1,200   1,050      0      -
    Returns              50      40      0      -
    Total net sales   1,150   1,010      0      -
    """
  printed = """
    Table at line 1
      QUESTION: Is "Total net sales" (line 4) meant to be the sum of lines 2-3? The layout suggests so, but the figures don't settle it. If so, 2 sums fail. For one, "Total net sales" (line 4) in column "2025" is 1,150, but the sum of lines 2-3 is 1,250. The gap is 100, and rounding can explain less than 1.5.
      verdict: 0 checks made. Settle the questions before relying on a note about rounding.

    1 table, 0 errors, 1 question.
    """
  expect_report(manuscript, printed, exit_code: 3)
}

test "a total may be an average, out of line or unlabeled, and is then a question" with scenarios {
  manuscript = """
    Table 1. Ages

    Group   Age
    Men      40
    Women    50
    All      46

    Table 2. Assets

    Item      £      £
    Cash    100
    Stock   200
    Total          350

    Table 3. People

    Nation       People
    England      56,536
    Wales         3,105
    Scotland      5,480
    Ulster        1,905
    UK           67,062
    """
  printed = """
    Table 1. Ages (line 1)
      QUESTION: Is "All" (line 6) meant to be the sum of lines 4-5? It lies among them, as an average would.
      verdict: 0 checks made. Settle the questions before relying on a note about rounding.

    Table 2. Assets (line 8)
      QUESTION: Is "Total" (line 13) meant to be the sum of lines 11-12? It doesn't line up with "Cash" (line 11).
      verdict: 0 checks made. Settle the questions before relying on a note about rounding.

    Table 3. People (line 15)
      QUESTION: Is "UK" (line 22) meant to be the sum of lines 18-21? It may be, but it isn't labeled as a total. If so, "UK" (line 22) is 67,062, but the sum of lines 18-21 is 67,026. The gap is 36, and rounding can explain less than 2.5.
      verdict: 0 checks made. Settle the questions before relying on a note about rounding.

    3 tables, 0 errors, 3 questions.
    """
  expect_report(manuscript, printed, exit_code: 3)
}

test "sums that rounding explains one at a time may be impossible together" with scenarios {
  manuscript = """
    Item      Cost
    Pens        12
    Ink         17
    Paper       31
    Stamps      24
    Subtotal    86
    Rent       140
    Total      227
    """
  printed = """
    Table at line 1
      read as: "Subtotal" (line 6) = lines 2-5
      read as: "Total" (line 8) = lines 6-7
      ERROR: No unrounded figures satisfy all the sums for lines 6, 8 at once, though rounding could explain each alone. "Subtotal" (line 6) is 86, but the sum of lines 2-5 is 84. The gap is 2, and rounding can explain less than 2.5. "Total" (line 8) is 227, but the sum of lines 6-7 is 226. The gap is 1, and rounding can explain less than 1.5.
      verdict: 2 checks made. A note about rounding would not cover this table.

    1 table, 1 error, 0 questions.
    """
  expect_report(manuscript, printed, exit_code: 1)
}
