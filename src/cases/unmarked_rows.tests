// Whole reports on rows of counted cells that needn't add up.
import server/scenarios
import ../main { expect_report }

test "a row after indented rows isn't their total" with scenarios {
  manuscript = """
    Table 1. Patients (N=412)

    Characteristic        No. (%)
    Sex
      Male             230 (55.8)
      Female           182 (44.2)
    White race         381 (92.5)
    Stage
      Early            258 (62.6)
      Late             154 (37.4)
    Previous surgery   140 (34.0)
    """
  printed = """
    Table 1. Patients (N=412) (line 1)
      read as: column "No. (%)" has percentages of 412
      verdict: 6 checks made. They agree exactly.

    1 table, 0 errors, 0 questions.
    """
  expect_report(manuscript, printed, exit_code: 0, args: "--counts")
}

test "nor is one that matches them in one column, and its table's slip is still found"
    with scenarios {
  manuscript = """
    Patients, n (%)   Drug (n=120)   Placebo (n=118)
    Sex
      Male               62 (51.7)         60 (50.8)
      Female             58 (48.3)         58 (49.2)
    Taking a statin    120 (100.0)        114 (96.6)
    Region
      Europe             70 (58.3)         66 (55.9)
      Asia               50 (41.7)         52 (44.1)
    Diabetes             18 (15.0)         21 (71.8)
    """
  printed = """
    Table at line 1
      read as: column "Drug (n=120)" has percentages of 120
      read as: column "Placebo (n=118)" has percentages of 118
      ERROR: "Diabetes" (line 9) in column "Placebo (n=118)" is 71.8, but 21 out of 118 is 17.8%. Rounding allows 17.3% to 18.3%.
      verdict: 12 checks made. A note about rounding would not cover this table.

    1 table, 1 error, 0 questions.
    """
  expect_report(manuscript, printed, exit_code: 1)
}

test "a row that's one short of the rows after it isn't their total" with scenarios {
  manuscript = """
    Patients, n (%)      Drug (N=150)   Placebo (N=148)   Total (N=298)
    Randomised              150 (100)         148 (100)       298 (100)
    Treated                149 (99.3)         148 (100)      297 (99.7)
    Completed              131 (87.3)        125 (84.5)      256 (85.9)
    Discontinued            19 (12.7)         23 (15.5)       42 (14.1)
      Adverse event           8 (5.3)           4 (2.7)        12 (4.0)
      Withdrew consent        6 (4.0)          11 (7.4)        17 (5.7)
      Lost to follow-up       5 (3.3)           8 (5.4)        13 (4.4)
    """
  printed = """
    Table at line 1
      read as: "Discontinued" (line 5) = lines 6-8
      read as: column "Total (N=298)" = columns "Drug (N=150)" + "Placebo (N=148)"
      read as: column "Drug (N=150)" has percentages of 150
      read as: column "Placebo (N=148)" has percentages of 148
      read as: column "Total (N=298)" has percentages of 298
      verdict: 31 checks made. They agree exactly.

    1 table, 0 errors, 0 questions.
    """
  expect_report(manuscript, printed, exit_code: 0, args: "--counts")
}

test "events that overlap are asked about" with scenarios {
  manuscript = """
    Event, n (%)       Drug (n=150)   Placebo (n=148)
    Gastrointestinal      40 (26.7)         22 (14.9)
      Nausea              25 (16.7)          12 (8.1)
      Diarrhoea           18 (12.0)          10 (6.8)
    Nervous system        30 (20.0)         28 (18.9)
      Headache            22 (14.7)         20 (13.5)
      Dizziness            11 (7.3)           9 (6.1)
    Skin                   12 (8.0)           7 (4.7)
      Rash                  8 (5.3)           4 (2.7)
      Itching               4 (2.7)           3 (2.0)
    """
  printed = """
    Table at line 1
      read as: "Skin" (line 8) = lines 9-10
      read as: column "Drug (n=150)" has percentages of 150
      read as: column "Placebo (n=148)" has percentages of 148
      QUESTION: Is "Gastrointestinal" (line 2) meant to be the sum of lines 3-4? The layout suggests so, but the figures don't settle it. If so, "Gastrointestinal" (line 2) in column "Drug (n=150)" is 40, but the sum of lines 3-4 is 43. The gap is 3, and rounding can explain none of it.
      QUESTION: Is "Nervous system" (line 5) meant to be the sum of lines 6-7? The layout suggests so, but the figures don't settle it. If so, 2 sums fail. For one, "Nervous system" (line 5) in column "Drug (n=150)" is 30, but the sum of lines 6-7 is 33. The gap is 3, and rounding can explain none of it.
      verdict: 20 checks made. Settle the questions before relying on a note about rounding.

    1 table, 0 errors, 2 questions.
    """
  expect_report(manuscript, printed, exit_code: 3, args: "--counts")
}

test "a mistyped count is corrected, though its subtotal is only a question" with scenarios {
  manuscript = """
    Table 5. Pupils, No. (%)

    Area            Boys        Girls        Total
    North      70 (35.0)    90 (45.0)   160 (40.0)
      Leeds    34 (21.5)    52 (26.0)    95 (23.8)
      York     27 (13.5)    38 (19.0)    65 (16.3)
    South     130 (65.0)   110 (55.0)   240 (60.0)
      Bath     81 (40.5)    47 (23.5)   128 (32.0)
      Hove     49 (24.5)    63 (31.5)   112 (28.0)
    Total      200 (100)    200 (100)    400 (100)
    """
  printed = """
    Table 5. Pupils, No. (%) (line 1)
      read as: "South" (line 7) = lines 8-9
      read as: "Total" (line 10) = lines 4, 7
      read as: column "Total" = columns "Boys" + "Girls"
      read as: column "Boys" has percentages of its total
      read as: column "Girls" has percentages of its total
      read as: column "Total" has percentages of its total
      ERROR: "Leeds" (line 5) in column "Total" is 95, but the sum of columns "Boys" + "Girls" is 86. The gap is 9, and rounding can explain none of it.
      ERROR: "Leeds" (line 5) in column "Boys" is 21.5, but 34 out of 200 is 17.0%. Rounding allows only 17.0%.
      CORRECTION?: "Leeds" (line 5) in column "Boys": should 34 be 43 (two digits swapped)? That repairs every failing sum it is in. Ask the author to confirm.
      QUESTION: Is "North" (line 4) meant to be the sum of lines 5-6? The layout suggests so, but the figures don't settle it. If so, "North" (line 4) in column "Boys" is 70, but the sum of lines 5-6 is 61. The gap is 9, and rounding can explain none of it.
      verdict: 34 checks made. A note about rounding would not cover this table.

    1 table, 2 errors, 1 question.
    """
  expect_report(manuscript, printed, exit_code: 1, args: "--counts")
}

test "a row of 100s is a total, whatever its label" with scenarios {
  manuscript = """
    Table 6. Cases, No. (%)

    Area                Men         Women      Children
    England    1,200 (60.0)    900 (60.0)    612 (61.2)
    Wales        300 (15.0)    252 (15.0)    141 (14.1)
    Scotland     500 (25.0)    375 (25.0)    247 (24.7)
    Britain     2,000 (100)   1,500 (100)   1,000 (100)
    """
  printed = """
    Table 6. Cases, No. (%) (line 1)
      read as: "Britain" (line 7) = lines 4-6
      read as: column "Men" has percentages of its total
      read as: column "Women" has percentages of its total
      read as: column "Children" has percentages of its total
      ERROR: "Britain" (line 7) in column "Women" is 1,500, but the sum of lines 4-6 is 1,527. The gap is 27, and rounding can explain none of it.
      ERROR: "Wales" (line 5) in column "Women" is 15.0, but 252 out of 1,500 is 16.8%. Rounding allows only 16.8%.
      CORRECTION?: "Wales" (line 5) in column "Women": should 252 be 225 (two digits swapped)? That repairs every failing sum it is in. Ask the author to confirm.
      verdict: 15 checks made. A note about rounding would not cover this table.

    1 table, 2 errors, 0 questions.
    """
  expect_report(manuscript, printed, exit_code: 1, args: "--counts")
}
