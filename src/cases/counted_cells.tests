// Whole reports on cells such as `70 (58.3)`, and their wholes.
import server/scenarios
import ../main { expect_report }

test "a table of patients has its counts added, its percentages checked and its statistics left out"
    with scenarios {
  manuscript = """
    Table 1. Patients at baseline, n (%)

    Characteristic   Drug (n=120)   Placebo (n=118)   Total (N=238)   P value
    Age, mean (SD)     61.2 (9.8)       60.4 (10.1)      60.8 (9.9)      0.54
    Women               70 (58.3)         64 (54.2)      134 (56.3)      0.52
    Smoking                                                              0.81
      Never             52 (43.3)         49 (41.5)      101 (42.4)
      Former            41 (34.2)         54 (38.1)       86 (36.1)
      Current           27 (22.5)         24 (20.3)       51 (21.4)
    Diabetes            18 (15.0)         21 (18.7)       39 (16.4)      0.56
    """
  printed = """
    Table 1. Patients at baseline, n (%) (line 1)
      read as: column "Total (N=238)" = columns "Drug (n=120)" + "Placebo (n=118)"
      read as: column "Drug (n=120)" has percentages of 120
      read as: column "Placebo (n=118)" has percentages of 118
      read as: column "Total (N=238)" has percentages of 238
      ERROR: "Former" (line 8) in column "Total (N=238)" is 86, but the sum of columns "Drug (n=120)" + "Placebo (n=118)" is 95. The gap is 9, and rounding can explain none of it.
      ERROR: "Former" (line 8) in column "Placebo (n=118)" is 38.1, but 54 out of 118 is 45.8%. Rounding allows only 45.8%.
      ERROR: "Diabetes" (line 10) in column "Placebo (n=118)" is 18.7, but 21 out of 118 is 17.8%. Rounding allows only 17.8%.
      CORRECTION?: "Former" (line 8) in column "Placebo (n=118)": should 54 be 45 (two digits swapped)? That repairs every failing sum it is in. Ask the author to confirm.
      not checked: "Age, mean (SD)" (line 4), which is taken for a statistic.
      not checked: column "P value", which is taken for a statistic.
      verdict: 20 checks made. A note about rounding would not cover this table.

    1 table, 3 errors, 0 questions.
    """
  expect_report(manuscript, printed, exit_code: 1, args: "--counts")
}

test "a size may be on a second line of the header" with scenarios {
  manuscript = """
    Table 2. Adverse events

                   Drug    Placebo
    Event       (n=120)    (n=118)
    Headache   14 (12%)     9 (8%)
    Nausea     22 (19%)   12 (10%)
    Rash         5 (4%)          0
    Fatigue    35 (29%)   19 (61%)
    """
  printed = """
    Table 2. Adverse events (line 1)
      read as: column "Drug (n=120)" has percentages of 120
      read as: column "Placebo (n=118)" has percentages of 118
      ERROR: "Fatigue" (line 8) in column "Placebo (n=118)" is 61%, but 19 out of 118 is 16%. Rounding allows 16% to 17%.
      rounding: "Nausea" (line 6) in column "Drug (n=120)" is 19%, but 22 out of 120 is 18%. Rounding allows 18% to 19%.
      verdict: 7 checks made. A note about rounding would not cover this table.

    1 table, 1 error, 0 questions.
    """
  expect_report(manuscript, printed, exit_code: 1)
}

test "a whole may be in the cell or in the caption" with scenarios {
  manuscript = """
    Table 6. People vaccinated

    Group            n/N (%)
    Young      45/120 (37.5)
    Middle     88/140 (62.9)
    Old        91/101 (91.0)

    Table 7. Main reason for moving (N = 1,412)

    Reason          n (%)
    Work       617 (43.7)
    Family     415 (29.4)
    Housing    295 (20.9)
    Other        85 (6.0)
    """
  printed = """
    Table 6. People vaccinated (line 1)
      ERROR: "Old" (line 6) is 91.0, but 91 out of 101 is 90.1%. Rounding allows only 90.1%.
      verdict: 3 checks made. A note about rounding would not cover this table.

    Table 7. Main reason for moving (N = 1,412) (line 8)
      read as: column "n (%)" has percentages of 1,412
      verdict: 4 checks made. They agree exactly.

    2 tables, 1 error, 0 questions.
    """
  expect_report(manuscript, printed, exit_code: 1, args: "--counts")
}

test "percentages may be of each column's total, and the total row's of the grand total"
    with scenarios {
  manuscript = """
    Table 3. Households by tenure, No. (%)

    Region         Owners      Renters         Total
    North      312 (26.0)   190 (23.8)    502 (25.1)
    South      468 (39.0)   352 (44.0)    802 (41.0)
    West       420 (35.0)   258 (32.3)    678 (33.9)
    Total    1,200 (60.0)   800 (40.0)   2,000 (100)
    """
  printed = """
    Table 3. Households by tenure, No. (%) (line 1)
      read as: "Total" (line 7) = lines 4-6
      read as: column "Total" = columns "Owners" + "Renters"
      read as: column "Owners" has percentages of its total
      read as: column "Renters" has percentages of its total
      read as: column "Total" has percentages of its total
      ERROR: "Total" (line 7) in column "Total" is 2,000, but the sum of lines 4-6 is 1,982. The gap is 18, and rounding can explain less than 2.
      ERROR: "South" (line 5) in column "Total" is 802, but the sum of columns "Owners" + "Renters" is 820. The gap is 18, and rounding can explain less than 1.5.
      ERROR: "South" (line 5) in column "Total" is 41.0, but 802 out of 2,000 is 40.1%. Rounding allows only 40.1%.
      CORRECTION?: "South" (line 5) in column "Total": should 802 be 820 (two digits swapped)? That repairs every failing sum it is in. Ask the author to confirm.
      verdict: 19 checks made. A note about rounding would not cover this table.

    1 table, 3 errors, 0 questions.
    """
  expect_report(manuscript, printed, exit_code: 1)
}

test "percentages may be of each row's total" with scenarios {
  manuscript = """
    Site        Cured   Not cured   Total
    Leeds    45 (75%)    15 (25%)      60
    York     28 (70%)    12 (30%)      40
    Hull     33 (66%)    17 (43%)      50
    Total   106 (71%)    44 (29%)     150
    """
  printed = """
    Table at line 1
      read as: "Total" (line 5) = lines 2-4
      read as: column "Total" = columns "Cured" + "Not cured"
      read as: column "Cured" has percentages of each row's total
      read as: column "Not cured" has percentages of each row's total
      ERROR: "Hull" (line 4) in column "Not cured" is 43%, but 17 out of 50 is 34%. Rounding allows only 34%.
      verdict: 15 checks made. A note about rounding would not cover this table.

    1 table, 1 error, 0 questions.
    """
  expect_report(manuscript, printed, exit_code: 1, args: "--counts")
}

test "missing data makes a group, and a row of ages is a question" with scenarios {
  manuscript = """
    Characteristic    Drug (n=120)   Placebo (n=118)
    Age, years             61 (10)           60 (11)
    Women                70 (58.3)         64 (54.2)
    Smoking
      Never              52 (45.2)         49 (41.5)
      Former             36 (31.3)         45 (38.1)
      Current            27 (23.5)         24 (20.3)
    Diabetes             18 (15.0)         21 (17.8)
    Obese            30/110 (27.3)     28/112 (25.0)

    Data are n (%) or mean (SD).
    """
  printed = """
    Table at line 1
      read as: column "Drug (n=120)" has percentages of 120
      read as: lines 5-7 in column "Drug (n=120)" have percentages of their sum, 115
      read as: column "Placebo (n=118)" has percentages of 118
      QUESTION: What are the figures in parentheses at "Age, years" (line 2)? None fits its column's whole. "Age, years" (line 2) in column "Drug (n=120)" is 10, but 61 out of 120 is 51%. Rounding allows only 51%. "Age, years" (line 2) in column "Placebo (n=118)" is 11, but 60 out of 118 is 51%. Rounding allows only 51%.
      verdict: 12 checks made. Settle the questions before relying on a note about rounding.

    1 table, 0 errors, 1 question.
    """
  expect_report(manuscript, printed, exit_code: 3, args: "--counts")
}

test "percentages that fit no whole are a question" with scenarios {
  manuscript = """
    Table 8. Staff, with growth on the year

    Division          Staff
    North      1,200 (4.5%)
    South        830 (2.1%)
    West         410 (7.9%)
    Total      2,440 (4.2%)
    """
  printed = """
    Table 8. Staff, with growth on the year (line 1)
      read as: "Total" (line 7) = lines 4-6
      QUESTION: What is the whole for the percentages in column "Staff"? No size or total fits most of them.
      verdict: 1 check made. Settle the questions before relying on a note about rounding.

    1 table, 0 errors, 1 question.
    """
  expect_report(manuscript, printed, exit_code: 3)
}

test "steps and unclear rounding apply to counts and wholes" with scenarios {
  manuscript = """
    Table 9. Pupils, to the nearest 10

    Region        n (%)
    North    120 (23.1)
    South    330 (61.1)
    West      80 (15.7)
    Total     540 (100)

    Table 10. Teachers, to two significant figures

    Region        n (%)
    North    120 (22.6)
    South    330 (62.3)
    West      80 (19.1)
    Total     530 (100)
    """
  printed = """
    Table 9. Pupils, to the nearest 10 (line 1)
      read as: "Total" (line 7) = lines 4-6
      read as: column "n (%)" has percentages of its total
      read as: rounded to the nearest 10
      rounding: "Total" (line 7) is 540, but the sum of lines 4-6 is 530. The gap is 10, and rounding can explain less than 20.
      rounding: "North" (line 4) is 23.1, but 120 out of 540 is 22.2%. Rounding allows 21.1% to 23.4%.
      rounding: "West" (line 6) is 15.7, but 80 out of 540 is 14.8%. Rounding allows 13.8% to 15.9%.
      verdict: 5 checks made. A note about rounding is justified.

    Table 10. Teachers, to two significant figures (line 9)
      read as: "Total" (line 15) = lines 12-14
      read as: column "n (%)" has percentages of its total
      QUESTION: How were the figures rounded? The notes don't settle it. "West" (line 14) is 19.1, but 80 out of 530 is 15.1%. Rounding allows 15.0% to 15.2%.
      verdict: 5 checks made. Settle the questions before relying on a note about rounding.

    2 tables, 0 errors, 1 question.
    """
  expect_report(manuscript, printed, exit_code: 3)
}

test "a section's heading may say that its rows have percentages" with scenarios {
  manuscript = """
    Table 7. Participants

    Characteristic   Cases (n=85)   Controls (n=170)
    Smoking, n (%)
      Never             30 (35.3)          90 (52.9)
      Former            34 (40.0)          50 (29.4)
      Current           21 (42.7)          30 (17.6)
    """
  printed = """
    Table 7. Participants (line 1)
      read as: column "Cases (n=85)" has percentages of 85
      read as: column "Controls (n=170)" has percentages of 170
      ERROR: "Current" (line 7) in column "Cases (n=85)" is 42.7, but 21 out of 85 is 24.7%. Rounding allows only 24.7%.
      verdict: 6 checks made. A note about rounding would not cover this table.

    1 table, 1 error, 0 questions.
    """
  expect_report(manuscript, printed, exit_code: 1, args: "--counts")
}

test "a section's heading says nothing of other rows" with scenarios {
  manuscript = """
    Characteristic   Cases (n=85)
    Age, years            61 (10)
    Smoking, n (%)
      Never             30 (35.3)
      Ever              55 (64.7)
    """
  printed = """
    Table at line 1
      read as: column "Cases (n=85)" has percentages of 85
      QUESTION: What figure is meant by "61 (10)", at "Age, years" (line 2)? It can't be read.
      verdict: 2 checks made. Settle the questions before relying on a note about rounding.

    1 table, 0 errors, 1 question.
    """
  expect_report(manuscript, printed, exit_code: 3, args: "--counts")
}
