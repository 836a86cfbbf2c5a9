// Whole reports on small figures such as <5, and headings that look like them.
import server/scenarios
import ../main { expect_report }

test "a slip is found in a sum that has a small figure" with scenarios {
  manuscript = """
    Table 1. Main source of news

    Source        Percent
    Television         54
    Online             41
    Radio              14
    Other              <1
    Total             100
    """
  printed = """
    Table 1. Main source of news (line 1)
      read as: "Total" (line 8) = lines 4-7
      ERROR: "Total" (line 8) is 100, but the sum of lines 4-7 is 109. The gap is 9, and rounding can explain up to 1.5.
      verdict: 1 check made. A note about rounding would not cover this table.

    1 table, 1 error, 0 questions.
    """
  expect_report(manuscript, printed, exit_code: 1)
}

test "a sum with a small figure may be exact, or excused" with scenarios {
  manuscript = """
    Table 2. Spending ($m)

    Item         2024    2025
    Staff        41.2    43.0
    Travel        3.5     2.9
    Postage      <0.1   < 0.1
    Total        44.7    45.8
    """
  printed = """
    Table 2. Spending ($m) (line 1)
      read as: "Total" (line 7) = lines 4-6
      rounding: "Total" (line 7) in column "2025" is 45.8, but the sum of lines 4-6 is 45.9. The gap is 0.1, and rounding can explain less than 0.15.
      verdict: 2 checks made. A note about rounding is justified.

    1 table, 0 errors, 0 questions.
    """
  expect_report(manuscript, printed, exit_code: 0)
}

test "a sum that's honest if its small figure is above 0 isn't an error" with scenarios {
  manuscript = """
    School      Pupils
    Avon           120
    Bute            85
    Clare           <5
    Total          208
    """
  printed = """
    Table at line 1
      read as: "Total" (line 5) = lines 2-4
      rounding: "Total" (line 5) is 208, but the sum of lines 2-4 is 205. The gap is 3, and rounding can explain it if a small figure is above 0.
      verdict: 1 check made. A note about rounding is justified.

    1 table, 0 errors, 0 questions.
    """
  expect_report(manuscript, printed, exit_code: 0, args: "--counts")
}

test "a small figure is added among counts too" with scenarios {
  manuscript = """
    Table 4. Pupils

    School      Pupils
    Avon           120
    Bute            85
    Clare           <5
    Total          204
    """
  printed = """
    Table 4. Pupils (line 1)
      read as: "Total" (line 7) = lines 4-6
      ERROR: "Total" (line 7) is 204, but the sum of lines 4-6 is 205. The gap is 1, and rounding can explain none of it.
      verdict: 1 check made. A note about rounding would not cover this table.

    1 table, 1 error, 0 questions.
    """
  expect_report(manuscript, printed, exit_code: 1, args: "--counts")
}

test "a sum with a small figure can lead to a correction of another cell" with scenarios {
  manuscript = """
    Table 3. Landings (tonnes)

    Port        Cod   Hake   Ling   Total
    Oban        120    254     <1     365
    Wick        310    132     48     490
    Troon        75     61     22     158
    Total       505    438     70   1,013
    """
  printed = """
    Table 3. Landings (tonnes) (line 1)
      read as: "Total" (line 7) = lines 4-6
      read as: column "Total" = columns "Cod" + "Hake" + "Ling"
      ERROR: "Total" (line 7) in column "Hake" is 438, but the sum of lines 4-6 is 447. The gap is 9, and rounding can explain less than 2.
      ERROR: "Oban" (line 4) in column "Total" is 365, but the sum of columns "Cod" + "Hake" + "Ling" is 374. The gap is 9, and rounding can explain less than 1.5.
      CORRECTION?: "Oban" (line 4) in column "Hake": should 254 be 245 (two digits swapped)? That repairs every failing sum it is in. So would 244. Ask the author to confirm.
      verdict: 8 checks made. A note about rounding would not cover this table.

    1 table, 2 errors, 0 questions.
    """
  expect_report(manuscript, printed, exit_code: 1)
}

test "a sum isn't checked if its total is small, or if it also needs a withheld figure"
    with scenarios {
  manuscript = """
    Table 5. Exports ($m)

    Goods       2023   2024   2025
    Wool          12     14     <1
    Meat          30    n/a     <1
    Hides         <1     <1     <1
    Total         42     51     <1
    """
  printed = """
    Table 5. Exports ($m) (line 1)
      read as: "Total" (line 7) = lines 4-6
      not checked: "Total" (line 7) in column "2024", as its sum needs a figure that isn't given.
      not checked: "Total" (line 7) in column "2025", as its sum needs a figure that isn't given.
      verdict: 1 check made. They agree exactly.

    1 table, 0 errors, 0 questions.
    """
  expect_report(manuscript, printed, exit_code: 0)
}

test "a small percentage is in its column's sum, but isn't checked as a percentage" with scenarios {
  manuscript = """
    Table 6. Votes

    Party       Votes   Share (%)
    Red         5,210        52.1
    Blue        4,786        47.9
    Green           4        <0.1
    Total      10,000       100.0
    """
  printed = """
    Table 6. Votes (line 1)
      read as: "Total" (line 7) = lines 4-6
      read as: column "Share (%)" = column "Votes" as a percentage of its total
      verdict: 4 checks made. They agree exactly.

    1 table, 0 errors, 0 questions.
    """
  expect_report(manuscript, printed, exit_code: 0)
}

test "a small figure may have a footnote's mark, and be in a subtotal" with scenarios {
  manuscript = """
    Table 7. Staff

    Area       Women    Men   Total
    North         40     35      75
      Leeds       40     20      60
      York       <1*     15      15
    South         61     52     113
      Bath        31     30      61
      Hove        30     22      52
    Total        101     87     188
    """
  printed = """
    Table 7. Staff (line 1)
      read as: "North" (line 4) = lines 5-6
      read as: "South" (line 7) = lines 8-9
      read as: "Total" (line 10) = lines 4, 7
      read as: column "Total" = columns "Women" + "Men"
      verdict: 16 checks made. They agree exactly.

    1 table, 0 errors, 0 questions.
    """
  expect_report(manuscript, printed, exit_code: 0)
}

test "a heading such as <18 beside a band isn't a small figure" with scenarios {
  manuscript = """
    Table 1. Patients by age

    Area    <18   18-64   65+
    North    12     140    20
    South    30     310    30
    Total    52     450    50
    """
  printed = """
    Table 1. Patients by age (line 1)
      read as: "Total" (line 6) = lines 4-5
      ERROR: "Total" (line 6) in column "<18" is 52, but the sum of lines 4-5 is 42. The gap is 10, and rounding can explain less than 1.5.
      verdict: 3 checks made. A note about rounding would not cover this table.

    1 table, 1 error, 0 questions.
    """
  expect_report(manuscript, printed, exit_code: 1)
}

test "a first line of small figures is asked about, and excuses nothing" with scenarios {
  manuscript = """
    District  <$10,000  <$25,000
    North          120       140
    South          300       310
    Total        4,200       450
    """
  printed = """
    Table at line 1
      QUESTION: Is "Total" (line 4) meant to be the sum of lines 2-3? Line 1 may be a row of this table too. If so, "Total" (line 4) in column "<$10,000" is 4,200, but the sum of lines 2-3 is 420. The gap is 3,780, and rounding can explain less than 1.5.
      verdict: 0 checks made. Settle the questions before relying on a note about rounding.

    1 table, 0 errors, 1 question.
    """
  expect_report(manuscript, printed, exit_code: 3)
}
