Table 1. Library visits by region (thousands) (line 3)
  read as: "North" (line 7) = lines 8-9
  read as: "South" (line 10) = lines 11-12
  read as: "Total" (line 13) = lines 7, 10
  read as: column "Total" = columns "Adults" + "Children"
  read as: column "Share (%)" = column "Total" as a percentage of its total
  ERROR: "South" (line 10) in column "Adults" is 2,410, but the sum of lines 11-12 is 2,464. The gap is 54, and rounding can explain less than 1.5.
  ERROR: "Brighton" (line 11) in column "Total" is 2,273, but the sum of columns "Adults" + "Children" is 2,327. The gap is 54, and rounding can explain less than 1.5.
  CORRECTION?: "Brighton" (line 11) in column "Adults": should 1,582 be 1,528 (two digits swapped)? That repairs every failing sum it is in. Ask the author to confirm.
  rounding: "North" (line 7) in column "Children" is 652, but the sum of lines 8-9 is 653. The gap is 1, and rounding can explain less than 1.5.
  rounding: "Total" (line 13) in column "Children" is 1,816, but the sum of lines 7, 10 is 1,815. The gap is 1, and rounding can explain less than 1.5.
  rounding: "North" (line 7) in column "Total" is 1,857, but the sum of columns "Adults" + "Children" is 1,856. The gap is 1, and rounding can explain less than 1.5.
  verdict: 25 checks made. A note about rounding would not cover this table.

Table 2. Loans by format (line 17)
  read as: "Total" (line 24) = lines 21-23
  rounding: "Total" (line 24) is 100, but the sum of lines 21-23 is 99. The gap is 1, and rounding can explain less than 1.5.
  verdict: 1 check made. A note about rounding is justified.

2 tables, 2 errors, 0 questions.
