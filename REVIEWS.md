# Reviews

## 2027-01-07, at f8e8817
Tried about 110 tables by hand: small figures in every position, headings that look like figures and rows
that look like headings, columns of words, units, steps, counted cells and repeated tables. Also tried
input that's empty, cut short, linked, not UTF-8 or the program's own report, and tables of up to 5,000
rows or 100 columns. 200,000 random odd tables gave no panic. Seven bugs were found, worst first.
Bug 1 has since been fixed.

### 1. Headings such as `<$10,000` excuse a total that's ten times too large
    District  <$10,000  <$25,000
    North          120       140
    South          300       310
    Total        4,200       450

- **Right:** an error, as the same table gets in Markdown. 120 + 300 is 420, and SPEC.md excuses only what
  rounding can account for.
- **Got:** exit 0. `"Total" (line 4) = lines 1-3`, "The gap is 3,780, and rounding can explain it if a small
  figure is above 0", and "A note about rounding is justified". Before small figures were added up
  (00db286), it was `not checked`.
- Under `Area  <18  18-64  65+`, 12 + 30 = 52 is excused likewise, and the other two columns aren't checked
  because their headings "can't be read" (exit 3).

### 2. A first row that ends in a word such as "Both" or "All sites" is lost
    Study  Cases  Controls  Sex
    Smith    100       120  Both
    Jones  1,500     1,600  Men
    Brown  2,500     2,600  Women
    Total  4,000     4,200

- **Right:** at least a question, since both totals leave out Smith. With "Mixed" for "Both", it gets one.
- **Got:** exit 0, `"Total" (line 5) = lines 3-4` and "They agree exactly".
- An honest table gets an error, against rule 2. Make the first total 4,100 and the second column 0, 16, 26
  and 42: `ERROR: "Total" (line 5) in column "Cases 100" is 4,100, but the sum of lines 3-4 is 4,000`. That
  happens in Markdown too.
- If every row, the total's included, ends in "Both", the report is "No tables were found".

### 3. A first or last row of small figures is lost if it has a second label or a remark
    Region  Town    Men  Women
    North   Leeds    <5     <5
    North   York    120    130
    South   Hove     85     90
    Total           208    221

- **Right:** both sums are excused, by rule 2. The first is README.md's own 120 + 85 + `<5` = 208. They are
  excused if York comes before Leeds.
- **Got:** exit 1, and `ERROR: "Total" (line 5) in column "Men <5" is 208, but the sum of lines 3-4 is 205`.
- There's a false error in Markdown too, and with a first row of `North  n/a  n/a  suppressed`, and with a
  last row of `North  <5  <5  suppressed` where the total comes first.

### 4. A column of figures with units is passed over in silence
    Site   Staff   Cost
    North     10  1.2bn
    South      9  2.5bn
    Total     19  9.9bn

- **Right:** a question, as `1.2m` gets. README.md says that anything it can't read "raises a question in a
  table that has totals or percentages to check".
- **Got:** exit 0 and "1 check made. They agree exactly", with no word about Cost. It's the same with
  `1.2 million` and `EUR 120`.

### 5. One wrong digit in a table of 650 rows by 30 columns takes more than nine minutes
This Python prints the table, which is 81 KB. About three cells in ten are `<5`.

    import random
    r = random.Random(1)
    rows = [[r.uniform(0, 4.4 if r.random() < .3 else 999) for _ in range(30)] for _ in range(650)]
    rows = [row + [sum(row)] for row in rows]
    rows.append([sum(column) for column in zip(*rows)])
    rows[325][1] += 3000  # the one slip
    print("Area", *[f"Kind {chr(65 + j // 26)}{chr(65 + j % 26)}" for j in range(30)], "Total", sep="\t")
    for i, row in enumerate(rows):
        print(f"Place {i}" if i < 650 else "Total", *["<5" if v < 5 else round(v) for v in row], sep="\t")

- **Right:** a report in seconds. It takes 0.2 seconds without the slip, and 0.3 with the slip if the small
  amounts are printed as rounded figures. At 00db286, which left these sums unchecked, it took 0.6.
- **Got:** no output when it was stopped after 560 seconds. Tables like it took 25 seconds at 300 by 30,
  and 105 at 400 by 40.
- It needn't have small figures. With `2` in place of each `<5`, it was also stopped after 560 seconds.

### 6. A total after a blank line is dropped if its figures look like years
    Site    Men  Women
    North  1000   1000
    South   900    955

    Total  1950   1955

- **Right:** an error, since Men comes to 1900. A total of 1940 gets one.
- **Got:** exit 0 and "No totals or percentages were found that could be checked".

### 7. Standard errors and P values are called wrong sums
    Region  Estimate  Standard error
    North      1,200              30
    South      1,600              40
    Total      2,800              50

- **Right:** a question or `not checked`, by rule 5. The table is correct: standard errors don't add, and
  nothing shows that this column does.
- **Got:** exit 1, and `ERROR: "Total" (line 4) in column "Standard error" is 50, but the sum of lines 2-3 is 70`.
  It's the same under "SE" and "Margin of error", and for 0.04, `<0.001` and 0.30 under "P" in a table
  without counted cells.

### Known gaps, for the owner to decide
README.md or NOTES.md allows each of these, but each could hurt a checker.
- **A small total hides what's plainly impossible.** 300 + 400 = `<5` is only `not checked`, with exit 0.
  And with `--counts`, where a subtotal of `<10` has parts of 3 and 4, `<10` + 50 = 51 is excused and a
  note about rounding is "justified", though the total has to be 57.
- **A percentage that's small, or whose part is, isn't even listed as `not checked`.** In a column of shares
  with no total, 90 out of 300 printed as `<1` gets "They agree exactly". `<5` out of 208 printed as 45.0
  also exits with 0.
- **A small figure in a group makes errors of honest percentages.** Under `n=120`, among rows that fit 120,
  a group of `60 (60.0)`, `37 (37.0)` and `<5` gets two errors, though they're right for a sum of 100.
- **A withheld count is blamed on rounding,** even with `--counts`, where nothing was rounded. That's the
  open question in NOTES.md.
- **Any "nearest" gives a step.** The caption "Distance to the nearest 10 schools" excuses 120 + 330 = 460.
- **A total share that has lost a digit passes.** Under "Share (%)", 54, 41 and `<1` with a total of 10 are
  `not checked`, with exit 0.

## 2027-01-08, at d33bf68
Looked where the last review didn't: captions and notes in manuscripts of several tables, steps beside exact
columns, % signs on some rows only, wrapped and aligned labels, Markdown's markup, tabs that line columns up,
other ways to print `n (%)`, and bad arguments. That took about 200 tables by hand. Also ran 45,000 generated
honest tables in nine layouts, which showed bugs 4 and 7, and 20,000 with a wrong first digit, of which one
passed by chance. Long prose, a 20,000-line index, 200 columns and nested subtotals all took a second or less,
and 5,000 rows with negative figures took 15. Nothing panicked. Eleven bugs were found, worst first.
Bugs 1, 4, 5 and 6 have since been fixed.

### 1. A % sign in the total row alone turns off every check
    Region  Staff  Share
    North     120   30.0
    South     280   70.0
    Total     900   100%

- **Right:** an error, since Staff comes to 400. It gets one with `100` for `100%`.
- **Got:** exit 0 and "No totals or percentages were found that could be checked", with no `not checked` line.
- It's the same when the sign is on the first row and the total, as printers often set it, if a row without
  one follows the total.

### 2. A step for some columns excuses a slip in a column that's plainly exact
    Site   Staff    Pay  Rent
    North     13  1,210   340
    South     20  3,320   560
    Total     37  4,530   900

    Note: Pay and rent are rounded to the nearest 10. Staff numbers are exact.

- **Right:** an error, or at least a question. 13 + 20 is 33, and a column with 13 and 37 in it wasn't rounded
  to 10, so no rounding accounts for the gap (SPEC.md, and rule 1). With 12 and 21, it's an error.
- **Got:** exit 0, with or without `--counts`. With it, "The gap is 4, and rounding can explain less than 5"
  and "A note about rounding is justified".

### 3. A caption's step goes to the wrong table
    Table I. Staff

    Site   Staff
    North    120
    South    330
    Total    460

    Table II. Rents, to the nearest 10

    Item    Rent
    Flats  1,200
    Shops  3,310
    Total  4,520

- **Right:** an error for Staff and an excuse for Rent, as with "Table 1" and "Table 2". NOTES.md says that a
  caption ends the notes of the table before it, and README.md that one within six lines counts.
- **Got:** the reverse. Staff is "rounded to the nearest 10" and "justified", and Rent gets an `ERROR`. It's the
  same with "Table A" and "Exhibit 2".
- Captions that are printed below their tables go astray too. Here the honest Rent gets an `ERROR`, and Staff is
  reported under the title "Table 1. Rents", where 100 + 300 = 500 is "justified":

      Item    Rent
      Flats  1,200
      Shops  3,300
      Total  4,600
      Table 1. Rents, to the nearest 100

      Site   Staff
      North    100
      South    300
      Total    500
      Table 2. Staff

### 4. Honest shares within each section are errors if there's no grand total
    Area      Staff  Percent
    North       600     60.0
      Leeds     150     25.0
      York      450     75.0
    South       400     40.0
      Hove      100     25.0
      Bath      300     75.0

- **Right:** no error (rules 2 and 5). Every figure is exact, and NOTES.md says that parts that make 100 may be
  shares of a subtotal that's below 100. With a last row of `Total  1,000  100.0`, they "agree exactly".
- **Got:** exit 1, `ERROR: "North" (line 2) in column "Percent" is 60.0, but the sum of lines 3-4 is 100.0`, and
  the like for South. Of 833 generated honest tables in this layout, 829 got an error.

### 5. A total whose label wraps onto a second line is passed over in silence
    Item             2023  2024
    Sales             500   600
    Fees              100   110
    Total income      600   710

    Wages             120   130
    Rent              280   290
    Total operating
      expenses        400   920

- **Right:** an error or a question, since 2024 comes to 420. "Total expenses" on one line gets an error.
- **Got:** exit 0 and "2 checks made. They agree exactly", with no word about the second total.

### 6. A first row that can't be read is dropped, and the rest "agree exactly"
    Item   Cost
    Rent   12,5
    Pay      13
    Fees     14
    Total    27

- **Right:** a question, as README.md promises for `12,5`. It gets one if Rent is the second row.
- **Got:** exit 0, `"Total" (line 5) = lines 3-4` and "They agree exactly", though the total leaves out Rent.
  It's the same with `1.2m`, and with a first row of `Rent  1O5  2O`, typed with the letter O.

### 7. Labels that are centered or set right are taken for an outline
    |      Area | Staff |
    | --------: | ----: |
    | Yorkshire |   400 |
    |      Kent |   120 |
    |     Essex |   310 |
    |     Total |   830 |

- **Right:** "They agree exactly", as the same table gets with spaces for bars. The padding only aligns the labels.
- **Got:** exit 1, `ERROR: "Yorkshire" (line 3) is 400, but the sum of lines 4-5 is 430`, and a question on the
  total. Centered labels get such errors too, with bars or with spaces.

### 8. A step in a title is ignored if the title ends in a full stop or is long
    Annual rents, rounded to the nearest 100.
    Item    Rent
    Flats  1,200
    Shops  3,300
    Total  4,600

- **Right:** excused, by rule 2, as it is without the full stop. NOTES.md says that a title right above a table
  is part of it.
- **Got:** exit 1, and `ERROR: "Total" (line 5) is 4,600, but the sum of lines 3-4 is 4,500`. It's the same under
  "Annual rents of flats and shops in the north of England, rounded to the nearest 100".

### 9. Columns that are lined up with tabs get a false error if a row has blanks
    printf 'Region\t\tStaff\tCost\tVans\tCars\nYorkshire\t12\t150\nKent\t\t30\t300\t2\t5\nEssex\t\t65\t600\t3\t6\nTotal\t\t107\t1050\t5\t11\n'

- **Right:** no error, or a question about the columns. On a screen they line up, and every sum is exact. With
  the tabs expanded to spaces, they "agree exactly".
- **Got:** exit 1, and `ERROR: "Total" (line 5) in column "Cost" is 1050, but the sum of lines 2-4 is 900`.

### 10. Percentages in square brackets are dropped in silence
    Event     Drug (n=60)
    Mild       30 [70.0%]
    Severe     30 [50.0%]
    Total      60 [100%]

- **Right:** a question, as README.md promises for a cell that can't be read. 30 out of 60 isn't 70%, and
  `[70.0%]` is no footnote's mark.
- **Got:** exit 0 and "1 check made. They agree exactly".

### 11. Some ordinary Markdown hides a wrong total, or makes an error of a right one
    > | Item | A | B |
    > |---|---|---|
    > | x | 10 | 20 |
    > | y | 30 | 40 |
    > | Total | 90 | 60 |

- **Right:** an error or a question, since A comes to 40. A quoted table with spaces for bars gets the error.
- **Got:** exit 0 and "No totals or percentages were found that could be checked". So does an unquoted table
  that ends in `| <b>Total</b> | <b>90</b> |`.
- An escaped bar shifts its row. Under `| Item | Men | Women |`, the rows `| Rent \| rates | 10 | 20 |`,
  `| Pay | 30 | 40 |` and `| Total | 40 | 60 |` get an `ERROR` that Women comes to 50.

### Known gaps, for the owner to decide
README.md or NOTES.md allows each of these, but each could hurt a checker.
- **Other ways to print `n (%)` are passed over.** A table of cells such as `22 ( 86.7%)` or `22(86.7%)`, under
  `N=60` and with no total row, gets exit 0 and no question, though 22 out of 60 is 36.7%.
- **Means under a heading are called wrong percentages.** In a table of one column, `Systolic  131 (14)`, indented
  under "Blood pressure, mean (SD)", is an `ERROR`: "131 out of 120 is 109%". So is `Mean age  61 (9)`.
- **Last year's total is taken for a sum of this year's.** Beside "Total 2024", a column "Total 2023" in which two
  of three rows are unchanged gets an `ERROR` for the third.
- **A total that says what it leaves out is an error.** In one column, North 500, South 480, London 20 and
  "Total excluding London" 980 get an `ERROR`. So does a Subtotal of 30.00, a Discount of 1.00 and a Total of 29.00.
- **A step is lost after a lone "Notes:".** If a blank line parts that from "1. Figures are rounded to the nearest
  100", then 1,200 + 3,300 = 4,600 is an `ERROR`.
- **A correction needn't repair a sum that's in question.** It still says "That repairs every failing sum it is
  in", even right above a question that names a failing sum with that cell, which it doesn't repair.
