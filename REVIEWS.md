# Reviews

## 2027-01-07, at f8e8817
Tried about 110 tables by hand: small figures in every position, headings that look like figures and rows
that look like headings, columns of words, units, steps, counted cells and repeated tables. Also tried
input that's empty, cut short, linked, not UTF-8 or the program's own report, and tables of up to 5,000
rows or 100 columns. 200,000 random odd tables gave no panic. Seven bugs were found, worst first.

### 1. Headings such as `<$10,000` excuse a total that's ten times too large
    District  <$10,000  <$25,000
    North          120       140
    South          300       310
    Total        4,200       450

- **Right:** an error, as the same table gets in Markdown. 120 + 300 is 420, and SPEC.md excuses only what
  rounding can account for.
- **Got:** exit 0. `"Total" (line 4) = lines 1-3`, "The gap is 3,780, and rounding can explain it if a small
  figure is above 0", and "A note about rounding is justified". Before small figures were added up
  (00db286), it was `not checked`.
- Under `Area  <18  18-64  65+`, 12 + 30 = 52 is excused likewise, and the other two columns aren't checked
  because their headings "can't be read" (exit 3).

### 2. A first row that ends in a word such as "Both" or "All sites" is lost
    Study  Cases  Controls  Sex
    Smith    100       120  Both
    Jones  1,500     1,600  Men
    Brown  2,500     2,600  Women
    Total  4,000     4,200

- **Right:** at least a question, since both totals leave out Smith. With "Mixed" for "Both", it gets one.
- **Got:** exit 0, `"Total" (line 5) = lines 3-4` and "They agree exactly".
- An honest table gets an error, against rule 2. Make the first total 4,100 and the second column 0, 16, 26
  and 42: `ERROR: "Total" (line 5) in column "Cases 100" is 4,100, but the sum of lines 3-4 is 4,000`. That
  happens in Markdown too.
- If every row, the total's included, ends in "Both", the report is "No tables were found".

### 3. A first or last row of small figures is lost if it has a second label or a remark
    Region  Town    Men  Women
    North   Leeds    <5     <5
    North   York    120    130
    South   Hove     85     90
    Total           208    221

- **Right:** both sums are excused, by rule 2. The first is README.md's own 120 + 85 + `<5` = 208. They are
  excused if York comes before Leeds.
- **Got:** exit 1, and `ERROR: "Total" (line 5) in column "Men <5" is 208, but the sum of lines 3-4 is 205`.
- There's a false error in Markdown too, and with a first row of `North  n/a  n/a  suppressed`, and with a
  last row of `North  <5  <5  suppressed` where the total comes first.

### 4. A column of figures with units is passed over in silence
    Site   Staff   Cost
    North     10  1.2bn
    South      9  2.5bn
    Total     19  9.9bn

- **Right:** a question, as `1.2m` gets. README.md says that anything it can't read "raises a question in a
  table that has totals or percentages to check".
- **Got:** exit 0 and "1 check made. They agree exactly", with no word about Cost. It's the same with
  `1.2 million` and `EUR 120`.

### 5. One wrong digit in a table of 650 rows by 30 columns takes more than nine minutes
This Python prints the table, which is 81 KB. About three cells in ten are `<5`.

    import random
    r = random.Random(1)
    rows = [[r.uniform(0, 4.4 if r.random() < .3 else 999) for _ in range(30)] for _ in range(650)]
    rows = [row + [sum(row)] for row in rows]
    rows.append([sum(column) for column in zip(*rows)])
    rows[325][1] += 3000  # the one slip
    print("Area", *[f"Kind {chr(65 + j // 26)}{chr(65 + j % 26)}" for j in range(30)], "Total", sep="\t")
    for i, row in enumerate(rows):
        print(f"Place {i}" if i < 650 else "Total", *["<5" if v < 5 else round(v) for v in row], sep="\t")

- **Right:** a report in seconds. It takes 0.2 seconds without the slip, and 0.3 with the slip if the small
  amounts are printed as rounded figures. At 00db286, which left these sums unchecked, it took 0.6.
- **Got:** no output when it was stopped after 560 seconds. Tables like it took 25 seconds at 300 by 30,
  and 105 at 400 by 40.
- It needn't have small figures. With `2` in place of each `<5`, it was also stopped after 560 seconds.

### 6. A total after a blank line is dropped if its figures look like years
    Site    Men  Women
    North  1000   1000
    South   900    955

    Total  1950   1955

- **Right:** an error, since Men comes to 1900. A total of 1940 gets one.
- **Got:** exit 0 and "No totals or percentages were found that could be checked".

### 7. Standard errors and P values are called wrong sums
    Region  Estimate  Standard error
    North      1,200              30
    South      1,600              40
    Total      2,800              50

- **Right:** a question or `not checked`, by rule 5. The table is correct: standard errors don't add, and
  nothing shows that this column does.
- **Got:** exit 1, and `ERROR: "Total" (line 4) in column "Standard error" is 50, but the sum of lines 2-3 is 70`.
  It's the same under "SE" and "Margin of error", and for 0.04, `<0.001` and 0.30 under "P" in a table
  without counted cells.

### Known gaps, for the owner to decide
README.md or NOTES.md allows each of these, but each could hurt a checker.
- **A small total hides what's plainly impossible.** 300 + 400 = `<5` is only `not checked`, with exit 0.
  And with `--counts`, where a subtotal of `<10` has parts of 3 and 4, `<10` + 50 = 51 is excused and a
  note about rounding is "justified", though the total has to be 57.
- **A percentage that's small, or whose part is, isn't even listed as `not checked`.** In a column of shares
  with no total, 90 out of 300 printed as `<1` gets "They agree exactly". `<5` out of 208 printed as 45.0
  also exits with 0.
- **A small figure in a group makes errors of honest percentages.** Under `n=120`, among rows that fit 120,
  a group of `60 (60.0)`, `37 (37.0)` and `<5` gets two errors, though they're right for a sum of 100.
- **A withheld count is blamed on rounding,** even with `--counts`, where nothing was rounded. That's the
  open question in NOTES.md.
- **Any "nearest" gives a step.** The caption "Distance to the nearest 10 schools" excuses 120 + 330 = 460.
- **A total share that has lost a digit passes.** Under "Share (%)", 54, 41 and `<1` with a total of 10 are
  `not checked`, with exit 0.
