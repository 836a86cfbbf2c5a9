# Notes

## Rules that must always hold
README.md's limits give the known cases in which the program falls short of these.
1. Rounding is never blamed unless there are unrounded figures that would print as these do, and that make the sums
   come out exactly, all at the same time. Those are all the sums that are excused, and all that add up as printed.
2. A sum whose figures were honestly rounded is never called an error. That includes amounts that were rounded to the
   one step that their notes give, and a small figure, whatever amount below its limit it stands for. Halves are taken
   to round away from zero, and a printed 0 isn't below zero in a table with no negative figure.
3. A suggested correction repairs every failing sum that contains its cell, and breaks no other.
4. A suggested correction changes one digit or swaps two neighbors, where a failing row crosses a failing column, or
   a counted cell's failing percentage crosses either. It's never of a small figure, a size, an own whole or a counted
   cell's percentage.
5. When the structure is a guess, I get a question, and not an error or a correction. A share of a total that's in
   question is still checked, when enough rows agree with the printed total.
6. A cell such as `70 (58.3)` never brings a negative figure into a sum, whatever separates the columns.
7. If a total's two or more sums are all beyond rounding, none is called an error. A sum of nothing but zeros, small
   figures, dashes and blanks, its total included, doesn't count, either as one of the two or as one that adds up. A
   sum in another of the total's breakdowns does. `--counts` has no say in this.
8. My manuscript is never changed.
9. A table whose rounding is unclear never gets an error or a correction. Whatever would have been an error there is
   still shown to me, and the exit code isn't 0.
10. No counted cell's percentage is passed over in silence. It's checked, asked about, or listed as `not checked`, if
    only with its row or column.
11. If a column's percentages were all honestly worked out from its size, its overall total or each row's overall
    total, none is called an error.
12. That an unmarked row isn't the sum of other rows never gives an error or a correction. If another total misses
    because such a row isn't taken for its subtotal, I get a question.
13. A column's heading never excuses a gap.
14. A `100%` never hides a wrong total in its row.
15. Honest shares within sections are never errors, with or without a grand total.

## Other rules
### Cells, labels and headers
- A dash or a blank part is exactly nothing. `<0` and `<-1` are marks like n/a.
- `(2,951) (2,702)` is two cells. `70/120 (58.3)` is never split, even in a table that has no counted cells.
- A footnote's mark after a label, as in "Total [a]" or "Total1", isn't part of it.
- A label isn't indented if it's only set right, or lines up with the second label of a row above. A row with no label
  isn't indented under any line.
- Any label that suggests a total may wrap, even "All staff". It also joins figures with no label right below it. A
  blank line or a rule between the two lines keeps them apart.
- A line with a cell such as `70 (58.3)` is a row, unless it's ruled off at the top or names years. In a table with
  counted cells, such a header is listed as `not checked`, unless its parentheses hold single digits after years, as in
  "2024 (1)". A year with a decimal or a % sign beside it is a count.
- A line below the first isn't ruled off as a header if there's a rule above it too, or a total comes next.
- A band has a dash or a plus after a digit, or begins with ≥, ≤, > or <. It may be anywhere among the line's cells, but
  not in its label. `>99` and `1.2 (0.8-1.9)` aren't bands. `<2020` among years is a year.
- A line of small figures that's labeled as a plain total, a subtotal or a grand total is a row.

### Notes and rounding
- A figure is good to half of its last printed digit. Trailing zeros count as digits, unless a step applies.
- A table's notes are its caption and the lines under that, the paragraph below the table, and any paragraphs straight
  after that which each begin with Note, Notes, Source or Sources, in any case. The first other paragraph, caption or
  table ends them. A title right above a table is part of it.
- A step follows any "nearest", and perhaps a currency sign. It's a whole number in digits, or five, ten, twenty,
  twenty-five, fifty, hundred, thousand, million or billion. Each of the last four that follows multiplies it.
  Punctuation or a new paragraph ends it. It's ignored if it's 1, has a decimal point, or is followed by %, percent,
  per cent or percentage. If several steps suit the figures, the smallest is used.
- Zeros have no say in choosing a step. Sizes, own wholes and counted cells' percentages have none in that, or in
  whether rounding is unclear.
- In telling whether rounding is unclear, every heading counts, even one that spans columns or is over the labels.
  "Significant figure" has to be two whole words, with only spaces or a hyphen between. 2.5 and 3.0 end in 5 and 0.
- With `--counts`, `<5` may still be above 4 if it's a percentage, or if the table has a figure with decimals that isn't
  marked as a percentage by its sign or its heading.
- What a small figure may hide is allowed for in finding totals, in judging them and in trying corrections. A small
  subtotal counts as 0 in its total. A gap that needs a small figure above 0 is worded with no amount for rounding.
- Sums that are each within rounding, but can't all be at once, are one error. They're a question if one is an unmarked
  row's, or if a header of small figures could be a row. If the table has other errors, those mismatches are neither
  excused nor blamed until the errors are mended.

### What a total adds up
- Rows that begin "Less" are subtracted, and subtraction is never inferred from the figures. Rows after "of which", or
  "o/w" in any letter case, needn't add up. Products and other formulas aren't checked.
- Rows such as "Average" are left out. So is a row with a % sign in a column that mostly has none, unless it's found to
  be a total, or is a part of such a total with no bare figure above it in its section.
- A row with such a sign is no total if it has no 100% and its label names a rate, as "Total growth" does. Nor is a row
  of nothing but percentages that only follows another total, or that has no 100%, a label such as "Total margin", and
  figures over 100 above it. A % sign on a total below counted cells leaves their sum `not checked`.
- A total that the layout points to is sure if at least half of its sums add up, or if all are within a tenth. So is a
  plain "Total" of a single column. One that nothing points to is believed only if chance would seldom give so good a
  match. Rule 7 and the next section overrule these.
- Where the parts that the layout points to miss nowhere, a column of zeros counts in their favor.
- A ruled row may be the subtotal of a single figure, if a labeled total then adds up better.
- In a table with small figures, a reading of the layout in which a total misses gives way to one that's sure of more
  totals, and in which none misses.

### When a total is a question
With `--counts`, off by one is a miss here, so what would have been excused may become a question.
- A total that misses is a question in any of these cases:
  - More of its sums would add up if it were read another way. That's with a "Less" row, a statistic or every row before
    it added, or with the rows under a heading such as "Less:" subtracted. It's also without a row that's unlabeled,
    ruled off or unmarked, or without the parts that are indented or ruled off above an unmarked one.
  - One of its parts may or may not be a subtotal.
  - It adds up nowhere, and one of its parts is in question, or has no figure in line with its own.
  - It has one sum, and a line may be a row that wasn't read. That's a heading or a header with a figure that isn't a
    year, a range, a bound or a unit, a second labeled line of header, a row of words, or a row within ten lines that no
    Total or new caption sets apart. Before those, it's a line of the header whose figure over that column, even a
    year, would bring the sum within rounding. In trying a header of small figures, a total of 100 is held to be exact.
  - It lies among its parts, as an average would, unless its heading names a rate or other sums show that it holds
    amounts.
  - It fits only without some of the rows or columns before it. If those are rows that can't be read, only their figures
    are asked about.
- A total that nothing points to is a question if one of its parts is, or if it misses anywhere while a labeled total is.

### Percentages
- A percentage may be a share of a printed total, a ratio of two columns or a change between two. Where a table has
  amounts and a percentage column is none of these, that's a question. A column that isn't marked as percentages needs
  two that a calculator would give, or that rounding leaves within 3 points. It isn't worked out from a column that's
  headed as a rate, unless it's headed so too.
- A percentage is judged apart from the sums. One that's exactly a half, to a trillionth of a point, may be rounded
  either way. One whose whole could be zero, or a change from a negative figure, isn't checked.
- A total of 100 percent is exact. Under a caption that names percentages, a total of 100 and its parts are percentages.
- A total of 100 doesn't make percentages of figures that are all multiples of the step, or of a column whose shares are
  given in a column that's marked as percentages or rates. Nor does it make a total column, or one of its parts, the
  shares of another. A 100 that's added into a larger total is an amount.
- The parts of any total row with a % sign are neither counts nor rounded to a step. Only those of 100% can make a
  percentage column.
- A total of percentages that lies among its parts is a rate. But it's a question if they make 100 or it is 100,
  provided that its row or column has no other such total, or one that adds up to 100. The word "share" in a heading
  gets a total of 100 that question too, even if other sums show that the column adds up.

### Sections
- Parts that make 100 may be shares of a section whose own percentage is below 100. That isn't a miss in finding totals,
  and counts for a reading of the layout. A total is a section's if another takes it in, or if a row outside it has a
  percentage too and it's neither a grand total nor the only plain "Total".
- A section's percentage that's exactly the sum of its shares, such as 99.9, is a check that agrees.
- If a column gives too few shares to show that it holds percentages, a section's figure there is a question.
- A section's counted total is `not checked` if the only whole that's found for it is itself.

### Counted cells
- A count or an own whole has no currency or decimal point, and a percentage has no sign. Any may have a footnote's mark.
- "Percentage" and "per cent" say "percent", and "percentile" doesn't. Any % sign in the header or the notes will do,
  even that of "95% CI". A size is the word "n", an equals sign and a whole number.
- A column with a counted cell holds amounts, whatever its heading or the caption says, and even if it comes to 100. So
  does a total column that takes it in, and a column of zeros beside it.
- A statistic is listed even if its cells aren't figures, as with "61 (52 to 70)". A row that has only a P value heads
  a section, and so does a statistic with rows indented under it.
- An overall total is one that no other takes in, even if it's in question. It has to take in every counted row or
  column, or be labeled a plain or grand total, or else be the only one and have a label such as "Total staff" and no
  parts indented under it. If there are several, each is the whole for its own parts.
- A group is made of the rows directly under a line. Its sum leaves out a plain figure such as "Missing 5", a small
  figure, a cell with its own whole, and a subtotal of the group. A plain 0 or a dash counts as one of its two rows, and
  a small figure doesn't. The sum has the rounding of all its counts.
- A total row's percentage is judged against its column's whole, unless it misses that and fits another. One that only
  equals the sum of its parts' is a check that agrees.
- A percentage whose own row has no whole, or whose whole could be zero, is listed as `not checked`.
- A column whose counted cells are all in groups, or all have their own wholes, gets no `read as`.
- Questions on columns come before those on rows.

### Unmarked rows
- A row with no label isn't unmarked. Nor is one whose percentages are all 100, even by rounding.
- A row's sum misses if it's beyond rounding in any column, counted or not, unless that holds rates and the row lies
  among its parts. With `--counts`, off by one is a miss. A list after "of which" that misses is only included.
- Rows that are indented under a later heading aren't indented below the row.
- Each breakdown of a row is judged by itself, and only the first that misses is asked about. The row then counts as any
  total in question does.
- Where a row turns out to be ordinary, a total that took it in takes in its supposed parts too. One that only the
  figures point to keeps its parts, if it's unmarked itself or those rows all lie beyond them. It's still the whole for
  those rows.

### Corrections
- A failing percentage that has a cell to itself counts as a failing row.
- A correction repairs a sum if it brings it within rounding. The one that leaves the smallest gaps is offered first,
  and the rest are listed after it.
- None is offered that would leave its sums impossible together, apart from sums that share a figure with another error.
- Only digits are corrected, so a sign, a decimal point or a dash never is.
