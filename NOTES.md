# Notes

## Rules that must always hold
1. Rounding is never blamed unless there are unrounded figures that would print as these do, and
   that make the sums come out exactly, all at the same time. Those are all the sums that are
   excused, and all that add up as printed.
2. A sum whose figures were honestly rounded is never called an error. That includes amounts that
   were rounded to the one step that their notes give. Halves are taken to round away from zero, and a
   printed 0 isn't below zero in a table with no negative figure. It also includes a sum with a small
   figure, such as `<5`, whatever amount from 0 up to that limit it stands for.
3. A suggested correction repairs every failing sum that contains its cell, and breaks no other.
4. A suggested correction changes one digit or swaps two neighbors, in a cell where a failing row
   crosses a failing column. A failing percentage in a counted cell also crosses any failing sum that
   holds its count or its whole, at that figure. There's none without a crossing, and none of a size,
   an own whole or a counted cell's percentage.
5. When the structure is a guess, I get a question, and not an error or a correction. A share of a
   total that's in question is still checked, when enough rows agree with the printed total.
6. A cell such as `70 (58.3)` never brings a negative figure into a sum, whatever separates the columns.
7. If a total's two or more sums are all beyond rounding, none is called an error. A sum of nothing
   but zeros, dashes and blanks, its total included, doesn't count, either as one of the two or as one
   that adds up. A sum in another of the total's breakdowns does.
8. My manuscript is never changed.
9. A table whose rounding is unclear never gets an error or a correction. README.md says when it is.
10. Whatever would have been an error there is still shown to me, and the exit code isn't 0.
11. No counted cell's percentage is passed over in silence. It's checked, asked about, or listed as
    `not checked`, if only with its row or column.
12. If a column's percentages were all honestly worked out from its size, its overall total or each
    row's overall total, none is called an error.
13. That an unmarked row isn't the sum of other rows never gives an error or a correction. A row is
    unmarked if it has a counted cell whose percentage isn't 100, and a label that doesn't suggest a total.
14. No other total becomes an error just because an unmarked row isn't taken for its subtotal. If
    that's why it misses, I get a question.
15. A small figure is never itself corrected.
16. A column's heading never excuses a gap.
17. A `100%` never hides a wrong total in its row.
18. Honest shares within sections are never errors, with or without a grand total.

## Other rules
Precision:
- A figure is good to half of its last printed digit. Trailing zeros count as digits, unless the
  table's notes give a step, as in "nearest 100", and most whole figures are multiples of it. Zeros,
  and figures in columns headed as percentages, don't count. Other figures do, even if they aren't
  amounts, such as ages. If several steps pass, the smallest is used.
- A table's notes are its caption and the lines under that, the paragraph below the table, and any
  paragraphs straight after that which each begin with Note, Notes, Source or Sources, in any case.
  The first other paragraph, caption or table ends them. A title right above a table is part of it.
  The paragraph below is a note whatever it's about.
- A step follows any "nearest", and perhaps a currency sign. It's a whole number in digits, or five,
  ten, twenty, twenty-five, fifty, hundred, thousand, million or billion. Each hundred, thousand,
  million or billion that follows multiplies it. Punctuation or a new paragraph ends it.
- A step is ignored if it's 1, has a decimal point, or is followed by %, percent, per cent or
  percentage.
- In telling whether rounding is unclear, every heading counts, even one that spans columns or is over
  the labels. "Significant figure" has to be two whole words, with only spaces or a hyphen between. A
  figure ends in its last printed digit, so 2.5 and 3.0 end in 5 and 0.
- A total of 100 doesn't make percentages of figures that are all multiples of the step, or of a
  column whose shares are given in a column that's marked as percentages or rates. Nor does it make a
  total column, or one of its parts, the shares of another. A 100 that's added into a larger total is
  an amount.
- A dash or a blank part is exactly nothing. A sum with a mark such as n/a or x isn't checked.
- Under a caption that names percentages, a total of 100 and its parts are percentages.
- A total of 100 percent is exact.
- The parts of any total row with a % sign are neither counts nor rounded to a step. Only those of 100% are
  read as if they had the sign, and so can make a percentage column.
- Each percentage is judged by itself against its part and its whole, and not together with the sums
  or the other percentages. One that's exactly a half, to a trillionth of a point, may be rounded either
  way. One whose whole could be zero, or a change from a negative figure, isn't checked.
- Sums that are each within rounding, but can't all be at once, are one error. If the table has other
  errors, those mismatches are neither excused nor blamed until the errors are mended.

Structure:
- Two figures in parentheses, such as `(2,951) (2,702)`, are two cells even if one space parts them.
- A cell such as `70/120 (58.3)` is never split, even in a table that has no counted cells.
- A label that lines up with the second label of a row above isn't indented, since the first was only
  left blank.
- A line with a cell such as `70 (58.3)` is a row, unless it's ruled off at the top or names years.
  In a table with counted cells, such a header is listed as `not checked`, unless its parentheses hold
  single digits after years, as in "2024 (1)". A year with a decimal or a % sign beside it is a count.
- A line below the first isn't ruled off as a header if there's a rule above it too, or a total comes next.
- A total row or column with two or more sums, all beyond rounding, is a question however close it
  comes. `--counts` has no say in that. Subtraction is never inferred from the figures.
- Any other total that the layout points to is sure if at least half of its sums add up, or if all are
  within a tenth. A plain "Total" of a single column is sure too, unless it looks like an average. So
  it can be an error, though it may be a net figure.
- Where the parts that the layout points to miss nowhere, a column of zeros counts in their favor.
- A ruled row may be the subtotal of a single figure, if a labeled total then adds up better.
- A total that nothing points to is believed only if chance would seldom give so good a match. It's a
  question if one of its parts is, or if it misses anywhere while a labeled total is in question.
- A total that misses is a question if one of its parts may or may not be a subtotal. One that adds up
  nowhere is a question if any of its parts is.
- A total that adds up nowhere is a question if one of its parts has no figure in line with its own.
- A total whose only sum misses is a question if a line may be a row that wasn't read. That's a
  heading or a header with a figure that isn't a year, a range, a bound or a unit, a second labeled line of
  header, a row of words, or a row within ten lines that no Total or new caption sets apart.
  It's also a line of the header whose figure over that column, even a year, would bring the sum within
  rounding if it were added. Then that's the line that's asked about.
- A total's label that wraps may be any that suggests a total, even "All staff". It also joins figures with no
  label right below it. A blank line or a rule between the two lines keeps them apart.
- A footnote's mark after a label, as in "Total [a]" or "Total1", isn't part of it.
- A total that fits only without some of the rows or columns before it is a question. If those are rows that
  can't be read, only their figures are asked about.
- A total that lies among its parts may be an average, and is a question, unless its heading names a
  rate or other sums show that it holds amounts.
- A total of percentages that lies among its parts is a rate. But it's a question if they make 100 or
  it is 100, provided that its row or column has no other such total, or one that adds up to 100.
- Parts that make 100 may be shares of a section whose own percentage is below 100. That isn't a miss in
  finding totals, and counts for a reading of the layout. A total is a section's if another takes it in, or
  if a row outside it has a percentage too and it's neither a grand total nor the only plain "Total".
- A section's own percentage is still queried if another section prints 100, since they can't both be shares of
  one whole. So is that of a table's only section, since it may be the table's total.
- A section's percentage that's exactly the sum of its shares, such as 99.9, is a check that agrees.
- If a column gives too few shares to show that it holds percentages, a section's figure there is a question.
- Under a heading with the word "share", a total of 100 that lies among its parts gets that question
  just as it would under "Share (%)", even if other sums show that the column adds up.
- Rows that begin "Less" are subtracted. Rows after "of which" needn't add up. Rows such as "Average"
  or "% of total" are left out of totals. Products and other formulas aren't checked.
- A row with a % sign in a column that mostly has none is left out too, unless it's found to be a total, or
  is a part of such a total with no bare figure above it in its section.
- A % sign on a total below counted cells leaves their sum `not checked`.
- A label that begins with the word "o/w", in any letter case, means "of which".
- A total that misses is a question if more of its sums would add up with such a row added, with every
  row before it added, with the rows under a heading such as "Less:" subtracted, or without a row
  that's unlabeled or ruled off.
- With `--counts`, a total that's off by one misses, for all these rules but the one on two or more
  sums. So what would have been excused may become a question, and not only an error.
- A percentage may be a share of a printed total, a ratio of two columns or a change between two.
  Where a table has amounts and a percentage column is none of these, that's a question. A column that
  isn't marked as percentages needs two that a calculator would give, or that rounding leaves within 3
  points. It isn't worked out from a column that's headed as a rate, unless it's headed so too.

Counted cells:
- A count or an own whole has no sign, currency or decimal point, and a percentage has no sign. Any of
  them may have a footnote's mark.
- "Percentage" and "per cent" say "percent", and "percentile" doesn't. Any % sign in the header or the
  notes will do, even that of "95% CI".
- A row with no label isn't indented under any line. Nor are labels that are only set right.
- A column with a counted cell holds amounts, whatever its heading or the caption says, and even if it
  comes to 100. So does a total column that takes it in, and a column of zeros beside it.
- A statistic is listed even if its cells aren't figures, as with "61 (52 to 70)". A row that has only
  a P value heads a section, and so does a statistic with rows indented under it.
- A size is the word "n", an equals sign and a whole number. Sizes and own wholes have no say in
  choosing a step, or in whether rounding is unclear. Nor do the percentages.
- An overall total is one that no other takes in, even if it's in question. It has to take in every
  counted row or column, or be labeled a plain or grand total, or else be the only one and have a label
  such as "Total staff" and no parts indented under it. If there are several, each is the whole for
  its own parts.
- A group is made of the rows directly under a line. Its sum leaves out a plain figure such as
  "Missing 5", a cell with its own whole, and a subtotal of the group. A plain 0 or a dash counts as one
  of its two rows. The sum has the rounding of all its counts.
- A total row's percentage is judged against its column's whole if it fits that, and else against the
  first other whole that it fits. One that only equals the sum of its parts' is a check that agrees.
- A cell that would be an error is checked against its section's total instead, if all the section's parts fit
  that. Such a total is `not checked` if the only whole that's found for it is itself.
- A percentage whose own row has no whole, or whose whole could be zero, is listed as `not checked`.
- A column whose counted cells are all in groups, or all have their own wholes, gets no `read as`.
- Questions on columns come before those on rows.

Unmarked rows:
- A row with no label isn't unmarked. Nor is one whose percentages are all 100, even by rounding.
- A row's sum misses if it's beyond rounding in any column, counted or not, unless that holds rates and
  the row lies among its parts.
- Rows that are indented under a later heading aren't indented below the row.
- A list after "of which" that misses is only included, even if it's off by one with `--counts`.
- Each breakdown of a row is judged by itself, and only the first that misses is asked about.
- A row that's in question counts as any such total does: it can be a whole, and can put in question a
  total that takes it in.
- Where a row turns out to be ordinary, a total that took it in takes in its supposed parts too, and is a
  question if it then misses. One that only the figures point to keeps its parts, if it's unmarked
  itself or those rows all lie beyond them. It's still the whole for those rows.
- A total that misses is a question if it adds up better without an unmarked part, or without the parts
  that are indented or ruled off above that one.
- Sums that are impossible together are a question if one of them is an unmarked row's.

Small figures:
- A small figure is `<` and a figure above 0. It counts as 0 in each sum that it's a part of, even if it's
  a subtotal. A sum whose total is one isn't checked. `<0` and `<-1` are marks like n/a.
- It may stand for anything from 0 to just short of its limit, and is never negative. That's allowed for
  in finding totals, in judging them and in trying corrections. So a total that misses is a question if
  it would come out with a small "Less" row added.
- In a table with small figures, a reading of the layout in which a total misses gives way to one that's
  sure of more totals, and in which none misses.
- With `--counts`, `<5` is at most 4, unless it's a percentage or the table has a figure with decimals
  that isn't marked as a percentage by its sign or its heading.
- What rounding is said to explain leaves the small figures at 0. A gap that needs more of them is
  worded as such, with no amount. It's excused, with exit code 0, even with `--counts`.
- A sum of nothing but small figures, zeros, dashes and blanks counts as a sum of zeros, as in rule 7.
- A small figure isn't in a group's sum, or one of its two rows.
- A band has a dash or a plus after a digit, or begins with ≥, ≤, > or <. It may be anywhere among the
  line's cells, but not in its label. `>99` and a cell such as `1.2 (0.8-1.9)` aren't bands. `<2020` among
  years is a year.
- A line of small figures that's labeled as a plain total, a subtotal or a grand total is a row.
- If a line of small figures could be a row, a total of 100 is held to be exact in asking about it, and
  sums that are impossible together are a question.

Corrections:
- A failing percentage that has a cell to itself counts as a failing row.
- A correction repairs a sum if it brings it within rounding. The one that leaves the smallest gaps is
  offered first, and the rest are listed after it.
- None is offered that would leave its sums impossible together, apart from sums that share a figure
  with another error.
- Only digits are corrected, so a sign, a decimal point or a dash never is.
