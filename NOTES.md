# Notes

## Open questions about the spec
- Which way do exact halves round? A manuscript seldom says. They're taken to go away from zero, so
  2 + 2 + 2 = 8 isn't excused, though rounding halves to even could produce it.
- Should a correction be offered where no row crosses, as in a table of one column? The spec offers
  them only at a crossing, so none is.

## Rules that must always hold
1. Rounding is never blamed unless there are unrounded figures that would print as these do, and
   that make the sums come out exactly, all at the same time.
2. A sum whose figures were honestly rounded is never called an error.
3. A suggested correction repairs every failing sum that contains its cell, and breaks no other.
4. A suggested correction changes one digit or swaps two neighbors, in a cell where a failing row
   crosses a failing column.
5. When the structure is a guess, I get a question, and not an error or a correction.
6. My manuscript is never changed.
