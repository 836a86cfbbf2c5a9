#!/bin/sh
# Runs the built program, $PROGRAM, in an empty folder.
set -eu

# Runs the program, saves what it prints in the files out and err, and checks its exit code.
expect_exit() {
  expected=$1
  shift
  code=0
  timeout "${seconds:-0}" "$PROGRAM" "$@" > out 2> err || code=$?
  [ "$code" = "$expected" ] || { echo "$*: exited with $code, not $expected: $(cat err)"; exit 1; }
}

expect_text() {
  grep -qF -- "$2" "$1" || { echo "expected '$2' in $1, which ends: $(tail -n 5 "$1")"; exit 1; }
}

# Prints an honestly rounded table with ten columns and this many rows. The second argument is
# added to the first figure.
table() {
  awk -v rows="$1" -v slip="$2" 'BEGIN {
    printf "Place"
    for (c = 1; c <= 10; c++) printf "\tKind %d", c
    print "\tTotal"
    state = 1
    for (r = 1; r <= rows; r++) {
      printf "Town %d", r
      across = 0
      for (c = 1; c <= 10; c++) {
        state = state * 16807 % 2147483647
        value = (r == 1 && c == 1) ? 123400 : state % 500000
        across += value
        down[c] += value
        printf "\t%d", (value + 50) / 100 + (r == 1 && c == 1) * slip
      }
      all += across
      printf "\t%d\n", (across + 50) / 100
    }
    printf "Total"
    for (c = 1; c <= 10; c++) printf "\t%d", (down[c] + 50) / 100
    printf "\t%d\n\n", (all + 50) / 100
  }'
}

table 5000 0 > long
expect_exit 0 long
expect_text out '5,012 checks made. A note about rounding is justified.'

table 1000 900 > slip
cp slip before
expect_exit 1 slip
expect_text out 'should 2134 be 1234 (two digits swapped)?'
cmp slip before

echo 'Figures are given to 4 significant figures.' >> slip
expect_exit 3 slip
expect_text out '1 table, 0 errors, 2 questions.'

# Each slip fails its row, and is small enough for its column's rounding to hide.
seconds=20
for rows in 500 2000; do
  for slip in 9 -9 30 -90 200; do
    table "$rows" "$slip" > hidden
    expect_exit 1 hidden
    expect_text out '1 table, 1 error, 0 questions.'
  done
done
seconds=0

table 30 0 > one
for _ in $(seq 500); do cat one; done > book
expect_exit 0 < book
expect_text out '500 tables, 0 errors, 0 questions.'

# Prints a table with each figure below this limit as a small figure, such as <500.
with_small() {
  awk -F '\t' -v OFS='\t' -v limit="$1" '{
    for (c = 2; NR > 1 && c <= NF; c++) if ($c + 0 < limit) $c = "<" limit
    print
  }'
}

table 5000 0 | with_small 500 > small
expect_exit 0 small
expect_text out '5,012 checks made. A note about rounding is justified.'

table 1000 900 | with_small 5 > small
expect_exit 1 small
expect_text out 'should 2134 be 1234 (two digits swapped)?'

# Prints a table of counts with their percentages, with this many rows indented under one line. The
# second argument is added to the first count, and the third to each column's size.
counted() {
  awk -v rows="$1" -v slip="$2" -v missing="$3" 'BEGIN {
    state = 1
    for (r = 1; r <= rows; r++) for (c = 1; c <= 10; c++) {
      state = state * 16807 % 2147483647
      count[r, c] = (r == 1 && c == 1) ? 1234 : state % 5000
      count[r, 11] += count[r, c]
      size[c] += count[r, c]
      size[11] += count[r, c]
    }
    printf "|Place, n (%%)"
    for (c = 1; c <= 11; c++) printf "|%s (n=%d)", c == 11 ? "Total" : "Kind " c, size[c] + missing
    print "|\n|Towns|"
    for (r = 1; r <= rows; r++) {
      printf "|  Town %d", r
      for (c = 1; c <= 11; c++)
        printf "|%d (%.4f)", count[r, c] + (r == 1 && c == 1) * slip, 100 * count[r, c] / size[c]
      print "|"
    }
  }'
}

counted 5000 0 0 > counts
expect_exit 0 --counts counts
expect_text out '60,000 checks made. They agree exactly.'

counted 1000 900 0 > counts
expect_exit 1 --counts counts
expect_text out 'should 2134 be 1234 (two digits swapped)?'

counted 1000 0 500000 > counts
expect_exit 0 --counts counts
expect_text out 'lines 3-1002 in column "Kind 1'

# Prints this many classes of two events each, in ten columns, and a total. One patient has both
# events of each class. The second argument says whether a class is above its events or below them.
classes() {
  awk -v classes="$1" -v place="$2" '
  function row(label, kind, k) {
    printf "|%s", label
    for (c = 1; c <= 10; c++) printf "|%d (%.4f)", count[k, c, kind], 100 * count[k, c, kind] / size[c]
    print "|"
  }
  BEGIN {
    state = 1
    for (k = 1; k <= classes; k++) for (c = 1; c <= 10; c++) {
      for (e = 1; e <= 2; e++) {
        state = state * 16807 % 2147483647
        count[k, c, e] = 1 + state % 5000
      }
      size[c] += count[k, c, 0] = count[k, c, 1] + count[k, c, 2] - 1
    }
    printf "|Event, n (%%)"
    for (c = 1; c <= 10; c++) printf "|Site %d", c
    print "|"
    for (k = 1; k <= classes; k++) {
      if (place == "above") row("Class " k, 0, k)
      row("  Mild", 1, k)
      row("  Severe", 2, k)
      if (place == "below") row("Class " k, 0, k)
    }
    for (c = 1; c <= 10; c++) count[0, c, 0] = size[c]
    row("Total", 0, 0)
  }'
}

classes 1666 above > events
expect_exit 3 --counts events
expect_text out '1 table, 0 errors, 1,666 questions.'

classes 1666 below > events
expect_exit 3 --counts events
expect_text out '1 table, 0 errors, 1 question.'

# Prints this many sections of two towns under bounds and bands, with each town's share of its
# section. Its subtotal's label wraps. The second argument is the label of a last row of 100%.
sections() {
  awk -v sections="$1" -v last="${2:-}" 'BEGIN {
    print "Area\t<18\tShare\t65+\tShare"
    state = 1
    for (k = 1; k <= sections; k++) for (t = 1; t <= 2; t++) for (c = 1; c <= 2; c++) {
      state = state * 16807 % 2147483647
      sum[k, c] += count[k, t, c] = 1000 + state % 5000
      all[c] += count[k, t, c]
    }
    for (k = 1; k <= sections; k++) {
      for (t = 1; t <= 2; t++) {
        printf "Town"
        for (c = 1; c <= 2; c++) printf "\t%d\t%.3f", count[k, t, c], 100 * count[k, t, c] / sum[k, c]
        print ""
      }
      printf "Total, rural\n  county"
      for (c = 1; c <= 2; c++) printf "\t%d\t%.3f", sum[k, c], 100 * sum[k, c] / all[c]
      print ""
    }
    if (last != "") printf "%s\t%d\t100%%\t%d\t100%%\n", last, all[1], all[2]
  }'
}

sections 1666 > shares
expect_exit 0 --counts shares
expect_text out '9,996 checks made. They agree exactly.'

sections 500 'Grand total' > shares
expect_exit 0 --counts shares
expect_text out '1 table, 0 errors, 0 questions.'

printf 'a  1\n\377\n' > binary
expect_exit 2 binary
expect_text err "isn't UTF-8"
