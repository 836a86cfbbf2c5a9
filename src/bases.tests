import ./samples { grid_of, report_on }

// Says what a table's last column is.
fn last_column(table: Str) -> Text {
  grid = grid_of(table)
  rounded = precision.of(grid, "", false)
  columns = infer(grid, rounded, outline.infer(items.of_rows(grid, rounded)))
  match columns[columns.size - 1] {
    :amounts => "amounts"
    :unexplained(_) => "unexplained"
    :explained(found) => match found.basis {
      :share_of_column(column, scope) => "{column} of {scope}"
      :ratio(part, whole) => "{part} of {whole}"
      :change(from, to) => "{from} to {to}"
    }
  }
}

test "shares of a total are found with or without a heading" {
  expect last_column("Item  N  {each("%", "P")};a  200  20;b  300  30;c  500  50;Total  1,000  100")
    == "0 of top_total"
}

test "a misprint in a part, a percentage or the total doesn't hide the basis" {
  expect last_column(
    each(
      "a  900  20%;b  300  30%;c  500  50%;Total  1,000  100%",
      "a  200  26%;b  300  30%;c  500  50%;Total  1,000  100%",
      "a  200  20%;b  300  30%;c  500  50%;Total  1,900  100%",
    )
  ) == "0 of top_total"
}

test "shares may be of the nearest total" {
  table = """
    N        400   40%
      a      100   25%
      b      300   75%
    S        600   60%
      c      120   20%
      d      480   80%
    Total  1,000  100%
    """
  expect last_column(table) == "0 of nearest_total"
}

test "shares may be of a first row that isn't a total" {
  expect last_column("Sales  800  100%;Wages  200  25%;Rent  80  10%") == "0 of marked_row"
}

test "a percentage may compare two columns" {
  expect last_column("a  150  600  25.0%;b  330  500  66.0%") == "0 of 1"
  expect last_column("a  600  750  25.0%;b  500  450  -10.0%") == "0 to 1"
}

test "percentages that match nothing are unexplained" {
  expect last_column("a  200  7%;b  300  9%;Total  500  8%") == "unexplained"
}

test "amounts that happen to come to 100 are amounts" {
  expect last_column("a  200  70;b  300  30;Total  500  100") == "amounts"
}

test "amounts that add up aren't taken for a percentage that they match by chance" {
  expect last_column("a  600  750  25;b  500  450  -10;Total  1,100  1,200  15") == "amounts"
}

test "figures so short that they could be any percentage aren't taken for one" {
  expect last_column("a  0  0  2;b  1  2  1;c  1  1  1;d  1  1  1;Total  -3  -4  -1") == "amounts"
  table = """
    Item   A  B  Rate
    a      1  1     2
    b      2  2     3
    c      1  1     7
    d      2  2     5
    e     90  9     4
    """
  expect last_column(table) == "amounts"
}

test "short counts still explain the percentages that they give exactly" {
  expect last_column("Item  N  Share;a  1  33;b  1  33;c  1  33;Total  3  100") == "0 of top_total"
}

test "an unmarked column isn't blamed for matching percentages only in part" {
  table = """
    Item       N  Score
    a        200     20
    b        300     30
    c        400     47
    d        100      3
    Total  1,000    100
    """
  expect report_on(table, are_counts: false).contains("2 checks made. They agree exactly.")
}

test "a total that's in question doesn't make percentages of an unmarked column" {
  table = """
    Item    A  B   E
    a      11  0   0
    Less:
    b       0  0   1
    c       0  0   1
    d       0  0   1
    Total  11  0  -3
    """
  expect report_on(table, are_counts: false).ends_with("0 errors, 1 question.\n")
}

test "a source that fits worse doesn't win because its percentages happen to be exact" {
  table = """
    Place        Boys  All  Share
    North total     6   22     41
    a               4   15     27
    b               2    8     14
    South total     8   31     59
    d               0    8     14
    e               3   10     18
    f               2    7     12
    g               2    8     14
    Total          14   53    100
    """
  expect report_on(table, are_counts: false).contains(" 0 errors")
}

test "a percentage of zero, or of a withheld figure, isn't an error" {
  table = each(
    "Item  Won  Played  %;a  3  12  25;b  0  0  0;c  9  20  45;d  7  10  70",
    """
      Item       N    %
      a        200   20
      b       n.a.   30
      c        300   30
      d        200   20
      Total  1,000  100
      """,
  )
  expect report_on(table, are_counts: false).ends_with("0 errors, 0 questions.\n")
}

test "amounts that come to 100 are still amounts if percentages are taken of them" {
  rounded = """
    Place  Men      %
    a       20   19.9
    b       13   13.5
    c        6    5.6
    d       10   10.0
    e       28   28.5
    f       22   22.6
    Total  100  100.0
    """
  caption = each("", "Table 1. Number and percentage;")
  expect report_on("{caption}{rounded}", are_counts: false).ends_with("0 errors, 0 questions.\n")

  counted =
    report_on("Place  Men  %;a  30  30;b  25  25;c  44  44;Total  100  100", are_counts: true)
  expect counted.contains(
    `ERROR: "Total" (line 5) in column "Men" is 100, but the sum of lines 2-4 is 99.`
  )
}

test "amounts that come to 100 aren't percentages of a column that's headed Share" {
  table = """
    Place     Men  Share
    a          16   16.1
    b          17   16.8
    c          17   16.8
    Subtotal   49   49.6
    d          17   16.8
    e          17   16.8
    f          17   16.8
    Subtotal   50   50.4
    Total     100  100.0
    """
  expect report_on(table, are_counts: false).ends_with("0 errors, 0 questions.\n")
}

test "counts that come to 100 aren't percentages that only rounding would give" {
  expect report_on("Item  A  B;a  0  2;b  6  98;Total  6  100", are_counts: true)
    .contains("agree exactly")
}

test "a subtotal that comes to 100 doesn't make amounts the percentages of their own shares" {
  table = """
    Place  Men  Share
    a       21    9.1
    b       15    6.6
    c       27   11.7
    d        7    3.1
    e       28   11.9
    ---
    North  100   42.3

    i        0    0.0
    j        8    3.5
    k       22    9.4
    l        0    0.0
    ---
    South   30   12.9

    p       19    8.3
    q       27   11.4
    r       26   10.9
    s       19    8.0
    t       15    6.2
    ---
    West   105   44.8

    Total  235  100.0
    """
  expect report_on(table, are_counts: false).ends_with("0 errors, 0 questions.\n")
}

test "a column that's headed Total isn't taken for percentages because it comes to 100" {
  table = """
    Place   A   B  Total
    a       8  10     18
    b       8  11     19
    c      11  16     27
    d       9  14     23
    e       7   6     13
    Total  43  57    100
    """
  expect report_on(table, are_counts: false).contains("9 checks made. They agree exactly.")
}

test "a column that's part of a total column isn't taken for percentages because it comes to 100" {
  table = """
    Place    A  B  Total
    a        4  1      5
    b       24  0     24
    c       24  0     24
    d       24  0     24
    e       24  0     24
    Total  100  1    101
    """
  expect report_on(table, are_counts: true).contains("9 checks made. They agree exactly.")
}
