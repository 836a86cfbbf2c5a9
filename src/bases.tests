import ./samples { grid_of }

// Says what its last column is.
fn last_column(table: Str) -> Text {
  grid = grid_of(table)
  rounded = precision.of(grid, "", false)
  columns = infer(grid, rounded, outline.infer(items.of_rows(grid, rounded)))
  match columns[columns.size - 1] {
    :amounts => "amounts"
    :unexplained(_) => "unexplained"
    :explained(found) => match found.basis {
      :share_of_column(column, scope) => "{column} of {scope}"
      :ratio(part, whole) => "{part} of {whole}"
      :change(from, to) => "{from} to {to}"
    }
  }
}

test "shares of a total are found with or without a heading" {
  expect last_column("Item  N  {each("%", "P")};a  200  20;b  300  30;c  500  50;Total  1,000  100")
    == "0 of top_total"
}

test "a misprint in a part, a percentage or the total doesn't hide the basis" {
  expect last_column(
    each(
      "a  900  20%;b  300  30%;c  500  50%;Total  1,000  100%",
      "a  200  26%;b  300  30%;c  500  50%;Total  1,000  100%",
      "a  200  20%;b  300  30%;c  500  50%;Total  1,900  100%",
    )
  ) == "0 of top_total"
}

test "shares may be of the nearest total" {
  expect last_column(
    "N  400  40%;  a  100  25%;  b  300  75%;S  600  60%;  c  120  20%;  d  480  80%;Total  1,000  100%"
  ) == "0 of nearest_total"
}

test "shares may be of a first row that isn't a total" {
  expect last_column("Sales  800  100%;Wages  200  25%;Rent  80  10%") == "0 of marked_row"
}

test "a percentage may compare two columns" {
  expect last_column("a  150  600  25.0%;b  330  500  66.0%") == "0 of 1"
  expect last_column("a  600  750  25.0%;b  500  450  -10.0%") == "0 to 1"
}

test "percentages that match nothing are unexplained" {
  expect last_column("a  200  7%;b  300  9%;Total  500  8%") == "unexplained"
}

test "amounts that happen to come to 100 are amounts" {
  expect last_column("a  200  70;b  300  30;Total  500  100") == "amounts"
}

test "amounts that add up aren't taken for a percentage that they match by chance" {
  expect last_column("a  600  750  25;b  500  450  -10;Total  1,100  1,200  15") == "amounts"
}

test "figures so short that they could be any percentage aren't taken for one" {
  expect last_column("a  0  0  2;b  1  2  1;c  1  1  1;d  1  1  1;Total  -3  -4  -1") == "amounts"
  expect last_column("Item  A  B  Rate;a  1  1  2;b  2  2  3;c  1  1  7;d  2  2  5;e  90  9  4")
    == "amounts"
}

test "short counts still explain the percentages that they give exactly" {
  expect last_column("Item  N  Share;a  1  33;b  1  33;c  1  33;Total  3  100") == "0 of top_total"
}
