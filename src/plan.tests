import ./samples { grid_of, report_on }

// Counts what's planned for a table.
fn counts(text: Str) -> Text {
  grid = grid_of(text)
  rounded = precision.of(grid, "", false)
  plan = make(structure.infer(grid, rounded), rounded)
  kinds = [
    ("down", plan.checks.count(check => check is :sum(_, :down))),
    ("across", plan.checks.count(check => check is :sum(_, :across))),
    ("shares", plan.checks.count(check => check is :share(_))),
    ("asked", plan.averages.size),
    ("incomplete", plan.incomplete.size),
    ("rates", plan.rates.size),
  ]
  kinds.filter(((_, count)) => count > 0).map(((kind, count)) => "{count} {kind}").join(", ")
}

test "checks every row and column" {
  expect counts("Item  A  B  Total;a  10  20  30;b  11  22  33;Total  21  42  63")
    == "3 down, 3 across"
  expect counts("Item  All  A  B;a  30  10  20;b  33  11  22") == "2 across"
}

test "a sum with a withheld figure can't be checked" {
  expect counts("a  10  20;b  11  n.a.;Total  21  42") == "1 down, 1 incomplete"
}

test "a column that averages is a question, unless its heading explains it" {
  expect counts("Item  N  Age;a  10  30;b  11  50;Total  21  40") == "1 down, 1 asked"
  expect counts("Item  N  Mean age;a  10  30;b  11  50;Total  21  40") == "1 down, 1 rates"
}

test "a column that's part of a row's total isn't taken for an average" {
  expect counts("Item  A  B  Total;a  90  20  30;b  11  22  33;Total  21  42  63")
    == "3 down, 3 across"
}

test "shares of a total add up, and ratios don't" {
  expect counts("a  200  20%;b  800  80%;Total  1,000  100%") == "2 down, 2 shares"
  expect counts("a  150  600  25%;b  330  500  66%;Total  480  1,100  44%")
    == "2 down, 3 shares, 1 rates"
}

test "shares of a subtotal don't add up to its own share" {
  table = """
    N        400   40%
      a      100   25%
      b      300   75%
    S        600   60%
      c      120   20%
      d      480   80%
    Total  1,000  100%
    """
  expect counts(table) == "4 down, 6 shares, 2 rates"
}

test "a row of percentages is checked if it should make 100" {
  table = """
    Item      A    B  Total
    a        10   30     40
    b        10   50     60
    Share   20%  80%   100%
    Growth   5%   9%    12%
    """
  expect counts(table) == "3 across"
}

test "a price is added in only if the figures say so" {
  expect counts("Item  Price  Tax  Total;a  100  20  120;b  250  50  300") == "2 across"
  expect counts("Item  A  B  Mean  Total;a  100  20  60  120;b  250  50  150  300") == "2 across"
}

test "only a total of 100 under the word share is asked about, and other rates are left alone" {
  expect counts("Item  Share;a  450;b  35;Total  100") == "1 asked"
  expect counts(
    each(
      "Item  Share;a  450;b  35;Total  120",
      "Item  Share;a  100;b  100;Total  100",
      "Item  Index;a  450;b  35;Total  100",
    )
  ) == "1 rates"
  expect counts("Item  Share;a  45;b  35;Total  100") == "1 down"
}

test "a subtotal of 100 percent may be rounded" {
  expect report_on("Item  %;a  50;b  49;Subtotal  100;c  0.3;Total  100", are_counts: false)
    .contains("is justified")
}

test "percentages that the caption names aren't exact counts" {
  table = "Table 1. Percentage of homes by fuel;Gas  33;Oil  33;Coal  33;Total  100"
  expect report_on(table, are_counts: true).contains("is justified")
}
