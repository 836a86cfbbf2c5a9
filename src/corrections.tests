import ./rounding { Sum, Term }
import ./samples { report_on }

// A table of two by two, with totals both ways.
fn checks_of_square() -> List<Check> {
  [0, 1, 2][..].flat_map(n => [
    Check.sum(
      Sum { total: 3 * n + 2, parts: [Term { cell: 3 * n }, Term { cell: 3 * n + 1 }] },
      :across,
    ),
    Check.sum(Sum { total: 6 + n, parts: [Term { cell: n }, Term { cell: 3 + n }] }, :down),
  ])
}

const as_printed = Precision { step: none, are_counts: false, has_negatives: true }

fn suggestions(table: Str) -> List<Text> {
  figures = table.words().map(word => figure.parse(word) else panic("the test has only figures"))
  var ranges = figures.map(each => as_printed.range_of(each, :amount)), found = List<Text>()
  for cell in crossings(checks_of_square(), ranges) {
    for correction in for_cell(
      cell,
      figures[cell],
      checks_of_square(),
      edit ranges,
      as_printed,
      :amount,
    ) {
      found.push("{cell}: {correction.figure.text}")
    }
  }

  found
}

test "undoes a swap or a wrong digit, in a part or a total" {
  expect suggestions("152 200 325  300 400 700  425 600 1025") == ["0: 125"]
  expect suggestions("125 200 325  300 400 700  425 600 1725") == ["8: 1025"]
}

test "lists each digit that rounding allows" {
  expect suggestions("129 200 325  300 400 700  425 600 1025") == ["0: 124", "0: 125", "0: 126"]
}

test "offers nothing that would repair only the row or only the column" {
  expect suggestions("155 200 325  300 400 700  435 600 1035").is_empty()
}

test "offers nothing for two slips in one figure" {
  expect suggestions("345 200 325  300 400 700  425 600 1025").is_empty()
}

test "offers nothing where only a column fails" {
  expect suggestions("125 200 325  300 400 700  435 600 1035").is_empty()
}

test "the correction that leaves the smallest gaps comes first, and the others follow" {
  expect report_on(
    "Item  A  B  Total;a  129  200  325;b  300  400  700;Total  425  600  1,025",
    are_counts: false,
  )
    .contains(
      "should 129 be 125 (one digit changed)? That repairs every failing sum it is in. So would 124 or 126."
    )
}

test "digits may have been swapped across a no-break or thin space" {
  table = """
    Item       A      B   Total
    a      2_134  2_000   3_234
    b      3_000  4_000   7_000
    Total  4_234  6_000  10_234
    """
  space = each("\u{a0}", "\u{2009}", "\u{202f}")
  expect report_on(table.replace("_", space), are_counts: false)
    .contains("be 1{space}234 (two digits swapped)")
}

test "a correction that leaves its sums impossible together isn't offered beside another error" {
  table = """
    Item       A    B  Total
    a         10   50     60
    b         10   50     60
    c         10   50     60
    d         10   50     60
    Subtotal  42  200    242
    e         10   50     60
    Total     59  250    302
    f          1    1      9
    """
  text = report_on(table, are_counts: false)
  expect text.contains("should 59 be 52 (one digit changed)?") and not text.contains("53")
}
