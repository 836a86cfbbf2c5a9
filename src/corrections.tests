import ./rounding { Sum, Term }

// A table of two by two, with totals both ways.
fn checks_of_square() -> List<Check> {
  [0, 1, 2][..].flat_map(n => [
    Check.sum(
      Sum { total: 3 * n + 2, parts: [Term { cell: 3 * n }, Term { cell: 3 * n + 1 }] },
      :across,
    ),
    Check.sum(Sum { total: 6 + n, parts: [Term { cell: n }, Term { cell: 3 + n }] }, :down),
  ])
}

const as_printed = Precision { step: none, are_counts: false, has_negatives: true }

fn suggestions(table: Str) -> List<Text> {
  figures = table.words().map(word => figure.parse(word) else panic("the test has only figures"))
  var ranges = figures.map(each => as_printed.range_of(each, :amount)), found = List<Text>()
  for cell in crossings(checks_of_square(), ranges) {
    for correction in for_cell(
      cell,
      figures[cell],
      checks_of_square(),
      edit ranges,
      as_printed,
      :amount,
    ) {
      found.push("{cell}: {correction.figure.text}")
    }
  }

  found
}

test "undoes a swap or a wrong digit, in a part or a total" {
  expect suggestions("152 200 325  300 400 700  425 600 1025") == ["0: 125"]
  expect suggestions("125 200 325  300 400 700  425 600 1725") == ["8: 1025"]
}

test "lists each digit that rounding allows" {
  expect suggestions("129 200 325  300 400 700  425 600 1025") == ["0: 124", "0: 125", "0: 126"]
}

test "offers nothing that would repair only the row or only the column" {
  expect suggestions("155 200 325  300 400 700  435 600 1035").is_empty()
}

test "offers nothing for two slips in one figure" {
  expect suggestions("345 200 325  300 400 700  425 600 1025").is_empty()
}

test "offers nothing where only a column fails" {
  expect suggestions("125 200 325  300 400 700  435 600 1035").is_empty()
}
