// These tests are on which rows and columns are added up, in tables that have totals both ways.
import ./samples { report_on }

test "percentages that make 100 in each row aren't added down" {
  signs = each("Yes  No  Total", "Yes %  No %  Total %")
  table = """
    Sex  {signs}  Base
    Men  45  55  100  512
    Women  50  50  100  498
    All  47  53  100  1,010
    """
  text = report_on(table, are_counts: false)
  expect text.contains("4 checks made. They agree exactly.")
}

test "percentages that make 100 in each column aren't added across" {
  table = "Answer  Men  Women  All;Yes  45  50  47;No  55  50  53;Total  100  100  100"
  expect report_on(table, are_counts: false).contains("3 checks made. They agree exactly.")
  expect report_on("{table};Base  512  498  1,010", are_counts: false)
    .contains("4 checks made. They agree exactly.")
}

test "a total of means beside a total of counts is never an error" {
  table = """
    Sex    Food  Rent  Total  Homes
    Men      45   355    400    512
    Women    55   305    360    498
    All      50   330    380  1,010
    """
  text = report_on(table, are_counts: false)
  expect text.contains("0 errors")
}

test "an invoice's total column isn't a sum, though one row nearly is" {
  table = """
    Item   Qty  Unit price  Total
    Bolts   10        2.50  25.00
    Nuts     4        1.25   5.00
    Total   14           -  30.00
    """
  text = report_on(table, are_counts: false)
  expect text.contains("0 errors, 0 questions")
}

test "totals of 100 that are added into a larger one are amounts, and may be rounded" {
  table = "Place  A  B  Total;a  50  50  99;b  50  50  100;Total  100  100  199"
  expect report_on(table, are_counts: false).ends_with("0 errors, 0 questions.\n")
}
