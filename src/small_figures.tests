// Small figures such as <5 have a say at every stage, so these tests go through the whole report.
import ./report
import ./samples { report_on }

type Offset = Int where -12 <= it <= 12
type Smalls = Int where 1 <= it <= 3

// A small figure counts as 0, as a dash does. What it may hide is worked out by hand.
test "a small figure gets the report that a dash would, unless only what it hides closes the gap" (
  offset: Offset,
  smalls: Smalls,
  is_subtracted: Bool,
  are_counts: Bool,
) {
  rows = "{if is_subtracted { "Less c" } else { "c" }}  <3\n".repeat(smalls)
  table = "a  420\nb  385\n{rows}Total  {805 + offset}"
  found = report.of(table, are_counts)
  with_dashes = report.of(table.replace("<3", "-"), are_counts)

  // Each count hides up to 2. Otherwise it's nearly 3, and the other figures are rounded too.
  hidden = if is_subtracted { -offset } else { offset }
  room = if are_counts { 2 * smalls } else { 3 * smalls + 1 }
  if with_dashes.errors > 0 and 0 <= hidden <= room {
    expect found.errors == 0 and found.questions == 0
    expect found.text.contains("The gap is {hidden}, and rounding can explain it if a small figure")
  } else if with_dashes.errors > 0 and is_subtracted and 0 <= offset <= room {
    // As with any row that begins "Less", it's a question if adding it would mend the total.
    expect found.errors == 0 and found.questions == 1 and found.text.contains("adds up better with")
  } else {
    expect found.text == with_dashes.text
  }
}

test "a small figure has to stand for one amount in all of its sums" {
  table = """
    Port  A  B  Total
    a  120  <5  124
    b  310  132  442
    Total  430  {each(133, 134)}  566
    """
  text = report_on(table, are_counts: true)
  expect text.contains("ERROR: ") and not text.contains("rounding: ")
}

test "a small subtotal isn't checked, but is a part of the total" {
  table = """
    a         <1
    b         <1
    Subtotal  <1
    c         20
    d         30
    Subtotal  50
    Total     55
    """
  text = report_on(table, are_counts: false)
  expect text.contains(`not checked: "Subtotal" (line 3), as its sum needs a figure`)
  expect text.contains(`ERROR: "Total" (line 7) is 55, but the sum of lines 3, 6 is 50.`)
}

test "a small figure is neither the part nor the whole of a percentage" {
  table =
    "Item  Won  Played  %;a  3  12  25;b  {each("<5  20", "2  <5")}  90;c  9  20  45;d  7  10  70"
  expect report_on(table, are_counts: false).contains("3 checks made. They agree exactly.")
}

test "a small percentage leaves room in a total of 100, but only up to its limit" {
  expect report_on("Item  %;a  60.0;b  39.5;c  <0.5%;Total  100.0", are_counts: false)
    .contains("is justified")
  expect report_on("Item  %;a  60.0;b  39.4;c  <0.5%;Total  100.0", are_counts: false)
    .contains("ERROR: ")
}

test "a small figure has no say in the step, or in whether rounding is unclear" {
  table = """
    a      1,200
    b         <7
    c         <7
    d         <7
    e        300
    Total  1,600

    To the nearest 100.
    """
  stepped = report_on(table, are_counts: false)
  expect stepped.contains("rounded to the nearest 100") and stepped.contains("is justified")
  expect report_on("a  15;b  <3;c  40;Total  70;;To the nearest pound.", are_counts: false)
    .contains("How were the")
  expect report_on("a  20;b  <5;c  20;Total  50;;To the nearest pound.", are_counts: false)
    .contains("ERROR: ")
}

test "a column of small figures and zeros doesn't make errors of a total that adds up nowhere else" {
  text =
    report_on("Item  A  B  D;a  100  200  <1;b  300  400  0;Total  410  620  0", are_counts: false)
  expect text.ends_with("0 errors, 1 question.\n")
}

test "subtotals aren't blamed for adding up small figures on their other side by chance" {
  table = each(
    """
      N total  <10
      a        <10
      b        <10
      S total  <10
      c        <10
      d        <10
      W total   21
      e          0
      f         18
      g        <10
      Total     38
      """,
    """
      N total  10
      a        <5
      b         7
      S total  17
      c        16
      d        <5
      E total  <5
      e        <5
      f        <5
      g        <5
      h         0
      W total   7
      i        <5
      j        <5
      Total    38
      """,
    """
      a            <3
      b             9
      c             0
      Subtotal     10
      d            <3
      e             0
      f             0
      Subtotal     <3
      g            <3
      h            <3
      i             0
      j            <3
      Subtotal      5
      k            <3
      l             0
      Subtotal     <3
      Grand total  19
      """,
  )
  expect report_on("Item  N;{table}", are_counts: true).ends_with("0 errors, 0 questions.\n")

  // With no header, the first line is taken for one, which may raise a question.
  expect report_on(table, are_counts: true).contains(" 0 errors")
}

test "a slip beside a small figure isn't lost to a reading that has fewer totals" {
  table = """
    North        30
      a          30
      b          <1
    South        50
      c          20
      d          30
    Total staff  85
    """
  expect report_on(table, are_counts: false).contains(`ERROR: "Total staff" (line 7) is 85`)
}

test "a small figure is never corrected, even where a failing row crosses a failing column" {
  table =
    "Port  A  B  Total\na  120  <1  127\nb  310  132  442\nc  75  61  136\nTotal  505  200  705"
  found = report.of(table, are_counts: each(false, true))
  expect found.errors == 2 and not found.text.contains("CORRECTION")
}

test "a correction may need a small figure to be above 0" {
  table =
    "Port  A  B  Total\na  254  <5  248\nb  310  132  442\nc  75  61  136\nTotal  630  196  826"
  expect report.of(table, are_counts: true).text.contains("should 254 be 245 (two digits swapped)?")
}
