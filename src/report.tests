import ./samples { report_on }

test "a wrong percentage is shown with what rounding allows" {
  text = report_on("a  200  26%;b  300  30%;c  500  50%;Total  1,000  100%", are_counts: false)
  expect text.contains("is 26%, but 200 out of 1,000 is 20%. Rounding allows only 20%.")
  expect text.contains("should 26% be 20% (one digit changed)?")
}

test "sums that can't all be rounding are an error" {
  text = report_on("a  10;b  10;c  10;d  10;Subtotal  42;e  10;Total  53", are_counts: false)
  expect text.contains("ERROR: No unrounded figures satisfy all the sums for lines 5, 7 at once")
  expect not text.contains("rounding:")
}

test "a note on rounding to hundreds is heeded" {
  table = "a  1,200;b  3,400;Total  4,700"
  expect report_on(table, are_counts: false).contains("1 error")
  expect report_on("{table};;Figures are rounded to the nearest 100.", are_counts: false)
    .contains("is justified")
}

test "says what wasn't checked" {
  expect report_on("a  1;b  3;Mean  2;Total  4", are_counts: false)
    .contains("not checked: \"Mean\" (line 3)")
  expect report_on("a  1  x;b  2  3;Total  3  9", are_counts: false)
    .contains("not checked: \"Total\" (line 3) in column 2")
}

test "a label can't control the terminal" {
  expect not report_on("a  1;b  2;Total \u{1b}[2J  3", are_counts: false).has(27)
}

test "percentages that make 100 in each row aren't added down" {
  signs = each("Yes  No  Total", "Yes %  No %  Total %")
  text = report_on(
    "Sex  {signs}  Base;Men  45  55  100  512;Women  50  50  100  498;All  47  53  100  1,010",
    are_counts: false,
  )
  expect text.contains("4 checks made. They agree exactly.")
}

test "percentages that make 100 in each column aren't added across" {
  table = "Answer  Men  Women  All;Yes  45  50  47;No  55  50  53;Total  100  100  100"
  expect report_on(table, are_counts: false).contains("3 checks made. They agree exactly.")
  expect report_on("{table};Base  512  498  1,010", are_counts: false)
    .contains("4 checks made. They agree exactly.")
}

test "a total of means beside a total of counts is never an error" {
  text = report_on(
    "Sex  Food  Rent  Total  Homes;Men  45  355  400  512;Women  55  305  360  498;All  50  330  380  1,010",
    are_counts: false,
  )
  expect text.contains("0 errors")
}

test "an invoice's total column isn't a sum, though one row nearly is" {
  text = report_on(
    "Item  Qty  Unit price  Total;Bolts  10  2.50  25.00;Nuts  4  1.25  5.00;Total  14  -  30.00",
    are_counts: false,
  )
  expect text.contains("0 errors, 0 questions")
}

test "a total that couldn't be split into columns isn't passed over in silence" {
  expect report_on("North 1 2;South 4 5;Total 5 9", are_counts: false)
    .starts_with("QUESTION: Is line 3 a row of a table?")
}

// Pieces of tables, from which most lists make something like one.
table Piece  | text: Str {
  line_break | "\n"
  next_row   | "\na  "
  indented   | "\n  b  "
  total      | "\nTotal  "
  subtotal   | "\nSubtotal  "
  of_which   | "\nof which  "
  less       | "\nLess c  "
  rule       | "\n---\n"
  header     | "\nItem  N  %  Total\n"
  leader     | " .... "
  bar        | "|"
  tab        | "\t"
  space      | " "
  zero       | "0  "
  one        | "1  "
  two        | "2  "
  hundred    | "100  "
  percent    | "50%  "
  negative   | "(3)  "
  dash       | "—  "
  withheld   | "n;a  "
  small      | "<5  "
  year       | "2023  "
  huge       | "999999999999999999  "
  tiny       | "0.000000001  "
  counted    | "1 (50%)  "
  zero_of    | "0 (0%)  "
  own_whole  | "1;2 (50%)  "
  summary    | "\nMean (SD)  "
  sized      | "\nItem  n=2  P  Total\n"
}

test "anything like a table gets a report" (pieces: List<Piece>, are_counts: Bool) {
  found = of(pieces.map(piece => piece.text).join(""), are_counts)
  expect found.text.count("  ERROR: ") == found.errors
  expect found.text.count("QUESTION: ") == found.questions
  expect found.errors > 0 or not found.text.contains("CORRECTION")
}

expect report_on("  b  ;---;|0.000000001", are_counts: false).ends_with("0 errors, 0 questions.\n")

test "counts with their percentages aren't said to be justified" {
  text = report_on("Group  n (%);a   70 (48.3);b   50 (51.6);Total  120 (100.0)", are_counts: false)
  expect text.contains("What is the whole for the percentages") and not text.contains("justified")
}

test "a sum that adds up as printed still limits the others after it has been in a conflict" {
  text = report_on(
    "Place  A  B  Total;a  12  -  12;b  -  -  -;Subtotal  12  -  12;c  27  36  64;d  28  20  48;Subtotal  55  57  112;Total  66  57  124",
    are_counts: false,
  )
  expect text.count("ERROR: No unrounded figures") == 2 and not text.contains("rounding:")
}

test "a caption can't pass for a line of the report" {
  text = report_on(
    "Table 1. a\u{b}  CORRECTION?: b\u{85}  ERROR: c;a  1;b  2;Total  3",
    are_counts: false,
  )
  expect text.lines().size == 5 and not text.has(11) and not text.contains("\u{85}")
}

test "a subtotal of zeros doesn't take in the subtotal before it" {
  table = each(
    "Place  A  B;a  0  0;b  3  3;c  -1  -2;Subtotal  2  1;d  -2  0;e  2  0;f  2  0;g  -2  0;Subtotal  0  0;Grand total  2  1",
    "Place  A;a  0.1;b  0.1;Subtotal  0.2;c  0.3;d  -0.2;Subtotal  0.0;e  0.0;f  0.0;Subtotal  0.0;Grand total  0.2",
    "Place  A  B;X total  5  0;a  3  0;b  1  0;c  1  0;Y total  -2  1;d  -2  3;e  0  0;f  0  -2;Grand total  3  1",
  )
  expect report_on(table, are_counts: true).ends_with("0 errors, 0 questions.\n")
}

test "amounts that come to 100 are still amounts if percentages are taken of them" {
  rounded = "Place  Men  %;a  20  19.9;b  13  13.5;c  6  5.6;d  10  10.0;e  28  28.5;f  22  22.6;Total  100  100.0"
  caption = each("", "Table 1. Number and percentage;")
  expect report_on("{caption}{rounded}", are_counts: false).ends_with("0 errors, 0 questions.\n")

  counted =
    report_on("Place  Men  %;a  30  30;b  25  25;c  44  44;Total  100  100", are_counts: true)
  expect counted.contains(
    `ERROR: "Total" (line 5) in column "Men" is 100, but the sum of lines 2-4 is 99.`
  )
}

test "a column that's headed Total isn't taken for percentages because it comes to 100" {
  table = "Place  A  B  Total;a  8  10  18;b  8  11  19;c  11  16  27;d  9  14  23;e  7  6  13;Total  43  57  100"
  expect report_on(table, are_counts: false).contains("9 checks made. They agree exactly.")
}

test "the correction that leaves the smallest gaps comes first, and the others follow" {
  expect report_on(
    "Item  A  B  Total;a  129  200  325;b  300  400  700;Total  425  600  1,025",
    are_counts: false,
  )
    .contains(
      "should 129 be 125 (one digit changed)? That repairs every failing sum it is in. So would 124 or 126."
    )
}

test "sums in conflict wait for the table's other errors" {
  text = report_on(
    "Item  A  B;a  10  50;b  10  50;c  10  50;d  10  50;Subtotal  42  200;e  10  50;Total  53  255",
    are_counts: false,
  )
  expect text.ends_with("1 error, 0 questions.\n") and not text.contains("rounding:")
  expect text.count("It can't be excused until the errors are mended.") == 2
}

test "a conflict that isn't confirmed is a question" {
  block = blocks.find(lines.read("a  10\nb  10\nc  10\nd  10\nSubtotal  42\ne  10\nTotal  53"))[0]
  var table = proofread.table(block, are_counts: false)
  table.judgment.conflicts[0].is_certain = false
  found = findings_on(table)
  expect found.errors.is_empty() and found.excused.is_empty()
  expect found.questions is [question] and question.starts_with("Can the author supply")
}

test "a percentage that only rounding explains doesn't agree exactly" {
  text = report_on("Item  N  %;a  3  26;b  9  74;Total  12  100", are_counts: false)
  expect text.contains(`rounding: "a" (line 2) in column "%" is 26, but 3 out of 12 is 25%.`)
  expect text.contains("is justified")
}

test "a percentage of zero, or of a withheld figure, isn't an error" {
  table = each(
    "Item  Won  Played  %;a  3  12  25;b  0  0  0;c  9  20  45;d  7  10  70",
    "Item  N  %;a  200  20;b  n.a.  30;c  300  30;d  200  20;Total  1,000  100",
  )
  expect report_on(table, are_counts: false).ends_with("0 errors, 0 questions.\n")
}

test "a subtotal of 100 percent may be rounded" {
  expect report_on("Item  %;a  50;b  49;Subtotal  100;c  0.3;Total  100", are_counts: false)
    .contains("is justified")
}

test "an unmarked column isn't blamed for matching percentages only in part" {
  expect report_on(
    "Item  N  Score;a  200  20;b  300  30;c  400  47;d  100  3;Total  1,000  100",
    are_counts: false,
  ).contains("2 checks made. They agree exactly.")
}

test "shares of different wholes aren't added up" {
  text = report_on(
    "Item  N  %;North  400  100;  a  100  25;  b  300  75;South  600  100;  c  120  20;  d  480  80;Total  1,000  100",
    are_counts: false,
  )
  expect text.contains("as a percentage of the row marked 100")
    and text.contains("They agree exactly.")
}

test "percentages may be rates, or shares of a subtotal, though their parts make 100" {
  table = each(
    "Item  Men %  Women %  All %;a  48  52  50;b  20  30  25;c  60  70  65",
    "Sex  Yes %  No %  Total %;Men  48  52  100;Women  52  48  100;All  50  50  100",
    "Item  %;North  40;  a  25;  b  75;South  60;  c  20;  d  80;Total  100",
  )
  expect report_on(table, are_counts: false).ends_with("0 errors, 0 questions.\n")
}

test "a column that's part of a total column isn't taken for percentages because it comes to 100" {
  table = "Place  A  B  Total;a  4  1  5;b  24  0  24;c  24  0  24;d  24  0  24;e  24  0  24;Total  100  1  101"
  expect report_on(table, are_counts: true).contains("9 checks made. They agree exactly.")
}

test "a row that matches others by chance isn't an error while the real total is in question" {
  table = "Item  A  B  E;Minus t  8  8  8;b  7  8  8;c  0  0  0;d  0  0  0;Total  15  16  16"
  expect report_on(table, are_counts: true).contains(" 0 errors")
}

test "totals of 100 that are added into a larger one are amounts, and may be rounded" {
  table = "Place  A  B  Total;a  50  50  99;b  50  50  100;Total  100  100  199"
  expect report_on(table, are_counts: false).ends_with("0 errors, 0 questions.\n")
}

test "sections that end in a ruled subtotal aren't breakdowns of the total" {
  table = "Item  N;a  2;---;County  2;;b  0;c  0;d  1;---;County  1;;Total  3"
  expect report_on(table, are_counts: true).contains(" 0 errors")
}

test "a total that's in question doesn't make percentages of an unmarked column" {
  table = "Item  A  B  E;a  11  0  0;Less:;b  0  0  1;c  0  0  1;d  0  0  1;Total  11  0  -3"
  expect report_on(table, are_counts: false).ends_with("0 errors, 1 question.\n")
}

test "the rows under a heading of Less aren't a breakdown of the total" {
  expect report_on(
    "Item  A  B;a  0  1;b  1  2;Less:;c  0  1;d  1  0;Total  0  2",
    are_counts: false,
  ).contains(" 0 errors")
}

test "a ruled row that matches by chance isn't an error while one of its parts is in question" {
  table =
    "Item  A  B;a  6  1;---;County  6  1;;b  7  0;c  6  0;d  1  0;---;County  14  0;;Total  20  1"
  expect report_on(table, are_counts: false).contains(" 0 errors")
}

test "a total of every row isn't an error because a label and a chance match hide some of them" {
  expect report_on("Less severe  512;b  512;c  0;d  0;Total  1,024", are_counts: false)
    .contains(" 0 errors")
}

test "a total isn't an error if its parts depend on a subtotal that's only a guess" {
  table = "Item  A  B  E;a  1  1  2;b  0  0  1;Less:;c  1  0  1;d  0  0  0;Total  0  1  2"
  expect report_on(table, are_counts: false).contains(" 0 errors")
}

test "counts that come to 100 aren't percentages that only rounding would give" {
  expect report_on("Item  A  B;a  0  2;b  6  98;Total  6  100", are_counts: true)
    .contains("agree exactly")
}

test "a ruled row that's taken for the total of the wrong rows doesn't make an error" {
  table = "Item  A  B  E;a  1  1535  0;b  0  1534  0;c  1  1  1;---;County  2  3070  1;;d  1  1535  0;---;County  1  1535  0;;Total  3  4605  1"
  expect report_on(table, are_counts: false).contains(" 0 errors")
}

test "a ruled subtotal may repeat one figure, if the total needs it to" {
  table = "a  597;b  3,908;---;North  4,505;;c  0;d  2,695;---;South  2,695;;Total  7,200"
  expect report_on(table, are_counts: false).contains("3 checks made. They agree exactly.")
}

test "percentages that the caption names aren't exact counts" {
  table = "Table 1. Percentage of homes by fuel;Gas  33;Oil  33;Coal  33;Total  100"
  expect report_on(table, are_counts: true).contains("is justified")
}

test "digits may have been swapped across a no-break or thin space" {
  table =
    "Item  A  B  Total;a  2_134  2_000  3_234;b  3_000  4_000  7_000;Total  4_234  6_000  10_234"
  space = each("\u{a0}", "\u{2009}", "\u{202f}")
  expect report_on(table.replace("_", space), are_counts: false)
    .contains("be 1{space}234 (two digits swapped)")
}

test "a correction that leaves its sums impossible together isn't offered beside another error" {
  text = report_on(
    "Item  A  B  Total;a  10  50  60;b  10  50  60;c  10  50  60;d  10  50  60;Subtotal  42  200  242;e  10  50  60;Total  59  250  302;f  1  1  9",
    are_counts: false,
  )
  expect text.contains("should 59 be 52 (one digit changed)?") and not text.contains("53")
}

test "a subtotal that comes to 100 doesn't make amounts the percentages of their own shares" {
  table = "Place  Men  Share;a  21  9.1;b  15  6.6;c  27  11.7;d  7  3.1;e  28  11.9;---;North  100  42.3;;i  0  0.0;j  8  3.5;k  22  9.4;l  0  0.0;---;South  30  12.9;;p  19  8.3;q  27  11.4;r  26  10.9;s  19  8.0;t  15  6.2;---;West  105  44.8;;Total  235  100.0"
  expect report_on(table, are_counts: false).ends_with("0 errors, 0 questions.\n")
}

test "a source that fits worse doesn't win because its percentages happen to be exact" {
  table = "Place  Boys  All  Share;North total  6  22  41;a  4  15  27;b  2  8  14;South total  8  31  59;d  0  8  14;e  3  10  18;f  2  7  12;g  2  8  14;Total  14  53  100"
  expect report_on(table, are_counts: false).contains(" 0 errors")
}

test "amounts that come to 100 aren't percentages of a column that's headed Share" {
  table = "Place  Men  Share;a  16  16.1;b  17  16.8;c  17  16.8;Subtotal  49  49.6;d  17  16.8;e  17  16.8;f  17  16.8;Subtotal  50  50.4;Total  100  100.0"
  expect report_on(table, are_counts: false).ends_with("0 errors, 0 questions.\n")
}

test "a ruled row whose parts are guesses isn't in conflict with the total" {
  table = "Place  Men;a  3;b  2;c  1;d  0;e  0;---;North  6;;i  1;j  4;k  4;l  2;m  2;---;South  13;;q  4;r  0;s  2;t  2;---;West  7;;Total  25"
  expect report_on(table, are_counts: false).contains(" 0 errors")
}

test "subtotals aren't blamed for adding up small figures on their other side by chance" {
  table = each(
    "N total  <10;a  <10;b  <10;S total  <10;c  <10;d  <10;W total  21;e  0;f  18;g  <10;Total  38",
    "N total  10;a  <5;b  7;S total  17;c  16;d  <5;E total  <5;e  <5;f  <5;g  <5;h  0;W total  7;i  <5;j  <5;Total  38",
    "a  <3;b  9;c  0;Subtotal  10;d  <3;e  0;f  0;Subtotal  <3;g  <3;h  <3;i  0;j  <3;Subtotal  5;k  <3;l  0;Subtotal  <3;Grand total  19",
  )
  expect report_on("Item  N;{table}", are_counts: true).ends_with("0 errors, 0 questions.\n")

  // With no header, the first line is taken for one, which may raise a question.
  expect report_on(table, are_counts: true).contains(" 0 errors")
}

test "a slip beside a small figure isn't lost to a reading that has fewer totals" {
  table = "North  30;  a  30;  b  <1;South  50;  c  20;  d  30;Total staff  85"
  expect report_on(table, are_counts: false).contains(`ERROR: "Total staff" (line 7) is 85`)
}

type Offset = Int where -12 <= it <= 12
type Smalls = Int where 1 <= it <= 3

// A dash is exactly 0, so it stands for the ticket's rule. The exception is worked out by hand.
test "a small figure gets the report that a dash would, unless only what it hides closes the gap" (
  offset: Offset,
  smalls: Smalls,
  is_subtracted: Bool,
  are_counts: Bool,
) {
  rows = "{if is_subtracted { "Less c" } else { "c" }}  <3\n".repeat(smalls)
  table = "a  420\nb  385\n{rows}Total  {805 + offset}"
  found = of(table, are_counts)
  with_dashes = of(table.replace("<3", "-"), are_counts)

  // Each count hides up to 2. Otherwise it's nearly 3, and the other figures are rounded too.
  hidden = if is_subtracted { -offset } else { offset }
  room = if are_counts { 2 * smalls } else { 3 * smalls + 1 }
  if with_dashes.errors > 0 and 0 <= hidden <= room {
    expect found.errors == 0 and found.questions == 0
    expect found.text.contains("The gap is {hidden}, and rounding can explain it if a small figure")
  } else if with_dashes.errors > 0 and is_subtracted and 0 <= offset <= room {
    // As with any row that begins "Less", it's a question if adding it would mend the total.
    expect found.errors == 0 and found.questions == 1 and found.text.contains("adds up better with")
  } else {
    expect found.text == with_dashes.text
  }
}

test "a small figure has to stand for one amount in all of its sums" {
  table = "Port  A  B  Total;a  120  <5  124;b  310  132  442;Total  430  {each(133, 134)}  566"
  text = report_on(table, are_counts: true)
  expect text.contains("ERROR: ") and not text.contains("rounding: ")
}

test "a small subtotal isn't checked, but is a part of the total" {
  text = report_on("a  <1;b  <1;Subtotal  <1;c  20;d  30;Subtotal  50;Total  55", are_counts: false)
  expect text.contains(`not checked: "Subtotal" (line 3), as its sum needs a figure`)
  expect text.contains(`ERROR: "Total" (line 7) is 55, but the sum of lines 3, 6 is 50.`)
}

test "a small figure is neither the part nor the whole of a percentage" {
  table =
    "Item  Won  Played  %;a  3  12  25;b  {each("<5  20", "2  <5")}  90;c  9  20  45;d  7  10  70"
  expect report_on(table, are_counts: false).contains("3 checks made. They agree exactly.")
}

test "a small percentage leaves room in a total of 100, but only up to its limit" {
  expect report_on("Item  %;a  60.0;b  39.5;c  <0.5%;Total  100.0", are_counts: false)
    .contains("is justified")
  expect report_on("Item  %;a  60.0;b  39.4;c  <0.5%;Total  100.0", are_counts: false)
    .contains("ERROR: ")
}

test "a small figure has no say in the step, or in whether rounding is unclear" {
  stepped = report_on(
    "a  1,200;b  <7;c  <7;d  <7;e  300;Total  1,600;;To the nearest 100.",
    are_counts: false,
  )
  expect stepped.contains("rounded to the nearest 100") and stepped.contains("is justified")
  expect report_on("a  15;b  <3;c  40;Total  70;;To the nearest pound.", are_counts: false)
    .contains("How were the")
  expect report_on("a  20;b  <5;c  20;Total  50;;To the nearest pound.", are_counts: false)
    .contains("ERROR: ")
}

test "a column of small figures and zeros doesn't make errors of a total that adds up nowhere else" {
  text =
    report_on("Item  A  B  D;a  100  200  <1;b  300  400  0;Total  410  620  0", are_counts: false)
  expect text.ends_with("0 errors, 1 question.\n")
}
