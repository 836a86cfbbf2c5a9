import ./precision
import ./samples { grid_of, report_on }

// Shows a table's totals, with any doubts.
fn outline_of(table: Str) -> Text {
  grid = grid_of(table)
  breakdowns = infer(items.of_rows(grid, precision.of(grid, "", false)))
  breakdowns
    .map(breakdown => {
      parts = breakdown.parts.map(
        part => "{if part.is_subtracted { "-" } else { "+" }}{grid.rows[part.position].label}"
      )
      doubt = match breakdown.doubt {
        none => ""
        some(:leaves_out(row)) => " (without {grid.rows[row].label}?)"
        some(other) => " ({other}?)"
      }

      "{grid.rows[breakdown.total].label}={parts.join("").trim_prefix("+")}{doubt}"
    })
    .join("; ")
}

test "a total may be below or above its parts, and needn't be right" {
  total = each(30, 31, 39, 90)
  expect outline_of("a  10;b  20;Total  {total}") == "Total=a+b"
  expect outline_of("Total  {total};a  10;b  20") == "Total=a+b"
}

test "a grand total takes in subtotals and loose rows" {
  table = """
    a  10
    b  20
    Subtotal  30
    c  1
    d  2
    Subtotal  {each(3, 8)}
    e  5
    Total  {each(38, 48)}
    """
  expect outline_of(table) == "Subtotal=a+b; Subtotal=c+d; Total=Subtotal+Subtotal+e"
}

test "subtotals may lead their sections" {
  table = """
    Total men    30
    a            10
    b            20
    Total women  12
    c             5
    d             7
    Grand total  42
    """
  expect outline_of(table) == "Total men=a+b; Total women=c+d; Grand total=Total men+Total women"
}

test "a heading says where its total begins" {
  expect outline_of("Staff  99;Costs:;a  10;b  20;Total costs  80") == "Total costs=a+b"
}

test "deductions are subtracted" {
  expect outline_of("a  50;Less b  20;Total  30") == "Total=a-Less b"
}

test "a total may be broken down twice" {
  table = """
    Total  50
    Sex
    m  20
    f  30
    Age
    young  15
    old  {each(35, 38)}
    """
  expect outline_of(table) == "Total=young+old; Total=m+f"
}

test "a total that fits only without a row is a question" {
  expect outline_of("a  400;b  120;c  230;Total  350") == "Total=b+c (without a?)"
  expect outline_of("X;a  40;b  50;Y;c  12;d  23;Total  35") == "Total=c+d (without b?)"
}

test "a total that's far off in every column is a question" {
  expect outline_of("a  10  10;b  20  20;Total  90  70") == "Total=a+b (does_not_fit?)"
  expect outline_of("Staff  12;Offices  3;Total sales  900")
    == "Total sales=Staff+Offices (does_not_fit?)"
}

test "a total that looks like an average is a question" {
  expect outline_of("a  40;b  50;All  46") == "All=a+b (averages?)"
}

test "a wrong total of a doubtful one is doubtful too" {
  expect outline_of("a  40;b  50;Subtotal  46;c  5;Total  95")
    .ends_with("Total=Subtotal+c (does_not_fit?)")
}

test "indented rows may be below or above their total" {
  south = each(12, 13)
  expect outline_of("N  30;  a  10;  b  20;S  {south};  c  5;  d  7;Total  42")
    == "N=a+b; S=c+d; Total=N+S"
  expect outline_of("  a  10;  b  20;N  30;  c  5;  d  7;S  {south};Total  42")
    == "N=a+b; S=c+d; Total=N+S"
}

test "indentation may be nested under a total at the top" {
  table = """
    Total    42
      N      30
        a    10
        b    20
          x   8
          y  12
      S      12
    """
  expect outline_of(table) == "Total=N+S; N=a+b; b=x+y"
}

test "accounts indent their totals" {
  table = """
    Current:
      Cash              10
      Stock             20
        Total current   30
    Land                50
          Total assets  80
    """
  expect outline_of(table) == "Total current=Cash+Stock; Total assets=Total current+Land"
}

test "a list after 'of which' needn't be complete, and isn't counted twice" {
  expect outline_of("a  10;of which x  4;b  20;Total  30")
    == "a=of which x (is_partial?); Total=a+b"
  expect outline_of("a  10;b  20;Total  30;  of which:;  x  12;  y  18") == "Total=x+y; Total=a+b"
}

test "indented rows that fall far short are a question" {
  expect outline_of("N  90;  a  10;  b  20;S  10;Total  100") == "N=a+b (does_not_fit?); Total=N+S"
}

test "long figures are enough to show a total" {
  nations = "E  56,536;W  3,105;S  5,480;N  1,905"
  expect outline_of(each("{nations};UK  67,026", "UK  67,026;{nations}")) == "UK=E+W+S+N"
}

test "several columns show a total even if one has a misprint" {
  expect outline_of("a  1,510  2,204  731;b  1,377  3,118  652;c  2,887  5,332  1,383") == "c=a+b"
}

test "short figures alone raise a question, or nothing" {
  expect outline_of("a  12;b  23;c  35") == "c=a+b (rests_on_figures?)"
  expect outline_of("a  1;b  2;c  3;d  7") == ""
}

test "a rule or a word settles what short figures suggest" {
  expect outline_of("a  12;b  23;---;c  35") == "c=a+b"
  expect outline_of("a  12;b  23;All  35;c  4;Total  39") == "All=a+b; Total=All+c"
}

test "a last row that nearly adds up is a question" {
  expect outline_of("E  56,536;W  3,105;S  5,480;N  1,905;UK  67,062")
    == "UK=E+W+S+N (rests_on_figures?)"
}

test "unlabeled subtotals that would make the total add up are a question" {
  expect outline_of("a  3;b  4;N  7;c  5;d  8;S  13;Total  20")
    == "N=a+b (rests_on_figures?); S=c+d (rests_on_figures?); Total=N+S"
}

test "a match is chance if the total needs it to be" {
  expect outline_of("a  41,200;b  32,100;c  73,300;Total  146,600") == "Total=a+b+c"
}

test "a name that begins with All isn't a total" {
  expect outline_of("a  10;b  20;All Saints  7;Total  37") == "Total=a+b+All Saints"
}

test "a total that only the figures point to is found as readily with a small figure as with a dash" {
  small = each("-", "<1", "<100")
  expect outline_of("a  4,210;b  3,850;c  {small};d  2,170;Britain  10,231") == "Britain=a+b+c+d"
}

test "a subtotal of zeros doesn't take in the subtotal before it" {
  table = each(
    """
      Place         A   B
      a             0   0
      b             3   3
      c            -1  -2
      Subtotal      2   1
      d            -2   0
      e             2   0
      f             2   0
      g            -2   0
      Subtotal      0   0
      Grand total   2   1
      """,
    """
      Place           A
      a             0.1
      b             0.1
      Subtotal      0.2
      c             0.3
      d            -0.2
      Subtotal      0.0
      e             0.0
      f             0.0
      Subtotal      0.0
      Grand total   0.2
      """,
    """
      Place         A   B
      X total       5   0
      a             3   0
      b             1   0
      c             1   0
      Y total      -2   1
      d            -2   3
      e             0   0
      f             0  -2
      Grand total   3   1
      """,
  )
  expect report_on(table, are_counts: true).ends_with("0 errors, 0 questions.\n")
}

test "a ruled subtotal may repeat one figure, if the total needs it to" {
  table = """
    a        597
    b      3,908
    ---
    North  4,505

    c          0
    d      2,695
    ---
    South  2,695

    Total  7,200
    """
  expect report_on(table, are_counts: false).contains("3 checks made. They agree exactly.")
}

test "sections that end in a ruled subtotal aren't breakdowns of the total" {
  table = """
    Item    N
    a       2
    ---
    County  2

    b       0
    c       0
    d       1
    ---
    County  1

    Total   3
    """
  expect report_on(table, are_counts: true).contains(" 0 errors")
}

test "the rows under a heading of Less aren't a breakdown of the total" {
  table = """
    Item   A  B
    a      0  1
    b      1  2
    Less:
    c      0  1
    d      1  0
    Total  0  2
    """
  expect report_on(table, are_counts: false).contains(" 0 errors")
}
