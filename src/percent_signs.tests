// These tests put tables that have % signs on only some of their rows through the whole report.
import ./report { Report }
import ./samples { Between, report_on, typeset }

type Signs = total_only | first_and_total | every_row

fn Signs.on_part(self, at: Size) -> Str {
  if self is :every_row or (self is :first_and_total and at == 0) { "%" } else { "" }
}

// What the total is called, and whether it comes before its parts.
table Style | label: Str       | leads: Bool {
  plain     | "Total"          | false
  named     | "Total staff"    | false
  grand     | "Grand total"    | false
  ruled     | ""               | false
  on_top    | "Total"          | true
  indented  | "United Kingdom" | true
}

fn Style.arrange(self, parts: [List<Text>], total: [Text]) -> List<List<Text>> {
  margin = if self is :indented { "  " } else { "" }
  rows = parts.map(part => ["{margin}{part[0]}"] + part[1..])
  own: List<List<Text>> = [["{@label}"] + total]
  if @leads { own + rows } else if self is :ruled { rows + [["---"]] + own } else { rows + own }
}

type Staff = Int where 100 <= it <= 900
type Slip = Int where -9 <= it <= 9
type Following = Int where 0 <= it <= 6

fn share_of(part: Int, whole: Int) -> Text { (100.0 * F64(part) / F64(whole)).to_fixed(1) }

test "a wrong total beside 100% is an error, and a right one isn't, wherever the signs are" (
  staff: [Staff; 3],
  slip: Slip,
  signs: Signs,
  style: Style,
  following: Following,
  between: Between,
) {
  whole = staff[..].sum(each => Int(each))
  parts = List.filled_by(3, at => {
    ["Town", "{staff[at]}", "{share_of(staff[at], whole)}{signs.on_part(at)}"][..].map(each => each)
  })

  var rows: List<List<Text>> = [["Region", "Staff", "Share"]]
  rows += style.arrange(parts, ["{whole + slip}", "100%"])
  if style is not :on_top {
    rows += List.filled_by(following, at => ["Base", "", "{512 + 997 * at * at}"])
  }

  found = report.of(typeset(rows, between), are_counts: true)
  expect found.text.contains("in column \"Staff\" is {whole + slip}, but the sum of") == (slip != 0)
  expect (found.errors > 0) == (slip != 0)
}

type Percent = Int where 5 <= it <= 40

fn survey(answers: [Percent], slip: Int, signs: Signs, style: Style, are_counts: Bool) -> Report {
  (first, second) = (answers[0], answers[1])
  men = [first, second, 100 - first - second + slip]
  women = [answers[2], answers[3], 100 - answers[2] - answers[3]]
  parts = List.filled_by(3, at => {
    ["Radio", "{men[at]}{signs.on_part(at)}", "{women[at]}{signs.on_part(at)}"][..].map(
      each => each
    )
  })

  rows =
    [["Source", "Men", "Women"][..].map(each => "{each}")] + style.arrange(parts, ["100%", "100%"])
  report.of("{typeset(rows, :spaces)}\n\nCounts are to the nearest 5.", are_counts)
}

test "bare figures that make 100% get the report that they would with signs" (
  answers: [Percent; 4],
  slip: Slip,
  signs: Signs,
  style: Style,
  are_counts: Bool,
) {
  found = survey(answers, slip, signs, style, are_counts)
  expect found.text == survey(answers, slip, :every_row, style, are_counts).text
  expect (found.errors + found.questions > 0) == (slip.abs() > 1)
}

test "a row that only describes the others is still left out" {
  row = each("Growth  5%  8%", "Growth  100%  100%", "% of total  100%  100%")
  table = each(
    "a  54  48;b  46  52;Total  100%  100%;{row}",
    "a  54  48;{row};b  46  52;Total  100%  100%",
    "a  540  480;b  460  520;Total  1,000  1,000;{row}",
  )
  text = report_on("Item  Men  Women;{table}", are_counts: true)
  expect text.contains("which is taken for a statistic")
    and text.contains("2 checks made. They agree")
}

test "a total's label doesn't make a sum of a row that restates or describes the rows above" {
  below = each("Total  400;Total (%)  100%", "Total growth  5%", "Total margin  12%")
  expect report_on("Item  N;a  120;b  280;{below}", are_counts: true)
    .ends_with("0 errors, 0 questions.\n")
}

test "a total with a sign is checked even if it isn't 100" {
  expect report_on("Item  N  Growth;a  120  5.0;b  280  3.0;Total  900  3.6%", are_counts: true)
    .contains("1 error")
  expect report_on("Item  N;a  40;b  22;Total agree  82%", are_counts: true)
    .contains("The gap is 20")
  expect report_on("Item  N;a  33;b  33;Subtotal  67%", are_counts: true).contains("is justified")
}

test "figures may be added into 100% across, or by way of other totals" {
  expect report_on("Sex  Yes  No  Total;Men  45  55  100%;Women  50  59  100%", are_counts: true)
    .contains(`ERROR: "Women" (line 3) in column "Total" is 100%`)
  expect report_on(
    "Sex  A  B  Total;Men  10  20  30;Women  30  41  70;Total  40  60  100%",
    are_counts: true,
  ).contains("6 checks made. A note about rounding is justified.")
}

test "amounts are still exact beside a column of their shares that's headed as a total" {
  expect report_on(
    "Area  Men  Women  Total %;a  50  70  30.0;b  130  150  70.0;Total  181  220  100%",
    are_counts: true,
  ).contains(`ERROR: "Total" (line 4) in column "Men" is 181`)
}

test "100% below counted cells isn't their count, and hides no other total" {
  text = report_on(
    "Group  Drug  Staff;a  70 (58.3%)  10;b  50 (41.7%)  20;Total  100%  90",
    are_counts: true,
  )
  expect text.contains(`ERROR: "Total" (line 4) in column "Staff"`) and text.contains(" 1 error")
}
