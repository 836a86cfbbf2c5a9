// These tests put tables that have % signs on only some of their rows through the whole report.
import ./report { Report }
import ./samples { Between, typeset }

type Signs = total_only | first_and_total | every_row

fn Signs.on_part(self, at: Size) -> Str {
  if self is :every_row or (self is :first_and_total and at == 0) { "%" } else { "" }
}

// What the total is called, and whether it comes before its parts.
table Style | label: Str       | leads: Bool {
  plain     | "Total"          | false
  named     | "Total staff"    | false
  grand     | "Grand total"    | false
  ruled     | ""               | false
  on_top    | "Total"          | true
  indented  | "United Kingdom" | true
}

fn Style.arrange(self, parts: [List<Text>], total: [Text]) -> List<List<Text>> {
  margin = if self is :indented { "  " } else { "" }
  rows = parts.map(part => ["{margin}{part[0]}"] + part[1..])
  own: List<List<Text>> = [["{@label}"] + total]
  if @leads { own + rows } else if self is :ruled { rows + [["---"]] + own } else { rows + own }
}

type Staff = Int where 100 <= it <= 900
type Slip = Int where -9 <= it <= 9
type Following = Int where 0 <= it <= 6

fn share_of(part: Int, whole: Int) -> Text { (100.0 * F64(part) / F64(whole)).to_fixed(1) }

test "a wrong total beside 100% is an error, and a right one isn't, wherever the signs are" (
  staff: [Staff; 3],
  slip: Slip,
  signs: Signs,
  style: Style,
  following: Following,
  between: Between,
) {
  whole = staff[..].sum(each => Int(each))
  parts = List.filled_by(3, at => {
    ["Town", "{staff[at]}", "{share_of(staff[at], whole)}{signs.on_part(at)}"][..].map(each => each)
  })

  var rows: List<List<Text>> = [["Region", "Staff", "Share"]]
  rows += style.arrange(parts, ["{whole + slip}", "100%"])
  if style is not :on_top {
    rows += List.filled_by(following, at => ["Base", "", "{512 + 997 * at * at}"])
  }

  found = report.of(typeset(rows, between), are_counts: true)
  expect found.text.contains("in column \"Staff\" is {whole + slip}, but the sum of") == (slip != 0)
  expect (found.errors > 0) == (slip != 0)
}

type Percent = Int where 5 <= it <= 40

fn survey(answers: [Percent], slip: Int, signs: Signs, style: Style, are_counts: Bool) -> Report {
  (first, second) = (answers[0], answers[1])
  men = [first, second, 100 - first - second + slip]
  women = [answers[2], answers[3], 100 - answers[2] - answers[3]]
  parts = List.filled_by(3, at => {
    ["Radio", "{men[at]}{signs.on_part(at)}", "{women[at]}{signs.on_part(at)}"][..].map(
      each => each
    )
  })

  rows =
    [["Source", "Men", "Women"][..].map(each => "{each}")] + style.arrange(parts, ["100%", "100%"])
  report.of("{typeset(rows, :spaces)}\n\nCounts are to the nearest 5.", are_counts)
}

test "bare figures that make 100% get the report that they would with signs" (
  answers: [Percent; 4],
  slip: Slip,
  signs: Signs,
  style: Style,
  are_counts: Bool,
) {
  found = survey(answers, slip, signs, style, are_counts)
  expect found.text == survey(answers, slip, :every_row, style, are_counts).text
  expect (found.errors + found.questions > 0) == (slip.abs() > 1)
}

// Takes a table with a slash for each line break.
fn report_on(text: Str) -> Text { report.of(text.replace("/", "\n"), are_counts: true).text }

test "a row that only describes the others is still left out" {
  row = each("Growth  5%  8%", "Growth  100%  100%", "% of total  100%  100%")
  table = each(
    "a  54  48/b  46  52/Total  100%  100%/{row}",
    "a  54  48/{row}/b  46  52/Total  100%  100%",
    "a  540  480/b  460  520/Total  1,000  1,000/{row}",
  )
  text = report_on("Item  Men  Women/{table}")
  expect text.contains("which is taken for a statistic")
    and text.contains("2 checks made. They agree")
}
