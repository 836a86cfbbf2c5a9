import ./lines
import ./report
import ./samples { Between, Setting, grid_of, typeset }

fn figures_in(text: Str) -> Text {
  printed = parse(text) else return "unreadable"
  "{printed.count.text} of {printed.whole?.text else "?"} is {printed.percent.text}"
}

test figures_in {
  "70 (58.3)"            => "70 of ? is 58.3"
  "70 (58%)"             => "70 of ? is 58%"
  "70/120 (58.3)"        => "70 of 120 is 58.3"
  "1 200/2,400 (50.0 %)" => "1 200 of 2,400 is 50.0 %"
  "7* (.5) [a]"          => "7* of ? is .5"
}

test "other pairs stay unreadable" {
  expect parse(each("61.2 (9.8)", "-5 (3)", "+5 (3)", "$40 (5%)", "5% (3)", "(5) (3)")) is none
  expect parse(each("70(58)", "70  (58)", "70 (-2%)", "70 ($5)", "1 (<1)", "61 (52-70)")) is none
  expect parse(each("7/1.5 (3)", "7/ (3)", "1/2/3 (4)", "1 (2) (3)", "70 (58")) is none
}

fn counted_in(text: Str) -> Int { grid_of(text).counted.sum(cells => cells.size) }

test "a percent mark in the header or the notes covers every cell" {
  mark = each("%", "PERCENT", "Percentages", "per cent")
  body = "a      7 (70)\nb      3 (30)"
  expect counted_in("Item   N, {mark}\n{body}") == 2
  expect counted_in("Item, {mark}  N\n{body}") == 2
  expect counted_in("Table 1. Items, {mark}\n{body}") == 2
  expect counted_in("{body}\n\nNote: number and {mark}.") == 2
}

test "a mark in a cell or a label covers only that cell or row" {
  expect counted_in("a\t7 (70%)\t7 (70)\nb\t3 (30)\t3 (30)") == 1
  expect counted_in("a, %\t7 (70)\t7 (70)\nb\t3 (30)\t3 (30)") == 2
  expect counted_in("Item\t{each("N", "Percentile", "per center")}\na\t7 (70)\nb\t3 (30)") == 0
}

test "counts are added up as amounts, whatever the heading or the caption says" {
  top = each("Item\tn (%)", "Item\tShare, percent", "Table 1. Percentage of homes\nItem\tRate")
  found = report.of("{top}\na\t33 (33)\nb\t33 (33)\nc\t33 (33)\nTotal\t100 (100)", are_counts: true)
  expect found.text.contains("is 99. The gap is 1, and rounding can explain none of it.")
}

test "a plain total of 100 is an amount if its parts are counts" {
  table = "Table 1. n (%)\nSite\tYes\tNo\tTotal\na\t45 (45)\t55 (55)\t100\nb\t30 (30)\t69 (69)\t100"
  expect report.of(table, are_counts: true).text.contains("rounding can explain none of it.")
  expect report.of(table, are_counts: false).text.contains("can explain less than 1.5.")
}

test "counts under a heading of percentages have their say in the step" {
  table = "Table 1. To the nearest 10\nItem\tn (%)\na\t120 (27)\nb\t330 (73)\nTotal\t460 (100)"
  found = report.of(table, are_counts: true)
  expect found.errors == 0 and found.text.contains("rounded to the nearest 10")
}

test "a first row with its own wholes isn't a header" {
  expect counted_in("Item\tn (%)\na\t7/10 (70)\nb\t3 (30)") == 2
  expect counted_in("a\t7/10 (70%)\nb\t3/10 (30%)") == 2
  expect counted_in("Item\t%\na\t7/10 (70)\n\nTable 2. Others\nb\t3\nc\t4") == 1
}

test "it still is in a table that has no counted cells" {
  expect grid_of("Item\tN\na\t7/10 (70)\nb\t3 (30)").headings == ["N 7/10 (70)"]
}

test "a cell with its own whole is never split, and needs only one space beside it" {
  expect counted_in("a  7/10 (70%) 1/4 (25%)\nb  3/10 (30%)   3 (75%)") == 4
  expect counted_in("Northern Ireland 7/10 (70%)\nWales            3/10 (30%)") == 2
  expect counted_in("Northern Ireland 7/10 (70%)\nWales               3 (30%)") == 2
}

test "a row of counted cells needs no label" {
  expect counted_in("|Item|A (%)|B|\n|a|7 (70)|1 (25)|\n|b|3 (30)|3 (75)|\n||10 (100)|4 (100)|")
    == 6
}

test "counts may look like years, and years may have footnotes" {
  expect counted_in("Men\t1950 (48.8%)\t1955 (49.1%)\nOld\t900 (22.5%)\t800 (20.1%)") == 4
  years = each("2022 (1)\t2023 (2)", "2022/23 (1)\t2023/24 (2)")
  table = "Sex\t{years}\na\t7 (70%)\t7 (70%)\nb\t3 (30%)\t3 (30%)"
  expect counted_in(table) == 4 and not report.of(table, false).text.contains("not checked")
}

test "a header that looks like counted cells isn't passed over in silence" {
  top = each("a\t7 (70%)\t7 (70%)\n-----", "a\t1950 (49)\t1955 (49)")
  expect report.of("{top}\nb\t2 (20%)\t2 (20%)\nc\t1 (10%)\t1 (10%)", false).text
    .contains("not checked: line 1, which is taken for headings.")
}

test "a column of plain zeros beside counted cells holds counts too" {
  table = "Item|A, n (%)|B, n (%)|Total\na|6 (60)|0|6\nb|4 (40)|-|4\nTotal|10 (100)|0|10"
  found = report.of(table, are_counts: true)
  expect found.questions == 0 and found.text.contains(`= columns "A, n (%)" + "B, n (%)"`)
}

type Depth = Int where 0 <= it <= 3
type Mark = unmarked | sign | word

data Drawn {
  depth: Depth,
  mark: Mark,
  has_figures: Bool,
  has_own_whole: Bool,
  follows_a_rule: Bool,
}

const long_labels = Setting { label_width: 90, cell_width: 9, bars: :tight }

fn Drawn.printed(self, at: Size, between: Between) -> Text {
  name = match @mark {
    :unmarked => "Kind"
    :sign => "Kind, n (%)"
    :word => "Kind, percent"
  }

  // Labels that all end together would be set right, and not indented.
  indent = if between is :tabs { "\t" } else { "  " }
  label = "{indent.repeat(@depth)}{"z".repeat(10 * at)}{name}"
  cell = if not @has_figures { "" } else if @has_own_whole { "7/10 (70)" } else { "7 (70)" }
  line = typeset([[label, cell]], between, long_labels)
  if @follows_a_rule { "-----\n{line}" } else { line }
}

// A row is under a line if it's indented further, and so is everything between them.
fn is_marked_in(rows: [Drawn], at: Size) -> Bool {
  (at + 1).any_below(line => {
    rows[line].mark is not :unmarked
      and rows[line + 1..at + 1].all(row => row.depth > rows[line].depth)
  })
}

test "a cell is counted just if its row, or a line that it's indented under, has a percent mark" (
  drawn: [Drawn],
  between: Between,
) {
  // A heading with no row after it would be a note on the whole table.
  plain = Drawn {
    depth: 0,
    mark: :unmarked,
    has_figures: true,
    has_own_whole: false,
    follows_a_rule: true,
  }

  rows = [plain] + drawn.first_items(5) + [plain]
  body = List.filled_by(rows.size, at => rows[at].printed(at, between))
  header = typeset([["Item", "Cases"]], between, long_labels)

  expected = List
    .filled_by(rows.size, at => at)
    .filter(at => rows[at].has_figures and is_marked_in(rows, at))
  table = grid_of("{header}\n{body.join("\n")}")
  found = table.counted
    .flat_map(cells => cells)
    .map(each => table.rows[table.row_of(each.cell)].label.count("z") / 10)
  expect found == expected
}

test "a heading's mark covers a statistic's rows, and rows beyond a blank line" {
  table = "Item                Cases\nAge, mean (%)    61 (10)\n  Old             7 (70)\n\n  Young           3 (30)"
  expect counted_in(table) == 2
}

test "a label that's only set right isn't under the one before it" {
  table = "          Item       Cases\nSmoking, n (%)          12\n         Never   7/10 (70)\n          Ever      3 (30)"
  expect counted_in(table) == 0 and not is_in(blocks.find(lines.read(table))[0])
}

test "rules or headings of one length don't hide the indentation between tabs" {
  section = each("Smoking, n (%)", "-----\nSmoking, n (%)")
  expect counted_in("Item\tCases\n{"{section}\n  a\t7 (70)\n  b\t3 (30)\n".repeat(3)}") == 6
  expect counted_in("Item\tCases\n{"-----\nSex, %\t10\n  a\t7 (70)\n".repeat(3)}") == 3
}
