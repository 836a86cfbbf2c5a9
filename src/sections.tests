// These tests put tables of shares within sections through the whole report.
import ./report
import ./samples { report_on, typeset }

type Layout = indented | subtotals_below | totals_below | named_above | named_below
type Marking = heading | signs | share | only_percentages
type Places = Int where 0 <= it <= 1
type Staff = Int where 10 <= it <= 5000
type Towns = List<Staff> where 2 <= it.size <= 4
type Sections = List<Towns> where 2 <= it.size <= 3

// Each town is a share of its section, and each section of all staff. The first town's share is
// out by `slip` points.
data Sectioned {
  sections: Sections,
  layout: Layout,
  marking: Marking,
  places: Places,
  has_grand_total: Bool,
}

fn Sectioned.row(self, label: Str, part: Int, whole: Int, slip: Int = 0) -> List<Text> {
  scale = 10.pow(@places)
  rounded = (200 * scale * part + whole) / (2 * whole) + slip * scale
  share =
    "{(F64(rounded) / F64(scale)).to_fixed(@places)}{if @marking is :signs { "%" } else { "" }}"
  if @marking is :only_percentages { [label, share] } else { [label, "{part}", share] }
}

fn Sectioned.report(self, slip: Int) -> report.Report {
  all = @sections.sum(towns => towns.sum(each => Int(each)))
  var rows: List<List<Text>> = [
    match @marking {
      :heading => ["Area", "Staff", "Percent"]
      :signs => ["Area", "Staff", "Split"]
      :share => ["Area", "Staff", "Share"]
      :only_percentages => ["Area", "Percent"]
    },
  ]
  for at, towns in @sections {
    sum = towns.sum(each => Int(each))
    parts = List.filled_by(towns.size, town => {
      label = if @layout is :indented { "  Town" } else { "Town" }
      @row(label, towns[town], sum, if at + town == 0 { slip } else { 0 })
    })

    rows += match @layout {
      :indented => [@row("Province", sum, all)] + parts
      :subtotals_below => parts + [@row("Subtotal", sum, all)]
      :totals_below => parts + [@row("Total", sum, all)]
      :named_above => [@row("County total", sum, all)] + parts
      :named_below => parts + [@row("County total", sum, all)]
    }
  }

  if @has_grand_total { rows.push(@row("Grand total", all, all)) }
  report.of(typeset(rows, :spaces), are_counts: true)
}

// Says whether the column is marked as percentages, and its shares show what they're of. One that
// rounds to 0 or 100 shows nothing.
fn Sectioned.is_plain(self) -> Bool {
  sums = @sections.map(towns => towns.sum(each => Int(each)))
  @marking is :heading | :signs
    and sums.all(sum => 100 * sum >= sums.sum())
    and sums.size.all_below(at => @sections[at].all(town => 100 * town >= sums[at]))
}

test "honest shares within sections are never errors, with or without a grand total" (
  table: Sectioned,
) {
  found = table.report(slip: 0)
  expect found.errors == 0
  if table.is_plain() { expect found.questions == 0 }
}

test "a wrong share within a section is an error, and nothing else is" (table: Sectioned) {
  if table.marking is :share | :only_percentages { return }
  found = table.report(slip: 7)
  if not table.is_plain() {
    expect found.errors + found.questions > 0
    return
  }

  expect found.errors == 1 and found.text.contains("ERROR: \"Town\"")
}

test "honest shares within sections aren't errors in less common layouts" {
  table = each(
    """
      Area    N    %
      Leeds  60  100
      Total  60   50
      Hove   36   60
      Bath   24   40
      Total  60   50
      """,
    """
      Area          N    %
      Hove         36   60
      Bath         24   40
      South total  60   75
      Leeds        20  100
      North total  20   25
      Total        80  100
      """,
    """
      Area     N    %
      South   14   93
        Hove   8   57
        Bath   6   43
      North    1    7
      Total   15  100
      """,
    """
      Area      N  Split
      South   460   70.8
        Hove  300   65.2
        Bath  160   34.8
      North   190   29.2
      """,
    """
      Area     %
      Hove    18
      Bath    29
      Deal    53
      ---
      South   68

      Leeds   13
      York    87
      ---
      North   32

      Total  100
      """,
    """
      Area    %
      Hove   50
      Bath   50
      Total   1
      Leeds  92
      York    8
      Total  99
      """,
    """
      Area           n (%)
      South     995 (24.2)
        Hove   995 (100.0)
      North    3116 (75.8)
      Total   4111 (100.0)
      """,
    """
      Area       n (%)
      Hove    506 (45)
      Bath    630 (55)
      Total  1136 (59)
      Leeds  795 (100)
      Total   795 (41)
      """,
  )
  expect report_on(table, are_counts: true).ends_with("0 errors, 0 questions.\n")
}

test "the shares of a whole table still have to add up to its total's percentage" {
  label = each("Total", "Total staff", "All areas")
  text =
    report_on("Area  N  %;Leeds  150  25.0;York  450  75.0;{label}  600  60.0", are_counts: true)
  expect text.contains("ERROR: \"{label}\" (line 4) in column \"%\" is 60.0")
}

test "a lone section may be the whole table, so its percentage is a question" {
  text =
    report_on("Area  N  %;North  600  60.0;  Leeds  150  25.0;  York  450  75.0", are_counts: true)
  expect text.contains("meant to add up?") and text.ends_with("0 errors, 1 question.\n")
}

test "where one section's total is 100, another's that isn't is still queried" {
  table = """
    Answer  %
    Yes  45
    No  55
    Total  100
    Men  48
    Women  52
    Total  {each(10, 95)}
    """
  expect not report_on(table, are_counts: true).ends_with("0 errors, 0 questions.\n")
}

test "parts that make 100 by a slip, or by chance, aren't taken for shares of a section" {
  table = """
    Area       N    %
    South    910   91
      a      400   49
      b      510   51
    North     90    9
    Total  1,000  100
    """
  expect report_on(table, are_counts: true).contains("should 49 be 40 (one digit changed)?")
  expect report_on(
    "Area  Men %  Women %;Staff:;  a  46  80;  b  54  20;Growth  2  1",
    are_counts: true,
  ).ends_with("0 errors, 0 questions.\n")
  counted = """
    Area               n (%)
    South total  127 (100.0)
    a              50 (39.4)
    b              77 (60.6)
    All staff    127 (160.0)
    """
  expect report_on(counted, are_counts: true).contains(`ERROR: "All staff"`)
}

test "shares of different wholes aren't added up" {
  table = """
    Item       N    %
    North    400  100
      a      100   25
      b      300   75
    South    600  100
      c      120   20
      d      480   80
    Total  1,000  100
    """
  text = report_on(table, are_counts: false)
  expect text.contains("as a percentage of the row marked 100")
    and text.contains("They agree exactly.")
}

test "percentages may be rates, or shares of a subtotal, though their parts make 100" {
  table = each(
    "Item  Men %  Women %  All %;a  48  52  50;b  20  30  25;c  60  70  65",
    "Sex  Yes %  No %  Total %;Men  48  52  100;Women  52  48  100;All  50  50  100",
    """
      Item     %
      North   40
        a     25
        b     75
      South   60
        c     20
        d     80
      Total  100
      """,
  )
  expect report_on(table, are_counts: false).ends_with("0 errors, 0 questions.\n")
}
