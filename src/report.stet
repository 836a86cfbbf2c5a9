// Writes the report on a manuscript.
part proofs/report

import printf
import ./blocks { Block }
import ./columns { Misaligned }
import ./explain
import ./figure
import ./grid { Grid }
import ./lines
import ./names
import ./proofread { Proofed, Suggestion }
import ./questions
import ./unmarked
import ./verdicts { Conflict, Verdict }

pub type Report {
  statements: List<Statement>,
  pub readonly text: Text,
  pub readonly errors: Int,
  pub readonly questions: Int,
}

table Tag    | prefix: Str {
  untagged   | ""
  structure  | "  read as: "
  error      | "  ERROR: "
  correction | "  CORRECTION?: "
  question   | "  QUESTION: "
  excuse     | "  rounding: "
  unchecked  | "  not checked: "
  verdict    | "  verdict: "
  stray      | "QUESTION: "  // This is about a line that's in no table.
}

// One line of the report.
data Statement { tag: Tag = :untagged, sentence: Text }

// What there is to say about one table.
data Findings {
  structure: List<Text> = [],
  errors: List<Text> = [],
  corrections: List<Text> = [],
  questions: List<Text> = [],
  excused: List<Text> = [],
  unchecked: List<Text> = [],
  checked: Int = 0,
}

pub fn of(manuscript: Str, are_counts: Bool) -> Report {
  claim result.text.bytes == result.statements.flat_map(statement => statement.line().bytes)
  claim result.errors == result.statements.count(statement => statement.tag is :error)

  // Every correction, error, excuse and approval is one that `proofread.table` gave.
  claim every statement in result.statements {
    statement.is_borne_out(blocks.find(lines.read(manuscript)), are_counts)
  }

  // Every error is shown, if only as a question.
  claim every block in blocks.find(lines.read(manuscript)) {
    shows_errors_of(block, are_counts, result.statements)
  }

  // No mismatch or doubt is passed over in silence.
  claim if result.errors == 0 and result.questions == 0 {
    every block in blocks.find(lines.read(manuscript)) { is_clean_table(block, are_counts) }
  }

  all = lines.read(manuscript)
  tables = blocks.find(all)
  var statements = on_tables(tables, are_counts)
  spec of_tables = statements
  statements += all.filter(line => line.is_stray_total()).map(line => Statement {
    tag: :stray,
    sentence: "Is line {line.number} a row of a table? It wasn't checked, as its columns aren't two spaces apart.",
  })

  if tables.is_empty() {
    statements.push(Statement {
      sentence: "No tables were found. Columns have to be separated by two spaces, tabs or bars.",
    })
  }

  errors = statements.count(each => each.tag is :error)
  asked = statements.count(each => each.tag is :question | :stray)
  prove if errors == 0 and asked == 0 { not of_tables.any(each => each.is_query()) }
  statements.push(Statement {
    sentence: "{tables.size.with_noun("table")}, {errors.with_noun("error")}, {asked.with_noun("question")}.",
  })

  Report { text: text_of(statements), statements, errors, questions: asked }
}

fn text_of(statements: [Statement]) -> Text {
  claim result.bytes == statements.flat_map(statement => statement.line().bytes)

  var text = ""
  for statement in statements { text.add(statement.line()) }
  text
}

// The manuscript's own text is quoted, and mustn't be able to control the terminal.
fn Statement.line(self) -> Text {
  claim result.starts_with(@tag.prefix) and result.bytes.count_of('\n') == 1

  "{@tag.prefix}{printf.replace_control_chars(@sentence)}\n"
}

fn on_tables(tables: [Block], are_counts: Bool) -> List<Statement> {
  claim every statement in result { statement.is_borne_out(tables, are_counts) }
  claim every block in tables { shows_errors_of(block, are_counts, result) }
  claim if not result.any(statement => statement.is_query()) {
    every block in tables { is_clean_table(block, are_counts) }
  }

  var statements = List<Statement>()
  for at, block in tables {
    invariant every done in tables[..at] { shows_errors_of(done, are_counts, statements) }

    added = findings(block, are_counts).statements(title_of(block))

    // This table's errors are in the new lines, and those of earlier tables stay where they were.
    prove shows_errors_of(block, are_counts, added)
    prove every done in tables[..at] { shows_errors_of(done, are_counts, statements + added) }
    statements.append(added)
  }

  statements
}

fn title_of(block: Block) -> Text {
  if block.caption is some(caption) {
    "{caption.text.words().list().join(" ")} (line {caption.number})"
  } else {
    "Table at line {block.first_line()}"
  }
}

fn Findings.statements(self, title: Str) -> List<Statement> {
  claim every statement in result { @include(statement) }
  claim every sentence in @errors { result.has(Statement { tag: :error, sentence }) }
  claim every sentence in @questions { result.has(Statement { tag: :question, sentence }) }
  claim if not result.any(statement => statement.is_query()) {
    @errors.is_empty() and @questions.is_empty()
  }

  var all: List<Statement> = [Statement { sentence: title }]
  all += tagged(:structure, @structure)
  all += tagged(:error, @errors)
  all += tagged(:correction, @corrections)
  all += tagged(:question, @questions)
  all += tagged(:excuse, @excused)
  all += tagged(:unchecked, @unchecked)
  all + [Statement { tag: :verdict, sentence: @verdict() }, Statement { sentence: "" }]
}

fn tagged(tag: Tag, sentences: [Text]) -> List<Statement> {
  sentences.map(sentence => Statement { tag, sentence })
}

// Answers the checker's question: would the usual footnote be honest?
fn Findings.verdict(self) -> Text {
  claim if approves(result) { @errors.is_empty() and @questions.is_empty() }

  count = "{@checked.with_noun("check")} made."
  if not @errors.is_empty() {
    return "{count} A note about rounding would not cover this table."
  }

  if not @questions.is_empty() {
    return "{count} Settle the questions before relying on a note about rounding."
  }

  if @checked == 0 {
    return "No totals or percentages were found that could be checked."
  }

  if @excused.is_empty() {
    "{count} They agree exactly."
  } else {
    "{count} A note about rounding is justified."
  }
}

fn findings(block: Block, are_counts: Bool) -> Findings {
  claim if proofread.table(block, are_counts) returns table {
    result.follow_from(table)
      and result.show_errors_of(table)
      and (not table.is_unclear or (result.errors.is_empty() and result.corrections.is_empty()))
  } else {
    result.only_ask()
  }

  table = proofread.table(block, are_counts) catch Misaligned(fault) {
    return Findings {
      questions: ["Which column is each figure in? They don't line up near line {fault.line}."],
    }
  }

  found = findings_on(table)
  if table.is_unclear { found.without_blame() } else { found }
}

fn findings_on(table: Proofed) -> Findings {
  proved require table.judgment.accounts_for(table.plan.checks)
  claim result.follow_from(table)
  claim every error: Text {
    if describes(error, :error, table) { result.errors.has(error) }
  }

  claim result.corrections.size == table.suggestions.size

  grid = table.structure.grid
  var found = Findings {
    structure: structure_of(table),
    corrections: table.suggestions.map(suggestion => correction(suggestion, grid)),
    questions: questions.about(table),
    unchecked: omissions(table),
    checked: table.plan.checks.size + table.wholes.sums_of_parts(),
  }

  for at, check in table.plan.checks {
    invariant every sentence in found.errors { describes(sentence, :error, table) }
    invariant every done in 0..at {
      if table.judgment.verdicts[done] is :error {
        found.errors.has(explain.mismatch(table.plan.checks[done], grid, table.ranges))
      }
    }

    match table.judgment.verdicts[at] {
      :error => found.errors.push(explain.mismatch(check, grid, table.ranges))
      :excused => found.excused.push(explain.mismatch(check, grid, table.ranges))
      :exact | :in_conflict => {}
    }
  }

  found.add_conflicts(table)
  found.unchecked += counted_omissions(table)
  found
}

fn Findings.without_blame(self) -> Findings {
  claim result.errors.is_empty() and result.corrections == @corrections
  claim result.excused == @excused and result.questions.size == @errors.size + @questions.size
  claim every at, error in @errors { result.questions[at].ends_with(error) }

  Findings { ..self, errors: [], questions: @errors.map(as_question) + @questions }
}

fn as_question(error: Str) -> Text {
  claim result.ends_with(error)

  "How were the figures rounded? The notes don't settle it. {error}"
}

// An error can be the cause of a conflict among the other sums, so then they only wait for it.
fn Findings.add_conflicts(edit self, table: Proofed) {
  claim @corrections == old @corrections and @excused == old @excused
  claim @errors == old @errors or has_clash(table)
  claim every sentence in old @errors { @errors.has(sentence) }
  claim @errors.size >= (old @errors).size and @questions.size >= (old @questions).size
  claim table.judgment.conflicts.is_empty()
    or table.judgment.verdicts.has(Verdict.error)
    or not @errors.is_empty()
    or not @questions.is_empty()

  grid = table.structure.grid
  has_errors = table.judgment.verdicts.has(Verdict.error)
  may_be_no_sums = unmarked.sums_among(table.plan.checks, grid)
  for conflict in table.judgment.conflicts {
    mismatches = conflict.checks
      .filter(at => table.judgment.verdicts[at] is :in_conflict)
      .map(at => explain.mismatch(table.plan.checks[at], grid, table.ranges))
    if has_errors {
      @unchecked.append(
        mismatches.map(text => "{text} It can't be excused until the errors are mended.")
      )
    } else if conflict.is_certain
        and not conflict.checks.any(at => may_be_no_sums[at])
        and not grid.may_lack_small_figures() {
      @errors.push(
        "No unrounded figures satisfy all the sums for {totals_in(conflict, table)} at once, though rounding could explain each alone. {mismatches.join(" ")}"
      )
    } else {
      @questions.push(
        "Can the author supply the unrounded figures? None were found that satisfy all the sums for {totals_in(conflict, table)} at once."
      )
    }
  }
}

fn totals_in(conflict: Conflict, table: Proofed) -> Text {
  grid = table.structure.grid
  numbers = conflict.checks.map(at => grid.rows[grid.row_of(table.plan.checks[at].subject())].line)
  names.lines(Set.of(numbers).keys().sorted())
}

fn correction(suggestion: Suggestion, grid: Grid) -> Text {
  best = suggestion.choices[0].figure.text
  typed = suggestion.printed.text
  is_swap = typed.bytes.sorted() == best.bytes.sorted()
  others = suggestion.choices[1..].map(choice => choice.figure.text)
  aside = if others.is_empty() { "" } else { " So would {others.join(" or ")}." }
  "{names.cell(grid, suggestion.cell)}: should {typed} be {best} ({if is_swap { "two digits swapped" } else { "one digit changed" }})? That repairs every failing sum it is in.{aside} Ask the author to confirm."
}

fn structure_of(table: Proofed) -> List<Text> {
  grid = table.structure.grid
  summed = Set.of(
    (table.plan.checks + table.plan.incomplete).filter_map(
      check => if check is :sum(sum, direction) { (direction, sum.total) } else { none }
    )
  )
  var sentences = List<Text>()
  for total in table.structure.totals {
    name = names.item(grid, total.direction, total.breakdown.total)
    parts = names.parts(grid, total.direction, total.breakdown.parts)
    is_summed = table.structure.sums_of(total).any(sum => summed.has((total.direction, sum.total)))
    if total.breakdown.doubt is none and is_summed { sentences.push("{name} = {parts}") }
    if total.breakdown.doubt is some(:is_partial) { sentences.push("{name} includes {parts}") }
  }

  for at in grid.all_columns() {
    if table.structure.columns[at] is :explained(found) {
      sentences.push("{names.column(grid, at)} = {names.basis(grid, found.basis)}")
    }
  }

  sentences += wholes_of(table)
  if table.precision.step is some(step) {
    sentences.push("rounded to the nearest {figure.format(step)}")
  }

  sentences
}

fn wholes_of(table: Proofed) -> List<Text> {
  grid = table.structure.grid
  var sentences = List<Text>()
  for at, column in table.wholes.columns {
    if column.whole is some(whole) {
      name = match whole {
        :size => explain.printed(grid, grid.sizes[at] else panic("only a given size is chosen"))
        :total => "its total"
        :row_total => "each row's total"
      }

      sentences.push("{names.column(grid, at)} has percentages of {name}")
    }

    sentences += column.groups.map(group => {
      "{names.positions(grid, :down, group.rows)} in {names.column(grid, at)} have percentages of their sum, {figure.format(group.sum)}"
    })
  }

  sentences
}

fn omissions(table: Proofed) -> List<Text> {
  grid = table.structure.grid
  incomplete = table.plan.incomplete.map(
    check => "{names.cell(grid, check.subject())}, as its sum needs a figure that isn't given."
  )

  // A rate that's checked as a percentage of other figures needs no mention.
  checked = Set.of(table.plan.checks.map(check => check.subject()))
  rates = table.plan.rates
    .filter(check => not checked.has(check.subject()))
    .map(check => "{names.cell(grid, check.subject())}, which is taken for a rate or an average.")
  statistics = grid.all_rows()
    .filter(row => table.structure.statistics[row] and not table.structure.totals.is_empty())
    .map(
      row => "{names.row(grid, row)}, which is taken for a statistic and left out of the total rows."
    )
  incomplete + rates + statistics
}

// What's left out of a table with counted cells.
fn counted_omissions(table: Proofed) -> List<Text> {
  grid = table.structure.grid
  var unworkable = List<Text>()
  for column, found in table.wholes.columns {
    for at, outcome in found.outcomes {
      if outcome is :unworkable {
        unworkable.push(names.cell(grid, grid.counted[column][at].cell))
      }
    }
  }

  statistics = grid.removed_rows.map(names.of_row)
    + grid.removed_columns.map(column => names.column(grid, column))
  unworkable.map(name => "the percentage at {name}, as its whole isn't given or may be zero.")
    + grid.counted_header_lines.map(line => "line {line}, which is taken for headings.")
    + statistics.map(name => "{name}, which is taken for a statistic.")
}
