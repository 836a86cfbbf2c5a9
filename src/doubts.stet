// Takes a second look at the totals that the outline was sure of, for signs that a mismatch comes
// from how the table was read.
import ./figure { hundred }
import ./fit { Fit, Tally }
import ./items { HeaderValue, Item, Items }
import ./readings { Breakdown, Doubt, Part, Rival }
import ./rounding
import ./unmarked

// `table` has the precision that the sums will be judged by.
pub fn review(
  take breakdowns: List<Breakdown>,
  table: Items,
  loose_line: Int? = none,
) -> List<Breakdown> {
  totals = Set.of(breakdowns.map(breakdown => breakdown.total))
  for edit breakdown in breakdowns {
    if breakdown.doubt == :does_not_fit {
      breakdown.doubt = lost_small_row(breakdown, table) else :does_not_fit
    }

    if breakdown.doubt is not none { continue }
    breakdown.doubt = stranded_part(breakdown, table)
      else lost_small_row(breakdown, table)
      else better_reading(breakdown, table, totals)
      else lost_row(breakdown, table, loose_line)
      else unmarked.doubt_about(breakdown, table)
  }

  in_question = breakdowns.filter(is_in_question)
  for edit breakdown in breakdowns {
    if breakdown.doubt is none { breakdown.doubt = knock_on(breakdown, in_question, table) }
  }

  unmarked.asked_once(breakdowns, table)
}

// A wrong guess about one total can be the reason why another misses.
fn knock_on(breakdown: Breakdown, in_question: [Breakdown], table: Items) -> Doubt? {
  parts = in_question.filter(other => breakdown.parts.any(part => part.position == other.total))
  if rests_on_figures(breakdown, table) and not parts.is_empty() { return :rests_on_figures }
  if in_question.is_empty() or not misses(breakdown, table) { return none }

  has_label_in_question = in_question.any(other => table.at(other.total).wording is not :ordinary)
  if rests_on_figures(breakdown, table) and has_label_in_question { return :rests_on_figures }
  is_explained =
    parts.any(part => part.doubt == :rests_on_figures or adds_up_nowhere(breakdown, table))
  if is_explained { :does_not_fit } else { none }
}

fn is_in_question(breakdown: Breakdown) -> Bool {
  breakdown.doubt is not (none | some(:is_partial))
}

// True of a total that no label or indentation points to.
fn rests_on_figures(breakdown: Breakdown, table: Items) -> Bool {
  total = table.at(breakdown.total)
  total.wording is :ordinary
    and breakdown.parts.all(part => table.at(part.position).indent == total.indent)
}

pub fn misses(breakdown: Breakdown, table: Items) -> Bool {
  own = fit_of(breakdown.total, breakdown.parts, table)
  own.misses + own.averages > 0
}

fn adds_up_nowhere(breakdown: Breakdown, table: Items) -> Bool {
  misses(breakdown, table) and fit_of(breakdown.total, breakdown.parts, table).matches == 0
}

// Accounts may set a total in a column to the right of its parts, where no sum would find them.
fn stranded_part(breakdown: Breakdown, table: Items) -> Doubt? {
  if breakdown.fit.matches + breakdown.fit.zeros > 0 { return none }
  total = table.at(breakdown.total)
  part = try breakdown.parts.first_where(each => not share_a_lane(table.at(each.position), total))
  :stands_apart(part.position)
}

fn share_a_lane(part: Item, total: Item) -> Bool {
  total.values.size.any_below(
    lane => total.values[lane] is not :blank and part.values[lane] is not :blank
  )
}

// Small figures count as 0, so a total's other sums can add up without a row of them.
fn lost_small_row(breakdown: Breakdown, table: Items) -> Doubt? {
  smalls = table.header.filter(extra => extra.value is :small(_))
  if smalls.is_empty() { return none }
  tallies = tallies_of(breakdown.parts, table)
  mending = try smalls.first_where(extra => {
    tally = tallies[extra.lane]
    :known(total) = table.at(breakdown.total).values[extra.lane] else return false
    :small(hidden) = extra.value else return false

    // A total of 100 may yet be found to be a percentage, and then it's exact.
    strict = if total.printed == hundred { rounding.exactly(hundred) } else { total }
    not tally.has_unknown
      and not strict.overlaps(tally.reach)
      and total.overlaps(tally.reach.plus(hidden))
  })

  :may_lack(mending.line)
}

// Other sums would show whether a row was lost, but a total with only one can't.
fn lost_row(breakdown: Breakdown, table: Items, loose_line: Int?) -> Doubt? {
  own = fit_of(breakdown.total, breakdown.parts, table)
  if own.matches > 0 or own.misses + own.averages != 1 { return none }
  in_header = table.header.last_where(extra => adds_up_with(extra, breakdown, table))
  :may_lack(try (in_header?.line else loose_line))
}

fn adds_up_with(extra: HeaderValue, breakdown: Breakdown, table: Items) -> Bool {
  var tallies = tallies_of(breakdown.parts, table)
  tallies[extra.lane].add(extra.value, is_subtracted: false)
  total = table.at(breakdown.total)
  mended = fit.measure(total.values, tallies, table.rate_lanes, total.may_be_a_section)
  mended.matches > 0 and mended.misses + mended.averages == 0
}

fn better_reading(breakdown: Breakdown, table: Items, totals: Set<Size>) -> Doubt? {
  if not misses(breakdown, table) { return none }
  own = fit_of(breakdown.total, breakdown.parts, table)
  better = try rivals(breakdown, table, totals).first_where(rival => {
    other = fit_of(breakdown.total, rival.applied_to(breakdown.parts), table)
    other.matches + other.zeros > own.matches + own.zeros
  })

  :fits_otherwise(better)
}

pub fn fit_of(total: Size, parts: [Part], table: Items) -> Fit {
  item = table.at(total)
  fit.measure(item.values, tallies_of(parts, table), table.rate_lanes, item.may_be_a_section)
}

pub fn tallies_of(parts: [Part], table: Items) -> List<Tally> {
  var tallies = List.filled(table.rate_lanes.size, Tally {})
  for part in parts {
    for lane, value in table.at(part.position).values {
      tallies[lane].add(value, part.is_subtracted)
    }
  }

  tallies
}

// Lists the other ways to take the items whose part in a total was a guess.
fn rivals(breakdown: Breakdown, table: Items, totals: Set<Size>) -> List<Rival> {
  parts = breakdown.parts.map(part => part.position)
  subtracted = breakdown.parts.filter(part => part.is_subtracted).map(part => part.position)
  unclaimed = parts.filter(part => table.at(part).is_hinted() and not totals.has(part))
  additions = all_or_one(statistics_among(breakdown, table))
    + all_or_one(subtracted)
    + [all_the_rest(breakdown, table)]
  additions.map(chosen => Rival { change: :add, items: chosen })
    + (all_or_one(unclaimed) + counted_twice(parts, table)).map(chosen => Rival {
      change: :drop,
      items: chosen,
    })
    + under_deductions(parts, table).map(chosen => Rival { change: :subtract, items: chosen })
}

// An unmarked part may be a subtotal of the parts that are indented or ruled off above it, though
// it wasn't taken for one. Then either it or they should be left out.
fn counted_twice(parts: [Size], table: Items) -> List<List<Size>> {
  var subtotals = List<Size>(), runs = List<List<Size>>()
  for at, part in parts {
    row = table.at(part)
    if not row.is_unmarked { continue }
    outside = parts[..at].find_last_where(above => {
      if row.is_set_off { table.at(above).is_set_off } else { table.at(above).indent <= row.indent }
    })

    start = (outside else -1) + 1
    if start == at { continue }
    subtotals.push(part)
    runs.push(parts[start..at])
  }

  if runs.size > 1 { runs.insert(0, runs.flat_map(run => run)) }
  all_or_one(subtotals) + runs
}

// Every item on the same side of a total as its parts that isn't already added to it.
fn all_the_rest(breakdown: Breakdown, table: Items) -> List<Size> {
  [first, ..] = breakdown.parts else return []
  added = Set.of(breakdown.parts.filter(part => not part.is_subtracted).map(part => part.position))
  (table.figure_positions() + table.statistics.map(item => item.position))
    .filter(position => if first.position < breakdown.total {
      position < breakdown.total
    } else {
      position > breakdown.total
    })
    .filter(position => not added.has(position))
    .sorted()
}

fn all_or_one(positions: [Size]) -> List<List<Size>> {
  var choices: List<List<Size>> = positions.map(position => [position])
  if positions.size > 1 { choices.insert(0, positions) }
  choices
}

// The statistics between a total and the first item beyond its parts.
fn statistics_among(breakdown: Breakdown, table: Items) -> List<Size> {
  [first, ..] = breakdown.parts else return []
  last = breakdown.parts[breakdown.parts.size - 1]
  others = table.figure_positions()
  (from, to) = if first.position < breakdown.total {
    (others.last_where(other => other < first.position) else -1, breakdown.total)
  } else {
    (breakdown.total, others.first_where(other => other > last.position) else Int.max_value())
  }

  table.statistics.map(item => item.position).filter(position => from < position < to)
}

// For each heading such as "Less:", gives the parts in its section.
fn under_deductions(parts: [Size], table: Items) -> List<List<Size>> {
  var sections = List<List<Size>>()
  for at, heading in table.list {
    if heading.kind is not :heading or not heading.is_subtracted { continue }
    end = table.list[at + 1..].first_where(item => item.kind is :heading | :gap)?.position
    sections.push(parts.filter(part => heading.position < part < (end else Int.max_value())))
  }

  sections.filter(section => not section.is_empty())
}
