// Infers which items of a table are totals, and of what.
//
// Tables follow different conventions, so each is tried, and the figures choose among them.
import ./by_figures { Trust }
import ./by_indentation
import ./by_label
import ./doubts
import ./items { Item, Items }
import ./readings { Breakdown, Finding, Open }
import ./unmarked

data Convention {
  totals_lead: Bool,    // A row that's labeled as a total comes before its parts.
  indented_lead: Bool,  // Indented rows come before their total.
  trust: Trust,
}

// One attempt at a table, under one convention.
data Attempt {
  table: read Items,
  convention: Convention,
  breakdowns: List<Breakdown> = [],
  sure: List<Breakdown> = [],  // those that the layout points to, and that aren't in doubt
}

pub fn infer(table: Items) -> List<Breakdown> { infer_judged_by(table, table) }

// `judged` is the same table, with the precision that its sums will be judged by.
pub fn infer_judged_by(table: Items, judged: Items) -> List<Breakdown> {
  attempts = conventions_for(table).map(convention => attempt_with(table, convention))
  best = attempts.max_by(attempt => attempt.score(judged)) else panic("there's always a convention")
  chosen = clean_rival(best, attempts, judged) else best
  unmarked.without_mistaken(chosen.breakdowns.sorted_by(breakdown => breakdown.total), judged)
}

// Small figures leave so much room that a wrong convention can score best by chance. So if that one
// has a miss, it gives way to one that's sure of more totals and has none.
fn clean_rival(best: Attempt, attempts: [Attempt], judged: Items) -> read Attempt? {
  if not judged.has_small_figures() or not best.has_a_miss(judged) { return none }
  attempts.first_where(other => other.sure.size > best.sure.size and not other.has_a_miss(judged))
}

fn Attempt.has_a_miss(self, judged: Items) -> Bool {
  @sure.any(breakdown => doubts.misses(breakdown, judged))
}

// The commonest come first, and win a tie.
fn conventions_for(table: Items) -> List<Convention> {
  has_labels = table.list.any(item => item.wording is not :ordinary)
  indents = table.list.filter(item => item.kind is :figures).map(item => item.indent)
  begins_indented = indents.first() != indents.min()
  var conventions = List<Convention>()
  for trust in Trust.all {
    if trust is :hinted_matches
        and not table.list.any(item => item.is_set_off or item.wording is :inclusive) {
      continue
    }

    for indented_lead in choices(begins_indented) {
      for totals_lead in choices(has_labels) {
        conventions.push(Convention { totals_lead, indented_lead, trust })
      }
    }
  }

  conventions
}

fn choices(is_open: Bool) -> List<Bool> {
  if is_open { [false, true] } else { [false] }
}

// Only totals that the layout points to are scored. So a doubtful match of figures is believed, or
// a strong one is dismissed, only if that makes those totals add up. An ordinary row that only
// comes near a sum is no sign of a convention.
fn Attempt.score(self, judged: Items) -> (Int, Int) {
  believed = @sure.filter(breakdown => not unmarked.is_mistaken(breakdown, judged))
  sure = if believed.size < @sure.size and unmarked.were_meant(@breakdowns, judged) {
    @sure
  } else {
    believed
  }

  confirmed = sure.filter(breakdown => breakdown.fit.confirms())
  evidence = confirmed.sum(breakdown => breakdown.fit.evidence + breakdown.fit.matches)

  // Shares that make 100 speak for a convention only if several sections have them.
  with_shares = sure.filter(breakdown => breakdown.fit.section_shares > 0)
  if with_shares is [only] {
    is_a_guess = not only.fit.confirms() and judged.at(only.total).wording is :ordinary
    return (evidence, if is_a_guess { sure.size - 1 } else { sure.size })
  }

  telling = with_shares.filter(breakdown => breakdown.parts.size > 1 or breakdown.fit.confirms())
  (
    evidence + section_share_bits * telling.sum(breakdown => breakdown.fit.section_shares),
    sure.size,
  )
}

// Shares that make 100 are about as telling as a match of two digits.
const section_share_bits = 6

// Totals above their parts are found first, by going up, and then those below their parts. A total
// of the whole table at the other end waits until its subtotals are known.
fn attempt_with(table: Items, convention: Convention) -> Attempt {
  var attempt = Attempt { table, convention }
  var all = table.list.map(item => Open { item })
  end = if convention.totals_lead {
    all.find_last_where(can_be_summed)
  } else {
    all.find_where(can_be_summed)
  }

  waiting = if end is some(at) and all[at].item.wording is :total | :grand_total | :inclusive {
    all.remove(at)
  } else {
    none
  }

  after_leading = attempt.scan(all.reversed(), is_downward: false).reversed()
  remaining = attempt.scan(after_leading, is_downward: true)
  if waiting is some(last) {
    stack = if convention.totals_lead { remaining } else { remaining.reversed() }
    if by_label.find(table, stack, last.item, is_downward: convention.totals_lead)
        is some(finding) {
      attempt.record(finding)
    }
  }

  attempt
}

fn can_be_summed(open: Open) -> Bool { open.item.kind is :figures }

// Returns the items that no total has taken in.
fn Attempt.scan(edit self, items: [Open], is_downward: Bool) -> List<Open> {
  var stack = List<Open>()
  end = items.find_last_where(can_be_summed)
  for at, next in items {
    var open = Open { ..next, is_total: false, has_parts: next.is_total }
    if can_be_summed(open)
        and @find(stack, open, is_downward, is_at_end: at == end) is some(finding) {
      stack.truncate(finding.start)
      if finding.breakdowns.all(breakdown => breakdown.doubt != :is_partial) {
        open.is_total = true
        open.is_doubted = finding.breakdowns.any(breakdown => breakdown.doubt is not none)
      }
    }

    stack.push(open)
  }

  stack
}

fn Attempt.find(
  edit self,
  stack: [Open],
  next: Open,
  is_downward: Bool,
  is_at_end: Bool,
) -> Finding? {
  if @by_layout(stack, next, is_downward, is_at_end) is some(finding) {
    @record(finding)
    return finding
  }

  if next.has_parts or next.item.wording is not (:ordinary | :inclusive) { return none }
  is_hinted = next.item.wording is :inclusive or (is_downward and next.item.is_set_off)
  ends_unlabeled_table = is_at_end and @table.list.all(item => item.wording is :ordinary)
  finding = try by_figures.find(
    @table, stack, next.item, @convention.trust, is_hinted, ends_unlabeled_table,
  )
  @breakdowns.extend(finding.breakdowns)
  finding
}

fn Attempt.by_layout(
  self,
  stack: [Open],
  next: Open,
  is_downward: Bool,
  is_at_end: Bool,
) -> Finding? {
  item = next.item
  is_labeled = item.wording is not :ordinary and (is_at_end or item.wording is not :inclusive)
  follows_label = is_labeled and is_downward != @convention.totals_lead
  follows_indentation = is_downward == @convention.indented_lead
    or (not is_downward and by_indentation.begins_partial_list(stack))
  indented = if follows_indentation { by_indentation.find(@table, stack, item) } else { none }
  if indented is some(finding) and (not follows_label or is_confirmed(finding)) { return indented }
  if not follows_label { return none }

  // An item that already has parts needs the figures' word to be the total of others too.
  labeled = try by_label.find(@table, stack, item, is_downward)
  if next.has_parts and not is_confirmed(labeled) { none } else { labeled }
}

fn is_confirmed(finding: Finding) -> Bool {
  finding.breakdowns.any(breakdown => breakdown.doubt is none and breakdown.fit.confirms())
}

fn Attempt.record(edit self, finding: Finding) {
  @breakdowns.extend(finding.breakdowns)
  @sure.extend(finding.breakdowns.filter(breakdown => breakdown.doubt is none))
}
