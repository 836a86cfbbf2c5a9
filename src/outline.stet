// Infers which items of a table are totals, and of what.
//
// Tables follow different conventions, so each is tried, and the figures choose among them.
import ./by_label
import ./items { Item, Items }
import ./readings { Finding, Group, Open }

data Convention { totals_lead: Bool }

// One attempt at a table, under one convention.
data Attempt {
  table: read Items,
  convention: Convention,
  groups: List<Group> = [],
  evidence: Int = 0,
  sure_count: Int = 0,
}

pub fn infer(table: Items) -> List<Group> {
  var best: Attempt? = none
  for convention in conventions_for(table) {
    attempt = attempt_with(table, convention)
    if best is some(earlier) and attempt.score() <= earlier.score() { continue }
    best = attempt
  }

  (best else panic("there's always a convention")).groups.sorted_by(group => group.total)
}

// The commonest come first, and win a tie.
fn conventions_for(table: Items) -> List<Convention> {
  has_labels = table.list.any(item => item.wording is not :ordinary)
  choices(has_labels).map(totals_lead => Convention { totals_lead })
}

fn choices(is_open: Bool) -> List<Bool> {
  if is_open { [false, true] } else { [false] }
}

fn Attempt.score(self) -> (Int, Int) { (@evidence, @sure_count) }

// Totals above their parts are found first, by going up, and then those below their parts. A total
// of the whole table at the other end waits until its subtotals are known.
fn attempt_with(table: Items, convention: Convention) -> Attempt {
  var attempt = Attempt { table, convention }
  var all = table.list.map(item => Open { item })
  end = if convention.totals_lead {
    all.find_last_where(has_figures)
  } else {
    all.find_where(has_figures)
  }

  waiting = if end is some(at) and all[at].item.wording is :total | :grand_total | :inclusive {
    all.remove(at)
  } else {
    none
  }

  after_leading = attempt.scan(all.reversed(), is_downward: false).reversed()
  remaining = attempt.scan(after_leading, is_downward: true)
  if waiting is some(last) {
    stack = if convention.totals_lead { remaining } else { remaining.reversed() }
    if by_label.find(table, stack, last.item, is_downward: convention.totals_lead)
        is some(finding) {
      attempt.record(finding)
    }
  }

  attempt
}

fn has_figures(open: Open) -> Bool { open.item.kind is :figures }

// Returns the items that no total has taken in.
fn Attempt.scan(edit self, items: [Open], is_downward: Bool) -> List<Open> {
  var stack = List<Open>()
  for next in items {
    var open = Open { ..next, is_total: false }
    if has_figures(next) and @decide(stack, next.item, is_downward) is some(finding) {
      @record(finding)
      stack.truncate(finding.start)
      open.is_total = true
      open.is_doubted = finding.groups.any(group => group.doubt is not none)
    }

    stack.push(open)
  }

  stack
}

fn Attempt.decide(self, stack: [Open], item: Item, is_downward: Bool) -> Finding? {
  if item.wording is :ordinary or is_downward == @convention.totals_lead { return none }
  by_label.find(@table, stack, item, is_downward)
}

fn Attempt.record(edit self, finding: Finding) {
  for group in finding.groups {
    @groups.push(group)
    if group.doubt is not none { continue }
    @sure_count += 1
    if group.fit.confirms() { @evidence += group.fit.evidence + group.fit.matches }
  }
}
