// Decides what an item that's labeled as a total is the total of.
import ./fit { Fit }
import ./items { Item, Items }
import ./labels
import ./readings { Breakdown, Doubt, Finding, Open, Reading }

// The strength at which figures are worth a question, though they go against the layout.
const notable_strength = 3

pub fn find(table: Items, open: [Open], total: Item, is_downward: Bool) -> Finding? {
  all = readings.list(table, open, total, _ => false)
  if all.is_empty() {
    if total.wording is :named | :inclusive or table.list.size < 2 { return none }
    return Finding {
      breakdowns: [
        Breakdown { total: total.position, parts: [], doubt: :has_no_parts, fit: Fit {} },
      ],
      start: open.size,
    }
  }

  heading = if is_downward { matching_heading(open, total) } else { none }
  covers_all = is_for_whole_table(table, total)
  from = if heading is some(at) {
    at
  } else if covers_all {
    0
  } else {
    section_start(open, all[0].start)
  }

  expected = all.last_where(reading => reading.start >= from) else all[0]
  if not expected.fit.confirms() and as_breakdowns(table, open, total, from) is some(finding) {
    return finding
  }

  natural = all.filter(reading => reading.is_natural)
  best = natural.max_by(
    reading => (reading.fit.confirms(), reading.fit.matches, reading.start == expected.start)
  ) else panic("the longest reading is natural")
  if best.fit.confirms() {
    if is_as_good(expected.fit, best.fit) { return expected.finding(open, total, none) }
    is_short = best.start > expected.start and (covers_all or heading is not none)
    return best.finding(open, total, if is_short { doubt_about_omission(open, best) } else { none })
  }

  if all.filter(is_notable).max_by(reading => reading.fit.strength()) is some(odd)
      and not odd.is_natural
      and expected.fit.section_shares == 0
      and not only_drops_garbled(open, expected, odd) {
    return odd.finding(open, total, doubt_about_omission(open, odd))
  }

  unconfirmed(
    open,
    total,
    expected,
    natural,
    is_plain: total.wording is not (:named | :inclusive) or heading is not none,
  )
}

// Zeros that add up are no evidence, but a rival mustn't win just by bringing small figures to
// them.
fn is_as_good(expected: Fit, rival: Fit) -> Bool {
  expected.zeros > 0
    and expected.misses + expected.averages == 0
    and expected.matches + expected.zeros >= rival.matches
}

fn is_notable(reading: Reading) -> Bool {
  reading.fit.confirms() and reading.fit.strength() >= notable_strength
}

// A row that can't be read gets its own question, and may for all we know be 0.
fn only_drops_garbled(open: [Open], expected: Reading, rival: Reading) -> Bool {
  expected.start < rival.start
    and open[expected.start..rival.start].all(
      each => each.item.kind is not :figures or each.item.is_garbled
    )
}

fn doubt_about_omission(open: [Open], reading: Reading) -> Doubt? {
  :leaves_out(
    (try open[..reading.start].last_where(each => each.item.kind is :figures)).item.position
  )
}

// Finds "Assets:" for "Total assets".
fn matching_heading(open: [Open], total: Item) -> Size? {
  subject = labels.subject(total.label)
  if subject.is_empty() { return none }
  open.find_last_where(
    each => each.item.kind is :heading and labels.subject(each.item.label) == subject
  )
}

fn is_for_whole_table(table: Items, total: Item) -> Bool {
  match total.wording {
    :grand_total => true
    :total | :inclusive =>
      table.list.count(item => item.kind is :figures and item.wording == total.wording) == 1
    :ordinary | :named | :subtotal => false
  }
}

// A total right after another covers everything. Otherwise it goes back to the last break.
pub fn section_start(open: [Open], nearest: Size) -> Size {
  if open[nearest].is_total { return 0 }
  break_at =
    open[..nearest].find_last_where(each => each.is_total or each.item.kind is :heading | :gap)
  if break_at is some(at) { at + 1 } else { 0 }
}

// A total may be broken down several times over, as by sex and then by age.
pub fn as_breakdowns(table: Items, open: [Open], total: Item, from: Size) -> Finding? {
  if open[from..].any(each => each.item.kind is :heading and each.item.is_subtracted) {
    return none
  }

  sections = open[from..].split_where(each => each.item.kind is :heading | :gap)
  var breakdowns = List<Breakdown>()
  for section in sections {
    if ends_in_unread_subtotal(section) { return none }
    whole = readings.list(table, section, total, _ => false).last() else continue
    doubt = if whole.fit.confirms() or whole.fit.is_near_miss() {
      none
    } else {
      doubt_about(whole.fit)
    }

    breakdowns.push(whole.breakdown(section, total, doubt))
  }

  confirmed = breakdowns.count(breakdown => breakdown.fit.confirms() and breakdown.parts.size > 1)
  is_likely =
    confirmed >= 2 or (confirmed == 1 and breakdowns.all(breakdown => breakdown.doubt is none))
  if breakdowns.size >= 2 and is_likely { Finding { breakdowns, start: from } } else { none }
}

fn ends_in_unread_subtotal(section: [Open]) -> Bool {
  section.filter(each => each.item.kind is :figures) is [_, .., last]
    and last.item.is_set_off
    and not last.is_total
}

pub fn doubt_about(fit: Fit) -> Doubt? {
  if fit.shows_nothing() { none } else if fit.misses == 0 { :averages } else { :does_not_fit }
}

// No reading adds up. That's the table's fault, and not ours, only if the layout leaves no doubt.
fn unconfirmed(
  open: [Open],
  total: Item,
  expected: Reading,
  natural: [Reading],
  is_plain: Bool,
) -> Finding? {
  nearest =
    natural.filter(reading => reading.fit.misses > 0).min_by(reading => reading.fit.distance)
  if nearest is some(other)
      and other.fit.distance < expected.fit.distance
      and other.fit.is_near_miss() {
    return other.finding(open, total, :does_not_fit)
  }

  // "Total sales" after a single item is more likely an item itself.
  is_total_like = is_plain or expected.fit.is_near_miss() or expected.fit.section_shares > 0
  if expected.count == 1 and not is_total_like { return none }

  is_only_lane = expected.fit.misses == 1 and expected.fit.matches + expected.fit.averages == 0
  is_clear = expected.count > 1
    and not open[expected.start..].any(each => each.is_doubted)
    and not open.any(each => labels.is_partial_list(each.item.label))
  is_sure = is_clear and (expected.fit.is_near_miss() or (is_only_lane and is_plain))
  expected.finding(open, total, if is_sure { none } else { doubt_about(expected.fit) })
}
