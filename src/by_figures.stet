// Decides whether an item that isn't labeled or indented as a total is one all the same.
import ./by_label
import ./fit { Fit, near }
import ./items { Item, Items }
import ./readings { Finding, Open, Reading }

// How readily a match of figures is believed.
pub type Trust =
  | strong_matches
  | any_match
  | no_match
  | hinted_matches  // A rule or a word is enough, even if the total only repeats one figure.

// A match is believed if chance would produce one as good in about one table in 2^8.
const margin_bits = 8

// At the end of a table, a weaker match or a very close miss is worth a question.
const question_bits = 3
const very_near = 0.02

pub fn find(
  table: Items,
  open: [Open],
  total: Item,
  trust: Trust,
  is_hinted: Bool,
  is_at_end: Bool,
) -> Finding? {
  lanes = total.values.count(value => value is :known(_))

  // In a table of percentages, a section's shares come to more than its total, so all are tried.
  tries_section = trust is :hinted_matches and is_hinted and not table.rate_lanes.has(false)
  section = if tries_section
      and open.find_last_where(each => each.item.kind is :figures) is some(nearest) {
    by_label.section_start(open, nearest)
  } else {
    open.size
  }

  all = readings.list(table, open, total, reading => {
    // Without negative figures, a sum that's too large only gets larger.
    is_too_large = not table.has_negatives
      and reading.start < section
      and not reading.fit.is_near_miss()
      and 2 * reading.fit.overshoots > lanes
    is_too_large or open[reading.start].is_unread_total()
  })

  if trust is :hinted_matches {
    if not is_hinted { return none }
    nearest = try all.first_where(reading => reading.is_natural and never_misses(reading.fit))
    return nearest.finding(open, total, none)
  }

  candidates = all.filter(reading => reading.count >= 2)
  natural = candidates.filter(reading => reading.is_natural)
  if is_hinted
      and strongest(natural.filter(reading => reading.fit.confirms() and reading.fit.evidence > 0))
        is some(hinted) {
    return hinted.finding(open, total, none)
  }

  if trust is :no_match { return none }
  if strongest(candidates.filter(reading => is_convincing(reading, table.list.size)))
      is some(convincing) {
    return convincing.finding(open, total, none)
  }

  if trust is :any_match
      and strongest(natural.filter(reading => is_perfect(reading.fit))) is some(weak) {
    return weak.finding(open, total, :rests_on_figures)
  }

  suspect = try natural.last_where(reading => {
    covers_all = is_at_end and not open[..reading.start].any(each => each.item.kind is :figures)
    (is_hinted and is_close(reading.fit, near)) or (covers_all and is_suggestive(reading))
  })

  suspect.finding(open, total, :rests_on_figures)
}

fn strongest(candidates: [Reading]) -> Reading? {
  candidates.max_by(reading => reading.fit.strength())
}

// A longer table gives chance more tries, and so do runs that may begin anywhere.
fn is_convincing(reading: Reading, item_count: Size) -> Bool {
  tries = item_count.bit_width() * if reading.is_natural { 1 } else { 2 }
  reading.fit.matches > reading.fit.misses + reading.fit.averages
    and reading.fit.strength() >= margin_bits + tries
}

fn is_perfect(fit: Fit) -> Bool { fit.evidence > 0 and fit.misses + fit.averages == 0 }

fn never_misses(fit: Fit) -> Bool {
  fit.matches + fit.zeros + fit.section_shares > 0 and fit.misses + fit.averages == 0
}

fn is_close(fit: Fit, limit: F64) -> Bool {
  fit.misses > 0 and fit.averages == 0 and fit.distance <= limit
}

fn is_suggestive(reading: Reading) -> Bool {
  (reading.fit.confirms() and reading.fit.strength() >= question_bits)
    or (reading.count >= 3 and is_close(reading.fit, very_near))
}
