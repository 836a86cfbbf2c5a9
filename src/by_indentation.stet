// Decides whether an item is the total of the more deeply indented items beside it.
import ./by_label
import ./items { Item, Items }
import ./labels
import ./readings { Doubt, Finding, Open }

pub fn find(table: Items, open: [Open], total: Item) -> Finding? {
  start = block_start(open, total)
  block = open[start..]
  whole = try readings.list(table, block, total, _ => false).last()
  fit = whole.fit
  if not fit.confirms() and by_label.as_breakdowns(table, open, total, start) is some(finding) {
    return finding
  }

  doubt: Doubt? = if begins_partial_list(block) {
    // Such a list may fall short in any column, so only a perfect fit shows that it's complete.
    if fit.matches > 0 and fit.misses + fit.averages == 0 { none } else { :is_partial }
  } else if fit.confirms()
      or (fit.is_near_miss() and whole.count > 1 and not block.any(each => each.is_doubted)) {
    none
  } else {
    by_label.doubt_about(fit)
  }

  Finding { breakdowns: [whole.breakdown(block, total, doubt)], start: start + whole.start }
}

// Accounts indent a total beyond its parts, so a total that's still to be found ends the block.
fn block_start(open: [Open], total: Item) -> Size {
  outside = open.find_last_where(each => match each.item.kind {
    :rule | :gap => false
    :heading => each.item.indent <= total.indent
    :figures => each.item.indent <= total.indent or each.is_unread_total()
  })

  if outside is some(at) { at + 1 } else { 0 }
}

// Going up, the last item on the stack is the one right below the total.
pub fn begins_partial_list(open: [Open]) -> Bool {
  open.last() is some(nearest) and labels.is_partial_list(nearest.item.label)
}
