// Takes a second look at the totals that the outline was sure of, for signs that a mismatch comes
// from how the table was read.
import ./items { Item, Items }
import ./readings { Doubt, Group }

pub fn of_rows(take groups: List<Group>, table: Items) -> List<Group> {
  for edit group in groups {
    if group.doubt is none { group.doubt = stranded_part(group, table) }
  }

  groups
}

// Accounts may set a total in a column to the right of its parts, where no sum would find them.
fn stranded_part(group: Group, table: Items) -> Doubt? {
  if group.fit.matches + group.fit.zeros > 0 { return none }
  total = table.at(group.total)
  part = try group.parts.first_where(each => not share_a_lane(table.at(each.position), total))
  :stands_apart(part.position)
}

fn share_a_lane(part: Item, total: Item) -> Bool {
  total.values.size.any_below(
    lane => total.values[lane] is not :blank and part.values[lane] is not :blank
  )
}
