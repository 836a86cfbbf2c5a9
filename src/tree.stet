// Which totals take in which parts. A position is a row's, a column's or a cell's.
import ./readings { Breakdown }

pub type Tree { parents: List<Size?>, parts: Map<Size, List<Size>> }

pub fn Tree.new() -> Tree { Tree { parents: [], parts: Map() } }

pub fn Tree.of(breakdowns: [Breakdown]) -> Tree {
  var tree = Tree()
  for breakdown in breakdowns {
    tree.add(breakdown.total, breakdown.parts.map(part => part.position))
  }

  tree
}

// A total keeps the parts of all its breakdowns. If two totals take in one part, the later is its
// parent.
pub fn Tree.add(edit self, total: Size, parts: [Size]) {
  @parts.get_or_insert(total, []).extend(parts)
  for part in parts {
    if part >= @parents.size { @parents.grow_to(part + 1, none) }
    @parents[part] = total
  }
}

// True even of a total for which no parts were found.
pub fn Tree.is_total(self, position: Size) -> Bool { @parts.has(position) }

pub fn Tree.is_part(self, position: Size) -> Bool { @parent(position) is not none }

pub fn Tree.parent(self, position: Size) -> Size? { try @parents.get(position) }

// The totals that take a position in, from the nearest outward.
pub fn Tree.ancestors(self, position: Size) -> List<Size> {
  var found = List<Size>(), at = position
  while @parent(at) is some(parent) {
    found.push(parent)
    at = parent
  }

  found
}

pub fn Tree.parts_of(self, total: Size) -> List<Size> { @parts.get(total) else [] }

// The parts of a total, the parts of those that are subtotals, and so on.
pub fn Tree.descendants(self, total: Size) -> List<Size> {
  var found = @parts_of(total), next = 0
  while next < found.size {
    found.append(@parts_of(found[next]))
    next += 1
  }

  found
}
