// 2 is the subtotal of 0 and 1. 6 is broken down twice, and 7 has no parts.
fn sample() -> Tree {
  var tree = Tree()
  tree.add(2, [0, 1])
  tree.add(6, [2, 3])
  tree.add(6, [4, 5])
  tree.add(7, [])
  tree
}

test "goes up from a part to the last of its totals" {
  expect sample().ancestors(1) == [2, 6]
  expect sample().ancestors(each(6, 7, 99)).is_empty()
}

test "goes down through every breakdown and subtotal" {
  expect sample().parts_of(6) == [2, 3, 4, 5]
  expect sample().descendants(6) == [2, 3, 4, 5, 0, 1]
  expect sample().descendants(each(0, 7, 99)).is_empty()
}

test "a total needn't have parts" { expect sample().is_total(7) and not sample().is_total(3) }

test "a part of two totals has the later for its parent" {
  var tree = sample()
  tree.add(8, [0])
  expect tree.parent(0) == 8 and tree.parts_of(2) == [0, 1]
}
