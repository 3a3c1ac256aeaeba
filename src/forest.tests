import ./inspect { checked_keys, checked_positions, consecutive, tree_of }

test "each inserted key is found from the root, and from its node" (keys: List<Int>) {
  var forest = Forest.new()
  root = tree_of(edit forest, keys)
  expect checked_keys(forest, root) == Set.of(keys).keys().sorted()
  for position in checked_positions(forest, root) {
    expect forest.search(root, position.key) == position
    expect forest.locate(position.node) == (root, position.key)
  }
}

test "rising, falling and zigzag inserts leave a balanced tree" {
  rising = consecutive(0, 500)
  zigzag = rising.map(i => if i % 2 == 0 { i / 2 } else { 499 - i / 2 })
  for keys in [rising, rising.reversed(), zigzag] {
    var forest = Forest.new()
    root = tree_of(edit forest, keys)
    expect checked_keys(forest, root) == rising
  }
}

test "keys may be further apart than an Int can say" {
  keys = [Int.min_value(), Int.max_value(), Int.min_value() + 1, Int.max_value() - 1, 0]
  var forest = Forest.new()
  root = tree_of(edit forest, keys)
  expect checked_keys(forest, root) == keys.sorted()
}
