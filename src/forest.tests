import ./inspect { checked_keys, checked_positions, consecutive, tree_of }

test "each inserted key is found from the root, and from its node" (keys: List<Int>) {
  var forest = Forest.new()
  root = tree_of(edit forest, keys)
  expect checked_keys(forest, root) == Set.of(keys).keys().sorted()
  for position in checked_positions(forest, root) {
    expect forest.search(root, position.key) == position
    expect forest.locate(position.node) == (root, position.key)
  }
}

test "rising, falling and zigzag inserts leave a balanced tree" {
  rising = consecutive(0, 500)
  zigzag = rising.map(i => if i % 2 == 0 { i / 2 } else { 499 - i / 2 })
  for keys in [rising, rising.reversed(), zigzag] {
    var forest = Forest.new()
    root = tree_of(edit forest, keys)
    expect checked_keys(forest, root) == rising
  }
}

test "keys may be further apart than an Int can say" {
  keys = [Int.min_value(), Int.max_value(), Int.min_value() + 1, Int.max_value() - 1, 0]
  var forest = Forest.new()
  root = tree_of(edit forest, keys)
  expect checked_keys(forest, root) == keys.sorted()
}

test "a join is balanced for every pair of small sizes" {
  for left_size in 0..40 {
    for right_size in 0..40 {
      var forest = Forest.new()
      left = tree_of(edit forest, consecutive(-left_size, left_size))
      pivot = tree_of(edit forest, [0])
      right = tree_of(edit forest, consecutive(1, right_size))
      root = forest.join(left, pivot, right)
      expect checked_keys(forest, root) == consecutive(-left_size, left_size + 1 + right_size)
    }
  }
}

test "a tree can be split at each key, and beyond both ends" {
  keys = consecutive(0, 101)
  for at in -1..=102 {
    var forest = Forest.new()
    root = tree_of(edit forest, keys.map(i => i * 37 % 101))
    (below, rest) = forest.split(root, at)
    expect checked_keys(forest, below) == keys.filter(key => key < at)
    expect checked_keys(forest, rest) == keys.filter(key => key >= at)
  }
}

test "removing a node leaves every other with its key" (keys: List<Int>) {
  var forest = Forest.new()
  var root = tree_of(edit forest, keys)
  var remaining = checked_positions(forest, root)
  for key in Set.of(keys) {
    position = remaining.remove(try remaining.find_where(other => other.key == key))
    root = forest.remove(position.node)
    expect checked_positions(forest, root) == remaining
    expect checked_positions(forest, position.node) == [position]
  }
}
