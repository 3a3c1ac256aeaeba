import ./inspect { SmallNodes, built, checked_keys, consecutive, rows_of }

fn expect_searches(keys: [Int], sought: [Int]) {
  var nodes = SmallNodes.new()
  tree = built(edit nodes, rows_of(keys))
  expect checked_keys(nodes, tree) == keys
  for key in sought {
    expect tree.at_or_before(nodes, key)?.key(nodes) == keys.last_where(other => other <= key)
    expect tree.at_or_after(nodes, key)?.key(nodes) == keys.first_where(other => other >= key)
  }

  for entry, key in keys { expect nodes.locate(u32(entry)) == (0, key -% tree.first) }
}

test "the nearest entry is found on either side of every key" {
  size = each(0, 1, 8, 9, 150)
  expect_searches(consecutive(0, size).map(i => 2 * i), consecutive(-2, 2 * size + 4))
}

test "the nearest entry is found among any keys" (keys: List<Int>, others: List<Int>) {
  expect_searches(Set.of(keys).keys().sorted(), keys + others)
}

test "keys may be further apart than an Int can say" {
  keys = consecutive(Int.min_value(), 20) + [0] + consecutive(Int.max_value() - 19, 20)
  expect_searches(keys, keys + [-1, 1])
}
