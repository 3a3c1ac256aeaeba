import ./inspect {
  SmallNodes, built, checked_keys, checked_rows, consecutive, expect_no_leaks, owned, rows_of,
}

fn expect_searches(keys: [Int], sought: [Int]) {
  var nodes = SmallNodes.new()
  tree = built(edit nodes, rows_of(keys))
  expect checked_keys(nodes, tree) == keys
  for key in sought {
    expect tree.at_or_before(nodes, key)?.key(nodes) == keys.last_where(other => other <= key)
    expect tree.at_or_after(nodes, key)?.key(nodes) == keys.first_where(other => other >= key)
  }

  for entry, key in keys {
    expect nodes.locate(nodes.cell_of(u32(entry))) == (0, key -% tree.first)
  }
}

test "the nearest entry is found on either side of every key" {
  size = each(0, 1, 8, 9, 150)
  expect_searches(consecutive(0, size).map(i => 2 * i), consecutive(-2, 2 * size + 4))
}

test "the nearest entry is found among any keys" (keys: List<Int>, others: List<Int>) {
  expect_searches(Set.of(keys).keys().sorted(), keys + others)
}

test "keys may be further apart than an Int can say" {
  keys = consecutive(Int.min_value(), 20) + [0] + consecutive(Int.max_value() - 19, 20)
  expect_searches(keys, keys + [-1, 1])
}

test "a tree can be split at each key, and beyond both ends" {
  spacing = each(1, 1 << 56)
  rows = rows_of(consecutive(-50, 101).map(i => i * spacing))
  for at in -51..=52 {
    var nodes = SmallNodes.new()
    whole = built(edit nodes, rows)
    (below, rest) = whole.split(edit nodes, at * spacing)
    parts = [owned(edit nodes, below), owned(edit nodes, rest)]
    expect_no_leaks(nodes, parts)
    expect checked_rows(nodes, below) == rows.filter(row => row.key < at * spacing)
    expect checked_rows(nodes, rest) == rows.filter(row => row.key >= at * spacing)
  }
}

test "a few entries that are cut out of a tall tree make a low one" {
  for at in 0..200 {
    var nodes = SmallNodes.new()
    whole = built(edit nodes, rows_of(consecutive(0, 202)))
    rest = owned(edit nodes, whole.split(edit nodes, at).1)
    passage = owned(edit nodes, rest.split(edit nodes, at + 2).0)
    expect checked_keys(nodes, passage) == [at, at + 1] and passage.height <= 1
  }
}
