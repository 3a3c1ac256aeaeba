type SmallNodes = Nodes<8, 4>

// Makes a leaf whose entries are numbered from `first_entry`.
fn leaf_of(edit nodes: SmallNodes, keys: [Int], first_entry: Size = 0) -> Subtree {
  entries = List.filled_by(keys.size, i => u32(first_entry + i))
  for entry in entries { nodes.admit(entry) }
  nodes.pack_leaf(keys, entries)
}

fn expect_keys(nodes: SmallNodes, leaf: Subtree, keys: [Int]) {
  var unpacked = [0; 8], entries = [u32(0); 8]
  count = nodes.unpack_leaf(leaf, edit unpacked, edit entries)
  expect unpacked[..count] == keys
  for index, key in keys {
    expect nodes.home(entries[index]) == (leaf.node, index)
    expect leaf.key +% nodes.offset(leaf.node, index) == key
    expect nodes.search_leaf(leaf.node, key -% leaf.key) == index
    if index > 0 {
      expect nodes.search_leaf(leaf.node, key -% leaf.key -% 1) == index - 1
    }
  }

  expect nodes.search_leaf(leaf.node, Int.max_value() -% leaf.key) == keys.size - 1
}

test "a leaf gives back the keys that it was made of" (first: Int, others: List<Int>) {
  keys = Set.of(others.first_items(7) + [first]).keys().sorted()
  var nodes = SmallNodes.new()
  leaf = leaf_of(edit nodes, keys)
  expect_keys(nodes, leaf, keys)
}

test "a leaf is wide only if its offsets need more than 32 bits" {
  var nodes = SmallNodes.new()
  last = each((1 << 32) - 6, (1 << 32) - 5, Int.max_value())
  leaf = leaf_of(edit nodes, [-5, 0, last])
  expect nodes.leaf_links[leaf.node].is_wide == (last >= (1 << 32) - 5)
  expect_keys(nodes, leaf, [-5, 0, last])
}

test "an entry is located through the branches above it" {
  var nodes = SmallNodes.new()
  keys = [Int.min_value(), -3, 0, 7, 9, Int.max_value()]
  var leaves = List<Subtree>()
  for at in 0..6 by 2 { leaves.push(leaf_of(edit nodes, keys[at..at + 2], at)) }
  root = nodes.pack_branch(leaves, 0)
  nodes.make_root(root.node, 1, 77)
  expect root.key == keys[0] and root.size == 6
  for entry, key in keys {
    expect nodes.locate(u32(entry)) == (77, key -% root.key)
    expect nodes.search_branch(root.node, key -% root.key) == entry / 2
  }
}

// The real period would take 32 GiB of leaves to reach.
test "an entry is found when there are more cells than a home can name" {
  var nodes = SmallNodes.new()
  for leaf in 0..6 { _ = leaf_of(edit nodes, [1, 2, 3], 3 * leaf) }

  // The first leaf's entries move to the same indexes a period later, and leave stale cells.
  _ = leaf_of(edit nodes, [1, 2, 3])
  nodes.free_leaf(0)
  homes = List.filled_by(18, entry => nodes.home(u32(entry)))
  for edit home in nodes.homes { home %= 16 }
  for entry, home in homes { expect nodes.search_homes(u32(entry), 16) == home }
}
