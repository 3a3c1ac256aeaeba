import ./inspect { SmallNodes, planted, rows_of }

// Makes a leaf whose entries are numbered from `first_entry`.
fn leaf_of(edit nodes: SmallNodes, keys: [Int], first_entry: Size = 0) -> Subtree {
  singles = rows_of(keys, first_entry).map(row => planted(edit nodes, row).node)
  leaf = nodes.pack_leaf(nodes.new_leaf(), keys, singles.map(single => 8 * Int(single)))
  for single in singles { nodes.free_leaf(single) }
  leaf
}

fn expect_keys(nodes: SmallNodes, leaf: Subtree, keys: [Int]) {
  var unpacked = [0; 8]
  nodes.unpack_keys(leaf.node, leaf.key, edit unpacked)
  expect unpacked[..leaf.size] == keys
  for index, key in keys {
    cell = nodes.first_cell(leaf.node) + index
    expect nodes.cell_of(u32(index)) == cell and nodes.item(cell).value == index
    expect leaf.key +% nodes.offset(cell) == key
    expect nodes.search_leaf(leaf.node, key -% leaf.key) == cell
    if index > 0 {
      expect nodes.search_leaf(leaf.node, key -% leaf.key -% 1) == cell - 1
    }
  }

  expect nodes.search_leaf(leaf.node, Int.max_value() -% leaf.key) == nodes.end_cell(leaf.node) - 1
}

test "a leaf gives back the keys that it was made of" (first: Int, others: List<Int>) {
  keys = Set.of(others.first_items(7) + [first]).keys().sorted()
  var nodes = SmallNodes.new()
  leaf = leaf_of(edit nodes, keys)
  expect_keys(nodes, leaf, keys)
}

test "a leaf is wide only if its offsets need more than 32 bits" {
  var nodes = SmallNodes.new()
  last = each((1 << 32) - 6, (1 << 32) - 5, Int.max_value())
  leaf = leaf_of(edit nodes, [-5, 0, last])
  expect nodes.leaf_links[leaf.node].is_wide == (last >= (1 << 32) - 5)
  expect_keys(nodes, leaf, [-5, 0, last])
}

test "an entry is located through the branches above it" {
  var nodes = SmallNodes.new()
  keys = [Int.min_value(), -3, 0, 7, 9, Int.max_value()]
  var leaves = List<Subtree>()
  for at in 0..6 by 2 { leaves.push(leaf_of(edit nodes, keys[at..at + 2], at)) }
  root = nodes.pack_branch(leaves, 0)
  nodes.make_root(root.node, 1, 77)
  expect root.key == keys[0] and root.size == 6
  for entry, key in keys {
    expect nodes.locate(nodes.cell_of(u32(entry))) == (77, key -% root.key)
    expect nodes.search_branch(root.node, key -% root.key) == entry / 2
  }
}

// The real period would take 68 GiB of leaves to reach. With a period of one leaf, the search
// passes the cells that the entries have left.
test "an entry is found when there are more cells than a home can name" {
  var nodes = SmallNodes.new()
  for leaf in 0..6 { _ = leaf_of(edit nodes, [1, 2, 3], 3 * leaf) }
  period = each(8, 16)
  for entry in u32(0)..18 {
    cell = nodes.cell_of(entry)
    nodes.slots.set_home(entry, u32(cell % period))
    expect nodes.search_homes(entry, period) == cell
  }
}
