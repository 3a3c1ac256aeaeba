// Helpers for the tests that look inside trees. The nodes are small, so that a few hundred entries
// make a tree of several levels.
import ./builder { Builder }
import ../slots { EntryId }
import ./nodes { Item, Nodes, Subtree }
import ./tree { Tree }

pub type SmallNodes = Nodes<Int, 8, 4>

const min_entries = 3
const min_children = 2

// In these tests, an entry's value is its number.
pub data Row { key: Int, entry: EntryId }

// Lists a tree's entries from left to right, and expects its links, sizes, balance and order to be
// sound.
pub fn checked_rows(nodes: SmallNodes, tree: Tree) -> List<Row> {
  var rows = List<Row>()
  if tree.size == 0 { return rows }

  root = Subtree { key: tree.first, node: tree.root, size: tree.size }
  collect(nodes, tree, root, tree.height, edit rows)
  for i in 1..rows.size { expect rows[i - 1].key < rows[i].key }
  expect rows.last()?.key == tree.last
  expect (if tree.height == 0 { nodes.leaf_links } else { nodes.branch_links })[tree.root].is_root
  if tree.height >= 2 {
    expect rows.size > min_entries * min_children.pow(Int(tree.height) - 2)
  }

  rows
}

pub fn checked_keys(nodes: SmallNodes, tree: Tree) -> List<Int> {
  checked_rows(nodes, tree).map(row => row.key)
}

fn collect(nodes: SmallNodes, tree: Tree, top: Subtree, height: Int, edit rows: List<Row>) {
  start = rows.size
  count = Int((if height == 0 { nodes.leaf_links } else { nodes.branch_links })[top.node].count)
  for index in 0..count {
    if height == 0 {
      cell = 8 * Int(top.node) + index
      entry = nodes.item(cell).entry
      expect nodes.cell_of(entry) == cell and nodes.item(cell).value == Int(entry)
      rows.push(Row { key: top.key +% nodes.offset(cell), entry })
    } else {
      child = nodes.child(top.node, index)
      link = (if height == 1 { nodes.leaf_links } else { nodes.branch_links })[child.node]
      expect link.parent == top.node and link.index == index and not link.is_root
      expect link.offset == child.key
      collect(nodes, tree, Subtree { ..child, key: top.key +% child.key }, height - 1, edit rows)
    }
  }

  is_on_edge = start == 0 or rows.size == tree.size
  expect is_on_edge or count >= if height == 0 { min_entries } else { min_children }
  expect rows[start].key == top.key and rows.size - start == top.size
}

// Expects every node to be either free or in one of these trees, and not both, and no value to be
// left behind.
pub fn expect_no_leaks(nodes: SmallNodes, trees: [Tree]) {
  var leaves = copy nodes.free_leaves, branches = copy nodes.free_branches
  for tree in trees.filter(tree => tree.size > 0) {
    var level = [tree.root].list()
    for _ in 0..tree.height {
      branches.extend(level)
      level = level.flat_map(branch => {
        List.filled_by(nodes.branch_links[branch].count, index => nodes.child(branch, index).node)
      })
    }

    leaves.extend(level)
  }

  expect nodes.items.count(item => item is not none) == trees.sum(tree => Int(tree.size))
  expect leaves.sorted() == List.filled_by(nodes.leaf_links.size, i => u32(i))
  expect branches.sorted() == List.filled_by(nodes.branch_links.size, i => u32(i))
}

pub fn rows_of(keys: [Int], first_entry: Size = 0) -> List<Row> {
  List.filled_by(keys.size, i => Row { key: keys[i], entry: u32(first_entry + i) })
}

// Makes a leaf of one row.
pub fn planted(edit nodes: SmallNodes, row: Row) -> Subtree {
  while nodes.slots.add() < row.entry {}
  nodes.plant(row.key, Item { entry: row.entry, value: Int(row.entry) })
}

pub fn add_row(edit nodes: SmallNodes, edit output: Builder<Int, 8, 4>, row: Row) {
  leaf = planted(edit nodes, row).node
  cell = nodes.first_cell(leaf)
  output.make_room(edit nodes)
  output.add_entries([row.key], cell)
  output.retire(leaf)
}

pub fn built(edit nodes: SmallNodes, rows: [Row]) -> Tree {
  last = rows.last() else return Tree {}
  var builder = Builder<Int, 8, 4>.new()
  for row in rows { add_row(edit nodes, edit builder, row) }

  owned(edit nodes, builder.finish(edit nodes, last.key))
}

// Marks a tree's root, as its owner has to after each change.
pub fn owned(edit nodes: SmallNodes, tree: Tree) -> Tree {
  if tree.size > 0 { nodes.make_root(tree.root, tree.height, 0) }
  tree
}

pub fn consecutive(first: Int, count: Size) -> List<Int> { List.filled_by(count, i => first + i) }
