// Helpers for the tests that look inside trees.
import ./forest { Forest, NodeId, Position, nil }

// Lists a tree's nodes from left to right, and expects its links, sizes, balance and order to be
// sound. It reads the nodes for itself, and calls none of the forest's code.
pub fn checked_positions(forest: Forest, root: NodeId) -> List<Position> {
  var positions = List<Position>()
  collect(forest, root, Position { node: nil, key: 0 }, edit positions)
  for i in 1..positions.size { expect positions[i - 1].key < positions[i].key }
  positions
}

pub fn checked_keys(forest: Forest, root: NodeId) -> List<Int> {
  checked_positions(forest, root).map(position => position.key)
}

fn collect(forest: Forest, id: NodeId, parent: Position, edit positions: List<Position>) {
  if id == nil { return }
  node = forest.nodes[id]
  here = Position { node: id, key: parent.key +% node.offset }
  expect node.parent == parent.node

  start = positions.size
  collect(forest, node.children[0], here, edit positions)
  left = positions.size - start
  positions.push(here)
  collect(forest, node.children[1], here, edit positions)
  right = positions.size - start - left - 1
  expect node.size == left + 1 + right
  expect max(left, right) + 1 <= 3 * (min(left, right) + 1)
}

// Makes a tree by inserting the keys in the order given, without their repeats.
pub fn tree_of(edit forest: Forest, keys: [Int]) -> NodeId {
  var root = nil
  for key in Set.of(keys) {
    leaf = u32(forest.nodes.size)
    forest.plant(leaf, key)
    root = forest.insert(forest.search(root, key), leaf)
  }

  root
}

pub fn consecutive(first: Int, count: Size) -> List<Int> { List.filled_by(count, i => first + i) }
