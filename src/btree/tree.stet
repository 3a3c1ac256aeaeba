// A B-tree of entries, and the ways to read one.
//
// All of a tree's leaves are at one depth. Each node has at least its minimum of items, except
// those on the tree's two edges, which need only one. So a split doesn't have to rebalance
// anything.
import ./nodes { Mark, Node, NodeId, Nodes, Subtree, leaf_node, unsigned }

part proofs/trees

// `first` is the only key that the tree's nodes depend on, so a shift doesn't touch them. If the
// size is 0, the other fields mean nothing.
pub data Tree { root: NodeId = 0, height: u8 = 0, size: u32 = 0, first: Int = 0, last: Int = 0 }

pub fn Tree.is_empty(self) -> Bool { @size == 0 }

// The fewest items that a node may have away from the edges. It's well under half, so that a node
// that has just been divided isn't about to be mended again.
pub fn minimum_of(capacity: Size) -> Size { (3 * capacity + 7) / 8 }

// Makes a tree of a subtree, without the levels at its top that have next to nothing in them.
// What's left has a node away from the edges within two levels of its root, so its height is O(log
// n).
pub fn tree_of<V: Owned, width, fanout>(
  edit nodes: Nodes<V, width, fanout>,
  top: Subtree,
  top_height: Size,
  last: Int,
) -> Tree {
  var root = top.node, height = top_height
  while height > 0 {
    root = nodes.lower_root(root, height) else break
    height -= 1
  }

  Tree { root, height: u8(height), size: top.size, first: top.key, last }
}

// An entry's cell, and the key of its leaf.
pub data Position { cell: Size, leaf_key: Int }

pub fn Position.key<V: Owned, width, fanout>(self, nodes: Nodes<V, width, fanout>) -> Int {
  claim if nodes.is_sound() and @is_in(nodes) { result == nodes.key_at(@cell) }

  @leaf_key +% nodes.offset(@cell)
}

// Returns the last entry whose key is `key` or lower.
pub fn Tree.at_or_before<V: Owned, width, fanout>(
  self,
  nodes: Nodes<V, width, fanout>,
  key: Int,
) -> Position? {
  spec owner = @owner(nodes)
  spec is_valid = nodes.is_sound() and nodes.is_at_rest() and @is_in(nodes)

  claim (result is none) == (@is_empty() or key < @first)
  claim if is_valid and result is some(at) {
    found = nodes.key_at(at.cell)
    at.is_under(nodes, self) and found <= key and nodes.is_clear(owner, found + 1, min(key, @last))
  }

  if @is_empty() or key < @first { return none }
  if key >= @last { return @end(nodes) }

  var node = @root, node_key = @first
  for depth in 0..Int(@height) {
    invariant if is_valid {
      mark = nodes.mark(Node { height: @height - depth, id: node })
      @covers(nodes, mark)
        and mark.first == node_key <= key
        and nodes.is_clear(owner, mark.last + 1, key)
    }

    nodes.prefetch_branch(node)
    index = nodes.search_branch(node, key -% node_key)
    proof if is_valid {
      nodes.gap_is_clear(Node { height: @height - depth, id: node }, index)
    }

    child = nodes.child(node, index)
    (node, node_key) = (child.node, node_key +% child.key)
  }

  nodes.prefetch_leaf(node)
  cell = nodes.search_leaf(node, key -% node_key)
  proof if is_valid { nodes.leaf_has_its_span(cell) }
  Position { cell, leaf_key: node_key }
}

// Returns the first entry whose key is `key` or higher.
pub fn Tree.at_or_after<V: Owned, width, fanout>(
  self,
  nodes: Nodes<V, width, fanout>,
  key: Int,
) -> Position? {
  spec owner = @owner(nodes)
  spec is_valid = nodes.is_settled() and @is_in(nodes) and not @is_empty()

  claim if @is_empty() { result is none }
  claim if is_valid {
    match result {
      some(at) => at.is_in(nodes)
        and at.owner(nodes) == owner
        and nodes.key_at(at.cell) >= key
        and nodes.is_clear(owner, key, nodes.key_at(at.cell) - 1)
      none => nodes.is_clear(owner, key, Int.max_value())
    }
  }

  claim if is_valid and key <= @first {
    result is some(at) and at.starts_leaf(nodes) and at.leaf_key == @first
  }

  proof if is_valid { nodes.all_are_under_tops() }
  if @is_empty() { return none }
  if key <= @first { return first_under(nodes, @root, @height, @first) }

  before = try @at_or_before(nodes, key - 1)
  proof if is_valid { nodes.leaf_has_its_span(before.cell) }
  if before.cell + 1 == nodes.end_cell(nodes.leaf_of(before.cell)) {
    return before.next_leaf(nodes)
  }

  Position { ..before, cell: before.cell + 1 }
}

// Returns the last entry of a tree that isn't empty.
fn Tree.end<V: Owned, width, fanout>(self, nodes: Nodes<V, width, fanout>) -> Position {
  spec is_valid = nodes.is_sound() and nodes.is_at_rest() and @is_in(nodes) and not @is_empty()

  claim if is_valid {
    result.is_under(nodes, self) and nodes.key_at(result.cell) == @last
  }

  var node = @root, node_key = @first
  for depth in 0..Int(@height) {
    invariant if is_valid {
      mark = nodes.mark(Node { height: @height - depth, id: node })
      @covers(nodes, mark) and mark.first == node_key and mark.last == @last
    }

    child = nodes.child(node, Int(nodes.branch_links[node].count) - 1)
    (node, node_key) = (child.node, node_key +% child.key)
  }

  Position { cell: nodes.end_cell(node) - 1, leaf_key: node_key }
}

fn first_under<V: Owned, width, fanout>(
  nodes: Nodes<V, width, fanout>,
  top: NodeId,
  height: Size,
  key: Int,
) -> Position {
  spec start = nodes.mark(Node { height, id: top })
  spec is_valid =
    nodes.is_sound() and nodes.is_at_rest() and start.role != :free and start.first == key

  claim result.leaf_key == key
  claim if is_valid {
    result.starts_leaf(nodes) and nodes.mark(nodes.leaf_at(result.cell)).owner == start.owner
  }

  var node = top
  for depth in 0..height {
    invariant if is_valid {
      mark = nodes.mark(Node { height: height - depth, id: node })
      mark.role != :free and mark.first == key and mark.owner == start.owner
    }

    node = nodes.child(node, 0).node
  }

  Position { cell: nodes.first_cell(node), leaf_key: key }
}

// Returns the first entry of the next leaf.
pub fn Position.next_leaf<V: Owned, width, fanout>(
  self,
  nodes: Nodes<V, width, fanout>,
) -> Position? {
  spec leaf = nodes.mark(nodes.leaf_at(@cell))
  spec is_valid = nodes.is_settled() and @is_in(nodes)

  claim if is_valid {
    match result {
      some(next) => next.starts_leaf(nodes)
        and next.owner(nodes) == leaf.owner
        and next.leaf_key > leaf.last
        and nodes.is_clear(leaf.owner, leaf.last + 1, next.leaf_key - 1)
      none => nodes.is_clear(leaf.owner, leaf.last + 1, Int.max_value())
    }
  }

  var link = nodes.leaf_links[nodes.leaf_of(@cell)], key = @leaf_key, height = 0
  spec var node = nodes.leaf_at(@cell)
  while not link.is_root {
    invariant if is_valid {
      mark = nodes.mark(node)
      node.height == height
        and link == nodes.link_of(node)
        and mark.role != :free
        and mark.owner == leaf.owner
        and mark.first == key
        and mark.last == leaf.last
    }

    spec node = nodes.parent_of(node)
    key = key -% link.offset
    above = nodes.branch_links[link.parent]
    if link.index + 1 < above.count {
      proof if is_valid { nodes.gap_is_clear(node, link.index) }
      sibling = nodes.child(link.parent, link.index + 1)
      return first_under(nodes, sibling.node, height, key +% sibling.key)
    }

    (link, height) = (above, height + 1)
  }

  proof if is_valid { nodes.all_are_under_tops() }
  none
}

// Plans a reading from here up to `last_key`. It returns the cell at which to stop in this leaf,
// and where to go on, which it starts to load.
pub fn Position.read_ahead<V: Owned, width, fanout>(
  self,
  nodes: Nodes<V, width, fanout>,
  last_key: Int,
) -> (Size, Position?) {
  leaf = nodes.leaf_of(@cell)
  if @next_leaf(nodes) is some(next) and next.leaf_key <= last_key {
    nodes.prefetch_leaf(nodes.leaf_of(next.cell))
    return (nodes.end_cell(leaf), next)
  }

  if @key(nodes) > last_key { return (@cell, none) }
  (nodes.search_leaf(leaf, last_key -% @leaf_key) + 1, none)
}

// Divides a tree into the keys that are below `key`, and the rest.
pub fn Tree.split<V: Owned, width, fanout>(
  self,
  edit nodes: Nodes<V, width, fanout>,
  key: Int,
) -> (Tree, Tree) {
  if key <= @first { return (Tree {}, self) }
  kept = @at_or_before(nodes, key - 1) else return (self, Tree {})
  last_kept = kept.key(nodes)
  if last_kept == @last { return (self, Tree {}) }

  // Each node on the path from the last entry that stays gives up what's to the right of that.
  leaf = nodes.leaf_of(kept.cell)
  var link = nodes.leaf_links[leaf], node_key = kept.leaf_key, lifted: Subtree? = none
  if kept.cell + 1 < nodes.end_cell(leaf) { lifted = nodes.split_leaf(kept.cell + 1, node_key) }
  for height in 0..Int(@height) {
    node_key = node_key -% link.offset
    lifted = nodes.split_branch(link.parent, node_key, link.index, lifted, height)
    link = nodes.branch_links[link.parent]
  }

  above = lifted else panic("the last entry is above the split")
  below = Subtree { key: @first, node: @root, size: @size - above.size }
  (tree_of(edit nodes, below, @height, last_kept), tree_of(edit nodes, above, @height, @last))
}
