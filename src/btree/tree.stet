// A B-tree of entries, and the ways to read one.
//
// All of a tree's leaves are at one depth. Each node has at least its minimum of items, except
// those on the tree's two edges, which need only one. So a split doesn't have to rebalance
// anything.
import ./nodes { Link, Mark, Node, NodeId, Nodes, Subtree, leaf_node, no_leaf, overlap }

part proofs/trees

// `first` is the only key that the tree's nodes depend on, so a shift doesn't touch them. If the
// size is 0, the other fields mean nothing.
pub data Tree { root: NodeId = 0, height: u8 = 0, size: u32 = 0, first: Int = 0, last: Int = 0 }

pub fn Tree.is_empty(self) -> Bool { @size == 0 }

// The fewest items that a node may have away from the edges. It's well under half, so that a node
// that has just been divided isn't about to be mended again.
pub fn minimum_of(capacity: Size) -> Size { (3 * capacity + 7) / 8 }

// Makes a tree of a subtree, without the levels at its top that have next to nothing in them.
// What's left has a node away from the edges within two levels of its root, so its height is O(log
// n).
pub fn tree_of<V: Owned, width, fanout>(
  edit nodes: Nodes<V, width, fanout>,
  top: Subtree,
  top_height: Size,
  last: Int,
) -> Tree {
  spec start = Node { height: top_height, id: top.node }
  spec is_valid = (old nodes).is_sound()
    and (old nodes).has_no_open_nodes()
    and (old nodes).has_subtree(top, top_height)
    and (old nodes).mark(start).last == last
    and (old nodes).mark(start).role != :root

  claim result.first == top.key and result.last == last and result.size == top.size
  claim if is_valid {
    nodes.is_sound()
      and nodes.has_no_open_nodes()
      and nodes.replaces(old nodes, start, result.top())
      and result.size > 0
      and result.is_in(nodes)
  }

  var root = top.node, height = top_height
  while height > 0 {
    invariant if is_valid {
      nodes.is_sound()
        and nodes.has_no_open_nodes()
        and nodes.replaces(old nodes, start, Node { height, id: root })
        and nodes.mark(Node { height, id: root }).role != :root
    }

    root = nodes.lower_root(root, height) else break
    height -= 1
  }

  proof if is_valid { nodes.size_is_positive(Node { height, id: root }) }
  nodes.note_role(
    root,
    height,
    proof_only(Mark { ..nodes.mark(Node { height, id: root }), role: :root }),
  )
  Tree { root, height: u8(height), size: top.size, first: top.key, last }
}

// An entry's cell, and the key of its leaf.
pub data Position { cell: Size, leaf_key: Int }

pub fn Position.key<V: Owned, width, fanout>(self, nodes: Nodes<V, width, fanout>) -> Int {
  claim if nodes.is_sound() and @is_in(nodes) { result == nodes.key_at(@cell) }

  @leaf_key +% nodes.offset(@cell)
}

// Returns the last entry whose key is `key` or lower.
pub fn Tree.at_or_before<V: Owned, width, fanout>(
  self,
  nodes: Nodes<V, width, fanout>,
  key: Int,
) -> Position? {
  spec owner = @owner(nodes)
  spec is_valid = nodes.is_sound() and nodes.is_at_rest() and @is_in(nodes)

  claim (result is none) == (@is_empty() or key < @first)
  claim if is_valid and result is some(at) {
    found = nodes.key_at(at.cell)
    at.is_under(nodes, self) and found <= key and nodes.is_clear(owner, found + 1, min(key, @last))
  }

  if @is_empty() or key < @first { return none }
  if key >= @last { return @end(nodes) }

  var node = @root, node_key = @first
  for depth in 0..Int(@height) {
    invariant if is_valid {
      mark = nodes.mark(Node { height: @height - depth, id: node })
      @covers(nodes, mark)
        and mark.first == node_key <= key
        and nodes.is_clear(owner, mark.last + 1, key)
    }

    nodes.prefetch_branch(node)
    index = nodes.search_branch(node, key -% node_key)
    proof if is_valid {
      nodes.gap_is_clear(Node { height: @height - depth, id: node }, index)
    }

    child = nodes.child(node, index)
    (node, node_key) = (child.node, node_key +% child.key)
  }

  nodes.prefetch_leaf(node)
  cell = nodes.search_leaf(node, key -% node_key)
  proof if is_valid { nodes.leaf_has_its_span(cell) }
  Position { cell, leaf_key: node_key }
}

// Returns the first entry whose key is `key` or higher.
pub fn Tree.at_or_after<V: Owned, width, fanout>(
  self,
  nodes: Nodes<V, width, fanout>,
  key: Int,
) -> Position? {
  spec owner = @owner(nodes)
  spec is_valid = nodes.is_settled() and @is_in(nodes) and not @is_empty()

  claim if @is_empty() { result is none }
  claim if is_valid { is_next(result, nodes, owner, key, Int.max_value()) }
  claim if is_valid and key <= @first {
    result is some(at) and at.starts_leaf(nodes) and at.leaf_key == @first
  }

  proof if is_valid { nodes.all_are_under_tops() }
  if @is_empty() { return none }
  if key <= @first { return first_under(nodes, @root, @height, @first) }

  before = try @at_or_before(nodes, key - 1)
  proof if is_valid { nodes.leaf_has_its_span(before.cell) }
  if before.cell + 1 == nodes.end_cell(nodes.leaf_of(before.cell)) {
    return before.next_leaf(nodes)
  }

  Position { ..before, cell: before.cell + 1 }
}

// Returns the last entry of a tree that isn't empty.
fn Tree.end<V: Owned, width, fanout>(self, nodes: Nodes<V, width, fanout>) -> Position {
  spec is_valid = nodes.is_sound() and nodes.is_at_rest() and @is_in(nodes) and not @is_empty()

  claim if is_valid {
    result.is_under(nodes, self) and nodes.key_at(result.cell) == @last
  }

  var node = @root, node_key = @first
  for depth in 0..Int(@height) {
    invariant if is_valid {
      mark = nodes.mark(Node { height: @height - depth, id: node })
      @covers(nodes, mark) and mark.first == node_key and mark.last == @last
    }

    child = nodes.child(node, Int(nodes.branch_links[node].count) - 1)
    (node, node_key) = (child.node, node_key +% child.key)
  }

  Position { cell: nodes.end_cell(node) - 1, leaf_key: node_key }
}

fn first_under<V: Owned, width, fanout>(
  nodes: Nodes<V, width, fanout>,
  top: NodeId,
  height: Size,
  key: Int,
) -> Position {
  spec start = nodes.mark(Node { height, id: top })
  spec is_valid =
    nodes.is_sound() and nodes.is_at_rest() and start.role != :free and start.first == key

  claim result.leaf_key == key
  claim if is_valid {
    result.starts_leaf(nodes) and nodes.mark(nodes.leaf_at(result.cell)).owner == start.owner
  }

  var node = top
  for depth in 0..height {
    invariant if is_valid {
      mark = nodes.mark(Node { height: height - depth, id: node })
      mark.role != :free and mark.first == key and mark.owner == start.owner
    }

    node = nodes.child(node, 0).node
  }

  Position { cell: nodes.first_cell(node), leaf_key: key }
}

// Returns the first entry of the next leaf.
pub fn Position.next_leaf<V: Owned, width, fanout>(
  self,
  nodes: Nodes<V, width, fanout>,
) -> Position? {
  spec leaf = nodes.mark(nodes.leaf_at(@cell))
  spec is_valid = nodes.is_settled() and @is_in(nodes)

  claim if is_valid {
    match result {
      some(next) => next.starts_leaf(nodes)
        and next.owner(nodes) == leaf.owner
        and next.leaf_key > leaf.last
        and nodes.is_clear(leaf.owner, leaf.last + 1, next.leaf_key - 1)
      none => nodes.is_clear(leaf.owner, leaf.last + 1, Int.max_value())
    }
  }

  var link = nodes.leaf_links[nodes.leaf_of(@cell)], key = @leaf_key, height = 0
  spec var node = nodes.leaf_at(@cell)
  while not link.is_root {
    invariant if is_valid {
      mark = nodes.mark(node)
      node.height == height
        and link == nodes.link_of(node)
        and mark.role != :free
        and mark.owner == leaf.owner
        and mark.first == key
        and mark.last == leaf.last
    }

    spec node = nodes.parent_of(node)
    key = key -% link.offset
    above = nodes.branch_links[link.parent]
    if link.index + 1 < above.count {
      proof if is_valid { nodes.gap_is_clear(node, link.index) }
      sibling = nodes.child(link.parent, link.index + 1)
      return first_under(nodes, sibling.node, height, key +% sibling.key)
    }

    (link, height) = (above, height + 1)
  }

  proof if is_valid { nodes.all_are_under_tops() }
  none
}

// Plans a reading from here up to `last_key`. It returns the cell at which to stop in this leaf,
// and where to go on, which it starts to load.
pub fn Position.read_ahead<V: Owned, width, fanout>(
  self,
  nodes: Nodes<V, width, fanout>,
  last_key: Int,
) -> (Size, Position?) {
  spec node = nodes.leaf_at(@cell)
  spec is_valid = nodes.is_settled() and @is_in(nodes)

  claim if is_valid {
    (end, next) = result
    @cell <= end <= node.id * width + nodes.count(node)
      and if end == @cell {
        next is none and nodes.key_at(@cell) > last_key
      } else {
        (every cell in @cell..end { nodes.key_at(cell) <= last_key })
          and is_next(next, nodes, @owner(nodes), nodes.key_at(end - 1) + 1, last_key)
      }
  }

  leaf = nodes.leaf_of(@cell)
  proof if is_valid {
    nodes.look_at_leaf(node, no_leaf)
    nodes.cells_are_neighbors(node)
  }

  if @next_leaf(nodes) is some(next) and next.leaf_key <= last_key {
    nodes.prefetch_leaf(nodes.leaf_of(next.cell))
    return (nodes.end_cell(leaf), next)
  }

  if @key(nodes) > last_key { return (@cell, none) }
  (nodes.search_leaf(leaf, last_key -% @leaf_key) + 1, none)
}

// Divides a tree into the keys that are below `key`, and the rest.
pub fn Tree.split<V: Owned, width, fanout>(
  self,
  edit nodes: Nodes<V, width, fanout>,
  key: Int,
) -> (Tree, Tree) {
  spec is_valid = (old nodes).is_sound() and (old nodes).is_at_rest() and @is_in(old nodes)

  claim if is_valid { @is_divided(old nodes, key, nodes, result) }

  if key <= @first { return (Tree {}, self) }
  kept = @at_or_before(nodes, key - 1) else return (self, Tree {})
  last_kept = kept.key(nodes)
  if last_kept == @last { return (self, Tree {}) }

  // Each node on the path from the last entry that stays gives up what's to the right of that.
  leaf = nodes.leaf_of(kept.cell)
  var link = nodes.leaf_links[leaf], node_key = kept.leaf_key
  var lifted = @cut_leaf(edit nodes, kept)
  spec var node = leaf_node(leaf)
  for height in 0..Int(@height) {
    invariant if is_valid {
      mark = nodes.mark(node)
      node.height == height
        and nodes.is_split_up_to(old nodes, @top(), node, lifted)
        and nodes.keeps_entries(old nodes)
        and @covers(old nodes, (old nodes).mark(node))
        and mark.first == node_key
        and mark.last == last_kept
        and link == Link { ..nodes.link_of(node), count: link.count }
    }

    node_key = node_key -% link.offset
    lifted = @cut_branch(
      edit nodes,
      link,
      node_key,
      lifted,
      height,
      proof_only(node),
      proof_only(old nodes),
    )
    spec node = Node { height: height + 1, id: link.parent }
    link = nodes.branch_links[link.parent]
  }

  above = lifted else panic("the last entry is above the split")
  below = Subtree { key: @first, node: @root, size: @size - above.size }
  prove if is_valid { nodes.has_no_open_nodes() }
  parts =
    (tree_of(edit nodes, below, @height, last_kept), tree_of(edit nodes, above, @height, @last))
  prove if is_valid { exchanges(old nodes, (self, Tree {}), nodes, parts) }
  prove if is_valid {
    parts.0.is_in(nodes) and parts.1.is_in(nodes) and parts.0.last < parts.1.first
  }

  prove if is_valid {
    whole = (old nodes).mark(@top())
    (left, right) = (nodes.mark(parts.0.top()), nodes.mark(parts.1.top()))
    left.owner == whole.owner
      and right.owner == whole.owner
      and left.first == whole.first
      and whole.first <= left.last < right.first <= right.last == whole.last
  }

  prove if is_valid { nodes.is_at_rest() }
  proof if is_valid { nodes.ends_are_keys(parts.1.top()) }
  parts
}

// Splits a leaf after an entry, and returns the rest of it, if there is any.
inline fn Tree.cut_leaf<V: Owned, width, fanout>(
  self,
  edit nodes: Nodes<V, width, fanout>,
  kept: Position,
) -> Subtree? {
  spec node = (old nodes).leaf_at(kept.cell)
  spec is_valid = (old nodes).is_sound()
    and (old nodes).is_at_rest()
    and @is_in(old nodes)
    and not @is_empty()
    and kept.is_under(old nodes, self)

  claim if is_valid {
    nodes.is_split_up_to(old nodes, @top(), node, result)
      and nodes.keeps_entries(old nodes)
      and nodes.mark(node).last == (old nodes).key_at(kept.cell)
      and nodes.link_of(node)
        == Link { ..(old nodes).link_of(node), count: nodes.link_of(node).count }
  }

  proof if is_valid {
    nodes.nodes_nest()
    nodes.look_at_leaf(node, no_leaf)
  }

  nodes.note_role(@root, @height, proof_only(Mark { ..nodes.mark(@top()), role: :cut }))
  nodes.note_parent_open(proof_only(node))
  spec before = nodes
  var lifted: Subtree? = none
  if kept.cell + 1 < nodes.end_cell(nodes.leaf_of(kept.cell)) {
    lifted = nodes.split_leaf(kept.cell + 1, kept.leaf_key)
  }

  proof if is_valid and @height > 0 { nodes.tear_moves_up(before, node, lifted) }
  lifted
}

inline fn Tree.cut_branch<V: Owned, width, fanout>(
  self,
  edit nodes: Nodes<V, width, fanout>,
  link: Link,
  key: Int,
  lifted: Subtree?,
  height: Size,
  child: ProofOnly<Node>,
  start: ProofOnly<Nodes<V, width, fanout>>,
) -> Subtree? {
  spec node = Node { height: height + 1, id: link.parent }
  spec is_valid = start.is_sound()
    and start.is_at_rest()
    and @is_in(start)
    and not @is_empty()
    and height < @height
    and child.height == height
    and (old nodes).is_split_up_to(start, @top(), child, lifted)
    and @covers(start, start.mark(child))
    and link == Link { ..(old nodes).link_of(child), count: link.count }
    and key == (old nodes).mark(node).first

  claim if is_valid {
    nodes.is_split_up_to(start, @top(), node, result)
      and @covers(start, start.mark(node))
      and nodes.mark(node).last == (old nodes).mark(child).last
  }

  proof if is_valid {
    start.nodes_nest()
    prove overlap(start.mark(node), start.mark(@top()))
    if height + 1 < @height { start.hangs_within(node) } else { prove node == @top() }
  }

  nodes.note_parent_open(proof_only(node))
  spec before = nodes
  prove if is_valid {
    nodes.mark(node).role == :cut and nodes.is_torn(node, link.index, lifted)
  }

  spec parent = start.parent_of(node)
  prove if is_valid {
    nodes.link_of(node) == start.link_of(node) and nodes.is_open_above(start, @top(), node)
  }

  prove if is_valid {
    every other: Node {
      if nodes.mark(other).is_held() and nodes.mark(other).role != :root {
        other == @top()
          or other == node
          or nodes.is_in_tear(other, node, lifted)
          or (node != @top() and (other == parent or nodes.is_child(other, parent)))
      }
    }
  }

  above = nodes.split_branch(link.parent, key, link.index, lifted, height)
  prove if is_valid {
    every other: Node {
      if other.height > node.height { nodes.keeps_node(before, other) }
    }
  }

  prove if is_valid { nodes.is_open_above(start, @top(), node) }
  proof if is_valid and height + 1 < @height { nodes.tear_moves_up(before, node, above) }
  prove if is_valid and height + 1 < @height {
    nodes.parent_of(node) == parent
      and nodes.is_child(node, parent)
      and nodes.is_torn(parent, nodes.link_of(node).index, above)
  }

  prove if is_valid and height + 1 < @height {
    every other: Node {
      if before.mark(other).role != :free and before.is_child(other, parent) {
        nodes.is_child(other, parent)
      }
    }
  }

  above
}
