// How a Tree and a Position relate to the chart. None of this is compiled.

part of tree

pub spec fn Tree.top(self) -> Node { Node { height: @height, id: @root } }

pub spec fn Tree.owner<V: Owned, width, fanout>(self, nodes: Nodes<V, width, fanout>) -> u32 {
  nodes.mark(@top()).owner
}

// Whether a tree is empty, or has the root, span and size that it says.
pub spec fn Tree.is_in<V: Owned, width, fanout>(self, nodes: Nodes<V, width, fanout>) -> Bool {
  mark = nodes.mark(@top())
  @size == 0
    or (mark.role == :root
      and not mark.is_open
      and mark.first == @first
      and mark.last == @last
      and mark.size == @size)
}

// Whether a node is in use, and has a tree's owner and part of its span.
spec fn Tree.covers<V: Owned, width, fanout>(
  self,
  nodes: Nodes<V, width, fanout>,
  mark: Mark,
) -> Bool {
  mark.role != :free and mark.owner == @owner(nodes) and @first <= mark.first and mark.last <= @last
}

// Whether a position has an entry, and the right key for its leaf.
pub spec fn Position.is_in<V: Owned, width, fanout>(self, nodes: Nodes<V, width, fanout>) -> Bool {
  leaf = nodes.mark(nodes.leaf_at(@cell))
  nodes.entry_at(@cell) is not none and leaf.is_whole() and leaf.first == @leaf_key
}

pub spec fn Position.owner<V: Owned, width, fanout>(self, nodes: Nodes<V, width, fanout>) -> u32 {
  nodes.mark(nodes.leaf_at(@cell)).owner
}

pub spec fn Position.starts_leaf<V: Owned, width, fanout>(
  self,
  nodes: Nodes<V, width, fanout>,
) -> Bool {
  @is_in(nodes) and @cell % width == 0 and nodes.key_at(@cell) == @leaf_key
}

pub spec fn Position.is_under<V: Owned, width, fanout>(
  self,
  nodes: Nodes<V, width, fanout>,
  tree: Tree,
) -> Bool {
  @is_in(nodes) and tree.covers(nodes, nodes.mark(nodes.leaf_at(@cell)))
}

pub spec fn Tree.has_root(self, node: Node) -> Bool { @size > 0 and node == @top() }

// Whether up to two trees have given way to up to two others, and the rest are as they were.
pub spec fn exchanges<V: Owned, width, fanout>(
  before: Nodes<V, width, fanout>,
  gone: (Tree, Tree),
  after: Nodes<V, width, fanout>,
  made: (Tree, Tree),
) -> Bool {
  every node: Node {
    is_gone = gone.0.has_root(node) or gone.1.has_root(node)
    is_made = made.0.has_root(node) or made.1.has_root(node)
    (is_gone or not is_made or not before.mark(node).is_held())
      and (is_made or not is_gone or not after.mark(node).is_held())
      and (is_gone or is_made or after.keeps_if_held(before, node))
  }
}

// Whether two trees have the entries of one that are below a key, and the rest.
pub spec fn Tree.is_divided<V: Owned, width, fanout>(
  self,
  before: Nodes<V, width, fanout>,
  key: Int,
  after: Nodes<V, width, fanout>,
  parts: (Tree, Tree),
) -> Bool {
  (below, above) = parts
  owner = @owner(before)
  after.is_sound()
    and after.is_at_rest()
    and after.keeps_entries(before)
    and exchanges(before, (self, Tree {}), after, parts)
    and below.is_in(after)
    and above.is_in(after)
    and below.size + above.size == @size
    and (below.size == 0
      or (below.owner(after) == owner
        and below.first == @first
        and below.last < key
        and below.last <= @last))
    and (above.size == 0
      or (above.owner(after) == owner
        and above.last == @last
        and above.first >= key
        and above.first >= @first))
    and (below.size > 0 or above.size == 0 or above.first == @first)
    and (above.size > 0 or below.size == 0 or below.last == @last)
}

// Whether a position has an owner's first key from `from` on. None says that there's none up to
// `last`.
pub spec fn is_next<V: Owned, width, fanout>(
  position: Position?,
  nodes: Nodes<V, width, fanout>,
  owner: u32,
  from: Int,
  last: Int,
) -> Bool {
  at = position else return nodes.is_clear(owner, from, last)
  key = nodes.key_at(at.cell)
  at.is_in(nodes)
    and at.owner(nodes) == owner
    and key >= from
    and nodes.is_clear(owner, from, key - 1)
}
