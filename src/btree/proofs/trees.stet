// How a Tree and a Position relate to the chart. None of this is compiled.

part of tree

pub spec fn Tree.top(self) -> Node { Node { height: @height, id: @root } }

pub spec fn Tree.owner<V: Owned, width, fanout>(self, nodes: Nodes<V, width, fanout>) -> u32 {
  nodes.mark(@top()).owner
}

// Whether a tree is empty, or has the root, span and size that it says. A root has two children.
pub spec fn Tree.is_in<V: Owned, width, fanout>(self, nodes: Nodes<V, width, fanout>) -> Bool {
  mark = nodes.mark(@top())
  @size == 0
    or (mark.role == :root
      and not mark.is_open
      and mark.first == @first
      and mark.last == @last
      and mark.size == @size
      and (@height == 0 or nodes.count(@top()) >= 2))
}

// Whether a node is in use, and has a tree's owner and part of its span.
spec fn Tree.covers<V: Owned, width, fanout>(
  self,
  nodes: Nodes<V, width, fanout>,
  mark: Mark,
) -> Bool {
  mark.role != :free and mark.owner == @owner(nodes) and @first <= mark.first and mark.last <= @last
}

// Whether a position has an entry, and the right key for its leaf.
pub spec fn Position.is_in<V: Owned, width, fanout>(self, nodes: Nodes<V, width, fanout>) -> Bool {
  leaf = nodes.mark(nodes.leaf_at(@cell))
  nodes.entry_at(@cell) is not none and leaf.is_whole() and leaf.first == @leaf_key
}

pub spec fn Position.owner<V: Owned, width, fanout>(self, nodes: Nodes<V, width, fanout>) -> u32 {
  nodes.mark(nodes.leaf_at(@cell)).owner
}

pub spec fn Position.starts_leaf<V: Owned, width, fanout>(
  self,
  nodes: Nodes<V, width, fanout>,
) -> Bool {
  @is_in(nodes) and @cell % width == 0 and nodes.key_at(@cell) == @leaf_key
}

pub spec fn Position.is_under<V: Owned, width, fanout>(
  self,
  nodes: Nodes<V, width, fanout>,
  tree: Tree,
) -> Bool {
  @is_in(nodes) and tree.covers(nodes, nodes.mark(nodes.leaf_at(@cell)))
}
