// Weight-balanced search trees that share one list of nodes, so that a node keeps its number as it
// moves from tree to tree. A tree is named by its root, and a call that changes one returns its new
// root.
//
// A root holds its key, and any other node holds its distance from its parent's key. Two keys can
// be further apart than an Int can say, so distances are kept modulo 2^64, by the wrapping
// operators. Every key fits in an Int, so the sum along a path is still exact. Only compare such
// sums, and never the distances themselves.

part merge

pub type NodeId = u32

// The empty tree, and the parent of a root. Its node has size 0, and is never written.
pub const nil: NodeId = 0

// A subtree's weight is its size plus 1, and is at most this many times its sibling's.
const max_weight_ratio = 3

pub type Side = left | right

pub fn Side.opposite(self) -> Side {
  if self is :left { :right } else { :left }
}

pub data Node {
  offset: Int = 0,
  children: [NodeId; 2] = [nil, nil],
  parent: NodeId = nil,
  size: u32 = 0,
}

// A node, with the key that its path adds up to.
pub data Position { node: NodeId, key: Int }

pub type Forest { pub readonly nodes: List<Node> }

pub fn Forest.new() -> Forest { Forest { nodes: [Node {}] } }

// Makes a tree of one node. The caller picks its number, which mustn't be in any tree.
pub fn Forest.plant(edit self, node: NodeId, key: Int) {
  require node != nil

  @nodes.grow_to(Int(node) + 1, Node {})
  @nodes[node] = Node { offset: key, size: 1 }
}

pub fn Forest.size(self, tree: NodeId) -> Size { @nodes[tree].size }

fn Forest.weight(self, tree: NodeId) -> Size { @size(tree) + 1 }

fn Forest.child(self, node: NodeId, side: Side) -> NodeId { @nodes[node].children[Int(side)] }

fn Forest.side_of(self, parent: NodeId, child: NodeId) -> Side {
  if @child(parent, :right) == child { :right } else { :left }
}

// Returns the root of the tree that a node is in, and the node's key.
pub fn Forest.locate(self, node: NodeId) -> (NodeId, Int) {
  claim if place_of(@nodes, node) is some(place) {
    result.0 == place.root and result.1 == place.key
  }

  var root = node, key = @nodes[node].offset
  while @nodes[root].parent != nil {
    invariant if place_of(@nodes, node) is some(place) {
      place_of(@nodes, root) is some(above)
        and above.root == place.root
        and key -% @nodes[root].offset +% above.key == place.key
    }

    root = @nodes[root].parent
    key = key +% @nodes[root].offset
  }

  (root, key)
}

// Returns the node that has this key, or else the one that it would hang from, which has the next
// key below or above. An empty tree has neither.
pub fn Forest.search(self, tree: NodeId, key: Int) -> Position? {
  if tree == nil { return none }
  var at = Position { node: tree, key: @nodes[tree].offset }
  while at.key != key {
    at = @descend(at, if key > at.key { :right } else { :left }) else break
  }

  at
}

// Returns the node that has this key, or else the nearest one on the given side of it.
pub fn Forest.nearest(self, tree: NodeId, key: Int, side: Side) -> Position? {
  at = try @search(tree, key)
  falls_short = if side is :right { at.key < key } else { at.key > key }
  if falls_short { @step(at, side) } else { at }
}

// Returns the next node in key order, on the given side.
pub fn Forest.step(self, start: Position, side: Side) -> Position? {
  if @descend(start, side) is some(child) { return @outermost(child, side.opposite()) }
  var at = start
  loop {
    Node { offset, parent, .. } = @nodes[at.node]
    if parent == nil { return none }
    above = Position { node: parent, key: at.key -% offset }
    if @child(parent, side) != at.node { return above }
    at = above
  }
}

// Returns the first or the last node of a tree.
pub fn Forest.end(self, tree: NodeId, side: Side) -> Position? {
  if tree == nil { return none }
  @outermost(Position { node: tree, key: @nodes[tree].offset }, side)
}

fn Forest.outermost(self, top: Position, side: Side) -> Position {
  var at = top
  while @descend(at, side) is some(child) { at = child }
  at
}

fn Forest.descend(self, at: Position, side: Side) -> Position? {
  node = @child(at.node, side)
  if node == nil { none } else { Position { node, key: at.key +% @nodes[node].offset } }
}

// Adds a tree of one node to the tree in which a search for its key ended at `parent`.
pub fn Forest.insert(edit self, parent: Position?, leaf: NodeId) -> NodeId {
  above = parent else return leaf
  side: Side = if @nodes[leaf].offset > above.key { :right } else { :left }
  @hang(above.node, side, leaf, 0 -% above.key)
  @repair_upward(above.node, side, 1)
}

// Takes a node out of its tree, and leaves it as a tree of one node with the same key.
pub fn Forest.remove(edit self, node: NodeId) -> NodeId {
  Node { offset, parent, .. } = @nodes[node]
  (_, key) = @locate(node)
  parent_key = key -% offset
  @set_parent(node, nil, parent_key)
  left = @detach(node, :left)
  right = @detach(node, :right)

  // allow(may-not-terminate): This removes a node with no left child, which recurses no further.
  rest = @concatenate(left, right)
  if parent == nil { return rest }

  side = @side_of(parent, node)
  @hang(parent, side, rest, 0 -% parent_key)
  @repair_upward(parent, side, -1)
}

// Joins two trees, where every key of `left` is below every key of `right`.
fn Forest.concatenate(edit self, left: NodeId, right: NodeId) -> NodeId {
  if left == nil { return right }
  pivot = @end(right, :left) else return left
  rest = @remove(pivot.node)
  @join(left, pivot.node, rest)
}

// Joins three trees whose keys are in order. `pivot` is a tree of one node. It takes time in the
// logarithm of the ratio between the other two's weights.
pub fn Forest.join(edit self, left: NodeId, pivot: NodeId, right: NodeId) -> NodeId {
  side: Side = if @size(left) > @size(right) { :right } else { :left }
  (heavy, light) = if side is :right { (left, right) } else { (right, left) }

  // Go down the edge of the heavy tree that faces the light one, to a subtree that can balance it.
  var parent = nil, parent_key = 0, sibling = heavy
  while outweighs(@weight(sibling), @weight(light)) {
    parent = sibling
    parent_key = parent_key +% @nodes[parent].offset
    sibling = @child(parent, side)
  }

  key = @nodes[pivot].offset
  @nodes[pivot].size = @nodes[sibling].size + 1 + @nodes[light].size
  @hang(pivot, side.opposite(), sibling, parent_key -% key)
  @hang(pivot, side, light, 0 -% key)
  if parent == nil { return pivot }

  @hang(parent, side, pivot, 0 -% parent_key)
  @repair_upward(parent, side, @weight(light))
}

// Divides a tree into the keys that are below `key`, and the rest.
pub fn Forest.split(edit self, tree: NodeId, key: Int) -> (NodeId, NodeId) {
  if tree == nil { return (nil, nil) }
  left = @detach(tree, :left)
  right = @detach(tree, :right)
  if @nodes[tree].offset < key {
    // allow(may-not-terminate): Each call goes down a level, and a tree has fewer than 80.
    (below, rest) = @split(right, key)
    (@join(left, tree, below), rest)
  } else {
    (below, rest) = @split(left, key)
    (below, @join(rest, tree, right))
  }
}

// Adds `delta` to every key of a tree. The caller makes sure that they all still fit in an Int.
pub fn Forest.shift(edit self, tree: NodeId, delta: Int) {
  require tree != nil
  claim every node: NodeId {
    if (old @nodes)[tree].parent == nil {
      place_of(@nodes, node) == after_shift(place_of(old @nodes, node), tree, delta)
    }
  } by {
    only_its_tree_moves(old @nodes, @nodes, tree, delta, node)
  }

  @nodes[tree].offset += delta
}

// Makes one of a root's subtrees a tree of its own, and returns it. The root isn't rebalanced.
fn Forest.detach(edit self, root: NodeId, side: Side) -> NodeId {
  child = @child(root, side)
  @nodes[root].children[Int(side)] = nil
  @nodes[root].size -= @nodes[child].size
  @set_parent(child, nil, @nodes[root].offset)
  child
}

// Makes `child`, which may be nil, a child of `parent`, and adds `adjustment` to its offset.
fn Forest.hang(edit self, parent: NodeId, side: Side, child: NodeId, adjustment: Int) {
  @nodes[parent].children[Int(side)] = child
  @set_parent(child, parent, adjustment)
}

fn Forest.set_parent(edit self, child: NodeId, parent: NodeId, adjustment: Int) {
  if child == nil { return }
  edit node = @nodes[child]
  node.parent = parent
  node.offset = node.offset +% adjustment
}

fn outweighs(weight: Int, other: Int) -> Bool { weight > max_weight_ratio * other }

fn are_balanced(a: Int, b: Int) -> Bool { not outweighs(a, b) and not outweighs(b, a) }

// Restores the sizes and the balance from `start` up to the root, after the subtree on one side of
// it has grown by `growth` nodes.
fn Forest.repair_upward(edit self, start: NodeId, changed: Side, growth: Int) -> NodeId {
  var node = start, side = changed
  loop {
    @nodes[node].size = u32(@size(node) + growth)

    // Subtracting saves reading the sibling, which is seldom in the cache.
    weight = @weight(@child(node, side))
    sibling_weight = @weight(node) - weight
    if not are_balanced(weight, sibling_weight) {
      node = @rebalance(node, if weight > sibling_weight { side } else { side.opposite() })
    }

    parent = @nodes[node].parent
    if parent == nil { return node }
    side = @side_of(parent, node)
    node = parent
  }
}

// Mends a node that's too heavy on one side, and returns the node that takes its place. If one
// rotation wouldn't balance it, two do (Blelloch, Ferizovic and Sun, "Just Join for Parallel
// Ordered Sets").
fn Forest.rebalance(edit self, node: NodeId, heavy: Side) -> NodeId {
  child = @child(node, heavy)
  light = @weight(node) - @weight(child)
  inner = @weight(@child(child, heavy.opposite()))
  outer = @weight(child) - inner
  if not (are_balanced(light, inner) and are_balanced(light + inner, outer)) {
    _ = @rotate(child, heavy.opposite())
  }

  @rotate(node, heavy)
}

// Lifts a node's child into its place, and returns that child. No key changes.
fn Forest.rotate(edit self, node: NodeId, side: Side) -> NodeId {
  Node { offset, parent, size, .. } = @nodes[node]
  child = @child(node, side)
  inner = @child(child, side.opposite())
  distance = @nodes[child].offset

  @nodes[node].size = size - @nodes[child].size + @nodes[inner].size
  @nodes[child].size = size
  if parent != nil { @nodes[parent].children[Int(@side_of(parent, node))] = child }
  @set_parent(child, parent, offset)
  @hang(child, side.opposite(), node, 0 -% offset -% distance)
  @hang(node, side, inner, distance)
  child
}

// The claims above are written in terms of these definitions.

pub data Place { root: NodeId, key: Int }

// A node's tree and key. It's none unless the node's path leads through ever larger subtrees to a
// root, as it does in a sound tree.
pub spec fn place_of(nodes: [Node], id: NodeId) -> Place? {
  decreases (1 << 32) - Int(nodes.get(id)?.size else 0)

  node = try nodes.get(id)
  if node.parent == nil { return Place { root: id, key: node.offset } }
  if (try nodes.get(node.parent)).size <= node.size { return none }
  above = try place_of(nodes, node.parent)
  Place { root: above.root, key: above.key +% node.offset }
}

pub spec fn after_shift(place: Place?, tree: NodeId, delta: Int) -> Place? {
  Place { root, key } = try place
  Place { root, key: if root == tree { key +% delta } else { key } }
}

proof fn only_its_tree_moves(before: [Node], after: [Node], tree: NodeId, delta: Int, id: NodeId) {
  require tree < before.size, after.size == before.size, before[tree].parent == nil
  require after[tree] == Node { ..before[tree], offset: before[tree].offset +% delta }
  require every other in 0..before.size { other == tree or after[other] == before[other] }
  claim place_of(after, id) == after_shift(place_of(before, id), tree, delta)
  decreases (1 << 32) - Int(before.get(id)?.size else 0)

  if before.get(id) is some(node)
      and before.get(node.parent) is some(parent)
      and parent.size > node.size {
    only_its_tree_moves(before, after, tree, delta, node.parent)
  }
}
