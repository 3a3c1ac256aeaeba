// Builds a tree from left to right, out of single entries and whole subtrees. Items wait here until
// it's known how many of them there are, and are then shared out among new nodes.
import ./nodes { NodeId, Nodes, Subtree }
import ./tree { Tree, minimum_of, tree_of }

// How many entries can be copied at once, whether or not they're all wanted.
pub const block = 8

// Even with two children to a branch, 2^32 entries need no more levels than this.
const max_height = 34

// An old leaf, which can be freed once the waiting entries before `end` have been taken.
type SpentLeaf { leaf: NodeId, end: Int }

pub type Builder<V: Owned, width, fanout> {
  // The entries that aren't in a new leaf yet. Each is still in the cell that `sources` gives.
  pub keys: [Int; 7 * width + block] = [0; 7 * width + block],
  pub sources: [Int; 7 * width + block] = [0; 7 * width + block],
  pub count: Size = 0,

  // The subtrees that come before those and have no parent yet, in key order. The tallest are
  // first.
  subtrees: List<Subtree> = [],
  counts_by_height: [Size; max_height + 1] = [0; max_height + 1],

  spent_leaves: List<SpentLeaf> = [],
}

pub fn Builder.new() -> Builder<V, width, fanout> { Builder {} }

pub fn Builder.is_empty(self) -> Bool { @count == 0 and @subtrees.is_empty() }

// How many items a node is given when more may follow it, as they do for inserts in key order. The
// rest is room for inserts out of order.
fn roomy(capacity: Size) -> Size { capacity - capacity / 8 }

// Makes room for two leaves' worth of entries and a block.
pub fn Builder.make_room(edit self, edit nodes: Nodes<V, width, fanout>) {
  if @count <= 5 * width { return }
  var start = 0
  while @count - start >= roomy(width) + minimum_of(width) {
    @add_leaf(edit nodes, start, start + roomy(width))
    start += roomy(width)
  }

  @count -= start
  @keys.copy_items(start, 0, @count)
  @sources.copy_items(start, 0, @count)
  for edit spent in @spent_leaves {
    spent.end -= start
    if spent.end <= 0 { nodes.free_leaf(spent.leaf) }
  }

  @spent_leaves.retain(spent => spent.end > 0)
}

// Adds the entries of neighboring cells, from `first_cell` on.
pub simd fn Builder.add_entries(
  edit self,
  edit nodes: Nodes<V, width, fanout>,
  keys: [Int],
  first_cell: Size,
) {
  require keys.size <= width

  @make_room(edit nodes)
  for i, key in keys {
    (@keys[@count + i], @sources[@count + i]) = (key, first_cell + i)
  }

  @count += keys.size
}

// Notes that all of a leaf's entries have been added, so that it's freed when they've left it.
pub fn Builder.retire(edit self, leaf: NodeId) {
  @spent_leaves.push(SpentLeaf { leaf, end: @count })
}

fn Builder.add_leaf(edit self, edit nodes: Nodes<V, width, fanout>, start: Size, end: Size) {
  leaf = @reusable_leaf(start, end) else nodes.new_leaf()
  @subtrees.push(nodes.pack_leaf(leaf, @keys[start..end], @sources[start..end]))
  @counts_by_height[0] += 1
}

// Takes back the old leaf that starts with the same entry as a new one, if the new one has all the
// rest of it too. At a seam that's usual, and then most of its entries needn't move.
fn Builder.reusable_leaf(edit self, start: Size, end: Size) -> NodeId? {
  position = try @spent_leaves.find_where(spent => Int(spent.leaf) * width == @sources[start])
  if @spent_leaves[position].end > end { none } else { @spent_leaves.swap_remove(position).leaf }
}

// Adds some children of a branch as they are. `close_below` has to have succeeded for their height.
pub fn Builder.add_subtrees(edit self, children: [Subtree], branch_key: Int, height: Size) {
  start = @subtrees.size
  @subtrees.extend(children)
  for edit subtree in @subtrees[start..] { subtree.key = subtree.key +% branch_key }
  @counts_by_height[height] += children.size
}

// Puts all the waiting items that are lower than `height` into subtrees of that height. It returns
// false if some are too few for a node, and then more of their kind have to be added first.
pub fn Builder.close_below(edit self, edit nodes: Nodes<V, width, fanout>, height: Size) -> Bool {
  if 0 < @count < minimum_of(width) { return false }
  @close_entries(edit nodes, is_at_edge: false)
  for lower in 0..height {
    count = @counts_by_height[lower]
    if count == 0 { continue }
    if count < minimum_of(fanout) { return false }
    @close_level(edit nodes, lower, is_at_edge: false)
  }

  true
}

// Returns the whole tree, whose last key the caller knows, and leaves the builder empty.
pub fn Builder.finish(edit self, edit nodes: Nodes<V, width, fanout>, last: Int) -> Tree {
  require not @is_empty()

  @close_entries(edit nodes, is_at_edge: true)
  var height = 0
  while @subtrees.size > 1 or @counts_by_height[height] == 0 {
    @close_level(edit nodes, height, is_at_edge: true)
    height += 1
  }

  @counts_by_height[height] = 0
  tree_of(edit nodes, @subtrees.remove(0), height, last)
}

// How many of the remaining items go in the next node. They're shared evenly, except at the right
// edge, where the last node may have few.
inline fn next_share(remaining: Size, capacity: Size, is_at_edge: Bool) -> Size {
  if remaining <= capacity { return remaining }
  if is_at_edge { roomy(capacity) } else { remaining / remaining.ceil_div(capacity) }
}

fn Builder.close_entries(edit self, edit nodes: Nodes<V, width, fanout>, is_at_edge: Bool) {
  var start = 0
  while start < @count {
    end = start + next_share(@count - start, width, is_at_edge)
    @add_leaf(edit nodes, start, end)
    start = end
  }

  @count = 0
  while @spent_leaves.pop() is some(spent) { nodes.free_leaf(spent.leaf) }
}

// Replaces the last subtrees, which are all those of one height, with their new parents.
fn Builder.close_level(
  edit self,
  edit nodes: Nodes<V, width, fanout>,
  height: Size,
  is_at_edge: Bool,
) {
  first = @subtrees.size - replace(edit @counts_by_height[height], 0)
  var start = first, parents = 0
  while start < @subtrees.size {
    end = start + next_share(@subtrees.size - start, fanout, is_at_edge)
    parent = nodes.pack_branch(@subtrees[start..end], height)
    @subtrees[first + parents] = parent
    (start, parents) = (end, parents + 1)
  }

  @subtrees.truncate(first + parents)
  @counts_by_height[height + 1] += parents
}
