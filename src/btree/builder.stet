// Builds a tree from left to right, out of single entries and whole subtrees. Items wait here until
// it's known how many of them there are, and are then shared out among new nodes.
import ./nodes { Mark, Node, NodeId, Nodes, Role, Subtree, are_rising, leaf_node, wrapped }
import ./tree { Tree, minimum_of, tree_of }

part proofs/building

// How many entries can be copied at once, whether or not they're all wanted.
pub const block = 8

// How many leaves' worth of entries may wait before `make_room` packs them. Each packing ends by
// copying what's left over to the front, so it's done in batches. Under two leaves' worth is left
// over, so any number from 2 on would work.
const batch_leaves = 5

// After `make_room`, a merge may add all of the open leaf from each of its two trees.
pub const buffer_leaves = batch_leaves + 2

// Even with two children to a branch, 2^32 entries need no more levels than this.
const max_height = 34

// An old leaf, which can be freed once the waiting entries before `end` have been taken.
type SpentLeaf { leaf: NodeId, end: Int }

pub type Builder<V: Owned, width, fanout> {
  // The entries that aren't in a new leaf yet. Each is still in the cell that `sources` gives. A
  // merge writes whole blocks, so there's room for one beyond the last entry.
  pub keys: [Int; buffer_leaves * width + block] = [0; buffer_leaves * width + block],
  pub sources: [Int; buffer_leaves * width + block] = [0; buffer_leaves * width + block],
  pub count: Size = 0,

  // The subtrees that come before those and have no parent yet, in key order. The tallest are
  // first.
  subtrees: List<Subtree> = [],
  counts_by_height: [Size; max_height + 1] = [0; max_height + 1],

  spent_leaves: List<SpentLeaf> = [],

  // For proofs: whose tree this is, each subtree's height, and how many entries have just been
  // packed.
  pub owner: ProofOnly<u32> = proof_only(0),
  heights: ProofOnly<List<Int>> = proof_only([]),
  packed: ProofOnly<Int> = proof_only(0),
}

pub fn Builder.new() -> Builder<V, width, fanout> {
  claim result.is_idle()

  Builder {}
}

pub fn Builder.is_empty(self) -> Bool { @count == 0 and @subtrees.is_empty() }

// How many items a node is given when more may follow it, as they do for inserts in key order. The
// rest is room for inserts out of order.
fn roomy(capacity: Size) -> Size { capacity - capacity / 8 }

// Makes room for two leaves' worth of entries and a block.
pub fn Builder.make_room(edit self, edit nodes: Nodes<V, width, fanout>) {
  spec is_valid = (old self).is_ready(old nodes)

  claim if is_valid { @is_ready(nodes) and @tidies(nodes, old self, old nodes) }

  if @count <= batch_leaves * width { return }
  var start = 0
  while @count - start >= roomy(width) + minimum_of(width) {
    invariant if is_valid {
      @packed == start and start < @count and @tidies(nodes, old self, old nodes)
    }

    @add_leaf(edit nodes, start, start + roomy(width))
    start += roomy(width)
  }

  @free_spent_leaves(edit nodes, start)
  @drop_packed(proof_only(nodes), start)
}

// Frees the spent leaves whose entries were all before `start`.
fn Builder.free_spent_leaves(edit self, edit nodes: Nodes<V, width, fanout>, start: Size) {
  spec is_valid = (old self).is_sound(old nodes) and old @packed == start

  claim if is_valid { @tidies(nodes, old self, old nodes) }

  var at = 0
  while at < @spent_leaves.size {
    if @spent_leaves[at].end <= start { @free_spent_leaf(edit nodes, at) } else { at += 1 }
  }
}

inline fn Builder.free_spent_leaf(edit self, edit nodes: Nodes<V, width, fanout>, at: Size) {
  spec is_valid = (old self).is_sound(old nodes)
    and ((old @spent_leaves.get(at)?.end else 0) <= old @packed or old @packed == old @count)

  claim if is_valid { @tidies(nodes, old self, old nodes) }

  leaf = @spent_leaves.swap_remove(at).leaf
  prove if is_valid { nodes.is_emptied(leaf) }
  nodes.free_leaf(leaf)
}

// Forgets the entries that are in new leaves.
inline fn Builder.drop_packed(edit self, nodes: ProofOnly<Nodes<V, width, fanout>>, start: Size) {
  spec is_valid = (old self).is_sound(nodes) and old @packed == start

  claim if is_valid { @is_ready(nodes) and @tidies(nodes, old self, nodes) }
  claim @count == old @count - start

  @count -= start
  @keys.copy_items(start, 0, @count)
  @sources.copy_items(start, 0, @count)
  for edit spent in @spent_leaves { spent.end -= start }
  @packed = proof_only(0)
  prove if is_valid {
    every i in 0..@count {
      @sources[i] == (old self).sources[i + start] and @keys[i] == (old self).keys[i + start]
    }
  }

  prove if is_valid {
    every cell: Int { @is_waiting(cell) == (old self).is_waiting(cell) }
  }
}

// Adds the entries of neighboring cells, from `first_cell` on. `make_room` has to be called first.
pub simd fn Builder.add_entries(edit self, keys: [Int], first_cell: Size) {
  require keys.size <= width
  claim if old @count <= @keys.size { @has_appended(old self, keys, first_cell) }

  for i, key in keys {
    (@keys[@count + i], @sources[@count + i]) = (key, first_cell + i)
  }

  @count += keys.size
}

// Notes that all of a leaf's entries have been added, so that it's freed when they've left it.
pub fn Builder.retire(edit self, leaf: NodeId) {
  claim @has_retired(old self, leaf)

  @spent_leaves.push(SpentLeaf { leaf, end: @count })
}

fn Builder.add_leaf(edit self, edit nodes: Nodes<V, width, fanout>, start: Size, end: Size) {
  spec is_valid = (old self).is_sound(old nodes)
    and old @packed == start
    and start < end <= old @count
    and (end == old @count or not is_thin(end - start, width))

  claim @packed == end
  claim if is_valid {
    @rearranges(nodes, old self, old nodes) and @is_sealed(nodes) == is_thin(end - start, width)
  }

  leaf = @reusable_leaf(start, end) else nodes.new_leaf()
  spec node = leaf_node(leaf)
  spec before = nodes
  prove if is_valid {
    nodes.is_sound()
      and nodes.keeps_cells(old nodes)
      and nodes.changes_only(old nodes, node)
      and nodes.is_being_edited(node)
      and not is_bystander((old nodes).mark(node), :built)
      and ((old nodes).mark(node).role == :free or (old nodes).mark(node).is_open)
  }

  prove if is_valid {
    nodes.can_pack(leaf, @keys[start..end], @sources[start..end])
  }

  @subtrees.push(nodes.pack_leaf(leaf, @keys[start..end], @sources[start..end]))
  @counts_by_height[0] += 1
  @heights = proof_only(@heights + [0])
  @packed = proof_only(end)

  prove if is_valid {
    every cell: Int {
      if cell / width != leaf {
        if nodes.entry_at(cell) is none {
          (old nodes).entry_at(cell) is none or (old self).is_waiting(cell)
        } else {
          nodes.entry_at(cell) == (old nodes).entry_at(cell)
            and (@is_waiting(cell) or not (old self).is_waiting(cell))
        }
      }
    }
  }

  prove if is_valid {
    every i in 0..old @subtrees.size {
      @node(i) == (old self).node(i) and nodes.mark(@node(i)) == (old nodes).mark(@node(i))
    }
  }

  prove if is_valid { @node(@subtrees.size - 1) == node }
  prove if is_valid { @has_sound_subtrees(nodes, 0, 0) }
  prove if is_valid { @has_sound_heights() }
  prove if is_valid { @has_sound_entries(nodes) }
  prove if is_valid { @has_sound_spent_leaves(nodes) }
}

// Takes back the old leaf that starts with the same entry as a new one, if the new one has all the
// rest of it too. At a seam that's usual, and then most of its entries needn't move.
fn Builder.reusable_leaf(edit self, start: Size, end: Size) -> NodeId? {
  position = try @spent_leaves.find_where(spent => Int(spent.leaf) * width == @sources[start])
  if @spent_leaves[position].end > end { none } else { @spent_leaves.swap_remove(position).leaf }
}

// Adds some children of a branch as they are. `close_below` has to have succeeded for their height.
pub fn Builder.add_subtrees(edit self, children: [Subtree], branch_key: Int, height: Size) {
  claim @has_gained(old self, children, branch_key, height)

  start = @subtrees.size
  @subtrees.extend(children)
  for edit subtree in @subtrees[start..] { subtree.key = subtree.key +% branch_key }
  @counts_by_height[height] += children.size
  @heights = proof_only(@heights + children.map(_ => height))
}

// Puts all the waiting items that are lower than `height` into subtrees of that height. It returns
// false if some are too few for a node, and then more of their kind have to be added first.
pub fn Builder.close_below(edit self, edit nodes: Nodes<V, width, fanout>, height: Size) -> Bool {
  spec is_valid = (old self).is_ready(old nodes)

  claim if is_valid {
    @is_ready(nodes)
      and @tidies(nodes, old self, old nodes)
      and (not result or @has_nothing_below(height))
  }

  if 0 < @count < minimum_of(width) { return false }
  @close_entries(edit nodes, is_at_edge: false)
  for lower in 0..height {
    invariant if is_valid {
      @is_ready(nodes) and @tidies(nodes, old self, old nodes) and @has_nothing_below(lower)
    }

    count = @counts_by_height[lower]
    if count == 0 { continue }
    if count < minimum_of(fanout) { return false }
    @close_level(edit nodes, lower, is_at_edge: false)
  }

  true
}

// Returns the whole tree, whose last key the caller knows, and leaves the builder empty.
pub fn Builder.finish(edit self, edit nodes: Nodes<V, width, fanout>, last: Int) -> Tree {
  require not @is_empty()
  spec is_valid = (old self).is_ready(old nodes)
    and (old self).reach(old nodes) == last
    and (old nodes).has_only_roles(:built)

  claim if is_valid {
    @is_idle()
      and nodes.is_sound()
      and nodes.has_only_roles(:root)
      and nodes.keeps_entries(old nodes)
      and result.size > 0
      and result.is_in(nodes)
      and result.last == last
      and result.owner(nodes) == old @owner
      and (old nodes).mark(result.top()).role != :root
      and every node: Node {
        if node != result.top()
            and (nodes.mark(node).role == :root or (old nodes).mark(node).role == :root) {
          nodes.keeps_node(old nodes, node)
        }
      }
  }

  @close_entries(edit nodes, is_at_edge: true)
  var height = 0
  while @subtrees.size > 1 or @counts_by_height[height] == 0 {
    invariant if is_valid {
      @is_ready(nodes)
        and @rearranges(nodes, old self, old nodes)
        and @has_nothing_below(height)
        and @spent_leaves.size == 0
    }

    @close_level(edit nodes, height, is_at_edge: true)
    height += 1
  }

  prove if is_valid {
    @heights == [height] and nodes.has_no_open_nodes() and nodes.mark(@node(0)).role == :built
  }

  prove if is_valid {
    every node: Node {
      if nodes.mark(node).is_loose() { nodes.mark(node).role == :root or node == @node(0) }
    }
  }

  @counts_by_height[height] = 0
  @heights = proof_only([])
  tree_of(edit nodes, @subtrees.remove(0), height, last)
}

// How many of the remaining items go in the next node. They're shared evenly, except at the right
// edge, where the last node may have few.
inline fn next_share(remaining: Size, capacity: Size, is_at_edge: Bool) -> Size {
  // No node is thin unless it's the last, and that only at the edge or if there were too few at
  // all.
  claim if remaining > 0 and capacity >= 4 {
    0 < result <= min(remaining, capacity)
      and (result == remaining or not is_thin(result, capacity))
      and (result == remaining or is_at_edge or not is_thin(remaining - result, capacity))
  }

  if remaining <= capacity { return remaining }
  if is_at_edge { roomy(capacity) } else { remaining / remaining.ceil_div(capacity) }
}

fn Builder.close_entries(edit self, edit nodes: Nodes<V, width, fanout>, is_at_edge: Bool) {
  spec is_valid = (old self).is_ready(old nodes)
    and (is_at_edge or old @count == 0 or not is_thin(old @count, width))

  claim @spent_leaves.size == 0
  claim if is_valid {
    @is_ready(nodes)
      and @has_nothing_below(0)
      and @rearranges(nodes, old self, old nodes)
      and (is_at_edge or @tidies(nodes, old self, old nodes))
  }

  var start = 0
  while start < @count {
    invariant if is_valid {
      @packed == start
        and @rearranges(nodes, old self, old nodes)
        and (is_at_edge
          or (@tidies(nodes, old self, old nodes)
            and (start == @count or not is_thin(@count - start, width))))
    }

    end = start + next_share(@count - start, width, is_at_edge)
    @add_leaf(edit nodes, start, end)
    start = end
  }

  spec packed = self
  spec before = nodes
  while not @spent_leaves.is_empty() {
    invariant if is_valid { @tidies(nodes, packed, before) }

    @free_spent_leaf(edit nodes, @spent_leaves.size - 1)
  }

  @count = 0
  @packed = proof_only(0)
}

// Replaces the last subtrees, which are all those of one height, with their new parents.
fn Builder.close_level(
  edit self,
  edit nodes: Nodes<V, width, fanout>,
  height: Size,
  is_at_edge: Bool,
) {
  spec count = (old @counts_by_height).get(height) else 0
  spec is_valid = (old self).is_ready(old nodes)
    and (old self).has_nothing_below(height)
    and (is_at_edge or not is_thin(count, fanout))

  claim if is_valid {
    @is_ready(nodes)
      and @has_nothing_below(height + 1)
      and @rearranges(nodes, old self, old nodes)
      and (is_at_edge or @tidies(nodes, old self, old nodes))
  }

  proof if is_valid { lowest_are_last(@heights, height) }
  first = @subtrees.size - replace(edit @counts_by_height[height], 0)
  var start = first, parents = 0
  while start < @subtrees.size {
    invariant @subtrees.size == old @subtrees.size and parents >= 0
    invariant if is_valid {
      first + parents <= start <= @subtrees.size
        and (parents > 0) == (start > first)
        and @is_closing(nodes, old self, old nodes, first + parents, start)
        and @heights.size == @subtrees.size
        and (every i, each in @heights {
          each == if first <= i < first + parents { height + 1 } else { (old @heights)[i] }
        })
        and (is_at_edge
          or (@is_sealed_around(nodes, first + parents, start) == (old self).is_sealed(old nodes)
            and (start == @subtrees.size or not is_thin(@subtrees.size - start, fanout))))
    }

    end = start + next_share(@subtrees.size - start, fanout, is_at_edge)
    @add_parent(
      edit nodes,
      first + parents,
      start,
      end,
      height,
      proof_only(old self),
      proof_only(old nodes),
    )
    (start, parents) = (end, parents + 1)
  }

  spec closed = self
  @subtrees.truncate(first + parents)
  @counts_by_height[height + 1] += parents
  @heights = proof_only(@heights[..min(@subtrees.size, @heights.size)])
  prove if is_valid {
    every i in 0..@subtrees.size { @node(i) == closed.node(i) }
  }

  prove if is_valid { @has_sound_subtrees(nodes, 0, 0) }
  proof if is_valid { lowest_were_raised(old @heights, @heights, height, parents) }
  prove if is_valid { @has_sound_heights() }
}

// Makes a branch over some of the subtrees, and puts it at `to`.
inline fn Builder.add_parent(
  edit self,
  edit nodes: Nodes<V, width, fanout>,
  to: Size,
  start: Size,
  end: Size,
  height: Size,
  first: ProofOnly<Builder<V, width, fanout>>,
  origin: ProofOnly<Nodes<V, width, fanout>>,
) {
  spec is_valid = (old self).is_closing(old nodes, first, origin, to, start)
    and to <= start < end
    and (end == old @subtrees.size or not is_thin(end - start, fanout))
    and every i in start..end { (old self).node(i).height == height }

  claim @subtrees.size == old @subtrees.size
  claim if is_valid {
    @is_closing(nodes, first, origin, to + 1, end)
      and @heights == (old @heights).with_item_at(to, height + 1)
      and (is_thin(end - start, fanout)
        or @is_sealed_around(nodes, to + 1, end)
          == (old self).is_sealed_around(old nodes, to, start))
  }

  children = @subtrees[start..end]

  prove if is_valid {
    every i in 0..end - start { @node(start + i) == Node { height, id: children[i].node } }
  }

  prove if is_valid { nodes.can_adopt(children, height) }
  parent = nodes.pack_branch(children, height)
  @subtrees[to] = parent
  @heights =
    proof_only(if to < @heights.size { @heights.with_item_at(to, height + 1) } else { @heights })

  prove if is_valid {
    every node: Node {
      node == @node(to)
        or nodes.keeps_node(old nodes, node)
        or any i in start..end { (old self).node(i) == node }
    }
  }

  prove if is_valid {
    every i in 0..@subtrees.size {
      to <= i < end
        or (@node(i) == (old self).node(i) and nodes.mark(@node(i)) == (old nodes).mark(@node(i)))
    }
  }

  prove if is_valid {
    (mark, left, right) = (
      nodes.mark(@node(to)),
      (old nodes).mark((old self).node(start)),
      (old nodes).mark((old self).node(end - 1)),
    )
    mark.role == :built
      and mark.owner == @owner
      and mark.first == left.first
      and mark.last == right.last
      and mark.is_left == left.is_left
      and mark.is_right == (right.is_right or is_thin(end - start, fanout))
  }

  prove if is_valid { @has_sound_subtrees(nodes, to + 1, end) }
}
