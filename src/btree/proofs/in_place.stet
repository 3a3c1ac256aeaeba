// For the inserts and removals that change one leaf, and the path above it.

part of nodes

// Whether all is settled, except that a leaf's ends and size may not be what its mark says.
pub spec fn Nodes.is_editing(self, leaf: Int) -> Bool {
  @is_sound_but(leaf) and @is_rooted() and @mark(leaf_node(leaf)).role != :free
}

// Whether every node is where it was, and only one leaf's tree has changed at all.
pub spec fn Nodes.keeps_shape(self, before: Nodes<V, width, fanout>, leaf: Int) -> Bool {
  owner = before.mark(leaf_node(leaf)).owner
  every node: Node {
    (was, mark) = (before.mark(node), @mark(node))
    mark.role == was.role
      and (was.role == :free
        or (mark.owner == was.owner and (was.owner == owner or @keeps_node(before, node))))
      and (node.height == 0 or @count(node) == before.count(node))
  }
}

pub spec fn Nodes.is_editing_since(self, before: Nodes<V, width, fanout>, leaf: Int) -> Bool {
  @is_editing(leaf) and @keeps_shape(before, leaf)
}

// Whether only a leaf's count has changed, among all the links.
pub spec fn Nodes.recounts(self, before: Nodes<V, width, fanout>, leaf: Int, growth: Int) -> Bool {
  every node: Node {
    link = before.link_of(node)
    @link_of(node) == Link { ..link, count: @link_of(node).count }
      and @count(node) == link.count + if node == leaf_node(leaf) { growth } else { 0 }
  }
}

// What a mark becomes when a leaf has a new first key, a new last key or a new size.

pub spec fn with_first(mark: Mark, leaf: Mark, first: Int) -> Mark {
  if overlap(mark, leaf) and mark.first == leaf.first { Mark { ..mark, first } } else { mark }
}

pub spec fn with_last(mark: Mark, leaf: Mark, last: Int) -> Mark {
  if overlap(mark, leaf) and mark.last == leaf.last { Mark { ..mark, last } } else { mark }
}

pub spec fn with_growth(mark: Mark, leaf: Mark, growth: Int) -> Mark {
  if overlap(mark, leaf) { Mark { ..mark, size: mark.size + growth } } else { mark }
}

// Notes a leaf's new last key, which is short of the next leaf.
pub fn Nodes.note_last(edit self, leaf: NodeId, last: ProofOnly<Int>) {
  spec was = (old self).mark(leaf_node(leaf))
  spec is_valid = (old self).is_editing(leaf) and was.first <= last and every node: Node {
    mark = (old self).mark(node)
    if mark.role != :free and mark.owner == was.owner { not (was.last < mark.first <= last) }
  }

  claim if is_valid { @is_editing(leaf) and @keeps_shape(old self, leaf) }
  claim every node: Node { @mark(node) == with_last((old self).mark(node), was, last) }

  proof if is_valid { @nodes_nest() }
  @marks = proof_only(@marks.changed((_, mark) => with_last(mark, was, last)))
}

pub spec fn with_edges(mark: Mark, root: Mark) -> Mark {
  if mark.role == :free or mark.owner != root.owner { return mark }
  Mark {
    ..mark,
    is_left: mark.is_left or mark.first == root.first,
    is_right: mark.is_right or mark.last == root.last,
  }
}

// Notes that the nodes along both edges of a tree may be thin.
pub fn Nodes.note_edges(edit self, leaf: NodeId, root: ProofOnly<Node>) {
  spec top = (old self).mark(root)
  spec is_valid =
    (old self).is_settled() and top.is_loose() and overlap(top, (old self).mark(leaf_node(leaf)))

  claim if is_valid { @is_settled() and @keeps_shape(old self, leaf) }
  claim every node: Node { @mark(node) == with_edges((old self).mark(node), top) }

  proof if is_valid { @all_are_under_tops() }
  @marks = proof_only(@marks.changed((_, mark) => with_edges(mark, top)))
}

// The nodes that overlap a leaf are one path, so each step up finds the only one at its height.
proof fn Nodes.path_goes_up(self, node: Node, leaf: Int) {
  spec was = @mark(leaf_node(leaf))
  spec parent = @parent_of(node)

  require @is_editing(leaf), overlap(@mark(node), was), not @link_of(node).is_root

  claim @mark(node).role == :hung and @is_child(node, parent) and overlap(@mark(parent), was)
  claim every other: Node {
    if other.height == parent.height and overlap(@mark(other), was) { other == parent }
  }

  claim every i in 0..@count(parent) {
    overlap(@mark(@child_of(parent, i)), was) == (i == @link_of(node).index)
  }

  claim @mark(parent).first <= @mark(node).first
    and (@mark(parent).first < @mark(node).first) == (@link_of(node).index > 0)

  @nodes_nest()
  @hangs_within(node)
}

// Whether the branches up to a height have been told that a leaf has grown.
spec fn Nodes.is_resized_up_to(
  self,
  before: Nodes<V, width, fanout>,
  leaf: Mark,
  height: Int,
  growth: Int,
) -> Bool {
  @branches.size == before.branches.size and every node: Node {
    if node.height > 0 and before.mark(node).role != :free {
      if node.height <= height and overlap(before.mark(node), leaf) {
        @total(node) == before.total(node) + growth and every i in 0..@count(node) {
          (was, record) = (before.record(node, i), @record(node, i))
          record.key == was.key
            and record.node == was.node
            and record.size
              == was.size
                + if overlap(before.mark(before.child_of(node, i)), leaf) { growth } else { 0 }
        }
      } else {
        @branches.get(node.id) == before.branches.get(node.id)
      }
    }
  }
}

proof fn Nodes.path_was_resized(
  self,
  before: Nodes<V, width, fanout>,
  leaf: Int,
  root: Node,
  growth: Int,
) {
  spec was = before.mark(leaf_node(leaf))

  require before.is_editing(leaf), before.mark(root).is_loose(), overlap(before.mark(root), was)
  require @is_resized_up_to(before, was, root.height, growth)
  require every node: Node { @mark(node) == with_growth(before.mark(node), was, growth) }
  require identical(self, Nodes { ..before, branches: @branches, marks: @marks })

  claim @is_editing(leaf) and @keeps_shape(before, leaf)

  before.nodes_nest()
  prove every node: Node {
    if overlap(before.mark(node), was) { node.height <= root.height }
  }

  prove every node: Node {
    if node.height > 0 and @mark(node).role != :free {
      every i in 0..@count(node) { @child_of(node, i) == before.child_of(node, i) }
    }
  }

  prove @has_sound_lists()
  prove @has_sound_homes()
  prove @has_sound_cells()
  prove @has_exact_leaves(leaf)
  prove @has_sound_links()
  prove @has_sound_order()
  prove @has_sound_offsets()
  prove @has_sound_sizes()
  prove @has_sound_balance()
  prove @is_rooted()
}

// Whether the branches up to a height have their offsets for a leaf's new first key.
spec fn Nodes.is_rebased_up_to(
  self,
  before: Nodes<V, width, fanout>,
  leaf: Mark,
  height: Int,
  first: Int,
) -> Bool {
  @keeps_all_but_offsets(before) and every node: Node {
    mark = before.mark(node)
    if node.height > 0 and mark.role != :free {
      is_done = node.height <= height and overlap(mark, leaf)
      (is_done or @branches.get(node.id) == before.branches.get(node.id))
        and every i in 0..before.count(node) {
          child = before.child_of(node, i)
          offset = @record(node, i).key
          offset == @link_of(child).offset
            and if is_done {
              unsigned(offset)
                == with_first(before.mark(child), leaf, first).first
                  - with_first(mark, leaf, first).first
            }
        }
    }
  }
}

spec fn Nodes.keeps_all_but_offsets(self, before: Nodes<V, width, fanout>) -> Bool {
  @branches.size == before.branches.size
    and @leaf_links.size == before.leaf_links.size
    and @branch_links.size == before.branch_links.size
    and every node: Node {
      @link_of(node) == Link { ..before.link_of(node), offset: @link_of(node).offset }
        and (not before.mark(node).is_loose() or @link_of(node) == before.link_of(node))
        and (node.height <= 0 or @total(node) == before.total(node))
        and every i: Int {
          @record(node, i) == Subtree { ..before.record(node, i), key: @record(node, i).key }
        }
    }
}

// Whether some of a branch's children have had `delta` added to their offsets, and that's all.
spec fn Nodes.is_nudged(
  self,
  before: Nodes<V, width, fanout>,
  branch: Node,
  start: Int,
  end: Int,
  delta: Int,
) -> Bool {
  @branches.size == before.branches.size
    and @leaf_links.size == before.leaf_links.size
    and @branch_links.size == before.branch_links.size
    and @total(branch) == before.total(branch)
    and (every id: Int {
      id == branch.id or @branches.get(id) == before.branches.get(id)
    })
    and (every i: Int {
      was = before.record(branch, i)
      @record(branch, i)
        == if start <= i < end { Subtree { ..was, key: wrapped(was.key + delta) } } else { was }
    })
    and every node: Node {
      link = before.link_of(node)
      is_nudged = start <= link.index < end
        and before.record(branch, link.index).node == node.id
        and (node.height == 0) == (branch.height == 1)
      @link_of(node)
        == if is_nudged { Link { ..link, offset: @record(branch, link.index).key } } else { link }
    }
}

// What the wrapping operators make of a sum of two Ints.
pub spec fn wrapped(sum: Int) -> Int {
  if sum > Int.max_value() {
    sum - (1 << 64)
  } else if sum < Int.min_value() {
    sum + (1 << 64)
  } else {
    sum
  }
}

// A leaf's new key moves one child of a branch, or else the branch itself, and so all its other
// children.
proof fn Nodes.nudge_rebases(
  self,
  middle: Nodes<V, width, fanout>,
  before: Nodes<V, width, fanout>,
  leaf: Int,
  node: Node,
  first: Int,
  delta: Int,
) {
  spec was = before.mark(leaf_node(leaf))
  spec parent = before.parent_of(node)
  spec index = before.link_of(node).index

  require before.is_editing(leaf),
    before.can_rebase(leaf, first),
    first == wrapped(was.first + delta)
  require Int.min_value() <= delta <= Int.max_value()
  require overlap(before.mark(node), was),
    not before.link_of(node).is_root,
    before.mark(node).first == was.first
  require middle.is_rebased_up_to(before, was, node.height, first)
  require if index > 0 {
    @is_nudged(middle, parent, index, index + 1, delta)
  } else {
    @is_nudged(middle, parent, 1, before.count(parent), wrapped(-delta))
  }

  claim @is_rebased_up_to(before, was, parent.height, first)

  before.path_goes_up(node, leaf)
  before.nodes_nest()
  prove every other: Node {
    if before.mark(other).role != :free and not before.hangs_from(other, parent) {
      @link_of(other) == middle.link_of(other)
    }
  }

  prove @keeps_all_but_offsets(before)
  prove every i in 0..before.count(parent) {
    @record(parent, i).key == @link_of(before.child_of(parent, i)).offset
  }

  prove every i in 0..before.count(parent) {
    child = before.mark(before.child_of(parent, i))
    with_first(child, was, first).first >= with_first(before.mark(parent), was, first).first
  }

  prove every i in 0..before.count(parent) {
    child = before.mark(before.child_of(parent, i))
    unsigned(@record(parent, i).key)
      == with_first(child, was, first).first - with_first(before.mark(parent), was, first).first
  }

  prove every other: Node {
    if other.height > 0 and before.mark(other).role != :free and other != parent {
      @branches.get(other.id) == middle.branches.get(other.id)
        and every i in 0..before.count(other) {
          @link_of(before.child_of(other, i)) == middle.link_of(before.child_of(other, i))
        }
    }
  }
}

proof fn Nodes.path_was_rebased(
  self,
  before: Nodes<V, width, fanout>,
  leaf: Int,
  height: Int,
  first: Int,
) {
  spec was = before.mark(leaf_node(leaf))

  require before.is_editing(leaf),
    before.can_rebase(leaf, first),
    before.is_nested(),
    Int.min_value() <= first
  require @is_rebased_up_to(before, was, height, first)
  require every node: Node {
    mark = before.mark(node)
    @mark(node) == with_first(mark, was, first)
      and (if overlap(mark, was) and node.height > height { mark.first < was.first })
      and (if mark.role == :hung and overlap(mark, was) and node.height == height {
        mark.first < was.first
      })
  }

  require identical(@items, before.items),
    identical(@slots, before.slots),
    identical(@cells, before.cells),
    @labels == before.labels
  require @free_leaves == before.free_leaves,
    @free_branches == before.free_branches,
    @lows.size == before.lows.size
  require every cell in 0..@lows.size {
    is_moved = leaf * width <= cell < leaf * width + before.count(leaf_node(leaf))
    @distance(cell) == before.distance(cell) + if is_moved { was.first - first } else { 0 }
  }

  claim @is_editing(leaf) and @keeps_shape(before, leaf)

  prove every node: Node {
    @count(node) == before.count(node)
      and @parent_of(node) == before.parent_of(node)
      and every i: Int { @child_of(node, i) == before.child_of(node, i) }
  }

  prove @has_sound_lists()
  prove @has_sound_homes()
  prove @has_sound_cells()
  prove @has_exact_leaves(leaf)
  prove @has_sound_links()
  prove @has_sound_order()
  prove @has_sound_offsets()
  prove @has_sound_sizes()
  prove @has_sound_balance()
  prove @is_rooted()
}

// Whether a leaf's key can become `first`, with no entry or other leaf in the way.
pub spec fn Nodes.can_rebase(self, leaf: Int, first: Int) -> Bool {
  node = leaf_node(leaf)
  mark = @mark(node)
  reach = if @link_of(node).is_wide { 1 << 64 } else { 1 << 32 }
  first <= mark.last
    and (every cell in leaf * width..leaf * width + @count(node) {
      0 <= @distance(cell) + mark.first - first < reach
    })
    and (first >= mark.first or every other: Node {
      @mark(other).role == :free
        or @mark(other).owner != mark.owner
        or @mark(other).first >= mark.first
    })
}

// Whether a leaf has a vacant cell, and could hold a key this far above its own.
pub spec fn Nodes.can_hold(self, leaf: Node, distance: Int) -> Bool {
  @count(leaf) < width and (@link_of(leaf).is_wide or distance < 1 << 32)
}

// Whether a leaf can take an entry with this label and offset, in this cell.
pub spec fn Nodes.can_insert(self, cell: Int, offset: Int, label: Label) -> Bool {
  leaf = @leaf_at(cell)
  index = cell % width
  index <= @count(leaf) < width
    and (@link_of(leaf).is_wide or 0 <= offset < 1 << 32)
    and belongs(label, @mark(leaf), unsigned(offset))
    and (index == 0 or @distance(cell - 1) < unsigned(offset))
    and (index == @count(leaf) or unsigned(offset) < @distance(cell))
}

// Changing one leaf's cells does no harm, if they still agree with its mark.
pub proof fn Nodes.leaf_was_edited(self, before: Nodes<V, width, fanout>, leaf: Int) {
  require before.is_editing(leaf),
    @has_sound_homes(),
    @has_cells_for(leaf_node(leaf), @mark(leaf_node(leaf)))
  require @marks == before.marks,
    @labels == before.labels,
    @branches == before.branches,
    @branch_links == before.branch_links
  require @free_leaves == before.free_leaves, @free_branches == before.free_branches
  require @items.size == before.items.size,
    @lows.size == before.lows.size,
    @leaf_links.size == before.leaf_links.size
  require @recounts(before, leaf, @count(leaf_node(leaf)) - before.count(leaf_node(leaf)))
  require every cell in 0..@items.size {
    cell / width == leaf
      or (@entry_at(cell) == before.entry_at(cell) and @distance(cell) == before.distance(cell))
  }

  claim @is_editing(leaf) and @keeps_shape(before, leaf)
}

// Once the leaf is as its mark says, everything is sound again.
pub proof fn Nodes.edit_is_done(self, leaf: Int) {
  require @is_editing(leaf), @is_exact(leaf_node(leaf))
  claim @is_settled()
}
