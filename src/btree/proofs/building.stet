// What holds of a builder during a merge. None of this is compiled.

part of builder

// A place in an open leaf, up to which its entries have been read.
pub spec data Cursor { leaf: Int, at: Int }

// Whether it has nothing left from the last merge.
pub spec fn Builder.is_idle(self) -> Bool {
  @count == 0
    and @packed == 0
    and @subtrees.size == 0
    and @heights.size == 0
    and @spent_leaves.size == 0
    and every count in @counts_by_height { count == 0 }
}

// How it is between calls.
pub spec fn Builder.is_ready(self, nodes: Nodes<V, width, fanout>) -> Bool {
  @is_sound(nodes) and @packed == 0
}

spec fn Builder.is_sound(self, nodes: Nodes<V, width, fanout>) -> Bool {
  nodes.is_sound()
    and @count <= @keys.size
    and (every node: Node {
      nodes.mark(node).role != :hung or not nodes.mark(node).is_open
    })
    and @has_sound_subtrees(nodes, 0, 0)
    and @has_sound_heights()
    and @has_sound_entries(nodes)
    and @has_sound_spent_leaves(nodes)
    and (@packed == @count
      or (@subtrees_end(nodes) < (@keys.get(@packed) else 0) and not @is_sealed(nodes)))
}

spec fn Builder.node(self, index: Int) -> Node {
  Node { height: @heights.get(index) else 0, id: @subtrees.get(index)?.node else 0 }
}

// The subtrees are in order, and are all the finished nodes that it holds. Only the first may have
// a thin left side, and only the last a thin right one. `close_level` works with a gap among them.
spec fn Builder.has_sound_subtrees(
  self,
  nodes: Nodes<V, width, fanout>,
  gap_start: Int,
  gap_end: Int,
) -> Bool {
  opaque
  @heights.size == @subtrees.size
    and (every i, subtree in @subtrees {
      mark = nodes.mark(@node(i))
      gap_start <= i < gap_end
        or (nodes.has_subtree(subtree, @node(i).height)
          and mark.role == :built
          and mark.owner == @owner)
    })
    and (every j in 0..@subtrees.size {
      every i in 0..j {
        (left, right) = (nodes.mark(@node(i)), nodes.mark(@node(j)))
        gap_start <= i < gap_end
          or gap_start <= j < gap_end
          or (left.last < right.first and not left.is_right and not right.is_left)
      }
    })
    and every node: Node {
      if nodes.mark(node).role == :built and not nodes.mark(node).is_open {
        any i in 0..@subtrees.size { @node(i) == node and not (gap_start <= i < gap_end) }
      }
    }
}

spec fn Builder.has_sound_heights(self) -> Bool {
  opaque
  are_falling(@heights)
    and (every height in @heights { 0 <= height <= max_height })
    and every height, count in @counts_by_height { count == @heights.count_of(height) }
}

spec fn are_falling(heights: [Int]) -> Bool {
  every j in 0..heights.size {
    every i in 0..j { heights[i] >= heights[j] }
  }
}

pub spec fn Builder.has_nothing_below(self, height: Int) -> Bool {
  @count == 0 and every each in @heights { each >= height }
}

// The waiting entries are in order, and are in open leaves. No two from one leaf are closer here
// than they are there, so a leaf can be refilled in place.
spec fn Builder.has_sound_entries(self, nodes: Nodes<V, width, fanout>) -> Bool {
  opaque
  0 <= @packed <= @count <= @keys.size
    and (every i in @packed..@count {
      nodes.entry_at(@sources[i]) is some(entry)
        and nodes.label(entry).key == @keys[i]
        and nodes.label(entry).owner == @owner
        and nodes.is_being_edited(nodes.leaf_at(@sources[i]))
    })
    and every j in @packed..@count {
      every i in @packed..j {
        @keys[i] < @keys[j]
          and (@sources[i] / width != @sources[j] / width or @sources[j] - @sources[i] <= j - i)
      }
    }
}

spec fn Builder.is_waiting(self, cell: Int) -> Bool {
  any i in max(@packed, 0)..min(@count, @sources.size) { @sources[i] == cell }
}

// The spent leaves are all the open nodes that it holds, and what's left in them is waiting.
spec fn Builder.has_sound_spent_leaves(self, nodes: Nodes<V, width, fanout>) -> Bool {
  opaque
  (every spent in @spent_leaves {
    mark = nodes.mark(leaf_node(spent.leaf))
    mark.role == :built
      and mark.is_open
      and every i in max(max(spent.end, @packed), 0)..min(@count, @sources.size) {
        @sources[i] / width != spent.leaf
      }
  })
    and (every j in 0..@spent_leaves.size {
      every i in 0..j { @spent_leaves[i].leaf != @spent_leaves[j].leaf }
    })
    and (every node: Node {
      if nodes.mark(node).role == :built and nodes.mark(node).is_open {
        node.height == 0 and any spent in @spent_leaves { spent.leaf == node.id }
      }
    })
    and every cell: Int {
      mark = nodes.mark(nodes.leaf_at(cell))
      if nodes.entry_at(cell) is not none and mark.role == :built and mark.is_open {
        @is_waiting(cell)
      }
    }
}

spec fn Builder.subtrees_end(self, nodes: Nodes<V, width, fanout>) -> Int {
  if @subtrees.size == 0 { Int.min_value() - 1 } else { nodes.mark(@node(@subtrees.size - 1)).last }
}

// The last key that has been added.
pub spec fn Builder.reach(self, nodes: Nodes<V, width, fanout>) -> Int {
  if @packed < @count { @keys.get(@count - 1) else 0 } else { @subtrees_end(nodes) }
}

// Whether it ends in a subtree that may be thin on the right, so that nothing can follow.
pub spec fn Builder.is_sealed(self, nodes: Nodes<V, width, fanout>) -> Bool {
  @subtrees.size > 0 and nodes.mark(@node(@subtrees.size - 1)).is_right
}

pub spec fn Builder.admits(self, nodes: Nodes<V, width, fanout>, key: Int) -> Bool {
  @reach(nodes) < key and not @is_sealed(nodes)
}

// Whether what's left in a leaf before a cursor is waiting, and the entry there could come next.
pub spec fn Builder.has_read(self, nodes: Nodes<V, width, fanout>, cursor: Cursor) -> Bool {
  opaque
  end = cursor.leaf * width + cursor.at
  (every cell in cursor.leaf * width..end { nodes.entry_at(cell) is none or @is_waiting(cell) })
    and every i in max(@packed, 0)..min(@count, @sources.size) {
      if @sources[i] / width == cursor.leaf { 0 < end - @sources[i] <= @count - i }
    }
}

// Whether a step has left alone the entries, and whatever isn't held by the builder or by `actor`.
pub spec fn Builder.spares(
  self,
  nodes: Nodes<V, width, fanout>,
  before: Builder<V, width, fanout>,
  start: Nodes<V, width, fanout>,
  actor: Role,
) -> Bool {
  nodes.keeps_entries(start)
    and @owner == before.owner
    and (every node: Node {
      if is_bystander(nodes.mark(node), actor) or is_bystander(start.mark(node), actor) {
        nodes.keeps_node(start, node)
      }
    })
    and every cursor: Cursor {
      mark = start.mark(leaf_node(cursor.leaf))
      if is_bystander(mark, actor)
          and mark.is_open
          and 0 <= cursor.at <= width
          and before.has_read(start, cursor) {
        @has_read(nodes, cursor)
          and every cell in cursor.leaf * width + cursor.at..(cursor.leaf + 1) * width {
            nodes.entry_at(cell) == start.entry_at(cell)
          }
      }
    }
}

pub spec fn is_bystander(mark: Mark, actor: Role) -> Bool {
  mark.is_loose() and mark.role != :built and mark.role != actor
}

// Whether a step has only rearranged what the builder has.
pub spec fn Builder.rearranges(
  self,
  nodes: Nodes<V, width, fanout>,
  before: Builder<V, width, fanout>,
  start: Nodes<V, width, fanout>,
) -> Bool {
  @is_sound(nodes)
    and @spares(nodes, before, start, :built)
    and @reach(nodes) == before.reach(start)
}

// Whether it ends as it did.
pub spec fn Builder.is_like(
  self,
  nodes: Nodes<V, width, fanout>,
  before: Builder<V, width, fanout>,
  start: Nodes<V, width, fanout>,
) -> Bool {
  @reach(nodes) == before.reach(start) and @is_sealed(nodes) == before.is_sealed(start)
}

// The same, where nothing thin has been made, so that more can still follow.
pub spec fn Builder.tidies(
  self,
  nodes: Nodes<V, width, fanout>,
  before: Builder<V, width, fanout>,
  start: Nodes<V, width, fanout>,
) -> Bool {
  @rearranges(nodes, before, start) and @is_sealed(nodes) == before.is_sealed(start)
}

spec fn is_thin(count: Int, capacity: Int) -> Bool { 8 * count < 3 * capacity }

// In a falling list, the lowest heights are the last ones.
proof fn lowest_are_last(heights: [Int], lowest: Int) {
  require are_falling(heights), every height in heights { height >= lowest }
  decreases heights.size
  claim every i, height in heights {
    (height == lowest) == (i >= heights.size - heights.count_of(lowest))
  }

  if heights.size > 0 { lowest_are_last(heights[..heights.size - 1], lowest) }
}

// Replacing the lowest heights with some that are one higher changes just those two counts.
proof fn lowest_were_raised(before: [Int], after: [Int], lowest: Int, parents: Int) {
  spec kept = after.size - parents

  require 0 <= kept <= before.size, parents >= 0
  require every i, height in before { (height == lowest) == (i >= kept) }
  require every i, height in after {
    height == if i < kept { before[i] } else { lowest + 1 }
  }

  claim every height: Int {
    after.count_of(height)
      == if height == lowest {
        0
      } else {
        before.count_of(height) + if height == lowest + 1 { parents } else { 0 }
      }
  }

  prove before == before[..kept] + before[kept..] and after == before[..kept] + after[kept..]
}

// The last of the subtrees, apart from those in a gap.
spec fn Builder.last_around(self, gap_start: Int, gap_end: Int) -> Int {
  if gap_end < @subtrees.size { @subtrees.size - 1 } else { gap_start - 1 }
}

spec fn Builder.is_sealed_around(
  self,
  nodes: Nodes<V, width, fanout>,
  gap_start: Int,
  gap_end: Int,
) -> Bool {
  last = @last_around(gap_start, gap_end)
  last >= 0 and nodes.mark(@node(last)).is_right
}

// Whether subtrees have been given parents since `first`, and nothing else has happened.
spec fn Builder.is_closing(
  self,
  nodes: Nodes<V, width, fanout>,
  first: Builder<V, width, fanout>,
  origin: Nodes<V, width, fanout>,
  gap_start: Int,
  gap_end: Int,
) -> Bool {
  last = @last_around(gap_start, gap_end)
  nodes.is_sound()
    and nodes.keeps_cells(origin)
    and @has_sound_subtrees(nodes, gap_start, gap_end)
    and (last < 0 or nodes.mark(@node(last)).last == first.subtrees_end(origin))
    and every node: Node {
      (was, mark) = (origin.mark(node), nodes.mark(node))
      is_bound = is_bystander(was, :built)
        or is_bystander(mark, :built)
        or (was.role != :free and was.is_open)
        or (mark.role != :free and mark.is_open)
      if is_bound { nodes.keeps_node(origin, node) }
    }
}

// A builder stays sound while others change what it doesn't hold.
pub proof fn Builder.is_undisturbed(
  self,
  nodes: Nodes<V, width, fanout>,
  start: Nodes<V, width, fanout>,
) {
  require @is_ready(start), nodes.is_sound(), nodes.labels == start.labels
  require every node: Node {
    (was, mark) = (start.mark(node), nodes.mark(node))
    (mark.role != :hung or not mark.is_open)
      and (mark == was or (mark.role != :built and was.role != :built))
      and (node.height != 0 or not start.is_being_edited(node) or nodes.is_being_edited(node))
  }

  require every cell: Int {
    nodes.entry_at(cell) == start.entry_at(cell)
      or (nodes.entry_at(cell) is none and start.key_at(cell) > @reach(start))
  }

  claim @is_ready(nodes)
    and @reach(nodes) == @reach(start)
    and @is_sealed(nodes) == @is_sealed(start)
  claim every cursor: Cursor {
    if @has_read(start, cursor) { @has_read(nodes, cursor) }
  }

  prove @has_sound_subtrees(nodes, 0, 0)
}

// A leaf that has only just been opened has no entries waiting.
pub proof fn Builder.has_read_none(
  self,
  nodes: Nodes<V, width, fanout>,
  start: Nodes<V, width, fanout>,
  leaf: Int,
) {
  require @is_ready(start), not start.mark(leaf_node(leaf)).is_open
  claim @has_read(nodes, Cursor { leaf, at: 0 })
}

pub proof fn Builder.is_empty_when_idle(self, nodes: Nodes<V, width, fanout>) {
  require @is_idle(),
    nodes.is_sound(),
    nodes.has_no_open_nodes(),
    every node: Node { nodes.mark(node).role != :built }
  claim @is_ready(nodes) and @reach(nodes) < Int.min_value() and not @is_sealed(nodes)
}

pub spec fn Builder.with_count(self, count: Size) -> Builder<V, width, fanout> {
  Builder { ..self, count }
}

// Whether the entries of some neighboring cells have been added, and that's all.
pub spec fn Builder.has_appended(
  self,
  before: Builder<V, width, fanout>,
  keys: [Int],
  first_cell: Int,
) -> Bool {
  identical(self, Builder { ..before, keys: @keys, sources: @sources, count: @count })
    and @count == before.count + keys.size
    and @count <= @keys.size
    and (every i in 0..before.count {
      @keys[i] == before.keys[i] and @sources[i] == before.sources[i]
    })
    and every i in before.count..@count {
      @keys[i] == keys[i - before.count] and @sources[i] == first_cell + i - before.count
    }
}

pub proof fn Builder.entries_were_added(
  self,
  before: Builder<V, width, fanout>,
  nodes: Nodes<V, width, fanout>,
  cursor: Cursor,
  keys: [Int],
) {
  spec first_cell = cursor.leaf * width + cursor.at
  spec leaf = nodes.mark(leaf_node(cursor.leaf))

  require before.is_ready(nodes),
    before.has_read(nodes, cursor),
    @has_appended(before, keys, first_cell)
  require is_bystander(leaf, :built), leaf.is_open, 0 <= cursor.at <= width - keys.size
  require are_rising(keys), keys.size == 0 or before.admits(nodes, keys[0])
  require every cell in first_cell..first_cell + keys.size {
    nodes.entry_at(cell) is not none
      and nodes.key_at(cell) == keys[cell - first_cell]
      and nodes.owner_at(cell) == before.owner
  }

  claim @is_ready(nodes) and @spares(nodes, before, nodes, leaf.role)
  claim @has_read(nodes, Cursor { ..cursor, at: cursor.at + keys.size })
  claim @is_sealed(nodes) == before.is_sealed(nodes)
    and @reach(nodes) == (keys.last() else before.reach(nodes))

  prove every cell: Int {
    if before.is_waiting(cell) { @is_waiting(cell) }
  }

  prove @has_sound_subtrees(nodes, 0, 0) and @has_sound_heights()
}

// Where one more entry has been added, the cursor of any other leaf can skip a cell that's been
// emptied.
pub proof fn Builder.cell_was_skipped(
  self,
  before: Builder<V, width, fanout>,
  nodes: Nodes<V, width, fanout>,
  cursor: Cursor,
  key: Int,
  source: Int,
) {
  require before.is_ready(nodes),
    before.has_read(nodes, cursor),
    @has_appended(before, [key], source),
    source / width != cursor.leaf
  require nodes.entry_at(cursor.leaf * width + cursor.at) is none
  claim @has_read(nodes, Cursor { ..cursor, at: cursor.at + 1 })
}

pub spec fn Builder.has_retired(self, before: Builder<V, width, fanout>, leaf: NodeId) -> Bool {
  identical(self, Builder { ..before, spent_leaves: @spent_leaves })
    and @spent_leaves == before.spent_leaves + [SpentLeaf { leaf, end: before.count }]
}

pub proof fn Builder.leaf_was_retired(
  self,
  before: Builder<V, width, fanout>,
  nodes: Nodes<V, width, fanout>,
  start: Nodes<V, width, fanout>,
  leaf: NodeId,
  count: Int,
) {
  spec was = start.mark(leaf_node(leaf))

  require before.is_ready(start),
    before.has_read(start, Cursor { leaf, at: count }),
    @has_retired(before, leaf)
  require is_bystander(was, :built),
    was.is_open,
    nodes.mark(leaf_node(leaf)) == Mark { ..was, role: :built }
  require nodes.is_sound(), nodes.changes_only(start, leaf_node(leaf)), nodes.keeps_cells(start)
  require every cell in leaf * width + count..(leaf + 1) * width { start.entry_at(cell) is none }

  claim @is_ready(nodes) and @spares(nodes, before, start, was.role)
  claim @is_sealed(nodes) == before.is_sealed(start) and @reach(nodes) == before.reach(start)

  prove every i in 0..@subtrees.size { nodes.mark(@node(i)) == start.mark(@node(i)) }
  prove @has_sound_subtrees(nodes, 0, 0) and @has_sound_heights()
  prove @has_sound_entries(nodes)
}

pub spec fn Builder.has_gained(
  self,
  before: Builder<V, width, fanout>,
  children: [Subtree],
  branch_key: Int,
  height: Int,
) -> Bool {
  start = before.subtrees.size
  identical(self, Builder {
    ..before,
    subtrees: @subtrees,
    counts_by_height: @counts_by_height,
    heights: @heights,
  })
    and 0 <= height <= max_height
    and @subtrees.size == start + children.size
    and @heights == before.heights + children.map(_ => height)
    and (every i in 0..start { @subtrees[i] == before.subtrees[i] })
    and (every i in start..@subtrees.size {
      child = children[i - start]
      @subtrees[i] == Subtree { ..child, key: wrapped(child.key + branch_key) }
    })
    and every each, count in @counts_by_height {
      count == before.counts_by_height[each] + if each == height { children.size } else { 0 }
    }
}

pub proof fn Builder.subtrees_were_added(
  self,
  before: Builder<V, width, fanout>,
  nodes: Nodes<V, width, fanout>,
  start: Nodes<V, width, fanout>,
  branch: Node,
  from: Int,
  children: [Subtree],
  role: Role,
) {
  spec to = from + children.size
  spec parent = start.mark(branch)

  require before.is_ready(start),
    before.has_nothing_below(branch.height - 1),
    @has_gained(before, children, parent.first, branch.height - 1)
  require 0 <= from < to <= start.count(branch),
    start.suits_children(branch, parent, from),
    parent.owner == before.owner,
    role != :built,
    parent.role != :free
  require every i, child in children { child == start.record(branch, from + i) }
  require every i in from..to {
    start.mark(start.child_of(branch, i)).role == role
      and not start.mark(start.child_of(branch, i)).is_open
  }

  require before.admits(start, start.mark(start.child_of(branch, from)).first)
  require before.reach(start) < Int.min_value()
    or not start.mark(start.child_of(branch, from)).is_left
  require nodes.is_sound(), nodes.has_handed_over(start, branch, from, to), nodes.keeps_cells(start)

  claim @is_ready(nodes) and @spares(nodes, before, start, role)
  claim @reach(nodes) == start.mark(start.child_of(branch, to - 1)).last
  claim @is_sealed(nodes) == start.mark(start.child_of(branch, to - 1)).is_right

  spec size = before.subtrees.size
  prove before.heights.size == size
  prove every i in 0..size {
    @node(i) == before.node(i) and nodes.mark(@node(i)) == start.mark(@node(i))
  }

  prove every i in 0..size {
    mark = start.mark(@node(i))
    Int.min_value() <= mark.last <= before.reach(start) and not mark.is_right
  }

  prove every i in size..@subtrees.size {
    child = start.child_of(branch, from + i - size)
    @node(i) == child
      and nodes.mark(child) == Mark { ..start.mark(child), role: :built }
      and nodes.has_subtree(@subtrees[i], child.height)
  }

  prove every i in from..to { @node(size + i - from) == start.child_of(branch, i) }
  prove @has_sound_subtrees(nodes, 0, 0)
  prove every each: Int {
    children.map(_ => branch.height - 1).count_of(each)
      == if each == branch.height - 1 { children.size } else { 0 }
  }

  prove @has_sound_heights()
  prove @has_sound_entries(nodes)
  prove @has_sound_spent_leaves(nodes)
}

pub proof fn Builder.reach_tells_emptiness(self, nodes: Nodes<V, width, fanout>) {
  require @is_ready(nodes)
  claim @is_empty() == (@reach(nodes) < Int.min_value())
}
