// What holds of a reader during a merge. None of this is compiled.

part of reader

// Stands for the next key once there are no more.
pub spec fn never_key() -> Int { Int.max_value() + 1 }

spec fn no_node() -> Node { Node { height: -1, id: 0 } }

pub spec fn Reader.is_idle(self) -> Bool { @frames.size == 0 }

// How it is between calls.
pub spec fn Reader.is_ready(
  self,
  nodes: Nodes<V, width, fanout>,
  output: Builder<V, width, fanout>,
) -> Bool {
  opaque
  @is_sound(nodes, output, no_node())
    and @is_ahead_of(nodes, output)
    and (@following else never_key()) == @key_after(nodes, @frames.size - 1)
}

// `pending` is a node that it has taken from a frame, and is about to open.
spec fn Reader.is_sound(
  self,
  nodes: Nodes<V, width, fanout>,
  output: Builder<V, width, fanout>,
  pending: Node,
) -> Bool {
  (@whole.role == :ours or @whole.role == :theirs)
    and @whole.first == @tree.first
    and @whole.last == @tree.last
    and @whole.owner == output.owner
    and @frames.size <= @tree.height
    and (every depth in 0..@frames.size { @has_sound_frame(nodes, depth) })
    and 0 <= @at <= @count <= width
    and (@count == 0 or (@has_sound_leaf(nodes) and output.has_read(nodes, @cursor())))
    and every node: Node {
      if nodes.mark(node).role == @whole.role { node == pending or @knows_of(nodes, node) }
    }
}

spec fn Reader.cursor(self) -> Cursor { Cursor { leaf: @leaf, at: @at } }

spec fn Reader.frame(self, depth: Int) -> Frame {
  @frames.get(depth) else Frame { branch: 0, key: 0, bound: 0, count: 0 }
}

spec fn Reader.branch(self, depth: Int) -> Node {
  Node { height: @tree.height - depth, id: @frame(depth).branch }
}

// The first key after a bound.
spec fn Reader.beyond(self, bound: Int) -> Int {
  if bound == @tree.last { never_key() } else { bound + 1 }
}

// The first key that hasn't been reached in the frames down to this one.
spec fn Reader.key_after(self, nodes: Nodes<V, width, fanout>, depth: Int) -> Int {
  if depth < 0 { return never_key() }
  frame = @frame(depth)
  if frame.next < frame.count {
    nodes.mark(nodes.child_of(@branch(depth), frame.next)).first
  } else {
    @beyond(frame.bound)
  }
}

// Whether a node of the reader's ends within a bound, and is only thin on the tree's own edges.
spec fn Reader.can_open(self, mark: Mark, key: Int, bound: Int) -> Bool {
  mark.role == @whole.role
    and is_within(mark, @whole)
    and mark.first == key
    and mark.last <= bound <= @tree.last
    and (bound < @tree.last or mark.last == bound)
    and (not mark.is_left or key == @tree.first)
    and (not mark.is_right or bound == @tree.last)
}

spec fn Reader.has_sound_frame(self, nodes: Nodes<V, width, fanout>, depth: Int) -> Bool {
  (frame, branch) = (@frame(depth), @branch(depth))
  mark = nodes.mark(branch)
  mark.is_open
    and @can_open(mark, frame.key, frame.bound)
    and @beyond(frame.bound) == @key_after(nodes, depth - 1)
    and frame.next <= frame.count == nodes.count(branch)
    and nodes.suits_children(branch, mark, frame.next)
    and every i in frame.next..frame.count {
      child = nodes.mark(nodes.child_of(branch, i))
      child.role == @whole.role and not child.is_open
    }
}

// The open leaf still has the entries that haven't been read, and `keys` has their keys.
spec fn Reader.has_sound_leaf(self, nodes: Nodes<V, width, fanout>) -> Bool {
  opaque
  mark = nodes.mark(leaf_node(@leaf))
  start = @leaf * width
  after = @key_after(nodes, @frames.size - 1)
  0 < @count <= width
    and mark.role == @whole.role
    and mark.is_open
    and are_rising(@keys[..@count])
    and (every i in @count..@count + block { @keys[i] == Int.max_value() })
    and @keys[@count - 1] < after
    and @keys[@count - 1] <= @tree.last
    and (after < never_key() or @keys[@count - 1] == @tree.last)
    and (every cell in start + @at..start + @count {
      nodes.entry_at(cell) is some(entry)
        and is_like(nodes.label(entry), @whole)
        and nodes.label(entry).key == @keys[cell - start]
    })
    and every cell in start + @count..start + width { nodes.entry_at(cell) is none }
}

pub spec fn is_like(label: Label, mark: Mark) -> Bool {
  label.owner == mark.owner and (label.is_guest or not mark.is_guest)
}

// Whether a node is the open leaf, is on the path to that, or is still to come.
spec fn Reader.knows_of(self, nodes: Nodes<V, width, fanout>, node: Node) -> Bool {
  depth = @tree.height - node.height
  if not nodes.mark(node).is_open {
    return 0 < depth <= @frames.size
      and nodes.is_child(node, @branch(depth - 1))
      and nodes.link_of(node).index >= @frame(depth - 1).next
  }

  if node.height == 0 {
    @count > 0 and node.id == @leaf
  } else {
    0 <= depth < @frames.size and node == @branch(depth)
  }
}

// The first key that hasn't been read.
spec fn Reader.upcoming(self, nodes: Nodes<V, width, fanout>) -> Int {
  if @at < @count { @keys.get(@at) else 0 } else { @key_after(nodes, @frames.size - 1) }
}

// Whether the builder can take the next key, or else has had the last.
spec fn Reader.is_ahead_of(
  self,
  nodes: Nodes<V, width, fanout>,
  output: Builder<V, width, fanout>,
) -> Bool {
  key = @upcoming(nodes)
  if key == never_key() { output.reach(nodes) >= @tree.last } else { output.admits(nodes, key) }
}

// Whether it has a frame, and no open leaf.
spec fn Reader.is_between_leaves(
  self,
  nodes: Nodes<V, width, fanout>,
  output: Builder<V, width, fanout>,
) -> Bool {
  output.is_ready(nodes)
    and @is_sound(nodes, output, no_node())
    and @is_ahead_of(nodes, output)
    and @count == 0
    and @frames.size > 0
}

// Whether it has gone up or down its tree, and passed no entry.
spec fn Reader.has_only_stepped(
  self,
  before: Reader<V, width, fanout>,
  nodes: Nodes<V, width, fanout>,
  start: Nodes<V, width, fanout>,
  output: Builder<V, width, fanout>,
) -> Bool {
  @upcoming(nodes) == before.upcoming(start)
    and output.is_ready(nodes)
    and output.spares(nodes, output, start, @whole.role)
    and output.is_like(nodes, output, start)
}

// The frames stay sound when the last one passes some children, whatever becomes of those.
proof fn Reader.frame_has_advanced(
  self,
  before: Reader<V, width, fanout>,
  nodes: Nodes<V, width, fanout>,
  start: Nodes<V, width, fanout>,
) {
  spec depth = before.frames.size - 1
  spec (was, next) = (before.frame(depth), @frame(depth).next)

  require depth >= 0, @whole.role != :free, was.next <= next <= was.count
  require identical(self, Reader { ..before, frames: @frames }),
    @frames == before.frames.with_item_at(depth, Frame { ..was, next })
  require every each in 0..depth + 1 { before.has_sound_frame(start, each) }
  require every node: Node {
    nodes.keeps_node(start, node)
      or (start.is_child(node, before.branch(depth)) and start.link_of(node).index < next)
  }

  claim every each in 0..depth + 1 { @has_sound_frame(nodes, each) }

  @frames_are_kept(nodes, start, depth + 1)
}

pub spec fn Reader.last_key(self) -> Int { @tree.last }

pub spec fn Reader.with_at(self, at: Size) -> Reader<V, width, fanout> { Reader { ..self, at } }

// Whether a step has only added to the builder, and has left room for what starts at `limit`.
pub spec fn Reader.has_fed(
  self,
  nodes: Nodes<V, width, fanout>,
  output: Builder<V, width, fanout>,
  start: Nodes<V, width, fanout>,
  before: Builder<V, width, fanout>,
  limit: Int?,
) -> Bool {
  output.is_ready(nodes)
    and output.spares(nodes, before, start, @whole.role)
    and before.reach(start) <= output.reach(nodes) <= max(before.reach(start), @tree.last)
    and (limit is none or output.admits(nodes, limit else 0))
}

// A reader stays ready while the builder or the other reader takes a step.
pub proof fn Reader.stays_ready(
  self,
  nodes: Nodes<V, width, fanout>,
  output: Builder<V, width, fanout>,
  start: Nodes<V, width, fanout>,
  before: Builder<V, width, fanout>,
  actor: Role,
) {
  require @is_ready(start, before), output.spares(nodes, before, start, actor), actor != @whole.role
  require output.reach(nodes) >= before.reach(start),
    @next_key() is none or output.admits(nodes, @next_key() else 0)
  claim @is_ready(nodes, output)

  @stays_sound(nodes, output, start, before, actor)
}

proof fn Reader.stays_sound(
  self,
  nodes: Nodes<V, width, fanout>,
  output: Builder<V, width, fanout>,
  start: Nodes<V, width, fanout>,
  before: Builder<V, width, fanout>,
  actor: Role,
) {
  require @is_sound(start, before, no_node()),
    output.spares(nodes, before, start, actor),
    actor != @whole.role
  claim @is_sound(nodes, output, no_node())
  claim every depth in -1..@frames.size { @key_after(nodes, depth) == @key_after(start, depth) }

  @frames_are_kept(nodes, start, @frames.size)
}

// The first few frames stay sound if their branches and their remaining children are left alone.
proof fn Reader.frames_are_kept(
  self,
  nodes: Nodes<V, width, fanout>,
  start: Nodes<V, width, fanout>,
  count: Int,
) {
  require count <= @frames.size, @whole.role != :free
  require every depth in 0..count { @has_sound_frame(start, depth) }
  require every node: Node {
    depth = @tree.height - node.height
    is_path = 0 <= depth < count and node == @branch(depth)
    is_waiting = 0 < depth <= count
      and start.is_child(node, @branch(depth - 1))
      and start.link_of(node).index >= @frame(depth - 1).next
    if start.mark(node).role == @whole.role and (is_path or is_waiting) {
      nodes.keeps_node(start, node)
    }
  }

  claim every depth in -1..count { @key_after(nodes, depth) == @key_after(start, depth) }
  claim every depth in 0..count { @has_sound_frame(nodes, depth) }

  prove every depth in 0..count {
    branch = @branch(depth)
    nodes.keeps_node(start, branch) and every i in @frame(depth).next..@frame(depth).count {
      nodes.child_of(branch, i) == start.child_of(branch, i)
        and nodes.keeps_node(start, start.child_of(branch, i))
    }
  }

  prove every depth in -1..count { @key_after(nodes, depth) == @key_after(start, depth) }
}

// What the other modules need to know of a ready reader.
pub proof fn Reader.look_ahead(
  self,
  nodes: Nodes<V, width, fanout>,
  output: Builder<V, width, fanout>,
) {
  require @is_ready(nodes, output), nodes.is_sound()
  claim @at <= @count <= width and @whole.owner == output.owner
  claim match @next_key() {
    some(key) => output.admits(nodes, key)
    none => output.reach(nodes) >= @last_key()
  }

  claim @count == 0
    or (are_rising(@keys[..@count])
      and every i in @count..@count + block { @keys[i] == Int.max_value() })
  claim @at == @count
    or (nodes.entry_at(@cell(@at)) is some(entry)
      and is_like(nodes.label(entry), @whole)
      and nodes.label(entry).key == @keys[@at])
  claim @at == @count
    or (nodes.mark(nodes.leaf_at(@cell(@at))).role == @whole.role
      and nodes.mark(nodes.leaf_at(@cell(@at))).is_open)
}

// Adding a reader's next few entries to the builder, and stepping over them, leaves both ready.
pub proof fn Reader.entries_were_read(
  self,
  nodes: Nodes<V, width, fanout>,
  output: Builder<V, width, fanout>,
  before: Builder<V, width, fanout>,
  end: Size,
) {
  require @is_ready(nodes, before),
    before.is_ready(nodes),
    @at <= end <= @count <= width,
    @count > 0
  require output.has_appended(before, @keys[@at..end], @cell(@at))
  claim @with_at(end).is_ready(nodes, output) and @has_fed(nodes, output, nodes, before, none)
  claim output.is_sealed(nodes) == before.is_sealed(nodes)
  claim output.reach(nodes) == if end == @at { before.reach(nodes) } else { @keys[end - 1] }

  prove @has_sound_leaf(nodes)

  output.entries_were_added(before, nodes, @cursor(), @keys[@at..end])
  prove @with_at(end).has_sound_leaf(nodes)
  prove @with_at(end).is_ahead_of(nodes, output)
}

// Whether a reader's next entry has been taken out of its cell, and that's all.
pub spec fn Reader.has_lost_next(
  self,
  nodes: Nodes<V, width, fanout>,
  start: Nodes<V, width, fanout>,
) -> Bool {
  nodes.is_sound()
    and nodes.labels == start.labels
    and (every node: Node { nodes.keeps_node(start, node) })
    and every cell: Int {
      nodes.entry_at(cell) == if cell == @cell(@at) { none } else { start.entry_at(cell) }
    }
}

// After a collision, our entry is in the builder, and theirs is in no cell.
pub proof fn Reader.stays_ready_after_collision(
  self,
  theirs: Reader<V, width, fanout>,
  nodes: Nodes<V, width, fanout>,
  output: Builder<V, width, fanout>,
  start: Nodes<V, width, fanout>,
  before: Builder<V, width, fanout>,
) {
  require @is_ready(start, before),
    theirs.is_ready(start, before),
    before.is_ready(start),
    @whole.role != theirs.whole.role
  require @at < @count <= width,
    theirs.at < theirs.count <= width,
    @keys[@at] == theirs.keys[theirs.at]
  require theirs.has_lost_next(nodes, start), output.has_appended(before, [@keys[@at]], @cell(@at))
  claim @with_at(@at + 1).is_ready(nodes, output)
    and theirs.with_at(theirs.at + 1).is_ready(nodes, output)
  claim output.is_ready(nodes) and output.reach(nodes) == @keys[@at] and @keys[@at] <= @last_key()

  spec next = theirs.with_at(theirs.at + 1)
  prove @has_sound_leaf(start) and theirs.has_sound_leaf(start) and @leaf != theirs.leaf
  before.is_undisturbed(nodes, start)
  @frames_are_kept(nodes, start, @frames.size)
  theirs.frames_are_kept(nodes, start, theirs.frames.size)
  prove @has_sound_leaf(nodes)
  prove @is_ready(nodes, before)
  @entries_were_read(nodes, output, before, @at + 1)
  output.cell_was_skipped(before, nodes, theirs.cursor(), @keys[@at], @cell(@at))
  prove next.has_sound_leaf(nodes)
  prove next.is_ahead_of(nodes, output)
}
