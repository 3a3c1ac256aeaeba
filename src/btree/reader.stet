// Takes a tree apart from left to right. Subtrees that a merge can leave whole go straight to a
// builder, and the other leaves are opened, one at a time.
import ./builder { Builder, Cursor, block }
import ./nodes {
  Label, Mark, Node, NodeId, Nodes, Role, Subtree, are_rising, is_within, leaf_node, no_leaf,
}
import ./tree { Tree }

part proofs/reading

// A branch that has been opened. None of its keys is above `bound`.
type Frame { branch: NodeId, key: Int, bound: Int, count: Size, next: Size = 0 }

pub type Reader<V: Owned, width, fanout> {
  // The open leaf's keys, of which those before `at` have been read. A block of the highest Int
  // follows them.
  pub readonly keys: [Int; width + block] = [0; width + block],
  pub readonly count: Size = 0,
  pub at: Size = 0,

  leaf: NodeId = 0,
  following: Int? = none,    // The first key after the open leaf.
  frames: List<Frame> = [],  // The path to it, from the root.
  tree: Tree = Tree {},

  // For proofs: the mark of the tree's root, with the role of the nodes that this holds.
  pub readonly whole: ProofOnly<Mark> = proof_only(Mark {}),
}

pub fn Reader.new() -> Reader<V, width, fanout> {
  claim result.is_idle()

  Reader {}
}

pub fn Reader.start(
  edit self,
  edit nodes: Nodes<V, width, fanout>,
  tree: Tree,
  output: ProofOnly<Builder<V, width, fanout>>,
) {
  require not tree.is_empty()
  spec was = (old nodes).mark(tree.top())
  spec is_valid = (old self).is_idle()
    and output.is_ready(old nodes)
    and output.admits(old nodes, Int.min_value())
    and (was.role == :ours or was.role == :theirs)
    and not was.is_open
    and was.first == tree.first
    and was.last == tree.last
    and was.size == tree.size
    and was.owner == output.owner
    and every node: Node {
      node == tree.top() or (old nodes).mark(node).role != was.role
    }

  claim @whole == was and @last_key() == tree.last
  claim if is_valid {
    @is_ready(nodes, output)
      and output.is_ready(nodes)
      and output.is_like(nodes, output, old nodes)
      and output.spares(nodes, output, old nodes, was.role)
  }

  (@tree, @following, @at, @count) = (tree, tree.first, 0, 0)
  @whole = proof_only(was)
  root = Subtree { key: tree.first, node: tree.root, size: tree.size }
  @open(edit nodes, root, tree.height, tree.last, output)
}

// Whether all of the open leaf has been read.
pub fn Reader.is_drained(self) -> Bool { @at == @count }

// Returns the cell of one of the open leaf's entries.
pub fn Reader.cell(self, index: Size) -> Size { Int(@leaf) * width + index }

pub fn Reader.next_key(self) -> Int? {
  if @is_drained() { @following } else { @keys[@at] }
}

// Opens the next leaf that can't be moved whole, after moving the subtrees before it, and returns
// whether there were any. `limit` is the other tree's next key, if it has one.
pub fn Reader.refill(
  edit self,
  edit nodes: Nodes<V, width, fanout>,
  edit output: Builder<V, width, fanout>,
  limit: Int?,
) -> Bool {
  require @is_drained()
  spec is_valid = (old self).is_ready(old nodes, old output)
    and (old output).is_ready(old nodes)
    and (limit is none or (old output).admits(old nodes, limit else 0))

  claim @whole == old @whole and @last_key() == (old self).last_key()
  claim if is_valid {
    @is_ready(nodes, output)
      and @has_fed(nodes, output, old nodes, old output, limit)
      and ((old self).next_key() is not none
        or (@next_key() is none and output.is_like(nodes, old output, old nodes)))
  }

  var has_moved = false
  @following = none
  @retire_leaf(edit nodes, edit output)
  while @is_drained() and not @frames.is_empty() {
    invariant if is_valid {
      @is_sound(nodes, output, no_node())
        and @is_ahead_of(nodes, output)
        and @has_fed(nodes, output, old nodes, old output, limit)
        and (if @count == 0 {
          @following is none
        } else {
          @at == 0 and (@following else never_key()) == @key_after(nodes, @frames.size - 1)
        })
        and ((old self).next_key() is not none
          or (@upcoming(nodes) == never_key() and output.is_like(nodes, old output, old nodes)))
    }

    if @move_children(edit nodes, edit output, limit) { has_moved = true }
    if @frames[@frames.size - 1].is_spent() {
      @close_frame(edit nodes, proof_only(output))
    } else {
      @open_child(edit nodes, proof_only(output))
    }
  }

  has_moved
}

fn Frame.is_spent(self) -> Bool { @next == @count }

// Moves as many of the last frame's children as can go whole, and returns whether there were any.
inline fn Reader.move_children(
  edit self,
  edit nodes: Nodes<V, width, fanout>,
  edit output: Builder<V, width, fanout>,
  limit: Int?,
) -> Bool {
  spec depth = old @frames.size - 1
  spec branch = (old self).branch(depth)
  spec is_valid = (old self).is_between_leaves(old nodes, old output)
    and (limit is none or (old output).admits(old nodes, limit else 0))

  claim if is_valid {
    @is_between_leaves(nodes, output)
      and @has_fed(nodes, output, old nodes, old output, limit)
      and ((old self).upcoming(old nodes) < never_key()
        or (@upcoming(nodes) == never_key() and output.is_like(nodes, old output, old nodes)))
  }

  frame = @frames[@frames.size - 1]
  height = Int(@tree.height) - @frames.size
  prove if is_valid { @has_sound_frame(nodes, depth) }
  end = @movable_end(nodes, frame, limit)
  if frame.next >= end { return false }

  // A subtree on the left edge may have thin nodes, so it can only be moved to the left edge.
  if frame.next == 0 and frame.key == @tree.first and not output.is_empty() { return false }
  proof if is_valid { output.reach_tells_emptiness(nodes) }
  is_closed = output.close_below(edit nodes, height)
  proof if is_valid { @stays_sound(nodes, output, old nodes, old output, :built) }
  if not is_closed { return false }

  spec (reader, before, start) = (self, output, nodes)
  prove if is_valid {
    @has_sound_frame(nodes, depth) and nodes.keeps_node(old nodes, branch)
  }

  prove if is_valid {
    every i in frame.next..frame.count {
      nodes.child_of(branch, i) == (old nodes).child_of(branch, i)
        and nodes.keeps_node(old nodes, nodes.child_of(branch, i))
    }
  }

  spec children = range_list(frame.next, end).map(i => nodes.record(branch, i))
  output.add_subtrees(nodes.children(frame.branch)[frame.next..end], frame.key, height)
  prove if is_valid { output.has_gained(before, children, frame.key, height) }
  nodes.note_handed_over(proof_only(branch), frame.next, end)
  @frames[@frames.size - 1].next = end
  proof if is_valid {
    output.subtrees_were_added(before, nodes, start, branch, frame.next, children, @whole.role)
    @frame_has_advanced(reader, nodes, start)
  }

  prove if is_valid {
    start.suits_child(branch, start.mark(branch), frame.next)
      and start.suits_child(branch, start.mark(branch), end - 1)
  }

  prove if is_valid {
    start.mark(start.child_of(branch, frame.next)).first <= output.reach(nodes) <= frame.bound
  }

  prove if is_valid { @is_sound(nodes, output, no_node()) }
  spec last = start.mark(start.child_of(branch, end - 1))
  prove if is_valid {
    @upcoming(nodes) == @key_after(nodes, depth)
      and @frame(depth) == Frame { ..frame, next: end }
      and @branch(depth) == branch
  }

  prove if is_valid and end < frame.count {
    nodes.child_of(branch, end) == start.child_of(branch, end)
      and nodes.mark(start.child_of(branch, end)) == start.mark(start.child_of(branch, end))
  }

  prove if is_valid and end < frame.count {
    start.suits_child(branch, start.mark(branch), end)
      and last.last < @upcoming(nodes) < never_key()
  }

  prove if is_valid and end == frame.count {
    last.last == start.mark(branch).last and @upcoming(nodes) == @beyond(frame.bound)
  }

  prove if is_valid { @is_ahead_of(nodes, output) }
  prove if is_valid {
    before.reach(start) == (old output).reach(old nodes)
      and (old output).reach(old nodes) <= last.last <= @tree.last
  }

  prove if is_valid and limit is some(key) { output.admits(nodes, key) }
  prove if is_valid { output.spares(nodes, old output, old nodes, @whole.role) }
  true
}

inline fn Reader.close_frame(
  edit self,
  edit nodes: Nodes<V, width, fanout>,
  output: ProofOnly<Builder<V, width, fanout>>,
) {
  spec depth = old @frames.size - 1
  spec is_valid =
    (old self).is_between_leaves(old nodes, output) and (old self).frame(depth).is_spent()

  claim if is_valid {
    @is_sound(nodes, output, no_node()) and @has_only_stepped(old self, nodes, old nodes, output)
  }

  prove if is_valid { @has_sound_frame(nodes, depth) }
  nodes.free_branch(@frames[@frames.size - 1].branch, Int(@tree.height) - @frames.size + 1)
  proof if is_valid {
    output.is_undisturbed(nodes, old nodes)
    @frames_are_kept(nodes, old nodes, depth)
  }

  @frames.pop()
}

inline fn Reader.open_child(
  edit self,
  edit nodes: Nodes<V, width, fanout>,
  output: ProofOnly<Builder<V, width, fanout>>,
) {
  spec depth = old @frames.size - 1
  spec is_valid =
    (old self).is_between_leaves(old nodes, output) and not (old self).frame(depth).is_spent()

  claim if is_valid {
    @is_sound(nodes, output, no_node())
      and @has_only_stepped(old self, nodes, old nodes, output)
      and if @count == 0 {
        @following == old @following
      } else {
        @at == 0 and (@following else never_key()) == @key_after(nodes, @frames.size - 1)
      }
  }

  frame = @frames[@frames.size - 1]
  height = Int(@tree.height) - @frames.size
  prove if is_valid {
    @has_sound_frame(nodes, depth)
      and nodes.suits_child(@branch(depth), nodes.mark(@branch(depth)), frame.next)
  }

  @frames[@frames.size - 1].next += 1
  proof if is_valid { @frame_has_advanced(old self, nodes, nodes) }
  (child, bound) = (child_of(nodes, frame, frame.next), bound_of(nodes, frame, frame.next))
  prove if is_valid { @is_sound(nodes, output, Node { height, id: child.node }) }
  prove if is_valid {
    @can_open(nodes.mark(Node { height, id: child.node }), child.key, bound)
      and @beyond(bound) == @key_after(nodes, depth)
  }

  @open(edit nodes, child, height, bound, output)
}

// Returns the index of the first child that can't be put whole before the other tree's next key.
// One on the right edge may have thin nodes, so it can't be put before anything.
inline fn Reader.movable_end(
  self,
  nodes: Nodes<V, width, fanout>,
  frame: Frame,
  limit: Int?,
) -> Size {
  spec branch = @branch(@frames.size - 1)

  claim if nodes.is_sound()
      and @frames.size > 0
      and frame == @frame(@frames.size - 1)
      and @has_sound_frame(nodes, @frames.size - 1) {
    last = nodes.mark(nodes.child_of(branch, result - 1))
    result <= frame.count
      and if result > frame.next and limit is some(key) { last.last < key and not last.is_right }
  }

  key = limit else return frame.count
  if key > frame.bound { return frame.count - Int(frame.bound == @tree.last) }
  if key <= frame.key { return 0 }

  // In a close interleaving, the answer is nearly always the next child.
  is_last = frame.next + 1 >= frame.count
  if is_last or child_of(nodes, frame, frame.next + 1).key > key { return frame.next }
  nodes.search_branch(frame.branch, key -% frame.key)
}

inline fn child_of<V: Owned, width, fanout>(
  nodes: Nodes<V, width, fanout>,
  frame: Frame,
  index: Size,
) -> Subtree {
  child = nodes.child(frame.branch, index)
  Subtree { ..child, key: frame.key +% child.key }
}

inline fn bound_of<V: Owned, width, fanout>(
  nodes: Nodes<V, width, fanout>,
  frame: Frame,
  index: Size,
) -> Int {
  if index + 1 < frame.count { child_of(nodes, frame, index + 1).key - 1 } else { frame.bound }
}

fn Reader.open(
  edit self,
  edit nodes: Nodes<V, width, fanout>,
  top: Subtree,
  height: Size,
  bound: Int,
  output: ProofOnly<Builder<V, width, fanout>>,
) {
  spec node = Node { height, id: top.node }
  spec was = (old nodes).mark(node)
  spec is_valid = output.is_ready(old nodes)
    and (old self).is_sound(old nodes, output, node)
    and old @count == 0
    and height == old @tree.height - old @frames.size
    and (old nodes).has_subtree(top, height)
    and (old self).can_open(was, top.key, bound)
    and (old self).beyond(bound) == (old self).key_after(old nodes, old @frames.size - 1)
    and not (old self).knows_of(old nodes, node)

  claim if is_valid {
    @is_sound(nodes, output, no_node())
      and @upcoming(nodes) == top.key
      and (if @count == 0 {
        @following == old @following
      } else {
        @at == 0 and (@following else never_key()) == @key_after(nodes, @frames.size - 1)
      })
      and output.is_ready(nodes)
      and output.is_like(nodes, output, old nodes)
      and (every cursor: Cursor {
        if output.has_read(old nodes, cursor) { output.has_read(nodes, cursor) }
      })
      and every other: Node {
        nodes.mark(other) == (old nodes).opened(other, (old nodes).mark(other), node, was.role)
      }
  }

  nodes.note_open(top.node, height, proof_only(was.role))
  proof if is_valid {
    output.is_undisturbed(nodes, old nodes)
    @frames_are_kept(nodes, old nodes, @frames.size)
  }

  if height > 0 {
    count = nodes.branch_links[top.node].count
    @frames.push(Frame { branch: top.node, key: top.key, bound, count })
    spec depth = @frames.size - 1
    prove if is_valid {
      every each in -1..depth {
        @frame(each) == (old self).frame(each)
          and @key_after(nodes, each) == (old self).key_after(nodes, each)
      }
    }

    prove if is_valid {
      every i in 0..count { (old nodes).hangs_from(nodes.child_of(node, i), node) }
    }

    prove if is_valid {
      @has_sound_frame(nodes, depth) and nodes.suits_child(node, was, 0)
    }

    prove if is_valid {
      every other: Node {
        if (old nodes).hangs_from(other, node) { nodes.is_child(other, node) }
      }
    }

    return
  }

  nodes.prefetch_leaf(top.node)
  nodes.unpack_keys(top.node, top.key, edit @keys)
  (@leaf, @at, @count) = (top.node, 0, top.size)
  @keys[@count..@count + block].fill(Int.max_value())
  @following = if bound == @tree.last { none } else { bound + 1 }
  proof if is_valid {
    (old nodes).look_at_leaf(node, no_leaf)
    output.has_read_none(nodes, old nodes, top.node)
  }

  prove if is_valid {
    every i in 0..@count {
      @keys[i] == top.key + (old nodes).distance(@leaf * width + i)
    }
  }

  prove if is_valid { @has_sound_leaf(nodes) }
}

fn Reader.retire_leaf(
  edit self,
  edit nodes: Nodes<V, width, fanout>,
  edit output: Builder<V, width, fanout>,
) {
  spec is_valid = (old self).is_sound(old nodes, old output, no_node())
    and (old output).is_ready(old nodes)
    and (old self).is_drained()

  claim @at == 0 and @count == 0
  claim if is_valid {
    @is_sound(nodes, output, no_node())
      and @upcoming(nodes) == (old self).upcoming(old nodes)
      and output.is_ready(nodes)
      and output.spares(nodes, old output, old nodes, @whole.role)
      and output.is_like(nodes, old output, old nodes)
  }

  if @count > 0 {
    output.retire(@leaf)
    nodes.note_role(@leaf, 0, proof_only(Mark { ..nodes.mark(leaf_node(@leaf)), role: :built }))
    proof if is_valid {
      output.leaf_was_retired(old output, nodes, old nodes, @leaf, @count)
      @frames_are_kept(nodes, old nodes, @frames.size)
    }
  }

  (@at, @count) = (0, 0)
}

// Moves everything that's left, and returns whether there was anything. Unless there isn't, the
// other reader has to have run out.
pub fn Reader.finish(
  edit self,
  edit nodes: Nodes<V, width, fanout>,
  edit output: Builder<V, width, fanout>,
  other: ProofOnly<Reader<V, width, fanout>>,
) -> Bool {
  spec is_valid = (old self).is_ready(old nodes, old output)
    and (old output).is_ready(old nodes)
    and other.is_ready(old nodes, old output)
    and other.whole.role != old @whole.role
    and ((old self).next_key() is none or other.next_key() is none)

  claim @is_idle() and @whole == old @whole and @last_key() == (old self).last_key()
  claim if is_valid {
    @is_ready(nodes, output)
      and @next_key() is none
      and @has_fed(nodes, output, old nodes, old output, none)
      and other.is_ready(nodes, output)
      and every node: Node { nodes.mark(node).role != @whole.role }
  }

  has_more = @next_key() is not none
  while @count > 0 or not @frames.is_empty() {
    invariant if is_valid {
      @is_ready(nodes, output)
        and @has_fed(nodes, output, old nodes, old output, none)
        and (has_more or (@next_key() is none and output.is_like(nodes, old output, old nodes)))
    }

    if not @is_drained() { @drain(edit nodes, edit output) }
    _ = @refill(edit nodes, edit output, none)
  }

  proof if is_valid {
    other.stays_ready(nodes, output, old nodes, old output, @whole.role)
  }

  has_more
}

// Moves the rest of the open leaf.
inline fn Reader.drain(
  edit self,
  edit nodes: Nodes<V, width, fanout>,
  edit output: Builder<V, width, fanout>,
) {
  spec is_valid = (old self).is_ready(old nodes, old output)
    and (old output).is_ready(old nodes)
    and not (old self).is_drained()

  claim if is_valid {
    @is_ready(nodes, output) and @has_fed(nodes, output, old nodes, old output, none)
  }

  output.make_room(edit nodes)
  proof if is_valid { @stays_ready(nodes, output, old nodes, old output, :built) }
  spec before = output
  output.add_entries(@keys[@at..@count], @cell(@at))
  proof if is_valid { @entries_were_read(nodes, output, before, @count) }
  @at = @count
}
