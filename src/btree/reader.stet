// Takes a tree apart from left to right. Subtrees that a merge can leave whole go straight to a
// builder, and the other leaves are opened, one at a time.
import ./builder { Builder, block }
import ./nodes { NodeId, Nodes, Subtree }
import ./tree { Tree }

// A branch that has been opened. None of its keys is above `bound`.
type Frame { branch: NodeId, key: Int, bound: Int, count: Size, next: Size = 0 }

pub type Reader<V: Owned, width, fanout> {
  // The open leaf's keys, of which those before `at` have been read. A block of the highest Int
  // follows them.
  pub readonly keys: [Int; width + block] = [0; width + block],
  pub readonly count: Size = 0,
  pub at: Size = 0,

  leaf: NodeId = 0,
  following: Int? = none,    // The first key after the open leaf.
  frames: List<Frame> = [],  // The path to it, from the root.
  tree: Tree = Tree {},
}

pub fn Reader.new() -> Reader<V, width, fanout> { Reader {} }

pub fn Reader.start(edit self, edit nodes: Nodes<V, width, fanout>, tree: Tree) {
  require not tree.is_empty()

  (@tree, @following, @at, @count) = (tree, tree.first, 0, 0)
  root = Subtree { key: tree.first, node: tree.root, size: tree.size }
  @open(edit nodes, root, tree.height, tree.last)
}

// Whether all of the open leaf has been read.
pub fn Reader.is_drained(self) -> Bool { @at == @count }

// Returns the cell of one of the open leaf's entries.
pub fn Reader.cell(self, index: Size) -> Size { Int(@leaf) * width + index }

pub fn Reader.next_key(self) -> Int? {
  if @is_drained() { @following } else { @keys[@at] }
}

// Opens the next leaf that can't be moved whole, after moving the subtrees before it, and returns
// whether there were any. `limit` is the other tree's next key, if it has one.
pub fn Reader.refill(
  edit self,
  edit nodes: Nodes<V, width, fanout>,
  edit output: Builder<V, width, fanout>,
  limit: Int?,
) -> Bool {
  require @is_drained()

  var has_moved = false
  @following = none
  @retire_leaf(edit output)
  while @is_drained() and @frames.last() is some(frame) {
    height = Int(@tree.height) - @frames.size
    var next = frame.next
    end = @movable_end(nodes, frame, limit)

    // A subtree on the left edge may have thin nodes, so it can only be moved to the left edge.
    if next < end
        and (next > 0 or frame.key != @tree.first or output.is_empty())
        and output.close_below(edit nodes, height) {
      output.add_subtrees(nodes.children(frame.branch)[next..end], frame.key, height)
      (next, has_moved) = (end, true)
    }

    if next == frame.count {
      nodes.free_branch(frame.branch, height + 1)
      @frames.pop()
    } else {
      @frames[@frames.size - 1].next = next + 1
      @open(edit nodes, child_of(nodes, frame, next), height, bound_of(nodes, frame, next))
    }
  }

  has_moved
}

// Returns the index of the first child that can't be put whole before the other tree's next key.
// One on the right edge may have thin nodes, so it can't be put before anything.
inline fn Reader.movable_end(
  self,
  nodes: Nodes<V, width, fanout>,
  frame: Frame,
  limit: Int?,
) -> Size {
  key = limit else return frame.count
  if key > frame.bound { return frame.count - Int(frame.bound == @tree.last) }
  if key <= frame.key { return 0 }

  // In a close interleaving, the answer is nearly always the next child.
  is_last = frame.next + 1 >= frame.count
  if is_last or child_of(nodes, frame, frame.next + 1).key > key { return frame.next }
  nodes.search_branch(frame.branch, key -% frame.key)
}

inline fn child_of<V: Owned, width, fanout>(
  nodes: Nodes<V, width, fanout>,
  frame: Frame,
  index: Size,
) -> Subtree {
  child = nodes.child(frame.branch, index)
  Subtree { ..child, key: frame.key +% child.key }
}

inline fn bound_of<V: Owned, width, fanout>(
  nodes: Nodes<V, width, fanout>,
  frame: Frame,
  index: Size,
) -> Int {
  if index + 1 < frame.count { child_of(nodes, frame, index + 1).key - 1 } else { frame.bound }
}

fn Reader.open(
  edit self,
  edit nodes: Nodes<V, width, fanout>,
  top: Subtree,
  height: Size,
  bound: Int,
) {
  if height > 0 {
    count = nodes.branch_links[top.node].count
    @frames.push(Frame { branch: top.node, key: top.key, bound, count })
    return
  }

  nodes.prefetch_leaf(top.node)
  nodes.unpack_keys(top.node, top.key, edit @keys)
  (@leaf, @at, @count) = (top.node, 0, top.size)
  @keys[@count..@count + block].fill(Int.max_value())
  @following = if bound == @tree.last { none } else { bound + 1 }
}

fn Reader.retire_leaf(edit self, edit output: Builder<V, width, fanout>) {
  if @count > 0 { output.retire(@leaf) }
  (@at, @count) = (0, 0)
}

// Moves everything that's left, and returns whether there was anything.
pub fn Reader.finish(
  edit self,
  edit nodes: Nodes<V, width, fanout>,
  edit output: Builder<V, width, fanout>,
) -> Bool {
  has_more = @next_key() is not none
  while @count > 0 or not @frames.is_empty() {
    output.add_entries(edit nodes, @keys[@at..@count], @cell(@at))
    @at = @count
    _ = @refill(edit nodes, edit output, none)
  }

  has_more
}
