// The nodes of B-trees, all in a few lists. A leaf holds up to `width` entries, and a branch up to
// `fanout` subtrees. Leaves and branches are numbered separately.
//
// No node holds a key. A node's key is that of its first entry, and what's in it is kept as an
// offset from that. Two keys can be further apart than an Int can say, so offsets are kept modulo
// 2^64, by the wrapping operators. Every key fits in an Int, so the sum along a path is still
// exact.

import hint

// The caller numbers the entries, and a number stays with its entry from leaf to leaf.
pub type EntryId = u32
pub type NodeId = u32

// A node, its key, and how many entries are under it. Inside a branch, the key is an offset.
pub data Subtree { key: Int = 0, node: NodeId = 0, size: u32 = 0 }

// Where a node hangs, and how full it is. Links are kept apart from their nodes, where they're
// small enough to stay in the cache.
pub data Link {
  parent: u32 = 0,  // For a root, this is the number of the tree's owner.
  index: u8 = 0,
  count: u8 = 0,
  is_root: Bool = false,
  is_wide: Bool = false,  // Whether this is a leaf whose offsets need more than 32 bits.
}

// An entry of a leaf, and the low 32 bits of its offset.
data Cell { low: u32 = 0, entry: EntryId = 0 }

pub type Nodes<width, fanout> {
  leaves: List<[Cell; width]> = [],
  highs: List<[u32; width]> = [],  // The rest of each offset. This only reaches the last wide leaf.
  branches: List<[Subtree; fanout]> = [],
  pub readonly leaf_links: List<Link> = [],
  pub readonly branch_links: List<Link> = [],
  pub readonly free_leaves: List<NodeId> = [],
  pub readonly free_branches: List<NodeId> = [],

  // Each entry's cell, as `leaf * width + index`, modulo `home_period`. Every entry that changes
  // leaves writes here at random, so a larger item would slow all the merges.
  homes: List<u32> = [],
}

const home_period = 1 << 32

pub fn Nodes.new() -> Nodes<width, fanout> { Nodes {} }

// Makes room for an entry's number, before it's first put in a leaf.
pub fn Nodes.admit(edit self, entry: EntryId) {
  while @homes.size <= entry { @homes.push(0) }
}

// Returns the leaf that an entry is in, and its index there.
pub inline fn Nodes.home(self, entry: EntryId) -> (NodeId, Size) {
  if @leaves.size > home_period / width { return @search_homes(entry, home_period) }
  home = Int(@homes[entry])
  (u32(home / width), home % width)
}

// With more cells than a home can name, this tries each of the few that it could mean.
fn Nodes.search_homes(self, entry: EntryId, period: Size) -> (NodeId, Size) {
  hint.no_inline()
  index = Int(@homes[entry]) % width
  var leaf = Int(@homes[entry]) / width
  while index >= @leaf_links[leaf].count or @leaves[leaf][index].entry != entry {
    leaf += period / width
  }

  (u32(leaf), index)
}

fn Nodes.set_homes(edit self, leaf: NodeId, start: Size, end: Size) {
  for index in start..end {
    @homes[@leaves[leaf][index].entry] = u32.wrap(Int(leaf) * width + index)
  }
}

pub fn Nodes.entry(self, leaf: NodeId, index: Size) -> EntryId { @leaves[leaf][index].entry }

pub fn Nodes.offset(self, leaf: NodeId, index: Size) -> Int {
  low = Int(@leaves[leaf][index].low)
  if @leaf_links[leaf].is_wide { low | (Int(@highs[leaf][index]) <<% 32) } else { low }
}

pub fn Nodes.child(self, branch: NodeId, index: Size) -> Subtree { @branches[branch][index] }

// A leaf's height is 0.
fn Nodes.link(self, node: NodeId, height: Size) -> edit Link {
  if height == 0 { @leaf_links[node] } else { @branch_links[node] }
}

pub fn Nodes.make_root(edit self, node: NodeId, height: Size, owner: u32) {
  edit link = @link(node, height)
  link.parent = owner
  link.is_root = true
}

fn is_narrow(offset: Int) -> Bool { 0 <= offset < 1 << 32 }

// Makes a leaf of some entries, whose keys are in order.
pub fn Nodes.pack_leaf(edit self, keys: [Int], entries: [EntryId]) -> Subtree {
  require 0 < keys.size <= width, entries.size == keys.size

  leaf = @free_leaves.pop() else { @add_leaf() }
  first = keys[0]
  is_wide = not is_narrow(keys[keys.size - 1] -% first)
  @leaf_links[leaf] = Link { count: u8(keys.size), is_wide }
  edit cells = @leaves[leaf]
  for i, key in keys {
    cells[i] = Cell { low: u32.wrap(key -% first), entry: entries[i] }
  }

  if is_wide {
    @highs.grow_to(Int(leaf) + 1, [0; width])
    for i, key in keys { @highs[leaf][i] = u32.wrap((key -% first) >> 32) }
  }

  @set_homes(leaf, 0, keys.size)
  Subtree { key: first, node: leaf, size: u32(keys.size) }
}

fn Nodes.add_leaf(edit self) -> NodeId {
  @leaves.push([Cell {}; width])
  @leaf_links.push(Link {})
  u32(@leaves.size - 1)
}

// Copies a leaf's keys and entries to the start of two slices, and returns how many there are.
pub fn Nodes.unpack_leaf(self, leaf: Subtree, edit keys: [Int], edit entries: [EntryId]) -> Size {
  require keys.size >= width, entries.size >= width

  for i, cell in @leaves[leaf.node] {
    keys[i] = leaf.key +% Int(cell.low)
    entries[i] = cell.entry
  }

  if @leaf_links[leaf.node].is_wide {
    for i, high in @highs[leaf.node] { keys[i] = keys[i] +% (Int(high) <<% 32) }
  }

  leaf.size
}

// Whether a leaf can take another entry, and hold this offset.
pub fn Nodes.has_room(self, leaf: NodeId, offset: Int) -> Bool {
  link = @leaf_links[leaf]
  link.count < width and (link.is_wide or is_narrow(offset))
}

// Adds an entry to a leaf that has room for it. The branches above aren't told.
pub fn Nodes.insert_cell(edit self, leaf: NodeId, index: Size, offset: Int, entry: EntryId) {
  count = Int(@leaf_links[leaf].count)
  if index < count { @move_cells(leaf, index, index + 1, count - index) }
  @leaves[leaf][index].entry = entry
  @set_offset(leaf, index, offset)
  @leaf_links[leaf].count += 1
  @set_homes(leaf, index, count + 1)
}

// Takes an entry out of a leaf. The branches above aren't told.
pub fn Nodes.remove_cell(edit self, leaf: NodeId, index: Size) {
  @leaf_links[leaf].count -= 1
  count = Int(@leaf_links[leaf].count)
  @move_cells(leaf, index + 1, index, count - index)
  @set_homes(leaf, index, count)
}

fn Nodes.move_cells(edit self, leaf: NodeId, from: Size, to: Size, count: Size) {
  @leaves[leaf].copy_items(from, to, count)
  if @leaf_links[leaf].is_wide { @highs[leaf].copy_items(from, to, count) }
}

fn Nodes.set_offset(edit self, leaf: NodeId, index: Size, offset: Int) {
  @leaves[leaf][index].low = u32.wrap(offset)
  if @leaf_links[leaf].is_wide { @highs[leaf][index] = u32.wrap(offset >> 32) }
}

// Puts an entry that's in no leaf in the place of one that is.
pub fn Nodes.substitute(edit self, leaving: EntryId, arriving: EntryId) {
  (leaf, index) = @home(leaving)
  @leaves[leaf][index].entry = arriving
  @homes[arriving] = @homes[leaving]
}

// Tells the branches above a leaf that it has gained or lost entries.
pub fn Nodes.resize_path(edit self, leaf: NodeId, growth: Int) {
  var link = @leaf_links[leaf]
  while not link.is_root {
    edit child = @branches[link.parent][link.index]
    child.size = u32(Int(child.size) + growth)
    link = @branch_links[link.parent]
  }
}

// Adds `delta` to a leaf's key, as when it has a new first entry, and changes the offsets in and
// above it so that no entry moves. If it's the first leaf, the tree's first key has to change too.
pub fn Nodes.rebase(edit self, leaf: NodeId, delta: Int) {
  var link = @leaf_links[leaf]
  for index in 0..Int(link.count) { @set_offset(leaf, index, @offset(leaf, index) -% delta) }
  while not link.is_root {
    edit children = @branches[link.parent]
    if link.index > 0 {
      children[link.index].key = children[link.index].key +% delta
      return
    }

    link = @branch_links[link.parent]
    for edit sibling in children[1..link.count] { sibling.key = sibling.key -% delta }
  }
}

// Moves a leaf's entries from `start` on into a new leaf, which it returns. `key` is the old
// leaf's.
pub fn Nodes.split_leaf(edit self, leaf: NodeId, key: Int, start: Size) -> Subtree {
  require 0 < start < @leaf_links[leaf].count

  var keys = [0; width], entries = [u32(0); width]
  count = @leaf_links[leaf].count
  _ = @unpack_leaf(Subtree { key, node: leaf, size: count }, edit keys, edit entries)
  @leaf_links[leaf].count = u8(start)
  @pack_leaf(keys[start..count], entries[start..count])
}

pub fn Nodes.free_leaf(edit self, leaf: NodeId) {
  @leaf_links[leaf].count = 0
  @free_leaves.push(leaf)
}

// Makes a branch over some subtrees of one height, whose keys are in order.
pub fn Nodes.pack_branch(edit self, children: [Subtree], height: Size) -> Subtree {
  require 0 < children.size <= fanout

  branch = @free_branches.pop() else { @add_branch() }
  @branch_links[branch] = Link { count: u8(children.size) }
  first = children[0].key
  var size: u32 = 0
  for i, child in children {
    @branches[branch][i] = Subtree { ..child, key: child.key -% first }
    @hang(child.node, height, branch, i)
    size += child.size
  }

  Subtree { key: first, node: branch, size }
}

fn Nodes.hang(edit self, node: NodeId, height: Size, parent: NodeId, index: Size) {
  edit link = @link(node, height)
  link.parent = parent
  link.index = u8(index)
  link.is_root = false
}

fn Nodes.add_branch(edit self) -> NodeId {
  @branches.push([Subtree {}; fanout])
  @branch_links.push(Link {})
  u32(@branches.size - 1)
}

// Moves the children after `index` into a new branch, behind `lifted`, which is what has been split
// off the child at `index`. It returns none if that's nothing at all. `key` is the old branch's.
pub fn Nodes.split_branch(
  edit self,
  branch: NodeId,
  key: Int,
  index: Size,
  lifted: Subtree?,
  child_height: Size,
) -> Subtree? {
  var moved = [Subtree {}; fanout], count = 0
  if lifted is some(part) {
    @branches[branch][index].size -= part.size
    (moved[0], count) = (part, 1)
  }

  for child in @branches[branch][index + 1..@branch_links[branch].count] {
    moved[count] = Subtree { ..child, key: key +% child.key }
    count += 1
  }

  @branch_links[branch].count = u8(index + 1)
  if count == 0 { none } else { @pack_branch(moved[..count], child_height) }
}

pub fn Nodes.free_branch(edit self, branch: NodeId) { @free_branches.push(branch) }

// Takes a level off the top of a tree, and returns the new root, if the root has only one child or
// two grandchildren.
pub fn Nodes.lower_root(edit self, root: NodeId, height: Size) -> NodeId? {
  count = @branch_links[root].count
  left = @child(root, 0)
  if count == 1 {
    @free_branch(root)
    return left.node
  }

  right = @child(root, 1)
  if count > 2 or height == 1 { return none }
  if @branch_links[left.node].count > 1 or @branch_links[right.node].count > 1 { return none }
  for index, child in [left, right] {
    grandchild = @child(child.node, 0).node
    @branches[root][index].node = grandchild
    @hang(grandchild, height - 2, root, index)
    @free_branch(child.node)
  }

  root
}

// Returns the owner of the tree that an entry is in, and the entry's offset from its first key.
pub inline fn Nodes.locate(self, entry: EntryId) -> (u32, Int) {
  (leaf, index) = @home(entry)
  var link = @leaf_links[leaf], offset = @offset(leaf, index)
  while not link.is_root {
    offset = offset +% @branches[link.parent][link.index].key
    link = @branch_links[link.parent]
  }

  (link.parent, offset)
}

// Returns the index of a leaf's last entry whose offset is at most this one.
pub fn Nodes.search_leaf(self, leaf: NodeId, offset: Int) -> Size {
  @leaves.prefetch(leaf)
  link = @leaf_links[leaf]
  sought = u64.wrap(offset)
  if link.is_wide {
    return last_where<width>(link.count, i => u64.wrap(@offset(leaf, i)) <= sought)
  }

  cells = @leaves[leaf]
  last_where<width>(link.count, i => u64(cells[i].low) <= sought)
}

// Returns the index of a branch's last child whose offset is at most this one.
pub fn Nodes.search_branch(self, branch: NodeId, offset: Int) -> Size {
  @branches.prefetch(branch)
  children = @branches[branch]
  last_where<fanout>(@branch_links[branch].count, i => {
    u64.wrap(children[i].key) <= u64.wrap(offset)
  })
}

// Returns the last index below `count` that passes a test, which 0 does. It's a binary search with
// no branch that depends on the data. The capacity is a power of two.
inline fn last_where<capacity>(count: Size, passes: fn(Int) -> Bool) -> Size {
  var found = 0, stride = capacity / 2
  while stride > 0 {
    probe = found + stride
    found += stride * Int((probe < count) & passes(probe))
    stride /= 2
  }

  found
}
