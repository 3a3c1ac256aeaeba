// Reading, making and changing branches.

part of nodes

pub fn Nodes.child(self, branch: NodeId, index: Size) -> Subtree { @branches[branch][index] }

pub fn Nodes.children(self, branch: NodeId) -> [Subtree] {
  @branches[branch][..@branch_links[branch].count]
}

pub fn Nodes.prefetch_branch(self, branch: NodeId) { @branches.prefetch(branch) }

// Returns the index of a branch's last child whose offset is at most this one.
pub fn Nodes.search_branch(self, branch: NodeId, offset: Int) -> Size {
  spec node = Node { height: 1, id: branch }

  claim if 0 < @count(node) <= fanout {
    result < @count(node)
      and (result == 0 or unsigned(@record(node, result).key) <= unsigned(offset))
      and (result + 1 == @count(node) or unsigned(@record(node, result + 1).key) > unsigned(offset))
  }

  children = @branches[branch]
  last_where<fanout>(@branch_links[branch].count, i => {
    u64.wrap(children[i].key) <= u64.wrap(offset)
  })
}

// Makes a branch over some subtrees of one height, whose keys are in order.
pub fn Nodes.pack_branch(edit self, children: [Subtree], height: Size) -> Subtree {
  require 0 < children.size <= fanout

  branch = @free_branches.pop() else { @add_branch() }
  @branch_links[branch] = Link { count: u8(children.size) }
  first = children[0].key
  edit links = if height == 0 { @leaf_links[..] } else { @branch_links[..] }
  edit places = @branches[branch]
  var size = 0
  for i, child in children {
    offset = child.key -% first
    places[i] = Subtree { ..child, key: offset }
    links[child.node].hang(branch, i, offset)
    size += child.size
  }

  Subtree { key: first, node: branch, size: u32(size) }
}

fn Nodes.hang(edit self, child: Subtree, height: Size, parent: NodeId, index: Size) {
  @branches[parent][index] = child
  @link(child.node, height).hang(parent, index, child.key)
}

inline fn Link.hang(edit self, parent: NodeId, index: Size, offset: Int) {
  (@offset, @parent, @index, @is_root) = (offset, parent, u8(index), false)
}

fn Nodes.add_branch(edit self) -> NodeId {
  @branches.push([Subtree {}; fanout])
  @branch_links.push(Link {})
  u32(@branches.size - 1)
}

pub fn Nodes.free_branch(edit self, branch: NodeId) { @free_branches.push(branch) }

// Moves the children after `index` into a new branch, behind `lifted`, which is what has been split
// off the child at `index`. It returns none if that's nothing at all. `key` is the old branch's.
pub fn Nodes.split_branch(
  edit self,
  branch: NodeId,
  key: Int,
  index: Size,
  lifted: Subtree?,
  child_height: Size,
) -> Subtree? {
  var moved = [Subtree {}; fanout], count = 0
  if lifted is some(part) {
    @branches[branch][index].size -= part.size
    (moved[0], count) = (part, 1)
  }

  for child in @branches[branch][index + 1..@branch_links[branch].count] {
    moved[count] = Subtree { ..child, key: key +% child.key }
    count += 1
  }

  @branch_links[branch].count = u8(index + 1)
  if count == 0 { none } else { @pack_branch(moved[..count], child_height) }
}

// Takes a level off the top of a tree, and returns the new root, if the root has only one child or
// two grandchildren.
pub fn Nodes.lower_root(edit self, root: NodeId, height: Size) -> NodeId? {
  count = @branch_links[root].count
  left = @child(root, 0)
  if count == 1 {
    @free_branch(root)
    return left.node
  }

  right = @child(root, 1)
  if count > 2 or height == 1 { return none }
  if @branch_links[left.node].count > 1 or @branch_links[right.node].count > 1 { return none }
  for index, child in [left, right] {
    @hang(Subtree { ..child, node: @child(child.node, 0).node }, height - 2, root, index)
    @free_branch(child.node)
  }

  root
}

// Tells the branches above a leaf that it has gained or lost entries.
pub fn Nodes.resize_path(edit self, leaf: NodeId, growth: Int) {
  var link = @leaf_links[leaf]
  while not link.is_root {
    edit child = @branches[link.parent][link.index]
    child.size = u32(Int(child.size) + growth)
    link = @branch_links[link.parent]
  }
}

// Adds `delta` to a leaf's key, as when it has a new first entry, and changes the offsets in and
// above it so that no entry moves. If it's the first leaf, the tree's first key has to change too.
pub fn Nodes.rebase(edit self, leaf: NodeId, delta: Int) {
  @add_to_offsets(leaf, 0 -% delta)
  var link = @leaf_links[leaf], height = 0
  while not link.is_root {
    if link.index > 0 {
      return @nudge(link.parent, link.index, link.index + 1, height, delta)
    }

    @nudge(link.parent, 1, @branch_links[link.parent].count, height, 0 -% delta)
    (link, height) = (@branch_links[link.parent], height + 1)
  }
}

// Adds `delta` to the offsets of some of a branch's children.
fn Nodes.nudge(edit self, branch: NodeId, start: Size, end: Size, height: Size, delta: Int) {
  edit links = if height == 0 { @leaf_links[..] } else { @branch_links[..] }
  for edit child in @branches[branch][start..end] {
    child.key = child.key +% delta
    links[child.node].offset = child.key
  }
}
