// Reading, making and changing branches.

part of nodes

pub fn Nodes.child(self, branch: NodeId, index: Size) -> Subtree { @branches[branch][index] }

pub fn Nodes.children(self, branch: NodeId) -> [Subtree] {
  @branches[branch][..@branch_links[branch].count]
}

pub fn Nodes.prefetch_branch(self, branch: NodeId) { @branches.prefetch(branch) }

// Returns the index of a branch's last child whose offset is at most this one.
pub fn Nodes.search_branch(self, branch: NodeId, offset: Int) -> Size {
  spec node = Node { height: 1, id: branch }

  claim if 0 < @count(node) <= fanout {
    result < @count(node)
      and (result == 0 or unsigned(@record(node, result).key) <= unsigned(offset))
      and (result + 1 == @count(node) or unsigned(@record(node, result + 1).key) > unsigned(offset))
  }

  children = @branches[branch]
  last_where<fanout>(@branch_links[branch].count, i => {
    u64.wrap(children[i].key) <= u64.wrap(offset)
  })
}

// Makes a branch over some subtrees of one height, whose keys are in order.
pub fn Nodes.pack_branch(edit self, children: [Subtree], height: Size) -> Subtree {
  require 0 < children.size <= fanout
  spec is_valid = (old self).is_sound() and (old self).can_adopt(children, height)
  spec mark = (old self).new_branch_mark(children, height)

  claim if is_valid {
    node = Node { height: height + 1, id: result.node }
    @is_sound()
      and (old self).mark(node).role == :free
      and @mark(node) == mark
      and @has_subtree(result, height + 1)
      and @child_of(node, @count(node) - 1).id == children[children.size - 1].node
      and (every child in children {
        inner = Node { height, id: child.node }
        @mark(inner) == Mark { ..(old self).mark(inner), role: :hung }
      })
      and every other: Node {
        other == node
          or @keeps_node(old self, other)
          or (other.height == height and any child in children { child.node == other.id })
      }
  }

  branch = @new_branch(height + 1)
  packed = @set_children(branch, children, height)
  prove if is_valid {
    @suits_children(Node { height: height + 1, id: branch }, mark, 0)
  }

  @note_branch(branch, height + 1, proof_only(mark))
  packed
}

inline fn Nodes.new_branch(edit self, height: Size) -> NodeId {
  claim if (old self).is_sound() and height > 0 {
    node = Node { height, id: result }
    @is_sound()
      and @changes_only(old self, node)
      and (old self).mark(node).role == :free
      and @is_being_edited(node)
  }

  branch = @free_branches.pop() else { @add_branch() }
  @marks =
    proof_only(@marks.with_mark(Node { height, id: branch }, Mark { role: :built, is_open: true }))
  branch
}

inline fn Nodes.set_children(
  edit self,
  branch: NodeId,
  children: [Subtree],
  height: Size,
) -> Subtree {
  require 0 < children.size <= fanout
  spec node = Node { height: height + 1, id: branch }
  spec is_valid = (old self).is_sound()
    and (old self).is_being_edited(node)
    and (old self).can_adopt(children, height)

  claim result.key == children[0].key and result.node == branch
  claim result.size == children.sum(child => Int(child.size))
  claim if is_valid {
    @is_sound()
      and @count(node) == children.size
      and @total(node) == result.size
      and @has_adopted(old self, node, children, children.size)
  }

  @branch_links[branch] = Link { count: u8(children.size) }
  first = children[0].key
  var size = 0
  for i, child in children {
    invariant size == children[..i].sum(each => Int(each.size))
    invariant if is_valid {
      @is_sound() and @count(node) == children.size and @has_adopted(old self, node, children, i)
    }

    @hang(Subtree { ..child, key: child.key -% first }, height, branch, i)
    size += child.size
  }

  Subtree { key: first, node: branch, size: u32(size) }
}

fn Nodes.hang(edit self, child: Subtree, height: Size, parent: NodeId, index: Size) {
  spec branch = Node { height: height + 1, id: parent }
  spec node = Node { height, id: child.node }
  spec is_valid = (old self).is_sound() and (old self).mark(node).is_loose() and any open: Node {
    open.id == parent and open.height > 0 and (old self).is_being_edited(open)
  }

  claim if is_valid { @is_sound() }
  claim every other: Node {
    is_hung = other.id == node.id and (other.height == 0) == (height == 0)
    link = (old self).link_of(other)
    @link_of(other)
      == if is_hung {
        Link { ..link, offset: child.key, parent, index: u8(index), is_root: false }
      } else {
        link
      }
  }

  claim every id: Int { id == parent or @branches.get(id) == (old @branches).get(id) }
  claim every i: Int {
    @record(branch, i) == if i == index { child } else { (old self).record(branch, i) }
  }

  @branches[parent][index] = child
  @link(child.node, height).hang(parent, index, child.key)
}

inline fn Link.hang(edit self, parent: NodeId, index: Size, offset: Int) {
  (@offset, @parent, @index, @is_root) = (offset, parent, u8(index), false)
}

fn Nodes.add_branch(edit self) -> NodeId {
  @branches.push([Subtree {}; fanout])
  @branch_links.push(Link {})
  u32(@branches.size - 1)
}

pub fn Nodes.free_branch(edit self, branch: NodeId, height: Size) {
  spec node = Node { height, id: branch }

  claim if (old self).is_sound() and (old self).is_being_edited(node) and height > 0 {
    @is_sound() and @changes_only(old self, node) and @mark(node).role == :free
  }

  @free_branches.push(branch)
  @marks = proof_only(@marks.with_mark(node, Mark {}))
}

// Moves the children after `index` into a new branch, behind `lifted`, which is what has been split
// off the child at `index`. It returns none if that's nothing at all. `key` is the old branch's.
pub fn Nodes.split_branch(
  edit self,
  branch: NodeId,
  key: Int,
  index: Size,
  lifted: Subtree?,
  child_height: Size,
) -> Subtree? {
  spec node = Node { height: child_height + 1, id: branch }
  spec was = (old self).mark(node)
  spec kept = (old self).mark((old self).child_of(node, index))
  spec is_valid = (old self).is_sound()
    and was.role == :cut
    and was.first == key
    and (old self).is_torn(node, index, lifted)

  claim if is_valid {
    @is_sound()
      and @mark(node) == Mark {
        ..was,
        is_open: false,
        last: kept.last,
        size: was.size - (result?.size else 0),
        is_right: true,
      }
      and @link_of(node) == Link { ..(old self).link_of(node), count: u8(index + 1) }
      and @is_split(was, node, result)
      and (result is none
        or (old self).mark(Node { ..node, id: result?.node else 0 }).role == :free)
      and every other: Node {
        if other.height == child_height and (old self).is_in_tear(other, node, lifted) {
          @mark(other) == Mark { ..(old self).mark(other), role: :hung }
        } else {
          other == node
            or (other.height == node.height and other.id == result?.node)
            or @keeps_node(old self, other)
        }
      }
  }

  var moved = [Subtree {}; fanout], count = 0
  if lifted is some(part) { (moved[0], count) = (part, 1) }
  spec skipped = index + 1 - count
  for i, child in @branches[branch][index + 1..@branch_links[branch].count] {
    invariant count == i + index + 1 - skipped and (lifted is none or moved[0] == lifted)
    invariant every j in index + 1 - skipped..count {
      record = @record(node, j + skipped)
      moved[j] == Subtree { ..record, key: key +% record.key }
    }

    invariant moved[..count].sum(each => Int(each.size))
      == (lifted?.size else 0)
        + @branches[branch][index + 1..index + 1 + i].sum(each => Int(each.size))

    moved[count] = Subtree { ..child, key: key +% child.key }
    count += 1
  }

  prove if is_valid and count > 0 { @can_adopt(moved[..count], child_height) }
  @shorten(branch, child_height + 1, index, lifted?.size else 0)
  prove if is_valid and count > 0 { @can_adopt(moved[..count], child_height) }
  if count == 0 { return none }

  above = @pack_branch(moved[..count], child_height)
  @note_role(
    above.node,
    child_height + 1,
    proof_only(
      Mark { ..@mark(Node { ..node, id: above.node }), is_left: true, is_right: was.is_right }
    ),
  )
  above
}

// Drops the children after `index` from a branch, and some of the size of the one there.
inline fn Nodes.shorten(edit self, branch: NodeId, height: Size, index: Size, loss: u32) {
  spec node = Node { height, id: branch }
  spec was = (old self).mark(node)
  spec row = (old @branches).get(branch) else [Subtree {}; fanout]
  spec dropped = row[
    min(index + 1, fanout)..max(min(index + 1, fanout), min((old self).count(node), fanout))
  ].sum(each => Int(each.size))
  spec mark = Mark {
    ..was,
    is_open: false,
    last: (old self).mark((old self).child_of(node, index)).last,
    size: was.size - loss - dropped,
    is_right: true,
  }

  spec is_valid = (old self).is_sound()
    and was.role == :cut
    and was.is_open
    and (old self).can_end_at(node, index, loss)

  claim if is_valid {
    @is_sound()
      and @mark(node) == mark
      and @link_of(node) == Link { ..(old self).link_of(node), count: u8(index + 1) }
      and every other: Node {
        if (old self).is_child(other, node) and (old self).link_of(other).index <= index {
          @mark(other) == Mark { ..(old self).mark(other), role: :hung }
        } else {
          other == node or @keeps_node(old self, other)
        }
      }
  }

  @branches[branch][index].size -= loss
  @branch_links[branch].count = u8(index + 1)
  prove if is_valid {
    every other: Node { other == node or @keeps_node(old self, other) }
  }

  prove if is_valid { @is_sound() }
  prove if is_valid {
    every i in 0..index + 1 { @suits_child(node, mark, i) }
  }

  prove if is_valid { @suits_children(node, mark, 0) }
  @note_branch(branch, height, proof_only(mark))
}

// Takes a level off the top of a tree, and returns the new root, if the root has only one child or
// two grandchildren.
pub fn Nodes.lower_root(edit self, root: NodeId, height: Size) -> NodeId? {
  spec node = Node { height, id: root }
  spec was = (old self).mark(node)
  spec is_valid = (old self).is_sound()
    and (old self).has_no_open_nodes()
    and was.is_loose()
    and was.role != :root
    and height > 0

  claim if result is none { identical(self, old self) }
  claim if is_valid {
    match result {
      some(id) => @is_sound()
        and @has_no_open_nodes()
        and @replaces(old self, node, Node { height: height - 1, id })
        and @mark(Node { height: height - 1, id }).role == was.role
      none => @can_be_root(node)
    }
  }

  count = @branch_links[root].count
  left = @child(root, 0)
  if count == 1 {
    @note_open(root, height, proof_only(was.role))
    @free_branch(root, height)
    return left.node
  }

  right = @child(root, 1)
  if count > 2 or height == 1 { return none }
  if @branch_links[left.node].count > 1 or @branch_links[right.node].count > 1 { return none }
  @note_open(root, height, proof_only(was.role))
  prove if is_valid { @suits_child(node, was, 0) and @suits_child(node, was, 1) }
  @skip_child(root, height, 0)
  @skip_child(root, height, 1)
  spec lowered = Node { height: height - 1, id: root }
  spec mark = Mark { ..was, is_left: true, is_right: true }
  prove if is_valid {
    @suits_child(lowered, mark, 0) and @suits_child(lowered, mark, 1)
  }

  prove if is_valid { @suits_children(lowered, mark, 0) }
  @note_branch(root, height - 1, proof_only(mark))
  root
}

// Frees a child that has one child of its own, and puts that in its place.
fn Nodes.skip_child(edit self, branch: NodeId, height: Size, index: Size) {
  spec node = Node { height, id: branch }
  spec middle = (old self).child_of(node, index)
  spec inner = (old self).child_of(middle, 0)
  spec was = (old self).mark(middle)
  spec is_valid = (old self).is_sound()
    and (old self).is_being_edited(node)
    and height > 1
    and was.is_loose()
    and was.role != :root
    and not was.is_open
    and (old self).count(middle) == 1

  claim if is_valid {
    mark = @mark(inner)
    record = (old self).record(node, index)
    @is_sound()
      and @mark(middle).role == :free
      and (old self).mark(inner).role == :hung
      and mark == Mark { ..(old self).mark(inner), role: was.role }
      and is_within(mark, was)
      and mark.first == was.first
      and mark.last == was.last
      and mark.size == was.size
      and (was.is_left or not mark.is_left)
      and (was.is_right or not mark.is_right)
      and @link_of(inner) == Link {
        ..(old self).link_of(inner),
        offset: record.key,
        parent: branch,
        index: u8(index),
        is_root: false,
      }
      and @link_of(node) == (old self).link_of(node)
      and @mark(node) == (old self).mark(node)
      and (every i: Int {
        @record(node, i)
          == if i == index {
            Subtree { ..record, node: u32(inner.id) }
          } else {
            (old self).record(node, i)
          }
      })
      and every other: Node {
        other == node or other == middle or other == inner or @keeps_node(old self, other)
      }
  }

  child = @child(branch, index)
  @note_open(child.node, height - 1, proof_only(was.role))
  prove if is_valid { @suits_child(middle, was, 0) }
  @hang(Subtree { ..child, node: @child(child.node, 0).node }, height - 2, branch, index)
  @free_branch(child.node, height - 1)
}

// Tells the branches above a leaf that it has gained or lost entries.
pub fn Nodes.resize_path(edit self, leaf: NodeId, growth: Int) {
  spec was = (old self).mark(leaf_node(leaf))
  spec is_valid = (old self).is_editing(leaf)

  claim if is_valid { @is_editing(leaf) and @keeps_shape(old self, leaf) }
  claim every node: Node {
    @mark(node) == with_growth((old self).mark(node), was, growth)
  }

  var link = @leaf_links[leaf]
  spec var node = leaf_node(leaf)
  while not link.is_root {
    invariant if is_valid {
      link == @link_of(node)
        and overlap(@mark(node), was)
        and @is_resized_up_to(old self, was, node.height, growth)
    }

    proof if is_valid { (old self).path_goes_up(node, leaf) }
    spec node = @parent_of(node)
    edit child = @branches[link.parent][link.index]
    child.size = u32(Int(child.size) + growth)
    link = @branch_links[link.parent]
  }

  @marks = proof_only(@marks.changed((_, mark) => with_growth(mark, was, growth)))
  proof if is_valid { @path_was_resized(old self, leaf, node, growth) }
}

// Adds `delta` to a leaf's key, as when it has a new first entry, and changes the offsets in and
// above it so that no entry moves. If it's the first leaf, the tree's first key has to change too.
pub fn Nodes.rebase(edit self, leaf: NodeId, delta: Int) {
  spec was = (old self).mark(leaf_node(leaf))
  spec first = wrapped(was.first + delta)
  spec is_valid = (old self).is_editing(leaf) and (old self).can_rebase(leaf, first)

  claim if is_valid {
    @is_editing(leaf)
      and @keeps_shape(old self, leaf)
      and @link_of(leaf_node(leaf))
        == Link { ..(old self).link_of(leaf_node(leaf)), offset: @link_of(leaf_node(leaf)).offset }
      and every cell in leaf * width..leaf * width + @count(leaf_node(leaf)) {
        @distance(cell) == (old self).distance(cell) + was.first - first
      }
  }

  claim every node: Node { @mark(node) == with_first((old self).mark(node), was, first) }

  @add_to_offsets(leaf, 0 -% delta)
  proof if is_valid { (old self).nodes_nest() }
  prove if is_valid {
    every cell in 0..@lows.size {
      is_moved = leaf * width <= cell < leaf * width + @count(leaf_node(leaf))
      @distance(cell) == (old self).distance(cell) + if is_moved { was.first - first } else { 0 }
    }
  }

  var link = @leaf_links[leaf], height = 0
  spec var node = leaf_node(leaf)
  while not link.is_root {
    invariant if is_valid {
      node.height == height
        and link == Link { ..(old self).link_of(node), offset: link.offset }
        and overlap(@mark(node), was)
        and @mark(node).first == was.first
        and @is_rebased_up_to(old self, was, height, first)
    }

    proof if is_valid { (old self).path_goes_up(node, leaf) }
    spec middle = self
    spec child = node
    spec node = (old self).parent_of(node)
    if link.index > 0 {
      @nudge(link.parent, link.index, link.index + 1, height, delta)
      proof if is_valid { @nudge_rebases(middle, old self, leaf, child, first, delta) }
      break
    }

    @nudge(link.parent, 1, @branch_links[link.parent].count, height, 0 -% delta)
    proof if is_valid { @nudge_rebases(middle, old self, leaf, child, first, delta) }
    (link, height) = (@branch_links[link.parent], height + 1)
  }

  prove if is_valid {
    overlap(@mark(node), was) and (@mark(node).is_loose() or @mark(node).first < was.first)
  }

  @marks = proof_only(@marks.changed((_, mark) => with_first(mark, was, first)))
  proof if is_valid { @path_was_rebased(old self, leaf, node.height, first) }
}

// Adds `delta` to the offsets of some of a branch's children.
fn Nodes.nudge(edit self, branch: NodeId, start: Size, end: Size, height: Size, delta: Int) {
  spec node = Node { height: height + 1, id: branch }
  spec is_valid = end <= (old self).count(node) and every i in start..end {
    link = (old self).link_of((old self).child_of(node, i))
    link.parent == branch
      and link.index == i
      and (old self).mark((old self).child_of(node, i)).role == :hung
  }

  claim if is_valid { @is_nudged(old self, node, start, end, delta) }

  for index in start..end {
    invariant if is_valid { @is_nudged(old self, node, start, index, delta) }

    edit child = @branches[branch][index]
    child.key = child.key +% delta
    @link(child.node, height).offset = child.key
  }
}
