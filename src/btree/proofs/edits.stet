// What the calls that change nodes need, and what they leave alone. The functions here change only
// the chart, so they do nothing at run time.

part of nodes

pub spec fn Nodes.keeps_node(self, before: Nodes<V, width, fanout>, node: Node) -> Bool {
  @mark(node) == before.mark(node)
    and (@mark(node).role == :free
      or (@link_of(node) == before.link_of(node)
        and (node.height == 0 or @branches.get(node.id) == before.branches.get(node.id))))
}

pub spec fn Nodes.changes_only(self, before: Nodes<V, width, fanout>, changed: Node) -> Bool {
  every node: Node { node == changed or @keeps_node(before, node) }
}

// Whether every cell has what it had.
pub spec fn Nodes.keeps_cells(self, before: Nodes<V, width, fanout>) -> Bool {
  @keeps_entries(before) and every cell: Int { @entry_at(cell) == before.entry_at(cell) }
}

// Whether a subtree is loose, and has the key and the size that it says.
pub spec fn Nodes.has_subtree(self, subtree: Subtree, height: Int) -> Bool {
  mark = @mark(Node { height, id: subtree.node })
  mark.is_loose() and not mark.is_open and mark.first == subtree.key and mark.size == subtree.size
}

pub spec fn Nodes.is_being_edited(self, node: Node) -> Bool {
  @mark(node).is_loose() and @mark(node).is_open
}

pub spec fn Nodes.is_emptied(self, leaf: Int) -> Bool {
  every cell in leaf * width..(leaf + 1) * width { @entry_at(cell) is none }
}

// Whether an item is in a cell, with this value.
pub spec fn Nodes.holds(self, item: Item<V>) -> Bool {
  @items.get(@cell(item.entry)) is some(some(found)) and identical(found, item)
}

// Whether one entry has been put in a cell or taken out, and nothing has happened to the others.
pub spec fn Nodes.keeps_others(self, before: Nodes<V, width, fanout>, changed: EntryId) -> Bool {
  @labels == before.labels
    and @slots.has_handles_of(before.slots)
    and every entry: EntryId { entry == changed or @keeps_item(before, entry) }
}

pub spec fn Nodes.can_place(self, entry: EntryId) -> Bool {
  @slots.is_live(entry) and not @is_placed(entry)
}

pub spec fn are_rising(keys: [Int]) -> Bool {
  every j in 0..keys.size {
    every i in 0..j { keys[i] < keys[j] }
  }
}

// Whether a leaf is being filled, and these cells of open leaves have entries for it with these
// keys. Any entries that it has already are among them, and none would go to a lower cell.
pub spec fn Nodes.can_pack(self, leaf: Int, keys: [Int], sources: [Int]) -> Bool {
  @is_being_edited(leaf_node(leaf))
    and sources.size == keys.size > 0
    and are_rising(keys)
    and (every i, cell in sources {
      @entry_at(cell) is some(entry)
        and @label(entry).key == keys[i]
        and @label(entry).owner == @owner_at(sources[0])
        and @mark(@leaf_at(cell)).is_open
        and (cell / width != leaf or cell % width <= i)
    })
    and every cell in leaf * width..(leaf + 1) * width {
      @entry_at(cell) is none or sources.has(cell)
    }
}

pub spec fn Nodes.owner_at(self, cell: Int) -> u32 { @label(@entry_at(cell) else 0).owner }

// The mark of a leaf that has just been made.
pub spec fn new_leaf_mark<width>(first: Int, last: Int, size: Int, owner: u32) -> Mark {
  Mark { role: :built, first, last, size, owner, is_right: 8 * size < 3 * width }
}

// Whether a leaf's entries are in its first cells and in order, with the keys that this mark gives.
pub spec fn Nodes.has_cells_for(self, leaf: Node, mark: Mark) -> Bool {
  start = leaf.id * width
  end = start + @count(leaf)
  0 < @count(leaf) <= width
    and (every cell in start..end {
      @entry_at(cell) is some(entry) and belongs(@label(entry), mark, @distance(cell))
    })
    and (every cell in end..start + width { @entry_at(cell) is none })
    and every b in start..end {
      every a in start..b { @distance(a) < @distance(b) }
    }
}

// What soundness says of one leaf. `skipped` is the leaf that's partway through an edit, or
// `no_leaf`.
pub proof fn Nodes.look_at_leaf(self, leaf: Node, skipped: Int) {
  require @is_sound_but(skipped), leaf.height == 0, @mark(leaf).is_whole()
  claim @has_cells_for(leaf, @mark(leaf)) and (leaf.id == skipped or @is_exact(leaf))
}

// Whether a leaf is all that this mark would need it to be.
spec fn Nodes.suits_leaf(self, leaf: Node, mark: Mark) -> Bool {
  mark.is_loose()
    and not mark.is_open
    and mark.size == @count(leaf)
    and (mark.is_left or mark.is_right or not @is_thin(leaf))
    and @distance(leaf.id * width) == 0
    and @distance(leaf.id * width + @count(leaf) - 1) == mark.last - mark.first
    and @has_cells_for(leaf, mark)
}

// Notes that an open leaf is finished.
fn Nodes.note_leaf(edit self, leaf: NodeId, mark: ProofOnly<Mark>) {
  spec node = leaf_node(leaf)

  claim if (old self).is_sound()
      and (old self).is_being_edited(node)
      and (old self).suits_leaf(node, mark) {
    @is_sound()
  }

  claim @changes_only(old self, node) and @mark(node) == mark

  @marks = proof_only(@marks.with_mark(node, mark))
}

// Whether a node is one of a branch's children.
pub spec fn Nodes.hangs_from(self, node: Node, branch: Node) -> Bool {
  @mark(node).role == :hung and @parent_of(node) == branch
}

// Whether a child is loose, but is still linked and placed as it has to be under this mark.
pub spec fn Nodes.suits_child(self, branch: Node, mark: Mark, index: Int) -> Bool {
  inner = @mark(@child_of(branch, index))
  is_last = index == @count(branch) - 1
  @starts_well(branch, mark, index)
    and inner.size == @record(branch, index).size
    and (not is_last or inner.last == mark.last)
    and (not inner.is_right or (mark.is_right and is_last))
}

// The part of that which is still true once the end of the child has been split off.
spec fn Nodes.starts_well(self, branch: Node, mark: Mark, index: Int) -> Bool {
  child = @child_of(branch, index)
  inner = @mark(child)
  link = @link_of(child)
  inner.is_loose()
    and link.parent == branch.id
    and link.index == index
    and not link.is_root
    and link.offset == @record(branch, index).key
    and unsigned(link.offset) == inner.first - mark.first
    and is_within(inner, mark)
    and (index > 0 or inner.first == mark.first)
    and (not inner.is_left or (mark.is_left and index == 0))
}

// The same, for all of a branch's children from `start` on, which are also in order.
pub spec fn Nodes.suits_children(self, branch: Node, mark: Mark, start: Int) -> Bool {
  branch.height > 0
    and 0 < @count(branch) <= fanout
    and mark.size == @total(branch)
    and (every i in start..@count(branch) { @suits_child(branch, mark, i) })
    and every j in start..@count(branch) {
      every i in start..j {
        @mark(@child_of(branch, i)).last < @mark(@child_of(branch, j)).first
      }
    }
}

// Notes that a node is about to be taken apart. Its children, and it too if it's loose, get a role.
pub fn Nodes.note_open(edit self, id: NodeId, height: Size, role: ProofOnly<Role>) {
  spec node = Node { height, id }
  spec was = (old self).mark(node)

  claim if (old self).is_sound()
      and was.is_whole()
      and role != :free
      and role != :hung
      and (role != :root or height == 0) {
    @is_sound() and (height == 0 or @suits_children(node, was, 0))
  }

  claim if was.role != :free {
    every other: Node {
      @mark(other) == (old self).opened(other, (old self).mark(other), node, role)
    }
  }

  @marks = proof_only(@marks.changed((other, mark) => @opened(other, mark, node, role)))
}

pub spec fn Nodes.opened(self, other: Node, mark: Mark, node: Node, role: Role) -> Mark {
  if other == node {
    return Mark { ..mark, role: if mark.role == :hung { :hung } else { role }, is_open: true }
  }

  if @hangs_from(other, node) { Mark { ..mark, role } } else { mark }
}

// Notes that an open branch is finished, so that its children hang from it. It may be new, or have
// had another height.
fn Nodes.note_branch(edit self, id: NodeId, height: Size, mark: ProofOnly<Mark>) {
  spec node = Node { height, id }
  spec is_valid = (old self).is_sound()
    and (old self).is_spare(id)
    and (old self).suits_children(node, mark, 0)
    and mark.is_loose()
    and mark.role != :root
    and not mark.is_open
    and (mark.is_left or mark.is_right or not (old self).is_thin(node))
    and every i in 0..(old self).count(node) {
      height == 1 or (old self).record(node, i).node != id
    }

  claim if is_valid { @is_sound() }
  claim every other: Node {
    @mark(other)
      == if other == node { mark } else { (old self).adopted(other, (old self).mark(other), node) }
  }

  prove if is_valid {
    @suits_child(node, mark, 0) and @suits_child(node, mark, @count(node) - 1)
  }

  @marks =
    proof_only(@marks.changed((other, was) => @adopted(other, was, node)).with_mark(node, mark))
  prove if is_valid {
    every i in 0..@count(node) {
      @mark(@child_of(node, i)) == Mark { ..(old self).mark(@child_of(node, i)), role: :hung }
    }
  }

  prove if is_valid {
    every other: Node {
      if other != node and other.height > 0 and @mark(other).is_whole() {
        (old self).mark(other).is_whole() and every i in 0..@count(other) {
          @mark(@child_of(other, i)) == (old self).mark(@child_of(other, i))
        }
      }
    }
  }
}

spec fn Nodes.adopted(self, other: Node, mark: Mark, branch: Node) -> Mark {
  if mark.role == :free { return mark }
  if other.height > 0 and other.id == branch.id { return Mark {} }
  if @is_child(other, branch) { Mark { ..mark, role: :hung } } else { mark }
}

// Whether a node's link and a branch's record point at each other, whatever the chart says.
pub spec fn Nodes.is_child(self, node: Node, branch: Node) -> Bool {
  index = @link_of(node).index
  index < @count(branch) and @child_of(branch, index) == node
}

// Whether a branch can be written over: it isn't free, and it's in no tree.
spec fn Nodes.is_spare(self, id: NodeId) -> Bool {
  id < @branches.size and (every free in @free_branches { free != id }) and every node: Node {
    if node.height > 0 and node.id == id { @mark(node).role == :free or @is_being_edited(node) }
  }
}

// Whether some loose subtrees could be the children of one branch.
pub spec fn Nodes.can_adopt(self, children: [Subtree], height: Int) -> Bool {
  children.size > 0
    and (every i, child in children {
      mark = @mark(Node { height, id: child.node })
      @has_subtree(child, height)
        and mark.role != :root
        and mark.owner == @mark(Node { height, id: children[0].node }).owner
        and (not mark.is_left or i == 0)
        and (not mark.is_right or i == children.size - 1)
    })
    and every j in 0..children.size {
      every i in 0..j {
        @mark(Node { height, id: children[i].node }).last < children[j].key
      }
    }
}

// The mark of a branch that has just been made over some children.
pub spec fn Nodes.new_branch_mark(self, children: [Subtree], height: Int) -> Mark {
  first = @mark(Node { height, id: children.first()?.node else 0 })
  last = @mark(Node { height, id: children.last()?.node else 0 })
  Mark {
    ..first,
    last: last.last,
    size: children.sum(child => Int(child.size)),
    is_guest: false,
    is_right: last.is_right or 8 * children.size < 3 * fanout,
  }
}

// Whether a node is out of the trees, or is being taken apart.
pub spec fn Mark.is_held(self) -> Bool { @role != :free and (@role != :hung or @is_open) }

// Whether a node is as it was, if it's held now or was before.
pub spec fn Nodes.keeps_if_held(self, before: Nodes<V, width, fanout>, node: Node) -> Bool {
  if @mark(node).is_held() or before.mark(node).is_held() { @keeps_node(before, node) }
}

pub spec fn Nodes.has_no_open_nodes(self) -> Bool {
  every node: Node { @mark(node).role == :free or not @mark(node).is_open }
}

// Whether each loose node is a root or has this role, and neither a root nor what hangs is open.
pub spec fn Nodes.has_only_roles(self, role: Role) -> Bool {
  every node: Node {
    mark = @mark(node)
    if mark.role == :root or mark.role == :hung {
      not mark.is_open
    } else {
      mark.role == :free or mark.role == role
    }
  }
}

// Whether a loose node has taken another's place, with all that was under it.
pub spec fn Nodes.replaces(self, before: Nodes<V, width, fanout>, gone: Node, node: Node) -> Bool {
  (was, mark) = (before.mark(gone), @mark(node))
  mark.is_loose()
    and not mark.is_open
    and mark.first == was.first
    and mark.last == was.last
    and mark.size == was.size
    and mark.owner == was.owner
    and (node == gone or not (@mark(gone).is_held() or before.mark(node).is_held()))
    and every other: Node {
      other == gone or other == node or @keeps_if_held(before, other)
    }
}

// Gives a loose node another role, or says that it's on other edges.
pub fn Nodes.note_role(edit self, id: NodeId, height: Size, mark: ProofOnly<Mark>) {
  spec node = Node { height, id }
  spec was = (old self).mark(node)
  spec is_valid = (old self).is_sound()
    and was.is_loose()
    and mark.is_loose()
    and (mark.role != :root or (old self).can_be_root(node))
    and mark == Mark {
      ..was,
      role: mark.role,
      is_left: mark.is_left or was.is_left,
      is_right: mark.is_right,
    }
    and (mark.is_right
      or not was.is_right
      or (height > 0
        and mark.is_left
        and not (old self).mark((old self).child_of(node, (old self).count(node) - 1)).is_right))

  claim if is_valid { @is_sound() }
  claim @changes_only(old self, node) and @mark(node) == mark

  @marks = proof_only(@marks.with_mark(node, mark))
}

// A node has at least one entry under it.
pub proof fn Nodes.size_is_positive(self, node: Node) {
  require @is_sound(), @has_no_open_nodes(), @mark(node).role != :free
  decreases node.height
  claim @mark(node).size > 0

  if node.height > 0 { @size_is_positive(@child_of(node, 0)) }
}

// Whether a branch and its first few children point at each other, and no other node has changed.
spec fn Nodes.has_adopted(
  self,
  before: Nodes<V, width, fanout>,
  branch: Node,
  children: [Subtree],
  count: Int,
) -> Bool {
  (every i, child in children {
    node = Node { height: branch.height - 1, id: child.node }
    offset = child.key -% children[0].key
    if i < count {
      @record(branch, i) == Subtree { ..child, key: offset }
        and @link_of(node).offset == offset
        and @link_of(node).parent == branch.id
        and @link_of(node).index == i
        and not @link_of(node).is_root
    }
  })
    and every other: Node {
      other == branch
        or @keeps_node(before, other)
        or (other.height == branch.height - 1 and any child in children { child.node == other.id })
    }
}

// Whether an open branch would be sound if it ended at a child that has lost this many
// entries.
spec fn Nodes.can_end_at(self, branch: Node, index: Int, loss: Int) -> Bool {
  mark = @mark(branch)
  branch.height > 0
    and 0 <= index < @count(branch) <= fanout
    and mark.size == @total(branch)
    and (every i in 0..@count(branch) { i == index or @suits_child(branch, mark, i) })
    and @starts_well(branch, mark, index)
    and @mark(@child_of(branch, index)).size + loss == @record(branch, index).size
    and every j in 0..@count(branch) {
      every i in 0..j {
        @mark(@child_of(branch, i)).last < @mark(@child_of(branch, j)).first
      }
    }
}

// Whether a node that had this mark has been split into itself and what's lifted, if that's
// anything.
pub spec fn Nodes.is_split(self, was: Mark, node: Node, lifted: Subtree?) -> Bool {
  kept = @mark(node)
  part = lifted else return kept.last == was.last
  mark = @mark(Node { ..node, id: part.node })
  @has_subtree(part, node.height)
    and mark.role == kept.role
    and mark.owner == was.owner
    and kept.last < mark.first
    and mark.last == was.last
    and mark.is_right == was.is_right
}

// Whether a split has come up as far as an open branch, by way of one of its children.
pub spec fn Nodes.is_torn(self, branch: Node, index: Int, lifted: Subtree?) -> Bool {
  mark = @mark(branch)
  child = @child_of(branch, index)
  is_last = index == @count(branch) - 1
  end = @mark(Node { ..child, id: lifted?.node else child.id })
  mark.is_open
    and mark.role != :free
    and @can_end_at(branch, index, lifted?.size else 0)
    and (every i in 0..@count(branch) {
      @mark(@child_of(branch, i)).role == :cut and not @mark(@child_of(branch, i)).is_open
    })
    and (if is_last {
      end.last == mark.last
    } else {
      end.last < @mark(@child_of(branch, index + 1)).first
    })
    and if lifted is some(part) {
      @has_subtree(part, child.height)
        and end.role == :cut
        and end.owner == mark.owner
        and @mark(child).last < end.first
        and (not end.is_right or (mark.is_right and is_last))
    }
}

// Whether a node is one of a torn branch's children, or has been split off one.
pub spec fn Nodes.is_in_tear(self, node: Node, branch: Node, lifted: Subtree?) -> Bool {
  @is_child(node, branch) or (node.height == branch.height - 1 and node.id == lifted?.node)
}

// Opens a node's parent, if it has one, so that the node can be split.
pub fn Nodes.note_parent_open(edit self, node: ProofOnly<Node>) {
  spec parent = (old self).parent_of(node)
  spec is_hung = (old self).mark(node).role == :hung

  claim if (old self).is_sound() {
    @is_sound()
      and (not is_hung or (@suits_children(parent, @mark(parent), 0) and @is_child(node, parent)))
      and every other: Node {
        was = (old self).mark(other)
        @mark(other) == if is_hung { (old self).opened(other, was, parent, :cut) } else { was }
      }
  }

  claim if (old self).is_sound() and is_hung {
    every i in 0..@count(parent) { (old self).hangs_from(@child_of(parent, i), parent) }
  }

  @marks = proof_only(
    if is_hung {
      @marks.changed((other, mark) => @opened(other, mark, parent, :cut))
    } else {
      @marks
    }
  )
}

// Splitting a child of an open branch tears that branch.
pub proof fn Nodes.tear_moves_up(
  self,
  before: Nodes<V, width, fanout>,
  node: Node,
  lifted: Subtree?,
) {
  spec branch = before.parent_of(node)
  spec was = before.mark(node)
  spec mark = @mark(node)

  require before.mark(branch).is_open,
    before.mark(branch).role != :free,
    @keeps_node(before, branch)
  require before.suits_children(branch, before.mark(branch), 0), before.is_child(node, branch)
  require every i in 0..before.count(branch) {
    child = before.child_of(branch, i)
    child == node
      or (@keeps_node(before, child) and @mark(child).role == :cut and not @mark(child).is_open)
  }

  require @link_of(node) == Link { ..before.link_of(node), count: @link_of(node).count }
  require mark == Mark {
    ..was,
    is_open: false,
    last: mark.last,
    size: was.size - (lifted?.size else 0),
    is_right: mark.is_right,
  }

  require mark.role == :cut, mark.last <= was.last, @is_split(was, node, lifted)

  claim @is_torn(branch, before.link_of(node).index, lifted)
}

// Whether a split of the tree under `top` has got as far up as `node`, and has touched no other
// tree.
pub spec fn Nodes.is_split_up_to(
  self,
  start: Nodes<V, width, fanout>,
  top: Node,
  node: Node,
  lifted: Subtree?,
) -> Bool {
  parent = @parent_of(node)
  is_done = node.height == top.height
  was = start.mark(node)
  mark = @mark(node)
  @is_sound()
    and mark.role == :cut
    and not mark.is_open
    and mark.first == was.first
    and mark.owner == was.owner
    and mark.size + (lifted?.size else 0) == was.size
    and @is_split(was, node, lifted)
    and (if is_done {
      node == top
    } else {
      was.role == :hung
        and parent == start.parent_of(node)
        and @is_torn(parent, @link_of(node).index, lifted)
        and @is_child(node, parent)
    })
    and @is_open_above(start, top, node)
    and (every other: Node {
      if other != top and (@mark(other).role == :root or start.mark(other).role == :root) {
        @keeps_node(start, other)
      }
    })
    and every other: Node {
      if @mark(other).is_held() and @mark(other).role != :root {
        other == top
          or other == node
          or (other.height == node.height and other.id == lifted?.node)
          or (not is_done and (other == parent or @is_child(other, parent)))
      }
    }
}

// Whether what's higher than a node is as it was, except that its parent is open and the root is
// cut.
pub spec fn Nodes.is_open_above(
  self,
  start: Nodes<V, width, fanout>,
  top: Node,
  node: Node,
) -> Bool {
  every other: Node {
    was = start.mark(other)
    if other.height > node.height and was.role != :free {
      role: Role = if other == top { :cut } else { was.role }
      is_open = node != top and other == start.parent_of(node)
      @mark(other) == Mark { ..was, role, is_open } and @link_of(other) == start.link_of(other)
    }
  }
}

// Whether some of an open branch's children have gone to the builder, and no other node has
// changed.
pub spec fn Nodes.has_handed_over(
  self,
  before: Nodes<V, width, fanout>,
  branch: Node,
  start: Int,
  end: Int,
) -> Bool {
  @leaf_links == before.leaf_links
    and @branch_links == before.branch_links
    and @branches == before.branches
    and every node: Node {
      @mark(node) == before.handed_over(node, before.mark(node), branch, start, end)
    }
}

spec fn Nodes.handed_over(
  self,
  node: Node,
  mark: Mark,
  branch: Node,
  start: Int,
  end: Int,
) -> Mark {
  is_moved = mark.is_loose() and @is_child(node, branch) and start <= @link_of(node).index < end
  if is_moved { Mark { ..mark, role: :built } } else { mark }
}

pub fn Nodes.note_handed_over(edit self, branch: ProofOnly<Node>, start: Size, end: Size) {
  claim @has_handed_over(old self, branch, start, end)
  claim if (old self).is_sound() { @is_sound() }

  @marks = proof_only(@marks.changed((node, mark) => @handed_over(node, mark, branch, start, end)))
}
