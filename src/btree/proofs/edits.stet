// What the calls that change nodes need, and what they leave alone. The functions here change only
// the chart, so they do nothing at run time.

part of nodes

pub spec fn Nodes.keeps_node(self, before: Nodes<V, width, fanout>, node: Node) -> Bool {
  @mark(node) == before.mark(node)
    and (@mark(node).role == :free
      or (@link_of(node) == before.link_of(node)
        and (node.height == 0 or @branches.get(node.id) == before.branches.get(node.id))))
}

pub spec fn Nodes.changes_only(self, before: Nodes<V, width, fanout>, changed: Node) -> Bool {
  every node: Node { node == changed or @keeps_node(before, node) }
}

// Whether every cell has what it had.
pub spec fn Nodes.keeps_cells(self, before: Nodes<V, width, fanout>) -> Bool {
  @keeps_entries(before) and every cell: Int { @entry_at(cell) == before.entry_at(cell) }
}

// Whether a subtree is loose, and has the key and the size that it says.
pub spec fn Nodes.has_subtree(self, subtree: Subtree, height: Int) -> Bool {
  mark = @mark(Node { height, id: subtree.node })
  mark.is_loose() and not mark.is_open and mark.first == subtree.key and mark.size == subtree.size
}

pub spec fn Nodes.is_being_edited(self, node: Node) -> Bool {
  @mark(node).is_loose() and @mark(node).is_open
}

pub spec fn Nodes.is_emptied(self, leaf: Int) -> Bool {
  every cell in leaf * width..(leaf + 1) * width { @entry_at(cell) is none }
}

// Whether an item is in a cell, with this value.
pub spec fn Nodes.holds(self, item: Item<V>) -> Bool {
  @items.get(@cell(item.entry)) is some(some(found)) and identical(found, item)
}

// Whether one entry has been put in a cell or taken out, and nothing has happened to the others.
pub spec fn Nodes.keeps_others(self, before: Nodes<V, width, fanout>, changed: EntryId) -> Bool {
  @labels == before.labels
    and @slots.has_handles_of(before.slots)
    and every entry: EntryId { entry == changed or @keeps_item(before, entry) }
}

pub spec fn Nodes.can_place(self, entry: EntryId) -> Bool {
  @slots.is_live(entry) and not @is_placed(entry)
}

pub spec fn are_rising(keys: [Int]) -> Bool {
  every j in 0..keys.size {
    every i in 0..j { keys[i] < keys[j] }
  }
}

// Whether a leaf is being filled, and these cells of open leaves have entries for it with these
// keys. Any entries that it has already are among them, and none would go to a lower cell.
pub spec fn Nodes.can_pack(self, leaf: Int, keys: [Int], sources: [Int]) -> Bool {
  @is_being_edited(leaf_node(leaf))
    and sources.size == keys.size > 0
    and are_rising(keys)
    and (every i, cell in sources {
      @entry_at(cell) is some(entry)
        and @label(entry).key == keys[i]
        and @label(entry).owner == @owner_at(sources[0])
        and @mark(@leaf_at(cell)).is_open
        and (cell / width != leaf or cell % width <= i)
    })
    and every cell in leaf * width..(leaf + 1) * width {
      @entry_at(cell) is none or sources.has(cell)
    }
}

pub spec fn Nodes.owner_at(self, cell: Int) -> u32 { @label(@entry_at(cell) else 0).owner }

// The mark of a leaf that has just been made.
pub spec fn new_leaf_mark<width>(first: Int, last: Int, size: Int, owner: u32) -> Mark {
  Mark { role: :built, first, last, size, owner, is_right: 8 * size < 3 * width }
}

// Whether a leaf's entries are in its first cells and in order, with the keys that this mark gives.
pub spec fn Nodes.has_cells_for(self, leaf: Node, mark: Mark) -> Bool {
  start = leaf.id * width
  end = start + @count(leaf)
  0 < @count(leaf) <= width
    and (every cell in start..end {
      @entry_at(cell) is some(entry) and belongs(@label(entry), mark, @distance(cell))
    })
    and (every cell in end..start + width { @entry_at(cell) is none })
    and every b in start..end {
      every a in start..b { @distance(a) < @distance(b) }
    }
}

pub proof fn Nodes.look_at_leaf(self, leaf: Node, skipped: Int) {
  require @is_sound_but(skipped), leaf.height == 0, @mark(leaf).is_whole()
  claim @has_cells_for(leaf, @mark(leaf)) and (leaf.id == skipped or @is_exact(leaf))
}

// Whether a leaf is all that this mark would need it to be.
spec fn Nodes.suits_leaf(self, leaf: Node, mark: Mark) -> Bool {
  mark.is_loose()
    and not mark.is_open
    and mark.size == @count(leaf)
    and (mark.is_left or mark.is_right or not @is_thin(leaf))
    and @distance(leaf.id * width) == 0
    and @distance(leaf.id * width + @count(leaf) - 1) == mark.last - mark.first
    and @has_cells_for(leaf, mark)
}

// Notes that an open leaf is finished.
fn Nodes.note_leaf(edit self, leaf: NodeId, mark: ProofOnly<Mark>) {
  spec node = leaf_node(leaf)

  claim if (old self).is_sound()
      and (old self).is_being_edited(node)
      and (old self).suits_leaf(node, mark) {
    @is_sound()
  }

  claim @changes_only(old self, node) and @mark(node) == mark

  @marks = proof_only(@marks.with_mark(node, mark))
}

// Whether a node is one of a branch's children.
pub spec fn Nodes.hangs_from(self, node: Node, branch: Node) -> Bool {
  @mark(node).role == :hung and @parent_of(node) == branch
}

// Whether a child is loose, but is still linked and placed as it has to be under this mark.
pub spec fn Nodes.suits_child(self, branch: Node, mark: Mark, index: Int) -> Bool {
  child = @child_of(branch, index)
  inner = @mark(child)
  link = @link_of(child)
  is_last = index == @count(branch) - 1
  inner.is_loose()
    and link.parent == branch.id
    and link.index == index
    and not link.is_root
    and link.offset == @record(branch, index).key
    and unsigned(link.offset) == inner.first - mark.first
    and inner.size == @record(branch, index).size
    and is_within(inner, mark)
    and (index > 0 or inner.first == mark.first)
    and (not is_last or inner.last == mark.last)
    and (not inner.is_left or (mark.is_left and index == 0))
    and (not inner.is_right or (mark.is_right and is_last))
}

// The same, for all of a branch's children from `start` on, which are also in order.
pub spec fn Nodes.suits_children(self, branch: Node, mark: Mark, start: Int) -> Bool {
  branch.height > 0
    and 0 < @count(branch) <= fanout
    and mark.size == @total(branch)
    and (every i in start..@count(branch) { @suits_child(branch, mark, i) })
    and every j in start..@count(branch) {
      every i in start..j {
        @mark(@child_of(branch, i)).last < @mark(@child_of(branch, j)).first
      }
    }
}

// Notes that a node is about to be taken apart. Its children, and it too if it's loose, get a role.
pub fn Nodes.note_open(edit self, id: NodeId, height: Size, role: ProofOnly<Role>) {
  spec node = Node { height, id }
  spec was = (old self).mark(node)

  claim if (old self).is_sound() and was.is_whole() and role != :free and role != :hung {
    @is_sound() and (height == 0 or @suits_children(node, was, 0))
  }

  claim if was.role != :free {
    every other: Node {
      @mark(other) == (old self).opened(other, (old self).mark(other), node, role)
    }
  }

  @marks = proof_only(@marks.changed((other, mark) => @opened(other, mark, node, role)))
}

pub spec fn Nodes.opened(self, other: Node, mark: Mark, node: Node, role: Role) -> Mark {
  if other == node {
    return Mark { ..mark, role: if mark.role == :hung { :hung } else { role }, is_open: true }
  }

  if @hangs_from(other, node) { Mark { ..mark, role } } else { mark }
}
