// What it means for the nodes to be sound: they agree with each other, and with the chart. Each
// rule is about one node and its children, or about one cell.

part of nodes

// No leaf has this id, so it stands for none where one leaf may be let off a rule.
pub const no_leaf = -1

pub spec fn Nodes.is_sound(self) -> Bool { @is_sound_but(no_leaf) }

// Partway through an insert or a removal, one leaf's ends and size needn't be what its mark says.
pub spec fn Nodes.is_sound_but(self, leaf: Int) -> Bool {
  @has_sound_lists()
    and @has_sound_homes()
    and @has_sound_cells()
    and @has_exact_leaves(leaf)
    and @has_sound_links()
    and @has_sound_order()
    and @has_sound_offsets()
    and @has_sound_sizes()
    and @has_sound_balance()
    and @has_low_roots()
}

// No node has two uses, or is both in use and free.
spec fn Nodes.has_sound_lists(self) -> Bool {
  opaque
  @items.size == @leaf_links.size * width
    and @lows.size == @items.size
    and @branches.size == @branch_links.size
    and @leaf_links.size <= 1 << 32
    and @branch_links.size <= 1 << 32
    and (every node: Node {
      size = if node.height == 0 { @leaf_links.size } else { @branches.size }
      if @mark(node).role != :free { node.id < size }
    })
    and (every a: Node {
      every b: Node {
        if a.id == b.id and 0 < a.height < b.height {
          @mark(a).role == :free or @mark(b).role == :free
        }
      }
    })
    and has_no_repeats(@free_leaves)
    and has_no_repeats(@free_branches)
    and (every id in @free_leaves { id < @leaf_links.size and @mark(leaf_node(id)).role == :free })
    and (every id in @free_branches { id < @branches.size })
    and every node: Node {
      if node.height > 0 and @mark(node).role != :free {
        every id in @free_branches { id != node.id }
      }
    }
}

spec fn has_no_repeats(ids: [NodeId]) -> Bool {
  every j in 0..ids.size {
    every i in 0..j { ids[i] != ids[j] }
  }
}

// An entry that's in a cell is live, is in no other, and has that cell as its home.
pub spec fn Nodes.has_sound_homes(self) -> Bool {
  opaque
  @slots.is_sound() and every cell: Int {
    if @entry_at(cell) is some(entry) {
      @slots.is_live(entry) and @cell(entry) == cell and @slots.home_of(entry) == cell % home_period
    }
  }
}

// A leaf's entries are in its first cells and in order, and each offset gives its entry's key.
spec fn Nodes.has_sound_cells(self) -> Bool {
  opaque
  (every cell in 0..@items.size {
    leaf = @leaf_at(cell)
    mark = @mark(leaf)
    (mark.role != :free or @entry_at(cell) is none)
      and if mark.is_whole() {
        match @entry_at(cell) {
          none => cell % width >= @count(leaf)
          some(entry) =>
            cell % width < @count(leaf) and belongs(@label(entry), mark, @distance(cell))
        }
      }
  })
    and every b in 0..@items.size {
      every a in 0..b {
        if a / width == b / width
            and @mark(@leaf_at(b)).is_whole()
            and b % width < @count(@leaf_at(b)) {
          @distance(a) < @distance(b)
        }
      }
    }
}

spec fn belongs(label: Label, leaf: Mark, distance: Int) -> Bool {
  label.key == leaf.first + distance
    and label.owner == leaf.owner
    and (label.is_guest or not leaf.is_guest)
}

spec fn Nodes.has_exact_leaves(self, skipped: Int) -> Bool {
  opaque
  every node: Node {
    if node.height == 0 and @mark(node).is_whole() {
      0 < @count(node) <= width and (node.id == skipped or @is_exact(node))
    }
  }
}

pub spec fn Nodes.is_exact(self, leaf: Node) -> Bool {
  mark = @mark(leaf)
  @distance(leaf.id * width) == 0
    and @distance(leaf.id * width + @count(leaf) - 1) == mark.last - mark.first
    and @count(leaf) == mark.size
    and (mark.is_left or mark.is_right or not @is_thin(leaf))
}

// Whether a node is less than three eighths full.
pub spec fn Nodes.is_thin(self, node: Node) -> Bool {
  8 * @count(node) < 3 * if node.height == 0 { width } else { fanout }
}

// A branch and its children point at each other. They're one level apart, so all of a tree's leaves
// are at one depth.
spec fn Nodes.has_sound_links(self) -> Bool {
  opaque
  (every node: Node {
    if @mark(node).role == :hung {
      link = @link_of(node)
      parent = @parent_of(node)
      not link.is_root
        and @mark(parent).is_whole()
        and link.index < @count(parent)
        and @record(parent, link.index).node == node.id
    }
  })
    and every node: Node {
      if node.height > 0 and @mark(node).is_whole() {
        0 < @count(node) <= fanout and every i in 0..@count(node) {
          child = @child_of(node, i)
          @mark(child).role == :hung
            and @link_of(child).parent == node.id
            and @link_of(child).index == i
        }
      }
    }
}

// A branch's children have its owner, and share out its span in order.
spec fn Nodes.has_sound_order(self) -> Bool {
  opaque
  (every node: Node {
    @mark(node).role == :free
      or Int.min_value() <= @mark(node).first <= @mark(node).last <= Int.max_value()
  })
    and every node: Node {
      if node.height > 0 and @mark(node).is_whole() {
        mark = @mark(node)
        @mark(@child_of(node, 0)).first == mark.first
          and @mark(@child_of(node, @count(node) - 1)).last == mark.last
          and (every i in 0..@count(node) { is_within(@mark(@child_of(node, i)), mark) })
          and every j in 0..@count(node) {
            every i in 0..j {
              @mark(@child_of(node, i)).last < @mark(@child_of(node, j)).first
            }
          }
      }
    }
}

pub spec fn is_within(inner: Mark, outer: Mark) -> Bool {
  outer.first <= inner.first
    and inner.last <= outer.last
    and inner.owner == outer.owner
    and (inner.is_guest or not outer.is_guest)
}

// Both copies of a child's offset say how far its key is above its parent's.
spec fn Nodes.has_sound_offsets(self) -> Bool {
  opaque
  every node: Node {
    if node.height > 0 and @mark(node).is_whole() {
      every i in 0..@count(node) {
        child = @child_of(node, i)
        offset = @record(node, i).key
        offset == @link_of(child).offset
          and unsigned(offset) == @mark(child).first - @mark(node).first
      }
    }
  }
}

// Reads an offset as a number from 0 to 2^64 - 1.
pub spec fn unsigned(offset: Int) -> Int {
  if offset < 0 { offset + (1 << 64) } else { offset }
}

spec fn Nodes.has_sound_sizes(self) -> Bool {
  opaque
  every node: Node {
    if node.height > 0 and @mark(node).is_whole() {
      @mark(node).size == @total(node)
        and every i in 0..@count(node) { @record(node, i).size == @mark(@child_of(node, i)).size }
    }
  }
}

// The sum of the sizes that a branch has recorded.
pub spec fn Nodes.total(self, branch: Node) -> Int {
  row = @branches.get(branch.id) else return 0
  row[..min(@count(branch), fanout)].sum(child => Int(child.size))
}

// A thin node is on an edge of its parent, which is on the same edge of its own.
spec fn Nodes.has_sound_balance(self) -> Bool {
  opaque
  every node: Node {
    if node.height > 0 and @mark(node).is_whole() {
      mark = @mark(node)
      (mark.is_left or mark.is_right or not @is_thin(node)) and every i in 0..@count(node) {
        child = @mark(@child_of(node, i))
        (not child.is_left or (mark.is_left and i == 0))
          and (not child.is_right or (mark.is_right and i == @count(node) - 1))
      }
    }
  }
}

// No tree has a level at its top that it could do without.
spec fn Nodes.has_low_roots(self) -> Bool {
  opaque
  every node: Node {
    if @mark(node).role == :root and not @mark(node).is_open { @can_be_root(node) }
  }
}

pub spec fn Nodes.can_be_root(self, node: Node) -> Bool {
  node.height == 0 or (@count(node) >= 2 and (node.height == 1 or @has_three_grandchildren(node)))
}

spec fn Nodes.has_three_grandchildren(self, node: Node) -> Bool {
  @count(node) > 2 or @count(@child_of(node, 0)) > 1 or @count(@child_of(node, 1)) > 1
}

// Whether an entry is in some cell with the value that it had, or else is still in none.
pub spec fn Nodes.keeps_item(self, before: Nodes<V, width, fanout>, entry: EntryId) -> Bool {
  @is_placed(entry) == before.is_placed(entry)
    and if @is_placed(entry) {
      identical(@items.get(@cell(entry)), before.items.get(before.cell(entry)))
    }
}

// Whether nothing has happened to any entry or handle, except that entries may have changed cells.
pub spec fn Nodes.keeps_entries(self, before: Nodes<V, width, fanout>) -> Bool {
  @labels == before.labels
    and @slots.has_handles_of(before.slots)
    and every entry: EntryId { @keeps_item(before, entry) }
}
