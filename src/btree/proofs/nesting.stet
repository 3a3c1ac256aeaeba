// What follows for whole trees from the rules about each node, once no node is open.

part of nodes

// Whether every node is in a finished tree, and the trees of one owner don't overlap.
pub spec fn Nodes.is_at_rest(self) -> Bool {
  @has_no_open_nodes()
    and (every node: Node { @mark(node).role == :root or not @mark(node).is_loose() })
    and every a: Node {
      every b: Node {
        if @mark(a).is_loose() and @mark(b).is_loose() and overlap(@mark(a), @mark(b)) { a == b }
      }
    }
}

// How things are between calls.
pub spec fn Nodes.is_settled(self) -> Bool { @is_sound() and @is_rooted() }

// Whether each owner has just one tree, whose root says so.
pub spec fn Nodes.is_rooted(self) -> Bool {
  @is_at_rest() and every a: Node {
    mark = @mark(a)
    if mark.is_loose() {
      @link_of(a).is_root and @link_of(a).parent == mark.owner and every b: Node {
        a == b or not @mark(b).is_loose() or @mark(b).owner != mark.owner
      }
    }
  }
}

pub spec fn overlap(a: Mark, b: Mark) -> Bool {
  a.role != :free
    and b.role != :free
    and a.owner == b.owner
    and a.first <= b.last
    and b.first <= a.last
}

// Whether none of an owner's entries has a key from `low` to `high`.
pub spec fn Nodes.is_clear(self, owner: u32, low: Int, high: Int) -> Bool {
  every entry: EntryId {
    if @is_placed(entry) and @label(entry).owner == owner { not (low <= @label(entry).key <= high) }
  }
}

pub spec fn Nodes.has_key(self, owner: u32, key: Int) -> Bool { not @is_clear(owner, key, key) }

// Of two nodes that overlap, one is under the other.
pub spec fn Nodes.is_nested(self) -> Bool {
  opaque
  every a: Node {
    every b: Node { @nest(a, b) }
  }
}

spec fn Nodes.nest(self, a: Node, b: Node) -> Bool {
  if overlap(@mark(a), @mark(b)) and a.height <= b.height {
    a == b or (a.height < b.height and @mark(a).role == :hung and is_within(@mark(a), @mark(b)))
  }
}

pub proof fn Nodes.nodes_nest(self) {
  require @has_sound_links(), @has_sound_order(), @is_at_rest()
  claim @is_nested()

  prove every a: Node {
    every b: Node { @nest(a, b) }
  } by {
    @pair_nests(a, b)
  }
}

proof fn Nodes.pair_nests(self, a: Node, b: Node) {
  require @has_sound_links(), @has_sound_order(), @is_at_rest()
  decreases max(2 * @marks.levels.size - a.height - b.height, 0)
  claim @nest(a, b) and @nest(b, a)

  if overlap(@mark(a), @mark(b)) {
    if @mark(a).role == :hung {
      @hangs_within(a)
      @pair_nests(@parent_of(a), b)
    }

    if @mark(b).role == :hung {
      @hangs_within(b)
      @pair_nests(a, @parent_of(b))
    }

    if @mark(a).role == :hung and @mark(b).role == :hung {
      @pair_nests(@parent_of(a), @parent_of(b))
    }
  }
}

pub proof fn Nodes.hangs_within(self, node: Node) {
  require @has_sound_links(), @has_sound_order(), @mark(node).role == :hung
  claim @mark(@parent_of(node)).is_whole() and is_within(@mark(node), @mark(@parent_of(node)))
  claim @child_of(@parent_of(node), @link_of(node).index) == node
  claim @link_of(node).index < @count(@parent_of(node))
}

// Returns the loose node that a walk up from this one ends at.
pub spec fn Nodes.top_of(self, node: Node) -> Node {
  opaque

  decreases max(@marks.levels.size - node.height, 0)
  claim if @has_sound_links() and @has_sound_order() and @mark(node).role != :free {
    @mark(result).is_loose()
      and is_within(@mark(node), @mark(result))
      and node.height <= result.height
  }

  if @mark(node).role == :hung { @top_of(@parent_of(node)) } else { node }
}

pub proof fn Nodes.entries_are_in_leaves(self) {
  require @is_sound()
  claim every entry: EntryId {
    leaf = @mark(@leaf_at(@cell(entry)))
    if @is_placed(entry) and not leaf.is_open {
      leaf.role != :free
        and leaf.owner == @label(entry).owner
        and leaf.first <= @label(entry).key <= leaf.last
    }
  }
}

// Each node and each entry is within the span of one of its owner's trees.
pub proof fn Nodes.all_are_under_tops(self) {
  require @is_sound(), @has_no_open_nodes()
  claim every node: Node {
    if @mark(node).role != :free {
      @mark(@top_of(node)).is_loose() and is_within(@mark(node), @mark(@top_of(node)))
    }
  }

  claim every entry: EntryId {
    top = @mark(@top_of(@leaf_at(@cell(entry))))
    if @is_placed(entry) {
      top.is_loose()
        and top.owner == @label(entry).owner
        and top.first <= @label(entry).key <= top.last
    }
  }
}

// A node's first and last keys are those of entries.
pub proof fn Nodes.ends_are_keys(self, node: Node) {
  require @is_sound(), @is_at_rest(), @mark(node).role != :free
  decreases node.height
  claim @has_key(@mark(node).owner, @mark(node).first)
    and @has_key(@mark(node).owner, @mark(node).last)

  if node.height > 0 {
    @ends_are_keys(@child_of(node, 0))
    @ends_are_keys(@child_of(node, @count(node) - 1))
  }
}

// No key falls between a child and the next.
pub proof fn Nodes.gap_is_clear(self, branch: Node, index: Int) {
  require @is_sound(), @is_at_rest(), branch.height > 0, @mark(branch).role != :free
  require 0 <= index < @count(branch)

  spec low = @mark(@child_of(branch, index)).last + 1
  spec high = @mark(@child_of(branch, index + 1)).first - 1
  claim index + 1 == @count(branch) or @is_clear(@mark(branch).owner, low, high)

  if index + 1 == @count(branch) { return }
  @entries_are_in_leaves()
  prove every entry: EntryId {
    if @is_placed(entry) and @label(entry).owner == @mark(branch).owner {
      not (low <= @label(entry).key <= high)
    }
  } by {
    @gap_is_bare(branch, index, @leaf_at(@cell(entry)), @label(entry).key)
  }
}

proof fn Nodes.gap_is_bare(self, branch: Node, index: Int, node: Node, key: Int) {
  require @has_sound_links(), @has_sound_order(), @is_at_rest(), @mark(branch).role != :free
  require 0 <= index < @count(branch) - 1, 0 <= node.height < branch.height
  decreases branch.height - node.height

  spec mark = @mark(node)
  claim if mark.role != :free
      and mark.owner == @mark(branch).owner
      and mark.first <= key <= mark.last {
    key <= @mark(@child_of(branch, index)).last or key >= @mark(@child_of(branch, index + 1)).first
  }

  @pair_nests(node, branch)
  if mark.role == :hung {
    @hangs_within(node)
    @pair_nests(@parent_of(node), branch)
    if node.height + 1 < branch.height { @gap_is_bare(branch, index, @parent_of(node), key) }
  }
}

// An owner's entries within a leaf's span are in that leaf, in the order of their keys.
pub proof fn Nodes.leaf_has_its_span(self, cell: Int) {
  require @is_sound(), @is_at_rest(), @entry_at(cell) is not none

  spec leaf = @mark(@leaf_at(cell))
  claim every entry: EntryId {
    label = @label(entry)
    if @is_placed(entry) and label.owner == leaf.owner and leaf.first <= label.key <= leaf.last {
      @leaf_at(@cell(entry)) == @leaf_at(cell)
        and (@cell(entry) < cell) == (label.key < @key_at(cell))
        and (@cell(entry) > cell) == (label.key > @key_at(cell))
    }
  }

  @nodes_nest()
}

// No two of an owner's entries have the same key.
pub spec fn Nodes.has_unique_keys(self) -> Bool {
  every a: EntryId {
    every b: EntryId {
      is_tie = @label(a).owner == @label(b).owner and @label(a).key == @label(b).key
      if @is_placed(a) and @is_placed(b) and is_tie { a == b }
    }
  }
}

pub proof fn Nodes.keys_are_unique(self) {
  require @is_sound(), @is_at_rest()
  claim @has_unique_keys()

  prove every a: EntryId {
    every b: EntryId {
      is_tie = @label(a).owner == @label(b).owner and @label(a).key == @label(b).key
      if @is_placed(a) and @is_placed(b) and is_tie { a == b }
    }
  } by {
    @leaf_has_its_span(@cell(a))
  }
}

// No key falls between two neighboring cells of a leaf.
pub proof fn Nodes.cells_are_neighbors(self, leaf: Node) {
  require @is_sound(), @is_at_rest(), leaf.height == 0, @mark(leaf).role != :free
  claim every cell in leaf.id * width + 1..leaf.id * width + @count(leaf) {
    @key_at(cell - 1) < @key_at(cell)
      and @is_clear(@mark(leaf).owner, @key_at(cell - 1) + 1, @key_at(cell) - 1)
  }

  @look_at_leaf(leaf, no_leaf)
  prove every cell in leaf.id * width + 1..leaf.id * width + @count(leaf) {
    @is_clear(@mark(leaf).owner, @key_at(cell - 1) + 1, @key_at(cell) - 1)
  } by {
    @leaf_has_its_span(cell - 1)
  }
}
