// What follows about sizes: that they count the keys, and that they grow fast with height.

part of nodes

// How many of an owner's keys are from `low` to `high`.
pub spec fn Nodes.key_count(self, owner: u32, low: Int, high: Int) -> Int {
  opaque

  decreases max(high - low + 1, 0)

  if high < low {
    0
  } else {
    @key_count(owner, low, high - 1) + if @has_key(owner, high) { 1 } else { 0 }
  }
}

// Keys can be counted in two stretches, if there's none between them.
pub proof fn Nodes.counts_add_up(self, owner: u32, low: Int, gap_low: Int, next: Int, high: Int) {
  require low <= gap_low <= next <= high + 1, @is_clear(owner, gap_low, next - 1)
  decreases high + 1 - gap_low
  claim @key_count(owner, low, high)
    == @key_count(owner, low, gap_low - 1) + @key_count(owner, next, high)

  if high >= next {
    @counts_add_up(owner, low, gap_low, next, high - 1)
  } else if high >= gap_low {
    @counts_add_up(owner, low, gap_low, next - 1, high - 1)
  }
}

pub proof fn Nodes.same_keys_count_alike(
  self,
  owner: u32,
  other: Nodes<V, width, fanout>,
  other_owner: u32,
  low: Int,
  high: Int,
) {
  require every key in low..=high { @has_key(owner, key) == other.has_key(other_owner, key) }
  decreases max(high - low + 1, 0)
  claim @key_count(owner, low, high) == other.key_count(other_owner, low, high)

  if high >= low {
    @same_keys_count_alike(owner, other, other_owner, low, high - 1)
  }
}

pub proof fn Nodes.size_counts_keys(self, node: Node) {
  require @is_sound(), @is_at_rest(), @mark(node).role != :free
  decreases (node.height, fanout + 1)
  claim @mark(node).size == @key_count(@mark(node).owner, @mark(node).first, @mark(node).last)

  if node.height == 0 {
    @cells_count_keys(node, @count(node) - 1)
  } else {
    @children_count_keys(node, @count(node) - 1)
  }
}

proof fn Nodes.cells_count_keys(self, leaf: Node, index: Int) {
  spec mark = @mark(leaf)
  spec cell = leaf.id * width + index

  require @is_sound(),
    @is_at_rest(),
    leaf.height == 0,
    mark.role != :free,
    0 <= index < @count(leaf)
  decreases index

  claim @key_count(mark.owner, mark.first, @key_at(cell)) == index + 1

  key = @key_at(cell)
  @look_at_leaf(leaf, no_leaf)
  if index > 0 {
    @cells_count_keys(leaf, index - 1)
    @leaf_has_its_span(cell)
    @counts_add_up(mark.owner, mark.first, @key_at(cell - 1) + 1, key, key)
  }
}

proof fn Nodes.children_count_keys(self, branch: Node, index: Int) {
  spec mark = @mark(branch)
  spec child = @mark(@child_of(branch, index))

  require @is_sound(),
    @is_at_rest(),
    branch.height > 0,
    mark.role != :free,
    0 <= index < @count(branch) <= fanout
  decreases (branch.height, index)

  claim @key_count(mark.owner, mark.first, child.last) == @total_of_first(branch, index + 1)

  @size_counts_keys(@child_of(branch, index))
  prove @total_of_first(branch, index + 1) == @total_of_first(branch, index) + child.size
  if index > 0 {
    @children_count_keys(branch, index - 1)
    @gap_is_clear(branch, index - 1)
    @counts_add_up(
      mark.owner,
      mark.first,
      @mark(@child_of(branch, index - 1)).last + 1,
      child.first,
      child.last,
    )
  }
}

spec fn Nodes.total_of_first(self, branch: Node, count: Int) -> Int {
  row = @branches.get(branch.id) else return 0
  row[..count.clamp(0, fanout)].sum(child => Int(child.size))
}

// The fewest entries under a node of this height that isn't on an edge.
pub spec fn least_size<width, fanout>(height: Int) -> Int {
  claim result >= 0

  if height <= 0 {
    (3 * width + 7) / 8
  } else {
    (3 * fanout + 7) / 8 * least_size<width, fanout>(height - 1)
  }
}

proof fn Nodes.inner_node_is_large(self, node: Node) {
  require @is_sound(),
    @has_no_open_nodes(),
    @mark(node).role != :free,
    not @mark(node).is_left,
    not @mark(node).is_right
  decreases (node.height, fanout + 1)
  claim @mark(node).size >= least_size<width, fanout>(node.height)

  if node.height > 0 { @inner_children_are_large(node, (3 * fanout + 7) / 8) }
}

proof fn Nodes.inner_children_are_large(self, node: Node, count: Int) {
  require @is_sound(),
    @has_no_open_nodes(),
    @mark(node).role != :free,
    not @mark(node).is_left,
    not @mark(node).is_right
  require node.height > 0, 0 <= count <= @count(node) <= fanout
  decreases (node.height, count)
  claim @total_of_first(node, count) >= count * least_size<width, fanout>(node.height - 1)

  if count > 0 {
    @inner_node_is_large(@child_of(node, count - 1))
    @inner_children_are_large(node, count - 1)
  }
}

// A root has a grandchild away from the edges, so a tree's height is O(log n).
pub proof fn Nodes.tall_tree_is_large(self, root: Node) {
  require @is_sound(), @has_no_open_nodes(), @mark(root).role == :root, root.height >= 2
  claim @mark(root).size >= least_size<width, fanout>(root.height - 2)

  (left, second) = (@child_of(root, 0), @child_of(root, 1))
  (middle, index) = if @count(left) > 1 { (left, 1) } else { (second, 0) }
  prove @has_three_grandchildren(root)
  @inner_node_is_large(@child_of(middle, index))
  prove @mark(middle).size >= @record(middle, index).size
  prove @mark(root).size >= @record(root, 0).size and @mark(root).size >= @record(root, 1).size
}

// A node that may be thin is on an edge of its tree.
pub proof fn Nodes.edge_is_shared(self, node: Node) {
  spec mark = @mark(node)
  spec top = @mark(@top_of(node))

  require @is_sound(), mark.role != :free
  decreases max(@marks.levels.size - node.height, 0)

  claim (not mark.is_left or mark.first == top.first)
    and (not mark.is_right or mark.last == top.last)

  if mark.role == :hung { @edge_is_shared(@parent_of(node)) }
}
