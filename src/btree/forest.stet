// B-trees that share their nodes, so that entries can move from tree to tree. Each tree has an
// owner, which is a number that the caller chooses.
//
// An insert or a removal usually changes one leaf. If that would leave it too full or too thin, the
// job is done by splits and merges, so only the builder ever has to balance anything.
import ./merge { Collision, Merged, Merger }
import ./nodes { Item, Nodes }
import ./tree { Position, Tree, minimum_of, tree_of }

// `width` and `fanout` are the capacities of a leaf and a branch, and are powers of two.
pub type Forest<V: Owned, width, fanout> {
  pub nodes: Nodes<V, width, fanout>,
  merger: Box<Merger<V, width, fanout>>? = none,  // It takes 9 KB, so it's made on first use.
}

pub fn Forest.new() -> Forest<V, width, fanout> { Forest { nodes: Nodes.new() } }

// Records who owns a tree. That's needed whenever a call has returned a tree with a new root.
pub fn Forest.set_owner(edit self, tree: Tree, owner: u32) {
  if not tree.is_empty() { @nodes.make_root(tree.root, tree.height, owner) }
}

// Adds an entry at a key that isn't taken. `before` is the entry that will precede it.
pub fn Forest.insert(
  edit self,
  tree: Tree,
  before: Position?,
  key: Int,
  take item: Item<V>,
) -> Tree {
  if before is some(at) and @nodes.has_room(@nodes.leaf_of(at.cell), key -% at.leaf_key) {
    @nodes.insert_cell(at.cell + 1, key -% at.leaf_key, item)
    @nodes.resize_path(@nodes.leaf_of(at.cell), 1)
    return Tree { ..tree, size: tree.size + 1, last: max(tree.last, key) }
  }

  if before is none and tree.at_or_after(@nodes, key) is some(first) {
    leaf = @nodes.leaf_of(first.cell)
    last = Position { ..first, cell: @nodes.end_cell(leaf) - 1 }
    if @nodes.has_room(leaf, last.key(@nodes) -% key) {
      @nodes.rebase(leaf, key -% tree.first)
      @nodes.insert_cell(first.cell, 0, item)
      @nodes.resize_path(leaf, 1)
      return Tree { ..tree, size: tree.size + 1, first: key }
    }
  }

  leaf = @nodes.plant(key, item)
  single = tree_of(edit @nodes, leaf, 0, key)
  @merge(tree, single).tree
}

// Removes the entry in a cell, whose key the caller has found, and returns its value too.
pub fn Forest.remove(edit self, tree: Tree, key: Int, cell: Size) -> (Tree, V) {
  leaf = @nodes.leaf_of(cell)
  leaf_key = key -% @nodes.offset(cell)
  last = Position { cell: @nodes.end_cell(leaf) - 1, leaf_key }
  is_on_edge = leaf_key == tree.first or last.key(@nodes) == tree.last
  if @nodes.leaf_links[leaf].count <= if is_on_edge { 1 } else { minimum_of(width) } {
    return @cut_out(tree, key)
  }

  var rest = Tree { ..tree, size: tree.size - 1 }
  Item { value, .. } = @nodes.remove_cell(cell)
  @nodes.resize_path(leaf, -1)
  if key == tree.last { rest.last = leaf_key +% @nodes.offset(cell - 1) }
  if key == tree.first { rest.first = key +% @nodes.offset(cell) }
  if key == leaf_key { @nodes.rebase(leaf, @nodes.offset(cell)) }
  (rest, value)
}

fn Forest.cut_out(edit self, tree: Tree, key: Int) -> (Tree, V) {
  (below, rest) = @split(tree, key)
  (single, above) = if key == rest.last { (rest, Tree {}) } else { @split(rest, key + 1) }
  Item { value, .. } = @nodes.take_item(@nodes.first_cell(single.root))
  @nodes.free_leaf(single.root)
  (@merge(below, above).tree, value)
}

// Frees a whole tree, with its values and its entries' slots.
pub fn Forest.clear(edit self, tree: Tree) {
  if tree.is_empty() { return }
  var level = [tree.root].list()
  for height in reverse 1..=Int(tree.height) {
    var below = List<u32>()
    for branch in level {
      for index in 0..@nodes.branch_links[branch].count {
        below.push(@nodes.child(branch, index).node)
      }

      @nodes.free_branch(branch, height)
    }

    level = below
  }

  for leaf in level {
    for cell in @nodes.first_cell(leaf)..@nodes.end_cell(leaf) {
      entry = @nodes.take_item(cell).entry
      @nodes.slots.remove(entry)
    }

    @nodes.free_leaf(leaf)
  }
}

// Divides a tree into the keys that are below `key`, and the rest.
pub fn Forest.split(edit self, tree: Tree, key: Int) -> (Tree, Tree) {
  tree.split(edit @nodes, key)
}

pub fn Forest.merge(edit self, ours: Tree, theirs: Tree) -> Merged<V> {
  if @merger is none { @merger = Box.of(Merger.new()) }
  edit merger = @merger else panic("it has just been made")
  merger.merge(edit @nodes, ours, theirs)
}

// Makes one entry of the two that have collided, which the handles of both lead to.
pub fn Forest.settle(
  edit self,
  take collision: Collision<V>,
  combine: fn(Int, take V, take V) -> V,
) {
  Collision { key, ours, theirs } = take collision
  cell = @nodes.cell_of(ours)
  entry = @nodes.slots.combine(ours, theirs.entry)
  staying = @nodes.take_item(cell)
  @nodes.fill(cell, Item { entry, value: combine(key, staying.value, theirs.value) })
}
