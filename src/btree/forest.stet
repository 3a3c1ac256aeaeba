// B-trees that share their nodes, so that entries can move from tree to tree. Each tree has an
// owner, which is a number that the caller chooses.
//
// An insert or a removal usually changes one leaf. If that would leave it too full or too thin, the
// job is done by splits and merges, so only the builder ever has to balance anything.
import ./merge { Merged, Merger }
import ./nodes { EntryId, Nodes }
import ./tree { Position, Tree, minimum_of, tree_of }

// `width` and `fanout` are the capacities of a leaf and a branch, and are powers of two.
pub type Forest<width, fanout> {
  pub readonly nodes: Nodes<width, fanout>,
  merger: Merger<width, fanout>,
}

pub fn Forest.new() -> Forest<width, fanout> { Forest { nodes: Nodes.new(), merger: Merger.new() } }

// Records who owns a tree. That's needed whenever a call has returned a tree with a new root.
pub fn Forest.set_owner(edit self, tree: Tree, owner: u32) {
  if not tree.is_empty() { @nodes.make_root(tree.root, tree.height, owner) }
}

// Adds an entry at a key that isn't taken. `before` is the entry that will precede it.
pub fn Forest.insert(edit self, tree: Tree, before: Position?, key: Int, entry: EntryId) -> Tree {
  @nodes.admit(entry)
  if before is some(at) and @nodes.has_room(at.leaf, key -% at.leaf_key) {
    @nodes.insert_cell(at.leaf, at.index + 1, key -% at.leaf_key, entry)
    @nodes.resize_path(at.leaf, 1)
    return Tree { ..tree, size: tree.size + 1, last: max(tree.last, key) }
  }

  if before is none and tree.at_or_after(@nodes, key) is some(first) {
    last = Position { ..first, index: Int(@nodes.leaf_links[first.leaf].count) - 1 }
    if @nodes.has_room(first.leaf, last.key(@nodes) -% key) {
      @nodes.rebase(first.leaf, key -% tree.first)
      @nodes.insert_cell(first.leaf, 0, 0, entry)
      @nodes.resize_path(first.leaf, 1)
      return Tree { ..tree, size: tree.size + 1, first: key }
    }
  }

  leaf = @nodes.pack_leaf([key], [entry])
  single = tree_of(edit @nodes, leaf, 0, key)
  @merge(tree, single).tree
}

// Removes an entry, whose key the caller has found.
pub fn Forest.remove(edit self, tree: Tree, key: Int, entry: EntryId) -> Tree {
  (leaf, index) = @nodes.home(entry)
  count = Int(@nodes.leaf_links[leaf].count)
  leaf_key = key -% @nodes.offset(leaf, index)
  is_on_edge = leaf_key == tree.first or leaf_key +% @nodes.offset(leaf, count - 1) == tree.last
  if count <= if is_on_edge { 1 } else { minimum_of(width) } { return @cut_out(tree, key) }

  var rest = Tree { ..tree, size: tree.size - 1 }
  @nodes.remove_cell(leaf, index)
  @nodes.resize_path(leaf, -1)
  if key == tree.last { rest.last = leaf_key +% @nodes.offset(leaf, index - 1) }
  if key == tree.first { rest.first = key +% @nodes.offset(leaf, 0) }
  if index == 0 { @nodes.rebase(leaf, @nodes.offset(leaf, 0)) }
  rest
}

fn Forest.cut_out(edit self, tree: Tree, key: Int) -> Tree {
  (below, rest) = @split(tree, key)
  (single, above) = if key == rest.last { (rest, Tree {}) } else { @split(rest, key + 1) }
  @nodes.free_leaf(single.root)
  @merge(below, above).tree
}

// Frees a whole tree, and passes each of its entries to `visit`, in key order.
pub fn Forest.clear(edit self, tree: Tree, visit: fn(EntryId)) {
  if tree.is_empty() { return }
  var level = [tree.root].list()
  for _ in 0..tree.height {
    var below = List<u32>()
    for branch in level {
      for index in 0..@nodes.branch_links[branch].count {
        below.push(@nodes.child(branch, index).node)
      }

      @nodes.free_branch(branch)
    }

    level = below
  }

  for leaf in level {
    for index in 0..@nodes.leaf_links[leaf].count { visit(@nodes.entry(leaf, index)) }
    @nodes.free_leaf(leaf)
  }
}

// Divides a tree into the keys that are below `key`, and the rest.
pub fn Forest.split(edit self, tree: Tree, key: Int) -> (Tree, Tree) {
  tree.split(edit @nodes, key)
}

pub fn Forest.merge(edit self, ours: Tree, theirs: Tree) -> Merged {
  @merger.merge(edit @nodes, ours, theirs)
}

// Puts an entry that's in no tree in the place of one that is.
pub fn Forest.substitute(edit self, leaving: EntryId, arriving: EntryId) {
  @nodes.substitute(leaving, arriving)
}
