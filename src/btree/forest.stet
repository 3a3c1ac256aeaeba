// B-trees that share their nodes, so that entries can move from tree to tree. Each tree has an
// owner, which is a number that the caller chooses.
//
// An insert or a removal usually changes one leaf. If that would leave it too full or too thin, the
// job is done by splits and merges, so only the builder ever has to balance anything.
import ../slots { EntryId, Ticket }
import ./merge { Collision, Merged, Merger, can_merge }
import ./nodes { Item, Label, Mark, Node, NodeId, Nodes, leaf_node, no_leaf, wrapped }
import ./tree { Position, Tree, exchanges, minimum_of, tree_of }

part proofs/owners

// `width` and `fanout` are the capacities of a leaf and a branch, and are powers of two.
pub type Forest<V: Owned, width, fanout> {
  pub nodes: Nodes<V, width, fanout>,
  merger: Box<Merger<V, width, fanout>>? = none,  // It takes 9 KB, so it's made on first use.
}

pub fn Forest.new() -> Forest<V, width, fanout> {
  claim result.is_idle() and result.nodes.is_sound()
  claim every node: Node { result.nodes.mark(node).role == :free }
  claim every entry: EntryId { not result.nodes.slots.is_live(entry) }

  Forest { nodes: Nodes.new() }
}

// Records who owns a tree. That's needed whenever a call has returned a tree with a new root.
pub fn Forest.set_owner(edit self, tree: Tree, owner: u32) {
  claim if (old self).nodes.is_sound() and tree.is_in(old @nodes) {
    link = @nodes.link_of(tree.top())
    @nodes.is_sound()
      and tree.is_in(@nodes)
      and (tree.size == 0 or (link.is_root and link.parent == owner))
      and every node: Node { tree.has_root(node) or @nodes.keeps_node(old @nodes, node) }
  }

  if not tree.is_empty() { @nodes.make_root(tree.root, tree.height, owner) }
}

// Adds an entry at a key that isn't taken. `before` is the entry that will precede it.
pub fn Forest.insert(
  edit self,
  tree: Tree,
  before: Position?,
  key: Int,
  take item: Item<V>,
) -> Tree {
  spec is_valid =
    (old self).can_insert(tree, key, old item.entry) and precedes(before, tree, old @nodes, key)

  claim if is_valid { @has_inserted(old @nodes, result, item) }

  if before is some(at) and @nodes.has_room(@nodes.leaf_of(at.cell), key -% at.leaf_key) {
    return @insert_after(tree, at, key, item)
  }

  if before is none and tree.at_or_after(@nodes, key) is some(first) {
    leaf = @nodes.leaf_of(first.cell)
    last = Position { ..first, cell: @nodes.end_cell(leaf) - 1 }
    if @nodes.has_room(leaf, last.key(@nodes) -% key) {
      return @insert_first(tree, leaf, key, item)
    }
  }

  proof if is_valid { @nodes.keys_are_unique() }
  leaf = @nodes.plant(key, item)
  single = tree_of(edit @nodes, leaf, 0, key)
  spec planted = @nodes
  prove if is_valid {
    planted.holds(old item)
      and planted.keeps_others(old @nodes, old item.entry)
      and planted.has_unique_keys()
  }

  prove if is_valid {
    exchanges(old @nodes, (Tree {}, Tree {}), planted, (single, Tree {}))
      and single.owner(planted) == planted.label(old item.entry).owner
  }

  prove if is_valid { can_merge(planted, tree, single) }
  merged = @merge(tree, single)
  proof if is_valid { nothing_collides(merged, planted, tree, single, @nodes) }
  merged.tree
}

// Adds an entry after another, in a leaf that has room.
inline fn Forest.insert_after(
  edit self,
  tree: Tree,
  at: Position,
  key: Int,
  take item: Item<V>,
) -> Tree {
  spec node = (old @nodes).leaf_at(at.cell)
  spec was = (old @nodes).mark(node)
  spec is_valid = (old self).can_insert(tree, key, old item.entry)
    and precedes(at, tree, old @nodes, key)
    and (old @nodes).can_hold(node, key - at.leaf_key)

  claim if is_valid { @has_inserted(old @nodes, result, item) }

  leaf = @nodes.leaf_of(at.cell)
  proof if is_valid {
    @nodes.look_at_leaf(node, no_leaf)
    @nodes.nodes_nest()
    @nodes.ends_are_keys(tree.top())
    prove every other: Node {
      mark = @nodes.mark(other)
      if mark.role != :free and mark.owner == was.owner {
        not (@nodes.key_at(at.cell) < mark.first <= key)
      }
    }

    prove at.cell + 1 == node.id * width + @nodes.count(node)
      or (@nodes.entry_at(at.cell + 1) is some(next)
        and @nodes.is_placed(next)
        and @nodes.label(next).key > key)
    prove (key > was.last) == (at.cell + 1 == node.id * width + @nodes.count(node))
    prove key < was.last or tree.last == was.last or key < tree.last
  }

  @nodes.note_last(leaf, proof_only(min(max(was.last, key), Int.max_value())))
  prove if is_valid {
    @nodes.is_editing(leaf) and @nodes.keeps_entries(old @nodes) and (at.cell + 1) / width == leaf
  }

  prove if is_valid {
    @nodes.can_insert(at.cell + 1, key -% at.leaf_key, @nodes.label(item.entry))
  }

  @nodes.insert_cell(at.cell + 1, key -% at.leaf_key, item)
  prove if is_valid {
    @nodes.is_editing_since(old @nodes, leaf)
      and @nodes.holds(old item)
      and @nodes.keeps_others(old @nodes, old item.entry)
  }

  @nodes.resize_path(leaf, 1)
  proof if is_valid {
    prove @nodes.is_editing_since(old @nodes, leaf)
    @nodes.edit_is_done(leaf)
    prove @nodes.holds(old item) and @nodes.keeps_others(old @nodes, old item.entry)
    prove keeps_other_roots(old @nodes, @nodes, was.owner, was.owner)
  }

  Tree { ..tree, size: tree.size + 1, last: max(tree.last, key) }
}

// Adds an entry before all the others, in a first leaf that has room.
inline fn Forest.insert_first(
  edit self,
  tree: Tree,
  leaf: NodeId,
  key: Int,
  take item: Item<V>,
) -> Tree {
  spec node = leaf_node(leaf)
  spec was = (old @nodes).mark(node)
  spec is_valid = (old self).can_insert(tree, key, old item.entry)
    and tree.size > 0
    and key < tree.first
    and was.role != :free
    and was.owner == tree.owner(old @nodes)
    and was.first == tree.first
    and (old @nodes).can_hold(node, was.last - key)

  claim if is_valid { @has_inserted(old @nodes, result, item) }

  proof if is_valid {
    @nodes.look_at_leaf(node, no_leaf)
    span_is_exact(tree, @nodes, was.owner)

    prove @nodes.can_rebase(leaf, key)
      and @nodes.is_editing(leaf)
      and wrapped(was.first + (key -% tree.first)) == key
  }

  @nodes.rebase(leaf, key -% tree.first)
  prove if is_valid { @nodes.is_editing(leaf) and @nodes.keeps_entries(old @nodes) }
  prove if is_valid {
    @nodes.keeps_shape(old @nodes, leaf)
      and @nodes.mark(node) == Mark { ..was, first: key }
      and @nodes.count(node) == (old @nodes).count(node)
  }

  prove if is_valid { @nodes.can_insert(leaf * width, 0, @nodes.label(item.entry)) }
  @nodes.insert_cell(@nodes.first_cell(leaf), 0, item)
  prove if is_valid {
    @nodes.is_editing_since(old @nodes, leaf)
      and @nodes.holds(old item)
      and @nodes.keeps_others(old @nodes, old item.entry)
  }

  @nodes.resize_path(leaf, 1)
  proof if is_valid {
    prove @nodes.is_editing_since(old @nodes, leaf)
    @nodes.edit_is_done(leaf)
    prove @nodes.holds(old item) and @nodes.keeps_others(old @nodes, old item.entry)
    prove keeps_other_roots(old @nodes, @nodes, was.owner, was.owner)
  }

  Tree { ..tree, size: tree.size + 1, first: key }
}

// Removes the entry in a cell, whose key the caller has found, and returns its value too.
pub fn Forest.remove(edit self, tree: Tree, key: Int, cell: Size) -> (Tree, V) {
  spec node = (old @nodes).leaf_at(cell)
  spec was = (old @nodes).mark(node)
  spec is_valid = (old self).can_remove(tree, key, cell)

  claim if is_valid { @has_removed(old @nodes, result.0, cell, result.1) }

  leaf = @nodes.leaf_of(cell)
  leaf_key = key -% @nodes.offset(cell)
  last = Position { cell: @nodes.end_cell(leaf) - 1, leaf_key }
  proof if is_valid {
    @nodes.look_at_leaf(node, no_leaf)
    span_is_exact(tree, @nodes, was.owner)
    prove leaf_key == was.first and last.is_in(@nodes) and @nodes.key_at(last.cell) == was.last
  }

  is_on_edge = leaf_key == tree.first or last.key(@nodes) == tree.last
  if @nodes.leaf_links[leaf].count <= if is_on_edge { 1 } else { minimum_of(width) } {
    return @cut_out(tree, key, proof_only(cell))
  }

  var rest = Tree { ..tree, size: tree.size - 1 }
  @nodes.note_edges(leaf, proof_only(tree.top()))
  prove if is_valid { @nodes.is_editing(leaf) and @nodes.keeps_entries(old @nodes) }
  item = @nodes.remove_cell(cell)
  prove if is_valid { @nodes.is_editing_since(old @nodes, leaf) }
  @nodes.resize_path(leaf, -1)
  prove if is_valid { @nodes.is_editing_since(old @nodes, leaf) }
  spec end = leaf * width + @nodes.count(node)
  spec (first_key, last_key) =
    (was.first + @nodes.distance(leaf * width), was.first + @nodes.distance(end - 1))
  proof if is_valid {
    @nodes.look_at_leaf(node, leaf)
    prove was.first <= first_key <= last_key <= was.last
    prove (key == was.first) == (first_key > was.first)
      and (key == was.first) == (cell == leaf * width)
    prove (key == was.last) == (last_key < was.last) and (key == was.last) == (cell == end)
  }

  @nodes.note_last(leaf, proof_only(@nodes.key_at(end - 1)))
  prove if is_valid { @nodes.is_editing_since(old @nodes, leaf) }
  if key == tree.last { rest.last = leaf_key +% @nodes.offset(cell - 1) }
  if key == tree.first { rest.first = key +% @nodes.offset(cell) }
  prove if is_valid { @nodes.can_rebase(leaf, first_key) }
  if key == leaf_key { @nodes.rebase(leaf, @nodes.offset(cell)) }
  proof if is_valid {
    prove @nodes.is_editing_since(old @nodes, leaf)
    @nodes.edit_is_done(leaf)
    @nodes.size_is_positive(tree.top())
    prove keeps_other_roots(old @nodes, @nodes, was.owner, was.owner)
    prove rest.is_in(@nodes)
    prove @nodes.keeps_others(old @nodes, item.entry)
  }

  Item { value, .. } = take item
  (rest, value)
}

fn Forest.cut_out(edit self, tree: Tree, key: Int, cell: ProofOnly<Int>) -> (Tree, V) {
  spec is_valid = (old self).can_remove(tree, key, cell)
  spec owner = (old @nodes).owner_at(cell)
  spec entry = (old @nodes).entry_at(cell) else 0

  claim if is_valid { @has_removed(old @nodes, result.0, cell, result.1) }

  proof if is_valid {
    prove @nodes.is_placed(entry)
    span_is_exact(tree, @nodes, owner)
    @nodes.keys_are_unique()
  }

  (below, rest) = @split(tree, key)
  spec halved = @nodes
  proof if is_valid {
    halved.all_are_under_tops()
    prove every node: Node {
      if halved.mark(node).is_loose() and halved.mark(node).owner == owner {
        below.has_root(node) or rest.has_root(node)
      }
    }

    prove halved.is_placed(entry)
      and rest.size > 0
      and rest.first == key
      and not below.has_root(rest.top())
  }

  (single, above) = if key == rest.last { (rest, Tree {}) } else { @split(rest, key + 1) }
  spec parted = @nodes
  proof if is_valid {
    prove parted.is_sound()
      and parted.is_at_rest()
      and parted.keeps_entries(old @nodes)
      and parted.has_unique_keys()
    prove single.size > 0
      and single.is_in(parted)
      and single.first == key
      and single.last == key
      and single.owner(parted) == owner
    prove below.is_in(parted)
      and (below.size == 0 or (below.owner(parted) == owner and below.last < key))
    prove above.is_in(parted)
      and (above.size == 0 or (above.owner(parted) == owner and above.first > key))
    prove keeps_other_roots(old @nodes, parted, owner, owner)
    prove every node: Node {
      if parted.mark(node).is_loose() and parted.mark(node).owner == owner {
        below.has_root(node) or single.has_root(node) or above.has_root(node)
      }
    }

    is_one_entry(single, parted)
    prove parted.entry_at(single.root * width) is some(found)
      and parted.is_placed(found)
      and found == entry
  }

  @nodes.note_open(single.root, 0, proof_only(:cut))
  item = @nodes.take_item(@nodes.first_cell(single.root))
  prove if is_valid {
    @nodes.is_sound() and @nodes.is_emptied(single.root) and item.entry == entry
  }

  @nodes.free_leaf(single.root)
  spec emptied = @nodes
  prove if is_valid {
    emptied.is_sound()
      and emptied.changes_only(parted, single.top())
      and emptied.keeps_others(parted, entry)
      and not emptied.is_placed(entry)
  }

  prove if is_valid {
    emptied.has_unique_keys() and can_merge(emptied, below, above)
  }

  merged = @merge(below, above)
  proof if is_valid { nothing_collides(merged, emptied, below, above, @nodes) }
  Item { value, .. } = take item
  (merged.tree, value)
}

// Frees a whole tree, with its values and its entries' slots.
pub fn Forest.clear(edit self, tree: Tree) {
  spec owner = tree.owner(old @nodes)

  claim if tree.size == 0 { identical(self, old self) }
  claim if tree.size > 0 and (old self).has_tree(tree, owner) {
    @has_new_tree(old @nodes, Tree {}, owner) and has_cleared(old @nodes, @nodes, owner)
  }

  if not tree.is_empty() { clear_under(edit @nodes, tree.root, tree.height) }
}

// allow(deep-input): it goes one call deeper for each level of a balanced tree.
fn clear_under<V: Owned, width, fanout>(
  edit nodes: Nodes<V, width, fanout>,
  top: NodeId,
  height: Size,
) {
  decreases height
  spec node = Node { height, id: top }
  spec was = (old nodes).mark(node)
  spec is_valid = (old nodes).is_sound()
    and was.is_loose()
    and not was.is_open
    and every other: Node {
      (old nodes).mark(other).role != :hung or not (old nodes).mark(other).is_open
    }

  claim if is_valid {
    has_cleared(old nodes, nodes, was.owner)
      and nodes.mark(node).role == :free
      and every other: Node { other == node or nodes.keeps_if_held(old nodes, other) }
  }

  if height == 0 { return clear_leaf(edit nodes, top) }

  nodes.note_open(top, height, proof_only(:cut))
  spec opened = nodes
  prove if is_valid {
    every i in 0..nodes.count(node) { (old nodes).hangs_from(nodes.child_of(node, i), node) }
  }

  prove if is_valid {
    every other: Node {
      if (old nodes).hangs_from(other, node) { nodes.is_child(other, node) }
    }
  }

  for index in 0..nodes.branch_links[top].count {
    invariant if is_valid {
      has_cleared(old nodes, nodes, was.owner) and every other: Node {
        is_done = (old nodes).hangs_from(other, node) and opened.link_of(other).index < index
        if is_done { not nodes.mark(other).is_held() } else { nodes.keeps_if_held(opened, other) }
      }
    }

    prove if is_valid {
      nodes.keeps_node(opened, node)
        and opened.suits_child(node, was, index)
        and nodes.keeps_node(opened, opened.child_of(node, index))
    }

    clear_under(edit nodes, nodes.child(top, index).node, height - 1)
  }

  nodes.free_branch(top, height)
}

fn clear_leaf<V: Owned, width, fanout>(edit nodes: Nodes<V, width, fanout>, leaf: NodeId) {
  spec node = leaf_node(leaf)
  spec was = (old nodes).mark(node)
  spec is_valid = (old nodes).is_sound() and was.is_loose() and not was.is_open

  claim if is_valid {
    has_cleared(old nodes, nodes, was.owner)
      and nodes.mark(node).role == :free
      and nodes.changes_only(old nodes, node)
  }

  proof if is_valid { nodes.look_at_leaf(node, no_leaf) }
  nodes.note_open(leaf, 0, proof_only(:cut))
  for cell in nodes.first_cell(leaf)..nodes.end_cell(leaf) {
    invariant if is_valid {
      has_cleared(old nodes, nodes, was.owner) and every other: Int {
        nodes.entry_at(other)
          == if leaf * width <= other < cell { none } else { (old nodes).entry_at(other) }
      }
    }

    entry = nodes.take_item(cell).entry
    nodes.remove_entry(entry)
  }

  nodes.free_leaf(leaf)
}

// Divides a tree into the keys that are below `key`, and the rest.
pub fn Forest.split(edit self, tree: Tree, key: Int) -> (Tree, Tree) {
  claim if (old @nodes).is_sound() and (old @nodes).is_at_rest() and tree.is_in(old @nodes) {
    tree.is_divided(old @nodes, key, @nodes, result)
  }

  tree.split(edit @nodes, key)
}

pub fn Forest.merge(edit self, ours: Tree, theirs: Tree) -> Merged<V> {
  claim if (old self).is_idle() and can_merge(old @nodes, ours, theirs) {
    @is_idle() and result.is_of(old @nodes, ours, theirs, @nodes)
  }

  if @merger is none { @merger = Box.of(Merger.new()) }
  edit merger = @merger else panic("it has just been made")
  merger.merge(edit @nodes, ours, theirs)
}

// Makes one entry of the two that have collided, which the handles of both lead to.
pub fn Forest.settle(
  edit self,
  take collision: Collision<V>,
  combine: fn(Int, take V, take V) -> V,
) {
  spec staying = old collision.ours
  spec arriving = old collision.theirs.entry
  spec label = (old @nodes).label(staying)
  spec is_valid = (old @nodes).is_settled()
    and (old @nodes).is_placed(staying)
    and (old @nodes).can_place(arriving)
    and (old @nodes).label(arriving) == Label { ..label, is_guest: true }

  claim if is_valid { has_settled(old @nodes, @nodes, staying, arriving) }
  claim if is_valid and (old @nodes).value_of(staying) is some(value) {
    entry = if @nodes.is_placed(staying) { staying } else { arriving }
    identical(@nodes.value_of(entry), some(combine(collision.key, value, collision.theirs.value)))
  }

  Collision { key, ours, theirs } = take collision
  cell = @nodes.cell_of(ours)
  proof if is_valid { @nodes.look_at_leaf(@nodes.leaf_at(cell), no_leaf) }
  item = @nodes.take_item(cell)
  entry = @nodes.slots.combine(ours, theirs.entry)
  prove if is_valid { @nodes.has_sound_homes() }
  @nodes.fill(cell, Item { entry, value: combine(key, item.value, theirs.value) })
  proof if is_valid {
    @nodes.leaf_was_edited(old @nodes, cell / width)
    @nodes.edit_is_done(cell / width)
  }
}
