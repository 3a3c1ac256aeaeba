// How trees relate to their owners. None of this is compiled.

part of forest

pub spec fn Forest.is_idle(self) -> Bool {
  match @merger {
    some(merger) => merger.is_idle()
    none => true
  }
}

pub spec fn Forest.differs_only_in_chart(self, before: Forest<V, width, fanout>) -> Bool {
  @nodes.differs_only_in_chart(before.nodes) and identical(@merger, before.merger)
}

// Whether a tree has all that an owner has.
pub spec fn is_all_of<V: Owned, width, fanout>(
  tree: Tree,
  nodes: Nodes<V, width, fanout>,
  owner: u32,
) -> Bool {
  tree.is_in(nodes) and (tree.size == 0 or tree.owner(nodes) == owner) and every node: Node {
    if nodes.mark(node).is_loose() and nodes.mark(node).owner == owner { tree.has_root(node) }
  }
}

// Whether the roots of all but two owners are as they were.
pub spec fn keeps_other_roots<V: Owned, width, fanout>(
  before: Nodes<V, width, fanout>,
  after: Nodes<V, width, fanout>,
  a: u32,
  b: u32,
) -> Bool {
  every node: Node {
    (was, mark) = (before.mark(node), after.mark(node))
    if (was.is_loose() and was.owner != a and was.owner != b)
        or (mark.is_loose() and mark.owner != a and mark.owner != b) {
      after.keeps_node(before, node)
    }
  }
}

// Whether one owner has this tree in place of its old one, and all else is as it was. Its root may
// have yet to be told whose it is.
pub spec fn Forest.has_new_tree(
  self,
  before: Nodes<V, width, fanout>,
  tree: Tree,
  owner: u32,
) -> Bool {
  @is_idle()
    and @nodes.is_sound()
    and @nodes.has_only_roles(:root)
    and is_all_of(tree, @nodes, owner)
    and keeps_other_roots(before, @nodes, owner, owner)
}

// Whether all is settled, and this is an owner's tree.
pub spec fn Forest.has_tree(self, tree: Tree, owner: u32) -> Bool {
  @is_idle() and @nodes.is_settled() and is_all_of(tree, @nodes, owner)
}

// An owner's nodes and entries are within the span of its tree, whose ends are keys.
pub proof fn span_is_exact<V: Owned, width, fanout>(
  tree: Tree,
  nodes: Nodes<V, width, fanout>,
  owner: u32,
) {
  require nodes.is_sound(), nodes.is_at_rest(), is_all_of(tree, nodes, owner)
  claim every node: Node {
    mark = nodes.mark(node)
    if mark.role != :free and mark.owner == owner {
      tree.size > 0 and tree.first <= mark.first and mark.last <= tree.last
    }
  }

  claim every entry: EntryId {
    if nodes.is_placed(entry) and nodes.label(entry).owner == owner {
      tree.size > 0 and tree.first <= nodes.label(entry).key <= tree.last
    }
  }

  claim tree.size == 0 or (nodes.has_key(owner, tree.first) and nodes.has_key(owner, tree.last))

  nodes.all_are_under_tops()
  if tree.size > 0 { nodes.ends_are_keys(tree.top()) }
}

// Whether `before` is the entry that would precede a key which isn't taken.
pub spec fn precedes<V: Owned, width, fanout>(
  before: Position?,
  tree: Tree,
  nodes: Nodes<V, width, fanout>,
  key: Int,
) -> Bool {
  at = before else return tree.size == 0 or key < tree.first
  found = nodes.key_at(at.cell)
  tree.size > 0
    and at.is_under(nodes, tree)
    and found < key
    and nodes.is_clear(tree.owner(nodes), found + 1, key)
}

// Whether an entry is ready to go into its owner's tree, at a key that isn't taken.
pub spec fn Forest.can_insert(self, tree: Tree, key: Int, entry: EntryId) -> Bool {
  label = @nodes.label(entry)
  @has_tree(tree, label.owner)
    and @nodes.can_place(entry)
    and label.key == key
    and label.is_guest
    and not @nodes.has_key(label.owner, key)
}

pub spec fn Forest.has_inserted(
  self,
  before: Nodes<V, width, fanout>,
  tree: Tree,
  item: Item<V>,
) -> Bool {
  @has_new_tree(before, tree, before.label(item.entry).owner)
    and @nodes.holds(item)
    and @nodes.keeps_others(before, item.entry)
}

pub spec fn Forest.can_remove(self, tree: Tree, key: Int, cell: Int) -> Bool {
  @nodes.entry_at(cell) is not none
    and @nodes.key_at(cell) == key
    and @has_tree(tree, @nodes.owner_at(cell))
}

pub spec fn Forest.has_removed(
  self,
  before: Nodes<V, width, fanout>,
  tree: Tree,
  cell: Int,
  value: V,
) -> Bool {
  entry = before.entry_at(cell) else return false
  @has_new_tree(before, tree, before.label(entry).owner)
    and identical(before.value_of(entry), some(value))
    and not @nodes.is_placed(entry)
    and @nodes.keeps_others(before, entry)
}

// Where keys are unique, a merge has no collisions.
proof fn nothing_collides<V: Owned, width, fanout>(
  merged: Merged<V>,
  before: Nodes<V, width, fanout>,
  ours: Tree,
  theirs: Tree,
  after: Nodes<V, width, fanout>,
) {
  require merged.is_of(before, ours, theirs, after), before.has_unique_keys()
  claim after.keeps_entries(before)
}

// A tree whose span is one key is a leaf with one entry.
proof fn is_one_entry<V: Owned, width, fanout>(tree: Tree, nodes: Nodes<V, width, fanout>) {
  require nodes.is_sound(), tree.is_in(nodes), tree.size > 0, tree.first == tree.last
  claim tree.height == 0
    and nodes.count(tree.top()) == 1
    and nodes.has_cells_for(tree.top(), nodes.mark(tree.top()))
  claim nodes.distance(tree.root * width) == 0

  if tree.height > 0 {} else { nodes.look_at_leaf(tree.top(), no_leaf) }
}

// Whether some of an owner's entries have been removed with their handles, and no others.
pub spec fn has_cleared<V: Owned, width, fanout>(
  before: Nodes<V, width, fanout>,
  after: Nodes<V, width, fanout>,
  owner: u32,
) -> Bool {
  after.is_sound()
    and after.labels == before.labels
    and (every entry: EntryId {
      is_gone = before.is_placed(entry) and not after.is_placed(entry)
      (if is_gone { before.label(entry).owner == owner } else { after.keeps_item(before, entry) })
        and after.slots.is_live(entry) == (before.slots.is_live(entry) and not is_gone)
    })
    and every ticket: Ticket {
      fate = before.slots.fate(ticket)
      after.slots.fate(ticket)
        == if fate is :leads_to(entry) and not after.slots.is_live(entry) { :expired } else { fate }
    }
}

// Whether two entries have become one of them, which is in a cell and has the handles of both.
pub spec fn has_settled<V: Owned, width, fanout>(
  before: Nodes<V, width, fanout>,
  after: Nodes<V, width, fanout>,
  a: EntryId,
  b: EntryId,
) -> Bool {
  (kept, gone) = if after.is_placed(a) { (a, b) } else { (b, a) }
  after.is_settled()
    and after.labels == before.labels
    and (every node: Node { after.keeps_node(before, node) })
    and after.is_placed(kept)
    and not after.is_placed(gone)
    and (every entry: EntryId { entry == a or entry == b or after.keeps_item(before, entry) })
    and (every entry: EntryId {
      after.slots.is_live(entry) == (entry != gone and before.slots.is_live(entry))
    })
    and every ticket: Ticket {
      fate = before.slots.fate(ticket)
      after.slots.fate(ticket) == if fate == :leads_to(gone) { :leads_to(kept) } else { fate }
    }
}
