// What the public calls do to the trees. These functions change a map's tree in the forest, and
// keep the roster's record of it up to date.

part of shiftmap

fn ShiftMaps.tree(self, map: MapId) -> Tree { @maps.tree(number_of(map)) }

fn ShiftMaps.set_tree(edit self, owner: u32, tree: Tree) {
  spec is_valid =
    is_all_of(tree, old @forest.nodes, owner) and (old @maps).has((old @maps).id_at(owner))

  claim @keeps_maps(old self)
    and every number: u32 { @maps.id_at(number) == (old @maps).id_at(number) }
  claim if is_valid and (old self).is_sound_apart_from(owner, owner) { @has_sound_trees() }

  // After a split, another map is still waiting for its tree.
  claim every other: u32 {
    if is_valid and other != owner and (old self).is_sound_apart_from(owner, other) {
      @is_sound_apart_from(other, other) and every each: Tree {
        not is_all_of(each, old @forest.nodes, other) or is_all_of(each, @forest.nodes, other)
      }
    }
  }

  @maps.tree(owner) = tree
  @forest.set_owner(tree, owner)
  proof if is_valid and (old self).is_sound_apart_from(owner, owner) {
    prove every number: u32 { is_all_of(@maps.tree_at(number), @forest.nodes, number) }
    prove every node: Node {
      mark = @forest.nodes.mark(node)
      if mark.is_loose() { @maps.tree_at(mark.owner).has_root(node) }
    }
  }
}

// Gives a live entry its place in a map. `before` is the entry that will precede it.
inline fn ShiftMaps.put_in(edit self, map: MapId, before: Position?, key: Int, take item: Item<V>) {
  spec owner = number_of(map)
  spec is_valid = (old self).has_sound_trees()
    and (old self).has_map(map)
    and (old @forest.nodes).label(old item.entry).owner == owner
    and (old @forest).can_insert((old @maps).tree_at(owner), key, old item.entry)
    and precedes(before, (old @maps).tree_at(owner), old @forest.nodes, key)

  claim @keeps_maps(old self)
    and every number: u32 { @maps.id_at(number) == (old @maps).id_at(number) }
  claim if is_valid {
    @has_sound_trees()
      and @forest.nodes.slots.has_bonds_of(old @forest.nodes.slots)
      and @forest.nodes.holds(item)
      and @forest.nodes.keeps_others(old @forest.nodes, item.entry)
  }

  grown = @forest.insert(@tree(map), before, key, item)
  @set_tree(number_of(map), grown)
  proof if is_valid { @forest.nodes.slots.bonds_are_kept(old @forest.nodes.slots) }
}

// Takes an entry out of its map, and returns its value. The entry is still live.
inline fn ShiftMaps.take_out(edit self, entry: EntryId) -> V {
  spec is_valid = (old self).is_sound() and (old @forest.nodes).is_placed(entry)

  claim @keeps_maps(old self)
    and every number: u32 { @maps.id_at(number) == (old @maps).id_at(number) }
  claim if is_valid {
    @has_sound_trees()
      and @forest.nodes.slots.has_bonds_of(old @forest.nodes.slots)
      and @forest.nodes.keeps_others(old @forest.nodes, entry)
      and @forest.nodes.can_place(entry)
      and identical((old @forest.nodes).value_of(entry), some(result))
  }

  proof if is_valid { @look_at_entries() }
  cell = @forest.nodes.cell_of(entry)
  (owner, offset) = @forest.nodes.locate(cell)
  tree = @maps.tree(owner)
  prove if is_valid { @forest.can_remove(tree, tree.first +% offset, cell) }
  (rest, value) = @forest.remove(tree, tree.first +% offset, cell)
  proof if is_valid { @others_are_kept(old self, owner, owner) }
  @set_tree(owner, rest)
  proof if is_valid { @forest.nodes.slots.bonds_are_kept(old @forest.nodes.slots) }
  value
}

// Divides a map's tree at a key, and returns the new map that has the upper part.
inline fn ShiftMaps.split_tree(edit self, map: MapId, key: Int) -> MapId {
  spec owner = number_of(map)
  spec is_valid = (old self).is_sound() and (old self).has_map(map)

  claim @maps.only_ages(old @maps)
  claim if is_valid {
    @has_only_relocated(old self) and @has_split(old self, map, key, result)
  }

  proof if is_valid { @look_at_entries() }
  (below, rest) = @forest.split(@tree(map), key)
  lifted = @maps.add()
  spec divided = @forest.nodes
  prove if is_valid {
    lifted != owner and every node: Node {
      mark = divided.mark(node)
      if mark.is_loose() {
        mark.owner != lifted
          and (mark.owner == owner) == (below.has_root(node) or rest.has_root(node))
      }
    }
  }

  @forest.nodes.note_transfer(proof_only(Transfer { from: owner, to: lifted, key }))
  proof if is_valid {
    prove is_all_of(below, @forest.nodes, owner) and is_all_of(rest, @forest.nodes, lifted)
    @others_are_kept(old self, owner, lifted)
  }

  @set_tree(lifted, rest)
  @set_tree(number_of(map), below)
  prove if is_valid {
    every entry: EntryId { @forest.nodes.keeps_item(old @forest.nodes, entry) }
  }

  @maps.id_of(lifted)
}

// Makes one tree of two maps' trees, and removes the source.
fn ShiftMaps.merge_trees(edit self, target: u32, source: u32) -> Merged<V> {
  spec is_valid = (old self).is_sound()
    and target != source
    and (old @maps).has((old @maps).id_at(target))
    and (old @maps).has((old @maps).id_at(source))

  claim if is_valid {
    @has_joined(old self, result.collisions, target, source)
      and @has_removed_map(old self, (old @maps).id_at(source))
  }

  claim @maps.only_ages(old @maps)

  proof if is_valid { @look_at_entries() }
  (ours, theirs) = (@maps.tree(target), @maps.remove(source))
  @forest.nodes.note_transfer(
    proof_only(Transfer { from: source, to: target, key: Int.min_value() })
  )
  spec start = @forest.nodes
  prove if is_valid { can_merge(start, ours, theirs) }
  prove if is_valid {
    every node: Node {
      if start.mark(node).is_loose() {
        start.mark(node).owner != source
          and (start.mark(node).owner == target) == (ours.has_root(node) or theirs.has_root(node))
      }
    }
  }

  merged = @forest.merge(ours, theirs)
  proof if is_valid {
    prove is_all_of(merged.tree, @forest.nodes, target)
      and is_all_of(Tree {}, @forest.nodes, source)
    @others_are_kept(old self, target, source)
    prove @is_sound_apart_from(target, target)
    prove every collision in merged.collisions {
      start.is_placed(collision.ours)
        and start.is_placed(collision.theirs.entry)
        and start.label(collision.theirs.entry).owner == target
        and start.label(collision.theirs.entry).is_guest
    }
  }

  @set_tree(target, merged.tree)
  merged
}

fn ShiftMaps.settle_all(
  edit self,
  take collisions: List<Collision<V>>,
  combine: fn(Int, take V, take V) -> V,
) {
  spec is_valid = (old self).can_settle(old collisions)

  claim if is_valid {
    @has_settled_up_to(old self, collisions, collisions.size) and @is_sound()
  }

  claim if is_valid {
    every collision in collisions { @has_combined(old self, collision, combine) }
  }

  for done, collision in take collisions {
    invariant if is_valid { @has_settled_up_to(old self, old collisions, done) }
    invariant if is_valid {
      every i in 0..done { @has_combined(old self, (old collisions)[i], combine) }
    }

    @forest.settle(collision, combine)
  }
}
