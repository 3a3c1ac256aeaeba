// How the maps relate to the trees, and why each call keeps that so. None of this is compiled.

part of shiftmap

// Whether each map's tree is sound, and has all that the chart gives to that map.
spec fn ShiftMaps.has_sound_trees(self) -> Bool {
  @forest.is_idle()
    and @forest.nodes.is_settled()
    and @maps.is_sound()
    and every number: u32 { is_all_of(@maps.tree_at(number), @forest.nodes, number) }
}

// The same, except that two maps' trees may not be the ones that the roster has.
spec fn ShiftMaps.is_sound_apart_from(self, a: u32, b: u32) -> Bool {
  nodes = @forest.nodes
  @forest.is_idle()
    and nodes.is_sound()
    and nodes.has_only_roles(:root)
    and @maps.is_sound()
    and (every number: u32 {
      number == a or number == b or is_all_of(@maps.tree_at(number), nodes, number)
    })
    and every node: Node {
      mark = nodes.mark(node)
      if mark.is_loose() and mark.owner != a and mark.owner != b {
        nodes.link_of(node).is_root and nodes.link_of(node).parent == mark.owner
      }
    }
}

// A step that leaves the other maps' roots alone keeps their trees sound.
proof fn ShiftMaps.others_are_kept(self, before: ShiftMaps<V>, a: u32, b: u32) {
  require before.has_sound_trees(),
    @forest.is_idle(),
    @forest.nodes.is_sound(),
    @forest.nodes.has_only_roles(:root),
    @maps.is_sound()
  require every number: u32 {
    number == a or number == b or @maps.tree_at(number) == before.maps.tree_at(number)
  }

  require every node: Node {
    (was, mark) = (before.forest.nodes.mark(node), @forest.nodes.mark(node))
    if (was.is_loose() and was.owner != a and was.owner != b)
        or (mark.is_loose() and mark.owner != a and mark.owner != b) {
      mark == Mark { ..was, is_guest: mark.is_guest }
        and @forest.nodes.link_of(node) == before.forest.nodes.link_of(node)
    }
  }

  claim @is_sound_apart_from(a, b)
}

// Every entry is in a map that exists, within its span, and has a handle. No two have one place.
proof fn ShiftMaps.look_at_entries(self) {
  spec nodes = @forest.nodes

  require @is_sound()

  claim nodes.has_unique_keys()
  claim every entry: EntryId {
    label = nodes.label(entry)
    tree = @maps.tree_at(label.owner)
    if nodes.is_placed(entry) {
      tree.size > 0 and tree.first <= label.key <= tree.last and @maps.has(@maps.id_at(label.owner))
    }
  }

  nodes.keys_are_unique()
  nodes.all_are_under_tops()
}

proof fn ShiftMaps.one_place_is_one_entry(self) {
  require @is_sound()

  claim every a: Handle<V> {
    every b: Handle<V> {
      if @place(a) is not none and @place(a) == @place(b) { @fate(a) == @fate(b) }
    }
  }

  @look_at_entries()
}

proof fn ShiftMaps.places_have_values(self) {
  require @is_sound()
  claim every handle: Handle<V> { (@place(handle) is none) == (@value(handle) is none) }
}

proof fn ShiftMaps.entries_have_handles(self) {
  spec nodes = @forest.nodes

  require @is_sound()

  claim every entry: EntryId {
    if nodes.is_placed(entry) {
      any handle: Handle<V> { @fate(handle) == :leads_to(entry) }
    }
  }

  prove every entry: EntryId {
    if nodes.is_placed(entry) { @fate(nodes.slots.handle_of<V>(entry)) == :leads_to(entry) }
  }
}

proof fn ShiftMaps.key_has_handle(self, map: MapId, key: Int) {
  spec nodes = @forest.nodes

  require @is_sound(), @has_map(map), fits(key)

  claim if @has_key(map, key) {
    any handle: Handle<V> { @place(handle) == Location { map, key } }
  }

  prove every entry: EntryId {
    if nodes.is_placed(entry) { @fate(nodes.slots.handle_of<V>(entry)) == :leads_to(entry) }
  }
}

proof fn ShiftMaps.size_is_count(self, map: MapId) {
  spec nodes = @forest.nodes
  spec owner = number_of(map)
  spec tree = @maps.tree_at(owner)

  require @is_sound()

  claim tree.size == @key_count(map)

  span_is_exact(tree, nodes, owner)
  if tree.size == 0 {} else { nodes.size_counts_keys(tree.top()) }
}

// Every tree is balanced: a thin node has its map's first or last entry under it, and a tree with
// two or more levels of branches has at least 24 * 12^(height - 2) entries.
pub proof fn trees_are_balanced(maps: ShiftMaps<Int>, map: MapId) {
  spec nodes = maps.forest.nodes
  spec tree = maps.maps.tree_at(number_of(map))

  require maps.is_sound()

  claim every node: Node {
    mark = nodes.mark(node)
    if mark.role != :free and mark.owner == number_of(map) and nodes.is_thin(node) {
      mark.first == tree.first or mark.last == tree.last
    }
  } by {
    nodes.edge_is_shared(node)
  }

  claim if tree.size > 0 and tree.height >= 2 { tree.size >= 24 * 12.power(tree.height - 2) }

  if tree.size > 0 and tree.height >= 2 {
    nodes.tall_tree_is_large(tree.top())
    least_size_is_a_power(tree.height - 2)
  }
}

proof fn least_size_is_a_power(height: Int) {
  require height >= 0
  claim least_size<width, fanout>(height) == 24 * 12.power(height)
}

// Whether the collisions before `done` have been settled since `merged`, and no others.
spec fn ShiftMaps.has_settled_up_to(
  self,
  merged: ShiftMaps<V>,
  collisions: [Collision<V>],
  done: Int,
) -> Bool {
  (before, nodes) = (merged.forest.nodes, @forest.nodes)
  @has_sound_trees()
    and nodes.labels == before.labels
    and (every i, collision in collisions {
      (ours, theirs) = (collision.ours, collision.theirs.entry)
      if i < done {
        nodes.is_placed(ours) != nodes.is_placed(theirs)
          and nodes.slots.is_live(ours) == nodes.is_placed(ours)
          and nodes.slots.is_live(theirs) == nodes.is_placed(theirs)
      } else {
        nodes.keeps_item(before, ours) and nodes.can_place(theirs)
      }
    })
    and (every entry: EntryId {
      (nodes.keeps_item(before, entry)
          and nodes.slots.is_live(entry) == before.slots.is_live(entry))
        or any i, collision in collisions {
          i < done and (collision.ours == entry or collision.theirs.entry == entry)
        }
    })
    and every ticket: Ticket {
      match (before.slots.fate(ticket), nodes.slots.fate(ticket)) {
        (:leads_to(was), :leads_to(entry)) => nodes.label(entry).key == nodes.label(was).key
          and nodes.label(entry).owner == nodes.label(was).owner
          and (entry == was or not nodes.slots.is_live(was))
        (was, fate) => fate == was
      }
    }
}

// Whether a merge has made its tree, and has these collisions left to settle.
spec fn ShiftMaps.can_settle(self, collisions: [Collision<V>]) -> Bool {
  nodes = @forest.nodes
  @has_sound_trees()
    and (every collision in collisions {
      label = nodes.label(collision.ours)
      nodes.is_placed(collision.ours)
        and nodes.can_place(collision.theirs.entry)
        and label.key == collision.key
        and nodes.label(collision.theirs.entry) == Label { ..label, is_guest: true }
    })
    and (every j in 0..collisions.size {
      every i in 0..j { collisions[i].key < collisions[j].key }
    })
    and every entry: EntryId {
      not nodes.can_place(entry) or any collision in collisions { collision.theirs.entry == entry }
    }
}

// Whether two maps' trees have become one, without the source's entries that collided.
spec fn ShiftMaps.has_joined(
  self,
  start: ShiftMaps<V>,
  collisions: [Collision<V>],
  target: u32,
  source: u32,
) -> Bool {
  (before, nodes) = (start.forest.nodes, @forest.nodes)
  transfer = Transfer { from: source, to: target, key: Int.min_value() }
  @can_settle(collisions)
    and (every number: u32 {
      number == source or @maps.id_at(number) == start.maps.id_at(number)
    })
    and nodes.slots.has_handles_of(before.slots)
    and (every entry: EntryId { nodes.label(entry) == transfer.of_label(before.label(entry)) })
    and (every entry: EntryId { nodes.keeps_item(before, entry) or nodes.can_place(entry) })
    and every collision in collisions {
      before.holds(collision.theirs)
        and before.label(collision.theirs.entry).owner == source
        and before.label(collision.ours).owner == target
    }
}

// The entry that a collision has left.
spec fn ShiftMaps.survivor(self, collision: Collision<V>) -> EntryId {
  if @forest.nodes.is_placed(collision.ours) { collision.ours } else { collision.theirs.entry }
}

spec fn ShiftMaps.has_combined(
  self,
  before: ShiftMaps<V>,
  collision: Collision<V>,
  combine: fn(Int, take V, take V) -> V,
) -> Bool {
  ours = before.forest.nodes.value_of(collision.ours) else return false
  identical(
    @forest.nodes.value_of(@survivor(collision)),
    some(combine(collision.key, ours, collision.theirs.value)),
  )
}

// A merge's collisions are exactly the keys that both maps had, and no other entry has changed.
proof fn ShiftMaps.collisions_are_ties(
  self,
  start: ShiftMaps<V>,
  joined: ShiftMaps<V>,
  collisions: [Collision<V>],
  target: u32,
  source: u32,
) {
  spec before = start.forest.nodes
  spec nodes = @forest.nodes

  require start.is_sound(), target != source, joined.has_joined(start, collisions, target, source)
  require @is_sound(), @has_settled_up_to(joined, collisions, collisions.size)

  claim every entry: EntryId {
    label = before.label(entry)
    is_tie = (label.owner == target or label.owner == source)
      and before.has_key(target, label.key)
      and before.has_key(source, label.key)
    if before.is_placed(entry) and not is_tie { nodes.keeps_item(before, entry) }
  }

  claim every a: EntryId {
    every b: EntryId {
      (ours, theirs) = (before.label(a), before.label(b))
      if before.is_placed(a)
          and before.is_placed(b)
          and ours.owner == target
          and theirs.owner == source
          and ours.key == theirs.key {
        any collision in collisions { collision.ours == a and collision.theirs.entry == b }
      }
    }
  }

  claim every collision in collisions {
    identical(joined.forest.nodes.value_of(collision.ours), before.value_of(collision.ours))
      and identical(before.value_of(collision.theirs.entry), some(collision.theirs.value))
      and before.label(collision.ours).key == collision.key
      and every ticket: Ticket {
        if before.slots.fate(ticket) == :leads_to(collision.ours) {
          nodes.slots.fate(ticket) == :leads_to(@survivor(collision))
        }
      }
  }

  before.keys_are_unique()
  joined.forest.nodes.keys_are_unique()
  nodes.keys_are_unique()
  prove every collision in collisions {
    before.is_placed(collision.ours) and before.is_placed(collision.theirs.entry)
  }

  prove every collision in collisions {
    before.has_key(target, collision.key) and before.has_key(source, collision.key)
  }
}

// Settling the collisions of two trees that have been joined completes their maps' merge.
proof fn ShiftMaps.settling_completes_merge(
  self,
  start: ShiftMaps<V>,
  joined: ShiftMaps<V>,
  collisions: [Collision<V>],
  target: MapId,
  source: MapId,
  combine: fn(Int, take V, take V) -> V,
) {
  require start.is_sound(), start.has_map(target), start.has_map(source), target != source
  require joined.has_joined(start, collisions, number_of(target), number_of(source))
  require @is_sound(), @has_settled_up_to(joined, collisions, collisions.size)
  require identical(@maps, joined.maps)
  require every collision in collisions { @has_combined(joined, collision, combine) }

  claim every handle: Handle<V> {
    if start.place(handle) is some(was) and (was.map == source or was.map == target) {
      @place(handle) == Location { ..was, map: target }
    } else {
      @keeps_handle(start, handle)
    }
  }

  claim every staying: Handle<V> {
    every arriving: Handle<V> {
      if start.would_collide(staying, arriving, target, source) {
        @fate(arriving) == @fate(staying) and @has_combined_pair(start, staying, arriving, combine)
      }
    }
  }

  claim @is_merging(start, target, source, combine)

  start.places_have_values()
  @collisions_are_ties(start, joined, collisions, number_of(target), number_of(source))
  @one_place_is_one_entry()
}
