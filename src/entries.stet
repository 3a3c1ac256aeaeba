// Reading entries out of leaves: one at a position, or many in key order.

part of shiftmap

fn ShiftMaps.entry_at(self, at: Position) -> Entry<V> {
  @entry_of(at.key(@forest.nodes), @forest.nodes.item(at.cell))
}

inline fn ShiftMaps.entry_of(self, key: Int, item: read Item<V>) -> Entry<V> {
  Entry { key, value: item.value, handle: @forest.nodes.slots.handle_of(item.entry) }
}

// The iterator that `entries` returns.
pub type Entries<V: Owned> {
  maps: read ShiftMaps<V>,
  last_key: Int,

  // The part of the current leaf that's wanted, and how much of that has been read.
  stretch: Stretch<V>,
  read_count: Size = 0,

  next_leaf: Position?,
  rest: ProofOnly<Rest>,
}

pub Entries<V> is Iterator {
  inline fn next(edit self) -> Entry<V>? {
    spec rest = old @rest

    // It gives the lowest key that's left in its range, and ends only when there's none.
    claim identical(@maps, old @maps) and @last_key == old @last_key
    claim if (old self).is_sound() {
      @is_sound() and match result {
        some(entry) => @maps.has_entry(rest.map, entry)
          and rest.from <= entry.key <= @last_key
          and @maps.is_clear(rest.map, rest.from, entry.key - 1)
          and @rest == Rest { ..rest, from: entry.key + 1 }
        none => @maps.is_clear(rest.map, rest.from, @last_key) and @rest == rest
      }
    }

    if @read_count >= @stretch.size() {
      @read_leaf(try @next_leaf)
      if @stretch.size() == 0 { return none }
    }

    index = @read_count
    @read_count += 1
    @rest = proof_only(Rest { ..rest, from: @stretch.key_at(index) + 1 })
    proof if (old self).is_sound() { @maps.look_at_entries() }

    // This keeps the proof of the entry's place short.
    proof if (old self).is_sound() {
      (nodes, entry) = (@maps.forest.nodes, @stretch.entry_at(index) else 0)
      prove @stretch.is_true_at(nodes, index) and nodes.slots.is_live(entry)
      prove nodes.label(entry).key == @stretch.key_at(index)
      prove @maps.maps.id_at(nodes.label(entry).owner) == rest.map
    }

    @maps.entry_of(@stretch.key(index), @stretch.item(index))
  }
}

inline fn Entries.read_leaf(edit self, start: Position) {
  spec is_valid =
    (old self).is_sound() and old @read_count >= (old @stretch).size() and old @next_leaf == start

  claim @read_count == 0
  claim if is_valid { @is_sound() and (@stretch.size() > 0 or @next_leaf is none) }

  (end, next_leaf) = start.read_ahead(@maps.forest.nodes, @last_key)
  @stretch = @maps.forest.nodes.stretch(start.cell, end, start.leaf_key)
  (@read_count, @next_leaf) = (0, next_leaf)
  proof if is_valid {
    nodes = @maps.forest.nodes
    nodes.look_at_leaf(nodes.leaf_at(start.cell), no_leaf)
    nodes.cells_are_neighbors(nodes.leaf_at(start.cell))
    prove every i in 0..@stretch.size() { @stretch.key_at(i) == nodes.key_at(start.cell + i) }
    prove every i in 0..@stretch.size() {
      nodes.label(@stretch.entry_at(i) else 0).owner == number_of(@rest.map)
    }
  }
}

// The rest of this file is only for proofs.

// What an iterator has yet to give: a map's entries from a key on.
spec data Rest { map: MapId, from: Int }

// Whether an iterator's stretch has the next few of its entries, and it knows where to go on.
spec fn Entries.is_sound(self) -> Bool {
  (nodes, owner) = (@maps.forest.nodes, number_of(@rest.map))
  @maps.is_sound()
    and @maps.has_map(@rest.map)
    and (every i in @read_count..@stretch.size() {
      key = @stretch.key_at(i)
      @stretch.is_true_at(nodes, i)
        and nodes.label(@stretch.entry_at(i) else 0).owner == owner
        and @key_from(i) <= key <= @last_key
        and nodes.is_clear(owner, @key_from(i), key - 1)
    })
    and is_next(@next_leaf, nodes, owner, @key_from(@stretch.size()), @last_key)
}

// The lowest key that could be at an index of the stretch.
spec fn Entries.key_from(self, index: Int) -> Int {
  if index <= @read_count { @rest.from } else { @stretch.key_at(index - 1) + 1 }
}
