// Ordered maps with Int keys that can be split at a key, shifted as a whole and merged again, even
// when their keys interleave. A handle follows its entry through all of that.
//
// Maps that exchange entries live in one ShiftMaps, and are named by MapIds. A call takes O(log n)
// time for a map of n entries, unless its comment says otherwise. UndoableMaps, in src/history/,
// has the same calls with undo and redo.
//
// This file has the public calls and their claims. The claims' words are defined in src/proofs/:
// terms.stet for one state, comparisons.stet for two, and effects.stet for what each edit does.

pub module

import ./src/btree/forest { Forest, is_all_of, precedes, span_is_exact }
import ./src/btree/merge { Collision, Merged, can_merge }
import ./src/btree/nodes {
  Item, Label, Mark, Node, Stretch, Transfer, least_size, no_leaf, wrapped,
}
import ./src/btree/tree { Position, Tree, is_next }
import ./src/roster { Roster, number_of }
import ./src/slots { Bond, EntryId, Fate, Ticket, ticket_of }

// Plain maps.
part src/trees, src/entries, src/passages
part src/proofs/terms, src/proofs/comparisons, src/proofs/effects
part src/proofs/maps, src/proofs/moves

// The history, which is built on them.
part src/history/history, src/history/edits, src/history/changes
part src/history/proofs/changes, src/history/proofs/steps

// Follows one entry wherever it goes, and finds nothing once that's removed. A combined entry has
// several handles, which aren't `==`, so compare them with `is_same_entry`.
pub type Handle<V> = slots.Handle<V>

// Names one map. Like a Handle, it only has a meaning in the ShiftMaps that it came from.
pub type MapId = roster.MapId

// Where an entry is now.
pub data Location { map: MapId, key: Int }

// A map's lowest and highest keys.
pub data Span { first: Int, last: Int }

// An entry as it is now. It borrows the value, so the maps can't change while it's in use.
pub data Entry<V: Owned> { key: Int, value: read V, handle: Handle<V> }

// What a merge did.
pub data MergeReport {
  // How many runs of entries were moved. Only the nodes near their ends were taken apart.
  runs: Size = 0,
  // How many keys were in both maps.
  collisions: Size = 0,
}

// What a move did.
pub data MoveReport {
  // How many entries the passage had.
  entries: Size = 0,
  // How many of them landed on an entry that stayed.
  collisions: Size = 0,
}

pub data KeyTaken { key: Int }

KeyTaken is Shown {
  fn text(self) -> Text { "the map already has an entry at {@key}" }
}

// A shift by `delta` would have taken `key` outside Int's range.
pub data Overflow { key: Int, delta: Int }

Overflow is Shown {
  fn text(self) -> Text { "shifting the key {@key} by {@delta} would overflow" }
}

// A move would have taken the entry at `key`, its passage's last, outside Int's range. The distance
// from a first key to a landing key needn't fit in an Int.
pub data MoveOverflow { key: Int, delta: i128 }

MoveOverflow is Shown {
  fn text(self) -> Text { "moving the key {@key} by {@delta} would overflow" }
}

// How many entries a leaf can hold, and how many children a branch can. Halving or doubling either
// made test/session.stet slower.
const width = 64
const fanout = 32

// A family of maps from Ints to values of V.
//
// The claims take it as given that it's sound. A new one is, and every call keeps it so.
pub type ShiftMaps<V: Owned> { forest: Forest<V, width, fanout>, maps: Roster }
  claim every pub method except [get] {
    if (old self).is_sound() { @is_sound() }
  }

  // No map is given an id that another has had.
  claim every pub method except [get] { @maps.only_ages(old @maps) }

  // A handle that has been given out never counts as new again.
  claim every pub method except [get] {
    if (old self).is_sound() { @remembers_handles(old self) }
  }

  // Once an entry has been removed, its handles never find anything again.
  claim every pub method except [get] {
    if (old self).is_sound() {
      every ticket: Ticket { not (old self).has_expired(ticket) or @has_expired(ticket) }
    }
  }

pub fn ShiftMaps.new() -> ShiftMaps<V> {
  claim result.is_sound()
  claim every handle: Handle<V> { result.place(handle) is none }
  claim every map: MapId { not result.has_map(map) }

  ShiftMaps { forest: Forest.new(), maps: Roster.new() }
}

// Makes an empty map.
pub fn ShiftMaps.add_map(edit self) -> MapId {
  claim if (old self).is_sound() {
    @has_added_empty_map(old self, result) and @keeps_fates(old self)
  }

  proof if @is_sound() { @look_at_entries() }
  @maps.id_of(@maps.add())
}

// Removes a map and all its entries, in O(n) time.
pub fn ShiftMaps.remove_map(edit self, map: MapId) {
  require @has_map(map)
  claim if (old self).is_sound() {
    @has_removed_whole_map(old self, map) and @expires_only_removed(old self)
  }

  proof if @is_sound() { @look_at_entries() }
  @forest.clear(@maps.remove(number_of(map)))
  proof if (old self).is_sound() {
    @others_are_kept(old self, number_of(map), number_of(map))
    span_is_exact(Tree {}, @forest.nodes, number_of(map))
  }
}

// Whether a map still exists. Every other call that takes a MapId requires that it does.
pub fn ShiftMaps.has_map(self, map: MapId) -> Bool { @maps.has(map) }

// Returns how many entries a map has, in constant time.
pub fn ShiftMaps.size(self, map: MapId) -> Size {
  require @has_map(map)
  claim if @is_sound() { result == @key_count(map) }

  proof if @is_sound() { @size_is_count(map) }
  @tree(map).size
}

// Returns a map's lowest and highest keys, in constant time, or none if it's empty.
pub fn ShiftMaps.span(self, map: MapId) -> Span? {
  require @has_map(map)

  // Every key of the map is within the span, and both its ends are keys.
  claim if @is_sound() {
    every handle: Handle<V> {
      if @place(handle) is some(place) and place.map == map {
        result is some(span) and span.first <= place.key <= span.last
      }
    }
  }

  claim if @is_sound() and result is some(span) {
    @has_key(map, span.first) and @has_key(map, span.last)
  }

  proof if @is_sound() { span_is_exact(@tree(map), @forest.nodes, number_of(map)) }
  tree = @tree(map)
  if tree.is_empty() { none } else { Span { first: tree.first, last: tree.last } }
}

// Adds an entry and returns its handle. If the key is taken, it fails, changes nothing and drops
// the value.
pub fn ShiftMaps.insert(edit self, map: MapId, key: Int, take value: V) -> Handle<V>
    fails KeyTaken {
  require @has_map(map)
  claim if fails { identical(self, old self) }
  claim if fails KeyTaken(error) { error.key == key }
  claim if (old self).is_sound() { fails == (old self).has_key(map, key) }
  claim if (old self).is_sound() and succeeds {
    @has_inserted(old self, result, Location { map, key }, value) and @keeps_bonds(old self)
  }

  spec owner = number_of(map)
  proof if @is_sound() { @look_at_entries() }
  tree = @tree(map)
  before = tree.at_or_before(@forest.nodes, key)
  if before?.key(@forest.nodes) == key { fail KeyTaken { key } }

  prove if @is_sound() {
    not @has_key(map, key) and precedes(before, tree, @forest.nodes, key)
  }

  // Only a guest can go in any leaf. Label's comment says why.
  entry = @forest.nodes.add_entry(proof_only(Label { owner, key, is_guest: true }))
  prove if (old self).is_sound() {
    @has_sound_trees()
      and @forest.can_insert(tree, key, entry)
      and precedes(before, tree, @forest.nodes, key)
  }

  @put_in(map, before, key, Item { entry, value })
  @forest.nodes.slots.handle_of(entry)
}

// Returns a handle of the entry at a key.
pub fn ShiftMaps.find(self, map: MapId, key: Int) -> Handle<V>? {
  require @has_map(map)
  claim if @is_sound() {
    match result {
      some(handle) => @place(handle) == Location { map, key }
      none => not @has_key(map, key)
    }
  }

  proof if @is_sound() { @look_at_entries() }
  at = try @tree(map).at_or_before(@forest.nodes, key)
  if at.key(@forest.nodes) != key { return none }
  @forest.nodes.slots.handle_of(@forest.nodes.item(at.cell).entry)
}

// Returns the first entry whose key is `key` or higher.
pub fn ShiftMaps.at_or_after(self, map: MapId, key: Int) -> Entry<V>? {
  require @has_map(map)
  claim if @is_sound() {
    match result {
      some(entry) =>
        @has_entry(map, entry) and entry.key >= key and @is_clear(map, key, entry.key - 1)
      none => @is_clear(map, key, Int.max_value())
    }
  }

  proof if @is_sound() { @look_at_entries() }
  @entry_at(try @tree(map).at_or_after(@forest.nodes, key))
}

// Returns the last entry whose key is `key` or lower.
pub fn ShiftMaps.at_or_before(self, map: MapId, key: Int) -> Entry<V>? {
  require @has_map(map)
  claim if @is_sound() {
    match result {
      some(entry) =>
        @has_entry(map, entry) and entry.key <= key and @is_clear(map, entry.key + 1, key)
      none => @is_clear(map, Int.min_value(), key)
    }
  }

  proof if @is_sound() { @look_at_entries() }
  @entry_at(try @tree(map).at_or_before(@forest.nodes, key))
}

// Goes through a map in key order, from `first` to `last` inclusive. After O(log n) time to start,
// an entry takes constant time on average.
pub fn ShiftMaps.entries(
  self,
  map: MapId,
  first: Int = Int.min_value(),
  last: Int = Int.max_value(),
) -> Entries<V> {
  require @has_map(map)
  claim identical(result.maps, self)
    and result.rest == Rest { map, from: first }
    and result.last_key == last
  claim if @is_sound() { result.is_sound() }

  proof if @is_sound() { @look_at_entries() }
  next_leaf = @tree(map).at_or_after(@forest.nodes, first)
  Entries {
    maps: self,
    last_key: last,
    stretch: Stretch.empty(),
    next_leaf,
    rest: proof_only(Rest { map, from: first }),
  }
}

// Returns an entry's value itself, so `if edit maps.get(handle) is some(value)` can change it.
pub fn ShiftMaps.get(self, handle: Handle<V>) -> edit V? {
  entry = try @forest.nodes.slots.entry_of(handle)
  @forest.nodes.item(@forest.nodes.cell_of(entry)).value
}

// `get` lends a place, so it can have no claims of its own. Nothing calls this. It says that `get`
// finds a handle's value, and that writing there changes that entry's value and nothing else.
fn write_through_get(edit maps: ShiftMaps<Int>, handle: Handle<Int>, value: Int) -> Int? {
  claim if (old maps).is_sound() {
    result == (old maps).value(handle) and (result is none) == ((old maps).place(handle) is none)
  }

  claim if (old maps).is_sound() {
    maps.is_sound() and maps.has_set_value(old maps, handle, value) and maps.keeps_fates(old maps)
  }

  proof if maps.is_sound() { maps.look_at_entries() }
  edit found = try maps.get(handle)
  replace(edit found, value)
}

// Returns the map that an entry is in now, and its key there.
pub fn ShiftMaps.locate(self, handle: Handle<V>) -> Location? {
  claim if @is_sound() { result == @place(handle) }
  claim if @is_sound() and result is some(place) { @has_map(place.map) }

  (owner, offset) =
    @forest.nodes.locate(@forest.nodes.cell_of(try @forest.nodes.slots.entry_of(handle)))
  Location { map: @maps.id_of(owner), key: @maps.tree(owner).first +% offset }
}

// Whether two handles lead to one entry, as they do once their entries have collided.
pub fn ShiftMaps.is_same_entry(self, a: Handle<V>, b: Handle<V>) -> Bool {
  claim if @is_sound() { result == (@place(a) is not none and @place(a) == @place(b)) }

  proof if @is_sound() { @look_at_entries() }
  @forest.nodes.slots.entry_of(a) is some(entry) and @forest.nodes.slots.entry_of(b) == entry
}

// Removes an entry and returns its value, or returns none if it had been removed already. A
// combined entry takes one more step for each of its handles.
pub fn ShiftMaps.remove(edit self, handle: Handle<V>) -> V? {
  claim if (old self).is_sound() { identical(result, (old self).value(handle)) }
  claim if (old self).is_sound() {
    @has_removed_entry(old self, handle) and @expires_only_removed(old self)
  }

  proof if @is_sound() { @look_at_entries() }
  entry = try @forest.nodes.slots.entry_of(handle)
  value = @take_out(entry)
  @forest.nodes.remove_entry(entry)
  value
}

// Moves the entries at `key` and above into a new map, and returns that. They keep their keys.
pub fn ShiftMaps.split(edit self, map: MapId, key: Int) -> MapId {
  require @has_map(map)
  claim if (old self).is_sound() { @has_split(old self, map, key, result) }
  claim if (old self).is_sound() { @forest.nodes.slots.has_handles_of(old @forest.nodes.slots) }

  @split_tree(map, key)
}

// Adds `delta` to every key of a map, in constant time. If any key would overflow, it fails and
// changes nothing.
pub fn ShiftMaps.shift(edit self, map: MapId, delta: Int) fails Overflow {
  require @has_map(map)
  claim fails == ((old self).span(map) is some(span) and not has_room(span, delta))
  claim if fails { identical(self, old self) }
  claim if fails Overflow(error) {
    (old self).span(map) is some(span)
      and error.delta == delta
      and error.key == if fits(span.first + delta) { span.last } else { span.first }
  }

  // It's only refused if one of the map's entries would overflow.
  claim if (old self).is_sound() and fails {
    any handle: Handle<V> {
      (old self).place(handle) is some(place) and place.map == map and not fits(place.key + delta)
    }
  }

  claim if (old self).is_sound() and succeeds {
    @has_shifted(old self, map, delta) and @keeps_fates(old self)
  }

  // No entry, no node and no other map is touched.
  claim @forest.differs_only_in_chart(old @forest) and @maps.keeps_others(old @maps, number_of(map))

  proof if @is_sound() {
    span_is_exact(@tree(map), @forest.nodes, number_of(map))
    @key_has_handle(map, @tree(map).first)
    @key_has_handle(map, @tree(map).last)
  }

  edit tree = @maps.tree(number_of(map))
  if tree.is_empty() { return }
  (tree.first, tree.last) = (shifted(tree.first, delta), shifted(tree.last, delta))
  @forest.nodes.note_shift(number_of(map), delta)
}

fn shifted(key: Int, delta: Int) -> Int { key.checked_add(delta) else fail Overflow { key, delta } }

// Moves every entry of `source` into `target`, and removes `source`. For each key that's in both,
// lowest first, `combine` is given the key, the target's value and the source's value, and returns
// the combined entry's value.
//
// With k runs and collisions among n entries, it takes O(k + k log(n / k)) time.
pub fn ShiftMaps.merge(
  edit self,
  target: MapId,
  source: MapId,
  combine: fn(Int, take V, take V) -> V,
) -> MergeReport {
  require @has_map(target), @has_map(source), target != source
  claim if (old self).is_sound() { @has_merged(old self, target, source, combine) }

  // A handle that's in neither map keeps its fate.
  claim if (old self).is_sound() {
    every handle: Handle<V> {
      map = (old self).place(handle)?.map
      map == target or map == source or @fate(handle) == (old self).fate(handle)
    }
  }

  // Both handles of a collision lead to one entry.
  claim if (old self).is_sound() {
    every staying: Handle<V> {
      every arriving: Handle<V> {
        if (old self).would_collide(staying, arriving, target, source) {
          @fate(arriving) == @fate(staying)
        }
      }
    }
  }

  merged = @merge_trees(number_of(target), number_of(source))
  report = MergeReport { runs: merged.runs, collisions: merged.collisions.size }
  spec (joined, collisions) = (self, merged.collisions)
  @settle_all(take merged.collisions, combine)
  proof if (old self).is_sound() {
    @settling_completes_merge(old self, joined, collisions, target, source, combine)
  }

  report
}

// Moves a passage, which is the entries of `source` from `first` to `last` inclusive, into
// `target`, so that `first` would fall on `landing`. The two maps may be one. Where an entry lands
// on one that isn't moving, lowest key first, `combine` is given the key, the value that stayed and
// the one that arrived. If any key would overflow, it fails and changes nothing.
//
// It takes O(log n) more time than merging the passage would.
pub fn ShiftMaps.move_passage(
  edit self,
  source: MapId,
  first: Int,
  last: Int,
  target: MapId,
  landing: Int,
  combine: fn(Int, take V, take V) -> V,
) -> MoveReport fails MoveOverflow {
  spec move = Move { source, first, last, target, landing }

  require @has_map(source), @has_map(target)
  claim if fails { identical(self, old self) }
  claim if (old self).is_sound() { fails == move.overflows(old self) }
  claim if (old self).is_sound() and succeeds { @has_moved(old self, move, combine) }
  claim if (old self).is_sound() and succeeds { result.entries == move.size(old self) }
  claim if (old self).is_sound() and move.is_empty(old self) { identical(self, old self) }

  delta = @plan_move(source, first, last, landing) else return MoveReport {}
  passage = @lift(source, first, last)
  proof if (old self).is_sound() {
    @lift_keeps_count(old self, Run { from: source, to: passage, first, last })
  }

  entries = @size(passage)
  @shift_far(passage, delta)
  spec ready = self
  merged = @merge(target, passage, combine)
  proof if (old self).is_sound() {
    @merge_completes_move(old self, ready, passage, move, combine)
  }

  MoveReport { entries, collisions: merged.collisions }
}
