// Ordered maps with Int keys that can be split at a key, shifted as a whole and merged again, even
// when their keys interleave. A handle follows its entry through all of that.
//
// Maps that exchange entries live in one ShiftMaps, and are named by MapIds. A call takes O(log n)
// time for a map of n entries, unless its comment says otherwise.

pub module

import ./src/btree/forest { Forest }
import ./src/btree/nodes { Item, Stretch }
import ./src/btree/tree { Position, Tree }
import ./src/roster { Roster, number_of }
import ./src/slots

// Follows one entry wherever it goes, and finds nothing once that's removed. A combined entry has
// several handles, which aren't `==`, so compare them with `is_same_entry`.
pub type Handle<V> = slots.Handle<V>

// Names one map. Like a Handle, it only has a meaning in the ShiftMaps that it came from.
pub type MapId = roster.MapId

// Where an entry is now.
pub data Location { map: MapId, key: Int }

// A map's lowest and highest keys.
pub data Span { first: Int, last: Int }

// An entry as it is now. It borrows the value, so the maps can't change while it's in use.
pub data Entry<V: Owned> { key: Int, value: read V, handle: Handle<V> }

// What a merge did.
pub data MergeReport {
  // How many runs of entries were moved. Each took at most one split and one join.
  runs: Size = 0,
  // How many keys were in both maps.
  collisions: Size = 0,
}

pub data KeyTaken { key: Int }

KeyTaken is Shown {
  fn text(self) -> Text { "the map already has an entry at {@key}" }
}

// A shift by `delta` would have taken `key` outside Int's range.
pub data Overflow { key: Int, delta: Int }

Overflow is Shown {
  fn text(self) -> Text { "shifting the key {@key} by {@delta} would overflow" }
}

// How many entries a leaf can hold, and how many children a branch can. Halving or doubling either
// made test/session.stet slower.
const width = 64
const fanout = 32

// A family of maps from Ints to values of V.
pub type ShiftMaps<V: Owned> { forest: Forest<V, width, fanout>, maps: Roster }

pub fn ShiftMaps.new() -> ShiftMaps<V> { ShiftMaps { forest: Forest.new(), maps: Roster.new() } }

// Makes an empty map.
pub fn ShiftMaps.add_map(edit self) -> MapId { @maps.id_of(@maps.add()) }

// Removes a map and all its entries, in O(n) time.
pub fn ShiftMaps.remove_map(edit self, map: MapId) {
  require @has_map(map)

  @forest.clear(@maps.remove(number_of(map)))
}

// Whether a map still exists. Every other call that takes a MapId requires that it does.
pub fn ShiftMaps.has_map(self, map: MapId) -> Bool { @maps.has(map) }

// Returns how many entries a map has, in constant time.
pub fn ShiftMaps.size(self, map: MapId) -> Size {
  require @has_map(map)

  @tree(map).size
}

// Returns a map's lowest and highest keys, in constant time, or none if it's empty.
pub fn ShiftMaps.span(self, map: MapId) -> Span? {
  require @has_map(map)

  tree = @tree(map)
  if tree.is_empty() { none } else { Span { first: tree.first, last: tree.last } }
}

// Adds an entry and returns its handle. If the key is taken, it fails and changes nothing.
pub fn ShiftMaps.insert(edit self, map: MapId, key: Int, take value: V) -> Handle<V>
    fails KeyTaken {
  require @has_map(map)
  claim if fails { identical(self, old self) }

  tree = @tree(map)
  before = tree.at_or_before(@forest.nodes, key)
  if before?.key(@forest.nodes) == key { fail KeyTaken { key } }

  entry = @forest.nodes.slots.add()
  @set_tree(number_of(map), @forest.insert(tree, before, key, Item { entry, value }))
  @forest.nodes.slots.handle_of(entry)
}

// Returns a handle of the entry at a key.
pub fn ShiftMaps.find(self, map: MapId, key: Int) -> Handle<V>? {
  require @has_map(map)

  at = try @tree(map).at_or_before(@forest.nodes, key)
  if at.key(@forest.nodes) != key { return none }
  @forest.nodes.slots.handle_of(@forest.nodes.item(at.cell).entry)
}

// Returns the first entry whose key is `key` or higher.
pub fn ShiftMaps.at_or_after(self, map: MapId, key: Int) -> Entry<V>? {
  require @has_map(map)

  @entry_at(try @tree(map).at_or_after(@forest.nodes, key))
}

// Returns the last entry whose key is `key` or lower.
pub fn ShiftMaps.at_or_before(self, map: MapId, key: Int) -> Entry<V>? {
  require @has_map(map)

  @entry_at(try @tree(map).at_or_before(@forest.nodes, key))
}

// Goes through a map in key order, from `first` to `last` inclusive. After O(log n) time to start,
// an entry takes constant time on average.
pub fn ShiftMaps.entries(
  self,
  map: MapId,
  first: Int = Int.min_value(),
  last: Int = Int.max_value(),
) -> Entries<V> {
  require @has_map(map)

  next_leaf = @tree(map).at_or_after(@forest.nodes, first)
  Entries { maps: self, last_key: last, stretch: Stretch.empty(), next_leaf }
}

// The iterator that `entries` returns.
pub type Entries<V: Owned> {
  maps: read ShiftMaps<V>,
  last_key: Int,

  // The part of the current leaf that's wanted, and how much of that has been read.
  stretch: Stretch<V>,
  read_count: Size = 0,

  next_leaf: Position?,
}

pub Entries<V> is Iterator {
  inline fn next(edit self) -> Entry<V>? {
    if @read_count >= @stretch.size() {
      start = try @next_leaf
      (end, next_leaf) = start.read_ahead(@maps.forest.nodes, @last_key)
      @stretch = @maps.forest.nodes.stretch(start.cell, end, start.leaf_key)
      (@read_count, @next_leaf) = (0, next_leaf)
      if @stretch.size() == 0 { return none }
    }

    index = @read_count
    @read_count += 1
    @maps.entry_of(@stretch.key(index), @stretch.item(index))
  }
}

fn ShiftMaps.entry_at(self, at: Position) -> Entry<V> {
  @entry_of(at.key(@forest.nodes), @forest.nodes.item(at.cell))
}

inline fn ShiftMaps.entry_of(self, key: Int, item: read Item<V>) -> Entry<V> {
  Entry { key, value: item.value, handle: @forest.nodes.slots.handle_of(item.entry) }
}

// Returns an entry's value itself, so `if edit maps.get(handle) is some(value)` can change it.
pub fn ShiftMaps.get(self, handle: Handle<V>) -> edit V? {
  entry = try @forest.nodes.slots.entry_of(handle)
  @forest.nodes.item(@forest.nodes.cell_of(entry)).value
}

// Returns the map that an entry is in now, and its key there.
pub fn ShiftMaps.locate(self, handle: Handle<V>) -> Location? {
  (owner, offset) =
    @forest.nodes.locate(@forest.nodes.cell_of(try @forest.nodes.slots.entry_of(handle)))
  Location { map: @maps.id_of(owner), key: @maps.tree(owner).first +% offset }
}

// Whether two handles lead to one entry, as they do once their entries have collided.
pub fn ShiftMaps.is_same_entry(self, a: Handle<V>, b: Handle<V>) -> Bool {
  @forest.nodes.slots.entry_of(a) is some(entry) and @forest.nodes.slots.entry_of(b) == entry
}

// Removes an entry and returns its value, or returns none if it had been removed already. A
// combined entry takes one more step for each of its handles.
pub fn ShiftMaps.remove(edit self, handle: Handle<V>) -> V? {
  entry = try @forest.nodes.slots.entry_of(handle)
  cell = @forest.nodes.cell_of(entry)
  (owner, offset) = @forest.nodes.locate(cell)
  tree = @maps.tree(owner)
  (rest, value) = @forest.remove(tree, tree.first +% offset, cell)
  @set_tree(owner, rest)
  @forest.nodes.slots.remove(entry)
  value
}

// Moves the entries at `key` and above into a new map, and returns that. They keep their keys.
pub fn ShiftMaps.split(edit self, map: MapId, key: Int) -> MapId {
  require @has_map(map)

  (below, rest) = @forest.split(@tree(map), key)
  lifted = @maps.add()
  @set_tree(lifted, rest)
  @set_tree(number_of(map), below)
  @maps.id_of(lifted)
}

// Adds `delta` to every key of a map, in constant time. If any key would overflow, it fails and
// changes nothing.
pub fn ShiftMaps.shift(edit self, map: MapId, delta: Int) fails Overflow {
  require @has_map(map)
  claim fails == ((old self).span(map) is some(span) and not has_room(span, delta))
  claim if fails { identical(self, old self) }

  // No entry and no node is touched.
  claim identical(@forest, old @forest)

  edit tree = @maps.tree(number_of(map))
  if tree.is_empty() { return }
  (tree.first, tree.last) = (shifted(tree.first, delta), shifted(tree.last, delta))
}

fn shifted(key: Int, delta: Int) -> Int { key.checked_add(delta) else fail Overflow { key, delta } }

// Moves every entry of `source` into `target`, and removes `source`. For each key that's in both,
// lowest first, `combine` is given the key, the target's value and the source's value, and returns
// the combined entry's value.
//
// With k runs and collisions among n entries, it takes O(k + k log(n / k)) time.
pub fn ShiftMaps.merge(
  edit self,
  target: MapId,
  source: MapId,
  combine: fn(Int, take V, take V) -> V,
) -> MergeReport {
  require @has_map(target), @has_map(source), target != source

  merged = @forest.merge(@tree(target), @maps.remove(number_of(source)))
  @set_tree(number_of(target), merged.tree)
  report = MergeReport { runs: merged.runs, collisions: merged.collisions.size }
  for collision in take merged.collisions { @forest.settle(collision, combine) }
  report
}

fn ShiftMaps.tree(self, map: MapId) -> Tree { @maps.tree(number_of(map)) }

fn ShiftMaps.set_tree(edit self, owner: u32, tree: Tree) {
  @maps.tree(owner) = tree
  @forest.set_owner(tree, owner)
}

// The rest of this file is only for proofs. Arithmetic is exact there, and never wraps.

spec fn has_room(span: Span, delta: Int) -> Bool {
  every key in [span.first, span.last] { Int.min_value() <= key + delta <= Int.max_value() }
}

// What the law of shifting takes as given, and the model's tests check: the entry's key is within
// the span of its map.
spec fn ShiftMaps.is_consistent(self, handle: Handle<V>) -> Bool {
  @locate(handle) is some(place)
    and @span(place.map) is some(span)
    and span.first <= place.key <= span.last
}

// A shift moves each entry of its map by exactly `delta`, which keeps every gap, and moves no entry
// of another map. Nothing calls this. It states that law in terms of the calls that a user makes.
fn follow_shift(
  edit maps: ShiftMaps<Int>,
  map: MapId,
  delta: Int,
  handle: Handle<Int>,
) -> (Location?, Location?) {
  require maps.has_map(map)
  claim if succeeds and (old maps).is_consistent(handle) {
    result is (some(before), some(after))
      and after.map == before.map
      and after.key == before.key + (if before.map == map { delta } else { 0 })
  }

  start = maps.locate(handle)
  maps.shift(map, delta)
  (start, maps.locate(handle))
}
