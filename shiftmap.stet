// Ordered maps with Int keys that can be split at a key, shifted as a whole and merged again, even
// when their keys interleave. A handle follows its entry through all of that.
//
// Maps that exchange entries live in one ShiftMaps, and are named by MapIds. A call takes O(log n)
// time for a map of n entries, unless its comment says otherwise.

pub module

import idmap { IdMap }
import ./src/forest { Forest, NodeId, Position, nil }
import ./src/slots { Slots }

// Follows one entry wherever it goes, and finds nothing once that's removed. A combined entry has
// several handles, which aren't `==`, so compare them with `is_same_entry`.
pub type Handle<V> = slots.Handle<V>

// Names one map. Like a Handle, it only has a meaning in the ShiftMaps that it came from.
pub type MapId { id: idmap.Id<Header> }

MapId is Equal

// Where an entry is now.
pub data Location { map: MapId, key: Int }

// A map's lowest and highest keys.
pub data Span { first: Int, last: Int }

// An entry as it is now. It borrows the value, so the maps can't change while it's in use.
pub data Entry<V: Owned> { key: Int, value: read V, handle: Handle<V> }

// What a merge did, as counts of `runs` and `collisions`.
pub type MergeReport = forest.MergeReport

pub data KeyTaken { key: Int }

KeyTaken is Shown {
  fn text(self) -> Text { "the map already has an entry at {@key}" }
}

// A shift by `delta` would have taken `key` outside Int's range.
pub data Overflow { key: Int, delta: Int }

Overflow is Shown {
  fn text(self) -> Text { "shifting the key {@key} by {@delta} would overflow" }
}

// The span is kept here so that a shift can test for overflow without walking the tree.
type Header { root: NodeId = nil, span: Span? = none }

// A family of maps from Ints to values of V.
pub type ShiftMaps<V: Owned> {
  forest: Forest,
  slots: Slots<V>,
  headers: IdMap<Header>,
  owners: List<MapId>,  // The map of each node that's a root. The other items are stale.
}

pub fn ShiftMaps.new() -> ShiftMaps<V> {
  ShiftMaps { forest: Forest.new(), slots: Slots.new(), headers: IdMap.new(), owners: [] }
}

// Makes an empty map.
pub fn ShiftMaps.add_map(edit self) -> MapId { MapId { id: @headers.add(Header {}) } }

// Removes a map and all its entries, in O(n) time.
pub fn ShiftMaps.remove_map(edit self, map: MapId) {
  require @has_map(map)

  var next = @forest.end(@root(map), :left)
  while next is some(at) {
    _ = @slots.remove(at.node)
    next = @forest.step(at, :right)
  }

  _ = @headers.remove(map.id)
}

// Whether a map still exists. Every other call that takes a MapId requires that it does.
pub fn ShiftMaps.has_map(self, map: MapId) -> Bool { @headers.has(map.id) }

// Returns how many entries a map has, in constant time.
pub fn ShiftMaps.size(self, map: MapId) -> Size {
  require @has_map(map)

  @forest.size(@root(map))
}

// Returns a map's lowest and highest keys, in constant time, or none if it's empty.
pub fn ShiftMaps.span(self, map: MapId) -> Span? {
  require @has_map(map)

  @headers.at(map.id).span
}

// Adds an entry and returns its handle. If the key is taken, it fails and changes nothing.
pub fn ShiftMaps.insert(edit self, map: MapId, key: Int, take value: V) -> Handle<V>
    fails KeyTaken {
  require @has_map(map)
  claim if fails { identical(self, old self) }

  parent = @forest.search(@root(map), key)
  if parent?.key == key { fail KeyTaken { key } }

  entry = @slots.add(value)
  @forest.plant(entry, key)
  root = @forest.insert(parent, entry)
  @set_header(map, Header { root, span: widened(@span(map), key) })
  @slots.handle_of(entry)
}

fn widened(span: Span?, key: Int) -> Span {
  Span { first, last } = span else return Span { first: key, last: key }
  Span { first: min(first, key), last: max(last, key) }
}

// Returns a handle of the entry at a key.
pub fn ShiftMaps.find(self, map: MapId, key: Int) -> Handle<V>? {
  require @has_map(map)

  nearest = try @forest.search(@root(map), key)
  if nearest.key == key { @slots.handle_of(nearest.node) } else { none }
}

// Returns the first entry whose key is `key` or higher.
pub fn ShiftMaps.at_or_after(self, map: MapId, key: Int) -> Entry<V>? {
  require @has_map(map)

  @entry_at(try @forest.nearest(@root(map), key, :right))
}

// Returns the last entry whose key is `key` or lower.
pub fn ShiftMaps.at_or_before(self, map: MapId, key: Int) -> Entry<V>? {
  require @has_map(map)

  @entry_at(try @forest.nearest(@root(map), key, :left))
}

// Goes through a map in key order, from `first` to `last` inclusive. After O(log n) time to start,
// an entry takes constant time on average.
pub fn ShiftMaps.entries(
  self,
  map: MapId,
  first: Int = Int.min_value(),
  last: Int = Int.max_value(),
) -> Entries<V> {
  require @has_map(map)

  Entries { maps: self, upcoming: @forest.nearest(@root(map), first, :right), last_key: last }
}

// The iterator that `entries` returns.
pub type Entries<V: Owned> { maps: read ShiftMaps<V>, upcoming: Position?, last_key: Int }

pub Entries<V> is Iterator {
  fn next(edit self) -> Entry<V>? {
    at = try @upcoming
    if at.key > @last_key { return none }
    @upcoming = @maps.forest.step(at, :right)
    @maps.entry_at(at)
  }
}

fn ShiftMaps.entry_at(self, at: Position) -> Entry<V> {
  Entry { key: at.key, value: @slots.value(at.node), handle: @slots.handle_of(at.node) }
}

// Returns an entry's value itself, so `if edit maps.get(handle) is some(value)` can change it.
pub fn ShiftMaps.get(self, handle: Handle<V>) -> edit V? {
  entry = try @slots.entry_of(handle)
  @slots.value(entry)
}

// Returns the map that an entry is in now, and its key there.
pub fn ShiftMaps.locate(self, handle: Handle<V>) -> Location? {
  claim if @place_of(handle) is some(place) {
    result is some(found) and @owners.get(place.root) == found.map and found.key == place.key
  }

  tested claim result is none or every id in @headers.ids() { @is_consistent(MapId { id }, handle) }
  tested claim @slots.entry_of(handle) == @slots.destination(handle)

  (root, key) = @forest.locate(try @slots.entry_of(handle))
  Location { map: @owners[root], key }
}

// Whether two handles lead to one entry, as they do once their entries have collided.
pub fn ShiftMaps.is_same_entry(self, a: Handle<V>, b: Handle<V>) -> Bool {
  @slots.entry_of(a) is some(entry) and @slots.entry_of(b) == entry
}

// Removes an entry and returns its value, or returns none if it had been removed already. A
// combined entry takes one more step for each of its handles.
pub fn ShiftMaps.remove(edit self, handle: Handle<V>) -> V? {
  entry = try @slots.entry_of(handle)
  (old_root, _) = @forest.locate(entry)
  root = @forest.remove(entry)
  @set_tree(@owners[old_root], root)
  @slots.remove(entry)
}

// Moves the entries at `key` and above into a new map, and returns that. They keep their keys.
pub fn ShiftMaps.split(edit self, map: MapId, key: Int) -> MapId {
  require @has_map(map)

  (below, rest) = @forest.split(@root(map), key)
  lifted = @add_map()
  @set_tree(map, below)
  @set_tree(lifted, rest)
  lifted
}

// Adds `delta` to every key of a map, in constant time. If any key would overflow, it fails and
// changes nothing.
pub fn ShiftMaps.shift(edit self, map: MapId, delta: Int) fails Overflow {
  require @has_map(map)
  claim fails == ((old self).span(map) is some(span) and not has_room(span, delta))
  claim if fails { identical(self, old self) }

  // Of the entries, only the root's node is touched.
  claim identical(@slots, old @slots) and @forest.nodes.size == old @forest.nodes.size
  claim every id, node in old @forest.nodes { id == @root(map) or @forest.nodes[id] == node }

  edit header = @headers.at(map.id)
  Span { first, last } = header.span else return
  header.span = Span { first: shifted(first, delta), last: shifted(last, delta) }
  @forest.shift(header.root, delta)
}

fn shifted(key: Int, delta: Int) -> Int { key.checked_add(delta) else fail Overflow { key, delta } }

// Moves every entry of `source` into `target`, and removes `source`. For each key that's in both,
// lowest first, `combine` is given the key, the target's value and the source's value, and returns
// the combined entry's value.
//
// With k runs and collisions among n entries, it takes O(k + k log(n / k)) time.
pub fn ShiftMaps.merge(
  edit self,
  target: MapId,
  source: MapId,
  combine: fn(Int, take V, take V) -> V,
) -> MergeReport {
  require @has_map(target), @has_map(source), target != source

  (root, report) = @forest.merge(@root(target), @root(source), (key, ours, theirs) => {
    @slots.combine(ours, theirs, (staying, arriving) => combine(key, staying, arriving))
  })

  @set_tree(target, root)
  _ = @headers.remove(source.id)
  report
}

fn ShiftMaps.root(self, map: MapId) -> NodeId { @headers.at(map.id).root }

// Gives a map a new tree, and reads its span from that.
fn ShiftMaps.set_tree(edit self, map: MapId, root: NodeId) {
  @set_header(map, Header { root, span: span_of(@forest, root) })
}

fn span_of(trees: Forest, root: NodeId) -> Span? {
  Span { first: try trees.end(root, :left)?.key, last: try trees.end(root, :right)?.key }
}

fn ShiftMaps.set_header(edit self, map: MapId, header: Header) {
  @headers.at(map.id) = header
  if header.root == nil { return }
  @owners.grow_to(Int(header.root) + 1, map)
  @owners[header.root] = map
}

// The rest of this file is only for proofs. Arithmetic is exact there, and never wraps.

spec fn has_room(span: Span, delta: Int) -> Bool {
  every key in [span.first, span.last] { Int.min_value() <= key + delta <= Int.max_value() }
}

spec fn ShiftMaps.place_of(self, handle: Handle<V>) -> forest.Place? {
  forest.place_of(@forest.nodes, try @slots.entry_of(handle))
}

// What the law of shifting takes as given, and `locate` tests: the entry's path leads to a root,
// that root and the map agree on whether they belong together, and if so, the entry's key is within
// the map's span.
spec fn ShiftMaps.is_consistent(self, map: MapId, handle: Handle<V>) -> Bool {
  place = @place_of(handle) else return false
  header = @headers.get(map.id) else return false
  if @forest.nodes.get(header.root)?.parent != nil { return false }
  if @owners.get(place.root) != map { return header.root != place.root }
  header.root == place.root and header.span is some(span) and span.first <= place.key <= span.last
}

// A shift moves each entry of its map by exactly `delta`, which keeps every gap, and moves no entry
// of another map. Nothing calls this. It states that law in terms of the calls that a user makes.
fn follow_shift(
  edit maps: ShiftMaps<Int>,
  map: MapId,
  delta: Int,
  handle: Handle<Int>,
) -> (Location?, Location?) {
  require maps.has_map(map)
  claim if succeeds and (old maps).is_consistent(map, handle) {
    result is (some(before), some(after))
      and after.map == before.map
      and after.key == before.key + (if before.map == map { delta } else { 0 })
  }

  start = maps.locate(handle)
  maps.shift(map, delta)
  prove if (old maps).is_consistent(map, handle) {
    maps.place_of(handle)
      == forest.after_shift((old maps).place_of(handle), (old maps).root(map), delta)
  }

  (start, maps.locate(handle))
}
