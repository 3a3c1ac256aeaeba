// Undo and redo. A history is stacks of steps, and a step is a stack of the changes in
// changes.stet.

part of shiftmap

// A family of maps with a history. It has the calls of a ShiftMaps, which say what they do, except
// that `set` replaces changing a value in place.
//
// Edits gather in the open step. A call that's refused, or whose handle finds nothing, is no edit.
pub type UndoableMaps<V: Owned + Copy> {
  // The maps as they are now, for code that reads a ShiftMaps.
  pub readonly now: ShiftMaps<V>,

  limit: Int,
  open: Step<V> = Step {},

  // The next step to undo is the last of `past`, and the next to redo is the last of `future`.
  past: Deque<Step<V>> = Deque(),
  future: List<Step<V>> = [],
}

// The changes that lead to the other end of a step, if the last is applied first.
type Step<V: Owned> { changes: List<Change<V>> = [] }

// Applies a step, and returns the one that leads back.
fn ShiftMaps.apply_step(edit self, take step: Step<V>) -> Step<V> {
  var back = Step<V> {}
  back.changes.reserve(step.changes.size)
  while step.changes.pop() is some(change) { back.changes.push(@apply(change)) }

  back
}

fn ShiftMaps.release_step(edit self, step: Step<V>) {
  for change in step.changes { @release(change) }
}

// Makes a family that can undo its latest `limit` steps.
pub fn UndoableMaps.new(limit: Int) -> UndoableMaps<V> {
  require limit >= 0

  UndoableMaps { now: ShiftMaps.new(), limit }
}

// How many finished steps there are to undo.
pub fn UndoableMaps.undo_count(self) -> Size { @past.size }

pub fn UndoableMaps.redo_count(self) -> Size { @future.size }

// Whether the open step has edits.
pub fn UndoableMaps.has_edits(self) -> Bool { not @open.changes.is_empty() }

// Makes the open step the latest to undo, discards the steps to redo, and forgets the oldest step
// if the limit is passed. With no edits, it does nothing.
pub fn UndoableMaps.finish(edit self) {
  if not @has_edits() { return }
  @past.push_back(replace(edit @open, Step {}))
  while @future.pop() is some(step) { @now.release_step(step) }
  if @past.size > @limit and @past.pop_front() is some(step) { @now.release_step(step) }
}

// Takes back the open step's edits for good. The steps to undo and redo stay.
pub fn UndoableMaps.cancel(edit self) {
  cancelled = @now.apply_step(replace(edit @open, Step {}))
  @now.release_step(cancelled)
}

// Finishes, and then takes back the latest step. It returns whether there was one.
pub fn UndoableMaps.undo(edit self) -> Bool {
  @finish()
  step = @past.pop_back() else return false
  @future.push(@now.apply_step(step))
  true
}

// Restores the step last undone, unless the open step has edits. It returns whether it did.
pub fn UndoableMaps.redo(edit self) -> Bool {
  if @has_edits() { return false }
  step = @future.pop() else return false
  @past.push_back(@now.apply_step(step))
  true
}

// Makes a change as part of the open step.
fn UndoableMaps.perform(edit self, take change: Change<V>) {
  @open.changes.push(@now.apply(change))
}

pub fn UndoableMaps.add_map(edit self) -> MapId {
  map = @now.add_map()
  @open.changes.push(:shelve_map(map))
  map
}

// Removes a map and all its entries, in O(n log n) time.
pub fn UndoableMaps.remove_map(edit self, map: MapId) {
  require @has_map(map)

  while @at_or_before(map, Int.max_value())?.handle is some(last) { @perform(:shelve(last)) }
  @perform(:shelve_map(map))
}

pub fn UndoableMaps.insert(edit self, map: MapId, key: Int, take value: V) -> Handle<V>
    fails KeyTaken {
  require @has_map(map)

  handle = @now.insert(map, key, value)
  @open.changes.push(:shelve(handle))
  handle
}

pub fn UndoableMaps.remove(edit self, handle: Handle<V>) -> V? {
  value = copy try @get(handle)
  @perform(:shelve(try @now.leader(handle)))
  value
}

// Gives an entry a new value, and returns whether the handle found one.
pub fn UndoableMaps.set(edit self, handle: Handle<V>, take value: V) -> Bool {
  leader = @now.leader(handle) else return false
  @perform(:set(leader, value))
  true
}

// Returns the handle by which a change names an entry.
fn ShiftMaps.leader(self, handle: Handle<V>) -> Handle<V>? {
  @forest.nodes.slots.handle_of(try @forest.nodes.slots.entry_of(handle))
}

pub fn UndoableMaps.split(edit self, map: MapId, key: Int) -> MapId {
  require @has_map(map)

  lifted = @add_map()
  @perform(:move(Run { from: map, to: lifted, first: key, last: Int.max_value() }))
  lifted
}

pub fn UndoableMaps.shift(edit self, map: MapId, delta: Int) fails Overflow {
  require @has_map(map)

  @now.shift(map, delta)
  @open.changes.push(:shift_back(map, delta))
}

// Merges one run or collision at a time, so k of those take O(k log n) time. `combine` is given
// copies of the values.
pub fn UndoableMaps.merge(
  edit self,
  target: MapId,
  source: MapId,
  combine: fn(Int, take V, take V) -> V,
) -> MergeReport {
  require @has_map(target), @has_map(source), target != source

  var report = MergeReport {}
  var ours = @span(target)?.first  // The first of the target's own keys that hasn't been passed.
  while @span(source)?.first is some(key) {
    if ours is some(passed) and passed < key {
      report.runs += 1
      ours = @at_or_after(target, key)?.key
    }

    if ours == key {
      @collide(target, source, key, combine)
      report.collisions += 1
      ours = if key == Int.max_value() { none } else { @at_or_after(target, key + 1)?.key }
    } else {
      last = if ours is some(next) { next - 1 } else { Int.max_value() }
      @perform(:move(Run { from: source, to: target, first: key, last }))
      report.runs += 1
    }
  }

  if ours is not none { report.runs += 1 }
  @perform(:shelve_map(source))
  report
}

// Makes one entry in the target of the two that have a key.
fn UndoableMaps.collide(
  edit self,
  target: MapId,
  source: MapId,
  key: Int,
  combine: fn(Int, take V, take V) -> V,
) {
  staying = @at_or_before(target, key) else panic("both maps have the key")
  arriving = @at_or_after(source, key) else panic("both maps have the key")
  value = combine(key, staying.value, arriving.value)
  (ours, theirs) = (staying.handle, arriving.handle)
  (kept, gone) = if @now.can_lead(ours, theirs) { (ours, theirs) } else { (theirs, ours) }
  @perform(:attach(kept, gone))
  @perform(:set(kept, value))
  if kept == theirs {
    @perform(:move(Run { from: source, to: target, first: key, last: key }))
  }
}

fn ShiftMaps.can_lead(self, a: Handle<V>, b: Handle<V>) -> Bool {
  slots = @forest.nodes.slots
  slots.can_lead(slots.led_by(a), slots.led_by(b))
}

// The calls that only read.

pub fn UndoableMaps.has_map(self, map: MapId) -> Bool { @now.has_map(map) }

pub fn UndoableMaps.size(self, map: MapId) -> Size {
  require @has_map(map)

  @now.size(map)
}

pub fn UndoableMaps.span(self, map: MapId) -> Span? {
  require @has_map(map)

  @now.span(map)
}

pub fn UndoableMaps.find(self, map: MapId, key: Int) -> Handle<V>? {
  require @has_map(map)

  @now.find(map, key)
}

pub fn UndoableMaps.at_or_after(self, map: MapId, key: Int) -> Entry<V>? {
  require @has_map(map)

  @now.at_or_after(map, key)
}

pub fn UndoableMaps.at_or_before(self, map: MapId, key: Int) -> Entry<V>? {
  require @has_map(map)

  @now.at_or_before(map, key)
}

pub fn UndoableMaps.entries(
  self,
  map: MapId,
  first: Int = Int.min_value(),
  last: Int = Int.max_value(),
) -> Entries<V> {
  require @has_map(map)

  @now.entries(map, first, last)
}

pub fn UndoableMaps.get(self, handle: Handle<V>) -> read V? { @now.get(handle) }

pub fn UndoableMaps.locate(self, handle: Handle<V>) -> Location? { @now.locate(handle) }

pub fn UndoableMaps.is_same_entry(self, a: Handle<V>, b: Handle<V>) -> Bool {
  @now.is_same_entry(a, b)
}
