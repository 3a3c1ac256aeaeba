// The small changes that a history makes its edits of. Applying one returns the change that takes
// it back, so the same code does an edit, undoes it and redoes it.
//
// A change names keys, ids and handles, and never nodes, so a tree needn't come back in the shape
// that it had. What a change takes away is only shelved, until the change that would bring it back
// is released.

part of shiftmap

// Each handle here is its entry's leader's.
type Change<V: Owned> =
  | shelve_map(MapId)
  | restore_map(MapId)
  | shelve(Handle<V>)
  | restore(Handle<V>, Location, V)
  | set(Handle<V>, V)
  | shift(MapId, Int)
  | shift_back(MapId, Int)
  | move(Run)
  | attach(Handle<V>, Handle<V>)  // The second entry goes, and its handles join the first's.
  | detach(Handle<V>, Handle<V>, Location, V)

// The entries of one map from `first` to `last`, on their way to a map that has none there.
data Run { from: MapId, to: MapId, first: Int, last: Int }

// Makes a change, and returns the one that takes it back.
fn ShiftMaps.apply(edit self, take change: Change<V>) -> Change<V> {
  match take change {
    :shelve_map(map) => {
      @maps.shelve(map)
      :restore_map(map)
    }
    :restore_map(map) => {
      @maps.restore(map)
      :shelve_map(map)
    }
    :shelve(handle) => @shelve(handle)
    :restore(handle, place, value) => @restore(handle, place, value)
    :set(handle, value) => @set(handle, value)
    :shift(map, delta) => {
      @shift_again(map, delta)
      :shift_back(map, delta)
    }
    :shift_back(map, delta) => {
      // It goes in two halves, since the lowest Int can't be negated.
      @shift_again(map, -(delta / 2))
      @shift_again(map, delta / 2 - delta)
      :shift(map, delta)
    }
    :move(run) => @move(run)
    :attach(leader, follower) => @attach(leader, follower)
    :detach(leader, follower, place, value) => @detach(leader, follower, place, value)
  }
}

// Frees what only this change could have brought back, now that it will never be applied.
fn ShiftMaps.release(edit self, change: Change<V>) {
  match change {
    :restore_map(map) => {
      @maps.restore(map)
      @remove_map(map)
    }
    :restore(handle, _, _) => @forest.nodes.remove_entry(@forest.nodes.slots.restore(handle))
    else => {}
  }
}

fn ShiftMaps.shelve(edit self, handle: Handle<V>) -> Change<V> {
  entry = @forest.nodes.slots.led_by(handle)
  place = @locate(handle) else panic("the entry is live")
  value = @take_out(entry)
  @forest.nodes.slots.shelve(entry)
  :restore(handle, place, value)
}

fn ShiftMaps.restore(edit self, handle: Handle<V>, place: Location, take value: V) -> Change<V> {
  entry = @forest.nodes.slots.restore(handle)
  @put_back(place, Item { entry, value })
  :shelve(handle)
}

fn ShiftMaps.attach(edit self, leader: Handle<V>, follower: Handle<V>) -> Change<V> {
  (kept, gone) = (@forest.nodes.slots.led_by(leader), @forest.nodes.slots.led_by(follower))
  place = @locate(follower) else panic("the entry is live")
  value = @take_out(gone)
  if @forest.nodes.slots.combine(kept, gone) != kept { panic("the first entry can lead") }
  :detach(leader, follower, place, value)
}

fn ShiftMaps.detach(
  edit self,
  leader: Handle<V>,
  follower: Handle<V>,
  place: Location,
  take value: V,
) -> Change<V> {
  entry = @forest.nodes.slots.separate(@forest.nodes.slots.led_by(leader))
  if entry != @forest.nodes.slots.led_by(follower) { panic("it was the last to join") }
  @put_back(place, Item { entry, value })
  :attach(leader, follower)
}

fn ShiftMaps.put_back(edit self, place: Location, take item: Item<V>) {
  require @has_map(place.map)

  before = @tree(place.map).at_or_before(@forest.nodes, place.key)
  if before?.key(@forest.nodes) == place.key { panic("the entry's key is free") }
  @put_in(place.map, before, place.key, item)
}

fn ShiftMaps.set(edit self, handle: Handle<V>, take value: V) -> Change<V> {
  edit found = @get(handle) else panic("the entry is live")
  :set(handle, replace(edit found, value))
}

fn ShiftMaps.shift_again(edit self, map: MapId, delta: Int) {
  @shift(map, delta) catch _ { panic("the keys have been at least this far") }
}

// Up to this many entries are quicker to move one at a time than by splits and merges.
const short_run = 4

fn ShiftMaps.move(edit self, run: Run) -> Change<V> {
  require @has_map(run.from), @has_map(run.to), run.from != run.to

  if @at_or_after(run.to, run.first) is some(next) and next.key <= run.last {
    panic("the run's keys are free where it's going")
  }

  is_short = @entries(run.from, run.first, run.last).get(short_run) is none
  if is_short { @move_singly(run) } else { @move_whole(run) }
  :move(Run { ..run, from: run.to, to: run.from })
}

fn ShiftMaps.move_singly(edit self, run: Run) {
  while @at_or_after(run.from, run.first) is some(next) and next.key <= run.last {
    (key, entry) = (Int(next.key), @forest.nodes.slots.led_by(next.handle))
    value = @take_out(entry)
    @put_back(Location { map: run.to, key }, Item { entry, value })
  }
}

fn ShiftMaps.move_whole(edit self, run: Run) {
  lifted = @split(run.from, run.first)
  if run.last < Int.max_value() { @pour(run.from, @split(lifted, run.last + 1)) }
  @pour(run.to, lifted)
}

// Merges two maps that have no key in common.
fn ShiftMaps.pour(edit self, target: MapId, source: MapId) {
  _ = @merge_trees(number_of(target), number_of(source))
}
