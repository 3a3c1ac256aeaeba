// The edits of an UndoableMaps. Each does what a ShiftMaps' does, and leaves the changes that would
// take it back in the open step.

part of shiftmap

// Makes a change as part of the open step.
fn UndoableMaps.perform(edit self, take change: Change<V>) {
  claim if (old self).is_sound() { @has_edited(old self) and change.leads(old @now, @now) }
  claim if (old self).is_sound() and change is :carry(run) { (old @now).can_carry(run) }

  back = @now.apply(change)
  @open.record(back, proof_only(@now), proof_only(old @now))
}

pub fn UndoableMaps.add_map(edit self) -> MapId {
  claim if (old self).is_sound() {
    @has_edited(old self) and @now.has_added_empty_map(old @now, result)
  }

  map = @now.add_map()
  @open.record(:shelve_map(map), proof_only(@now), proof_only(old @now))
  map
}

// Removes a map and all its entries, in O(n log n) time.
pub fn UndoableMaps.remove_map(edit self, map: MapId) {
  require @has_map(map)
  claim if (old self).is_sound() {
    @has_edited(old self) and @now.has_removed_whole_map(old @now, map)
  }

  while @at_or_before(map, Int.max_value())?.handle is some(last) {
    invariant if (old self).is_sound() {
      @continues_step(old self) and @now.keeps_maps(old @now) and every handle: Handle<V> {
        @now.agrees_on(old @now, handle)
          or ((old @now).place(handle)?.map == map and @now.place(handle) is none)
      }
    }

    proof if (old self).is_sound() { @now.look_at_leader(last) }
    @perform(:shelve(last))
  }

  @perform(:shelve_map(map))
  proof if (old self).is_sound() { @now.look_at_entries() }
}

pub fn UndoableMaps.insert(edit self, map: MapId, key: Int, take value: V) -> Handle<V>
    fails KeyTaken {
  require @has_map(map)
  claim if fails { identical(self, old self) }
  claim if (old self).is_sound() { fails == (old @now).has_key(map, key) }
  claim if (old self).is_sound() and succeeds {
    @has_edited(old self) and @now.has_inserted(old @now, result, Location { map, key }, value)
  }

  handle = @now.insert(map, key, value)
  prove if (old self).is_sound() { Change<V>.shelve(handle).leads(@now, old @now) }
  @open.record(:shelve(handle), proof_only(@now), proof_only(old @now))
  handle
}

pub fn UndoableMaps.remove<V: Owned + Copy>(edit self, handle: Handle<V>) -> V? {
  claim if result is none { identical(self, old self) }
  claim if (old self).is_sound() { identical(result, (old @now).value(handle)) }
  claim if (old self).is_sound() and (old @now).place(handle) is not none {
    @has_edited(old self) and @now.has_removed_entry(old @now, handle)
  }

  leader = try @now.leader(handle)
  value = copy try @get(handle)
  @perform(:shelve(leader))
  value
}

// Gives an entry a new value, and returns whether the handle found one.
pub fn UndoableMaps.set(edit self, handle: Handle<V>, take value: V) -> Bool {
  claim if not result { identical(self, old self) }
  claim if (old self).is_sound() { result == ((old @now).place(handle) is not none) }
  claim if (old self).is_sound() and result {
    @has_edited(old self) and @now.has_set_value(old @now, handle, value)
  }

  leader = @now.leader(handle) else return false
  @perform(:set(leader, value))
  true
}

// Returns the handle by which a change names an entry.
fn ShiftMaps.leader(self, handle: Handle<V>) -> Handle<V>? {
  claim if @is_sound() {
    (result is none) == (@place(handle) is none)
      and if result is some(leader) {
        every other: Handle<V> {
          (@bond(other).leader == ticket_of(leader)) == (@place(other) == @place(handle))
        }
      }
  }

  proof if @is_sound() { @one_place_is_one_entry() }
  @forest.nodes.slots.handle_of(try @forest.nodes.slots.entry_of(handle))
}

pub fn UndoableMaps.split(edit self, map: MapId, key: Int) -> MapId {
  require @has_map(map)
  claim if (old self).is_sound() {
    @has_edited(old self) and @now.has_split(old @now, map, key, result)
  }

  @lift(map, key, Int.max_value())
}

pub fn UndoableMaps.shift(edit self, map: MapId, delta: Int) fails Overflow {
  require @has_map(map)
  claim fails == ((old self).span(map) is some(span) and not has_room(span, delta))
  claim if fails { identical(self, old self) }
  claim if (old self).is_sound() and succeeds {
    @has_edited(old self) and @now.has_shifted(old @now, map, delta)
  }

  @now.shift(map, delta)
  @open.record(:undo_shift(map, delta), proof_only(@now), proof_only(old @now))
}

// Merges one run or collision at a time, so k of those take O(k log n) time. `combine` is given
// copies of the values.
pub fn UndoableMaps.merge<V: Owned + Copy>(
  edit self,
  target: MapId,
  source: MapId,
  combine: fn(Int, take V, take V) -> V,
) -> MergeReport {
  require @has_map(target), @has_map(source), target != source
  claim if (old self).is_sound() {
    @has_edited(old self) and @now.has_merged(old @now, target, source, combine)
  }

  // The report counts both maps' runs, as a plain merge's does. The source's are counted as they're
  // carried. The target's stay where they are, and soon have the source's among them, so each has
  // to be counted as it's passed. `ours` is the first of the target's own keys that hasn't been.
  var report = MergeReport {}
  var ours = @span(target)?.first
  while @span(source)?.first is some(key) {
    invariant if (old self).is_sound() {
      @continues_step(old self)
        and @now.keeps_maps(old @now)
        and @now.keeps_together(old @now)
        and @now.is_merging(old @now, target, source, combine)
    }

    // The target's keys from `ours` to just below `key` have none of the source's between them, so
    // they're one run.
    if ours is some(passed) and passed < key {
      report.runs += 1
      ours = @at_or_after(target, key)?.key
    }

    if ours == key {
      // A key that's in both maps is part of no run, so `ours` steps over it uncounted.
      @collide(target, source, key, combine)
      report.collisions += 1
      ours = if key == Int.max_value() { none } else { @at_or_after(target, key + 1)?.key }
    } else {
      // The source's run reaches up to the target's next key.
      last = if ours is some(next) { next - 1 } else { Int.max_value() }
      @perform(:carry(Run { from: source, to: target, first: key, last }))
      report.runs += 1
    }
  }

  // Any of the target's keys that are left come after all the source's, and are its last run.
  if ours is not none { report.runs += 1 }
  @perform(:shelve_map(source))
  proof if (old self).is_sound() { @now.look_at_entries() }
  report
}

// Takes O(log n) more time than merging the passage would. With no entries to move, it's no edit.
pub fn UndoableMaps.move_passage<V: Owned + Copy>(
  edit self,
  source: MapId,
  first: Int,
  last: Int,
  target: MapId,
  landing: Int,
  combine: fn(Int, take V, take V) -> V,
) -> MoveReport fails MoveOverflow {
  spec move = Move { source, first, last, target, landing }

  require @has_map(source), @has_map(target)
  claim if fails { identical(self, old self) }
  claim if (old self).is_sound() { fails == move.overflows(old @now) }
  claim if (old self).is_sound() and succeeds { @now.has_moved(old @now, move, combine) }
  claim if (old self).is_sound() and succeeds { result.entries == move.size(old @now) }
  claim if (old self).is_sound() and succeeds {
    if move.is_empty(old @now) { identical(self, old self) } else { @has_edited(old self) }
  }

  delta = @now.plan_move(source, first, last, landing) else return MoveReport {}
  passage = @lift(source, first, last)
  proof if (old self).is_sound() {
    @now.lift_keeps_count(old @now, Run { from: source, to: passage, first, last })
  }

  entries = @size(passage)
  @shift_far(passage, delta)
  spec ready = @now
  merged = @merge(target, passage, combine)
  proof if (old self).is_sound() {
    @now.merge_completes_move(old @now, ready, passage, move, combine)
  }

  MoveReport { entries, collisions: merged.collisions }
}

fn UndoableMaps.lift(edit self, map: MapId, first: Int, last: Int) -> MapId {
  claim if (old self).is_sound() {
    @has_edited(old self) and @now.has_lifted(old @now, Run { from: map, to: result, first, last })
  }

  lifted = @add_map()
  @perform(:carry(Run { from: map, to: lifted, first, last }))
  lifted
}

fn UndoableMaps.shift_far(edit self, map: MapId, delta: i128) {
  claim if (old self).is_sound() {
    @continues_step(old self) and @now.has_shifted(old @now, map, delta)
  }

  var left = delta
  while left != 0 {
    invariant if (old self).is_sound() {
      @continues_step(old self) and @now.has_shifted(old @now, map, delta - left)
    }

    @shift(map, stride(left)) catch _ { panic("there's room for the whole distance") }
    left -= stride(left)
  }
}

// Makes one entry in the target of the two that have a key.
fn UndoableMaps.collide<V: Owned + Copy>(
  edit self,
  target: MapId,
  source: MapId,
  key: Int,
  combine: fn(Int, take V, take V) -> V,
) {
  claim if (old self).is_sound() and target != source {
    @has_edited(old self) and @now.has_collided(old @now, target, source, key, combine)
  }

  (ours, staying) = @copy_entry(target, key)
  (theirs, arriving) = @copy_entry(source, key)
  value = combine(key, staying, arriving)
  proof if @is_sound() { @now.one_place_is_one_entry() }
  (kept, gone) = if @now.can_lead(ours, theirs) { (ours, theirs) } else { (theirs, ours) }
  @unite(kept, gone, value)
  if kept == theirs {
    @perform(:carry(Run { from: source, to: target, first: key, last: key }))
  }
}

// Makes two entries into one, which has the first's place.
fn UndoableMaps.unite(edit self, kept: Handle<V>, gone: Handle<V>, take value: V) {
  spec before = old @now
  spec is_valid = (old self).is_sound() and before.is_leader(kept) and before.is_leader(gone)

  claim if is_valid {
    @has_edited(old self) and @now.keeps_maps(before) and every handle: Handle<V> {
      if before.place(handle) == before.place(kept) or before.place(handle) == before.place(gone) {
        @now.place(handle) == before.place(kept) and identical(@now.value(handle), some(value))
      } else {
        @now.agrees_on(before, handle)
      }
    }
  }

  proof if is_valid {
    @now.look_at_leader(kept)
    @now.look_at_leader(gone)
  }

  @perform(:attach(kept, gone))
  @perform(:set(kept, value))
}

fn UndoableMaps.copy_entry<V: Owned + Copy>(self, map: MapId, key: Int) -> (Handle<V>, V) {
  claim if @now.is_sound() {
    @now.place(result.0) == Location { map, key }
      and identical(@now.value(result.0), some(result.1))
  }

  handle = @find(map, key) else panic("both maps have the key")
  (handle, @get(handle) else panic("it has just been found"))
}

fn ShiftMaps.can_lead(self, a: Handle<V>, b: Handle<V>) -> Bool {
  claim if @is_sound() { @is_leader(a) and @is_leader(b) }

  slots = @forest.nodes.slots
  slots.can_lead(slots.led_by(a), slots.led_by(b))
}

// The rest of this file is only for proofs.

spec fn UndoableMaps.has_edited(self, before: UndoableMaps<V>) -> Bool {
  @continues_step(before) and @has_edits()
}
