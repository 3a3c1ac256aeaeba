// The small changes that a history makes its edits of. Applying one returns the change that takes
// it back, so the same code does an edit, undoes it and redoes it.
//
// A change names keys, ids and handles, and never nodes, so a tree needn't come back in the shape
// that it had. What a change takes away is only shelved, until the change that would bring it back
// is released.

part of shiftmap

// Each handle here is its entry's leader's.
type Change<V: Owned> =
  | shelve_map(MapId)
  | restore_map(MapId)
  | shelve(Handle<V>)
  | restore(Handle<V>, Location, V)
  | set(Handle<V>, V)
  | redo_shift(MapId, Int)  // The first shift isn't a change, since only it can be refused.
  | undo_shift(MapId, Int)
  | carry(Run)  // The run's entries go to another map, at the keys that they have.
  | attach(Handle<V>, Handle<V>)  // The second entry goes, and its handles join the first's.
  | detach(Handle<V>, Handle<V>, Location, V)

// Makes a change, and returns the one that takes it back.
fn ShiftMaps.apply(edit self, take change: Change<V>) -> Change<V> {
  claim if (old self).is_sound() { @has_applied(old self, change, result) }
  claim if (old self).is_sound() and change is :carry(run) { (old self).can_carry(run) }

  match take change {
    :shelve_map(map) => @shelve_map(map)
    :restore_map(map) => @restore_map(map)
    :shelve(handle) => @shelve(handle)
    :restore(handle, place, value) => @restore(handle, place, value)
    :set(handle, value) => @set(handle, value)
    :redo_shift(map, delta) => @redo_shift(map, delta)
    :undo_shift(map, delta) => @undo_shift(map, delta)
    :carry(run) => @carry(run)
    :attach(leader, follower) => @attach(leader, follower)
    :detach(leader, follower, place, value) => @detach(leader, follower, place, value)
  }
}

// Frees what only this change could have brought back, now that it will never be applied.
fn ShiftMaps.release(edit self, change: Change<V>) {
  claim if (old self).is_sound() { @descends_from(old self) and @stands_in_for(old self) }

  proof if @is_sound() { @look_at_entries() }
  match change {
    :restore_map(map) => {
      @maps.restore(map)
      _ = @maps.remove(number_of(map))
    }
    :restore(handle, _, _) => {
      entry = @forest.nodes.slots.restore(handle)
      @forest.nodes.slots.remove(entry)
      proof if (old self).is_sound() {
        @slots_were_edited(old self)
        prove @is_sound()
        prove @answers_like(old self)
      }
    }
    else => {}
  }
}

fn ShiftMaps.shelve_map(edit self, map: MapId) -> Change<V> {
  claim if (old self).is_sound() { @has_applied(old self, :shelve_map(map), result) }

  @maps.shelve(map)
  :restore_map(map)
}

fn ShiftMaps.restore_map(edit self, map: MapId) -> Change<V> {
  claim if (old self).is_sound() { @has_applied(old self, :restore_map(map), result) }

  @maps.restore(map)
  :shelve_map(map)
}

fn ShiftMaps.shelve(edit self, handle: Handle<V>) -> Change<V> {
  claim if (old self).is_sound() { @has_applied(old self, :shelve(handle), result) }

  entry = @forest.nodes.slots.led_by(handle)
  place = @locate(handle) else panic("the entry is live")
  value = @take_out(entry)
  spec emptied = self
  @forest.nodes.slots.shelve(entry)
  proof if (old self).is_sound() {
    @slots_were_edited(emptied)
    @shelving_is_reversible(old self, handle, place, value)
  }

  :restore(handle, place, value)
}

fn ShiftMaps.restore(edit self, handle: Handle<V>, place: Location, take value: V) -> Change<V> {
  claim if (old self).is_sound() {
    @has_applied(old self, :restore(handle, place, value), result)
  }

  entry = @forest.nodes.slots.restore(handle)
  proof if (old self).is_sound() { @slots_were_edited(old self) }
  prove if (old self).is_sound() { @lacks_only(entry) }
  @put_back(place, Item { entry, value })
  proof if (old self).is_sound() {
    (old self).shelving_is_reversible(self, handle, place, old value)
  }

  :shelve(handle)
}

fn ShiftMaps.attach(edit self, leader: Handle<V>, follower: Handle<V>) -> Change<V> {
  claim if (old self).is_sound() { @has_applied(old self, :attach(leader, follower), result) }

  (kept, gone) = (@forest.nodes.slots.led_by(leader), @forest.nodes.slots.led_by(follower))

  // This is much quicker to prove before the entry is taken out.
  prove if @is_sound() { @is_leader(leader) and @is_leader(follower) }
  place = @locate(follower) else panic("the entry is live")
  value = @take_out(gone)
  spec emptied = self
  if @forest.nodes.slots.combine(kept, gone) != kept { panic("the first entry can lead") }
  proof if (old self).is_sound() {
    @slots_were_edited(emptied)
    prove ticket_of(leader).slot == kept and ticket_of(follower).slot == gone
    prove emptied.forest.nodes.slots.has_handles_of(old @forest.nodes.slots)
    prove @forest.nodes.slots.has_combined(emptied.forest.nodes.slots, kept, gone)
    prove @forest.nodes.slots.has_combined(old @forest.nodes.slots, kept, gone)
    @attaching_is_reversible(old self, leader, follower, place, value)
  }

  :detach(leader, follower, place, value)
}

fn ShiftMaps.detach(
  edit self,
  leader: Handle<V>,
  follower: Handle<V>,
  place: Location,
  take value: V,
) -> Change<V> {
  claim if (old self).is_sound() {
    @has_applied(old self, :detach(leader, follower, place, value), result)
  }

  entry = @forest.nodes.slots.separate(@forest.nodes.slots.led_by(leader))
  if entry != @forest.nodes.slots.led_by(follower) { panic("it was the last to join") }
  prove if (old self).is_sound() { @is_leader(leader) and @is_leader(follower) }
  proof if (old self).is_sound() { @slots_were_edited(old self) }
  prove if (old self).is_sound() { @lacks_only(entry) }
  @put_back(place, Item { entry, value })
  proof if (old self).is_sound() {
    (old self).attaching_is_reversible(self, leader, follower, place, old value)
  }

  :attach(leader, follower)
}

fn ShiftMaps.put_back(edit self, place: Location, take item: Item<V>) {
  require @has_map(place.map)

  spec label = Label { owner: number_of(place.map), key: place.key, is_guest: true }
  spec is_valid = (old self).lacks_only(old item.entry)

  claim if is_valid { @has_put_back(old self, item, label) }

  Location { map, key } = place
  tree = @tree(map)
  proof if is_valid { span_is_exact(tree, @forest.nodes, label.owner) }
  before = tree.at_or_before(@forest.nodes, key)
  if before?.key(@forest.nodes) == key { panic("the entry's key is free") }
  prove if is_valid {
    not @has_key(map, key) and precedes(before, tree, @forest.nodes, key)
  }

  @forest.nodes.note_label(item.entry, proof_only(label))
  prove if is_valid {
    @has_sound_trees()
      and @forest.can_insert(tree, key, item.entry)
      and precedes(before, tree, @forest.nodes, key)
  }

  @put_in(map, before, key, item)
}

fn ShiftMaps.set(edit self, handle: Handle<V>, take value: V) -> Change<V> {
  claim if (old self).is_sound() { @has_applied(old self, :set(handle, value), result) }

  cell = @forest.nodes.cell_of(@forest.nodes.slots.led_by(handle))
  previous = replace(edit @forest.nodes.item(cell).value, value)
  prove if (old self).is_sound() { @is_sound() }
  :set(handle, previous)
}

fn ShiftMaps.redo_shift(edit self, map: MapId, delta: Int) -> Change<V> {
  claim if (old self).is_sound() { @has_applied(old self, :redo_shift(map, delta), result) }

  @shift(map, delta) catch _ { panic("the keys have been this far") }
  :undo_shift(map, delta)
}

fn ShiftMaps.undo_shift(edit self, map: MapId, delta: Int) -> Change<V> {
  claim if (old self).is_sound() { @has_applied(old self, :undo_shift(map, delta), result) }

  // It goes in two halves, since the lowest Int can't be negated.
  @shift(map, -(delta / 2)) catch _ { panic("the keys have been this far") }
  @shift(map, delta / 2 - delta) catch _ { panic("the keys have been this far") }
  :redo_shift(map, delta)
}

// Up to this many entries are quicker to carry one at a time than by splits and merges.
const short_run = 4

fn ShiftMaps.carry(edit self, run: Run) -> Change<V> {
  require @has_map(run.from), @has_map(run.to), run.from != run.to
  claim if (old self).is_sound() {
    (old self).can_carry(run) and @has_applied(old self, :carry(run), result)
  }

  if @at_or_after(run.to, run.first) is some(next) and next.key <= run.last {
    panic("the run's keys are free where it's going")
  }

  prove if @is_sound() { @can_carry(run) }
  is_short = @entries(run.from, run.first, run.last).get(short_run) is none
  if is_short { @carry_singly(run) } else { @carry_whole(run) }
  proof if (old self).is_sound() { @forest.nodes.slots.bonds_are_kept(old @forest.nodes.slots) }
  :carry(Run { ..run, from: run.to, to: run.from })
}

fn ShiftMaps.carry_singly(edit self, run: Run) {
  claim if (old self).can_carry(run) { @has_carried(old self, run) }

  loop {
    invariant if (old self).can_carry(run) {
      @has_only_relocated(old self) and @keeps_maps(old self) and every handle: Handle<V> {
        was = (old self).place(handle)
        @place(handle) == was or @place(handle) == run.carry(was)
      }
    }

    next = @at_or_after(run.from, run.first) else return
    if next.key > run.last { return }
    (key, entry) = (Int(next.key), @forest.nodes.slots.led_by(next.handle))
    prove if (old self).can_carry(run) {
      every handle: Handle<V> {
        if @fate(handle) == :leads_to(entry) { @place(handle) == Location { map: run.from, key } }
      }
    }

    @carry_entry(entry, Location { map: run.to, key })
  }
}

fn ShiftMaps.carry_entry(edit self, entry: EntryId, place: Location) {
  claim if (old self).is_sound() and (old @forest.nodes).slots.is_live(entry) {
    @has_only_relocated(old self) and @keeps_maps(old self) and every handle: Handle<V> {
      @place(handle)
        == if (old self).fate(handle) == :leads_to(entry) {
          place
        } else {
          (old self).place(handle)
        }
    }
  }

  value = @take_out(entry)
  @put_back(place, Item { entry, value })
}

fn ShiftMaps.carry_whole(edit self, run: Run) {
  claim if (old self).can_carry(run) { @has_carried(old self, run) }

  @pour(run.to, @lift(run.from, run.first, run.last))
}
