// What each change does, and why it does the same whenever it's applied. None of this is compiled.

part of shiftmap

// All that a history has to bring back about one handle.
spec data Sight<V: Owned> { bond: Bond, place: Location?, value: V? }

spec fn ShiftMaps.sight(self, handle: Handle<V>) -> Sight<V> {
  Sight { bond: @bond(handle), place: @place(handle), value: @value(handle) }
}

// What a change makes of one handle's sight, when it's applied to `maps`.
spec fn Change.effect(self, maps: ShiftMaps<V>, sight: Sight<V>) -> Sight<V> {
  match self {
    :shelve_map(_) | :restore_map(_) => sight
    :shelve(leader) => sight.with_entry(leader, none, none)
    :restore(leader, place, value) => sight.with_entry(leader, place, some(value))
    :set(leader, value) => sight.with_entry(leader, sight.place, some(value))
    :redo_shift(map, delta) => Sight { ..sight, place: slid(sight.place, map, delta) }
    :undo_shift(map, delta) => Sight { ..sight, place: slid(sight.place, map, -delta) }
    :carry(run) => Sight { ..sight, place: run.carry(sight.place) }
    :attach(leader, follower) => Sight {
      ..sight.with_entry(follower, maps.place(leader), maps.value(leader)),
      bond: sight.bond.joined(ticket_of(leader), ticket_of(follower), maps.bond(follower).turn),
    }
    :detach(leader, follower, place, value) => {
      bond = sight.bond.parted(ticket_of(leader), ticket_of(follower), maps.bond(follower).turn)
      Sight { ..sight, bond }.with_entry(follower, place, some(value))
    }
  }
}

spec fn Sight.with_entry(self, leader: Handle<V>, place: Location?, value: V?) -> Sight<V> {
  if @bond.leader == ticket_of(leader) { Sight { ..self, place, value } } else { self }
}

// A shift as a function of one place. It has to have an answer for any key, so this wraps, where
// the edits' `has_shifted` is exact.
spec fn slid(place: Location?, map: MapId, delta: Int) -> Location? {
  at = try place
  if at.map == map { Location { map, key: wrapped(at.key + delta) } } else { at }
}

// Whether a map exists after a change.
spec fn Change.leaves(self, map: MapId, did_exist: Bool) -> Bool {
  match self {
    :shelve_map(changed) => did_exist and map != changed
    :restore_map(changed) => did_exist or map == changed
    else => did_exist
  }
}

// Whether none of the entries that a change names has been released.
spec fn Change.is_current(self, maps: ShiftMaps<V>) -> Bool {
  match self {
    :shelve(leader) | :restore(leader, _, _) | :set(leader, _) => maps.fate(leader) != :expired
    :attach(leader, follower) | :detach(leader, follower, _, _) =>
      maps.fate(leader) != :expired and maps.fate(follower) != :expired
    else => true
  }
}

// Whether a change is all the difference between two states.
spec fn Change.leads(self, from: ShiftMaps<V>, to: ShiftMaps<V>) -> Bool {
  opaque
  @is_current(from)
    and to.has_same_expired(from)
    and (every map: MapId { to.has_map(map) == @leaves(map, from.has_map(map)) })
    and every handle: Handle<V> {
      identical(to.sight(handle), @effect(from, from.sight(handle)))
    }
}

// Whether a change has been made, and `back` would take it back.
spec fn ShiftMaps.has_applied(
  self,
  before: ShiftMaps<V>,
  change: Change<V>,
  back: Change<V>,
) -> Bool {
  @descends_from(before) and change.leads(before, self) and back.leads(self, before)
}

// Whether just a run's entries have changed maps.
spec fn ShiftMaps.has_carried(self, before: ShiftMaps<V>, run: Run) -> Bool {
  @has_only_relocated(before)
    and @keeps_maps(before)
    and every handle: Handle<V> { @place(handle) == run.carry(before.place(handle)) }
}

spec fn ShiftMaps.can_carry(self, run: Run) -> Bool {
  @is_sound()
    and @has_map(run.from)
    and @has_map(run.to)
    and run.from != run.to
    and every handle: Handle<V> {
      if @place(handle) is some(at) and at.map == run.to { not (run.first <= at.key <= run.last) }
    }
}

// Whether the maps are sound, except that one live entry is in none of them.
spec fn ShiftMaps.lacks_only(self, entry: EntryId) -> Bool {
  @has_sound_trees() and every other: EntryId { @forest.nodes.can_place(other) == (other == entry) }
}

spec fn ShiftMaps.has_put_back(self, start: ShiftMaps<V>, item: Item<V>, label: Label) -> Bool {
  (before, nodes) = (start.forest.nodes, @forest.nodes)
  @is_sound()
    and @keeps_maps(start)
    and (every number: u32 { @maps.id_at(number) == start.maps.id_at(number) })
    and nodes.slots.has_handles_of(before.slots)
    and nodes.slots.has_bonds_of(before.slots)
    and nodes.holds(item)
    and nodes.label(item.entry) == label
    and every entry: EntryId {
      entry == item.entry
        or (nodes.keeps_item(before, entry) and nodes.label(entry) == before.label(entry))
    }
}

// Whether two sound states have the same maps and entries, except that only `fuller` has the entry
// that a handle leads, with this place and value.
spec fn ShiftMaps.lacks(
  self,
  fuller: ShiftMaps<V>,
  handle: Handle<V>,
  place: Location,
  value: V,
) -> Bool {
  (nodes, more, entry) = (@forest.nodes, fuller.forest.nodes, ticket_of(handle).slot)
  nodes.slots.is_sound()
    and more.slots.is_sound()
    and @keeps_maps(fuller)
    and (every number: u32 { @maps.id_at(number) == fuller.maps.id_at(number) })
    and fuller.is_leader(handle)
    and fuller.place(handle) == place
    and identical(fuller.value(handle), some(value))
    and every other: EntryId {
      other == entry or (nodes.keeps_item(more, other) and nodes.label(other) == more.label(other))
    }
}

spec fn ShiftMaps.is_leader(self, handle: Handle<V>) -> Bool {
  entry = ticket_of(handle).slot
  @fate(handle) == :leads_to(entry) and @forest.nodes.slots.ticket(entry) == ticket_of(handle)
}

proof fn ShiftMaps.shelving_is_reversible(
  self,
  fuller: ShiftMaps<V>,
  leader: Handle<V>,
  place: Location,
  value: V,
) {
  spec (slots, more) = (@forest.nodes.slots, fuller.forest.nodes.slots)

  require @lacks(fuller, leader, place, value)
  require slots.has_shelved(more, ticket_of(leader).slot), slots.has_bonds_of(more)

  claim Change<V>.shelve(leader).leads(fuller, self)
  claim Change<V>.restore(leader, place, value).leads(self, fuller)
}

proof fn ShiftMaps.attaching_is_reversible(
  self,
  apart: ShiftMaps<V>,
  leader: Handle<V>,
  follower: Handle<V>,
  place: Location,
  value: V,
) {
  spec (slots, more) = (@forest.nodes.slots, apart.forest.nodes.slots)
  spec (kept, gone) = (ticket_of(leader).slot, ticket_of(follower).slot)

  require @lacks(apart, follower, place, value), apart.is_leader(leader), kept != gone
  require slots.has_combined(more, kept, gone), slots.joins(more, kept, gone)

  claim Change<V>.attach(leader, follower).leads(apart, self)
  claim Change<V>.detach(leader, follower, place, value).leads(self, apart)

  prove every handle: Handle<V> {
    if apart.fate(handle) == apart.fate(follower) {
      @place(handle) == apart.place(leader) and identical(@value(handle), apart.value(leader))
    } else {
      @agrees_on(apart, handle)
    }
  }
}

// The trees don't depend on the slots of entries that are in none of them.
proof fn ShiftMaps.slots_were_edited(self, start: ShiftMaps<V>) {
  spec (before, nodes) = (start.forest.nodes, @forest.nodes)

  require start.has_sound_trees(), @forest.is_idle(), identical(@maps, start.maps)
  require nodes.differs_only_in_slots(before),
    nodes.slots.is_sound(),
    nodes.slots.has_homes_of(before.slots)
  require every entry: EntryId { nodes.slots.is_live(entry) or not before.is_placed(entry) }

  claim @has_sound_trees()

  prove nodes.has_sound_homes()
  prove nodes.is_sound()
}
