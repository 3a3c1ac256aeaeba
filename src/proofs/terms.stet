// What a claim can ask about one state of the maps. None of this is compiled, and its arithmetic is
// exact, so it never wraps.

part of shiftmap

// Whether the trees are sound and balanced, and have every live entry. The claims take this as
// given, so a caller's own claims have to as well.
pub spec fn ShiftMaps.is_sound(self) -> Bool {
  @has_sound_trees() and every entry: EntryId { not @forest.nodes.can_place(entry) }
}

// Where a handle's entry really is. In sound maps, its key is the sum of the offsets from its map's
// root down to its cell.
pub spec fn ShiftMaps.place(self, handle: Handle<V>) -> Location? {
  :leads_to(entry) = @fate(handle) else return none
  label = @forest.nodes.label(entry)
  Location { map: @maps.id_at(label.owner), key: label.key }
}

pub spec fn ShiftMaps.value(self, handle: Handle<V>) -> V? {
  :leads_to(entry) = @fate(handle) else return none
  @forest.nodes.value_of(try EntryId.of(entry))
}

// Whether a handle has yet to be given out, leads to an entry, has been shelved by a history or has
// expired for good.
spec fn ShiftMaps.fate(self, handle: Handle<V>) -> Fate {
  @forest.nodes.slots.fate(ticket_of(handle))
}

spec fn ShiftMaps.has_expired(self, ticket: Ticket) -> Bool {
  @forest.nodes.slots.fate(ticket) is :expired
}

// Which handle leads a handle's entry, and when this one joined it.
spec fn ShiftMaps.bond(self, handle: Handle<V>) -> Bond {
  @forest.nodes.slots.bond(ticket_of(handle))
}

// Whether a map has no key from `low` to `high`.
spec fn ShiftMaps.is_clear(self, map: MapId, low: Int, high: Int) -> Bool {
  @forest.nodes.is_clear(number_of(map), low, high)
}

spec fn ShiftMaps.has_key(self, map: MapId, key: Int) -> Bool { not @is_clear(map, key, key) }

spec fn ShiftMaps.key_count(self, map: MapId) -> Int {
  @forest.nodes.key_count(number_of(map), Int.min_value(), Int.max_value())
}

// Whether an Entry has the key and the value of the entry that its handle leads to, in this map.
spec fn ShiftMaps.has_entry(self, map: MapId, entry: Entry<V>) -> Bool {
  @place(entry.handle) == Location { map, key: entry.key }
    and @value(entry.handle) is some(value)
    and identical(value, entry.value)
}

spec fn fits(key: Int) -> Bool { Int.min_value() <= key <= Int.max_value() }

spec fn has_room(span: Span, delta: Int) -> Bool {
  fits(span.first + delta) and fits(span.last + delta)
}
