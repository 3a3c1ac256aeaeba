// What each edit does to the maps, and to every handle's place and value. A ShiftMaps and an
// UndoableMaps claim the same effect, in these words. None of this is compiled.
//
// Beyond that, a plain call says what becomes of each handle's fate, and a history's says that the
// open step has edits. Fates differ between the two, since a history only shelves what it removes.

part of shiftmap

// Whether there's one more map, with an id that no other has had.
spec fn ShiftMaps.has_added_map(self, before: ShiftMaps<V>, added: MapId) -> Bool {
  before.maps.is_unissued(added)
    and every map: MapId { @has_map(map) == (map == added or before.has_map(map)) }
}

// Whether a new map has no entries, and nothing else has changed.
spec fn ShiftMaps.has_added_empty_map(self, before: ShiftMaps<V>, added: MapId) -> Bool {
  @has_added_map(before, added)
    and every handle: Handle<V> { @agrees_on(before, handle) and @place(handle)?.map != added }
}

spec fn ShiftMaps.has_removed_map(self, before: ShiftMaps<V>, removed: MapId) -> Bool {
  every map: MapId { @has_map(map) == (map != removed and before.has_map(map)) }
}

// Whether a map has gone with all its entries, and nothing else has changed.
spec fn ShiftMaps.has_removed_whole_map(self, before: ShiftMaps<V>, removed: MapId) -> Bool {
  @has_removed_map(before, removed) and every handle: Handle<V> {
    if before.place(handle)?.map == removed {
      @place(handle) is none
    } else {
      @agrees_on(before, handle)
    }
  }
}

// Whether there's one more entry, with a handle that no other has had.
spec fn ShiftMaps.has_inserted(
  self,
  before: ShiftMaps<V>,
  handle: Handle<V>,
  place: Location,
  value: V,
) -> Bool {
  before.fate(handle) is :unissued
    and @place(handle) == place
    and identical(@value(handle), some(value))
    and @keeps_maps(before)
    and every other: Handle<V> { other == handle or @keeps_handle(before, other) }
}

// Whether a handle's entry, if it had one, is gone for all its handles, and nothing else has
// changed.
spec fn ShiftMaps.has_removed_entry(self, before: ShiftMaps<V>, handle: Handle<V>) -> Bool {
  place = before.place(handle)
  @keeps_maps(before) and every other: Handle<V> {
    if before.place(other) == place { @place(other) is none } else { @agrees_on(before, other) }
  }
}

// Whether each handle that has lost its entry has expired, so that it never finds one again, and
// every other has kept its fate.
spec fn ShiftMaps.expires_only_removed(self, before: ShiftMaps<V>) -> Bool {
  every handle: Handle<V> {
    is_removed = before.place(handle) is not none and @place(handle) is none
    @fate(handle) == if is_removed { :expired } else { before.fate(handle) }
  }
}

// Whether a handle's entry, if it has one, has this value for all its handles, and nothing else has
// changed.
spec fn ShiftMaps.has_set_value(self, before: ShiftMaps<V>, handle: Handle<V>, value: V) -> Bool {
  place = before.place(handle)
  @keeps_maps(before) and every other: Handle<V> {
    if place is not none and before.place(other) == place {
      @place(other) == place and identical(@value(other), some(value))
    } else {
      @agrees_on(before, other)
    }
  }
}

// Where a place is once a run has been carried.
spec fn Run.carry(self, place: Location?) -> Location? {
  at = try place
  if at.map == @from and @first <= at.key <= @last { Location { ..at, map: @to } } else { at }
}

// Whether a map's entries from `first` to `last` are all that's in a new map, at the same keys.
spec fn ShiftMaps.has_lifted(self, before: ShiftMaps<V>, run: Run) -> Bool {
  @has_added_map(before, run.to) and every handle: Handle<V> {
    before.place(handle)?.map != run.to
      and @place(handle) == run.carry(before.place(handle))
      and identical(@value(handle), before.value(handle))
  }
}

// A split lifts all of a map from a key on.
spec fn ShiftMaps.has_split(self, before: ShiftMaps<V>, map: MapId, key: Int, rest: MapId) -> Bool {
  @has_lifted(before, Run { from: map, to: rest, first: key, last: Int.max_value() })
}

// Whether each of a map's keys has changed by exactly `delta`, so that every gap is kept, and
// nothing else has happened.
spec fn ShiftMaps.has_shifted(self, before: ShiftMaps<V>, map: MapId, delta: Int) -> Bool {
  @keeps_maps(before) and every handle: Handle<V> {
    identical(@value(handle), before.value(handle)) and match before.place(handle) {
      some(was) if was.map == map =>
        @place(handle) is some(at) and at.map == map and at.key == was.key + delta
      was => @place(handle) == was
    }
  }
}

// Whether a merge is complete: the source is gone, and has no entries left. So they're all in the
// target, and every collision has been combined.
spec fn ShiftMaps.has_merged(
  self,
  before: ShiftMaps<V>,
  target: MapId,
  source: MapId,
  combine: fn(Int, take V, take V) -> V,
) -> Bool {
  @has_removed_map(before, source)
    and @is_merging(before, target, source, combine)
    and every handle: Handle<V> { @place(handle)?.map != source }
}

// Whether all that has happened is that some of the source's entries are in the target, at the same
// keys. Only a collision changes a value, and then both its handles find the combined one.
spec fn ShiftMaps.is_merging(
  self,
  before: ShiftMaps<V>,
  target: MapId,
  source: MapId,
  combine: fn(Int, take V, take V) -> V,
) -> Bool {
  (every handle: Handle<V> {
    if before.place(handle) is some(was) and (was.map == source or was.map == target) {
      (@place(handle) == was or @place(handle) == Location { ..was, map: target })
        and ((before.has_key(source, was.key) and before.has_key(target, was.key))
          or identical(@value(handle), before.value(handle)))
    } else {
      @agrees_on(before, handle)
    }
  })
    and every staying: Handle<V> {
      every arriving: Handle<V> {
        if before.would_collide(staying, arriving, target, source) {
          (@agrees_on(before, staying) and @agrees_on(before, arriving))
            or @has_combined_pair(before, staying, arriving, combine)
        }
      }
    }
}

// Whether one handle is in the target, and the other is at the same key in the source.
spec fn ShiftMaps.would_collide(
  self,
  staying: Handle<V>,
  arriving: Handle<V>,
  target: MapId,
  source: MapId,
) -> Bool {
  @place(staying) is some(place)
    and place.map == target
    and @place(arriving) == Location { ..place, map: source }
}

// Whether the arriving handle is at the staying one's place, and both find the combined value.
spec fn ShiftMaps.has_combined_pair(
  self,
  before: ShiftMaps<V>,
  staying: Handle<V>,
  arriving: Handle<V>,
  combine: fn(Int, take V, take V) -> V,
) -> Bool {
  before.place(staying) is some(place)
    and before.value(staying) is some(ours)
    and before.value(arriving) is some(theirs)
    and @place(arriving) == place
    and identical(@value(staying), some(combine(place.key, ours, theirs)))
    and identical(@value(arriving), @value(staying))
}

// A move's arguments.
spec data Move { source: MapId, first: Int, last: Int, target: MapId, landing: Int }

// Whether a place is in the passage.
spec fn Move.includes(self, place: Location?) -> Bool {
  place is some(at) and at.map == @source and @first <= at.key <= @last
}

spec fn Move.is_empty<V: Owned>(self, maps: ShiftMaps<V>) -> Bool {
  every handle: Handle<V> { not @includes(maps.place(handle)) }
}

// How many entries the passage has.
spec fn Move.size<V: Owned>(self, maps: ShiftMaps<V>) -> Int {
  maps.forest.nodes.key_count(number_of(@source), @first, @last)
}

spec fn Move.overflows<V: Owned>(self, maps: ShiftMaps<V>) -> Bool {
  any handle: Handle<V> {
    maps.place(handle) is some(at) and @includes(at) and not fits(@landing + at.key - @first)
  }
}

// Whether a passage has been moved, and the same maps exist.
spec fn ShiftMaps.has_moved(
  self,
  before: ShiftMaps<V>,
  move: Move,
  combine: fn(Int, take V, take V) -> V,
) -> Bool {
  @keeps_maps(before) and @has_placed(before, move) and @has_landed(before, move, combine)
}

// Whether the passage is in the target, each entry as far from the landing key as it was from the
// first, and every other entry is where it was.
spec fn ShiftMaps.has_placed(self, before: ShiftMaps<V>, move: Move) -> Bool {
  every handle: Handle<V> {
    if before.place(handle) is some(was) and move.includes(was) {
      @place(handle) is some(at)
        and at.map == move.target
        and at.key - move.landing == was.key - move.first
    } else {
      @place(handle) == before.place(handle)
    }
  }
}

// Whether an entry that has landed on one that stayed has been combined with it, in that order, and
// no other value has changed.
spec fn ShiftMaps.has_landed(
  self,
  before: ShiftMaps<V>,
  move: Move,
  combine: fn(Int, take V, take V) -> V,
) -> Bool {
  (every handle: Handle<V> {
    identical(@value(handle), before.value(handle)) or any other: Handle<V> {
      @place(other) == @place(handle) and before.place(other) != before.place(handle)
    }
  })
    and every staying: Handle<V> {
      every arriving: Handle<V> {
        if not move.includes(before.place(staying))
            and move.includes(before.place(arriving))
            and @place(staying) == @place(arriving) {
          @has_combined_pair(before, staying, arriving, combine)
        }
      }
    }
}
