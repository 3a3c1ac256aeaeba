// Why a step leads to the same maps however often it's undone and redone. None of this is compiled.

part of shiftmap

// The state that a step's first `count` records start from.
spec fn Step.start(self, count: Int) -> ShiftMaps<V> {
  if 0 < count <= @records.size { @records[count - 1].from } else { @to }
}

// Whether a step's changes lead from these maps to its other end, with no gap.
spec fn Step.starts_at(self, maps: ShiftMaps<V>) -> Bool {
  maps.stands_in_for(@start(@records.size)) and every i, record in @records {
    record.change.leads(record.from, record.to) and record.to.stands_in_for(@start(i))
  }
}

proof fn Step.also_starts_at(self, maps: ShiftMaps<V>, earlier: ShiftMaps<V>) {
  require @starts_at(earlier), maps.stands_in_for(earlier)
  claim @starts_at(maps)
}

proof fn ShiftMaps.stands_in_through(self, middle: ShiftMaps<V>, earliest: ShiftMaps<V>) {
  require @stands_in_for(middle), middle.stands_in_for(earliest)
  claim @stands_in_for(earliest)
}

// A change does what it was recorded to do, whatever has been released since.
proof fn Record.repeats(self, before: ShiftMaps<V>, after: ShiftMaps<V>) {
  require before.is_sound()
  require @change.leads(@from, @to), before.stands_in_for(@from), @change.leads(before, after)
  claim after.stands_in_for(@to)
}

// Whether the two maps' entries at a key have become one in the target, and nothing else has
// changed.
spec fn ShiftMaps.has_collided(
  self,
  before: ShiftMaps<V>,
  target: MapId,
  source: MapId,
  key: Int,
  combine: fn(Int, take V, take V) -> V,
) -> Bool {
  (ours, theirs) = (Location { map: target, key }, Location { map: source, key })
  @keeps_maps(before)
    and (any handle: Handle<V> { before.place(handle) == ours })
    and (any handle: Handle<V> { before.place(handle) == theirs })
    and (every handle: Handle<V> {
      was = before.place(handle)
      if was == ours or was == theirs { @place(handle) == ours } else { @agrees_on(before, handle) }
    })
    and every staying: Handle<V> {
      every arriving: Handle<V> {
        if before.place(staying) == ours and before.place(arriving) == theirs {
          @has_combined_pair(before, staying, arriving, combine)
        }
      }
    }
}

// Whether handles that shared a place still do.
spec fn ShiftMaps.keeps_together(self, before: ShiftMaps<V>) -> Bool {
  every a: Handle<V> {
    every b: Handle<V> { before.place(a) != before.place(b) or @place(a) == @place(b) }
  }
}

// A leader's followers are just the handles at its place.
proof fn ShiftMaps.look_at_leader(self, leader: Handle<V>) {
  require @is_sound()
  claim every handle: Handle<V> {
    if @bond(handle).leader == ticket_of(leader) { @fate(handle) == @fate(leader) }
  }

  claim if @is_leader(leader) {
    every handle: Handle<V> {
      (@bond(handle).leader == ticket_of(leader)) == (@place(handle) == @place(leader))
    }
  }

  @one_place_is_one_entry()
}
