// The ways to say that two states of the maps are alike. None of this is compiled.
//
//   Of one handle
//     agrees_on           It has the same place and value.
//     keeps_handle        That, and the same fate.
//
//   Of all the maps
//     answers_like        The same maps exist, and they agree on every handle. A caller can see
//                         no more than this.
//     stands_in_for       That, and combined entries would come apart in the same way. So a
//                         history's change does the same to either state.
//     has_only_relocated  Places may differ, but fates and values don't.
//     descends_from       Anything may differ, but no handle or id has become new again.
//
//   Of histories
//     continues_step      The maps descend from the earlier ones, and only the open step has grown.

part of shiftmap

spec fn ShiftMaps.agrees_on(self, other: ShiftMaps<V>, handle: Handle<V>) -> Bool {
  @place(handle) == other.place(handle) and identical(@value(handle), other.value(handle))
}

// Whether nothing has happened to a handle or its entry.
spec fn ShiftMaps.keeps_handle(self, before: ShiftMaps<V>, handle: Handle<V>) -> Bool {
  @fate(handle) == before.fate(handle) and @agrees_on(before, handle)
}

spec fn ShiftMaps.keeps_fates(self, before: ShiftMaps<V>) -> Bool {
  every handle: Handle<V> { @fate(handle) == before.fate(handle) }
}

spec fn ShiftMaps.keeps_maps(self, before: ShiftMaps<V>) -> Bool {
  every map: MapId { @has_map(map) == before.has_map(map) }
}

// Whether every id and every handle finds the same in both.
pub spec fn ShiftMaps.answers_like(self, other: ShiftMaps<V>) -> Bool {
  @keeps_maps(other) and every handle: Handle<V> { @agrees_on(other, handle) }
}

// Whether every handle leads to the same entry and value, wherever that is now.
spec fn ShiftMaps.has_only_relocated(self, before: ShiftMaps<V>) -> Bool {
  @is_sound()
    and @maps.only_ages(before.maps)
    and @forest.nodes.slots.has_handles_of(before.forest.nodes.slots)
    and every handle: Handle<V> { identical(@value(handle), before.value(handle)) }
}

// Whether the same handles are joined in the same order, and the same ones have expired.
spec fn ShiftMaps.keeps_bonds(self, before: ShiftMaps<V>) -> Bool {
  @forest.nodes.slots.has_bonds_of(before.forest.nodes.slots) and @has_same_expired(before)
}

spec fn ShiftMaps.has_same_expired(self, other: ShiftMaps<V>) -> Bool {
  every ticket: Ticket { @has_expired(ticket) == other.has_expired(ticket) }
}

// Whether the maps can stand in for an earlier state. They differ only in entries that were shelved
// then, and have been released since.
spec fn ShiftMaps.stands_in_for(self, earlier: ShiftMaps<V>) -> Bool {
  opaque
  @answers_like(earlier)
    and (every ticket: Ticket { @has_expired(ticket) or not earlier.has_expired(ticket) })
    and every handle: Handle<V> {
      (bond, was) = (@bond(handle), earlier.bond(handle))
      bond == was or (@has_expired(bond.leader) and @has_expired(was.leader))
    }
}

// Whether the maps are sound, and know of each handle and id that had been given out.
spec fn ShiftMaps.descends_from(self, before: ShiftMaps<V>) -> Bool {
  @is_sound() and @remembers_handles(before) and @maps.only_ages(before.maps)
}

spec fn ShiftMaps.remembers_handles(self, before: ShiftMaps<V>) -> Bool {
  every ticket: Ticket {
    if @forest.nodes.slots.fate(ticket) is :unissued {
      before.forest.nodes.slots.fate(ticket) is :unissued
    }
  }
}

// Whether it's sound, and in the same open step.
spec fn UndoableMaps.continues_step(self, before: UndoableMaps<V>) -> Bool {
  @is_sound() and @now.descends_from(before.now) and @keeps_steps(before)
}

spec fn UndoableMaps.keeps_steps(self, before: UndoableMaps<V>) -> Bool {
  identical(@past, before.past)
    and identical(@future, before.future)
    and identical(@step_start(), before.step_start())
    and @limit == before.limit
}
