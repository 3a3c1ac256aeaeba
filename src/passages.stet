// The stages of moving a passage. It's lifted into a map of its own and shifted there, and then
// `move_passage` merges that map into the target.

part of shiftmap

// The entries of one map from `first` to `last`, on their way to a map that has none there. To
// *carry* a run is to hand it over at the same keys. A *move* is of a passage, and shifts it too.
data Run { from: MapId, to: MapId, first: Int, last: Int }

// Returns how far a passage has to go, or none if it has no entries.
fn ShiftMaps.plan_move(self, source: MapId, first: Int, last: Int, landing: Int) -> i128?
    fails MoveOverflow {
  spec move = Move { source, first, last, target: source, landing }

  require @has_map(source)
  claim if @is_sound() { fails == move.overflows(self) }
  claim if @is_sound() and succeeds {
    match result {
      some(delta) => delta == landing - first and not move.is_empty(self)
      none => move.is_empty(self) and move.size(self) == 0
    }
  }

  proof if @is_sound() and first <= last and @is_clear(source, first, last) {
    @forest.nodes.counts_add_up(number_of(source), first, first, last + 1, last)
  }

  key = try @at_or_before(source, last)?.key
  if key < first { return none }

  // No entry lands below `landing`, so if any overflows, the last does.
  delta = i128(landing) - first
  if key + delta > Int.max_value() { fail MoveOverflow { key, delta } }
  delta
}

// Moves the entries from `first` to `last` into a new map, and returns that.
fn ShiftMaps.lift(edit self, map: MapId, first: Int, last: Int) -> MapId {
  claim @maps.only_ages(old @maps)
  claim if (old self).is_sound() {
    @has_only_relocated(old self)
      and @has_lifted(old self, Run { from: map, to: result, first, last })
  }

  lifted = @split(map, first)
  if last < Int.max_value() { @pour(map, @split(lifted, last + 1)) }
  lifted
}

// Merges two maps that have no key in common.
fn ShiftMaps.pour(edit self, target: MapId, source: MapId) {
  spec run = Run { from: source, to: target, first: Int.min_value(), last: Int.max_value() }
  spec is_valid = (old self).can_pour(target, source)

  claim @maps.only_ages(old @maps)
  claim if is_valid {
    @has_only_relocated(old self)
      and @has_removed_map(old self, source)
      and every handle: Handle<V> { @place(handle) == run.carry((old self).place(handle)) }
  }

  proof if is_valid {
    @look_at_entries()
    @entries_have_handles()
  }

  merged = @merge_trees(number_of(target), number_of(source))
  prove if is_valid { merged.collisions.size == 0 }
  prove if is_valid { @has_only_relocated(old self) }
}

// Shifts a map that has room for it, by a distance that may take up to three shifts.
fn ShiftMaps.shift_far(edit self, map: MapId, delta: i128) {
  claim @maps.only_ages(old @maps)
  claim if (old self).is_sound() {
    @has_only_relocated(old self) and @has_shifted(old self, map, delta)
  }

  var left = delta
  while left != 0 {
    invariant if (old self).is_sound() {
      @has_only_relocated(old self) and @has_shifted(old self, map, delta - left)
    }

    @shift(map, stride(left)) catch _ { panic("there's room for the whole distance") }
    left -= stride(left)
  }
}

// As much of a distance as one shift can cover.
fn stride(delta: i128) -> Int { Int(delta.clamp(Int.min_value(), Int.max_value())) }
