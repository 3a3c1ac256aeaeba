// Why the stages of a move add up to its effect, with a history or without. None of this is
// compiled.

part of shiftmap

spec fn ShiftMaps.can_pour(self, target: MapId, source: MapId) -> Bool {
  @is_sound()
    and @has_map(target)
    and @has_map(source)
    and target != source
    and every a: Handle<V> {
      every b: Handle<V> {
        if @place(a) is some(at) and at.map == target {
          @place(b) != Location { ..at, map: source }
        }
      }
    }
}

// A lifted map has as many keys as its run had.
proof fn ShiftMaps.lift_keeps_count(self, before: ShiftMaps<V>, run: Run) {
  spec (nodes, was) = (@forest.nodes, before.forest.nodes)
  spec (to, from) = (number_of(run.to), number_of(run.from))

  require @is_sound(), before.is_sound(), before.has_map(run.from), @has_lifted(before, run)
  require run.first <= run.last

  claim @key_count(run.to) == was.key_count(from, run.first, run.last)

  @keys_are_places(run.to)
  before.keys_are_places(run.from)
  nodes.same_keys_count_alike(to, was, from, run.first, run.last)
  @entries_have_handles()
  @look_at_entries()
  prove nodes.is_clear(to, run.last + 1, Int.max_value())
  nodes.counts_add_up(to, Int.min_value(), Int.min_value(), run.first, run.last)
}

proof fn ShiftMaps.keys_are_places(self, map: MapId) {
  require @is_sound(), @has_map(map)
  claim every key: Int {
    if fits(key) {
      @has_key(map, key) == any handle: Handle<V> { @place(handle) == Location { map, key } }
    }
  } by {
    if fits(key) { @key_has_handle(map, key) }
  }
}

// Merging a passage that has been lifted and shifted completes its move.
proof fn ShiftMaps.merge_completes_move(
  self,
  before: ShiftMaps<V>,
  ready: ShiftMaps<V>,
  passage: MapId,
  move: Move,
  combine: fn(Int, take V, take V) -> V,
) {
  require ready.is_sound(),
    ready.has_map(passage),
    ready.has_map(move.target),
    passage != move.target
  require ready.has_placed(before, Move { ..move, target: passage })
  require every handle: Handle<V> {
    before.place(handle)?.map != passage
      and @place(handle)?.map != passage
      and identical(ready.value(handle), before.value(handle))
  }

  require @is_merging(ready, move.target, passage, combine)

  claim @has_placed(before, move)
  claim @has_landed(before, move, combine)

  ready.keys_are_places(passage)
  ready.keys_are_places(move.target)
}
