// The work of recording, undoing and redoing an edit, compared between maps of two sizes.
import shiftmap { MapId, UndoableMaps }
import ./combiners { keep_staying }
import ./meter { cost_of }

type Edit =
  | insert
  | remove
  | set
  | shift
  | split_and_merge
  | drop_one_in
  | remove_map
  | merge_alternating
  | merge_colliding
  | move_half
  | move_alternating
  | move_colliding

// Both maps have the even keys from 0 on, and the key is one of those.
fn make(kind: Edit, edit maps: UndoableMaps<Int>, map: MapId, other: MapId, key: Int) {
  handle = maps.find(map, key) else panic("the key is even")
  match kind {
    :insert => _ = maps.insert(map, key + 1, 0) catch _ { panic("the key is odd") }
    :remove => _ = maps.remove(handle)
    :set => _ = maps.set(handle, 1)
    :shift => maps.shift(map, 5) catch _ { panic("keys are small") }
    :split_and_merge => _ = maps.merge(map, maps.split(map, key), keep_staying)
    :drop_one_in => drop_in(edit maps, map, key)
    :remove_map => maps.remove_map(map)
    :merge_alternating => {
      maps.shift(other, 1) catch _ { panic("keys are small") }
      _ = maps.merge(map, other, keep_staying)
    }
    :merge_colliding => _ = maps.merge(map, other, keep_staying)
    :move_half => move(edit maps, map, key / 2, key / 2 + maps.size(map), other, -1_000_000)
    :move_alternating => move(edit maps, other, 0, Int.max_value(), map, 1)
    :move_colliding => move(edit maps, other, 0, Int.max_value(), map, 0)
  }
}

fn move(edit maps: UndoableMaps<Int>, from: MapId, first: Int, last: Int, to: MapId, at: Int) {
  _ = maps.move_passage(from, first, last, to, at, keep_staying) catch _ { panic("keys are small") }
}

fn drop_in(edit maps: UndoableMaps<Int>, map: MapId, key: Int) {
  single = maps.add_map()
  _ = maps.insert(single, key, 0) catch _ { panic("the map is empty") }
  _ = maps.merge(map, single, keep_staying)
}

// The cost of making an edit at some keys, and undoing, redoing and undoing each. The next edit
// discards it. `combined` more entries have been dropped on the first key.
fn cost_at(kind: Edit, size: Size, keys: Size, combined: Size = 0) -> Int {
  var maps = UndoableMaps<Int>.new(1)
  (map, other) = (maps.add_map(), maps.add_map())
  for i in 0..size {
    _ = (maps.insert(map, 2 * i, i), maps.insert(other, 2 * i, i))
  }

  for _ in 0..combined { drop_in(edit maps, map, 0) }

  // This forgets the step that filled the maps, so that its cost isn't counted.
  maps.finish()
  maps.shift(map, 0)
  maps.finish()

  cost_of(maps, (edit scratch) => {
    for i in 0..keys {
      make(kind, edit scratch, map, other, 2 * (i * size / keys))
      _ = (scratch.undo(), scratch.redo(), scratch.undo())
    }
  })
}

test "an edit and its history cost at most twice as much in a map that's 25 times as long" {
  kind = each(Edit.insert, :remove, :set, :shift, :split_and_merge, :drop_one_in, :move_half)
  expect cost_at(kind, 100_000, keys: 64) <= 2 * cost_at(kind, 4000, keys: 64)
}

// The sizes are small, since the meter stops at 65 ms.
test "the history of a pass over 10 times as many entries costs under 15 times as much" {
  kind =
    each(Edit.remove_map, :merge_alternating, :merge_colliding, :move_alternating, :move_colliding)
  expect cost_at(kind, 3000, keys: 1) < 15 * cost_at(kind, 300, keys: 1)
}

// Each cost is the difference of two rounded times, so either can be off by one.
test "an entry's history costs no more if it has a thousand handles" {
  kind = each(Edit.remove, :set, :drop_one_in)
  expect cost_at(kind, 1, keys: 64, combined: 1000) <= cost_at(kind, 1, keys: 64, combined: 1) + 2
}
