// An editor stays open for days, so edits that leave its maps no larger mustn't use up memory. This
// measures that from outside, so it covers every list that the package keeps.
import random
import shiftmap { MapId, ShiftMaps, UndoableMaps }
import sim
import tasks
import ./combiners { keep_staying }
import ./helpers { map_of, spaced_keys }

const size = 3000

// Makes every kind of edit near a key. The map has all the keys below `size`, before and after.
fn edit_and_restore(edit maps: ShiftMaps<Int>, map: MapId, key: Int) {
  for (first, landing) in [(key, -1000), (-1000, key)] {
    _ = maps.move_passage(map, first, first + 300, map, landing, keep_staying)
  }

  passage = maps.split(map, key)
  _ = maps.merge(map, maps.split(passage, key + 300), keep_staying)

  single = maps.add_map()
  handle = maps.insert(single, 0, 0)
  maps.shift(single, key)
  _ = maps.merge(passage, single, keep_staying)
  _ = maps.remove(handle)
  _ = maps.insert(passage, key, key)

  _ = maps.merge(map, maps.split(passage, key + 1), keep_staying)
  maps.remove_map(passage)
  _ = maps.insert(map, key, key)
}

// Whether 20,000 rounds of edits fit in 400 KB, if the caller keeps this many bytes from each. The
// maps need under 300 KB.
fn session_fits(kept_bytes: Size) -> Bool {
  tasks.isolated(limits: tasks.Limits { memory: 400_000 }, () => {
    var maps = ShiftMaps<Int>.new(), rng = random.new(1), kept = List<u8>()
    map = map_of(edit maps, spaced_keys(size))
    for _ in 0..20_000 {
      edit_and_restore(edit maps, map, rng.below(size))
      kept.grow_by(kept_bytes, 0)
    }

    maps.size(map) == size
  }) catch tasks.StopReport(stop) {
    expect stop.reason is :memory
    false
  }
}

test "a long session uses its maps, nodes and handles again" { expect session_fits(0) }

test "losing ten bytes a round would be more than a session is allowed" {
  sim.allow_panics(1)
  expect not session_fits(10)
}

// The same edits as `edit_and_restore`, except that few entries are removed.
fn edit_with_history(edit maps: UndoableMaps<Int>, map: MapId, key: Int) {
  for (first, landing) in [(key, -1000), (-1000, key)] {
    _ = maps.move_passage(map, first, first + 300, map, landing, keep_staying)
  }

  passage = maps.split(map, key)
  _ = maps.merge(map, maps.split(passage, key + 1), keep_staying)

  single = maps.add_map()
  handle = maps.insert(single, 0, 0)
  maps.shift(single, key)
  _ = maps.merge(passage, single, keep_staying)
  _ = (maps.set(handle, 1), maps.remove(handle), maps.insert(passage, key, key))
  maps.remove_map(passage)
  _ = maps.insert(map, key, key)
}

type Ending = forgotten | discarded | cancelled | redone

test "the memory of steps is used again, however they end" {
  ending = each(Ending.all)
  final_size = tasks.isolated(limits: tasks.Limits { memory: 400_000 }, () => {
    var maps = UndoableMaps<Int>.new(10), rng = random.new(1)
    map = maps.add_map()
    for key in 0..size {
      _ = maps.insert(map, key, key)
      maps.finish()
    }

    for _ in 0..20_000 {
      edit_with_history(edit maps, map, rng.below(size))
      match ending {
        :forgotten => maps.finish()
        :discarded => _ = maps.undo()
        :cancelled => maps.cancel()
        :redone => _ = (maps.undo(), maps.redo())
      }
    }

    maps.size(map)
  })

  expect final_size == size
}

// A byte for each entry that a step moves would come to 1.5 MB.
test "a thousand steps that each move half a map fit in a megabyte" {
  last_key = tasks.isolated(limits: tasks.Limits { memory: 1_000_000 }, () => {
    var maps = UndoableMaps<Int>.new(1000)
    map = maps.add_map()
    for i in 0..size {
      _ = maps.insert(map, 1000 * i, i)
      maps.finish()
    }

    for _ in 0..20_000 {
      lifted = maps.split(map, 500 * size)
      maps.shift(lifted, 1)
      _ = maps.merge(map, lifted, keep_staying)
      maps.finish()
    }

    while maps.undo() {}
    maps.span(map)?.last
  })

  expect last_key == 1000 * (size - 1) + 19_000
}

// Every change has room for a value, so without the Box these would take over 400 MB.
test "100,000 edits that keep no value fit in 13 MB, if large values are boxed" {
  has_edits = tasks.isolated(limits: tasks.Limits { memory: 13_000_000 }, () => {
    var maps = UndoableMaps<Box<[u8; 4096]>>.new(10)
    map = maps.add_map()
    maps.finish()
    for _ in 0..100_000 { maps.shift(map, 1) }
    maps.has_edits()
  })

  expect has_edits
}
