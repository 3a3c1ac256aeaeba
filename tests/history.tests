// Undo and redo, by example.
import shiftmap { Handle, KeyTaken, Location, MapId, MergeReport, Overflow, UndoableMaps }
import ./helpers { join_with_plus }

// The steps to undo, and the steps to redo.
fn counts(maps: UndoableMaps<Text>) -> (Int, Int) { (maps.undo_count(), maps.redo_count()) }

fn keys(maps: UndoableMaps<Text>, map: MapId) -> List<Int> {
  maps.entries(map).map(entry => entry.key)
}

// Says what a handle finds in a map.
fn shown(maps: UndoableMaps<Text>, map: MapId, handle: Handle<Text>) -> Text {
  place = maps.locate(handle) else return "nothing"
  if place.map == map { "{maps.get(handle) else "no value"} at {place.key}" } else { "elsewhere" }
}

// Makes a map with these keys, and finishes the step.
fn finished_map(edit maps: UndoableMaps<Text>, with_keys: [Int]) -> MapId {
  map = maps.add_map()
  for key in with_keys { _ = maps.insert(map, key, "cue") }
  maps.finish()
  map
}

// Puts a cue at 0, and takes it to 1, 11 and 111 in three more steps.
fn shift_three_times(edit maps: UndoableMaps<Text>) -> MapId {
  map = finished_map(edit maps, [0])
  for delta in [1, 10, 100] {
    maps.shift(map, delta)
    maps.finish()
  }

  map
}

// Puts wind at 80 and finishes, and then removes it in the open step.
fn remove_wind(edit maps: UndoableMaps<Text>) -> (MapId, Handle<Text>) {
  map = maps.add_map()
  wind = maps.insert(map, 80, "wind")
  maps.finish()
  _ = maps.remove(wind)
  (map, wind)
}

test "what a discarded step made never names anything else" {
  var maps = UndoableMaps<Text>.new(10)
  show = maps.add_map()
  maps.finish()
  wind = maps.insert(show, 10, "wind")
  second = maps.add_map()
  expect maps.undo() and counts(maps) == (1, 1)

  rain = maps.insert(show, 99, "rain")
  third = maps.add_map()
  expect not maps.redo() and counts(maps) == (1, 1)
  maps.finish()
  expect counts(maps) == (2, 0)

  // These take the slot and the place that the discarded step has given back.
  if each(false, true) { _ = maps.insert(maps.add_map(), 10, "hail") }
  expect maps.locate(wind) is none and maps.get(wind) is none and maps.remove(wind) is none
  expect maps.get(rain) == "rain" and not maps.has_map(second) and maps.has_map(third)
}

test "a removed map comes back with its id, and its entry with the value before the step" {
  var maps = UndoableMaps<Text>.new(10)
  map = maps.add_map()
  light = maps.insert(map, 7, "dim")
  maps.finish()
  expect maps.set(light, "bright") and maps.set(light, "off") and maps.get(light) == "off"
  maps.remove_map(map)
  maps.finish()

  expect maps.undo() and maps.has_map(map)
  expect maps.locate(light) == Location { map, key: 7 } and maps.get(light) == "dim"
  expect maps.redo() and not maps.has_map(map) and maps.get(light) is none
}

test "a call that's refused, or whose handle finds nothing, is no edit" {
  var maps = UndoableMaps<Text>.new(Int.max_value())
  map = maps.add_map()
  gone = maps.insert(map, 1, "gone")
  expect maps.remove(gone) == "gone" and maps.has_edits()
  _ = maps.insert(map, 1, "here")
  maps.finish()

  expect maps.insert(map, 1, "again") fails KeyTaken { key: 1 }
  expect maps.remove(gone) is none and not maps.set(gone, "back") and not maps.has_edits()
}

test "an entry whose value is none is still an entry" {
  var maps = UndoableMaps<Int?>.new(1)
  handle = maps.insert(maps.add_map(), 1, none)
  maps.finish()
  expect maps.remove(handle) is some(none) and maps.get(handle) is none
  maps.cancel()
  expect maps.get(handle) is some(none)
}

test "a cancel, or a finish with no edits, keeps the steps to redo" {
  var maps = UndoableMaps<Text>.new(10)
  map = finished_map(edit maps, [10, Int.max_value()])
  late = maps.insert(map, 20, "late")
  maps.finish()
  expect maps.undo()

  lifted = maps.split(map, 15)
  expect maps.shift(lifted, 1) fails Overflow { .. }
  maps.cancel()
  expect keys(maps, map) == [10, Int.max_value()] and not maps.has_map(lifted)
  expect counts(maps) == (1, 1)

  expect maps.insert(map, 10, "again") fails KeyTaken { key: 10 }
  maps.finish()
  expect counts(maps) == (1, 1)
  expect maps.redo() and maps.locate(late) == Location { map, key: 20 } and maps.get(late) == "late"
}

test "the oldest step is forgotten once the limit is passed" {
  var maps = UndoableMaps<Text>.new(2)
  map = shift_three_times(edit maps)
  expect maps.undo() and maps.undo() and keys(maps, map) == [1]
  expect not maps.undo() and keys(maps, map) == [1]
  expect maps.redo() and maps.redo() and keys(maps, map) == [111]
}

test "with a limit of 0 there's nothing to undo, but a cancel works" {
  var maps = UndoableMaps<Text>.new(0)
  map = shift_three_times(edit maps)
  expect not maps.undo() and counts(maps) == (0, 0)
  maps.shift(map, 5)
  maps.cancel()
  expect keys(maps, map) == [111]
}

test "after an undo that moves no step, a cancel still brings a cue back" {
  var maps = UndoableMaps<Text>.new(0)
  (map, wind) = remove_wind(edit maps)
  expect not maps.undo()
  expect maps.get(wind) is none and maps.has_edits() and counts(maps) == (0, 0)
  maps.cancel()
  expect shown(maps, map, wind) == "wind at 80" and not maps.has_edits()
}

test "after an undo that moves no step, the open step can be added to" {
  var maps = UndoableMaps<Text>.new(0), combined = List<Int>()
  map = maps.add_map()
  (a, b) = (maps.insert(map, 10, "a"), maps.insert(map, 20, "b"))
  maps.finish()
  _ = maps.move_passage(map, 20, 20, map, 10, (key, staying, arriving) => {
    join_with_plus(edit combined, key, staying, arriving)
  })

  for _ in 0..3 { expect not maps.undo() }
  expect not maps.redo() and [a, b].all(cue => shown(maps, map, cue) == "a+b at 10")

  c = maps.insert(map, 30, "c")
  maps.cancel()
  expect [a, b, c].map(cue => shown(maps, map, cue)) == ["a at 10", "b at 20", "nothing"]
  expect combined == [10]
}

test "after an undo that moves no step, the open step can be finished" {
  var maps = UndoableMaps<Text>.new(0)
  (map, wind) = remove_wind(edit maps)
  expect not maps.undo()
  maps.finish()
  maps.cancel()
  expect maps.size(map) == 0 and maps.get(wind) is none
  expect not maps.has_edits() and counts(maps) == (0, 0)
}

test "with a limit of 1, an undo finishes the open step and takes it back" {
  var maps = UndoableMaps<Text>.new(1)
  (map, wind) = remove_wind(edit maps)
  expect maps.undo() and shown(maps, map, wind) == "wind at 80"
  expect not maps.has_edits() and counts(maps) == (0, 1)
  expect not maps.undo() and counts(maps) == (0, 1)
  expect maps.redo() and maps.size(map) == 0 and counts(maps) == (1, 0)
}

test "undoing past the oldest step keeps every step to redo" {
  var maps = UndoableMaps<Text>.new(3)
  map = finished_map(edit maps, [])
  for key in [Int.min_value(), Int.max_value()] {
    _ = maps.insert(map, key, "cue")
    maps.finish()
  }

  for attempt in 1..=5 { expect maps.undo() == (attempt <= 3) }
  expect counts(maps) == (0, 3)
  for _ in 0..3 { expect maps.redo() }
  expect keys(maps, map) == [Int.min_value(), Int.max_value()]
  expect counts(maps) == (3, 0) and maps.limit == 3
}

test "a shift by the lowest Int can be undone" {
  var maps = UndoableMaps<Text>.new(10)
  map = finished_map(edit maps, [0, 5])
  maps.shift(map, Int.min_value())
  maps.finish()
  expect maps.undo() and keys(maps, map) == [0, 5]
  expect maps.redo() and keys(maps, map) == [Int.min_value(), Int.min_value() + 5]
}

test "entries that collided come apart, and a redo doesn't combine them again" {
  var maps = UndoableMaps<Text>.new(10), calls = 0
  map = maps.add_map()
  lightning = maps.insert(map, 30, "lightning")
  wind = maps.insert(map, 80, "wind")
  thunder = maps.insert(map, 90, "thunder")
  cues = [lightning, wind, thunder]
  maps.finish()

  storm = maps.split(map, 60)
  maps.shift(storm, -60)
  _ = maps.merge(map, storm, (_, staying, arriving) => {
    calls += 1
    "{staying} and {arriving}"
  })

  maps.finish()
  merged: List<Text> = ["lightning and thunder at 30", "wind at 20", "lightning and thunder at 30"]
  expect cues.map(cue => shown(maps, map, cue)) == merged

  expect maps.undo() and counts(maps) == (1, 1)
  expect cues.map(cue => shown(maps, map, cue))
    == ["lightning at 30", "wind at 80", "thunder at 90"]
  expect not maps.is_same_entry(lightning, thunder) and not maps.has_map(storm)

  expect maps.redo() and cues.map(cue => shown(maps, map, cue)) == merged and calls == 1
}

test "an entry that was combined twice and removed comes apart a step at a time" {
  var maps = UndoableMaps<Text>.new(10)
  (a, b, c) = (maps.add_map(), maps.add_map(), maps.add_map())
  handles = [maps.insert(a, 5, "a"), maps.insert(b, 5, "b"), maps.insert(c, 5, "c")]
  maps.finish()
  for (target, source) in [(a, b), (c, a)] {
    _ = maps.merge(target, source, (_, staying, arriving) => staying + arriving)
    maps.finish()
  }

  expect maps.remove(handles[1]) == "cab"
  maps.finish()

  expect maps.undo() and handles.all(handle => shown(maps, c, handle) == "cab at 5")
  expect maps.undo() and maps.has_map(a) and shown(maps, c, handles[2]) == "c at 5"
  expect handles[..2].all(handle => shown(maps, a, handle) == "ab at 5")
  expect maps.undo() and counts(maps) == (1, 3)
  for i, (map, letter) in [(a, "a"), (b, "b"), (c, "c")] {
    expect shown(maps, map, handles[i]) == "{letter} at 5"
  }

  for _ in 0..3 { expect maps.redo() }
  expect handles.all(handle => maps.locate(handle) is none and maps.get(handle) is none)
  expect [a, b, c].filter(map => maps.has_map(map)) == [c]
}

test "forgetting a merge leaves both handles of its collision alone" {
  var maps = UndoableMaps<Text>.new(0)
  (a, b) = (maps.add_map(), maps.add_map())
  handles = [maps.insert(a, 0, "a"), maps.insert(b, 0, "b")]
  _ = maps.merge(a, b, (_, staying, arriving) => staying + arriving)
  maps.finish()
  expect handles.all(handle => shown(maps, a, handle) == "ab at 0")
}

// This is README.md's example.
test "a collision is undone" {
  var cues = UndoableMaps<Text>.new(100)  // It can undo the latest 100 steps.
  show = cues.add_map()
  lightning = cues.insert(show, 30, "lightning")
  thunder = cues.insert(show, 90, "thunder")
  cues.finish()

  storm = cues.split(show, 60)
  cues.shift(storm, -60)
  _ = cues.merge(show, storm, (_key, staying, arriving) => "{staying} and {arriving}")
  cues.finish()

  expect cues.undo()
  expect cues.locate(thunder) == Location { map: show, key: 90 }
  expect cues.get(lightning) == "lightning" and cues.get(thunder) == "thunder"

  expect cues.redo()
  expect cues.get(thunder) == "lightning and thunder"
}

test "the calls that read see what an undo has brought back" {
  var maps = UndoableMaps<Text>.new(1)
  map = finished_map(edit maps, [10, 20, 30, 40])
  maps.remove_map(map)
  expect maps.undo() and maps.entries(map, 20, 30).map(entry => entry.key) == [20, 30]
  expect maps.at_or_after(map, 15)?.key == 20 and maps.at_or_before(map, 15)?.key == 10
}

test "a copy that's made partway through a step has a history of its own" {
  var maps = UndoableMaps<Text>.new(10)
  map = maps.add_map()
  wind = maps.insert(map, 80, "wind")
  maps.finish()
  maps.shift(map, 5)

  var other = copy maps
  other.cancel()
  expect shown(other, map, wind) == "wind at 80"
  expect shown(maps, map, wind) == "wind at 85" and maps.has_edits()

  expect maps.undo() and shown(maps, map, wind) == "wind at 80"
  expect counts(maps) == (1, 1) and counts(other) == (1, 0)
}

test "a merge that collides at the highest key counts its runs, and is undone" {
  var maps = UndoableMaps<Text>.new(10), combined = List<Int>()
  (target, source) = (maps.add_map(), maps.add_map())
  (target_keys, source_keys) = ([1, 2, 5, Int.max_value()], [3, 5, 6, Int.max_value()])
  for key in target_keys { _ = maps.insert(target, key, "t") }
  for key in source_keys { _ = maps.insert(source, key, "s") }
  maps.finish()

  report = maps.merge(target, source, (key, a, b) => join_with_plus(edit combined, key, a, b))
  expect report == MergeReport { runs: 3, collisions: 2 } and combined == [5, Int.max_value()]
  expect maps.entries(target).map(entry => "{entry.value}").join(" ") == "t t s t+s s t+s"

  expect maps.undo() and keys(maps, target) == target_keys and keys(maps, source) == source_keys
  expect maps.entries(target).all(entry => entry.value == "t")
  expect maps.entries(source).all(entry => entry.value == "s")
}

test "shifting a map that a split has emptied leaves no trace, through undo and redo" {
  var maps = UndoableMaps<Text>.new(10)
  map = finished_map(edit maps, [Int.min_value(), 0])
  lifted = maps.split(map, Int.min_value())
  expect maps.size(map) == 0 and keys(maps, lifted) == [Int.min_value(), 0]

  for _ in 0..2 { maps.shift(map, Int.max_value()) }
  late = maps.insert(map, 7, "late")
  expect shown(maps, map, late) == "late at 7"

  expect maps.undo() and keys(maps, map) == [Int.min_value(), 0] and not maps.has_map(lifted)
  expect maps.redo() and keys(maps, map) == [7] and keys(maps, lifted) == [Int.min_value(), 0]
}

test "a combined entry is set through either handle, and comes apart after that's undone" {
  var maps = UndoableMaps<Text>.new(10)
  map = maps.add_map()
  cues = [maps.insert(map, 10, "a"), maps.insert(map, 20, "b")]
  maps.finish()
  _ = maps.move_passage(map, 20, 20, map, 10, (_, staying, arriving) => "{staying}+{arriving}")
  maps.finish()

  expect maps.set(cues[1], "c") and maps.get(cues[0]) == "c"
  expect maps.undo() and cues.all(cue => shown(maps, map, cue) == "a+b at 10")
  expect maps.undo() and cues.map(cue => shown(maps, map, cue)) == ["a at 10", "b at 20"]
  expect maps.redo() and maps.redo() and cues.all(cue => shown(maps, map, cue) == "c at 10")
}

test "refused shifts keep the step to redo, and an edit that changes nothing discards it" {
  var maps = UndoableMaps<Text>.new(10)
  map = finished_map(edit maps, [-5, 10])
  maps.shift(map, 1)
  expect maps.undo()
  expect maps.shift(map, Int.min_value()) fails Overflow { key: -5, .. }
  expect maps.shift(map, Int.max_value()) fails Overflow { key: 10, .. }
  maps.finish()
  expect counts(maps) == (1, 1)

  if each(true, false) {
    maps.shift(map, 0)
  } else {
    expect maps.set(try maps.find(map, 10), "cue")
  }

  expect maps.has_edits() and not maps.redo()
  maps.finish()
  expect counts(maps) == (2, 0) and keys(maps, map) == [-5, 10]
}
