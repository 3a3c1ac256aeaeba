// Undo and redo, by example.
import shiftmap { KeyTaken, Location, UndoableMaps }

fn counts(maps: UndoableMaps<Text>) -> (Int, Int) { (maps.undo_count(), maps.redo_count()) }

test "what a discarded step made never names anything else" {
  var maps = UndoableMaps<Text>.new(10)
  show = maps.add_map()
  maps.finish()
  wind = maps.insert(show, 10, "wind")
  second = maps.add_map()
  expect maps.undo() and counts(maps) == (1, 1)

  rain = maps.insert(show, 99, "rain")
  third = maps.add_map()
  expect not maps.redo() and counts(maps) == (1, 1)
  maps.finish()
  expect counts(maps) == (2, 0)

  // These take the slot and the place that the discarded step has given back.
  if each(false, true) { _ = maps.insert(maps.add_map(), 10, "hail") }
  expect maps.locate(wind) is none and maps.get(wind) is none and maps.remove(wind) is none
  expect maps.get(rain) == "rain" and not maps.has_map(second) and maps.has_map(third)
}

test "a removed map comes back with its id, and its entry with the value before the step" {
  var maps = UndoableMaps<Text>.new(10)
  map = maps.add_map()
  light = maps.insert(map, 7, "dim")
  maps.finish()
  expect maps.set(light, "bright") and maps.set(light, "off") and maps.get(light) == "off"
  maps.remove_map(map)
  maps.finish()

  expect maps.undo() and maps.has_map(map)
  expect maps.locate(light) == Location { map, key: 7 } and maps.get(light) == "dim"
  expect maps.redo() and not maps.has_map(map) and maps.get(light) is none
}

test "a call that's refused, or whose handle finds nothing, is no edit" {
  var maps = UndoableMaps<Text>.new(Int.max_value())
  map = maps.add_map()
  gone = maps.insert(map, 1, "gone")
  expect maps.remove(gone) == "gone" and maps.has_edits()
  _ = maps.insert(map, 1, "here")
  maps.finish()

  expect maps.insert(map, 1, "again") fails KeyTaken { key: 1 }
  expect maps.remove(gone) is none and not maps.set(gone, "back") and not maps.has_edits()
}

test "an entry whose value is none is still an entry" {
  var maps = UndoableMaps<Int?>.new(1)
  handle = maps.insert(maps.add_map(), 1, none)
  maps.finish()
  expect maps.remove(handle) is some(none) and maps.get(handle) is none
  maps.cancel()
  expect maps.get(handle) is some(none)
}
