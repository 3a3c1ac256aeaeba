test "a handle finds its entry until that's removed" {
  var maps = ShiftMaps<Text>.new()
  show = maps.add_map()
  cue = maps.insert(show, 10, "lights")
  if edit maps.get(cue) is some(name) { name.add(" up") }
  expect maps.locate(cue) == Location { map: show, key: 10 } and maps.find(show, 10) == cue
  expect maps.remove(cue) == "lights up"

  _ = maps.insert(show, 10, "sound")
  expect maps.locate(cue) is none and maps.get(cue) is none and maps.remove(cue) is none
  expect maps.size(show) == 1
}

test "an insert at a key that's taken is refused" {
  var maps = ShiftMaps<Text>.new()
  show = maps.add_map()
  cue = maps.insert(show, 10, "lights")
  expect maps.insert(show, 10, "sound") fails KeyTaken { key: 10 }
  expect maps.get(cue) == "lights" and maps.size(show) == 1
  expect "{KeyTaken { key: 10 }}" == "the map already has an entry at 10"
}
