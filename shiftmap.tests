import ./tests/combiners { keep_staying }
import ./tests/helpers { highest, lowest, map_of, spaced_keys }

fn keys_of<V: Owned>(maps: ShiftMaps<V>, map: MapId) -> List<Int> {
  maps.entries(map).map(entry => entry.key)
}

test "a handle finds its entry until that's removed" {
  var maps = ShiftMaps<Text>.new()
  show = maps.add_map()
  cue = maps.insert(show, 10, "lights")
  if edit maps.get(cue) is some(name) { name.add(" up") }
  expect maps.locate(cue) == Location { map: show, key: 10 } and maps.find(show, 10) == cue
  expect maps.remove(cue) == "lights up"

  _ = maps.insert(show, 10, "sound")
  expect maps.locate(cue) is none and maps.get(cue) is none and maps.remove(cue) is none
  expect maps.size(show) == 1
}

test "an insert at a key that's taken is refused" {
  var maps = ShiftMaps<Text>.new()
  show = maps.add_map()
  cue = maps.insert(show, 10, "lights")
  expect maps.insert(show, 10, "sound") fails KeyTaken { key: 10 }
  expect maps.get(cue) == "lights" and maps.size(show) == 1
  expect "{KeyTaken { key: 10 }}" == "the map already has an entry at 10"
}

test "entries come in key order, and a range includes both its ends" {
  var maps = ShiftMaps<Int>.new()
  map = map_of(edit maps, [30, -10, 20, 40])
  expect keys_of(maps, map) == [-10, 20, 30, 40] and maps.span(map) == Span { first: -10, last: 40 }
  expect maps.entries(map, 20, 30).map(entry => entry.value) == [20, 30]
  expect maps.entries(map, 21, 29).count() == 0 and maps.entries(map, 30, 20).count() == 0
}

test "the nearest entry is found on either side of a key" {
  var maps = ShiftMaps<Int>.new()
  map = map_of(edit maps, [10, 20])
  expect maps.at_or_after(map, 10)?.key == 10 and maps.at_or_before(map, 10)?.key == 10
  expect maps.at_or_after(map, 15)?.key == 20 and maps.at_or_before(map, 15)?.key == 10
  expect maps.at_or_after(map, 21) is none and maps.at_or_before(map, 9) is none
}

test "a removed map takes its entries with it, and its id isn't used again" {
  var maps = ShiftMaps<Int>.new()
  removed = map_of(edit maps, [1, 2, 3])
  handles = maps.entries(removed).map(entry => entry.handle)
  maps.remove_map(removed)

  later = map_of(edit maps, [1, 2, 3])
  expect maps.has_map(later) and not maps.has_map(removed)
  expect handles.all(handle => maps.locate(handle) is none)
}

test "a split takes the entry at its key and those above, and their handles follow" {
  var maps = ShiftMaps<Int>.new()
  map = map_of(edit maps, [10, 30])
  handle = maps.insert(map, 20, 20)
  lifted = maps.split(map, 20)
  expect keys_of(maps, map) == [10] and keys_of(maps, lifted) == [20, 30]
  expect maps.locate(handle) == Location { map: lifted, key: 20 }

  maps.shift(lifted, -25)
  expect keys_of(maps, map) == [10] and keys_of(maps, lifted) == [-5, 5]
  expect maps.locate(handle) == Location { map: lifted, key: -5 }
}

test "a shift can reach either end of Int's range, and one more changes nothing" {
  var maps = ShiftMaps<Int>.new()
  map = map_of(edit maps, [-2, 0, 3])
  maps.shift(map, highest - 3)
  expect maps.shift(map, 1) fails Overflow { key: highest, delta: 1 }
  expect keys_of(maps, map) == [highest - 5, highest - 3, highest]

  maps.shift(map, lowest)
  maps.shift(map, lowest + 6)
  expect maps.shift(map, -1) fails Overflow { key: lowest, delta: -1 }
  expect keys_of(maps, map) == [lowest, lowest + 2, lowest + 5]
  expect "{Overflow { key: 7, delta: 9 }}" == "shifting the key 7 by 9 would overflow"
}

test "only the keys that a map has now can hold back its shift" {
  var maps = ShiftMaps<Int>.new()
  map = map_of(edit maps, [lowest, 0, highest])
  expect maps.shift(map, each(-1, 1)) fails Overflow { .. }

  _ = maps.split(map, highest)
  _ = maps.remove(try maps.find(map, lowest))
  maps.shift(map, highest)
  _ = maps.remove(try maps.find(map, highest))
  maps.shift(map, highest)

  // An empty map doesn't remember its shifts.
  _ = maps.insert(map, 5, 5)
  expect keys_of(maps, map) == [5]
}

test "a shift changes no node" {
  var maps = ShiftMaps<Int>.new()
  map = map_of(edit maps, spaced_keys(100))
  before = maps.forest.nodes
  maps.shift(map, 7)
  after = maps.forest.nodes
  expect after.lows == before.lows and after.items == before.items
  expect after.leaf_links == before.leaf_links and after.branch_links == before.branch_links
  expect after.children(0) == before.children(0) and after.branch_links.size == 1
}

test "a merge interleaves two maps run by run, and removes the source" {
  var maps = ShiftMaps<Int>.new()
  target = map_of(edit maps, [1, 2, 3, 20, 21])
  source = map_of(edit maps, [10, 11, 30])
  handle = try maps.find(source, 11)
  report = maps.merge(target, source, (_, _, _) => panic("no key is in both"))
  expect report == MergeReport { runs: 4, collisions: 0 }
  expect keys_of(maps, target) == [1, 2, 3, 10, 11, 20, 21, 30] and not maps.has_map(source)
  expect maps.locate(handle) == Location { map: target, key: 11 }
}

test "both handles of a collision follow the combined entry until it's removed" {
  var maps = ShiftMaps<Text>.new()
  show = maps.add_map()
  scene = maps.add_map()
  lights = maps.insert(show, 10, "lights")
  sound = maps.insert(scene, 10, "sound")
  expect not maps.is_same_entry(lights, sound)

  _ = maps.merge(show, scene, (key, staying, arriving) => "{staying} and {arriving} at {key}")
  lifted = maps.split(show, 0)
  maps.shift(lifted, 5)
  expect maps.is_same_entry(lights, sound) and maps.size(lifted) == 1
  for handle in [lights, sound] {
    expect maps.get(handle) == "lights and sound at 10"
    expect maps.locate(handle) == Location { map: lifted, key: 15 }
  }

  _ = maps.remove(each(lights, sound))
  expect maps.get(lights) is none and maps.get(sound) is none
  expect not maps.is_same_entry(lights, sound)
}

unique type Voucher { cents: Int }

test "a value needn't be one that can be copied" {
  var maps = ShiftMaps<Voucher>.new()
  target = maps.add_map()
  source = maps.add_map()
  handle = maps.insert(target, 1, Voucher { cents: 5 })
  _ = maps.insert(source, 1, Voucher { cents: 7 })
  _ = maps.merge(target, source, (_, a, b) => Voucher { cents: a.cents + b.cents })
  expect maps.entries(target).map(entry => entry.value.cents) == [12]
  expect maps.remove(handle)?.cents == 12
}

test "nor need the values that a move carries and combines" {
  var maps = ShiftMaps<Voucher>.new()
  map = maps.add_map()
  for key in [1, 2, 3] { _ = maps.insert(map, key, Voucher { cents: key }) }
  _ = maps.move_passage(map, 1, 2, map, 2, (_, a, b) => Voucher { cents: a.cents + b.cents })
  expect maps.entries(map).map(entry => entry.value.cents) == [1, 5]
}

test "a move leaves no map behind" {
  var maps = ShiftMaps<Int>.new()
  map = map_of(edit maps, [10, 20, 30])
  _ = maps.move_passage(map, 20, 20, map, 25, keep_staying)
  expect maps.maps.id_of(0) == map
  for number in [u32(1), 2] { expect not maps.has_map(maps.maps.id_of(number)) }
}

// This is README.md's first example.
test "a storm moves a minute earlier" {
  var cues = ShiftMaps<Text>.new()
  show = cues.add_map()
  lightning = cues.insert(show, 30, "lightning")
  wind = cues.insert(show, 80, "wind")
  thunder = cues.insert(show, 90, "thunder")

  // Lift out everything from 60 on, and slide it a minute earlier.
  storm = cues.split(show, 60)
  cues.shift(storm, -60)
  expect cues.locate(wind) == Location { map: storm, key: 20 }

  // Drop it among the cues that stayed. The thunder lands on the lightning.
  _ = cues.merge(show, storm, (_key, staying, arriving) => "{staying} and {arriving}")
  expect cues.locate(wind) == Location { map: show, key: 20 }
  expect cues.get(thunder) == "lightning and thunder" and cues.is_same_entry(thunder, lightning)
}
