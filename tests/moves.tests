// Moving a passage, by example.
import shiftmap { Handle, Location, MapId, MoveOverflow, MoveReport, ShiftMaps }

// Maps, with the handle of each value that was inserted, and the key of each call of `combine`.
type Editor {
  maps: ShiftMaps<Text> = ShiftMaps.new(),
  handles: Map<Text, Handle<Text>> = Map(),
  combined: List<Int> = [],
}

fn Editor.add(edit self, cues: [(Text, Int)]) -> MapId {
  map = @maps.add_map()
  for (name, key) in cues { @handles[name] = @maps.insert(map, key, name) }
  map
}

fn Editor.move(
  edit self,
  source: MapId,
  first: Int,
  last: Int,
  target: MapId,
  landing: Int,
) -> (Int, Int) {
  report = @maps.move_passage(source, first, last, target, landing, (key, staying, arriving) => {
    @combined.push(key)
    "{staying}+{arriving}"
  })

  (report.entries, report.collisions)
}

fn Editor.shown(self, map: MapId) -> Text {
  @maps.entries(map).map(entry => "{entry.value} {entry.key}").join(", ")
}

fn Editor.locate(self, name: Str) -> Location? { @maps.locate(try @handles.get(name)) }

const five: List<(Text, Int)> = [("a", 10), ("b", 20), ("c", 30), ("d", 40), ("e", 50)]

test "a passage includes both its ends, and lands among the entries that stay" {
  var editor = Editor {}
  map = editor.add(five)
  expect editor.move(map, 20, 30, map, 45) == (2, 0)
  expect editor.shown(map) == "a 10, d 40, b 45, e 50, c 55"
  expect editor.locate("c") == Location { map, key: 55 }
}

test "a passage that overlaps its old place only collides with what stays" {
  var editor = Editor {}
  map = editor.add(five)
  expect editor.move(map, 15, 40, map, 25) == (3, 1)
  expect editor.shown(map) == "a 10, b 30, c 40, e+d 50" and editor.combined == [50]
  expect editor.locate("d") == Location { map, key: 50 }
  expect editor.maps.is_same_entry(editor.handles["d"], editor.handles["e"])
}

test "a move to another map collides lowest key first, and the emptied source still exists" {
  var editor = Editor {}
  source = editor.add([("a", 0), ("b", 5), ("c", 9)])
  target = editor.add([("x", -20), ("y", -13), ("z", -11)])
  expect editor.move(source, 0, 9, target, -20) == (3, 2) and editor.combined == [-20, -11]
  expect editor.shown(target) == "x+a -20, b -15, y -13, z+c -11" and editor.shown(source) == ""
}

test "a combined entry moves with both its handles" {
  var editor = Editor {}
  map = editor.add(five)
  expect editor.move(map, 40, 40, map, 10) == (1, 1)
  expect editor.shown(map) == "a+d 10, b 20, c 30, e 50"
  expect editor.move(map, 10, 10, map, 35) == (1, 0)
  for name in ["a", "d"] { expect editor.locate(name) == Location { map, key: 35 } }
}

test "a passage that's empty, or lands where it was, changes nothing" {
  var editor = Editor {}
  map = editor.add(five)
  expect editor.move(map, 21, 29, map, 0) == (0, 0) and editor.move(map, 40, 20, map, 0) == (0, 0)
  expect editor.move(map, 10, 50, map, 10) == (5, 0)
  expect editor.shown(map) == "a 10, b 20, c 30, d 40, e 50" and editor.combined.is_empty()
  for (name, key) in five { expect editor.locate(name) == Location { map, key } }
}

const lowest = Int.min_value()
const highest = Int.max_value()

test "a move is refused only if an entry would overflow, and then changes nothing" {
  var editor = Editor {}
  map = editor.add(five)
  expect editor.move(map, 20, 45, map, highest - 19) fails MoveOverflow(error)
    and "{error}" == "moving the key 40 by {highest - 39} would overflow"
  expect editor.shown(map) == "a 10, b 20, c 30, d 40, e 50"

  expect editor.move(map, 21, 29, map, highest) == (0, 0)
  expect editor.move(map, 20, 45, map, highest - 20) == (3, 0)
  expect editor.locate("d") == Location { map, key: highest }
}

test "a passage can cross all of Int's range, which is further than a shift can" {
  var editor = Editor {}
  map = editor.add([("a", lowest), ("b", 0)])
  expect editor.move(map, lowest, -1, map, highest) == (1, 0)
  expect editor.shown(map) == "b 0, a {highest}"
  expect editor.move(map, highest, highest, map, lowest) == (1, 0)
  expect editor.shown(map) == "a {lowest}, b 0"
}
