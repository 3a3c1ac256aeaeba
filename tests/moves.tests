// Moving a passage, by example, with a history and without.
import shiftmap { Handle, Location, MapId, MoveOverflow, MoveReport, ShiftMaps, UndoableMaps }
import ./helpers { highest, join_with_plus, lowest }

// It uses one of its two families, and keeps the handle of each value that was inserted and the key
// of each call of `combine`.
type Editor {
  has_history: Bool,
  plain: ShiftMaps<Text> = ShiftMaps.new(),
  history: UndoableMaps<Text> = UndoableMaps.new(10),
  handles: Map<Text, Handle<Text>> = Map(),
  combined: List<Int> = [],
}

fn Editor.maps(self) -> read ShiftMaps<Text> {
  if @has_history { @history.now } else { @plain }
}

fn Editor.add(edit self, cues: [(Text, Int)]) -> MapId {
  map = if @has_history { @history.add_map() } else { @plain.add_map() }
  for (name, key) in cues {
    @handles[name] = if @has_history {
      @history.insert(map, key, name)
    } else {
      @plain.insert(map, key, name)
    }
  }

  map
}

fn Editor.move(edit self, from: MapId, first: Int, last: Int, to: MapId, at: Int) -> (Int, Int) {
  report = if @has_history {
    @history.move_passage(from, first, last, to, at, (key, a, b) => {
      join_with_plus(edit @combined, key, a, b)
    })
  } else {
    @plain.move_passage(from, first, last, to, at, (key, a, b) => {
      join_with_plus(edit @combined, key, a, b)
    })
  }

  (report.entries, report.collisions)
}

fn Editor.shown(self, map: MapId) -> Text {
  @maps().entries(map).map(entry => "{entry.value} {entry.key}").join(", ")
}

fn Editor.locate(self, name: Str) -> Location? { @maps().locate(try @handles.get(name)) }

// Whether a map has just these cues, and each one's handle finds it there.
fn Editor.has(self, map: MapId, cues: [(Text, Int)]) -> Bool {
  @shown(map) == cues.map(((name, key)) => "{name} {key}").join(", ")
    and cues.all(((name, key)) => @locate(name) == Location { map, key })
}

fn Editor.counts(self) -> (Int, Int) { (@history.undo_count(), @history.redo_count()) }

const five: List<(Text, Int)> = [("a", 10), ("b", 20), ("c", 30), ("d", 40), ("e", 50)]
const track_a: List<(Text, Int)> = [("a", 0), ("b", 5), ("c", 9)]
const track_b: List<(Text, Int)> = [("x", -20), ("y", -13), ("z", -11)]

test "a passage includes both its ends, and lands among the entries that stay" {
  var editor = Editor { has_history: each(false, true) }
  map = editor.add(five)
  expect editor.move(map, 20, 30, map, 45) == (2, 0)
  expect editor.shown(map) == "a 10, d 40, b 45, e 50, c 55"
  expect editor.locate("c") == Location { map, key: 55 }
}

test "a passage that overlaps its old place only collides with what stays" {
  var editor = Editor { has_history: each(false, true) }
  map = editor.add(five)
  expect editor.move(map, 15, 40, map, 25) == (3, 1)
  expect editor.shown(map) == "a 10, b 30, c 40, e+d 50" and editor.combined == [50]
  expect editor.locate("d") == Location { map, key: 50 }
  expect editor.maps().is_same_entry(editor.handles["d"], editor.handles["e"])
}

test "a move to another map collides lowest key first, and the emptied source still exists" {
  var editor = Editor { has_history: each(false, true) }
  source = editor.add(track_a)
  target = editor.add(track_b)
  expect editor.move(source, 0, 9, target, -20) == (3, 2) and editor.combined == [-20, -11]
  expect editor.shown(target) == "x+a -20, b -15, y -13, z+c -11" and editor.shown(source) == ""
}

test "a combined entry moves with both its handles" {
  var editor = Editor { has_history: each(false, true) }
  map = editor.add(five)
  expect editor.move(map, 40, 40, map, 10) == (1, 1)
  expect editor.shown(map) == "a+d 10, b 20, c 30, e 50"
  expect editor.move(map, 10, 10, map, 35) == (1, 0)
  for name in ["a", "d"] { expect editor.locate(name) == Location { map, key: 35 } }
}

test "a passage that's empty, or lands where it was, changes nothing" {
  var editor = Editor { has_history: each(false, true) }
  map = editor.add(five)
  expect editor.move(map, 21, 29, map, 0) == (0, 0) and editor.move(map, 40, 20, map, 0) == (0, 0)
  expect editor.move(map, 10, 50, map, 10) == (5, 0)
  expect editor.has(map, five) and editor.combined.is_empty()
}

test "a move is refused only if an entry would overflow, and then changes nothing" {
  var editor = Editor { has_history: each(false, true) }
  map = editor.add(five)
  editor.history.finish()
  expect editor.move(map, 20, 45, map, highest - 19) fails MoveOverflow(error)
    and "{error}" == "moving the key 40 by {highest - 39} would overflow"
  expect editor.has(map, five) and not editor.history.has_edits()

  expect editor.move(map, 21, 29, map, highest) == (0, 0)
  expect editor.move(map, 20, 45, map, highest - 20) == (3, 0)
  expect editor.locate("d") == Location { map, key: highest }
}

test "a passage can cross all of Int's range, which is further than a shift can" {
  var editor = Editor { has_history: each(false, true) }
  map = editor.add([("a", lowest), ("b", 0)])
  expect editor.move(map, lowest, -1, map, highest) == (1, 0)
  expect editor.shown(map) == "b 0, a {highest}"
  expect editor.move(map, highest, highest, map, lowest) == (1, 0)
  expect editor.shown(map) == "a {lowest}, b 0"
}

test "a move is undone and redone, and is an edit unless its passage is empty" {
  var editor = Editor { has_history: true }
  map = editor.add(five)
  editor.history.finish()
  expect editor.move(map, 15, 40, map, 25) == (3, 1)
  editor.history.finish()
  expect editor.history.undo() and editor.has(map, five) and editor.counts() == (1, 1)

  expect editor.move(map, 21, 29, map, 0) == (0, 0) and not editor.history.has_edits()
  expect editor.history.redo() and editor.combined == [50]
  expect editor.shown(map) == "a 10, b 30, c 40, e+d 50"
  expect editor.history.is_same_entry(editor.handles["d"], editor.handles["e"])
  expect editor.move(map, 30, 30, map, 30) == (1, 0) and editor.history.has_edits()
}

test "a move is cancelled with the rest of its step" {
  var editor = Editor { has_history: true }
  (source, target) = (editor.add(track_a), editor.add(track_b))
  editor.history.finish()
  added = editor.history.insert(target, 7, "w")
  expect editor.move(source, 0, 9, target, -20) == (3, 2)
  editor.history.cancel()
  expect editor.has(source, track_a) and editor.has(target, track_b)
  expect editor.history.locate(added) is none and editor.counts() == (1, 0)
}

test "a move across all of Int's range is undone and redone" {
  var editor = Editor { has_history: true }
  (first, landing) = each((lowest, highest), (highest, lowest))
  map = editor.add([("a", first)])
  editor.history.finish()
  expect editor.move(map, first, first, map, landing) == (1, 0)
  expect editor.history.undo() and editor.has(map, [("a", first)])
  expect editor.history.redo() and editor.has(map, [("a", landing)])
}

test "a move around an entry that stays is undone and redone" {
  var editor = Editor { has_history: true }
  passage = [1, 2, 3, 4, 6, 7, 8, 9, 10].map(key => ("cue {key}", key))
  (source, target) = (editor.add(passage), editor.add([("cue 5", 105)]))
  editor.history.finish()
  landed = List.filled_by(10, i => ("cue {i + 1}", 101 + i))

  expect editor.move(source, 1, 10, target, 101) == (9, 0)
  expect editor.has(source, []) and editor.has(target, landed)
  expect editor.history.undo()
  expect editor.has(source, passage) and editor.has(target, [("cue 5", 105)])
  expect editor.history.redo() and editor.has(target, landed)
}

// This is README.md's example.
test "a storm is dropped at the playhead" {
  var cues = ShiftMaps<Text>.new()
  show = cues.add_map()
  _ = cues.insert(show, 30, "lightning")
  wind = cues.insert(show, 80, "wind")
  thunder = cues.insert(show, 90, "thunder")
  _ = cues.insert(show, 120, "curtain")

  // The stretch from 75 to 90 now starts at 15.
  report = cues.move_passage(show, 75, 90, show, 15, (_key, staying, arriving) => {
    "{staying} and {arriving}"
  })

  expect report == MoveReport { entries: 2, collisions: 1 }
  expect cues.locate(wind) == Location { map: show, key: 20 }
  expect cues.get(thunder) == "lightning and thunder"
}
