// Runs the package beside a plain list of rows, through its public calls alone, and compares all
// that a caller can see after every call.
import random
import shiftmap {
  Entry, Handle, KeyTaken, Location, MapId, MergeReport, MoveOverflow, MoveReport, Overflow,
  ShiftMaps,
}
import ./calls { Call, Mix }
import ./helpers { highest, lowest }

data Row { map: MapId, key: Int, value: Text, handles: List<Handle<Text>> }

type World {
  real: ShiftMaps<Text> = ShiftMaps.new(),
  maps: List<MapId> = [],
  rows: List<Row> = [],
  issued: List<Handle<Text>> = [],  // Every handle so far, even of a removed entry.
}

fn World.make(edit self, call: Call) {
  while @maps.size < 2 { @maps.push(@real.add_map()) }
  match call {
    :insert(map, key) => @insert(@pick(map), key)
    :remove(handle) => if not @issued.is_empty() { @remove(@issued[Int(handle) % @issued.size]) }
    :split(map, key) => @split(@pick(map), key)
    :shift(map, delta) => @shift(@pick(map), delta)
    :merge(target, source) => {
      removed = @pick_and_forget(source)
      @merge(@pick(target), removed)
    }
    :move(source, first, last, target, landing) =>
      @move(@pick(source), first, last, @pick(target), landing)
    :remove_map(map) => {
      removed = @pick_and_forget(map)
      @real.remove_map(removed)
      @rows.retain(row => row.map != removed)
    }
    :look(map, key, last) => @look(@pick(map), key, last)
    :set(_, _) | :add_map | :finish | :cancel | :undo | :redo => panic("it isn't in the plain mix")
  }

  @compare()
}

fn World.pick(self, choice: u8) -> MapId { @maps[Int(choice) % @maps.size] }

fn World.pick_and_forget(edit self, choice: u8) -> MapId { @maps.remove(Int(choice) % @maps.size) }

fn World.keys(self, map: MapId) -> List<Int> {
  @rows.filter_map(row => if row.map == map { row.key } else { none }).sorted()
}

fn World.row_at(self, map: MapId, key: Int) -> Int? {
  @rows.find_where(row => row.map == map and row.key == key)
}

fn World.insert(edit self, map: MapId, key: Int) {
  value = "{@issued.size}"
  if @row_at(map, key) is not none {
    expect @real.insert(map, key, value) fails KeyTaken(taken) and taken.key == key
    return
  }

  handle = @real.insert(map, key, value)
  expect not @issued.has(handle)
  @issued.push(handle)
  @rows.push(Row { map, key, value, handles: [handle] })
}

fn World.remove(edit self, handle: Handle<Text>) {
  removed = @real.remove(handle)
  expect removed == @rows.first_where(row => row.handles.has(handle))?.value
  @rows.retain(row => not row.handles.has(handle))
}

fn World.split(edit self, map: MapId, key: Int) {
  lifted = @real.split(map, key)
  @maps.push(lifted)
  for edit row in @rows {
    if row.map == map and row.key >= key { row.map = lifted }
  }
}

fn World.shift(edit self, map: MapId, delta: Int) {
  keys = @keys(map)
  lost = keys.filter(key => Int.of(i128(key) + i128(delta)) is none)
  if not lost.is_empty() {
    named = if lost[0] == keys[0] { keys[0] } else { keys[keys.size - 1] }
    expect @real.shift(map, delta) fails Overflow(error) and error == Overflow { key: named, delta }
    return
  }

  @real.shift(map, delta)
  for edit row in @rows {
    if row.map == map { row.key += delta }
  }
}

type Origin = target | source | both

fn World.merge(edit self, target: MapId, source: MapId) {
  var origins = List<Origin>(), combined = List<Int>()
  shared_keys = @keys(target).filter(key => @row_at(source, key) is not none)
  for key in Set.of(@keys(target) + @keys(source)).keys().sorted() {
    origins.push(@merge_key(target, source, key))
  }

  collisions = origins.count(origin => origin is :both)
  origins.dedup()
  runs = origins.count(origin => origin is not :both)
  report = @real.merge(target, source, (key, a, b) => {
    combined.push(key)
    "({a} {b} at {key})"
  })

  expect combined == shared_keys
  expect report == MergeReport { runs, collisions } and not @real.has_map(source)
}

fn World.merge_key(edit self, target: MapId, source: MapId, key: Int) -> Origin {
  arriving = @rows.remove(@row_at(source, key) else return :target)
  if @land(arriving, target, key) { :both } else { :source }
}

// Puts a row in a map, and returns whether it collided.
fn World.land(edit self, arriving: Row, map: MapId, key: Int) -> Bool {
  staying = @row_at(map, key) else {
    @rows.push(Row { ..arriving, map, key })
    return false
  }

  @rows[staying].value = "({@rows[staying].value} {arriving.value} at {key})"
  @rows[staying].handles.extend(arriving.handles)
  true
}

fn World.move(edit self, source: MapId, first: Int, last: Int, target: MapId, landing: Int) {
  keys = @keys(source).filter(key => first <= key <= last)
  delta = i128(landing) - first
  if keys.any(key => Int.of(key + delta) is none) {
    expect @real.move_passage(
      source,
      first,
      last,
      target,
      landing,
      (_, _, _) => panic("refused"),
    ) fails MoveOverflow(error) and error == MoveOverflow { key: keys[keys.size - 1], delta }
    return
  }

  var passage = List<Row>(), collided = List<Int>(), combined = List<Int>()
  for key in keys {
    passage.push(@rows.remove(@row_at(source, key) else panic("it's a key")))
  }

  for row in passage {
    key = Int(row.key + delta)
    if @land(row, target, key) { collided.push(key) }
  }

  report = @real.move_passage(source, first, last, target, landing, (key, a, b) => {
    combined.push(key)
    "({a} {b} at {key})"
  })

  expect combined == collided
  expect report == MoveReport { entries: keys.size, collisions: collided.size }
}

fn World.look(self, map: MapId, key: Int, last: Int) {
  keys = @keys(map)
  expect (@real.find(map, key) is not none) == keys.has(key)
  @expect_entry(@real.at_or_after(map, key), map, keys.first_where(other => other >= key))
  @expect_entry(@real.at_or_before(map, key), map, keys.last_where(other => other <= key))
  listed = @real.entries(map, key, last).list()
  expect listed.map(entry => entry.key) == keys.filter(other => key <= other <= last)
  for entry in listed { @expect_entry(entry, map, entry.key) }
}

// Expects an entry to have this key, and the value and a handle of the row there.
fn World.expect_entry(self, found: Entry<Text>?, map: MapId, key: Int?) {
  expect found?.key == key
  entry = found else return
  row = @rows[@row_at(map, entry.key) else panic("the key is one of the map's")]
  expect entry.value == row.value and row.handles.has(entry.handle)
}

fn World.compare(self) {
  for map in @maps {
    keys = @keys(map)
    expect @real.entries(map).map(entry => entry.key) == keys and @real.size(map) == keys.size
    expect @real.span(map)?.first == keys.first() and @real.span(map)?.last == keys.last()
    for entry in @real.entries(map) {
      row = @rows[@row_at(map, entry.key) else panic("the keys have been compared")]
      expect entry.value == row.value and row.handles.has(entry.handle)
      expect @real.find(map, entry.key) == entry.handle
      for handle in row.handles {
        expect @real.locate(handle) == Location { map, key: row.key }
        expect @real.get(handle) == row.value and @real.is_same_entry(handle, entry.handle)
      }
    }
  }

  live = @issued.count(handle => @real.locate(handle) is not none or @real.get(handle) is not none)
  expect live == @rows.sum(row => row.handles.size)
}

test "any calls agree with the model" (calls: List<Call>, more: List<Call>) {
  var world = World {}
  for call in Mix.plain.own_calls(calls + more) { world.make(call) }
}

test "crowded maps agree with the model, even across all of Int's range" (
  seed: Int,
  is_wide: Bool,
) {
  var world = World {}, rng = random.new(seed)
  for _ in 0..180 {
    world.make(Mix.plain.crowded_call(edit rng, 32, if is_wide { 1 << 58 } else { 1 }))
  }
}

test "an overflow names the first key if that would overflow, and otherwise the last" {
  var world = World {}
  sign = each(1, -1)
  for key in [10, 20, 30] { world.make(:insert(0, sign * key)) }
  world.make(:shift(0, sign * (Int.max_value() - each(5, 15, 25, 35))))
}

const edges = [lowest, lowest + 1, -1, 0, 1, highest - 1, highest]

test "every move among the keys at the ends and the middle of Int's range agrees with the model" {
  var start = World {}
  for key in edges {
    for map in [u8(0), 1] { start.make(:insert(map, key)) }
  }

  // Without its entry, the last key doesn't hold a move back.
  if each(false, true) { start.make(:remove(12)) }
  target = each(u8(0), 1)
  for first in edges {
    for last in edges {
      for landing in edges {
        var world = copy start
        world.make(:move(0, first, last, target, landing))
      }
    }
  }
}
