// Runs a history beside the plain way to undo, which copies a whole ShiftMaps for each step, and
// compares what every handle and id that was ever given out finds.
import random
import shiftmap {
  Handle, KeyTaken, Location, MapId, MoveOverflow, Overflow, ShiftMaps, UndoableMaps,
}
import ./calls { Call, Mix }

// Plain maps, with their own name for each id and handle that the steps in effect have given out.
data Version {
  plain: ShiftMaps<Text> = ShiftMaps.new(),
  ids: List<(MapId, MapId)> = [],
  handles: Map<Size, Handle<Text>> = Map(),  // By the real handle's position in `World.handles`.
}

type World {
  real: UndoableMaps<Text>,
  limit: Size,
  ids: List<MapId> = [],
  handles: List<Handle<Text>> = [],

  now: Version = Version {},
  has_edits: Bool = false,
  versions: List<Version> = [Version {}],  // Those between the finished steps, oldest first.
  at: Size = 0,
}

fn World.new(limit: Size) -> World { World { real: UndoableMaps.new(limit), limit } }

fn World.make(edit self, call: Call) {
  match call {
    :insert(map, key) => @insert(@pick_map(map) else return, key)
    :remove(handle) => @remove(@pick_handle(handle) else return)
    :set(handle, value) => @set(@pick_handle(handle) else return, value)
    :split(map, key) => {
      (id, plain) = @pick_map(map) else return
      @note_map(@real.split(id, key), @now.plain.split(plain, key))
    }
    :shift(map, delta) => @shift(@pick_map(map) else return, delta)
    :merge(target, source) => @merge(@pick_map(target) else return, @pick_map(source) else return)
    :move(source, first, last, target, landing) =>
      @move(@pick_map(source) else return, first, last, @pick_map(target) else return, landing)
    :add_map => @note_map(@real.add_map(), @now.plain.add_map())
    :remove_map(map) => {
      (id, plain) = @pick_map(map) else return
      @real.remove_map(id)
      @now.plain.remove_map(plain)
      @has_edits = true
    }
    :finish => {
      @real.finish()
      @finish()
    }
    :cancel => {
      @real.cancel()
      @go_to(@at)
    }
    :undo => {
      // It finishes only if that would leave a step to take back.
      can_undo = min(@at + Int(@has_edits), @limit) > 0
      expect @real.undo() == can_undo
      if can_undo {
        @finish()
        @go_to(@at - 1)
      }
    }
    :redo => {
      can_redo = not @has_edits and @at + 1 < @versions.size
      expect @real.redo() == can_redo
      if can_redo { @go_to(@at + 1) }
    }
    :look(_, _, _) => panic("it isn't in a history's mix")
  }
}

fn World.finish(edit self) {
  if not @has_edits { return }
  @versions.truncate(@at + 1)
  @versions.push(@now)
  if @versions.size - 1 > @limit { @versions.remove(0) }
  (@at, @has_edits) = (@versions.size - 1, false)
}

fn World.go_to(edit self, at: Size) { (@now, @at, @has_edits) = (@versions[at], at, false) }

fn World.pick_map(self, choice: u8) -> (MapId, MapId)? {
  live = @now.ids.filter(((_, plain)) => @now.plain.has_map(plain))
  if live.is_empty() { none } else { live[Int(choice) % live.size] }
}

fn World.pick_handle(self, choice: u16) -> Size? {
  if @handles.is_empty() { none } else { Int(choice) % @handles.size }
}

fn World.note_map(edit self, id: MapId, plain: MapId) {
  expect not @ids.has(id)
  @ids.push(id)
  @now.ids.push((id, plain))
  @has_edits = true
}

fn World.insert(edit self, map: (MapId, MapId), key: Int) {
  value = "{@handles.size}"
  @now.handles[@handles.size] = @now.plain.insert(map.1, key, value) catch KeyTaken(refusal) {
    expect @real.insert(map.0, key, value) fails KeyTaken(error) and error == refusal
    return
  }

  handle = @real.insert(map.0, key, value)
  expect not @handles.has(handle)
  @handles.push(handle)
  @has_edits = true
}

fn World.remove(edit self, index: Size) {
  removed = if @now.handles.get(index) is some(plain) { @now.plain.remove(plain) } else { none }
  expect @real.remove(@handles[index]) == removed
  if removed is not none { @has_edits = true }
}

fn World.set(edit self, index: Size, value: Text) {
  if @now.handles.get(index) is some(plain) and edit @now.plain.get(plain) is some(found) {
    found = value
    @has_edits = true
    expect @real.set(@handles[index], value)
  } else {
    expect not @real.set(@handles[index], value)
  }
}

fn World.shift(edit self, map: (MapId, MapId), delta: Int) {
  @now.plain.shift(map.1, delta) catch Overflow(refusal) {
    expect @real.shift(map.0, delta) fails Overflow(error) and error == refusal
    return
  }

  @real.shift(map.0, delta)
  @has_edits = true
}

fn combine(edit calls: List<Int>, key: Int, staying: Text, arriving: Text) -> Text {
  calls.push(key)
  "({staying} {arriving})"
}

fn World.merge(edit self, target: (MapId, MapId), source: (MapId, MapId)) {
  if target == source { return }
  var calls = List<Int>(), plain_calls = List<Int>()
  expect @real.merge(target.0, source.0, (key, a, b) => combine(edit calls, key, a, b))
    == @now.plain.merge(target.1, source.1, (key, a, b) => combine(edit plain_calls, key, a, b))
  expect calls == plain_calls
  @has_edits = true
}

fn World.move(
  edit self,
  source: (MapId, MapId),
  first: Int,
  last: Int,
  target: (MapId, MapId),
  landing: Int,
) {
  var calls = List<Int>(), plain_calls = List<Int>()
  report = @now.plain.move_passage(source.1, first, last, target.1, landing, (key, a, b) => {
    combine(edit plain_calls, key, a, b)
  }) catch MoveOverflow(refusal) {
    expect @real.move_passage(
      source.0,
      first,
      last,
      target.0,
      landing,
      (_, _, _) => panic("no"),
    ) fails MoveOverflow(error) and error == refusal
    return
  }

  expect report == @real.move_passage(source.0, first, last, target.0, landing, (key, a, b) => {
    combine(edit calls, key, a, b)
  })

  expect calls == plain_calls
  if report.entries > 0 { @has_edits = true }
}

fn World.plain_id(self, id: MapId) -> MapId? { (try @now.ids.first_where(pair => pair.0 == id)).1 }

fn World.compare(self) {
  expect @real.undo_count() == @at and @real.redo_count() == @versions.size - 1 - @at
  expect @real.has_edits() == @has_edits
  for id in @ids {
    if @plain_id(id) is some(plain) and @now.plain.has_map(plain) {
      @compare_map(id, plain)
    } else {
      expect not @real.has_map(id)
    }
  }

  for index, handle in @handles {
    if @now.handles.get(index) is some(plain) and @now.plain.locate(plain) is some(place) {
      expect @real.locate(handle) is some(Location { map, key })
        and @plain_id(map) == place.map
        and key == place.key
        and @real.is_same_entry(handle, @real.find(map, key) else panic("the key is taken"))
      expect @real.get(handle) == @now.plain.get(plain)
    } else {
      expect @real.locate(handle) is none and @real.get(handle) is none
    }
  }
}

fn World.compare_map(self, id: MapId, plain: MapId) {
  expect @real.has_map(id)
  expect @real.size(id) == @now.plain.size(plain) and @real.span(id) == @now.plain.span(plain)
  expect @real.entries(id).map(entry => entry.key)
    == @now.plain.entries(plain).map(entry => entry.key)
}

// Goes all the way back and all the way forward, so that every step that's kept is compared.
fn World.retrace(edit self) {
  for call in [Call.undo, :redo] {
    for _ in 0..=@versions.size {
      @make(call)
      @compare()
    }
  }
}

test "any calls agree with copying the maps" (calls: List<Call>, more: List<Call>, limit: u8) {
  var world = World.new(limit)
  world.make(:add_map)
  for call in Mix.history.own_calls(calls + more) {
    world.make(call)
    world.compare()
  }

  world.retrace()
}

test "crowded maps agree with copying them, even across all of Int's range" (
  seed: Int,
  is_wide: Bool,
) {
  var rng = random.new(seed)
  var world = World.new([0, 1, 3, 100][rng.below(4)])
  for call in [Call.add_map, :add_map, :finish] { world.make(call) }
  for _ in 0..240 {
    world.make(Mix.history.crowded_call(edit rng, 4, if is_wide { 1 << 61 } else { 1 }))
    world.compare()
  }

  world.retrace()
}

test "long maps, with runs of many lengths, agree with copying them" {
  var rng = random.new(each(0..8)), world = World.new(6), key = -2000
  for _ in 0..3 { world.make(:add_map) }
  while key < 2000 {
    map = u8(rng.below(3))
    for _ in 0..=rng.below(1 << rng.below(9)) {
      world.make(:insert(map, key))
      key += 1
    }
  }

  for call in [Call.finish, :merge(0, 1), :undo, :redo] { world.make(call) }
  for _ in 0..72 {
    world.make(Mix.history.crowded_call(edit rng, 1000, 1))
    world.compare()
  }

  world.retrace()
}
