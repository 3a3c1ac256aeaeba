// Counts the values that each call of a history copies. It makes the same calls on two families
// that differ only in how long their values are, so whatever more one allocates is for copies.
import random
import shiftmap { Handle, KeyTaken, Location, MapId, MoveOverflow, Overflow, UndoableMaps }
import sim
import ./combiners { keep_staying }
import ./calls { Call, Mix }

type Value = List<u8>

type Family {
  maps: UndoableMaps<Value>,
  value_size: Size,
  ids: List<MapId> = [],
  handles: List<Handle<Value>> = [],
}

fn Family.pick_map(self, choice: u8) -> MapId? {
  live = @ids.filter(id => @maps.has_map(id))
  if live.is_empty() { none } else { live[Int(choice) % live.size] }
}

fn Family.pick_handle(self, choice: u16) -> Handle<Value>? {
  if @handles.is_empty() { none } else { @handles[Int(choice) % @handles.size] }
}

// Makes a call, and returns how many values it's meant to have copied.
fn Family.make(edit self, call: Call, take value: Value) -> Int {
  match call {
    :insert(map, key) => {
      id = @pick_map(map) else return 0
      handle = @maps.insert(id, key, value) catch KeyTaken(_) { return 0 }
      @handles.push(handle)
    }
    :remove(handle) => if @maps.remove(@pick_handle(handle) else return 0) is not none { return 1 }
    :set(handle, _) => _ = @maps.set(@pick_handle(handle) else return 0, value)
    :split(map, key) => @ids.push(@maps.split(@pick_map(map) else return 0, key))
    :shift(map, delta) => @maps.shift(@pick_map(map) else return 0, delta) catch Overflow(_) {}
    :merge(target, source) => {
      (to, from) = (@pick_map(target) else return 0, @pick_map(source) else return 0)
      if to != from { return 2 * @maps.merge(to, from, keep_staying).collisions }
    }
    :move(source, first, last, target, landing) => {
      (from, to) = (@pick_map(source) else return 0, @pick_map(target) else return 0)
      report = @maps.move_passage(
        from, first, last, to, landing, keep_staying,
      ) catch MoveOverflow(_) {
        return 0
      }

      return 2 * report.collisions
    }
    :add_map => @ids.push(@maps.add_map())
    :remove_map(map) => @maps.remove_map(@pick_map(map) else return 0)
    :finish => @maps.finish()
    :cancel => @maps.cancel()
    :undo => _ = @maps.undo()
    :redo => _ = @maps.redo()
    :look(_, _, _) => panic("it isn't in a history's mix")
  }

  0
}

// Returns the bytes that a call allocated, and how many values it's meant to have copied.
fn Family.measure(edit self, call: Call) -> (Int, Int) {
  var value = List.filled(@value_size, u8(0)), copies = 0
  bytes = sim.bytes_allocated(() => copies = @make(call, value.take()))
  (bytes, copies)
}

const extra_bytes = 64

fn expect_exact_copies(limit: Size, calls: [Call]) {
  var short = Family { maps: UndoableMaps.new(limit), value_size: 64 }
  var long = Family { maps: UndoableMaps.new(limit), value_size: 64 + extra_bytes }
  for call in calls {
    (bytes, copies) = short.measure(call)
    expect long.measure(call).0 - bytes == copies * extra_bytes
  }
}

test "only a collision or a removal copies a value, whatever the calls" (
  calls: List<Call>,
  more: List<Call>,
  limit: u8,
) {
  expect_exact_copies(limit, [Call.add_map] + Mix.history.own_calls(calls + more))
}

test "only a collision or a removal copies a value, in crowded maps" (seed: Int) {
  var rng = random.new(seed), calls: List<Call> = [:add_map, :add_map, :finish]
  for _ in 0..240 { calls.push(Mix.history.crowded_call(edit rng, 4, 1)) }
  expect_exact_copies([0, 1, 3, 100][rng.below(4)], calls)
}

test "only a collision or a removal copies a value, in long maps" {
  var rng = random.new(each(0..4)), calls: List<Call> = [:add_map, :add_map]
  for key in -1000..1000 { calls.push(:insert(u8(rng.below(2)), key)) }
  calls.push(:finish)
  for _ in 0..120 { calls.push(Mix.history.crowded_call(edit rng, 1000, 1)) }
  expect_exact_copies(6, calls)
}

const million = 1_000_000

// One copy of a list would allocate 8 MB, and a round has to stay under 1 MB.
test "lists of a million are moved, undone, redone and cancelled without a copy" {
  var maps = UndoableMaps<List<Int>>.new(10), calls = 0
  map = maps.add_map()
  handles = [0, 10].map(key => maps.insert(map, key, List.filled_by(million, i => i)))
  maps.finish()
  for _ in 0..50_000 {
    bytes = sim.bytes_allocated(() => {
      lifted = maps.split(map, 5)
      maps.shift(lifted, 1)
      _ = maps.merge(map, lifted, (_, _, _) => panic("nothing collides"))
      _ = maps.move_passage(map, 11, 11, map, 10, (_, _, _) => panic("nothing collides"))
      maps.finish()
    })

    expect bytes < million
  }

  _ = maps.move_passage(map, 10, 10, map, 0, (_, staying, arriving) => {
    calls += 1
    staying + arriving
  })

  maps.finish()
  for _ in 0..50_000 {
    bytes = sim.bytes_allocated(() => {
      expect maps.undo() and maps.redo()
      maps.remove_map(map)
      maps.cancel()
    })

    expect bytes < million
  }

  for handle in handles {
    expect maps.locate(handle) == Location { map, key: 0 } and maps.get(handle)?.size == 2 * million
  }

  expect calls == 1 and maps.undo()
  for i, handle in handles {
    expect maps.locate(handle) == Location { map, key: 10 * i }
      and maps.get(handle)?.size == million
  }
}
