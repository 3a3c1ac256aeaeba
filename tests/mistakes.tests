// A caller's mistake has to panic, and not reach whichever map has since taken a removed one's
// place.
import runtime
import shiftmap { MapId, ShiftMaps, UndoableMaps }
import sim
import tasks
import ./combiners { keep_staying }
import ./helpers { map_of, spaced_keys }

type Call =
  | remove_map
  | size
  | span
  | insert
  | find
  | at_or_after
  | at_or_before
  | entries
  | split
  | shift
  | merge_into
  | merge_from
  | move_into
  | move_from

fn make_call(call: Call, edit maps: ShiftMaps<Int>, map: MapId, other: MapId) {
  match call {
    :remove_map => maps.remove_map(map)
    :size => _ = maps.size(map)
    :span => _ = maps.span(map)
    :insert => _ = maps.insert(map, 7, 7) catch _ { return }
    :find => _ = maps.find(map, 1)
    :at_or_after => _ = maps.at_or_after(map, 1)
    :at_or_before => _ = maps.at_or_before(map, 1)
    :entries => _ = maps.entries(map)
    :split => _ = maps.split(map, 1)
    :shift => maps.shift(map, 1) catch _ {}
    :merge_into => _ = maps.merge(map, other, keep_staying)
    :merge_from => _ = maps.merge(other, map, keep_staying)
    :move_into => _ = maps.move_passage(other, 1, 2, map, 0, keep_staying) catch _ { return }
    :move_from => _ = maps.move_passage(map, 2, 1, other, 0, keep_staying) catch _ { return }
  }
}

// Makes a call on a copy of the maps, and returns whether its `require` stopped it. A panic from
// further in, after it has started to change something, doesn't count.
fn is_refused(call: Call, maps: ShiftMaps<Int>, map: MapId, other: MapId) -> Bool {
  is_stopped(maps, (edit scratch) => make_call(call, edit scratch, map, other))
}

fn is_stopped<T: Owned + Copy>(maps: T, call: concurrent fn(edit T)) -> Bool {
  sim.allow_panics(1)
  tasks.isolated(() => {
    var scratch = copy maps
    call(edit scratch)
  }) catch _ {
    stop = runtime.last_stop() else return false
    return stop.kind == "Requires" and stop.file.ends_with("mistakes.tests")
  }

  false
}

test "every call panics for a map that's gone, even if another has its place" {
  var maps = ShiftMaps<Int>.new()
  other = map_of(edit maps, [0, 1, 2])
  gone = map_of(edit maps, [0, 1, 2])
  call = each(Call.all)
  expect not is_refused(call, maps, gone, other)

  make_call(each(Call.remove_map, :merge_from), edit maps, gone, other)
  if each(false, true) { _ = map_of(edit maps, [0, 1, 2]) }
  expect is_refused(call, maps, gone, other)
}

test "merging a map with itself panics, even if it's empty" {
  var maps = ShiftMaps<Int>.new()
  map = map_of(edit maps, spaced_keys(each(0, 1, 200)))
  expect is_refused(:merge_into, maps, map, map)
}

fn make_undoable_call(call: Call, edit maps: UndoableMaps<Int>, map: MapId, other: MapId) {
  match call {
    :remove_map => maps.remove_map(map)
    :size => _ = maps.size(map)
    :span => _ = maps.span(map)
    :insert => _ = maps.insert(map, 7, 7) catch _ { return }
    :find => _ = maps.find(map, 1)
    :at_or_after => _ = maps.at_or_after(map, 1)
    :at_or_before => _ = maps.at_or_before(map, 1)
    :entries => _ = maps.entries(map)
    :split => _ = maps.split(map, 1)
    :shift => maps.shift(map, 1) catch _ {}
    :merge_into => _ = maps.merge(map, other, keep_staying)
    :merge_from => _ = maps.merge(other, map, keep_staying)
    :move_into => _ = maps.move_passage(other, 1, 2, map, 0, keep_staying) catch _ { return }
    :move_from => _ = maps.move_passage(map, 2, 1, other, 0, keep_staying) catch _ { return }
  }
}

test "every call panics for a map that an undo has taken away, until it's redone" {
  var maps = UndoableMaps<Int>.new(1)
  other = maps.add_map()
  maps.finish()
  map = maps.add_map()
  call = each(Call.all)
  for is_undone in [true, false] {
    expect if is_undone { maps.undo() } else { maps.redo() }
    expect is_undone
      == is_stopped(maps, (edit scratch) => make_undoable_call(call, edit scratch, map, other))
  }
}

test "a history with a negative limit panics" {
  limit = each(-1, 0, 10)
  expect is_stopped(limit, (edit it) => _ = UndoableMaps<Int>.new(it)) == (limit < 0)
}
