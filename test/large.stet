// Runs each call on maps of a million entries, checks the answers and prints the times. The calls
// that should be cheap are repeated so often that this would take hours if they visited every
// entry.
import random
import shiftmap { Handle, Location, MapId, MergeReport, MoveReport, ShiftMaps, UndoableMaps }
import /tests/combiners { keep_staying }

const size = 1 << 20
const repeats = 100_000

data WrongAnswer { subject: Text }

fn verify(is_right: Bool, subject: Str) {
  if not is_right { fail WrongAnswer { subject } }
}

fn timed<E>(title: Str, count: Size, work: fn(Int) fails E) fails E {
  start = Clock.monotonic()
  for i in 0..count { work(i) }
  elapsed = Clock.monotonic() - start
  Console.print(
    "{title.pad_end(40)}{(elapsed.micros() * 1000 / count).with_commas().pad_start(12)} ns"
  )
}

fn shuffled_keys(seed: Int) -> List<Int> {
  var keys = List.filled_by(size, key => key), rng = random.new(seed)
  rng.shuffle(edit keys)
  keys
}

fn run_single_calls() {
  var maps = ShiftMaps<Int>.new(), handles = List<Handle<Int>>()
  map = maps.add_map()
  inserted = shuffled_keys(1)
  timed("insert", size, i => _ = maps.insert(map, inserted[i], inserted[i]))

  // Another order, so that the calls below don't visit memory in sequence.
  keys = shuffled_keys(2)
  timed("find", size, i => {
    handles.push(maps.find(map, keys[i]) else fail WrongAnswer { subject: "find" })
  })

  timed("split, and merge back", repeats, i => {
    lifted = maps.split(map, keys[i])
    verify(maps.size(lifted) == size - keys[i], "the size of a split")
    verify(maps.merge(map, lifted, keep_staying).runs <= 2, "merging back")
  })

  timed("shift", repeats, _ => maps.shift(map, 1))
  timed("locate", size, i => {
    verify(maps.locate(handles[i]) == Location { map, key: keys[i] + repeats }, "locate")
  })

  timed("remove", size, i => verify(maps.remove(handles[i]) == keys[i], "remove"))
  verify(maps.size(map) == 0, "the size after removing")
}

fn verify_keys(maps: ShiftMaps<Int>, map: MapId) {
  verify(maps.entries(map).map(entry => entry.key) == List.filled_by(size, key => key), "the keys")
}

fn run_merge(runs: Size) {
  var maps = ShiftMaps<Int>.new()
  pair = [maps.add_map(), maps.add_map()]
  for key in 0..size { _ = maps.insert(pair[key * runs / size % 2], key, key) }
  timed("merge {runs.with_commas()} runs", 1, _ => {
    report = maps.merge(pair[0], pair[1], keep_staying)
    verify(report == MergeReport { runs }, "the runs")
  })

  verify_keys(maps, pair[0])
}

fn run_collisions() {
  var maps = ShiftMaps<Int>.new()
  target = maps.add_map()
  source = maps.add_map()
  pairs = List.filled_by(size, key => (maps.insert(target, key, 1), maps.insert(source, key, 2)))
  timed("merge {size.with_commas()} collisions", 1, _ => {
    report = maps.merge(target, source, (_, staying, arriving) => staying + arriving)
    verify(report == MergeReport { collisions: size }, "the collisions")
  })

  verify_keys(maps, target)
  verify(pairs.all(((a, b)) => maps.is_same_entry(a, b) and maps.get(b) == 3), "the handles")
  timed("remove_map", 1, _ => maps.remove_map(target))
  verify(pairs.all(((a, b)) => maps.get(a) is none and maps.get(b) is none), "remove_map")
}

const half = MoveReport { entries: 500_000 }

// Moves the middle half of a map to another map and back.
fn run_moves() {
  var maps = ShiftMaps<Int>.new()
  (a, b) = (maps.add_map(), maps.add_map())
  handles = List.filled_by(1_000_000, i => maps.insert(a, 1000 * i, i))
  timed("move half a map there and back", 50_000, _ => {
    there = maps.move_passage(a, 250_000_000, 749_999_999, b, 0, keep_staying)
    back = maps.move_passage(b, 0, 499_999_999, a, 250_000_000, keep_staying)
    verify(there == half and back == half, "the counts of a move")
  })

  verify_unmoved(maps, a, handles)
  timed("move it among the other half", 1, _ => {
    report = maps.move_passage(a, 0, 499_999_999, a, 500_000_001, keep_staying)
    verify(report == half and maps.size(a) == 1_000_000, "an interleaved move")
  })
}

fn verify_unmoved(maps: ShiftMaps<Int>, map: MapId, handles: [Handle<Int>]) {
  verify(maps.size(map) == handles.size, "the size after moving back")
  for i, handle in handles {
    verify(maps.locate(handle) == Location { map, key: 1000 * i }, "a place after moving back")
    verify(maps.get(handle) == i, "a value after moving back")
  }
}

fn run_undoable_moves() {
  var maps = UndoableMaps<Int>.new(10)
  (a, b) = (maps.add_map(), maps.add_map())
  handles = List.filled_by(1_000_000, i => maps.insert(a, 1000 * i, i))
  maps.finish()
  timed("move half a map there and back", 50_000, _ => {
    there = maps.move_passage(a, 250_000_000, 749_999_999, b, 0, keep_staying)
    maps.finish()
    back = maps.move_passage(b, 0, 499_999_999, a, 250_000_000, keep_staying)
    maps.finish()
    verify(there == half and back == half, "the counts of a move")
  })

  verify_unmoved(maps.now, a, handles)
  timed("move it among the other half", 1, _ => {
    report = maps.move_passage(a, 0, 499_999_999, a, 500_000_001, keep_staying)
    verify(report == half and maps.size(a) == 1_000_000, "an interleaved move")
  })

  timed("  undo", 1, _ => verify(maps.undo(), "undo"))
  verify_unmoved(maps.now, a, handles)
}

// Lifts out the later half of a map, slides it and drops it back, with a history that's soon full.
fn run_long_history() {
  var maps = UndoableMaps<Int>.new(1000)
  map = maps.add_map()
  timed("insert", 1_000_000, i => _ = maps.insert(map, 1000 * i, i))
  maps.finish()
  timed("split, shift, merge and finish", 200_000, _ => {
    lifted = maps.split(map, 500_000_000)
    maps.shift(lifted, 1)
    _ = maps.merge(map, lifted, keep_staying)
    maps.finish()
  })

  verify(maps.span(map)?.last == 1_000_199_000, "the last key")
  timed("  undo", 1000, _ => verify(maps.undo(), "undo"))
  verify(maps.span(map)?.last == 1_000_198_000 and not maps.undo(), "the last key after undoing")
  timed("  redo", 1000, _ => verify(maps.redo(), "redo"))
  verify(maps.span(map)?.last == 1_000_199_000, "the last key after redoing")
}

// Undoes and redoes the open step, before which each of these maps had this many entries.
fn undo_and_redo(edit maps: UndoableMaps<Int>, earlier: [MapId], each_size: Size) {
  maps.finish()
  timed("  undo", 1, _ => verify(maps.undo(), "undo"))
  verify(earlier.all(map => maps.size(map) == each_size), "the sizes after undoing")
  timed("  redo", 1, _ => verify(maps.redo(), "redo"))
}

fn run_undoable_merge(runs: Size) {
  var maps = UndoableMaps<Int>.new(2)
  pair = [maps.add_map(), maps.add_map()]
  for key in 0..size { _ = maps.insert(pair[key * runs / size % 2], key, key) }
  maps.finish()
  timed("merge {runs.with_commas()} runs", 1, _ => {
    report = maps.merge(pair[0], pair[1], keep_staying)
    verify(report == MergeReport { runs }, "the runs")
  })

  undo_and_redo(edit maps, pair, size / 2)
  verify_keys(maps.now, pair[0])
}

fn run_undoable_collisions() {
  var maps = UndoableMaps<Int>.new(2)
  target = maps.add_map()
  source = maps.add_map()
  pairs = List.filled_by(size, key => (maps.insert(target, key, 1), maps.insert(source, key, 2)))
  maps.finish()
  timed("merge {size.with_commas()} collisions", 1, _ => {
    report = maps.merge(target, source, (_, staying, arriving) => staying + arriving)
    verify(report == MergeReport { collisions: size }, "the collisions")
  })

  undo_and_redo(edit maps, [target, source], size)
  timed("remove_map", 1, _ => maps.remove_map(target))
  undo_and_redo(edit maps, [target], size)
  verify(maps.undo() and pairs.all(((a, b)) => maps.get(a) == 3 and maps.get(b) == 3), "restoring")
  verify(maps.undo() and pairs.all(((a, b)) => maps.get(a) == 1 and maps.get(b) == 2), "separating")
}

fn main() {
  run_single_calls()
  for runs in [2, 32, 1024, 32_768, size] { run_merge(runs) }
  run_collisions()
  run_moves()

  Console.print("With a history:")
  run_long_history()
  for runs in [2, 1024, 32_768, 65_536, 131_072, size] { run_undoable_merge(runs) }
  run_undoable_collisions()
  run_undoable_moves()
}
