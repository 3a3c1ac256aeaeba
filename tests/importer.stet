// Nothing runs this. It sees only what an importing program does, and shows that the package's
// claims are enough to prove what an editor relies on.
import shiftmap { Handle, Location, MapId, MoveOverflow, Overflow, ShiftMaps, UndoableMaps }
import ./combiners { keep_staying }

// Lifts out the cues from a moment on, slides them and drops them among the rest. No cue is lost or
// left in another map, and each is just where it was sent. If the slide is refused, none has moved.
pub fn slide(edit cues: ShiftMaps<Int>, track: MapId, from: Int, delta: Int) -> Bool {
  require cues.has_map(track)
  claim if (old cues).is_sound() {
    cues.is_sound() and every cue: Handle<Int> {
      if result and (old cues).place(cue) is some(was) and was.map == track and was.key >= from {
        cues.place(cue) is some(now) and now.map == track and now.key == was.key + delta
      } else {
        cues.place(cue) == (old cues).place(cue)
      }
    }
  }

  // It's only refused if a cue would overflow.
  claim if (old cues).is_sound() and not result {
    any cue: Handle<Int> {
      (old cues).place(cue) is some(was)
        and was.map == track
        and was.key >= from
        and not (Int.min_value() <= was.key + delta <= Int.max_value())
    }
  }

  lifted = cues.split(track, from)
  var has_slid = true
  cues.shift(lifted, delta) catch Overflow(_) { has_slid = false }
  _ = cues.merge(track, lifted, keep_staying)
  has_slid
}

// Drops a new cue on one that's there. Both handles lead to one entry, with the combined value.
pub fn drop_on(edit cues: ShiftMaps<Int>, cue: Handle<Int>, level: Int) -> Handle<Int>? {
  claim if (old cues).is_sound() and (old cues).value(cue) is some(was) {
    succeeds
      and result is some(dropped)
      and cues.place(cue) == (old cues).place(cue)
      and cues.place(dropped) == (old cues).place(cue)
      and cues.value(dropped) == max(was, level)
      and cues.value(cue) == max(was, level)
  }

  Location { map, key } = try cues.locate(cue)
  single = cues.add_map()
  dropped = cues.insert(single, key, level)
  _ = cues.merge(map, single, (_, staying, arriving) => max(staying, arriving))
  dropped
}

// Drags a selection along its track. Wherever it's dropped, and even if that's refused, no cue is
// lost, no selected cues swap or run together, and no cue outside the selection is disturbed.
pub fn drag(edit cues: ShiftMaps<Int>, track: MapId, first: Int, last: Int, playhead: Int) {
  require cues.has_map(track)
  claim if (old cues).is_sound() {
    every cue: Handle<Int> {
      cues.place(cue)?.map == (old cues).place(cue)?.map
        and (is_selected((old cues).place(cue), track, first, last)
          or cues.place(cue) == (old cues).place(cue))
    }
  }

  claim if (old cues).is_sound() {
    every a: Handle<Int> {
      every b: Handle<Int> {
        (was_a, was_b) = ((old cues).place(a), (old cues).place(b))
        if is_selected(was_a, track, first, last)
            and is_selected(was_b, track, first, last)
            and is_earlier(was_a, was_b) {
          is_earlier(cues.place(a), cues.place(b))
        }
      }
    }
  }

  _ = cues.move_passage(track, first, last, track, playhead, keep_staying) catch MoveOverflow(_) {
    return
  }
}

spec fn is_selected(place: Location?, track: MapId, first: Int, last: Int) -> Bool {
  place is some(at) and at.map == track and first <= at.key <= last
}

spec fn is_earlier(a: Location?, b: Location?) -> Bool {
  a is some(x) and b is some(y) and x.key < y.key
}

// Cuts a selection to a clipboard and pastes it back. Neither move is refused, and all is as it
// was.
pub fn cut_and_paste(edit cues: ShiftMaps<Int>, track: MapId, first: Int, last: Int) {
  require cues.has_map(track)
  claim if (old cues).is_sound() { succeeds and cues.answers_like(old cues) }

  clipboard = cues.add_map()
  (start, end) = (Int.min_value(), Int.max_value())
  _ = cues.move_passage(track, first, last, clipboard, start, (_, _, _) => 0)
  _ = cues.move_passage(clipboard, start, end, track, first, (_, _, _) => 0)
  cues.remove_map(clipboard)
}

// Slides some cues as one step, and takes it back. All is as it was, even if cues collided or the
// slide was refused, and whatever the finish has forgotten or discarded.
pub fn try_slide(edit cues: UndoableMaps<Int>, track: MapId, from: Int, delta: Int) {
  require cues.has_map(track), cues.limit > 0
  claim if (old cues).is_sound() {
    cues.is_sound() and cues.now.answers_like(old cues.now) and cues.redo_count() == 1
  }

  cues.finish()
  lifted = cues.split(track, from)
  cues.shift(lifted, delta) catch Overflow(_) {}
  _ = cues.merge(track, lifted, (_, staying, arriving) => max(staying, arriving))
  _ = cues.undo()
}

// A move that's cancelled leaves nothing behind, whatever it collided with.
pub fn try_move(edit cues: UndoableMaps<Int>, from: MapId, first: Int, last: Int, to: MapId) {
  require cues.has_map(from), cues.has_map(to)
  claim if (old cues).is_sound() { cues.now.answers_like(old cues.now) }

  cues.finish()
  _ = cues.move_passage(from, first, last, to, 0, (_, staying, arriving) => max(staying, arriving))
  cues.cancel()
}

// Whatever the limit, trying an undo never makes a removal permanent. If the undo doesn't bring the
// cue back, a cancel does.
pub fn regret_removal(edit cues: UndoableMaps<Int>, cue: Handle<Int>) {
  claim if (old cues).is_sound() { cues.now.answers_like(old cues.now) }

  cues.finish()
  if cues.remove(cue) is none { return }
  if not cues.undo() { cues.cancel() }
}

// Looking two steps back and returning loses nothing, not even edits that weren't finished.
pub fn look_back(edit cues: UndoableMaps<Int>) {
  claim if (old cues).is_sound() { cues.now.answers_like(old cues.now) }

  if not cues.undo() { return }
  if cues.undo() { _ = cues.redo() }
  _ = cues.redo()
}

// A cancelled cue's handle and map don't name the ones that take their memory.
pub fn start_again(edit cues: UndoableMaps<Int>) -> (MapId, Handle<Int>) {
  claim if (old cues).is_sound() {
    succeeds and not cues.has_map(result.0) and cues.now.place(result.1) is none
  }

  cues.finish()
  track = cues.add_map()
  cue = cues.insert(track, 0, 1)
  cues.cancel()
  _ = cues.insert(cues.add_map(), 0, 2)
  (track, cue)
}
