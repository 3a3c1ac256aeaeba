// A long session in an editor of timed cues, which is the load that the package is tuned on. It
// prints its times, and checks a digest of every answer. An argument says how often to repeat it.
import random
import shiftmap { Handle, MapId, ShiftMaps, Span }

const main_cues = 800_000
const side_cues = 1000
const side_tracks = 200
const edits = 200_000

// The mean distance between cues.
const gap = 1000

// Keys are multiples of this, which makes about one in a hundred of the cues that land collide.
const tick = 4

// The load is the same on every run, so its answers are too. This digest of them was recorded from
// a separate implementation of the same calls, and a change to the package must leave it as it is.
const expected_digest = 4_066_651_391_394_310_902

type Editor {
  cues: ShiftMaps<Int> = ShiftMaps.new(),
  tracks: List<MapId> = [],  // The main track is first.
  handles: List<Handle<Int>> = [],
  rng: random.Rng = random.new(1),
  digest: Int = 0,
  dropped: Int = 0,  // How many cues were in passages.
  runs: Int = 0,
  collisions: Int = 0,
}

fn Editor.record(edit self, answer: Int) { @digest = @digest *% 31 +% answer }

fn Editor.ticks_between(edit self, low: Int, high: Int) -> Int {
  @rng.between(low / tick, high / tick) * tick
}

fn Editor.any_moment(edit self, track: MapId) -> Int {
  Span { first, last } = @cues.span(track) else return 0
  @ticks_between(first, last)
}

fn Editor.any_handle(edit self) -> Handle<Int> { @handles[@rng.below(@handles.size)] }

// The main track has four in five of the cues, and gets as many of the edits.
fn Editor.any_track(edit self) -> MapId {
  @tracks[if @rng.below(5) == 0 { @rng.between(1, side_tracks) } else { 0 }]
}

fn Editor.insert(edit self, track: MapId, key: Int) {
  handle = @cues.insert(track, key, @handles.size % 1000) catch _ { return }
  @handles.push(handle)
}

// Nine in ten cues go at the end, and the rest anywhere before it.
fn Editor.new_track(edit self, size: Size) -> MapId {
  track = @cues.add_map()
  var end = 0
  while @cues.size(track) < size {
    if @rng.below(10) == 0 {
      @insert(track, @ticks_between(0, end))
    } else {
      end += @ticks_between(tick, 2 * gap * 10 / 9)
      @insert(track, end)
    }
  }

  track
}

fn Editor.merge(edit self, track: MapId, lifted: MapId) {
  report = @cues.merge(track, lifted, (_, staying, arriving) => (3 * staying + arriving) % 1000)
  @runs += report.runs
  @collisions += report.collisions
}

// Slides a map so that it starts close to one of a track's cues, and merges it in.
fn Editor.drop_among(edit self, track: MapId, lifted: MapId) {
  moment = @any_moment(track)
  if @cues.span(lifted) is some(span) { @cues.shift(lifted, moment - span.first) }
  @merge(track, lifted)
}

fn Editor.slide_tail(edit self) {
  map = @any_track()
  key = @any_moment(map)
  lifted = @cues.split(map, key)
  @cues.shift(lifted, @ticks_between(-4 * gap, 4 * gap))
  @merge(map, lifted)
}

// Picks a passage's source and target. A side track gives when it's large and gets when it's small,
// so that the tracks keep their sizes.
fn Editor.any_route(edit self) -> (MapId, MapId) {
  track = @any_track()
  if @rng.below(2) == 0 { return (track, track) }
  side = @tracks[@rng.between(1, side_tracks)]
  if @cues.size(side) > side_cues { (side, @tracks[0]) } else { (@tracks[0], side) }
}

// Cuts out a passage by two splits and a merge, and drops it by a shift and another merge. It
// doesn't call `move_passage`, since the digest includes each merge's runs, which a move doesn't
// report.
fn Editor.cut_and_drop(edit self) {
  (map, target) = @any_route()
  key = @any_moment(map)
  var wanted = @rng.between(10, 1000), last = key
  for cue in @cues.entries(map, key) {
    last = cue.key
    wanted -= 1
    if wanted == 0 { break }
  }

  passage = @cues.split(map, key)
  @merge(map, @cues.split(passage, last + 1))
  @dropped += @cues.size(passage)
  @drop_among(target, passage)
}

fn Editor.insert_or_remove(edit self) {
  if @rng.below(2) == 0 {
    track = @any_track()
    @insert(track, @any_moment(track))
  } else {
    @record(@cues.remove(@any_handle()) else -1)
  }
}

fn Editor.look_around(edit self) {
  var track = @tracks[0]
  for _ in 0..10 {
    handle = @any_handle()
    place = @cues.locate(handle) else continue
    track = place.map
    @record(place.key + Int(place.map == @tracks[0]) + (@cues.get(handle) else -1))
  }

  moment = @any_moment(track)
  if @cues.at_or_before(track, moment) is some(cue) { @record(cue.key + cue.value) }

  var wanted = 100, sum = 0
  for cue in @cues.entries(track, @any_moment(track)) {
    sum += cue.key + cue.value
    wanted -= 1
    if wanted == 0 { break }
  }

  @record(sum)
}

fn Editor.replace_side_track(edit self) {
  number = @rng.between(1, side_tracks)
  @drop_among(@tracks[0], @tracks[number])
  @tracks[number] = @new_track(side_cues)
}

fn Editor.fold_main_track(edit self) {
  track = @tracks[0]
  Span { first, last } = @cues.span(track) else return
  half = (last - first) / 2 / tick * tick
  lifted = @cues.split(track, first + half)
  @cues.shift(lifted, -half)
  @merge(track, lifted)
}

data WrongDigest { digest: Int }

fn run_session() {
  start = Clock.monotonic()
  var editor = Editor {}
  for number in 0..=side_tracks {
    track = editor.new_track(if number == 0 { main_cues } else { side_cues })
    editor.tracks.push(track)
  }

  filled = Clock.monotonic()
  for number in 1..=edits {
    match editor.rng.below(10) {
      0..=3 => editor.slide_tail()
      4..=6 => editor.cut_and_drop()
      else => editor.insert_or_remove()
    }

    editor.look_around()
    if number % 10_000 == 0 { editor.replace_side_track() }
    if number == edits / 3 or number == 2 * edits / 3 { editor.fold_main_track() }
  }

  Log.line("{(filled - start).ms()} ms to fill, {(Clock.monotonic() - filled).ms()} ms to edit")
  Console.print("{editor.dropped} dropped, {editor.runs} runs, {editor.collisions} collisions")
  editor.record(editor.runs)
  editor.record(editor.collisions)
  if editor.digest != expected_digest { fail WrongDigest { digest: editor.digest } }
}

fn main() {
  for _ in 0..(Env.args().first()?.to_int() else 1) { run_session() }
}
