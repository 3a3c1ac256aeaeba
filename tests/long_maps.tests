// Runs the package beside plain sorted lists, on maps that are long enough to need several levels
// of nodes. model.tests checks more after each call, but its maps are short.
import random
import shiftmap { Entry, Handle, Location, MapId, MergeReport, MoveReport, ShiftMaps }

data Cue { key: Int, value: Int, handles: List<Handle<Int>> }
data Track { map: MapId, cues: List<Cue> = [] }

fn combine(key: Int, staying: Int, arriving: Int) -> Int { key ^ (3 *% staying +% arriving) }

fn Track.position(self, key: Int) -> Size { @cues.partition_point(cue => cue.key < key) }

fn Track.insert(edit self, edit real: ShiftMaps<Int>, key: Int) {
  at = @position(key)
  if @cues.get(at)?.key == key { return }
  @cues.insert(at, Cue { key, value: key, handles: [real.insert(@map, key, key)] })
}

fn Track.remove(edit self, edit real: ShiftMaps<Int>, at: Size) {
  cue = @cues.remove(at)
  expect real.remove(cue.handles[at % cue.handles.size]) == cue.value
  expect cue.handles.all(handle => real.locate(handle) is none)
}

fn Track.split(edit self, edit real: ShiftMaps<Int>, key: Int) -> Track {
  at = @position(key)
  Track { map: real.split(@map, key), cues: @cues.split_off(at) }
}

fn Track.shift(edit self, edit real: ShiftMaps<Int>, delta: Int) {
  real.shift(@map, delta)
  for edit cue in @cues { cue.key += delta }
}

fn Track.merge(edit self, edit real: ShiftMaps<Int>, take source: Track) {
  report = @absorb(source.cues)
  expect real.merge(@map, source.map, (key, a, b) => combine(key, a, b)) == report
}

// Merges cues into the list alone.
fn Track.absorb(edit self, take arriving: List<Cue>) -> MergeReport {
  var all = List<(Cue, Int)>(), origins = List<Int>()
  for cue in @cues.take() { all.push((cue, 1)) }
  for cue in arriving { all.push((cue, 2)) }
  all.sort_by_int(((cue, _)) => cue.key)
  for (cue, origin) in take all {
    if edit @cues.last() is some(staying) and staying.key == cue.key {
      staying.value = combine(cue.key, staying.value, cue.value)
      staying.handles.extend(cue.handles)
      origins[origins.size - 1] = 0
    } else {
      @cues.push(cue)
      origins.push(origin)
    }
  }

  collisions = origins.count(origin => origin == 0)
  origins.dedup()
  runs = origins.count(origin => origin != 0)
  MergeReport { runs, collisions }
}

// Expects an entry to be the cue at a position, or to be none if that's past either end.
fn Track.expect_entry(self, found: Entry<Int>?, at: Int) {
  expect found?.key == @cues.get(at)?.key
  entry = found else return
  expect entry.value == @cues[at].value and @cues[at].handles.has(entry.handle)
}

fn Track.compare(self, real: ShiftMaps<Int>, key: Int) {
  expect real.size(@map) == @cues.size
  expect real.span(@map)?.first == @cues.first()?.key and real.span(@map)?.last == @cues.last()?.key
  @expect_entry(real.at_or_after(@map, key), @position(key))
  @expect_entry(real.at_or_before(@map, key), @position(key + 1) - 1)
  listed = real.entries(@map).map(entry => (entry.key, Int(entry.value)))
  expect listed == @cues.map(cue => (cue.key, cue.value))
  expect real.entries(@map, key).count() == @cues.size - @position(key)
  expect real.entries(@map, last: key).count() == @position(key + 1)
}

// The middle spacing puts a few dozen keys on either side of 2^32 apart.
fn spacing_of(scale: u8) -> Int { [1, 1 << 24, 1 << 44][scale % 3] }

// Makes a track with a few thousand cues, at keys up to about 10,000 times `spacing`, and an empty
// one.
fn starting_tracks(edit real: ShiftMaps<Int>, edit rng: random.Rng, spacing: Int) -> [Track; 2] {
  var tracks = [Track { map: real.add_map() }, Track { map: real.add_map() }]
  for i in 0..2500 {
    tracks[0].insert(edit real, (4 * i + rng.below(8)) * spacing)
  }

  tracks
}

test "long maps agree with sorted lists" (seed: Int, scale: u8) {
  spacing = spacing_of(scale)
  var real = ShiftMaps<Int>.new(), rng = random.new(seed)
  var tracks = starting_tracks(edit real, edit rng, spacing)
  for _ in 0..6 {
    edit source = tracks[Int(rng.below(4) == 0)]
    key = rng.below(10_000) * spacing
    var passage = source.split(edit real, key)
    if rng.below(3) > 0 {
      rest = passage.split(edit real, key + rng.below(3000) * spacing)
      source.merge(edit real, rest)
    }

    passage.shift(edit real, rng.between(-9, 9) * [1, 300][rng.below(2)] * spacing)
    edit target = tracks[Int(rng.below(4) == 0)]
    target.merge(edit real, passage)
    at = rng.below(target.cues.size + 1)
    for _ in 0..min(rng.below(80), target.cues.size - at) { target.remove(edit real, at) }
    for _ in 0..rng.below(80) { target.insert(edit real, key + rng.below(200) * spacing) }
    for track in tracks { track.compare(real, key) }
  }

  // Looking from beside every key crosses every seam between leaves.
  for track in tracks {
    map = track.map
    for at, Cue { key, handles, .. } in track.cues {
      track.expect_entry(real.at_or_after(map, key + 1), at + 1)
      track.expect_entry(real.at_or_before(map, key - 1), at - 1)
      expect handles.all(handle => real.locate(handle) == Location { map, key })
      expect handles.has(try real.find(map, key))
    }
  }
}

test "moves in long maps agree with sorted lists" (seed: Int, scale: u8) {
  spacing = spacing_of(scale)
  var real = ShiftMaps<Int>.new(), rng = random.new(seed)
  var tracks = starting_tracks(edit real, edit rng, spacing)
  for _ in 0..6 {
    (from, to) = (Int(rng.below(4) == 0), Int(rng.below(4) == 0))
    first = rng.below(10_000) * spacing
    last = first + rng.below(1 << rng.below(14)) * spacing
    delta = rng.between(-9, 9) * [1, 300][rng.below(2)] * spacing
    passage = tracks[from].cues.filter(cue => first <= cue.key <= last)
    tracks[from].cues.retain(cue => not (first <= cue.key <= last))
    collisions =
      tracks[to].absorb(passage.map(cue => Cue { ..cue, key: cue.key + delta })).collisions

    (source, target) = (tracks[from].map, tracks[to].map)
    expect real.move_passage(
      source,
      first,
      last,
      target,
      first + delta,
      (key, a, b) => combine(key, a, b),
    ) == MoveReport { entries: passage.size, collisions }
    for track in tracks { track.compare(real, first) }
  }

  for track in tracks {
    for Cue { key, handles, .. } in track.cues {
      expect handles.all(handle => real.locate(handle) == Location { map: track.map, key })
    }
  }
}
