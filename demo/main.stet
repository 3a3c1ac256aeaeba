// An editor of timed cues lifts out everything from one moment on, slides it earlier and drops it
// among the cues that stayed. Then it undoes that. The keys are seconds.
import shiftmap { MapId, UndoableMaps }

fn print_cues(title: Str, cues: UndoableMaps<Text>, track: MapId) {
  Console.print(title)
  for cue in cues.entries(track) { Console.print("  {cue.key}s {cue.value}") }
}

fn main() {
  var cues = UndoableMaps<Text>.new(100)
  show = cues.add_map()
  _ = cues.insert(show, 10, "curtain")
  lightning = cues.insert(show, 30, "lightning")
  _ = cues.insert(show, 50, "ghost")
  _ = cues.insert(show, 80, "wind")
  thunder = cues.insert(show, 90, "thunder")
  _ = cues.insert(show, 100, "rain")
  cues.finish()
  print_cues("Before:", cues, show)

  storm = cues.split(show, 60)
  cues.shift(storm, -60)
  _ = cues.merge(show, storm, (_, staying, arriving) => "{staying} and {arriving}")
  cues.finish()
  print_cues("With the storm a minute earlier:", cues, show)

  if cues.locate(thunder) is some(place) { Console.print("The thunder is now at {place.key}s.") }
  if cues.is_same_entry(thunder, lightning) { Console.print("It's one cue with the lightning.") }

  cues.shift(show, Int.max_value()) catch e { Console.print("Refused: {e}.") }

  if cues.undo() and cues.locate(thunder) is some(place) {
    Console.print("After an undo, the thunder is back at {place.key}s.")
  }
}
