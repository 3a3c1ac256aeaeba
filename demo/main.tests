import system { FakeLog, FakeStdout }

test "the storm lands among the other cues" {
  var stdout = FakeStdout.new()
  code = with Console = edit stdout, Log = FakeLog.new() { main() }
  expect code == 0
  expect stdout.out.utf8_lossy().trim_end().ends_with("""
    With the storm a minute earlier:
      10s curtain
      20s wind
      30s lightning and thunder
      40s rain
      50s ghost
    The thunder is now at 30s.
    It's one cue with the lightning.
    Refused: shifting the key 10 by 9223372036854775807 would overflow.
    After an undo, the thunder is back at 90s.
    """)
}
