import system { FakeLog, FakeStdout }

test "the song is revised, and its copies are merged again" {
  var stdout = FakeStdout.new()
  code = with Console = edit stdout, Log = FakeLog.new() { main() }
  expect code == 0
  expect stdout.out.utf8_lossy().lines() == [
    "written  C E G C E | C E G C E  (3 patterns)",
    "minor    C Eb G C Eb | C Eb G C Eb  (3 patterns)",
    "  redraw 1..2",
    "  redraw 4..5",
    "  redraw 7..8",
    "  redraw 10..11",
    "ending   C Eb G C Eb | C Eb G C Eb C'  (5 patterns)",
    "  redraw 11..12",
    "merged   C Eb G C Eb | C Eb G C Eb  (3 patterns)",
    "  redraw 11..11",
  ]
}
