import system { FakeLog, FakeStdout }

test "the song is revised, and its copies are merged again" {
  var stdout = FakeStdout.new()
  code = with Console = edit stdout, Log = FakeLog.new() { main() }
  expect code == 0
  expect stdout.out.utf8_lossy().lines() == [
    "written  C E G C E | C E G C E  (patterns: 3)",
    "minor    C Eb G C Eb | C Eb G C Eb  (patterns: 3)",
    "  redraw 1..2",
    "  redraw 4..5",
    "  redraw 7..8",
    "  redraw 10..11",
    "ending   C Eb G C Eb | C Eb G C Eb C'  (patterns: 5)",
    "  redraw 11..12",
    "merged   C Eb G C Eb | C Eb G C Eb  (patterns: 3)",
    "  redraw 11..11",
    "hook     C Eb G C Eb | G C Eb C Eb G C Eb  (patterns: 4)",
    "  redraw 6..9",
    "varied   C Eb G F | G F C Eb G F  (patterns: 4)",
    "  redraw 3..4",
    "  redraw 6..7",
    "  redraw 10..11",
    "moved    C Eb G F G F C Eb G F |  (patterns: 4)",
    "  redraw 4..4",
    "  redraw 10..11",
    "swapped  C Eb Bb Ab Bb Ab C Eb Bb Ab |  (patterns: 5)",
    "  redraw 2..4",
    "  redraw 4..6",
    "  redraw 8..10",
    "cut      rest  (patterns: 1)",
  ]
}
