import arrangement { Part, PatternId, Range, root }
import ./helpers { Song, change, doubled, notes, played }

// Plays "CEGACEG" twice, and then "CEGAC". Returns the song, its riff and its verse.
fn three_verses() -> (Song, PatternId, PatternId) {
  var song = Song.new()
  riff = song.define(notes("CEG"))
  verse = song.define([:whole(riff), :item('A'), :whole(riff)])
  song.append([:whole(verse), :whole(verse), :trimmed(verse, 0, 5)])
  (song, riff, verse)
}

// Plays "ab", with an empty placement at each gap. Returns the song, and that placement.
fn with_rests() -> (Song, Part<Char>) {
  var song = Song.new()
  rest = Part<Char>.whole(song.define([]))
  song.append([rest, :item('a'), rest, :item('b'), rest])
  (song, rest)
}

// Returns each kind of range that isn't a passage of `three_verses`.
fn each_bad_range() -> (Int, Int) {
  each((18, 20), (20, 20), (-1, 2), (-1, -1), (5, 4), (Int.min_value(), Int.max_value()))
}

test "a copy has the holder's parts, trimmed to what the passage covers" {
  (song, riff, verse) = three_verses()
  expect song.copy_passage(4, 7) == [:whole(riff)]
  expect song.copy_passage(2, 6) == [:trimmed(riff, 2, 3), :item('A'), :trimmed(riff, 0, 2)]
  expect song.copy_passage(5, 10) == [:trimmed(verse, 5, 7), :trimmed(verse, 0, 3)]
  expect song.copy_passage(1, 3) == notes("EG")
  expect song.copy_passage(3, 3).is_empty() and song.copy_passage(19, 19).is_empty()
}

test "a copy has just the empty placements that lie strictly inside the passage" {
  (song, rest) = with_rests()
  expect song.copy_passage(0, 2) == [:item('a'), rest, :item('b')]
  expect song.copy_passage(1, 2) == notes("b") and song.copy_passage(1, 1).is_empty()
}

test "only a range of the sequence can be copied" {
  (song, _, _) = three_verses()
  (start, end) = each_bad_range()
  expect song.copy_passage(start, end) fails :no_such_range(_)
}
