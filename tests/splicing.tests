import arrangement { root }
import ./helpers { Song, change, doubled, notes, played }

test "new parts show in whole placements, and in the trims that span them" {
  var song = Song.new()
  riff = song.define(notes("abcd"))
  song.append([:whole(riff), :trimmed(riff, 0, 2), :trimmed(riff, 1, 3), :trimmed(riff, 2, 4)])
  expect song.insert_parts(riff, 2, notes("XY"))
    == [change((2, 2), (2, 4)), change((7, 7), (9, 11))]
  expect played(song) == "abXYcd" + "ab" + "bXYc" + "cd"
}

test "a trim around a whole placement doesn't grow at its edges" {
  var song = Song.new()
  riff = song.define(notes("ab"))
  verse = song.define([:item('<'), :whole(riff), :item('>')])
  song.append([:trimmed(verse, 1, 3), :whole(verse)])
  song.append(notes("Z"), riff)
  song.insert_parts(riff, 0, notes("A"))
  expect played(song) == "ab" + "<AabZ>"
}

test "a trim loses only the removed items that it showed" {
  var song = Song.new()
  riff = song.define(notes("abcde"))
  song.append([:trimmed(riff, 0, 2), :trimmed(riff, 2, 3), :trimmed(riff, 3, 5)])
  expect song.remove_parts(riff, 1, 4)
    == [change((1, 2), (1, 1)), change((2, 3), (1, 1)), change((3, 4), (1, 1))]
  expect played(song) == "ae"
}

test "an empty pattern shows what's added to it" {
  var song = Song.new()
  gap = song.define([])
  song.append([:whole(gap), :item('-'), :whole(gap), :trimmed(gap, 0, 0)])
  expect song.append([], gap).is_empty()
  expect song.append(notes("a"), gap) == [change((0, 0), (0, 1)), change((1, 1), (2, 3))]
  expect played(song) == "a-a"
}

test "a pattern can't contain itself, even through an empty trim" {
  var song = Song.new()
  riff = song.define(notes("a"))
  verse = song.define([:trimmed(riff, 0, 0)])
  side = song.define([:whole(verse)])
  expect song.append([:whole(each(riff, verse, side))], riff) fails :cycle(_)

  // Once that placement has gone, they can nest the other way round.
  song.remove_parts(verse, 0, 1)
  expect song.append([:whole(side)], riff) succeeds
}

test "the parts to change have to exist" {
  var song = Song.new(), other = Song.new()
  song.append(notes("ab"))
  expect song.insert_parts(root, each(-1, 3), []) fails :no_such_range(_)
  expect song.remove_parts(root, 1, each(0, 3)) fails :no_such_range(_)
  expect song.append([], other.define([])) fails :unknown_pattern(_)
}

test "a change is refused if it would make any pattern too long" {
  var song = Song.new()
  pair = song.define(notes("ab"))
  _ = doubled(edit song, pair, 55)
  song.append([:whole(pair)])
  expect song.append(notes("c"), pair) fails :too_long
  expect played(song) == "ab" and song.size_of(pair) == 2
}

test "repeats that are trimmed away cost nothing" {
  var song = Song.new()
  beat = song.define(notes("ab"))
  endless = doubled(edit song, beat, 50)
  first_only = song.define([:trimmed(beat, 0, 1)])
  unchanged = doubled(edit song, first_only, 50)
  song.append([:trimmed(endless, 1001, 1004), :whole(unchanged)])
  expect song.remove_parts(beat, 1, 2) == [change((0, 1), (0, 0)), change((2, 3), (1, 1))]
  expect song.size() == 1 + (1 << 50)
}

test "a trim of a trim keeps its items when the inner one moves" {
  var song = Song.new()
  riff = song.define(notes("abcdef"))
  verse = song.define([:trimmed(riff, 2, 6)])
  song.append([:trimmed(verse, 1, 4)])
  expect song.remove_parts(riff, 0, 3).is_empty()
  expect played(song) == "def" and song.size_of(verse) == 3
  expect song.parts_of(root) is some([:trimmed(_, 0, 3)])
}
