import arrangement { root }
import ./helpers { Song, change, doubled, notes, played, word }

test "a new arrangement is empty" {
  song = Song.new()
  expect song.size() == 0 and played(song) == "" and song.get(0) is none
}

test "whole, trimmed and nested placements read as one sequence" {
  var song = Song.new()
  riff = song.define(notes("abc"))
  verse = song.define([:whole(riff), :item('-'), :trimmed(riff, 1, 3)])
  expect song.append([:whole(verse), :item('|')]) == [change((0, 0), (0, 7))]
  expect song.append([:trimmed(verse, 2, 5)]) == [change((7, 7), (7, 10))]

  expect played(song) == "abc-bc|c-b" and song.size() == 10
  for position, letter in "abc-bc|c-b".char_list() { expect song.get(position) == letter }
  expect song.get(each(-1, 10, Int.min_value(), Int.max_value())) is none
  expect word(song.slice(5, 9)) == "c|c-" and word(song.slice(1, 4, verse)) == "bc-"
  expect song.size_of(verse) == 6
  expect song.parts_of(riff) is some(parts) and parts == notes("abc")
}

test "empty patterns and empty trims show nothing" {
  var song = Song.new()
  nothing = song.define([])
  riff = song.define(notes("ab"))
  song.append([:whole(nothing), :item('x'), :trimmed(riff, 1, 1), :whole(nothing), :item('y')])
  song.append([:trimmed(riff, 2, 2)])
  expect played(song) == "xy" and song.get(1) == 'y' and song.slice(2, 2).is_empty()
}

test "a range or a trim has to lie within its pattern" {
  var song = Song.new()
  riff = song.define(notes("ab"))
  song.append([:whole(riff)])
  (start, end) = each((-1, 1), (2, 1), (0, 3), (3, 3), (Int.min_value(), Int.max_value()))
  expect song.slice(start, end) fails :no_such_range(_)
  expect song.define([:trimmed(riff, start, end)]) fails :bad_trim(_, _)
  expect song.append([:item('x'), :trimmed(riff, start, end)]) fails :bad_trim(_, _)
  expect played(song) == "ab"
}

test "neither the root nor an unknown pattern can be placed" {
  var song = Song.new(), other = Song.new()
  stranger = other.define([])
  expect song.define([:whole(root)]) fails :root_placed
  expect song.append([:whole(stranger)]) fails :unknown_pattern(_)
  expect song.slice(0, 0, stranger) fails :unknown_pattern(_)
  expect song.size_of(stranger) is none and song.parts_of(stranger) is none
}

test "a sequence can have 2^56 items, and no more" {
  var song = Song.new()
  pair = song.define(notes("ab"))
  longest = doubled(edit song, pair, 55)
  song.append([:whole(longest)])
  expect song.size() == 1 << 56 and word(song.slice((1 << 56) - 3, 1 << 56)) == "bab"
  expect song.append(notes("c")) fails :too_long
  expect song.define(List.filled(200, :whole(longest))) fails :too_long
}
