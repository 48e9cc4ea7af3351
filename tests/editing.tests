import arrangement { Part, Scope, root }
import ./helpers { Song, change, doubled, notes, path_to, played, riff_and_four }

// Plays "abc-bc", then "|", and then "c-b".
fn nested_song() -> Song {
  var song = Song.new()
  riff = song.define(notes("abc"))
  verse = song.define([:whole(riff), :item('-'), :trimmed(riff, 1, 3)])
  song.append([:whole(verse), :item('|'), :trimmed(verse, 2, 5)])
  song
}

test "a shared edit changes every occurrence, and copies nothing" {
  var song = nested_song()
  expect song.set(4, 'B', :shared)
    == [change((1, 2), (1, 2)), change((4, 5), (4, 5)), change((9, 10), (9, 10))]
  expect played(song) == "aBc-Bc|c-B" and song.pattern_count() == 3
}

test "a local edit changes one occurrence, and a second one there copies nothing more" {
  var song = nested_song()
  expect song.set(4, 'B', :local) == [change((4, 5), (4, 5))]
  expect played(song) == "abc-Bc|c-b" and song.pattern_count() == 5
  expect song.remove(5, :local) == [change((5, 6), (5, 5))]
  expect played(song) == "abc-B|c-b" and song.pattern_count() == 5
}

test "what's inserted beside an item shows wherever the item does, even at the edge of a trim" {
  var song = nested_song()
  expect song.insert_before(1, notes("<"), :shared)
    == [change((1, 1), (1, 2)), change((4, 4), (5, 6)), change((9, 9), (11, 12))]
  expect song.insert_after(2, notes(">>"), :shared)
    == [change((3, 3), (3, 5)), change((7, 7), (9, 11)), change((13, 13), (17, 19))]
  expect played(song) == "a<b>>c-<b>>c|c-<b>>"
}

test "a trim keeps its items when others come and go before it" {
  var song = nested_song()
  expect song.replace(0, notes("xyz"), :shared) == [change((0, 1), (0, 3))]
  expect played(song) == "xyzbc-bc|c-b"
  expect song.remove(5, :shared) == [change((5, 6), (5, 5)), change((10, 11), (9, 9))]
  expect played(song) == "xyzbcbc|cb"
}

test "inserting nothing reports no change, though a local edit still detaches" {
  var song = nested_song()
  gap = song.define([])
  nothing: List<Part<Char>> = if each(false, true) { [] } else { [:whole(gap)] }
  scope = each(Scope.all)
  changes = if each(false, true) {
    song.insert_before(4, nothing, scope)
  } else {
    song.insert_after(4, nothing, scope)
  }

  expect changes.is_empty() and played(song) == "abc-bc|c-b"
  expect song.pattern_count() == if scope is :local { 6 } else { 4 }
}

test "an edit needs an item" {
  var song = nested_song()
  (position, scope) = (each(-1, 10), each(Scope.all))
  expect song.set(position, 'x', scope) fails :no_such_position(_)
  expect song.insert_before(position, notes("x"), scope) fails :no_such_position(_)
}

test "an occurrence's own copy can contain its original, but no pattern can contain itself" {
  var song = Song.new()
  riff = song.define(notes("ab"))
  side = song.define([:whole(riff), :whole(riff)])
  song.append([:whole(side)])
  expect song.replace(0, [:whole(riff)], :shared) fails :cycle(_)
  expect song.replace(0, [:whole(side)], each(Scope.all)) fails :cycle(_)
  expect song.pattern_count() == 3
  song.replace(0, [:whole(riff)], :local)
  expect played(song) == "abbab"
}

test "a local edit among 2^56 items copies one path, unless it's refused" {
  var song = Song.new()
  pair = song.define(notes("ab"))
  longest = doubled(edit song, pair, 55)
  song.append([:trimmed(longest, 0, 4)])
  expect song.insert_after(1, notes("c"), :local) fails :too_long
  expect song.pattern_count() == 57
  song.set(1, 'B', :local)
  expect played(song) == "aBab" and song.pattern_count() == 57 + 55
  expect path_to(song, 1)[..2] == [root, longest]
}

test "an edit is refused if any one pattern on its path is full" {
  var song = Song.new()
  beat = song.define(notes("-"))
  longest = doubled(edit song, beat, 56)

  // Each level shows just the first item of the one below, and one of them is padded to the limit.
  full_level = each(0..6)
  var first: Part<Char> = :item('a')
  for level in 0..6 {
    var parts: List<Part<Char>> = [first]
    if level == full_level { parts.push(:trimmed(longest, 1, 1 << 56)) }
    if level == 5 { song.append(parts) } else { first = :trimmed(song.define(parts), 0, 1) }
  }

  scope = each(Scope.all)
  count = song.pattern_count()
  expect song.insert_after(0, notes("b"), scope) fails :too_long
  expect song.get(0) == 'a' and song.get(1) != 'b' and song.pattern_count() == count
  expect song.set(0, 'A', scope) succeeds
}

test "a local edit can repeat a pattern inside itself only if that pattern is shared" {
  var song = Song.new()
  riff = song.define(notes("ab"))
  song.append([:whole(riff)])
  expect song.insert_after(1, [:whole(riff)], :local) fails :cycle(_)
  song.append([:whole(riff)])
  song.insert_after(1, [:whole(riff)], :local)
  expect played(song) == "ababab"
}

test "a local edit of an item refuses a cycle, where one of a passage copies the pattern" {
  var (song, riff) = riff_and_four()
  expect song.replace(1, [:whole(riff)], :local) fails :cycle(_)
  expect song.replace_passage(1, 2, [:whole(riff)], :local) == [change((1, 2), (1, 4))]
  expect song.flatten() == [1, 1, 2, 3, 3, 4] and song.pattern_count() == 3
  expect song.slice(0, 3, riff) == [1, 2, 3] and song.size_of(riff) == 3
}
