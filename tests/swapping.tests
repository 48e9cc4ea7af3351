import arrangement { Part, PatternId, Refusal, root }
import ./helpers { Song, change, doubled, notes, played, word }

// Plays "CEGACEG" twice, and then "CEGAC". Returns the song, its riff, an unused riff that plays
// "DFB", and its verse.
fn two_riffs() -> (Song, PatternId, PatternId, PatternId) {
  var song = Song.new()
  (riff, other) = (song.define(notes("CEG")), song.define(notes("DFB")))
  verse = song.define([:whole(riff), :item('A'), :whole(riff)])
  song.append([:whole(verse), :whole(verse), :trimmed(verse, 0, 5)])
  (song, riff, other, verse)
}

const riff_ranges: List<(Int, Int)> = [(0, 3), (4, 7), (7, 10), (11, 14), (14, 17), (18, 19)]

fn in_place(ranges: [(Int, Int)]) -> List<arrangement.Change> {
  ranges.map(range => change(range, range))
}

fn all_parts(song: Song) -> Map<PatternId, List<Part<Char>>> {
  Map.of(song.all_patterns(), id => (id, copy song.parts_of(id) else panic("it's listed")))
}

test "a swap changes each placement, and reports what each occurrence shows" {
  var (song, riff, other, verse) = two_riffs()
  var expected = all_parts(song)
  expected[verse] = [:whole(other), :item('A'), :whole(other)]

  expect song.swap(riff, other) == in_place(riff_ranges)
  expect played(song) == "DFBADFB" + "DFBADFB" + "DFBAD"
  expect all_parts(song) == expected
}

test "after a swap, a shared edit changes the new pattern, and the old one is unused" {
  var (song, riff, other, _) = two_riffs()
  song.swap(riff, other)
  expect song.set(1, 'X', :shared) == in_place([(1, 2), (5, 6), (8, 9), (12, 13), (15, 16)])
  expect word(song.slice(0, 3, riff)) == "CEG"
  expect song.discard_unused() == [riff]
}

test "trims keep their numbers, even in an unused pattern and if they show nothing" {
  var (song, riff, other, _) = two_riffs()
  empty_at = each(0, 2, 3)
  unused = song.define([:trimmed(riff, 1, 3), :trimmed(riff, empty_at, empty_at)])
  expect song.swap(riff, other) == in_place(riff_ranges)
  expect all_parts(song)[unused] == [:trimmed(other, 1, 3), :trimmed(other, empty_at, empty_at)]
}

test "a detached copy isn't swapped" {
  var (song, riff, other, _) = two_riffs()
  song.set(7, 'X', :local)
  expect song.swap(riff, other) == in_place(riff_ranges.filter(range => range != (7, 10)))
  expect played(song) == "DFBADFB" + "XEGADFB" + "DFBAD"
}

test "a place that already showed the new pattern isn't reported, and is shared from then on" {
  var song = Song.new()
  (riff, other) = (song.define(notes("CEG")), song.define(notes("DFB")))
  song.append([:trimmed(riff, 1, 3), :whole(other)])
  expect song.swap(riff, other) == in_place([(0, 2)])
  expect played(song) == "FBDFB"

  song.set(0, 'X', :local)
  expect played(song) == "XBDFB"
}

test "an occurrence is reported even if its items stay the same" {
  var (song, riff, _, _) = two_riffs()
  expect song.swap(riff, song.define(notes("CEG"))) == in_place(riff_ranges)
}

test "a swap that's refused, or has nothing to do, leaves the song as it was" {
  var (song, riff, other, verse) = two_riffs()
  gone = song.define(notes("xyz"))
  song.discard_unused([other])
  before = all_parts(song)

  expect song.swap(verse, other) fails :different_sizes(7, 3)
  expect song.swap(riff, root) fails :root_swapped
  expect song.swap(root, riff) fails :root_swapped
  expect song.swap(root, root) fails :root_swapped
  expect song.swap(riff, gone) fails :unknown_pattern(_)
  expect song.swap(gone, riff) fails :unknown_pattern(_)
  expect song.swap(gone, gone) fails :unknown_pattern(_)
  expect song.swap(riff, riff).is_empty() and song.swap(other, riff).is_empty()
  expect all_parts(song) == before
}

expect "{Refusal.different_sizes(7, 3)}" == "a pattern of size 7 can't be swapped for one of size 3"

test "a pattern can't be swapped for one that contains it, even out of sight" {
  var (song, riff, _, verse) = two_riffs()
  variation = song.define(
    each(
      [Part<Char>.whole(riff)].list(),
      notes("X") + [:trimmed(verse, 0, 2)],
      notes("XY") + [:trimmed(verse, 3, 4)],
      notes("XYZ") + [:trimmed(riff, 0, 0)],
    )
  )

  before = all_parts(song)
  expect song.swap(riff, variation) fails :cycle(_)
  expect all_parts(song) == before
}

test "a pattern can be swapped for one that it contains" {
  var song = Song.new()
  riff = song.define(notes("CEG"))
  turned = song.define([:trimmed(riff, 1, 3), :trimmed(riff, 0, 1)])
  song.append([:whole(turned), :whole(riff)])
  expect song.swap(turned, riff) == in_place([(0, 3)])
  expect played(song) == "CEGCEG" and word(song.slice(0, 3, turned)) == "EGC"
}

test "patterns with no items are swapped, and nothing is reported" {
  var song = Song.new()
  (rest, other) = (song.define([]), song.define([]))
  song.append([:item('a'), :whole(rest), :item('b')])
  expect song.swap(rest, other).is_empty()
  expect all_parts(song)[root] == [:item('a'), :whole(other), :item('b')]
}

test "a swap under 2^50 repeats only takes time for those that the root shows" {
  var song = Song.new()
  beat = song.define(notes("C"))
  song.append([:trimmed(doubled(edit song, beat, 50), 5, 8)])
  expect song.swap(beat, song.define(notes("D"))) == in_place([(0, 1), (1, 2), (2, 3)])
  expect played(song) == "DDD"
}

test "README.md's example plays what its comments say" {
  var song = Song.new()
  (riff, other) = (song.define(notes("CEG")), song.define(notes("DFB")))
  song.append([:whole(riff), :item('A'), :trimmed(riff, 0, 2)])
  expect played(song) == "CEGACE"
  expect song.swap(riff, other) == in_place([(0, 3), (4, 6)]) and played(song) == "DFBADF"
  song.swap(other, riff)
  expect played(song) == "CEGACE"
}
