import arrangement { Part, root }
import ./helpers { Song, change, doubled, notes, played, snapshot, three_verses, word }

// Where the riff of `three_verses` shows.
const riff_ranges: List<(Int, Int)> = [(0, 3), (4, 7), (7, 10), (11, 14), (14, 17), (18, 19)]

fn in_place(ranges: [(Int, Int)]) -> List<arrangement.Change> {
  ranges.map(range => change(range, range))
}

test "a swap changes each placement, and reports what each occurrence shows" {
  var (song, riff, verse) = three_verses()
  other = song.define(notes("DFB"))
  var expected = snapshot(song)
  expected[verse] = [:whole(other), :item('A'), :whole(other)]

  expect song.swap(riff, other) == in_place(riff_ranges)
  expect played(song) == "DFBADFB" + "DFBADFB" + "DFBAD"
  expect snapshot(song) == expected
}

test "after a swap, a shared edit changes the new pattern, and the old one is unused" {
  var (song, riff, _) = three_verses()
  other = song.define(notes("DFB"))
  song.swap(riff, other)
  expect song.set(1, 'X', :shared) == in_place([(1, 2), (5, 6), (8, 9), (12, 13), (15, 16)])
  expect word(song.slice(0, 3, riff)) == "CEG"
  expect song.discard_unused() == [riff]
}

test "trims keep their numbers, even in an unused pattern and if they show nothing" {
  var (song, riff, _) = three_verses()
  other = song.define(notes("DFB"))
  empty_at = each(0, 2, 3)
  unused = song.define([:trimmed(riff, 1, 3), :trimmed(riff, empty_at, empty_at)])
  expect song.swap(riff, other) == in_place(riff_ranges)
  expect snapshot(song)[unused] == [:trimmed(other, 1, 3), :trimmed(other, empty_at, empty_at)]
}

test "a detached copy isn't swapped" {
  var (song, riff, _) = three_verses()
  other = song.define(notes("DFB"))
  song.set(7, 'X', :local)
  expect song.swap(riff, other) == in_place(riff_ranges.filter(range => range != (7, 10)))
  expect played(song) == "DFBADFB" + "XEGADFB" + "DFBAD"
}

test "a place that already showed the new pattern isn't reported, and is shared from then on" {
  var song = Song.new()
  (riff, other) = (song.define(notes("CEG")), song.define(notes("DFB")))
  song.append([:trimmed(riff, 1, 3), :whole(other)])
  expect song.swap(riff, other) == in_place([(0, 2)])
  expect played(song) == "FBDFB"

  song.set(0, 'X', :local)
  expect played(song) == "XBDFB"
}

test "an occurrence is reported even if its items stay the same" {
  var (song, riff, _) = three_verses()
  expect song.swap(riff, song.define(notes("CEG"))) == in_place(riff_ranges)
}

test "a swap that's refused, or has nothing to do, leaves the song as it was" {
  var (song, riff, verse) = three_verses()
  other = song.define(notes("DFB"))
  gone = song.define(notes("xyz"))
  song.discard_unused([other])
  before = snapshot(song)

  expect song.swap(verse, other) fails :different_sizes(7, 3)
  expect song.swap(riff, root) fails :root_swapped
  expect song.swap(root, riff) fails :root_swapped
  expect song.swap(root, root) fails :root_swapped
  expect song.swap(riff, gone) fails :unknown_pattern(_)
  expect song.swap(gone, riff) fails :unknown_pattern(_)
  expect song.swap(gone, gone) fails :unknown_pattern(_)
  expect song.swap(riff, riff).is_empty() and song.swap(other, riff).is_empty()
  expect snapshot(song) == before
}

test "a pattern can't be swapped for one that contains it, even out of sight" {
  var (song, riff, verse) = three_verses()
  variation = song.define(
    each(
      [Part<Char>.whole(riff)].list(),
      notes("X") + [:trimmed(verse, 0, 2)],
      notes("XY") + [:trimmed(verse, 3, 4)],
      notes("XYZ") + [:trimmed(riff, 0, 0)],
    )
  )

  before = snapshot(song)
  expect song.swap(riff, variation) fails :cycle(_)
  expect snapshot(song) == before
}

test "a pattern can be swapped for one that it contains" {
  var song = Song.new()
  riff = song.define(notes("CEG"))
  turned = song.define([:trimmed(riff, 1, 3), :trimmed(riff, 0, 1)])
  song.append([:whole(turned), :whole(riff)])
  expect song.swap(turned, riff) == in_place([(0, 3)])
  expect played(song) == "CEGCEG" and word(song.slice(0, 3, turned)) == "EGC"
}

test "patterns with no items are swapped, and nothing is reported" {
  var song = Song.new()
  (rest, other) = (song.define([]), song.define([]))
  song.append([:item('a'), :whole(rest), :item('b')])
  expect song.swap(rest, other).is_empty()
  expect snapshot(song)[root] == [:item('a'), :whole(other), :item('b')]
}

test "a swap under 2^50 repeats only takes time for those that the root shows" {
  var song = Song.new()
  beat = song.define(notes("C"))
  song.append([:trimmed(doubled(edit song, beat, 50), 5, 8)])
  expect song.swap(beat, song.define(notes("D"))) == in_place([(0, 1), (1, 2), (2, 3)])
  expect played(song) == "DDD"
}
