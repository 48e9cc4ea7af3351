import arrangement { Part, PatternId, Scope, root }
import ./helpers { Song, change, doubled, notes, played, snapshot, three_verses }

// Plays "ab", with an empty placement at each gap. Returns the song, and that placement.
fn with_rests() -> (Song, Part<Char>) {
  var song = Song.new()
  rest = Part<Char>.whole(song.define([]))
  song.append([rest, :item('a'), rest, :item('b'), rest])
  (song, rest)
}

// Returns each kind of range that isn't a passage of `three_verses`.
fn each_bad_range() -> (Int, Int) {
  each((18, 20), (20, 20), (-1, 2), (-1, -1), (5, 4), (Int.min_value(), Int.max_value()))
}

test "a copy has the holder's parts, trimmed to what the passage covers" {
  (song, riff, verse) = three_verses()
  expect song.copy_passage(4, 7) == [:whole(riff)]
  expect song.copy_passage(2, 6) == [:trimmed(riff, 2, 3), :item('A'), :trimmed(riff, 0, 2)]
  expect song.copy_passage(5, 10) == [:trimmed(verse, 5, 7), :trimmed(verse, 0, 3)]
  expect song.copy_passage(1, 3) == notes("EG")
  expect song.copy_passage(3, 3).is_empty() and song.copy_passage(19, 19).is_empty()
}

test "a copy has just the empty placements that lie strictly inside the passage" {
  (song, rest) = with_rests()
  expect song.copy_passage(0, 2) == [:item('a'), rest, :item('b')]
  expect song.copy_passage(1, 2) == notes("b") and song.copy_passage(1, 1).is_empty()
}

test "only a range of the sequence can be copied" {
  (song, _, _) = three_verses()
  (start, end) = each_bad_range()
  expect song.copy_passage(start, end) fails :no_such_range(_)
}

// Returns the pattern that one of the root's parts places.
fn placed_in_root(song: Song, index: Int) -> PatternId {
  snapshot(song)[root][index].placed() else panic("it's a placement")
}

test "a local replacement copies its holder, and trims what it partly covers" {
  var (song, riff, verse) = three_verses()
  expect song.replace_passage(9, 13, notes("X"), :local) == [change((9, 13), (9, 10))]
  expect played(song) == "CEGACEG" + "CEXG" + "CEGAC" and song.pattern_count() == 4
  expect snapshot(song)[placed_in_root(song, 1)]
    == [:trimmed(riff, 0, 2), :item('X'), :trimmed(riff, 2, 3)]
  expect snapshot(song)[verse] == [:whole(riff), :item('A'), :whole(riff)]
  expect snapshot(song)[riff] == notes("CEG")
}

test "an insertion between two verses goes into the root" {
  var (song, _, verse) = three_verses()
  expect song.replace_passage(7, 7, notes("F"), :local) == [change((7, 7), (7, 8))]
  expect snapshot(song)[root] == [:whole(verse), :item('F'), :whole(verse), :trimmed(verse, 0, 5)]
  expect song.pattern_count() == 3
}

test "a cut across three verses adds no pattern" {
  var (song, _, verse) = three_verses()
  expect song.replace_passage(5, 16, [], :local) == [change((5, 16), (5, 5))]
  expect snapshot(song)[root] == [:trimmed(verse, 0, 5), :trimmed(verse, 2, 5)]
  expect song.pattern_count() == 3
}

test "an empty arrangement has a gap to insert at" {
  var song = Song.new()
  expect song.replace_passage(0, 0, notes("F"), :local) == [change((0, 0), (0, 1))]
  expect played(song) == "F"
}

test "new parts go after the empty placements at a gap, and those at a passage's ends stay" {
  var (song, rest) = with_rests()
  song.replace_passage(1, 1, notes("X"), :local)
  expect snapshot(song)[root] == [rest, :item('a'), rest, :item('X'), :item('b'), rest]
  song.replace_passage(0, 3, notes("Y"), :local)
  expect snapshot(song)[root] == [rest, :item('Y'), rest]
}

test "replacing a gap with no parts does nothing, but parts that show nothing are inserted" {
  var (song, _, _) = three_verses()
  rest = song.define([])
  expect song.replace_passage(1, 1, [], each(Scope.all)).is_empty() and song.pattern_count() == 4
  expect song.replace_passage(1, 1, [:whole(rest)], :local).is_empty() and song.pattern_count() == 6
}

test "a pattern can be pasted into itself locally, since it then counts as shared" {
  var (song, riff, verse) = three_verses()
  song.remove_parts(root, 1, 3)
  expect song.replace_passage(3, 3, [:whole(verse)], :shared) fails :cycle(_)
  expect song.replace_passage(3, 3, [:whole(verse)], :local) == [change((3, 3), (3, 10))]
  expect played(song) == "CEG" + "CEGACEG" + "ACEG" and song.pattern_count() == 4
  expect snapshot(song)[placed_in_root(song, 0)]
    == [:whole(riff), :whole(verse), :item('A'), :whole(riff)]
}

test "a replacement with a bad range or bad parts is refused, and leaves no copies" {
  var (song, riff, _) = three_verses()
  longest = doubled(edit song, song.define(notes("-")), 56)
  gone = song.define([])
  song.discard_unused([longest])
  count = song.pattern_count()

  scope = each(Scope.all)
  (start, end) = each_bad_range()
  expect song.replace_passage(start, end, [], scope) fails :no_such_range(_)
  expect song.replace_passage(9, 13, [:whole(gone)], scope) fails :unknown_pattern(_)
  expect song.replace_passage(9, 13, [:trimmed(riff, 2, 4)], scope) fails :bad_trim(_, _)
  expect song.replace_passage(9, 13, [:whole(root)], scope) fails :root_placed
  expect song.replace_passage(9, 13, [:trimmed(longest, 14, 1 << 56)], scope) fails :too_long
  expect played(song) == "CEGACEG" + "CEGACEG" + "CEGAC" and song.pattern_count() == count

  song.replace_passage(9, 13, [:trimmed(longest, 15, 1 << 56)], :local)
  expect song.size() == 1 << 56
}

test "a shared replacement shows in full wherever any of the passage did" {
  var (song, riff, verse) = three_verses()
  expect song.replace_passage(9, 13, notes("XY"), :shared)
    == [change((2, 6), (2, 4)), change((9, 13), (7, 9)), change((16, 19), (12, 14))]
  expect played(song) == "CEXYG" + "CEXYG" + "CEXY" and song.pattern_count() == 3
  expect snapshot(song)[riff] == notes("CEG")
  expect snapshot(song)[root] == [:whole(verse), :whole(verse), :trimmed(verse, 0, 4)]
}

test "a trim of just what's left of a partly covered placement doesn't show the new items" {
  var (song, _, verse) = three_verses()
  song.remove_parts(root, 1, 3)
  song.append([:item('|'), :trimmed(verse, 0, 2), :trimmed(verse, 6, 7), :trimmed(verse, 3, 4)])
  expect song.replace_passage(2, 6, notes("XY"), :shared)
    == [change((2, 6), (2, 4)), change((11, 12), (9, 11))]
  expect played(song) == "CEXYG" + "|" + "CE" + "G" + "XY"
}

test "a shared insertion shows only in the trims that show both sides of the gap" {
  var (song, _, verse) = three_verses()
  song.remove_parts(root, 1, 3)
  song.append([:trimmed(verse, 2, 3), :trimmed(verse, 3, 4), :trimmed(verse, 2, 4)])
  expect song.replace_passage(3, 3, notes("X"), :shared)
    == [change((3, 3), (3, 4)), change((10, 10), (11, 12))]
  expect played(song) == "CEGXACEG" + "G" + "A" + "GXA"
}

test "a full pattern can gain items in one placement, if it loses as many in another" {
  var song = Song.new()
  longest = doubled(edit song, song.define(notes("-")), 56)
  riff = song.define(notes("abcd"))
  song.append([:trimmed(riff, 0, 1), :whole(riff), :trimmed(longest, 5, 1 << 56)])
  expect song.replace_passage(1, 4, notes("XYZ"), :shared) fails :too_long
  expect song.replace_passage(1, 4, notes("XY"), :shared)
    == [change((0, 1), (0, 2)), change((1, 4), (2, 4))]
  expect song.size() == 1 << 56
}

test "a shared replacement is refused if its gains add up to more than an Int holds" {
  var song = Song.new()
  half = doubled(edit song, song.define(notes("-")), 55)
  riff = song.define(notes("abc"))
  song.append(List.filled(1000, :whole(riff)))
  expect song.replace_passage(0, 2, [:whole(half)], :shared) fails :too_long
}

test "moving a whole placement adds no pattern" {
  var (song, _, verse) = three_verses()
  expect song.move_passage(14, 19, 0) == [change((0, 0), (0, 5)), change((14, 19), (19, 19))]
  expect snapshot(song)[root] == [:trimmed(verse, 0, 5), :whole(verse), :whole(verse)]
  expect song.pattern_count() == 3
}

test "moving an item from one verse to another copies both" {
  var (song, _, _) = three_verses()
  expect song.move_passage(3, 4, 10) == [change((3, 4), (3, 3)), change((10, 10), (9, 10))]
  expect played(song) == "CEGCEG" + "CEGAACEG" + "CEGAC" and song.pattern_count() == 5
}

test "a passage can be moved into the rest of a placement that it partly covers" {
  var song = Song.new()
  riff = song.define(notes("abcd"))
  song.append([:whole(riff), :item('-')])
  song.move_passage(3, 5, 1)
  expect played(song) == "ad-bc" and snapshot(song)[riff] == notes("abcd")
}

test "moving an empty passage, or a passage to its own start or end, does nothing" {
  var (song, _, _) = three_verses()
  (start, end, gap) = each((1, 1, 9), (1, 1, 1), (1, 5, 1), (1, 5, 5))
  expect song.move_passage(start, end, gap).is_empty() and song.pattern_count() == 3
}

test "a move needs a passage, and a gap that's in the sequence and outside the passage" {
  var (song, _, _) = three_verses()
  (start, end) = each_bad_range()
  expect song.move_passage(start, end, 0) fails :no_such_range(_)
  expect song.move_passage(1, each(1, 2), each(-1, 20, Int.max_value())) fails :no_such_range(_)
  expect song.move_passage(14, 19, 15) fails :gap_in_passage(15)
  expect played(song) == "CEGACEG" + "CEGACEG" + "CEGAC" and song.pattern_count() == 3
}

test "a move isn't begun if its insertion would make a pattern too long" {
  var (song, _, _) = three_verses()
  longest = doubled(edit song, song.define(notes("-")), 56)
  song.append([:trimmed(song.define(notes("xyz") + [:trimmed(longest, 3, 1 << 56)]), 0, 3)])
  count = song.pattern_count()
  expect song.move_passage(1, 2, 20) fails :too_long
  expect played(song) == "CEGACEG" + "CEGACEG" + "CEGAC" + "xyz" and song.pattern_count() == count

  // Within the full pattern, the cut makes room.
  song.move_passage(21, 22, 20)
  expect played(song).ends_with("xzy")
}

test "a pattern that's made of a passage can be placed again, and edited everywhere" {
  var (song, riff, verse) = three_verses()
  made = song.make_pattern(3, 6)
  expect snapshot(song)[made] == [:item('A'), :trimmed(riff, 0, 2)]
  expect snapshot(song)[verse] == [:whole(riff), :whole(made), :trimmed(riff, 2, 3)]
  expect snapshot(song)[root] == [:whole(verse), :whole(verse), :trimmed(verse, 0, 5)]
  expect played(song) == "CEGACEG" + "CEGACEG" + "CEGAC" and song.pattern_count() == 4

  song.append([:whole(made)])
  expect song.set(19, 'B', :shared).map(changed => changed.after.start) == [3, 10, 17, 19]
}

test "a pattern can't be made of a gap, or of a bad range" {
  var (song, _, _) = three_verses()
  (start, end) = each_bad_range()
  expect song.make_pattern(start, end) fails :no_such_range(_)
  expect song.make_pattern(3, 3) fails :empty_passage
  expect song.pattern_count() == 3
}

test "copied parts can be pasted at once, and then cut, moved and made into a pattern" {
  var song = Song.new()
  riff = song.define(notes("CEG"))
  song.append([:whole(riff), :item('A'), :whole(riff)])

  parts = song.copy_passage(2, 5)
  song.replace_passage(7, 7, parts, :local)
  expect played(song) == "CEGACEGGAC"
  song.replace_passage(1, 6, [], :local)
  song.move_passage(3, 5, 0)
  expect played(song) == "ACCGG"

  hook = song.make_pattern(0, 2)
  song.append([:whole(hook)])
  song.replace_passage(0, 1, notes("BD"), :shared)
  expect played(song) == "BDCCGGBDC"
}
