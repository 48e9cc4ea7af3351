// A call's time should depend on the parts that it's given and the changes that it reports, and not
// on how often they're repeated. One that's much too slow fails at a test's limit on steps.

import arrangement { Arrangement, Change, Part, PatternId, Scope, root }
import ./helpers { Song, change, doubled, notes, played }

test "a shared edit doesn't search the repeats that it has been trimmed from" {
  var song = Song.new()
  bell = song.define([:item('!')])

  // Each level is the one below twice over, without the two bells that would meet in the middle.
  var top = song.define([:whole(bell), :item('-'), :whole(bell)])
  for _ in 0..50 {
    size = song.size_of(top) else panic("it's defined")
    top = song.define([:trimmed(top, 0, size - 1), :trimmed(top, 1, size)])
  }

  song.append([:whole(top)])
  last = song.size() - 1
  expect song.set(0, '?', :shared)
    == [change((0, 1), (0, 1)), change((last, last + 1), (last, last + 1))]
}

// Returns a placement in each way that one can keep or lose the items at its ends.
fn placements_of(song: Song, id: PatternId) -> List<Part<Char>> {
  size = song.size_of(id) else panic("it's defined")
  [
    :whole(id),
    :trimmed(id, 0, size),
    :trimmed(id, 1, size),
    :trimmed(id, 0, size - 1),
    :trimmed(id, 1, size - 1),
  ]
}

// Returns each tower of 40 levels, in which a level places the one below it twice, and the bell
// that's at the bottom. The root shows the bell, and then a few items from three places on top.
fn each_tower(bell_notes: Str = "!") -> (Song, PatternId) {
  var song = Song.new()
  bell = song.define(notes(bell_notes))
  slots = List<Part<Char>>.filled_by(3, _ => each(Part<Char>.whole(bell), :item('-')))
  var top = song.define(slots.map(slot => [slot].list()).join(notes("--")))

  (left, right) = (each(0..5), each(0..5))
  for _ in 0..40 {
    placements = placements_of(song, top)
    top = song.define([placements[left], placements[right]])
  }

  size = song.size_of(top) else panic("it's defined")
  song.append([:whole(bell)])
  for start in [0, size / 2 - 4, size - 8] { song.append([:trimmed(top, start, start + 8)]) }
  (song, bell)
}

test "a shared edit at the bottom of any tower only takes time for what the root shows" {
  var (song, _) = each_tower()
  before = played(song)
  new: Str = each("", "?", "??")

  var expected = List<Change>()
  for at, letter in before.char_list() {
    start = at + expected.size * (new.size - 1)
    if letter == '!' {
      expected.push(change((at, at + 1), (start, start + new.size)))
    }
  }

  expect song.replace(0, notes(new), :shared) == expected
  expect played(song) == before.replace("!", new)
}

test "a shared replacement under any tower only takes time for what the root shows" {
  // The tower's trims cut through the passage.
  var (song, _) = each_tower("!!!.")
  var expected = played(song).char_list()
  new = each("", "?", "????").char_list()

  for change in song.replace_passage(0, 3, arrangement.items(new), :shared) {
    (start, end) = (change.after.start, change.after.start + change.before.size())
    expect 0 < end - start <= 3 and expected[start..end].all(letter => letter == '!')
    expected.replace_range(start, end, new)
  }

  expect song.flatten() == expected and not expected.has('!')
}

test "a swap under any tower only takes time for what the root shows" {
  // The tower's trims cut through the bell, or hide it.
  (old_notes, new_notes) = each(("!", "?"), ("!!!", "???"))
  var (song, bell) = each_tower(old_notes)
  before = played(song)

  changes = song.swap(bell, song.define(notes(new_notes)))
  expect played(song) == before.replace("!", "?")
  expect changes.sum(change => change.before.size()) == before.count("!")
  for change in changes {
    expect change.before == change.after
    expect song.slice(change.after.start, change.after.end).all(letter => letter == '?')
  }
}

test "a swap that's refused, or changes no item, doesn't visit the repeats" {
  var song = Song.new()
  (beat, rest) = (song.define(notes("a")), song.define([]))
  top = doubled(edit song, song.define([:whole(beat), :whole(rest)]), 50)
  song.append([:whole(top)])
  expect song.swap(beat, beat).is_empty() and song.swap(rest, song.define([])).is_empty()
  expect song.swap(beat, top) fails :different_sizes(1, _)
  expect song.swap(beat, song.define([:trimmed(top, 0, 1)])) fails :cycle(_)
}

test "removing nothing from a pattern doesn't visit its repeats" {
  var song = Song.new()
  beat = song.define(notes("ab"))
  song.append([:whole(doubled(edit song, beat, 50))])
  expect song.remove_parts(beat, 1, 1).is_empty()
}

test "inserting nothing beside an item doesn't visit its repeats" {
  var song = Song.new()
  beat = song.define(notes("a"))
  song.append([:whole(doubled(edit song, beat, 50))])
  expect song.insert_after(0, [], :shared).is_empty()
}

test "an edit that changes no item is quick, however much of a tower the root shows" {
  var (song, bell) = each_tower()
  top = song.parts_of(root)?.last()?.placed() else panic("the root ends with the top level")
  song.append([:whole(top)])
  (size, gap) = (song.size(), song.define([]))
  nothing: List<Part<Char>> = [:whole(gap), :trimmed(song.define(notes("x")), 1, 1)]

  for parts in [[], nothing] {
    expect song.insert_before(0, parts, :shared).is_empty()
    expect song.insert_after(0, parts, :shared).is_empty()
    expect song.insert_parts(bell, 0, parts).is_empty() and song.append(parts, bell).is_empty()
  }

  expect song.parts_of(bell) is some(parts)
    and parts == nothing + nothing + notes("!") + nothing + nothing
  expect song.remove_parts(bell, 0, 4).is_empty() and song.remove_parts(bell, 1, 1).is_empty()
  expect song.append([], gap).is_empty() and song.size() == size
}

test "trims that have lost their items don't slow the next shared edit" {
  var song = Song.new()
  riff = song.define(notes("ab"))
  verse = song.define(List.filled(100_000, :whole(riff)))
  song.append(List.filled_by(100_000, n => :trimmed(verse, 2 * n, 2 * n + 1)))
  expect song.remove_parts(riff, 0, 1).size == 100_000
  expect song.append(notes("c"), riff).is_empty()
}

test "a shared edit looks at just the repeats that each of many trims shows" {
  // Each trim is of a different repeat, and shows none of it, some of it, or all of it.
  count = 60_000
  (start, end) = each((0, 0), (1, 1), (0, 1), (1, 2), (0, 2))
  new: Str = each("", "?", "??")

  var song = Song.new()
  riff = song.define(notes("!-"))
  verse = song.define(List.filled(count, :whole(riff)))
  song.append([:whole(riff)])
  song.append(List.filled_by(count, n => :trimmed(verse, 2 * n + start, 2 * n + end)))

  expect song.replace(0, notes(new), :shared).size
    == 1 + if start == 0 and end > 0 { count } else { 0 }
  expect song.size() == new.size + 1 + count * "!-"[start..end].replace("!", new).size
}

test "cutting all but the ends of 2^50 items doesn't visit them" {
  var song = Song.new()
  song.append([:whole(doubled(edit song, song.define(notes("C")), 50))])
  last = song.size() - 1
  expect song.replace_passage(1, last, [], :local) == [change((1, last), (1, 1))]
  expect played(song) == "CC" and song.pattern_count() == 52
}

test "no call visits the items that a passage's placements spell out" {
  var song = Song.new()
  song.append([:whole(doubled(edit song, song.define(notes("ab")), 50))])
  size = song.size()
  expect song.copy_passage(1, size - 1).size == 2
  expect song.move_passage(3, size - 2, 1).size == 2 and song.slice(0, 3) == ['a', 'b', 'a']

  made = song.make_pattern(2, size - 4)
  expect song.size_of(made) == size - 6
  expect song.replace_passage(1, size - 1, notes("-"), each(Scope.all)).size == 1
  expect played(song) == "a-b"
}

test "merging isn't slowed by many copies of a pattern that holds a NaN" {
  var show = Arrangement<F64>.new()
  rest = show.define([:item(0.0 / 0.0)])
  show.append(List.filled(100_000, :whole(rest)))
  for position in 0..100_000 { show.detach(position) }
  expect show.merge_identical_by(level => level.bits()).is_empty()
}

test "with a key that tells items apart, merging takes time in step with the patterns" {
  count = 60_000
  level = each(1.0, 0.0, -0.0, F64.infinity(), 0.0 / 0.0)
  are_alike = each(true, false)

  var show = Arrangement<F64>.new()
  for n in 0..count {
    _ = show.define([:item(level), :item(if are_alike { 0.0 } else { F64(n) })])
  }

  merged = show.merge_identical_by(item => item.bits())
  expect merged.size == if are_alike and not level.is_nan() { count - 1 } else { 0 }
}

test "discarding isn't slowed by keeping the pattern that each of many copied parts places" {
  count = 100_000
  var song = Song.new()
  track = song.define(List.filled(count, :whole(song.define(notes("a")))))
  song.append(List.filled_by(count, n => :trimmed(track, n, n + 1)))

  keep = song.copy_passage(0, count).filter_map(part => part.placed())
  expect keep.size == count and song.discard_unused(keep).is_empty() and song.pattern_count() == 3
}

test "a repeat in keep costs no more than reading it, whichever patterns it names" {
  count = 100_000
  var song = Song.new()
  beat = song.define(notes("a"))
  track = song.define(List.filled(count, :whole(beat)))
  sketch = song.define(List.filled(count, :trimmed(track, 0, 1)))
  song.append(List.filled(count, :whole(beat)))

  // Two patterns are named by turns. They may be the same one, or one may contain the other.
  pair = [each(root, beat, track, sketch), each(root, beat, track, sketch)]
  var named_once = copy song
  expect song.discard_unused(List.filled_by(count, n => pair[n % 2]))
    == named_once.discard_unused(pair)
}
