import arrangement { Arrangement, root }
import bytes { Bytes }
import ./helpers { Song, notes, path_to, played }

test "discarding removes what the root doesn't contain, unless it's to be kept" {
  var song = Song.new()
  (riff, fill, hidden) =
    (song.define(notes("ab")), song.define(notes("c")), song.define(notes("d")))
  sketch = song.define([:whole(riff), :whole(fill)])
  song.append([:whole(riff), :trimmed(hidden, 0, 0)])

  expect song.discard_unused(keep: [sketch]).is_empty()
  expect song.discard_unused() == [fill, sketch]
  expect played(song) == "ab" and song.pattern_count() == 3

  // The sketch's placement went with it.
  expect song.detach(0).is_empty()
}

test "a discarded pattern's id never names another" {
  var song = Song.new()
  sketch = song.define(notes("a"))
  song.discard_unused()
  expect song.define(notes("b")) != sketch
  expect song.append([:whole(sketch)]) fails :unknown_pattern(_)
  expect song.discard_unused(keep: [sketch]) fails :unknown_pattern(_)
  expect song.pattern_count() == 2
}

test "once a local edit is undone, merging shares the originals again" {
  var song = Song.new()
  riff = song.define(notes("ab"))
  chorus = song.define([:whole(riff), :trimmed(riff, 1, 2)])
  song.append([:whole(chorus), :whole(chorus)])
  song.insert_after(5, notes("x"), :local)
  copies = path_to(song, 5)
  expect song.merge_identical().is_empty()

  song.remove(6, :local)
  expect song.merge_identical() == Map.of_pairs([(copies[1], chorus), (copies[2], riff)])
  expect played(song) == "abbabb" and path_to(song, 5) == [root, chorus, riff]
  expect song.set(1, 'B', :shared).size == 4
}

test "patterns that sound alike aren't merged if an edit could tell them apart" {
  var song = Song.new()
  riff = song.define(notes("ab"))
  _ = song.define([:whole(riff)])
  _ = song.define([:trimmed(riff, 0, 2)])
  song.append(notes("ab"))
  expect song.merge_identical().is_empty()
}

test "patterns of floats merge by a key, and a poor key doesn't merge different ones" {
  var show = Arrangement<F64>.new()
  dim = show.define([:item(0.25)])
  brighter = show.define([:item(0.5)])
  dim_again = show.define([:item(0.25)])
  show.append([:whole(dim), :whole(brighter), :whole(dim_again)])
  is_poor = each(false, true)
  successors = show.merge_identical_by(level => if is_poor { 0 } else { level.bits() })
  expect successors == Map.of_pairs([(dim_again, dim)]) and show.flatten() == [0.25, 0.5, 0.25]
}

test "zeros of different signs aren't merged, even by a key that takes them for the same" {
  var show = Arrangement<F64>.new()
  (plus, minus, minus_again) =
    (show.define([:item(0.0)]), show.define([:item(-0.0)]), show.define([:item(-0.0)]))
  show.append([:whole(plus), :whole(minus), :whole(minus_again)])
  successors = show.merge_identical_by(level => level.to_int_clamped(0, 255))
  expect show.flatten().map(level => level.bits()) == [0, 1 << 63, 1 << 63]
  expect successors == Map.of_pairs([(minus_again, minus)])
}

data Cue is Bytes { levels: Map<Text, F64> }

test "items that list the same entries in different orders aren't merged" {
  var show = Arrangement<Cue>.new()
  red_first = Cue { levels: Map.of_pairs([("red", 1.0), ("blue", 0.5)]) }
  blue_first = Cue { levels: Map.of_pairs([("blue", 0.5), ("red", 1.0)]) }
  for cue in [red_first, blue_first, red_first] { show.append([:whole(show.define([:item(cue)]))]) }
  expect show.merge_identical_by(cue => cue.levels.size).size == 1
  expect show.flatten().map(cue => cue.levels.key_at(0)) == ["red", "blue", "red"]
}

data Fade is Bytes { lamps: Set<Int>, levels: Deque<F64> }

test "items whose Sets or Deques are equal but not the same aren't merged" {
  var show = Arrangement<Fade>.new()
  cases: List<(Int, F64)> = [(1, 0.0), (2, 0.0), (1, -0.0), (1, 0.0)]
  for (first_lamp, level) in cases {
    var fade = Fade { lamps: Set.of([first_lamp, 3 - first_lamp]), levels: Deque() }
    fade.levels.push_back(level)
    show.append([:whole(show.define([:item(fade)]))])
  }

  expect show.merge_identical_by(_ => 0).size == 1
  expect show.flatten().map(fade => (fade.lamps.keys()[0], fade.levels[0].bits()))
    == cases.map(((lamp, level)) => (lamp, level.bits()))
}

test "a pattern that holds a NaN is never merged" {
  var show = Arrangement<F64>.new()
  for _ in 0..2 { show.append([:whole(show.define([:item(0.0 / 0.0)]))]) }
  expect show.merge_identical_by(level => level.bits()).is_empty()
}

test "empty trims at different offsets are only merged once a shared edit has moved them" {
  var song = Song.new()
  riff = song.define(notes("ab"))
  (first, second) = (song.define([:trimmed(riff, 1, 1)]), song.define([:trimmed(riff, 2, 2)]))
  expect song.merge_identical().is_empty()
  song.append(notes("c"), riff)
  expect song.parts_of(first) is some([:trimmed(_, 0, 0)])
  expect song.merge_identical() == Map.of_pairs([(second, first)])
}
