import ./helpers { Song, notes, played }

test "discarding removes what the root doesn't contain, unless it's to be kept" {
  var song = Song.new()
  (riff, fill, hidden) =
    (song.define(notes("ab")), song.define(notes("c")), song.define(notes("d")))
  sketch = song.define([:whole(riff), :whole(fill)])
  song.append([:whole(riff), :trimmed(hidden, 0, 0)])

  expect song.discard_unused(keep: [sketch]).is_empty()
  expect song.discard_unused() == [fill, sketch]
  expect played(song) == "ab" and song.pattern_count() == 3

  // The sketch's placement went with it.
  expect song.detach(0).is_empty()
}

test "a discarded pattern's id never names another" {
  var song = Song.new()
  sketch = song.define(notes("a"))
  song.discard_unused()
  expect song.define(notes("b")) != sketch
  expect song.append([:whole(sketch)]) fails :unknown_pattern(_)
  expect song.discard_unused(keep: [sketch]) fails :unknown_pattern(_)
  expect song.pattern_count() == 2
}
