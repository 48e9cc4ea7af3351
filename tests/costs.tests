// A call's time should depend on the parts that it's given and the changes that it reports, and not
// on how often they're repeated. One that's much too slow fails at a test's limit on steps.

import ./helpers { Song, change }

test "a shared edit doesn't search the repeats that it has been trimmed from" {
  var song = Song.new()
  bell = song.define([:item('!')])

  // Each level is the one below twice over, without the two bells that would meet in the middle.
  var top = song.define([:whole(bell), :item('-'), :whole(bell)])
  for _ in 0..50 {
    size = song.size_of(top) else panic("it's defined")
    top = song.define([:trimmed(top, 0, size - 1), :trimmed(top, 1, size)])
  }

  song.append([:whole(top)])
  last = song.size() - 1
  expect song.set(0, '?', :shared)
    == [change((0, 1), (0, 1)), change((last, last + 1), (last, last + 1))]
}
