import arrangement { Step, root }
import ./helpers { Song, notes, path_to, played }

test "a path says where an item is in each pattern" {
  var song = Song.new()
  riff = song.define(notes("abc"))
  verse = song.define([:item('-'), :trimmed(riff, 1, 3)])
  song.append([:item('x'), :item('y'), :whole(verse)])
  expect song.locate(4) == [
    Step { pattern: root, index: 2, offset: 4 },
    Step { pattern: verse, index: 1, offset: 2 },
    Step { pattern: riff, index: 2, offset: 2 },
  ]

  expect song.locate(each(-1, 5)) fails :no_such_position(_)
  expect song.detach(5) fails :no_such_position(5)
}

test "detaching copies a shared pattern and the path below it, but nothing beside the path" {
  var song = Song.new()
  riff = song.define(notes("ab"))
  fill = song.define(notes("c"))
  chorus = song.define([:whole(riff), :whole(fill)])
  side = song.define([:whole(chorus), :trimmed(chorus, 1, 3)])
  song.append([:whole(side)])

  copies = song.detach(3)
  expect copies.map(made => made.original) == [chorus, riff]
  expect path_to(song, 3) == [root, side, copies[0].own_copy, copies[1].own_copy]
  expect path_to(song, 4) == [root, side, copies[0].own_copy, fill]
  expect path_to(song, 0) == [root, side, chorus, riff]
  expect played(song) == "abcbc" and song.pattern_count() == 7

  // Neither occurrence has anything left to share.
  expect song.detach(3).is_empty() and song.detach(0).is_empty()
}

test "a depth leaves the inner patterns shared" {
  var song = Song.new()
  riff = song.define(notes("ab"))
  chorus = song.define([:whole(riff)])
  song.append([:whole(chorus), :whole(chorus)])
  expect song.detach(2, depth: 0).is_empty()
  copies = song.detach(2, depth: 1)
  expect copies.size == 1 and path_to(song, 2) == [root, copies[0].own_copy, riff]
}

test "a depth copies the patterns that far below the root, and no deeper ones" {
  var song = Song.new()
  riff = song.define(notes("ab"))
  chorus = song.define([:whole(riff)])
  side = song.define([:whole(chorus)])
  song.append([:whole(side), :whole(side)])

  depth: Size = each(0, 1, 2, 3, 4, 1 << 56)
  copies = song.detach(2, depth)
  originals = [side, chorus, riff]
  expect copies.map(made => made.original) == originals.first_items(depth)
  expect path_to(song, 2)[1..] == copies.map(made => made.own_copy) + originals[copies.size..]
  expect played(song) == "abab"
}

test "a placement in an unused pattern counts as sharing" {
  var song = Song.new()
  riff = song.define(notes("ab"))
  _ = song.define([:whole(riff)])
  song.append([:whole(riff)])
  expect song.detach(0).map(made => made.original) == [riff]
}
