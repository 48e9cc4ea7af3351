// README.md's examples, call for call. slow/release_and_run.sh takes the first from the page
// itself.

import arrangement { Arrangement }
import ./helpers { change }

fn played(song: Arrangement<Text>) -> Text { song.flatten().join(" ") }

test "README.md's first example edits both riffs, and then one" {
  var song = Arrangement<Text>.new()
  riff = song.define([:item("C"), :item("E"), :item("G")])
  song.append([:whole(riff), :trimmed(riff, 0, 2)])
  expect played(song) == "C E G C E"
  expect song.set(1, "Eb", :shared) == [change((1, 2), (1, 2)), change((4, 5), (4, 5))]
  song.set(3, "D", :local)
  expect played(song) == "C Eb G D Eb"
}

test "README.md's example of passages plays what its comments say" {
  var song = Arrangement<Text>.new()
  riff = song.define([:item("C"), :item("E"), :item("G")])
  song.append([:whole(riff), :item("A"), :whole(riff)])
  expect played(song) == "C E G A C E G"

  song.replace_passage(1, 3, [], :local)
  expect played(song) == "C A C E G"
  song.move_passage(3, 5, 0)
  expect played(song) == "E G C A C"
  hook = song.make_pattern(0, 2)
  song.append([:whole(hook)])
  expect played(song) == "E G C A C E G"
  song.replace_passage(0, 1, [:item("B"), :item("D")], :shared)
  expect played(song) == "B D G C A C B D G"
}

test "README.md's example of pasting plays what its comments say" {
  var song = Arrangement<Int>.new()
  riff = song.define(arrangement.items([1, 2, 3]))
  song.append([:whole(riff), :item(4)])

  var held = song.define(song.copy_passage(1, 4))
  song.replace_passage(1, 3, [], :local)
  expect song.flatten() == [1, 4]

  successors = song.merge_identical()
  held = song.define(song.parts_of(successors.get(held) else held) else panic("none is lost"))
  song.discard_unused(keep: [held])

  song.replace_passage(2, 2, song.parts_of(held) else panic("it's kept"), :local)
  expect song.flatten() == [1, 4, 2, 3, 4]
}

test "README.md's example of a swap plays what its comments say, and can be swapped back" {
  var song = Arrangement<Text>.new()
  riff = song.define([:item("C"), :item("E"), :item("G")])
  other = song.define([:item("D"), :item("F"), :item("B")])
  song.append([:whole(riff), :item("A"), :trimmed(riff, 0, 2)])
  expect played(song) == "C E G A C E"
  expect song.swap(riff, other) == [change((0, 3), (0, 3)), change((4, 6), (4, 6))]
  expect played(song) == "D F B A D F"
  song.swap(other, riff)
  expect played(song) == "C E G A C E"
}
