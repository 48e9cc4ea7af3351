// Holds a copied passage and pastes it later, in the way that README.md describes.

import arrangement { Arrangement, Part }

type Song = Arrangement<Int>
type Held = List<Part<Int>>

fn hold(song: Song, start: Int, end: Int) -> Held { song.copy_passage(start, end) }

fn paste(edit song: Song, held: Held, gap: Int) { song.replace_passage(gap, gap, held, :local) }

fn merge(edit song: Song) { song.merge_identical() }

fn discard(edit song: Song, held: Held) {
  song.discard_unused(keep: held.filter_map(part => part.placed()))
}

// Returns the song 1 2 3 4, whose first three items are a riff, with 2 3 4 held.
fn song_and_held() -> (Song, Held) {
  var song = Song.new()
  riff = song.define(arrangement.items([1, 2, 3]))
  song.append([:whole(riff), :item(4)])
  held = hold(song, 1, 4)
  (song, held)
}

test "an insertion before a held passage doesn't change what it pastes" {
  var (song, held) = song_and_held()
  song.insert_before(0, [:item(0)], each(:local, :shared))
  paste(edit song, held, song.size())
  expect song.flatten() == [0, 1, 2, 3, 4, 2, 3, 4]
}

test "a held passage doesn't show a local edit" {
  var (song, held) = song_and_held()
  song.set(1, 9, :local)
  paste(edit song, held, song.size())
  expect song.flatten() == [1, 9, 3, 4, 2, 3, 4]
}

test "a held passage shows a shared edit of a pattern that it places" {
  var (song, held) = song_and_held()
  song.set(1, 9, :shared)
  paste(edit song, held, song.size())
  expect song.flatten() == [1, 9, 3, 4, 9, 3, 4]
}

test "a held passage outlasts a cut, merging and discarding, and can be pasted twice" {
  var (song, held) = song_and_held()
  song.replace_passage(1, 3, [], :local)
  expect song.flatten() == [1, 4]
  merge(edit song)
  discard(edit song, held)
  for _ in 0..2 { paste(edit song, held, song.size()) }
  expect song.flatten() == [1, 4, 2, 3, 4, 2, 3, 4]
}
