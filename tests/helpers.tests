// What several files of tests share.

import arrangement { Arrangement, Change, Part, PatternId, Range }
import random { Rng }

// Most examples use letters as their items, so that a sequence can be written as a word.
pub type Song = Arrangement<Char>

// The model, the random calls and proved.stet use numbers.
pub type Numbers = Arrangement<Int>

pub fn notes(letters: Str) -> List<Part<Char>> { arrangement.items(letters.char_list()) }

pub fn word(letters: [Char]) -> Text { letters.map(letter => "{letter}").join("") }

pub fn played(song: Song) -> Text { word(song.flatten()) }

pub fn change(before: (Int, Int), after: (Int, Int)) -> Change {
  Change {
    before: Range { start: before.0, end: before.1 },
    after: Range { start: after.0, end: after.1 },
  }
}

// Returns the patterns on the way to a flat position, starting with the root.
pub fn path_to(song: Song, position: Int) -> List<PatternId> {
  song.locate(position).map(step => step.pattern)
}

// Returns a pattern that repeats `first` 2^times times.
pub fn doubled<T: Owned + Copy>(
  edit song: Arrangement<T>,
  first: PatternId,
  times: Int,
) -> PatternId {
  var id = first
  for _ in 0..times { id = song.define([:whole(id), :whole(id)]) }
  id
}

// Returns each pattern's parts.
pub fn snapshot<T: Owned + Copy>(song: Arrangement<T>) -> Map<PatternId, List<Part<T>>> {
  Map.of(song.all_patterns(), id => (id, copy song.parts_of(id) else panic("it's listed")))
}

// Plays "CEGACEG" twice, and then "CEGAC". Returns the song, its riff and its verse.
pub fn three_verses() -> (Song, PatternId, PatternId) {
  var song = Song.new()
  riff = song.define(notes("CEG"))
  verse = song.define([:whole(riff), :item('A'), :whole(riff)])
  song.append([:whole(verse), :whole(verse), :trimmed(verse, 0, 5)])
  (song, riff, verse)
}

// Plays 1 2 3 4, whose first three items are a riff. Returns the song and that riff.
pub fn riff_and_four() -> (Numbers, PatternId) {
  var song = Numbers.new()
  riff = song.define(arrangement.items([1, 2, 3]))
  song.append([:whole(riff), :item(4)])
  (song, riff)
}

// Draws a range of `size` items. With `often_short`, half of them have at most three items, so that
// as passages their holders lie deep.
pub fn any_range(edit rng: Rng, size: Int, often_short: Bool = false) -> Range {
  one_end = rng.below(size + 1)
  other_end = if often_short and rng.below(2) == 0 {
    one_end + rng.below(min(size - one_end, 3) + 1)
  } else {
    rng.below(size + 1)
  }

  Range { start: min(one_end, other_end), end: max(one_end, other_end) }
}
