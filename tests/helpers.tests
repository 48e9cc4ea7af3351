// The examples use letters as their items, so that a sequence can be written as a word.

import arrangement { Arrangement, Change, Part, PatternId, Range }

pub type Song = Arrangement<Char>

pub fn notes(letters: Str) -> List<Part<Char>> { arrangement.items(letters.char_list()) }

pub fn word(letters: [Char]) -> Text { letters.map(letter => "{letter}").join("") }

pub fn played(song: Song) -> Text { word(song.flatten()) }

pub fn change(before: (Int, Int), after: (Int, Int)) -> Change {
  Change {
    before: Range { start: before.0, end: before.1 },
    after: Range { start: after.0, end: after.1 },
  }
}

// Returns the patterns on the way to a flat position, starting with the root.
pub fn path_to(song: Song, position: Int) -> List<PatternId> {
  song.locate(position).map(step => step.pattern)
}

// Returns a pattern that repeats `first` 2^times times.
pub fn doubled(edit song: Song, first: PatternId, times: Int) -> PatternId {
  var id = first
  for _ in 0..times { id = song.define([:whole(id), :whole(id)]) }
  id
}
