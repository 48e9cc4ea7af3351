// Saves an arrangement as JSON and builds it again, in the way that README.md describes.

import arrangement { Part, PatternId, root }
import json { Json }
import ./helpers { Numbers }

type SavedPart = item(Int) | whole(Int) | trimmed(Int, Int, Int)
data SavedPattern is Json { number: Int, parts: List<SavedPart> }

fn save(song: Numbers) -> Text {
  json.encode(song.all_patterns().map(id => SavedPattern {
    number: id.number,
    parts: (song.parts_of(id) else panic("it's listed")).map(part => match part {
      :item(item) => :item(item)
      :whole(inner) => :whole(inner.number)
      :trimmed(inner, start, end) => :trimmed(inner.number, start, end)
    }),
  }))
}

// Returns the arrangement, and the id that each saved number has in it.
fn load(text: Str) -> (Numbers, Map<Int, PatternId>) {
  var song = Numbers.new(), ids = Map.of_pairs([(root.number, root)])
  for saved in json.decode<List<SavedPattern>>(text) {
    parts: List<Part<Int>> = saved.parts.map(part => match part {
      :item(item) => :item(item)
      :whole(number) => :whole(ids[number])
      :trimmed(number, start, end) => :trimmed(ids[number], start, end)
    })

    if saved.number == root.number {
      song.append(parts)
    } else {
      ids[saved.number] = song.define(parts)
    }
  }

  (song, ids)
}

// Returns a reloaded copy, once it's seen to have the same patterns under their new ids.
pub fn check_reload(song: Numbers) -> Numbers {
  (loaded, ids) = load(save(song))
  expect loaded.flatten() == song.flatten() and loaded.pattern_count() == song.pattern_count()
  for id in song.all_patterns() {
    renamed: List<Part<Int>> = (song.parts_of(id) else panic("it's listed")).map(
      part => match part {
        :item(item) => :item(item)
        :whole(inner) => :whole(ids[inner.number])
        :trimmed(inner, start, end) => :trimmed(ids[inner.number], start, end)
      }
    )

    expect loaded.parts_of(ids[id.number]) is some(parts) and parts == renamed
  }

  loaded
}

test "a saved arrangement is built again with new ids, and shares what it shared" {
  var song = Numbers.new()
  _ = song.define([])
  verse = song.define([:item(0)])
  riff = song.define(arrangement.items([1, 2, 3]))
  song.append([:whole(riff), :trimmed(riff, 1, 3)], verse)
  song.append([:whole(verse), :whole(verse)])
  song.discard_unused()
  sketch = song.define([:whole(song.define([:trimmed(verse, 0, 2)]))])

  // The order isn't that of the ids, and the root isn't last.
  expect song.all_patterns()[..3] == [riff, verse, root] and song.all_patterns().last() == sketch

  var loaded = check_reload(song)
  expect loaded.set(2, 9, :shared).size == 4
  expect loaded.flatten() == [0, 1, 9, 3, 9, 3, 0, 1, 9, 3, 9, 3]
}

test "an empty arrangement can be saved" { expect check_reload(Numbers.new()).size() == 0 }
