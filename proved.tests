// Holds a copied passage and pastes it later, in the way that README.md describes. The calls that
// do so are those of proved.stet.

import random { Rng }
import ./arrangement { Part, PatternId, Range, Scope, root }
import ./tests/helpers { Numbers, any_range, change, riff_and_four }

test "an insertion before a held passage doesn't change what it pastes" {
  var (song, _) = riff_and_four()
  held = hold(edit song, 1, 4)
  song.insert_before(0, [:item(0)], each(:local, :shared))
  paste(edit song, held, song.size())
  expect song.flatten() == [0, 1, 2, 3, 4, 2, 3, 4]
}

test "a held passage doesn't show a local edit" {
  var (song, _) = riff_and_four()
  held = hold(edit song, 1, 4)
  song.set(1, 9, :local)
  paste(edit song, held, song.size())
  expect song.flatten() == [1, 9, 3, 4, 2, 3, 4]
}

test "a held passage shows a shared edit of a pattern that it places" {
  var (song, _) = riff_and_four()
  held = hold(edit song, 1, 4)
  song.set(1, 9, :shared)
  paste(edit song, held, song.size())
  expect song.flatten() == [1, 9, 3, 4, 9, 3, 4]
}

test "a held passage outlasts a cut, merging and discarding, and can be pasted twice" {
  var (song, _) = riff_and_four()
  var held = hold(edit song, 1, 4)
  song.replace_passage(1, 3, [], :local)
  expect song.flatten() == [1, 4]
  held = merge_and_hold(edit song, held)
  song.discard_unused(keep: [held])
  for _ in 0..2 { paste(edit song, held, song.size()) }
  expect song.flatten() == [1, 4, 2, 3, 4, 2, 3, 4]
}

test "a held passage is spared by edits of a pattern that it was identical to" {
  var (song, _) = riff_and_four()
  var held = hold(edit song, 0, 2)
  song.discard_unused(keep: [held])

  // Merging keeps the older of the two, which is the riff or the held passage.
  if each(true, false) { song.remove(2, :local) } else { _ = song.make_pattern(0, 2) }
  held = merge_and_hold(edit song, held)
  song.set(0, 9, each(Scope.all))
  expect pasted_by(song, held) == [1, 2]
}

test "a shared edit of a pasted item doesn't change the held passage" {
  var (song, _) = riff_and_four()
  held = hold(edit song, 1, 4)
  paste(edit song, held, 4)
  song.set(6, 9, :shared)
  paste(edit song, held, 7)
  expect song.flatten() == [1, 2, 3, 4, 2, 3, 9, 2, 3, 4]
}

test "a held passage shows a swap of a pattern that it places" {
  var (song, riff) = riff_and_four()
  held = hold(edit song, 1, 4)
  expect song.swap(riff, song.define(arrangement.items([7, 8, 9]))) == [change((0, 3), (0, 3))]
  paste(edit song, held, song.size())
  expect song.flatten() == [7, 8, 9, 4, 8, 9, 4]
}

test "a held passage keeps the patterns that it places, until it's let go" {
  var (song, riff) = riff_and_four()
  held = hold(edit song, 1, 4)
  song.replace_passage(0, 4, [], :local)
  expect song.discard_unused(keep: [held]).is_empty() and pasted_by(song, held) == [2, 3, 4]
  expect song.discard_unused() == [riff, held] and song.all_patterns() == [root]
}

test "going back to a copy undoes a shared edit of a held passage too" {
  var (song, _) = riff_and_four()
  held = hold(edit song, 1, 4)
  earlier = song
  song.remove(1, :shared)
  paste(edit song, held, song.size())
  expect song.flatten() == [1, 3, 4, 3, 4]

  song = copy earlier
  paste(edit song, held, song.size())
  expect song.flatten() == [1, 2, 3, 4, 2, 3, 4]
}

// There are only two items, so that a held passage is often identical to a pattern of the song.
fn any_items(edit rng: Rng, count: Int) -> List<Part<Int>> {
  List.filled_by(count, _ => :item(rng.below(2)))
}

fn any_song(edit rng: Rng) -> Numbers {
  var song = Numbers.new(), choices = any_items(edit rng, 2)
  for _ in 0..4 {
    id = song.define(List.filled_by(1 + rng.below(2), _ => choices[rng.below(choices.size)]))
    shown = any_range(edit rng, song.size_of(id) else panic("it's defined"))
    choices.push(if rng.below(2) == 0 { :whole(id) } else { :trimmed(id, shown.start, shown.end) })
  }

  song.append(List.filled_by(3, _ => choices[1 + rng.below(choices.size - 1)]))
  song.discard_unused()
  song
}

// This item is the root's, and no edit reaches it or what follows it.
const fence = -1

fn fence_in(song: Numbers) -> Int { song.flatten().find(fence) else panic("it's never edited") }

// Makes an edit that goes by positions alone, so that a seed gives the same one in two songs.
fn edit_before_fence(edit song: Numbers, seed: Int, scope: Scope) {
  var rng = random.new(u64(seed))
  size = fence_in(song)
  Range { start, end } = any_range(edit rng, size)
  parts = any_items(edit rng, rng.below(3))
  match rng.below(if start < size { 8 } else { 3 }) {
    0 => song.replace_passage(start, end, parts, scope)
    1 => song.move_passage(start, end, if rng.below(2) == 0 { start / 2 } else { (end + size) / 2 })
    2 => if start < end { _ = song.make_pattern(start, end) }
    3 => song.replace(start, parts, scope)
    4 => song.insert_before(start, parts, scope)
    5 => song.insert_after(start, parts, scope)
    6 => song.detach(start)
    else => if scope is :shared and song.locate(start).get(1) is some(step) {
      count = song.size_of(step.pattern) else panic("it's on the path")
      song.swap(step.pattern, song.define(any_items(edit rng, count)))
    }
  }
}

// Returns the items that a held passage would paste.
fn pasted_by(song: Numbers, held: PatternId) -> List<Int> {
  var trial = copy song
  paste(edit trial, held, song.size())
  trial.slice(song.size(), trial.size())
}

test "a held passage pastes what it would show, had it been pasted at once and left alone" (
  seed: u64,
) {
  var rng = random.new(seed)
  for _ in 0..16 {
    var song = any_song(edit rng)
    Range { start, end } = any_range(edit rng, song.size())
    song.append([:item(fence)])

    // The control has the passage after its fence, and gets the same edits.
    var control = copy song
    control.append(song.copy_passage(start, end))
    var held = hold(edit song, start, end)

    for _ in 0..12 {
      (before, step, scope) = (pasted_by(song, held), rng.below(8), Scope.all[rng.below(2)])
      match step {
        0..=1 => {
          held = merge_and_hold(edit song, held)
          control.merge_identical()
        }
        2 => {
          song.discard_unused(keep: [held])
          control.discard_unused()
        }
        3 => {
          gap = rng.below(fence_in(song) + 1)
          paste(edit song, held, gap)
          control.replace_passage(gap, gap, parts_after_fence(control), :local)
        }
        else => {
          edit_seed = rng.below(1 << 32)
          edit_before_fence(edit song, edit_seed, scope)
          edit_before_fence(edit control, edit_seed, scope)
        }
      }

      expect song.flatten() + pasted_by(song, held) == control.flatten()
      if step <= 3 or scope is :local { expect pasted_by(song, held) == before }
    }
  }
}

fn parts_after_fence(song: Numbers) -> List<Part<Int>> {
  index = song.locate(fence_in(song))[0].index
  copy (song.parts_of(root) else panic("there's always a root"))[index + 1..]
}
