// What each refusal says, and which is given when a call has more than one fault.

import arrangement { Part, Range, Refusal, Scope, root }
import ./helpers { change, doubled, riff_and_four, snapshot }

fn message(refusal: Refusal) -> Text { "{refusal}" }

test message {
  :unknown_pattern(root)                      => "there's no pattern 0"
  :no_such_position(-1)                       => "there's no item at position -1"
  :no_such_range(Range { start: 2, end: 1 })  => "there's no range from 2 to 1"
  :bad_trim(root, Range { start: 0, end: 3 }) => "pattern 0 has no range from 0 to 3"
  :cycle(root)                                => "pattern 0 would contain itself"
  :root_placed                                => "the root can't be placed in a pattern"
  :too_long                                   => "a pattern can't have more than 2^56 items"
  :gap_in_passage(1)                          => "the gap 1 is inside the passage that's being moved"
  :empty_passage                              => "a pattern can't be made of an empty passage"
  :root_swapped                               => "the root can't be swapped with another pattern"
  :different_sizes(7, 3)                      => "a pattern of size 7 can't be swapped for one of size 3"
}

test "a move, a new pattern and a swap each have a refusal of their own" {
  var (song, riff) = riff_and_four()
  expect song.move_passage(0, 3, 1) fails :gap_in_passage(1)
  expect song.make_pattern(2, 2) fails :empty_passage
  expect song.swap(root, riff) fails :root_swapped
}

test "an edit with two faults is refused for the one that its scope checks first" {
  var (song, riff) = riff_and_four()
  longest = doubled(edit song, song.define([:item(0)]), 56)
  before = snapshot(song)

  parts: List<Part<Int>> = [:whole(riff), :trimmed(longest, 3, 1 << 56)]
  expect song.replace(1, parts, :local) fails :too_long
  expect song.replace(1, parts, :shared) fails :cycle(_)
  for scope in Scope.all {
    expect song.insert_before(4, [:whole(root)], scope) fails :no_such_position(4)
    expect song.insert_after(4, [:whole(root)], scope) fails :no_such_position(4)
  }

  expect snapshot(song) == before
}

test "a swap of the root for a discarded pattern is refused as an unknown pattern" {
  var (song, riff) = riff_and_four()
  other = song.define(arrangement.items([7, 8, 9]))
  song.append([:whole(other)])
  song.swap(riff, other)
  expect song.swap(other, riff) == [change((0, 3), (0, 3)), change((4, 7), (4, 7))]
  expect song.flatten() == [1, 2, 3, 4, 1, 2, 3]

  song.discard_unused()
  expect song.swap(root, other) fails :unknown_pattern(_)
}
