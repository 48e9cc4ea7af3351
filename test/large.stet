// Runs each kind of call on very wide and very deep arrangements, and prints how long it took.

import arrangement { Arrangement, Part, PatternId, Refusal, root }

type Song = Arrangement<Int>

fn timed<E>(label: Str, work: fn() -> Bool fails E) fails E {
  start = Clock.monotonic()
  if not work() { panic("wrong answer from: {label}") }
  Console.print("{(Clock.monotonic() - start).ms()} ms\t{label}")
}

// The root places each of many riffs many times, and every other round is trimmed.
fn wide(riff_count: Int, placements: Int) {
  var song = Song.new()
  riffs = List.filled_by(riff_count, n => song.define(arrangement.items([n, n, n, n, n, n])))
  timed("append {placements} placements, one at a time", () => {
    for n in 0..placements {
      riff = riffs[n % riff_count]
      song.append([if n / riff_count % 2 == 0 { :whole(riff) } else { :trimmed(riff, 1, 5) }])
    }

    song.size() == placements * 5
  })

  timed("flatten", () => song.flatten().size == song.size())
  timed("get every item", () => {
    var total = 0
    for position in 0..song.size() { total += (song.get(position) else panic("it's in range")) }
    total == song.flatten().sum()
  })

  repeats = placements / riff_count
  timed("10 shared insertions", () => {
    for _ in 0..10 {
      if song.insert_after(2, [:item(0)], :shared).size != repeats { return false }
    }

    true
  })

  timed("100,000 local edits that keep the size", () => {
    for n in 1..=100_000 { song.set(n * 20, -1, :local) }
    song.flatten().count(item => item == -1) == 100_000
  })

  timed("100 local removals", () => {
    for n in 0..100 { song.remove(n * 1000, :local) }
    song.size() == placements * 5 + repeats * 10 - 100
  })

  tidy(edit song)
}

// The root holds every item itself.
fn long(size: Int) {
  var song = Song.new()
  song.append(List.filled(size, :item(0)))
  timed("set each of {size} items in one pattern", () => {
    for n in 0..size {
      song.set(n, 1, if n % 2 == 0 { :local } else { :shared })
    }

    song.flatten().sum() == size
  })
}

// One verse repeats a riff many times, and the root shows each repeat through its own trim.
fn sliced(repeats: Int) {
  var song = Song.new()
  riff = song.define([:item(0)])
  verse = song.define(List.filled(repeats, :whole(riff)))
  song.append(List.filled_by(repeats, n => :trimmed(verse, n, n + 1)))

  // This would take hours if each trim looked at the repeats that it doesn't show.
  timed("a shared edit through {repeats} trims of one pattern", () => {
    song.insert_after(0, [:item(1)], :shared).size == repeats and song.flatten().sum() == repeats
  })

  keep = song.copy_passage(0, song.size()).filter_map(part => part.placed())
  timed("discard, with one pattern named {keep.size} times", () => {
    song.discard_unused(keep).is_empty() and song.pattern_count() == 3
  })
}

// Each pattern is placed in the next, and the root places the last one twice.
fn deep(depth: Int, place: fn(PatternId, Int) -> Part<Int>) {
  var song = Song.new(), top = song.define([:item(0)])
  for level in 1..depth { top = song.define([:item(level), place(top, level)]) }
  song.append([:whole(top), :whole(top)])

  timed(
    "a shared edit, {depth} deep",
    () => song.insert_after(depth - 1, [:item(-1)], :shared).size == 2,
  )
  timed("a local edit", () => song.remove(depth, :local).size == 1)
  if song.pattern_count() != 2 * depth + 1 { panic("the whole path should have been copied") }
  song.insert_after(depth - 1, [:item(-1)], :local)
  tidy(edit song)
  if song.pattern_count() != depth + 1 { panic("the copies should have been merged") }
}

// The root places one riff many times, and each long passage covers nearly all of those.
fn wide_passages(placements: Int) {
  var song = Song.new()
  riff = song.define(arrangement.items([0, 1, 2, 3]))
  song.append(List.filled(placements, :whole(riff)))
  size = song.size()

  timed("100,000 short copies", () => {
    var parts = 0
    for n in 0..100_000 { parts += song.copy_passage(4 * n + 2, 4 * n + 10).size }
    parts == 300_000
  })

  timed("a shared replacement at {placements} places", () => {
    song.replace_passage(1, 3, [:item(5), :item(6)], :shared).size == placements
  })

  timed("100 short moves", () => {
    for n in 0..100 { song.move_passage(8 * n + 1, 8 * n + 3, size - 8 * n - 2) }
    song.size() == size
  })

  flat = song.flatten()
  timed("move {placements} placements", () => song.move_passage(9, size - 9, 0).size == 2)
  timed("make a pattern of them", () => song.size_of(song.make_pattern(2, size - 2)) == size - 4)
  if song.flatten() != flat[9..size - 9] + flat[..9] + flat[size - 9..] {
    panic("the passage should have moved")
  }

  timed("cut them", () => song.replace_passage(3, size - 3, [], :local).size == 1)
}

// Each pattern is placed in the next, and the root places the last one three times.
fn deep_passages(depth: Int) {
  var song = Song.new(), top = song.define(arrangement.items([0, 0, 0]))
  for level in 1..depth { top = song.define([:whole(top), :item(level)]) }
  song.append([:whole(top), :whole(top), :whole(top)])

  timed("make a pattern, {depth} deep", () => song.size_of(song.make_pattern(0, 2)) == 2)
  timed("a shared replacement", () => song.replace_passage(1, 3, [:item(-1)], :shared).size == 3)
  timed("a move", () => song.move_passage(0, 1, depth + 2).size == 2)
  if song.pattern_count() != 3 * depth + 2 { panic("both paths should have been copied") }
}

// Swaps a riff for another and back, and then makes a shared edit of it to compare with.
fn swaps(label: Str, occurrences: Int, arrange: fn(edit Song, PatternId) fails Refusal) {
  var song = Song.new()
  (riff, other) = (song.define([:item(0), :item(0)]), song.define([:item(1), :item(1)]))
  arrange(edit song, riff)

  timed("a swap, {label}", () => song.swap(riff, other).size == occurrences)
  if song.flatten().has(0) { panic("each occurrence should have been swapped") }
  timed("swap back", () => song.swap(other, riff).size == occurrences)
  timed("a shared edit there", () => song.set(0, 2, :shared).size == occurrences)
}

fn all_swaps(width: Int, depth: Int, trimmed_depth: Int) {
  swaps("at {width} placements", width, (edit song, riff) => {
    song.append(List.filled(width, :whole(riff)))
  })

  swaps("in {width} patterns", width, (edit song, riff) => {
    for _ in 0..width { song.append([:whole(song.define([:whole(riff)]))]) }
  })

  swaps("through {width} trims of one pattern", width, (edit song, riff) => {
    verse = song.define(List.filled(width, :whole(riff)))
    song.append(List.filled_by(width, n => :trimmed(verse, 2 * n, 2 * n + 1)))
  })

  swaps("at {width} placements, {depth} deep", width, (edit song, riff) => {
    var top = song.define(List.filled(width, :whole(riff)))
    for _ in 1..depth { top = song.define([:whole(top)]) }
    song.append([:whole(top)])
  })

  swaps("under {trimmed_depth} nested trims", 1, (edit song, riff) => {
    var top = riff
    for size in 1..=trimmed_depth { top = song.define([:trimmed(top, 0, size), :item(-1)]) }
    song.append([:whole(top)])
  })
}

fn tidy(edit song: Song) {
  flat = song.flatten()
  timed("merge {song.pattern_count()} patterns", () => not song.merge_identical().is_empty())
  _ = song.define([])
  timed("discard", () => song.discard_unused().size == 1 and song.flatten() == flat)
}

fn main() {
  wide(1000, 1_000_000)
  long(1_000_000)
  sliced(500_000)
  deep(100_000, (id, _) => :whole(id))
  deep(3000, (id, size) => :trimmed(id, 0, size))
  wide_passages(1_000_000)
  deep_passages(100_000)
  all_swaps(1_000_000, 100_000, 3000)
}
