// Proves that the parts which are cut from a range of a pattern spell out that range. None of this
// is compiled.

part of arrangement

// Whether these are the indexes of the parts from the one that shows a range's first item to the
// one that shows its last.
spec fn are_indexes_of<T: Owned>(pattern: Pattern<T>, range: Range, indexes: Range) -> Bool {
  (first, past) = (indexes.start, indexes.end)
  0 <= first <= past <= pattern.parts.size
    and offset_in(pattern, first) <= range.start
    and (first == pattern.parts.size or range.start < offset_in(pattern, first + 1))
    and if range.start == range.end {
      first == past
    } else {
      first < past and offset_in(pattern, past - 1) < range.end <= offset_in(pattern, past)
    }
}

// Whether a range lies within one part, and is only empty if that part is.
spec fn Arrangement.is_in_part(self, id: PatternId, index: Int, range: Range) -> Bool {
  pattern = @patterns.get(id) else return false
  (from, to) = (offset_in(pattern, index), offset_in(pattern, index + 1))
  0 <= index < pattern.parts.size
    and @has_range(id, range)
    and from <= range.start
    and range.end <= to
    and (range.start < range.end or from == to)
}

// Each of a range's parts ends after the range starts, and starts before it ends.
proof fn part_meets_range<T: Owned + Copy>(
  song: Arrangement<T>,
  id: PatternId,
  range: Range,
  indexes: Range,
  index: Int,
) {
  spec pattern = song.patterns[id]

  require song.patterns.has(id) and are_indexes_of(song.patterns[id], range, indexes)
  require indexes.start <= index < indexes.end

  claim range.start < offset_in(pattern, index + 1) and offset_in(pattern, index) < range.end
  claim offset_in(pattern, index) <= offset_in(pattern, index + 1)

  offsets_rise(pattern, song.patterns, indexes.start + 1, index + 1)
  offsets_rise(pattern, song.patterns, index, indexes.end - 1)
}

// A part that's wholly covered, or else is trimmed to what's covered, spells out just that.
proof fn cut_part_is_spelled<T: Owned + Copy>(
  song: Arrangement<T>,
  id: PatternId,
  index: Int,
  covered: Range,
  cut: Part<T>,
) {
  spec pattern = song.patterns[id]
  spec part = pattern.parts[index]
  spec inward = part.skipped() - offset_in(pattern, index)

  require song.is_in_part(id, index, covered)
  require if covered.start == offset_in(pattern, index)
      and covered.end == offset_in(pattern, index + 1) {
    identical(cut, part)
  } else {
    cut is :trimmed(inner, start, end)
      and part.placed() == inner
      and start == covered.start + inward
      and end == covered.end + inward
  }

  claim identical(song.spell([cut]), song.items_of(id)[covered.start..covered.end])
  claim song.are_parts_from(id, [cut])

  split_at_part(song.patterns, song.ranks, id, index)
  part_has_its_size(pattern, song.patterns, index)
  if part.placed() is some(child) { prove placements(song.patterns, id, child) > 0 }

  // What's covered of a placement is a range of its pattern's items.
  proof {
    if covered.start < covered.end {
      range_in_part(song.patterns, song.ranks, id, index, covered.start, covered.end)
    }

    if part.placed() is some(child) { size_is_right(song.patterns, song.ranks, child) }
  }

  // Only importers need this: a whole part spells out what lies between its neighbors' items.
  proof {
    spelled_alone(song.patterns, song.ranks, cut)
    (front, back) = (song.spell(pattern.parts[..index]), song.spell(pattern.parts[index + 1..]))
    just_the_middle(song.items_of(id), front, part_items(song.patterns, song.ranks, part), back)
  }
}

proof fn ranges_are_joined<T: Owned + Copy>(
  song: Arrangement<T>,
  id: PatternId,
  parts: [Part<T>],
  last: Part<T>,
  start: Int,
  covered: Range,
) {
  spec items = song.items_of(id)

  require song.has_range(id, covered) and 0 <= start <= covered.start
  require identical(song.spell(parts), items[start..covered.start])
  require identical(song.spell([last]), items[covered.start..covered.end])

  claim identical(song.spell(parts + [last]), items[start..covered.end])

  // Only importers need this: joining two lists of parts joins their items.
  proof {
    spelled_in_turn(song.patterns, song.ranks, parts, [last])
    prove identical(
      song.spell(parts + [last]),
      items[start..covered.start] + items[covered.start..covered.end],
    )
  }
}
