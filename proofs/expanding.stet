// Proves that the ranges which `expand` puts on its stack have the items that are left to read.
// None of this is compiled.

part of arrangement

// The items of a stack of ranges, from the top down.
spec fn Arrangement.stacked_items(self, stack: [(PatternId, Range)]) -> [T] {
  (id, range) = stack.last() else return []
  @items_within(id, range) + @stacked_items(stack[..stack.size - 1])
}

// The rest of a range goes on the stack, unless it's empty.
proof fn rest_is_stacked<T: Owned + Copy>(
  song: Arrangement<T>,
  id: PatternId,
  rest: Range,
  before: [(PatternId, Range)],
  after: [(PatternId, Range)],
) {
  require song.has_range(id, rest)
  require after == if rest.start < rest.end { before + [(id, rest)] } else { before }
  claim identical(
    song.stacked_items(after),
    song.items_of(id)[rest.start..rest.end] + song.stacked_items(before),
  )
}

// What a placement shows of a range, from `offset` up to `end`, goes on top of that.
proof fn placement_is_stacked<T: Owned + Copy>(
  song: Arrangement<T>,
  id: PatternId,
  index: Int,
  range: Range,
  offset: Int,
  end: Int,
  before: [(PatternId, Range)],
  after: [(PatternId, Range)],
) {
  spec (pattern, items) = (song.patterns[id], song.items_of(id))
  spec inward = pattern.parts[index].skipped() - offset_in(pattern, index)
  spec top = after[after.size - 1]

  require song.patterns.has(id) and 0 <= index < pattern.parts.size and song.has_range(id, range)
  require offset_in(pattern, index) <= offset <= end <= offset_in(pattern, index + 1)
  require range.start <= offset and end <= range.end
  require after.size > 0 and after == before + [top] and pattern.parts[index].placed() == top.0
  require top.1.start == offset + inward and top.1.end == end + inward

  claim song.has_range(top.0, top.1)
  claim identical(song.stacked_items(after), items[offset..end] + song.stacked_items(before))
  claim identical(
    items[range.start..range.end],
    items[range.start..offset] + items[offset..end] + items[end..range.end],
  )

  size_is_right(song.patterns, song.ranks, top.0)
  if offset < end {
    range_in_part(song.patterns, song.ranks, id, index, offset, end)
  }
}
