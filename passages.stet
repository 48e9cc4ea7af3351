// Finds the pattern that holds a passage, and the parts of it that the passage covers.
//
// A *passage* is a flat range, and an empty one is a *gap*. Its *holder* is found from the root, by
// going down into a placement while it shows all of the passage and something more, or, for a gap,
// the items on both sides.

part of arrangement

// Returns the parts that spell out a passage, to be placed elsewhere. They're the holder's own,
// except that a placement that's partly covered is trimmed to what's covered. To paste them after
// an edit, hold them as a pattern, as README.md shows.
pub fn Arrangement.copy_passage(self, start: Int, end: Int) -> List<Part<T>> fails Refusal {
  claim succeeds == (0 <= start <= end <= @flat().size)
  claim if succeeds { identical(@spell(result), @flat()[start..end]) }
  claim if succeeds {
    @path_to_holder(start, end).last() is some(holder) and @are_parts_from(holder.pattern, result)
  }

  path = @path_to_holder(start, end)
  holder = path[path.size - 1]
  @parts_within(holder.pattern, Range.at(holder.offset, end - start))
}

// Whether these parts are sound, and place nothing but what a pattern already does.
pub spec fn Arrangement.are_parts_from(self, id: PatternId, parts: [Part<T>]) -> Bool {
  every part in parts {
    @can_place(part) and if part.placed() is some(child) { placements(@patterns, id, child) > 0 }
  }
}

// Returns the path from the root to a passage's holder. Each step's offset is where the passage
// starts in that pattern.
fn Arrangement.path_to_holder(self, start: Int, end: Int) -> List<Step> fails Refusal {
  claim succeeds == (0 <= start <= end <= @flat().size)
  claim if succeeds {
    is_path(@patterns, result)
      and result[0].offset == start
      and leads_down(@patterns, result, end - start)
  }

  claim if succeeds { @shows_passage(result[result.size - 1], start, end) }
  claim if succeeds { @stops_at_holder(result, end - start) }

  passage = Range { start, end }
  if not passage.fits(@size()) { fail :no_such_range(passage) }

  var path = List<Step>(), id = root, offset = start
  loop {
    invariant every step in path { @ranks.of(step.pattern) > @ranks.of(id) }
    invariant @patterns.has(id)
      and @shows_passage(Step { pattern: id, index: 0, offset }, start, end)
    invariant every step in path {
      is_around(@patterns, step.pattern, step.index, step.offset, end - start)
    }

    invariant offset
      == if path.last() is some(above) { offset_below(@patterns, above) } else { start }
    invariant every level, step in path {
      step.offset == if level == 0 { start } else { offset_below(@patterns, path[level - 1]) }
    }

    pattern = @patterns[id]
    index = pattern.index_at(offset)
    path.push(Step { pattern: id, index, offset })
    prove is_measured(pattern, @patterns)
    prove every other in 0..pattern.parts.size {
      if is_around(@patterns, id, other, offset, end - start) { other == index }
    } by {
      if other < index { offsets_rise(pattern, @patterns, other + 1, index) }
      if other > index { offsets_rise(pattern, @patterns, index + 1, other) }
    }

    inner = pattern.parts.get(index)?.placed() else return path
    if not pattern.extent_of(index).surrounds(Range.at(offset, passage.size())) { return path }
    proof range_in_part(@patterns, @ranks, id, index, offset, offset + max(end - start, 1))
    prove placements(@patterns, id, inner) > 0
    id = inner
    offset = pattern.inner_offset(index, offset)
  }
}

// Whether a step's pattern has a passage's items, from the step's offset on.
spec fn Arrangement.shows_passage(self, step: Step, start: Int, end: Int) -> Bool {
  0 <= start <= end <= @flat().size
    and 0 <= step.offset <= @items_of(step.pattern).size - (end - start)
    and identical(
      @items_of(step.pattern)[step.offset..step.offset + end - start],
      @flat()[start..end],
    )
}

// Whether a path goes down into each placement that surrounds a passage, and into no other.
spec fn Arrangement.stops_at_holder(self, path: [Step], size: Int) -> Bool {
  every level, step in path {
    if level < path.size - 1 {
      is_around(@patterns, step.pattern, step.index, step.offset, size)
    } else {
      @is_holder(step.pattern, step.offset, size)
    }
  }
}

// Whether none of a pattern's parts surrounds the `size` items from `offset` on.
spec fn Arrangement.is_holder(self, id: PatternId, offset: Int, size: Int) -> Bool {
  @patterns.get(id) is some(pattern)
    and every index in 0..pattern.parts.size { not is_around(@patterns, id, index, offset, size) }
}

// Whether a part shows `size` items from `offset` on and something more, or both sides of a gap.
spec fn is_around<T: Owned>(
  patterns: Patterns<T>,
  id: PatternId,
  index: Int,
  offset: Int,
  size: Int,
) -> Bool {
  pattern = patterns.get(id) else return false
  (from, to) = (offset_in(pattern, index), offset_in(pattern, index + 1))
  if size == 0 {
    from < offset < to
  } else {
    from <= offset and offset + size <= to and to - from > size
  }
}

// Returns the parts that a range of a pattern covers, with each trimmed to what's covered.
fn Arrangement.parts_within(self, id: PatternId, range: Range) -> List<Part<T>> {
  proved require @patterns.has(id) and @has_range(id, range)
  claim identical(@spell(result), @items_of(id)[range.start..range.end])
  claim @are_parts_from(id, result)

  indexes = @indexes_of(id, range)
  var parts = List<Part<T>>()
  for index in indexes.start..indexes.end {
    spec reached = max(range.start, min(offset_in(@patterns[id], index), range.end))

    invariant identical(@spell(parts), @items_of(id)[range.start..reached])

    proof part_meets_range(self, id, range, indexes, index)
    covered = @patterns[id].extent_of(index).clipped(range)
    part = @part_within(id, index, covered)

    // Only importers need this: the parts so far and this one spell out both of their ranges.
    proof ranges_are_joined(self, id, parts, part, range.start, covered)
    parts.push(part)
  }

  parts
}

// Returns the indexes of the parts from the one that shows a range's first item to the one that
// shows its last. An empty range has none, and comes after any empty placements at its offset.
fn Arrangement.indexes_of(self, id: PatternId, range: Range) -> Range {
  proved require @patterns.has(id) and @has_range(id, range)
  claim are_indexes_of(@patterns[id], range, result)

  proof size_is_right(@patterns, @ranks, id)
  first = @patterns[id].index_at(range.start)
  if range.is_empty() { return Range.at(first, 0) }
  last = @patterns[id].index_at(range.end - 1)
  proof if last < first { offsets_rise(@patterns[id], @patterns, last + 1, first) }
  Range { start: first, end: last + 1 }
}

// Returns a part as it is if it's wholly covered, and otherwise trims it.
fn Arrangement.part_within(self, id: PatternId, index: Int, covered: Range) -> Part<T> {
  proved require @is_in_part(id, index, covered)
  claim identical(@spell([result]), @items_of(id)[covered.start..covered.end])
      and @are_parts_from(id, [result]) by {
    cut_part_is_spelled(self, id, index, covered, result)
  }

  pattern = @patterns[id]
  part = pattern.parts[index]
  if covered == pattern.extent_of(index) { return part }
  inner = part.placed() else panic("an item can't be partly covered")
  :trimmed(
    inner,
    pattern.inner_offset(index, covered.start),
    pattern.inner_offset(index, covered.end),
  )
}
