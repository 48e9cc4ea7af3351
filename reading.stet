// Reads the flat sequence, and the patterns that it's made of.

part of arrangement

// The flat sequence that the placements spell out. The claims are stated in terms of this.
pub spec fn Arrangement.flat(self) -> [T] { @items_of(root) }

// The items that a pattern spells out.
pub spec fn Arrangement.items_of(self, id: PatternId) -> [T] { items_in(@patterns, @ranks, id) }

// The items that some parts would show, if they were in a pattern.
pub spec fn Arrangement.spell(self, parts: [Part<T>]) -> [T] { spelled(@patterns, @ranks, parts) }

// Whether every pattern that `before` has is still here, and spells out the same items.
pub spec fn Arrangement.reads_like(self, before: Arrangement<T>) -> Bool {
  every id: PatternId {
    if before.patterns.has(id) {
      @patterns.has(id) and identical(@items_of(id), before.items_of(id))
    }
  }
}

// Returns the number of items in the flat sequence.
pub fn Arrangement.size(self) -> Size {
  claim result == @flat().size by { size_is_right(@patterns, @ranks, root) }

  @patterns[root].size()
}

// Returns the item at a flat position, or none if there's no such position.
pub fn Arrangement.get(self, position: Int) -> T? {
  claim identical(result, @flat().get(position))

  if not 0 <= position < @size() { return none }

  var id = root, offset = position
  loop {
    invariant offset >= 0 and identical(@items_of(id).get(offset), @flat().get(position))

    pattern = @patterns[id]
    index = pattern.index_at(offset)
    proof if index < pattern.parts.size {
      range_in_part(@patterns, @ranks, id, index, offset, offset + 1)
    }

    match pattern.parts[index] {
      :item(item) => return item
      :whole(inner) | :trimmed(inner, _, _) => id = inner
    }

    offset = pattern.inner_offset(index, offset)
  }
}

// Returns the whole flat sequence.
pub fn Arrangement.flatten(self) -> List<T> {
  claim identical(result, @flat())

  @expand(root, Range { start: 0, end: @size() })
}

// Returns the items from `start` up to `end`, in the flat sequence or in another pattern.
pub fn Arrangement.slice(self, start: Int, end: Int, pattern: PatternId = root) -> List<T>
    fails Refusal {
  claim succeeds == (@patterns.has(pattern) and 0 <= start <= end <= @items_of(pattern).size)
  claim if succeeds { identical(result, @items_of(pattern)[start..end]) }

  range = Range { start, end }
  if not range.fits(@known_size(pattern)) { fail :no_such_range(range) }
  @expand(pattern, range)
}

// One pattern on the way to an item. The item is at `offset` among the pattern's items, and the
// part at `index` shows it.
pub data Step { pattern: PatternId, index: Int, offset: Int }

// Returns the path to a flat position, from the root to the pattern that holds the item itself.
pub fn Arrangement.locate(self, position: Int) -> List<Step> fails Refusal {
  claim succeeds == (0 <= position < @flat().size)
  claim if succeeds {
    is_path(@patterns, result) and leads_to(@patterns, result, position)
  }

  claim if succeeds {
    holder = result[result.size - 1]
    identical(@patterns[holder.pattern].parts[holder.index], :item(@flat()[position]))
  }

  if not 0 <= position < @size() { fail :no_such_position(position) }

  var path = List<Step>(), id = root, offset = position
  loop {
    invariant every step in path { @ranks.of(step.pattern) > @ranks.of(id) }
    invariant offset >= 0 and every step in path { shows_all(@patterns, step, 1) }

    // This compares ranges of one item, since `get` isn't proved for stored functions.
    invariant offset < @items_of(id).size
      and identical(@items_of(id)[offset..offset + 1], @flat()[position..position + 1])
    invariant offset
      == if path.last() is some(above) { offset_below(@patterns, above) } else { position }
    invariant every level, step in path {
      step.offset == if level == 0 { position } else { offset_below(@patterns, path[level - 1]) }
    }

    pattern = @patterns[id]
    index = pattern.index_at(offset)
    path.push(Step { pattern: id, index, offset })
    prove is_measured(pattern, @patterns)
    proof if index < pattern.parts.size {
      range_in_part(@patterns, @ranks, id, index, offset, offset + 1)
    }

    id = pattern.parts[index].placed() else return path
    prove placements(@patterns, path[path.size - 1].pattern, id) > 0
    offset = pattern.inner_offset(index, offset)
  }
}

// Returns every pattern, including the root, with each one after all those that it places.
pub fn Arrangement.all_patterns(self) -> List<PatternId> {
  claim every id: PatternId {
    result.count_of(id) == if @patterns.has(id) { 1 } else { 0 }
  }

  claim every at, id in result {
    every child: PatternId {
      if placements(@patterns, id, child) > 0 { result[..at].has(child) }
    }
  }

  @links.children_first(Set.of(@patterns.keys()), @ranks)
}

// Returns the number of patterns, including the root and any that are unused.
pub fn Arrangement.pattern_count(self) -> Size { @patterns.size }

// Returns the number of items in a pattern, or none if there's no such pattern.
pub fn Arrangement.size_of(self, pattern: PatternId) -> Size? {
  claim result == if @patterns.has(pattern) { @items_of(pattern).size } else { none } by {
    size_is_right(@patterns, @ranks, pattern)
  }

  @patterns.get(pattern)?.size()
}

// Returns a pattern's parts, or none if there's no such pattern.
pub fn Arrangement.parts_of(self, pattern: PatternId) -> [Part<T>]? {
  claim (result is not none) == @patterns.has(pattern)
  claim if result is some(parts) { identical(@spell(parts), @items_of(pattern)) } by {
    items_are_spelled(@patterns, @ranks, pattern)
  }

  (try @patterns.get(pattern)).parts[..]
}

fn Arrangement.known_size(self, id: PatternId) -> Size fails Refusal {
  @size_of(id) else fail :unknown_pattern(id)
}

fn Arrangement.expand(self, outermost: PatternId, whole_range: Range) -> List<T> {
  proved require @has_range(outermost, whole_range)
  claim identical(result, @items_within(outermost, whole_range))

  var found = List<T>(), pending: List<(PatternId, Range)> = [(outermost, whole_range)]
  found.reserve(whole_range.size())
  while pending.pop() is some((id, range)) {
    invariant every entry in pending { @has_range(entry.0, entry.1) }
    invariant identical(found + @stacked_items(pending), @items_within(outermost, whole_range))

    spec (earlier, later) = (found, pending)
    spec items = @items_of(id)
    pattern = @patterns[id]
    proof size_is_right(@patterns, @ranks, id)
    var offset = range.start, index = pattern.index_at(range.start)
    while offset < range.end and pattern.parts[index] is :item(item) {
      invariant range.start <= offset <= range.end
        and identical(found, earlier + items[range.start..offset])
      invariant 0 <= index and offset_in(pattern, index) <= offset
      invariant index >= pattern.parts.size
        or offset == offset_in(pattern, index)
        or offset < offset_in(pattern, index + 1)

      proof part_has_its_size(pattern, @patterns, index)
      proof range_in_part(@patterns, @ranks, id, index, offset, offset + 1)
      found.push(item)
      offset += 1
      index += 1
    }

    // The run of items has ended at a placement, which is read before the rest of the range.
    if offset < range.end and pattern.parts[index].placed() is some(inner) {
      proof part_has_its_size(pattern, @patterns, index)
      end = min(pattern.ends[index], range.end)
      if end < range.end { pending.push((id, Range { start: end, end: range.end })) }
      start = pattern.inner_offset(index, offset)
      spec below = pending
      pending.push((inner, Range { start, end: start + end - offset }))
      proof rest_is_stacked(self, id, Range { start: end, end: range.end }, later, below)
      proof placement_is_stacked(self, id, index, range, offset, end, below, pending)
    }
  }

  found
}

spec fn Arrangement.has_range(self, id: PatternId, range: Range) -> Bool {
  0 <= range.start <= range.end <= @items_of(id).size
}

spec fn Arrangement.items_within(self, id: PatternId, range: Range) -> [T] {
  if @has_range(id, range) { @items_of(id)[range.start..range.end] } else { [] }
}
