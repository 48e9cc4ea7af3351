// Reads the flat sequence, and the patterns that it's made of.

part of arrangement

// Returns the number of items in the flat sequence.
pub fn Arrangement.size(self) -> Size { @patterns[root].size() }

// Returns the item at a flat position, or none if there's no such position.
pub fn Arrangement.get(self, position: Int) -> T? {
  claim identical(result, if 0 <= position < @size() { @flat_item(position) } else { none })

  if not 0 <= position < @size() { return none }

  var id = root, offset = position
  loop {
    invariant identical(item_at(@patterns, @ranks, id, offset), @flat_item(position))

    pattern = @patterns[id]
    index = pattern.index_at(offset)
    prove if pattern.parts.get(index)?.placed() is some(inner) {
      placements(@patterns, id, inner) > 0
    }

    match pattern.parts[index] {
      :item(item) => return item
      :whole(inner) | :trimmed(inner, _, _) => id = inner
    }

    offset = pattern.inner_offset(index, offset)
  }
}

// Whether two arrangements have the same size, and `get` finds the same item at every position.
pub spec fn Arrangement.reads_like(self, other: Arrangement<T>) -> Bool {
  @size() == other.size()
    and every position: Int { identical(@flat_item(position), other.flat_item(position)) }
}

spec fn Arrangement.flat_item(self, position: Int) -> T? {
  item_at(@patterns, @ranks, root, position)
}

// Returns the whole flat sequence.
pub fn Arrangement.flatten(self) -> List<T> { @expand(root, Range { start: 0, end: @size() }) }

// Returns the items from `start` up to `end`, in the flat sequence or in another pattern.
pub fn Arrangement.slice(self, start: Int, end: Int, pattern: PatternId = root) -> List<T>
    fails Refusal {
  range = Range { start, end }
  if not range.fits(@known_size(pattern)) { fail :no_such_range(range) }
  @expand(pattern, range)
}

// One pattern on the way to an item. The item is at `offset` among the pattern's items, and the
// part at `index` shows it.
pub data Step { pattern: PatternId, index: Int, offset: Int }

// Returns the path to a flat position, from the root to the pattern that holds the item itself.
pub fn Arrangement.locate(self, position: Int) -> List<Step> fails Refusal {
  claim if succeeds {
    is_path(@patterns, result) and leads_to(@patterns, result, position)
  }

  if not 0 <= position < @size() { fail :no_such_position(position) }

  var path = List<Step>(), id = root, offset = position
  loop {
    invariant every step in path { @ranks.of(step.pattern) > @ranks.of(id) }
    invariant offset >= 0 and every step in path { is_shown(@patterns, step) }
    invariant offset
      == if path.last() is some(above) { offset_below(@patterns, above) } else { position }
    invariant every level, step in path {
      step.offset == if level == 0 { position } else { offset_below(@patterns, path[level - 1]) }
    }

    pattern = @patterns[id]
    index = pattern.index_at(offset)
    path.push(Step { pattern: id, index, offset })
    prove is_measured(pattern, @patterns)
    id = pattern.parts[index].placed() else return path
    prove placements(@patterns, path[path.size - 1].pattern, id) > 0
    offset = pattern.inner_offset(index, offset)
  }
}

// Returns every pattern, including the root, with each one after all those that it places.
pub fn Arrangement.all_patterns(self) -> List<PatternId> {
  claim every id: PatternId {
    result.count_of(id) == if @patterns.has(id) { 1 } else { 0 }
  }

  claim every at, id in result {
    every child: PatternId {
      if placements(@patterns, id, child) > 0 { result[..at].has(child) }
    }
  }

  @links.children_first(Set.of(@patterns.keys()), @ranks)
}

// Returns the number of patterns, including the root and any that are unused.
pub fn Arrangement.pattern_count(self) -> Size { @patterns.size }

// Returns the number of items in a pattern, or none if there's no such pattern.
pub fn Arrangement.size_of(self, pattern: PatternId) -> Size? { @patterns.get(pattern)?.size() }

// Returns a pattern's parts, or none if there's no such pattern.
pub fn Arrangement.parts_of(self, pattern: PatternId) -> [Part<T>]? {
  (try @patterns.get(pattern)).parts[..]
}

fn Arrangement.known_size(self, id: PatternId) -> Size fails Refusal {
  @size_of(id) else fail :unknown_pattern(id)
}

fn Arrangement.expand(self, outermost: PatternId, whole_range: Range) -> List<T> {
  var found = List<T>(), pending: List<(PatternId, Range)> = [(outermost, whole_range)]
  found.reserve(whole_range.size())
  while pending.pop() is some((id, range)) {
    pattern = @patterns[id]
    var offset = range.start, index = pattern.index_at(range.start)
    while offset < range.end and pattern.parts[index] is :item(item) {
      found.push(item)
      offset += 1
      index += 1
    }

    // The run of items has ended at a placement, which is read before the rest of the range.
    if offset < range.end and pattern.parts[index].placed() is some(inner) {
      end = min(pattern.ends[index], range.end)
      if end < range.end { pending.push((id, Range { start: end, end: range.end })) }
      start = pattern.inner_offset(index, offset)
      pending.push((inner, Range { start, end: start + end - offset }))
    }
  }

  found
}
