// Edits a passage of the flat sequence. passages.stet says what a passage and its holder are.

part of arrangement

// Puts parts in a passage's place, so it also cuts, inserts and pastes. A placement that's partly
// covered is trimmed to what's left. Returns the flat ranges that changed, in order.
//
// A local replacement detaches the path down to the holder, and no further. A shared one changes
// the holder wherever it's placed, and a trim that showed any of the passage shows all the new
// items. At a gap, a trim shows them only if it shows both sides.
pub fn Arrangement.replace_passage(
  edit self,
  start: Int,
  end: Int,
  take parts: List<Part<T>>,
  scope: Scope,
) -> ignorable List<Change> fails Refusal {
  spec was = old self
  spec is_passage = 0 <= start <= end <= was.flat().size
  spec does_nothing = start == end and (old parts).is_empty()

  claim if fails or does_nothing { identical(self, was) }
  claim if scope is :local {
    succeeds
      == (is_passage
        and was.can_hold(old parts)
        and was.has_room(was.path_to_holder(start, end), was.spell(old parts).size - (end - start)))
  }

  claim if succeeds and scope is :local {
    @has_one_change(was, result, start, end - start, was.spell(old parts))
      and @reads_like_off_path(was, was.path_to_holder(start, end))
  }

  claim if succeeds and scope is :local and not does_nothing {
    @is_local_replacement_of(was, was.path_to_holder(start, end), old parts)
  }

  claim if succeeds and scope is :shared and not does_nothing {
    @is_shared_replacement_of(was, was.path_to_holder(start, end), end - start, old parts)
  }

  path = @path_to_holder(start, end)
  prove every step in path { end - start <= @items_of(step.pattern).size <= 1 << 56 } by {
    size_is_right(@patterns, @ranks, step.pattern)
    offsets_rise(
      @patterns[step.pattern],
      @patterns,
      min(step.index + 1, @patterns[step.pattern].parts.size),
      @patterns[step.pattern].parts.size,
    )
  }

  if start == end and parts.is_empty() { return [] }

  holder = path[path.size - 1]
  splice = @splice_of_passage(holder.pattern, Range.at(holder.offset, end - start), parts)
  if scope is :shared { return @replace_everywhere(holder.pattern, splice) }

  change = Change.at(start, end - start, splice.change.after.size())
  @check_growth(path, change.growth())
  proof holder_places_nothing_above(@patterns, @ranks, path)
  prove every step in path {
    (placements_in(splice.new.parts, step.pattern) == 0)
      == (placements_in(old parts, step.pattern) == 0)
  }

  @replace_locally(path, @in_place_length(path, splice.new), splice)
  if change.is_empty() { [] } else { [change] }
}

// Whether each pattern on a path could have this many more items.
pub spec fn Arrangement.has_room(self, path: [Step], growth: Int) -> Bool {
  every step in path { @items_of(step.pattern).size + growth <= 1 << 56 }
}

// Whether there's one new pattern for each on the path from the first that's shared, or that the
// new parts place, and only the patterns above that one have changed.
pub spec fn Arrangement.is_local_replacement_of(
  self,
  before: Arrangement<T>,
  path: [Step],
  new: [Part<T>],
) -> Bool {
  any length in 1..=path.size {
    before.can_edit_in_place(path, length, new)
      and not before.can_edit_in_place(path, length + 1, new)
      and @patterns.size == before.patterns.size + path.size - length
      and is_same_off_path(before.patterns, @patterns, path[..length])
  }
}

spec fn Arrangement.can_edit_in_place(self, path: [Step], length: Int, new: [Part<T>]) -> Bool {
  0 <= length
    and is_unshared(@patterns, path, length)
    and every step in path[..length] { placements_in(new, step.pattern) == 0 }
}

// Whether `removed` items have been replaced in the pattern at the end of a path, and nothing else
// has changed but the windows of trims.
pub spec fn Arrangement.is_shared_replacement_of(
  self,
  before: Arrangement<T>,
  path: [Step],
  removed: Int,
  new: [Part<T>],
) -> Bool {
  path.last() is some(holder)
    and is_replaced(
      before.items_of(holder.pattern),
      @items_of(holder.pattern),
      holder.offset,
      removed,
      before.spell(new),
    )
    and @only_moves_trims_outside(before, holder.pattern)
}

// Takes a passage to a gap, where both are counted before the move. It's a local cut, and then a
// local insertion of the passage's parts, which stay shared. Returns both changes, in order.
pub fn Arrangement.move_passage(edit self, start: Int, end: Int, gap: Int) -> ignorable List<Change>
    fails Refusal {
  spec was = old self
  spec is_valid =
    0 <= start <= end <= was.flat().size and 0 <= gap <= was.flat().size and not start < gap < end
  spec does_nothing = start == end or gap == start or gap == end

  claim if fails or does_nothing { identical(self, was) }
  claim if succeeds { is_valid }
  claim if is_valid and was.has_room(was.path_to_holder(gap, gap), end - start) { succeeds }
  claim if succeeds and does_nothing { result.is_empty() }
  claim if succeeds and not does_nothing { @has_move(was, result, start, end, gap) }

  // The cut and the insertion each copy just what a local replacement does.
  claim if succeeds and not does_nothing {
    at = if gap < start { gap } else { gap - (end - start) }
    any between: Arrangement<T> {
      identical(between.flat(), was.flat()[..start] + was.flat()[end..])
        and between.is_local_replacement_of(was, was.path_to_holder(start, end), [])
        and between.path_to_holder(at, at) returns path
        and @is_local_replacement_of(between, path, was.copy_passage(start, end))
    }
  }

  source = @path_to_holder(start, end)
  target = @path_to_holder(gap, gap)
  if start < gap < end { fail :gap_in_passage(gap) }
  if start == end or gap == start or gap == end { return [] }

  // The cut leaves the items on both sides of the gap where they are, so the path to the gap will
  // lead through the same patterns, or copies of them. Those on both paths end up the same size.
  size = end - start
  @check_growth(target[common_length(source, target)..], size)

  landing = if gap < start { gap } else { gap - size }
  {
    parts = @copy_passage(start, end)
    proof holder_places_nothing_above(@patterns, @ranks, source)
    @replace_passage(start, end, [], :local)

    // The cut has changed none of the patterns that the passage's parts place.
    prove every part in parts {
      if part.placed() is some(child) { was.patterns.has(child) and not is_on(source, child) }
    }

    proof parts_read_alike(was.patterns, was.ranks, @patterns, @ranks, parts)
    @replace_passage(landing, landing, parts, :local)
  } catch refusal {
    panic("a move that was checked has been refused: {refusal}")
  }

  cut = Change.at(start, size, 0)
  insertion = Change { before: Range.at(gap, 0), after: Range.at(landing, size) }
  if gap < start { [insertion, cut.shifted(0, size)] } else { [cut, insertion] }
}

// Whether a passage has changed places with the items between it and a gap, and `changes` reports
// just that.
pub spec fn Arrangement.has_move(
  self,
  before: Arrangement<T>,
  changes: [Change],
  start: Int,
  end: Int,
  gap: Int,
) -> Bool {
  (was, size) = (before.flat(), end - start)
  [first, second] = changes else return false
  if 0 <= gap <= start <= end <= was.size {
    identical(@flat(), was[..gap] + was[start..end] + was[gap..start] + was[end..])
      and first.is_from(gap, gap, gap, gap + size)
      and second.is_from(start, end, end, end)
  } else {
    0 <= start <= end <= gap <= was.size
      and identical(@flat(), was[..start] + was[end..gap] + was[start..end] + was[gap..])
      and first.is_from(start, end, start, start)
      and second.is_from(gap, gap, gap - size, gap)
  }
}

spec fn Change.is_from(self, start: Int, end: Int, new_start: Int, new_end: Int) -> Bool {
  @before.start == start
    and @before.end == end
    and @after.start == new_start
    and @after.end == new_end
}

// Returns how many patterns two paths go through together, before they part or one of them ends.
fn common_length(a: [Step], b: [Step]) -> Int {
  var length = 1
  while length < min(a.size, b.size) and a[length - 1].index == b[length - 1].index { length += 1 }
  length
}

// Puts a passage's parts into a new pattern, and places that whole in their stead, wherever the
// holder is placed. What's left of a partly covered placement stays beside it. Returns the new id.
pub fn Arrangement.make_pattern(edit self, start: Int, end: Int) -> PatternId fails Refusal {
  spec was = old self

  claim succeeds == (0 <= start < end <= was.flat().size)
  claim if fails { identical(self, was) }
  claim @reads_like(was)
  claim if succeeds {
    not was.patterns.has(result)
      and @patterns.size == was.patterns.size + 1
      and identical(@items_of(result), was.flat()[start..end])
  }

  // Only the holder changes, and it places the new pattern.
  claim if succeeds {
    was.path_to_holder(start, end).last() is some(holder)
      and is_same_off_path(was.patterns, @patterns, [holder])
      and placements(@patterns, holder.pattern, result) == 1
  }

  path = @path_to_holder(start, end)
  if start == end { fail :empty_passage }

  holder = path[path.size - 1]
  covered = Range.at(holder.offset, end - start)
  parts = @parts_within(holder.pattern, covered)

  // These keep their order, and will all rank above the new pattern.
  spec above = @patterns.keys().filter(other => @ranks.of(other) >= @ranks.of(holder.pattern))
  prove every other: PatternId {
    above.has(other) == (@patterns.has(other) and @ranks.of(other) >= @ranks.of(holder.pattern))
  }

  prove every child: PatternId {
    if placements_in(parts, child) > 0 { placements(@patterns, holder.pattern, child) > 0 }
  }

  proof size_is_right(@patterns, @ranks, holder.pattern)
  spec taken = parts
  id = @define(parts)
  proof parts_read_alike(was.patterns, was.ranks, @patterns, @ranks, taken)
  proof items_are_spelled(@patterns, @ranks, id)
  prove placements(@patterns, holder.pattern, id) == 0
  splice = @splice_of_passage(holder.pattern, covered, [:whole(id)])
  prove @links.has_parents_in(above)
  @regroup(holder.pattern, splice, proof_only(above))
  id
}

// Makes a splice that leaves a pattern's items as they are, so no placement has to be refitted.
// `above` has that pattern and all that contain it.
fn Arrangement.regroup(
  edit self,
  id: PatternId,
  take splice: Splice<T>,
  above: ProofOnly<List<PatternId>>,
) {
  proved require can_splice(@patterns, id, splice)
    and @has_range(id, splice.change.before)
    and puts_in(@patterns, @ranks, id, splice, @items_within(id, splice.change.before))
  proved require above.has(id) and @links.has_parents_in(above)
  proved require every child: PatternId {
    if placements_in(splice.new.parts, child) > 0 {
      placements(@patterns, id, child) > 0 or not above.has(child)
    }
  }

  claim @reads_like(old self) and @patterns.size == old @patterns.size
  claim every other: PatternId {
    other == id or identical(@patterns.get(other), (old @patterns).get(other))
  }

  claim every child: PatternId {
    if placements(old @patterns, id, child) == 0 {
      placements(@patterns, id, child) == placements_in((old splice).new.parts, child)
    }
  }

  replace_parts(edit @patterns, edit @links, id, splice.indexes, take splice.new)
  @ranks = proof_only(:lifted(@ranks, above))
  prove is_ranked(@patterns, @ranks)
  proof regrouping_keeps_sizes(old @patterns, @patterns, id, old splice)
  prove identical((old self).spell(@patterns[id].parts), (old self).items_of(id))
  prove every other: PatternId {
    if (old @patterns).has(other) { identical(@items_of(other), (old self).items_of(other)) }
  } by {
    regrouping_reads_alike(old @patterns, old @ranks, @patterns, @ranks, id, other)
  }
}

// Checks a caller's parts, and returns the splice that puts them in place of a holder's items.
fn Arrangement.splice_of_passage(
  self,
  holder: PatternId,
  covered: Range,
  take parts: List<Part<T>>,
) -> Splice<T> fails Refusal {
  spec size = @items_of(holder).size - (covered.end - covered.start) + @spell(old parts).size

  proved require @patterns.has(holder) and @has_range(holder, covered)
  proved require @is_holder(holder, covered.start, covered.end - covered.start)
  claim if succeeds { @can_hold(old parts) }
  claim if @can_hold(old parts) and size <= 1 << 56 { succeeds }
  claim if succeeds {
    result.change.before == covered and can_splice(@patterns, holder, result)
  }

  claim if succeeds {
    puts_in(@patterns, @ranks, holder, result, @spell(old parts))
  }

  claim if succeeds {
    every child: PatternId {
      if placements(@patterns, holder, child) == 0 {
        placements_in(result.new.parts, child) == placements_in(old parts, child)
      }
    }
  }

  indexes = @indexes_of(holder, covered)
  proof split_at_parts(@patterns, @ranks, holder, indexes.start, indexes.end)
  proof size_is_right(@patterns, @ranks, holder)
  prove if indexes.start < @patterns[holder].parts.size {
    not is_around(@patterns, holder, indexes.start, covered.start, covered.end - covered.start)
  }

  before = Range { start: @patterns[holder].start_of(indexes.start), end: covered.start }
  after = Range { start: covered.end, end: @patterns[holder].start_of(indexes.end) }
  (front, back) = (@parts_within(holder, before), @parts_within(holder, after))
  spec all = front + parts + back
  prove identical(@spell(all), @spell(front) + @spell(parts) + @spell(back))
  prove (every part in all { @can_place(part) }) == every part in parts { @can_place(part) }
  prove every child: PatternId {
    if placements(@patterns, holder, child) == 0 {
      placements_in(all, child) == placements_in(parts, child)
    }
  } by {
    prove placements_in(front, child) == 0 and placements_in(back, child) == 0
  }

  new = @measure(front + parts + back)
  proof offset_is_right(@patterns, @ranks, new, new.parts.size)
  inserted = new.size() - before.size() - after.size()
  Splice { indexes, new, change: Change.at(covered.start, covered.size(), inserted) }
}

// Returns how many patterns on a path come before the first that's shared, or that `new` places.
fn Arrangement.in_place_length(self, path: [Step], new: Pattern<T>) -> Size {
  proved require is_path(@patterns, path) and can_be_placed(new.parts, @patterns)
  claim result > 0 and @can_edit_in_place(path, result, new.parts)
  claim not @can_edit_in_place(path, result + 1, new.parts)

  unshared = @unshared_length(path)
  placed = Set.of(new.parts.filter_map(part => part.placed()))
  prove every id: PatternId { placed.has(id) == (placements_in(new.parts, id) > 0) }
  path[..unshared].find_where(step => placed.has(step.pattern)) else unshared
}
