// Moves a passage, by a local cut and a local insertion.

part of arrangement

// Takes a passage to a gap, where both are counted before the move. It's a local cut, and then a
// local insertion of the passage's parts, which stay shared. Returns both changes, in order.
pub fn Arrangement.move_passage(edit self, start: Int, end: Int, gap: Int) -> ignorable List<Change>
    fails Refusal {
  spec was = old self
  spec is_valid =
    0 <= start <= end <= was.flat().size and 0 <= gap <= was.flat().size and not start < gap < end
  spec does_nothing = start == end or gap == start or gap == end

  claim if fails or does_nothing { identical(self, was) }
  claim if succeeds { is_valid }
  claim if is_valid and was.has_room(was.path_to_holder(gap, gap), end - start) { succeeds }
  claim if succeeds and does_nothing { result.is_empty() }
  claim if succeeds and not does_nothing { @has_move(was, result, start, end, gap) }
  claim @spares_held(was, [])

  // The cut and the insertion each copy just what a local replacement does.
  claim if succeeds and not does_nothing {
    at = if gap < start { gap } else { gap - (end - start) }
    any between: Arrangement<T> {
      identical(between.flat(), was.flat()[..start] + was.flat()[end..])
        and between.is_local_replacement_of(was, was.path_to_holder(start, end), [])
        and between.path_to_holder(at, at) returns path
        and @is_local_replacement_of(between, path, was.copy_passage(start, end))
    }
  }

  source = @path_to_holder(start, end)
  target = @path_to_holder(gap, gap)
  if start < gap < end { fail :gap_in_passage(gap) }
  if start == end or gap == start or gap == end { return [] }

  // The cut leaves the items on both sides of the gap where they are, so the path to the gap will
  // lead through the same patterns, or copies of them. Those on both paths end up the same size.
  size = end - start
  @check_growth(target[common_length(source, target)..], size)

  landing = if gap < start { gap } else { gap - size }
  {
    parts = @copy_passage(start, end)
    proof holder_places_nothing_above(@patterns, @ranks, source)
    @replace_passage(start, end, [], :local)

    // The cut has changed none of the patterns that the passage's parts place.
    prove every part in parts {
      if part.placed() is some(child) { was.patterns.has(child) and not is_on(source, child) }
    }

    proof parts_read_alike(was.patterns, was.ranks, @patterns, @ranks, parts)
    @replace_passage(landing, landing, parts, :local)
  } catch refusal {
    panic("a move that was checked has been refused: {refusal}")
  }

  cut = Change.at(start, size, 0)
  insertion = Change { before: Range.at(gap, 0), after: Range.at(landing, size) }
  if gap < start { [insertion, cut.shifted(0, size)] } else { [cut, insertion] }
}

// Whether a passage has changed places with the items between it and a gap, and `changes` reports
// just that.
pub spec fn Arrangement.has_move(
  self,
  before: Arrangement<T>,
  changes: [Change],
  start: Int,
  end: Int,
  gap: Int,
) -> Bool {
  (was, size) = (before.flat(), end - start)
  [first, second] = changes else return false
  if 0 <= gap <= start <= end <= was.size {
    identical(@flat(), was[..gap] + was[start..end] + was[gap..start] + was[end..])
      and first.is_from(gap, gap, gap, gap + size)
      and second.is_from(start, end, end, end)
  } else {
    0 <= start <= end <= gap <= was.size
      and identical(@flat(), was[..start] + was[end..gap] + was[start..end] + was[gap..])
      and first.is_from(start, end, start, start)
      and second.is_from(gap, gap, gap - size, gap)
  }
}

spec fn Change.is_from(self, start: Int, end: Int, new_start: Int, new_end: Int) -> Bool {
  @before.start == start
    and @before.end == end
    and @after.start == new_start
    and @after.end == new_end
}

// Returns how many patterns two paths go through together, before they part or one of them ends.
fn common_length(a: [Step], b: [Step]) -> Int {
  var length = 1
  while length < min(a.size, b.size) and a[length - 1].index == b[length - 1].index { length += 1 }
  length
}
