// Edits a passage of the flat sequence. passages.stet says what a passage and its holder are.

part of arrangement

// Puts parts in a passage's place, so it also cuts, inserts and pastes. A placement that's partly
// covered is trimmed to what's left. Returns the flat ranges that changed, in order.
//
// A local replacement detaches the path down to the holder, and no further. A shared one changes
// the holder wherever it's placed, and a trim that showed any of the passage shows all the new
// items. At a gap, a trim shows them only if it shows both sides.
pub fn Arrangement.replace_passage(
  edit self,
  start: Int,
  end: Int,
  take parts: List<Part<T>>,
  scope: Scope,
) -> ignorable List<Change> fails Refusal {
  path = @path_to_holder(start, end)
  if start == end and parts.is_empty() { return [] }

  holder = path[path.size - 1]
  splice = @splice_of_passage(holder.pattern, Range.at(holder.offset, end - start), parts)
  if scope is :shared { return @replace_everywhere(holder.pattern, splice) }

  change = Change.at(start, end - start, splice.change.after.size())
  @check_growth(path, change.growth())
  @replace_locally(path, @in_place_length(path, splice.new), splice, proof_only(@spell(old parts)))
  if change.is_empty() { [] } else { [change] }
}

// Takes a passage to a gap, where both are counted before the move. It's a local cut, and then a
// local insertion of the passage's parts, which stay shared. Returns both changes, in order.
pub fn Arrangement.move_passage(edit self, start: Int, end: Int, gap: Int) -> ignorable List<Change>
    fails Refusal {
  source = @path_to_holder(start, end)
  target = @path_to_holder(gap, gap)
  if start < gap < end { fail :gap_in_passage(gap) }
  if start == end or gap == start or gap == end { return [] }

  // The cut leaves the items on both sides of the gap where they are, so the path to the gap will
  // lead through the same patterns, or copies of them. Those on both paths end up the same size.
  size = end - start
  @check_growth(target[common_length(source, target)..], size)

  landing = if gap < start { gap } else { gap - size }
  {
    parts = @copy_passage(start, end)
    @replace_passage(start, end, [], :local)
    @replace_passage(landing, landing, parts, :local)
  } catch refusal {
    panic("a move that was checked has been refused: {refusal}")
  }

  cut = Change.at(start, size, 0)
  insertion = Change { before: Range.at(gap, 0), after: Range.at(landing, size) }
  if gap < start { [insertion, cut.shifted(0, size)] } else { [cut, insertion] }
}

// Returns how many patterns two paths go through together, before they part or one of them ends.
fn common_length(a: [Step], b: [Step]) -> Int {
  var length = 1
  while length < min(a.size, b.size) and a[length - 1].index == b[length - 1].index { length += 1 }
  length
}

// Puts a passage's parts into a new pattern, and places that whole in their stead, wherever the
// holder is placed. What's left of a partly covered placement stays beside it. Returns the new id.
pub fn Arrangement.make_pattern(edit self, start: Int, end: Int) -> PatternId fails Refusal {
  path = @path_to_holder(start, end)
  if start == end { fail :empty_passage }

  holder = path[path.size - 1]
  covered = Range.at(holder.offset, end - start)
  id = @define(@parts_within(holder.pattern, covered))
  splice = @splice_of_passage(holder.pattern, covered, [:whole(id)])

  // The holder's items stay where they are, so no placement of it has to be refitted.
  replace_parts(edit @patterns, edit @links, holder.pattern, splice.indexes, take splice.new)
  id
}

// Checks a caller's parts, and returns the splice that puts them in place of a holder's items.
fn Arrangement.splice_of_passage(
  self,
  holder: PatternId,
  covered: Range,
  take parts: List<Part<T>>,
) -> Splice<T> fails Refusal {
  pattern = @patterns[holder]
  indexes = @indexes_of(holder, covered)
  before = Range { start: pattern.start_of(indexes.start), end: covered.start }
  after = Range { start: covered.end, end: pattern.start_of(indexes.end) }
  new = @measure(@parts_within(holder, before) + parts + @parts_within(holder, after))
  inserted = new.size() - before.size() - after.size()
  Splice { indexes, new, change: Change.at(covered.start, covered.size(), inserted) }
}

// Returns how many patterns on a path come before the first that's shared, or that `new` places.
fn Arrangement.in_place_length(self, path: [Step], new: Pattern<T>) -> Size {
  unshared = @unshared_length(path)
  placed = Set.of(new.parts.filter_map(part => part.placed()))
  path[..unshared].find_where(step => placed.has(step.pattern)) else unshared
}
