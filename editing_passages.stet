// Edits a passage of the flat sequence. passages.stet says what a passage and its holder are.

part of arrangement

// Puts parts in a passage's place, so it also cuts, inserts and pastes. A placement that's partly
// covered is trimmed to what's left. Returns the flat ranges that changed, in order.
//
// A local replacement detaches the path down to the holder, and no further. A shared one changes
// the holder wherever it's placed, and a trim that showed any of the passage shows all the new
// items. At a gap, a trim shows them only if it shows both sides.
pub fn Arrangement.replace_passage(
  edit self,
  start: Int,
  end: Int,
  take parts: List<Part<T>>,
  scope: Scope,
) -> ignorable List<Change> fails Refusal {
  path = @path_to_holder(Range { start, end })
  if start == end and parts.is_empty() { return [] }

  holder = path[path.size - 1]
  splice = @splice_of_passage(holder.pattern, Range.at(holder.offset, end - start), parts)
  if scope is :shared { return @replace_everywhere(holder.pattern, splice) }

  change = Change.at(start, end - start, splice.change.after.size())
  @check_growth(path, change.growth())
  @replace_locally(path, @in_place_length(path, splice.new), splice)
  if change.is_empty() { [] } else { [change] }
}

// Checks a caller's parts, and returns the splice that puts them in place of a holder's items.
fn Arrangement.splice_of_passage(
  self,
  holder: PatternId,
  covered: Range,
  take parts: List<Part<T>>,
) -> Splice<T> fails Refusal {
  pattern = @patterns[holder]
  indexes = pattern.indexes_of(covered)
  before = Range { start: pattern.start_of(indexes.start), end: covered.start }
  after = Range { start: covered.end, end: pattern.start_of(indexes.end) }
  new = @measure(pattern.parts_within(before) + parts + pattern.parts_within(after))
  inserted = new.size() - before.size() - after.size()
  Splice { indexes, new, change: Change.at(covered.start, covered.size(), inserted) }
}

// Returns how many patterns on a path come before the first that's shared, or that `new` places.
fn Arrangement.in_place_length(self, path: [Step], new: Pattern<T>) -> Size {
  unshared = @unshared_length(path)
  placed = Set.of(new.parts.filter_map(part => part.placed()))
  path[..unshared].find_where(step => placed.has(step.pattern)) else unshared
}
