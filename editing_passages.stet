// Replaces a passage of the flat sequence. passages.stet says what a passage and its holder are.

part of arrangement

// Puts parts in a passage's place, so it also cuts, inserts and pastes. A placement that's partly
// covered is trimmed to what's left. Returns the flat ranges that changed, in order.
//
// A local replacement detaches the path down to the holder, and no further. A shared one changes
// the holder wherever it's placed, and a trim that showed any of the passage shows all the new
// items. At a gap, a trim shows them only if it shows both sides.
pub fn Arrangement.replace_passage(
  edit self,
  start: Int,
  end: Int,
  take parts: List<Part<T>>,
  scope: Scope,
) -> ignorable List<Change> fails Refusal {
  spec was = old self
  spec is_passage = 0 <= start <= end <= was.flat().size
  spec does_nothing = start == end and (old parts).is_empty()

  claim if fails or does_nothing { identical(self, was) }
  claim if scope is :local {
    succeeds
      == (is_passage
        and was.can_hold(old parts)
        and was.has_room(was.path_to_holder(start, end), was.spell(old parts).size - (end - start)))
  }

  claim if succeeds and scope is :local {
    @has_one_change(was, result, start, end - start, was.spell(old parts))
      and @reads_like_off_path(was, was.path_to_holder(start, end))
  }

  claim if succeeds and scope is :local and not does_nothing {
    @is_local_replacement_of(was, was.path_to_holder(start, end), old parts)
  }

  claim if scope is :local { @spares_held(was, old parts) }
  claim if succeeds and scope is :shared and not does_nothing {
    @is_shared_replacement_of(was, was.path_to_holder(start, end), end - start, old parts)
  }

  path = @path_to_holder(start, end)
  proof path_has_the_items(@patterns, @ranks, path, end - start)
  if start == end and parts.is_empty() { return [] }

  holder = path[path.size - 1]
  splice = @splice_of_passage(holder.pattern, Range.at(holder.offset, end - start), parts)
  proof holder_places_nothing_above(@patterns, @ranks, path)
  prove every step in path {
    (placements_in(splice.new.parts, step.pattern) == 0)
      == (placements_in(old parts, step.pattern) == 0)
  }

  match scope {
    :shared => @replace_everywhere(holder.pattern, splice)
    :local => @replace_locally(path, splice, on_cycle: :detach)
  }
}

// Whether `removed` items have been replaced in the pattern at the end of a path, and nothing else
// has changed but the windows of trims.
pub spec fn Arrangement.is_shared_replacement_of(
  self,
  before: Arrangement<T>,
  path: [Step],
  removed: Int,
  new: [Part<T>],
) -> Bool {
  path.last() is some(holder)
    and is_replaced(
      before.items_of(holder.pattern),
      @items_of(holder.pattern),
      holder.offset,
      removed,
      before.spell(new),
    )
    and @only_moves_trims_outside(before, holder.pattern)
}

// Checks a caller's parts, and returns the splice that puts them in place of a holder's items.
fn Arrangement.splice_of_passage(
  self,
  holder: PatternId,
  covered: Range,
  take parts: List<Part<T>>,
) -> Splice<T> fails Refusal {
  spec size = @items_of(holder).size - (covered.end - covered.start) + @spell(old parts).size

  proved require @patterns.has(holder) and @has_range(holder, covered)
  proved require @is_holder(holder, covered.start, covered.end - covered.start)
  claim if succeeds { @can_hold(old parts) }
  claim if @can_hold(old parts) and size <= 1 << 56 { succeeds }
  claim if succeeds {
    result.change.before == covered and @is_splice_of(holder, result, old parts)
  }

  indexes = @indexes_of(holder, covered)
  before = Range { start: @patterns[holder].start_of(indexes.start), end: covered.start }
  after = Range { start: covered.end, end: @patterns[holder].start_of(indexes.end) }
  proof leftovers_lie_in_holder(self, holder, covered, indexes)

  // What's left of a partly covered placement goes back in, beside the new parts.
  (front, back) = (@parts_within(holder, before), @parts_within(holder, after))
  spec leftovers = (front, back)

  // Only importers need this: the leftovers can't be why the parts are refused, but for their size.
  proof leftovers_add_no_fault(self, holder, front, parts, back)
  new = @measure(front + parts + back)

  inserted = new.size() - before.size() - after.size()
  splice = Splice { indexes, new, change: Change.at(covered.start, covered.size(), inserted) }
  proof splice_keeps_its_leftovers(self, holder, splice, old parts, leftovers)
  splice
}
