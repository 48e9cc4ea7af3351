// Makes a splice at the end of one path, and copies the patterns that the path shares.

part of arrangement

// What a local edit does if its new parts place a pattern that it would change in place, and that
// would so come to contain itself. An item's edit refuses. A passage's detaches that pattern too,
// since it's fine for a copy to contain its original.
type OnCycle = refuse | detach

// Every local edit ends here, whether it's of an item or a passage. Returns the flat range that
// changed, if any did.
fn Arrangement.replace_locally(
  edit self,
  take path: List<Step>,
  take splice: Splice<T>,
  on_cycle: OnCycle,
) -> List<Change> fails Refusal {
  spec was = old self
  spec new = (old splice).new.parts
  spec holder = (old path)[(old path).size - 1].pattern
  spec added = added_by(old @patterns, old @ranks, holder, old splice)

  proved require leads_to_splice(@patterns, path, splice)
    and puts_in(@patterns, @ranks, path[path.size - 1].pattern, splice, added)

  claim succeeds
    == (was.has_room(old path, growth_of(old splice))
      and (on_cycle is :detach or was.makes_no_cycle(old path, new)))
  claim if fails { identical(self, was) }
  claim if succeeds {
    @has_one_change(was, result, (old path)[0].offset, removed_by(old splice), added)
  }

  claim if succeeds { @is_local_replacement_of(was, old path, new) }
  claim if succeeds and on_cycle is :refuse { @is_local_edit_of(was, old path) }
  claim @reads_like_off_path(was, old path) and @spares_held(was, new)

  // The checks come before the detaching, so that a refused edit leaves no copies behind.
  proof path_has_the_items(@patterns, @ranks, path, removed_by(splice))
  change = Change.at(path[0].offset, splice.change.before.size(), splice.change.after.size())
  @check_growth(path, change.growth())
  in_place = @in_place_length(path, splice.new, on_cycle)

  _ = @detach_path(edit path, in_place)
  proof splice_suits_copy(was, holder, self, path[path.size - 1].pattern, splice, added)
  prove leads_down(@patterns, path, removed_by(splice))
  @replace_along(path, splice)
  prove @is_copied_below(was, old path, in_place, new)
  if change.is_empty() { [] } else { [change] }
}

// Checks that each pattern on a path has room for this many more items.
fn Arrangement.check_growth(self, path: [Step], growth: Int) fails Refusal {
  claim succeeds == every step in path { 0 <= @items_of(step.pattern).size + growth <= 1 << 56 }

  for step in path {
    proof size_is_right(@patterns, @ranks, step.pattern)
    _ = checked_size(@patterns[step.pattern].size() + growth)
  }
}

// Returns how many patterns on a path come before the first that's shared, or that `new` places.
fn Arrangement.in_place_length(self, path: [Step], new: Pattern<T>, on_cycle: OnCycle) -> Size
    fails Refusal {
  proved require is_path(@patterns, path) and can_be_placed(new.parts, @patterns)
  claim succeeds == (on_cycle is :detach or @makes_no_cycle(path, new.parts))
  claim if succeeds { result > 0 and @can_edit_in_place(path, result, new.parts) }
  claim if succeeds { not @can_edit_in_place(path, result + 1, new.parts) }
  claim if succeeds and on_cycle is :refuse { not is_unshared(@patterns, path, result + 1) }

  unshared = path[..@unshared_length(path)]

  // Most edits place nothing, and this spares them a Set.
  if new.parts.all(part => part is :item(_)) { return unshared.size }

  match on_cycle {
    :refuse => {
      in_place = Set.of(unshared.map(step => step.pattern))
      if new.first_placed(inner => in_place.has(inner)) is some(inner) { fail :cycle(inner) }
      unshared.size
    }
    :detach => {
      placed = Set.of(new.parts.filter_map(part => part.placed()))
      prove every id: PatternId { placed.has(id) == (placements_in(new.parts, id) > 0) }
      unshared.find_where(step => placed.has(step.pattern)) else unshared.size
    }
  }
}

// Each pattern on the path has one placement, so no other part needs a look.
fn Arrangement.replace_along(edit self, path: [Step], take splice: Splice<T>) {
  spec added = added_by(old @patterns, old @ranks, path[path.size - 1].pattern, old splice)

  proved require is_ready_to_edit(@patterns, path, splice)
    and puts_in(@patterns, @ranks, path[path.size - 1].pattern, splice, added)
  claim @patterns.size == old @patterns.size
  claim is_edited_along(old @patterns, @patterns, path, old splice)
  claim @reads_like_off_path(old self, path)
  claim @spares_held(old self, (old splice).new.parts)
  claim is_replaced((old self).flat(), @flat(), path[0].offset, removed_by(old splice), added)

  growth = splice.change.growth()
  holder = path[path.size - 1]
  spec (before, ranks) = (@patterns, @ranks)
  spec containers = path.map(step => step.pattern)
  proof path_has_all_containers(self, path, splice)

  replace_parts(edit @patterns, edit @links, holder.pattern, splice.indexes, take splice.new)
  grow_placements(edit @patterns, path[..path.size - 1], growth)
  @ranks = proof_only(:lifted(@ranks, containers))
  prove is_ranked(@patterns, @ranks)
  proof {
    local_edit_keeps_sizes(before, @patterns, path, old splice)
    local_edit_spares_others(before, ranks, @patterns, @ranks, path, old splice)
    local_edit_replaces_the_items(before, ranks, @patterns, @ranks, path, old splice, added, 0)
  }
}

fn grow_placements<T: Owned>(edit patterns: Patterns<T>, steps: [Step], growth: Int) {
  proved require every at, step in steps {
    patterns.get(step.pattern) is some(pattern)
      and 0 <= step.index < pattern.parts.size
      and pattern.ends.size == pattern.parts.size
      and every earlier in 0..at { steps[earlier].pattern != step.pattern }
  }

  claim patterns.size == old patterns.size
  claim every step in steps {
    patterns.has(step.pattern)
      and is_grown((old patterns)[step.pattern], patterns[step.pattern], step.index, growth)
  }

  claim every id: PatternId {
    is_on(steps, id) or identical(patterns.get(id), (old patterns).get(id))
  }

  claim every parent: PatternId {
    every child: PatternId {
      placements(patterns, parent, child) == placements(old patterns, parent, child)
    }
  }

  for at, step in steps {
    invariant every done in steps[..at] {
      patterns.has(done.pattern)
        and is_grown((old patterns)[done.pattern], patterns[done.pattern], done.index, growth)
    }

    invariant every id: PatternId {
      is_on(steps[..at], id) or identical(patterns.get(id), (old patterns).get(id))
    }

    invariant every parent: PatternId {
      every child: PatternId {
        placements(patterns, parent, child) == placements(old patterns, parent, child)
      }
    }

    patterns[step.pattern].refit([Refit { index: step.index, shift: 0, growth }])
  }
}

// Whether each pattern on a path could have this many more items.
pub spec fn Arrangement.has_room(self, path: [Step], growth: Int) -> Bool {
  every step in path { @items_of(step.pattern).size + growth <= 1 << 56 }
}

// Whether these parts place none of the patterns on a path that come before the first shared one.
spec fn Arrangement.makes_no_cycle(self, path: [Step], parts: [Part<T>]) -> Bool {
  every level, step in path {
    if is_unshared(@patterns, path, level + 1) { placements_in(parts, step.pattern) == 0 }
  }
}

// Whether these parts can go at the end of a path, in place of `removed` items, without making a
// pattern too long or putting one inside itself.
pub spec fn Arrangement.allows_local_edit(
  self,
  path: [Step],
  parts: [Part<T>],
  removed: Int,
) -> Bool {
  @can_hold(parts)
    and @has_room(path, @spell(parts).size - removed)
    and @makes_no_cycle(path, parts)
}

// Whether the flat sequence is as it was, except that `removed` items at `start` have been replaced
// by the new ones, and `changes` reports just that.
pub spec fn Arrangement.has_one_change(
  self,
  before: Arrangement<T>,
  changes: [Change],
  start: Int,
  removed: Int,
  new: [T],
) -> Bool {
  was = before.flat()
  0 <= start <= start + removed <= was.size
    and identical(@flat(), was[..start] + new + was[start + removed..])
    and changes.size == (if removed + new.size == 0 { 0 } else { 1 })
    and every change in changes {
      change.before.start == start
        and change.before.end == start + removed
        and change.after.start == start
        and change.after.end == start + new.size
    }
}

// Whether there's one new pattern for each on the path from the first that's shared, or that the
// new parts place, and only the patterns above that one have changed.
pub spec fn Arrangement.is_local_replacement_of(
  self,
  before: Arrangement<T>,
  path: [Step],
  new: [Part<T>],
) -> Bool {
  any length in 1..=path.size { @is_copied_below(before, path, length, new) }
}

// The same, where only sharing calls for a copy.
pub spec fn Arrangement.is_local_edit_of(self, before: Arrangement<T>, path: [Step]) -> Bool {
  @is_local_replacement_of(before, path, [])
}

// The same, given how many patterns were changed in place.
spec fn Arrangement.is_copied_below(
  self,
  before: Arrangement<T>,
  path: [Step],
  length: Int,
  new: [Part<T>],
) -> Bool {
  before.can_edit_in_place(path, length, new)
    and not before.can_edit_in_place(path, length + 1, new)
    and @patterns.size == before.patterns.size + path.size - length
    and is_same_off_path(before.patterns, @patterns, path[..length])
}

spec fn Arrangement.can_edit_in_place(self, path: [Step], length: Int, new: [Part<T>]) -> Bool {
  0 <= length
    and is_unshared(@patterns, path, length)
    and every step in path[..length] { placements_in(new, step.pattern) == 0 }
}

// Whether every pattern that `before` has, apart from those on a path, spells out the same items.
pub spec fn Arrangement.reads_like_off_path(self, before: Arrangement<T>, path: [Step]) -> Bool {
  every id: PatternId {
    if before.patterns.has(id) and not is_on(path, id) {
      identical(@items_of(id), before.items_of(id))
    }
  }
}

// Whether a pattern can serve as a held passage, since it isn't the root and nothing places it.
pub spec fn Arrangement.is_held(self, id: PatternId) -> Bool { is_unplaced(@patterns, id) }

// Whether each held passage that the new parts don't place is still held, with the same items.
pub spec fn Arrangement.spares_held(self, before: Arrangement<T>, new: [Part<T>]) -> Bool {
  every id: PatternId {
    if before.is_held(id) and placements_in(new, id) == 0 {
      @is_held(id) and identical(@items_of(id), before.items_of(id))
    }
  }
}
