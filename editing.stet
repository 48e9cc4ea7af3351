// Edits the item at a flat position. Each edit returns the flat ranges that changed, in order, with
// one for each occurrence.

part of arrangement

// A shared edit changes the pattern that holds the item, and so every occurrence of the item. A
// local edit detaches this occurrence first, and changes only it.
pub type Scope = local | shared

// Replaces an item with another.
pub fn Arrangement.set(
  edit self,
  position: Int,
  take item: T,
  scope: Scope,
) -> ignorable List<Change> fails Refusal {
  claim if scope is :local { succeeds == (0 <= position < (old self).flat().size) }
  claim if succeeds and scope is :shared {
    @is_shared_edit_at(old self, (old self).locate(position), [:item(old item)])
  }

  claim if fails { identical(self, old self) }
  claim if succeeds and scope is :local {
    @has_one_change(old self, result, position, 1, [old item])
  }

  claim if succeeds and scope is :local { @is_local_edit_of(old self, (old self).locate(position)) }

  @replace(position, [:item(item)], scope)
}

// Removes an item.
pub fn Arrangement.remove(edit self, position: Int, scope: Scope) -> ignorable List<Change>
    fails Refusal {
  claim if scope is :local { succeeds == (0 <= position < (old self).flat().size) }
  claim if succeeds and scope is :shared {
    @is_shared_edit_at(old self, (old self).locate(position), [])
  }

  claim if fails { identical(self, old self) }
  claim if succeeds and scope is :local { @has_one_change(old self, result, position, 1, []) }
  claim if succeeds and scope is :local { @is_local_edit_of(old self, (old self).locate(position)) }

  @replace(position, [], scope)
}

// Inserts parts just before an item. A trimmed placement shows them if it shows that item.
pub fn Arrangement.insert_before(
  edit self,
  position: Int,
  take parts: List<Part<T>>,
  scope: Scope,
) -> ignorable List<Change> fails Refusal {
  claim if scope is :local {
    succeeds
      == (0 <= position < (old self).flat().size
        and (old self).allows_local_edit((old self).locate(position), old parts, 0))
  }

  claim if succeeds and scope is :shared {
    @is_shared_edit_at(
      old self,
      (old self).locate(position),
      old parts + [:item((old self).flat()[position])],
    )
  }

  claim if fails { identical(self, old self) }
  claim if succeeds and scope is :local {
    @has_one_change(old self, result, position, 0, (old self).spell(old parts))
  }

  claim if succeeds and scope is :local { @is_local_edit_of(old self, (old self).locate(position)) }

  changes = @replace(position, parts + [@item_part(position)], scope)
  changes.map(change => change.without_last()).filter(change => not change.is_empty())
}

// Inserts parts just after an item. A trimmed placement shows them if it shows that item.
pub fn Arrangement.insert_after(
  edit self,
  position: Int,
  take parts: List<Part<T>>,
  scope: Scope,
) -> ignorable List<Change> fails Refusal {
  claim if scope is :local {
    succeeds
      == (0 <= position < (old self).flat().size
        and (old self).allows_local_edit((old self).locate(position), old parts, 0))
  }

  claim if succeeds and scope is :shared {
    @is_shared_edit_at(
      old self,
      (old self).locate(position),
      [Part<T>.item((old self).flat()[position])] + old parts,
    )
  }

  claim if fails { identical(self, old self) }
  claim if succeeds and scope is :local {
    @has_one_change(old self, result, position + 1, 0, (old self).spell(old parts))
  }

  claim if succeeds and scope is :local { @is_local_edit_of(old self, (old self).locate(position)) }

  changes = @replace(position, [@item_part(position)].list() + parts, scope)
  changes.map(change => change.without_first()).filter(change => not change.is_empty())
}

// Replaces an item with any number of parts. A trimmed placement that showed it shows them all.
pub fn Arrangement.replace(
  edit self,
  position: Int,
  take parts: List<Part<T>>,
  scope: Scope,
) -> ignorable List<Change> fails Refusal {
  claim if scope is :local {
    succeeds
      == (0 <= position < (old self).flat().size
        and (old self).allows_local_edit((old self).locate(position), old parts, 1))
  }

  claim if succeeds and scope is :shared {
    @is_shared_edit_at(old self, (old self).locate(position), old parts)
  }

  claim if fails { identical(self, old self) }
  claim if succeeds and scope is :local {
    @has_one_change(old self, result, position, 1, (old self).spell(old parts))
  }

  claim if succeeds and scope is :local { @is_local_edit_of(old self, (old self).locate(position)) }

  path = @locate(position)
  new = @measure(parts)
  match scope {
    :shared => {
      holder = path[path.size - 1]
      @splice(holder.pattern, Range.at(holder.index, 1), new)
    }
    :local => {
      proof offset_is_right(@patterns, @ranks, new, new.parts.size)
      change = Change.at(position, 1, new.size())
      unshared = @unshared_length(path)
      prove every step in path { @items_of(step.pattern).size > 0 } by {
        range_in_part(@patterns, @ranks, step.pattern, step.index, step.offset, step.offset + 1)
      }

      @check_local(path, unshared, new)
      @replace_locally(path, unshared, new)
      [change]
    }
  }
}

// Whether these parts can go at the end of a path, in place of `removed` items, without making a
// pattern too long or putting one inside itself.
pub spec fn Arrangement.allows_local_edit(
  self,
  path: [Step],
  parts: [Part<T>],
  removed: Int,
) -> Bool {
  @can_hold(parts) and every level, step in path {
    @items_of(step.pattern).size - removed + @spell(parts).size <= 1 << 56
      and if is_unshared(@patterns, path, level + 1) { placements_in(parts, step.pattern) == 0 }
  }
}

// Whether the flat sequence is as it was, except that `removed` items at `start` have been replaced
// by the new ones, and `changes` reports just that.
pub spec fn Arrangement.has_one_change(
  self,
  before: Arrangement<T>,
  changes: [Change],
  start: Int,
  removed: Int,
  new: [T],
) -> Bool {
  was = before.flat()
  0 <= start <= start + removed <= was.size
    and identical(@flat(), was[..start] + new + was[start + removed..])
    and changes.size == (if removed + new.size == 0 { 0 } else { 1 })
    and every change in changes {
      change.before.start == start
        and change.before.end == start + removed
        and change.after.start == start
        and change.after.end == start + new.size
    }
}

// Whether there's one new pattern for each on the path from the first shared one down, and only
// the patterns above that one have changed.
pub spec fn Arrangement.is_local_edit_of(self, before: Arrangement<T>, path: [Step]) -> Bool {
  any unshared in 1..=path.size {
    is_unshared(before.patterns, path, unshared)
      and not is_unshared(before.patterns, path, unshared + 1)
      and @patterns.size == before.patterns.size + path.size - unshared
      and is_same_off_path(before.patterns, @patterns, path[..unshared])
  }
}

// Whether the item at the end of a path has been replaced in the pattern that holds it.
pub spec fn Arrangement.is_shared_edit_at(
  self,
  before: Arrangement<T>,
  path: [Step],
  new: [Part<T>],
) -> Bool {
  path.last() is some(holder)
    and @is_shared_edit_of(before, holder.pattern, holder.index, holder.index + 1, new)
}

fn Arrangement.item_part(self, position: Int) -> Part<T> fails Refusal {
  claim succeeds == (0 <= position < @flat().size)
  claim if succeeds { result is :item(item) and identical(item, @flat()[position]) }

  :item(@get(position) else fail :no_such_position(position))
}

// This comes before the detaching, so that a refused edit leaves no copies behind.
fn Arrangement.check_local(self, path: [Step], unshared: Size, new: Pattern<T>) fails Refusal {
  proved require unshared <= path.size and every step in path { @items_of(step.pattern).size > 0 }
  claim succeeds
    == ((every step in path[..unshared] { placements_in(new.parts, step.pattern) == 0 })
      and every step in path {
        @items_of(step.pattern).size + offset_in(new, new.ends.size) - 1 <= 1 << 56
      })

  for step in path {
    proof size_is_right(@patterns, @ranks, step.pattern)
    _ = checked_size(@patterns[step.pattern].size() + new.size() - 1)
  }

  // The rest of the path will be copied, and it's fine for a copy to contain its original.
  in_place = Set.of(path[..unshared].map(step => step.pattern))
  if new.first_placed(inner => in_place.has(inner)) is some(inner) { fail :cycle(inner) }
}

fn Arrangement.replace_locally(
  edit self,
  take path: List<Step>,
  unshared: Size,
  take new: Pattern<T>,
) {
  proved require is_path(@patterns, path)
    and unshared > 0
    and is_unshared(@patterns, path, unshared)
    and leads_to(@patterns, path, path[0].offset)
  proved require can_be_placed(new.parts, @patterns) and is_measured(new, @patterns)
  proved require every step in path[..unshared] { placements_in(new.parts, step.pattern) == 0 }
  claim @patterns.size == old @patterns.size + (old path).size - unshared
  claim is_same_off_path(old @patterns, @patterns, (old path)[..unshared])
  claim is_replaced(
    (old self).flat(),
    @flat(),
    (old path)[0].offset,
    (old self).spell((old new).parts),
  )

  _ = @detach_path(edit path, unshared)
  prove every part in new.parts {
    if part.placed() is some(child) { placements_in(new.parts, child) > 0 }
  }

  proof parts_read_alike(old @patterns, old @ranks, @patterns, @ranks, new.parts)
  proof still_measured(new, old @patterns, @patterns)
  @replace_along(path, new)
}

// Each pattern on the path has one placement, so no other part needs a look.
fn Arrangement.replace_along(edit self, path: [Step], take new: Pattern<T>) {
  proved require is_ready_to_edit(@patterns, path, new) and can_be_placed(new.parts, @patterns)
  claim @patterns.size == old @patterns.size
  claim is_edited_along(old @patterns, @patterns, path, old new)
  claim is_replaced((old self).flat(), @flat(), path[0].offset, (old self).spell((old new).parts))

  growth = new.size() - 1
  holder = path[path.size - 1]
  spec containers = path.map(step => step.pattern)
  prove every step in path { containers.has(step.pattern) }
  prove every level in 0..path.size {
    every parent: PatternId {
      if placements(@patterns, parent, path[level].pattern) > 0 {
        level > 0 and parent == path[level - 1].pattern
      }
    }
  }

  prove @links.has_parents_in(containers)
  prove every child: PatternId {
    if placements_in(new.parts, child) > 0 { not containers.has(child) }
  }

  replace_parts(edit @patterns, edit @links, holder.pattern, Range.at(holder.index, 1), new)
  grow_placements(edit @patterns, path[..path.size - 1], growth)
  @ranks = proof_only(:lifted(@ranks, containers))
  proof local_edit_keeps_sizes(old @patterns, @patterns, path, old new)
  prove is_ranked(@patterns, @ranks)
  proof local_edit_replaces_one_item(old @patterns, old @ranks, @patterns, @ranks, path, old new, 0)
}

fn grow_placements<T: Owned>(edit patterns: Patterns<T>, steps: [Step], growth: Int) {
  proved require every at, step in steps {
    patterns.get(step.pattern) is some(pattern)
      and 0 <= step.index < pattern.parts.size
      and pattern.ends.size == pattern.parts.size
      and every earlier in 0..at { steps[earlier].pattern != step.pattern }
  }

  claim patterns.size == old patterns.size
  claim every step in steps {
    patterns.has(step.pattern)
      and is_grown((old patterns)[step.pattern], patterns[step.pattern], step.index, growth)
  }

  claim every id: PatternId {
    is_on(steps, id) or identical(patterns.get(id), (old patterns).get(id))
  }

  claim every parent: PatternId {
    every child: PatternId {
      placements(patterns, parent, child) == placements(old patterns, parent, child)
    }
  }

  for at, step in steps {
    invariant every done in steps[..at] {
      patterns.has(done.pattern)
        and is_grown((old patterns)[done.pattern], patterns[done.pattern], done.index, growth)
    }

    invariant every id: PatternId {
      is_on(steps[..at], id) or identical(patterns.get(id), (old patterns).get(id))
    }

    invariant every parent: PatternId {
      every child: PatternId {
        placements(patterns, parent, child) == placements(old patterns, parent, child)
      }
    }

    patterns[step.pattern].refit([Refit { index: step.index, shift: 0, growth }])
  }
}
