// Makes a splice at the end of one path, and copies the patterns that the path shares.

part of arrangement

// This comes before the detaching, so that a refused edit leaves no copies behind.
fn Arrangement.check_local(self, path: [Step], unshared: Size, new: Pattern<T>) fails Refusal {
  proved require unshared <= path.size and every step in path { @items_of(step.pattern).size > 0 }
  claim succeeds
    == ((every step in path[..unshared] { placements_in(new.parts, step.pattern) == 0 })
      and every step in path {
        @items_of(step.pattern).size + offset_in(new, new.ends.size) - 1 <= 1 << 56
      })

  @check_growth(path, new.size() - 1)

  // The rest of the path will be copied, and it's fine for a copy to contain its original.
  in_place = Set.of(path[..unshared].map(step => step.pattern))
  if new.first_placed(inner => in_place.has(inner)) is some(inner) { fail :cycle(inner) }
}

// Checks that each pattern on a path has room for this many more items.
fn Arrangement.check_growth(self, path: [Step], growth: Int) fails Refusal {
  claim succeeds == every step in path { 0 <= @items_of(step.pattern).size + growth <= 1 << 56 }

  for step in path {
    proof size_is_right(@patterns, @ranks, step.pattern)
    _ = checked_size(@patterns[step.pattern].size() + growth)
  }
}

fn Arrangement.replace_locally(
  edit self,
  take path: List<Step>,
  unshared: Size,
  take splice: Splice<T>,
) {
  spec added =
    added_by(old @patterns, old @ranks, (old path)[(old path).size - 1].pattern, old splice)

  proved require leads_to_splice(@patterns, path, splice)
    and puts_in(@patterns, @ranks, path[path.size - 1].pattern, splice, added)
  proved require unshared > 0 and is_unshared(@patterns, path, unshared)
  proved require every step in path[..unshared] {
    placements_in(splice.new.parts, step.pattern) == 0
  }

  claim @patterns.size == old @patterns.size + (old path).size - unshared
  claim is_same_off_path(old @patterns, @patterns, (old path)[..unshared])
  claim @reads_like_off_path(old self, old path)
  claim @spares_held(old self, (old splice).new.parts)
  claim is_replaced((old self).flat(), @flat(), (old path)[0].offset, removed_by(old splice), added)

  _ = @detach_path(edit path, unshared)
  proof splice_suits_twin(
    old self,
    (old path)[path.size - 1].pattern,
    self,
    path[path.size - 1].pattern,
    splice,
    added,
  )
  prove leads_down(@patterns, path, removed_by(splice))

  @replace_along(path, splice)
}

// Whether every pattern that `before` has, apart from those on a path, spells out the same items.
pub spec fn Arrangement.reads_like_off_path(self, before: Arrangement<T>, path: [Step]) -> Bool {
  every id: PatternId {
    if before.patterns.has(id) and not is_on(path, id) {
      identical(@items_of(id), before.items_of(id))
    }
  }
}

// Whether a pattern can serve as a held passage, since it isn't the root and nothing places it.
pub spec fn Arrangement.is_held(self, id: PatternId) -> Bool { is_unplaced(@patterns, id) }

// Whether each held passage that the new parts don't place is still held, with the same items.
pub spec fn Arrangement.spares_held(self, before: Arrangement<T>, new: [Part<T>]) -> Bool {
  every id: PatternId {
    if before.is_held(id) and placements_in(new, id) == 0 {
      @is_held(id) and identical(@items_of(id), before.items_of(id))
    }
  }
}

// Each pattern on the path has one placement, so no other part needs a look.
fn Arrangement.replace_along(edit self, path: [Step], take splice: Splice<T>) {
  spec added = added_by(old @patterns, old @ranks, path[path.size - 1].pattern, old splice)

  proved require is_ready_to_edit(@patterns, path, splice)
    and puts_in(@patterns, @ranks, path[path.size - 1].pattern, splice, added)
  claim @patterns.size == old @patterns.size
  claim is_edited_along(old @patterns, @patterns, path, old splice)
  claim @reads_like_off_path(old self, path)
  claim @spares_held(old self, (old splice).new.parts)
  claim is_replaced((old self).flat(), @flat(), path[0].offset, removed_by(old splice), added)

  growth = splice.change.growth()
  holder = path[path.size - 1]
  spec containers = path.map(step => step.pattern)
  prove every step in path { containers.has(step.pattern) }

  // Only the path's own placements lead into it, so it has all of the holder's containers.
  prove every level in 0..path.size {
    every parent: PatternId {
      if placements(@patterns, parent, path[level].pattern) > 0 {
        level > 0 and parent == path[level - 1].pattern
      }
    }
  }

  proof path_has_nothing_unplaced(@patterns, path)
  prove @links.has_parents_in(containers)
  prove every child: PatternId {
    if placements_in(splice.new.parts, child) > 0 { not containers.has(child) }
  }

  replace_parts(edit @patterns, edit @links, holder.pattern, splice.indexes, take splice.new)
  grow_placements(edit @patterns, path[..path.size - 1], growth)
  @ranks = proof_only(:lifted(@ranks, containers))
  proof local_edit_keeps_sizes(old @patterns, @patterns, path, old splice)
  prove is_ranked(@patterns, @ranks)
  proof {
    local_edit_spares_others(old @patterns, old @ranks, @patterns, @ranks, path, old splice)
    local_edit_replaces_the_items(
      old @patterns,
      old @ranks,
      @patterns,
      @ranks,
      path,
      old splice,
      added,
      0,
    )
  }
}

fn grow_placements<T: Owned>(edit patterns: Patterns<T>, steps: [Step], growth: Int) {
  proved require every at, step in steps {
    patterns.get(step.pattern) is some(pattern)
      and 0 <= step.index < pattern.parts.size
      and pattern.ends.size == pattern.parts.size
      and every earlier in 0..at { steps[earlier].pattern != step.pattern }
  }

  claim patterns.size == old patterns.size
  claim every step in steps {
    patterns.has(step.pattern)
      and is_grown((old patterns)[step.pattern], patterns[step.pattern], step.index, growth)
  }

  claim every id: PatternId {
    is_on(steps, id) or identical(patterns.get(id), (old patterns).get(id))
  }

  claim every parent: PatternId {
    every child: PatternId {
      placements(patterns, parent, child) == placements(old patterns, parent, child)
    }
  }

  for at, step in steps {
    invariant every done in steps[..at] {
      patterns.has(done.pattern)
        and is_grown((old patterns)[done.pattern], patterns[done.pattern], done.index, growth)
    }

    invariant every id: PatternId {
      is_on(steps[..at], id) or identical(patterns.get(id), (old patterns).get(id))
    }

    invariant every parent: PatternId {
      every child: PatternId {
        placements(patterns, parent, child) == placements(old patterns, parent, child)
      }
    }

    patterns[step.pattern].refit([Refit { index: step.index, shift: 0, growth }])
  }
}
