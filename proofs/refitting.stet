// Proves that carrying out a shared edit's plan leaves every pattern measured. None of this is
// compiled.

part of arrangement

// Whether one part will have its size, once it's refitted and its pattern has grown.
spec fn Arrangement.is_right_refit(
  self,
  pattern: Pattern<T>,
  index: Int,
  refits: [Refit],
  ripple: Ripple,
) -> Bool {
  part = pattern.parts.get(index) else return true
  will_have_size(
    part,
    offset_in(pattern, index + 1) - offset_in(pattern, index),
    shift_at(refits, index),
    growth_at(refits, index),
    if part.placed() is some(inner) { size_in(@patterns, inner) + ripple.gain(inner) } else { 0 },
  )
}

spec fn Arrangement.are_right_refits(self, id: PatternId, refits: [Refit], ripple: Ripple) -> Bool {
  pattern = @patterns.get(id) else return false
  are_in_order(refits, pattern.parts.size)
    and growth_before(refits, pattern.parts.size) == ripple.gain(id)
    and every index in 0..pattern.parts.size { @is_right_refit(pattern, index, refits, ripple) }
}

// Whether the refits are right for a pattern's first `count` parts, and are for no others.
spec fn Arrangement.are_right_refits_before(
  self,
  pattern: Pattern<T>,
  count: Int,
  refits: [Refit],
  ripple: Ripple,
) -> Bool {
  are_in_order(refits, count)
    and every index in 0..count { @is_right_refit(pattern, index, refits, ripple) }
}

// Whether the spans lie within a pattern's first `count` parts, which gain this many items, and
// there are none unless the ripple has reached one of its children.
spec fn Arrangement.are_sound_spans_before(
  self,
  id: PatternId,
  count: Int,
  spans: [Span],
  ripple: Ripple,
  gained: Int,
) -> Bool {
  pattern = @patterns.get(id) else return false
  end = offset_in(pattern, count)
  are_apart(spans)
    and drift_after(spans, spans.size) == gained
    and end + gained >= 0
    and (every span in spans {
      ripple.can_have(id, span)
        and span.extent.before.end <= end
        and span.extent.after.end <= end + gained
    })
    and (spans.is_empty() or any child: PatternId {
      placements(@patterns, id, child) > 0 and not ripple.spans_of(child).is_empty()
    })
}

// Whether the refits are right, and the ripple has only reached the edited pattern and higher ones
// that have been given their refits.
spec fn Arrangement.is_planned(
  self,
  edited: PatternId,
  refits: Map<PatternId, List<Refit>>,
  ripple: Ripple,
) -> Bool {
  (every id: PatternId {
    if refits.get(id) is some(moves) { @are_right_refits(id, moves, ripple) }
  })
    and every id: PatternId {
      id == edited
        or ripple.spans_of(id).is_empty()
        or (refits.has(id) and @ranks.of(id) > @ranks.of(edited))
    }
}

proof fn refits_stay_right<T: Owned + Copy>(
  song: Arrangement<T>,
  id: PatternId,
  refits: [Refit],
  before: Ripple,
  after: Ripple,
  added: PatternId,
) {
  require song.patterns.has(id) and placements(song.patterns, id, added) == 0
  require every index in 0..song.patterns[id].parts.size {
    song.is_right_refit(song.patterns[id], index, refits, before)
  }

  require every other: PatternId {
    other == added or after.spans_of(other) == before.spans_of(other)
  }

  claim every index in 0..song.patterns[id].parts.size {
    song.is_right_refit(song.patterns[id], index, refits, after)
  }
}

// Adding a pattern to the ripple makes no difference to the refits of those that don't place it.
proof fn all_refits_stay_right<T: Owned + Copy>(
  song: Arrangement<T>,
  refits: Map<PatternId, List<Refit>>,
  before: Ripple,
  after: Ripple,
  added: PatternId,
) {
  require every id: PatternId {
    if refits.get(id) is some(moves) {
      id != added
        and placements(song.patterns, id, added) == 0
        and song.are_right_refits(id, moves, before)
    }
  }

  require every other: PatternId {
    other == added or after.spans_of(other) == before.spans_of(other)
  }

  claim every id: PatternId {
    if refits.get(id) is some(moves) { song.are_right_refits(id, moves, after) }
  }
}

// Adding the refit for one part, if its window moves, leaves the earlier parts' refits right.
proof fn one_more_refit<T: Owned + Copy>(
  song: Arrangement<T>,
  pattern: Pattern<T>,
  index: Int,
  earlier: [Refit],
  refits: [Refit],
  ripple: Ripple,
  window: Change,
) {
  spec shift = window.after.start - window.before.start
  spec growth = window.after.end - window.before.end - shift

  require 0 <= index and song.are_right_refits_before(pattern, index, earlier, ripple)
  require if window.after == window.before {
    refits == earlier
  } else {
    refits.last() is some(last)
      and refits == earlier + [last]
      and last.index == index
      and last.shift == shift
      and last.growth == growth
  }

  claim every i in 0..index { song.is_right_refit(pattern, i, refits, ripple) }
  claim shift_at(refits, index) == shift and growth_at(refits, index) == growth
}

// In a list that has children first, nothing before a pattern is that pattern, or places it.
proof fn comes_before_its_parents<T: Owned + Copy>(
  song: Arrangement<T>,
  ids: Set<PatternId>,
  order: [PatternId],
  at: Int,
) {
  require song.links.has_children_first(ids, order) and 0 <= at < order.size
  require every id: PatternId {
    order.count_of(id) == if ids.has(id) { 1 } else { 0 }
  }

  claim ids.has(order[at]) and not order[..at].has(order[at])
  claim every other: PatternId {
    if order[..at].has(other) { placements(song.patterns, other, order[at]) == 0 }
  }
}

// Whether `after` has the patterns that result from a splice and its plan.
spec fn Arrangement.is_carried_out(
  self,
  after: Patterns<T>,
  plan: Plan,
  edited: PatternId,
  indexes: Range,
  new: Pattern<T>,
) -> Bool {
  every id: PatternId {
    if id == edited {
      @patterns.has(id)
        and after.has(id)
        and is_spliced(@patterns[id], after[id], indexes.start, indexes.end, new)
    } else if plan.refits.get(id) is some(moves) {
      @patterns.has(id) and after.has(id) and is_refitted(@patterns[id], after[id], moves)
    } else {
      identical(after.get(id), @patterns.get(id))
    }
  }
}

proof fn plan_keeps_sizes<T: Owned + Copy>(
  song: Arrangement<T>,
  after: Patterns<T>,
  plan: Plan,
  edited: PatternId,
  indexes: Range,
  new: Pattern<T>,
) {
  spec before = song.patterns
  spec ripple = plan.ripple

  require song.is_planned(edited, plan.refits, ripple)
    and song.is_carried_out(after, plan, edited, indexes, new)
  require is_measured(new, before) and before.has(edited)
  require ripple.gain(edited)
    == offset_in(new, new.ends.size)
      - offset_in(before[edited], indexes.end)
      + offset_in(before[edited], indexes.start)
  require every child: PatternId {
    if placements_in(new.parts, child) > 0 { child != edited and not plan.refits.has(child) }
  }

  require every parent: PatternId {
    every child: PatternId {
      if placements(before, parent, child) > 0 and (child == edited or plan.refits.has(child)) {
        parent == edited or plan.refits.has(parent)
      }
    }
  }

  claim are_measured(after)

  prove every id: PatternId { size_in(after, id) == size_in(before, id) + ripple.gain(id) }

  prove every id: PatternId {
    if after.get(id) is some(pattern) { is_measured(pattern, after) }
  } by {
    prove is_measured(before[id], before)
    if id == edited {
      still_measured(before[id], before, after)
      still_measured(new, before, after)
    } else if plan.refits.get(id) is some(moves) {
      prove every index, part in after[id].parts {
        has_size(part, offset_in(after[id], index + 1) - offset_in(after[id], index), after)
      } by {
        prove song.is_right_refit(before[id], index, moves, ripple)
      }
    } else {
      still_measured(before[id], before, after)
    }
  }
}

// A refit changes nothing but the windows of trims.
proof fn plan_only_moves_trims<T: Owned + Copy>(
  song: Arrangement<T>,
  after: Patterns<T>,
  plan: Plan,
  edited: PatternId,
  indexes: Range,
  new: Pattern<T>,
) {
  require song.is_carried_out(after, plan, edited, indexes, new)
  claim every id: PatternId {
    if id != edited and after.has(id) {
      differs_only_in_trims(song.patterns[id].parts, after[id].parts)
    }
  }
}

// None of the edited pattern's children contains it, so they all read as they did.
proof fn edited_pattern_is_spelled<T: Owned + Copy>(
  song: Arrangement<T>,
  after: Patterns<T>,
  ranks: Ranks,
  containers: Set<PatternId>,
  edited: PatternId,
) {
  spec before = song.patterns

  require song.links.are_containers_of(containers, edited)
    and song.links.has_parents_in(containers.keys())
  require is_ranked(after, ranks) and after.has(edited)
  require every id: PatternId {
    containers.has(id) or identical(after.get(id), before.get(id))
  }

  require every child: PatternId {
    if placements(after, edited, child) > 0 {
      placements(before, edited, child) > 0 or not containers.has(child)
    }
  }

  claim identical(items_in(after, ranks, edited), song.spell(after[edited].parts))

  others_read_alike(before, song.ranks, after, ranks, containers.keys())
  prove every part in after[edited].parts {
    if part.placed() is some(child) { before.has(child) and not containers.has(child) }
  } by {
    if part.placed() is some(child) {
      if containers.has(child) {
        container_ranks_above(song.links, song.ranks, containers, edited, child)
      }
    }
  }

  parts_read_alike(before, song.ranks, after, ranks, after[edited].parts)
  items_are_spelled(after, ranks, edited)
}

proof fn container_ranks_above(
  links: Links,
  ranks: Ranks,
  containers: Set<PatternId>,
  inner: PatternId,
  id: PatternId,
) {
  require links.is_ranked_by(ranks)
    and links.are_containers_of(containers, inner)
    and containers.has(id)
  decreases ranks.of(id)
  claim ranks.of(id) >= ranks.of(inner)

  if containers.keys().first_where(child => links.count(id, child) > 0) is some(child) {
    container_ranks_above(links, ranks, containers, inner, child)
  }
}

// The containers that the index finds are just those that the parts lead to.
proof fn containers_are_right<T: Owned + Copy>(
  song: Arrangement<T>,
  containers: Set<PatternId>,
  inner: PatternId,
  id: PatternId,
) {
  require containers.has(inner)
    and song.links.are_containers_of(containers, inner)
    and song.links.has_parents_in(containers.keys())
  decreases song.ranks.of(id)
  claim containers.has(id) == contains(song.patterns, song.ranks, id, inner)

  prove every child: PatternId {
    if placements(song.patterns, id, child) > 0 {
      containers.has(child) == contains(song.patterns, song.ranks, child, inner)
    }
  } by {
    containers_are_right(song, containers, inner, child)
  }
}
