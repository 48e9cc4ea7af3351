// Works out what a change to one pattern does to those that contain it, before anything is changed.

part of arrangement

// What a change to one pattern does to those that contain it, and to the flat sequence.
type Plan { refits: Map<PatternId, List<Refit>>, changes: List<Change>, ripple: ProofOnly<Ripple> }

fn Arrangement.plan(self, edited: PatternId, change: Change, containers: Set<PatternId>) -> Plan
    fails Refusal {
  proved require containers.has(edited) and @links.has_parents_in(containers.keys())
  proved require 0 <= change.before.start <= change.before.end <= size_in(@patterns, edited)
    and change.before.start == change.after.start <= change.after.end
  claim if succeeds {
    result.ripple.gain(edited) == change.after.end - change.before.end
  }

  claim if succeeds {
    every id: PatternId {
      result.refits.has(id) == (containers.has(id) and id != edited)
    }
  }

  claim if succeeds { @is_planned(edited, result.refits, result.ripple) }

  _ = checked_size(@patterns[edited].size() + change.growth())
  var ripple = Ripple.new(edited, change, @ranks), refits = Map<PatternId, List<Refit>>()
  order = @links.children_first(containers, @ranks)
  for at, id in order {
    invariant ripple.is_sound(@ranks)
      and ripple.gain(edited) == change.after.end - change.before.end
    invariant every other: PatternId { ripple.reach(other) <= size_in(@patterns, other) }
    invariant every other: PatternId {
      refits.has(other) == (order[..at].has(other) and other != edited)
    }

    invariant @is_planned(edited, refits, ripple)

    if id == edited { continue }
    prove order.count_of(id) == 1 and not order[..at].has(id)
    prove every other: PatternId {
      if refits.has(other) { placements(@patterns, other, id) == 0 }
    } by {
      if order[..at].find(other) is some(earlier) { prove not order[..earlier].has(id) }
    }

    spec before = ripple
    spec planned = refits
    refits[id] = @spread(edit ripple, id)
    prove every other: PatternId {
      if planned.get(other) is some(moves) { @are_right_refits(other, moves, ripple) }
    } by {
      if planned.get(other) is some(moves) {
        refits_stay_right(self, other, moves, before, ripple, id)
      }
    }
  }

  everything = Change.at(0, @size(), @size() + (ripple.growth(root) else 0))
  Plan { refits, changes: ripple.changes(root, everything), ripple: proof_only(ripple) }
}

// Adds a pattern to a ripple that has all its children, and returns how its placements must move.
fn Arrangement.spread(self, edit ripple: Ripple, id: PatternId) -> List<Refit> fails Refusal {
  proved require ripple.is_sound(@ranks) and ripple.spans_of(id).is_empty()
  proved require every other: PatternId { ripple.reach(other) <= size_in(@patterns, other) }
  claim if succeeds {
    ripple.is_sound(@ranks) and ripple.reach(id) <= size_in(@patterns, id)
  }

  claim every other: PatternId {
    other == id or ripple.spans_of(other) == (old ripple).spans_of(other)
  }

  claim if succeeds { @are_right_refits(id, result, ripple) }
  claim ripple.spans_of(id).is_empty() or any child: PatternId {
    placements(@patterns, id, child) > 0 and not (old ripple).spans_of(child).is_empty()
  }

  pattern = @patterns[id]
  var spans = List<Span>(), refits = List<Refit>(), size = pattern.size()
  for index, part in pattern.parts {
    spec gained = size - size_in(@patterns, id)

    invariant are_in_order(refits, index) and growth_before(refits, index) == gained
    invariant every i in 0..index { @is_right_refit(pattern, i, refits, ripple) }
    invariant are_apart(spans) and drift_after(spans, spans.size) == gained
    invariant offset_in(pattern, index) + gained >= 0
    invariant every span in spans {
      ripple.can_have(id, span)
        and span.extent.before.end <= offset_in(pattern, index)
        and span.extent.after.end <= offset_in(pattern, index) + gained
    }

    invariant spans.is_empty() or any child: PatternId {
      placements(@patterns, id, child) > 0 and not ripple.spans_of(child).is_empty()
    }

    prove has_size(part, offset_in(pattern, index + 1) - offset_in(pattern, index), @patterns)
    prove shift_at(refits, index) == 0 and growth_before(refits, index + 1) == gained
    inner = part.placed() else continue
    inner_growth = ripple.growth(inner) else continue
    prove placements(@patterns, id, inner) > 0
    proof images_stay_inside(ripple, @ranks, inner, size_in(@patterns, inner))
    start = pattern.start_of(index)
    before = Range.at(part.skipped(), pattern.ends[index] - start)
    is_whole = part is :whole(_)
    after = if is_whole {
      Range.at(0, before.size() + inner_growth)
    } else {
      ripple.follow(inner, before)
    }

    prove 0 <= after.start <= after.end <= size_in(@patterns, inner) + inner_growth
      and ripple.is_within(inner, before, after)
    window = Change { before, after }
    spec earlier = refits
    if after != before {
      refits.push(Refit { index, shift: after.start - before.start, growth: window.growth() })
    }

    prove every i in 0..index {
      shift_at(refits, i) == shift_at(earlier, i) and growth_at(refits, i) == growth_at(earlier, i)
    }

    prove every i in 0..index { @is_right_refit(pattern, i, refits, ripple) } by {
      prove @is_right_refit(pattern, i, earlier, ripple)
    }

    prove shift_at(refits, index) == after.start - before.start
      and growth_at(refits, index) == after.end - after.start - before.end + before.start
    prove @is_right_refit(pattern, index, refits, ripple)

    // A window that has changed its size must show a change, so there's no need to look for one.
    if is_whole or window.growth() != 0 or ripple.shows(inner, window) {
      spans.push(Span {
        extent: Change.at(start, before.size(), after.size()).shifted(0, size - pattern.size()),
        source: Source { pattern: inner, skipped_before: before.start, skipped_after: after.start },
      })

      size = checked_size(size + window.growth())
    }
  }

  ripple.record(id, spans)
  prove placements(@patterns, id, id) == 0
  proof refits_stay_right(self, id, refits, old ripple, ripple, id)
  refits
}

// Whether one part will have its size, once it's refitted and its pattern has grown.
spec fn Arrangement.is_right_refit(
  self,
  pattern: Pattern<T>,
  index: Int,
  refits: [Refit],
  ripple: Ripple,
) -> Bool {
  part = pattern.parts.get(index) else return true
  will_have_size(
    part,
    offset_in(pattern, index + 1) - offset_in(pattern, index),
    shift_at(refits, index),
    growth_at(refits, index),
    if part.placed() is some(inner) { size_in(@patterns, inner) + ripple.gain(inner) } else { 0 },
  )
}

spec fn Arrangement.are_right_refits(self, id: PatternId, refits: [Refit], ripple: Ripple) -> Bool {
  pattern = @patterns.get(id) else return false
  are_in_order(refits, pattern.parts.size)
    and growth_before(refits, pattern.parts.size) == ripple.gain(id)
    and every index in 0..pattern.parts.size { @is_right_refit(pattern, index, refits, ripple) }
}

// Whether the refits are right, and the ripple has only reached the edited pattern and higher ones
// that have been given their refits.
spec fn Arrangement.is_planned(
  self,
  edited: PatternId,
  refits: Map<PatternId, List<Refit>>,
  ripple: Ripple,
) -> Bool {
  (every id: PatternId {
    if refits.get(id) is some(moves) { @are_right_refits(id, moves, ripple) }
  })
    and every id: PatternId {
      id == edited
        or ripple.spans_of(id).is_empty()
        or (refits.has(id) and @ranks.of(id) > @ranks.of(edited))
    }
}

proof fn refits_stay_right<T: Owned + Copy>(
  song: Arrangement<T>,
  id: PatternId,
  refits: [Refit],
  before: Ripple,
  after: Ripple,
  added: PatternId,
) {
  require song.patterns.has(id) and placements(song.patterns, id, added) == 0
  require every index in 0..song.patterns[id].parts.size {
    song.is_right_refit(song.patterns[id], index, refits, before)
  }

  require every other: PatternId {
    other == added or after.spans_of(other) == before.spans_of(other)
  }

  claim every index in 0..song.patterns[id].parts.size {
    song.is_right_refit(song.patterns[id], index, refits, after)
  }

  pattern = song.patterns[id]
  prove every index in 0..pattern.parts.size {
    song.is_right_refit(pattern, index, refits, after)
  } by {
    prove pattern.parts[index].placed() != added
    prove song.is_right_refit(pattern, index, refits, before)
  }
}

// Whether `after` has the patterns that result from a splice and its plan.
spec fn Arrangement.is_carried_out(
  self,
  after: Patterns<T>,
  plan: Plan,
  edited: PatternId,
  indexes: Range,
  new: Pattern<T>,
) -> Bool {
  every id: PatternId {
    if id == edited {
      @patterns.has(id)
        and after.has(id)
        and is_spliced(@patterns[id], after[id], indexes.start, indexes.end, new)
    } else if plan.refits.get(id) is some(moves) {
      @patterns.has(id) and after.has(id) and is_refitted(@patterns[id], after[id], moves)
    } else {
      identical(after.get(id), @patterns.get(id))
    }
  }
}

proof fn plan_keeps_sizes<T: Owned + Copy>(
  song: Arrangement<T>,
  after: Patterns<T>,
  plan: Plan,
  edited: PatternId,
  indexes: Range,
  new: Pattern<T>,
) {
  spec before = song.patterns
  spec ripple = plan.ripple

  require song.is_planned(edited, plan.refits, ripple)
    and song.is_carried_out(after, plan, edited, indexes, new)
  require is_measured(new, before) and before.has(edited)
  require ripple.gain(edited)
    == offset_in(new, new.ends.size)
      - offset_in(before[edited], indexes.end)
      + offset_in(before[edited], indexes.start)
  require every child: PatternId {
    if placements_in(new.parts, child) > 0 { child != edited and not plan.refits.has(child) }
  }

  require every parent: PatternId {
    every child: PatternId {
      if placements(before, parent, child) > 0 and (child == edited or plan.refits.has(child)) {
        parent == edited or plan.refits.has(parent)
      }
    }
  }

  claim are_measured(after)

  prove every id: PatternId { size_in(after, id) == size_in(before, id) + ripple.gain(id) } by {
    if id == edited {
      prove is_measured(before[id], before)
    } else if plan.refits.get(id) is some(moves) {
      prove song.are_right_refits(id, moves, ripple)
      prove is_measured(before[id], before)
    }
  }

  prove every id: PatternId {
    if after.get(id) is some(pattern) { is_measured(pattern, after) }
  } by {
    prove is_measured(before[id], before)
    if id == edited {
      prove every child: PatternId {
        if placements(before, id, child) > 0 { ripple.gain(child) == 0 }
      }

      still_measured(before[id], before, after)
      still_measured(new, before, after)
      spliced_is_measured(before[id], after[id], indexes.start, indexes.end, new, after)
    } else if plan.refits.get(id) is some(moves) {
      prove song.are_right_refits(id, moves, ripple)
      prove every index, part in after[id].parts {
        has_size(part, offset_in(after[id], index + 1) - offset_in(after[id], index), after)
      } by {
        prove song.is_right_refit(before[id], index, moves, ripple)
        prove has_size(
          before[id].parts[index],
          offset_in(before[id], index + 1) - offset_in(before[id], index),
          before,
        )
        prove is_moved(
          before[id].parts[index],
          part,
          shift_at(moves, index),
          growth_at(moves, index),
        )
      }
    } else {
      prove every child: PatternId {
        if placements(before, id, child) > 0 { ripple.gain(child) == 0 }
      }

      still_measured(before[id], before, after)
    }
  }
}

// None of the edited pattern's children contains it, so they all read as they did.
proof fn edited_pattern_is_spelled<T: Owned + Copy>(
  song: Arrangement<T>,
  after: Patterns<T>,
  ranks: Ranks,
  containers: Set<PatternId>,
  edited: PatternId,
) {
  spec before = song.patterns

  require song.links.are_containers_of(containers, edited)
    and song.links.has_parents_in(containers.keys())
  require is_ranked(after, ranks) and after.has(edited)
  require every id: PatternId {
    containers.has(id) or identical(after.get(id), before.get(id))
  }

  require every child: PatternId {
    if placements(after, edited, child) > 0 {
      placements(before, edited, child) > 0 or not containers.has(child)
    }
  }

  claim identical(items_in(after, ranks, edited), song.spell(after[edited].parts))

  others_read_alike(before, song.ranks, after, ranks, containers.keys())
  prove every part in after[edited].parts {
    if part.placed() is some(child) { before.has(child) and not containers.has(child) }
  } by {
    if part.placed() is some(child) {
      prove placements(after, edited, child) > 0
      if containers.has(child) {
        container_ranks_above(song.links, song.ranks, containers, edited, child)
      }
    }
  }

  parts_read_alike(before, song.ranks, after, ranks, after[edited].parts)
  items_are_spelled(after, ranks, edited)
}

proof fn container_ranks_above(
  links: Links,
  ranks: Ranks,
  containers: Set<PatternId>,
  inner: PatternId,
  id: PatternId,
) {
  require links.is_ranked_by(ranks)
    and links.are_containers_of(containers, inner)
    and containers.has(id)
  decreases ranks.of(id)
  claim ranks.of(id) >= ranks.of(inner)

  if containers.keys().first_where(child => links.count(id, child) > 0) is some(child) {
    container_ranks_above(links, ranks, containers, inner, child)
  }
}
