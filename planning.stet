// Works out what a change to one pattern does to those that contain it, before anything is changed.

part of arrangement

// What a change to one pattern does to those that contain it, and to the flat sequence.
type Plan { refits: Map<PatternId, List<Refit>>, changes: List<Change>, ripple: ProofOnly<Ripple> }

fn Arrangement.plan(self, edited: PatternId, change: Change, containers: Set<PatternId>) -> Plan
    fails Refusal {
  proved require containers.has(edited) and @links.has_parents_in(containers.keys())
  proved require 0 <= change.before.start <= change.before.end <= size_in(@patterns, edited)
    and change.before.start == change.after.start <= change.after.end
  claim if succeeds {
    result.ripple.gain(edited) == change.after.end - change.before.end
  }

  claim if succeeds {
    every id: PatternId {
      result.refits.has(id) == (containers.has(id) and id != edited)
    }
  }

  claim if succeeds { @is_planned(edited, result.refits, result.ripple) }

  _ = checked_size(@patterns[edited].size() + change.growth())
  var ripple = Ripple.new(edited, change, @ranks), refits = Map<PatternId, List<Refit>>()
  order = @links.children_first(containers, @ranks)
  for at, id in order {
    // Each pattern's trims can only follow their items through a ripple that's sound so far.
    invariant ripple.is_sound(@ranks)
    invariant every other: PatternId {
      refits.has(other) == (order[..at].has(other) and other != edited)
    }

    invariant @is_planned(edited, refits, ripple)

    if id == edited { continue }
    proof comes_before_its_parents(self, containers, order, at)
    spec (before, planned) = (ripple, refits)
    refits[id] = @spread(edit ripple, id)
    proof all_refits_stay_right(self, planned, before, ripple, id)
  }

  everything = Change.at(0, @size(), @size() + (ripple.growth(root) else 0))
  Plan { refits, changes: ripple.changes(root, everything), ripple: proof_only(ripple) }
}

// Adds a pattern to a ripple that has all its children, and returns how its placements must move.
fn Arrangement.spread(self, edit ripple: Ripple, id: PatternId) -> List<Refit> fails Refusal {
  proved require ripple.is_sound(@ranks) and ripple.spans_of(id).is_empty()
  proved require every other: PatternId { ripple.reach(other) <= size_in(@patterns, other) }
  claim if succeeds {
    ripple.is_sound(@ranks) and ripple.reach(id) <= size_in(@patterns, id)
  }

  claim every other: PatternId {
    other == id or ripple.spans_of(other) == (old ripple).spans_of(other)
  }

  claim if succeeds { @are_right_refits(id, result, ripple) }
  claim ripple.spans_of(id).is_empty() or any child: PatternId {
    placements(@patterns, id, child) > 0 and not (old ripple).spans_of(child).is_empty()
  }

  pattern = @patterns[id]
  var spans = List<Span>(), refits = List<Refit>(), gained = 0
  for index, part in pattern.parts {
    invariant @are_right_refits_before(pattern, index, refits, ripple)
    invariant @are_sound_spans_before(id, index, spans, ripple, gained)
    invariant growth_before(refits, index) == gained

    proof part_has_its_size(pattern, @patterns, index)
    prove shift_at(refits, index) == 0 and growth_before(refits, index + 1) == gained
    inner = part.placed() else continue
    inner_growth = ripple.growth(inner) else continue
    prove placements(@patterns, id, inner) > 0
    proof images_stay_inside(ripple, @ranks, inner, size_in(@patterns, inner))
    start = pattern.start_of(index)
    before = Range.at(part.skipped(), pattern.ends[index] - start)
    after = if part is :whole(_) {
      Range.at(0, before.size() + inner_growth)
    } else {
      ripple.follow(inner, before)
    }

    prove 0 <= after.start <= after.end <= size_in(@patterns, inner) + inner_growth
      and ripple.is_within(inner, before, after)
    window = Change { before, after }
    spec earlier = refits
    if after != before {
      refits.push(Refit { index, shift: after.start - before.start, growth: window.growth() })
    }

    proof one_more_refit(self, pattern, index, earlier, refits, ripple, window)
    prove @is_right_refit(pattern, index, refits, ripple)

    lead = ripple.lead(inner, window)
    if not window.without_first(lead).is_empty() {
      spans.push(Span {
        extent: Change.at(start, before.size(), after.size()).shifted(0, gained),
        lead,
        source: Source { pattern: inner, skipped_before: before.start, skipped_after: after.start },
      })

      // A later placement may lose what this one gains, so only this one's end has to fit so far.
      gained += window.growth()
      _ = checked_size(pattern.ends[index] + gained)
    }
  }

  _ = checked_size(pattern.size() + gained)
  ripple.record(id, spans)
  prove placements(@patterns, id, id) == 0
  proof refits_stay_right(self, id, refits, old ripple, ripple, id)
  refits
}
