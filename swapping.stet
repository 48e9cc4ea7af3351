// Swaps one pattern for another of the same size, wherever it's placed.

part of arrangement

// Makes each placement of the old pattern into the same placement of the new one, in used and
// unused patterns alike. Returns the flat range of each occurrence that shows any items, in order.
pub fn Arrangement.swap(
  edit self,
  old_pattern: PatternId,
  new_pattern: PatternId,
) -> ignorable List<Change> fails Refusal {
  spec was = old self

  claim succeeds == was.allows_swap(old_pattern, new_pattern)
  claim if fails or old_pattern == new_pattern { identical(self, was) }
  claim if succeeds {
    are_swapped(was.patterns, @patterns, old_pattern, new_pattern)
  }

  claim every id: PatternId { @items_of(id).size == was.items_of(id).size } by {
    size_is_right(was.patterns, was.ranks, id)
    size_is_right(@patterns, @ranks, id)
  }

  claim if succeeds {
    every position in 0..was.flat().size {
      is_reported(result, position) or identical(@flat().get(position), was.flat().get(position))
    }
  }

  claim if succeeds and old_pattern == new_pattern { result.is_empty() }
  claim if succeeds and old_pattern != new_pattern { was.has_occurrences_at(result, old_pattern) }

  (old_size, new_size) = (@known_size(old_pattern), @known_size(new_pattern))
  if old_pattern == root or new_pattern == root { fail :root_swapped }
  if old_size != new_size { fail :different_sizes(old_size, new_size) }
  if old_pattern == new_pattern { return [] }

  containers = @links.containers(old_pattern)
  proof containers_are_right(self, containers, old_pattern, new_pattern)
  if containers.has(new_pattern) { fail :cycle(new_pattern) }
  changes = @occurrences(old_pattern, containers)

  swap_in_all(edit @patterns, containers, old_pattern, new_pattern)
  @links.swap(old_pattern, new_pattern)
  @ranks = proof_only(:lifted(@ranks, containers.keys()))
  proof swap_moves_placements(was.patterns, @patterns, old_pattern, new_pattern)
  proof swap_keeps_sizes(was.patterns, @patterns, old_pattern, new_pattern)
  prove is_ranked(@patterns, @ranks)
  proof swap_spares_the_unreported(was, self, old_pattern, new_pattern, changes)
  changes
}

// Whether both patterns can be placed and have the same size, and swapping makes no cycle.
pub spec fn Arrangement.allows_swap(self, old_pattern: PatternId, new_pattern: PatternId) -> Bool {
  @can_place(:whole(old_pattern))
    and @can_place(:whole(new_pattern))
    and @items_of(old_pattern).size == @items_of(new_pattern).size
    and (old_pattern == new_pattern or not contains(@patterns, @ranks, new_pattern, old_pattern))
}

// Whether the changes are in order, and have just the flat positions that show `inner`.
pub spec fn Arrangement.has_occurrences_at(self, changes: [Change], inner: PatternId) -> Bool {
  lie_in_place(changes, 0, @flat().size) and every position in 0..@flat().size {
    is_reported(changes, position) == is_in_occurrence(@patterns, @ranks, root, position, inner)
  }
}

fn swap_in_all<T: Owned + Copy>(
  edit patterns: Patterns<T>,
  containers: Set<PatternId>,
  old_pattern: PatternId,
  new_pattern: PatternId,
) {
  proved require every id: PatternId {
    if placements(patterns, id, old_pattern) > 0 { containers.has(id) }
  }

  claim are_swapped(old patterns, patterns, old_pattern, new_pattern)

  for container in containers {
    invariant every id: PatternId {
      if containers.has(id) and not _rest.has(id) {
        patterns.has(id)
          and (old patterns).has(id)
          and is_swapped((old patterns)[id], patterns[id], old_pattern, new_pattern)
      } else {
        identical(patterns.get(id), (old patterns).get(id))
      }
    }

    patterns[container].swap(old_pattern, new_pattern)
  }
}

// Returns a change for what each occurrence of a pattern shows. A shared edit's plan won't do here,
// since it would widen a trim that shows some of the pattern to show all of it.
fn Arrangement.occurrences(self, inner: PatternId, containers: Set<PatternId>) -> List<Change> {
  proved require containers.has(inner) and @links.has_parents_in(containers.keys())
  proved require @links.are_containers_of(containers, inner)
  claim @has_occurrences_at(result, inner)

  size = @patterns[inner].size()
  var ripple = Ripple.new(inner, Change.at(0, size, size), @ranks)
  proof no_other_has_occurrences(self, containers, inner)
  order = @links.children_first(containers, @ranks)
  for at, id in order {
    invariant ripple.is_still() and ripple.ranks == @ranks
    invariant every other: PatternId {
      if other != inner and not order[..at].has(other) { ripple.spans_of(other).is_empty() }
    }

    invariant every other: PatternId {
      if other == inner or order[..at].has(other) or not containers.has(other) {
        @is_traced(ripple, other, inner)
      }
    }

    if id == inner { continue }
    proof comes_before_its_parents(self, containers, order, at)
    prove @patterns.has(id) and @are_children_traced(ripple, id, inner)
    spans = @spans_in_place(id, ripple)
    spec (before, recorded) = (ripple, spans)
    ripple.record(id, spans)
    proof recording_adds_touches(before, ripple, id, recorded)
    proof parts_show_the_occurrences(self, before, id, inner)
    prove @is_traced(ripple, id, inner)
  }

  ripple.changes(root, Change.at(0, @size(), @size()))
}

// Returns a span for each placement that shows a change, given that no change moves any item.
fn Arrangement.spans_in_place(self, id: PatternId, ripple: Ripple) -> List<Span> {
  proved require ripple.is_still() and ripple.ranks == @ranks
  claim are_in_place(result) and every span in result { ripple.has_source_below(id, span) }
  claim every offset: Int {
    ripple.shows_through(result, offset)
      == shows_change(@patterns[id], @patterns[id].parts.size, ripple, offset)
  }

  pattern = @patterns[id]
  var spans = List<Span>()
  for index, part in pattern.parts {
    invariant are_in_place(spans) and every span in spans {
      ripple.has_source_below(id, span) and span.extent.before.end <= offset_in(pattern, index)
    }

    invariant every offset: Int {
      ripple.shows_through(spans, offset) == shows_change(pattern, index, ripple, offset)
    }

    proof part_has_its_size(pattern, @patterns, index)
    inner = part.placed() else continue
    prove placements(@patterns, id, inner) > 0
    if ripple.growth(inner) is none { continue }

    (extent, skipped) = (pattern.extent_of(index), part.skipped())
    lead = ripple.lead(inner, Change.at(skipped, extent.size(), extent.size()))
    if lead < extent.size() {
      spans.push(Span {
        extent: Change { before: extent, after: extent },
        lead,
        source: Source { pattern: inner, skipped_before: skipped, skipped_after: skipped },
      })
    }
  }

  spans
}
