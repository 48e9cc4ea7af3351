// Swaps one pattern for another of the same size, wherever it's placed.

part of arrangement

// Makes each placement of the old pattern into the same placement of the new one, in used and
// unused patterns alike. Returns the flat range of each occurrence that shows any items, in order.
pub fn Arrangement.swap(
  edit self,
  old_pattern: PatternId,
  new_pattern: PatternId,
) -> ignorable List<Change> fails Refusal {
  spec was = old self

  claim succeeds == was.allows_swap(old_pattern, new_pattern)
  claim if fails or old_pattern == new_pattern { identical(self, was) }
  claim if succeeds {
    are_swapped(was.patterns, @patterns, old_pattern, new_pattern)
  }

  claim every id: PatternId { @items_of(id).size == was.items_of(id).size } by {
    size_is_right(was.patterns, was.ranks, id)
    size_is_right(@patterns, @ranks, id)
  }

  (old_size, new_size) = (@known_size(old_pattern), @known_size(new_pattern))
  if old_pattern == root or new_pattern == root { fail :root_swapped }
  if old_size != new_size { fail :different_sizes(old_size, new_size) }
  if old_pattern == new_pattern { return [] }

  containers = @links.containers(old_pattern)
  proof containers_are_right(self, containers, old_pattern, new_pattern)
  if containers.has(new_pattern) { fail :cycle(new_pattern) }
  changes = @occurrences(old_pattern, containers)

  swap_in_all(edit @patterns, containers, old_pattern, new_pattern)
  @links.swap(old_pattern, new_pattern)
  @ranks = proof_only(:lifted(@ranks, containers.keys()))
  proof swap_moves_placements(was.patterns, @patterns, old_pattern, new_pattern)
  proof swap_keeps_sizes(was.patterns, @patterns, old_pattern, new_pattern)
  prove is_ranked(@patterns, @ranks)
  changes
}

// Whether both patterns can be placed and have the same size, and swapping makes no cycle.
pub spec fn Arrangement.allows_swap(self, old_pattern: PatternId, new_pattern: PatternId) -> Bool {
  @can_place(:whole(old_pattern))
    and @can_place(:whole(new_pattern))
    and @items_of(old_pattern).size == @items_of(new_pattern).size
    and (old_pattern == new_pattern or not contains(@patterns, @ranks, new_pattern, old_pattern))
}

fn swap_in_all<T: Owned + Copy>(
  edit patterns: Patterns<T>,
  containers: Set<PatternId>,
  old_pattern: PatternId,
  new_pattern: PatternId,
) {
  proved require every id: PatternId {
    if placements(patterns, id, old_pattern) > 0 { containers.has(id) }
  }

  claim are_swapped(old patterns, patterns, old_pattern, new_pattern)

  for container in containers {
    invariant every id: PatternId {
      if containers.has(id) and not _rest.has(id) {
        patterns.has(id)
          and (old patterns).has(id)
          and is_swapped((old patterns)[id], patterns[id], old_pattern, new_pattern)
      } else {
        identical(patterns.get(id), (old patterns).get(id))
      }
    }

    patterns[container].swap(old_pattern, new_pattern)
  }
}

// Returns a change for what each occurrence of a pattern shows. A shared edit's plan won't do here,
// since it would widen a trim that shows some of the pattern to show all of it.
fn Arrangement.occurrences(self, inner: PatternId, containers: Set<PatternId>) -> List<Change> {
  proved require @links.has_parents_in(containers.keys())

  size = @patterns[inner].size()
  var ripple = Ripple.new(inner, Change.at(0, size, size), @ranks)
  for id in @links.children_first(containers, @ranks) {
    if id != inner { ripple.record(id, spans_in_place(@patterns[id], ripple)) }
  }

  ripple.changes(root, Change.at(0, @size(), @size()))
}

// Returns a span for each placement that shows a change, given that no change moves any item.
fn spans_in_place<T: Owned>(pattern: Pattern<T>, ripple: Ripple) -> List<Span> {
  var spans = List<Span>()
  for index, part in pattern.parts {
    inner = part.placed() else continue
    if ripple.growth(inner) is none { continue }

    (extent, skipped) = (pattern.extent_of(index), part.skipped())
    lead = ripple.lead(inner, Change.at(skipped, extent.size(), extent.size()))
    if lead < extent.size() {
      spans.push(Span {
        extent: Change { before: extent, after: extent },
        lead,
        source: Source { pattern: inner, skipped_before: skipped, skipped_after: skipped },
      })
    }
  }

  spans
}
