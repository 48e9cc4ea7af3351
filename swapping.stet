// Swaps one pattern for another of the same size, wherever it's placed.

part of arrangement

// Makes each placement of the old pattern into the same placement of the new one, in used and
// unused patterns alike. Returns the flat range of each occurrence that shows any items, in order.
pub fn Arrangement.swap(
  edit self,
  old_pattern: PatternId,
  new_pattern: PatternId,
) -> ignorable List<Change> fails Refusal {
  (old_size, new_size) = (@known_size(old_pattern), @known_size(new_pattern))
  if old_pattern == root or new_pattern == root { fail :root_swapped }
  if old_size != new_size { fail :different_sizes(old_size, new_size) }
  if old_pattern == new_pattern { return [] }

  containers = @links.containers(old_pattern)
  if containers.has(new_pattern) { fail :cycle(new_pattern) }
  changes = @occurrences(old_pattern, containers)

  for id in containers { @patterns[id].swap(old_pattern, new_pattern) }
  @links.swap(old_pattern, new_pattern)
  @ranks = proof_only(:lifted(@ranks, containers.keys()))
  changes
}

// Returns a change for what each occurrence of a pattern shows. A shared edit's plan won't do here,
// since it would widen a trim that shows some of the pattern to show all of it.
fn Arrangement.occurrences(self, inner: PatternId, containers: Set<PatternId>) -> List<Change> {
  size = @patterns[inner].size()
  var ripple = Ripple.new(inner, Change.at(0, size, size), @ranks)
  for id in @links.children_first(containers, @ranks) {
    if id != inner { ripple.record(id, spans_in_place(@patterns[id], ripple)) }
  }

  ripple.changes(root, Change.at(0, @size(), @size()))
}

// Returns a span for each placement that shows a change, given that no change moves any item.
fn spans_in_place<T: Owned>(pattern: Pattern<T>, ripple: Ripple) -> List<Span> {
  var spans = List<Span>()
  for index, part in pattern.parts {
    inner = part.placed() else continue
    if ripple.growth(inner) is none { continue }

    (extent, skipped) = (pattern.extent_of(index), part.skipped())
    lead = ripple.lead(inner, Change.at(skipped, extent.size(), extent.size()))
    if lead < extent.size() {
      spans.push(Span {
        extent: Change { before: extent, after: extent },
        lead,
        source: Source { pattern: inner, skipped_before: skipped, skipped_after: skipped },
      })
    }
  }

  spans
}
