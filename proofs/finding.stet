// Proves that a swap's ripple touches just the occurrences of the old pattern. None of this is
// compiled.

part of arrangement

// Whether a ripple touches just those of a pattern's items that are in an occurrence of `inner`.
spec fn Arrangement.is_traced(self, ripple: Ripple, id: PatternId, inner: PatternId) -> Bool {
  every offset: Int {
    ripple.touches(id, offset) == is_in_occurrence(@patterns, @ranks, id, offset, inner)
  }
}

spec fn Arrangement.are_children_traced(
  self,
  ripple: Ripple,
  id: PatternId,
  inner: PatternId,
) -> Bool {
  every child: PatternId {
    if placements(@patterns, id, child) > 0 { @is_traced(ripple, child, inner) }
  }
}

// Whether one of a pattern's first `count` parts shows a changed item at this offset.
spec fn shows_change<T: Owned>(
  pattern: Pattern<T>,
  count: Int,
  ripple: Ripple,
  offset: Int,
) -> Bool {
  any index, part in pattern.parts {
    index < count
      and offset_in(pattern, index) <= offset < offset_in(pattern, index + 1)
      and part.placed() is some(child)
      and ripple.touches(child, offset - offset_in(pattern, index) + part.skipped())
  }
}

// A pattern that doesn't contain `inner` has no occurrence of it.
proof fn only_containers_have_occurrences<T: Owned + Copy>(
  song: Arrangement<T>,
  containers: Set<PatternId>,
  inner: PatternId,
  id: PatternId,
  offset: Int,
) {
  require containers.has(inner) and song.links.has_parents_in(containers.keys())
  require not containers.has(id)
  decreases song.ranks.of(id)
  claim not is_in_occurrence(song.patterns, song.ranks, id, offset, inner)

  pattern = song.patterns.get(id) else return
  prove every index, part in pattern.parts {
    if offset_in(pattern, index) <= offset < offset_in(pattern, index + 1)
        and part.placed() is some(child) {
      not is_in_occurrence(
        song.patterns,
        song.ranks,
        child,
        offset - offset_in(pattern, index) + part.skipped(),
        inner,
      )
    }
  } by {
    if part.placed() is some(child) {
      prove placements(song.patterns, id, child) > 0
      prove is_measured(pattern, song.patterns)
      only_containers_have_occurrences(
        song,
        containers,
        inner,
        child,
        offset - offset_in(pattern, index) + part.skipped(),
      )
    }
  }
}

// The same, for all such patterns.
proof fn no_other_has_occurrences<T: Owned + Copy>(
  song: Arrangement<T>,
  containers: Set<PatternId>,
  inner: PatternId,
) {
  require containers.has(inner) and song.links.has_parents_in(containers.keys())
  claim every id: PatternId {
    every offset: Int {
      if not containers.has(id) {
        not is_in_occurrence(song.patterns, song.ranks, id, offset, inner)
      }
    }
  } by {
    only_containers_have_occurrences(song, containers, inner, id, offset)
  }
}

// If each of a pattern's children is traced, its parts show a change just in the occurrences.
proof fn parts_show_the_occurrences<T: Owned + Copy>(
  song: Arrangement<T>,
  ripple: Ripple,
  id: PatternId,
  inner: PatternId,
) {
  spec pattern = song.patterns[id]

  require song.patterns.has(id) and id != inner and song.are_children_traced(ripple, id, inner)

  claim every offset: Int {
    shows_change(pattern, pattern.parts.size, ripple, offset)
      == is_in_occurrence(song.patterns, song.ranks, id, offset, inner)
  }
}

// So a swap changes no item that's outside the ranges that it reports.
proof fn swap_spares_the_unreported<T: Owned + Copy>(
  before: Arrangement<T>,
  after: Arrangement<T>,
  from: PatternId,
  to: PatternId,
  changes: [Change],
) {
  require are_swapped(before.patterns, after.patterns, from, to)
  require before.has_occurrences_at(changes, from)
  claim every position in 0..before.flat().size {
    if not is_reported(changes, position) {
      identical(after.flat().get(position), before.flat().get(position))
    }
  } by {
    swap_spares_the_rest(
      before.patterns, before.ranks, after.patterns, after.ranks, from, to, root, position,
    )
  }
}
