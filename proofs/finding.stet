// Proves that a swap's ripple touches just the occurrences of the old pattern. None of this is
// compiled.

part of arrangement

// Whether a ripple touches just those of a pattern's items that are in an occurrence of `inner`.
spec fn Arrangement.is_traced(self, ripple: Ripple, id: PatternId, inner: PatternId) -> Bool {
  every offset: Int {
    ripple.touches(id, offset) == is_in_occurrence(@patterns, @ranks, id, offset, inner)
  }
}

// Whether one of a pattern's first `count` parts shows a changed item at this offset.
spec fn shows_change<T: Owned>(
  pattern: Pattern<T>,
  count: Int,
  ripple: Ripple,
  offset: Int,
) -> Bool {
  any index, part in pattern.parts {
    index < count
      and offset_in(pattern, index) <= offset < offset_in(pattern, index + 1)
      and part.placed() is some(child)
      and ripple.touches(child, offset - offset_in(pattern, index) + part.skipped())
  }
}

// A pattern that doesn't contain `inner` has no occurrence of it.
proof fn only_containers_have_occurrences<T: Owned + Copy>(
  song: Arrangement<T>,
  containers: Set<PatternId>,
  inner: PatternId,
  id: PatternId,
  offset: Int,
) {
  require containers.has(inner) and song.links.has_parents_in(containers.keys())
  require not containers.has(id)
  decreases song.ranks.of(id)
  claim not is_in_occurrence(song.patterns, song.ranks, id, offset, inner)

  pattern = song.patterns.get(id) else return
  prove every index, part in pattern.parts {
    if offset_in(pattern, index) <= offset < offset_in(pattern, index + 1)
        and part.placed() is some(child) {
      not is_in_occurrence(
        song.patterns,
        song.ranks,
        child,
        offset - offset_in(pattern, index) + part.skipped(),
        inner,
      )
    }
  } by {
    if part.placed() is some(child) {
      prove placements(song.patterns, id, child) > 0
      prove is_measured(pattern, song.patterns)
      only_containers_have_occurrences(
        song,
        containers,
        inner,
        child,
        offset - offset_in(pattern, index) + part.skipped(),
      )
    }
  }
}

// If each of a pattern's children is traced, its parts show a change just in the occurrences.
proof fn parts_show_the_occurrences<T: Owned + Copy>(
  song: Arrangement<T>,
  ripple: Ripple,
  id: PatternId,
  inner: PatternId,
  offset: Int,
) {
  spec pattern = song.patterns[id]

  require song.patterns.has(id) and id != inner
  require every child: PatternId {
    if placements(song.patterns, id, child) > 0 { song.is_traced(ripple, child, inner) }
  }

  claim shows_change(pattern, pattern.parts.size, ripple, offset)
    == is_in_occurrence(song.patterns, song.ranks, id, offset, inner)
}
