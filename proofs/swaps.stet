// Proves what it does to swap one pattern for another. None of this is compiled.

import ../arrangement { Part, PatternId }
import ../pattern { Pattern, Patterns }
import ./nesting { Ranks, is_ranked, placements, placements_in }
import ./sizes { are_measured, is_measured, offset_in, size_in }
import ./spelling { items_in, range_in_part }

// Whether `after` is the same part as `before`, except that it places `to` if that placed `from`.
spec fn is_swapped_part<T: Owned>(
  before: Part<T>,
  after: Part<T>,
  from: PatternId,
  to: PatternId,
) -> Bool {
  match before {
    :item(_) => identical(after, before)
    :whole(id) => identical(after, :whole(if id == from { to } else { id }))
    :trimmed(id, start, end) =>
      identical(after, :trimmed(if id == from { to } else { id }, start, end))
  }
}

pub spec fn is_swapped<T: Owned>(
  before: Pattern<T>,
  after: Pattern<T>,
  from: PatternId,
  to: PatternId,
) -> Bool {
  after.ends == before.ends
    and after.parts.size == before.parts.size
    and every index, part in before.parts { is_swapped_part(part, after.parts[index], from, to) }
}

// Whether the patterns are the same ones, and differ only in placing `to` wherever they did `from`.
pub spec fn are_swapped<T: Owned>(
  before: Patterns<T>,
  after: Patterns<T>,
  from: PatternId,
  to: PatternId,
) -> Bool {
  every id: PatternId {
    after.has(id) == before.has(id)
      and if before.has(id) { is_swapped(before[id], after[id], from, to) }
  }
}

pub proof fn swap_moves_placements<T: Owned>(
  before: Patterns<T>,
  after: Patterns<T>,
  from: PatternId,
  to: PatternId,
) {
  require are_swapped(before, after, from, to) and from != to
  claim every parent: PatternId {
    every child: PatternId {
      placements(after, parent, child)
        == (if child == from { 0 } else { placements(before, parent, child) })
          + if child == to { placements(before, parent, from) } else { 0 }
    }
  } by {
    if before.has(parent) {
      swap_moves_parts(before[parent].parts, after[parent].parts, from, to, child)
    }
  }
}

proof fn swap_moves_parts<T: Owned>(
  before: [Part<T>],
  after: [Part<T>],
  from: PatternId,
  to: PatternId,
  child: PatternId,
) {
  require from != to and after.size == before.size
  require every index, part in before { is_swapped_part(part, after[index], from, to) }
  decreases before.size
  claim placements_in(after, child)
    == (if child == from { 0 } else { placements_in(before, child) })
      + if child == to { placements_in(before, from) } else { 0 }

  if before.size > 0 {
    swap_moves_parts(before[..before.size - 1], after[..after.size - 1], from, to, child)
  }
}

pub proof fn swap_keeps_sizes<T: Owned>(
  before: Patterns<T>,
  after: Patterns<T>,
  from: PatternId,
  to: PatternId,
) {
  require are_swapped(before, after, from, to) and are_measured(before)
  require size_in(before, from) == size_in(before, to)
  claim every id: PatternId { size_in(after, id) == size_in(before, id) }
  claim are_measured(after)
}

// Whether one of a pattern's items is in an occurrence of `inner`. The ranks are only here to show
// that the recursion ends.
pub spec fn is_in_occurrence<T: Owned>(
  patterns: Patterns<T>,
  ranks: Ranks,
  id: PatternId,
  offset: Int,
  inner: PatternId,
) -> Bool {
  opaque

  decreases ranks.of(id)

  if id == inner { return 0 <= offset < size_in(patterns, id) }
  pattern = patterns.get(id) else return false
  any index, part in pattern.parts {
    offset_in(pattern, index) <= offset < offset_in(pattern, index + 1)
      and part.placed() is some(child)
      and ranks.of(child) < ranks.of(id)
      and is_in_occurrence(
        patterns,
        ranks,
        child,
        offset - offset_in(pattern, index) + part.skipped(),
        inner,
      )
  }
}

// A swap changes no item that's outside the occurrences of the old pattern.
pub proof fn swap_spares_the_rest<T: Owned + Copy>(
  before: Patterns<T>,
  ranks: Ranks,
  after: Patterns<T>,
  new_ranks: Ranks,
  from: PatternId,
  to: PatternId,
  id: PatternId,
  offset: Int,
) {
  require are_swapped(before, after, from, to)
  require is_ranked(before, ranks) and are_measured(before)
  require is_ranked(after, new_ranks) and are_measured(after)
  require 0 <= offset < size_in(before, id)
    and not is_in_occurrence(before, ranks, id, offset, from)
  decreases ranks.of(id)
  claim identical(
    items_in(after, new_ranks, id).get(offset),
    items_in(before, ranks, id).get(offset),
  )

  pattern = before[id]
  prove is_measured(pattern, before) and is_swapped(pattern, after[id], from, to) and id != from
  index = pattern.ends.find_where(end => end > offset) else return
  part = pattern.parts[index]
  prove is_swapped_part(part, after[id].parts[index], from, to)
  range_in_part(before, ranks, id, index, offset, offset + 1)
  range_in_part(after, new_ranks, id, index, offset, offset + 1)
  child = part.placed() else return
  inward = offset - offset_in(pattern, index) + part.skipped()
  prove placements(before, id, child) > 0 and 0 <= inward < size_in(before, child)
  swap_spares_the_rest(before, ranks, after, new_ranks, from, to, child, inward)
}
