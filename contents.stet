// Terms for the claims about which item is where. None of this is compiled.

import ./arrangement { Part, PatternId }
import ./nesting { Patterns, Ranks, is_ranked, placements }
import ./pattern { Pattern }
import ./sizes { are_measured, has_size, is_measured, offset_in }

// The item that's reached by following placements down from an offset in a pattern.
pub spec fn item_at<T: Owned + Copy>(
  patterns: Patterns<T>,
  ranks: Ranks,
  id: PatternId,
  offset: Int,
) -> T? {
  decreases ranks.of(id)

  pattern = try patterns.get(id)
  if not Int.min_value() <= offset <= Int.max_value() { return none }
  index = pattern.index_at(offset)
  part = try pattern.parts.get(index)
  if part is :item(item) { return item }
  inner = try part.placed()

  // This never happens in an arrangement, and is here to show that the recursion ends.
  if ranks.of(inner) >= ranks.of(id) { return none }

  start = if index == 0 { 0 } else { try pattern.ends.get(index - 1) }
  item_at(patterns, ranks, inner, offset - start + part.skipped())
}

// Says which pattern in one arrangement is the twin of each pattern in another.
pub spec type Twins = same | copied(PatternId, PatternId) | merged(Map<PatternId, PatternId>)

pub spec fn Twins.of(self, id: PatternId) -> PatternId? {
  match self {
    :same => id
    :copied(own_copy, original) => if id == own_copy { original } else { id }
    :merged(successors) => successors.get(id)
  }
}

// Whether `twin` is the same as `pattern`, except that it places the twins of its children.
pub spec fn is_twin<T: Owned + Copy>(pattern: Pattern<T>, twin: Pattern<T>, twins: Twins) -> Bool {
  twin.ends == pattern.ends
    and twin.parts.size == pattern.parts.size
    and every index in 0..pattern.parts.size {
      is_twin_part(pattern.parts[index], twin.parts[index], twins)
    }
}

pub spec fn is_twin_part<T: Owned + Copy>(part: Part<T>, twin: Part<T>, twins: Twins) -> Bool {
  child = part.placed() else return identical(twin, part)
  twins.of(child) is some(other) and identical(twin, part.placing(other))
}

// Whether each pattern in `a` that's said to have a twin in `b` really does.
pub spec fn has_twins<T: Owned + Copy>(a: Patterns<T>, b: Patterns<T>, twins: Twins) -> Bool {
  every id: PatternId {
    if a.get(id) is some(pattern) and twins.of(id) is some(other) {
      b.get(other) is some(twin) and is_twin(pattern, twin, twins)
    }
  }
}

// Detaching, merging and discarding each leave the root a twin of what it was, so this covers all
// three.
pub proof fn twins_read_alike<T: Owned + Copy>(
  a: Patterns<T>,
  a_ranks: Ranks,
  b: Patterns<T>,
  b_ranks: Ranks,
  twins: Twins,
  id: PatternId,
  offset: Int,
) {
  require is_ranked(a, a_ranks) and is_ranked(b, b_ranks) and has_twins(a, b, twins) and a.has(id)
  decreases a_ranks.of(id)
  claim if twins.of(id) is some(other) {
    identical(item_at(a, a_ranks, id, offset), item_at(b, b_ranks, other, offset))
  }

  other = twins.of(id) else return
  if not Int.min_value() <= offset <= Int.max_value() { return }
  index = a[id].index_at(offset)
  part = a[id].parts.get(index) else return
  prove is_twin_part(part, b[other].parts[index], twins)
  inner = part.placed() else return
  prove placements(a, id, inner) > 0
  twins_read_alike(
    a,
    a_ranks,
    b,
    b_ranks,
    twins,
    inner,
    offset - a[id].start_of(index) + part.skipped(),
  )
}

pub proof fn twin_is_measured<T: Owned + Copy>(
  a: Patterns<T>,
  ranks: Ranks,
  b: Patterns<T>,
  twins: Twins,
  id: PatternId,
) {
  require are_measured(a)
    and is_ranked(a, ranks)
    and has_twins(a, b, twins)
    and a.has(id)
    and twins.of(id) == id
  claim b.has(id) and is_measured(b[id], b)

  prove is_twin(a[id], b[id], twins) and is_measured(a[id], a)
  prove every index, part in b[id].parts {
    has_size(part, offset_in(b[id], index + 1) - offset_in(b[id], index), b)
  } by {
    prove is_twin_part(a[id].parts[index], part, twins)
    prove has_size(a[id].parts[index], offset_in(a[id], index + 1) - offset_in(a[id], index), a)
    if a[id].parts[index].placed() is some(child) { prove placements(a, id, child) > 0 }
  }
}
