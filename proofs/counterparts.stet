// Pairs the patterns of one arrangement with those of another, and proves that a pair spells out
// the same items. None of this is compiled.

import ../arrangement { Part, PatternId }
import ../pattern { Pattern, Patterns }
import ./nesting { Ranks, is_ranked, placements }
import ./sizes { are_measured, is_measured }
import ./spelling { items_are_spelled, items_in, part_items, spelled }

// Says which pattern in one arrangement is the twin of each pattern in another.
pub spec type Twins =
  | same
  | same_outside(List<PatternId>)
  | copied(PatternId, PatternId)
  | merged(Map<PatternId, PatternId>)

pub spec fn Twins.of(self, id: PatternId) -> PatternId? {
  match self {
    :same => id
    :same_outside(changed) => if changed.has(id) { none } else { id }
    :copied(own_copy, original) => if id == own_copy { original } else { id }
    :merged(successors) => successors.get(id)
  }
}

// Whether `twin` is the same as `pattern`, except that it places the twins of its children.
pub spec fn is_twin<T: Owned + Copy>(pattern: Pattern<T>, twin: Pattern<T>, twins: Twins) -> Bool {
  twin.ends == pattern.ends
    and twin.parts.size == pattern.parts.size
    and every index in 0..pattern.parts.size {
      is_twin_part(pattern.parts[index], twin.parts[index], twins)
    }
}

pub spec fn is_twin_part<T: Owned + Copy>(part: Part<T>, twin: Part<T>, twins: Twins) -> Bool {
  child = part.placed() else return identical(twin, part)
  twins.of(child) is some(other) and identical(twin, part.placing(other))
}

// Whether each pattern in `a` that's said to have a twin in `b` really does.
pub spec fn has_twins<T: Owned + Copy>(a: Patterns<T>, b: Patterns<T>, twins: Twins) -> Bool {
  every id: PatternId {
    if a.get(id) is some(pattern) and twins.of(id) is some(other) {
      b.get(other) is some(twin) and is_twin(pattern, twin, twins)
    }
  }
}

// The same, except that a twin with another id need only have the same ends.
pub spec fn has_stand_ins<T: Owned + Copy>(a: Patterns<T>, b: Patterns<T>, twins: Twins) -> Bool {
  every id: PatternId {
    if a.get(id) is some(pattern) and twins.of(id) is some(other) {
      b.get(other) is some(twin)
        and twin.ends == pattern.ends
        and if other == id { is_twin(pattern, twin, twins) }
    }
  }
}

// Whether a comparison never takes two different items for the same.
pub spec fn is_exact<T: Owned>(is_same: fn(T, T) -> Bool) -> Bool {
  every a: T {
    every b: T {
      if is_same(a, b) returns true { identical(a, b) }
    }
  }
}

// Whether `after` gives one more pattern a successor than `before` does.
pub spec fn adds_successor(
  before: Map<PatternId, PatternId>,
  after: Map<PatternId, PatternId>,
  id: PatternId,
) -> Bool {
  not before.has(id)
    and after.has(id)
    and every other: PatternId { other == id or after.get(other) == before.get(other) }
}

proof fn twin_stays_twin<T: Owned + Copy>(
  pattern: Pattern<T>,
  twin: Pattern<T>,
  before: Map<PatternId, PatternId>,
  after: Map<PatternId, PatternId>,
  id: PatternId,
) {
  require adds_successor(before, after, id)
  claim if is_twin(pattern, twin, :merged(before)) { is_twin(pattern, twin, :merged(after)) }
}

// One step of a merge, in which a pattern is redirected, and is then kept or given a stand-in.
pub proof fn merges_one_more<T: Owned + Copy>(
  a: Patterns<T>,
  was_kept: Patterns<T>,
  kept: Patterns<T>,
  before: Map<PatternId, PatternId>,
  after: Map<PatternId, PatternId>,
  id: PatternId,
  redirected: Pattern<T>,
) {
  require has_stand_ins(a, was_kept, :merged(before)) and adds_successor(before, after, id)
  require every other: PatternId {
    if was_kept.has(other) { identical(kept.get(other), was_kept.get(other)) }
  }

  require a.has(id) and is_twin(a[id], redirected, :merged(before))
  require kept.has(after[id]) and kept[after[id]].ends == redirected.ends
  require if after[id] == id { identical(kept[id], redirected) }
  claim has_stand_ins(a, kept, :merged(after))
  claim if has_twins(a, was_kept, :merged(before)) and identical(kept[after[id]], redirected) {
    has_twins(a, kept, :merged(after))
  }

  // The new successor makes no difference to this pattern's twin, or to any earlier one.
  proof {
    twin_stays_twin(a[id], redirected, before, after, id)
    prove every other: PatternId {
      if a.has(other)
          and before.get(other) is some(successor)
          and is_twin(a[other], was_kept[successor], :merged(before)) {
        is_twin(a[other], kept[successor], :merged(after))
      }
    } by {
      if a.has(other) and before.get(other) is some(successor) {
        twin_stays_twin(a[other], was_kept[successor], before, after, id)
      }
    }
  }
}

// Detaching, merging and discarding each leave the root a twin of what it was, so this covers all
// three.
pub proof fn twins_read_alike<T: Owned + Copy>(
  a: Patterns<T>,
  a_ranks: Ranks,
  b: Patterns<T>,
  b_ranks: Ranks,
  twins: Twins,
  id: PatternId,
) {
  require is_ranked(a, a_ranks) and is_ranked(b, b_ranks) and has_twins(a, b, twins) and a.has(id)
  decreases a_ranks.of(id)
  claim if twins.of(id) is some(other) {
    identical(items_in(a, a_ranks, id), items_in(b, b_ranks, other))
  }

  other = twins.of(id) else return
  prove is_twin(a[id], b[other], twins)
  prove every index, part in a[id].parts {
    identical(part_items(a, a_ranks, part), part_items(b, b_ranks, b[other].parts[index]))
  } by {
    if part.placed() is some(inner) { twins_read_alike(a, a_ranks, b, b_ranks, twins, inner) }
  }

  items_are_spelled(a, a_ranks, id)
  items_are_spelled(b, b_ranks, other)
}

pub proof fn twin_is_measured<T: Owned + Copy>(
  a: Patterns<T>,
  ranks: Ranks,
  b: Patterns<T>,
  twins: Twins,
  id: PatternId,
) {
  require are_measured(a)
    and is_ranked(a, ranks)
    and has_stand_ins(a, b, twins)
    and a.has(id)
    and twins.of(id) == id
  claim b.has(id) and is_measured(b[id], b)

  prove is_twin(a[id], b[id], twins) and is_measured(a[id], a)
}

// A change to some patterns doesn't show in those that don't contain them.
pub proof fn others_read_alike<T: Owned + Copy>(
  a: Patterns<T>,
  a_ranks: Ranks,
  b: Patterns<T>,
  b_ranks: Ranks,
  changed: [PatternId],
) {
  require is_ranked(a, a_ranks) and is_ranked(b, b_ranks)
  require every id: PatternId { changed.has(id) or identical(b.get(id), a.get(id)) }
  require every parent: PatternId {
    every child: PatternId {
      if changed.has(child) and placements(a, parent, child) > 0 { changed.has(parent) }
    }
  }

  claim every id: PatternId {
    if a.has(id) and not changed.has(id) {
      identical(items_in(b, b_ranks, id), items_in(a, a_ranks, id))
    }
  }

  twins = Twins.same_outside(changed)

  // Each of the other patterns places only others, and so is its own twin.
  prove has_twins(a, b, twins)
  prove every id: PatternId {
    if a.has(id) and not changed.has(id) {
      identical(items_in(b, b_ranks, id), items_in(a, a_ranks, id))
    }
  } by {
    twins_read_alike(a, a_ranks, b, b_ranks, twins, id)
  }
}

pub proof fn parts_read_alike<T: Owned + Copy>(
  a: Patterns<T>,
  a_ranks: Ranks,
  b: Patterns<T>,
  b_ranks: Ranks,
  parts: [Part<T>],
) {
  require every part in parts {
    if part.placed() is some(child) {
      identical(items_in(b, b_ranks, child), items_in(a, a_ranks, child))
    }
  }

  claim identical(spelled(b, b_ranks, parts), spelled(a, a_ranks, parts))
}
