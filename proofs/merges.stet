// Proves that a merge gives each pattern a successor that spells out the same items. None of this
// is compiled.

import ../arrangement { PatternId, root }
import ../pattern { Pattern, Patterns }
import ./counterparts {
  counterpart_is_measured, counterparts_read_alike, has_counterparts, has_stand_ins, is_counterpart,
}
import ./nesting { Ranks, can_be_placed, is_ranked }
import ./sizes { are_measured, is_measured }
import ./spelling { items_in }

// Whether the patterns that are waiting are as they were, and have no successors yet.
pub spec fn are_waiting<T: Owned>(
  before: Patterns<T>,
  waiting: Patterns<T>,
  successors: Map<PatternId, PatternId>,
) -> Bool {
  every id: PatternId {
    if waiting.has(id) {
      identical(waiting.get(id), before.get(id)) and not successors.has(id)
    }
  }
}

// Whether the kept patterns are just the successors so far, and each can stand in for those that it
// succeeds.
pub spec fn is_partly_merged<T: Owned + Copy>(
  before: Patterns<T>,
  kept: Patterns<T>,
  successors: Map<PatternId, PatternId>,
) -> Bool {
  has_stand_ins(before, kept, :merged(successors))
    and (every id: PatternId {
      if kept.has(id) { before.has(id) and successors.get(id) == id }
    })
    and every id: PatternId {
      if successors.get(id) is some(successor) { before.has(id) and kept.has(successor) }
    }
}

// Whether a comparison never takes two different items for the same.
pub spec fn is_exact<T: Owned>(is_same: fn(T, T) -> Bool) -> Bool {
  every a: T {
    every b: T {
      if is_same(a, b) returns true { identical(a, b) }
    }
  }
}

// Whether `after` gives one more pattern a successor than `before` does.
pub spec fn adds_successor(
  before: Map<PatternId, PatternId>,
  after: Map<PatternId, PatternId>,
  id: PatternId,
) -> Bool {
  not before.has(id)
    and after.has(id)
    and every other: PatternId { other == id or after.get(other) == before.get(other) }
}

proof fn stays_counterpart<T: Owned + Copy>(
  pattern: Pattern<T>,
  counterpart: Pattern<T>,
  before: Map<PatternId, PatternId>,
  after: Map<PatternId, PatternId>,
  id: PatternId,
) {
  require adds_successor(before, after, id)
  claim if is_counterpart(pattern, counterpart, :merged(before)) {
    is_counterpart(pattern, counterpart, :merged(after))
  }
}

// Whether a pattern has been kept as its own successor, or else has one that was kept before. That
// has the same ends.
pub spec fn is_found_or_added<T: Owned>(
  was_kept: Patterns<T>,
  kept: Patterns<T>,
  id: PatternId,
  pattern: Pattern<T>,
  successor: PatternId,
) -> Bool {
  kept.get(successor) is some(found)
    and found.ends == pattern.ends
    and (successor != id or identical(found, pattern))
    and every other: PatternId {
      (other == id and successor == id) or identical(kept.get(other), was_kept.get(other))
    }
}

// A redirected pattern places only kept ones, so keeping it too makes no cycle.
pub proof fn places_only_kept<T: Owned + Copy>(
  before: Patterns<T>,
  kept: Patterns<T>,
  successors: Map<PatternId, PatternId>,
  id: PatternId,
  redirected: Pattern<T>,
) {
  require is_partly_merged(before, kept, successors) and not successors.has(root)
  require before.has(id) and is_counterpart(before[id], redirected, :merged(successors))
  claim can_be_placed(redirected.parts, kept)
}

// One step of a merge, in which a pattern is redirected, and is then kept or given a stand-in.
pub proof fn merges_one_more<T: Owned + Copy>(
  a: Patterns<T>,
  was_kept: Patterns<T>,
  kept: Patterns<T>,
  before: Map<PatternId, PatternId>,
  after: Map<PatternId, PatternId>,
  id: PatternId,
  redirected: Pattern<T>,
) {
  require is_partly_merged(a, was_kept, before) and adds_successor(before, after, id)
  require a.has(id) and is_counterpart(a[id], redirected, :merged(before))
  require is_found_or_added(was_kept, kept, id, redirected, after[id])
  claim is_partly_merged(a, kept, after)
  claim if has_counterparts(a, was_kept, :merged(before))
      and identical(kept[after[id]], redirected) {
    has_counterparts(a, kept, :merged(after))
  }

  // The new successor makes no difference to this pattern's counterpart, or to any earlier one.
  proof {
    stays_counterpart(a[id], redirected, before, after, id)
    prove every other: PatternId {
      if a.has(other)
          and before.get(other) is some(successor)
          and is_counterpart(a[other], was_kept[successor], :merged(before)) {
        is_counterpart(a[other], kept[successor], :merged(after))
      }
    } by {
      if a.has(other) and before.get(other) is some(successor) {
        stays_counterpart(a[other], was_kept[successor], before, after, id)
      }
    }
  }
}

// Once every pattern has a successor, the kept ones make a sound arrangement. If each successor is
// a counterpart, it has the same items.
pub proof fn merge_loses_nothing<T: Owned + Copy>(
  before: Patterns<T>,
  ranks: Ranks,
  kept: Patterns<T>,
  new_ranks: Ranks,
  successors: Map<PatternId, PatternId>,
) {
  require are_measured(before) and is_ranked(before, ranks) and is_ranked(kept, new_ranks)
  require is_partly_merged(before, kept, successors)
  require every id: PatternId { successors.has(id) == before.has(id) }

  claim every id: PatternId { kept.has(id) == (successors.get(id) == id) }
  claim every id: PatternId {
    if kept.get(id) is some(pattern) { is_measured(pattern, kept) }
  } by {
    counterpart_is_measured(before, ranks, kept, :merged(successors), id)
  }

  claim every id: PatternId {
    if has_counterparts(before, kept, :merged(successors))
        and successors.get(id) is some(successor) {
      identical(items_in(kept, new_ranks, successor), items_in(before, ranks, id))
    }
  } by {
    counterparts_read_alike(before, ranks, kept, new_ranks, :merged(successors), id)
  }
}
