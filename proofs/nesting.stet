// Terms for the claims about which patterns place which. None of this is compiled.

import ../arrangement { Part, PatternId, Step, root }
import ../pattern { Patterns }

// How many of these parts place the child.
pub spec fn placements_in<T: Owned>(parts: [Part<T>], child: PatternId) -> Int {
  claim result >= 0

  parts.count(part => part.placed() == child)
}

// How many of the parent's parts place the child.
pub spec fn placements<T: Owned>(
  patterns: Patterns<T>,
  parent: PatternId,
  child: PatternId,
) -> Int {
  if patterns.get(parent) is some(pattern) { placements_in(pattern.parts, child) } else { 0 }
}

// Whether these parts place only patterns that exist, and never the root.
pub spec fn can_be_placed<T: Owned>(parts: [Part<T>], patterns: Patterns<T>) -> Bool {
  every child: PatternId {
    if placements_in(parts, child) > 0 { patterns.has(child) and child != root }
  }
}

// Whether each pattern ranks above all those that it places, which rules out a cycle.
pub spec fn is_ranked<T: Owned>(patterns: Patterns<T>, ranks: Ranks) -> Bool {
  every parent: PatternId {
    every child: PatternId {
      if placements(patterns, parent, child) > 0 {
        patterns.has(child) and child != root and ranks.of(child) < ranks.of(parent)
      }
    }
  }
}

// Whether `inner` is `outer`, or is somewhere inside it, even where a trim hides it. The ranks are
// only here to show that the recursion ends.
pub spec fn contains<T: Owned>(
  patterns: Patterns<T>,
  ranks: Ranks,
  outer: PatternId,
  inner: PatternId,
) -> Bool {
  decreases ranks.of(outer)

  outer == inner or any child: PatternId {
    placements(patterns, outer, child) > 0
      and ranks.of(child) < ranks.of(outer)
      and contains(patterns, ranks, child, inner)
  }
}

// Gives each pattern a number. Each case is a change to some earlier ranks: it puts one pattern
// above all others, lifts a set of patterns above the rest, or gives a copy its original's rank.
pub spec type Ranks =
  | level
  | topped(Ranks, PatternId)
  | lifted(Ranks, List<PatternId>)
  | copied(Ranks, PatternId, PatternId)

pub spec fn Ranks.of(self, id: PatternId) -> Int {
  claim 0 <= result < @ceiling()

  match self {
    :level => 0
    :topped(earlier, top) => if id == top { earlier.ceiling() } else { earlier.of(id) }
    :lifted(earlier, ids) => earlier.of(id) + if ids.has(id) { earlier.ceiling() } else { 0 }
    :copied(earlier, own_copy, original) => earlier.of(if id == own_copy { original } else { id })
  }
}

spec fn Ranks.ceiling(self) -> Int {
  claim result > 0

  match self {
    :level => 1
    :topped(earlier, _) | :lifted(earlier, _) | :copied(earlier, _, _) => 2 * earlier.ceiling()
  }
}

// Whether these steps start at the root, and each one's part places the next one's pattern. The
// last one may be just past its pattern's parts, as the gap at the end of the root is.
pub spec fn is_path<T: Owned>(patterns: Patterns<T>, path: [Step]) -> Bool {
  path.size > 0
    and path[0].pattern == root
    and (every step in path {
      patterns.get(step.pattern) is some(pattern) and 0 <= step.index <= pattern.parts.size
    })
    and (every level in 1..path.size {
      placed_at(patterns, path[level - 1]) == path[level].pattern
    })
    and every level in 0..path.size {
      every earlier in 0..level { path[earlier].pattern != path[level].pattern }
    }
}

pub spec fn placed_at<T: Owned>(patterns: Patterns<T>, step: Step) -> PatternId? {
  (try (try patterns.get(step.pattern)).parts.get(step.index)).placed()
}

// Whether the child has just one placement, and that's in this parent.
pub spec fn is_only_placed_by<T: Owned>(
  patterns: Patterns<T>,
  parent: PatternId,
  child: PatternId,
) -> Bool {
  every other: PatternId {
    placements(patterns, other, child) == if other == parent { 1 } else { 0 }
  }
}

// Whether a pattern exists, and is neither the root nor placed anywhere, as a held passage is.
pub spec fn is_unplaced<T: Owned>(patterns: Patterns<T>, id: PatternId) -> Bool {
  patterns.has(id)
    and id != root
    and every parent: PatternId { placements(patterns, parent, id) == 0 }
}

// Whether none of the first `length` patterns on a path is shared.
pub spec fn is_unshared<T: Owned>(patterns: Patterns<T>, path: [Step], length: Int) -> Bool {
  length <= path.size and every level in 1..length {
    is_only_placed_by(patterns, path[level - 1].pattern, path[level].pattern)
  }
}

// Whether every pattern that isn't on the path is still there, exactly as it was.
pub spec fn is_same_off_path<T: Owned>(
  before: Patterns<T>,
  after: Patterns<T>,
  path: [Step],
) -> Bool {
  every id: PatternId {
    if before.has(id) and (every step in path { step.pattern != id }) {
      identical(after.get(id), before.get(id))
    }
  }
}
