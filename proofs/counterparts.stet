// Pairs the patterns of one arrangement with those of another, and proves that a pair spells out
// the same items. None of this is compiled.

import ../arrangement { Part, PatternId }
import ../pattern { Pattern, Patterns }
import ./nesting { Ranks, is_ranked, placements }
import ./sizes { are_measured, is_measured, still_measured }
import ./spelling { items_are_spelled, items_in, part_items, spelled }

// Says which pattern in one arrangement is the *counterpart* of each pattern in another.
pub spec type Pairing =
  | same
  | same_outside(List<PatternId>)
  | copied(PatternId, PatternId)
  | merged(Map<PatternId, PatternId>)

pub spec fn Pairing.of(self, id: PatternId) -> PatternId? {
  match self {
    :same => id
    :same_outside(changed) => if changed.has(id) { none } else { id }
    :copied(own_copy, original) => if id == own_copy { original } else { id }
    :merged(successors) => successors.get(id)
  }
}

// Whether `counterpart` is the same as `pattern`, except that it places its children's
// counterparts.
pub spec fn is_counterpart<T: Owned + Copy>(
  pattern: Pattern<T>,
  counterpart: Pattern<T>,
  pairing: Pairing,
) -> Bool {
  counterpart.ends == pattern.ends
    and counterpart.parts.size == pattern.parts.size
    and every index in 0..pattern.parts.size {
      is_same_part(pattern.parts[index], counterpart.parts[index], pairing)
    }
}

pub spec fn is_same_part<T: Owned + Copy>(
  part: Part<T>,
  counterpart: Part<T>,
  pairing: Pairing,
) -> Bool {
  child = part.placed() else return identical(counterpart, part)
  pairing.of(child) is some(other) and identical(counterpart, part.placing(other))
}

// Whether each pattern in `a` that's said to have a counterpart in `b` really does.
pub spec fn has_counterparts<T: Owned + Copy>(
  a: Patterns<T>,
  b: Patterns<T>,
  pairing: Pairing,
) -> Bool {
  every id: PatternId {
    if a.get(id) is some(pattern) and pairing.of(id) is some(other) {
      b.get(other) is some(counterpart) and is_counterpart(pattern, counterpart, pairing)
    }
  }
}

// The same, except that a counterpart with another id need only have the same ends.
pub spec fn has_stand_ins<T: Owned + Copy>(
  a: Patterns<T>,
  b: Patterns<T>,
  pairing: Pairing,
) -> Bool {
  every id: PatternId {
    if a.get(id) is some(pattern) and pairing.of(id) is some(other) {
      b.get(other) is some(counterpart)
        and counterpart.ends == pattern.ends
        and if other == id { is_counterpart(pattern, counterpart, pairing) }
    }
  }
}

// Detaching, merging and discarding each leave the root a counterpart of what it was, so this
// covers all three.
pub proof fn counterparts_read_alike<T: Owned + Copy>(
  a: Patterns<T>,
  a_ranks: Ranks,
  b: Patterns<T>,
  b_ranks: Ranks,
  pairing: Pairing,
  id: PatternId,
) {
  require is_ranked(a, a_ranks)
    and is_ranked(b, b_ranks)
    and has_counterparts(a, b, pairing)
    and a.has(id)
  decreases a_ranks.of(id)
  claim if pairing.of(id) is some(other) {
    identical(items_in(a, a_ranks, id), items_in(b, b_ranks, other))
  }

  other = pairing.of(id) else return
  prove is_counterpart(a[id], b[other], pairing)
  prove every index, part in a[id].parts {
    identical(part_items(a, a_ranks, part), part_items(b, b_ranks, b[other].parts[index]))
  } by {
    if part.placed() is some(inner) {
      counterparts_read_alike(a, a_ranks, b, b_ranks, pairing, inner)
    }
  }

  items_are_spelled(a, a_ranks, id)
  items_are_spelled(b, b_ranks, other)
}

pub proof fn counterpart_is_measured<T: Owned + Copy>(
  a: Patterns<T>,
  ranks: Ranks,
  b: Patterns<T>,
  pairing: Pairing,
  id: PatternId,
) {
  require are_measured(a)
    and is_ranked(a, ranks)
    and has_stand_ins(a, b, pairing)
    and a.has(id)
    and pairing.of(id) == id
  claim b.has(id) and is_measured(b[id], b)

  prove is_counterpart(a[id], b[id], pairing) and is_measured(a[id], a)
}

// Removing patterns makes no difference to the rest, if those place none of them.
pub proof fn the_rest_read_alike<T: Owned + Copy>(
  before: Patterns<T>,
  ranks: Ranks,
  after: Patterns<T>,
) {
  require is_ranked(before, ranks) and are_measured(before)
  require every id: PatternId {
    if after.has(id) { identical(after.get(id), before.get(id)) }
  }

  require every parent: PatternId {
    every child: PatternId {
      if after.has(parent) and placements(before, parent, child) > 0 { after.has(child) }
    }
  }

  claim is_ranked(after, ranks) and are_measured(after)
  claim every id: PatternId {
    if after.has(id) {
      identical(items_in(after, ranks, id), items_in(before, ranks, id))
    }
  }

  prove every id: PatternId {
    if after.get(id) is some(pattern) { is_measured(pattern, after) }
  } by {
    still_measured(after[id], before, after)
  }

  // Each pattern that's left is its own counterpart.
  prove is_ranked(after, ranks) and has_counterparts(after, before, :same)
  prove every id: PatternId {
    if after.has(id) {
      identical(items_in(after, ranks, id), items_in(before, ranks, id))
    }
  } by {
    counterparts_read_alike(after, ranks, before, ranks, :same, id)
  }
}

// A change to some patterns doesn't show in those that don't contain them.
pub proof fn others_read_alike<T: Owned + Copy>(
  a: Patterns<T>,
  a_ranks: Ranks,
  b: Patterns<T>,
  b_ranks: Ranks,
  changed: [PatternId],
) {
  require is_ranked(a, a_ranks) and is_ranked(b, b_ranks)
  require every id: PatternId { changed.has(id) or identical(b.get(id), a.get(id)) }
  require every parent: PatternId {
    every child: PatternId {
      if changed.has(child) and placements(a, parent, child) > 0 { changed.has(parent) }
    }
  }

  claim every id: PatternId {
    if a.has(id) and not changed.has(id) {
      identical(items_in(b, b_ranks, id), items_in(a, a_ranks, id))
    }
  }

  pairing = Pairing.same_outside(changed)

  // Each of the other patterns places only others, and so is its own counterpart.
  prove has_counterparts(a, b, pairing)
  prove every id: PatternId {
    if a.has(id) and not changed.has(id) {
      identical(items_in(b, b_ranks, id), items_in(a, a_ranks, id))
    }
  } by {
    counterparts_read_alike(a, a_ranks, b, b_ranks, pairing, id)
  }
}

pub proof fn parts_read_alike<T: Owned + Copy>(
  a: Patterns<T>,
  a_ranks: Ranks,
  b: Patterns<T>,
  b_ranks: Ranks,
  parts: [Part<T>],
) {
  require every part in parts {
    if part.placed() is some(child) {
      identical(items_in(b, b_ranks, child), items_in(a, a_ranks, child))
    }
  }

  claim identical(spelled(b, b_ranks, parts), spelled(a, a_ranks, parts))
}
