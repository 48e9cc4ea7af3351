// An index of the placements, from each pattern to the patterns that place it.

import ./arrangement { Part, PatternId }
import ./pattern { Patterns }
import ./proofs/nesting { Ranks, placements, placements_in }

part ordering, proofs/listing

// `counts[child][parent]` is how many of the parent's parts place the child. It's never 0.
pub type Links { counts: Map<PatternId, Map<PatternId, Int>> }
  claim every _, parents in @counts {
    every _, count in parents { count > 0 }
  }

// How many of the parent's parts place the child, according to the index.
pub spec fn Links.count(self, parent: PatternId, child: PatternId) -> Int {
  parents = @counts.get(child) else return 0
  parents.get(parent) else 0
}

// Whether the index has exactly the placements that are in these patterns.
pub spec fn Links.is_index_of<T: Owned>(self, patterns: Patterns<T>) -> Bool {
  every parent: PatternId {
    every child: PatternId { @count(parent, child) == placements(patterns, parent, child) }
  }
}

// Whether a list has every parent of each of its members.
pub spec fn Links.has_parents_in(self, ids: [PatternId]) -> Bool {
  every parent: PatternId {
    every child: PatternId {
      if ids.has(child) and @count(parent, child) > 0 { ids.has(parent) }
    }
  }
}

// Whether each of these patterns is `inner`, or places another of them.
pub spec fn Links.are_containers_of(self, ids: Set<PatternId>, inner: PatternId) -> Bool {
  every id: PatternId {
    if ids.has(id) and id != inner {
      any child: PatternId { ids.has(child) and @count(id, child) > 0 }
    }
  }
}

pub fn Links.new() -> Links { Links { counts: Map() } }

pub fn Links.of<T: Owned>(patterns: Patterns<T>) -> Links {
  claim result.is_index_of(patterns)

  var links = Links.new()
  for id, pattern in patterns {
    invariant every p: PatternId {
      every c: PatternId {
        links.count(p, c) == if _rest.has(p) { 0 } else { placements(patterns, p, c) }
      }
    }

    links.add_all(id, pattern.parts)
  }

  links
}

// Whether a pattern has more than one placement, in used and unused patterns alike.
pub fn Links.is_shared(self, child: PatternId) -> Bool {
  claim every parent: PatternId {
    if @count(parent, child) > 0 {
      result != every other: PatternId {
        @count(other, child) == if other == parent { 1 } else { 0 }
      }
    }
  }

  parents = @counts.get(child) else return false
  parents.size > 1 or parents.any((_, count) => count > 1)
}

pub fn Links.add(edit self, parent: PatternId, child: PatternId) {
  claim every p: PatternId {
    every c: PatternId {
      @count(p, c) == (old self).count(p, c) + if p == parent and c == child { 1 } else { 0 }
    }
  }

  @counts.get_or_insert(child, Map()).get_or_insert(parent, 0) += 1
}

pub fn Links.remove(edit self, parent: PatternId, child: PatternId) {
  claim every p: PatternId {
    every c: PatternId {
      @count(p, c) == (old self).count(p, c) - if p == parent and c == child { 1 } else { 0 }
    }
  }

  edit parents = @counts[child]
  parents[parent] -= 1
  if parents[parent] == 0 { parents.swap_remove(parent) }
}

pub fn Links.add_all<T: Owned>(edit self, parent: PatternId, parts: [Part<T>]) {
  claim every p: PatternId {
    every c: PatternId {
      @count(p, c) == (old self).count(p, c) + if p == parent { placements_in(parts, c) } else { 0 }
    }
  }

  for part in parts {
    if part.placed() is some(child) { @add(parent, child) }
  }
}

pub fn Links.remove_all<T: Owned>(edit self, parent: PatternId, parts: [Part<T>]) {
  claim every p: PatternId {
    every c: PatternId {
      @count(p, c) == (old self).count(p, c) - if p == parent { placements_in(parts, c) } else { 0 }
    }
  }

  for part in parts {
    if part.placed() is some(child) { @remove(parent, child) }
  }
}

// Counts each placement of one child as a placement of another.
pub fn Links.swap(edit self, old_child: PatternId, new_child: PatternId) {
  claim every p: PatternId {
    every c: PatternId {
      @count(p, c)
        == (if c == old_child { 0 } else { (old self).count(p, c) })
          + if c == new_child { (old self).count(p, old_child) } else { 0 }
    }
  }

  parents = @counts.swap_remove(old_child) else return
  for parent, count in parents {
    invariant every p: PatternId {
      every c: PatternId {
        @count(p, c)
          == (if c == old_child { 0 } else { (old self).count(p, c) })
            + if c == new_child and not _rest.has(p) { (old self).count(p, old_child) } else { 0 }
      }
    }

    @counts.get_or_insert(new_child, Map()).get_or_insert(parent, 0) += count
  }
}

// Returns a pattern, and all those that contain it, directly or indirectly.
pub fn Links.containers(self, id: PatternId) -> Set<PatternId> {
  claim result.has(id) and @has_parents_in(result.keys())
  claim @are_containers_of(result, id)

  var found = Set.of([id]), pending: List<PatternId> = [id]
  while pending.pop() is some(child) {
    invariant found.has(id) and @are_containers_of(found, id)
    invariant every waiting in pending { found.has(waiting) }
    invariant every p: PatternId {
      every c: PatternId {
        if found.has(c) and @count(p, c) > 0 { found.has(p) or pending.has(c) }
      }
    }

    parents = @counts.get(child) else continue
    for parent, _ in parents {
      invariant found.has(child) and found.has(id) and @are_containers_of(found, id)
      invariant every waiting in pending { found.has(waiting) }
      invariant every p: PatternId {
        every c: PatternId {
          if found.has(c) and @count(p, c) > 0 {
            found.has(p) or pending.has(c) or (c == child and _rest.has(p))
          }
        }
      }

      prove @count(parent, child) > 0
      if found.add(parent) { pending.push(parent) }
    }
  }

  found
}
