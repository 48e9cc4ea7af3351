// An index of the placements, from each pattern to the patterns that place it.

import ./arrangement { Part, PatternId }
import ./pattern { Pattern }

// `counts[child][parent]` is how many of the parent's parts place the child. It's never 0.
pub type Links { counts: Map<PatternId, Map<PatternId, Int>> }

pub fn Links.new() -> Links { Links { counts: Map() } }

pub fn Links.of<T: Owned>(patterns: Map<PatternId, Pattern<T>>) -> Links {
  var links = Links.new()
  for id, pattern in patterns { links.add_all(id, pattern.parts) }
  links
}

// Whether a pattern has more than one placement, in used and unused patterns alike.
pub fn Links.is_shared(self, child: PatternId) -> Bool {
  parents = @counts.get(child) else return false
  parents.size > 1 or parents.any((_, count) => count > 1)
}

pub fn Links.add(edit self, parent: PatternId, child: PatternId) {
  @counts.get_or_insert(child, Map()).increment(parent)
}

pub fn Links.remove(edit self, parent: PatternId, child: PatternId) {
  edit parents = @counts[child]
  parents[parent] -= 1
  if parents[parent] == 0 { parents.swap_remove(parent) }
}

pub fn Links.add_all<T: Owned>(edit self, parent: PatternId, parts: [Part<T>]) {
  for part in parts {
    if part.placed() is some(child) { @add(parent, child) }
  }
}

pub fn Links.remove_all<T: Owned>(edit self, parent: PatternId, parts: [Part<T>]) {
  for part in parts {
    if part.placed() is some(child) { @remove(parent, child) }
  }
}

// Returns a pattern, and all those that contain it, directly or indirectly.
pub fn Links.containers(self, id: PatternId) -> Set<PatternId> {
  var found = Set.of([id]), pending: List<PatternId> = [id]
  while pending.pop() is some(child) {
    parents = @counts.get(child) else continue
    for parent, _ in parents {
      if found.add(parent) { pending.push(parent) }
    }
  }

  found
}

// Orders a set of patterns that includes all their parents. The least deeply nested come first, and
// among those that tie, the oldest.
pub fn Links.children_first(self, ids: Set<PatternId>) -> List<PatternId> {
  var children_left = Map<PatternId, Int>()
  for child in ids {
    parents = @counts.get(child) else continue
    for parent, _ in parents { children_left.increment(parent) }
  }

  var order = ids.keys().filter(id => not children_left.has(id)), done = 0
  while done < order.size {
    level_end = order.size
    order[done..].sort_by_int(id => id.number)
    for at in done..level_end {
      parents = @counts.get(order[at]) else continue
      for parent, _ in parents {
        children_left[parent] -= 1
        if children_left[parent] == 0 { order.push(parent) }
      }
    }

    done = level_end
  }

  order
}
