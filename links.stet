// An index of the placements, from each pattern to the patterns that place it.

import ./arrangement { Part, PatternId }

// `counts[child][parent]` is how many of the parent's parts place the child. It's never 0.
pub type Links { counts: Map<PatternId, Map<PatternId, Int>> }

pub fn Links.new() -> Links { Links { counts: Map() } }

// Whether a pattern has more than one placement, in used and unused patterns alike.
pub fn Links.is_shared(self, child: PatternId) -> Bool {
  parents = @counts.get(child) else return false
  parents.size > 1 or parents.any((_, count) => count > 1)
}

pub fn Links.add(edit self, parent: PatternId, child: PatternId) {
  @counts.get_or_insert(child, Map()).increment(parent)
}

pub fn Links.remove(edit self, parent: PatternId, child: PatternId) {
  edit parents = @counts[child]
  parents[parent] -= 1
  if parents[parent] == 0 { parents.swap_remove(parent) }
}

pub fn Links.add_all<T: Owned>(edit self, parent: PatternId, parts: [Part<T>]) {
  for part in parts {
    if part.placed() is some(child) { @add(parent, child) }
  }
}
