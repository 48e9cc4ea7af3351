// Removes patterns that aren't needed. None of this changes the flat sequence.

part of arrangement

// Removes the patterns that the root doesn't contain, and returns their ids. Those in `keep` stay,
// as do the patterns that they contain.
pub fn Arrangement.discard_unused(edit self, keep: [PatternId] = []) -> ignorable List<PatternId>
    fails Refusal {
  claim if fails { identical(self, old self) }

  if keep.first_where(id => not @patterns.has(id)) is some(id) { fail :unknown_pattern(id) }

  used = @contents_of([root].list() + keep)
  unused = @patterns.keys().filter(id => not used.has(id))
  @patterns.retain((id, _) => used.has(id))
  @links = Links.of(@patterns)
  unused
}

// Returns some patterns, and all those that they contain, directly or indirectly.
fn Arrangement.contents_of(self, take pending: List<PatternId>) -> Set<PatternId> {
  var found = Set.of(pending)
  while pending.pop() is some(id) {
    for part in @patterns[id].parts {
      if part.placed() is some(inner) and found.add(inner) { pending.push(inner) }
    }
  }

  found
}

// Merges patterns that have the same parts, or come to have them as their children are merged. The
// oldest of each group stays. Returns the id that takes the place of each one that was removed.
pub fn Arrangement.merge_identical<T: Owned + Copy + Key>(
  edit self,
) -> ignorable Map<PatternId, PatternId> {
  @merge_identical_by(item => item)
}

// The same, for items that can't be a Map's keys, such as floats. Two items count as the same if
// they're equal and their keys are too, so a key that tells few items apart only costs time.
pub fn Arrangement.merge_identical_by<T: Owned + Copy + Equal, K: Owned + Copy + Key>(
  edit self,
  key: fn(T) -> K,
) -> ignorable Map<PatternId, PatternId> {
  var kept = Map<PatternId, Pattern<T>>(), successors = Map<PatternId, PatternId>()
  var by_keys = Map<List<Part<K>>, List<PatternId>>()

  // Identical patterns are nested equally deeply, so the oldest of them comes first.
  for id in @all_patterns() {
    pattern = @patterns[id].redirected(successors)

    // The root can't be placed, so it can't stand in for another pattern.
    twin = if id == root { none } else { find_twin(edit by_keys, kept, id, pattern, key) }
    successors[id] = twin else id
    if twin is none { kept[id] = pattern }
  }

  @links = Links.of(kept)
  @patterns = kept
  successors.filter((id, successor) => id != successor)
}

// Returns a kept pattern that's the same as this one. If there's none, it lists this one.
fn find_twin<T: Owned + Equal, K: Owned + Copy + Key>(
  edit by_keys: Map<List<Part<K>>, List<PatternId>>,
  kept: Map<PatternId, Pattern<T>>,
  id: PatternId,
  pattern: Pattern<T>,
  key: fn(T) -> K,
) -> PatternId? {
  edit candidates = by_keys.get_or_insert(pattern.parts.map(part => part.keyed(key)), [])
  for candidate in candidates {
    if kept[candidate] == pattern { return candidate }
  }

  candidates.push(id)
  none
}

fn Part.keyed<T: Owned, K: Owned>(self, key: fn(T) -> K) -> Part<K> {
  match self {
    :item(item) => :item(key(item))
    :whole(id) => :whole(id)
    :trimmed(id, start, end) => :trimmed(id, start, end)
  }
}
