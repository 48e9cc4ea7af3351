// Merges identical patterns. This never changes the flat sequence.

part of arrangement

// Merges patterns that have the same parts, or come to have them as their children are merged. The
// oldest of each group stays. Returns the id that takes the place of each one that was removed.
pub fn Arrangement.merge_identical<T: Owned + Copy + Key>(
  edit self,
) -> ignorable Map<PatternId, PatternId> {
  claim identical(@flat(), (old self).flat()) and @is_merge_of(old self, result)

  @merge(item => item, _ => true, (a, b) => a == b)
}

// The same, for items that can't be a Map's keys, such as floats. Two items count as the same if
// they're equal, their keys are too, and they're written as the same bytes. So a key that tells few
// items apart only costs time. A record of your own needs a line such as `Cue is Bytes`, which
// mustn't leave out a field. A pattern is left unmerged if an item is over 256 levels deep.
pub fn Arrangement.merge_identical_by<T: Owned + Copy + Equal + Bytes<Anywhere>, K: Owned + Copy + Key>(
  edit self,
  key: fn(T) -> K,
) -> ignorable Map<PatternId, PatternId> {
  proved require bytes.is_lossless<T>()

  // Each importer has to prove this again for its own items, so it needs the condition. Items that
  // hold a Map or a Deque can differ in how they're laid out, though no code can see that.
  claim if reads_back<T>() {
    identical(@flat(), (old self).flat()) and @is_merge_of(old self, result)
  }

  @merge(key, item => bytes_of(item) is not none, (a, b) => is_same_item(a, b))
}

// Whether no pattern has been lost, even an unused one. Each is still here, or else has gone and
// has a successor, and that spells out the same items.
pub spec fn Arrangement.is_merge_of(
  self,
  before: Arrangement<T>,
  successors: Map<PatternId, PatternId>,
) -> Bool {
  every id: PatternId {
    successor = successors.get(id) else id
    successors.has(id) == (before.patterns.has(id) and not @patterns.has(id))
      and if before.patterns.has(id) {
        @patterns.has(successor) and identical(@items_of(successor), before.items_of(id))
      }
  }
}

// `==` isn't enough, since 0.0 equals -0.0, and a Map equals one that's in another order.
fn is_same_item<T: Equal + Bytes<Anywhere>>(a: T, b: T) -> Bool {
  claim if result and reads_back<T>() { identical(a, b) }

  a == b and bytes_of(a) is some(saved) and bytes_of(b) == saved
}

// Returns none if the item is nested too deeply to be written.
fn bytes_of<T: Bytes<Anywhere>>(item: T) -> List<u8>? {
  var saved = List<u8>()
  bytes.encode_deep_to(item, edit saved) catch _ { return none }
  saved
}

// Whether each item is identical to the one that's read from its bytes. If so, no two are written
// alike.
pub spec fn reads_back<T: Bytes<Anywhere>>() -> Bool {
  every item: T {
    every saved: [u8] {
      if bytes.spells(saved, item) {
        bytes.try_decode<T>(saved) returns _ and identical(bytes.try_decode<T>(saved), some(item))
      }
    }
  }
}

fn Arrangement.merge<T: Owned + Copy + Equal, K: Owned + Copy + Key>(
  edit self,
  key: fn(T) -> K,
  can_compare: fn(T) -> Bool,
  is_same: fn(T, T) -> Bool,
) -> Map<PatternId, PatternId> {
  claim if is_exact(is_same) {
    identical(@flat(), (old self).flat()) and @is_merge_of(old self, result)
  }

  // Identical patterns are nested equally deeply, so the oldest of them comes first.
  order = @all_patterns()
  var waiting = replace(edit @patterns, Map()), kept = Patterns<T>()
  var successors = Map<PatternId, PatternId>(), by_keys = Map<List<Part<K>>, List<PatternId>>()
  spec var ranks = Ranks.level
  for at, id in order {
    invariant every other: PatternId {
      successors.has(other) == (order[..at].has(other) and other != root)
    }

    invariant has_stand_ins(old @patterns, kept, :merged(successors)) and not successors.has(root)
    invariant if is_exact(is_same) { has_counterparts(old @patterns, kept, :merged(successors)) }
    invariant every other: PatternId {
      if waiting.has(other) { identical(waiting.get(other), (old @patterns).get(other)) }
    }

    invariant is_ranked(kept, ranks) and not kept.has(root)
    invariant every other: PatternId {
      if kept.has(other) { successors.get(other) == other }
    }

    invariant every other: PatternId {
      if waiting.has(other) {
        (old @patterns).has(other) and not kept.has(other) and not successors.has(other)
      }
    }

    invariant every other: PatternId {
      if kept.has(other) { (old @patterns).has(other) }
    }

    invariant every other: PatternId {
      if successors.get(other) is some(successor) { kept.has(successor) }
    }

    // The root can't be placed, so it can't stand in for another pattern.
    if id == root { continue }

    pattern = take_redirected(edit waiting, id, successors)
    spec (was_kept, earlier, redirected) = (kept, successors, pattern)
    match_id = find_or_list(edit by_keys, kept, id, pattern, key, can_compare, is_same)
    successors[id] = match_id else id
    if match_id is none {
      kept[id] = pattern
      spec ranks = :topped(ranks, id)
    }

    // Left to search for this, the prover can give up on an importer's items, such as Sets.
    proof merges_one_more(old @patterns, was_kept, kept, earlier, successors, id, redirected)
  }

  spec (was_kept, earlier) = (kept, successors)
  kept[root] = take_redirected(edit waiting, root, successors)
  successors[root] = root

  // The root is the last to be merged.
  proof merges_one_more(old @patterns, was_kept, kept, earlier, successors, root, kept[root])
  prove every id: PatternId {
    if kept.get(id) is some(pattern) { is_measured(pattern, kept) }
  } by {
    counterpart_is_measured(old @patterns, old @ranks, kept, :merged(successors), id)
  }

  @links = Links.of(kept)
  @patterns = kept
  @ranks = proof_only(:topped(ranks, root))
  prove is_ranked(@patterns, @ranks)
  prove every id: PatternId { successors.has(id) == (old @patterns).has(id) }
  prove every id: PatternId {
    if is_exact(is_same) and successors.get(id) is some(successor) {
      identical(@items_of(successor), (old self).items_of(id))
    }
  } by {
    counterparts_read_alike(old @patterns, old @ranks, @patterns, @ranks, :merged(successors), id)
  }

  successors.filter((id, successor) => id != successor)
}

fn take_redirected<T: Owned + Copy>(
  edit waiting: Patterns<T>,
  id: PatternId,
  successors: Map<PatternId, PatternId>,
) -> Pattern<T> {
  claim (old waiting).get(id) is some(original)
    and is_counterpart(original, result, :merged(successors))
  claim not waiting.has(id)
  claim every other: PatternId {
    other == id or identical(waiting.get(other), (old waiting).get(other))
  }

  claim every c: PatternId {
    if placements_in(result.parts, c) > 0 {
      any _, successor in successors { successor == c }
    }
  }

  var pattern = waiting.swap_remove(id) else panic("each pattern is listed once")
  pattern.redirect(successors)
  pattern
}

// Returns a kept pattern that's the same as this one. If there's none, it lists this one.
fn find_or_list<T: Owned + Equal, K: Owned + Copy + Key>(
  edit by_keys: Map<List<Part<K>>, List<PatternId>>,
  kept: Patterns<T>,
  id: PatternId,
  pattern: Pattern<T>,
  key: fn(T) -> K,
  can_compare: fn(T) -> Bool,
  is_same: fn(T, T) -> Bool,
) -> PatternId? {
  claim if result is some(match_id) { kept.has(match_id) and kept[match_id].ends == pattern.ends }
  claim if result is some(match_id) and is_exact(is_same) {
    identical(kept.get(match_id), some(pattern))
  }

  // This comes first, since `==` recurses, and a deep enough item would overflow the stack.
  if pattern.parts.any(part => part is :item(item) and not can_compare(item)) { return none }

  // One that holds a NaN equals nothing, so listing it would only slow each later search.
  if pattern != pattern { return none }

  edit candidates = by_keys.get_or_insert(pattern.parts.map(part => part.keyed(key)), [])
  for candidate in candidates {
    if kept[candidate].is_same_as(pattern, is_same) { return candidate }
  }

  candidates.push(id)
  none
}

fn Part.keyed<T: Owned, K: Owned>(self, key: fn(T) -> K) -> Part<K> {
  match self {
    :item(item) => :item(key(item))
    :whole(id) => :whole(id)
    :trimmed(id, start, end) => :trimmed(id, start, end)
  }
}
