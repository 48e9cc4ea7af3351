// Merges identical patterns. This never changes the flat sequence.
//
// A merge goes through the patterns with children first, and gives each a *successor*. That's an
// identical pattern that it has already kept, or else the pattern itself, which is then kept. By
// the time that a pattern is compared, it places its children's successors.

part of arrangement

// Merges patterns that have the same parts, or come to have them as their children are merged. The
// oldest of each group stays. Returns the id that takes the place of each one that was removed.
pub fn Arrangement.merge_identical<T: Owned + Copy + Key>(
  edit self,
) -> ignorable Map<PatternId, PatternId> {
  claim identical(@flat(), (old self).flat()) and @is_merge_of(old self, result)

  @merge(pattern => key_for(pattern, item => item), (a, b) => a == b)
}

// The same, for items that can't be a Map's keys, such as floats. Two items count as the same if
// they're equal, their keys are too, and they're written as the same bytes. So a key that tells few
// items apart only costs time. A record of your own needs a line such as `Cue is Bytes`, which
// mustn't leave out a field. A pattern is left unmerged if an item is nested too deeply for std's
// bytes to write it, which is over 256 levels.
pub fn Arrangement.merge_identical_by<T: Owned + Copy + Equal + Bytes<Anywhere>, K: Owned + Copy + Key>(
  edit self,
  key: fn(T) -> K,
) -> ignorable Map<PatternId, PatternId> {
  proved require bytes.is_lossless<T>()

  // Each importer has to prove this again for its own items, so it needs the condition. Items that
  // hold a Map or a Deque can differ in how they're laid out, though no code can see that.
  claim if reads_back<T>() {
    identical(@flat(), (old self).flat()) and @is_merge_of(old self, result)
  }

  // The depth is checked first, since `==` recurses, and a deep item could overflow the stack.
  @merge(
    pattern => if has_too_deep_item(pattern) { none } else { key_for(pattern, key) },
    (a, b) => is_same_item(a, b),
  )
}

// Two patterns are only compared if their keys are equal. One that has no key is always kept.
fn Arrangement.merge<T: Owned + Copy + Equal, K: Owned + Copy + Key>(
  edit self,
  key_of: fn(Pattern<T>) -> K?,
  is_same: fn(T, T) -> Bool,
) -> Map<PatternId, PatternId> {
  spec before = old @patterns

  claim if is_exact(is_same) {
    identical(@flat(), (old self).flat()) and @is_merge_of(old self, result)
  }

  // Identical patterns are nested equally deeply, so the oldest of them comes first.
  order = @all_patterns()
  var waiting = replace(edit @patterns, Map()), merge = Merge<T, K>.new()
  merge.successors.reserve(order.size)
  for at, id in order {
    invariant every other: PatternId {
      merge.successors.has(other) == (order[..at].has(other) and other != root)
    }

    invariant are_waiting(before, waiting, merge.successors) and merge.is_sound(before)

    // This has to stand apart, or an importer whose items are bare floats can't prove the rest.
    invariant if is_exact(is_same) { merge.is_faithful(before) }

    if id == root { continue }
    pattern = take_redirected(edit waiting, id, merge.successors)
    key = key_of(pattern)
    prove merge.can_take(before, id, pattern)
    merge.find_or_keep(id, pattern, key, is_same, proof_only(before))
  }

  // The root can't be placed, so it mustn't be merged, or have another merged into it.
  top = take_redirected(edit waiting, root, merge.successors)
  prove merge.can_take(before, root, top)
  merge.find_or_keep(root, top, none, is_same, proof_only(before))

  Merge { successors, kept, ranks, .. } = take merge
  @links = Links.of(kept)
  @patterns = kept
  @ranks = ranks
  proof merge_loses_nothing(before, old @ranks, @patterns, @ranks, successors)
  successors.filter((id, successor) => id != successor)
}

// What a merge has decided so far. `by_key` lists the kept patterns that have each key.
type Merge<T: Owned + Copy, K: Owned + Copy + Key> {
  successors: Map<PatternId, PatternId>,
  kept: Patterns<T>,
  by_key: Map<K, List<PatternId>>,
  ranks: ProofOnly<Ranks>,
}

fn Merge.new() -> Merge<T, K> {
  Merge { successors: Map(), kept: Map(), by_key: Map(), ranks: proof_only(:level) }
}

// Finds a kept pattern that's identical to this one, or else keeps this one, and records that as
// its successor.
fn Merge.find_or_keep<T: Owned + Copy + Equal, K: Owned + Copy + Key>(
  edit self,
  id: PatternId,
  take pattern: Pattern<T>,
  take key: K?,
  is_same: fn(T, T) -> Bool,
  before: ProofOnly<Patterns<T>>,
) {
  spec was = old self
  spec is_ready = was.is_sound(before) and was.can_take(before, id, old pattern)

  claim if not was.successors.has(id) { adds_successor(was.successors, @successors, id) }
  claim if old key is none { @successors.get(id) == id }
  claim if is_ready { @is_sound(before) } by {
    places_only_kept(before, was.kept, was.successors, id, old pattern)
    merges_one_more(before, was.kept, @kept, was.successors, @successors, id, old pattern)
  }

  claim if is_ready and was.is_faithful(before) and is_exact(is_same) { @is_faithful(before) } by {
    merges_one_more(before, was.kept, @kept, was.successors, @successors, id, old pattern)
  }

  if take key is some(known) {
    edit candidates = @by_key.get_or_insert(known, [])
    for candidate in candidates {
      if @kept[candidate].is_same_as(pattern, is_same) {
        @successors[id] = candidate
        return
      }
    }

    candidates.push(id)
  }

  @successors[id] = id
  @kept[id] = pattern
  @ranks = proof_only(:topped(@ranks, id))
}

// Takes a pattern from those that are waiting, and has it place its children's successors.
fn take_redirected<T: Owned + Copy>(
  edit waiting: Patterns<T>,
  id: PatternId,
  successors: Map<PatternId, PatternId>,
) -> Pattern<T> {
  claim (old waiting).get(id) is some(original)
    and is_counterpart(original, result, :merged(successors))
  claim not waiting.has(id)
  claim every other: PatternId {
    other == id or identical(waiting.get(other), (old waiting).get(other))
  }

  var pattern = waiting.swap_remove(id) else panic("each pattern is listed once")
  pattern.redirect(successors)
  pattern
}

// Returns a pattern's parts, with each item's key in its place. A pattern that holds a NaN has no
// key, since it equals nothing, and would only slow each later search.
fn key_for<T: Owned + Equal, K: Owned>(pattern: Pattern<T>, key: fn(T) -> K) -> List<Part<K>>? {
  if pattern != pattern { return none }
  pattern.parts.map(part => part.keyed(key))
}

fn Part.keyed<T: Owned, K: Owned>(self, key: fn(T) -> K) -> Part<K> {
  match self {
    :item(item) => :item(key(item))
    :whole(id) => :whole(id)
    :trimmed(id, start, end) => :trimmed(id, start, end)
  }
}

// `==` isn't enough, since 0.0 equals -0.0, and a Map equals one that's in another order.
fn is_same_item<T: Equal + Bytes<Anywhere>>(a: T, b: T) -> Bool {
  claim if result and reads_back<T>() { identical(a, b) }

  a == b and bytes_of(a) is some(saved) and bytes_of(b) == saved
}

fn has_too_deep_item<T: Owned + Bytes<Anywhere>>(pattern: Pattern<T>) -> Bool {
  pattern.parts.any(part => part is :item(item) and bytes_of(item) is none)
}

// Returns none if the item is nested too deeply to be written. The limit isn't this package's own:
// std writes only what its readers accept, which is 256 levels, where a record counts as two
// (`stet doc BYTES`). tests/nested_items.tests fails if that ever changes.
fn bytes_of<T: Bytes<Anywhere>>(item: T) -> List<u8>? {
  var saved = List<u8>()
  bytes.encode_deep_to(item, edit saved) catch TooDeep(_) { return none }
  saved
}

spec fn Merge.is_sound(self, before: Patterns<T>) -> Bool {
  is_ranked(@kept, @ranks) and is_partly_merged(before, @kept, @successors)
}

// Whether each successor has the same items as those that it succeeds, and not just as many.
spec fn Merge.is_faithful(self, before: Patterns<T>) -> Bool {
  has_counterparts(before, @kept, :merged(@successors))
}

// Whether a pattern places its children's successors, and neither it nor the root has one yet.
spec fn Merge.can_take(self, before: Patterns<T>, id: PatternId, pattern: Pattern<T>) -> Bool {
  not @successors.has(id)
    and not @successors.has(root)
    and before.get(id) is some(original)
    and is_counterpart(original, pattern, :merged(@successors))
}

// Whether no pattern has been lost, even an unused one. Each is still here, or else has gone and
// has a successor, and that spells out the same items.
pub spec fn Arrangement.is_merge_of(
  self,
  before: Arrangement<T>,
  successors: Map<PatternId, PatternId>,
) -> Bool {
  every id: PatternId {
    successor = successors.get(id) else id
    successors.has(id) == (before.patterns.has(id) and not @patterns.has(id))
      and if before.patterns.has(id) {
        @patterns.has(successor) and identical(@items_of(successor), before.items_of(id))
      }
  }
}

// Whether each item is identical to the one that's read from its bytes. If so, no two are written
// alike.
pub spec fn reads_back<T: Bytes<Anywhere>>() -> Bool {
  every item: T {
    every saved: [u8] {
      if bytes.spells(saved, item) {
        bytes.try_decode<T>(saved) returns _ and identical(bytes.try_decode<T>(saved), some(item))
      }
    }
  }
}
