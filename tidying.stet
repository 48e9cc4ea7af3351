// Removes patterns that aren't needed. None of this changes the flat sequence.

part of arrangement

// Removes the patterns that the root doesn't contain, and returns their ids. Those in `keep` stay,
// as do the patterns that they contain.
pub fn Arrangement.discard_unused(edit self, keep: [PatternId] = []) -> ignorable List<PatternId>
    fails Refusal {
  if keep.first_where(id => not @patterns.has(id)) is some(id) { fail :unknown_pattern(id) }

  used = @contents_of([root].list() + keep)
  unused = @patterns.keys().filter(id => not used.has(id))
  @patterns.retain((id, _) => used.has(id))
  @links = Links.of(@patterns)
  unused
}

// Returns some patterns, and all those that they contain, directly or indirectly.
fn Arrangement.contents_of(self, take pending: List<PatternId>) -> Set<PatternId> {
  var found = Set.of(pending)
  while pending.pop() is some(id) {
    for part in @patterns[id].parts {
      if part.placed() is some(inner) and found.add(inner) { pending.push(inner) }
    }
  }

  found
}
