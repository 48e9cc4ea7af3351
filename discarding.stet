// Removes the patterns that nothing uses. This never changes the flat sequence.

part of arrangement

// Removes the patterns that the root doesn't contain, and returns their ids. Those in `keep` stay,
// as do the patterns that they contain.
pub fn Arrangement.discard_unused(edit self, keep: [PatternId] = []) -> ignorable List<PatternId>
    fails Refusal {
  claim identical(@flat(), (old self).flat())
  claim succeeds == every id in keep { (old @patterns).has(id) }
  claim if succeeds {
    every id in keep {
      @patterns.has(id) and identical(@items_of(id), (old self).items_of(id))
    }
  }

  claim if succeeds {
    every id: PatternId {
      result.has(id) == ((old @patterns).has(id) and not @patterns.has(id))
    }
  }

  claim every id: PatternId {
    if @patterns.has(id) { identical(@patterns.get(id), (old @patterns).get(id)) }
  }

  claim if fails { identical(self, old self) }

  if keep.first_where(id => not @patterns.has(id)) is some(id) { fail :unknown_pattern(id) }

  used = @contents_of([root].list() + keep)
  unused = @patterns.keys().filter(id => not used.has(id))
  @patterns.retain((id, _) => used.has(id))
  @links = Links.of(@patterns)
  proof the_rest_read_alike(old @patterns, @ranks, @patterns)
  unused
}

// Returns some patterns, and all those that they contain, directly or indirectly.
fn Arrangement.contents_of(self, outermost: [PatternId]) -> Set<PatternId> {
  claim every id in outermost { result.has(id) }
  claim every p: PatternId {
    every c: PatternId {
      if result.has(p) and placements(@patterns, p, c) > 0 { result.has(c) }
    }
  }

  var found = Set.of(outermost), pending = found.keys()
  while pending.pop() is some(id) {
    invariant every first in outermost { found.has(first) }
    invariant every p: PatternId {
      every c: PatternId {
        if found.has(p) and placements(@patterns, p, c) > 0 { found.has(c) or pending.has(p) }
      }
    }

    for at, part in @patterns[id].parts {
      invariant every first in outermost { found.has(first) }
      invariant every p: PatternId {
        every c: PatternId {
          if found.has(p) and placements(@patterns, p, c) > 0 {
            found.has(c) or pending.has(p) or p == id
          }
        }
      }

      invariant every c: PatternId {
        if placements_in(@patterns[id].parts[..at], c) > 0 { found.has(c) }
      }

      if part.placed() is some(inner) and found.add(inner) { pending.push(inner) }
    }
  }

  found
}
