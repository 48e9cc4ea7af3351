// Changes a pattern's parts, for every placement of it.

part of arrangement

// Adds parts at the end of the flat sequence, or of another pattern. Returns the flat ranges that
// changed, in order.
pub fn Arrangement.append(
  edit self,
  take parts: List<Part<T>>,
  pattern: PatternId = root,
) -> ignorable List<Change> fails Refusal {
  claim if succeeds {
    count = (old self).parts_of(pattern)?.size else 0
    @is_shared_edit_of(old self, pattern, count, count, old parts)
  }

  claim if fails { identical(self, old self) }

  @insert_parts(pattern, @part_count(pattern), parts)
}

// Inserts parts before the one at `index`, which counts parts and not items. A trimmed placement
// shows them if it shows the items on both sides. Returns the flat ranges that changed, in order.
pub fn Arrangement.insert_parts(
  edit self,
  pattern: PatternId,
  index: Int,
  take parts: List<Part<T>>,
) -> ignorable List<Change> fails Refusal {
  claim if succeeds {
    @is_shared_edit_of(old self, pattern, index, index, old parts)
  }

  claim if fails { identical(self, old self) }

  @splice(pattern, Range { start: index, end: index }, @measure(parts))
}

// Removes the parts from index `start` up to `end`. Returns the flat ranges that changed, in order.
pub fn Arrangement.remove_parts(
  edit self,
  pattern: PatternId,
  start: Int,
  end: Int,
) -> ignorable List<Change> fails Refusal {
  claim if succeeds { @is_shared_edit_of(old self, pattern, start, end, []) }
  claim if fails { identical(self, old self) }

  @splice(pattern, Range { start, end }, Pattern.empty())
}

// Whether one pattern's parts from `first` up to `past` have been replaced by the new ones, and
// nothing else has changed but the windows of trims. So every whole placement shows the edit.
pub spec fn Arrangement.is_shared_edit_of(
  self,
  before: Arrangement<T>,
  edited: PatternId,
  first: Int,
  past: Int,
  new: [Part<T>],
) -> Bool {
  was = before.patterns.get(edited) else return false
  now = @patterns.get(edited) else return false
  0 <= first <= past <= was.parts.size
    and identical(now.parts, was.parts[..first] + new + was.parts[past..])
    and identical(@items_of(edited), before.spell(now.parts))
    and @only_moves_trims_outside(before, edited)
}

// Whether the patterns are the same ones, and apart from the edited one, differ only in their
// trims.
spec fn Arrangement.only_moves_trims_outside(
  self,
  before: Arrangement<T>,
  edited: PatternId,
) -> Bool {
  every id: PatternId {
    @patterns.has(id) == before.patterns.has(id)
      and if id != edited and @patterns.has(id) {
        differs_only_in_trims(before.patterns[id].parts, @patterns[id].parts)
      }
  }
}

spec fn differs_only_in_trims<T: Owned>(before: [Part<T>], after: [Part<T>]) -> Bool {
  after.size == before.size and every index, part in before {
    if part is :trimmed(id, _, _) {
      after[index] is :trimmed(same, _, _) and same == id
    } else {
      identical(after[index], part)
    }
  }
}

fn Arrangement.part_count(self, id: PatternId) -> Size fails Refusal {
  (@patterns.get(id) else fail :unknown_pattern(id)).parts.size
}

// Replaces some of a pattern's parts, and all the items that they show.
fn Arrangement.splice(
  edit self,
  id: PatternId,
  indexes: Range,
  take new: Pattern<T>,
) -> List<Change> fails Refusal {
  proved require can_be_placed(new.parts, @patterns) and is_measured(new, @patterns)
  claim if succeeds {
    @is_shared_edit_of(old self, id, indexes.start, indexes.end, (old new).parts)
  }

  claim if fails { identical(self, old self) }

  if not indexes.fits(@part_count(id)) { fail :no_such_range(indexes) }
  @replace_everywhere(id, @splice_of_parts(id, indexes, new))
}

// Returns the splice that replaces all that a pattern's parts at `indexes` show.
fn Arrangement.splice_of_parts(
  self,
  id: PatternId,
  indexes: Range,
  take new: Pattern<T>,
) -> Splice<T> {
  proved require @patterns.has(id) and 0 <= indexes.start <= indexes.end <= @patterns[id].parts.size
  proved require can_be_placed(new.parts, @patterns) and is_measured(new, @patterns)
  claim result.indexes == indexes and identical(result.new, old new)
  claim result.change.before.start == offset_in(@patterns[id], indexes.start)
    and result.change.before.end == offset_in(@patterns[id], indexes.end)
  claim @is_splice_of(id, result, (old new).parts) by {
    splice_replaces_its_parts(self, id, result)
  }

  start = @patterns[id].start_of(indexes.start)
  change = Change.at(start, @patterns[id].start_of(indexes.end) - start, new.size())
  Splice { indexes, new, change }
}

// Makes a splice in a pattern, and refits the patterns that contain it.
fn Arrangement.replace_everywhere(edit self, id: PatternId, take splice: Splice<T>) -> List<Change>
    fails Refusal {
  spec indexes = (old splice).indexes
  spec new = (old splice).new

  proved require can_splice(@patterns, id, splice)
  claim if succeeds {
    @is_shared_edit_of(old self, id, indexes.start, indexes.end, new.parts)
  }

  claim if fails { identical(self, old self) }

  containers = @links.containers(id)
  if splice.new.first_placed(inner => containers.has(inner)) is some(inner) { fail :cycle(inner) }
  plan = @plan(id, splice.change, containers)

  // Nothing has changed up to here, and nothing can be refused from here on.
  replace_parts(edit @patterns, edit @links, id, splice.indexes, take splice.new)
  refit_all(edit @patterns, plan.refits)
  @ranks = proof_only(:lifted(@ranks, containers.keys()))
  proof plan_keeps_sizes(old self, @patterns, plan, id, indexes, new)
  prove is_ranked(@patterns, @ranks)
  proof edited_pattern_is_spelled(old self, @patterns, @ranks, containers, id)
  proof plan_only_moves_trims(old self, @patterns, plan, id, indexes, new)
  plan.changes
}

// This leaves the pattern's containers to be refitted. An Arrangement's claims don't hold until
// they have been, so it takes just the fields that it changes.
fn replace_parts<T: Owned>(
  edit patterns: Patterns<T>,
  edit links: Links,
  id: PatternId,
  indexes: Range,
  take new: Pattern<T>,
) {
  proved require links.is_index_of(patterns)
  proved require patterns.get(id) is some(pattern)
    and pattern.ends.size == pattern.parts.size
    and new.ends.size == new.parts.size
  claim links.is_index_of(patterns) and patterns.size == old patterns.size
  claim patterns.has(id)
    and is_spliced((old patterns)[id], patterns[id], indexes.start, indexes.end, old new)
  claim every other: PatternId {
    other == id or identical(patterns.get(other), (old patterns).get(other))
  }

  claim every child: PatternId {
    placements(patterns, id, child)
      <= placements(old patterns, id, child) + placements_in((old new).parts, child)
  }

  links.remove_all(id, patterns[id].parts[indexes.start..indexes.end])
  links.add_all(id, new.parts)
  patterns[id].splice(indexes.start, indexes.end, new)
}

fn refit_all<T: Owned>(edit patterns: Patterns<T>, refits: Map<PatternId, List<Refit>>) {
  proved require every id, moves in refits {
    patterns.get(id) is some(pattern)
      and pattern.ends.size == pattern.parts.size
      and are_in_order(moves, pattern.parts.size)
  }

  claim every id: PatternId {
    if refits.get(id) is some(moves) {
      patterns.has(id) and is_refitted((old patterns)[id], patterns[id], moves)
    } else {
      identical(patterns.get(id), (old patterns).get(id))
    }
  }

  claim every parent: PatternId {
    every child: PatternId {
      placements(patterns, parent, child) == placements(old patterns, parent, child)
    }
  }

  for container, moves in refits {
    invariant every id: PatternId {
      if refits.get(id) is some(made) and not _rest.has(id) {
        patterns.has(id) and is_refitted((old patterns)[id], patterns[id], made)
      } else {
        identical(patterns.get(id), (old patterns).get(id))
      }
    }

    invariant every parent: PatternId {
      every child: PatternId {
        placements(patterns, parent, child) == placements(old patterns, parent, child)
      }
    }

    patterns[container].refit(moves)
  }
}
