// Gives one occurrence its own copies of the patterns that it shares.

part of arrangement

// A pattern that was shared, and the copy that one occurrence now has in its place.
pub data Detached { original: PatternId, own_copy: PatternId }

// Copies each shared pattern on the path to a flat position, so that no other position leads
// through those patterns. Returns the copies, outermost first. The flat sequence stays the same.
//
// A `depth` stops it that many placements below the root. So a depth of 1 gives one chorus its own
// list of parts, which go on sharing their riffs with the other choruses.
pub fn Arrangement.detach(edit self, position: Int, depth: Size? = none) -> ignorable List<Detached>
    fails Refusal {
  claim identical(@flat(), (old self).flat())
  claim @reads_like(old self)
  claim succeeds == (0 <= position < (old self).flat().size)
  claim if succeeds {
    whole_path = (old self).locate(position)
    @is_local_edit_of(
      old self,
      whole_path[..min(whole_path.size, (depth else whole_path.size) + 1)],
    )
  }

  claim if fails { identical(self, old self) }

  var path = @locate(position)
  if depth is some(levels) { path.truncate(levels + 1) }
  @detach_path(edit path, @unshared_length(path))
}

// Returns how many patterns on a path come before the first that's shared. The rest are all shared,
// since they lie inside that one.
fn Arrangement.unshared_length(self, path: [Step]) -> Size {
  proved require is_path(@patterns, path)
  claim result > 0 and is_unshared(@patterns, path, result)
  claim not is_unshared(@patterns, path, result + 1)

  for level in 1..path.size {
    prove placements(@patterns, path[level - 1].pattern, path[level].pattern) > 0
    if @links.is_shared(path[level].pattern) { return level }
  }

  path.size
}

// Copies the patterns from level `first` on, and leaves the path leading through the copies.
fn Arrangement.detach_path(edit self, edit path: List<Step>, first: Size) -> List<Detached> {
  proved require is_path(@patterns, path) and first > 0 and is_unshared(@patterns, path, first)
  claim @reads_like(old self) and @spares_held(old self, [])
  claim is_path(@patterns, path) and is_unshared(@patterns, path, path.size)
  claim path.size == old path.size
  claim every level, step in path {
    is_same_step(old @patterns, (old path)[level], @patterns, step)
  }

  claim identical(
    @patterns.get(path[path.size - 1].pattern),
    (old @patterns).get((old path)[path.size - 1].pattern),
  )

  claim every id: PatternId {
    if (old @patterns).has(id) { size_in(@patterns, id) == size_in(old @patterns, id) }
  }

  claim @patterns.size == old @patterns.size + path.size - first
  claim is_same_off_path(old @patterns, @patterns, (old path)[..first])
  claim every level in 0..first { path[level] == (old path)[level] }
  claim every level in first..path.size { not (old @patterns).has(path[level].pattern) }

  var copies = List<Detached>()
  for level in first..path.size {
    // No copy changes what any pattern spells out.
    invariant @reads_like(old self)
    invariant is_path(@patterns, path) and is_unshared(@patterns, path, level)
    invariant every earlier in first..level { not (old @patterns).has(path[earlier].pattern) }
    invariant every at, step in path {
      is_same_step(old @patterns, (old path)[at], @patterns, step)
    }

    invariant identical(
      @patterns.get(path[path.size - 1].pattern),
      (old @patterns).get((old path)[path.size - 1].pattern),
    )

    spec before = @patterns
    spec old_path = path
    original = path[level].pattern
    own_copy = @copy_placed(path[level - 1])
    path[level].pattern = own_copy
    prove every at, step in path { is_same_step(before, old_path[at], @patterns, step) }

    copies.push(Detached { original, own_copy })
  }

  copies
}

// Points one placement at a new copy of its pattern, and returns the copy.
fn Arrangement.copy_placed(edit self, step: Step) -> PatternId {
  spec placed = placed_at(old @patterns, step)

  claim @reads_like(old self) and @spares_held(old self, [])
  claim @patterns.size == old @patterns.size + 1
  claim placed is some(original) and is_copied(old @patterns, @patterns, step, original, result)
  claim is_only_placed_by(@patterns, step.pattern, result)
  claim every child: PatternId {
    child == result
      or placed == child
      or placements(@patterns, step.pattern, child)
        == placements(old @patterns, step.pattern, child)
  }

  placement = @patterns[step.pattern].parts[step.index]
  original = placement.placed() else panic("only the last step of a path is an item")
  own_copy = @add(@patterns[original])
  @patterns[step.pattern].parts[step.index] = placement.placing(own_copy)
  @links.remove(step.pattern, original)
  @links.add(step.pattern, own_copy)
  @ranks = proof_only(:copied(old @ranks, own_copy, original))
  proof {
    prove is_copied(old @patterns, @patterns, step, original, own_copy)
    copy_moves_one_placement(old @patterns, old @ranks, @patterns, step, original, own_copy)
    copy_keeps_ranks(old @patterns, old @ranks, @patterns, step, original, own_copy)
    copy_keeps_sizes(old @patterns, old @ranks, @patterns, step, original, own_copy)
    copy_reads_alike(old @patterns, old @ranks, @patterns, step, original, own_copy)
  }

  own_copy
}
