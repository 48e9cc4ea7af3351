// Gives one occurrence its own copies of the patterns that it shares.

part of arrangement

// A pattern that was shared, and the copy that one occurrence now has in its place.
pub data Detached { original: PatternId, own_copy: PatternId }

// Copies each shared pattern on the path to a flat position, so that no other position leads
// through those patterns. Returns the copies, outermost first. The flat sequence stays the same.
//
// A `depth` stops it that many placements below the root. So a depth of 1 gives one chorus its own
// list of parts, which go on sharing their riffs with the other choruses.
pub fn Arrangement.detach(edit self, position: Int, depth: Size? = none) -> ignorable List<Detached>
    fails Refusal {
  claim if fails { identical(self, old self) }

  var path = @locate(position)
  if depth is some(levels) { path.truncate(levels + 1) }
  @detach_path(edit path)
}

// Leaves the path leading through the copies.
fn Arrangement.detach_path(edit self, edit path: List<Step>) -> List<Detached> {
  var copies = List<Detached>()
  for level in 1..path.size {
    original = path[level].pattern

    // Copying a pattern places all its children again, so the rest of the path is then shared too.
    if @links.is_shared(original) {
      own_copy = @copy_placed(path[level - 1].pattern, path[level - 1].index)
      path[level].pattern = own_copy
      copies.push(Detached { original, own_copy })
    }
  }

  copies
}

// Points one placement at a new copy of its pattern, and returns the copy.
fn Arrangement.copy_placed(edit self, parent: PatternId, index: Int) -> PatternId {
  placement = @patterns[parent].parts[index]
  original = placement.placed() else panic("only the last step of a path is an item")
  own_copy = @add(@patterns[original])
  @patterns[parent].parts[index] = placement.placing(own_copy)
  @links.remove(parent, original)
  @links.add(parent, own_copy)
  own_copy
}
