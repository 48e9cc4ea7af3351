// Gives one occurrence its own copies of the patterns that it shares.

part of arrangement

// A pattern that was shared, and the copy that one occurrence now has in its place.
pub data Detached { original: PatternId, own_copy: PatternId }

// Copies each shared pattern on the path to a flat position, so that no other position leads
// through those patterns. Returns the copies, outermost first. The flat sequence stays the same.
//
// A `depth` stops it that many placements below the root. So a depth of 1 gives one chorus its own
// list of parts, which go on sharing their riffs with the other choruses.
pub fn Arrangement.detach(edit self, position: Int, depth: Size? = none) -> ignorable List<Detached>
    fails Refusal {
  path = @locate(position)
  var copies = List<Detached>(), parent = root
  for level in 0..min(path.size - 1, depth else path.size) {
    original = path[level + 1].pattern

    // Copying a pattern places all its children again, so the rest of the path is then shared too.
    if @links.is_shared(original) {
      parent = @copy_placed(parent, path[level].index)
      copies.push(Detached { original, own_copy: parent })
    } else {
      parent = original
    }
  }

  copies
}

// Points one placement at a new copy of its pattern, and returns the copy.
fn Arrangement.copy_placed(edit self, parent: PatternId, index: Int) -> PatternId {
  placement = @patterns[parent].parts[index]
  original = placement.placed() else panic("only the last step of a path is an item")
  own_copy = @add(@patterns[original])
  @patterns[parent].parts[index] = placement.placing(own_copy)
  @links.remove(parent, original)
  @links.add(parent, own_copy)
  own_copy
}
