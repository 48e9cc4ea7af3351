// Finds the pattern that holds a passage, and the parts of it that the passage covers.
//
// A *passage* is a flat range, and an empty one is a *gap*. Its *holder* is found from the root, by
// going down into a placement while it shows all of the passage and something more, or, for a gap,
// the items on both sides.

part of arrangement

// Returns the parts that spell out a passage, to be placed elsewhere. They're the holder's own,
// except that a placement that's partly covered is trimmed to what's covered.
pub fn Arrangement.copy_passage(self, start: Int, end: Int) -> List<Part<T>> fails Refusal {
  path = @path_to_holder(Range { start, end })
  holder = path[path.size - 1]
  @patterns[holder.pattern].parts_within(Range.at(holder.offset, end - start))
}

// Returns the path from the root to a passage's holder. Each step's offset is where the passage
// starts in that pattern.
fn Arrangement.path_to_holder(self, passage: Range) -> List<Step> fails Refusal {
  if not passage.fits(@size()) { fail :no_such_range(passage) }

  var path = List<Step>(), id = root, offset = passage.start
  loop {
    pattern = @patterns[id]
    index = pattern.index_at(offset)
    path.push(Step { pattern: id, index, offset })
    inner = pattern.parts.get(index)?.placed() else return path
    if not pattern.extent_of(index).surrounds(Range.at(offset, passage.size())) { return path }
    id = inner
    offset = pattern.inner_offset(index, offset)
  }
}
