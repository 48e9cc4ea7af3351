// One pattern's parts, and where each of them lies among its items.

import ./arrangement { Part }

// Part i shows the items from `ends[i - 1]` up to `ends[i]`. An *index* counts parts, and an
// *offset* counts items.
pub data Pattern<T: Owned> { parts: List<Part<T>>, ends: List<Size> }

// Returns the number of items.
pub fn Pattern.size(self) -> Size { @start_of(@ends.size) }

// Returns the offset at which a part starts. The index may be one past the last part's.
pub fn Pattern.start_of(self, index: Int) -> Size {
  if index == 0 { 0 } else { @ends[index - 1] }
}

// Returns the index of the part that shows the item at this offset.
pub fn Pattern.index_at(self, offset: Int) -> Size { @ends.partition_point(end => end <= offset) }

// Converts an offset in this pattern to an offset in the one that the part at `index` places.
pub fn Pattern.inner_offset(self, index: Int, offset: Int) -> Int {
  offset - @start_of(index) + @parts[index].skipped()
}

// Replaces the parts from `first` up to `past` with those of `new`.
pub fn Pattern.splice(edit self, first: Int, past: Int, take new: Pattern<T>) {
  start = @start_of(first)
  @shift_ends(past, start + new.size() - @start_of(past))
  @ends.replace_range(first, past, new.ends.map(end => start + end))
  @parts.replace_range(first, past, take new.parts)
}

fn Pattern.shift_ends(edit self, first: Int, growth: Int) {
  if growth == 0 { return }
  for edit end in @ends[first..] { end += growth }
}
