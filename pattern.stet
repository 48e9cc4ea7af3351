// One pattern's parts, and where each of them lies among its items.

import ./arrangement { Change, Part, PatternId, Range }
import ./proofs/counterparts { is_counterpart }
import ./proofs/merges { is_exact }
import ./proofs/nesting { placements_in }
import ./proofs/sizes {
  are_in_order, growth_at, growth_before, is_moved, is_refitted, is_spliced, shift_at,
}
import ./proofs/swaps { is_swapped }

// Part i shows the items from `ends[i - 1]` up to `ends[i]`. An *index* counts parts, and an
// *offset* counts items.
pub data Pattern<T: Owned> { parts: List<Part<T>>, ends: List<Size> }

pub type Patterns<T: Owned> = Map<PatternId, Pattern<T>>

// A placement's window moves by `shift` items, and gains `growth` items at its end.
pub data Refit { index: Int, shift: Int, growth: Int }

// Replaces the parts at `indexes` with those of `new`. These may begin and end with what's left of
// the old ones, so `change` says which of the pattern's items are replaced.
pub data Splice<T: Owned> { indexes: Range, new: Pattern<T>, change: Change }

pub fn Pattern.empty() -> Pattern<T> { Pattern { parts: [], ends: [] } }

// Returns the number of items.
pub fn Pattern.size(self) -> Size { @start_of(@ends.size) }

// Returns the offset at which a part starts. The index may be one past the last part's.
pub fn Pattern.start_of(self, index: Int) -> Size {
  if index == 0 { 0 } else { @ends[index - 1] }
}

// Returns the index of the part that shows the item at this offset.
pub fn Pattern.index_at(self, offset: Int) -> Size { @ends.partition_point(end => end <= offset) }

// Converts an offset in this pattern to an offset in the one that the part at `index` places.
pub fn Pattern.inner_offset(self, index: Int, offset: Int) -> Int {
  offset - @start_of(index) + @parts[index].skipped()
}

// Returns the offsets of the items that the part at `index` shows.
pub fn Pattern.extent_of(self, index: Int) -> Range {
  Range { start: @start_of(index), end: @ends[index] }
}

// Returns the first pattern that's placed in this one and passes the test.
pub fn Pattern.first_placed(self, matches: fn(PatternId) -> Bool) -> PatternId? {
  claim if result is some(id) { placements_in(@parts, id) > 0 and matches(id) }
  claim if result is none {
    every id: PatternId {
      if placements_in(@parts, id) > 0 { not matches(id) }
    }
  }

  for part in @parts {
    if part.placed() is some(id) and matches(id) { return id }
  }

  none
}

// Whether two patterns are equal, and `is_same` can't tell any of their items apart.
pub fn Pattern.is_same_as<T: Owned + Equal>(
  self,
  other: Pattern<T>,
  is_same: fn(T, T) -> Bool,
) -> Bool {
  claim if result { @ends == other.ends }
  claim if result and is_exact(is_same) { identical(self, other) }

  if self != other { return false }
  for index, part in @parts {
    if part is :item(a) and other.parts[index] is :item(b) and not is_same(a, b) { return false }
  }

  true
}

// Replaces each child with its successor.
pub fn Pattern.redirect<T: Owned + Copy>(edit self, successors: Map<PatternId, PatternId>) {
  claim is_counterpart(old self, self, :merged(successors))

  for index in 0..@parts.size {
    if @parts[index].placed() is some(id) { @parts[index] = @parts[index].placing(successors[id]) }
  }
}

// Makes each placement of one child into the same placement of another.
pub fn Pattern.swap<T: Owned + Copy>(edit self, old_child: PatternId, new_child: PatternId) {
  claim is_swapped(old self, self, old_child, new_child)

  for edit part in @parts {
    if part.placed() == old_child { part = part.placing(new_child) }
  }
}

// Replaces the parts from `first` up to `past` with those of `new`.
pub fn Pattern.splice(edit self, first: Int, past: Int, take new: Pattern<T>) {
  claim identical(@parts, (old @parts)[..first] + (old new).parts + (old @parts)[past..])
  claim if old @ends.size == old @parts.size and (old new).ends.size == (old new).parts.size {
    is_spliced(old self, self, first, past, old new)
  }

  start = @start_of(first)
  shift_all(edit @ends[past..], start + new.size() - @start_of(past))
  @ends.replace_range(first, past, new.ends.map(end => start + end))
  @parts.replace_range(first, past, take new.parts)
}

// Adjusts placements whose patterns have changed. The refits are in order of index.
pub fn Pattern.refit(edit self, refits: [Refit]) {
  claim every child: PatternId {
    placements_in(@parts, child) == placements_in(old @parts, child)
  }

  claim if old @ends.size == old @parts.size and are_in_order(refits, old @parts.size) {
    is_refitted(old self, self, refits)
  }

  spec is_valid = @ends.size == @parts.size and are_in_order(refits, @parts.size)
  var growth = 0
  for at, refit in refits {
    spec reached = refits.get(at)?.index else @ends.size

    invariant @parts.size == old @parts.size and @ends.size == old @ends.size
    invariant growth == refits[..at].sum(done => done.growth)
    invariant if is_valid {
      every i in 0..@ends.size {
        @ends[i]
          == (old @ends)[i] + if i < reached { growth_before(refits[..at], i + 1) } else { 0 }
      }
    }

    invariant every i, part in old @parts {
      is_moved(part, @parts[i], shift_at(refits[..at], i), growth_at(refits[..at], i))
    }

    if @parts[refit.index] is :trimmed(id, start, end) {
      @parts[refit.index] = :trimmed(id, start + refit.shift, end + refit.shift + refit.growth)
    }

    growth += refit.growth
    past = refits.get(at + 1)?.index else @ends.size
    shift_all(edit @ends[refit.index..past], growth)
  }
}

fn shift_all(edit ends: [Size], shift: Int) {
  claim ends.size == old ends.size and every i in 0..ends.size { ends[i] == (old ends)[i] + shift }

  // This keeps an edit that changes no size from costing time for each later part.
  if shift == 0 { return }
  for edit end in ends { end += shift }
}
