// Terms for the claims about how many items each part shows. None of this is compiled.

import ../arrangement { Part, PatternId }
import ../pattern { Pattern, Patterns, Refit, Splice }
import ./nesting { can_be_placed, placements_in }

// The stored offset at which a part starts. The index may be one past the last part's.
pub spec fn offset_in<T: Owned>(pattern: Pattern<T>, index: Int) -> Int {
  pattern.ends.get(index - 1) else 0
}

// The stored size of a pattern.
pub spec fn size_in<T: Owned>(patterns: Patterns<T>, id: PatternId) -> Int {
  if patterns.get(id) is some(pattern) { offset_in(pattern, pattern.ends.size) } else { 0 }
}

// Whether a part shows `size` items, and if it's a trim, lies within its pattern.
pub spec fn has_size<T: Owned>(part: Part<T>, size: Int, patterns: Patterns<T>) -> Bool {
  match part {
    :item(_) => size == 1
    :whole(id) => size == size_in(patterns, id)
    :trimmed(id, start, end) => size == end - start and 0 <= start <= end <= size_in(patterns, id)
  }
}

// Whether a pattern's ends agree with its parts, and its trims lie within their patterns.
pub spec fn is_measured<T: Owned>(pattern: Pattern<T>, patterns: Patterns<T>) -> Bool {
  pattern.ends.size == pattern.parts.size and every index, part in pattern.parts {
    has_size(part, offset_in(pattern, index + 1) - offset_in(pattern, index), patterns)
  }
}

pub spec fn are_measured<T: Owned>(patterns: Patterns<T>) -> Bool {
  every id: PatternId {
    if patterns.get(id) is some(pattern) { is_measured(pattern, patterns) }
  }
}

// Whether `after` is `before`, with the parts from `first` up to `past` replaced by those of `new`.
pub spec fn is_spliced<T: Owned>(
  before: Pattern<T>,
  after: Pattern<T>,
  first: Int,
  past: Int,
  new: Pattern<T>,
) -> Bool {
  start = offset_in(before, first)
  new_past = first + new.parts.size
  0 <= first <= past <= before.parts.size
    and identical(after.parts, before.parts[..first] + new.parts + before.parts[past..])
    and after.ends.size == after.parts.size
    and every index in 0..=after.parts.size {
      offset_in(after, index)
        == if index <= first {
          offset_in(before, index)
        } else if index <= new_past {
          start + offset_in(new, index - first)
        } else {
          start
            + offset_in(new, new.ends.size)
            + offset_in(before, index - new_past + past)
            - offset_in(before, past)
        }
    }
}

// How many items a splice replaces.
pub spec fn removed_by<T: Owned>(splice: Splice<T>) -> Int {
  splice.change.before.end - splice.change.before.start
}

// How many items a splice's pattern gains.
pub spec fn growth_of<T: Owned>(splice: Splice<T>) -> Int {
  splice.change.after.end - splice.change.before.end
}

// Whether a splice's parts are sound, and its change lies within the pattern and agrees with them.
pub spec fn can_splice<T: Owned>(patterns: Patterns<T>, id: PatternId, splice: Splice<T>) -> Bool {
  pattern = patterns.get(id) else return false
  (first, past) = (splice.indexes.start, splice.indexes.end)
  (before, after) = (splice.change.before, splice.change.after)
  0 <= first <= past <= pattern.parts.size
    and can_be_placed(splice.new.parts, patterns)
    and is_measured(splice.new, patterns)
    and 0 <= before.start <= before.end <= size_in(patterns, id)
    and before.start == after.start <= after.end
    and growth_of(splice)
      == offset_in(splice.new, splice.new.ends.size)
        - offset_in(pattern, past)
        + offset_in(pattern, first)
}

// Whether the refits are in order, and each is for a different one of a pattern's parts.
pub spec fn are_in_order(refits: [Refit], part_count: Int) -> Bool {
  every at, refit in refits {
    0 <= refit.index < part_count and every earlier in 0..at { refits[earlier].index < refit.index }
  }
}

// How many items the parts before this index gain.
pub spec fn growth_before(refits: [Refit], index: Int) -> Int {
  refits.sum(refit => if refit.index < index { refit.growth } else { 0 })
}

// How far the window of the part at this index moves.
pub spec fn shift_at(refits: [Refit], index: Int) -> Int {
  refits.sum(refit => if refit.index == index { refit.shift } else { 0 })
}

pub spec fn growth_at(refits: [Refit], index: Int) -> Int {
  growth_before(refits, index + 1) - growth_before(refits, index)
}

// Whether `after` is the same part as `before`, except that a trim's window has moved.
pub spec fn is_moved<T: Owned>(before: Part<T>, after: Part<T>, shift: Int, growth: Int) -> Bool {
  :trimmed(id, start, end) = before else return identical(after, before)
  after is :trimmed(new_id, new_start, new_end)
    and new_id == id
    and new_start == start + shift
    and new_end == end + shift + growth
}

// Whether `after` is `before` with these refits made.
pub spec fn is_refitted<T: Owned>(before: Pattern<T>, after: Pattern<T>, refits: [Refit]) -> Bool {
  after.parts.size == before.parts.size
    and after.ends.size == before.ends.size
    and (every index in 0..=before.ends.size {
      offset_in(after, index) == offset_in(before, index) + growth_before(refits, index)
    })
    and every index, part in before.parts {
      is_moved(part, after.parts[index], shift_at(refits, index), growth_at(refits, index))
    }
}

// Whether a part that has its size will still have it, once it's refitted and the pattern that it
// places has `inner_size` items.
pub spec fn will_have_size<T: Owned>(
  part: Part<T>,
  size: Int,
  shift: Int,
  growth: Int,
  inner_size: Int,
) -> Bool {
  match part {
    :item(_) => growth == 0
    :whole(_) => size + growth == inner_size
    :trimmed(_, start, end) => 0 <= start + shift <= end + shift + growth <= inner_size
  }
}

// A part shows as many items as its pattern's ends say, and if it's a trim, lies within its
// pattern.
pub proof fn part_has_its_size<T: Owned>(pattern: Pattern<T>, patterns: Patterns<T>, index: Int) {
  require is_measured(pattern, patterns) and 0 <= index < pattern.parts.size
  claim has_size(
    pattern.parts[index],
    offset_in(pattern, index + 1) - offset_in(pattern, index),
    patterns,
  )
}

pub proof fn offsets_rise<T: Owned>(
  pattern: Pattern<T>,
  patterns: Patterns<T>,
  first: Int,
  later: Int,
) {
  require is_measured(pattern, patterns) and 0 <= first <= later <= pattern.parts.size
  decreases later
  claim offset_in(pattern, first) <= offset_in(pattern, later)

  if first < later { offsets_rise(pattern, patterns, first, later - 1) }
}

// A pattern stays measured while its children keep their sizes.
pub proof fn still_measured<T: Owned>(
  pattern: Pattern<T>,
  before: Patterns<T>,
  after: Patterns<T>,
) {
  require is_measured(pattern, before)
  require every child: PatternId {
    if placements_in(pattern.parts, child) > 0 { size_in(after, child) == size_in(before, child) }
  }

  claim is_measured(pattern, after)
}

pub proof fn spliced_is_measured<T: Owned>(
  before: Pattern<T>,
  after: Pattern<T>,
  first: Int,
  past: Int,
  new: Pattern<T>,
  patterns: Patterns<T>,
) {
  require is_spliced(before, after, first, past, new)
    and is_measured(before, patterns)
    and is_measured(new, patterns)
  claim is_measured(after, patterns)
}
