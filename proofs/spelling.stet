// What the placements spell out, which is defined by the parts alone, without the stored offsets.
// None of this is compiled.

import ../arrangement { Part, PatternId }
import ../pattern { Pattern, Patterns, Splice }
import ./joining { cut_apart, range_of_middle, range_of_shown, spelled_in_two, spelled_up_to }
import ./nesting { Ranks, is_ranked }
import ./sizes {
  are_measured, growth_of, is_measured, offset_in, offsets_rise, removed_by, size_in,
}

// What a part shows, given the items of the pattern that it places.
pub spec fn shown_by<T: Owned + Copy>(part: Part<T>, inner: [T]) -> [T] {
  match part {
    :item(item) => [item]
    :whole(_) => inner
    :trimmed(_, start, end) => if 0 <= start <= end <= inner.size { inner[start..end] } else { [] }
  }
}

// A pattern's items.
pub spec fn items_in<T: Owned + Copy>(patterns: Patterns<T>, ranks: Ranks, id: PatternId) -> [T] {
  opaque

  first_items_in(patterns, ranks, id, patterns.get(id)?.parts.size else 0)
}

// What a pattern's first `count` parts show. The ranks are only here to show that the recursion
// ends, since a child always ranks below its parent.
spec fn first_items_in<T: Owned + Copy>(
  patterns: Patterns<T>,
  ranks: Ranks,
  id: PatternId,
  count: Int,
) -> [T] {
  decreases (ranks.of(id), max(count, 0))

  pattern = patterns.get(id) else return []
  part = pattern.parts.get(count - 1) else return []
  inner_items = if part.placed() is some(inner) and ranks.of(inner) < ranks.of(id) {
    first_items_in(patterns, ranks, inner, patterns.get(inner)?.parts.size else 0)
  } else {
    []
  }

  first_items_in(patterns, ranks, id, count - 1) + shown_by(part, inner_items)
}

pub spec fn part_items<T: Owned + Copy>(patterns: Patterns<T>, ranks: Ranks, part: Part<T>) -> [T] {
  shown_by(part, if part.placed() is some(inner) { items_in(patterns, ranks, inner) } else { [] })
}

pub spec fn spelled<T: Owned + Copy>(patterns: Patterns<T>, ranks: Ranks, parts: [Part<T>]) -> [T] {
  parts.flat_map(part => part_items(patterns, ranks, part))
}

pub proof fn items_are_spelled<T: Owned + Copy>(
  patterns: Patterns<T>,
  ranks: Ranks,
  id: PatternId,
) {
  require is_ranked(patterns, ranks) and patterns.has(id)
  claim identical(items_in(patterns, ranks, id), spelled(patterns, ranks, patterns[id].parts))

  first_items_are_spelled(patterns, ranks, id, patterns[id].parts.size)
}

proof fn first_items_are_spelled<T: Owned + Copy>(
  patterns: Patterns<T>,
  ranks: Ranks,
  id: PatternId,
  count: Int,
) {
  require is_ranked(patterns, ranks) and patterns.has(id) and 0 <= count <= patterns[id].parts.size
  decreases count
  claim identical(
    first_items_in(patterns, ranks, id, count),
    spelled(patterns, ranks, patterns[id].parts[..count]),
  )

  if count == 0 { return }
  first_items_are_spelled(patterns, ranks, id, count - 1)
}

// A pattern's stored size is the number of items that it spells out.
pub proof fn size_is_right<T: Owned + Copy>(patterns: Patterns<T>, ranks: Ranks, id: PatternId) {
  require is_ranked(patterns, ranks) and are_measured(patterns)
  decreases ranks.of(id)
  claim items_in(patterns, ranks, id).size == size_in(patterns, id)

  pattern = patterns.get(id) else return
  prove every part in pattern.parts {
    if part.placed() is some(inner) {
      items_in(patterns, ranks, inner).size == size_in(patterns, inner)
    }
  } by {
    if part.placed() is some(inner) { size_is_right(patterns, ranks, inner) }
  }

  items_are_spelled(patterns, ranks, id)
  offset_adds_up(patterns, ranks, pattern, pattern.parts.size)
}

proof fn offset_adds_up<T: Owned + Copy>(
  patterns: Patterns<T>,
  ranks: Ranks,
  pattern: Pattern<T>,
  index: Int,
) {
  require is_measured(pattern, patterns) and 0 <= index <= pattern.parts.size
  require every part in pattern.parts {
    if part.placed() is some(inner) {
      items_in(patterns, ranks, inner).size == size_in(patterns, inner)
    }
  }

  decreases index
  claim spelled(patterns, ranks, pattern.parts[..index]).size == offset_in(pattern, index)

  if index == 0 { return }
  offset_adds_up(patterns, ranks, pattern, index - 1)
}

// So is each of its stored offsets.
pub proof fn offset_is_right<T: Owned + Copy>(
  patterns: Patterns<T>,
  ranks: Ranks,
  pattern: Pattern<T>,
  index: Int,
) {
  require is_ranked(patterns, ranks) and are_measured(patterns)
  require is_measured(pattern, patterns) and 0 <= index <= pattern.parts.size
  claim spelled(patterns, ranks, pattern.parts[..index]).size == offset_in(pattern, index)

  prove every id: PatternId { items_in(patterns, ranks, id).size == size_in(patterns, id) } by {
    size_is_right(patterns, ranks, id)
  }

  offset_adds_up(patterns, ranks, pattern, index)
}

// A pattern's items are those before a part, those that it shows, and those after it.
pub proof fn split_at_part<T: Owned + Copy>(
  patterns: Patterns<T>,
  ranks: Ranks,
  id: PatternId,
  index: Int,
) {
  spec parts = patterns[id].parts
  spec front = spelled(patterns, ranks, parts[..index])
  spec middle = part_items(patterns, ranks, parts[index])

  require is_ranked(patterns, ranks) and are_measured(patterns)
  require patterns.has(id) and 0 <= index < patterns[id].parts.size

  claim identical(
    items_in(patterns, ranks, id),
    front + middle + spelled(patterns, ranks, parts[index + 1..]),
  )
  claim front.size == offset_in(patterns[id], index)
    and front.size + middle.size == offset_in(patterns[id], index + 1)

  items_are_spelled(patterns, ranks, id)
  offset_is_right(patterns, ranks, patterns[id], index)

  // Only importers need this: cutting the parts on both sides of one cuts their items there too.
  spelled_up_to(patterns, ranks, parts, index)
}

// What lies within one part is that item, or a range of the placed pattern.
pub proof fn range_in_part<T: Owned + Copy>(
  patterns: Patterns<T>,
  ranks: Ranks,
  id: PatternId,
  index: Int,
  start: Int,
  end: Int,
) {
  spec items = items_in(patterns, ranks, id)
  spec part = patterns[id].parts[index]
  spec inward = part.skipped() - offset_in(patterns[id], index)

  require is_ranked(patterns, ranks) and are_measured(patterns)
  require patterns.has(id) and 0 <= index < patterns[id].parts.size
  require offset_in(patterns[id], index) <= start < end <= offset_in(patterns[id], index + 1)

  claim 0 <= start and end <= items.size
  claim if part is :item(item) {
    identical(items[start], item) and offset_in(patterns[id], index + 1) == start + 1
  }

  claim if part.placed() is some(inner) {
    inner_items = items_in(patterns, ranks, inner)
    0 <= start + inward
      and end + inward <= inner_items.size
      and identical(items[start..end], inner_items[start + inward..end + inward])
  }

  split_at_part(patterns, ranks, id, index)

  // Only importers need this: the range is one of the part's items, and so of its pattern's.
  proof {
    range_of_middle(
      items,
      spelled(patterns, ranks, patterns[id].parts[..index]),
      part_items(patterns, ranks, part),
      spelled(patterns, ranks, patterns[id].parts[index + 1..]),
      start,
      end,
    )

    if part.placed() is some(inner) {
      lead = offset_in(patterns[id], index)
      range_of_shown(part, items_in(patterns, ranks, inner), start - lead, end - lead)
      prove identical(
        items[start..end],
        part_items(patterns, ranks, part)[start - lead..end - lead],
      )
    }
  }
}

// Whether `after` is `before`, with `removed` items at this offset replaced by the new ones.
pub spec fn is_replaced<T: Owned + Copy>(
  before: [T],
  after: [T],
  offset: Int,
  removed: Int,
  new: [T],
) -> Bool {
  0 <= offset <= offset + removed <= before.size
    and identical(after, before[..offset] + new + before[offset + removed..])
}

// What a pattern would spell out after a splice.
spec fn spliced_items<T: Owned + Copy>(
  patterns: Patterns<T>,
  ranks: Ranks,
  id: PatternId,
  splice: Splice<T>,
) -> [T] {
  parts = patterns.get(id)?.parts else return []
  (first, past) = (splice.indexes.start, splice.indexes.end)
  if not 0 <= first <= past <= parts.size { return [] }
  spelled(patterns, ranks, parts[..first] + splice.new.parts + parts[past..])
}

// The items that a splice says are new.
pub spec fn added_by<T: Owned + Copy>(
  patterns: Patterns<T>,
  ranks: Ranks,
  id: PatternId,
  splice: Splice<T>,
) -> [T] {
  (items, range) = (spliced_items(patterns, ranks, id, splice), splice.change.after)
  if 0 <= range.start <= range.end <= items.size { items[range.start..range.end] } else { [] }
}

// Whether a splice would leave a pattern's items as they are, except that `added` takes the place
// of those that it says it replaces.
pub spec fn puts_in<T: Owned + Copy>(
  patterns: Patterns<T>,
  ranks: Ranks,
  id: PatternId,
  splice: Splice<T>,
  added: [T],
) -> Bool {
  identical(added_by(patterns, ranks, id, splice), added)
    and added.size == removed_by(splice) + growth_of(splice)
    and is_replaced(
      items_in(patterns, ranks, id),
      spliced_items(patterns, ranks, id, splice),
      splice.change.before.start,
      removed_by(splice),
      added,
    )
}

// The parts between two indexes show the items between their offsets.
pub proof fn split_at_parts<T: Owned + Copy>(
  patterns: Patterns<T>,
  ranks: Ranks,
  id: PatternId,
  first: Int,
  past: Int,
) {
  spec pattern = patterns[id]
  spec items = items_in(patterns, ranks, id)

  require is_ranked(patterns, ranks) and are_measured(patterns)
  require patterns.has(id) and 0 <= first <= past <= patterns[id].parts.size

  claim 0 <= offset_in(pattern, first) <= offset_in(pattern, past) <= items.size
    and identical(
      spelled(patterns, ranks, pattern.parts[..first]),
      items[..offset_in(pattern, first)],
    )
    and identical(
      spelled(patterns, ranks, pattern.parts[past..]),
      items[offset_in(pattern, past)..],
    )

  items_are_spelled(patterns, ranks, id)
  offset_is_right(patterns, ranks, pattern, first)

  // Only importers need this: cutting the parts at either index cuts the items at its offset.
  proof {
    offset_is_right(patterns, ranks, pattern, past)
    offsets_rise(pattern, patterns, first, past)
    spelled_in_two(patterns, ranks, pattern.parts, first)
    spelled_in_two(patterns, ranks, pattern.parts, past)
    cut_apart(
      items,
      spelled(patterns, ranks, pattern.parts[..past]),
      spelled(patterns, ranks, pattern.parts[past..]),
    )
  }
}
