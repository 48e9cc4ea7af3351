// Proves that making a pattern of a passage changes no pattern's items. None of this is compiled.

part of arrangement

// The patterns that rank at least as high as this one, and so all those that contain it.
spec fn Arrangement.ranked_from(self, id: PatternId) -> [PatternId] {
  @patterns.keys().filter(other => @ranks.of(other) >= @ranks.of(id))
}

// A new pattern that's made of a holder's parts can be placed in the holder. The patterns from the
// holder up keep their order, and can all be ranked above the new one.
proof fn new_pattern_fits_in<T: Owned + Copy>(
  before: Arrangement<T>,
  after: Arrangement<T>,
  holder: PatternId,
  id: PatternId,
) {
  spec above = before.ranked_from(holder)

  require before.patterns.has(holder) and not before.patterns.has(id)
  require after.patterns.has(id) and before.are_parts_from(holder, after.patterns[id].parts)
  require every other: PatternId {
    other == id or identical(after.patterns.get(other), before.patterns.get(other))
  }

  claim above.has(holder) and not above.has(id) and after.links.has_parents_in(above)
  claim placements(after.patterns, holder, id) == 0
  claim identical(after.spell([:whole(id)]), after.items_of(id))

  prove every other: PatternId {
    above.has(other)
      == (before.patterns.has(other) and before.ranks.of(other) >= before.ranks.of(holder))
  }

  prove every child: PatternId {
    if placements(after.patterns, id, child) > 0 { placements(before.patterns, holder, child) > 0 }
  }

  // Only importers need this: a list of one part spells out that part's items.
  spelled_alone(after.patterns, after.ranks, :whole(id))
}

// Whether a splice has been made in one pattern, and no other has changed.
spec fn is_spliced_in<T: Owned>(
  before: Patterns<T>,
  after: Patterns<T>,
  edited: PatternId,
  splice: Splice<T>,
) -> Bool {
  before.get(edited) is some(was)
    and after.get(edited) is some(now)
    and is_spliced(was, now, splice.indexes.start, splice.indexes.end, splice.new)
    and every other: PatternId {
      other == edited or identical(after.get(other), before.get(other))
    }
}

// A splice that doesn't change its pattern's size leaves every pattern measured.
proof fn regrouping_keeps_sizes<T: Owned>(
  before: Patterns<T>,
  after: Patterns<T>,
  edited: PatternId,
  splice: Splice<T>,
) {
  require are_measured(before) and can_splice(before, edited, splice) and growth_of(splice) == 0
  require is_spliced_in(before, after, edited, splice)
  claim are_measured(after)

  prove every id: PatternId { size_in(after, id) == size_in(before, id) }
}

// If one pattern gets other parts that spell out the same items, every pattern reads as it did.
proof fn regrouping_reads_alike<T: Owned + Copy>(
  before: Patterns<T>,
  ranks: Ranks,
  after: Patterns<T>,
  new_ranks: Ranks,
  edited: PatternId,
  id: PatternId,
) {
  require is_ranked(before, ranks) and is_ranked(after, new_ranks)
  require before.has(edited) and after.has(edited) and before.has(id)
  require every other: PatternId {
    other == edited or identical(after.get(other), before.get(other))
  }

  require identical(spelled(before, ranks, after[edited].parts), items_in(before, ranks, edited))
  decreases new_ranks.of(id)
  claim identical(items_in(after, new_ranks, id), items_in(before, ranks, id))

  prove every part in after[id].parts {
    if part.placed() is some(child) {
      identical(items_in(after, new_ranks, child), items_in(before, ranks, child))
    }
  } by {
    if part.placed() is some(child) {
      regrouping_reads_alike(before, ranks, after, new_ranks, edited, child)
    }
  }

  parts_read_alike(before, ranks, after, new_ranks, after[id].parts)
  items_are_spelled(before, ranks, id)
}

// A splice that puts in the very items that it replaces leaves every pattern's items as they were.
proof fn regrouping_keeps_items<T: Owned + Copy>(
  song: Arrangement<T>,
  after: Patterns<T>,
  ranks: Ranks,
  edited: PatternId,
  splice: Splice<T>,
) {
  spec (before, range) = (song.patterns, splice.change.before)

  require is_ranked(after, ranks) and is_spliced_in(before, after, edited, splice)
  require song.has_range(edited, range)
    and puts_in(before, song.ranks, edited, splice, song.items_within(edited, range))

  claim every id: PatternId {
    if before.has(id) { identical(items_in(after, ranks, id), song.items_of(id)) }
  }

  // Only importers need this: to cut out a range and put it back changes nothing.
  proof {
    items = song.items_of(edited)
    prove identical(
      items,
      items[..range.start] + items[range.start..range.end] + items[range.end..],
    )
  }

  // So the edited pattern's new parts spell out its old items.
  prove identical(song.spell(after[edited].parts), song.items_of(edited))
  prove every id: PatternId {
    if before.has(id) { identical(items_in(after, ranks, id), song.items_of(id)) }
  } by {
    regrouping_reads_alike(before, song.ranks, after, ranks, edited, id)
  }
}
