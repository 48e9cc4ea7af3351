// Proves what a splice puts into its pattern. None of this is compiled.

part of arrangement

// A splice does the same in a pattern's copy as it would have in the original.
proof fn splice_suits_copy<T: Owned + Copy>(
  before: Arrangement<T>,
  id: PatternId,
  after: Arrangement<T>,
  own_copy: PatternId,
  splice: Splice<T>,
  added: [T],
) {
  require after.reads_like(before)
    and identical(after.patterns.get(own_copy), before.patterns.get(id))
  require every other: PatternId {
    if before.patterns.has(other) {
      size_in(after.patterns, other) == size_in(before.patterns, other)
    }
  }

  require can_splice(before.patterns, id, splice)
    and puts_in(before.patterns, before.ranks, id, splice, added)
  claim can_splice(after.patterns, own_copy, splice)
  claim puts_in(after.patterns, after.ranks, own_copy, splice, added)

  parts = before.patterns[id].parts
  spliced = parts[..splice.indexes.start] + splice.new.parts + parts[splice.indexes.end..]
  prove every part in parts {
    if part.placed() is some(child) {
      placements(before.patterns, id, child) > 0 and before.patterns.has(child)
    }
  }

  still_measured(splice.new, before.patterns, after.patterns)
  parts_read_alike(before.patterns, before.ranks, after.patterns, after.ranks, parts)
  parts_read_alike(before.patterns, before.ranks, after.patterns, after.ranks, spliced)
  items_are_spelled(before.patterns, before.ranks, id)
}

// A splice that doesn't change its pattern's size leaves every pattern measured.
proof fn regrouping_keeps_sizes<T: Owned>(
  before: Patterns<T>,
  after: Patterns<T>,
  edited: PatternId,
  splice: Splice<T>,
) {
  require are_measured(before) and can_splice(before, edited, splice) and growth_of(splice) == 0
  require after.has(edited)
    and is_spliced(
      before[edited],
      after[edited],
      splice.indexes.start,
      splice.indexes.end,
      splice.new,
    )
  require every other: PatternId {
    other == edited or identical(after.get(other), before.get(other))
  }

  claim are_measured(after)

  prove every id: PatternId { size_in(after, id) == size_in(before, id) }
}

// If one pattern gets other parts that spell out the same items, every pattern reads as it did.
proof fn regrouping_reads_alike<T: Owned + Copy>(
  before: Patterns<T>,
  ranks: Ranks,
  after: Patterns<T>,
  new_ranks: Ranks,
  edited: PatternId,
  id: PatternId,
) {
  require is_ranked(before, ranks) and is_ranked(after, new_ranks)
  require before.has(edited) and after.has(edited) and before.has(id)
  require every other: PatternId {
    other == edited or identical(after.get(other), before.get(other))
  }

  require identical(spelled(before, ranks, after[edited].parts), items_in(before, ranks, edited))
  decreases new_ranks.of(id)
  claim identical(items_in(after, new_ranks, id), items_in(before, ranks, id))

  prove every part in after[id].parts {
    if part.placed() is some(child) {
      identical(items_in(after, new_ranks, child), items_in(before, ranks, child))
    }
  } by {
    if part.placed() is some(child) {
      regrouping_reads_alike(before, ranks, after, new_ranks, edited, child)
    }
  }

  parts_read_alike(before, ranks, after, new_ranks, after[id].parts)
  items_are_spelled(before, ranks, id)
}
