// Proves what a splice puts into its pattern. None of this is compiled.

part of arrangement

// A splice does the same in a pattern's copy as it would have in the original.
proof fn splice_suits_twin<T: Owned + Copy>(
  before: Arrangement<T>,
  id: PatternId,
  after: Arrangement<T>,
  twin: PatternId,
  splice: Splice<T>,
  added: [T],
) {
  require after.reads_like(before) and identical(after.patterns.get(twin), before.patterns.get(id))
  require every other: PatternId {
    if before.patterns.has(other) {
      size_in(after.patterns, other) == size_in(before.patterns, other)
    }
  }

  require can_splice(before.patterns, id, splice)
    and puts_in(before.patterns, before.ranks, id, splice, added)
  claim can_splice(after.patterns, twin, splice)
  claim puts_in(after.patterns, after.ranks, twin, splice, added)

  parts = before.patterns[id].parts
  spliced = parts[..splice.indexes.start] + splice.new.parts + parts[splice.indexes.end..]
  prove every part in parts {
    if part.placed() is some(child) {
      placements(before.patterns, id, child) > 0 and before.patterns.has(child)
    }
  }

  prove every part in splice.new.parts {
    if part.placed() is some(child) { placements_in(splice.new.parts, child) > 0 }
  }

  still_measured(splice.new, before.patterns, after.patterns)
  parts_read_alike(before.patterns, before.ranks, after.patterns, after.ranks, parts)
  parts_read_alike(before.patterns, before.ranks, after.patterns, after.ranks, spliced)
  items_are_spelled(before.patterns, before.ranks, id)
  items_are_spelled(after.patterns, after.ranks, twin)
}
