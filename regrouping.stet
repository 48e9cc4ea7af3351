// Makes a pattern of a passage. This changes the holder's parts, and none of its items.

part of arrangement

// Puts a passage's parts into a new pattern, and places that whole in their stead, wherever the
// holder is placed. What's left of a partly covered placement stays beside it. Returns the new id.
pub fn Arrangement.make_pattern(edit self, start: Int, end: Int) -> PatternId fails Refusal {
  spec was = old self

  claim succeeds == (0 <= start < end <= was.flat().size)
  claim if fails { identical(self, was) }
  claim @reads_like(was)
  claim if succeeds {
    not was.patterns.has(result)
      and @patterns.size == was.patterns.size + 1
      and identical(@items_of(result), was.flat()[start..end])
  }

  // Only the holder changes, and it places the new pattern.
  claim if succeeds {
    was.path_to_holder(start, end).last() is some(holder)
      and is_same_off_path(was.patterns, @patterns, [holder])
      and placements(@patterns, holder.pattern, result) == 1
  }

  path = @path_to_holder(start, end)
  if start == end { fail :empty_passage }

  holder = path[path.size - 1]
  covered = Range.at(holder.offset, end - start)
  parts = @parts_within(holder.pattern, covered)

  // These keep their order, and will all rank above the new pattern.
  spec above = @patterns.keys().filter(other => @ranks.of(other) >= @ranks.of(holder.pattern))
  prove every other: PatternId {
    above.has(other) == (@patterns.has(other) and @ranks.of(other) >= @ranks.of(holder.pattern))
  }

  prove every child: PatternId {
    if placements_in(parts, child) > 0 { placements(@patterns, holder.pattern, child) > 0 }
  }

  proof size_is_right(@patterns, @ranks, holder.pattern)
  id = @define(parts)
  prove placements(@patterns, holder.pattern, id) == 0

  // For stored functions (proofs/joining.stet).
  proof {
    spelled_alone(@patterns, @ranks, :whole(id))
    prove identical(@spell([:whole(id)]), @items_within(holder.pattern, covered))
  }

  splice = @splice_of_passage(holder.pattern, covered, [:whole(id)])
  prove @links.has_parents_in(above)
  @regroup(holder.pattern, splice, proof_only(above))
  id
}

// Makes a splice that leaves a pattern's items as they are, so no placement has to be refitted.
// `above` has that pattern and all that contain it.
fn Arrangement.regroup(
  edit self,
  id: PatternId,
  take splice: Splice<T>,
  above: ProofOnly<List<PatternId>>,
) {
  proved require can_splice(@patterns, id, splice)
    and @has_range(id, splice.change.before)
    and puts_in(@patterns, @ranks, id, splice, @items_within(id, splice.change.before))
  proved require above.has(id) and @links.has_parents_in(above)
  proved require every child: PatternId {
    if placements_in(splice.new.parts, child) > 0 {
      placements(@patterns, id, child) > 0 or not above.has(child)
    }
  }

  claim @reads_like(old self) and @patterns.size == old @patterns.size
  claim every other: PatternId {
    other == id or identical(@patterns.get(other), (old @patterns).get(other))
  }

  claim every child: PatternId {
    if placements(old @patterns, id, child) == 0 {
      placements(@patterns, id, child) == placements_in((old splice).new.parts, child)
    }
  }

  replace_parts(edit @patterns, edit @links, id, splice.indexes, take splice.new)
  @ranks = proof_only(:lifted(@ranks, above))
  prove is_ranked(@patterns, @ranks)
  proof regrouping_keeps_sizes(old @patterns, @patterns, id, old splice)

  // For stored functions (proofs/joining.stet).
  proof {
    (items, range) = ((old self).items_of(id), (old splice).change.before)
    prove identical(
      items,
      items[..range.start] + items[range.start..range.end] + items[range.end..],
    )
  }

  prove identical((old self).spell(@patterns[id].parts), (old self).items_of(id))
  prove every other: PatternId {
    if (old @patterns).has(other) { identical(@items_of(other), (old self).items_of(other)) }
  } by {
    regrouping_reads_alike(old @patterns, old @ranks, @patterns, @ranks, id, other)
  }
}
