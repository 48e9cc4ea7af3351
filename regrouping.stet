// Makes a pattern of a passage. This changes the holder's parts, and none of its items.

part of arrangement

// Puts a passage's parts into a new pattern, and places that whole in their stead, wherever the
// holder is placed. What's left of a partly covered placement stays beside it. Returns the new id.
pub fn Arrangement.make_pattern(edit self, start: Int, end: Int) -> PatternId fails Refusal {
  spec was = old self

  claim succeeds == (0 <= start < end <= was.flat().size)
  claim if fails { identical(self, was) }
  claim @reads_like(was)
  claim if succeeds {
    not was.patterns.has(result)
      and @patterns.size == was.patterns.size + 1
      and identical(@items_of(result), was.flat()[start..end])
  }

  // Only the holder changes, and it places the new pattern.
  claim if succeeds {
    was.path_to_holder(start, end).last() is some(holder)
      and is_same_off_path(was.patterns, @patterns, [holder])
      and placements(@patterns, holder.pattern, result) == 1
  }

  path = @path_to_holder(start, end)
  if start == end { fail :empty_passage }

  holder = path[path.size - 1]
  covered = Range.at(holder.offset, end - start)
  proof size_is_right(@patterns, @ranks, holder.pattern)
  id = @define(@parts_within(holder.pattern, covered))

  proof new_pattern_fits_in(was, self, holder.pattern, id)
  splice = @splice_of_passage(holder.pattern, covered, [:whole(id)])
  @regroup(holder.pattern, splice, proof_only(was.ranked_from(holder.pattern)))
  id
}

// Makes a splice that leaves a pattern's items as they are, so no placement has to be refitted.
// `above` has that pattern and all that contain it.
fn Arrangement.regroup(
  edit self,
  id: PatternId,
  take splice: Splice<T>,
  above: ProofOnly<List<PatternId>>,
) {
  proved require can_splice(@patterns, id, splice)
    and @has_range(id, splice.change.before)
    and puts_in(@patterns, @ranks, id, splice, @items_within(id, splice.change.before))
  proved require above.has(id) and @links.has_parents_in(above)
  proved require every child: PatternId {
    if placements_in(splice.new.parts, child) > 0 {
      placements(@patterns, id, child) > 0 or not above.has(child)
    }
  }

  claim @reads_like(old self) and @patterns.size == old @patterns.size
  claim every other: PatternId {
    other == id or identical(@patterns.get(other), (old @patterns).get(other))
  }

  claim every child: PatternId {
    if placements(old @patterns, id, child) == 0 {
      placements(@patterns, id, child) == placements_in((old splice).new.parts, child)
    }
  }

  replace_parts(edit @patterns, edit @links, id, splice.indexes, take splice.new)
  @ranks = proof_only(:lifted(@ranks, above))
  prove is_ranked(@patterns, @ranks)
  proof regrouping_keeps_sizes(old @patterns, @patterns, id, old splice)
  proof regrouping_keeps_items(old self, @patterns, @ranks, id, old splice)
}
