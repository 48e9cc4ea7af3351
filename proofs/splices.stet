// Proves what a splice puts into its pattern. None of this is compiled.

part of arrangement

// Whether a splice is sound, puts just what these parts spell out in place of the items that it
// says it replaces, and places nothing new but what they do.
spec fn Arrangement.is_splice_of(self, id: PatternId, splice: Splice<T>, parts: [Part<T>]) -> Bool {
  can_splice(@patterns, id, splice)
    and puts_in(@patterns, @ranks, id, splice, @spell(parts))
    and every child: PatternId {
      if placements(@patterns, id, child) == 0 {
        placements_in(splice.new.parts, child) == placements_in(parts, child)
      }
    }
}

// Whether a splice's indexes are in its pattern, and its new parts could be.
spec fn Arrangement.has_sound_parts(self, id: PatternId, splice: Splice<T>) -> Bool {
  @patterns.get(id) is some(pattern)
    and 0 <= splice.indexes.start <= splice.indexes.end <= pattern.parts.size
    and can_be_placed(splice.new.parts, @patterns)
    and is_measured(splice.new, @patterns)
}

// To replace some parts is to replace all the items that they show.
proof fn splice_replaces_its_parts<T: Owned + Copy>(
  song: Arrangement<T>,
  id: PatternId,
  splice: Splice<T>,
) {
  spec pattern = song.patterns[id]
  spec (first, past) = (splice.indexes.start, splice.indexes.end)
  spec (before, after) = (splice.change.before, splice.change.after)
  spec new = splice.new

  require song.has_sound_parts(id, splice)
  require before.start == offset_in(pattern, first) and before.end == offset_in(pattern, past)
  require after.start == before.start and after.end == after.start + offset_in(new, new.ends.size)

  claim song.is_splice_of(id, splice, new.parts)

  split_at_parts(song.patterns, song.ranks, id, first, past)
  offset_is_right(song.patterns, song.ranks, new, new.parts.size)

  // Only importers need this: the new parts spell out the middle of the spliced pattern.
  proof {
    (front, back) = (pattern.parts[..first], pattern.parts[past..])
    spelled_in_three(song.patterns, song.ranks, front, new.parts, back)
    just_the_middle(
      song.spell(front + new.parts + back),
      song.spell(front),
      song.spell(new.parts),
      song.spell(back),
    )
  }
}

// A passage lies within its parts. For a gap, that's only so because no part surrounds it.
proof fn leftovers_lie_in_holder<T: Owned + Copy>(
  song: Arrangement<T>,
  holder: PatternId,
  covered: Range,
  indexes: Range,
) {
  spec pattern = song.patterns[holder]
  spec size = covered.end - covered.start

  require song.has_range(holder, covered) and song.is_holder(holder, covered.start, size)
  require are_indexes_of(pattern, covered, indexes)

  claim covered.end <= offset_in(pattern, indexes.end) <= song.items_of(holder).size

  split_at_parts(song.patterns, song.ranks, holder, indexes.start, indexes.end)
}

// With a holder's leftovers around them, a caller's parts are just as sound, and only longer.
proof fn leftovers_add_no_fault<T: Owned + Copy>(
  song: Arrangement<T>,
  holder: PatternId,
  front: [Part<T>],
  parts: [Part<T>],
  back: [Part<T>],
) {
  spec all = front + parts + back

  require song.are_parts_from(holder, front) and song.are_parts_from(holder, back)

  claim (every part in all { song.can_place(part) }) == every part in parts { song.can_place(part) }
  claim identical(song.spell(all), song.spell(front) + song.spell(parts) + song.spell(back))

  // Only importers need this: joining lists of parts joins their items.
  spelled_in_three(song.patterns, song.ranks, front, parts, back)
}

// To replace a passage's parts, and put back what's left of them, is to replace just the passage.
proof fn splice_keeps_its_leftovers<T: Owned + Copy>(
  song: Arrangement<T>,
  holder: PatternId,
  splice: Splice<T>,
  parts: [Part<T>],
  leftovers: (List<Part<T>>, List<Part<T>>),
) {
  spec (front, back) = (leftovers.0, leftovers.1)
  spec (pattern, items) = (song.patterns[holder], song.items_of(holder))
  spec (first, past) = (splice.indexes.start, splice.indexes.end)
  spec wider = Range { start: offset_in(pattern, first), end: offset_in(pattern, past) }
  spec (covered, after) = (splice.change.before, splice.change.after)
  spec new = splice.new

  require song.has_sound_parts(holder, splice) and identical(new.parts, front + parts + back)
  require 0 <= wider.start <= covered.start <= covered.end <= wider.end <= items.size
  require song.are_parts_from(holder, front) and song.are_parts_from(holder, back)
  require identical(song.spell(front), items[wider.start..covered.start])
  require identical(song.spell(back), items[covered.end..wider.end])
  require after.start == covered.start
    and after.end == wider.start + offset_in(new, new.ends.size) - (wider.end - covered.end)

  claim song.is_splice_of(holder, splice, parts)

  split_at_parts(song.patterns, song.ranks, holder, first, past)
  offset_is_right(song.patterns, song.ranks, new, new.parts.size)
  prove every child: PatternId {
    if placements(song.patterns, holder, child) == 0 {
      placements_in(new.parts, child) == placements_in(parts, child)
    }
  } by {
    prove placements_in(front, child) == 0 and placements_in(back, child) == 0
  }

  // Only importers need this: the leftovers join up with the items on either side of them.
  proof {
    (earlier, later) = (pattern.parts[..first], pattern.parts[past..])
    spelled_in_three(song.patterns, song.ranks, front, parts, back)
    spelled_in_three(song.patterns, song.ranks, earlier, new.parts, later)
    spliced = song.spell(earlier + new.parts + later)
    replaced_with_leftovers(items, spliced, wider, covered, song.spell(parts))
  }
}

// A splice does the same in a pattern's copy as it would have in the original.
proof fn splice_suits_copy<T: Owned + Copy>(
  before: Arrangement<T>,
  id: PatternId,
  after: Arrangement<T>,
  own_copy: PatternId,
  splice: Splice<T>,
  added: [T],
) {
  require after.reads_like(before)
    and identical(after.patterns.get(own_copy), before.patterns.get(id))
  require every other: PatternId {
    if before.patterns.has(other) {
      size_in(after.patterns, other) == size_in(before.patterns, other)
    }
  }

  require can_splice(before.patterns, id, splice)
    and puts_in(before.patterns, before.ranks, id, splice, added)
  claim can_splice(after.patterns, own_copy, splice)
  claim puts_in(after.patterns, after.ranks, own_copy, splice, added)

  parts = before.patterns[id].parts
  spliced = parts[..splice.indexes.start] + splice.new.parts + parts[splice.indexes.end..]
  prove every part in parts {
    if part.placed() is some(child) {
      placements(before.patterns, id, child) > 0 and before.patterns.has(child)
    }
  }

  still_measured(splice.new, before.patterns, after.patterns)
  parts_read_alike(before.patterns, before.ranks, after.patterns, after.ranks, parts)
  parts_read_alike(before.patterns, before.ranks, after.patterns, after.ranks, spliced)
  items_are_spelled(before.patterns, before.ranks, id)
}

// Only an unshared path's own placements lead into it, so it has all of its holder's containers.
proof fn path_has_all_containers<T: Owned + Copy>(
  song: Arrangement<T>,
  path: [Step],
  splice: Splice<T>,
) {
  spec containers = path.map(step => step.pattern)

  require is_ready_to_edit(song.patterns, path, splice)

  claim song.links.has_parents_in(containers)
  claim every id: PatternId { containers.has(id) == is_on(path, id) }
  claim every id: PatternId {
    if song.is_held(id) or placements_in(splice.new.parts, id) > 0 { not is_on(path, id) }
  }

  prove every level in 0..path.size {
    every parent: PatternId {
      if placements(song.patterns, parent, path[level].pattern) > 0 {
        level > 0 and parent == path[level - 1].pattern
      }
    }
  }
}

// To replace an item with itself and some parts is allowed just when inserting those parts is.
proof fn item_is_put_back<T: Owned + Copy>(
  song: Arrangement<T>,
  path: [Step],
  parts: [Part<T>],
  item: T,
) {
  spec alone = [Part<T>.item(item)]

  require path.size > 0 and song.items_of(path[0].pattern).size > 0

  claim song.allows_local_edit(path, parts + alone, 1) == song.allows_local_edit(path, parts, 0)
  claim song.allows_local_edit(path, alone + parts, 1) == song.allows_local_edit(path, parts, 0)

  prove song.spell(parts + alone).size == song.spell(parts).size + 1
  prove song.spell(alone + parts).size == song.spell(parts).size + 1
  prove every id: PatternId {
    placements_in(parts + alone, id) == placements_in(parts, id)
      and placements_in(alone + parts, id) == placements_in(parts, id)
  }
}
