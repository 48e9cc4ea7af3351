// Proves what a local edit does to the patterns on its path. None of this is compiled.

import ../arrangement { Part, PatternId, Step }
import ../pattern { Pattern, Patterns, Splice }
import ./counterparts { others_read_alike, parts_read_alike }
import ./joining { replaced_in_middle, replaced_in_window, spelled_alone, spelled_in_three }
import ./nesting { Ranks, is_path, is_ranked, is_unshared, placed_at, placements, placements_in }
import ./sizes {
  are_measured, can_splice, growth_of, has_size, is_measured, is_moved, is_spliced, offset_in,
  offsets_rise, part_has_its_size, removed_by, size_in, spliced_is_measured, still_measured,
}
import ./spelling {
  is_replaced, items_are_spelled, items_in, part_items, puts_in, shown_by, size_is_right, spelled,
  split_at_part,
}

// Where a step's item is in the pattern that the step's part places.
pub spec fn offset_below<T: Owned>(patterns: Patterns<T>, step: Step) -> Int {
  pattern = patterns.get(step.pattern) else return 0
  skipped = if pattern.parts.get(step.index) is some(:trimmed(_, start, _)) { start } else { 0 }
  step.offset - offset_in(pattern, step.index) + skipped
}

// Whether a step's part shows this many items from the step's offset on.
pub spec fn shows_all<T: Owned>(patterns: Patterns<T>, step: Step, size: Int) -> Bool {
  patterns.get(step.pattern) is some(pattern)
    and offset_in(pattern, step.index) <= step.offset
    and step.offset + size <= offset_in(pattern, step.index + 1)
}

// Whether every step is about the same run of `size` items, which each placement on the way shows.
pub spec fn leads_down<T: Owned>(patterns: Patterns<T>, path: [Step], size: Int) -> Bool {
  every level in 1..path.size {
    shows_all(patterns, path[level - 1], size)
      and path[level].offset == offset_below(patterns, path[level - 1])
  }
}

// Whether every step is about the item at this flat position, and the last one holds it.
pub spec fn leads_to<T: Owned>(patterns: Patterns<T>, path: [Step], position: Int) -> Bool {
  path.size > 0
    and path[0].offset == position
    and leads_down(patterns, path, 1)
    and shows_all(patterns, path[path.size - 1], 1)
    and placed_at(patterns, path[path.size - 1]) is none
}

// Whether two steps are at the same place, in patterns whose parts lie at the same offsets.
pub spec fn is_same_step<T: Owned>(
  before: Patterns<T>,
  was: Step,
  after: Patterns<T>,
  now: Step,
) -> Bool {
  now.index == was.index
    and now.offset == was.offset
    and offset_below(after, now) == offset_below(before, was)
    and before.get(was.pattern) is some(original)
    and after.get(now.pattern) is some(current)
    and current.ends == original.ends
}

// Whether a splice can be made in the pattern at the end of a path, and replaces the items that
// the path leads down to.
pub spec fn leads_to_splice<T: Owned>(
  patterns: Patterns<T>,
  path: [Step],
  splice: Splice<T>,
) -> Bool {
  is_path(patterns, path)
    and leads_down(patterns, path, removed_by(splice))
    and path[path.size - 1].offset == splice.change.before.start
    and can_splice(patterns, path[path.size - 1].pattern, splice)
}

// Whether `after` is `before`, except that the placement at `index` shows `growth` more items.
pub spec fn is_grown<T: Owned>(
  before: Pattern<T>,
  after: Pattern<T>,
  index: Int,
  growth: Int,
) -> Bool {
  after.parts.size == before.parts.size
    and after.ends.size == before.ends.size
    and (every i in 0..=before.ends.size {
      offset_in(after, i) == offset_in(before, i) + if i > index { growth } else { 0 }
    })
    and every i, part in before.parts {
      is_moved(part, after.parts[i], 0, if i == index { growth } else { 0 })
    }
}

// Whether a splice has been made at the end of a path, and each placement above it has grown
// to match.
pub spec fn is_edited_along<T: Owned>(
  before: Patterns<T>,
  after: Patterns<T>,
  path: [Step],
  splice: Splice<T>,
) -> Bool {
  (every level, step in path {
    before.get(step.pattern) is some(was)
      and after.get(step.pattern) is some(now)
      and if level == path.size - 1 {
        is_spliced(was, now, splice.indexes.start, splice.indexes.end, splice.new)
      } else {
        is_grown(was, now, step.index, growth_of(splice))
      }
  }) and every id: PatternId { is_on(path, id) or identical(after.get(id), before.get(id)) }
}

pub spec fn is_on(path: [Step], id: PatternId) -> Bool {
  any step in path { step.pattern == id }
}

// Whether nothing but the path's own placements leads into the path, and nor will the new parts.
pub spec fn is_ready_to_edit<T: Owned>(
  patterns: Patterns<T>,
  path: [Step],
  splice: Splice<T>,
) -> Bool {
  leads_to_splice(patterns, path, splice)
    and are_measured(patterns)
    and (every step in path { placements_in(splice.new.parts, step.pattern) == 0 })
    and is_unshared(patterns, path, path.size)
    and every parent: PatternId { placements(patterns, parent, path[0].pattern) == 0 }
}

// Each pattern on a path has all the items that the path leads down to.
pub proof fn path_has_the_items<T: Owned + Copy>(
  patterns: Patterns<T>,
  ranks: Ranks,
  path: [Step],
  size: Int,
) {
  require is_ranked(patterns, ranks) and are_measured(patterns)
  require is_path(patterns, path) and leads_down(patterns, path, size)
  require size <= items_in(patterns, ranks, path[path.size - 1].pattern).size
  claim every step in path {
    size <= items_in(patterns, ranks, step.pattern).size <= 1 << 56
  } by {
    pattern = patterns[step.pattern]
    size_is_right(patterns, ranks, step.pattern)
    offsets_rise(pattern, patterns, min(step.index + 1, pattern.parts.size), pattern.parts.size)
  }
}

// The pattern at the end of a path lies inside all the others, so it places none of them.
pub proof fn holder_places_nothing_above<T: Owned>(
  patterns: Patterns<T>,
  ranks: Ranks,
  path: [Step],
) {
  spec holder = path[path.size - 1].pattern

  require is_path(patterns, path) and is_ranked(patterns, ranks)

  claim every step in path { placements(patterns, holder, step.pattern) == 0 }

  prove every level in 1..path.size {
    ranks.of(path[level].pattern) < ranks.of(path[level - 1].pattern)
  }

  prove every level in 0..path.size { ranks.of(holder) <= ranks.of(path[level].pattern) }
}

// A part that places a pattern on the path is one of the path's own steps.
pub proof fn only_the_path_leads_in<T: Owned>(
  patterns: Patterns<T>,
  path: [Step],
  splice: Splice<T>,
  id: PatternId,
  index: Int,
) {
  require is_ready_to_edit(patterns, path, splice)
    and patterns.has(id)
    and 0 <= index < patterns[id].parts.size
  claim if patterns[id].parts[index].placed() is some(child) and is_on(path, child) {
    any step in path[..path.size - 1] { step.pattern == id and step.index == index }
  }

  child = patterns[id].parts[index].placed() else return
  level = path.find_where(step => step.pattern == child) else return
  prove placements(patterns, id, child) > 0 and level > 0
  above = path[level - 1]
  prove placed_at(patterns, above) == child and above.pattern == id
}

pub proof fn local_edit_keeps_sizes<T: Owned>(
  before: Patterns<T>,
  after: Patterns<T>,
  path: [Step],
  splice: Splice<T>,
) {
  require is_ready_to_edit(before, path, splice) and is_edited_along(before, after, path, splice)
  claim are_measured(after)

  growth = growth_of(splice)
  prove every step in path {
    size_in(after, step.pattern) == size_in(before, step.pattern) + growth
  }

  prove every id: PatternId {
    if after.get(id) is some(pattern) { is_measured(pattern, after) }
  } by {
    was = before[id]
    prove is_measured(was, before)
    prove every index, part in was.parts {
      if part.placed() is some(child) and is_on(path, child) {
        any step in path[..path.size - 1] { step.pattern == id and step.index == index }
      }
    } by {
      only_the_path_leads_in(before, path, splice, id, index)
    }

    if path.find_where(step => step.pattern == id) is some(level) {
      step = path[level]
      prove every index, part in was.parts {
        if part.placed() is some(child) and index != step.index { not is_on(path, child) }
      }

      if level == path.size - 1 {
        still_measured(splice.new, before, after)
        spliced_is_measured(
          was,
          after[id],
          splice.indexes.start,
          splice.indexes.end,
          splice.new,
          after,
        )
      } else {
        prove is_grown(was, after[id], step.index, growth)
          and shows_all(before, step, removed_by(splice))
        prove placed_at(before, step) == path[level + 1].pattern
        prove every index, part in after[id].parts {
          has_size(part, offset_in(after[id], index + 1) - offset_in(after[id], index), after)
        } by {
          part_has_its_size(was, before, index)
          prove is_moved(was.parts[index], part, 0, if index == step.index { growth } else { 0 })
        }
      }
    }
  }
}

// The patterns off the path read as they did.
pub proof fn local_edit_spares_others<T: Owned + Copy>(
  before: Patterns<T>,
  ranks: Ranks,
  after: Patterns<T>,
  new_ranks: Ranks,
  path: [Step],
  splice: Splice<T>,
) {
  require is_ready_to_edit(before, path, splice) and is_edited_along(before, after, path, splice)
  require is_ranked(before, ranks) and is_ranked(after, new_ranks)
  claim every id: PatternId {
    if before.has(id) and not is_on(path, id) {
      identical(items_in(after, new_ranks, id), items_in(before, ranks, id))
    }
  }

  changed = path.map(step => step.pattern)
  prove every id: PatternId { changed.has(id) == is_on(path, id) }

  others_read_alike(before, ranks, after, new_ranks, changed)
}

// Each pattern on the path has just those items replaced.
pub proof fn local_edit_replaces_the_items<T: Owned + Copy>(
  before: Patterns<T>,
  ranks: Ranks,
  after: Patterns<T>,
  new_ranks: Ranks,
  path: [Step],
  splice: Splice<T>,
  added: [T],
  level: Int,
) {
  spec removed = removed_by(splice)

  require is_ready_to_edit(before, path, splice) and is_edited_along(before, after, path, splice)
  require is_ranked(before, ranks) and is_ranked(after, new_ranks)
  require puts_in(before, ranks, path[path.size - 1].pattern, splice, added)
  require 0 <= level < path.size
  decreases path.size - level

  claim is_replaced(
    items_in(before, ranks, path[level].pattern),
    items_in(after, new_ranks, path[level].pattern),
    path[level].offset,
    removed,
    added,
  )

  step = path[level]
  (was, now) = (before[step.pattern], after[step.pattern])

  local_edit_spares_others(before, ranks, after, new_ranks, path, splice)
  prove every index, other in was.parts {
    if other.placed() is some(child) and (index != step.index or level == path.size - 1) {
      before.has(child) and not is_on(path, child)
    }
  } by {
    only_the_path_leads_in(before, path, splice, step.pattern, index)
    if other.placed() is some(child) { prove placements(before, step.pattern, child) > 0 }
  }

  items_are_spelled(after, new_ranks, step.pattern)
  if level == path.size - 1 {
    prove every other in splice.new.parts {
      if other.placed() is some(child) { placements_in(splice.new.parts, child) > 0 }
    }

    parts_read_alike(before, ranks, after, new_ranks, now.parts)
    return
  }

  (front, back) = (was.parts[..step.index], was.parts[step.index + 1..])
  (part, below) = (was.parts[step.index], path[level + 1])
  parts_read_alike(before, ranks, after, new_ranks, front)
  parts_read_alike(before, ranks, after, new_ranks, back)
  split_at_part(before, ranks, step.pattern, step.index)
  prove shows_all(before, step, removed)
  part_has_its_size(was, before, step.index)

  middle = [now.parts[step.index]]
  within = step.offset - offset_in(was, step.index)
  prove is_grown(was, now, step.index, growth_of(splice))

  prove identical(now.parts, front + middle + back)
  local_edit_replaces_the_items(before, ranks, after, new_ranks, path, splice, added, level + 1)
  prove part.placed() == below.pattern and below.offset == within + part.skipped()

  // The placement shows the replacement that's been made below it.
  proof {
    placement_shows_replacement(
      part,
      now.parts[step.index],
      items_in(before, ranks, below.pattern),
      items_in(after, new_ranks, below.pattern),
      below.offset,
      removed,
      added,
    )
    spelled_alone(after, new_ranks, now.parts[step.index])
    prove is_replaced(
      part_items(before, ranks, part),
      spelled(after, new_ranks, middle),
      within,
      removed,
      added,
    )
  }

  // Only importers need this: a replacement in what one part shows is one in all the items.
  proof {
    spelled_in_three(after, new_ranks, front, middle, back)
    prove identical(
      items_in(after, new_ranks, step.pattern),
      spelled(before, ranks, front)
        + spelled(after, new_ranks, middle)
        + spelled(before, ranks, back),
    )

    replaced_in_middle(
      spelled(before, ranks, front),
      part_items(before, ranks, part),
      spelled(after, new_ranks, middle),
      spelled(before, ranks, back),
      within,
      removed,
      added,
    )
  }
}

proof fn placement_shows_replacement<T: Owned + Copy>(
  was: Part<T>,
  now: Part<T>,
  before: [T],
  after: [T],
  offset: Int,
  removed: Int,
  new: [T],
) {
  require was.placed() is not none
    and is_moved(was, now, 0, new.size - removed)
    and is_replaced(before, after, offset, removed, new)
  require if was is :trimmed(_, start, end) {
    0 <= start <= offset <= offset + removed <= end <= before.size
  }

  claim is_replaced(
    shown_by(was, before),
    shown_by(now, after),
    offset - was.skipped(),
    removed,
    new,
  )

  // Only importers need this: a trim is a window that has all the replaced items.
  if was is :trimmed(_, start, end) {
    replaced_in_window(before, after, start, end, offset, removed, new)
  }
}
