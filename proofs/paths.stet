// Proves what a local edit does to the patterns on its path. None of this is compiled.

import ../arrangement { Part, PatternId, Step }
import ../contents { others_read_alike, parts_read_alike }
import ../nesting {
  Patterns, Ranks, can_be_placed, is_path, is_ranked, is_unshared, placed_at, placements,
  placements_in,
}
import ../pattern { Pattern }
import ../sizes {
  are_measured, has_size, is_measured, is_moved, is_spliced, offset_in, size_in,
  spliced_is_measured, still_measured,
}
import ../spelling {
  is_replaced, items_are_spelled, items_in, offset_is_right, part_items, shown_by, size_is_right,
  spelled, split_at_part,
}

// Whether a step's part shows the item at the step's offset.
pub spec fn is_shown<T: Owned>(patterns: Patterns<T>, step: Step) -> Bool {
  patterns.get(step.pattern) is some(pattern)
    and offset_in(pattern, step.index) <= step.offset < offset_in(pattern, step.index + 1)
}

// Where a step's item is in the pattern that the step's part places.
pub spec fn offset_below<T: Owned>(patterns: Patterns<T>, step: Step) -> Int {
  pattern = patterns.get(step.pattern) else return 0
  skipped = if pattern.parts.get(step.index) is some(:trimmed(_, start, _)) { start } else { 0 }
  step.offset - offset_in(pattern, step.index) + skipped
}

// Whether every step is about the item at this flat position, and the last one holds it.
pub spec fn leads_to<T: Owned>(patterns: Patterns<T>, path: [Step], position: Int) -> Bool {
  path.size > 0
    and path[0].offset == position
    and placed_at(patterns, path[path.size - 1]) is none
    and (every step in path { is_shown(patterns, step) })
    and every level in 1..path.size {
      path[level].offset == offset_below(patterns, path[level - 1])
    }
}

// Whether `after` is `before`, except that the placement at `index` shows `growth` more items.
pub spec fn is_grown<T: Owned>(
  before: Pattern<T>,
  after: Pattern<T>,
  index: Int,
  growth: Int,
) -> Bool {
  after.parts.size == before.parts.size
    and after.ends.size == before.ends.size
    and (every i in 0..=before.ends.size {
      offset_in(after, i) == offset_in(before, i) + if i > index { growth } else { 0 }
    })
    and every i, part in before.parts {
      is_moved(part, after.parts[i], 0, if i == index { growth } else { 0 })
    }
}

// Whether the item at the end of a path has been replaced, and each placement above it has grown
// to match.
pub spec fn is_edited_along<T: Owned>(
  before: Patterns<T>,
  after: Patterns<T>,
  path: [Step],
  new: Pattern<T>,
) -> Bool {
  (every level, step in path {
    before.get(step.pattern) is some(was)
      and after.get(step.pattern) is some(now)
      and if level == path.size - 1 {
        is_spliced(was, now, step.index, step.index + 1, new)
      } else {
        is_grown(was, now, step.index, offset_in(new, new.ends.size) - 1)
      }
  }) and every id: PatternId { is_on(path, id) or identical(after.get(id), before.get(id)) }
}

pub spec fn is_on(path: [Step], id: PatternId) -> Bool {
  any step in path { step.pattern == id }
}

// Whether nothing but the path's own placements leads into the path, and nor will the new parts.
pub spec fn is_ready_to_edit<T: Owned>(
  patterns: Patterns<T>,
  path: [Step],
  new: Pattern<T>,
) -> Bool {
  is_path(patterns, path)
    and leads_to(patterns, path, path[0].offset)
    and are_measured(patterns)
    and is_measured(new, patterns)
    and (every step in path { placements_in(new.parts, step.pattern) == 0 })
    and is_unshared(patterns, path, path.size)
    and every parent: PatternId { placements(patterns, parent, path[0].pattern) == 0 }
}

// A part that places a pattern on the path is one of the path's own steps.
pub proof fn only_the_path_leads_in<T: Owned>(
  patterns: Patterns<T>,
  path: [Step],
  new: Pattern<T>,
  id: PatternId,
  index: Int,
) {
  require is_ready_to_edit(patterns, path, new)
    and patterns.has(id)
    and 0 <= index < patterns[id].parts.size
  claim if patterns[id].parts[index].placed() is some(child) and is_on(path, child) {
    any step in path { step.pattern == id and step.index == index }
  }

  child = patterns[id].parts[index].placed() else return
  level = path.find_where(step => step.pattern == child) else return
  prove placements(patterns, id, child) > 0 and level > 0
}

pub proof fn local_edit_keeps_sizes<T: Owned>(
  before: Patterns<T>,
  after: Patterns<T>,
  path: [Step],
  new: Pattern<T>,
) {
  require is_ready_to_edit(before, path, new) and is_edited_along(before, after, path, new)
  claim are_measured(after)

  growth = offset_in(new, new.ends.size) - 1
  prove every step in path {
    size_in(after, step.pattern) == size_in(before, step.pattern) + growth
  }

  prove every id: PatternId {
    if after.get(id) is some(pattern) { is_measured(pattern, after) }
  } by {
    was = before[id]
    prove is_measured(was, before)
    prove every index, part in was.parts {
      if part.placed() is some(child) and is_on(path, child) {
        any step in path { step.pattern == id and step.index == index }
      }
    } by {
      only_the_path_leads_in(before, path, new, id, index)
    }

    if path.find_where(step => step.pattern == id) is some(level) {
      step = path[level]
      prove every index, part in was.parts {
        if part.placed() is some(child) and index != step.index { not is_on(path, child) }
      }

      if level == path.size - 1 {
        prove every part in was.parts {
          if part.placed() is some(child) { not is_on(path, child) }
        }

        still_measured(new, before, after)
        spliced_is_measured(was, after[id], step.index, step.index + 1, new, after)
      } else {
        prove is_grown(was, after[id], step.index, growth) and is_shown(before, step)
        prove placed_at(before, step) == path[level + 1].pattern
        prove every index, part in after[id].parts {
          has_size(part, offset_in(after[id], index + 1) - offset_in(after[id], index), after)
        } by {
          prove has_size(
            was.parts[index],
            offset_in(was, index + 1) - offset_in(was, index),
            before,
          )
          prove is_moved(was.parts[index], part, 0, if index == step.index { growth } else { 0 })
        }
      }
    }
  }
}

// The patterns off the path read as they did.
pub proof fn local_edit_spares_others<T: Owned + Copy>(
  before: Patterns<T>,
  ranks: Ranks,
  after: Patterns<T>,
  new_ranks: Ranks,
  path: [Step],
  new: Pattern<T>,
) {
  require is_ready_to_edit(before, path, new) and is_edited_along(before, after, path, new)
  require is_ranked(before, ranks) and is_ranked(after, new_ranks)
  claim every id: PatternId {
    if before.has(id) and not is_on(path, id) {
      identical(items_in(after, new_ranks, id), items_in(before, ranks, id))
    }
  }

  changed = path.map(step => step.pattern)
  prove every id: PatternId { changed.has(id) == is_on(path, id) }

  others_read_alike(before, ranks, after, new_ranks, changed)
}

// Each pattern on the path has just that one item replaced.
pub proof fn local_edit_replaces_one_item<T: Owned + Copy>(
  before: Patterns<T>,
  ranks: Ranks,
  after: Patterns<T>,
  new_ranks: Ranks,
  path: [Step],
  new: Pattern<T>,
  level: Int,
) {
  require is_ready_to_edit(before, path, new) and is_edited_along(before, after, path, new)
  require is_ranked(before, ranks)
    and is_ranked(after, new_ranks)
    and can_be_placed(new.parts, before)
  require 0 <= level < path.size
  decreases path.size - level
  claim is_replaced(
    items_in(before, ranks, path[level].pattern),
    items_in(after, new_ranks, path[level].pattern),
    path[level].offset,
    spelled(before, ranks, new.parts),
  )

  step = path[level]
  (was, now) = (before[step.pattern], after[step.pattern])
  (front, back) = (was.parts[..step.index], was.parts[step.index + 1..])
  part = was.parts[step.index]
  added = spelled(before, ranks, new.parts)

  local_edit_spares_others(before, ranks, after, new_ranks, path, new)
  prove every index, other in was.parts {
    if other.placed() is some(child) and index != step.index {
      before.has(child) and not is_on(path, child)
    }
  } by {
    only_the_path_leads_in(before, path, new, step.pattern, index)
    if other.placed() is some(child) { prove placements(before, step.pattern, child) > 0 }
  }

  parts_read_alike(before, ranks, after, new_ranks, front)
  parts_read_alike(before, ranks, after, new_ranks, back)
  split_at_part(before, ranks, step.pattern, step.index)
  items_are_spelled(after, new_ranks, step.pattern)
  prove is_shown(before, step)
  prove has_size(part, offset_in(was, step.index + 1) - offset_in(was, step.index), before)

  middle = if level == path.size - 1 { new.parts } else { [now.parts[step.index]] }
  within = step.offset - offset_in(was, step.index)
  if level == path.size - 1 {
    prove every other in new.parts {
      if other.placed() is some(child) { placements_in(new.parts, child) > 0 }
    }

    parts_read_alike(before, ranks, after, new_ranks, new.parts)
    prove identical(now.parts, front + middle + back)
    prove is_replaced(
      part_items(before, ranks, part),
      spelled(after, new_ranks, middle),
      within,
      added,
    )
  } else {
    below = path[level + 1]
    prove is_grown(was, now, step.index, offset_in(new, new.ends.size) - 1)
    prove every index, other in was.parts {
      index == step.index or identical(now.parts[index], other)
    }

    prove identical(now.parts, front + middle + back)
    local_edit_replaces_one_item(before, ranks, after, new_ranks, path, new, level + 1)
    size_is_right(before, ranks, below.pattern)
    offset_is_right(before, ranks, new, new.parts.size)
    prove part.placed() == below.pattern and below.offset == within + part.skipped()
    placement_shows_replacement(
      part,
      now.parts[step.index],
      items_in(before, ranks, below.pattern),
      items_in(after, new_ranks, below.pattern),
      below.offset,
      added,
    )
    prove is_replaced(
      part_items(before, ranks, part),
      spelled(after, new_ranks, middle),
      within,
      added,
    )
  }

  prove identical(
    items_in(after, new_ranks, step.pattern),
    spelled(before, ranks, front)
      + spelled(after, new_ranks, middle)
      + spelled(before, ranks, back),
  )
  replaced_in_the_middle(
    spelled(before, ranks, front),
    part_items(before, ranks, part),
    spelled(after, new_ranks, middle),
    spelled(before, ranks, back),
    within,
    added,
  )
}

proof fn placement_shows_replacement<T: Owned + Copy>(
  was: Part<T>,
  now: Part<T>,
  before: [T],
  after: [T],
  offset: Int,
  new: [T],
) {
  require was.placed() is not none
    and is_moved(was, now, 0, new.size - 1)
    and is_replaced(before, after, offset, new)
  require if was is :trimmed(_, start, end) { 0 <= start <= offset < end <= before.size }
  claim is_replaced(shown_by(was, before), shown_by(now, after), offset - was.skipped(), new)
}

proof fn replaced_in_the_middle<T: Owned + Copy>(
  front: [T],
  before: [T],
  after: [T],
  back: [T],
  offset: Int,
  new: [T],
) {
  require is_replaced(before, after, offset, new)
  claim is_replaced(front + before + back, front + after + back, front.size + offset, new)
}
