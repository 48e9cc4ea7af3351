// Proves what a local edit does to the patterns on its path. None of this is compiled.

import ./arrangement { PatternId, Step }
import ./nesting { Patterns, is_path, is_unshared, placed_at, placements, placements_in }
import ./pattern { Pattern }
import ./sizes {
  are_measured, has_size, is_measured, is_moved, is_spliced, offset_in, size_in,
  spliced_is_measured, still_measured,
}

// Whether a step's part shows the item at the step's offset.
pub spec fn is_shown<T: Owned>(patterns: Patterns<T>, step: Step) -> Bool {
  patterns.get(step.pattern) is some(pattern)
    and offset_in(pattern, step.index) <= step.offset < offset_in(pattern, step.index + 1)
}

// Where a step's item is in the pattern that the step's part places.
pub spec fn offset_below<T: Owned>(patterns: Patterns<T>, step: Step) -> Int {
  pattern = patterns.get(step.pattern) else return 0
  skipped = if pattern.parts.get(step.index) is some(:trimmed(_, start, _)) { start } else { 0 }
  step.offset - offset_in(pattern, step.index) + skipped
}

// Whether every step is about the item at this flat position, and the last one holds it.
pub spec fn leads_to<T: Owned>(patterns: Patterns<T>, path: [Step], position: Int) -> Bool {
  path.size > 0
    and path[0].offset == position
    and placed_at(patterns, path[path.size - 1]) is none
    and (every step in path { is_shown(patterns, step) })
    and every level in 1..path.size {
      path[level].offset == offset_below(patterns, path[level - 1])
    }
}

// Whether `after` is `before`, except that the placement at `index` shows `growth` more items.
pub spec fn is_grown<T: Owned>(
  before: Pattern<T>,
  after: Pattern<T>,
  index: Int,
  growth: Int,
) -> Bool {
  after.parts.size == before.parts.size
    and after.ends.size == before.ends.size
    and (every i in 0..=before.ends.size {
      offset_in(after, i) == offset_in(before, i) + if i > index { growth } else { 0 }
    })
    and every i, part in before.parts {
      is_moved(part, after.parts[i], 0, if i == index { growth } else { 0 })
    }
}

// Whether the item at the end of a path has been replaced, and each placement above it has grown
// to match.
pub spec fn is_edited_along<T: Owned>(
  before: Patterns<T>,
  after: Patterns<T>,
  path: [Step],
  new: Pattern<T>,
) -> Bool {
  (every level, step in path {
    before.get(step.pattern) is some(was)
      and after.get(step.pattern) is some(now)
      and if level == path.size - 1 {
        is_spliced(was, now, step.index, step.index + 1, new)
      } else {
        is_grown(was, now, step.index, offset_in(new, new.ends.size) - 1)
      }
  }) and every id: PatternId { is_on(path, id) or identical(after.get(id), before.get(id)) }
}

pub spec fn is_on(path: [Step], id: PatternId) -> Bool {
  any step in path { step.pattern == id }
}

// Whether nothing but the path's own placements leads into the path, and nor will the new parts.
pub spec fn is_ready_to_edit<T: Owned>(
  patterns: Patterns<T>,
  path: [Step],
  new: Pattern<T>,
) -> Bool {
  is_path(patterns, path)
    and leads_to(patterns, path, path[0].offset)
    and are_measured(patterns)
    and is_measured(new, patterns)
    and (every step in path { placements_in(new.parts, step.pattern) == 0 })
    and is_unshared(patterns, path, path.size)
    and every parent: PatternId { placements(patterns, parent, path[0].pattern) == 0 }
}

// A part that places a pattern on the path is one of the path's own steps.
pub proof fn only_the_path_leads_in<T: Owned>(
  patterns: Patterns<T>,
  path: [Step],
  new: Pattern<T>,
  id: PatternId,
  index: Int,
) {
  require is_ready_to_edit(patterns, path, new)
    and patterns.has(id)
    and 0 <= index < patterns[id].parts.size
  claim if patterns[id].parts[index].placed() is some(child) and is_on(path, child) {
    any step in path { step.pattern == id and step.index == index }
  }

  child = patterns[id].parts[index].placed() else return
  level = path.find_where(step => step.pattern == child) else return
  prove placements(patterns, id, child) > 0 and level > 0
  above = path[level - 1]
  prove above.pattern == id
    and placements(patterns, id, child) == 1
    and placed_at(patterns, above) == child
  placed_once(patterns[id], child, index, above.index)
}

proof fn placed_once<T: Owned>(pattern: Pattern<T>, child: PatternId, a: Int, b: Int) {
  require placements_in(pattern.parts, child) == 1
    and 0 <= a < pattern.parts.size
    and 0 <= b < pattern.parts.size
  require pattern.parts[a].placed() == child and pattern.parts[b].placed() == child
  claim a == b

  if a != b {
    prove placements_in(pattern.parts[..max(a, b)], child) > 0
      and placements_in(pattern.parts[max(a, b)..], child) > 0
  }
}

pub proof fn local_edit_keeps_sizes<T: Owned>(
  before: Patterns<T>,
  after: Patterns<T>,
  path: [Step],
  new: Pattern<T>,
) {
  require is_ready_to_edit(before, path, new) and is_edited_along(before, after, path, new)
  claim are_measured(after)

  growth = offset_in(new, new.ends.size) - 1
  prove every step in path {
    size_in(after, step.pattern) == size_in(before, step.pattern) + growth
  } by {
    prove is_measured(before[step.pattern], before)
    prove has_size(
      before[step.pattern].parts[step.index],
      offset_in(before[step.pattern], step.index + 1) - offset_in(before[step.pattern], step.index),
      before,
    )
  }

  prove every id: PatternId {
    if after.get(id) is some(pattern) { is_measured(pattern, after) }
  } by {
    was = before[id]
    prove is_measured(was, before)
    prove every index, part in was.parts {
      if part.placed() is some(child) and is_on(path, child) {
        any step in path { step.pattern == id and step.index == index }
      }
    } by {
      only_the_path_leads_in(before, path, new, id, index)
    }

    if path.find_where(step => step.pattern == id) is some(level) {
      step = path[level]
      prove every index, part in was.parts {
        if part.placed() is some(child) and index != step.index { not is_on(path, child) }
      }

      if level == path.size - 1 {
        prove every part in was.parts {
          if part.placed() is some(child) { not is_on(path, child) }
        }

        still_measured(was, before, after)
        still_measured(new, before, after)
        spliced_is_measured(was, after[id], step.index, step.index + 1, new, after)
      } else {
        prove is_grown(was, after[id], step.index, growth) and is_shown(before, step)
        prove placed_at(before, step) == path[level + 1].pattern
        prove every index, part in after[id].parts {
          has_size(part, offset_in(after[id], index + 1) - offset_in(after[id], index), after)
        } by {
          prove has_size(
            was.parts[index],
            offset_in(was, index + 1) - offset_in(was, index),
            before,
          )
          prove is_moved(was.parts[index], part, 0, if index == step.index { growth } else { 0 })
        }
      }
    } else {
      still_measured(was, before, after)
    }
  }
}
