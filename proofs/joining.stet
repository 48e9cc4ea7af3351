// Joins and cuts lists of items, a step at a time. None of this is compiled.
//
// For most items the prover knows all this. It doesn't for stored functions that have no arguments,
// and an importer has to prove some of our claims again for its own items. So the steps that call
// these lemmas say "Only importers need this". The gate passes without them, and only the scripts
// in slow/ would fail. Their comments also keep `stet prove --prune` from removing them.

import ../arrangement { Part, Range }
import ../pattern { Patterns }
import ./nesting { Ranks }
import ./spelling { is_replaced, part_items, shown_by, spelled }

pub proof fn spelled_alone<T: Owned + Copy>(patterns: Patterns<T>, ranks: Ranks, part: Part<T>) {
  claim identical(spelled(patterns, ranks, [part]), part_items(patterns, ranks, part))
}

pub proof fn spelled_with_one_more<T: Owned + Copy>(
  patterns: Patterns<T>,
  ranks: Ranks,
  parts: [Part<T>],
  last: Part<T>,
) {
  claim identical(
    spelled(patterns, ranks, parts + [last]),
    spelled(patterns, ranks, parts) + part_items(patterns, ranks, last),
  )
}

pub proof fn spelled_in_turn<T: Owned + Copy>(
  patterns: Patterns<T>,
  ranks: Ranks,
  front: [Part<T>],
  back: [Part<T>],
) {
  decreases back.size
  claim identical(
    spelled(patterns, ranks, front + back),
    spelled(patterns, ranks, front) + spelled(patterns, ranks, back),
  )

  // By induction, since std's lemma on `flat_map` isn't proved for stored functions.
  proof {
    if back.is_empty() {
      prove identical(front + back, front) and identical(spelled(patterns, ranks, back), [])
      prove identical(spelled(patterns, ranks, front + back), spelled(patterns, ranks, front))
      prove identical(spelled(patterns, ranks, front) + [], spelled(patterns, ranks, front))
    } else {
      (rest, last) = (back[..back.size - 1], back[back.size - 1])
      spelled_in_turn(patterns, ranks, front, rest)
      spelled_with_one_more(patterns, ranks, rest, last)
      spelled_with_one_more(patterns, ranks, front + rest, last)
      prove identical(back, rest + [last]) and identical(front + back, front + rest + [last])
      prove identical(
        spelled(patterns, ranks, front + back),
        spelled(patterns, ranks, front)
          + spelled(patterns, ranks, rest)
          + part_items(patterns, ranks, last),
      )
    }
  }
}

pub proof fn spelled_in_two<T: Owned + Copy>(
  patterns: Patterns<T>,
  ranks: Ranks,
  parts: [Part<T>],
  index: Int,
) {
  require 0 <= index <= parts.size
  claim identical(
    spelled(patterns, ranks, parts),
    spelled(patterns, ranks, parts[..index]) + spelled(patterns, ranks, parts[index..]),
  )

  // The parts are the two halves, joined.
  proof {
    spelled_in_turn(patterns, ranks, parts[..index], parts[index..])
    prove identical(parts, parts[..index] + parts[index..])
  }
}

pub proof fn spelled_up_to<T: Owned + Copy>(
  patterns: Patterns<T>,
  ranks: Ranks,
  parts: [Part<T>],
  index: Int,
) {
  require 0 <= index < parts.size
  claim identical(
    spelled(patterns, ranks, parts[..index + 1]),
    spelled(patterns, ranks, parts[..index]) + part_items(patterns, ranks, parts[index]),
  )
  claim identical(
    spelled(patterns, ranks, parts),
    spelled(patterns, ranks, parts[..index + 1]) + spelled(patterns, ranks, parts[index + 1..]),
  )

  // Cut after the part, and then take it off the front half.
  proof {
    spelled_in_two(patterns, ranks, parts, index + 1)
    spelled_with_one_more(patterns, ranks, parts[..index], parts[index])
    prove identical(parts[..index + 1], parts[..index] + [parts[index]])
  }
}

pub proof fn spelled_in_three<T: Owned + Copy>(
  patterns: Patterns<T>,
  ranks: Ranks,
  front: [Part<T>],
  middle: [Part<T>],
  back: [Part<T>],
) {
  claim identical(
    spelled(patterns, ranks, front + middle + back),
    spelled(patterns, ranks, front)
      + spelled(patterns, ranks, middle)
      + spelled(patterns, ranks, back),
  )

  // Join the first two, and then the third.
  proof {
    spelled_in_turn(patterns, ranks, front + middle, back)
    spelled_in_turn(patterns, ranks, front, middle)
  }
}

pub proof fn cut_apart<T: Owned + Copy>(whole: [T], front: [T], back: [T]) {
  require identical(whole, front + back)
  claim identical(whole[..front.size], front) and identical(whole[front.size..], back)
}

pub proof fn just_the_middle<T: Owned + Copy>(whole: [T], front: [T], middle: [T], back: [T]) {
  require identical(whole, front + middle + back)
  claim identical(whole[front.size..front.size + middle.size], middle)
}

pub proof fn range_of_middle<T: Owned + Copy>(
  whole: [T],
  front: [T],
  middle: [T],
  back: [T],
  start: Int,
  end: Int,
) {
  require identical(whole, front + middle + back)
  require front.size <= start <= end <= front.size + middle.size
  claim identical(whole[start..end], middle[start - front.size..end - front.size])
}

// A range of what a placement shows is a range of its pattern's items.
pub proof fn range_of_shown<T: Owned + Copy>(part: Part<T>, inner: [T], start: Int, end: Int) {
  spec shown = shown_by(part, inner)
  spec skipped = part.skipped()

  require part.placed() is not none and 0 <= start < end <= shown.size

  claim 0 <= skipped
    and skipped + end <= inner.size
    and identical(shown[start..end], inner[skipped + start..skipped + end])

  // What a trim shows is the middle of its pattern.
  proof {
    if part is :trimmed(_, from, to) {
      prove 0 <= from <= to <= inner.size
      prove identical(inner, inner[..from] + inner[from..to] + inner[to..])
      prove identical(shown, inner[from..to])
      range_of_middle(inner, inner[..from], shown, inner[to..], from + start, from + end)
    } else {
      prove identical(shown, inner)
    }
  }
}

// To replace a wider range, and put back what's left at its ends, is to replace just the narrower.
pub proof fn replaced_with_leftovers<T: Owned + Copy>(
  before: [T],
  after: [T],
  wider: Range,
  range: Range,
  new: [T],
) {
  spec (head, tail) = (before[wider.start..range.start], before[range.end..wider.end])

  require 0 <= wider.start <= range.start <= range.end <= wider.end <= before.size
  require identical(after, before[..wider.start] + (head + new + tail) + before[wider.end..])

  claim is_replaced(before, after, range.start, range.end - range.start, new)
  claim identical(after[range.start..range.start + new.size], new)

  // Regroup the joins around the new items.
  proof {
    prove identical(before[..range.start], before[..wider.start] + head)
    prove identical(before[range.end..], tail + before[wider.end..])
    prove identical(after, (before[..wider.start] + head) + new + (tail + before[wider.end..]))
    just_the_middle(after, before[..range.start], new, before[range.end..])
  }
}

// A replacement in the middle of some items is one in all of them, further on.
pub proof fn replaced_in_middle<T: Owned + Copy>(
  front: [T],
  was: [T],
  now: [T],
  back: [T],
  offset: Int,
  removed: Int,
  new: [T],
) {
  require is_replaced(was, now, offset, removed, new)
  claim is_replaced(front + was + back, front + now + back, front.size + offset, removed, new)

  // Regroup the joins around the new items.
  proof {
    (head, tail) = (was[..offset], was[offset + removed..])
    prove identical((front + was + back)[..front.size + offset], front + head)
    prove identical((front + was + back)[front.size + offset + removed..], tail + back)
    prove identical(front + now + back, front + (head + new + tail) + back)
    prove identical(front + now + back, (front + head) + new + (tail + back))
  }
}

// A replacement shows in any window that has all the items that it removes.
pub proof fn replaced_in_window<T: Owned + Copy>(
  before: [T],
  after: [T],
  start: Int,
  end: Int,
  offset: Int,
  removed: Int,
  new: [T],
) {
  spec new_end = end + new.size - removed

  require is_replaced(before, after, offset, removed, new)
  require 0 <= start <= offset and offset + removed <= end <= before.size

  claim is_replaced(before[start..end], after[start..new_end], offset - start, removed, new)

  // Regroup the joins, so that the window is the middle.
  proof {
    (head, tail) = (before[start..offset], before[offset + removed..end])
    prove identical(before[..offset], before[..start] + head)
    prove identical(before[offset + removed..], tail + before[end..])
    prove identical(after, (before[..start] + head) + new + (tail + before[end..]))
    prove identical(after, before[..start] + (head + new + tail) + before[end..])
    just_the_middle(after, before[..start], head + new + tail, before[end..])
    prove identical(before[start..end][..offset - start], head)
    prove identical(before[start..end][offset - start + removed..], tail)
  }
}
