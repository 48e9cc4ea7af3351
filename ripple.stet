// Tracks a change to one pattern through the patterns that contain it.
//
// Nesting can repeat a change more times than memory could list, even if the root shows only a few
// of them. So each pattern records just which of its own parts changed, and `Walk` finds the
// changes in one window of it.

import ./arrangement { Change, PatternId, Range }
import ./proofs/nesting { Ranks }

part proofs/following, proofs/walking

// A stretch of a pattern that changed. It's the edit itself, or else a placement that shows it.
// Its first change comes after `lead` items that stay as they were.
pub data Span { extent: Change, lead: Int = 0, source: Source? = none }

// The placed pattern, and how many items are trimmed from its front before and after the change.
pub data Source { pattern: PatternId, skipped_before: Int, skipped_after: Int }

// Each pattern that changes has its spans, in order.
pub type Ripple { spans: Spans, pub readonly ranks: ProofOnly<Ranks> }

type Spans = Map<PatternId, List<Span>>

pub fn Ripple.new(edited: PatternId, change: Change, ranks: ProofOnly<Ranks>) -> Ripple {
  claim if 0 <= change.before.start <= change.before.end
      and change.before.start == change.after.start <= change.after.end {
    result.is_sound(ranks)
  }

  claim every id: PatternId {
    result.spans_of(id)
      == if id == edited and not change.is_empty() { [Span { extent: change }] } else { [] }
  }

  var ripple = Ripple { spans: Map(), ranks }

  // Every span has to show a change, or a walk would go through all its repeats and find nothing.
  if not change.is_empty() { ripple.record(edited, [Span { extent: change }]) }
  ripple
}

pub fn Ripple.record(edit self, id: PatternId, take spans: List<Span>) {
  spec is_new = (old self).spans_of(id).is_empty()

  claim if is_new {
    every other: PatternId {
      @spans_of(other) == if other == id { old spans } else { (old self).spans_of(other) }
    }
  }

  claim @ranks == old @ranks
  claim if is_new
      and (old self).is_sound(@ranks)
      and are_apart(old spans)
      and every span in old spans { (old self).can_have(id, span) } {
    @is_sound(@ranks)
  } by {
    recording_keeps_it_sound(old self, self, id, old spans)
  }

  if not spans.is_empty() { @spans[id] = spans }
}

// Returns how many items a pattern gains, or none if the change doesn't reach it.
pub fn Ripple.growth(self, id: PatternId) -> Int? {
  claim result == if @spans_of(id).is_empty() { none } else { @gain(id) }

  (try @spans.get(id)).last()?.drift()
}

// Returns the window that goes from the same first item to the same last item after the change.
pub fn Ripple.follow(self, id: PatternId, window: Range) -> Range {
  claim if @is_sound(@ranks) and 0 <= window.start <= window.end {
    0 <= result.start <= result.end and @is_within(id, window, result)
  } by {
    if window.start < window.end { images_are_in_order(self, id, window.start, window.end) }
  }

  claim every size: Size {
    if @is_sound(@ranks) and 0 <= window.start <= window.end <= size and @reach(id) <= size {
      result.end <= size + @gain(id)
    }
  } by {
    images_stay_inside(self, @ranks, id, size)
  }

  if window.is_empty() { return Range { start: 0, end: 0 } }
  Range { start: @image(id, window.start).start, end: @image(id, window.end - 1).end }
}

// Returns the range that one item becomes, which is empty if the item is removed.
fn Ripple.image(self, outermost: PatternId, item_offset: Int) -> Range {
  spec wanted = @image_of(outermost, item_offset)

  claim if @is_sound(@ranks) { result.start == wanted.start and result.end == wanted.end }

  var id = outermost, offset = item_offset, shift = 0
  loop {
    invariant if @is_sound(@ranks) { @image_of(id, offset).shifted(shift) == wanted }

    spans = @spans[id]
    started = spans.partition_point(span => span.extent.before.start <= offset)
    proof if @is_sound(@ranks) { started_spans(spans, offset) }
    prove if @is_sound(@ranks) {
      started == spans.count(span => span.extent.before.start <= offset)
    }

    span = spans[..started].last() else break
    if offset >= span.extent.before.end {
      shift += span.drift()
      break
    }

    source = span.source else return span.extent.after.shifted(shift)
    id = source.pattern
    offset += source.skipped_before - span.extent.before.start
    shift += span.extent.after.start - source.skipped_after
  }

  Range { start: offset, end: offset + 1 }.shifted(shift)
}

// Returns how far the items that follow this span move.
fn Span.drift(self) -> Int { @extent.after.end - @extent.before.end }

// Returns the part of a span from its first change on.
fn Span.changed(self) -> Change { @extent.without_first(@lead) }

// Returns how many items a window onto a changed pattern shows before its first change. If it shows
// no change, that's all of them.
pub fn Ripple.lead(self, id: PatternId, window: Change) -> Int {
  claim if @is_still() and is_in_place(window) {
    0 <= result <= window.before.end - window.before.start
      and @spares(id, window.before.start, window.before.start + result)
  }

  // This spares every whole placement a walk down through the patterns inside it.
  first = @spans[id][0].changed()
  if first.clipped(window) == first { return first.before.start - window.before.start }

  var walk = Walk.new(self, id, window)
  (walk.next(self)?.before.start else window.before.end) - window.before.start
}

// Returns the changes that can be seen through a window onto a pattern, in order.
pub fn Ripple.changes(self, id: PatternId, window: Change) -> List<Change> {
  spec is_still = @is_still() and is_in_place(window)
  spec start = window.before.start

  claim if is_still {
    lie_in_place(result, start, window.before.end) and every offset in start..window.before.end {
      is_reported(result, offset) == @touches(id, offset)
    }
  }

  var changes = List<Change>(), walk = Walk.new(self, id, window)
  while walk.next(self) is some(change) {
    invariant if is_still {
      walk.is_on_course(self)
        and start <= walk.reached(self) <= walk.end
        and lie_in_place(changes, start, walk.reached(self))
        and every offset in start..walk.reached(self) {
          is_reported(changes, offset) == @touches(id, offset)
        }
    }

    changes.push(change)
  }

  changes
}

// A depth-first search of the spans. It enters each at its first change, so only one that began
// before the window can lead nowhere, and each level has just one of those. If spans could lead
// nowhere at both edges of a window, each level would double the work.
type Walk { visits: List<Visit>, outermost: ProofOnly<PatternId>, end: ProofOnly<Int> }

// The shifts convert this pattern's offsets to those of the pattern where the walk began.
type Visit {
  pattern: PatternId,
  window: Change,
  shift_before: Int,
  shift_after: Int,
  next_span: Int,
}

fn Walk.new(ripple: Ripple, id: PatternId, window: Change) -> Walk {
  claim result.outermost == id and result.end == window.before.end
  claim if ripple.is_still() and is_in_place(window) {
    result.is_on_course(ripple)
      and window.before.start <= result.reached(ripple) <= window.before.end
      and ripple.spares(id, window.before.start, result.reached(ripple))
  }

  var walk = Walk { visits: [], outermost: proof_only(id), end: proof_only(window.before.end) }

  // `follow` moves an empty window to the front, so any number of spans may seem to lie within it.
  if window.is_empty() or not ripple.spans.has(id) { return walk }
  walk.visits.push(Visit.new(ripple, id, window, 0, 0))
  walk
}

fn Visit.new(
  ripple: Ripple,
  pattern: PatternId,
  window: Change,
  shift_before: Int,
  shift_after: Int,
) -> Visit {
  spec spans = ripple.spans_of(pattern)

  claim result == Visit { pattern, window, shift_before, shift_after, next_span: result.next_span }
  claim if ripple.is_still() and is_in_place(window) {
    0 <= result.next_span <= spans.size and every at, span in spans {
      (at < result.next_span) == (span.extent.before.end <= window.before.start)
    }
  }

  next_span = ripple.spans[pattern].partition_point(span => span.extent.precedes(window))
  Visit { pattern, window, shift_before, shift_after, next_span }
}

fn Walk.next(edit self, ripple: Ripple) -> Change? {
  spec is_on_course = (old self).is_on_course(ripple)
  spec start = (old self).reached(ripple)

  claim @outermost == old @outermost and @end == old @end
  claim if is_on_course { @is_on_course(ripple) and start <= @reached(ripple) <= @end }
  claim if is_on_course and result is none { ripple.spares(@outermost, start, @end) }
  claim if is_on_course and result is some(change) {
    change.before == change.after
      and start <= change.before.start < change.before.end == @reached(ripple)
      and ripple.spares(@outermost, start, change.before.start)
      and every position in change.before.start..change.before.end {
        ripple.touches(@outermost, position)
      }
  }

  while @visits.pop() is some(visit) {
    invariant @outermost == old @outermost and @end == old @end
    invariant if is_on_course { @is_on_course(ripple) }
    invariant if is_on_course { start <= @reached(ripple) <= @end }
    invariant if is_on_course { ripple.spares(@outermost, start, @reached(ripple)) }

    proof if is_on_course { gap_is_spared(ripple, visit.pattern, visit.next_span) }
    span = ripple.spans[visit.pattern].get(visit.next_span) else continue
    changed = span.changed()
    if visit.window.precedes(changed) { continue }
    @visits.push(Visit { ..visit, next_span: visit.next_span + 1 })

    proof if is_on_course {
      span_shows_its_source(ripple, visit.pattern, visit.next_span)
    }

    seen = changed.clipped(visit.window)
    source = span.source else return seen.shifted(visit.shift_before, visit.shift_after)

    // These convert the placed pattern's offsets to this one's.
    before = span.extent.before.start - source.skipped_before
    after = span.extent.after.start - source.skipped_after
    @visits.push(
      Visit.new(
        ripple,
        source.pattern,
        seen.shifted(-before, -after),
        visit.shift_before + before,
        visit.shift_after + after,
      )
    )
  }

  none
}
