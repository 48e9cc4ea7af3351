// Terms for proving that a walk finds every change, if no change moves any item. None of this is
// compiled.

part of ripple

// Whether a change leaves its items where they were.
pub spec fn is_in_place(change: Change) -> Bool {
  change.before == change.after and change.before.start <= change.before.end
}

// Whether the spans are in order, and each shows a change and leaves its items where they were.
pub spec fn are_in_place(spans: [Span]) -> Bool {
  every at, span in spans {
    is_in_place(span.extent)
      and 0 <= span.lead < span.extent.before.end - span.extent.before.start
      and (if span.source is some(source) { source.skipped_before == source.skipped_after })
      and every earlier in 0..at { spans[earlier].extent.before.end <= span.extent.before.start }
  }
}

// Whether no span moves any item, and each one's source is a lower pattern that has spans.
pub spec fn Ripple.is_still(self) -> Bool {
  every id: PatternId {
    are_in_place(@spans_of(id)) and every span in @spans_of(id) { @has_source_below(id, span) }
  }
}

pub spec fn Ripple.has_source_below(self, id: PatternId, span: Span) -> Bool {
  source = span.source else return true
  not @spans_of(source.pattern).is_empty() and @ranks.of(source.pattern) < @ranks.of(id)
}

// Whether one of a pattern's items is changed.
pub spec fn Ripple.touches(self, id: PatternId, offset: Int) -> Bool {
  opaque

  decreases @ranks.of(id)

  any span in @spans_of(id) {
    span.extent.before.start + span.lead <= offset < span.extent.before.end
      and if span.source is some(source) {
        @ranks.of(source.pattern) < @ranks.of(id)
          and @touches(source.pattern, offset - span.extent.before.start + source.skipped_before)
      }
  }
}

// Whether none of a pattern's items from `start` up to `end` is changed.
pub spec fn Ripple.spares(self, id: PatternId, start: Int, end: Int) -> Bool {
  every offset in start..end { not @touches(id, offset) }
}

// Whether the changes are in order, none is empty or moves any item, and all lie within a range.
pub spec fn lie_in_place(changes: [Change], start: Int, end: Int) -> Bool {
  every at, change in changes {
    change.before == change.after
      and start <= change.before.start < change.before.end <= end
      and every earlier in 0..at { changes[earlier].before.end <= change.before.start }
  }
}

// Whether one of the changes has this position.
pub spec fn is_reported(changes: [Change], position: Int) -> Bool {
  any change in changes { change.before.start <= position < change.before.end }
}

// The offset in its own pattern that a visit has reached.
spec fn Visit.reached(self, ripple: Ripple) -> Int {
  window = @window.before
  passed = ripple.spans_of(@pattern).get(@next_span - 1) else return window.start
  min(max(passed.extent.before.end, window.start), window.end)
}

// Whether a visit's window has the same changes as the stretch of `outermost` that shows it.
spec fn Visit.is_view_of(self, ripple: Ripple, outermost: PatternId) -> Bool {
  spans = ripple.spans_of(@pattern)
  is_in_place(@window)
    and @window.before.start < @window.before.end
    and @shift_before == @shift_after
    and 0 <= @next_span <= spans.size
    and (every at in @next_span..spans.size { @window.before.start < spans[at].extent.before.end })
    and every position in @window.before.start + @shift_before..@window.before.end + @shift_before {
      ripple.touches(outermost, position) == ripple.touches(@pattern, position - @shift_before)
    }
}

// The position that the first `count` visits have reached, in the pattern where the walk began.
spec fn Walk.reached_by(self, ripple: Ripple, count: Int) -> Int {
  visit = @visits.get(count - 1) else return @end
  visit.reached(ripple) + visit.shift_before
}

spec fn Walk.reached(self, ripple: Ripple) -> Int { @reached_by(ripple, @visits.size) }

// Whether each visit ends just where the one before it will resume.
spec fn Walk.is_on_course(self, ripple: Ripple) -> Bool {
  ripple.is_still() and every at, visit in @visits {
    visit.is_view_of(ripple, @outermost)
      and visit.window.before.end + visit.shift_before == @reached_by(ripple, at)
      and visit.window.before.end + visit.shift_before <= @end
  }
}

// Nothing is changed between one span and the next one's first change.
proof fn gap_is_spared(ripple: Ripple, id: PatternId, at: Int) {
  spec spans = ripple.spans_of(id)

  require ripple.is_still() and 0 <= at <= spans.size

  claim every offset: Int {
    if ripple.touches(id, offset) {
      (at > 0 and offset < spans[at - 1].extent.before.end)
        or (at < spans.size and offset >= spans[at].extent.before.start + spans[at].lead)
    }
  }
}

// From its first change on, a span has the changes of its source.
proof fn span_shows_its_source(ripple: Ripple, id: PatternId, at: Int) {
  spec span = ripple.spans_of(id)[at]
  spec extent = span.extent.before

  require ripple.is_still() and 0 <= at < ripple.spans_of(id).size

  claim every offset in extent.start + span.lead..extent.end {
    ripple.touches(id, offset)
      == if span.source is some(source) {
        ripple.touches(source.pattern, offset - extent.start + source.skipped_before)
      } else {
        true
      }
  }
}

// Whether one of these spans shows a changed item at this offset.
pub spec fn Ripple.shows_through(self, spans: [Span], offset: Int) -> Bool {
  any span in spans {
    span.extent.before.start + span.lead <= offset < span.extent.before.end
      and if span.source is some(source) {
        @touches(source.pattern, offset - span.extent.before.start + source.skipped_before)
      }
  }
}

// Recording a pattern's spans says which of its items are changed, and no other's.
pub proof fn recording_adds_touches(before: Ripple, after: Ripple, id: PatternId, spans: [Span]) {
  require before.is_still() and before.spans_of(id).is_empty() and after.ranks == before.ranks
  require are_in_place(spans) and every span in spans { before.has_source_below(id, span) }
  require every other: PatternId {
    after.spans_of(other) == if other == id { spans } else { before.spans_of(other) }
  }

  claim after.is_still()
  claim every other: PatternId {
    every offset: Int {
      after.touches(other, offset)
        == if other == id {
          before.shows_through(spans, offset)
        } else {
          before.touches(other, offset)
        }
    }
  }

  prove every other: PatternId {
    every offset: Int {
      if other != id {
        after.touches(other, offset) == before.touches(other, offset)
      }
    }
  } by {
    touch_is_kept(before, after, id, other, offset)
  }
}

proof fn touch_is_kept(
  before: Ripple,
  after: Ripple,
  added: PatternId,
  id: PatternId,
  offset: Int,
) {
  require before.is_still() and before.spans_of(added).is_empty() and after.ranks == before.ranks
  require id != added and every other: PatternId {
    other == added or after.spans_of(other) == before.spans_of(other)
  }

  decreases before.ranks.of(id)
  claim after.touches(id, offset) == before.touches(id, offset)

  prove every span in before.spans_of(id) {
    if span.source is some(source) {
      inward = offset - span.extent.before.start + source.skipped_before
      after.touches(source.pattern, inward) == before.touches(source.pattern, inward)
    }
  } by {
    if span.source is some(source) {
      touch_is_kept(
        before,
        after,
        added,
        source.pattern,
        offset - span.extent.before.start + source.skipped_before,
      )
    }
  }
}
