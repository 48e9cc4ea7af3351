// Proves that a change keeps a pattern's items in order, so that a trim which follows its first and
// last items is still a range of that pattern. None of this is compiled.

part of ripple

// A range whose numbers have no limits.
spec data Image { start: Int, end: Int }

spec fn Image.shifted(self, shift: Int) -> Image {
  Image { start: @start + shift, end: @end + shift }
}

pub spec fn Ripple.spans_of(self, id: PatternId) -> [Span] { @spans.get(id) else [] }

// How far the items move that follow the first `count` spans.
pub spec fn drift_after(spans: [Span], count: Int) -> Int {
  if spans.get(count - 1) is some(span) {
    span.extent.after.end - span.extent.before.end
  } else {
    0
  }
}

// How many items a pattern gains.
pub spec fn Ripple.gain(self, id: PatternId) -> Int {
  drift_after(@spans_of(id), @spans_of(id).size)
}

// Where the last change to a pattern ends, among the items that it had.
pub spec fn Ripple.reach(self, id: PatternId) -> Int {
  @spans_of(id).last()?.extent.before.end else 0
}

// The range that one item becomes.
spec fn Ripple.image_of(self, id: PatternId, offset: Int) -> Image {
  decreases @ranks.of(id)

  spans = @spans_of(id)
  started = spans.count(span => span.extent.before.start <= offset)
  unchanged = Image { start: offset, end: offset + 1 }.shifted(drift_after(spans, started))
  span = spans.get(started - 1) else return unchanged
  if offset >= span.extent.before.end { return unchanged }
  source = span.source
    else return Image { start: span.extent.after.start, end: span.extent.after.end }

  // This never happens in a sound ripple, and is here to show that the recursion ends.
  if @ranks.of(source.pattern) >= @ranks.of(id) { return unchanged }

  @image_of(source.pattern, offset - span.extent.before.start + source.skipped_before)
    .shifted(span.extent.after.start - source.skipped_after)
}

// Whether the spans don't overlap, and the items between them only move.
pub spec fn are_apart(spans: [Span]) -> Bool {
  every at, span in spans {
    (before, after) = (span.extent.before, span.extent.after)
    0 <= before.start <= before.end
      and 0 <= after.start <= after.end
      and after.start - before.start == drift_after(spans, at)
      and every earlier in 0..at {
        spans[earlier].extent.before.end <= before.start
          and spans[earlier].extent.after.end <= after.start
      }
  }
}

// Whether all the items of one window onto a pattern end up in another.
pub spec fn Ripple.keeps_within(
  self,
  id: PatternId,
  start: Int,
  end: Int,
  new_start: Int,
  new_end: Int,
) -> Bool {
  every offset in start..end {
    image = @image_of(id, offset)
    new_start <= image.start <= image.end <= new_end
  }
}

pub spec fn Ripple.is_within(self, id: PatternId, before: Range, after: Range) -> Bool {
  @keeps_within(id, before.start, before.end, after.start, after.end)
}

// Whether a span is the edit itself, or a placement that keeps all its items inside the span.
pub spec fn Ripple.can_have(self, id: PatternId, span: Span) -> Bool {
  source = span.source else return true
  (before, after) = (span.extent.before, span.extent.after)
  not @spans_of(source.pattern).is_empty()
    and @ranks.of(source.pattern) < @ranks.of(id)
    and @keeps_within(
      source.pattern,
      source.skipped_before,
      source.skipped_before + before.end - before.start,
      source.skipped_after,
      source.skipped_after + after.end - after.start,
    )
}

pub spec fn Ripple.is_sound(self, ranks: Ranks) -> Bool {
  @ranks == ranks and every id: PatternId {
    are_apart(@spans_of(id)) and every span in @spans_of(id) { @can_have(id, span) }
  }
}

// The spans that start at or before an offset come first.
proof fn started_spans(spans: [Span], offset: Int) {
  spec started = spans.count(span => span.extent.before.start <= offset)

  require are_apart(spans)

  claim every at, span in spans { (span.extent.before.start <= offset) == (at < started) }

  if spans.size > 0 { started_spans(spans[..spans.size - 1], offset) }
}

proof fn image_precedes(ripple: Ripple, id: PatternId, first: Int, later: Int) {
  require ripple.is_sound(ripple.ranks) and first <= later
  decreases ripple.ranks.of(id)
  claim ripple.image_of(id, first).start <= ripple.image_of(id, first).end
  claim if first < later {
    ripple.image_of(id, first).end <= ripple.image_of(id, later).end
  }

  claim ripple.image_of(id, first).start <= ripple.image_of(id, later).start

  spans = ripple.spans_of(id)
  started_spans(spans, first)
  image_is_near_its_span(ripple, id, first)
  span = spans.get(spans.count(span => span.extent.before.start <= first) - 1) else return
  source = span.source else return
  inward = source.skipped_before - span.extent.before.start
  image_precedes(ripple, source.pattern, first + inward, later + inward)
}

// An item in a span stays in that span, and any other item just moves.
proof fn image_is_near_its_span(ripple: Ripple, id: PatternId, offset: Int) {
  spec spans = ripple.spans_of(id)
  spec started = spans.count(span => span.extent.before.start <= offset)
  spec image = ripple.image_of(id, offset)

  require ripple.is_sound(ripple.ranks)

  claim if spans.get(started - 1) is some(span) and offset < span.extent.before.end {
    span.extent.after.start <= image.start <= image.end <= span.extent.after.end
  } else {
    image.start == offset + drift_after(spans, started) and image.end == image.start + 1
  }

  started_spans(spans, offset)
}

proof fn image_is_inside(ripple: Ripple, id: PatternId, offset: Int, size: Int) {
  spec image = ripple.image_of(id, offset)

  require ripple.is_sound(ripple.ranks) and 0 <= offset < size and ripple.reach(id) <= size

  claim 0 <= image.start <= image.end <= size + ripple.gain(id)

  started_spans(ripple.spans_of(id), offset)
}

// A whole placement keeps all its items.
pub proof fn images_stay_inside(ripple: Ripple, ranks: Ranks, id: PatternId, size: Int) {
  require ripple.is_sound(ranks) and ripple.reach(id) <= size
  claim size + ripple.gain(id) >= 0 and ripple.keeps_within(id, 0, size, 0, size + ripple.gain(id))

  prove every offset in 0..size {
    image = ripple.image_of(id, offset)
    0 <= image.start <= image.end <= size + ripple.gain(id)
  } by {
    image_is_inside(ripple, id, offset, size)
  }
}

// So does a window that goes from the image of its first item to that of its last.
proof fn images_are_in_order(ripple: Ripple, id: PatternId, start: Int, end: Int) {
  spec first = ripple.image_of(id, start)
  spec last = ripple.image_of(id, end - 1)

  require ripple.is_sound(ripple.ranks) and 0 <= start < end

  claim 0 <= first.start <= last.end and ripple.keeps_within(id, start, end, first.start, last.end)

  prove every offset in start..end {
    image = ripple.image_of(id, offset)
    first.start <= image.start <= image.end <= last.end
  } by {
    image_precedes(ripple, id, start, offset)
    image_precedes(ripple, id, offset, end - 1)
  }
}

// Whether `after` has all the spans that `before` has.
spec fn Ripple.extends(self, before: Ripple) -> Bool {
  @ranks == before.ranks and every id: PatternId {
    before.spans_of(id).is_empty() or @spans_of(id) == before.spans_of(id)
  }
}

proof fn image_is_kept(before: Ripple, after: Ripple, id: PatternId, offset: Int) {
  require before.is_sound(before.ranks)
    and after.extends(before)
    and not before.spans_of(id).is_empty()
  decreases before.ranks.of(id)
  claim after.image_of(id, offset) == before.image_of(id, offset)

  spans = before.spans_of(id)
  span = spans.get(spans.count(span => span.extent.before.start <= offset) - 1) else return
  source = span.source else return
  image_is_kept(
    before,
    after,
    source.pattern,
    offset - span.extent.before.start + source.skipped_before,
  )
}

proof fn span_is_kept(before: Ripple, after: Ripple, id: PatternId, span: Span) {
  require before.is_sound(before.ranks) and after.extends(before) and before.can_have(id, span)
  claim after.can_have(id, span)

  source = span.source else return
  prove every offset in source.skipped_before
      ..source.skipped_before + span.extent.before.end - span.extent.before.start {
    after.image_of(source.pattern, offset) == before.image_of(source.pattern, offset)
  } by {
    image_is_kept(before, after, source.pattern, offset)
  }
}

proof fn recording_keeps_it_sound(before: Ripple, after: Ripple, id: PatternId, spans: [Span]) {
  require before.is_sound(before.ranks)
    and before.spans_of(id).is_empty()
    and after.ranks == before.ranks
  require are_apart(spans) and every span in spans { before.can_have(id, span) }
  require every other: PatternId {
    after.spans_of(other) == if other == id { spans } else { before.spans_of(other) }
  }

  claim after.is_sound(before.ranks)

  prove every other: PatternId {
    every span in after.spans_of(other) { after.can_have(other, span) }
  } by {
    span_is_kept(before, after, other, span)
  }
}
