// Ranges of positions, and the changes that edits report.

part of arrangement

// The positions from `start` up to, but not including, `end`.
pub data Range { start: Int, end: Int }

// The items that were in `before` have been replaced by those that are now in `after`. An insertion
// has an empty `before`, and a removal has an empty `after`.
pub data Change { before: Range, after: Range }

pub fn Range.size(self) -> Int { @end - @start }

pub fn Range.is_empty(self) -> Bool { @start == @end }

fn Range.at(start: Int, size: Int) -> Range { Range { start, end: start + size } }

fn Range.fits(self, size: Size) -> Bool { 0 <= @start <= @end <= size }

// Whether this has all of a passage and something more, or, for a gap, the items on both sides.
fn Range.surrounds(self, passage: Range) -> Bool {
  if passage.is_empty() { return @start < passage.start < @end }
  @start <= passage.start and passage.end <= @end and self != passage
}

internal fn Range.shifted(self, shift: Int) -> Range { Range.at(@start + shift, @size()) }

// Returns what lies within the window. If nothing does, that's an empty range at the nearer edge.
fn Range.clipped(self, window: Range) -> Range {
  Range { start: @start.clamp(window.start, window.end), end: @end.clamp(window.start, window.end) }
}

fn Change.at(start: Int, removed: Int, inserted: Int) -> Change {
  Change { before: Range.at(start, removed), after: Range.at(start, inserted) }
}

fn Change.growth(self) -> Int { @after.size() - @before.size() }

internal fn Change.without_first(self, count: Int) -> Change {
  Change {
    before: Range { ..@before, start: @before.start + count },
    after: Range { ..@after, start: @after.start + count },
  }
}

fn Change.without_last(self) -> Change {
  Change {
    before: Range { ..@before, end: @before.end - 1 },
    after: Range { ..@after, end: @after.end - 1 },
  }
}

internal fn Change.is_empty(self) -> Bool { @before.is_empty() and @after.is_empty() }

internal fn Change.precedes(self, other: Change) -> Bool {
  @before.end <= other.before.start and @after.end <= other.after.start
}

internal fn Change.shifted(self, before: Int, after: Int) -> Change {
  Change { before: @before.shifted(before), after: @after.shifted(after) }
}

internal fn Change.clipped(self, window: Change) -> Change {
  Change { before: @before.clipped(window.before), after: @after.clipped(window.after) }
}
