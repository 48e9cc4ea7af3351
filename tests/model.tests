// A slow, plain version of the rules. It knows only each pattern's parts, and expands them in full.

import arrangement { Part, PatternId, root }

pub type Model = Map<PatternId, List<Part<Int>>>

pub fn expanded(model: Model, id: PatternId) -> List<Int> { spelled(model, model[id]) }

pub fn spelled(model: Model, parts: [Part<Int>]) -> List<Int> {
  parts.flat_map(part => match part {
    :item(item) => [item].list()
    :whole(id) => expanded(model, id)
    :trimmed(id, start, end) => copy expanded(model, id)[start..end]
  })
}

pub fn children(parts: [Part<Int>]) -> List<PatternId> {
  parts.filter_map(part => if part is :whole(id) | :trimmed(id, _, _) { id } else { none })
}

// Whether `inner` is `outer`, or is somewhere inside it.
pub fn contains(model: Model, outer: PatternId, inner: PatternId) -> Bool {
  outer == inner or children(model[outer]).any(child => contains(model, child, inner))
}

pub fn placement_count(model: Model, id: PatternId) -> Int {
  model.values().sum(parts => children(parts).count(child => child == id))
}

// Returns the pattern and the part's index for each step from the root to a flat position.
pub fn path(model: Model, position: Int, id: PatternId = root) -> List<(PatternId, Int)> {
  var rest = position
  for index, part in model[id] {
    size = spelled(model, [part]).size
    if rest < size {
      return [(id, index)].list() + match part {
        :item(_) => List<(PatternId, Int)>()
        :whole(inner) => path(model, rest, inner)
        :trimmed(inner, start, _) => path(model, start + rest, inner)
      }
    }

    rest -= size
  }

  panic("the position is past the end")
}

// Replaces what's covered in one pattern with new parts.
pub data Splice { pattern: PatternId, pieces: Pieces, parts: List<Part<Int>> }

// Returns the splice that replaces the parts from `first` up to `past`.
pub fn Splice.of(model: Model, id: PatternId, first: Int, past: Int, parts: [Part<Int>]) -> Splice {
  all = model[id]
  pieces = Pieces { before: all[..first], covered: all[first..past], after: all[past..] }
  Splice { pattern: id, pieces, parts }
}

// What a splice does to one item that it leaves, or to all that one occurrence shows of those that
// it replaces.
pub data Fate { old_size: Int, new_size: Int, is_changed: Bool }

// Returns the fates of a pattern's items, and of each insertion among them.
pub fn fates(model: Model, splice: Splice, id: PatternId) -> List<Fate> {
  if id != splice.pattern { return fates_of_parts(model, splice, model[id]) }

  changed = Fate {
    old_size: spelled(model, splice.pieces.covered).size,
    new_size: spelled(model, splice.parts).size,
    is_changed: true,
  }

  fates_of_parts(model, splice, splice.pieces.before)
    + [changed].filter(fate => fate.old_size + fate.new_size > 0)
    + fates_of_parts(model, splice, splice.pieces.after)
}

fn fates_of_parts(model: Model, splice: Splice, parts: [Part<Int>]) -> List<Fate> {
  parts.flat_map(part => match part {
    :item(_) => [Fate { old_size: 1, new_size: 1, is_changed: false }].list()
    :whole(id) => fates(model, splice, id)
    :trimmed(id, start, end) => kept_by_trim(fates(model, splice, id), start, end).1
  })
}

// A trim shows all the new items of a fate if it showed any of the old ones, or both sides of a
// gap. Returns how many new items come before the trim, and the fates that it shows.
fn kept_by_trim(all: [Fate], start: Int, end: Int) -> (Int, List<Fate>) {
  if start == end { return (0, []) }
  var skipped = 0, kept = List<Fate>(), from = 0
  for fate in all {
    to = from + fate.old_size
    if to <= start {
      skipped += fate.new_size
    } else if from < end {
      kept.push(Fate { ..fate, old_size: min(to, end) - max(from, start) })
    }

    from = to
  }

  (skipped, kept)
}

pub fn spliced(model: Model, splice: Splice) -> Model {
  var next = Model()
  for id, parts in model {
    next[id] = parts.map(part => {
      :trimmed(inner, start, end) = part else return part
      (skipped, kept) = kept_by_trim(fates(model, splice, inner), start, end)
      :trimmed(inner, skipped, skipped + kept.sum(fate => fate.new_size))
    })
  }

  next[splice.pattern] = splice.pieces.before + splice.parts + splice.pieces.after
  next
}

// Spells out a pattern's structure without its ids, so that identical patterns read the same.
pub fn shape(model: Model, id: PatternId) -> Text {
  model[id]
    .map(part => match part {
      :item(item) => "{item}"
      :whole(inner) => "({shape(model, inner)})"
      :trimmed(inner, start, end) => "({shape(model, inner)}){start}..{end}"
    })
    .join(" ")
}

// Where a passage lies in its holder, and the pattern and the part's index for each step above it.
pub data Passage { above: List<(PatternId, Int)>, holder: PatternId, start: Int, end: Int }

pub fn passage(model: Model, start: Int, end: Int, id: PatternId = root) -> Passage {
  for index, part in model[id] {
    (from, to) = extent(model, id, index)
    goes_down = if start == end {
      from <= start - 1 and start < to
    } else {
      from <= start and end <= to and to - from > end - start
    }

    if goes_down {
      shift = (if part is :trimmed(_, skipped, _) { skipped } else { 0 }) - from
      found = passage(model, start + shift, end + shift, children([part])[0])
      return Passage { ..found, above: [(id, index)].list() + found.above }
    }
  }

  Passage { above: [], holder: id, start, end }
}

fn extent(model: Model, id: PatternId, index: Int) -> (Int, Int) {
  (spelled(model, model[id][..index]).size, spelled(model, model[id][..index + 1]).size)
}

// A holder's parts, divided at both ends of a passage.
pub data Pieces { before: List<Part<Int>>, covered: List<Part<Int>>, after: List<Part<Int>> }

pub fn pieces(model: Model, passage: Passage) -> Pieces {
  (start, end) = (passage.start, passage.end)
  var pieces = Pieces { before: [], covered: [], after: [] }
  for index, part in model[passage.holder] {
    (from, to) = extent(model, passage.holder, index)
    if to <= start {
      pieces.before.push(part)
    } else if from >= end {
      pieces.after.push(part)
    } else if start <= from and to <= end {
      pieces.covered.push(part)
    } else {
      if from < start { pieces.before.push(trim(part, 0, start - from)) }
      pieces.covered.push(trim(part, max(start, from) - from, min(end, to) - from))
      if end < to { pieces.after.push(trim(part, end - from, to - from)) }
    }
  }

  pieces
}

// Trims a placement to some of the items that it shows.
fn trim(part: Part<Int>, start: Int, end: Int) -> Part<Int> {
  match part {
    :item(_) => panic("an item is covered or it isn't")
    :whole(id) => :trimmed(id, start, end)
    :trimmed(id, skipped, _) => :trimmed(id, skipped + start, skipped + end)
  }
}

// Replaces a passage locally. `ids` has the ids for the copies, and loses those that are used.
pub fn replaced_locally(
  model: Model,
  passage: Passage,
  parts: [Part<Int>],
  edit ids: List<PatternId>,
) -> Model {
  growth = spelled(model, parts).size - (passage.end - passage.start)
  var next = copy model, id = root, is_shared = false
  for (_, index) in passage.above {
    part = next[id][index]
    original = children([part])[0]
    is_shared = is_shared or placement_count(model, original) > 1 or children(parts).has(original)
    inner = if is_shared { ids.remove(0) } else { original }
    next[inner] = model[original]
    next[id][index] = if part is :trimmed(_, start, end) {
      :trimmed(inner, start, end + growth)
    } else {
      :whole(inner)
    }

    id = inner
  }

  kept = pieces(model, passage)
  next[id] = kept.before + parts + kept.after
  next
}

pub fn swapped(model: Model, old_pattern: PatternId, new_pattern: PatternId) -> Model {
  var next = Model()
  for id, parts in model {
    next[id] = parts.map(part => match part {
      :whole(inner) if inner == old_pattern => :whole(new_pattern)
      :trimmed(inner, start, end) if inner == old_pattern => :trimmed(new_pattern, start, end)
      else => part
    })
  }

  next
}

// Returns the route to the occurrence of `inner` that each of a pattern's items is in, if any.
// A route has the index of each placement on the way down.
pub fn routes(model: Model, inner: PatternId, id: PatternId = root) -> List<Text?> {
  if id == inner { return expanded(model, id).map(_ => some("")) }

  var found = List<Text?>()
  for index, part in model[id] {
    below = match part {
      :item(_) => List<Text?>.filled(1, none)
      :whole(child) => routes(model, inner, child)
      :trimmed(child, start, end) => copy routes(model, inner, child)[start..end]
    }

    found += below.map(route => route.map(rest => "{index} {rest}"))
  }

  found
}
