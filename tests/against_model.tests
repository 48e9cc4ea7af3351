// Makes random calls, and checks each against what the model says of the patterns before it.

import arrangement { Change, Part, PatternId, Range, Refusal, Scope, root }
import random { Rng }
import ./helpers { Numbers, any_range, snapshot }
import ./model { Model, Splice }
import ./saving { check_reload }

test "random calls do what the model says" (seed: u64) {
  var rng = random.new(seed)
  for _ in 0..16 {
    var song = Numbers.new()
    for _ in 0..40 {
      take_step(edit song, edit rng)
      check_reading(song, edit rng)
      check_copy(song, any_range(edit rng, song.size(), often_short: true))

      // The model lists every item, and nesting can double their number at each step.
      if song.all_patterns().any(id => song.size_of(id) is some(size) and size > 150) { break }
    }
  }
}

fn take_step(edit song: Numbers, edit rng: Rng) {
  before = snapshot(song)
  id = if rng.below(3) == 0 { root } else { any_pattern(before, edit rng) }
  first = rng.below(before[id].size + 1)
  parts = any_parts(before, edit rng)
  passage = any_range(edit rng, song.size(), often_short: true)
  match rng.below(27) {
    0..=1 => {
      defined = song.define(parts)
      expect not before.has(defined) and snapshot(song)[defined] == parts
    }
    2..=5 => check_splice(edit song, Splice.of(before, id, first, first, parts), (edit s) => {
      s.insert_parts(id, first, parts)
    })
    6 => {
      past = first + rng.below(before[id].size - first + 1)
      check_splice(edit song, Splice.of(before, id, first, past, []), (edit s) => {
        s.remove_parts(id, first, past)
      })
    }
    7 => check_discard(edit song, List.filled_by(rng.below(3), _ => any_pattern(before, edit rng)))
    8 => check_merge(edit song)
    9 => song = check_reload(song)
    10..=11 => check_local_replacement(edit song, passage, parts)
    12..=13 => check_shared_replacement(edit song, passage, parts)
    14..=15 => check_move(edit song, passage, rng.below(song.size() + 1))
    16 => check_make_pattern(edit song, passage)
    17..=19 => check_any_swap(edit song, any_pattern(before, edit rng), edit rng)
    else => if song.size() > 0 {
      position = rng.below(song.size())
      match rng.below(6) {
        0..=1 => check_shared_edit(edit song, position, parts)
        2..=3 => check_local_edit(edit song, position, parts)
        4 => {
          new = List.filled_by(rng.below(3), _ => rng.below(2))
          check_insertion(edit song, position, new, Scope.all[rng.below(2)], rng.below(2) == 0)
        }
        else =>
          check_detach(edit song, position, if rng.below(2) == 0 { none } else { rng.below(4) })
      }
    }
  }
}

fn any_pattern(patterns: Model, edit rng: Rng) -> PatternId {
  patterns.key_at(rng.below(patterns.size))
}

// There are only two items, so that patterns are often identical.
fn any_parts(patterns: Model, edit rng: Rng) -> List<Part<Int>> {
  List.filled_by(rng.below(4), _ => {
    id = any_pattern(patterns, edit rng)
    if id == root or rng.below(3) == 0 { return :item(rng.below(2)) }
    if rng.below(2) == 0 { return :whole(id) }
    shown = any_range(edit rng, model.expanded(patterns, id).size)
    :trimmed(id, shown.start, shown.end)
  })
}

fn check_reading(song: Numbers, edit rng: Rng) {
  patterns = snapshot(song)
  flat = model.expanded(patterns, root)
  expect song.flatten() == flat and song.size() == flat.size
  for position, item in flat { expect song.get(position) == item }

  order = song.all_patterns()
  expect order.size == song.pattern_count()
  for at, id in order {
    expect model.children(patterns[id]).all(child => order[..at].has(child))
    items = model.expanded(patterns, id)
    end = rng.below(items.size + 1)
    start = rng.below(end + 1)
    expect song.size_of(id) == items.size and song.slice(start, end, id) == items[start..end]
  }
}

fn check_copy(song: Numbers, range: Range) {
  patterns = snapshot(song)
  parts = song.copy_passage(range.start, range.end)
  expect parts == model.pieces(patterns, model.passage(patterns, range.start, range.end)).covered
  expect model.spelled(patterns, parts) == model.expanded(patterns, root)[range.start..range.end]
}

fn check_shared_edit(edit song: Numbers, position: Int, parts: [Part<Int>]) {
  (pattern, first) = model.path(snapshot(song), position).last() else panic("a path isn't empty")
  splice = Splice.of(snapshot(song), pattern, first, first + 1, parts)
  check_splice(edit song, splice, (edit s) => s.replace(position, parts, :shared))
}

fn check_shared_replacement(edit song: Numbers, range: Range, parts: [Part<Int>]) {
  before = snapshot(song)
  passage = model.passage(before, range.start, range.end)
  splice = Splice { pattern: passage.holder, pieces: model.pieces(before, passage), parts }
  check_splice(edit song, splice, (edit s) => {
    s.replace_passage(range.start, range.end, parts, :shared)
  })
}

fn check_splice(
  edit song: Numbers,
  splice: Splice,
  call: fn(edit Numbers) -> List<Change> fails Refusal,
) {
  before = snapshot(song)
  if model.children(splice.parts).any(id => model.contains(before, id, splice.pattern)) {
    expect call(edit song) fails :cycle(_)
    expect snapshot(song) == before
    return
  }

  changes = call(edit song)
  expect without_empty_trims(snapshot(song)) == without_empty_trims(model.spliced(before, splice))

  // There's one change for each occurrence, with just the items that it lost and gained.
  var expected = List<Change>(), old_at = 0, new_at = 0
  for fate in model.fates(before, splice, root) {
    (old_end, new_end) = (old_at + fate.old_size, new_at + fate.new_size)
    if fate.is_changed {
      expected.push(helpers.change((old_at, old_end), (new_at, new_end)))
    }

    (old_at, new_at) = (old_end, new_end)
  }

  expect changes == expected
  check_changes(model.expanded(before, root), song.flatten(), changes)
}

fn positions(start: Int, count: Int) -> List<Int> { List.filled_by(count, at => start + at) }

// Where an empty trim lies makes no difference.
fn without_empty_trims(patterns: Model) -> Model {
  Map.of_pairs(
    patterns.map(
      (id, parts) => (
        id,
        parts.map(part => match part {
          :trimmed(inner, start, end) if start == end => :trimmed(inner, 0, 0)
          else => part
        }),
      )
    )
  )
}

// A view that redraws only the reported ranges ends up showing the right items.
fn check_changes(before: [Int], after: [Int], changes: [Change]) {
  var view = copy before
  for change in changes {
    expect change.before.size() + change.after.size() > 0
    (start, end) = (change.after.start, change.after.end)
    expect view[start..] == before[change.before.start..]
    view.replace_range(start, start + change.before.size(), after[start..end])
  }

  expect view == after
}

// Returns the patterns at the start of a path that only this occurrence uses, and then the others.
fn split_path(patterns: Model, position: Int) -> (List<PatternId>, List<PatternId>) {
  path = model.path(patterns, position).map(step => step.0)
  own = path.find_where(id => model.placement_count(patterns, id) > 1) else path.size
  (path[..own], path[own..])
}

fn check_local_edit(edit song: Numbers, position: Int, parts: [Part<Int>]) {
  before = snapshot(song)
  (own, shared_ones) = split_path(before, position)
  if model.children(parts).any(id => own.has(id)) {
    expect song.replace(position, parts, :local) fails :cycle(_)
    expect snapshot(song) == before
    return
  }

  flat = model.expanded(before, root)
  new = model.spelled(before, parts)
  changes = song.replace(position, parts, :local)
  expect song.flatten() == flat[..position] + new + flat[position + 1..]
  expect changes is [change] and change.before.start == position and change.before.size() == 1
  check_changes(flat, song.flatten(), changes)

  after = snapshot(song)
  expect after.size == before.size + shared_ones.size
  expect before.all((id, old_parts) => own.has(id) or after[id] == old_parts)
}

fn check_local_replacement(edit song: Numbers, range: Range, parts: [Part<Int>]) {
  before = snapshot(song)
  changes = song.replace_passage(range.start, range.end, parts, :local)
  if range.is_empty() and parts.is_empty() {
    expect changes.is_empty() and snapshot(song) == before
    return
  }

  var ids = new_ids(before, song)
  passage = model.passage(before, range.start, range.end)
  expect snapshot(song) == model.replaced_locally(before, passage, parts, edit ids)

  flat = model.expanded(before, root)
  new = model.spelled(before, parts)
  expect song.flatten() == flat[..range.start] + new + flat[range.end..]
  expect changes
    == [helpers.change((range.start, range.end), (range.start, range.start + new.size))].filter(
      _ => range.size() + new.size > 0
    )
}

fn check_move(edit song: Numbers, range: Range, gap: Int) {
  before = snapshot(song)
  (start, end) = (range.start, range.end)
  if start < gap < end {
    expect song.move_passage(start, end, gap) fails :gap_in_passage(_)
    expect snapshot(song) == before
    return
  }

  changes = song.move_passage(start, end, gap)
  if start == end or gap == start or gap == end {
    expect changes.is_empty() and snapshot(song) == before
    return
  }

  var ids = new_ids(before, song)
  passage = model.passage(before, start, end)
  cut = model.replaced_locally(before, passage, [], edit ids)
  landing = if gap > end { gap - range.size() } else { gap }
  parts = model.pieces(before, passage).covered
  expect snapshot(song)
    == model.replaced_locally(cut, model.passage(cut, landing, landing), parts, edit ids)

  flat = model.expanded(before, root)
  rest = flat[..start] + flat[end..]
  expect song.flatten() == rest[..landing] + flat[start..end] + rest[landing..]
  expect changes.size == 2
    and changes.any(change => change.before == range and change.after.is_empty())
  check_changes(flat, song.flatten(), changes)
}

// A move is refused before it starts, so it has to foresee what its insertion would do.
test "among full patterns, a move is refused just when a cut and an insertion would be" (
  seed: u64,
) {
  var rng = random.new(seed)
  var song = Numbers.new()
  padding = helpers.doubled(edit song, song.define([:item(0)]), 56)

  // The placements show only the first few items of each pattern, and hide its padding.
  var choices: List<Part<Int>> = [:item(1)]
  for _ in 0..4 {
    var parts = List.filled_by(3, _ => choices[max(0, choices.size - 1 - rng.below(3))])
    shown = parts.sum(part => if part is :trimmed(_, _, end) { end } else { 1 })
    if rng.below(2) == 0 { parts.push(:trimmed(padding, shown + rng.below(3), 1 << 56)) }
    choices.push(:trimmed(song.define(parts), 0, shown))
  }

  song.append(choices.reversed().first_items(1 + rng.below(2)))
  for _ in 0..20 {
    range = any_range(edit rng, song.size(), often_short: true)
    gap = rng.below(song.size() + 1)
    if range.is_empty() or range.start <= gap <= range.end { continue }

    var by_hand = copy song
    parts = by_hand.copy_passage(range.start, range.end)
    by_hand.replace_passage(range.start, range.end, [], :local)
    landing = if gap > range.end { gap - range.size() } else { gap }
    _ = by_hand.replace_passage(landing, landing, parts, :local) catch :too_long {
      before = snapshot(song)
      expect song.move_passage(range.start, range.end, gap) fails :too_long
      expect snapshot(song) == before
      continue
    }

    song.move_passage(range.start, range.end, gap)
    expect snapshot(song) == snapshot(by_hand)
  }
}

fn check_make_pattern(edit song: Numbers, range: Range) {
  before = snapshot(song)
  if range.is_empty() {
    expect song.make_pattern(range.start, range.end) fails :empty_passage
    expect snapshot(song) == before
    return
  }

  made = song.make_pattern(range.start, range.end)
  passage = model.passage(before, range.start, range.end)
  pieces = model.pieces(before, passage)
  var expected = copy before
  expected[made] = pieces.covered
  expected[passage.holder] = pieces.before + [:whole(made)] + pieces.after

  after = snapshot(song)
  expect not before.has(made) and after == expected
  expect before.all((id, _) => model.expanded(after, id) == model.expanded(before, id))
}

// Returns the patterns that a song has gained, oldest first.
fn new_ids(before: Model, song: Numbers) -> List<PatternId> {
  song.all_patterns().filter(id => not before.has(id)).sorted_by(id => id.number)
}

// An insertion is reported beside each occurrence that `set` would report, and removes nothing.
// If it inserts nothing, it isn't reported.
fn check_insertion(edit song: Numbers, position: Int, new: [Int], scope: Scope, is_before: Bool) {
  var trial = copy song
  trial.set(position, -1, scope)
  occurrences = positions(0, trial.size()).filter(at => trial.get(at) == -1 and not new.is_empty())

  flat = song.flatten()
  parts = arrangement.items(new)
  changes = if is_before {
    song.insert_before(position, parts, scope)
  } else {
    song.insert_after(position, parts, scope)
  }

  expect changes.map(change => change.before.start)
    == occurrences.map(at => if is_before { at } else { at + 1 })
  expect changes.all(
    change => change.before.is_empty() and song.slice(change.after.start, change.after.end) == new
  )
  check_changes(flat, song.flatten(), changes)
}

fn check_detach(edit song: Numbers, position: Int, depth: Size?) {
  before = snapshot(song)
  copies = song.detach(position, depth)
  after = snapshot(song)

  (own, shared_ones) = split_path(before, position)
  count = if depth is some(levels) {
    (levels + 1 - own.size).clamp(0, shared_ones.size)
  } else {
    shared_ones.size
  }

  expect copies.map(made => made.original) == shared_ones[..count]
  expect split_path(after, position)
    == (own + copies.map(made => made.own_copy), copy shared_ones[count..])
  expect after.size == before.size + copies.size
  expect before.all((id, _) => model.expanded(after, id) == model.expanded(before, id))
}

fn check_discard(edit song: Numbers, keep: [PatternId]) {
  before = snapshot(song)
  discarded = song.discard_unused(keep)
  wanted =
    before.filter((id, _) => ([root].list() + keep).any(top => model.contains(before, top, id)))
  expect snapshot(song) == wanted
  expect Set.of(discarded) == Set.of(before.keys().filter(id => not wanted.has(id)))
}

fn check_merge(edit song: Numbers) {
  before = snapshot(song)
  successors = song.merge_identical()
  after = snapshot(song)
  expect song.flatten() == model.expanded(before, root)
  expect after.size == before.size - successors.size

  shapes = Map.of(before.keys(), id => (id, model.shape(before, id)))
  for id, shape in shapes {
    group =
      shapes.keys().filter(other => shapes[other] == shape and (other == root) == (id == root))
    successor = successors.get(id) else id
    expect successor == group.min_by(member => member.number)
    expect model.shape(after, successor) == shape
  }
}

// The new pattern usually has the same size, and is defined for that if none has.
fn check_any_swap(edit song: Numbers, old_pattern: PatternId, edit rng: Rng) {
  patterns = snapshot(song)
  size = model.expanded(patterns, old_pattern).size
  fitting = patterns.keys().filter(id => id != old_pattern and song.size_of(id) == size)
  new_pattern = if rng.below(5) == 0 {
    any_pattern(patterns, edit rng)
  } else {
    rng.choice(fitting) else song.define(List.filled_by(size, _ => :item(rng.below(2))))
  }

  check_swap(edit song, old_pattern, new_pattern)
}

fn check_swap(edit song: Numbers, old_pattern: PatternId, new_pattern: PatternId) {
  before = snapshot(song)
  sizes = (model.expanded(before, old_pattern).size, model.expanded(before, new_pattern).size)
  refusal: Refusal? = if old_pattern == root or new_pattern == root {
    :root_swapped
  } else if sizes.0 != sizes.1 {
    :different_sizes(sizes.0, sizes.1)
  } else if old_pattern != new_pattern and model.contains(before, new_pattern, old_pattern) {
    :cycle(new_pattern)
  } else {
    none
  }

  changes = song.swap(old_pattern, new_pattern) catch reason {
    expect refusal == reason and snapshot(song) == before
    return
  }

  after = snapshot(song)
  expect refusal is none and after == model.swapped(before, old_pattern, new_pattern)
  expect before.all((id, _) => model.expanded(after, id).size == model.expanded(before, id).size)

  var expected = List<Change>(), start = 0
  for run in model.routes(before, old_pattern).chunks_by(route => route) {
    range = (start, start + run.size)
    if run[0] is not none and old_pattern != new_pattern {
      expected.push(helpers.change(range, range))
    }

    start += run.size
  }

  expect changes == expected
  check_changes(model.expanded(before, root), song.flatten(), changes)
}
