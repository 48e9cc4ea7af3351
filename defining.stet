// Defines patterns, and checks the parts that callers give.

part of arrangement

// Adds a pattern, which isn't placed anywhere yet.
pub fn Arrangement.define(edit self, take parts: List<Part<T>>) -> PatternId fails Refusal {
  claim succeeds == (old self).can_hold(old parts)
  claim if succeeds { @reads_like(old self) and not (old @patterns).has(result) }
  claim if succeeds {
    @parts_of(result) is some(stored) and identical(stored, old parts)
  }

  claim if succeeds { identical(@items_of(result), (old self).spell(old parts)) }

  claim if succeeds {
    @patterns.size == old @patterns.size + 1 and every other: PatternId {
      other == result or identical(@patterns.get(other), (old @patterns).get(other))
    }
  }

  claim if fails { identical(self, old self) }

  id = @add(@measure(parts))
  proof others_read_alike(old @patterns, old @ranks, @patterns, @ranks, [id])
  proof parts_read_alike(old @patterns, old @ranks, @patterns, @ranks, old parts)
  id
}

// Whether a pattern can have these parts, leaving aside whether it would contain itself.
pub spec fn Arrangement.can_hold(self, parts: [Part<T>]) -> Bool {
  (every part in parts { @can_place(part) }) and @spell(parts).size <= 1 << 56
}

spec fn Arrangement.can_place(self, part: Part<T>) -> Bool {
  id = part.placed() else return true
  @patterns.has(id)
    and id != root
    and if part is :trimmed(_, start, end) { 0 <= start <= end <= @items_of(id).size }
}

// Checks a caller's parts, and works out where each of them ends.
fn Arrangement.measure(self, take parts: List<Part<T>>) -> Pattern<T> fails Refusal {
  claim succeeds == @can_hold(old parts)
  claim if succeeds { can_be_placed(result.parts, @patterns) }
  claim if succeeds {
    identical(result.parts, old parts) and is_measured(result, @patterns)
  }

  var ends = List<Size>(), end: Size = 0
  for at, part in parts {
    invariant end == @spell(parts[..at]).size
      and every earlier in parts[..at] { @can_place(earlier) }
    invariant ends.size == at and end == (ends.last() else 0)

    // Only importers need this: one more part spells out its items after the others'.
    proof spelled_up_to(@patterns, @ranks, parts, at)
    end = checked_size(end + @part_size(part))
    ends.push(end)
  }

  Pattern { parts, ends }
}

fn Arrangement.part_size(self, part: Part<T>) -> Size fails Refusal {
  claim succeeds == @can_place(part)
  claim if succeeds { has_size(part, result, @patterns) }
  claim if succeeds { result == part_items(@patterns, @ranks, part).size }

  id = part.placed() else return 1

  // The root has no placement to detach, so a local edit would show in whatever had placed it.
  if id == root { fail :root_placed }

  size = @known_size(id)
  :trimmed(_, start, end) = part else return size
  range = Range { start, end }
  if not range.fits(size) { fail :bad_trim(id, range) }
  range.size()
}

fn checked_size(size: Int) -> Size fails Refusal { Size.of(size) else fail :too_long }

fn Arrangement.add(edit self, take pattern: Pattern<T>) -> PatternId {
  proved require can_be_placed(pattern.parts, @patterns) and is_measured(pattern, @patterns)
  claim @patterns.size == old @patterns.size + 1
  claim not (old @patterns).has(result) and identical(@patterns.get(result), some(old pattern))
  claim every other: PatternId {
    other == result or identical(@patterns.get(other), (old @patterns).get(other))
  }

  id = PatternId { number: @next_number }
  @next_number += 1
  @links.add_all(id, pattern.parts)
  @patterns[id] = pattern
  @ranks = proof_only(:topped(@ranks, id))
  prove every other: PatternId {
    if @patterns.get(other) is some(now) { is_measured(now, @patterns) }
  } by {
    prove every child: PatternId {
      if placements(@patterns, other, child) > 0 { child != id }
    }

    still_measured(@patterns[other], old @patterns, @patterns)
  }

  id
}
