// Changes a pattern's parts, for every placement of it.

part of arrangement

// Adds parts at the end of the flat sequence, or of another pattern. Returns the flat ranges that
// changed, in order.
pub fn Arrangement.append(
  edit self,
  take parts: List<Part<T>>,
  pattern: PatternId = root,
) -> ignorable List<Change> fails Refusal {
  claim if fails { identical(self, old self) }

  @insert_parts(pattern, @part_count(pattern), parts)
}

// Inserts parts before the one at `index`, which counts parts and not items. A trimmed placement
// shows them if it shows the items on both sides. Returns the flat ranges that changed, in order.
pub fn Arrangement.insert_parts(
  edit self,
  pattern: PatternId,
  index: Int,
  take parts: List<Part<T>>,
) -> ignorable List<Change> fails Refusal {
  claim if fails { identical(self, old self) }

  @splice(pattern, Range { start: index, end: index }, @measure(parts))
}

// Removes the parts from index `start` up to `end`. Returns the flat ranges that changed, in order.
pub fn Arrangement.remove_parts(
  edit self,
  pattern: PatternId,
  start: Int,
  end: Int,
) -> ignorable List<Change> fails Refusal {
  claim if fails { identical(self, old self) }

  @splice(pattern, Range { start, end }, Pattern.empty())
}

fn Arrangement.part_count(self, id: PatternId) -> Size fails Refusal {
  (@patterns.get(id) else fail :unknown_pattern(id)).parts.size
}

// Replaces some of a pattern's parts. If it both removes and inserts, then it removes just one
// item, since there'd be no saying which new items a trim that ends among the old ones should show.
fn Arrangement.splice(
  edit self,
  id: PatternId,
  indexes: Range,
  take new: Pattern<T>,
) -> List<Change> fails Refusal {
  proved require can_be_placed(new.parts, @patterns)
  claim if fails { identical(self, old self) }

  if not indexes.fits(@part_count(id)) { fail :no_such_range(indexes) }
  containers = @links.containers(id)
  if new.first_placed(inner => containers.has(inner)) is some(inner) { fail :cycle(inner) }

  start = @patterns[id].start_of(indexes.start)
  change = Change.at(start, @patterns[id].start_of(indexes.end) - start, new.size())
  plan = @plan(id, change, containers)

  // Nothing has changed up to here, and nothing can be refused from here on.
  @replace_parts(id, indexes, new, proof_only(containers.keys()))
  for container, refits in plan.refits { @refit(container, refits) }
  plan.changes
}

fn Arrangement.replace_parts(
  edit self,
  id: PatternId,
  indexes: Range,
  take new: Pattern<T>,
  containers: ProofOnly<List<PatternId>>,
) {
  proved require can_be_placed(new.parts, @patterns)
  proved require containers.has(id) and @links.has_parents_in(containers)
  proved require every child: PatternId {
    if placements_in(new.parts, child) > 0 { not containers.has(child) }
  }

  @links.remove_all(id, @patterns[id].parts[indexes.start..indexes.end])
  @links.add_all(id, new.parts)
  @patterns[id].splice(indexes.start, indexes.end, new)
  @ranks = proof_only(:lifted(@ranks, containers))
}

fn Arrangement.refit(edit self, id: PatternId, refits: [Refit]) { @patterns[id].refit(refits) }

// What a change to one pattern does to those that contain it, and to the flat sequence.
type Plan { refits: Map<PatternId, List<Refit>>, changes: List<Change> }

fn Arrangement.plan(self, edited: PatternId, change: Change, containers: Set<PatternId>) -> Plan
    fails Refusal {
  proved require @links.has_parents_in(containers.keys())

  _ = checked_size(@patterns[edited].size() + change.growth())
  var ripple = Ripple.new(edited, change, @ranks), refits = Map<PatternId, List<Refit>>()
  for id in @links.children_first(containers, @ranks) {
    if id != edited { refits[id] = spread(edit ripple, id, @patterns[id]) }
  }

  everything = Change.at(0, @size(), @size() + (ripple.growth(root) else 0))
  Plan { refits, changes: ripple.changes(root, everything) }
}

// Adds a pattern to a ripple that has all its children, and returns how its placements must move.
fn spread<T: Owned>(edit ripple: Ripple, id: PatternId, pattern: Pattern<T>) -> List<Refit>
    fails Refusal {
  var spans = List<Span>(), refits = List<Refit>(), size = pattern.size()
  for index, part in pattern.parts {
    inner = part.placed() else continue
    inner_growth = ripple.growth(inner) else continue
    start = pattern.start_of(index)
    before = Range.at(part.skipped(), pattern.ends[index] - start)
    is_whole = part is :whole(_)
    after = if is_whole {
      Range.at(0, before.size() + inner_growth)
    } else {
      ripple.follow(inner, before)
    }

    window = Change { before, after }
    if after != before {
      refits.push(Refit { index, shift: after.start - before.start, growth: window.growth() })
    }

    if is_whole or ripple.shows(inner, window) {
      spans.push(Span {
        extent: Change.at(start, before.size(), after.size()).shifted(0, size - pattern.size()),
        source: Source { pattern: inner, skipped_before: before.start, skipped_after: after.start },
      })

      size = checked_size(size + window.growth())
    }
  }

  ripple.record(id, spans)
  refits
}
