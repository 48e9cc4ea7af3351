// Proves what it does to point one placement at a copy of its pattern. None of this is compiled.

import ../arrangement { PatternId, Step, root }
import ../pattern { Patterns }
import ./counterparts { Pairing, counterparts_read_alike }
import ./nesting { Ranks, is_ranked, placements }
import ./sizes { are_measured, is_measured, still_measured }
import ./spelling { items_in }

// Whether `after` is `before` with a new copy of `original`, which the step's part places instead.
pub spec fn is_copied<T: Owned + Copy>(
  before: Patterns<T>,
  after: Patterns<T>,
  step: Step,
  original: PatternId,
  own_copy: PatternId,
) -> Bool {
  was = before.get(step.pattern) else return false
  now = after.get(step.pattern) else return false
  part = was.parts.get(step.index) else return false
  part.placed() == original
    and now.ends == was.ends
    and identical(now.parts, was.parts.with_item_at(step.index, part.placing(own_copy)))
    and not before.has(own_copy)
    and identical(after.get(own_copy), before.get(original))
    and every id: PatternId {
      id == own_copy or id == step.pattern or identical(after.get(id), before.get(id))
    }
}

pub proof fn copy_moves_one_placement<T: Owned + Copy>(
  before: Patterns<T>,
  ranks: Ranks,
  after: Patterns<T>,
  step: Step,
  original: PatternId,
  own_copy: PatternId,
) {
  require is_copied(before, after, step, original, own_copy) and is_ranked(before, ranks)
  claim placements(before, step.pattern, original) > 0
  claim every parent: PatternId {
    every child: PatternId {
      placements(after, parent, child)
        == if parent == own_copy {
          placements(before, original, child)
        } else if parent == step.pattern and child == own_copy {
          1
        } else {
          placements(before, parent, child)
            - if parent == step.pattern and child == original { 1 } else { 0 }
        }
    }
  }

  prove placements(before, step.pattern, own_copy) == 0
}

pub proof fn copy_keeps_ranks<T: Owned + Copy>(
  before: Patterns<T>,
  ranks: Ranks,
  after: Patterns<T>,
  step: Step,
  original: PatternId,
  own_copy: PatternId,
) {
  require is_copied(before, after, step, original, own_copy)
    and is_ranked(before, ranks)
    and before.has(root)
  claim is_ranked(after, :copied(ranks, own_copy, original))

  copy_moves_one_placement(before, ranks, after, step, original, own_copy)
}

pub proof fn copy_keeps_sizes<T: Owned + Copy>(
  before: Patterns<T>,
  ranks: Ranks,
  after: Patterns<T>,
  step: Step,
  original: PatternId,
  own_copy: PatternId,
) {
  require is_copied(before, after, step, original, own_copy)
    and is_ranked(before, ranks)
    and are_measured(before)
  claim are_measured(after)

  prove every id: PatternId {
    if after.get(id) is some(pattern) { is_measured(pattern, after) }
  } by {
    source = if id == own_copy { original } else { id }
    still_measured(before[source], before, after)
  }
}

pub proof fn copy_reads_alike<T: Owned + Copy>(
  before: Patterns<T>,
  ranks: Ranks,
  after: Patterns<T>,
  step: Step,
  original: PatternId,
  own_copy: PatternId,
) {
  spec new_ranks = Ranks.copied(ranks, own_copy, original)

  require is_copied(before, after, step, original, own_copy)
    and is_ranked(before, ranks)
    and is_ranked(after, new_ranks)

  claim every id: PatternId {
    if before.has(id) {
      identical(items_in(after, new_ranks, id), items_in(before, ranks, id))
    }
  }

  pairing = Pairing.copied(own_copy, original)
  prove every id, pattern in before {
    every part in pattern.parts { part.placed() != own_copy }
  } by {
    prove placements(before, id, own_copy) == 0
  }

  prove every id: PatternId {
    if before.has(id) {
      identical(items_in(after, new_ranks, id), items_in(before, ranks, id))
    }
  } by {
    counterparts_read_alike(after, new_ranks, before, ranks, pairing, id)
  }
}
