// Lists patterns so that each comes after those that it places.

part of links

// Orders a set of patterns that includes all their parents. The least deeply nested come first, and
// among those that tie, the oldest.
pub fn Links.children_first(self, ids: Set<PatternId>, ranks: ProofOnly<Ranks>) -> List<PatternId> {
  proved require @has_parents_in(ids.keys()) and @is_ranked_by(ranks)
  claim every id: PatternId {
    result.count_of(id) == if ids.has(id) { 1 } else { 0 }
  }

  claim @has_children_first(ids, result)

  var children_left = @child_counts(ids)
  var order = ids.keys().filter(id => not children_left.has(id)), done = 0
  while done < order.size {
    invariant 0 <= done <= order.size and @is_ready(ids, children_left, order, order[..done])
    invariant @has_children_first(ids, order[..done])

    level_end = order.size
    order[done..].sort_by_int(id => id.number)
    for at in done..level_end {
      invariant level_end <= order.size and @is_ready(ids, children_left, order, order[..at])
      invariant @has_children_first(ids, order[..at])

      spec listed = order[..at]
      child = order[at]
      prove order.count_of(child) > 0 and not listed.has(child)
      prove every p: PatternId {
        @unlisted_children(p, ids, listed + [child])
          == @unlisted_children(p, ids, listed) - if @count(p, child) > 0 { 1 } else { 0 }
      } by {
        listing_a_child(self, p, ids, listed, child)
      }

      @release_parents(child, edit children_left, edit order)
      prove order[..at + 1] == listed + [child]
    }

    done = level_end
  }

  prove order[..done] == order
  prove every id in ids { order.has(id) } by { none_is_left_out(self, ids, ranks, order, id) }
  order
}

// Returns how many of these patterns each of their parents places.
fn Links.child_counts(self, ids: Set<PatternId>) -> Map<PatternId, Int> {
  claim every p: PatternId {
    (result.get(p) else 0) == @unlisted_children(p, ids, []) and result.get(p) != 0
  }

  var counts = Map<PatternId, Int>()
  children = ids.keys()
  for at, child in children {
    invariant every p: PatternId {
      (counts.get(p) else 0) == children[..at].count(c => @count(p, c) > 0) and counts.get(p) != 0
    }

    parents = @counts.get(child) else continue
    for parent, _ in parents {
      invariant every p: PatternId {
        (counts.get(p) else 0)
            == children[..at].count(c => @count(p, c) > 0)
              + if parents.has(p) and not _rest.has(p) { 1 } else { 0 }
          and counts.get(p) != 0
      }

      counts.increment(parent)
    }
  }

  counts
}

// Counts a child off from each of its parents, and lists those that have none left.
fn Links.release_parents(
  self,
  child: PatternId,
  edit children_left: Map<PatternId, Int>,
  edit order: List<PatternId>,
) {
  claim (old order).is_prefix_of(order)
  claim every p: PatternId {
    is_parent = @count(p, child) > 0
    left = children_left.get(p) else 0
    left == ((old children_left).get(p) else 0) - (if is_parent { 1 } else { 0 })
      and order.count_of(p) == (old order).count_of(p) + if is_parent and left == 0 { 1 } else { 0 }
  }

  parents = @counts.get(child) else return
  for parent, _ in parents {
    invariant every p: PatternId {
      is_done = parents.has(p) and not _rest.has(p)
      left = children_left.get(p) else 0
      left == ((old children_left).get(p) else 0) - (if is_done { 1 } else { 0 })
        and order.count_of(p) == (old order).count_of(p) + if is_done and left == 0 { 1 } else { 0 }
    }

    children_left[parent] -= 1
    if children_left[parent] == 0 { order.push(parent) }
  }
}

// Whether each pattern ranks above all those that the index says it places.
pub spec fn Links.is_ranked_by(self, ranks: Ranks) -> Bool {
  every parent: PatternId {
    every child: PatternId {
      if @count(parent, child) > 0 { ranks.of(child) < ranks.of(parent) }
    }
  }
}

// Whether each pattern in a list comes after all of its children that are among `ids`.
pub spec fn Links.has_children_first(self, ids: Set<PatternId>, order: [PatternId]) -> Bool {
  every at, parent in order {
    every child in ids {
      if @count(parent, child) > 0 { order[..at].has(child) }
    }
  }
}
