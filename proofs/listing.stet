// Proves that counting off each pattern's children lists every pattern. None of this is compiled.

part of links

spec fn Links.unlisted_children(
  self,
  parent: PatternId,
  ids: Set<PatternId>,
  listed: [PatternId],
) -> Int {
  ids.keys().count(child => @count(parent, child) > 0 and not listed.has(child))
}

// Whether the counts are right, and `order` has just the patterns whose children are all listed.
spec fn Links.is_ready(
  self,
  ids: Set<PatternId>,
  children_left: Map<PatternId, Int>,
  order: [PatternId],
  listed: [PatternId],
) -> Bool {
  every p: PatternId {
    left = children_left.get(p) else 0
    left == @unlisted_children(p, ids, listed)
      and order.count_of(p) == if ids.has(p) and left == 0 { 1 } else { 0 }
  }
}

proof fn listing_a_child(
  links: Links,
  parent: PatternId,
  ids: Set<PatternId>,
  listed: [PatternId],
  child: PatternId,
) {
  require ids.has(child) and not listed.has(child)
  claim links.unlisted_children(parent, ids, listed + [child])
    == links.unlisted_children(parent, ids, listed)
      - if links.count(parent, child) > 0 { 1 } else { 0 }

  if ids.keys().find(child) is some(at) {
    count_differs_at(
      ids.keys(),
      at,
      c => links.count(parent, c) > 0 and not listed.has(c),
      c => links.count(parent, c) > 0 and not (listed + [child]).has(c),
    )
  }
}

// A pattern that's left out has a child that's left out too, and that can't go on forever.
proof fn none_is_left_out(
  links: Links,
  ids: Set<PatternId>,
  ranks: Ranks,
  order: [PatternId],
  id: PatternId,
) {
  require links.is_ranked_by(ranks) and ids.has(id)
  require every p in ids {
    if links.unlisted_children(p, ids, order) == 0 { order.has(p) }
  }

  decreases ranks.of(id)
  claim order.has(id)

  if ids.keys().first_where(c => links.count(id, c) > 0 and not order.has(c)) is some(child) {
    none_is_left_out(links, ids, ranks, order, child)
  }
}
