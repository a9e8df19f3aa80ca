// Why the queue gives out each set once, and in order.

part of rank_sets

spec fn is_rising(doubts: [Doubt]) -> Bool {
  every j in 0..doubts.size {
    every i in 0..j { doubts[i] <= doubts[j] }
  }
}

// The lowest rank that's above all of a set.
spec fn above(ranks: [Size]) -> Int {
  if ranks.last() is some(highest) { highest + 1 } else { 0 }
}

// The highest rank below `end` that could be put on top of a set, or else -1.
spec fn last_free(ranks: [Size], groups: [Size], end: Int) -> Int {
  claim result == -1 or (above(ranks) <= result < end and is_free(groups, ranks, result))
  claim every rank in above(ranks)..end { rank <= result or not is_free(groups, ranks, rank) }
  decreases end

  if end <= above(ranks) { return -1 }
  if is_free(groups, ranks, end - 1) { end - 1 } else { last_free(ranks, groups, end - 1) }
}

// Undoes either of the ways to make a child.
spec fn parent_of(ranks: [Size], groups: [Size]) -> [Size] {
  opaque

  highest = ranks.last() else return []
  rest = ranks[..ranks.size - 1]
  lower = last_free(rest, groups, highest)
  if lower < 0 { rest } else { rest + [Size(lower)] }
}

spec fn is_child(ranks: [Size], parent: [Size], count: Int, groups: [Size]) -> Bool {
  is_allowed(ranks, count, groups) and ranks.size > 0 and parent_of(ranks, groups) == parent
}

spec fn is_reached(ranks: [Size], groups: [Size], given: [List<Size>]) -> Bool {
  ranks.size == 0 or given.has(parent_of(ranks, groups))
}

// A set is ready from when its parent is given out until it's given out itself.
spec fn is_ready(ranks: [Size], count: Int, groups: [Size], given: [List<Size>]) -> Bool {
  is_allowed(ranks, count, groups) and is_reached(ranks, groups, given) and not given.has(ranks)
}

spec fn times_queued(queue: [RankSet], ranks: [Size]) -> Int {
  queue.count(queued => queued.ranks == ranks)
}

// The queue has each ready set once, and nothing else.
spec fn holds_ready_sets(
  queue: [RankSet],
  count: Int,
  groups: [Size],
  given: [List<Size>],
) -> Bool {
  every ranks: List<Size> {
    times_queued(queue, ranks) == Int(is_ready(ranks, count, groups, given))
  }
}

spec fn has_true_doubts(queue: [RankSet], doubts: [Doubt]) -> Bool {
  every queued in queue { queued.doubt == doubt_of(queued.ranks, doubts) }
}

spec fn adds_one(before: [RankSet], after: [RankSet], added: [Size]) -> Bool {
  every ranks: List<Size> {
    times_queued(after, ranks) == times_queued(before, ranks) + Int(ranks == added)
  }
}

spec fn adds_children(
  before: [RankSet],
  after: [RankSet],
  parent: [Size],
  count: Int,
  groups: [Size],
) -> Bool {
  every ranks: List<Size> {
    times_queued(after, ranks)
      == times_queued(before, ranks) + Int(is_child(ranks, parent, count, groups))
  }
}

proof fn is_ordering(queue: [RankSet]) { claim is_strict_weak_order(queue, comes_before) }

proof fn children_become_ready(
  before: [RankSet],
  rest: [RankSet],
  after: [RankSet],
  parent: List<Size>,
  count: Int,
  groups: [Size],
  given: [List<Size>],
) {
  require holds_ready_sets(before, count, groups, given) and is_ready(parent, count, groups, given)
  require every ranks in given { is_reached(ranks, groups, given) }
  require adds_one(rest, before, parent) and adds_children(rest, after, parent, count, groups)
  claim holds_ready_sets(after, count, groups, given + [parent])
  claim every ranks in given + [parent] { is_reached(ranks, groups, given + [parent]) }
}

proof fn one_child_adds(parent: [Size], added: Size, count: Int, groups: [Size]) {
  require is_allowed(parent, count, groups) and is_first_free(groups, parent, above(parent), added)
  claim added >= count or is_child(parent + [added], parent, count, groups)
  claim every ranks: List<Size> {
    if is_child(ranks, parent, count, groups) and ranks.size != parent.size {
      added < count and ranks == parent + [added]
    }
  }
}

proof fn one_child_moves(parent: [Size], moved: Size, count: Int, groups: [Size]) {
  require is_allowed(parent, count, groups) and parent.size > 0

  spec kept = parent[..parent.size - 1]

  require is_first_free(groups, kept, above(parent), moved)

  claim moved >= count or is_child(kept + [moved], parent, count, groups)
  claim every ranks: List<Size> {
    if is_child(ranks, parent, count, groups) and ranks.size == parent.size {
      moved < count and ranks == kept + [moved]
    }
  }
}

// A parent has no rivals either, and is no more doubtful than its child.
proof fn parent_comes_first(ranks: [Size], doubts: [Doubt], groups: [Size]) {
  require is_rising(doubts) and is_allowed(ranks, doubts.size, groups) and ranks.size > 0

  spec parent = parent_of(ranks, groups)
  claim is_allowed(parent, doubts.size, groups) and parent.size <= ranks.size
  claim above(parent) < above(ranks) and doubt_of(parent, doubts) <= doubt_of(ranks, doubts)
}

// A set that hasn't been given out is in the queue, or else one of its ancestors is.
proof fn has_queued_ancestor(
  ranks: List<Size>,
  queue: [RankSet],
  doubts: [Doubt],
  groups: [Size],
  given: [List<Size>],
) {
  require ranks.size <= Size.max_items()
  require is_rising(doubts) and is_allowed(ranks, doubts.size, groups) and not given.has(ranks)
  require has_true_doubts(queue, doubts) and holds_ready_sets(queue, doubts.size, groups, given)
  claim any queued in queue { queued.doubt <= doubt_of(ranks, doubts) }
  decreases above(ranks)

  if not is_reached(ranks, groups, given) {
    // So whatever covers the parent covers this set too.
    parent_comes_first(ranks, doubts, groups)
    has_queued_ancestor(parent_of(ranks, groups), queue, doubts, groups, given)
  }
}

proof fn queue_covers_the_rest(
  queue: [RankSet],
  doubts: [Doubt],
  groups: [Size],
  given: [List<Size>],
) {
  require is_rising(doubts)
  require has_true_doubts(queue, doubts) and holds_ready_sets(queue, doubts.size, groups, given)
  claim every ranks: List<Size> {
    if is_allowed(ranks, doubts.size, groups) and not given.has(ranks) {
      any queued in queue { queued.doubt <= doubt_of(ranks, doubts) }
    }
  } by {
    has_queued_ancestor(ranks, queue, doubts, groups, given)
  }
}

proof fn may_overflow(ranks: List<Size>, doubts: [Doubt], groups: [Size]) {
  require is_allowed(ranks, doubts.size, groups) and doubts.size <= Size.max_items()
  claim doubt_of(ranks, doubts) <= Int.max_value() or can_overflow(doubts, groups)

  pigeonhole_in_range(ranks, rank => rank, 0, doubts.size)
}

pub proof fn same_ranks(first: [Size], second: [Size], count: Size) {
  require is_set(first, count) and is_set(second, count)
  require every rank in 0..count { first.has(rank) == second.has(rank) }
  claim first == second

  prove every rank in first { rank < count and first.has(rank) and second.has(rank) }
  prove every rank in second { rank < count and second.has(rank) and first.has(rank) }
}
