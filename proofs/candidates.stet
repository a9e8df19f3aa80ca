// Why the queue gives out each set once, and in order.

part of candidates

spec fn is_rising(margins: [Doubt]) -> Bool {
  every j in 0..margins.size {
    every i in 0..j { margins[i] <= margins[j] }
  }
}

// Undoes either of the ways to make a child.
spec fn parent_of(ranks: [Size]) -> [Size] {
  highest = ranks.last() else return []
  rest = ranks[..ranks.size - 1]
  if highest == 0 or rest.last() == highest - 1 { rest } else { rest + [Size(highest - 1)] }
}

spec fn is_child(ranks: [Size], parent: [Size], count: Int) -> Bool {
  is_set(ranks, count) and ranks.size > 0 and parent_of(ranks) == parent
}

spec fn is_reached(ranks: [Size], given: [List<Size>]) -> Bool {
  ranks.size == 0 or given.has(parent_of(ranks))
}

// A set is ready from when its parent is given out until it's given out itself.
spec fn is_ready(ranks: [Size], count: Int, given: [List<Size>]) -> Bool {
  is_set(ranks, count) and is_reached(ranks, given) and not given.has(ranks)
}

spec fn times_queued(queue: [Candidate], ranks: [Size]) -> Int {
  queue.count(queued => queued.ranks == ranks)
}

// The queue has each ready set once, and nothing else.
spec fn holds_ready_sets(queue: [Candidate], count: Int, given: [List<Size>]) -> Bool {
  every ranks: List<Size> {
    times_queued(queue, ranks) == Int(is_ready(ranks, count, given))
  }
}

spec fn has_true_doubts(queue: [Candidate], margins: [Doubt]) -> Bool {
  every queued in queue { queued.doubt == doubt_of(queued.ranks, margins) }
}

spec fn adds_one(before: [Candidate], after: [Candidate], added: [Size]) -> Bool {
  every ranks: List<Size> {
    times_queued(after, ranks) == times_queued(before, ranks) + Int(ranks == added)
  }
}

spec fn adds_children(before: [Candidate], after: [Candidate], parent: [Size], count: Int) -> Bool {
  every ranks: List<Size> {
    times_queued(after, ranks) == times_queued(before, ranks) + Int(is_child(ranks, parent, count))
  }
}

proof fn is_ordering(queue: [Candidate]) { claim is_strict_weak_order(queue, comes_before) }

proof fn children_become_ready(
  before: [Candidate],
  rest: [Candidate],
  after: [Candidate],
  parent: List<Size>,
  count: Int,
  given: [List<Size>],
) {
  require holds_ready_sets(before, count, given) and is_ready(parent, count, given)
  require every ranks in given { is_reached(ranks, given) }
  require adds_one(rest, before, parent) and adds_children(rest, after, parent, count)
  claim holds_ready_sets(after, count, given + [parent])
  claim every ranks in given + [parent] { is_reached(ranks, given + [parent]) }
}

// A set that hasn't been given out is in the queue, or else one of its ancestors is.
proof fn has_queued_ancestor(
  ranks: List<Size>,
  queue: [Candidate],
  margins: [Doubt],
  given: [List<Size>],
) {
  require ranks.size <= Size.max_items()
  require is_rising(margins) and is_set(ranks, margins.size) and not given.has(ranks)
  require has_true_doubts(queue, margins) and holds_ready_sets(queue, margins.size, given)
  claim any queued in queue { queued.doubt <= doubt_of(ranks, margins) }
  decreases if ranks.last() is some(highest) { highest + 1 } else { 0 }

  if not is_reached(ranks, given) { has_queued_ancestor(parent_of(ranks), queue, margins, given) }
}

proof fn queue_covers_the_rest(queue: [Candidate], margins: [Doubt], given: [List<Size>]) {
  require is_rising(margins)
  require has_true_doubts(queue, margins) and holds_ready_sets(queue, margins.size, given)
  claim every ranks: List<Size> {
    if is_set(ranks, margins.size) and not given.has(ranks) {
      any queued in queue { queued.doubt <= doubt_of(ranks, margins) }
    }
  } by {
    has_queued_ancestor(ranks, queue, margins, given)
  }
}

proof fn doubt_is_within_total(ranks: [Size], margins: [Doubt], count: Int) {
  require is_set(ranks, count) and 0 <= count <= margins.size
  claim doubt_of(ranks, margins) <= margins[..count].sum()
  decreases ranks.size

  if ranks.last() is some(highest) {
    doubt_is_within_total(ranks[..ranks.size - 1], margins, highest)
  }
}

pub proof fn same_ranks(first: [Size], second: [Size], count: Size) {
  require is_set(first, count) and is_set(second, count)
  require every rank in 0..count { first.has(rank) == second.has(rank) }
  claim first == second

  prove every rank in first { rank < count and first.has(rank) and second.has(rank) }
  prove every rank in second { rank < count and second.has(rank) and first.has(rank) }
}
