// Lists every set of ranks, least doubtful first. A rank stands for a vote that could be overruled,
// or for a change that a splice could have, and all that's known of it here is its doubt and its
// rivals.
//
// The sets form a tree, in which a set whose highest rank is r has two children: one adds r + 1,
// and the other has r + 1 in place of r. Each set is in the tree once, and is no less doubtful than
// its parent. So it's enough to queue a set when its parent is given out, and the work and memory
// grow with the number of sets that are asked for, and not with the number that exist.
//
// No set has two rivals, so a child takes the next rank that its set has room for, which may be
// beyond r + 1.

import ./overflow { too_heavy }
import ./rivals { Rivals, are_rivals, is_first_free, is_free }

part proofs/rank_sets

// A sum of margins, which may be too large for a Size.
pub type Doubt = Int where it >= 0

// `ranks` is in increasing order, and `doubt` is the sum of their doubts.
pub data RankSet { doubt: Int, ranks: List<Size> }

// `doubts` has the doubt of each rank. `given` has the ranks of each set that `next` has returned.
pub type RankSets {
  pub readonly doubts: List<Doubt>,
  pub readonly rivals: Rivals,
  pub readonly given: ProofOnly<List<List<Size>>>,
  queue: Heap<RankSet>,
}
  claim is_rising(@doubts)
  claim is_heap(@queue.items(), comes_before)
  claim has_true_doubts(@queue.items(), @doubts)
  claim holds_ready_sets(@queue.items(), @doubts.size, @rivals.groups, @given)
  claim every ranks in @given { is_reached(ranks, @rivals.groups, @given) }

pub fn RankSets.new(take doubts: List<Doubt>, take groups: List<Size> = []) -> RankSets {
  proved require doubts.is_sorted()
  claim result.doubts == old doubts
    and result.rivals.groups == old groups
    and result.given.size == 0

  var queue = Heap<RankSet>()
  enqueue(edit queue, RankSet { doubt: 0, ranks: [] })
  RankSets { doubts, rivals: Rivals(groups), given: proof_only([]), queue }
}

pub fn RankSets.next(edit self) -> RankSet? {
  claim @doubts == old @doubts and @rivals.groups == old @rivals.groups
  claim before too_heavy() { can_overflow(old @doubts, old @rivals.groups) }

  // Each set is given out once, with its true doubt.
  claim if result is some(next) {
    @allows(next.ranks)
      and next.doubt == doubt_of(next.ranks, @doubts)
      and not (old @given).has(next.ranks)
      and @given == old @given + [next.ranks]
  } else {
    @given == old @given
  }

  // While any set is left, one is given out, and it's no more doubtful than that set.
  claim every ranks: List<Size> {
    if @allows(ranks) and not (old @given).has(ranks) {
      result is some(next) and next.doubt <= doubt_of(ranks, @doubts)
    }
  }

  proof queue_covers_the_rest(@queue.items(), @doubts, @rivals.groups, @given)
  spec waiting = @queue.items()
  set = try dequeue(edit @queue)
  spec rest = @queue.items()
  enqueue_children(edit @queue, set, @doubts, @rivals)
  proof children_become_ready(
    waiting,
    rest,
    @queue.items(),
    set.ranks,
    @doubts.size,
    @rivals.groups,
    @given,
  )
  @given = proof_only(@given + [set.ranks])
  set
}

// Whether any set that hasn't been given out is less doubtful than this.
pub fn RankSets.has_less_doubtful(self, doubt: Int) -> Bool {
  claim result == any ranks: List<Size> {
    @allows(ranks) and not @given.has(ranks) and doubt_of(ranks, @doubts) < doubt
  }

  proof queue_covers_the_rest(@queue.items(), @doubts, @rivals.groups, @given)
  proof is_ordering(@queue.items())
  @queue.peek() is some(first) and first.doubt < doubt
}

pub fn RankSets.doubt(self, ranks: [Size]) -> Int {
  proved require @allows(ranks)
  claim result == doubt_of(ranks, @doubts)
  claim before too_heavy() { can_overflow(@doubts, @rivals.groups) }

  var doubt = 0
  for rank in ranks { doubt = doubt.checked_add(@doubts[rank]) else too_heavy() }

  doubt
}

fn enqueue_children(edit queue: Heap<RankSet>, parent: RankSet, doubts: [Doubt], rivals: Rivals) {
  proved require is_heap(queue.items(), comes_before) and has_true_doubts(queue.items(), doubts)
  proved require is_allowed(parent.ranks, doubts.size, rivals.groups)
    and parent.doubt == doubt_of(parent.ranks, doubts)
  claim is_heap(queue.items(), comes_before) and has_true_doubts(queue.items(), doubts)
  claim adds_children(old queue.items(), queue.items(), parent.ranks, doubts.size, rivals.groups)
  claim before too_heavy() { can_overflow(doubts, rivals.groups) }

  RankSet { doubt, ranks } = parent
  start = if ranks.last() is some(highest) { highest + 1 } else { 0 }
  added = rivals.first_free(ranks, start)
  proof one_child_adds(ranks, added, doubts.size, rivals.groups)
  if added < doubts.size {
    proof may_overflow(ranks + [added], doubts, rivals.groups)
    with_added = doubt.checked_add(doubts[added]) else too_heavy()
    enqueue(edit queue, RankSet { doubt: with_added, ranks: ranks + [added] })
  }

  if start == 0 { return }
  kept = ranks[..ranks.size - 1]
  moved = rivals.first_free(kept, start)
  proof one_child_moves(ranks, moved, doubts.size, rivals.groups)
  if moved < doubts.size {
    proof may_overflow(kept + [moved], doubts, rivals.groups)
    with_moved = (doubt - doubts[start - 1]).checked_add(doubts[moved]) else too_heavy()
    enqueue(edit queue, RankSet { doubt: with_moved, ranks: kept + [moved] })
  }
}

fn enqueue(edit queue: Heap<RankSet>, take set: RankSet) {
  claim if is_heap(old queue.items(), comes_before) { is_heap(queue.items(), comes_before) }
  claim is_permutation(queue.items(), old queue.items() + [old set])
  claim adds_one(old queue.items(), queue.items(), old set.ranks)

  proof is_ordering(queue.items() + [set])
  queue.push(set, comes_before)
}

fn dequeue(edit queue: Heap<RankSet>) -> RankSet? {
  claim if is_heap(old queue.items(), comes_before) { is_heap(queue.items(), comes_before) }
  claim if result is some(first) {
    is_permutation(queue.items() + [first], old queue.items())
      and adds_one(queue.items(), old queue.items(), first.ranks)
  } else {
    old queue.size == 0 and queue.items() == old queue.items()
  }

  claim if is_heap(old queue.items(), comes_before) and result is some(first) {
    every queued in old queue.items() { first.doubt <= queued.doubt }
  }

  proof is_ordering(queue.items())
  queue.pop(comes_before)
}

// No two sets tie, so the order doesn't depend on how the heap is implemented.
fn comes_before(a: RankSet, b: RankSet) -> Bool {
  if a.doubt != b.doubt { return a.doubt < b.doubt }
  if a.ranks.size != b.ranks.size { return a.ranks.size < b.ranks.size }
  a.ranks < b.ranks
}

// A set of the ranks below `count`, in increasing order.
pub spec fn is_set(ranks: [Size], count: Int) -> Bool {
  (every rank in ranks { rank < count }) and every j in 0..ranks.size {
    every i in 0..j { ranks[i] < ranks[j] }
  }
}

// Such a set, with no two rivals.
pub spec fn is_allowed(ranks: [Size], count: Int, groups: [Size]) -> Bool {
  is_set(ranks, count) and every j in 0..ranks.size {
    every i in 0..j { not are_rivals(groups, ranks[i], ranks[j]) }
  }
}

pub spec fn RankSets.allows(self, ranks: [Size]) -> Bool {
  is_allowed(ranks, @doubts.size, @rivals.groups)
}

// Whether the doubt of some set is too large for an Int.
pub spec fn can_overflow(doubts: [Doubt], groups: [Size]) -> Bool {
  opaque

  any ranks: List<Size> {
    is_allowed(ranks, doubts.size, groups) and doubt_of(ranks, doubts) > Int.max_value()
  }
}

pub spec fn doubt_of(ranks: [Size], doubts: [Doubt]) -> Int {
  ranks.sum(rank => doubts.get(rank) else 0)
}
