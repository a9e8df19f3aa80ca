// Lists every set of votes that could be overruled, least doubtful first.
//
// Disputes are known here by their rank, which is their place in the order of margins. The sets
// form a tree, in which a set whose highest rank is r has two children: one adds r + 1, and the
// other has r + 1 in place of r. Each set is in the tree once, and is no less doubtful than its
// parent. So it's enough to queue a set when its parent is given out, and the work and memory grow
// with the number of sets that are asked for, and not with the number that exist.
//
// Splices are listed in the same way. Each rank is then a change, whose margin is the sum of those
// that it overrules. No set has two rivals, so a child takes the next rank that its set has room
// for, which may be beyond r + 1.

import ./overflow { too_heavy }
import ./rivals { Rivals, are_rivals, is_first_free, is_free }

part proofs/candidates

// A sum of margins, which may be too large for a Size.
pub type Doubt = Int where it >= 0

// `ranks` is in increasing order, and `doubt` is the sum of their margins.
pub data Candidate { doubt: Int, ranks: List<Size> }

// `given` has the ranks of each set that `next` has returned.
pub type Candidates {
  pub readonly margins: List<Doubt>,
  pub readonly rivals: Rivals,
  pub readonly given: ProofOnly<List<List<Size>>>,
  queue: Heap<Candidate>,
}
  claim is_rising(@margins)
  claim is_heap(@queue.items(), comes_before)
  claim has_true_doubts(@queue.items(), @margins)
  claim holds_ready_sets(@queue.items(), @margins.size, @rivals.groups, @given)
  claim every ranks in @given { is_reached(ranks, @rivals.groups, @given) }

pub fn Candidates.new(take margins: List<Doubt>, take groups: List<Size> = []) -> Candidates {
  proved require margins.is_sorted()
  claim result.margins == old margins
    and result.rivals.groups == old groups
    and result.given.size == 0

  var queue = Heap<Candidate>()
  enqueue(edit queue, Candidate { doubt: 0, ranks: [] })
  Candidates { margins, rivals: Rivals(groups), given: proof_only([]), queue }
}

pub fn Candidates.next(edit self) -> Candidate? {
  claim @margins == old @margins and @rivals.groups == old @rivals.groups
  claim before too_heavy() { can_overflow(old @margins, old @rivals.groups) }

  // Each set is given out once, with its true doubt.
  claim if result is some(next) {
    @allows(next.ranks)
      and next.doubt == doubt_of(next.ranks, @margins)
      and not (old @given).has(next.ranks)
      and @given == old @given + [next.ranks]
  } else {
    @given == old @given
  }

  // While any set is left, one is given out, and it's no more doubtful than that set.
  claim every ranks: List<Size> {
    if @allows(ranks) and not (old @given).has(ranks) {
      result is some(next) and next.doubt <= doubt_of(ranks, @margins)
    }
  }

  proof queue_covers_the_rest(@queue.items(), @margins, @rivals.groups, @given)
  spec waiting = @queue.items()
  candidate = try dequeue(edit @queue)
  spec rest = @queue.items()
  enqueue_children(edit @queue, candidate, @margins, @rivals)
  proof children_become_ready(
    waiting,
    rest,
    @queue.items(),
    candidate.ranks,
    @margins.size,
    @rivals.groups,
    @given,
  )
  @given = proof_only(@given + [candidate.ranks])
  candidate
}

// Whether any set that hasn't been given out is less doubtful than this.
pub fn Candidates.has_less_doubtful(self, doubt: Int) -> Bool {
  claim result == any ranks: List<Size> {
    @allows(ranks) and not @given.has(ranks) and doubt_of(ranks, @margins) < doubt
  }

  proof queue_covers_the_rest(@queue.items(), @margins, @rivals.groups, @given)
  proof is_ordering(@queue.items())
  @queue.peek() is some(first) and first.doubt < doubt
}

pub fn Candidates.doubt(self, ranks: [Size]) -> Int {
  proved require @allows(ranks)
  claim result == doubt_of(ranks, @margins)
  claim before too_heavy() { can_overflow(@margins, @rivals.groups) }

  var doubt = 0
  for rank in ranks { doubt = doubt.checked_add(@margins[rank]) else too_heavy() }

  doubt
}

fn enqueue_children(
  edit queue: Heap<Candidate>,
  parent: Candidate,
  margins: [Doubt],
  rivals: Rivals,
) {
  proved require is_heap(queue.items(), comes_before) and has_true_doubts(queue.items(), margins)
  proved require is_allowed(parent.ranks, margins.size, rivals.groups)
    and parent.doubt == doubt_of(parent.ranks, margins)
  claim is_heap(queue.items(), comes_before) and has_true_doubts(queue.items(), margins)
  claim adds_children(old queue.items(), queue.items(), parent.ranks, margins.size, rivals.groups)
  claim before too_heavy() { can_overflow(margins, rivals.groups) }

  Candidate { doubt, ranks } = parent
  start = if ranks.last() is some(highest) { highest + 1 } else { 0 }
  added = rivals.first_free(ranks, start)
  proof one_child_adds(ranks, added, margins.size, rivals.groups)
  if added < margins.size {
    proof may_overflow(ranks + [added], margins, rivals.groups)
    with_added = doubt.checked_add(margins[added]) else too_heavy()
    enqueue(edit queue, Candidate { doubt: with_added, ranks: ranks + [added] })
  }

  if start == 0 { return }
  kept = ranks[..ranks.size - 1]
  moved = rivals.first_free(kept, start)
  proof one_child_moves(ranks, moved, margins.size, rivals.groups)
  if moved < margins.size {
    proof may_overflow(kept + [moved], margins, rivals.groups)
    with_moved = (doubt - margins[start - 1]).checked_add(margins[moved]) else too_heavy()
    enqueue(edit queue, Candidate { doubt: with_moved, ranks: kept + [moved] })
  }
}

fn enqueue(edit queue: Heap<Candidate>, take candidate: Candidate) {
  claim if is_heap(old queue.items(), comes_before) { is_heap(queue.items(), comes_before) }
  claim is_permutation(queue.items(), old queue.items() + [old candidate])
  claim adds_one(old queue.items(), queue.items(), old candidate.ranks)

  proof is_ordering(queue.items() + [candidate])
  queue.push(candidate, comes_before)
}

fn dequeue(edit queue: Heap<Candidate>) -> Candidate? {
  claim if is_heap(old queue.items(), comes_before) { is_heap(queue.items(), comes_before) }
  claim if result is some(first) {
    is_permutation(queue.items() + [first], old queue.items())
      and adds_one(queue.items(), old queue.items(), first.ranks)
  } else {
    old queue.size == 0 and queue.items() == old queue.items()
  }

  claim if is_heap(old queue.items(), comes_before) and result is some(first) {
    every queued in old queue.items() { first.doubt <= queued.doubt }
  }

  proof is_ordering(queue.items())
  queue.pop(comes_before)
}

// No two sets tie, so the order doesn't depend on how the heap is implemented.
fn comes_before(a: Candidate, b: Candidate) -> Bool {
  if a.doubt != b.doubt { return a.doubt < b.doubt }
  if a.ranks.size != b.ranks.size { return a.ranks.size < b.ranks.size }
  a.ranks < b.ranks
}

// A set of the ranks below `count`, in increasing order.
pub spec fn is_set(ranks: [Size], count: Int) -> Bool {
  (every rank in ranks { rank < count }) and every j in 0..ranks.size {
    every i in 0..j { ranks[i] < ranks[j] }
  }
}

// Such a set, with no two rivals.
pub spec fn is_allowed(ranks: [Size], count: Int, groups: [Size]) -> Bool {
  is_set(ranks, count) and every j in 0..ranks.size {
    every i in 0..j { not are_rivals(groups, ranks[i], ranks[j]) }
  }
}

pub spec fn Candidates.allows(self, ranks: [Size]) -> Bool {
  is_allowed(ranks, @margins.size, @rivals.groups)
}

// Whether the doubt of some set is too large for an Int.
pub spec fn can_overflow(margins: [Doubt], groups: [Size]) -> Bool {
  opaque

  any ranks: List<Size> {
    is_allowed(ranks, margins.size, groups) and doubt_of(ranks, margins) > Int.max_value()
  }
}

pub spec fn doubt_of(ranks: [Size], margins: [Doubt]) -> Int {
  ranks.sum(rank => margins.get(rank) else 0)
}
