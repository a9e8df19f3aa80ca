// Lists every set of votes that could be overruled, least doubtful first.
//
// Disputes are known here by their rank, which is their place in the order of margins. The sets
// form a tree, in which a set whose highest rank is r has two children: one adds r + 1, and the
// other has r + 1 in place of r. Each set is in the tree once, and is no less doubtful than its
// parent. So it's enough to queue a set when its parent is given out, and the work and memory grow
// with the number of sets that are asked for, and not with the number that exist.

// `ranks` is in increasing order, and `doubt` is the sum of their margins.
pub data Candidate { doubt: Int, ranks: List<Size> }

pub type Candidates { margins: List<Size>, queue: Heap<Candidate> }

pub fn Candidates.new(take margins: List<Size>) -> Candidates {
  require margins.is_sorted()

  var queue = Heap<Candidate>()
  queue.push(Candidate { doubt: 0, ranks: [] }, comes_before)
  Candidates { margins, queue }
}

// Returns none once every set has been given out.
pub fn Candidates.next(edit self) -> Candidate? {
  candidate = try @queue.pop(comes_before)
  Candidate { doubt, ranks } = candidate
  rank = if ranks.last() is some(highest) { highest + 1 } else { 0 }
  if rank == @margins.size { return candidate }

  @queue.push(Candidate { doubt: doubt + @margins[rank], ranks: ranks + [rank] }, comes_before)
  if rank > 0 {
    var moved = copy ranks
    moved[moved.size - 1] = rank
    step = @margins[rank] - @margins[rank - 1]
    @queue.push(Candidate { doubt: doubt + step, ranks: moved }, comes_before)
  }

  candidate
}

// No two sets tie, so the order doesn't depend on how the heap is implemented.
fn comes_before(a: Candidate, b: Candidate) -> Bool {
  if a.doubt != b.doubt { return a.doubt < b.doubt }
  if a.ranks.size != b.ranks.size { return a.ranks.size < b.ranks.size }
  a.ranks < b.ranks
}
