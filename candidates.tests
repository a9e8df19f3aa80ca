fn all_candidates(margins: [Size]) -> List<Candidate> {
  var candidates = Candidates(margins), all = List<Candidate>()
  while candidates.next() is some(candidate) { all.push(candidate) }
  all
}

fn order_of(margins: [Size]) -> Text {
  all_candidates(margins).map(candidate => "{candidate.ranks}").join(" ")
}

test order_of {
  []        => "[]"
  [1, 2, 9] => "[] [0] [1] [0, 1] [2] [0, 2] [1, 2] [0, 1, 2]"
  [1, 2, 3] => "[] [0] [1] [2] [0, 1] [0, 2] [1, 2] [0, 1, 2]"
  [0, 0, 0] => "[] [0] [1] [2] [0, 1] [0, 2] [1, 2] [0, 1, 2]"
  [0, 1, 1] => "[] [0] [1] [2] [0, 1] [0, 2] [1, 2] [0, 1, 2]"
}

// Margins from a small range often tie.
type Margin = Int where 0 <= it <= 6
type Margins = List<Margin> where it.size <= 8

test "the order is that of listing every set and sorting them" (unsorted: Margins) {
  margins = unsorted.sorted().map(margin => Size(margin))
  var every_set = List.filled_by(1 << margins.size, set => {
    ranks = List.filled_by(margins.size, rank => Size(rank)).filter(rank => (set >> rank) % 2 == 1)
    Candidate { doubt: ranks.sum(rank => margins[rank]), ranks }
  })

  every_set.sort_by(candidate => (candidate.doubt, candidate.ranks.size, candidate.ranks))
  expect all_candidates(margins) == every_set
}

test "the queue grows with the sets that were asked for, and not with those that exist" {
  var candidates = Candidates(List.filled(100_000, Size(1)))
  for _ in 0..500 { expect candidates.next() is not none }
  expect candidates.queue.size <= 500
}
