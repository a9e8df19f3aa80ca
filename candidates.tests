fn all_candidates(margins: [Doubt], groups: [Size] = []) -> List<Candidate> {
  var candidates = Candidates(margins, groups), all = List<Candidate>()
  while candidates.next() is some(candidate) { all.push(candidate) }
  all
}

fn order_of(margins: [Doubt]) -> Text {
  all_candidates(margins).map(candidate => "{candidate.ranks}").join(" ")
}

test order_of {
  []        => "[]"
  [1, 2, 9] => "[] [0] [1] [0, 1] [2] [0, 2] [1, 2] [0, 1, 2]"
  [1, 2, 3] => "[] [0] [1] [2] [0, 1] [0, 2] [1, 2] [0, 1, 2]"
  [0, 0, 0] => "[] [0] [1] [2] [0, 1] [0, 2] [1, 2] [0, 1, 2]"
  [0, 1, 1] => "[] [0] [1] [2] [0, 1] [0, 2] [1, 2] [0, 1, 2]"
}

// Margins from a small range often tie.
type Margin = Int where 0 <= it <= 6
type Margins = List<Margin> where it.size <= 8

test "the order is that of listing every set and sorting them" (unsorted: Margins) {
  margins = unsorted.sorted().map(margin => Doubt(margin))
  var every_set = List.filled_by(1 << margins.size, set => {
    ranks = List.filled_by(margins.size, rank => Size(rank)).filter(rank => (set >> rank) % 2 == 1)
    Candidate { doubt: ranks.sum(rank => margins[rank]), ranks }
  })

  every_set.sort_by(candidate => (candidate.doubt, candidate.ranks.size, candidate.ranks))
  expect all_candidates(margins) == every_set
}

type Group = Int where 0 <= it <= 3

test "rivals remove the sets that have two of a group, and leave the rest in order" (
  unsorted: Margins,
  drawn: [Group; 8],
) {
  margins = unsorted.sorted().map(margin => Doubt(margin))
  groups = drawn[..margins.size].map(group => Size(group))
  expect all_candidates(margins, groups) == all_candidates(margins).filter(candidate => {
    Set.of(candidate.ranks.map(rank => groups[rank])).size == candidate.ranks.size
  })
}

test "the queue grows with the sets that were asked for, and not with those that exist" {
  var candidates = Candidates(List.filled(100_000, Doubt(1)))
  for _ in 0..500 { expect candidates.next() is not none }
  expect candidates.queue.size <= 500
}
