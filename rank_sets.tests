fn all_sets(doubts: [Doubt], groups: [Size] = []) -> List<RankSet> {
  var sets = RankSets(doubts, groups), all = List<RankSet>()
  while sets.next() is some(set) { all.push(set) }
  all
}

fn order_of(doubts: [Doubt]) -> Text { all_sets(doubts).map(set => "{set.ranks}").join(" ") }

test order_of {
  []        => "[]"
  [1, 2, 9] => "[] [0] [1] [0, 1] [2] [0, 2] [1, 2] [0, 1, 2]"
  [1, 2, 3] => "[] [0] [1] [2] [0, 1] [0, 2] [1, 2] [0, 1, 2]"
  [0, 0, 0] => "[] [0] [1] [2] [0, 1] [0, 2] [1, 2] [0, 1, 2]"
  [0, 1, 1] => "[] [0] [1] [2] [0, 1] [0, 2] [1, 2] [0, 1, 2]"
}

// Doubts from a small range often tie.
type SmallDoubt = Int where 0 <= it <= 6
type SmallDoubts = List<SmallDoubt> where it.size <= 8

test "the order is that of listing every set and sorting them" (unsorted: SmallDoubts) {
  doubts = unsorted.sorted().map(doubt => Doubt(doubt))
  var every_set = List.filled_by(1 << doubts.size, set => {
    ranks = List.filled_by(doubts.size, rank => Size(rank)).filter(rank => (set >> rank) % 2 == 1)
    RankSet { doubt: ranks.sum(rank => doubts[rank]), ranks }
  })

  every_set.sort_by(set => (set.doubt, set.ranks.size, set.ranks))
  expect all_sets(doubts) == every_set
}

type Group = Int where 0 <= it <= 3

test "rivals remove the sets that have two of a group, and leave the rest in order" (
  unsorted: SmallDoubts,
  drawn: [Group; 8],
) {
  doubts = unsorted.sorted().map(doubt => Doubt(doubt))
  groups = drawn[..doubts.size].map(group => Size(group))
  expect all_sets(doubts, groups) == all_sets(doubts).filter(set => {
    Set.of(set.ranks.map(rank => groups[rank])).size == set.ranks.size
  })
}

test "the queue grows with the sets that were asked for, and not with those that exist" {
  var sets = RankSets(List.filled(100_000, Doubt(1)))
  for _ in 0..500 { expect sets.next() is not none }
  expect sets.queue.size <= 500
}
