// Says which ranks can't be in one set, as two versions of a stretch can't be in one splice.

// Ranks are rivals if they have the same group. One that's past the end of `groups` has no rivals.
pub type Rivals { pub readonly groups: List<Size> }

pub fn Rivals.new(take groups: List<Size>) -> Rivals { Rivals { groups } }

// The first rank from `start` on that has no rival among those that are taken.
pub fn Rivals.first_free(self, taken: [Size], start: Size) -> Size {
  var rank = start
  while @is_blocked(taken, rank) { rank += 1 }
  rank
}

fn Rivals.is_blocked(self, taken: [Size], rank: Size) -> Bool {
  rank < @groups.size and taken.any(other => @groups[other] == @groups[rank])
}
