// Says which ranks can't be in one set, as two versions of a stretch can't be in one splice.

part proofs/rivals

// Ranks are rivals if they have the same group. One that's past the end of `groups` has no rivals.
// For each rank, `previous` has its nearest rival below, or -1, and `skips` has the next rank whose
// own nearest rival is lower than that.
pub type Rivals { pub readonly groups: List<Size>, previous: List<Int>, skips: List<Size> }
  claim are_earlier_rivals(@previous, @groups) and skips_none_lower(@skips, @previous)

pub fn Rivals.new(take groups: List<Size>) -> Rivals {
  claim result.groups == old groups

  previous = nearest_rivals(groups)
  skips = next_lower(previous)
  Rivals { groups, previous, skips }
}

// The first rank from `start` on that has no rival among those that are taken. The number of steps
// depends on how many are taken, and not on how many rivals they have.
pub fn Rivals.first_free(self, taken: [Size], start: Size) -> Size {
  proved require every other in taken { other < start }
  claim is_first_free(@groups, taken, start, result)

  var rank = start
  while @is_blocked(taken, rank) {
    decreases @groups.size - rank

    // No rank that's free has been passed over.
    invariant start <= rank and every passed in start..rank { not is_free(@groups, taken, passed) }

    prove if @previous[rank] >= start {
      every passed in start..@skips[rank] { not is_free(@groups, taken, passed) }
    } by {
      repeats_are_blocked(@groups, @previous, taken, start, rank, @skips[rank])
    }

    // Once a group repeats, each rank up to the skip is a rival of one that has been passed over.
    rank = if @previous[rank] >= start { @skips[rank] } else { rank + 1 }
  }

  rank
}

fn Rivals.is_blocked(self, taken: [Size], rank: Size) -> Bool {
  proved require every other in taken { other < rank }
  claim result == not is_free(@groups, taken, rank)

  rank < @groups.size and taken.any(other => @groups[other] == @groups[rank])
}

fn nearest_rivals(groups: [Size]) -> List<Int> {
  claim are_earlier_rivals(result, groups)

  var latest = Map<Size, Int>(), previous = List<Int>()
  for rank, group in groups {
    invariant every seen, at in latest { 0 <= at < rank and groups[at] == seen }

    previous.push(latest.put(group, rank) else -1)
  }

  previous
}

// For each number, the index of the next that's lower, or else the size of the list.
fn next_lower(numbers: [Int]) -> List<Size> {
  claim skips_none_lower(result, numbers)

  var lower = List.filled(numbers.size, Size(numbers.size))
  for index in reverse 0..numbers.size {
    var next = index + 1
    while next < numbers.size and numbers[next] >= numbers[index] { next = lower[next] }

    lower[index] = next
  }

  lower
}

pub spec fn are_rivals(groups: [Size], a: Int, b: Int) -> Bool {
  0 <= a < groups.size and 0 <= b < groups.size and groups[a] == groups[b]
}

pub spec fn is_free(groups: [Size], taken: [Size], rank: Int) -> Bool {
  every other in taken { not are_rivals(groups, other, rank) }
}

pub spec fn is_first_free(groups: [Size], taken: [Size], start: Int, rank: Int) -> Bool {
  start <= rank
    and is_free(groups, taken, rank)
    and every passed in start..rank { not is_free(groups, taken, passed) }
}
