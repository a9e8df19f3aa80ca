// Says which ranks can't be in one set, as two versions of a stretch can't be in one splice.

// Ranks are rivals if they have the same group. One that's past the end of `groups` has no rivals.
// For each rank, `previous` has its nearest rival below, or -1, and `skips` has the next rank whose
// own nearest rival is lower than that.
pub type Rivals { pub readonly groups: List<Size>, previous: List<Int>, skips: List<Size> }

pub fn Rivals.new(take groups: List<Size>) -> Rivals {
  previous = nearest_rivals(groups)
  skips = next_lower(previous)
  Rivals { groups, previous, skips }
}

// The first rank from `start` on that has no rival among those that are taken. The number of steps
// depends on how many are taken, and not on how many rivals they have.
pub fn Rivals.first_free(self, taken: [Size], start: Size) -> Size {
  var rank = start
  while @is_blocked(taken, rank) {
    // Once a group repeats, each rank up to the skip is a rival of one that has been passed over.
    rank = if @previous[rank] >= start { @skips[rank] } else { rank + 1 }
  }

  rank
}

fn Rivals.is_blocked(self, taken: [Size], rank: Size) -> Bool {
  rank < @groups.size and taken.any(other => @groups[other] == @groups[rank])
}

fn nearest_rivals(groups: [Size]) -> List<Int> {
  var latest = Map<Size, Int>(), previous = List<Int>()
  for rank, group in groups { previous.push(latest.put(group, rank) else -1) }
  previous
}

// For each number, the index of the next that's lower, or else the size of the list.
fn next_lower(numbers: [Int]) -> List<Size> {
  var lower = List.filled(numbers.size, Size(numbers.size))
  for index in reverse 0..numbers.size {
    var next = index + 1
    while next < numbers.size and numbers[next] >= numbers[index] { next = lower[next] }
    lower[index] = next
  }

  lower
}
