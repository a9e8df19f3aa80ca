// Why a skip passes no rank that's free.

part of rivals

spec fn are_earlier_rivals(previous: [Int], groups: [Size]) -> Bool {
  previous.size == groups.size and every rank, rival in previous {
    rival < 0 or (rival < rank and groups[rival] == groups[rank])
  }
}

spec fn is_lowest_until(numbers: [Int], index: Int, end: Int) -> Bool {
  0 <= index < end <= numbers.size
    and every later in index..end { numbers[later] >= numbers[index] }
}

spec fn skips_none_lower(skips: [Size], numbers: [Int]) -> Bool {
  skips.size == numbers.size and every index, end in skips { is_lowest_until(numbers, index, end) }
}

proof fn repeats_are_blocked(
  groups: [Size],
  previous: [Int],
  taken: [Size],
  start: Size,
  rank: Int,
  end: Int,
) {
  require are_earlier_rivals(previous, groups) and start <= rank <= end <= groups.size
  require every passed in start..rank { not is_free(groups, taken, passed) }
  require every later in rank..end { previous[later] >= start }
  claim every passed in start..end { not is_free(groups, taken, passed) }
  decreases end

  if end > rank {
    repeats_are_blocked(groups, previous, taken, start, rank, end - 1)
  }
}
