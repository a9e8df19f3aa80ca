type Group = Int where 0 <= it <= 4

test "skipping finds the rank that a plain scan would" (drawn: [Group; 24]) {
  groups = drawn.map(group => Size(group))
  rivals = Rivals(groups)
  for count in 0..=4 {
    taken = List.filled_by(count, rank => Size(rank))
    for start in count..=groups.size {
      free = groups[start..].find_where(group => not groups[..count].has(group))
      expect rivals.first_free(taken, start) == start + (free else (groups.size - start))
    }
  }
}

test "one skip passes any number of ranks whose groups take turns" {
  rivals = Rivals(List.filled_by(1000, rank => Size(rank % 2)) + [2])
  expect rivals.skips[4] == 1000 and rivals.first_free([0, 1], 2) == 1000
}
