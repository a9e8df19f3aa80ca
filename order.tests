fn order_of(doubts: [Doubt], own_sets: [List<Size>]) -> Text {
  var order = Order(RankSets(doubts), own_sets), sets = List<Text>()
  while order.next() is some(set) { sets.push("{set.ranks}={set.doubt}") }
  sets.join(" ")
}

test "own candidates go first among equals, in the order of the copies" {
  expect order_of([0, 0], [[0, 1], [1]]) == "[0, 1]=0 [1]=0 [0]=0"
}

test "an own candidate waits for all that are less doubtful, even a later copy's" {
  expect order_of([1, 1], [[0, 1], [1]]) == "[1]=1 [0]=1 [0, 1]=2"
}

test "an own candidate that's the vote's or an earlier copy's is passed over" {
  expect order_of([0, 0], [[], [1], [0, 1], [1], []]) == "[1]=0 [0, 1]=0 [0]=0"
  expect order_of([], [[], []]) == ""
}
