// What's known of the copies that are still waiting.

part of order

spec fn are_true_turns(turns: [Turn], own_sets: [List<Size>], doubts: [Doubt]) -> Bool {
  every turn in turns {
    turn.index < own_sets.size and turn.doubt == doubt_of(own_sets[turn.index], doubts)
  }
}

// Whether each waiting copy's set has yet to be reached in the usual order.
spec fn are_ahead_of(turns: [Turn], own_sets: [List<Size>], given: [List<Size>]) -> Bool {
  every turn in turns {
    turn.index < own_sets.size and not given.has(own_sets[turn.index])
  }
}

spec fn is_waiting(turns: [Turn], index: Int) -> Bool {
  any turn in turns { turn.index == index }
}
