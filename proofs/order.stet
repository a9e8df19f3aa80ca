// What's known of the copies that are still waiting.

part of order

spec fn are_true_turns(turns: [Turn], own: [List<Size>], doubts: [Doubt]) -> Bool {
  every turn in turns {
    turn.index < own.size and turn.doubt == doubt_of(own[turn.index], doubts)
  }
}

// Whether each waiting copy's set has yet to be reached in the usual order.
spec fn are_ahead_of(turns: [Turn], own: [List<Size>], given: [List<Size>]) -> Bool {
  every turn in turns { turn.index < own.size and not given.has(own[turn.index]) }
}

spec fn is_waiting(turns: [Turn], index: Int) -> Bool {
  any turn in turns { turn.index == index }
}
