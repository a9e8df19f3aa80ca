import ./reading { Span }

fn vote_of(readings: [Reading]) -> Vote { Panel(readings).vote() }

fn weighted(byte: u8, weight: u16) -> Reading {
  Reading { bytes: [byte], weights: :uniform(weight) }
}

fn lost(byte: u8) -> Reading {
  Reading { bytes: [byte], unreadable: [Span { start: 0, end: 1 }] }
}

fn dispute(position: Size, margin: Size) -> Dispute { Dispute { position, margin } }

test "the majority wins each bit, even if no copy has the winning byte" {
  vote = vote_of([weighted(0b0111, 1), weighted(0b1011, 1), weighted(0b1101, 1)])
  expect vote.message == [0b1111]
  expect vote.disputes == [dispute(4, 1), dispute(5, 1), dispute(6, 1)]
}

test "a trusted copy outvotes two others" {
  vote = vote_of([weighted(0, 2), weighted(0, 2), weighted(1, 7)])
  expect vote == Vote { message: [1], disputes: [dispute(7, 3)] }
}

test "the narrowest vote is listed first" {
  vote = vote_of([weighted(0b100, 1), weighted(0b010, 3), weighted(0b001, 2)])
  expect vote.disputes == [dispute(6, 0), dispute(7, 2), dispute(5, 4)]
}

test "a tie goes to the first copy that could be read" {
  expect vote_of([lost(0xff), weighted(0b01, 1), weighted(0b10, 1)]).message == [0b01]
}

test "a copy of weight 0 loses its votes, but still agrees and disagrees" {
  expect vote_of([weighted(0xa5, 0)]) == Vote { message: [0xa5], disputes: [] }
  expect vote_of([weighted(1, 0), weighted(0, 5)])
    == Vote { message: [0], disputes: [dispute(7, 5)] }
}

test "an unreadable byte has no say" {
  expect vote_of([lost(0), lost(0), weighted(9, 1)]) == Vote { message: [9], disputes: [] }
}

test "every bit of a byte that no copy could read is disputed" {
  vote = vote_of([lost(0xff)])
  expect vote == Vote { message: [0], disputes: List.filled_by(8, bit => dispute(bit, 0)) }
}
