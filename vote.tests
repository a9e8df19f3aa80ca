import ./tests/helpers { copy_of, span }

fn vote_of(readings: [Reading]) -> Vote { Panel(readings).vote() }

fn lost(byte: u8) -> Reading { copy_of([byte], unreadable: [span(0, 1)]) }

fn dispute(position: Size, margin: Size) -> Dispute { Dispute { position, margin } }

test "the majority wins each bit, even if no copy has the winning byte" {
  vote = vote_of([copy_of([0b0111]), copy_of([0b1011]), copy_of([0b1101])])
  expect vote.message == [0b1111]
  expect vote.disputes == [dispute(4, 1), dispute(5, 1), dispute(6, 1)]
}

test "a trusted copy outvotes two others" {
  vote = vote_of([copy_of([0], weight: 2), copy_of([0], weight: 2), copy_of([1], weight: 7)])
  expect vote == Vote { message: [1], disputes: [dispute(7, 3)] }
}

test "the narrowest vote is listed first" {
  vote = vote_of([copy_of([0b100]), copy_of([0b010], weight: 3), copy_of([0b001], weight: 2)])
  expect vote.disputes == [dispute(6, 0), dispute(7, 2), dispute(5, 4)]
}

test "a tie goes to the first copy that could be read" {
  expect vote_of([lost(0xff), copy_of([0b01]), copy_of([0b10])]).message == [0b01]
}

test "a copy of weight 0 loses its votes, but still agrees and disagrees" {
  expect vote_of([copy_of([0xa5], weight: 0)]) == Vote { message: [0xa5], disputes: [] }
  expect vote_of([copy_of([1], weight: 0), copy_of([0], weight: 5)])
    == Vote { message: [0], disputes: [dispute(7, 5)] }
}

test "an unreadable byte has no say" {
  expect vote_of([lost(0), lost(0), copy_of([9])]) == Vote { message: [9], disputes: [] }
}

test "every bit of a byte that no copy could read is disputed" {
  vote = vote_of([lost(0xff)])
  expect vote == Vote { message: [0], disputes: List.filled_by(8, bit => dispute(bit, 0)) }
}
