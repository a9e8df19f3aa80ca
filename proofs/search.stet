// What the search knows of a vote is true of the readings too.

part of search

// Whether a vote has the readings' winners, candidates and doubts.
pub spec fn is_true_to(vote: Vote, readings: [Reading]) -> Bool {
  opaque

  is_voted(readings, vote.message)
    and lists_disputes(vote.disputes, readings, vote.message.size * 8)
    and keeps_agreed_bits(readings, vote.message)
    and every message: List<u8> {
      is_candidate(vote, message) == keeps_agreed_bits(readings, message)
        and if is_candidate(vote, message) {
          doubt_against(vote, message) == doubt_in(readings, message)
        }
    }
}

proof fn own_candidate_has_its_ranks(
  vote: Vote,
  readings: [Reading],
  own: [List<Size>],
  index: Int,
  message: List<u8>,
) {
  require message.size <= Size.max_items()
  require is_true_to(vote, readings) and lists_own_ranks(own, readings, vote)
  require is_own_candidate(readings, index, message)
  claim is_own(vote, own, index, message)

  prove is_candidate(vote, message)

  same_ranks(ranks_of(vote, message), own[index], vote.disputes.size)
}

proof fn ranks_give_own_candidate(
  vote: Vote,
  readings: [Reading],
  own: [List<Size>],
  index: Int,
  message: List<u8>,
) {
  require is_true_to(vote, readings) and lists_own_ranks(own, readings, vote)
  require is_own(vote, own, index, message)
  claim is_own_candidate(readings, index, message)

  prove every rank, dispute in vote.disputes {
    own[index].has(rank) == is_overruled(vote, message, dispute)
  }

  prove every position in 0..message.size * 8 {
    if readings[index].reads(position, not bit(vote.message, position)) {
      reading.is_disputed(readings, position)
    }
  }
}

proof fn priority_is_true(
  vote: Vote,
  readings: [Reading],
  own: [List<Size>],
  other: List<u8>,
  message: List<u8>,
) {
  require other.size <= Size.max_items() and message.size <= Size.max_items()
  require is_true_to(vote, readings) and lists_own_ranks(own, readings, vote)
  require is_candidate(vote, message) and goes_ahead(readings, other, message)
  claim has_priority(vote, own, other, message)

  prove every index in 0..own.size {
    if is_own_candidate(readings, index, other) { is_own(vote, own, index, other) }
  } by {
    own_candidate_has_its_ranks(vote, readings, own, index, other)
  }

  prove every index in 0..own.size {
    if is_own(vote, own, index, message) { is_own_candidate(readings, index, message) }
  } by {
    ranks_give_own_candidate(vote, readings, own, index, message)
  }
}

// Whether a candidate goes ahead of every other, apart from the voted message.
spec fn is_second(vote: Vote, own: [List<Size>], other: [u8]) -> Bool {
  opaque

  is_alternative(vote, other) and every message: List<u8> {
    if is_alternative(vote, message) and message != other {
      has_priority(vote, own, other, message)
    }
  }
}

proof fn pair_ties(readings: [Reading], position: Int) {
  require are_even_pair(readings) and 0 <= position < readings[0].bytes.size * 8
  claim reading.winner(readings, position) == bit(readings[0].bytes, position)
  claim reading.doubt_at(readings, readings[1].bytes, position) == 0
}

// Every dispute is a tie, so the first copy wins the vote, and the second has no doubt.
proof fn pair_comes_first(vote: Vote, readings: [Reading], own: [List<Size>]) {
  require vote.message.size <= Size.max_items()
  require is_true_to(vote, readings) and lists_own_ranks(own, readings, vote)
  require are_even_pair(readings)
  claim readings[0].bytes == vote.message
  claim readings[1].bytes == vote.message or is_second(vote, own, readings[1].bytes)

  second = readings[1].bytes
  prove every position in 0..second.size * 8 {
    bit(readings[0].bytes, position) == bit(vote.message, position)
      and reading.doubt_at(readings, second, position) == 0
  } by {
    pair_ties(readings, position)
  }

  same_bits(readings[0].bytes, vote.message)
  own_candidate_has_its_ranks(vote, readings, own, 1, second)
  if second != vote.message { second_copy_is_second(vote, own, second) }
}

proof fn second_copy_is_second(vote: Vote, own: [List<Size>], second: List<u8>) {
  require is_own(vote, own, 0, vote.message) and is_own(vote, own, 1, second)
  require second != vote.message and doubt_against(vote, second) == 0
  claim is_second(vote, own, second)

  prove every message: List<u8> {
    if is_alternative(vote, message) and message != second {
      has_priority(vote, own, second, message)
    }
  } by {
    ranks_tell_apart(vote, message, vote.message)
  }
}
