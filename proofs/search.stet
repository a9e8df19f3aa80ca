// What the search knows of a vote is true of the readings too.

part of search

// Whether a vote has the readings' winners, candidates and doubts.
pub spec fn is_true_to(vote: Vote, readings: [Reading]) -> Bool {
  opaque

  is_voted(readings, vote.message)
    and lists_disputes(vote.disputes, readings, vote.message.size * 8)
    and keeps_agreed_bits(readings, vote.message)
    and every message: List<u8> {
      is_candidate(vote, message) == keeps_agreed_bits(readings, message)
        and if is_candidate(vote, message) {
          doubt_against(vote, message) == doubt_in(readings, message)
        }
    }
}

proof fn own_candidate_has_its_ranks(
  vote: Vote,
  readings: [Reading],
  lost_votes: [List<Size>],
  index: Int,
  message: List<u8>,
) {
  require message.size <= Size.max_items()
  require is_true_to(vote, readings) and lists_all_lost_votes(lost_votes, readings, vote)
  require is_own_candidate(readings, index, message)
  claim is_own_candidate_by_ranks(vote, lost_votes, index, message)

  prove is_candidate(vote, message)

  same_ranks(ranks_of(vote, message), lost_votes[index], vote.disputes.size)
}

proof fn ranks_give_own_candidate(
  vote: Vote,
  readings: [Reading],
  lost_votes: [List<Size>],
  index: Int,
  message: List<u8>,
) {
  require is_true_to(vote, readings) and lists_all_lost_votes(lost_votes, readings, vote)
  require is_own_candidate_by_ranks(vote, lost_votes, index, message)
  claim is_own_candidate(readings, index, message)

  prove every rank, dispute in vote.disputes {
    lost_votes[index].has(rank) == is_overruled(vote, message, dispute)
  }

  prove every position in 0..message.size * 8 {
    if readings[index].reads(position, not bit(vote.message, position)) {
      is_disputed(readings, position)
    }
  }
}

proof fn priority_is_true(
  vote: Vote,
  readings: [Reading],
  lost_votes: [List<Size>],
  other: List<u8>,
  message: List<u8>,
) {
  require other.size <= Size.max_items() and message.size <= Size.max_items()
  require is_true_to(vote, readings) and lists_all_lost_votes(lost_votes, readings, vote)
  require is_candidate(vote, message) and goes_ahead(readings, other, message)
  claim goes_ahead_by_ranks(vote, lost_votes, other, message)

  prove every index in 0..lost_votes.size {
    if is_own_candidate(readings, index, other) {
      is_own_candidate_by_ranks(vote, lost_votes, index, other)
    }
  } by {
    own_candidate_has_its_ranks(vote, readings, lost_votes, index, other)
  }

  prove every index in 0..lost_votes.size {
    if is_own_candidate_by_ranks(vote, lost_votes, index, message) {
      is_own_candidate(readings, index, message)
    }
  } by {
    ranks_give_own_candidate(vote, readings, lost_votes, index, message)
  }
}

// Whether a candidate goes ahead of every other, apart from the voted message.
spec fn is_second(vote: Vote, lost_votes: [List<Size>], other: [u8]) -> Bool {
  opaque

  is_alternative(vote, other) and every message: List<u8> {
    if is_alternative(vote, message) and message != other {
      goes_ahead_by_ranks(vote, lost_votes, other, message)
    }
  }
}

proof fn pair_ties(readings: [Reading], position: Int) {
  require are_even_pair(readings) and 0 <= position < readings[0].bytes.size * 8
  claim winner(readings, position) == bit(readings[0].bytes, position)
  claim doubt_at(readings, readings[1].bytes, position) == 0
}

// Every dispute is a tie, so the first copy wins the vote, and the second has no doubt.
proof fn pair_comes_first(vote: Vote, readings: [Reading], lost_votes: [List<Size>]) {
  require vote.message.size <= Size.max_items()
  require is_true_to(vote, readings) and lists_all_lost_votes(lost_votes, readings, vote)
  require are_even_pair(readings)
  claim readings[0].bytes == vote.message
  claim readings[1].bytes == vote.message or is_second(vote, lost_votes, readings[1].bytes)

  second = readings[1].bytes
  prove every position in 0..second.size * 8 {
    bit(readings[0].bytes, position) == bit(vote.message, position)
      and doubt_at(readings, second, position) == 0
  } by {
    pair_ties(readings, position)
  }

  same_bits(readings[0].bytes, vote.message)
  own_candidate_has_its_ranks(vote, readings, lost_votes, 1, second)
  if second != vote.message { second_copy_is_second(vote, lost_votes, second) }
}

proof fn second_copy_is_second(vote: Vote, lost_votes: [List<Size>], second: List<u8>) {
  require is_own_candidate_by_ranks(vote, lost_votes, 0, vote.message)
    and is_own_candidate_by_ranks(vote, lost_votes, 1, second)
  require second != vote.message and doubt_against(vote, second) == 0
  claim is_second(vote, lost_votes, second)

  prove every message: List<u8> {
    if is_alternative(vote, message) and message != second {
      goes_ahead_by_ranks(vote, lost_votes, second, message)
    }
  } by {
    ranks_tell_apart(vote, message, vote.message)
  }
}

// Whether the stretches will do for splicing the copies' own candidates.
pub spec fn hold_lost_votes(stretches: [Span], vote: Vote, readings: [Reading]) -> Bool {
  opaque

  every lost_votes: List<List<Size>> {
    if lists_all_lost_votes(lost_votes, readings, vote) { can_splice(vote, lost_votes, stretches) }
  }
}

pub proof fn lost_votes_are_in_stretches(
  vote: Vote,
  readings: [Reading],
  gap: Size?,
  stretches: [Span],
) {
  require is_true_to(vote, readings)
    and lists_stretches(stretches, readings, gap, vote.message.size)
  require stretches.size == 0 or covers_conflicts(stretches, readings, vote.message.size)
  claim hold_lost_votes(stretches, vote, readings)

  prove every dispute in vote.disputes {
    is_hole(readings, dispute.position / 8) or has_conflict(readings, dispute.position / 8)
  }
}

// This is `has_few_splices`, in terms of ranks.
pub spec fn has_few_splices_by_ranks(
  vote: Vote,
  lost_votes: [List<Size>],
  stretches: [Span],
  most: Int,
) -> Bool {
  opaque

  any listed: List<List<u8>> {
    listed.size <= most and has_every_splice(listed, vote, lost_votes, stretches)
  }
}

spec fn has_every_splice(
  listed: [List<u8>],
  vote: Vote,
  lost_votes: [List<Size>],
  stretches: [Span],
) -> Bool {
  every message: List<u8> {
    if is_splice_by_ranks(vote, lost_votes, stretches, message) { listed.has(message) }
  }
}

// Whether these are some splices, once each, or else include them all.
spec fn has_splices_first(
  given: [List<u8>],
  vote: Vote,
  lost_votes: [List<Size>],
  stretches: [Span],
) -> Bool {
  opaque

  has_every_splice(given, vote, lost_votes, stretches)
    or (given.all_distinct(message => message)
      and every message in given { is_splice_by_ranks(vote, lost_votes, stretches, message) })
}

proof fn splices_stay_first(
  given: [List<u8>],
  next: List<u8>,
  vote: Vote,
  lost_votes: [List<Size>],
  stretches: [Span],
) {
  require has_splices_first(given, vote, lost_votes, stretches) and not given.has(next)
  require is_splice_by_ranks(vote, lost_votes, stretches, next)
    or has_every_splice(given, vote, lost_votes, stretches)
  claim has_splices_first(given + [next], vote, lost_votes, stretches)
  claim if has_few_splices_by_ranks(vote, lost_votes, stretches, given.size) {
    has_every_splice(given, vote, lost_votes, stretches)
  }

  if not has_every_splice(given, vote, lost_votes, stretches) {
    prove every listed: List<List<u8>> {
      if has_every_splice(listed, vote, lost_votes, stretches) { listed.size > given.size }
    } by {
      pigeonhole(given + [next], message => message, listed)
    }
  }
}

proof fn own_version_has_its_ranks(
  vote: Vote,
  readings: [Reading],
  lost_votes: [List<Size>],
  index: Size,
  span: Span,
  message: [u8],
) {
  require is_true_to(vote, readings) and lists_all_lost_votes(lost_votes, readings, vote)
  require index < readings.size and 0 <= span.start <= span.end <= vote.message.size
  claim follows(vote, lost_votes[index], message, span)
    == has_own_version(readings, readings[index], span, message)

  prove every position in 0..vote.message.size * 8 {
    if readings[index].reads(position, not bit(vote.message, position)) {
      is_disputed(readings, position)
    }
  }

  prove every position in 0..vote.message.size * 8 {
    is_among(vote, lost_votes[index], position)
      == readings[index].reads(position, not bit(vote.message, position))
  }
}

proof fn splice_is_true(
  vote: Vote,
  readings: [Reading],
  lost_votes: [List<Size>],
  gap: Size?,
  stretches: [Span],
  message: List<u8>,
) {
  require message.size <= Size.max_items()
  require is_true_to(vote, readings) and lists_all_lost_votes(lost_votes, readings, vote)
  require lists_stretches(stretches, readings, gap, vote.message.size)
  claim is_splice_by_ranks(vote, lost_votes, stretches, message)
    == is_splice(readings, gap, message)

  // The two terms agree on the vote's version of each stretch, and then on each copy's.
  prove every span in stretches {
    agree(message, vote.message, span.start * 8, span.end * 8)
      == has_voted_version(readings, span, message)
  }

  prove every span in stretches {
    every index, ranks in lost_votes {
      follows(vote, ranks, message, span)
        == has_own_version(readings, readings[index], span, message)
    }
  } by {
    own_version_has_its_ranks(vote, readings, lost_votes, index, span, message)
  }
}

// Whether the search's terms for splices mean what merge's do.
pub spec fn has_true_splices(
  vote: Vote,
  readings: [Reading],
  lost_votes: [List<Size>],
  gap: Size?,
  stretches: [Span],
  budget: Size,
) -> Bool {
  (every message: List<u8> {
    is_splice_by_ranks(vote, lost_votes, stretches, message) == is_splice(readings, gap, message)
  })
    and (if has_few_splices(readings, gap, budget) {
      has_few_splices_by_ranks(vote, lost_votes, stretches, budget)
    })
    and every a: List<u8> {
      every b: List<u8> {
        if is_candidate(vote, a)
            and is_candidate(vote, b)
            and is_less_doubtful(readings, gap, a, b) {
          is_less_doubtful_by_ranks(vote, lost_votes, stretches, a, b)
        }
      }
    }
}

pub proof fn splices_are_true(
  vote: Vote,
  readings: [Reading],
  gap: Size?,
  stretches: [Span],
  budget: Size,
) {
  require is_true_to(vote, readings)
    and lists_stretches(stretches, readings, gap, vote.message.size)
  claim every other: List<u8> { not is_less_doubtful(readings, gap, other, vote.message) } by {
    prove is_splice(readings, gap, vote.message) and doubt_in(readings, vote.message) == 0
  }

  claim every lost_votes: List<List<Size>> {
    if lists_all_lost_votes(lost_votes, readings, vote) {
      has_true_splices(vote, readings, lost_votes, gap, stretches, budget)
    }
  } by {
    prove every message: List<u8> {
      is_splice_by_ranks(vote, lost_votes, stretches, message) == is_splice(readings, gap, message)
    } by {
      splice_is_true(vote, readings, lost_votes, gap, stretches, message)
    }
  }
}
