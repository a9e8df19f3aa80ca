// Two candidates have the same version of a stretch just if they overrule the same votes in it.

part of versions

spec fn is_within(vote: Vote, rank: Size, span: Span) -> Bool {
  rank < vote.disputes.size and span.start <= vote.disputes[rank].position / 8 < span.end
}

spec fn part_of(vote: Vote, ranks: [Size], span: Span) -> [Size] {
  ranks.filter(rank => is_within(vote, rank, span))
}

spec fn has_parts(
  parts: Set<List<Size>>,
  vote: Vote,
  lost_votes: [List<Size>],
  span: Span,
) -> Bool {
  every inside: List<Size> {
    parts.has(inside) == any ranks in lost_votes { part_of(vote, ranks, span) == inside }
  }
}

spec fn is_known_part(vote: Vote, lost_votes: [List<Size>], ranks: [Size], span: Span) -> Bool {
  opaque

  part_of(vote, ranks, span).size == 0
    or any lost in lost_votes { part_of(vote, lost, span) == part_of(vote, ranks, span) }
}

proof fn part_has_its_ranks(vote: Vote, ranks: [Size], span: Span) {
  require is_set(ranks, vote.disputes.size)
  claim is_set(part_of(vote, ranks, span), vote.disputes.size)
  claim every rank, dispute in vote.disputes {
    part_of(vote, ranks, span).has(rank) == (is_within(vote, rank, span) and ranks.has(rank))
      and ranks.has(rank) == is_among(vote, ranks, dispute.position)
  }
}

proof fn parts_tell_versions(vote: Vote, lost: [Size], ranks: [Size], message: [u8], span: Span) {
  require is_set(lost, vote.disputes.size) and is_set(ranks, vote.disputes.size)
  require differs_at(message, vote.message, vote, ranks)
    and 0 <= span.start < span.end <= message.size
  claim follows(vote, lost, message, span)
    == (part_of(vote, lost, span) == part_of(vote, ranks, span))

  part_has_its_ranks(vote, lost, span)
  if follows(vote, lost, message, span) {
    same_ranks(part_of(vote, lost, span), part_of(vote, ranks, span), vote.disputes.size)
  }
}

proof fn parts_tell_splices(
  vote: Vote,
  lost_votes: [List<Size>],
  stretches: [Span],
  ranks: [Size],
  message: [u8],
) {
  require can_splice(vote, lost_votes, stretches) and is_set(ranks, vote.disputes.size)
  require differs_at(message, vote.message, vote, ranks)
  claim is_splice_by_ranks(vote, lost_votes, stretches, message)
    == every span in stretches { is_known_part(vote, lost_votes, ranks, span) }

  prove every span in stretches {
    is_known_part(vote, lost_votes, ranks, span)
      == (agree(message, vote.message, span.start * 8, span.end * 8)
        or any lost in lost_votes { follows(vote, lost, message, span) })
  } by {
    parts_tell_versions(vote, [], ranks, message, span)
  }
}

proof fn own_candidate_is_a_splice(
  vote: Vote,
  lost_votes: [List<Size>],
  stretches: [Span],
  index: Int,
  message: [u8],
) {
  require is_own_candidate_by_ranks(vote, lost_votes, index, message)
  claim is_splice_by_ranks(vote, lost_votes, stretches, message)

  prove differs_at(message, vote.message, vote, ranks_of(vote, message))
}

pub proof fn own_candidates_are_splices(vote: Vote, lost_votes: [List<Size>], stretches: [Span]) {
  claim every other: List<u8> {
    every message: List<u8> {
      if goes_ahead_by_ranks(vote, lost_votes, other, message) {
        is_splice_by_ranks(vote, lost_votes, stretches, other)
      }
    }
  } by {
    prove every index in 0..lost_votes.size {
      if is_own_candidate_by_ranks(vote, lost_votes, index, other) {
        is_splice_by_ranks(vote, lost_votes, stretches, other)
      }
    } by {
      own_candidate_is_a_splice(vote, lost_votes, stretches, index, other)
    }
  }
}
