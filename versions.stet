// Tells whether a candidate is a splice. It goes by the votes that are overruled and not by the
// bytes, so that a long stretch doesn't slow down every try.

import ./bits { agree, bit }
import ./overrules {
  differs_at, goes_ahead_by_ranks, is_among, is_candidate, is_own_candidate_by_ranks, ranks_of,
}
import ./rank_sets { is_set, same_ranks }
import ./reading { Span, are_apart, is_inside }
import ./vote { Vote }

part proofs/versions

// For each stretch, `own_parts` has the sets of votes that the copies lost in it.
pub type Versions {
  pub readonly vote: read Vote,
  pub readonly lost_votes: ProofOnly<List<List<Size>>>,
  pub readonly stretches: [Span],
  own_parts: List<Set<List<Size>>>,
}
  claim can_splice(@vote, @lost_votes, @stretches) and @own_parts.size == @stretches.size
  claim every index, span in @stretches { has_parts(@own_parts[index], @vote, @lost_votes, span) }

// This reads all of `lost_votes` for each stretch. It's only needed once every splice has been
// tried, and n stretches make at least 2^n splices, so there can't be many.
pub fn Versions.new(vote: Vote, lost_votes: [List<Size>], stretches: [Span]) -> Versions {
  from vote, stretches
  proved require can_splice(vote, lost_votes, stretches)
  claim result.vote == vote and result.lost_votes == lost_votes and result.stretches == stretches

  own_parts = stretches.map(span => parts_within(vote, lost_votes, span))
  Versions { vote, lost_votes: proof_only(lost_votes), stretches, own_parts }
}

// Whether overruling these votes gives a splice.
pub fn Versions.is_splice(self, ranks: [Size]) -> Bool {
  proved require is_set(ranks, @vote.disputes.size)
  claim every message: List<u8> {
    if differs_at(message, @vote.message, @vote, ranks) {
      result == is_splice_by_ranks(@vote, @lost_votes, @stretches, message)
    }
  } by {
    parts_tell_splices(@vote, @lost_votes, @stretches, ranks, message)
  }

  for index, span in @stretches {
    invariant every done in 0..index { is_known_part(@vote, @lost_votes, ranks, @stretches[done]) }

    inside = ranks_within(@vote, ranks, span)
    prove (inside.size == 0 or @own_parts[index].has(inside))
      == is_known_part(@vote, @lost_votes, ranks, span)
    if not inside.is_empty() and not @own_parts[index].has(inside) { return false }
  }

  true
}

fn parts_within(vote: Vote, lost_votes: [List<Size>], span: Span) -> Set<List<Size>> {
  proved require every ranks in lost_votes { is_set(ranks, vote.disputes.size) }
  claim has_parts(result, vote, lost_votes, span)

  var parts = Set<List<Size>>()
  for ranks in lost_votes { parts.add(ranks_within(vote, ranks, span)) }
  parts
}

fn ranks_within(vote: Vote, ranks: [Size], span: Span) -> List<Size> {
  proved require is_set(ranks, vote.disputes.size)
  claim result == part_of(vote, ranks, span)

  ranks.filter(rank => span.start <= vote.disputes[rank].position / 8 < span.end)
}

// Whether `lost_votes` has sets of votes, and each of those votes is in a stretch if there are any.
pub spec fn can_splice(vote: Vote, lost_votes: [List<Size>], stretches: [Span]) -> Bool {
  opaque

  are_apart(stretches, vote.message.size) and every ranks in lost_votes {
    is_set(ranks, vote.disputes.size) and every rank in ranks {
      stretches.size == 0 or is_inside(vote.disputes[rank].position / 8, stretches)
    }
  }
}

// Whether a candidate has the vote's version or a copy's in every stretch.
pub spec fn is_splice_by_ranks(
  vote: Vote,
  lost_votes: [List<Size>],
  stretches: [Span],
  message: [u8],
) -> Bool {
  opaque

  claim if result { is_candidate(vote, message) }
  claim if stretches.size == 0 { result == is_candidate(vote, message) }

  is_candidate(vote, message) and every span in stretches {
    agree(message, vote.message, span.start * 8, span.end * 8)
      or any ranks in lost_votes { follows(vote, ranks, message, span) }
  }
}

// Whether, within one stretch, a message overrules just these votes.
pub spec fn follows(vote: Vote, ranks: [Size], message: [u8], span: Span) -> Bool {
  every position in span.start * 8..span.end * 8 {
    (bit(message, position) != bit(vote.message, position)) == is_among(vote, ranks, position)
  }
}
