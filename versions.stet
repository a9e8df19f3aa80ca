// Tells whether a candidate is a splice. It goes by the votes that are overruled and not by the
// bytes, so that a long stretch doesn't slow down every try.

import ./bits { agree, bit }
import ./overrules { differs_at, has_priority, is_among, is_candidate, is_own, ranks_of }
import ./rank_sets { is_set, same_ranks }
import ./reading { Span, are_apart, is_inside }
import ./vote { Vote }

part proofs/versions

// For each stretch, `lost` has the sets of votes that the copies lost in it.
pub type Versions {
  pub readonly vote: read Vote,
  pub readonly own: ProofOnly<List<List<Size>>>,
  pub readonly stretches: [Span],
  lost: List<Set<List<Size>>>,
}
  claim can_splice(@vote, @own, @stretches) and @lost.size == @stretches.size
  claim every index, span in @stretches { has_parts(@lost[index], @vote, @own, span) }

// This reads all of `own` for each stretch. It's only needed once every splice has been tried, and
// n stretches make at least 2^n splices, so there can't be many.
pub fn Versions.new(vote: Vote, own: [List<Size>], stretches: [Span]) -> Versions {
  from vote, stretches
  proved require can_splice(vote, own, stretches)
  claim result.vote == vote and result.own == own and result.stretches == stretches

  lost = stretches.map(span => lost_within(vote, own, span))
  Versions { vote, own: proof_only(own), stretches, lost }
}

// Whether overruling these votes gives a splice.
pub fn Versions.is_splice(self, ranks: [Size]) -> Bool {
  proved require is_set(ranks, @vote.disputes.size)
  claim every message: List<u8> {
    if differs_at(message, @vote.message, @vote, ranks) {
      result == is_spliced(@vote, @own, @stretches, message)
    }
  } by {
    parts_tell_splices(@vote, @own, @stretches, ranks, message)
  }

  for index, span in @stretches {
    invariant every done in 0..index { is_known_part(@vote, @own, ranks, @stretches[done]) }

    inside = ranks_within(@vote, ranks, span)
    prove (inside.size == 0 or @lost[index].has(inside)) == is_known_part(@vote, @own, ranks, span)
    if not inside.is_empty() and not @lost[index].has(inside) { return false }
  }

  true
}

fn lost_within(vote: Vote, own: [List<Size>], span: Span) -> Set<List<Size>> {
  proved require every ranks in own { is_set(ranks, vote.disputes.size) }
  claim has_parts(result, vote, own, span)

  var parts = Set<List<Size>>()
  for ranks in own { parts.add(ranks_within(vote, ranks, span)) }
  parts
}

fn ranks_within(vote: Vote, ranks: [Size], span: Span) -> List<Size> {
  proved require is_set(ranks, vote.disputes.size)
  claim result == part_of(vote, ranks, span)

  ranks.filter(rank => span.start <= vote.disputes[rank].position / 8 < span.end)
}

// Whether `own` has sets of votes, and each of those votes is in a stretch if there are any.
pub spec fn can_splice(vote: Vote, own: [List<Size>], stretches: [Span]) -> Bool {
  opaque

  are_apart(stretches, vote.message.size) and every ranks in own {
    is_set(ranks, vote.disputes.size) and every rank in ranks {
      stretches.size == 0 or is_inside(vote.disputes[rank].position / 8, stretches)
    }
  }
}

// Whether a candidate has the vote's version or a copy's in every stretch.
pub spec fn is_spliced(vote: Vote, own: [List<Size>], stretches: [Span], message: [u8]) -> Bool {
  opaque

  claim if result { is_candidate(vote, message) }
  claim if stretches.size == 0 { result == is_candidate(vote, message) }

  is_candidate(vote, message) and every span in stretches {
    agree(message, vote.message, span.start * 8, span.end * 8)
      or any ranks in own { follows(vote, ranks, message, span) }
  }
}

// Whether, within one stretch, a message overrules just these votes.
pub spec fn follows(vote: Vote, ranks: [Size], message: [u8], span: Span) -> Bool {
  every position in span.start * 8..span.end * 8 {
    (bit(message, position) != bit(vote.message, position)) == is_among(vote, ranks, position)
  }
}
