// Candidate messages and sets of ranks correspond one to one, and have the same doubt.

part of overrules

spec fn are_margins_of(doubts: [Doubt], vote: Vote) -> Bool {
  doubts.size == vote.disputes.size
    and every rank, dispute in vote.disputes { doubts[rank] == dispute.margin }
}

// The ranks of the votes that a message overrules.
pub spec fn ranks_of(vote: Vote, message: [u8]) -> [Size] {
  ranks_below(vote, message, vote.disputes.size)
}

spec fn ranks_below(vote: Vote, message: [u8], count: Int) -> [Size] {
  require 0 <= count <= vote.disputes.size
  claim is_set(result, count) and result.size <= count
  claim every rank in 0..count {
    result.has(rank) == is_overruled(vote, message, vote.disputes[rank])
  }

  decreases count

  if count == 0 { return [] }
  lower = ranks_below(vote, message, count - 1)
  if is_overruled(vote, message, vote.disputes[count - 1]) {
    lower + [Size(count - 1)]
  } else {
    lower
  }
}

proof fn doubts_agree(vote: Vote, doubts: [Doubt], message: [u8], count: Int) {
  require are_margins_of(doubts, vote) and 0 <= count <= vote.disputes.size
  claim doubt_of(ranks_below(vote, message, count), doubts)
    == vote.disputes[..count].sum(dispute => if is_overruled(vote, message, dispute) {
      dispute.margin
    } else {
      0
    })

  decreases count

  if count > 0 { doubts_agree(vote, doubts, message, count - 1) }
}

proof fn candidates_are_sets(vote: Vote, doubts: [Doubt]) {
  require are_margins_of(doubts, vote)
  claim every message: List<u8> {
    is_set(ranks_of(vote, message), doubts.size)
      and ranks_of(vote, message).size <= doubts.size
      and doubt_of(ranks_of(vote, message), doubts) == doubt_against(vote, message)
  } by {
    doubts_agree(vote, doubts, message, doubts.size)
  }
}

pub proof fn set_names_one_candidate(vote: Vote, ranks: [Size], message: [u8]) {
  require is_set(ranks, vote.disputes.size)
  require differs_at(message, vote.message, vote, ranks)
  claim is_candidate(vote, message) and ranks_of(vote, message) == ranks
  claim every other: List<u8> {
    if is_candidate(vote, other) and ranks_of(vote, other) == ranks { other == message }
  } by {
    same_bits(other, message)
  }

  prove every rank in 0..vote.disputes.size {
    ranks.has(rank) == is_overruled(vote, message, vote.disputes[rank])
  }

  same_members_sorted(ranks_of(vote, message), ranks, (a, b) => a < b)
}

proof fn doubt_is_within_total(vote: Vote, doubts: [Doubt], ranks: [Size], count: Int) {
  require are_margins_of(doubts, vote) and is_set(ranks, count) and 0 <= count <= doubts.size
  claim doubt_of(ranks, doubts) <= vote.disputes[..count].sum(dispute => dispute.margin)
  decreases ranks.size

  if ranks.last() is some(highest) {
    doubt_is_within_total(vote, doubts, ranks[..ranks.size - 1], highest)
  }
}

proof fn only_heavy_votes_overflow(vote: Vote, doubts: [Doubt], groups: [Size]) {
  require are_margins_of(doubts, vote)
  claim is_too_heavy(vote) or not can_overflow(doubts, groups)

  prove every ranks: List<Size> {
    if is_set(ranks, doubts.size) {
      doubt_of(ranks, doubts) <= vote.disputes.sum(dispute => dispute.margin)
    }
  } by {
    doubt_is_within_total(vote, doubts, ranks, doubts.size)
  }
}

pub proof fn ranks_tell_apart(vote: Vote, a: [u8], b: [u8]) {
  require is_candidate(vote, a) and is_candidate(vote, b)
  claim a == b or ranks_of(vote, a) != ranks_of(vote, b)

  if ranks_of(vote, a) == ranks_of(vote, b) { same_bits(a, b) }
}
