// Makes each candidate in turn by overruling single votes, in the order that `Order` gives.

import ./bits { bit, flip, same_bits }
import ./order { Order }
import ./overflow { too_heavy }
import ./rank_sets { Doubt, RankSets, can_overflow, doubt_of, is_set }
import ./vote { Dispute, Vote }

part proofs/overrules

// `message` is the latest candidate, and `ranks` has the votes that it overrules.
pub type Overrules {
  pub readonly vote: read Vote,
  pub readonly order: Order,
  pub readonly message: List<u8>,
  pub readonly ranks: List<Size>,
}
  claim are_margins_of(@order.rest.doubts, @vote) and @order.rest.rivals.groups.size == 0
  claim is_set(@ranks, @vote.disputes.size) and differs_at(@message, @vote.message, @vote, @ranks)

// Begins at the voted message. `lost_votes` has the ranks of the votes that each copy lost.
pub fn Overrules.new(vote: Vote, take lost_votes: List<List<Size>>) -> Overrules {
  proved require every ranks in lost_votes { is_set(ranks, vote.disputes.size) }
  claim result.vote == vote and result.order.own_sets == old lost_votes
  claim every other: List<u8> { result.has_given(other) == (other == vote.message) }
  claim before too_heavy() { is_too_heavy(vote) }

  proof set_names_one_candidate(vote, [], vote.message)
  sets = sets_of_votes(vote)
  proof only_heavy_votes_overflow(vote, sets.doubts, sets.rivals.groups)
  Overrules { vote, order: Order(sets, lost_votes), message: vote.message, ranks: [] }
}

// Moves on to the next candidate, and returns its doubt.
pub fn Overrules.next(edit self) -> Int? {
  claim @vote == old @vote and @order.own_sets == old @order.own_sets
  claim before too_heavy() { is_too_heavy(old @vote) }

  // Each candidate is given once, with its true doubt.
  claim if result is some(doubt) {
    is_candidate(@vote, @message)
      and doubt == doubt_against(@vote, @message)
      and not (old self).has_given(@message)
  }

  claim every other: List<u8> {
    @has_given(other) == ((old self).has_given(other) or (result is not none and other == @message))
  }

  // While any candidate is left, one is given, and that candidate shouldn't have gone first.
  claim every other: List<u8> {
    if is_candidate(@vote, other) and not (old self).has_given(other) {
      result is some(doubt)
        and doubt <= doubt_against(@vote, other)
        and not goes_ahead_by_ranks(@vote, @order.own_sets, other, @message)
    }
  }

  proof candidates_are_sets(@vote, @order.rest.doubts)
  proof only_heavy_votes_overflow(@vote, @order.rest.doubts, @order.rest.rivals.groups)
  set = try @order.next()

  // The first call undoes the last candidate, which leaves the voted message for the second.
  flip_votes(edit @message, @vote, @ranks)
  flip_votes(edit @message, @vote, set.ranks)
  proof set_names_one_candidate(@vote, set.ranks, @message)
  @ranks = take set.ranks
  set.doubt
}

fn sets_of_votes(vote: Vote) -> RankSets {
  claim result.rivals.groups.size == 0
  claim are_margins_of(result.doubts, vote) and result.given.size == 0

  RankSets(vote.disputes.map(dispute => Doubt(dispute.margin)))
}

// Overrules some votes, or restores them if they're overruled already. Working in place keeps the
// cost of a try, apart from the check itself, independent of the message's size.
pub fn flip_votes(edit message: [u8], vote: Vote, ranks: [Size]) {
  require message.size == vote.message.size
  proved require ranks.all(rank => rank < vote.disputes.size)
  claim if is_set(ranks, vote.disputes.size) { differs_at(message, old message, vote, ranks) }

  for rank in ranks { flip(edit message, vote.disputes[rank].position) }
}

// Whether a message differs from the vote's only in disputed bits.
pub spec fn is_candidate(vote: Vote, message: [u8]) -> Bool {
  message.size == vote.message.size and every position in 0..message.size * 8 {
    bit(message, position) == bit(vote.message, position)
      or any dispute in vote.disputes { dispute.position == position }
  }
}

// Whether the margins add up to more than an Int can hold.
pub spec fn is_too_heavy(vote: Vote) -> Bool {
  vote.disputes.sum(dispute => dispute.margin) > Int.max_value()
}

// The sum of the margins of the votes that a message overrules.
pub spec fn doubt_against(vote: Vote, message: [u8]) -> Int {
  vote.disputes.sum(dispute => if is_overruled(vote, message, dispute) {
    dispute.margin
  } else {
    0
  })
}

pub spec fn is_overruled(vote: Vote, message: [u8], dispute: Dispute) -> Bool {
  bit(message, dispute.position) != bit(vote.message, dispute.position)
}

// Whether two messages differ in just the disputes that have these ranks.
pub spec fn differs_at(a: [u8], b: [u8], vote: Vote, ranks: [Size]) -> Bool {
  a.size == b.size and every position in 0..a.size * 8 {
    (bit(a, position) != bit(b, position)) == is_among(vote, ranks, position)
  }
}

pub spec fn is_among(vote: Vote, ranks: [Size], position: Int) -> Bool {
  any rank in ranks {
    rank < vote.disputes.size and vote.disputes[rank].position == position
  }
}

pub spec fn is_own_candidate_by_ranks(
  vote: Vote,
  lost_votes: [List<Size>],
  index: Int,
  message: [u8],
) -> Bool {
  0 <= index < lost_votes.size
    and is_candidate(vote, message)
    and ranks_of(vote, message) == lost_votes[index]
}

// This is `goes_ahead`, in terms of ranks.
pub spec fn goes_ahead_by_ranks(
  vote: Vote,
  lost_votes: [List<Size>],
  other: [u8],
  message: [u8],
) -> Bool {
  opaque

  doubt_against(vote, other) <= doubt_against(vote, message) and any index in 0..lost_votes.size {
    is_own_candidate_by_ranks(vote, lost_votes, index, other) and every earlier in 0..=index {
      not is_own_candidate_by_ranks(vote, lost_votes, earlier, message)
    }
  }
}

// Whether a message is the voted one, or one that `next` has moved to.
pub spec fn Overrules.has_given(self, message: [u8]) -> Bool {
  opaque

  is_candidate(@vote, message) and @order.has_given(ranks_of(@vote, message))
}
